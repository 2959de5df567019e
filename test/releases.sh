#!/bin/sh
# Correct programs that have no claim of their own are released, and give the right answers.
. test/support/importer.sh

expect_released "Each kind of list in a constant" "cat 24 24 [1, 2]" <<'END'
import local/prefixlist { ByteList, StringList, SymbolList }

const words: StringList = StringList.new(["car", "cat"], 64) catch _ { panic("they fit") }
const bytes: ByteList = ByteList.new(["car", "cat"], 64) catch _ { panic("they fit") }
const numbers: SymbolList<u16> =
  SymbolList<u16>.new([[1], [1, 2]], 64) catch _ { panic("they fit") }

fn main() {
  sizes = "{words.stored_size()} {bytes.stored_size()}"
  Console.print("{words.get(1) else "none"} {sizes} {numbers.get(1) else []}")
}
END

# The text entries "car", "card", "care", "cat" and "dog", saved at limit 256.
base64 -d > src/words.list <<'END'
UEZYTElTVAoAAAABAAAAAAAAAAQAAAAAAAABAAAAAAAAAAAFAAAAAAAAAAF0ZXh0AAAAAAAAAAAA
A2NhcgMBZAMBZQIBdAADZG9npNXJ7w==
END

expect_released "A constant that's loaded from embedded bytes" "79 cat 0 3" <<'END'
import local/prefixlist { StringList }

const saved: [u8] = embed "words.list"
const words: StringList = StringList.load(saved) catch _ { panic("it's a saved list") }

fn main() {
  found = words.prefix_range("car")
  Console.print("{saved.size} {words.get(3) else "none"} {found.start} {found.end}")
}
END

# Takes the type of number, its width and the saved size.
try_number_type() {
  expect_released "A type that has every code of a $1" "$3 true" <<END
import local/prefixlist { SymbolList }

$(id_type "$1" "$2")

fn main() {
  bytes = SymbolList<Id>.new([[Id(1)]], 64).save()
  Console.print("{bytes.size} {SymbolList<Id>.load(bytes).iter().list() == [[Id(1)]]}")
}
END
}

try_number_type u32 4 66
try_number_type u8 1 63

expect_released "A type that holds text" "69 true invalid" <<'END'
import crc
import local/prefixlist { SavedSymbol, Symbol, SymbolList }

data Country { letters: Text }

Country is Symbol, SavedSymbol {
  width = 2
  name = "Country"

  fn code(self) -> u64 { @letters.bytes.be16(0) else panic("it has two letters") }
  fn has_code(code: u64) -> Bool { code < 1 << 16 and u16(code).be_bytes().is_ascii() }
  fn from_code(code: u64) -> Country { Country { letters: u16(code).be_bytes().utf8_lossy() } }
}

fn outcome(bytes: [u8]) -> Text {
  list = SymbolList<Country>.load(bytes) catch :invalid { return "invalid" }
  "{list.iter().list() == [[Country { letters: "FR" }]]}"
}

fn main() {
  bytes = SymbolList<Country>.new([[Country { letters: "FR" }]], 64).save()
  var changed = copy bytes[..bytes.size - 4]
  changed[changed.size - 2] = 0xff
  changed.put_be32(crc.crc32(0, changed))
  Console.print("{bytes.size} {outcome(bytes)} {outcome(changed)}")
}
END

exit $status
