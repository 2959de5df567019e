#!/bin/sh
# Any mix of calls that never panic can be claimed never to panic, on each kind of list. Each mix is
# a program of its own, since what else a program calls changes how the prover searches.
#
# It takes some minutes, so the gate leaves it out. Run it from the top of the project.
. test/support/importer.sh

# Takes a kind of list, the type of its entries, where the list comes from, and what's done with it.
try_mix() {
  expect_released "Given the $1 $given, \`list = $3; $4\`" true <<END
import local/prefixlist { ${1%<*} }

$(id_type u8 1)

data Letter { char: Char }

Letter is prefixlist.Symbol, prefixlist.SavedSymbol {
  width = 3
  name = "Letter"

  fn code(self) -> u64 { u64(Int(@char)) }
  fn has_code(code: u64) -> Bool { Char.of(u32(code)) is not none }
  fn from_code(code: u64) -> Letter { Letter { char: Char.of(u32(code)) else panic("it's a Char") } }
}

$constants

fn mix(given: $1, entries: [$2], bytes: [u8], prefix: $2, n: Size) -> Int {
  claim never panics

  _ = (given.size, entries.size, bytes.size, prefix.size, n)
  list = $3
  $4
}

fn main() {
  given = $given
  Console.print("{mix(given, [], given.save(), $empty, Env.args().size) >= 0}")
}
END
}

# Takes a kind of list, the type of its entries, and where the list comes from.
try_uses() {
  search='found = list.prefix_range(prefix)'
  for use in \
    'list.part(0, list.size).size' \
    'list.part(min(n, list.size), list.size).save().size' \
    'list.save().size + list.part(0, min(n, list.size)).size' \
    "$search; list.part(found.start, found.end).size" \
    "$search; list.part(found.start, found.end).save().size" \
    "$search; var run = list.iter_range(found.start, found.end); run.next()?.size else 0" \
    "again = $1.load(list.part(0, list.size).save()); again.part(0, again.size / 2).size" \
    'half = list.part(0, list.size / 2); half.get(half.prefix_range(prefix).start)?.size else 0'
  do
    try_mix "$1" "$2" "$3" "$use"
  done
}

# Takes a kind of list, the type of its entries, and an empty entry.
try_kind() {
  empty=$3 constants= given="$1.new([], 64)"
  for source in given "$1.new(entries, n)" "$1.load(bytes)"; do try_uses "$1" "$2" "$source"; done

  constants="const built: $1 = $1.new([$3, $3], 64) catch _ { panic(\"they fit\") }
const loaded: $1 = $1.load(built.save()) catch _ { panic(\"it was saved\") }"
  given=loaded
  try_uses "$1" "$2" given
}

try_kind ByteList '[u8]' '""'
try_kind StringList Str '""'
try_kind 'SymbolList<u16>' 'List<u16>' '[]'
try_kind 'SymbolList<Char>' 'List<Char>' '[]'
try_kind 'SymbolList<Id>' 'List<Id>' '[]'
try_kind 'SymbolList<Letter>' 'List<Letter>' '[]'

exit $status
