#!/bin/sh
# The check that a symbol comes back uses `==`, which says too little of a float, or of a type with
# its own test for it. So such a type has to be refused as a Symbol, when the program is compiled.
mkdir -p tmp
program=tmp/inexact_symbol.stet
status=0

# Takes a name for the case, and reads the rest of a program that makes `Odd` a Symbol.
expect_refused() {
  { echo 'import prefixlist { Symbol, SymbolList }'; cat; } > $program
  if ! stet check $program 2>&1 | grep -q 'error: .*`Odd`.*Key'; then
    echo "$1 wasn't refused, and the program says:"
    stet run $program 2>&1
    status=1
  fi
}

expect_refused "A symbol that loses the sign of zero" <<'END'
data Odd { degrees: F64 }

Odd is Symbol {
  width = 1

  fn code(self) -> u64 { u64(@degrees.to_int_clamped(-128, 127) + 128) }
  fn from_code(code: u64) -> Odd { Odd { degrees: F64(Int(code) - 128) } }
}

fn main() {
  list = SymbolList<Odd>.new([[Odd { degrees: -0.0 }]], 99)
  for entry in list.iter() { Console.print("-0 came back as {entry[0].degrees}") }
}
END

expect_refused "A symbol that isn't equal to itself" <<'END'
data Odd { value: F64 }

Odd is Symbol {
  width = 8

  fn code(self) -> u64 { @value.bits() }
  fn from_code(code: u64) -> Odd { Odd { value: F64.from_bits(code) } }
}

fn main() { _ = SymbolList<Odd>.new([[Odd { value: 0.0 / 0.0 }]], 99) }
END

expect_refused "A symbol that's equal to one with another code" <<'END'
type Odd { letter: u8 }

Odd is Equal {
  fn equals(self, other: Odd) -> Bool { @letter.lower_ascii() == other.letter.lower_ascii() }
}

Odd is Symbol {
  width = 1

  fn code(self) -> u64 { @letter }
  fn from_code(code: u64) -> Odd { Odd { letter: u8(code) } }
}

fn main() {
  list = SymbolList<Odd>.new([[Odd { letter: 'A' }], [Odd { letter: 'a' }]], 99)
  prefix = [Odd { letter: 'a' }]
  found = list.prefix_range(prefix)
  matches = list.iter().filter(entry => entry.starts_with(prefix))
  Console.print("The search found {found.end - found.start} of {matches.size} matches")
}
END

rm $program
exit $status
