#!/bin/sh
# A program with no claim of its own has none of the package's to prove either. If it had any,
# whether it's released would depend on what the prover makes of its types and constants.
. test/support/importer.sh

# Takes a kind of list and one entry, and makes every call that the package has.
try_every_call() {
  expect_released "Every call of a $1" "[1, 1, 1, 1, 1] true true" <<END
import local/prefixlist { ${1%<*} }

$(id_type u8 1 'code < 256')

fn main() {
  list = $1.load($1.new([$2], 64).part(0, 1).save())
  counts = [
    list.iter().count(),
    list.iter_range(0, 1).count(),
    list.prefix_range($2).end,
    list.restart_points().size,
    list.size,
  ]

  Console.print("{counts} {list.get(0) is not none} {list.lookup_work(0) == list.stored_size() - 16}")
}
END

  stet prove --json > log 2>&1
  if ! grep -q '"all_claims":\[\]' log; then
    stet prove > log 2>&1
    report "A program that uses a $1 has to prove the package's claims"
  fi
}

try_every_call ByteList '"a"'
try_every_call StringList '"a"'
try_every_call 'SymbolList<Char>' "['a']"
try_every_call 'SymbolList<Id>' '[Id(1)]'

exit $status
