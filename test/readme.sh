#!/bin/sh
# Tries the examples in README.md, as a user who copies them would.
. test/support/importer.sh

awk '/^```/ { file = "" } file { print > file } /^```stet/ { file = "example" ++count }' \
  "$package/README.md"

move=$(sed '/^fn main/,$d' "$(grep -l 'Move is Symbol, SavedSymbol' example*)")

# The one entry [left, forward] at limit 64, as users have it saved already.
base64 -d > src/route.list <<'END'
UEZYTElTVAoAAAABAAAAAAAAAAYAAAAAAAAAQAAAAAAAAAABAAAAAAAAAAExOk1vdmUAAAAAAAAAAAACAAI1tVPL
END

expect_released "The savable type" true <<END
$move

const saved: [u8] = embed "route.list"

fn main() { Console.print("{SymbolList<Move>.new([[:left, :forward]], 64).save() == saved}") }
END

# Takes the type's cases, among which is a new one, back, that's given the code 3.
try_cases() {
  expect_released "The savable type as $1" "[[left, forward]]" <<END
$(echo "$move" | sed -e "s/^type Move = .*/type Move = $1/" -e '/:forward => 2/{p;s/:.*/:back => 3/;}')

const saved: [u8] = embed "route.list"

fn main() { Console.print("{SymbolList<Move>.load(saved).iter().list()}") }
END
}

try_cases 'back | left | right | forward'

exit $status
