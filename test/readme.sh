#!/bin/sh
# Tries the examples in README.md, as a user who copies them would.
. test/support/importer.sh

awk '/^```/ { file = "" } file { print > file } /^```stet/ { file = "example" ++count }' \
  "$package/README.md"

cp package.stet no_limits
for example in example*; do
  cp "$example" src/main.stet
  { stet needs src/main.stet --fix && stet release && out/main; } > log 2>&1 ||
    report "README.md's $example should be released and run"
  cp no_limits package.stet
done

move=$(sed '/^fn main/,$d' "$(grep -l 'Move is Symbol, SavedSymbol' example*)")

# The one entry [left, forward] at limit 64, as users have it saved already.
base64 -d > src/route.list <<'END'
UEZYTElTVAoAAAABAAAAAAAAAAYAAAAAAAAAQAAAAAAAAAABAAAAAAAAAAExOk1vdmUAAAAAAAAAAAACAAI1tVPL
END

expect_released "The savable type" true <<END
$move

const saved: [u8] = embed "route.list"

fn main() { Console.print("{SymbolList<Move>.new([[:left, :forward]], 64).save() == saved}") }
END

cat > src/main.stet <<END
import io
$move

fn main() { io.save("src/all.list", SymbolList<Move>.new([[:left, :right, :forward]], 64).save()) }
END

stet run src/main.stet > log 2>&1 || report "The savable type should save each of its cases"

# Takes the type's cases, among which is a new one, back, that's given the code 3.
try_cases() {
  expect_released "The savable type as $1" "[[left, forward]] [[left, right, forward]] [[back]]" <<END
$(echo "$move" | sed -e "s/^type Move = .*/type Move = $1/" -e '/:forward => 2/{p;s/:.*/:back => 3/;}')

const saved: [u8] = embed "route.list"
const all: [u8] = embed "all.list"

fn show(bytes: [u8]) -> Text { "{SymbolList<Move>.load(bytes).iter().list()}" }

fn main() {
  Console.print("{show(saved)} {show(all)} {show(SymbolList<Move>.new([[:back]], 64).save())}")
}
END
}

try_cases 'back | left | right | forward'
try_cases 'left | back | right | forward'
try_cases 'left | right | back | forward'
try_cases 'left | right | forward | back'
try_cases 'forward | back | right | left'

exit $status
