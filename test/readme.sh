#!/bin/sh
# Tries the examples in README.md, as a user who copies them would.
. test/support/importer.sh

# Each example goes in a file, and so do the commands that follow it. Those before the first example
# make the user's project.
awk '
  /^```/ { file = "" }
  file { print > file }
  /^```stet/ { file = "example" ++count }
  /^```sh/ { file = "commands" (count + 0) }
' "$package/README.md"

# Takes an example's number and the lines that it should print. It's run as shown, in a new project,
# and then released. An example with no commands of its own is run as the first one is.
try_example() {
  example=example$1 commands=commands$1
  [ -f "$commands" ] || commands=commands1
  shift
  printf '%s\n' "$@" > expected
  rm -rf words
  (
    eval "$(sed 's|PATH/TO/THIS/FOLDER|"$package"|' commands0)" &&
      cp "../$example" src/main.stet &&
      sh -e "../$commands" > shown &&
      grep -v '^package.stet:' shown | diff ../expected - &&
      stet release &&
      out/main > released &&
      diff ../expected released
  ) > log 2>&1 || report "README.md's $example should run as shown, and be released"
  tried=$((tried + 1))
}

tried=0
try_example 1 cat car card care
try_example 2 '[[left], [left, forward]]'
try_example 3 'cat, within 256'
try_example 4 '[[left, forward], [right]]'
try_example 5 /photos/b.jpg /photos/c.jpg
try_example 6 2 FR
ls example* > log
[ "$(wc -l < log)" -eq $tried ] || report "Each of README.md's examples should be tried"
rm -rf words

move=$(sed '/^fn main/,$d' "$(grep -l 'Move is Symbol, SavedSymbol' example*)")

# The one entry [left, forward] at limit 64, as users have it saved already.
base64 -d > src/route.list <<'END'
UEZYTElTVAoAAAABAAAAAAAAAAYAAAAAAAAAQAAAAAAAAAABAAAAAAAAAAExOk1vdmUAAAAAAAAAAAACAAI1tVPL
END

expect_released "The savable type" true <<END
$move

const saved: [u8] = embed "route.list"

fn main() { Console.print("{SymbolList<Move>.new([[:left, :forward]], 64).save() == saved}") }
END

cat > src/main.stet <<END
import io
$move

fn main() { io.save("src/all.list", SymbolList<Move>.new([[:left, :right, :forward]], 64).save()) }
END

stet run src/main.stet > log 2>&1 || report "The savable type should save each of its cases"

# Takes the type's cases, among which is a new one, back, that's given the code 3.
try_cases() {
  expect_released "The savable type as $1" "[[left, forward]] [[left, right, forward]] [[back]]" <<END
$(echo "$move" | sed -e "s/^type Move = .*/type Move = $1/" -e '/:forward => 2/{p;s/:.*/:back => 3/;}')

const saved: [u8] = embed "route.list"
const all: [u8] = embed "all.list"

fn show(bytes: [u8]) -> Text { "{SymbolList<Move>.load(bytes).iter().list()}" }

fn main() {
  Console.print("{show(saved)} {show(all)} {show(SymbolList<Move>.new([[:back]], 64).save())}")
}
END
}

try_cases 'back | left | right | forward'
try_cases 'left | back | right | forward'
try_cases 'left | right | back | forward'
try_cases 'left | right | forward | back'
try_cases 'forward | back | right | left'

exit $status
