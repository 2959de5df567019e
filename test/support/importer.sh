# For scripts that try the package as a user would, from a project of their own. That project gets
# none of the package's saved proofs, and Stet chooses afresh what to prove for each program.
package=$PWD
project=$(mktemp -d) || exit 1
trap 'rm -rf "$project"' EXIT
cd "$project" || exit 1
mkdir src
cp "$package/package.stet" .
stet add "$package" local/prefixlist > log 2>&1 || { cat log; exit 1; }
status=0

# Notes a failure, and shows what was last written to the log.
report() {
  echo "FAILED: $1"
  cat log
  status=1
}

# Takes a name for the case and what its release should print, and reads the program.
expect_released() {
  cat > src/main.stet
  rm -rf out proofs
  if ! stet release > log 2>&1; then
    report "$1 wasn't released"
  elif ! out/main > log 2>&1 || [ "$(cat log)" != "$2" ]; then
    report "$1 should print $2"
  fi
}

# Prints a user's own number type, Id. Takes the type of number, its width, and optionally the body
# of its `has_code`, which otherwise accepts every code.
id_type() {
  has_code="fn has_code(_code: u64) -> Bool { true }"
  [ -z "$3" ] || has_code="fn has_code(code: u64) -> Bool { $3 }"
  cat <<END
type Id = distinct $1

Id is prefixlist.Symbol, prefixlist.SavedSymbol {
  width = $2
  name = "Id"

  fn code(self) -> u64 { u64(self) }
  $has_code
  fn from_code(code: u64) -> Id { Id(code) }
}
END
}
