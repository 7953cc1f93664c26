# Helpers for the scripts that run README.md's own commands on the built server.
set -u
readme=$(dirname "$0")/../README.md
trap 'kill $(jobs -p) 2>/dev/null; wait' EXIT

fail() { echo "$1" >&2; exit 1; }

stet() { mkdir tmp && ln -s "$PROGRAM" tmp/main; }  # The program has been built already.

# Sets `block` to the first indented block after a line that starts with these words.
find_block() {
  block=$(awk -v words="$1" '
    index($0, words) == 1 { found = 1 }
    found && /^    / { print; printed = 1; next }
    printed { exit }' "$readme")
  [ -n "$block" ] || fail "README.md has no block after \"$1\""
}

follow() { find_block "$1"; eval "$block"; }
