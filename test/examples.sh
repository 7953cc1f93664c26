#!/usr/bin/env bash
# Runs README.md's examples, and compares their replies with the ones that it shows.
. "$(dirname "$0")/readme.bash"

# Takes the words before the replies that README.md shows, and a file of the real ones.
expect_shown() {
  find_block "$1"
  [ "$(tr -d ' \n' <<< "$block")" = "$(tr -d ' \n' < "$2")" ] ||
    fail "README.md doesn't show these replies after \"$1\": $(cat "$2")"
}

follow '## Running it'
follow 'Hal enters'
follow 'Ann adds' > replies
expect_shown 'The first two' replies

follow 'Ann sees' > replies
head -1 replies > previewed
tail -n +2 replies > saved
expect_shown 'Both get this' previewed
expect_shown 'Both get this' saved
