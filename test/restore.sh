#!/usr/bin/env bash
# Runs README.md's own commands to start, back up and restore the built server.
. "$(dirname "$0")/readme.bash"

await_service() {
  for _ in $(seq 300); do
    curl -sf -o /dev/null "$URL/healthz" && return
    sleep 0.1
  done
  fail "the service didn't start"
}

# Takes a status, a token, a method, a path and maybe a body. Leaves the reply in the file "reply".
expect() {
  local status
  status=$(curl -s -o reply -w '%{http_code}' -H "Authorization: Bearer $2" -X "$3" "$URL$4" \
    ${5:+--json "$5"})
  [ "$status" = "$1" ] || fail "$3 $4 got $status, and not $1"
}

expect_sheet() {
  expect 200 "$HOUSE" GET /sheet
  cmp -s reply "$1" || fail "the sheet isn't the same as $1"
}

# Takes a token, a name, an address, the watts and whether it's locked.
add() {
  expect 201 "$1" POST /fixtures "$(printf '{"name": "%s", "model": "Spot", "channels": 10,
    "universe": 1, "circuit": "a", "address": %d, "watts": %d, "locked": %s}' "${@:2}")"
}

follow '## Running it'; await_service
expect 201 "$HOUSE" PUT /circuits/a '{"limit_watts": 2000}'
expect 201 "$HOUSE" POST /crew '{"name": "ann", "role": "visitor"}'
ann=$(sed 's/.*"token":"\([^"]*\)".*/\1/' reply)
add "$HOUSE" rig 11 1000 true
add "$ann" spot 31 600 false
add "$ann" wash 41 400 false
expect 200 "$HOUSE" GET /sheet; cp reply backed-up

follow 'To back up'; await_service
[ "$(ls -l "$BACKUP" | cut -c1-10)" = -rw------- ] || fail "others can read the backup"
expect 204 "$ann" DELETE /fixtures/wash
expect 204 "$HOUSE" DELETE /crew/ann/token

# A restore brings back the light, and Ann's token with it.
follow 'To restore'; await_service
expect_sheet backed-up
expect 200 "$ann" GET /sheet
expect 204 "$HOUSE" DELETE /crew/ann/token
expect 401 "$ann" GET /sheet
add "$HOUSE" later 101 0 false
expect 200 "$HOUSE" GET /sheet; cp reply latest

# A backup that has lost its end isn't restored, and what was saved since the last restore is kept.
whole=$BACKUP
head -c $(($(wc -c < "$whole") - 60)) "$whole" > cut.tgz
BACKUP=cut.tgz
follow 'To restore' 2>/dev/null && fail "a cut backup was restored"
tmp/main & SERVICE=$!
await_service
expect_sheet latest
expect 401 "$ann" GET /sheet

# The steps also work when the service has died, and its folder is gone.
{ kill -KILL "$SERVICE"; wait "$SERVICE"; } 2>/dev/null
mv "$DATA" lost
BACKUP=$whole
follow 'To restore' 2>/dev/null; await_service
expect_sheet backed-up
