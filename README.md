# Shared lighting patch sheet

This HTTP service keeps a theater's patch sheet, so that visiting electricians can add their lights
around the venue's own rig without disturbing it or each other.

The sheet lists fixtures. Each one draws its watts from a power circuit, and listens on a run of
consecutive addresses in one *universe*, which is a block of 512 DMX control channels. A change is
saved only if the sheet that it leaves has no shared address, nothing past address 512 and no
overloaded circuit. A *repatch* changes many fixtures at once, and either happens completely or
changes nothing and names the conflicts.

Everyone signs in with a token, and has one of three roles:
- **House staff** enter the circuits and their limits, lock the fixtures of the rig, and hand out
  tokens. They may change any fixture.
- **Visitors** add their own fixtures, and may change, rename or remove those that aren't locked.
  They can't lock one.
- **Stagehands** can only read the sheet. They and the visitors are called the *crew*.

## Running it

Run these commands in one shell, from the project's folder. They build the service, make a token for
Hal of the house staff, start the service and wait until it answers:

    stet build
    export HOUSE=$(head -c 24 /dev/urandom | base64)
    export HOUSE_TOKENS=hal:$HOUSE DATA=data STET_MEMORY=960M
    tmp/main & SERVICE=$!
    URL=http://127.0.0.1:${PORT:-8080}
    curl -s -w '\n' --retry 5 --retry-connrefused $URL/healthz

Hal enters a circuit, locks a fixture and gives Ann, a visitor, her token:

    call() { curl -s -w '\n' -H "Authorization: Bearer $1" -X $2 $URL$3 ${4:+--json "$4"}; }
    call $HOUSE PUT /circuits/a1 '{"limit_watts": 2400}'
    call $HOUSE POST /fixtures '{"name": "foh-1", "model": "Source Four", "channels": 1,
      "watts": 750, "universe": 1, "address": 1, "circuit": "a1", "locked": true}'
    ANN=$(call $HOUSE POST /crew '{"name": "ann", "role": "visitor"}' | sed 's/.*"token":"\(.*\)".*/\1/')

Ann adds two lights, swaps them, and then tries an address that the rig has:

    call $ANN POST /repatch '{"add": [
      {"name": "left", "model": "Aura", "channels": 14, "watts": 260, "universe": 1, "address": 101, "circuit": "a1"},
      {"name": "right", "model": "Aura", "channels": 14, "watts": 260, "universe": 1, "address": 115, "circuit": "a1"}]}'
    call $ANN POST /repatch '{"change": [{"name": "left", "address": 115}, {"name": "right", "address": 101}]}'
    call $ANN PATCH /fixtures/left '{"address": 1}'

The first two are saved, and the last gets 409:

    {"added":2,"changed":0,"removed":0}
    {"added":0,"changed":2,"removed":0}
    {"error":"conflict","message":"nothing was changed","conflicts":[
      {"kind":"overlap","fixtures":["foh-1","left"],"universe":1,"first_address":1,"last_address":1}]}

To stop the service, run `kill $SERVICE`. Before you use it at a venue, read
[Settings and memory](#settings-and-memory) and [Backing up and restoring](#backing-up-and-restoring).

## Routes

| Route | Who | What it does |
|-|-|-|
| `GET /sheet` | everyone | Lists the circuits with their loads, and the fixtures in address order |
| `GET /fixtures/:name` | everyone | Shows one fixture |
| `POST /fixtures` | visitors, house | Adds one, with the fields in the example. `locked` is optional |
| `PATCH /fixtures/:name` | visitors, house | Changes the fields that are sent, which may be any but `name` |
| `POST /fixtures/:name/rename` | visitors, house | Takes `{"to": "new-name"}`, changes only the name, and shows the fixture. The old name is free at once, and renaming it to its own name changes nothing |
| `DELETE /fixtures/:name` | visitors, house | Removes one |
| `POST /repatch` | visitors, house | Takes the lists `add`, `change`, `remove` (names) and `place`, and does all of it or nothing |
| `POST /repatch/preview` | visitors, house | Gives the reply that `POST /repatch` would, and saves and reserves nothing. It needn't foresee a full or failing disk, running short of memory, or a 429 for too many retry keys |
| `PUT /circuits/:name` | house | Adds a circuit, or sets its `limit_watts` |
| `DELETE /circuits/:name` | house | Removes a circuit that nothing is on |
| `GET /crew`, `POST /crew` | house | Lists the crew, or adds a `visitor` or a `stagehand` and shows their token once |
| `POST /crew/:name/token` | house | Gives them a new token, and ends the old one |
| `DELETE /crew/:name/token` | house | Revokes their token |

Each of these needs a token, and `GET /healthz` doesn't. NOTES.md gives the limits on names, numbers
and sizes.

**There are no conditional writes.** A request acts on whichever fixture has the name when it
arrives, which may not be the one that you last saw. A `POST`, `PUT`, `PATCH` or `DELETE`, even a
preview, gets 400 and changes nothing if it has a query, or an `If-Match`, `If-None-Match` or
`If-Unmodified-Since` header. A bare `?` isn't a query. That 400 comes after the 401 for no token and
the 403 for a role that may not use the route, and before a conflict or a missing fixture's 404.
Reads ignore a query and those headers.

## Conflicts

A change that the sheet refuses has a list of `conflicts`, each with a `kind`:

| Kind | Status | Meaning |
|-|-|-|
| `overlap` | 409 | Two fixtures would share these addresses. Where three or more would share one, each is named at that address, but maybe not each pair |
| `past_end` | 409 | A fixture would run past address 512 |
| `overload` | 409 | A circuit would be over its limit. It lists every fixture that would be on it |
| `unknown_circuit` | 409 | A fixture would be on a circuit that doesn't exist |
| `no_address`, `no_power` | 409 | A light to place found no free run, or no circuit that could carry it |
| `no_such_circuit` | 409 | A group lists a circuit that doesn't exist |
| `name_taken` | 409 | A fixture already has the name to add or to rename to |
| `unknown_fixture` | 409 | A fixture to change, move or remove isn't on the sheet |
| `repeated` | 409 | The repatch lists a fixture more than once. It then gets only these conflicts, and isn't judged further |
| `locked`, `not_yours`, `may_not_lock` | 403 | A visitor tried to alter a locked fixture, to alter someone else's, or to lock one. Any of these makes the whole reply a 403 |

## Retrying a write

If a write's reply is lost, you can't tell whether it was saved. So send a new `idempotency-key`
header with each write, and the same one with its retries. However often a write is retried in the
day that its key lasts, it's saved at most once.

- The retry of a success gets the same reply, even if you've been given a new token since.
- If that reply had a token or was over 1,024 bytes, the retry gets 409 `already_done`. Ask for a new
  token, or, after placing more than about a dozen lights, see where they went in `GET /sheet`.
- A different request with the key of a success gets 409 `key_reused`, and changes nothing.
- A refusal doesn't use up its key, so its retry is judged afresh, and may be saved.
- A preview ignores the header, so the real request may use the same key.
- Each person may have 20,000 keys at a time. After that, their writes with a new key get 429, and
  those with no key still work.

## Placing lights

The service finds places for the lights in `place`, which has up to 100 groups, say one per truss.
Each has 1 to 100 `universes` and 1 to 100 `circuits`, in order of preference. Its `move` names
fixtures on the sheet, which wish to keep their addresses, and change only in universe, address and
circuit. Its `add` has new fixtures with no `universe` or `circuit`, whose `address` is an optional
wish.

Ann sees where three lights would go, and then saves them:

    TRUSS='{"place": [{"universes": [1, 2], "circuits": ["a1"], "move": ["left"], "add": [
      {"name": "mid", "model": "Aura", "channels": 14, "watts": 260},
      {"name": "top", "model": "Aura", "channels": 14, "watts": 260, "address": 1}]}]}'
    call $ANN POST /repatch/preview "$TRUSS"
    call $ANN POST /repatch "$TRUSS"

Both get this, unless someone changes the sheet in between, the disk is full or failing, or memory
runs short:

    {"added":2,"changed":1,"removed":0,"placed":[
      {"name":"left","universe":1,"address":115,"last_address":128,"circuit":"a1"},
      {"name":"mid","universe":1,"address":2,"last_address":15,"circuit":"a1"},
      {"name":"top","universe":2,"address":1,"last_address":14,"circuit":"a1"}]}

Places are found on the sheet that the other three lists would leave, with every `move` lifted off
it. The lights' order is group by group, `move` before `add`, each as listed.
1. In order, each light with a wish takes that address in the first of its universes where its whole
   run fits and is free.
2. The rest, in order, each take the lowest free run in the first of their universes that has one.
   A wish that couldn't be met isn't a conflict, even if it would run past address 512.
3. The heaviest light of the whole request takes the first of its circuits that it wouldn't
   overload, and then the next heaviest does, with ties in order.

**This can refuse lights that a cleverer arrangement would fit,** since no choice is ever undone.
Reorder the lists, or give some lights their places by hand.

A light that lacks an address still takes power, and the other way round, so a refusal names every
light that's left short. One that gets `name_taken` or `unknown_fixture` takes neither.

## Settings and memory

`HOUSE_TOKENS` has a `name:token` pair for each of the house staff, with commas between. The service
listens on `HOST` and `PORT` (127.0.0.1:8080), and saves in the folder `DATA` (data). To serve other
machines, put it behind a proxy that does TLS, and list its names in `HOSTS`.

`STET_MEMORY` sets the most memory that it may use, which the machine has to have free. If it isn't
set, that's the container's limit, or the whole machine's memory. Allow 256 MB for the sheet and its
requests, plus 64 MB for each person who may write. So eleven need `STET_MEMORY=960M`. Count house
staff, visitors, and anyone whose token was revoked in the last day. One person's retry keys can take
32 MB, and the store needs room to spare.

With too little, saves start to get 507 `memory` once about 70% of it is in use, even for someone
who has used no key, and even if a preview has just said 200. Large requests and reads may get 500,
503 or 507 too. Nothing that was saved is lost. Restart it with more, or wait up to a day for keys to
expire. Revoking a token doesn't free them, and nor does a restart.

## Backing up and restoring

**Never move or replace the data folder while the service runs.** It may not notice, and can
acknowledge a change that's gone after a restart. Don't copy the folder while it runs, either.

These steps are for the shell that started the service, as above. If something else runs it, use
that to stop and start it, wait until it has exited, and set `DATA` to its folder, with no final slash.

To back up, stop the service, pack its folder and start it again:

    kill $SERVICE; wait $SERVICE
    BACKUP=backup-$(date +%F-%H%M%S).tgz
    (umask 077; tar -czf "$BACKUP" -C "$DATA" .) && sync && echo "saved $BACKUP"
    tmp/main & SERVICE=$!

If it said `saved`, keep a copy of that file on another machine. It doesn't have `HOUSE_TOKENS`.

To restore, set `BACKUP` to the file's name, and run this. It keeps the folder that it replaces, under
a name that ends in `.old`. If the backup is damaged, it leaves the data alone and the service stopped.

    kill $SERVICE; wait $SERVICE
    NEW=$(mktemp -d "$DATA.XXXXXX") && tar -xzf "$BACKUP" -C "$NEW" &&
      mkdir -p "$DATA" && mv "$DATA" "$NEW.old" && mv "$NEW" "$DATA" && sync &&
      { tmp/main & SERVICE=$!; }

**Revoke tokens again after a restore,** before you let others reach the service. All that was saved
since the backup is undone, so a token that was revoked or replaced since then works again. Data that
has lost its end after a kill can do the same. Check the crew list, and revoke or replace those tokens:

    call $HOUSE GET /crew
    call $HOUSE DELETE /crew/ann/token

**`GET /healthz` doesn't show whether saving works.** It says 200 even while every write gets 503 or
507, so watch for those too.

## What's proved, and what's only tested

The proofs trust the store to keep its tables and save one change at a time, sign-in to say who is
calling, and people to give their lights' true channels and watts.

**Proved of every route,** including any that's added later:
- Starting from an empty sheet, fixtures never share an address, run past the end of a universe, use
  a missing circuit or overload one.
- Only house staff change circuits, tokens or locked fixtures, or lock one. Visitors change only
  their own fixtures, and stagehands change nothing. Only the health check needs no token.
- Nobody can change a fixture's owner, or add or copy one in someone else's name.
- A crew member's role is fixed, and their name is valid and is never freed. That a valid name can't
  look like `house:hal` is only tested.
- No change or preview starts, by the store's `write` or `change`, until the check for a query or a
  condition has passed. That the check finds them is only tested.

**Proved of the code that adds, changes, removes, places and renames fixtures.** It's only tested
that each route runs this code on the real sheet, and changes nothing else.
- It does just what the parsed request asks, or does nothing and gives a conflict.
- Each conflict is true. None is left out, except as the table says for `overlap` and `repeated`.
  But of `no_address` and `no_power`, it's only proved that just the unplaced lights get one or both,
  and not that there was no room for them.
- A change with no groups has no conflict if the caller may take each step and it leaves a safe
  sheet, so a swap works.
- A placed light is in one of its group's universes and on one of its circuits.
- A rename changes only the name, and its only conflicts are `locked`, `not_yours` and `name_taken`.
- The reply has just those conflicts and their status, or the success status if there are none. This
  leaves out other failures, such as a 404, and saving and sending the reply.

**Also proved:**
- The searches for addresses and power give only safe answers, and come up empty only if there's no
  room left. It's only tested that they're given the right sheet and lights, and that their answers
  are used. A slip there could refuse lights that fit, but couldn't save an unsafe sheet.
- A preview's change is always discarded, and no other module may discard one.
- The code that shows the sheet or a fixture reveals nothing of the crew, apart from a fixture's
  owner. That the routes add nothing to it is only tested.

**Only tested:**
- A token signs in the right person and role, ends when it's revoked or replaced, and never reaches
  the disk. No route shows the sheet to a stranger, or the crew list to the crew.
- Requests are parsed and acted on, and get the right replies, with no conflict listed twice. That
  includes the reads, the circuit and crew routes, and whether and where each light is placed.
  Generated requests to each route but `POST /crew` are compared with a plain model.
- A preview gets the same reply as saving, apart from what it needn't foresee, and leaves the sheet
  as it was. A write with a query or a condition gets 400, and retries work as described.
- People can save at once, and a reader never sees half of a change. A crash, a power loss or a full
  disk never loses an acknowledged change or leaves half of one.
- The largest sheet works. Moving all 10,000 fixtures takes about 0.1 s, moving one about 10 ms, and
  placing them all about 0.2 s.
- One visitor can't stop others from saving, even on 128 MB. The advised memory is enough when
  everyone uses a day's keys. That's tried with three writers, who use most of their keys before the
  sheet is filled, and with nine of eleven on a small sheet.
- The examples above, and the steps to back up and restore, work as they're written.

**Checked at run time:** the inputs' ranges and sizes, and the quotas, which can refuse a change
that has no conflict. The proved rules on who may change what, and on owners, roles and names, are
checked again on every change.
