# Shared lighting patch sheet

An HTTP service in which visiting electricians patch their lights around a venue's locked rig. Each
fixture has a power circuit and a run of DMX addresses in one universe. A change is saved only if
the sheet that it leaves has no shared address, nothing past address 512 and no overloaded circuit.

## Running it

    stet build
    export HOUSE=$(head -c 24 /dev/urandom | base64)
    export HOUSE_TOKENS=hal:$HOUSE DATA=data STET_MEMORY=960M
    tmp/main & SERVICE=$!

`HOUSE_TOKENS` has a `name:token` pair for each of the house staff, with commas between. It listens
on `HOST` and `PORT` (127.0.0.1:8080), and saves in the folder `DATA` (data). To serve other
machines, put it behind a proxy that does TLS, and list its names in `HOSTS`.

`STET_MEMORY` sets the most memory that it may use, which the machine has to have free. If it isn't
set, that's the container's limit, or the whole machine's memory. Allow 256 MB for the sheet and its
requests, plus 64 MB for each person who may write. So eleven need `STET_MEMORY=960M`. Count house
staff, visitors, and anyone whose token was revoked in the last day. One person's retry keys can take
32 MB, and the store needs room to spare.

With too little, saves start to get 507 `memory` once about 70% of it is in use, even for someone
who has used no key, and even if a preview has just said 200. Large requests and reads may get 500,
503 or 507 too. Nothing that was saved is lost. Restart it with more, or wait up to a day for keys to
expire. Revoking a token doesn't free them, and nor does a restart.

House staff enter a circuit, lock a fixture and give a visitor a token:

    call() { curl -s -w '\n' -H "Authorization: Bearer $1" -X $2 127.0.0.1:8080$3 ${4:+--json "$4"}; }
    call $HOUSE PUT /circuits/a1 '{"limit_watts": 2400}'
    call $HOUSE POST /fixtures '{"name": "foh-1", "model": "Source Four", "channels": 1,
      "watts": 750, "universe": 1, "address": 1, "circuit": "a1", "locked": true}'
    ANN=$(call $HOUSE POST /crew '{"name": "ann", "role": "visitor"}' | sed 's/.*"token":"\(.*\)".*/\1/')

She adds two lights, swaps them, and then tries an address that the rig has:

    call $ANN POST /repatch '{"add": [
      {"name": "left", "model": "Aura", "channels": 14, "watts": 260, "universe": 1, "address": 101, "circuit": "a1"},
      {"name": "right", "model": "Aura", "channels": 14, "watts": 260, "universe": 1, "address": 115, "circuit": "a1"}]}'
    call $ANN POST /repatch '{"change": [{"name": "left", "address": 115}, {"name": "right", "address": 101}]}'
    call $ANN PATCH /fixtures/left '{"address": 1}'

The last one gets 409:

    {"error":"conflict","message":"nothing was changed","conflicts":[
      {"kind":"overlap","fixtures":["foh-1","left"],"universe":1,"first_address":1,"last_address":1}]}

## Routes

| Route | Who | What it does |
|-|-|-|
| `GET /sheet` | everyone | Lists the circuits with their loads, and the fixtures in address order |
| `GET /fixtures/:name` | everyone | Shows one fixture |
| `POST /fixtures` | visitors, house | Adds one, with the fields above. `locked` is optional |
| `PATCH /fixtures/:name` | visitors, house | Changes the fields that are sent, which may be any but `name` |
| `POST /fixtures/:name/rename` | visitors, house | Takes `{"to": "new-name"}`, changes only the name, and shows the fixture. The old name is free at once, and renaming it to its own name changes nothing |
| `DELETE /fixtures/:name` | visitors, house | Removes one |
| `POST /repatch` | visitors, house | Takes the lists `add`, `change`, `remove` (names) and `place`, and does all of it or nothing |
| `POST /repatch/preview` | visitors, house | Gives the reply that `POST /repatch` would, and saves and reserves nothing. It needn't foresee a full or failing disk, running short of memory, or a 429 for too many keys |
| `PUT /circuits/:name` | house | Adds a circuit, or sets its `limit_watts` |
| `DELETE /circuits/:name` | house | Removes a circuit that nothing is on |
| `GET /crew`, `POST /crew` | house | Lists the crew, or adds a `visitor` or a `stagehand` and shows their token once |
| `POST /crew/:name/token` | house | Gives them a new token, and ends the old one |
| `DELETE /crew/:name/token` | house | Revokes their token |

Each of these needs a token, and `GET /healthz` doesn't. A visitor may change or rename only their
own unlocked fixtures, and can't lock one. To retry a write safely, send an `idempotency-key` header.
However often it's retried in the day that its key lasts, it's saved at most once. Only a success is
kept. Its retry gets the same reply, or 409 `already_done` if that had a token or was over 1,024
bytes, as it is for more than about a dozen placed lights. `GET /sheet` then shows where they went.
A refusal doesn't use up its key, so its retry is judged afresh, and may be saved.
A preview ignores the header, so the real request may use the same key.

**There are no conditional writes.** A request acts on whichever fixture has the name when it
arrives, which may not be the one that you last saw. A `POST`, `PUT`, `PATCH` or `DELETE`, even a
preview, gets 400 and changes nothing if it has a query, or an `If-Match`, `If-None-Match` or
`If-Unmodified-Since` header. A bare `?` isn't a query. That 400 comes after the 401 for no token and
the 403 for a role that may not use the route, and before a conflict or a missing fixture's 404.
Reads ignore a query and those headers.

A change that the sheet refuses has a list of `conflicts`, each with a `kind`:

| Kind | Status | Meaning |
|-|-|-|
| `overlap` | 409 | Two fixtures would share these addresses |
| `past_end` | 409 | A fixture would run past address 512 |
| `overload` | 409 | A circuit would be over its limit. It lists every fixture that would be on it |
| `unknown_circuit` | 409 | A fixture would be on a circuit that doesn't exist |
| `no_address`, `no_power` | 409 | A light to place found no free run, or no circuit that could carry it |
| `no_such_circuit` | 409 | A group lists a circuit that doesn't exist |
| `name_taken`, `unknown_fixture` | 409 | A fixture already has the name to add or to rename to, or one to change, move or remove isn't |
| `repeated` | 409 | The repatch lists a fixture more than once |
| `locked`, `not_yours`, `may_not_lock` | 403 | A visitor may not do that. One of these makes the whole reply a 403 |

## Placing lights

The service finds places for the lights in `place`, which has up to 100 groups, say one per truss.
Each has 1 to 100 `universes` and 1 to 100 `circuits`, in order of preference. Its `move` names
fixtures on the sheet, which wish to keep their addresses, and change only in universe, address and
circuit. Its `add` has new fixtures with no `universe` or `circuit`, whose `address` is an optional
wish. Ann sees where three lights would go, and then saves them:

    TRUSS='{"place": [{"universes": [1, 2], "circuits": ["a1"], "move": ["left"], "add": [
      {"name": "mid", "model": "Aura", "channels": 14, "watts": 260},
      {"name": "top", "model": "Aura", "channels": 14, "watts": 260, "address": 1}]}]}'
    call $ANN POST /repatch/preview "$TRUSS"
    call $ANN POST /repatch "$TRUSS"

Both get this, unless someone changes the sheet in between, the disk is full or failing, or memory
runs short:

    {"added":2,"changed":1,"removed":0,"placed":[
      {"name":"left","universe":1,"address":115,"last_address":128,"circuit":"a1"},
      {"name":"mid","universe":1,"address":2,"last_address":15,"circuit":"a1"},
      {"name":"top","universe":2,"address":1,"last_address":14,"circuit":"a1"}]}

Places are found on the sheet that the other three lists would leave, with every `move` lifted off
it. The lights' order is group by group, `move` before `add`, each as listed.
1. In order, each light with a wish takes that address in the first of its universes where its whole
   run fits and is free.
2. The rest, in order, each take the lowest free run in the first of their universes that has one.
3. The heaviest light of the whole request takes the first of its circuits that it wouldn't
   overload, and then the next heaviest does, with ties in order.

**This can refuse lights that a cleverer arrangement would fit,** since no choice is ever undone.
Reorder the lists, or give some lights their places by hand.

A light that lacks an address still takes power, and the other way round, so a refusal names every
light that's left short. One that gets `name_taken` or `unknown_fixture` takes neither.

## Backing up and restoring

**Never move or replace the data folder while the service runs.** It may not notice, and can
acknowledge a change that's gone after a restart. Don't copy the folder while it runs, either.

These steps are for the shell that started the service, as above. If something else runs it, use
that to stop and start it, wait until it has exited, and set `DATA` to its folder, with no final slash.

To back up, stop the service, pack its folder and start it again:

    kill $SERVICE; wait $SERVICE
    BACKUP=backup-$(date +%F-%H%M%S).tgz
    (umask 077; tar -czf "$BACKUP" -C "$DATA" .) && sync && echo "saved $BACKUP"
    tmp/main & SERVICE=$!

If it said `saved`, keep a copy of that file on another machine. It doesn't have `HOUSE_TOKENS`.

To restore, set `BACKUP` to the file's name, and run this. It keeps the folder that it replaces, under
a name that ends in `.old`. If the backup is damaged, it leaves the data alone and the service stopped.

    kill $SERVICE; wait $SERVICE
    NEW=$(mktemp -d "$DATA.XXXXXX") && tar -xzf "$BACKUP" -C "$NEW" &&
      mkdir -p "$DATA" && mv "$DATA" "$NEW.old" && mv "$NEW" "$DATA" && sync &&
      { tmp/main & SERVICE=$!; }

**Revoke tokens again after a restore,** before you let others reach the service. All that was saved
since the backup is undone, so a token that was revoked or replaced since then works again. Data that
has lost its end after a kill can do the same. Check the crew list, and revoke or replace those tokens:

    call $HOUSE GET /crew
    call $HOUSE DELETE /crew/ann/token

**`GET /healthz` doesn't show whether saving works.** It says 200 even while every write gets 503 or
507, so watch for those too.

## What's proved, and what's only tested

The proofs take the store's word for its tables and for saving changes one at a time, sign-in's word
for who is calling, and people's word for their lights' channels and watts.

**Proved of every route,** including any that's added later:
- Starting from an empty sheet, no route can leave two fixtures sharing an address, a fixture past
  the end of its universe or on a missing circuit, or a circuit over its saved limit.
- Only house staff can change circuits, tokens or a locked fixture, or lock one. A visitor can
  change only their own fixtures, and a stagehand can change nothing.
- Even house staff can't change a fixture's owner, or add one in someone else's name. They can
  rename someone's fixture, but can't copy it that way.
- Nobody can change a crew member's role, or free their name for someone else. A new member's name
  follows the rules for names. That those keep out a name like `house:hal` is only tested.
- Each route but `GET /healthz` asks for a token.
- No route starts a change or a preview, by the store's `write` or `change`, until the check for a
  query or a condition has passed. That the check finds each of them is only tested.

**Proved of the code that adds, changes, removes, places and renames fixtures.** That's `plan.apply`,
which the preview uses too, and `renaming.apply`. One gap applies to all of this list: it's only
tested that each route runs this code on the real sheet, and changes nothing else.
- It's given each entry of the parsed request, as it was sent, and no others. A repatch that lists a
  fixture twice gets a refusal that names just the repeated ones.
- It either does just what was asked, and touches nothing else, or does nothing and gives at least
  one conflict.
- A change with no groups has no conflict if the caller may take each step and the sheet that it
  leaves is safe. So a swap is never refused for a clash along the way.
- A placed light is in one of its group's universes and on one of its circuits. A move changes only
  its universe, address and circuit.
- A rename never loses, doubles or moves a light, or changes a circuit's load. The fixture ends up
  under the new name alone, with its owner, its lock and all else as they were.
- A rename's only conflicts are the `locked` or `not_yours` that a change would get, and
  `name_taken` if another fixture has the new name.
- Each conflict is true of the request, or of the sheet that it would leave, down to the addresses,
  watts and fixtures. But `no_address` and `no_power` are proved only to mean that the light wasn't
  placed, and not that there was no room for it.
- No conflict is left out. A refusal names each step that can't be taken, each overloaded circuit,
  each missing circuit that a group lists, and each fixture that would overlap, spill, have no circuit
  or go unplaced. Where three or more would share an address, it names each, but maybe not each pair.
- The route's reply has just those conflicts, with 403 or 409 as above, or has its success status if
  there are none. This leaves out other failures, such as a 404, and saving and sending the reply.

**Proved of the searches for places,** `addresses.find` and `power.find`: a run that's found stays
inside its universe and is shared with nothing, and a circuit that's found exists and stays within
its limit. A search comes up empty only if the fixtures and the other lights leave no room. It's
only tested that they're given the right sheet and lights, and that their answers are used. A slip
there could refuse lights that fit, but couldn't save an unsafe sheet.

**Proved of the preview:** its change is always a dry run, which the store discards. No other module
may discard a change.

**Proved of the two reads:** the code that builds the replies to `GET /sheet` and
`GET /fixtures/:name` gives the same answers whoever is on the crew, and whatever their tokens are.
That the routes add nothing to those answers is only tested. A fixture does show its owner.

**Only tested:**
- That a token signs in the right person with the right role, stops working once it's revoked or
  replaced, even after a restart, and is never written to the disk.
- Parsing a request, that a valid one is acted on, that a missing fixture gets 404, what the reads
  and the successful replies show, and that no conflict is listed twice. Generated requests to each
  route but `POST /crew` are compared with a plain model, which says what status and which conflicts
  each has to get.
- What the circuit and crew routes save and reply, such as that a circuit gets the limit that was sent.
- That lights are placed when the three steps above find room, which place each gets, which of
  `no_address` and `no_power` it gets otherwise, and the order of `placed`. The model places lights too.
- That a write with a query or a condition gets 400, and changes nothing. The test fails if it
  leaves out a route.
- That a retry never saves a change twice, and that a refusal's retry is judged afresh.
- That a preview gets the same status and body as saving, and leaves the sheet as it was. The two
  run the same function, and the model previews each repatch. A preview needn't foresee a full disk,
  or running short of memory with less than is advised.
- That no route tells someone without a token what's on the sheet, or tells a visitor or a
  stagehand who else is on the crew.
- People saving at once, and that a reader never sees half of a rename or a repatch. For each route
  that writes, that a crash, a power loss or a full disk never loses an acknowledged change or leaves
  half of one.
- The largest sheet, on the built program. Moving all 10,000 fixtures takes about 0.1 s, and moving
  one of them about 10 ms. Placing a full sheet takes about 0.2 s.
- That on a server with 128 MB, others can still save after one visitor has stored all they can,
  in changes or in placings.
- That with the advised memory, no save or preview is refused when everyone uses a day's keys with
  the longest kept replies, and the sheet is full. That's tried with three writers, who use most of
  their keys before the sheet is filled. Nine busy writers of eleven are tried on a small sheet.
- The steps to back up and restore, which a script runs as they're written here.

**Checked at run time:** the ranges and sizes of the inputs, and the quotas, which can refuse a
change that has no conflict. NOTES.md lists them. The proved rules on who may change what, and on
owners, roles and names, are also checked on every change.
