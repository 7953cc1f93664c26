# Notes

## Open questions about the spec
None.

## What must always hold
These hold even when several people save at once, and whether a person or the service chose a
fixture's place. Rules 7, 9 and 15 are about one data folder that's left alone, since a restore
forgets the changes, the crew members and the keys that came after its backup.

1. No two fixtures ever share an address.
2. No fixture runs past address 512 of its universe.
3. Every fixture is on a circuit that exists, and no circuit carries more watts than its limit.
4. A repatch, with any placing in it, happens completely, or changes nothing and names the
   conflicts. It alters no fixture that it doesn't name. Only the sheet that it would leave behind
   counts, so a swap works.
5. A visitor can never alter the locked rig, or anyone else's equipment.
6. Only house staff set limits, lock fixtures, hand out tokens and see the crew list. A stagehand
   changes nothing, and someone without a token sees nothing.
7. A change that was acknowledged is never lost.
8. A fixture's `owner` is whoever added it, and never changes, even when house staff rename it.
9. A crew member's role is fixed, and their name is never given to anyone else.
10. A placed light is in one of its group's universes and on one of its circuits.
11. A preview changes nothing, and says just what saving would do, quotas included. It needn't
    foresee a full or failing disk, a 429 for too many keys, or running short of memory with less
    than README.md advises.
12. One visitor's kept replies never stop others from saving. With the memory that README.md
    advises, people's retry keys never stop anyone from saving.
13. A rename never loses, doubles or moves a light, or changes a circuit's load. At every moment the
    light is on the sheet under exactly one name.
14. A write that has a query, or an `If-Match`, `If-None-Match` or `If-Unmodified-Since` header,
    never changes anything.
15. However often a write is retried while its key lasts, it's saved at most once. Only a success
    is kept. A refusal doesn't use up its key, and its retry is judged afresh.

## Other rules
- The name of a fixture, a circuit or a crew member is 1 to 64 lower-case letters, digits, hyphens
  or underscores. Everyone picks fixtures' names from the same pool.
- Addresses and channel counts are 1 to 512, universes are 0 to 65,535, and a model is 1 to 100
  characters and not blank. Watts are whole numbers from 0 to 1,000,000. Anything else gets 400, as
  does an unknown field or a null. A bad name in a path gets 404.
- There's no catalog of fixture types. Each fixture has its own `model`, `channels` and `watts`, and
  the service takes its owner's word for them.
- A circuit may be loaded exactly to its limit. Every fixture counts at its full wattage. A limit
  can't be lowered below its load.
- House staff needn't unlock a fixture to change or remove it, and a change leaves it locked. They
  may lock a visitor's fixture too.
- Visitors have no allowance, so one of them may take all of the spare watts or places.
- A sheet holds up to 10,000 fixtures and 10,000 circuits. Going over gets 409, with a message and no
  list of conflicts. A repatch or its preview may have 20,000 entries in 8 MiB, counting the lights
  in its groups, and any other body 64 KiB.
- A write's query or condition gets 400 even if the header is empty, the name in the path or the
  body is bad, or it's a retry of a write that was saved. With both, the message names the query.
- As a fixture's `owner`, house staff appear as `house:NAME`.
- House staff come only from `HOUSE_TOKENS`, so adding or dropping one takes a restart.
- A crew member's fixtures stay on the sheet when their token is revoked, and are theirs again if
  they get a new one.
- A step that a visitor may not take gets one reason, the first of `locked`, `not_yours` and
  `may_not_lock`. The sheet is still judged as if it were taken, so a refusal may have both kinds.
- Renaming a fixture to its own name still takes the right to change it. A rename with a bad body
  gets 400 even if the fixture isn't there, as a change does.
- A token can be revoked while the disk is full, as long as the store's small reserve lasts. If the
  disk takes no writes at all, revoking gets 507 or 503, and has to be sent again once it does. The
  token still works until then.
- If two people change the same field of a fixture, and each change is safe, the later one stands.
- A group may have no lights, and its circuits still have to exist. It may list a universe or a
  circuit twice, which changes nothing.
- If a repatch's other lists overload a circuit, no light is placed on it, even one of 0 watts.
