# Reviews

## 2027-01-06, at 034bb80: no bug found

Tried on the built server:
- 12,000 random repatches, placings and renames by two visitors and two house staff, against a model
  written for this review, with a preview of each repatch and eight kills. Every status, conflict,
  place and sheet agreed. README.md's examples give the replies that it shows.
- Odd bodies, numbers, text, paths and keys, as a visitor, and reads as a stranger and a stagehand.
- Retries: after a restart, of a write that changed nothing, and with a key reused for another path
  or by another person. Sixteen callers after one address, and sixteen sending one retry at once.
- Fifteen kills while eight callers renamed and read. No light was lost or doubled. A second server
  on the same folder, and a journal cut in half, each refused to start.
- 10,000 circuits and 10,000 fixtures with the longest names and models, and repatches of 20,000
  entries that all fail. No request took over 0.4 s. With only 128 MB, the longest refusal got 507,
  and 8 MB of tiny entries got 500 in place of 400. The server carried on.
- Nine visitors each using all 20,000 keys on 300 MB. Others could still save, as README.md says.

Not tried: a full or failing disk, or a power loss.

### For the owner to decide
1. **A retry of a refused write is run afresh.** Ann renames `spot` to `wash` with an
   `idempotency-key`, and gets 409 `name_taken`. She renames `wash` to `w2`, and the first request is
   sent again with its key. It gets 200, and `spot` is renamed. A refused `POST /fixtures` does the
   same. Nothing is saved twice, so this may well be wanted, but README.md says that a retry "gets
   the first reply". Should a refusal be kept too, or should README.md say that only a success is?
2. **An old name can reach someone else's light.** Hal reads the sheet, and sees Ann's `spot`. Ann
   renames it to `ann-spot`, and Bo adds his own `spot`. Hal's `DELETE /fixtures/spot` gets 204 and
   removes Bo's light. That follows from freeing the name at once, and a caller has no way to say
   "only if it's still the one that I saw". Do house staff need one?
3. **Several visitors' keys can stop others from saving on a small server.** NOTES.md rule 13 covers
   just one. On 128 MB, which is less than README.md advises for that many people, four visitors sent
   70,000 keyed writes with the longest replies. Another visitor's add then got 507, and still did
   after their tokens were revoked. Keys last a day. Is the advice on memory enough?

Also seen, and already settled by the owner: placing can refuse lights that would fit, a long
placing's retry gets `already_done`, and a visitor may call a light 0 watts.

## 2027-01-06, at a34b501: two small bugs, both when retry keys fill the memory

Neither loses a change or leaves an unsafe sheet, and both take far more writes than a real day has.

### Bugs
1. **Saves are refused with the memory that README.md advises.**
   - Input: eleven people may write: Hal, Bo and the visitors `v1` to `v9`. So start with
     `STET_MEMORY=330M`, and add circuit `a`. Each `vN` in turn adds twelve lights of 1 channel and
     0 watts in universe N, named `vN-spot-01` to `vN-spot-12`. They then send `POST /repatch` with
     `{"place":[{"universes":[N],"circuits":["a"],"move":[the twelve names]}]}` 20,000 times, on
     eight connections, with the keys `k0` to `k19999`. Its reply has 989 bytes. Straight after, Bo,
     who has used no key, tries 20 times to add one light by a repatch, which Hal removes each time.
   - Right: 200 for each repatch. Everyone is within the limits in NOTES.md, the sheet has about 108
     fixtures, and README.md says that 30 MB for each person covers a day's keys.
   - Seen, in three runs of three: about 12,000 of `v9`'s writes got 507. Bo got 507 `memory`,
     "there's no room to save it", for 2, 8 and 5 of his 20 adds. All his adds worked 20 s later.
   - The last review's nine visitors on 300 MB didn't meet this. Mine did, with `PATCH`es of a light
     with 64-letter names and a model of 100 `\u0001`. Five visitors on 210 MB were fine.
2. **A preview says 200 for a repatch that then gets 507 `memory`.**
   - Input: as above, with Bo previewing each add just before he sends it. Nobody else is calling,
     and the disk has room.
   - Right: the same status and body from both. NOTES.md rule 12 excuses only a full or failing disk,
     and a 429 for too many keys.
   - Seen: each of those 15 refused adds had just been previewed with 200. On 300 MB it also went the
     other way: Hal's preview of 500 new lights got 507, and saving them got 200.

### Also tried on the built server, with no bug found
- Writes that the disk refuses, by a limit on file size at four points. Each got 507, and its retry
  was saved once when there was room. Data files cut, with a bit flipped, missing, replaced while in
  use, and reached through a link (but see 2 and 3 below).
- Forty kills and SIGTERMs during 413 repatches of all 10,000 fixtures. None was lost or half done.
- Data from the first release (c4b139f), with its tokens and keys, in this build, and back again.
- 48 placings of up to about 6,700 lights in up to 100 groups, with many ties, against a new model.
- 24 large previews at once, stalled uploads and downloads, and wrong tokens. Others could still
  read and save. On 128 MB most of those previews got 500 or 503, and on 2 GB none did.
- Odd `HOUSE_TOKENS`, repeated and nested JSON fields, odd headers and queries, retries of the crew
  routes, and a retry after a token is replaced. The log had no token, and the files were private.

Not tried: a real power loss, a failed sync, or a change of the clock.

### For the owner to decide
1. **A query or a condition is ignored, and the write is done.** `POST /repatch?preview=true` with
   `{"remove":["x"]}` got 200 and removed `x`, and its reply looks just like a preview's. A `PATCH`
   with `If-Match: "nope"` was saved too. Nothing promises either. Should they be refused?
2. **Swapping the data folder under a running server can strand a change.** I moved the folder and
   put a copy in its place. In two runs of four the next add got 201, and was only in the moved
   folder. Later writes got 503, while `GET /healthz` still said 200, as it does when the disk takes
   no writes. Should README.md say how to back up and restore, and should the health check fail then?
3. **A journal that has lost its end can bring back a revoked token.** After a kill, I cut the last
   60 bytes that had been written. The server logged that it dropped them and started, without the
   last add or Ann's revocation, so her token worked. After a clean stop it refused the same cut.
   That's the store's way, but a bad copy could do it. Should README.md say to check the crew list
   after a restore?
