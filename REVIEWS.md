# Reviews

## 2027-01-06, at 034bb80: no bug found

Tried on the built server:
- 12,000 random repatches, placings and renames by two visitors and two house staff, against a model
  written for this review, with a preview of each repatch and eight kills. Every status, conflict,
  place and sheet agreed. README.md's examples give the replies that it shows.
- Odd bodies, numbers, text, paths and keys, as a visitor, and reads as a stranger and a stagehand.
- Retries: after a restart, of a write that changed nothing, and with a key reused for another path
  or by another person. Sixteen callers after one address, and sixteen sending one retry at once.
- Fifteen kills while eight callers renamed and read. No light was lost or doubled. A second server
  on the same folder, and a journal cut in half, each refused to start.
- 10,000 circuits and 10,000 fixtures with the longest names and models, and repatches of 20,000
  entries that all fail. No request took over 0.4 s. With only 128 MB, the longest refusal got 507,
  and 8 MB of tiny entries got 500 in place of 400. The server carried on.
- Nine visitors each using all 20,000 keys on 300 MB. Others could still save, as README.md says.

Not tried: a full or failing disk, or a power loss.

### For the owner to decide
1. **A retry of a refused write is run afresh.** Ann renames `spot` to `wash` with an
   `idempotency-key`, and gets 409 `name_taken`. She renames `wash` to `w2`, and the first request is
   sent again with its key. It gets 200, and `spot` is renamed. A refused `POST /fixtures` does the
   same. Nothing is saved twice, so this may well be wanted, but README.md says that a retry "gets
   the first reply". Should a refusal be kept too, or should README.md say that only a success is?
2. **An old name can reach someone else's light.** Hal reads the sheet, and sees Ann's `spot`. Ann
   renames it to `ann-spot`, and Bo adds his own `spot`. Hal's `DELETE /fixtures/spot` gets 204 and
   removes Bo's light. That follows from freeing the name at once, and a caller has no way to say
   "only if it's still the one that I saw". Do house staff need one?
3. **Several visitors' keys can stop others from saving on a small server.** NOTES.md rule 13 covers
   just one. On 128 MB, which is less than README.md advises for that many people, four visitors sent
   70,000 keyed writes with the longest replies. Another visitor's add then got 507, and still did
   after their tokens were revoked. Keys last a day. Is the advice on memory enough?

Also seen, and already settled by the owner: placing can refuse lights that would fit, a long
placing's retry gets `already_done`, and a visitor may call a light 0 watts.
