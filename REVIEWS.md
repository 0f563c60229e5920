# Reviews

## 2027-01-09, of ff15b82: no bug found

Tried on the built server, with Postgres:
- 4,000 random shots, each with 30 deliveries, redos, finishes, withdrawals, cuts, revisions and corrections. Every status, plan and free extension agreed with a frame-by-frame model that was written for this review.
- Odd counts, frames, speeds, names, fields, paths and queries. Callers with no token, an ended admin token, or another department's. Cycles. Paging through hundreds of names that differ in case and punctuation.
- 3,000 deliveries to one shot from 300 callers, 50 finishes at once across two servers, and reads during revisions and deletions. A stalled request body, a lock that was held for 36 s and a busy shot didn't hold up other shots.
- Killing a server 12 times, and the database's connections 52 times, during redos and deliveries. Nothing that got a 200 was lost, and no redo was saved without what it spoils.
- Shots at the quotas, which took up to 3 s, with replies of up to 25 MB.

### For the owner to decide

The program does each of these on purpose, or breaks no written rule by it, but each could hurt a user. The worst is first. `boom` is README.md's shot.

1. **A finish that's sent twice can sign off spoiled frames that nobody redid.** Add `embers` to `boom`, as in the ticket's case 2. Finish `fx` with 96, redo `smoke` 1003, and deliver `embers` 1001-1008. Now fx owes `smoke` "1004-1008". Sending `{"count": 5}` gets a 200 in which fx owes `embers` "1004-1008", though the ticket says that it owes nothing. That's NOTES.md's open question. The same request again, as after a lost reply, gets a 200 and makes those embers good.
2. **A cut that has moved is signed off unseen.** On `boom`, `comp` owes 1001-1008. The cut becomes 1011-1018. An artist who saw only the first plan sends `{"count": 8}`, and `comp` has `delivered` "1011-1018". The ticket compares only the total.
3. **A flag in the query is ignored, though finishing and previews refuse one.** Neither README.md nor NOTES.md says so. After `boom`'s three deliveries:
   - Delivering `track` 1003 with `?redo=true` gets a 200 and spoils nothing, so nobody owes the smoke and comp that were built on it.
   - Setting `comp`'s speed to "1/4" with `?correction=true` gets a 200 and makes `comp` "1002-1012" stale, which undoing the revision doesn't mend.
4. **Withdrawing a frame and delivering it again spoils nothing.** After the three deliveries, do that to `track` 1003. The smoke and comp that were built on the withdrawn frame stay good, and nobody owes anything.
5. **A redo that's sent twice spoils work twice.** After the three deliveries, redo `track` 960, and finish `fx` with 46. The same redo again has fx owing those 46 frames once more. That's easy to do after a 503, since one that says "it may have been done" can have been saved. NOTES.md mentions only the 503 that saves nothing.
6. **One fast input lets the quota hide a chain.** A comp reads a precomp at speed 2, which reads 60 layers over a plate filmed 900-1200. Typing 10560 for the cut's last frame gets `too_large`, with no word of the unfilmed frames.
7. **One department can block the others.** An artist of `comp` delivers 200,000 separate frames of `boom`, all outside the cut. Finishing `fx` then gets `too_fragmented`.

Two other gaps in NOTES.md are as it says, and took shots that were built for them. A free extension whose ends take thousands of turns got a 500 after 10 s, and saved nothing. A department's page of 20 shots with 499,000 runs each got a 507, and `?limit=5` worked.
