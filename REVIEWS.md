# Reviews

## 2027-01-09, of ff15b82: no bug found

Tried on the built server, with Postgres:
- 4,000 random shots, each with 30 deliveries, redos, finishes, withdrawals, cuts, revisions and corrections. Every status, plan and free extension agreed with a frame-by-frame model that was written for this review.
- Odd counts, frames, speeds, names, fields, paths and queries. Callers with no token, an ended admin token, or another department's. Cycles. Paging through hundreds of names that differ in case and punctuation.
- 3,000 deliveries to one shot from 300 callers, 50 finishes at once across two servers, and reads during revisions and deletions. A stalled request body, a lock that was held for 36 s and a busy shot didn't hold up other shots.
- Killing a server 12 times, and the database's connections 52 times, during redos and deliveries. Nothing that got a 200 was lost, and no redo was saved without what it spoils.
- Shots at the quotas, which took up to 3 s, with replies of up to 25 MB.

### For the owner to decide

The program does each of these on purpose, or breaks no written rule by it, but each could hurt a user. The worst is first. `boom` is README.md's shot.

1. **A finish that's sent twice can sign off spoiled frames that nobody redid.** Add `embers` to `boom`, as in the ticket's case 2. Finish `fx` with 96, redo `smoke` 1003, and deliver `embers` 1001-1008. Now fx owes `smoke` "1004-1008". Sending `{"count": 5}` gets a 200 in which fx owes `embers` "1004-1008", though the ticket says that it owes nothing. That's NOTES.md's open question. The same request again, as after a lost reply, gets a 200 and makes those embers good.
2. **A cut that has moved is signed off unseen.** On `boom`, `comp` owes 1001-1008. The cut becomes 1011-1018. An artist who saw only the first plan sends `{"count": 8}`, and `comp` has `delivered` "1011-1018". The ticket compares only the total.
3. **A flag in the query is ignored, though finishing and previews refuse one.** Neither README.md nor NOTES.md says so. After `boom`'s three deliveries:
   - Delivering `track` 1003 with `?redo=true` gets a 200 and spoils nothing, so nobody owes the smoke and comp that were built on it.
   - Setting `comp`'s speed to "1/4" with `?correction=true` gets a 200 and makes `comp` "1002-1012" stale, which undoing the revision doesn't mend.
4. **Withdrawing a frame and delivering it again spoils nothing.** After the three deliveries, do that to `track` 1003. The smoke and comp that were built on the withdrawn frame stay good, and nobody owes anything.
5. **A redo that's sent twice spoils work twice.** After the three deliveries, redo `track` 960, and finish `fx` with 46. The same redo again has fx owing those 46 frames once more. That's easy to do after a 503, since one that says "it may have been done" can have been saved. NOTES.md mentions only the 503 that saves nothing.
6. **One fast input lets the quota hide a chain.** A comp reads a precomp at speed 2, which reads 60 layers over a plate filmed 900-1200. Typing 10560 for the cut's last frame gets `too_large`, with no word of the unfilmed frames.
7. **One department can block the others.** An artist of `comp` delivers 200,000 separate frames of `boom`, all outside the cut. Finishing `fx` then gets `too_fragmented`.

Two other gaps in NOTES.md are as it says, and took shots that were built for them. A free extension whose ends take thousands of turns got a 500 after 10 s, and saved nothing. A department's page of 20 shots with 499,000 runs each got a 507, and `?limit=5` worked.

## 2027-01-09, of be8f380: no bug found

The code is the same as in the review above, so this one looked elsewhere. Tried on the built server, with Postgres:
- 40,000 requests on random shots whose frames, speeds and blur were at the ends of their ranges. None got a 500 or took over 3 s. Each saved plan matched the last reply, each shot's last free extension previewed as free, and saving a shot's elements as they were shown changed nothing.
- Names that look like SQL or JSON values, such as `NULL`, `010` and `1e5`, for shots, elements and departments, and in paging. Repeated and null fields, and a NUL in an account's name.
- Upgrading databases that two earlier builds (d7c542e and 5b03e76) had filled, and running one of those builds beside this one.
- Callers who hang up in a shot's queue, cut a body short or never read their reply, and SIGTERM with a queue. None of those, nor a request that ran out of CPU time, left a shot stuck.
- Up to 72 changes at once to shots near the quotas, also with as little as 256 MB of memory. Every 200 was saved, and no other reply's change was, unless it said "it may have been done".

### For the owner to decide

These are in addition to the seven above, and the worst is first. Unless it says otherwise, each starts from `boom` after README.md's three deliveries.

1. **An old delivery that's sent again clears stale work.** Redo `track` 960, so that fx owes 46 frames. Repeat README.md's delivery of `smoke`, as a farm might when it retries. All of the smoke and its saved state are good again, and fx owes nothing. Repeating just the saved state takes fx from 46 frames to 16, resuming from a state that was built on the old track.
2. **A coordinator's revision undoes another's, and spoils work.** One corrects `comp`'s speed to "1/4". Another, who read the shot earlier, saves it with only the plate's `filmed` changed. That gets a 200, the speed is "1/2" again, and `comp` "1002-1012" is stale until it's delivered again. NOTES.md says that the later one wins, and there's no way to say which version was edited.
3. **After a long stall, the cut that was sent earlier can win.** With nothing delivered, hold `boom`'s row lock from psql for 17.5 s, and send a cut. Queue a second psql lock of 10 s behind it, and send another cut. Then send 1001-1020 at 5 s, and 1001-1030 at 19 s. All four get a 200, and the saved cut is 1001-1020, in both of two tries. A single stall of 22 s kept the order. NOTES.md says that "the later one wins". I didn't count this as a bug, since both cuts were still waiting, and the server library lets late callers be overtaken (`stet doc semaphore.OverloadRule`). If "later" means sent later, it is one.
4. **A redo that's refused leaves no trace.** Revise the plate to `filmed` "980-1100", which the saved state allows. A redo of `track` 985 then gets `never_filmed`, as README.md says. Matchmove can't report its new frame, and the plan goes on saying that nobody owes anything.
5. **Work can be signed off before what it reads exists.** With nothing delivered, finish `comp` with 8, `matchmove` with 85, and then `fx` with 85. Nobody owes anything, though the comp was made before there was any smoke. Had the smoke been stale, and not missing, the comp would be owed again.
6. **An old build still starts on an upgraded database, and breaks rule 6.** README.md says to stop old copies, but nothing enforces it, and a rollback starts one. Redo `track` 1003, and deliver `smoke` 1003-1005 through 5b03e76. This build then shows `delivered` "921-1005" and `stale` "1003-1020".
7. **A coordinator who leaves can keep a way in.** They add a second coordinator and keep its token. After their own token is replaced, that one still deletes a shot, and no route lists the accounts.
8. **A mistyped department is told that it owes nothing.** Revise `smoke`'s department to `FX`, and make the cut 1001-1060. `GET /departments/fx/owed` gets a 200 with no items, while the smoke lacks 11 frames.
9. **A 500 can have been saved.** With `STET_MEMORY=256M` and 64 deliveries at once to shots of 499,000 runs, 27 got a 500 that says "it may have been done", and two of those were saved. README.md warns only of the 503.
10. **Heavy shots hold up the others.** While 64 deliveries went to 16 shots near the quota on reads, a delivery to `boom` took up to 11 s. It usually takes about 10 ms.
