# Notes

## Rules that must always hold
1. An element's required frames are exactly what the cut and its users need: none is left out, and nobody is asked for a frame that nothing uses.
2. A simulation requires every frame from its start, or from its last good saved state, up to each frame that's needed of it.
3. No saved cut needs a frame that was never filmed, so any change that would make it so is refused. However far it overshoots, short of README.md's quota on reads, the refusal has a true chain from the cut to that frame.
4. A department owes exactly its required frames that have no good delivery.
5. The free extension adds nothing to what the saved cut owes, and wouldn't be refused. One more frame at either end would add work or be refused.
6. Accepted work is always either good or stale, never both, until it's withdrawn or its shot is deleted.
7. Only a coordinator changes a shot or its cut, and an artist delivers only for their own department.
8. A preview never answers for a cut other than the one that was asked about.
9. A change makes exactly the work that it spoils stale: none is missed, and nobody redoes a frame that it didn't touch.
10. A department that finishes a shot delivers exactly the frames that it owed when the request took its turn.
11. A change is saved whole or not at all, and a refused one saves nothing.
12. No request succeeds with a query parameter ignored, except at `/healthz`.
13. While a shot's version stays the same, nobody comes to owe a frame that they didn't owe before.
14. A change that names a version is saved only if the shot is at that version.
15. Once this build has opened a database, no earlier build starts on it. Here an earlier build is one from before shots had versions.

## Other rules

### Names and accounts
- A server is for one studio, and has no separate productions.
- A name has 1 to 100 letters, digits, `_`, `-` or `.`, and begins with a letter or a digit. Names are compared exactly, so `FX` and `fx` are two departments.
- A department's list has each shot in which it has an element, with a count of 0 if it owes nothing there. So a mistyped department's list is empty, with a 200.
- Accounts aren't listed or removed. Replacing a token shuts its holder out, but doesn't undo the accounts that a coordinator added, or end their tokens.

### Planning
- An element that the output doesn't use is kept, and requires nothing.
- A delivered frame is still required, even in a run-up, and so are the frames behind it. So a delivered comp doesn't clear the roto that it reads.
- A simulation resumes from the last good state at or before the frame that's needed, and that state's own frame is required. A state is kept but ignored while a correction has put it before the start, or has made the element another kind.
- A cut can't use a simulation's frames from before its start. To bring one in partway through a shot, give its input a `during`.
- If several elements lack frames, a refusal names one of them, with a chain to its earliest lacking frame. A run-up is one step of a chain.
- The cut and the elements change in separate requests. To renumber a shot, save elements that suit both cuts in between.

### Work
- Frames may be delivered before they're required, but not if the element could never have them. A saved state needn't be a delivered frame, and doesn't count as one.
- Withdrawing what was never delivered isn't an error.
- An element keeps its deliveries and saved states while it keeps its name. It can't be removed or renamed until they're withdrawn.
- A first delivery doesn't spoil work that was signed off before it, so a comp that was finished before there was any smoke stays good. Nor does a plain delivery of a frame that was withdrawn first, or of a stale saved state.
- Spoiling passes through any frame number, even one that a plate doesn't have. It doesn't pass through a position beyond the range of frame numbers.
- If a withdrawal or a redo would leave the cut impossible, a coordinator has to change the cut or the elements first. A refused redo leaves no trace, so until then the plan shows the work that was built on the old frames as good.
- Upgrading doesn't mend work that an earlier build left both good and stale. It counts as good, and shows as both until it's spoiled, delivered or withdrawn.

### Requests
- A query parameter that a route doesn't take is refused as a bad body is: after a 401 or a role's 403, and before the shot is looked up. A `?` with nothing after it has no parameters, and an empty `after` asks for the first page.
- Finishing is refused first for another department's artist (403), then for its query or its body (400), then for an unknown shot or department (404), then for its `version` (409), then for its `count` (409), and last as any delivery is (422).
- A revision whose cut can't be made is refused for that, even if it would also spoil more than the quotas allow.
- A `count` or a `version` may be written as `85.0`. One with an exponent, or too large for 64 bits, gets a 400.
- Changes to one shot take turns, and wait without holding up other shots. One that has waited 25 seconds gets a 503, saves nothing, and may be sent again. Of two cuts or two revisions with no `version`, the later to take its turn wins, which may not be the later sent.
- An `idempotency-key` header is ignored, so a request that's sent again with no `version` is applied again. A redo then spoils whatever was delivered from its frames in between. A finish then delivers any of the department's own work that it spoiled the first time, if that's just as many frames.
- `/healthz` says that the server is up, even while the database is down and other routes answer 503.

### At the quotas
- If the quota on reads is what limits a free extension, the tail gets its frames first.
- A saved state can split a run-up into separate runs, so delivering one is refused as `too_large` if that takes the cut over the quota.
- The quota on delivered runs is for the whole shot, so one department can fill it for the others.
- The search for a free extension doesn't give up. A shot that's built to make its ends take thousands of turns at the quota can run out of time, and gets a 500.
- A page of shots that each owe hundreds of thousands of separate runs can get a 507, and needs a smaller `?limit=`.
- Many changes at once to shots near the quotas slow the other shots, by ten seconds or more.
