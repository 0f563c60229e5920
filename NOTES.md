# Notes

## Open questions about the spec
- **Is work that's already owed "new work"?** Taken as no. The free extension is the longest cut that adds nothing to what the saved cut already owes. Once everything is delivered, the two readings agree.
- **Does a delivered frame excuse the frames behind it?** Taken as no. The spec follows the cut through every element and then subtracts, so a delivered comp doesn't clear the roto that it reads.
- **Is the frame of a saved state itself required?** Taken as yes: "from its last saved state" includes that frame. "Last" means the last one at or before the frame that's needed.
- **Does a simulation owe delivered frames that it has to run through again?** Taken as no. They're required, but they aren't missing.
- **Do deliveries go stale when an element's inputs change?** The service can't tell, so they stand until someone withdraws them. So do saved states: if a simulation's start moves from 921 to 905, its state at 990 is still used, and nobody is asked to run it again. A revision could end them instead.
- **Is a quota of 500,000 reads acceptable?** The spec has none. It refuses a shot of 300 inputs at 1,667 frames. A cut that reaches it before the trace gets to its unfilmed frames is refused as `too_large`, without the chain that the spec promises. A free extension also stops there, and the reply doesn't say so. Counting runs of frames would lift it for most shots.
- **Should a bad saved state always be withdrawable?** Taken as no, if the cut would then be refused, so the plan goes on relying on it until a coordinator changes the cut or the elements. The alternative is to keep the cut, and mark it as one that can't be made.
- **Should the cut and the elements change in one request?** They can't. To renumber a shot, a coordinator has to save elements that suit both cuts in between.
- **Should the quota on separate runs be for each department?** It's for the whole shot, so one artist can fill it, and the others' deliveries are refused until that work is withdrawn.
- **Should a preview refuse a parameter that it doesn't know?** It's ignored, so `?tail=8`, `?lsat=1016` and `?last=` preview the saved cut, and show no new work.
- **Should accounts be listed and removed?** There's no route for either. Replacing a token shuts its holder out, but doesn't undo the accounts that a coordinator added.

## Rules that must always hold
1. An element's required frames are exactly what the cut and its users need: none is left out, and nobody is asked for a frame that nothing uses.
2. A simulation requires every frame from its start, or from its last saved state, up to each frame that's needed of it.
3. No saved cut needs a frame that was never filmed. A change that would make it so is refused, with a true chain from the cut to that frame, and saves nothing.
4. A department owes exactly the required frames that it hasn't delivered.
5. The free extension adds no work for anyone, and one more frame at either end would add work or be refused.
6. A delivery that was accepted is never lost, unless someone withdraws it or deletes the shot.
7. Only a coordinator changes a shot or its cut, and an artist delivers only for their own department.

## Other rules
- A server is for one studio. There are no separate productions, and no shot is hidden from anyone who's signed in.
- A name has 1 to 100 letters, digits, `_`, `-` or `.`, and begins with a letter or a digit. Names are compared exactly, so `FX` and `fx` are two departments.
- An element that the output doesn't use is kept, and requires nothing.
- If several elements lack frames, a refusal names one of them, with a chain to its earliest lacking frame. A run-up is one step of a chain.
- A cut can't use a simulation's frames from before its start. To bring one in partway through a shot, give its input a `during`.
- The free extension stops short of a cut that would be refused. If the quota is what limits it, the tail gets its frames first.
- Frames may be delivered before they're required, but not if the element could never have them. A saved state needn't be a delivered frame, and doesn't count as one.
- An element keeps its deliveries and saved states while it keeps its name. It can't be removed or renamed until they're withdrawn.
- A saved state is ignored if a revision puts it before the simulation's start, or makes the element another kind.
- Withdrawing what was never delivered does nothing, and isn't an error.
- Changes to one shot take turns, and wait without holding up other shots. One that has waited 25 seconds gets a 503, saves nothing, and may be sent again.
- Of two cuts, or two revisions, the later one wins. An `idempotency-key` header is ignored.
- A department's list includes its shots on which it owes nothing, with a count of 0. A page of shots that each owe hundreds of thousands of separate runs can get a 507, and needs a smaller `?limit=`.
- `/healthz` says that the server is up, even while the database is down and other routes answer 503.
