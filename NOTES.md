# Notes

## Open questions about the spec
- **Is work that's already owed "new work"?** Taken as no. The free extension is the longest cut that adds nothing to what the saved cut already owes. Once everything is delivered, the two readings agree.
- **Does a delivered frame excuse the frames behind it?** Taken as no. The spec follows the cut through every element and then subtracts, so a delivered comp doesn't clear the roto that it reads.
- **Is the frame of a saved state itself required?** Taken as yes: "from its last saved state" includes that frame. "Last" means the last one at or before the frame that's needed.
- **Does a simulation owe delivered frames that it has to run through again?** Taken as no. They're required, but they aren't missing.
- **Do deliveries go stale when an element's inputs change?** The service can't tell, so they stand until someone withdraws them.

## Rules that must always hold
1. An element's required frames are exactly what the cut and its users need: none is left out, and nobody is asked for a frame that nothing uses.
2. A simulation requires every frame from its start, or from its last saved state, up to each frame that's needed of it.
3. No saved cut needs a frame that was never filmed. A change that would make it so is refused, with a true chain from the cut to that frame, and saves nothing.
4. A department owes exactly the required frames that it hasn't delivered.
5. The free extension adds no work for anyone, and one more frame at either end would add work or be refused.
6. A delivery that was accepted is never lost, unless someone withdraws it or deletes the shot.
7. Only a coordinator changes a shot or its cut, and an artist delivers only for their own department.
