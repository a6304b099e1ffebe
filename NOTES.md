# Notes

## Open questions
The brief leaves these open. Each has the answer that the library goes by today.

- **What do the cameras send?** Frames in time order, each with any number of 3D positions in meters. They don't say which ball is which.
- **How many departures are "several"?** Six, in six different frames, and all on one new arc.
- **How few observations are "too few" for a speed?** Fewer than eight, unless the caller sets another number.
- **What if two touches are hidden together,** as in a spike that's blocked at once? The arcs on either side don't meet, so no touch is made up. One flight ends unseen, and the next starts unseen, in the same rally.
- **Is a ball that hits the net touched?** Yes. Positions alone can't tell the net from a block.

## Rules that must always hold
1. One stray position never creates a touch.
2. Each accepted observation belongs to exactly one flight. Every other one is reported as rejected, once.
3. Adjoining flights share one contact time, and no two flights overlap.
4. A stretch that the cameras didn't see is marked as an estimate.
5. A flight with too few observations gets no speed.
6. A spare ball beside the court never becomes part of a rally.
7. A flight is reported moments after it ends, and is never taken back.
