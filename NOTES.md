# Notes

## Open questions
The brief leaves these open. Each has the answer that the library goes by today.

- **Can the cameras say which ball is which?** Without that, rule 6 can't hold if a spare turns up just where the ball in play would be. One that appears on the hidden ball's own arc, or where that ball would have bounced, or within a meter of it at a touch, can be taken for it. README.md says how often.
- **Will the cameras be as poor as the settings allow?** At 20 frames a second with 10 cm of noise, a stray still breaks rule 1 in about one aimed try in 100,000. Better cameras showed none. Such settings are still accepted.
- **What do the cameras send?** Frames in time order, each with any number of 3D positions in meters, and nothing else.
- **How many departures are "several"?** Six, in six different frames, and all on one new arc.
- **How few observations are "too few" for a speed?** Fewer than eight, unless the caller sets another number.
- **What if two touches are hidden together,** as in a spike that's blocked at once? The arcs on either side don't meet, so no touch is made up. The same goes for a flight between them that's seen fewer than six times. One flight ends unseen, and the next starts unseen, in the same rally.
- **What about a ball that's thrown across the court between rallies?** If it flies high enough it looks like play, so it becomes a rally with no serve. A caller that only wants real points can look for `is_serve`.
- **Is a ball a serve if nobody saw it hit?** Only if it looks like nothing else (see Other rules). A serve that's first seen within 3 m of the net looks like a spike, and a slow one that's first seen within 7 m looks like a throw, so neither is marked.
- **Is a ball that hits the net touched?** Yes. Positions alone can't tell the net from a block.

## Rules that must always hold
1. One stray position never creates a touch.
2. Each accepted observation belongs to exactly one flight. Every other one is reported as rejected, once.
3. Adjoining flights share one contact time, and no two flights overlap.
4. A stretch that the cameras didn't see is marked as an estimate.
5. A flight with too few observations gets no speed.
6. A spare ball beside the court never becomes part of a rally.
7. A flight is reported moments after it ends, and is never taken back.
8. Rallies and floor contacts agree with the flights, no two rallies overlap, and `finish` leaves none open.

## Other rules
- A ball is over the court if some of it is inside the lines, by more than noise could explain. Otherwise it's beside the court.
- A rally starts with a ball that flies over the court, and gets at least 2 m up within 7 m of the net and half a meter of the sidelines. The flight that led to it, such as the toss, is its first flight if that was seen. A ball that was seen to bounce up from the floor starts none.
- That ball is a serve if it was launched 7 m or more from the net, and heads toward it at 6 m/s or more.
- If its launch wasn't found, it's judged by its first sighting. It's then also a serve if it was first seen 3 m or more from the net, at 12 m/s or more, and its arc leads back to between 2 and 4.5 m up at the 7 m line.
- A rally's touches include the server's hit, if the toss was seen.
- A rally ends at its first floor contact. The bounces aren't flights, and for 5 s only a serve starts another rally.
- A touch that's hidden for over 0.1 s is found only if the ball then flies over the court, within `max_gap` and 0.3 s of going out of sight. Otherwise the flight ends unseen. A hidden bounce counts anywhere, unless it's beside the court and another ball was seen falling into it.
- A ball that's lost is picked up again when one flies over the court. After 3 s without that, the rally ends with no floor contact.
- A ball that's never seen again has landed if its arc reaches the floor within 150 ms. If a lost ball is next seen leaving the floor, it landed there. Both are estimates, unless the ball was seen to the last frame.
- A touch within 3 cm of the floor is a floor contact, so a pancake dig ends the rally. A little higher, it's the floor only if the ball leaves as a bounce would.
- A flight whose start wasn't seen gives its speed at its first sighting, as an estimate.
- A net crossing is reported wherever the ball passes the plane of the net, even under it or outside the antennas.
- A position that isn't a number, is over 100 m away along any axis, or is over 1 m below the floor is rejected like any other stray.
