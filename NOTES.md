# Notes

## Open questions
None.

## Rules that must always hold
1. One stray position never creates a touch.
2. Each accepted observation belongs to exactly one flight. Every other one is reported as rejected, once.
3. Adjoining flights share one contact time, and no two flights overlap.
4. A stretch that the cameras didn't see is marked as an estimate.
5. A flight with too few observations gets no speed.
6. A spare ball beside the court stays out of the rally, even if it's dropped at the line. The cameras can't say which ball is which, so one whose arc leads back to meet the hidden ball's over the court may be taken for it. README.md gives the limits.
7. A flight is reported moments after it ends, and is never taken back.
8. Rallies and floor contacts agree with the flights, no two rallies overlap, and `finish` leaves none open.
9. A hidden touch whose arcs meet over the court isn't lost because the ball then goes out. That holds where the arcs plainly meet above the floor, or the ball doesn't leave as a bounce would.
10. A serve that's tossed and hit as described below starts its own rally, even while another ball is lost.
11. Within README.md's limits on height and sway, an untouched ball in full view is one flight, and the rally ends where it first lands.

## Other rules
- The cameras send frames in time order, each with any number of 3D positions in meters, and nothing else.
- "Several" departures are six, in six different frames, and all on one new arc.
- If two touches are hidden together, as in a spike that's blocked at once, the arcs on either side don't meet, so no touch is made up. The same goes for a flight between them that's seen fewer than six times. One flight ends unseen, and the next starts unseen, in the same rally.
- A ball that leaves its arc while in view, with no touch to show for it, is still on the same flight if it went on smoothly. A gap of up to 0.1 s counts as in view.
- A ball that hits the net is touched, since positions alone can't tell the net from a block.
- A ball is over the court if some of it is inside the lines, by more than noise could explain. Otherwise it's beside the court. One stray position can't decide that.
- A rally starts with a ball that flies over the court, and gets at least 2 m up within 7 m of the net and half a meter of the sidelines. Its arc counts where it was hidden, and a serve's counts from its hit until 0.4 s after its last sighting. The flight that led to it, such as the toss, is its first flight if that was seen. A ball that was seen to bounce up from the floor starts none.
- That ball is a serve if it was launched 7 m or more from the net, and heads toward it at 6 m/s or more. It isn't if it's touched again plainly more than 30 cm short of the net, as a pass is.
- If its launch wasn't found, it's judged by its first sighting. It's then also a serve if it was first seen 3 m or more from the net, at 12 m/s or more, and its arc leads back to between 2 and 4.5 m up at the 7 m line. So one that's first seen within 3 m of the net isn't marked, and nor is a slow one that's first seen within 7 m.
- A ball that's thrown across the court between rallies looks like play if it flies high enough, so it becomes a rally with no serve. A caller that only wants real points can look for `is_serve`, though a hard throw from the back has that too.
- A rally's touches include the server's hit, if the toss was seen.
- A rally ends at its first floor contact. The bounces aren't flights, and for 5 s only a serve starts another rally.
- When the arcs on either side of a bridged gap meet over the court, that's a touch, wherever the ball goes next. It's marked as an estimate, the next flight belongs to the rally, and its landing ends the rally. If that flight is only seen beside the court, its own arc has to lead back over the court, and move away from the line by more than noise could explain.
- A touch that's hidden beside the court for over 0.1 s is found only if the ball then flies over the court, within `max_gap` and 0.3 s of going out of sight. Otherwise the flight ends as if the ball was never seen again.
- A hidden bounce counts anywhere, unless it's beside the court and another ball was seen falling into it.
- While a ball is lost, a toss starts a new rally. That's a flight that's first seen on its way up, 8.5 m or more from the net, and ends in a touch at least 2 m up, which launches the ball as a serve. The old rally ends where its ball was lost, with no floor contact. By rule 6, the toss or the serve has to fly over the court. A ball whose arc meets the next one's across a bridged gap isn't lost.
- A ball that's lost is picked up again when any other flies over the court. After 3 s without that, the rally ends with no floor contact.
- If a ball that was picked up again comes down untouched, it may have been a bounce already. It's taken for one if its arc leads back to the floor, heading away from the net, as if it had come straight there from where it was lost. The way there and the way on may each be unseen for 1.5 s. That landing is an estimate, and the bounce isn't a flight.
- A ball that's never seen again has landed if its arc reaches the floor within 150 ms. If a lost ball is next seen leaving the floor, it landed there. Both are estimates, unless the ball was seen to the last frame.
- A touch within 3 cm of the floor is a floor contact, so a pancake dig ends the rally. A little higher, it's the floor only if the ball leaves as a bounce would, and a fast ball that's stopped or sent back doesn't. The longer it's hidden, the higher that reaches. But a contact that's in view, or hidden over the court, is a touch if its arcs meet above those 3 cm by more than noise could explain.
- A flight whose start wasn't seen gives its speed at its first sighting, as an estimate.
- A net crossing is reported wherever the ball passes the plane of the net, even under it or outside the antennas.
- A position that isn't a number, is over 100 m away along any axis, or is over 1 m below the floor is rejected like any other stray.
