# Notes

## Open questions
- What should a whistle do to a touch that was reported before we were told of it? The key may be pressed 1 s late, and a contact is reported after about 0.12 s. By rule 7 the touch stays, and by rule 3 a flight starts there. That gets its first four sightings, even if they're after the whistle.
- What if the whistle comes within four sightings of a touch that hasn't been reported? No flight has fewer, so for now that touch is left out, and the flight before it ends unseen. A toss that ends so is `unknown`. If there's no flight before it, no rally is reported.
- Which gives way, the 1.5 s or rules 10 and 16, when a lost ball turns up around a whistle? For now, the report waits for a ball in sight that may be a toss, or the bounce of a landing before the whistle. It doesn't wait for one that's still out of sight, so a landing is missed if its bounce only shows after that.
- Should rule 21 cover an underhand serve? For now a toss is hit at least 2 m up, as it is for rule 10, since a lower hit looks just like a pass that's bumped back. So a dead ball that's served from lower down, within `max_gap` of its catch, may start no rally.
- Which gives way, rule 9 or rule 21, when a ball that's still in play is caught out of sight, and its arc happens to meet the toss? For now that's a touch if they meet over the court, or if the ball comes back into sight too far away, as "Holds" says. Otherwise real rallies would be split at a deep dig.

## Rules that must always hold
1. One stray position never creates a touch.
2. Each accepted observation belongs to exactly one flight. Every other one is reported as rejected, once.
3. Adjoining flights share one contact time, and no two flights overlap.
4. A stretch that the cameras didn't see is marked as an estimate.
5. A flight with too few observations gets no speed.
6. A spare ball beside the court stays out of the rally, even if it's dropped at the line. The cameras can't say which ball is which, so one whose arc leads back to meet the hidden ball's over the court may be taken for it. README.md gives the limits.
7. A flight is reported moments after it ends, and is never taken back.
8. Rallies and floor contacts agree with the flights, no two rallies overlap, and `finish` leaves none open.
9. A hidden touch whose arcs meet over the court isn't lost because the ball then goes out. That holds where the arcs plainly meet above the floor, or the ball doesn't leave as a bounce would.
10. A serve that's tossed and hit as described below starts its own rally, even while another ball is lost.
11. Within README.md's limits on height and sway, an untouched ball in full view is one flight, and the rally ends where it first lands.
12. A rally's result follows from its own reported flights and landing, and has no winner unless they settle it.
13. A landing within its doubt of the boundary is never called in or out. That goes by its margin, which includes the ball's footprint.
14. Kinds, calls and results come in the same reports as their flights, floor contacts and rallies. They never change or delay anything else.
15. A whistled rally never has a winner or a floor contact.
16. A ball that landed before the whistle keeps its call and its result.
17. Being ready for a whistle never changes or delays a report, and nor does a whistle that stops no rally.
18. A dead ball that's played straight on, in view, never gets a winner.
19. A few true sightings after a contact never make its call or the rally's winner wrong, unless the next contact is hidden too. README.md gives that limit.
20. Real landings are found, within README.md's limits on how long they're hidden.
21. A ball that's held, tossed and served starts its own rally, whatever it did before. The hold lasts 0.3 s or more, and may be seen or hidden.

## Other rules
- The cameras send frames in time order, each with any number of 3D positions in meters, and nothing else.
- "Several" departures are six, in six different frames, and all on one new arc.
- If two touches are hidden together, as in a spike that's blocked at once, the arcs on either side don't meet, so no touch is made up. The same goes for a flight between them that's seen fewer than six times. One flight ends unseen, and the next starts unseen, in the same rally.
- A ball that leaves its arc while in view, with no touch to show for it, is still on the same flight if it went on smoothly. A gap of up to 0.1 s counts as in view.
- A ball that hits the net is touched, and that counts among its rally's touches.
- A ball is over the court if some of it is inside the lines, by more than noise could explain. Otherwise it's beside the court. One stray position can't decide that.
- A rally starts with a ball that flies over the court, and gets at least 2 m up within 7 m of the net and half a meter of the sidelines. Its arc counts where it was hidden, and a serve's counts from its hit until 0.4 s after its last sighting. The flight that led to it, such as the toss, is its first flight if that was seen. A ball that was seen to bounce up from the floor starts none.
- That ball is a serve if it was launched 7 m or more from the net, and heads toward it at 6 m/s or more. It isn't if it's touched again plainly more than 30 cm short of the net, as a pass is.
- If its launch wasn't found, it's judged by its first sighting. It's then also a serve if it was first seen 3 m or more from the net, at 12 m/s or more, and its arc leads back to between 2 and 4.5 m up at the 7 m line. So one that's first seen within 3 m of the net isn't marked, and nor is a slow one that's first seen within 7 m.
- A ball that's thrown across the court between rallies looks like play if it flies high enough, so it becomes a rally with no serve. A caller that only wants real points can look for `is_serve`, though a hard throw from the back has that too.
- A rally's touches include the server's hit, if the toss was seen.
- A rally ends at its first floor contact. The bounces aren't flights, and for 5 s only a serve starts another rally.
- When the arcs on either side of a bridged gap meet over the court, that's a touch, wherever the ball goes next. It's marked as an estimate, the next flight belongs to the rally, and its landing ends the rally. If that flight is only seen beside the court, its own arc has to lead back over the court, and move away from the line by more than noise could explain.
- A touch that's hidden beside the court for over 0.1 s is found only if the ball then flies over the court, within `max_gap` and 0.3 s of going out of sight. Otherwise the flight ends as if the ball was never seen again.
- A hidden bounce counts anywhere, unless it's beside the court and another ball was seen falling into it.
- While a ball is lost, a toss starts a new rally. That's a flight that's first seen on its way up, 8.5 m or more from the net, and ends in a touch at least 2 m up, which launches the ball as a serve. The old rally ends where its ball was lost, with no floor contact. By rule 6, the toss or the serve has to fly over the court. A ball whose arc meets the next one's across a bridged gap isn't lost, unless it was held.
- A ball that's lost is picked up again when any other flies over the court. After 3 s without that, the rally ends with no floor contact.
- If a ball that was picked up again comes down untouched, it may have been a bounce already. It's taken for one if its arc leads back to the floor, heading away from the net, as if it had come straight there from where it was lost. The way there and the way on may each be unseen for 1.5 s. That landing is an estimate, and the bounce isn't a flight.
- A ball that's never seen again has landed if its arc reaches the floor within 150 ms. If a lost ball is next seen leaving the floor, it landed there. Both are estimates, unless the ball was seen to the last frame.
- That ball hasn't landed if four positions on one arc show that it stayed up. Either their arc meets its own plainly above the floor, in view or over the court, or else the landing would be an estimate, and they're in the air over the court and don't carry on as a bounce would. Its flight then ends unseen. Six that fly over the court rule out such an estimate, whichever way they go.
- A landing is where the ball's arc reaches the floor. Any sightings after that are its bounce, however few they are, and are rejected.
- A touch within 3 cm of the floor is a floor contact, so a pancake dig ends the rally. A little higher, it's the floor only if the ball leaves as a bounce would, and a fast ball that's stopped or sent back doesn't, however much later that's seen. The longer it's hidden, the higher that reaches. But a contact that's in view, or hidden over the court, is a touch if its arcs meet above those 3 cm by more than noise could explain.
- A flight whose start wasn't seen gives its speed at its first sighting, as an estimate.
- A net crossing is reported wherever the ball passes the plane of the net, even under it or outside the antennas.
- A position that isn't a number, is over 100 m away along any axis, or is over 1 m below the floor is rejected like any other stray.

### Kinds of flight
- Left is negative x, and right is the rest.
- A flight starts *at the net* if it starts with a touch within 30 cm of the net's plane. So does one that starts unseen within 50 cm of it, at most 0.25 s after the rally's previous flight ended.
- Its kind is the first that fits:
  1. **Serve**: it's marked as one.
  2. **Toss**: it's a rally's first flight, and its end launches the ball as a serve. It's reported before the next flight ends, so it stays a toss if that turns out to be a pass.
  3. **Net**: it starts at the net, lower than 15 cm above the top.
  4. **Block**: it starts at the net, and either follows an attack, or starts unseen after a flight that has a side.
  5. **Unknown**: it starts unseen.
  6. **Attack**: it starts above the net's top, and either crosses the plane, or ends within 30 cm of it, having closed on it at an average of 5 m/s or more.
  7. **Free ball**: it crosses the plane.
  8. **Set** after a pass, **unknown** after an unknown, and otherwise **pass**.
- The net's limits all go by the ball's center, here and in the results.
- Its side is where it starts, but a block's is opposite the previous flight's. Kinds 3 and 5 have no side, while an unknown of kind 8 has one.

### Line calls
- The court is 18 by 9 m, lines included. A landing's margin is its distance inside the nearest boundary, or minus its distance from the court, plus 5 cm for the ball's footprint.
- Its doubt is five times the noise setting, at least 3 cm, plus 25 cm if it's an estimate.
- The call is **too close** if the margin is within the doubt of zero, and otherwise **in** or **out**.

### Results
- A rally needs a marked serve and a floor contact to have a winner.
- In: the side where it landed loses. Within the doubt of the center line, there's no winner.
- Out: the last flight's side loses, or the server's if only net flights followed the serve. There's no winner if that flight has no side, or the last flight ended unseen.
- Too close: there's a winner only if in and out give the same one.
- Whatever the call, the ball counts as out if the last flight, not being net or block, crosses the plane below the net's top or over 4.5 m from the middle. The landing keeps its own call.
- A result with no winner is never an estimate. Any other is one if the landing is, or if its winner needs the side of a last flight that's a block and starts unseen. A ball that's called out or too close needs that side, and one that's in doesn't.
- The ending goes by the last flight that is neither net, nor a pass or block by the losers. If it's the winners', a serve is an **ace**, a block is a **block**, and any other is a **kill**. If it's the losers', a serve is a **serve error**, and any other is an **error**. The ending is **unknown** if that flight has no side, the last flight ended unseen, or there's no winner.

### Whistles
- A whistle's time is on the frames' clock, from 1 s before the latest frame up to that frame. Any other is refused and changes nothing, as is a whistle before any frame.
- A rally is under way from its serve's hit, or from its first sighting if it has no toss. It stays so until it lands, or its ball has been lost for 3 s. A landing at the very time of the whistle counts as before it.
- The earliest whistle in that time stops the rally, in whatever order they're told. Any other is accepted and changes nothing. That includes one during a toss while another ball is lost.
- The rally is marked as whistled. It has no floor contact and no winner, and its ending is unknown.
- If the rally has already been reported with a landing, it keeps that and its result, and isn't marked. Each whistle from while it was under way is then answered with its number. Any other whistle gets no number.
- The flight that was in the air ends unseen, at its last sighting at or before the whistle. Its speed, net crossing and kind go by what's left of it. If the ball was lost, the rally ends where it was lost.
- With the default settings, the rally is reported within 1.5 s of frames after the caller tells us. It's later if the ball hasn't yet flown so as to start a rally, or as the open questions say.
- The rest of that ball's way is rejected, and starts no rally, however long the players play on. It's a dead ball, as described below.
- For 5 s from the whistle, only a new serve starts a rally.

### Dead balls
- A ball is dead after a whistle, or if it's seen to bounce, and stays in view until it's played off that bounce or a later one. It's then no serve and starts no rally, and its positions are rejected.
- A gap of up to 0.1 s and a frame and a half counts as in view here. A ball that's held or hidden for longer may have been caught, so what follows its bounce is judged like any other ball.
- A dribble is played off a bounce too, and leads to the next one. It takes four positions to show it.
- A dead ball is followed until it lands, or has been lost for 3 s. Only a serve starts a rally while it's in sight.
- If its arc meets the next across a gap of up to 0.2 s, that's a touch, unless it was held as described below. After a longer gap, or a hold, a flight that starts as a toss does is left alone until it ends.
- If the arcs don't meet, a ball that goes straight on from it, or turns up over the court, is taken for it. That isn't so if it goes on from a ball that was already flying. Nor is a serve taken for it that has a toss of its own, or that comes over `max_gap` after it was last seen.
- A ball that stays 7 m or more from the net may be a toss. It's taken for the dead ball if it turned up within `max_gap`, and ends in any touch but a serve's hit from at least 2 m up.

### Holds
- A hold only counts before a flight that could be a toss. That's first seen on its way up, 8.5 m or more from the net and at least 0.5 m high. It stays 7 m or more from the net, and heads away from it at no more than 2.5 m/s.
- The ball was held if, for the 0.28 s before that, it moved in a straight line at a steady speed, at least 0.5 m up, and plainly didn't fly. One stray is allowed.
- If it wasn't in view for all that time, it may have been held so long as whatever was seen of it is steady, at 2.5 m/s or less, and no more than 2 m up. That isn't so if one arc joins the flights on either side.
- A shorter hold is judged by that same 0.28 s, so it counts if the ball was nearly steady before the catch too. Otherwise it's judged like any touch.
- A dead ball that was held, or may have been, is left alone until the next flight ends. If that's in a serve's hit from at least 2 m up, a new rally starts with it as the toss. The same goes for what passed for a hidden bounce.
- A ball in play that was seen to be held ends its flight unseen, and is lost. One that may have been is only lost if its arc meets the toss above the floor and beside the court, and it's next seen within 0.8 m of where it was last seen, which was no more than 2 m up.
- A toss starts where it leaves the hands. The hold's positions are rejected, as are the dribbles of a ball that has landed or been whistled. A dribble of a ball that's still in play may be its last flight.
