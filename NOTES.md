# Notes
These are the rules that must always hold, and then the other rules that neither SPEC.md nor README.md gives. Where a rule has a measured exception, README.md has its rate.

## Rules that must always hold

### Positions and flights
1. One stray position never creates a touch. There are rare measured exceptions, with the worst cameras, or with a swaying ball and missed frames.
2. Each accepted observation belongs to exactly one flight. Every other one is reported as rejected, once.
3. Adjoining flights share one contact time, and no two flights overlap.
4. A stretch that the cameras didn't see is marked as an estimate.
5. A flight with too few observations gets no speed.
6. A flight is reported moments after it ends, and is never taken back.

### Following the ball
7. A spare ball beside the court stays out of the rally, even if it's dropped at the line. A ball is *over the court* if some of it is inside the lines, by more than noise could explain, and one stray position can't decide that. Otherwise it's *beside the court*. The measured exception is a spare that turns up where the hidden ball could have gone.
   - A touch that's hidden beside the court for over 0.1 s is found only if the ball then flies over the court, within `max_gap` and 0.3 s of going out of sight. Otherwise the flight ends as if the ball was never seen again.
   - A hidden bounce counts anywhere, unless it's beside the court and another ball was seen falling into it.
8. When the arcs on either side of a bridged gap meet over the court, that's a touch, even if the ball then goes out. The touch is marked as an estimate, the next flight belongs to the rally, and its landing ends the rally. More of these touches are missed the longer they're hidden, as README.md measures.
   - The arcs have to meet plainly above the floor, or else the ball mustn't leave as a bounce would.
   - If the next flight is only seen beside the court, its own arc has to lead back over the court, and move away from the line by more than noise could explain.
9. An untouched ball in full view is one flight, and a rally ends where its ball first lands. The measured exceptions are balls that go very high or sway widely, and landings that are hidden for long.
10. A few true sightings after a contact never make its call or the rally's winner wrong, unless the next contact is hidden too.

### Rallies and results
11. Rallies and floor contacts agree with the flights, no two rallies overlap, and `finish` leaves none open.
12. A ball that's tossed and served starts its own rally. That's so while another ball is lost, and whatever the ball did before, if it was then held for 0.3 s or more, in view or not. "Tosses" and "Holds" below say what counts, and give the exception for a ball that's caught out of sight. Some holds are missed if they're partly seen or the cameras are poor, as README.md measures.
13. A dead ball that's played straight on, in view, never gets a winner. There's a measured exception: a ball that's bumped up and hit, to look just like a toss and a serve, now and then starts a rally, and does so more often with poorer cameras.
14. A rally's result follows from its own reported flights and landing, and it has no winner unless they settle it.
15. A landing whose margin is within its doubt of zero is never called in or out.
16. A whistled rally never has a winner or a floor contact.
17. A whistle that stops no rally never changes or delays a report. So a ball that landed before the whistle keeps its call and its result, apart from the hidden landings that README.md lists under "Whistles".

## Other rules

### Touches
- SPEC.md's "several" departures are six, in six different frames, and all on one new arc.
- If two touches are hidden together, as in a spike that's blocked at once, the arcs on either side don't meet, so no touch is made up. The same goes for a flight between them that's seen fewer than six times. One flight ends unseen, and the next starts unseen, in the same rally.
- A ball that leaves its arc while in view, with no touch to show for it, is still on the same flight if it went on smoothly. A gap of up to 0.1 s counts as in view.
- A rally's touches include a ball that hits the net, and the server's hit if the toss was seen.
- A flight whose start wasn't seen gives its speed at its first sighting, as an estimate.
- A net crossing is reported wherever the ball passes the plane of the net, even under it or outside the antennas.
- A position that isn't a number, is over 100 m away along any axis, or is over 1 m below the floor is rejected like any other stray.

### Starting a rally
- A rally starts with a ball that flies over the court, and gets at least 2 m up within 7 m of the net and half a meter of the sidelines. Its arc counts where it was hidden, and a serve's counts from its hit until 0.4 s after its last sighting. The flight that led to it, such as the toss, is its first flight if that was seen. A ball that was seen to bounce up from the floor starts none.
- That ball is a serve if it was launched 7 m or more from the net, and heads toward it at 6 m/s or more. It isn't if it's touched again plainly more than 30 cm short of the net, as a pass is.
- If its launch wasn't found, it's judged by its first sighting. It's then also a serve if it was first seen 3 m or more from the net, at 12 m/s or more, and its arc leads back to between 2 and 4.5 m up at the 7 m line. So one that's first seen within 3 m of the net isn't marked, and nor is a slow one that's first seen within 7 m.
- A ball that's thrown across the court between rallies looks like play if it flies high enough, so it becomes a rally with no serve.
- For 5 s after a landing or a whistle, only a serve starts a rally.

### Tosses
- To start a rally while a ball is lost, a toss has to be first seen on its way up, 8.5 m or more from the net. It has to end in a touch at least 2 m up, which launches the ball as a serve. By rule 7, the toss or the serve has to fly over the court.
- The old rally then ends where its ball was lost, with no floor contact.
- A ball whose arc meets the next one's across a bridged gap isn't lost, unless it was held.

### Holds
- A hold only counts before a flight that could be a toss. That's first seen on its way up, 8.5 m or more from the net and at least 0.5 m high. It stays 7 m or more from the net, and heads away from it at no more than 2.5 m/s.
- The ball *was held* if, for the 0.28 s before that, it moved in a straight line at a steady speed, at least 0.5 m up, and plainly didn't fly. One stray is allowed.
- If it wasn't in view for all that time, it *may have been held* so long as whatever was seen of it is steady, at 2.5 m/s or less, and no more than 2 m up. That isn't so if one arc joins the flights on either side.
- A shorter hold is judged by that same 0.28 s, so it counts if the ball was nearly steady before the catch too. Otherwise it's judged like any touch.
- A dead ball that was held, or may have been, is left alone until the next flight ends. If that's in a serve's hit from at least 2 m up, a new rally starts with it as the toss. The same goes for what passed for a hidden bounce.
- A ball in play that was seen to be held ends its flight unseen, and is lost.
- A ball in play that's caught out of sight, and whose arc happens to meet the toss, usually stays in its rally, since real rallies would otherwise be split at a deep dig. It's only lost if the arcs meet above the floor and beside the court, and it's next seen within 0.8 m of where it was last seen, which was no more than 2 m up.
- A toss starts where it leaves the hands. The hold's positions are rejected, as are the dribbles of a ball that has landed or been whistled.

### Lost balls and landings
- A ball that's lost is picked up again when any other flies over the court. After 3 s without that, the rally ends with no floor contact.
- If a ball that was picked up again comes down untouched, it may have been a bounce already. It's taken for one if its arc leads back to the floor, heading away from the net, as if it had come straight there from where it was lost. The way there and the way on may each be unseen for 1.5 s. That landing is an estimate, and the bounce isn't a flight.
- A ball that's never seen again has landed if its arc reaches the floor within 150 ms. If a lost ball is next seen leaving the floor, it landed there. Both are estimates, unless the ball was seen to within a frame and a half of the floor.
- That ball hasn't landed if four positions on one arc show that it stayed up. Either their arc meets its own plainly above the floor, in view or over the court, or else the landing would be an estimate, and they're in the air over the court and don't carry on as a bounce would. Its flight then ends unseen. Six that fly over the court rule out such an estimate, whichever way they go. The positions have to come within `max_gap` and 0.3 s of losing the ball, and one that's still on the old arc doesn't count.
- A landing is where the ball's arc reaches the floor. Any sightings after that are its bounces, however few they are. They aren't flights, and are rejected.
- A touch within 3 cm of the floor is a floor contact, so a pancake dig ends the rally. A little higher, it's the floor only if the ball leaves as a bounce would, and a fast ball that's stopped or sent back doesn't, however much later that's seen. The longer it's hidden, the higher that reaches. But a contact that's in view, or hidden over the court, is a touch if its arcs meet above those 3 cm by more than noise could explain.

### Kinds of flight
- A flight starts *at the net* if it starts with a touch within 30 cm of the net's plane. So does one that starts unseen within 50 cm of it, at most 0.25 s after the rally's previous flight ended.
- Its kind is the first that fits:
  1. **Serve**: it's marked as one.
  2. **Toss**: it's a rally's first flight, and its end launches the ball as a serve. It's reported before the next flight ends, so it stays a toss if that turns out to be a pass.
  3. **Net**: it starts at the net, lower than 15 cm above the top.
  4. **Block**: it starts at the net, and either follows an attack, or starts unseen after a flight that has a side.
  5. **Unknown**: it starts unseen.
  6. **Attack**: it starts above the net's top, and either crosses the plane, or ends within 30 cm of it, having closed on it at an average of 5 m/s or more.
  7. **Free ball**: it crosses the plane.
  8. **Set** after a pass, **unknown** after an unknown, and otherwise **pass**.
- The net's limits all go by the ball's center, here and in the results.
- A block's side is opposite the previous flight's.

### Results
- If the landing is in, the side where it landed loses. Within the doubt of the center line, there's no winner.
- If it's out, the last flight's side loses, or the server's if only net flights followed the serve. There's no winner if that flight has no side, or the last flight ended unseen.
- If it's too close, there's a winner only if in and out give the same one.
- Whatever the call, the ball counts as out if the last flight, not being net or block, crosses the plane below the net's top or over 4.5 m from the middle. The landing keeps its own call.
- A result with no winner is never an estimate. Any other is one if the landing is, or if its winner needs the side of a last flight that's a block and starts unseen. A ball that's called out or too close needs that side, and one that's in doesn't.
- The ending goes by the last flight that is neither net, nor a pass or block by the losers. If it's the winners', a serve is an **ace**, a block is a **block**, and any other is a **kill**. If it's the losers', a serve is a **serve error**, and any other is an **error**. The ending is **unknown** if that flight has no side, the last flight ended unseen, or there's no winner.

### Whistles
- A rally is under way from its serve's hit, or from its first sighting if it has no toss. It stays so until it lands, or its ball has been lost for 3 s. A landing at the very time of the whistle counts as before it.
- The earliest whistle in that time stops the rally, in whatever order they're told. Any other is accepted and changes nothing. That includes one during a toss while another ball is lost.
- The flight that was in the air ends unseen, at its last sighting at or before the whistle. Its speed, net crossing and kind go by what's left of it. If the ball was lost, the rally ends where it was lost.
- A touch that was reported before we were told of the whistle stays, by rule 6. The flight that starts there gets its first four sightings, even if they're after the whistle.
- A touch that hasn't been reported is left out if fewer than four sightings follow it before the whistle. The flight before it ends unseen, and a toss that ends so is `unknown`. If the rally has no earlier flight, no rally is reported.

### Dead balls
- A ball is dead after a whistle, however long the players play on. So is one that's seen to bounce, and stays in view until it's played off that bounce or a later one. A dead ball is no serve and starts no rally, and its positions are rejected.
- A gap of up to 0.1 s and a frame and a half counts as in view here. A ball that's held or hidden for longer may have been caught, so what follows its bounce is judged like any other ball.
- A dribble is played off a bounce too, and leads to the next one. It takes four positions to show it.
- A dead ball is followed until it lands, or has been lost for 3 s. Only a serve starts a rally while it's in sight.
- If its arc meets the next across a gap of up to 0.2 s, that's a touch, unless it was held. After a longer gap, or a hold, a flight that starts as a toss does is left alone until it ends.
- If the arcs don't meet, a ball that goes straight on from it, or turns up over the court, is taken for it. That isn't so if it goes on from a ball that was already flying. Nor is a serve taken for it that has a toss of its own, or that comes over `max_gap` after it was last seen.
- A ball that stays 7 m or more from the net may be a toss. It's taken for the dead ball if it turned up within `max_gap`, and ends in any touch but a serve's hit from at least 2 m up.
