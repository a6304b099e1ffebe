# Volleyball flight splitter
This library turns a camera system's noisy ball positions into something that a broadcast can draw, moments after each play. It's written in Stet, and is called from C++.

You give it the ball positions in each frame, and it reports three things:

- A **flight** is the ball's way from one contact to the next. It has an arc to draw, a launch speed, a height over the net, and a kind, such as serve or attack.
- A **floor contact** is where the ball landed. It's called in, out or too close.
- A **rally** is the flights of one point. It says who won and how, unless you've said that the referee's whistle stopped play.

The library fills in moments when the ball is hidden, and marks them as estimates. It leaves out spare balls, and *strays*, which are positions that aren't a ball at all. It has only been tried on simulated play, and it only sees the ball, so have someone ready to overrule it.

## Try it
You need `stet`, a C compiler and a C++17 compiler. Run these commands in this folder. They build the library and a small caller, and replay a serve that's hidden as it crosses the net.

```sh
stet build --lib c volley.stet -o dist/c
cc -O2 -c dist/c/volley_rt.c -o dist/volley_rt.o
cc -O2 -c dist/c/volley_try.c -o dist/volley_try.o
c++ -std=c++17 -O2 -isystem dist/c hosts/cpp/captions.cpp dist/volley_rt.o dist/volley_try.o dist/c/libvolley.a -pthread -o dist/captions
dist/captions < hosts/cpp/ace.txt
```

The last command prints this, where `~` marks a height that's an estimate:

```text
Flight from 0.00 s to 1.26 s, 29 km/h (estimate)
  toss by left
Serve from 1.26 s to 2.06 s, 100 km/h, 0.11 m over the net (estimate)
  serve by left
  heights 3.2 3.3 3.2 3.0 ~2.6 2.1 1.5 0.9 0.1
Landed at x = 7.01, y = 1.37
  in, with a margin of 2.04 m and a doubt of 0.10 m
Rally 1 is over. Touches: 1
  left wins by an ace
```

Each line of the input is a frame: a time in microseconds, and then x, y and z for each ball. A line `whistle TIME` tells the caller of a whistle. The small caller stops with an error at a position of `nan`, although the library itself would just reject that position.

For a build to ship, use `stet release` in place of `stet build`. To check a change, run `stet prove --thorough` and then `stet test --thorough --scripts`.

## Call it from C++
This program pushes the frames of one serve, and prints `Serve at 65 km/h`. Save it as example.cpp, and build it like the small caller, adding `-I hosts/cpp`.

```cpp
#include <cstdio>
#include "splitter.hpp"

void show(const volley::Report &report) {
  for (const volley::Flight &flight : report.flights()) {
    if (flight.is_serve && flight.launch_speed.is_some) {
      std::printf("Serve at %.0f km/h\n", flight.launch_speed.value.meters_per_second * 3.6);
    }
  }
}

int main() {
  volley::Splitter splitter;
  for (volley::Microseconds time = 0; time < 900'000; time += 16'667) {
    double t = time / 1e6;
    show(splitter.push(time, {{-9 + 18 * t, 1, 3 + 2 * t - 4.905 * t * t}}));
  }
  show(splitter.finish());
}
```

Call `push` for every frame, in time order, even if there's no ball in it. Each call returns a report of what has just been decided, and `finish` reports whatever is left when the frames stop. To draw a flight, call `volley::point_at(flight, time)`. A report owns its flights, so keep it for as long as you draw them.

A position is the ball's center, in meters. The origin is on the floor under the middle of the net, x runs along the court, y runs along the net, and z is up. The court is 18 by 9 m, lines included. Times are in microseconds from any origin.

These fields call the point, and come in the same reports as the rest. The generated dist/c/volley.h describes every field, and NOTES.md has the rules behind them.

| Field | What it is |
|-|-|
| `flight.kind` | It's `serve`, `toss`, `net`, `block`, `attack`, `free_ball`, `pass`, `set` or `unknown`. |
| `flight.side` | This is who played it, if that's known. `left` is negative x, and `right` is the rest. |
| `floor_contact.margin` | This is how many meters the ball landed inside the nearest line, or minus its distance from the court. It includes 5 cm for the ball's footprint. |
| `floor_contact.doubt` | This is how far out the margin may be. It's five times the `noise` setting, and at least 3 cm, plus 25 cm if the landing is an estimate. |
| `floor_contact.call` | It's `too_close` if the margin is within the doubt of zero, and otherwise `in` or `out`. |
| `rally.outcome.winner` | It's a side, or none if the play doesn't settle it. Go by this and not by the call, since a ball that lands in may have crossed outside an antenna. |
| `rally.outcome.ending` | It's `ace`, `block`, `kill`, `serve_error`, `error` or `unknown`. |
| `rally.outcome.is_estimate` | The winner rests on a landing or a block that the cameras missed. |
| `rally.is_whistled` | The referee stopped the rally, so it has no floor contact and no winner. |

### Telling it of a whistle
Call `splitter.whistle(time)` for every whistle, with a time on the frames' clock. The time can be from 1 s before the latest frame up to that frame. Any other time throws `std::invalid_argument`. If a rally was under way, a later report has it marked as whistled, with its last flight cut off there.

**Nothing that has been reported is taken back,** so call it as soon as you can. If the ball lands after the whistle, and that's reported before you call, the rally keeps its winner and isn't marked. `whistle` then returns that rally's number, and it's up to you to take the result off the air. For any other whistle it returns nothing.

### Settings
To change a setting, start from `volley_default_settings()`, and pass the result to the splitter's constructor.

| Setting | Default | What it is |
|-|-|-|
| `frame_interval` | 16,667 µs | This is the time between frames, from 1 to 50 ms. |
| `noise` | 0.02 m | This is a position's standard deviation along each axis, up to 0.1. If in doubt, err a little high. But setting it far too high can drop a quick set, and then the winner: at 0.1, a set of 0.5 s was in no flight, though it was found at 0.06. |
| `net_height` | 2.43 m | Use 2.24 for women's play. |
| `max_gap` | 1 s | This is the longest that the ball may be hidden and still be followed, from 0.2 to 2 s. |
| `min_speed_observations` | 8 | A flight with fewer positions gets no speed. It has to be at least 4. |

## What's proved
The proofs show that the reports agree with each other and with what you pushed, for any frames and any whistles. **They don't show that the reports match the play.** A splitter that rejected every position would meet them. They cover the library's calls that return, and not the C++ wrapper.

**Positions and flights**
- Once `finish` has returned, each position that you pushed has been reported exactly once, either in one flight or as rejected. It has its id, and the very time and place that you gave.
- A flight's positions are in time order, between its start and its end.
- A flight that ends with a touch is followed by one that starts with the very same contact. Any other flight starts after the one before it has ended.
- A flight has a speed exactly when it has at least `min_speed_observations` positions.
- A flight's kind is `serve` exactly when it has `is_serve`.
- A flight has no side exactly when it's `net`, or it's `unknown` and its start wasn't seen. Otherwise its side is the half where it starts, unless it's a block.

**Estimates**
- Every gap of more than a frame and a half between a flight's positions is marked as bridged.
- The only other stretch that's marked is from a contact to the nearest position, if frames were missed there or the contact is an estimate.
- `point_at` marks a moment as an estimate exactly when it's in a bridged stretch, and a net crossing is marked in the same way. Any moment that isn't marked is within a frame and a half of one of the flight's positions.
- A speed is an estimate exactly when its flight's start is.

**Rallies**
- Rallies are numbered from 1, don't overlap, and have all been reported once `finish` has returned. Each flight is in one of them.
- A rally counts its own flights and touches. It starts with its first flight, and ends with its last, or at an estimated landing after the ball was lost.
- A rally that ends on the floor has one floor contact, at its end, and any other rally has none. A flight that ends on the floor is its rally's last, and the floor contact has its time and place.

**Calls and results**
- A landing's doubt and its call are as the table of fields says.
- A ball whose reported center is on the court is never called out, and one whose center is over 5 cm beyond a line is never called in.
- A rally's winner, its ending and its estimate mark are those that NOTES.md's rules give for its own reported flights and floor contact.
- A rally with no marked serve, or with no floor contact, has no winner.
- If the call is out or too close, the side that played the last flight never wins. Nobody does if that flight ended out of sight.
- A rally that's marked as whistled has no floor contact and no winner, and its ending is unknown.

**Refusals**
- A frame is refused exactly when its time isn't after that of the last frame that was taken.
- A whistle is refused exactly when it comes before any frame, or its time is outside the range given above.
- A frame or a whistle that's refused changes nothing.
- Settings are refused exactly when they're out of range.

One more proof is about the function that finds where two arcs meet. It finds a contact only if the new arc has six positions from different frames, and at least four stay on each side of the contact. That a flight gets all of the positions that were chosen for it is checked on every call.

## What's only tested
Everything about whether the reports match the play is tested, and not proved. The tests simulate rallies with drag, spin and wobble, from both ends of the court. Five kinds of camera film them, from 250 frames a second with 1 cm of noise to 20 frames a second with 10 cm. They check that:

- The right touches, landings, serves and rallies are found, with the right places, speeds and heights, and the right contacts are marked as estimates.
- One stray never creates a touch. The proof rules out a touch on one position's word, but not that a stray bends a true arc until it looks like two.
- A spare ball beside the court stays out of the rally, even if it clears the line by only 1.5 cm.
- A touch that's hidden over the court is found even if the ball then goes out, and a hidden bounce is never taken for a touch.
- An untouched ball in full view is one flight, even if it goes very high or sways.
- A rally ends where the ball first came down, and a few frames of its bounce don't move that landing.
- A serve starts its own rally while another ball is lost, or after the server has dribbled and held it.
- A dead ball, which has been whistled or has landed, starts no rally when the players play on.
- Each flight gets the right kind and net crossing, and a block gets the right side. The proof of a result takes these as given.
- A landing's margin is right, a clear landing isn't called too close, and the call and the winner are what really happened.
- A whistle stops the right rally at the right time, and changes nothing else. It's answered with a number exactly when it came too late.
- Reports come in time, no call panics or runs forever, and the C++ wrapper works. The wrapper turns a panic into an exception.

## Limits and measured rates
These figures come from simulated play, with the default settings and cameras unless they say otherwise. The *worst cameras* are the poorest that the settings accept, with 20 frames a second and 10 cm of noise.

### When the wrong side wins with no warning
An operator needs to know of these, because the result isn't marked as an estimate.

- **A player's fault isn't seen.** After a net touch, a foot fault, a lift, a double or fourth hit, a back-row attack or a rotation fault, the point goes by where the ball came down, unless you report the whistle. The same goes for a ball that hits an antenna or the ceiling.
- **A ball grazes the block and goes out.** The attackers lose if the graze is missed. That's nearly always so if it changes the ball's velocity by less than 4 m/s, and often so for a firmer one within 0.1 s of the spike. A light graze on a jump serve is often missed too.
- **A block meets the ball over 30 cm from the net, and goes out.** It's taken for the attackers' own touch, so they lose.
- **A soft tip is blocked out.** The tip gets to the net too slowly to count as an attack, so the block is again taken for the attackers' own touch.
- **A spike and its block are taken for one touch,** because they're hidden or the cameras are slow. The attackers lose if the rebound goes out.
- **A tight set is spiked out from just past the net's plane.** The set is taken for the attack, and the spike for the other side's block, so the attackers win.
- **A long serve hits a wall before the floor.** The rebound is taken for the receivers' pass, so it's an ace.
- **A serve hits the net and slips under it.** It lands on the receivers' side, so it's an ace.
- **A ball crosses outside an antenna or under the net, and is played on.** Only a rally's last flight is checked for that, so the side that sent it over can still win.
- **A pancake dig is taken for the floor,** so the rally ends although play goes on.

### Other limits on calls and winners
- A fast spike right on the line is called in about 1 time in 20, when it should be too close.
- The net and a block are told apart by height alone, so a low block is named `net`. If the ball then goes out, there's no winner.
- If a spike's hit isn't found, and the ball is first seen close to the net just after the set was lost, it's named as the other side's block.
- A serve that heads for the net at under 6 m/s, such as a sky-high one, isn't marked as a serve, so its rally has no winner.
- A long serve that's caught behind the line, and then dropped back into the court, wins the point for the server, with an unknown ending.

Each cell below is out of 1,000 simulated points. Its three counts are for a ball in full view, one that's hidden for up to 0.5 s in the last 2 s, and one that's lost 30 to 150 ms before it lands. A call is wrong if it's in for a ball that was out, or the other way around. Except after a graze or a serve into the net, the ball lands within half a meter of a line, so far more are too close to call than in a match. Grazes mostly send the ball out.

| Default cameras | Wrong calls | Wrong winners | No winner |
|-|-|-|-|
| A serve | 0, 0, 0 | 0, 0, 0 | 186, 262, 700 |
| A serve into the net | 0, 0, 0 | 0, 0, 0 | 0, 8, 64 |
| A spike | 0, 1, 0 | 0, 1, 0 | 208, 275, 740 |
| A dig that nobody reaches | 0, 3, 0 | 0, 0, 0 | 0, 5, 61 |
| A spike from 2.5 to 3.5 m that's blocked back | 0, 0, 0 | 0, 0, 0 | 203, 320, 715 |
| The same, from 0.5 to 1.5 m | 0, 0, 0 | 2, 38, 2 | 210, 302, 717 |
| A spike that loops on off the block | 0, 0, 0 | 1, 10, 0 | 0, 94, 61 |
| A spike that grazes the block, by 4 to 8 m/s | 0, 0, 0 | 463, 516, 450 | 12, 58, 62 |
| The same, by 1 to 4 m/s | 0, 0, 0 | 919, 886, 796 | 33, 77, 180 |

| Worst cameras | Wrong calls | Wrong winners | No winner |
|-|-|-|-|
| A serve | 2, 3, 2 | 2, 3, 2 | 894, 907, 932 |
| A serve into the net | 0, 0, 0 | 0, 1, 0 | 171, 340, 690 |
| A spike | 0, 0, 0 | 0, 0, 0 | 915, 922, 931 |
| A dig that nobody reaches | 35, 63, 35 | 0, 0, 0 | 0, 130, 187 |
| A spike from 2.5 to 3.5 m that's blocked back | 0, 1, 0 | 7, 9, 6 | 924, 934, 969 |
| The same, from 0.5 to 1.5 m | 0, 2, 0 | 209, 192, 163 | 504, 519, 624 |
| A spike that loops on off the block | 0, 0, 0 | 5, 3, 0 | 379, 550, 499 |
| A spike that grazes the block, by 4 to 8 m/s | 0, 0, 0 | 974, 812, 710 | 21, 186, 287 |
| The same, by 1 to 4 m/s | 0, 0, 0 | 791, 656, 487 | 209, 344, 513 |

With the worst cameras, a dig's wrong calls come from taking it for the spike's landing. tests/rates.tests makes these counts, from seeds 0 to 999.

### Timing and accuracy
- A flight is reported about 0.12 s after its end. If its end was hidden, it's reported 0.3 s after the ball comes back, or 1.3 s after the last sighting if nothing follows. The tests hold it to 1.5 s, if no whistle cuts it off.
- A touch that's hidden beside the court isn't reported until the ball is back over it. If a lost ball is next seen bouncing, its landing may not be reported until that bounce comes down.
- In 19 cases of 20, a contact is within 3 ms and 4 cm of the truth, a serve's speed is within 0.5 m/s, and its height at the net is within 1 cm.
- A dig in full view is told from a bounce once the bottom of the ball is about 15 cm up. That relies on z being 0 at the floor, to within 3 cm.
- A set that's held for about 80 ms is sometimes counted as two touches.
- With five spare balls in view, a push takes about 0.02 ms, or 0.15 ms at 1,000 frames a second. With a hundred strays in every frame, it takes about 25 ms. When a swaying ball leaves its arc, the next 0.2 s of pushes take up to 3 ms each, or 30 ms at 250 frames a second and 300 ms at 1,000.

### Hidden balls, strays and spares
The cameras can't say which ball is which, so a spare may be taken for the ball while that's hidden. That happens if the spare's arc leads back to meet the ball's over the court. It also happens if the spare turns up on the ball's own arc, or where it would have bounced, or right by it within 0.1 s of its last sighting. A spare that bounces onto the court while the ball is lost can end the rally, and one that goes out of sight just behind the server can pass for a hidden toss.

These rates come from long searches that aim at the worst moments.

| The search | Default cameras | Worst cameras |
|-|-|-|
| A stray leads to a touch that isn't there, or is over 0.2 s out | 0 in 50,000 | 10 in 300,000 |
| A stray by a landing that's hidden for up to 1 s leads to a touch | 0 in 120,000 | 2 in 120,000 |
| A spare that's let go at the line nearest to the hidden ball gets into a flight | 1 in 5,000 | 112 in 10,000 |
| Such a spare changes the rally in another way, mostly by passing for the ball's bounce | 9 in 5,000 | 110 in 10,000 |
| A spare that's dropped at the line just as a spike is lost there is followed | 10 in 5,000 | 7 in 5,000 |
| A dig that's 30 cm or more inside the lines, flies out and is hidden for up to 0.3 s is missed | 2 in 4,767 | 29% |
| The same, hidden for 0.3 to 0.5 s | 4% | 55% |
| The same, hidden for 0.5 to 0.95 s | 50% | 87% |
| A pass or a set that's hidden for 0.1 to 0.5 s is missed | 2 in 2,000 | 6% |
| The same, hidden for 0.5 to 0.95 s | 22% | 60% |
| A spike is hidden from about its hit until up to 0.4 s after it lands, and gets no landing | 17% | 36% |
| Such a spike gets a landing in the wrong place | 2 in 2,000 | 12 in 2,000 |
| Such a spike is dug, nobody reaches the dig, and it's taken for the bounce | 12% | 23% |
| Two flights are drawn as one, across a contact that's hidden for up to 1 s | 0 in 4,000 | 4 in 4,000 |

With `max_gap` at 2 s, and gaps that long, the last row is 12 in 4,000.

- A hidden contact that could be either a dig or a bounce is taken for a bounce, and is marked as an estimate. That's what happens to most of the table's missed digs, and the end of the spike's arc is then pulled down to the floor. If a dig flies straight out, and is hidden for a quarter of a second, it has to be about 15 cm inside the lines to be found.
- After a long gap, a touch has to change the ball's velocity a great deal to be found. That's why the table's passes and sets are missed, but their rallies go on.
- A few true sightings can make a result wrong if the next contact is hidden too. They may be just enough to follow a spike into a long gap, where a dig then passes for its bounce, or a block for another touch.
- About half of the spikes that are blocked at once are seen too briefly to get a flight of their own, even in full view.
- If a serve's landing is hidden, and its bounce only shows 0.7 s or more later, the bounce is taken for a flight up to 9 times in 100. The rally then has no landing, or ends at the second one.

### Serves and the time between rallies
- A caller that only wants real points can look for `is_serve`. But a hard throw from the back of the court counts as a serve too. So may a bounce that's played back, if the ball is held or hidden there for over about 0.12 s.
- A real rally is split in two if its ball is lost, and comes back looking like a toss and a serve. A slow ball that's dug out of sight behind the end line can count as lost here, since that's how a hidden catch looks.
- A steep bounce at the back that's hidden for about 0.3 s or more, and is then hit like a serve, is taken for a toss.
- An underhand serve may start no rally if a dead ball was caught less than `max_gap` before its toss. A hit from under 2 m up looks just like a pass that's bumped back.
- A throw to the server may get an estimated landing if it's caught within 150 ms of reaching the floor, but the serve still starts its own rally. A throw that's dribbled before it has bounced may have that dribble as its last flight.
- The server has to hold the ball for 0.3 s to be sure of a new rally. A hold of up to 50 ms is taken for a touch, and one in between may go either way. If it's taken for a touch, the point isn't reported, or it joins the rally that was under way. After a throw, about 4 such short holds in 100 join the throw's rally or lose their toss.
- A hold that's seen has to keep within about 10 cm of a steady line. If it swings more than that, and is short, the serve may be lost.
- A gentle toss may keep the hold's last few positions, and so may a toss whose hold was hidden until then.

The next table's plays come from tests/any_routine.tests. Half of the holds are under 0.5 s, and three quarters of the balls are dribbled first. In the last column, nobody holds the ball, and it's bumped up and hit to look just like a toss and a serve. Poorer cameras mostly lose track of it in the dribbles.

| Cameras | Serves lost after a hold that's seen, hidden, or partly seen | Balls that are played straight on, and start a rally |
|-|-|-|
| Default | 0, 0, 13 in 9,800 | 6 in 9,800 |
| 30 frames a second | 4, 0, 8 in 1,960 | 8% |
| 6 cm of noise | 5%, 0, 4% | 22% |
| Worst | 33%, 5%, 25% | 25% |

### Long flights
These are untouched balls in full view. A sway is measured from the middle to either side, with a period of 0.6 to 1.2 s, on a lob of 1.5 to 3 s. A flight counts as wrong if it's in parts, has a touch, or its landing is over 10 cm or 20 ms out. You can rely on one flight up to 17 m high, or with a sway of 5 cm.

| The ball | Wrong | Right, but its landing is marked as an estimate |
|-|-|-|
| 12 to 17 m high | 0 in 5,000 | 0 |
| 17 to 25 m high | 0 in 2,000 | 0 |
| Sways sideways by 4 cm | 2 in 10,000 | 13 |
| By 5 cm | 1 in 3,000 | 12 |
| By 6 cm | 7 in 3,000 | 7 |
| By 8 cm | 93 in 3,000 | 10 |
| Sways up and down by 4 cm | 56 in 3,000 | 4 |

- With five other kinds of camera, none of 1,500 balls up to 17 m high was wrong, and 1 of 5,000 that swayed by 4 cm was. Noisier cameras were allowed a larger error, in proportion.
- A flight is drawn as one smooth arc, which leaves out any sway. For a ball 16 m high, that arc is about 10 cm out at each end. The contacts and the launch speed come from shorter arcs, and are closer.
- A swaying flight that's also hidden for up to 0.7 s is in two parts 11% of the time. For a sky-high one that's hidden for up to 0.9 s, that's 5%.
- One stray gave a swaying lob a touch 0 times in 20,000 in full view, and 2 times in 20,000 with missed frames around it.

### Whistles
A whistled rally is reported about 0.3 s after the whistle if the ball stays in view, and otherwise within 1.5 s of frames after you call `whistle`. tests/any_whistle.tests blows a whistle at any moment, with the ball hidden for up to 2 s. Of 12,000 such rallies, one was reported late, and none broke another rule. The same goes for 9,000 with three poorer kinds of camera.

- The report takes longer if the ball hasn't yet flown so as to start a rally. It also waits for a lost ball that turns up looking like a toss, or like the bounce of a landing before the whistle.
- It doesn't wait for a ball that's still out of sight. So if a lost ball landed before the whistle, but its bounce only shows about 1.3 s or more after your call, the rally is whistled and that landing is missed.
- A landing is before the whistle if its reported time is. After a long-hidden bounce, that time can be 0.1 s out.
- A whistle during the toss does stop the rally if the serve is too slow to be marked as one.
- A whistle is ignored if the toss was hidden and the serve hasn't been seen yet, or if a lost pass is taken for the next toss. The point then gets a winner.
- A ball that's thrown to the server over 2 m high counts as a rally, so the whistle for the next serve may mark that rally as whistled. The serve itself is reported rightly.
- A dead ball that's lost for over `max_gap`, and comes back looking like a serve, is taken for one. So is one that's hidden for over 0.2 s, and comes back looking like a toss and its serve. About 0.12 s is enough if it was moving as slowly as a held ball.
- A spare that comes onto the court while a dead ball is hidden may be followed in its place, and the dead ball can then start a rally. With the ball in full view, that happened once in 25,000 plays.

## Where things are
| File | What it does |
|-|-|
| volley.stet | Has the exports, and the order in which decisions are made |
| src/splitter/ | Starts a rally, follows the ball in play, and stops at a whistle |
| src/arc.stet, src/track.stet, src/tracker.stet | Fit arcs, and sort positions into tracks, each of which lies on one arc |
| src/link.stet | Joins two tracks across a gap or a sway, or finds where they meet |
| src/play.stet | Recognizes the ball in play, and tells a landing from a dig |
| src/serves.stet, src/holds.stet | Recognize a toss and its serve, and the hold before them |
| src/dead_ball.stet, src/trail.stet | Follow a ball that's played on after a whistle or a landing |
| src/whistles.stet, src/waits.stet | Keep the whistles, and say how long a decision waits |
| src/flight.stet | Works out a flight's speed, net crossing and bridged stretches |
| src/naming.stet, src/lines.stet, src/outcome.stet | Name each flight, call each landing, and judge each rally |
| src/ledger.stet | Accounts for each position, and builds the reports |
| src/score.stet, src/rulebook.stet, src/books.stet | State and prove the rules for rallies, calls and results, apart from the code that they check |
| tests/gym.tests, film.tests, sketch.tests, plays.tests | Make plays for the tests, with full physics or from point to point |
| tests/feed.tests, noise.tests, story.tests, kinds.tests | Run a splitter on those plays, and sum up or check its reports |
| The rest of tests/ | Test whole rallies |
| hosts/cpp/, test/hosts.sh | Are the C++ wrapper, the small caller and their tests |
