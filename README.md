# Volleyball flight splitter
A library for a C++ graphics system. You push noisy ball positions, a frame at a time, and it gives back flights, floor contacts and rallies. Each flight has an arc to draw, a launch speed and a height over the net. It bridges moments when the ball is hidden, and leaves out strays and spare balls. It also names each flight, calls each landing, and says who won each rally, unless you tell it that the referee's whistle stopped play.

## Try it
    stet release volley.stet --lib c -o dist/c
    cc -O2 -c dist/c/volley_rt.c -o dist/volley_rt.o
    cc -O2 -c dist/c/volley_try.c -o dist/volley_try.o
    c++ -std=c++17 -O2 -isystem dist/c hosts/cpp/captions.cpp dist/volley_rt.o dist/volley_try.o dist/c/libvolley.a -pthread -o dist/captions
    dist/captions < hosts/cpp/ace.txt

That replays a toss and an ace, which is hidden as it crosses the net:

    Flight from 0.00 s to 1.26 s, 29 km/h (estimate)
      toss by left
    Serve from 1.26 s to 2.06 s, 100 km/h, 0.11 m over the net (estimate)
      serve by left
      heights 3.2 3.3 3.2 3.0 ~2.6 2.1 1.5 0.9 0.1
    Landed at x = 7.01, y = 1.37
      in, with a margin of 2.04 m and a doubt of 0.10 m
    Rally 1 is over. Touches: 1
      left wins by an ace

A line `whistle TIME` among the frames tells it of a whistle. A rally that's stopped gets `stopped by the whistle` in place of its result. If that result has already been shown, the caller at once prints `Rally 1 was stopped by the whistle. Its result doesn't stand.` A whistle that's refused is mentioned on standard error, and the frames go on.

test/hosts.sh builds the same caller, and runs the C++ tests.

## Use it
Include hosts/cpp/splitter.hpp. The generated dist/c/volley.h describes every field.

```cpp
#include "splitter.hpp"

void draw_dot(volley::Point position, bool is_estimate);
void show_speed(double km_per_hour, bool is_estimate);

// Call this for every frame, even one with no ball in it.
void on_frame(volley::Splitter &splitter, volley::Microseconds time, const std::vector<volley::Point> &balls) {
  volley::Report report = splitter.push(time, balls);
  for (const volley::Flight &flight : report.flights()) {
    if (!flight.is_serve) continue;
    for (auto at = flight.start.time; auto point = volley::point_at(flight, at); at += 10'000) {
      draw_dot(point->position, point->is_estimate);
    }
    if (flight.launch_speed.is_some) {
      show_speed(flight.launch_speed.value.meters_per_second * 3.6, flight.launch_speed.value.is_estimate);
    }
  }
}
```

A report owns its flights, so give it a name, and keep it for as long as you draw them.

Positions are the ball's center, in meters. The origin is on the floor under the middle of the net, x runs along the court, y runs along the net, and z is up. Times are in microseconds from any origin, and each frame has to be later than the one before. When the frames stop, `finish()` reports what's left.

The same reports call each point. NOTES.md has the rules in full.

| Field | What it is |
|-|-|
| `flight.kind` | `serve`, `toss`, `net`, `block`, `attack`, `free_ball`, `pass`, `set` or `unknown` |
| `flight.side` | Who played it: `left`, which is negative x, or `right`. It's none for a ball off the net, or an unknown one that started unseen |
| `floor_contact.call` | `in`, `out`, or `too_close` if the margin is within the doubt of zero |
| `floor_contact.margin` | Meters inside the nearest boundary, or minus the distance from the court, plus 5 cm for the ball's footprint |
| `floor_contact.doubt` | Five times `noise`, at least 3 cm, plus 25 cm if the landing is an estimate |
| `rally.outcome.winner` | A side, or none if the flights and the landing don't settle it. Go by this and not by the call, since a ball that lands in may have crossed outside an antenna |
| `rally.outcome.ending` | `ace`, `block`, `kill`, `serve_error`, `error` or `unknown` |
| `rally.outcome.is_estimate` | There's a winner, but that rests on a landing or a block that the cameras missed |
| `rally.is_whistled` | The referee stopped it, so it has no floor contact and no winner |

Call `splitter.whistle(time)` for any whistle, on the frames' clock. The time can be from 1 s before the latest frame up to that frame. Otherwise, or before any frame, it throws `std::invalid_argument` and changes nothing. If a rally was under way, a later report has it whistled, with its last flight cut off there. A whistle between rallies or during a toss changes nothing.

**Nothing that has been reported is taken back,** so tell it as soon as you can. If the ball lands after the whistle, and that's reported before you call, the rally keeps its winner and isn't marked. `whistle` then returns that rally's number, and it's up to you to take the result off the air. For any other whistle it returns nothing. A touch that has been reported stays too, with four sightings of the flight after it.

```cpp
if (auto rally = splitter.whistle(time)) withdraw_result(*rally);
```

Start from `volley_default_settings()`, and pass your own to the constructor:

| Setting | Default | What it is |
|-|-|-|
| `frame_interval` | 16,667 µs | The time between frames, from 1 to 50 ms |
| `noise` | 0.02 m | A position's standard deviation along each axis, up to 0.1. If in doubt, set it high |
| `net_height` | 2.43 m | Use 2.24 for women's play |
| `max_gap` | 1 s | The longest hidden stretch that's bridged, from 0.2 to 2 s |
| `min_speed_observations` | 8 | A flight with fewer gets no speed. It's at least 4 |

## What to expect
These figures come from simulated rallies with the default settings. It hasn't been tried on real cameras.

- A flight is reported about 0.12 s after its end. That's 0.3 s after the ball comes back if its end was hidden, and 1.3 s after the last sighting if nothing follows it. A touch that's hidden beside the court waits until the ball is back over it. If a lost ball is next seen bouncing, its landing may wait until that bounce comes down.
- A whistled rally is reported about 0.3 s after the whistle if the ball stays in view, and within 1.5 s of frames after you tell us if it doesn't. NOTES.md has the exceptions.
- In 19 cases of 20, a contact is within 3 ms and 4 cm, a serve's speed within 0.5 m/s, and its height at the net within 1 cm.
- A dig in full view is told from a bounce once the bottom of the ball is about 15 cm up. That relies on z being 0 at the floor to within 3 cm.
- A touch that's briefly hidden over the court is found wherever the ball goes next, and is marked as an estimate. If the ball goes straight out, the arcs have to meet inside the lines by more than noise could explain. For a gap of a quarter of a second, that takes a dig about 15 cm inside.
- An untouched ball in full view is one flight, with its own landing, if it goes up to 17 m high, or sways by up to 5 cm to either side. The rates are below.
- A graze that changes a jump serve's velocity by less than about 4 m/s is often missed, and the serve is then one flight.
- With five spare balls in view, a push takes about 0.02 ms, or 0.15 ms at 1,000 frames a second. A hundred strays in every frame take about 25 ms. When a swaying ball leaves its arc, the next 0.2 s of pushes take up to 3 ms each, or 30 ms at 250 frames a second and 300 ms at 1,000.

## What's proved
These hold for any frames and any whistles, across all of a splitter's reports. They say that the reports agree with each other and with what you pushed. They don't say that the reports match the play: a splitter that rejected every position would meet them. They cover the library's calls that return, and not the C++ wrapper.

**Positions and flights**
- Once `finish` has returned, each pushed position has been reported exactly once, in one flight or as rejected. It has its id, and the very time and position that were pushed.
- A flight's observations are in time order, between its start and its end.
- A flight that ends with a touch is followed by one that starts with the very same contact. Any other flight starts after the one before it has ended.
- A flight has a speed exactly when it has `min_speed_observations` or more.
- A flight's kind is `serve` exactly when it has `is_serve`.
- A flight has no side exactly when it's `net`, or it's `unknown` and starts unseen. Its side is the half where it starts, unless it's a block.

**Estimates**
- A gap of more than a frame and a half between a flight's observations is a bridged stretch.
- The only other stretch that's bridged is from a contact to the nearest observation, if frames were missed there or the contact is an estimate.
- `point_at` marks a moment as an estimate exactly when it's in a bridged stretch, and a net crossing is marked in the same way. Any moment that's not marked is within a frame and a half of one of the flight's observations.
- A speed is an estimate exactly when its flight's start is. Which contacts are estimates is only tested.

**Rallies**
- Rallies are numbered from 1, don't overlap, and have all been reported once `finish` has returned. Each flight is in one.
- A rally counts its own flights and touches. It starts with its first flight, and ends with its last, or at an estimated landing after the ball was lost.
- A rally that ends on the floor has one floor contact, at its end, and any other has none. A flight that ends on the floor is its rally's last, and the floor contact has its time and place.

**Calls and results**
- A landing's doubt is as the table above says. It's called in exactly when its margin is above that doubt, and out exactly when it's below minus the doubt.
- A ball whose reported center is on the court is never out, and one whose center is over 5 cm beyond a line is never in. Beyond that the margin is only tested, and so is that a clear landing isn't called too close.
- A rally's winner, ending and estimate mark are those that NOTES.md's rules give for its own reported flights and floor contact. The kinds, net crossings and blocks' sides that those rules go by are only tested.
- A rally with no marked serve or no floor contact has no winner.
- If the call is out or too close, the last flight's side never wins, and nobody does if that flight ended unseen.
- A rally that has `is_whistled` has no floor contact and no winner, and its ending is unknown. That doesn't prove that nobody wins a point that the referee stopped. It's only tested that the right rally is marked, that it stops at the whistle, and that its ball starts no new rally.

**Refusals**
- A frame is refused exactly when its time isn't after that of the last one that was taken.
- A whistle is refused exactly when it comes before any frame, is over 1 s before the latest frame, or is after that frame.
- A frame or a whistle that's refused changes nothing.
- Settings are refused exactly when they're out of range.

One more proof is about the function that finds where two arcs meet, and not about the reports. It finds a contact only if the new arc has six observations from different frames, and at least four stay on each side of the contact. That those observations really lie on their arcs is only tested. That a flight gets all of the observations that were chosen for it is checked on every call.

## What's only tested
The tests use simulated rallies from both ends of the court. Five kinds of camera film them, from 250 frames a second with 1 cm of noise to 20 with 10 cm.

- **That one stray never creates a touch.** The proof rules out a touch on one position's word, but not that a stray bends a true arc until it looks like two. Generated strays test that.
- **That a spare ball beside the court stays out of the rally,** even if it clears the line by only 1.5 cm, or comes with a stray.
- **That a hidden touch over the court isn't lost when the ball then goes out.** Generated digs fly off in every direction, with the default cameras. Generated hidden bounces never become touches, with any.
- **That a rally ends where the ball first came down,** and not at a low dig, a hidden pass or a second bounce. The proofs would allow a landing anywhere.
- **That a few frames of a bounce don't move its landing,** and that a pass which is glimpsed on its way back to the net isn't taken for one.
- **That a tossed serve starts its own rally while another ball is lost,** at any time after the loss and with any `max_gap`.
- **That a ball that's held, tossed and served starts its own rally,** and that one that's played straight on doesn't. Generated balls get to the server in seven ways, and are dribbled up to three times. The rates are below.
- **That an untouched ball in full view is one flight.** Generated balls go up to 20 m high, or sway by 4 cm, with the default cameras. Touches of 3 m/s are still found on such flights.
- That the right touches, landings, serves and rallies are found at all. Each limit in NOTES.md on serves, on starting a rally and on waiting for the ball is tried from both sides.
- That a flight is reported within 1.5 s of its end with the default `max_gap`, however long the ball is hidden, if no whistle cuts it off.
- **That a whistle stops the rally that was under way, in time, and changes nothing else,** so that a ball that had landed keeps its result. Whistles at any moment, told up to 1 s late, are checked against the same frames with none.
- **That a whistle is answered with a rally's number exactly when it came too late to stop it.**
- **That a dead ball starts no rally,** whether it was whistled or played off its bounce, and that the next serve does. Generated balls are played on up to 14 times, with a spare bouncing by.
- **Which kind each flight is, and a block's side,** which a result then relies on. Each limit is tried from both sides, and a plain model checks the flights of the simulated rallies.
- **That a call or a winner is what really happened.** The rates are below.
- Which contacts are marked as estimates.
- Every position, speed and height, against a simulated ball with drag, spin and wobble.
- That no call panics or runs forever, and the C++ wrapper, which turns a panic into an exception.

## Where it's known to go wrong
The cameras can't say which ball is which. So a spare whose arc leads back to meet the hidden ball's over the court may be taken for it. So may one that turns up on the hidden ball's own arc, or where it would have bounced, or right by it within 0.1 s of its last sighting. If a toss is hidden, a spare that goes out of sight just behind the server can pass for it.

Longer searches, which aim at the worst moments, give these rates. The worst cameras are the poorest that the settings accept, with 20 frames a second and 10 cm of noise.

| The search | Default cameras | Worst cameras |
|-|-|-|
| A stray leads to a touch that isn't there, or is over 0.2 s out | 0 in 50,000 | 10 in 300,000 |
| A stray by a landing that's hidden for up to 1 s leads to a touch | 0 in 120,000 | 2 in 120,000 |
| A spare that's let go at the line nearest to the hidden ball gets into a flight | 1 in 5,000 | 112 in 10,000 |
| Such a spare changes the rally in another way, mostly by passing for the ball's bounce | 9 in 5,000 | 110 in 10,000 |
| A spare that's dropped at the line just as a spike is lost there is followed | 10 in 5,000 | 7 in 5,000 |
| A dig that's 30 cm or more inside the lines, flies out and is hidden for up to 0.3 s is missed | 2 in 4,767 | 29% |
| The same, hidden for 0.3 to 0.5 s | 4% | 55% |
| The same, hidden for 0.5 to 0.95 s | 50% | 87% |
| A pass or a set that's hidden for 0.1 to 0.5 s is missed | 2 in 2,000 | 6% |
| The same, hidden for 0.5 to 0.95 s | 22% | 60% |
| A spike is hidden from about its hit until up to 0.4 s after it lands, and gets no landing | 17% | 36% |
| Such a spike gets a landing in the wrong place | 2 in 2,000 | 12 in 2,000 |
| Such a spike is dug, nobody reaches the dig, and it's taken for the bounce | 12% | 23% |
| Two flights are drawn as one, across a contact that's hidden for up to 1 s | 0 in 4,000 | 4 in 4,000 |

With default cameras, most of those missed digs are taken for the spike's bounce, at the place where it was dug, and the end of the spike's arc is pulled down to it. They carry on as a bounce would, and the arcs are too vague to show that they met above the floor. With `max_gap` at 2 s, and gaps that long, the last row is 12 in 4,000.

These limits are by design:
- A hidden contact that could be a dig or a bounce is a bounce, marked as an estimate. That includes a dig of an attack that wasn't seen, if it carries on and nobody reaches it.
- It takes four positions on one arc to show that a ball stayed up, since fewer may be strays. They have to come within `max_gap` and 0.3 s of losing it, and one that's still on the old arc doesn't count. With fewer, a ball that was within 150 ms of the floor gets a landing. That's marked as an estimate, unless it was within a frame and a half.
- A few true sightings can make a result wrong if the next contact is hidden too. They may be just enough to follow a spike into a long gap, where a dig then passes for its bounce, or a block for another touch. With fewer there would be no winner.
- A spike that's seen fewer than six times gets no touch made up, and nor does its block. That's about half of the spikes that are blocked at once, even in full view.
- A hard throw from the back of the court counts as a serve. So may a bounce that's played back, if the ball is held or hidden there for over about 0.12 s, since that could be a catch and a throw.
- A spare that bounces onto the court while the ball is lost can end the rally.
- A set that's held for about 80 ms is sometimes counted as two touches.
- A touch after a long gap has to change the velocity by far more than the arcs' doubt. So the table's passes and sets are missed, though their rallies go on.
- A real rally is split in two if its ball is lost, and comes back looking like a toss and a serve. That's a ball that's first seen rising 8.5 m or more from the net, and is hit toward it from at least 2 m up and 7 m back, at 6 m/s or more. A slow ball that's dug out of sight behind the end line counts as lost here, if it's next seen within 0.8 m, since that's how a hidden catch looks.

If a serve's landing is hidden, and its bounce only shows 0.7 s or more later, the bounce is taken for a flight up to 9 times in 100. The rally then has no landing, or ends at the second one.

A throw to the server isn't always lost. If it's caught within 150 ms of reaching the floor, it may get an estimated landing, and the serve still starts its own rally. If it's tossed less than 0.3 s after the catch, the two arcs meet about 4 times in 100. The point then joins the throw's rally, or loses its toss.

### Holds
A ball that's held for 0.3 s or more, and is then tossed and served, starts its own rally. **The rule is that it wasn't flying in the last 0.28 s before the toss:** it moved steadily in a straight line, or was hidden. So a shorter hold is at risk. One of up to 50 ms is a touch, and one between that and 0.3 s may go either way. If it's taken for a touch, the point isn't reported, or it joins the rally that was under way.

These plays come from tests/any_routine.tests. Half of the holds are under 0.5 s, and three quarters of the balls are dribbled first.

| Cameras | Serves lost after a hold that's seen, hidden, or partly seen | Balls that are played straight on, and start a rally |
|-|-|-|
| Default | 0, 0, 13 in 9,800 | 6 in 9,800 |
| 30 frames a second | 4, 0, 8 in 1,960 | 8% |
| 6 cm of noise | 5%, 0, 4% | 22% |
| Worst | 33%, 5%, 25% | 25% |

The last column's balls are bumped up and hit to look just like a toss and a serve. Poorer cameras mostly lose them in the dribbles.

- The toss has to start 8.5 m or more from the net, and be hit at least 2 m up. So an underhand serve may be lost if a dead ball was caught less than `max_gap` before the toss.
- A hold that's seen has to keep within about 10 cm of a steady line. One that swings more than that may still lose its serve, if it's short.
- A ball that's still in play, and is caught out of sight, keeps its rally if its arc happens to meet the toss over the court, or if it's next seen over 0.8 m away.
- A ball that's dribbled while it's still in play, such as a throw that hasn't bounced, may have that dribble as its last flight.
- A gentle toss may keep the hold's last few positions, and so may one whose hold was hidden until then.
- A steep bounce at the back that's hidden for about 0.3 s or more, and is then hit like a serve, is taken for a toss.

### Long flights
These are untouched balls in full view, with the default cameras. A sway is measured from the middle to either side, with a period of 0.6 to 1.2 s, on a lob of 1.5 to 3 s. A flight is wrong if it's in parts, has a touch, or its landing is over 10 cm or 20 ms out.

| The ball | Wrong | Right, but its landing is marked as an estimate |
|-|-|-|
| 12 to 17 m high | 0 in 5,000 | 0 |
| 17 to 25 m high | 0 in 2,000 | 0 |
| Sways sideways by 4 cm | 2 in 10,000 | 13 |
| By 5 cm | 1 in 3,000 | 12 |
| By 6 cm | 7 in 3,000 | 7 |
| By 8 cm | 93 in 3,000 | 10 |
| Sways up and down by 4 cm | 56 in 3,000 | 4 |

With five other kinds of camera, none of 1,500 balls up to 17 m high was wrong, and 1 of 5,000 that swayed by 4 cm was. Noisier cameras were allowed a larger error, in proportion.

- A flight is still drawn as one smooth arc, which leaves out the sway. For a ball 16 m high, it's about 10 cm from the ball at each end. The contacts and the launch speed come from shorter arcs, and are closer.
- If a long flight is also hidden, for up to 0.7 s if it sways or 0.9 s if it's sky-high, it's in two parts 11% or 5% of the time.
- One stray gave a swaying lob a touch 0 times in 20,000 in full view, and 2 times in 20,000 with missed frames around it.

### Calls and winners
It only sees the ball, so have someone ready to overrule it.

- **Players' faults aren't seen.** A net touch, a foot fault, a lift, a double or fourth hit, a back-row attack or a rotation fault changes nothing, and the point goes by where the ball came down. Nor does it know of a ball that hits an antenna or the ceiling, or of a whistle unless you tell it.
- **A missed graze gives the point to the wrong side** if the ball then goes out, and that isn't marked as an estimate. A graze under 4 m/s is nearly always missed, and a firmer one often is if it comes within 0.1 s of the spike.
- A fast spike right on the line is called in about 1 time in 20, when it should be too close. That's so however much of its bounce is seen.
- A spike and its block can be taken for one touch, if they're hidden or the cameras are slow. The rebound is then the attackers' pass, so they lose if it goes out. That isn't marked as an estimate either.
- The net and a block are told apart by height alone. So a block that's lower than 15 cm above the top is `net`, and if a ball goes out off the net there's no winner, unless it was the serve.
- Only the last flight is checked for crossing under the net's top or outside an antenna, and that goes by the ball's center.
- If a spike's hit isn't found, and it's first seen within 50 cm of the net just after the set was lost, it's named as the other side's block.
- A rally's first flight is named before the next has ended, so a ball that leads to a hard pass from the back can be named a toss.

Each cell below is out of 1,000 simulated points, with drag and spin. The three counts are for a ball in full view, one that's hidden for up to 0.5 s in the last 2 s, and one that's lost 30 to 150 ms before it lands. Except after a graze or a serve into the net, the ball lands within half a meter of a line, so far more are too close than in a match. Grazes mostly send it out.

| Default cameras | Wrong calls | Wrong winners | No winner |
|-|-|-|-|
| A serve | 0, 0, 0 | 0, 0, 0 | 186, 262, 700 |
| A serve into the net | 0, 0, 0 | 0, 0, 0 | 0, 8, 64 |
| A spike | 0, 1, 0 | 0, 1, 0 | 208, 275, 740 |
| A dig that nobody reaches | 0, 3, 0 | 0, 0, 0 | 0, 5, 61 |
| A spike from 2.5 to 3.5 m that's blocked back | 0, 0, 0 | 0, 0, 0 | 203, 320, 715 |
| The same, from 0.5 to 1.5 m | 0, 0, 0 | 2, 38, 2 | 210, 302, 717 |
| A spike that loops on off the block | 0, 0, 0 | 1, 10, 0 | 0, 94, 61 |
| A spike that grazes the block, by 4 to 8 m/s | 0, 0, 0 | 463, 516, 450 | 12, 58, 62 |
| The same, by 1 to 4 m/s | 0, 0, 0 | 919, 886, 796 | 33, 77, 180 |

| Worst cameras | Wrong calls | Wrong winners | No winner |
|-|-|-|-|
| A serve | 2, 3, 2 | 2, 3, 2 | 894, 907, 932 |
| A serve into the net | 0, 0, 0 | 0, 1, 0 | 171, 340, 690 |
| A spike | 0, 0, 0 | 0, 0, 0 | 915, 922, 931 |
| A dig that nobody reaches | 35, 63, 35 | 0, 0, 0 | 0, 130, 187 |
| A spike from 2.5 to 3.5 m that's blocked back | 0, 1, 0 | 7, 9, 6 | 924, 934, 969 |
| The same, from 0.5 to 1.5 m | 0, 2, 0 | 209, 192, 163 | 504, 519, 624 |
| A spike that loops on off the block | 0, 0, 0 | 5, 3, 0 | 379, 550, 499 |
| A spike that grazes the block, by 4 to 8 m/s | 0, 0, 0 | 974, 812, 710 | 21, 186, 287 |
| The same, by 1 to 4 m/s | 0, 0, 0 | 791, 656, 487 | 209, 344, 513 |

A call is wrong if it's in for a ball that was out, or the other way around. With the worst cameras, a dig's wrong calls come from taking it for the spike's landing. tests/rates.tests makes these counts, from seeds 0 to 999.

### Whistles
Of 12,000 simulated rallies with the default cameras, a whistle at any moment and the ball hidden for up to 2 s, one was reported late, and none broke another rule. The same goes for 9,000 with three poorer kinds of camera. tests/any_whistle.tests makes those rallies.

- A whistle during the toss stops the rally if the serve is too slow to be marked as one.
- A report can take over 1.5 s if a lost ball turns up looking like a toss, or like the bounce of a landing before the whistle, and turns out to be neither.
- If a lost ball landed before the whistle, but its bounce stays out of sight until about 1.3 s after you tell us, the rally is whistled and that landing is missed.
- A landing is before the whistle if its reported time is. After a long-hidden bounce, that can be 0.1 s out.
- A dead ball that's lost for over `max_gap`, and comes back looking like a serve, is taken for one. So is one that's hidden for over 0.2 s, and comes back looking like a toss and its serve. About 0.12 s is enough if it was moving as slowly as a held ball.
- A spare that comes onto the court while a dead ball is hidden may be followed in its place, and the dead ball can then start a rally. In full view, that happened once in 25,000 generated plays.

## Where things are
| File | What it does |
|-|-|
| volley.stet | The exports. Follows the ball in play from arc to arc |
| src/arc.stet | Fits an arc |
| src/track.stet, src/tracker.stet | Sort positions into arcs |
| src/link.stet | Joins two arcs across a gap or a sway, or finds where they meet |
| src/play.stet | Recognizes serves, landings, hidden digs and the ball in play |
| src/whistles.stet, src/dead_ball.stet | Keep the whistles, and follow a ball that's played on after a whistle or a landing |
| src/holds.stet | Tells a ball that's held and tossed from one that's played straight on |
| src/flight.stet | Works out a flight's speed, net crossing and bridged stretches |
| src/naming.stet, src/lines.stet, src/outcome.stet | Name each flight, call each landing, and judge each rally |
| src/ledger.stet | Accounts for each observation, and builds the reports |
| src/score.stet | States and proves how rallies and floor contacts follow from the flights |
| src/rulebook.stet | States and proves how calls and results follow from the flights and landings |
| tests/ | A simulated gym, and whole rallies in it |
| hosts/cpp/ | The C++ wrapper, the small caller and their tests |
