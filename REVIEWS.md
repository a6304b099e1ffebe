# Reviews

## 2027-01-09, at 5ddb6b0
I drove the released C library from C++, with about 60 plays drawn by hand, and these generated ones:
- 10,000 rallies with hidden touches, strays, spare balls, a whistle and a next serve, each against the same frames with no whistle. They found bug 1.
- 6,000 whistles just after a landing, and 3,000 between a throw to the server and the serve. One result changed, where a hidden landing was placed 43 ms late, as README.md allows.
- 3,000 runs with up to six balls in play at once, five kinds of camera and random whistles. None panicked, and none took over 5 s.

Doubled positions, half the frames missing, other time origins, 30 balls in a cart and 1,000 frames a second showed no bug.

The inputs below use the default settings, and no noise unless they say so. "The toss" and "the kill" are as in the ticket on whistles. Each ball moves under gravity alone between its points.

### Bugs
**1. After a whistle, the rest of the ball's way becomes a new rally, with a winner.**

The toss is hit at 1.3 s, and the whistle blows at 1.6 s for a foot fault. The receivers play on. They pass at (8, 2, 0.8) at 2.3 s, and bump it back from (8.3, 1, 0.9) at 3.5 s. It lands at (-6, 0) at 5.2 s. The pass is hidden from 2.23 to 2.37 s. With the caller built as README.md says:

    echo '0 -10.6 0 1.5, 1.3 -8.5 0 3.3, 2.3 8 2 0.8, 3.5 8.3 1 0.9, 5.2 -6 0 0.105' | tr , '\n' \
      | awk -v hide_from=2.23 -v hide_to=2.37 -f test/sketch.awk \
      | awk '{ print } $1 == 1600032 { print "whistle 1600000" }' | dist/captions

- **Right:** one rally, whistled, and every later position rejected. The ticket and NOTES.md say that the rest of that ball's way starts no rally. README.md's exception is for a ball that's lost for over `max_gap`, and this one is hidden for 0.14 s. Nor is it a toss and a serve: with no whistle, the same frames give a `pass` and a `free ball`, and NOTES.md's toss starts 8.5 m back and is hit 2 m up.
- **Seen:** rally 1 is stopped by the whistle. Then comes rally 2, with `toss by right`, `serve by right` and `right wins by an ace`, not marked as an estimate. So it does in 100 of 100 runs with 2 cm of noise, and with only five frames hidden (2.26 to 2.34 s). In full view the answer is right.
- If the second touch goes to a teammate at the net, there's still a second rally, with no winner. Of about 5,000 generated rallies that were whistled and played on, 30 got an extra rally, and 5 of those had a winner.

**2. A whistle during the toss stops the rally, if the serve is slow.**

The toss is hit at 1.3 s as a short, high serve. That's passed at (3, 1, 0.8) at 3.3 s, set at (1.2, 0.5, 2.6) at 4.7 s, and spiked at (0.9, 3.5, 3.25) at 5.8 s. It lands at (-6, -2) at 6.25 s. The whistle is at 0.6 s.

- **Right:** what's reported with no whistle, which is five flights and a landing that's in. The ticket and README.md say that a whistle during a toss changes nothing.
- **Seen:** one `unknown` flight that ends at 0.58 s, and `stopped by the whistle`. The whole point is lost, with its landing. So it is in 100 of 100 runs with 2 cm of noise. A sky-high serve that's passed at (6, 1, 0.8) at 4.5 s does the same.
- These serves head for the net at under 6 m/s, so NOTES.md doesn't call them serves, or their tosses tosses. That explains why they get no winner, but not why a whistle before the hit should drop them.

### For the owner to decide
README.md or NOTES.md allows each of these, but each can put something wrong on the air.

A winner is shown for a point that the referee stopped:
- **The key is pressed after the landing is reported.** The kill and its bounce, with a whistle at 5.1 s that's told at 5.4 s, gives `right wins by a kill`. A spike lands about 0.5 s after a net touch on it, so an operator who is well within the allowed 1 s will often be too late. This is NOTES.md's first open question.
- **The whistle comes before the serve is first seen, and the toss is hidden.** The ace, seen only from 1.5 s, with a whistle at 1.45 s, gives `left wins by an ace`.
- **The whistled ball is lost for over 1 s.** Bug 1's play, hidden from 2.2 to 3.5 s, gives a second rally and `right wins by an ace`.
- **A lost pass is taken for the next toss, so a whistle during it is ignored.** The serve is passed at (8.7, 2, 0.8) at 2.4 s, hit at (10.6, 0, 2.2) at 4.05 s, and lands at (-6, 0) at 5.8 s. It's hidden from 1.9 to 3.1 s, and the whistle is at 3.4 s. Nothing is whistled, and a second rally has `right wins by an ace`.

The wrong side wins, or nobody does:
- **A block that meets the ball over 30 cm from the net isn't a block.** The kill's set is spiked at (3.2, 0, 3.25) at 4.8 s, blocked at (0.36, 0, 2.9) at 4.97 s, and lands out at (3, 5.5) at 5.6 s. The spike and the block are named right's `pass` and `set`, and `left wins by an error`, not as an estimate. At x = 0.25, right wins by a kill. README.md's known limits don't mention this.
- **A light graze off the block is missed,** and so the attackers lose a ball that goes out, as README.md's table says.
- **A low dig that's hidden for 0.85 s, and carries on, is called as the spike's landing.** That's marked as an estimate.
- **A pancake dig within 3 cm of the floor ends the rally,** with a winner, though play goes on.
- **A ball that crosses outside the antenna still wins the point** if the other side then plays it out.
- **A serve that heads for the net at under 6 m/s has no winner,** however the point goes. That includes a sky-high one that's in the air for 3 s.

Other things:
- **The whistle before a serve prints `stopped by the whistle`,** if the ball was thrown to the server over 2 m high, and caught under 3 s before. The throw counts as a rally. The next serve is reported rightly.
- **The small caller stops at a position of `nan`,** with `expected x, y and z`, though the library would reject it as a stray.

I tried, and couldn't bring about, two gaps that README.md names: a spare at the line that's taken for the hidden ball, and a landing that's missed because its bounce shows late after a whistle. That was only a few plays each.

## 2027-01-09, at ec58e8d
The review above is mostly about whistles, so this one has none. I drove the released C library from C++, with about 80 plays drawn by hand, and these generated ones:
- 12,000 balls that land within 30 cm of the end line, with the bounce seen for more or less time. They found bug 1.
- About 28,000 rallies of up to 11 flights, with a gap of up to 2.8 s, a flickering ball or spare balls. They found bugs 2 and 3.
- About 4,600 rallies in full view, with 16 mixes of frame rate, noise and `max_gap`.

A feed that stalls, uneven frame times, frames that are sent twice, and a position that freezes while the ball is hidden showed no bug. Nor did float and underhand serves, let serves, jousts, held sets or women's net height. Three hours of frames took 15 s, with no growth in memory. Nothing panicked.

The inputs use the default settings, and no noise unless they say so. Each ball moves under gravity alone between its points. With the caller built as README.md says:

    play() { echo "$1" | tr , '\n' | awk -v hide_from="${2:-0}" -v hide_to="${3:-0}" -f test/sketch.awk | dist/captions; }
    toss='0 -10.6 0 1.5, 1.3 -8.5 0 3.3'
    set="$toss, 2.3 7 2 0.8, 3.7 1.2 0.5 2.6"
    spike="$set, 4.8 0.9 3.5 3.25"

### Bugs
**1. A ball on the line is called out, with no mark, if its bounce is only seen for a few frames.**

The spike lands with its center on the end line. Its bounce is seen for three frames, and then it leaves the picture.

    play "$spike, 5.21 -9 2 0.105, 6.59 -36 -2 0.105" 5.27 12

- **Right:** a landing at x = -9.00 that's too close, and no winner, by rule 13. That's the answer in full view, and also if the ball is hidden from 5.21 s. So three more true positions make the answer worse.
- **Seen:** `Landed at x = -9.16`, `out, with a margin of -0.11 m and a doubt of 0.10 m`, and `left wins by an error`. Nothing is marked as an estimate. With 2 cm of noise, it's out in 25 of 100 runs.
- Of 2,400 generated serves and spikes near the end line, whose bounce was seen for 0.07 s, 30 got a wrong call, and 247 were placed more than their doubt away. In full view that's 0 and 17, and README.md's table has no wrong call for a ball that's seen to land.

**2. A pass that's hidden for 0.8 or 0.9 s is taken for the serve's landing, and the point for an ace.**

A float serve is passed 1 m above the floor, back toward the net. The pass is set, and spiked for a kill.

    play '0 -9.7 0 1.6, 0.8 -9.3 0 2.6, 1.9 5.3 0 1, 3.3 3.5 -1 2.3, 4.4 1 3 3.2, 4.85 -6 -2 0.105' 1.9 2.8

- **Right:** right wins by a kill, as it does if the ball is back at 2.6 s. The gap is within `max_gap`, and rule 9 keeps a hidden touch whose arcs meet over the court. README.md says that such a pass may be missed, but that its rally goes on. Nor could this be a bounce: the serve was last seen over 1 m up, 23 ms before its "landing", and a floor doesn't send a fast ball back.
- **Seen:** `Landed at x = 5.38 (estimate)` at 1.91 s, and `left wins by an ace (estimate)`. The serve's drawn path ends 0.7 m up, and the pass, the set, the spike and the real landing are dropped. So it is in 100 of 100 runs with 2 cm of noise, and also when it's hidden from 1.95 to 2.75 s.

**3. A serve that's seen to be passed is drawn on to the floor, as an ace, if the pass is then lost for 1.2 s.**

The pass at 2.3 s is seen going up for five frames. The ball is back in view at 3.6 s, just before the set.

    play "$spike, 5.25 -6 -2 0.105" 2.38 3.6

- **Right:** the serve ends unseen, the ball is picked up again, and right wins by a kill. NOTES.md picks up a lost ball for 3 s, and only assumes a landing for one that's never seen again. That's the answer if it's back at 3.45 s, and also if it's hidden for longer, from 2.1 to 3.6 s.
- **Seen:** `Landed at x = 8.37 (estimate)` at 2.39 s, when the cameras had just shown the ball going up and the other way. Then `left wins by an ace (estimate)`, and the rest of the point is dropped. So it is in 100 of 100 runs with 2 cm of noise. With a gap of 0.9 s, from 2.35 s, the point is an ace in 5 of 40.

**4. A ball that's played back after it has bounced starts a new rally, which can have a winner.**

The kill lands, and a defender bumps its bounce back over the net, from 1 m up. It's all in full view.

    play "$spike, 5.25 -4 -2 0.105, 6.3 -7.5 -3 1, 8 4 0 0.105"

- **Right:** one rally. NOTES.md says that the bounces aren't flights, and that a ball that was seen to bounce up from the floor starts no rally. README.md does allow a hard throw from the back to count as a serve, but not a bounce to be its toss.
- **Seen:** `right wins by a kill`, and then rally 2. Its first flight is the bounce, as `toss by left`, and then come `serve by left` and `left wins by an ace`, with no mark. So it is in 100 of 100 runs with 2 cm of noise.
- If a long serve is passed off its bounce and played out, rally 2 starts 0.15 s after the landing, with three flights, a landing and no serve. NOTES.md says that for 5 s only a serve starts one. That's `play "$toss, 2.3 9.3 2 0.105, 2.45 10.5 2 0.8, 3.9 1.2 0 2.6, 5 1 3 3.2, 5.4 -6 0 0.105"`.

### For the owner to decide
The rules allow each of these. The first four are in full view, and give the point to the wrong side with no mark.
- **A soft tip that's blocked out loses the point for the attackers.** It closes on the net at under 5 m/s, so it's no attack, and the block is named as right's own `set`. `play "$set, 4.8 0.8 3.5 3.1, 5 0.1 3.6 2.95, 5.8 1.5 6 0.105"` gives `left wins by an error`.
- **A serve that's far too long is an ace if it hits a wall or a board before the floor.** The rebound is named as right's `pass`: `play "$toss, 2.2 14 0 1.5, 2.8 11 0 0.105"`. README.md names the ceiling and the antennas, but not this.
- **A serve that hits the bottom of the net and slips under it is an ace,** though its last flight is printed as `-1.12 m over the net`: `play "$toss, 1.75 -0.1 0 1.45, 2.2 1.2 0 0.105"`.
- **A tight set that's spiked out wins the point, if the ball's center was just past the net's plane.** The set is named as the attack, and the spike as left's block: `play "$set, 4.8 -0.05 3.5 3.25, 5.25 -10 -2 0.105"`.
- **A long serve that's caught behind the line, and dropped back into the court, wins the point for the server,** with an unknown ending. The dropped ball is picked up as the one that was lost.
- **Setting `noise` high, as README.md advises, can drop a quick set.** With 0.1, and cameras that are better than that, a set of 0.5 s is in no flight, the spike is `unknown`, and if it goes out nobody wins. That's `$set, 4.2 0.9 1 3.2, 4.7 -10 -2 0.105`, which is right at 0.06. Of 1,500 generated rallies in full view, 29 came out differently at 0.1.
