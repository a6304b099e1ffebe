# Reviews

## 2027-01-09, at 5ddb6b0
I drove the released C library from C++, with about 60 plays drawn by hand, and these generated ones:
- 10,000 rallies with hidden touches, strays, spare balls, a whistle and a next serve, each against the same frames with no whistle. They found bug 1.
- 6,000 whistles just after a landing, and 3,000 between a throw to the server and the serve. One result changed, where a hidden landing was placed 43 ms late, as README.md allows.
- 3,000 runs with up to six balls in play at once, five kinds of camera and random whistles. None panicked, and none took over 5 s.

Doubled positions, half the frames missing, other time origins, 30 balls in a cart and 1,000 frames a second showed no bug.

The inputs below use the default settings, and no noise unless they say so. "The toss" and "the kill" are as in the ticket on whistles. Each ball moves under gravity alone between its points.

### Bugs
**1. After a whistle, the rest of the ball's way becomes a new rally, with a winner.**

The toss is hit at 1.3 s, and the whistle blows at 1.6 s for a foot fault. The receivers play on. They pass at (8, 2, 0.8) at 2.3 s, and bump it back from (8.3, 1, 0.9) at 3.5 s. It lands at (-6, 0) at 5.2 s. The pass is hidden from 2.23 to 2.37 s. With the caller built as README.md says:

    echo '0 -10.6 0 1.5, 1.3 -8.5 0 3.3, 2.3 8 2 0.8, 3.5 8.3 1 0.9, 5.2 -6 0 0.105' | tr , '\n' \
      | awk -v hide_from=2.23 -v hide_to=2.37 -f test/sketch.awk \
      | awk '{ print } $1 == 1600032 { print "whistle 1600000" }' | dist/captions

- **Right:** one rally, whistled, and every later position rejected. The ticket and NOTES.md say that the rest of that ball's way starts no rally. README.md's exception is for a ball that's lost for over `max_gap`, and this one is hidden for 0.14 s. Nor is it a toss and a serve: with no whistle, the same frames give a `pass` and a `free ball`, and NOTES.md's toss starts 8.5 m back and is hit 2 m up.
- **Seen:** rally 1 is stopped by the whistle. Then comes rally 2, with `toss by right`, `serve by right` and `right wins by an ace`, not marked as an estimate. So it does in 100 of 100 runs with 2 cm of noise, and with only five frames hidden (2.26 to 2.34 s). In full view the answer is right.
- If the second touch goes to a teammate at the net, there's still a second rally, with no winner. Of about 5,000 generated rallies that were whistled and played on, 30 got an extra rally, and 5 of those had a winner.

**2. A whistle during the toss stops the rally, if the serve is slow.**

The toss is hit at 1.3 s as a short, high serve. That's passed at (3, 1, 0.8) at 3.3 s, set at (1.2, 0.5, 2.6) at 4.7 s, and spiked at (0.9, 3.5, 3.25) at 5.8 s. It lands at (-6, -2) at 6.25 s. The whistle is at 0.6 s.

- **Right:** what's reported with no whistle, which is five flights and a landing that's in. The ticket and README.md say that a whistle during a toss changes nothing.
- **Seen:** one `unknown` flight that ends at 0.58 s, and `stopped by the whistle`. The whole point is lost, with its landing. So it is in 100 of 100 runs with 2 cm of noise. A sky-high serve that's passed at (6, 1, 0.8) at 4.5 s does the same.
- These serves head for the net at under 6 m/s, so NOTES.md doesn't call them serves, or their tosses tosses. That explains why they get no winner, but not why a whistle before the hit should drop them.

### For the owner to decide
README.md or NOTES.md allows each of these, but each can put something wrong on the air.

A winner is shown for a point that the referee stopped:
- **The key is pressed after the landing is reported.** The kill and its bounce, with a whistle at 5.1 s that's told at 5.4 s, gives `right wins by a kill`. A spike lands about 0.5 s after a net touch on it, so an operator who is well within the allowed 1 s will often be too late. This is NOTES.md's first open question.
- **The whistle comes before the serve is first seen, and the toss is hidden.** The ace, seen only from 1.5 s, with a whistle at 1.45 s, gives `left wins by an ace`.
- **The whistled ball is lost for over 1 s.** Bug 1's play, hidden from 2.2 to 3.5 s, gives a second rally and `right wins by an ace`.
- **A lost pass is taken for the next toss, so a whistle during it is ignored.** The serve is passed at (8.7, 2, 0.8) at 2.4 s, hit at (10.6, 0, 2.2) at 4.05 s, and lands at (-6, 0) at 5.8 s. It's hidden from 1.9 to 3.1 s, and the whistle is at 3.4 s. Nothing is whistled, and a second rally has `right wins by an ace`.

The wrong side wins, or nobody does:
- **A block that meets the ball over 30 cm from the net isn't a block.** The kill's set is spiked at (3.2, 0, 3.25) at 4.8 s, blocked at (0.36, 0, 2.9) at 4.97 s, and lands out at (3, 5.5) at 5.6 s. The spike and the block are named right's `pass` and `set`, and `left wins by an error`, not as an estimate. At x = 0.25, right wins by a kill. README.md's known limits don't mention this.
- **A light graze off the block is missed,** and so the attackers lose a ball that goes out, as README.md's table says.
- **A low dig that's hidden for 0.85 s, and carries on, is called as the spike's landing.** That's marked as an estimate.
- **A pancake dig within 3 cm of the floor ends the rally,** with a winner, though play goes on.
- **A ball that crosses outside the antenna still wins the point** if the other side then plays it out.
- **A serve that heads for the net at under 6 m/s has no winner,** however the point goes. That includes a sky-high one that's in the air for 3 s.

Other things:
- **The whistle before a serve prints `stopped by the whistle`,** if the ball was thrown to the server over 2 m high, and caught under 3 s before. The throw counts as a rally. The next serve is reported rightly.
- **The small caller stops at a position of `nan`,** with `expected x, y and z`, though the library would reject it as a stray.

I tried, and couldn't bring about, two gaps that README.md names: a spare at the line that's taken for the hidden ball, and a landing that's missed because its bounce shows late after a whistle. That was only a few plays each.
