// Passes that the cameras mostly miss, which mustn't be taken for the serve's landing.

import random
import /src/court { Point }
import /src/ledger { Report }
import ./feed { Frame, hide, split }
import ./film { filmed }
import ./gym { Play, between, floor_height, point, served }
import ./noise { expect_despite_noise }
import ./plays { ace, kill, tossed }
import ./sketch { Waypoint, add_path, hidden, is_seen_to_land, sketch }
import ./story { story }

fn is_kill(report: Report, landing: Waypoint) -> Bool {
  report.rallies.map(it => (it.outcome.winner, it.outcome.ending)) == [(:right, :kill)]
    and is_seen_to_land(report, landing)
}

test "a serve isn't an ace if its pass is seen for five frames, and is then lost" {
  expect_despite_noise(hidden(sketch([kill], 14s), 2.38, 3.6), [], :in_95_of_100, report => {
    is_kill(report, kill[5])
  })
}

const passed_float: List<Waypoint> = [
  (0.0, point(-9.7, 0.0, 1.6)),
  (0.8, point(-9.3, 0.0, 2.6)),
  (1.9, point(5.3, 0.0, 1.0)),
  (3.3, point(3.5, -1.0, 2.3)),
  (4.4, point(1.0, 3.0, 3.2)),
  (4.85, point(-6.0, -2.0, floor_height)),
]

test "a serve isn't an ace if its pass is hidden, and is next seen heading back to the net" {
  (from, to) = each((1.9, 2.8), (1.95, 2.75))
  expect_despite_noise(hidden(sketch([passed_float], 14s), from, to), [], :in_95_of_100, report => {
    is_kill(report, passed_float[5])
  })
}

test "a serve is an ace if its bounce is only glimpsed, or is hidden at first" {
  (from, to, is_estimate) = each((2.38, 14.0, false), (2.2, 2.8, true))
  frames = sketch([ace + [(3.5, point(19.0, 3.5, floor_height))]], 14s)
  expect_despite_noise(hidden(frames, from, to), [], :in_95_of_100, report => {
    story(report) == "toss serve: left ace" and report.rallies[0].outcome.is_estimate == is_estimate
  })
}

// The serve is passed at 2.31 s, between two frames, and the pass is seen `count` times.
fn glimpsed_pass(at: Point, count: Int) -> List<Frame> {
  path = tossed + [(2.31, at), (3.7, point(1.2, 0.5, 2.6))]
  hidden(sketch([path]), 2.31 + F64(count) / 60.0, 12.0)
}

test "it takes four positions to show that the ball stayed up, even low down or behind the line" {
  at = each(point(7.0, 2.0, 0.8), point(7.0, 2.0, 0.27), point(10.0, 2.0, 0.8))
  (count, landings) = each((3, 1), (4, 0))
  expect split(glimpsed_pass(at, count)).floor_contacts.size == landings
}

test "a ball that's held on the court, or a spare beside it, takes no hidden landing away" {
  var frames = hidden(sketch([ace]), 2.22, 2.3)
  if each(true, false) {
    add_path(edit frames, [(2.25, point(7.5, 4.8, 1.0)), (3.5, point(1.0, 4.8, 1.0))])
  } else {
    for edit frame in frames[160..] { frame.positions.push(point(8.0, 2.0, 1.2)) }
  }

  expect_despite_noise(frames, [], :in_95_of_100, report => story(report) == "toss serve: left ace")
}

// The ball is hidden from just before the serve's end until `back` after it. It's then seen for
// `count` frames, and is lost for good.
fn film_glimpse(real: Play, back: Duration, count: Int, edit rng: random.Rng) -> List<Frame> {
  play = if rng.chance(0.5) { real.turned() } else { real }
  var frames = filmed(play, seed: rng.below(1 << 32))
  end = real.contacts[1]
  if back > 0s { hide(edit frames, end - rng.below(50) * 1ms, end + back) }
  frames.first_items(frames.count(it => it.time <= end + back) + count)
}

type BackMs = Int where 0 <= it <= 900
type FrameCount = Int where 5 <= it <= 40

test "a serve that's seen on its way back toward the net has no landing" (
  back: BackMs,
  count: FrameCount,
  seed: u32,
) {
  var rng = random.new(seed)
  height = between(edit rng, 0.5, 1.3)
  var real = served(edit rng, 5.0, 8.5, height, may_jump: true)
  seconds = between(edit rng, 1.3, 1.9)
  x = real.position_at(real.end()).x - between(edit rng, 2.0, 4.0) * seconds
  real.aim(point(x, between(edit rng, -3.0, 3.0), 2.3), seconds)
  expect split(film_glimpse(real, back * 1ms, count, edit rng)).floor_contacts.is_empty()
}

// After a longer gap, a bounce that's seen six times may pass for a flight, as README.md says.
test "a serve that lands keeps its landing, however little of its bounce is seen" (
  back: BackMs,
  count: FrameCount,
  seed: u32,
) {
  var rng = random.new(seed), real = served(edit rng, 5.0, 8.5, floor_height, may_jump: true)
  real.bounce()
  seen = if back <= 500 { count - 4 } else { 1 + count % 5 }
  report = split(film_glimpse(real, back * 1ms, seen, edit rng))
  expect report.floor_contacts.map(it => (it.time - real.contacts[1]).abs() <= 50ms) == [true]
}
