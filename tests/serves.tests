// What starts a rally, and what counts as a serve. Each limit in NOTES.md is tried from both sides,
// and at both ends of the court.

import random
import /src/court { Point }
import /src/ledger { Report }
import /src/settings { Settings }
import ./feed { Frame, frames_of, hide, split }
import ./film { delayed, filmed }
import ./gym {
  Hit, Play, Rig, at_ms, between, float_serve, floor_height, jump_serve, point, rally_of, toss,
}
import ./noise { expect_despite_noise, with_noise }
import ./sketch { sketch }
import ./story { story }

fn at_either_end(play: Play) -> Report {
  split(filmed(each(play, play.turned()), seed: each(0..2)))
}

// A ball that's tossed straight up, and hit as it comes down through 3 m.
fn tossed_and_hit(from_net: F64, velocity: Point) -> Play {
  Play(point(-from_net, 0.0, 1.5), [
    Hit { velocity: point(0.0, 0.0, 7.0), until_height: 3.0 },
    Hit { velocity, until_height: floor_height },
  ])
}

fn thrown(from: Point, velocity: Point) -> Play {
  Play(from, [Hit { velocity, until_height: floor_height }])
}

fn serves_in(report: Report) -> List<Bool> { report.flights.map(it => it.is_serve) }

test "a serve is hit 7 m or more from the net" {
  (from_net, is_serve) = each((12.0, true), (7.15, true), (6.85, false), (4.5, false))
  report = at_either_end(tossed_and_hit(from_net, point(18.0, 0.0, 2.0)))
  expect serves_in(report) == [false, is_serve]
}

test "a serve from beside the court, whose toss can't start the rally, is hit 7 m or more back" {
  (from_net, is_serve) = each((7.15, true), (6.85, false))
  var real = tossed_and_hit(from_net, point(18.0, -4.0, 2.0))
  for edit position in real.positions { position.y += 5.3 }
  expect serves_in(at_either_end(real)) == [false, is_serve]
}

test "a serve heads toward the net at 6 m/s or more" {
  (velocity, is_serve) =
    each((point(6.8, 0.0, 4.0), true), (point(5.7, 0.0, 4.0), false), (point(4.0, 7.0, 4.0), false))

  expect serves_in(at_either_end(tossed_and_hit(7.5, velocity))) == [false, is_serve]
}

test "the fastest serve on record is followed" {
  report = at_either_end(tossed_and_hit(9.0, point(38.5, 0.0, 0.0)))
  expect serves_in(report) == [false, true]
  expect report.flights[1].launch_speed?.meters_per_second.is_near(38.5, 1.0) == true
}

// It's hit 8.6 m from the net, at 117 km/h.
fn hard_serve() -> Play {
  Play(point(-8.6, 0.0, 3.3), [Hit { ..jump_serve, velocity: point(32.5, 0.0, 0.5) }])
}

test "a hard serve counts even if it's first seen inside the service line" {
  (rig, real) = (each(Rig.all), each(hard_serve(), hard_serve().turned()))
  var frames = frames_of(rig.camera(each(0..3)).film(real))
  hide(edit frames, at_ms(0), at_ms(each(0, 50, 100, 140)))
  expect serves_in(split(frames, rig.settings())) == [true]
}

test "a hard serve that's first seen late starts a rally while the last ball may be bouncing" {
  var frames = filmed(rally_of([toss, jump_serve]))
  frames.extend(delayed(filmed(hard_serve()).filter(it => it.time > at_ms(50)), 6s))

  expect serves_in(split(frames)) == [false, true, true]
}

test "a spike or a throw doesn't become a serve because its launch wasn't seen" {
  (from, velocity, is_serve) = each(
    (point(-3.7, 0.0, 3.1), point(22.0, 0.0, -1.0), true),
    (point(-2.9, 0.0, 3.1), point(22.0, 0.0, -1.0), false),
    (point(-6.0, 0.0, 3.0), point(14.0, 0.0, 2.0), true),
    (point(-6.0, 0.0, 3.0), point(12.0, 0.0, 2.0), false),
    // Followed back, the first of each of these pairs is 2 m up or more, and then 4.5 m or less.
    (point(-5.0, 0.0, 2.8), point(15.0, 0.0, 4.0), true),
    (point(-5.0, 0.0, 2.3), point(15.0, 0.0, 4.0), false),
    (point(-4.0, 0.0, 3.5), point(20.0, 0.0, -6.0), true),
    (point(-4.0, 0.0, 3.5), point(20.0, 0.0, -9.0), false),
  )

  expect serves_in(at_either_end(thrown(from, velocity))) == [is_serve]
}

test "a rally starts with a ball that's at least 2 m up" {
  // It rises by 45 cm.
  (height, rallies) = each((1.65, 1), (1.45, 0), (0.5, 0))
  expect at_either_end(thrown(point(-5.0, 0.0, height), point(4.0, 0.0, 3.0))).rallies.size
    == rallies
}

test "a ball that only gets that high by bouncing starts no rally" {
  var real = thrown(point(-3.0, 0.0, 1.8), point(3.0, 0.0, -11.0))
  real.bounce()
  expect real.positions.any(it => it.z > 2.5) and at_either_end(real).rallies.is_empty()
}

test "a rally starts with a ball that's within 7 m of the net" {
  (from_net, rallies) = each((6.85, 1), (7.15, 0))
  expect at_either_end(thrown(point(-from_net, 0.0, 1.5), point(0.0, 1.0, 6.0))).rallies.size
    == rallies
}

test "a rally starts with a ball that has drifted up to half a meter wide" {
  (y, rallies) = each((4.0, 1), (4.35, 0))

  // It leaves the court at the back, and is 80 cm farther out by the time it's 7 m from the net.
  expect at_either_end(thrown(point(-9.0, y, 3.0), point(15.0, 6.0, 2.0))).rallies.size == rallies
}

test "an ace that's hidden for as long as it's high over the court is still a serve" {
  real = rally_of([toss, jump_serve])
  var frames = filmed(real, seed: each(0..3))
  hide(edit frames, real.contacts[0] + 65ms, real.contacts[1] - 200ms)
  report = split(frames)
  expect serves_in(report) == [false, true] and report.floor_contacts.size == 1
}

// A toss from `from_net` meters back, and a serve that takes about `seconds` to land.
fn ace(edit rng: random.Rng, from_net: F64, seconds: F64) -> Play {
  var play = Play(point(-from_net, between(edit rng, -4.0, 4.0), 1.5), [toss])
  target = point(between(edit rng, 4.0, 8.5), between(edit rng, -4.0, 4.0), floor_height)
  play.aim(target, seconds, float_serve)
  play.bounce()
  if rng.chance(0.5) { play.turned() } else { play }
}

test "a serve that was seen over the end line is reported, whatever is hidden after that" (
  seed: u32,
) {
  var rng = random.new(seed)
  (from_net, seconds) = (between(edit rng, 10.5, 12.0), between(edit rng, 1.1, 1.6))
  real = ace(edit rng, from_net, seconds)
  var frames = filmed(real, seed)

  // It takes six sightings to confirm the hit.
  inside = real.positions.find_where(it => it.x.abs() < 8.5) else panic("it crosses the court")
  from = max(at_ms(inside), real.contacts[0] + 135ms)
  hide(edit frames, from, from + rng.below(2000) * 1ms)
  expect serves_in(split(frames)).first_items(2) == [false, true]
}

test "a serve from far behind the court keeps its toss, with a short max_gap" {
  frames = filmed(tossed_and_hit(17.0, point(15.0, 0.0, 9.0)))
  report = split(frames, Settings { max_gap: 200ms })
  expect serves_in(report) == [false, true] and report.flights[1].launch_speed?.is_estimate == false
}

type GapMs = Int where 200 <= it <= 2000

test "a serve that's never hidden starts at its hit, whatever max_gap is" (
  max_gap: GapMs,
  seed: u32,
) {
  var rng = random.new(seed)
  (from_net, seconds) = (between(edit rng, 10.5, 17.0), between(edit rng, 1.2, 2.4))
  frames = filmed(ace(edit rng, from_net, seconds), seed)
  report = split(frames, Settings { max_gap: max_gap * 1ms })
  expect serves_in(report).first_items(2) == [false, true]
    and report.flights[1].start.kind == :touch
}

test "a deep pass isn't a serve, even if the real one wasn't seen" {
  var real = Play(point(8.5, 1.0, 0.8), [])
  real.aim(point(1.0, -1.0, 2.4), 1.1)
  real.aim(point(1.0, 3.0, floor_height), 1.5)
  expect serves_in(at_either_end(real)) == [false, false]
}

test "a ball from the back is a serve exactly when it gets to the net" (
  gets_there: Bool,
  seed: u32,
) {
  var rng = random.new(seed)
  var real = Play(point(between(edit rng, -10.0, -7.5), between(edit rng, -3.0, 3.0), 2.2), [])
  x = if gets_there { between(edit rng, 1.0, 6.0) } else { between(edit rng, -3.0, -0.8) }
  real.aim(point(x, between(edit rng, -3.0, 3.0), 2.0), between(edit rng, 0.7, 1.0))
  real.aim(point(x, 0.0, floor_height), 1.5)

  report = split(filmed(if rng.chance(0.5) { real.turned() } else { real }, seed))
  expect serves_in(report) == [gets_there, false]
}

// A pass from the back that's set `from_net` meters short of the net, and spiked.
fn passed_to(from_net: F64) -> List<Frame> {
  sketch([
    [
      (0.0, point(-8.0, 1.0, 0.9)),
      (1.2, point(-from_net, 0.5, 2.6)),
      (2.3, point(-0.9, 3.5, 3.25)),
      (2.75, point(6.0, -2.0, floor_height)),
    ],
  ])
}

test "a tight pass isn't a serve" {
  expect_despite_noise(passed_to(0.6), [], :in_98_of_100, report => {
    story(report, :ends) == "touch, touch, floor"
  })
}

test "a ball that's touched within 30 cm of the net may have been served into it" {
  (from_net, is_serve) = each((0.27, true), (0.4, false))
  expect serves_in(split(with_noise(passed_to(from_net), each(0..3)))) == [is_serve, false, false]
}
