// Flights in full view that are too long for one arc to follow.

import math { tau }
import random
import /src/ledger { Report }
import ./feed { Frame, frames_of, split, touch_times }
import ./film { filmed }
import ./gym { Hit, Play, Rig, between, floor_height, point }
import ./noise { expect_despite_noise }
import ./sketch { empty_frames, is_seen_to_land }
import ./story { story }

// Flies a ball down to the floor, where it bounces twice and keeps 70% of its speed each time.
fn Play.land(edit self, hit: Hit) {
  var velocity = @fly(hit)
  for _ in 0..2 {
    velocity = @fly(Hit { ..hit, velocity: point(velocity.x, velocity.y, -velocity.z) * 0.7 })
  }
}

fn exact_frames(real: Play) -> List<Frame> {
  var frames = empty_frames(12s)
  for edit frame in frames {
    if frame.time <= real.end() { frame.positions.push(real.position_at(frame.time)) }
  }

  frames
}

fn sky_serve() -> Play {
  var play = Play(point(-9.6, 1.0, 1.2), [])
  play.land(Hit { velocity: point(9.0, 0.0, 25.0), drag: 0.042, until_height: floor_height })
  play
}

test "a serve that's 16 m high is one flight, with its own landing" {
  expect_despite_noise(exact_frames(sky_serve()), [], :in_98_of_100, report => {
    story(report, :ends) == "serve floor"
      and is_seen_to_land(report, (3.567, point(5.64, 1.0, floor_height)))
  })
}

test "a serve that's 16 m high is one flight with any cameras" {
  rig = each(Rig.all)
  report = split(frames_of(rig.camera(each(0..2)).film(sky_serve())), rig.settings())
  expect story(report, :ends) == "serve floor"
  expect (report.floor_contacts[0].position - point(5.64, 1.0, floor_height)).length() <= 0.15
}

// Swings the first flight from side to side by 4 cm. The period is in seconds.
fn Play.sway(edit self, period: F64, phase: F64 = 0.0) {
  end = @contacts[0].ms()
  for ms, edit position in @positions {
    position.y += 0.04 * (tau * F64(min(ms, end)) / 1000.0 / period + phase).sin()
  }
}

fn swaying_lob() -> Play {
  var play = Play(point(-6.0, 0.0, 1.0), [])
  velocity = point(12.0, 1.0, floor_height - 1.0) / 2.4 + point(0.0, 0.0, 4.905 * 2.4)
  play.land(Hit { velocity, drag: 0.0, until_height: floor_height })
  play.sway(period: 0.8)
  play
}

test "a lob that sways is one flight, with its own landing" {
  expect_despite_noise(exact_frames(swaying_lob()), [], :in_98_of_100, report => {
    story(report, :ends) == "floor"
      and is_seen_to_land(report, (2.4, point(6.0, 1.0, floor_height)))
  })
}

// The first `count` flights are the whole rally. Each ends where it really did, and the last on the
// floor.
fn expect_flights(report: Report, real: Play, count: Int) {
  expect report.flights.size == count and report.rallies.size == 1
  expect report.flights[count - 1].end.kind == :floor
  for i, flight in report.flights {
    expect flight.end.kind != :unseen and (flight.end.time - real.contacts[i]).abs() <= 20ms
    expect (flight.end.position - real.position_at(real.contacts[i])).length() <= 0.1
  }
}

// It goes from about 7 m to 20 m up.
fn sky_ball(edit rng: random.Rng) -> Hit {
  Hit {
    velocity: point(
      between(edit rng, 4.0, 10.0),
      rng.normal() * 0.3,
      between(edit rng, 13.0, 27.0),
    ),
    spin: point(rng.normal(), rng.normal(), rng.normal()) * 0.3,
    drag: between(edit rng, 0.03, 0.05),
    until_height: floor_height,
  }
}

test "however high a ball goes, it's one flight, until it lands or is passed" (
  is_passed: Bool,
  seed: u32,
) {
  var rng = random.new(seed), real = Play(point(-9.6, 0.0, 1.2), [])
  hit = sky_ball(edit rng)
  if is_passed {
    _ = real.fly(Hit { ..hit, until_height: between(edit rng, 0.4, 2.5) })
    real.aim(point(1.0, 2.0, floor_height), 1.2)
  } else {
    real.land(hit)
  }

  if rng.chance(0.5) { real = real.turned() }
  report = split(filmed(real, seed))
  expect_flights(report, real, count: 1 + Int(is_passed))

  flight = report.flights[0]
  expect (flight.start.position - real.position_at(flight.start.time)).length() <= 0.1
}

test "a light touch at the end of a sky-high flight is found" {
  var real = Play(point(-9.6, 1.0, 1.2), [])
  velocity = real.fly(Hit { velocity: point(9.0, 0.0, 25.0), drag: 0.042, until_height: 3.5 })
  kick = each(point(3.0, 0.0, 0.0), point(0.0, 3.0, 0.0), point(0.0, 0.0, 3.0))
  real.land(Hit { velocity: velocity + kick, until_height: floor_height })
  expect story(split(filmed(real, seed: each(0..10))), :ends) == "serve touch, floor"
}

// It's in the air for 1.5 to 3 s, and sways with a period of 0.6 to 1.2 s.
fn any_swaying_lob(edit rng: random.Rng, is_passed: Bool) -> Play {
  var play = Play(point(between(edit rng, -6.5, -3.0), between(edit rng, -3.0, 3.0), 2.0), [])
  height = if is_passed { between(edit rng, 0.4, 2.0) } else { floor_height }
  target = point(between(edit rng, -2.0, 7.0), between(edit rng, -3.0, 3.0), height)
  play.aim(target, between(edit rng, 1.5, 3.0))
  if is_passed { play.aim(point(1.0, 2.0, floor_height), 1.2) }
  play.bounce()
  play.sway(period: between(edit rng, 0.6, 1.2), phase: between(edit rng, 0.0, tau))
  play
}

test "however a lob sways, it's one flight, until it lands or is passed" (
  is_passed: Bool,
  seed: u32,
) {
  var rng = random.new(seed)
  real = any_swaying_lob(edit rng, is_passed)
  expect_flights(split(filmed(real, seed)), real, count: 1 + Int(is_passed))
}

fn split_lob(seed: Int) -> Report {
  var rng = random.new(seed)
  split(filmed(any_swaying_lob(edit rng, is_passed: false), seed))
}

test "a sway that makes two long arcs meet at an angle isn't a touch" {
  expect story(split_lob(each(58, 921, 966)), :ends) == "floor"
}

test "a landing in full view isn't an estimate, even if a sway took the ball off its arc" {
  expect split_lob(each(7, 110, 174)).floor_contacts.map(it => it.is_estimate) == [false]
}

test "a light touch on a swaying lob is found" {
  var real = Play(point(-6.0, 0.0, 1.0), [])
  velocity = real.fly(Hit { velocity: point(5.0, 0.0, 12.0), until_height: 5.0 })
  kick = each(point(3.0, 0.0, 0.0), point(0.0, 3.0, 0.0), point(0.0, 0.0, 3.0))
  real.land(Hit { velocity: velocity + kick, until_height: floor_height })
  real.sway(period: 0.8, phase: each(0.0, 1.5, 3.0, 4.5))
  expect story(split(filmed(real, seed: each(0..3))), :ends) == "touch, floor"
}

test "one stray gives a swaying lob no touch" (hides_ball: Bool, seed: u32) {
  var rng = random.new(seed)
  real = any_swaying_lob(edit rng, is_passed: false)
  var frames = filmed(real, seed)
  edit frame = frames[rng.below(frames.count(it => it.time < real.contacts[0] + 100ms))]
  if hides_ball { frame.positions.clear() }
  error = point(rng.normal(), rng.normal(), rng.normal()) * 0.09
  frame.positions.push(real.position_at(frame.time) + error)
  expect touch_times(split(frames)).is_empty()
}
