// Rallies in which the cameras lose the ball.

import random
import /src/court { Point }
import ./feed { Frame, hide, split, touch_times }
import ./film { delayed, filmed }
import ./gym {
  Hit, Play, at_ms, between, float_serve, floor_height, high_ball, inside_lines, jump_serve, point,
  rally_of, side_out, toss,
}
import ./noise { expect_despite_noise, with_noise }
import ./plays { lone_set }
import ./sketch { hidden, is_seen_to_land, sketch }
import ./story { story }

test "a hidden contact is found, and marked as an estimate on both sides" {
  real = rally_of(side_out)
  which = each(0..5)
  var frames = filmed(real, each(0..2))
  hide(edit frames, real.contacts[which] - 100ms, real.contacts[which] + 100ms)
  report = split(frames)

  expect report.flights.map(it => it.end.is_estimate) == List.filled_by(5, i => i == which)
  flight = report.flights[which]
  expect (flight.end.time - real.contacts[which]).abs() <= 20ms
  expect flight.point_at(flight.end.time - 50ms)?.is_estimate == true
  if report.flights.get(which + 1) is some(next) {
    expect next.launch_speed?.is_estimate == true
    expect next.point_at(next.start.time + 50ms)?.is_estimate == true
    expect (
      next.arc.position_at(next.start.time) - flight.arc.position_at(flight.end.time)
    ).length() < 0.05
  } else {
    expect report.floor_contacts.map(it => it.is_estimate) == [true]
  }
}

test "a ball that flies out of the picture and back is one flight, drawn where it really was" {
  real = rally_of(side_out)
  var frames = filmed(real, each(0..3))
  hide(edit frames, real.contacts[1] + 300ms, real.contacts[1] + 1100ms)
  report = split(frames)

  expect touch_times(report).size == 4 and report.flights[2].bridged.size == 1
  apex = real.contacts[1] + 750ms
  drawn = report.flights[2].point_at(apex) else panic("that's in the flight")
  expect drawn.is_estimate and (drawn.position - real.position_at(apex)).length() < 0.1
}

test "a ball that's gone for too long is lost, and the rally goes on when it's back" {
  real = rally_of(side_out[..2] + [Hit { ..high_ball, velocity: point(-2.0, 0.0, 14.0) }])
  var frames = filmed(real)
  hide(edit frames, real.contacts[1] + 400ms, real.contacts[1] + 2000ms)
  report = split(frames)

  expect report.flights.map(it => it.end.kind) == [:touch, :touch, :unseen, :floor]
  expect report.rallies.size == 1
}

test "a lost ball is picked up again only inside the end line" {
  (x, flights) = each((8.85, 3), (9.25, 2))
  end = each(-1.0, 1.0)
  real = rally_of([toss, jump_serve])
  lost = filmed(real).filter(it => it.time < real.contacts[1] - 300ms)
  ball = Play(point(end * x, 0.0, 1.0), [Hit { ..high_ball, velocity: point(0.0, 1.0, 5.0) }])
  found = delayed(filmed(ball), 3.5s)
  expect split(lost + found).rallies.map(it => it.flight_count) == [flights]
}

test "a spike and a block that are hidden together make no touch" {
  spike = Hit { ..side_out[4], until_height: 2.8 }
  rebound = Hit { velocity: point(7.0, 2.0, -1.0), until_height: floor_height }
  real = rally_of(side_out[..4] + [spike, rebound])
  var frames = filmed(real, each(0..3))
  hide(edit frames, real.contacts[3], real.contacts[4])
  report = split(frames)

  expect report.flights.map(it => it.end.kind) == [:touch, :touch, :touch, :unseen, :floor]
  expect report.rallies.map(it => it.touch_count) == [3]
}

test "a flight that's seen for only six frames is kept, and gets no speed" {
  spike = Hit { ..side_out[4], until_height: 2.45 }
  rebound = Hit { velocity: point(7.0, 2.0, 3.0), until_height: floor_height }
  report = split(filmed(rally_of(side_out[..4] + [spike, rebound]), each(0..3)))

  expect touch_times(report).size == 5
  expect report.flights.map(it => it.launch_speed is none)
    == [false, false, false, false, true, false]
}

test "a hidden spike's bounce ends the rally, and isn't a flight" {
  real = rally_of(side_out)
  var frames = filmed(real, each(0..3))
  hide(edit frames, real.contacts[3], real.contacts[4])
  report = split(frames)

  expect report.flights.map(it => it.end.kind) == [:touch, :touch, :touch, :unseen]
  expect report.floor_contacts.map(it => it.is_estimate) == [true]
  expect (report.floor_contacts[0].position - real.position_at(real.contacts[4])).length() < 0.15
}

test "a ball that's never seen again has landed only if it was about to" {
  (early, has_landed) = each((0ms, true), (100ms, true), (400ms, false))
  real = rally_of([toss, jump_serve])
  var frames = filmed(real)
  hide(edit frames, real.contacts[1] - early, real.end())
  report = split(frames)

  expect report.rallies.map(it => it.ends_on_floor) == [has_landed]
  for landing in report.floor_contacts {
    expect landing.is_estimate == (early > 0ms)
    expect (landing.position - real.position_at(real.contacts[1])).length() < 0.15
  }
}

test "a serve is still a serve if it's hidden on the way, or lost" {
  real = rally_of([toss, float_serve])
  var frames = filmed(real)
  hide(edit frames, real.contacts[0] + 400ms, each(real.contacts[0] + 850ms, real.end()))
  expect split(frames).flights.map(it => it.is_serve) == [false, true]
}

test "a flight starts and ends unseen just where the ball was" {
  real = rally_of([toss, jump_serve])
  seen = filmed(real).filter(it => at_ms(1300) < it.time < at_ms(1750))
  [flight] = split(seen).flights[..] else panic("it's one flight")

  expect (flight.start.time, flight.end.time) == (seen[0].time, seen[seen.size - 1].time)
  for contact in [flight.start, flight.end] {
    expect contact.kind == :unseen
    expect (contact.position - real.position_at(contact.time)).length() < 0.05
  }
}

test "a ball that was about to land hasn't, if it's next seen in play" {
  dig = Hit { ..high_ball, velocity: point(-6.0, 0.0, 9.0) }
  real = rally_of([toss, Hit { ..jump_serve, until_height: 0.3 }, dig])
  var frames = filmed(real)
  hide(edit frames, real.contacts[1] - 50ms, real.contacts[1] + 1050ms)
  expect split(frames).flights.map(it => it.end.kind) == [:touch, :unseen, :floor]
}

test "two arcs that happen to cross make no touch, if the ball was seen elsewhere between them" {
  // The first and last arcs cross at about 750 ms, while the ball is on the second.
  frames = [
    (0ms, point(-3.0, 0.0, 2.5), point(3.0, 0.0, 4.0), 500ms),
    (650ms, point(4.0, 3.0, 3.0), point(-6.0, 0.0, 1.0), 250ms),
    (1000ms, point(-0.8, 1.0, 3.4), point(0.0, 4.0, 1.0), 500ms),
  ].flat_map(((start, from, velocity, length)) => {
    filmed(Play(from, [Hit { velocity, until_height: floor_height }]))
      .filter(it => it.time < at_ms(0) + length)
      .map(it => Frame { ..it, time: it.time + start })
  })

  expect touch_times(split(frames.filter(it => not at_ms(600) < it.time < at_ms(950)))).size == 1
  expect touch_times(split(frames)).is_empty()
}

test "a rally ends when its ball stays lost" {
  real = rally_of([toss, jump_serve])
  frames = filmed(real).filter(it => it.time < real.contacts[1] - 300ms)
  expect split(frames + delayed(frames, 10s)).rallies.map(it => (it.flight_count, it.ends_on_floor))
    == [(2, false), (2, false)]
}

test "a hard spike that's only seen at first isn't drawn through its bounce" {
  var real = Play(point(1.8, 0.0, 2.4), [])
  real.aim(point(1.1, -3.2, 3.1), 1.2)
  real.aim(point(-7.3, 2.1, floor_height), 0.37)
  real.bounce()

  var frames = filmed(real, each(0..5))
  hide(edit frames, real.contacts[0] + 70ms, real.contacts[1] + 200ms)
  expect split(frames).flights.all(flight => {
    flight.end.time < real.contacts[1] + 100ms or flight.start.time > real.contacts[1]
  })
}

// A set, and an attack that lands in the court after about `seconds`, from either end.
fn attack(edit rng: random.Rng, seconds: F64) -> Play {
  var play = Play(point(2.0, 0.0, 2.4), [])
  play.aim(point(between(edit rng, 0.8, 2.0), between(edit rng, -4.0, 4.0), 3.1), 1.2)
  play.aim(
    point(between(edit rng, -8.5, -2.0), between(edit rng, -4.0, 4.0), floor_height),
    seconds,
  )
  play.bounce()
  if rng.chance(0.5) { play.turned() } else { play }
}

test "no flight has sightings from both sides of a hidden landing" (seed: u32) {
  var rng = random.new(seed)
  seconds = between(edit rng, 0.3, 0.55)
  real = attack(edit rng, seconds)
  var frames = filmed(real, seed)
  from = real.contacts[0] + rng.between(60, 130) * 1ms
  hide(edit frames, from, real.contacts[1] + rng.between(30, 300) * 1ms)

  for flight in split(frames).flights {
    expect flight.observations.all(it => it.time < from)
      or flight.observations.all(it => it.time > from)
  }
}

test "a hidden spike has landed even if the start of its bounce is hidden too" {
  real = rally_of(side_out)
  var frames = filmed(real, each(0..3))
  hide(edit frames, real.contacts[3], real.contacts[4] + 50ms)
  report = split(frames)

  expect report.flights.map(it => it.end.kind) == [:touch, :touch, :touch, :unseen]
  expect report.floor_contacts.map(it => it.is_estimate) == [true]
  expect (report.floor_contacts[0].position - real.position_at(real.contacts[4])).length() < 0.15
}

// A spike is hidden until after it has bounced. A tip comes back into sight before it lands, and
// its arc leads back to the floor as a bounce's does.
test "a rally whose attack was hidden ends where the ball first came down" (
  is_spike: Bool,
  seed: u32,
) {
  var rng = random.new(seed)
  seconds = if is_spike { between(edit rng, 0.4, 0.7) } else { between(edit rng, 1.1, 1.8) }
  real = attack(edit rng, seconds)
  var frames = filmed(real, seed)
  from = real.contacts[0] - rng.below(if is_spike { 200 } else { 900 }) * 1ms
  hide(edit frames, from, real.contacts[Int(is_spike)] + rng.below(400) * 1ms)

  // A bounce that's only seen beside the court may be a spare's, so it gives no landing.
  is_seen_inside = frames.any(frame => {
    frame.time > real.contacts[0] and frame.positions.any(it => inside_lines(it) > 0.1)
  })

  landings = split(frames).floor_contacts
  expect landings.size == 1 or not is_seen_inside
  expect landings.all(it => (it.position - real.position_at(real.contacts[1])).length() < 1.0)
}

// The set is lost at 1.05 s, and the spike is hidden. The ball is next seen after its dig.
fn dug_unseen(dig: Point, seconds: F64, landing: Point) -> List<Frame> {
  hidden(sketch([lone_set + [(1.55, dig), (1.55 + seconds, landing)]]), 1.05, 1.75)
}

test "a dig of a hidden spike that goes across the court isn't the spike's bounce" {
  landing = point(-6.0, 4.0, floor_height)
  frames = dug_unseen(point(-5.0, -3.0, 0.8), 1.8, landing)
  expect_despite_noise(frames, [], :in_98_of_100, report => {
    story(report, :ends) == "unseen, floor" and is_seen_to_land(report, (3.35, landing))
  })
}

// Each heads away from the net, and its arc leads back to the floor, as a bounce's does.
test "no dig that turns a hidden spike back across the court is taken for its bounce" (seed: u32) {
  var rng = random.new(seed)
  dig = point(between(edit rng, -6.0, -4.0), between(edit rng, -4.0, -1.0), 0.8)
  way = point(between(edit rng, -2.0, -0.5), between(edit rng, 3.0, 5.5), floor_height - dig.z)
  seconds = between(edit rng, 1.2, 2.0)
  report = split(with_noise(dug_unseen(dig, seconds, dig + way), seed))
  expect report.floor_contacts.map(it => (it.position - (dig + way)).length() <= 0.1) == [true]
}
