// Digs that are hard to tell from landings, because they're low or hidden, or fly out of the court.

import math { tau }
import random
import /src/court { Point }
import /src/ledger { Report }
import ./feed { Frame, frames_of, hide, split, touch_times }
import ./film { filmed }
import ./gym {
  Play, Rig, at_ms, between, floor_height, inside_lines, point, rally_of, side_out, spike_near_line,
}
import ./noise { expect_despite_noise }
import ./plays { lone_set }
import ./sketch { add_path, sketch, turned }
import ./story { story }

const dig_spot = point(-8.3, -2.8, 0.8)
const landing_spot = point(-13.9, -3.8, floor_height)

// A set, a spike and a dig at 1.55 s. The ball is hidden from `hidden_ms` until 1.74 s.
fn dug_spike(hidden_ms: Int, dig: Point = dig_spot, landing: Point = landing_spot) -> List<Frame> {
  var frames = sketch([lone_set + [(1.55, dig), (2.7, landing)]], 8s)
  hide(edit frames, at_ms(hidden_ms), at_ms(1740))
  frames
}

fn lost_spike(hidden_ms: Int) -> List<Frame> {
  var frames = dug_spike(hidden_ms)
  hide(edit frames, at_ms(hidden_ms), at_ms(8000))
  frames
}

// Drops a spare behind the end line at 1.6 s, and returns how often it's seen.
fn drop_spare(edit frames: List<Frame>) -> Int {
  before = frames.sum(it => it.positions.size)
  fall = ((1.2 - floor_height) / 4.905).sqrt()
  add_path(edit frames, [
    (1.6, point(-9.4, -2.8, 1.2)),
    (1.6 + fall, point(-9.4, -2.8, floor_height)),
  ])

  frames.sum(it => it.positions.size) - before
}

// Splits exact frames, and checks that 2 cm of noise gives the same flights and kinds of contact.
fn split_steadily(frames: [Frame]) -> Report {
  exact = split(frames)
  expect_despite_noise(frames, [], :in_5_of_5, report => {
    story(report, :ends) == story(exact, :ends)
      and report.floor_contacts.size == exact.floor_contacts.size
  })

  exact
}

fn expect_dig(report: Report, dig: Point, landing: Point) {
  expect story(report, :ends) == "touch, touch, floor"
  expect report.rallies.map(it => (it.flight_count, it.touch_count)) == [(3, 2)]
  touch = report.flights[1].end
  expect touch.is_estimate and (touch.time - at_ms(1550)).abs() <= 10ms
  expect (touch.position - dig).length() <= 0.05
  expect_landing(report, landing, at_ms(2700), is_estimate: false)
}

fn expect_landing(report: Report, position: Point, time: Moment, is_estimate: Bool) {
  [landing] = report.floor_contacts[..] else panic("there's one floor contact")
  expect (landing.position - position).length() <= 0.05 and (landing.time - time).abs() <= 10ms
  expect landing.is_estimate == is_estimate
}

test "a hidden dig that lands behind the court is a touch" {
  report = split_steadily(dug_spike(hidden_ms: each(1510, 1460)))
  expect_dig(report, dig_spot, landing_spot)
  expect report.rejected.is_empty()
}

test "a hidden dig that lands behind the other end of the court is a touch" {
  report = split_steadily(turned(dug_spike(hidden_ms: 1510)))
  expect_dig(report, point(8.3, 2.8, 0.8), point(13.9, 3.8, floor_height))
  expect report.rejected.is_empty()
}

test "a hidden dig that lands past the sideline is a touch" {
  (dig, landing) = (point(-5.3, -4.1, 0.8), point(-9.5, -7.8, floor_height))
  report = split_steadily(dug_spike(1510, dig, landing))
  expect_dig(report, dig, landing)
  expect report.rejected.is_empty()
}

test "a spare that's dropped behind the dig changes nothing" {
  var frames = dug_spike(hidden_ms: 1510)
  sightings = drop_spare(edit frames)
  report = split_steadily(frames)
  expect_dig(report, dig_spot, landing_spot)
  expect report.rejected.map(it => it.position.x) == List.filled(sightings, -9.4)
}

test "a spare that's dropped behind a lost spike isn't its dig" {
  var frames = lost_spike(hidden_ms: 1460)
  sightings = drop_spare(edit frames)
  report = split_steadily(frames)
  expect story(report, :ends) == "touch, unseen" and report.floor_contacts.is_empty()
  expect report.rejected.map(it => it.position.x) == List.filled(sightings, -9.4)
}

test "a spike that's lost just above the floor has an estimated landing" {
  report = split(lost_spike(hidden_ms: 1510))
  expect story(report, :ends) == "touch, floor"
  expect_landing(report, point(-10.14, -4.06, floor_height), at_ms(1637), is_estimate: true)
}

test "a hidden dig behind the end line isn't found if the ball stays out" {
  report = split_steadily(dug_spike(1460, dig: point(-9.8, -2.8, 0.8)))
  expect story(report, :ends) == "touch, unseen" and report.floor_contacts.is_empty()
}

// Sends the ball off in any direction, and lets it land and bounce. Half of the time it carries on
// much as it came, as a bounce would.
fn dig_anywhere(edit real: Play, edit rng: random.Rng) {
  from = real.position_at(real.end())
  (angle, distance) = (between(edit rng, 0.0, tau), between(edit rng, 1.0, 7.0))
  var way = point(angle.cos(), angle.sin(), 0.0) * distance
  if rng.chance(0.5) {
    way = way * 0.3 + (from - real.position_at(real.contacts[0])) * 0.9
  }

  real.aim(Point { ..from + way, z: floor_height }, between(edit rng, 1.0, 1.8))
  real.bounce()
}

// The end of the spike is hidden for 0.14 to 0.3 s.
fn film_with_hidden_dig(real: Play, edit rng: random.Rng, seed: Int) -> List<Frame> {
  var frames = filmed(real, seed)
  from = real.contacts[1] - rng.between(10, 130) * 1ms
  hide(edit frames, from, from + rng.between(140, 300) * 1ms)
  frames
}

test "a hidden dig over the court is a touch, wherever the ball goes next" (seed: u32) {
  try_hidden_dig(seed)
}

test "a low hidden dig that carries on may pass for the bounce, and a dig may be 26 ms out" {
  try_hidden_dig(each(1_105_539_378, 1_386_295_388))
}

fn try_hidden_dig(seed: Int) {
  var rng = random.new(seed)
  (inside, height) = (between(edit rng, 0.4, 1.2), between(edit rng, 0.45, 1.5))
  var real = spike_near_line(edit rng, inside, height)
  dig_anywhere(edit real, edit rng)
  report = split(film_with_hidden_dig(real, edit rng, seed))

  is_bounce = height < 0.5 and carries_on(real, real.contacts[1]) and report.flights.size == 2
  expect story(report, :ends) == if is_bounce { "touch, floor" } else { "touch, touch, floor" }
  expect report.rallies.size == 1 and report.flights[1].end.is_estimate
  for i, flight in report.flights {
    error = (flight.end.time - real.contacts[i]).abs()
    expect error <= if i == 1 { 26ms } else { 25ms }

    // A dig that's so far out in time is where the ball was then, and a bounce is under the dig.
    var place = real.position_at(if error > 25ms { flight.end.time } else { real.contacts[i] })
    if is_bounce and i == 1 { place.z = floor_height }
    expect (flight.end.position - place).length() <= 0.25
  }
}

// Whether the ball leaves a contact as it would a bounce: much the same way, and no faster.
fn carries_on(real: Play, contact: Moment) -> Bool {
  incoming = real.position_at(contact) - real.position_at(contact - 1ms)
  outgoing = real.position_at(contact + 1ms) - real.position_at(contact)
  outgoing.xy().normalize_or_zero().dot(incoming.xy().normalize_or_zero()) > 0.9
    and outgoing.length() <= incoming.length()
}

test "a hidden dig beside the court is none, if the ball stays out" (seed: u32) {
  var rng = random.new(seed)
  (outside, height) = (between(edit rng, 0.12, 1.0), between(edit rng, 0.5, 1.5))
  var real = spike_near_line(edit rng, -outside, height)
  dug_at = real.positions.size - 1
  dig_anywhere(edit real, edit rng)

  stays_out = real.positions[dug_at..].all(it => inside_lines(it) < -floor_height)
  report = split(film_with_hidden_dig(real, edit rng, seed))

  // The arcs of a dig that's this close to the line may meet over the court.
  is_close = inside_lines(real.positions[dug_at]) > -0.25
  expect not stays_out or report.flights[1..].all(it => {
    it.end.kind != :touch or (is_close and inside_lines(it.end.position) > -floor_height)
  })

  expect report.rallies.size == 1 and report.flights[0].end.kind == :touch
}

test "a low hidden dig that carries on out of the court isn't the spike's bounce" {
  (dig, landing) = (point(-8.3, -2.8, 0.45), point(-17.0, -7.5, floor_height))
  expect_dig(split_steadily(dug_spike(1460, dig, landing)), dig, landing)
}

// The stray is near the ball, just inside either end of the gap.
test "a hidden bounce is never a dig, even with a stray" (rig: Rig, is_early: Bool, seed: u32) {
  var rng = random.new(seed)
  inside = between(edit rng, -0.5, 2.0)
  var real = spike_near_line(edit rng, inside, floor_height)
  real.bounce()

  var frames = frames_of(rig.camera(seed).film(real))
  from = real.contacts[1] - rng.between(10, 200) * 1ms
  to = real.contacts[1] + rng.between(50, 500) * 1ms
  hide(edit frames, from, to)
  expect touch_times(split(frames, rig.settings())).all(it => it < from)

  at = if is_early {
    frames.count(it => it.time < from) + rng.between(0, 3)
  } else {
    frames.count(it => it.time < to) - rng.between(1, 4)
  }

  error = point(rng.normal(), rng.normal(), rng.normal()) * (3.0 * (rig.noise + 0.01))
  frames[at].positions.push(real.position_at(frames[at].time) + error)
  expect touch_times(split(frames, rig.settings())).all(it => it < from)
}

test "a tip that's dug 20 cm above the floor hasn't landed" {
  var real = Play(point(1.0, 1.0, 3.1), [])
  real.aim(point(-3.0, 0.0, floor_height + 0.2), 1.0)
  real.aim(point(-4.5, 0.0, 2.3), 1.2)
  real.aim(point(5.0, 0.0, floor_height), 1.5)
  real.bounce()

  var frames = filmed(real, seed: each(0..3))
  hide(edit frames, real.contacts[0], real.contacts[0] + each(0ms, 40ms))
  expect story(split(frames), :ends) == "touch, touch, floor"
}

test "a contact in view ends the rally exactly when it's the floor" (is_dug: Bool, seed: u32) {
  var rng = random.new(seed)
  height = floor_height + if is_dug { between(edit rng, 0.2, 0.4) } else { 0.0 }
  inside = between(edit rng, -1.0, 3.0)
  var real = spike_near_line(edit rng, inside, height)
  if is_dug { dig_anywhere(edit real, edit rng) } else { real.bounce() }

  report = split(filmed(real, seed))
  expect story(report, :ends) == if is_dug { "touch, touch, floor" } else { "touch, floor" }
}

test "a serve that's passed back toward the net while it's hidden isn't an ace" {
  real = rally_of(side_out)
  var frames = filmed(real, seed: each(0..3))
  hide(edit frames, real.contacts[1] - 500ms, real.contacts[1] + 60ms)
  expect split(frames).floor_contacts.map(it => (it.time - real.contacts[4]).abs() < 10ms) == [true]
}

// The ball is hidden for long enough to make one arc or the other vague.
test "a fast ball that's sent back the way it came hasn't landed" (seed: u32) {
  var rng = random.new(seed)
  (inside, height) = (between(edit rng, -1.0, 3.0), between(edit rng, 0.5, 1.2))
  var real = spike_near_line(edit rng, inside, height)
  back = real.position_at(real.end())
    .mix(real.position_at(real.contacts[0]), between(edit rng, 0.3, 0.9))
  real.aim(Point { ..back, z: floor_height }, between(edit rng, 1.4, 2.0))
  real.bounce()

  var frames = filmed(real, seed)
  from = real.contacts[1] - rng.between(150, 450) * 1ms
  hide(edit frames, from, real.contacts[1] + rng.between(0, 400) * 1ms)
  expect split(frames).floor_contacts.all(it => (it.time - real.contacts[2]).abs() <= 25ms)
}
