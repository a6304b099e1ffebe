// Spare balls that are let go just outside the lines, while the ball in play is out of sight.

import random
import /src/court { Point }
import ./feed { Frame, frames_of, hide, split }
import ./film { add_ball, filmed }
import ./gym {
  Hit, Play, Rig, any_rally, at_ms, between, floor_height, jump_serve, point, rally_of, side_out,
  spike_near_line, toss,
}
import ./story { story }

// A ball that's let go, and bounces twice.
fn let_go(from: Point, velocity: Point = point(0.0, 0.0, 0.0)) -> Play {
  var play = Play(from, [Hit { velocity, until_height: floor_height }])
  play.bounce()
  play
}

fn expect_no_difference(frames: [Frame], spare: Play, start: Moment, rig: Rig, seed: Int) {
  var with_spare = copy frames
  _ = add_ball(edit with_spare, spare, start, rig.camera(seed))
  (alone, together) = (split(frames, rig.settings()), split(with_spare, rig.settings()))
  expect together.rallies == alone.rallies and together.floor_contacts == alone.floor_contacts
  expect together.flights.map(it => it.arc) == alone.flights.map(it => it.arc)
}

test "a spare just outside a line isn't taken for a ball that's lost" {
  (rig, seed) = (each(Rig.all), each(0..2))
  real = rally_of(side_out)
  lost_at = real.contacts[1] + 120ms
  var frames = frames_of(rig.camera(seed).film(real))
  hide(edit frames, lost_at, lost_at + 1.4s)
  expect split(frames, rig.settings()).rallies.map(it => it.ends_on_floor) == [true]

  // The second and third clear the line by 1.5 cm.
  from = each(point(8.0, 4.85, 1.2), point(-3.0, -4.62, 1.2), point(-9.12, 2.0, 1.2))
  expect_no_difference(frames, let_go(from), lost_at, rig, seed)
}

test "a ball that's tossed up just outside the sideline starts no rally, and one on it does" {
  (y, rallies) = each((4.85, 0), (4.62, 0), (-4.62, 0), (4.5, 1), (-4.5, 1))
  ball = let_go(point(2.0, y, 1.5), point(1.0, 0.0, 6.0))
  expect split(filmed(ball, seed: each(0..5))).rallies.size == rallies
}

// The pass goes to the sideline, and is set from there while it's hidden.
fn set_from_the_sideline(seed: Int) -> (Play, List<Frame>) {
  var real = Play(point(-10.5, 0.0, 1.5), side_out[..2])
  real.aim(point(3.0, 4.8, 2.3), 1.5)
  real.aim(point(1.0, -2.0, 3.1), 1.4)
  real.aim(point(-6.0, 0.0, floor_height), 0.5)
  real.bounce()

  var frames = filmed(real, seed)
  hide(edit frames, real.contacts[2] - 200ms, real.contacts[2] + 600ms)
  expect story(split(frames), :ends) == "touch, serve touch, touch, touch, floor"
  (real, frames)
}

test "a spare that's tossed up beside a hidden touch doesn't come out of it" {
  seed = each(0..5)
  (real, frames) = set_from_the_sideline(seed)
  from = Point { ..real.position_at(real.contacts[2]), y: 4.7 }
  spare = let_go(from, point(0.0, 0.0, 3.0))
  expect_no_difference(frames, spare, real.contacts[2] + 50ms, :usual, seed)
}

test "a spare that bounces where a hidden ball was heading doesn't end the rally" {
  seed = each(0..5)
  (real, frames) = set_from_the_sideline(seed)
  spare = let_go(point(2.9, 4.8, 2.0), point(-1.0, 0.0, 0.0))
  expect_no_difference(frames, spare, real.contacts[2] - 300ms, :usual, seed)
}

test "a hidden save from beside the court is still a touch" {
  var real = Play(point(-10.5, 0.0, 1.5), side_out[..2])
  real.aim(point(5.0, 7.0, 1.0), 1.6)
  real.aim(point(-4.0, 0.0, floor_height), 2.0)
  real.bounce()

  var frames = filmed(real, seed: each(0..5))
  hide(edit frames, real.contacts[2] - 150ms, real.contacts[2] + 150ms)
  expect story(split(frames), :ends) == "touch, serve touch, touch, floor"
}

test "a touch that's seen counts even if the ball never comes back over the court" {
  var real = Play(point(-10.5, 0.0, 1.5), side_out[..2])
  real.aim(point(5.0, 7.0, 1.0), 1.6)
  real.aim(point(4.0, 9.0, floor_height), 1.2)
  real.bounce()
  expect story(split(filmed(real)), :ends) == "touch, serve touch, touch, floor"
}

test "a serve that goes out has landed, even if that was hidden" {
  velocity = each(point(30.0, 0.0, 3.0), point(27.0, 11.0, 2.0))
  real = rally_of([toss, Hit { ..jump_serve, velocity }])
  landing = real.position_at(real.contacts[1])
  expect landing.x > 9.3 or landing.y > 4.8

  var frames = filmed(real, seed: each(0..5))
  hide(edit frames, real.contacts[1] - 250ms, real.contacts[1] + 150ms)
  report = split(frames)
  expect report.floor_contacts.map(it => (it.position - landing).length() < 0.5) == [true]
}

// The spike's arc passes over the court within reach of the spare's. A stray may come just before
// the spare does, where it bends that arc the most.
test "a spare that's dropped at the line isn't a lost spike's dig" (
  rig: Rig,
  has_stray: Bool,
  seed: u32,
) {
  drop_by_lost_spike(rig, has_stray, seed)
}

test "a spare whose arc a stray has bent over the line isn't a lost spike's dig" {
  drop_by_lost_spike(:slow, has_stray: true, seed: each(1_777_494_478, 3_013_054_264, 375_858_130))
}

fn drop_by_lost_spike(rig: Rig, has_stray: Bool, seed: Int) {
  var rng = random.new(seed)
  (inside, height) = (between(edit rng, 0.0, 0.6), between(edit rng, 0.6, 1.5))
  real = spike_near_line(edit rng, inside, height)
  lost_at = real.end() - rng.between(10, 100) * 1ms
  var frames = frames_of(rig.camera(seed).film(real))
  hide(edit frames, lost_at, real.end())
  while frames[frames.size - 1].time < lost_at + 2s {
    frames.push(Frame { time: frames[frames.size - 1].time + rig.interval, positions: [] })
  }

  // It clears the line by 1.5 cm.
  ball = real.position_at(real.end())
  from = if ball.x.abs() - 9.0 > ball.y.abs() - 4.5 {
    Point { ..ball, x: ball.x.sign() * 9.12 }
  } else {
    Point { ..ball, y: ball.y.sign() * 4.62 }
  }

  start = lost_at + rng.between(250, 600) * 1ms
  _ = add_ball(edit frames, let_go(from), start, rig.camera(seed))
  if has_stray {
    at = frames.count(it => it.time < start) - rng.between(1, 2)
    error = point(rng.normal(), rng.normal(), rng.normal()) * (3.0 * (rig.noise + 0.01))
    frames[at].positions.push(from + error)
  }

  expect split(frames, rig.settings()).flights.all(it => it.start.time < lost_at)
}

// Hides the ball for up to 2 s of a rally, and lets a spare go about then. That's outside the line
// that's nearest to the ball, or else outside the opposite one.
data Scene { real: Play, frames: List<Frame>, spare: Play, start: Moment }

fn Scene.new(rig: Rig, seed: Int, is_near: Bool) -> Scene {
  var rng = random.new(seed)
  real = any_rally(edit rng)
  var frames =
    frames_of(rig.camera(seed).film(real)).filter(it => it.time < real.contacts[4] + 900ms)

  hidden_at = at_ms(rng.below(real.contacts[4].ms()))
  hide(edit frames, hidden_at, hidden_at + rng.below(2000) * 1ms)
  start = hidden_at + rng.between(-900, 700) * 1ms

  ball = real.position_at(min(max(start, at_ms(0)), real.end())) * if is_near { 1.0 } else { -1.0 }
  (out, height) = (between(edit rng, 0.12, 1.0), between(edit rng, 0.8, 2.2))
  (along, up) = (between(edit rng, -3.0, 3.0), between(edit rng, -3.0, 6.0))
  spare = if ball.x.abs() - 9.0 > ball.y.abs() - 4.5 {
    let_go(point(ball.x.sign() * (9.0 + out), ball.y, height), point(0.0, along, up))
  } else {
    let_go(point(ball.x, ball.y.sign() * (4.5 + out), height), point(along, 0.0, up))
  }

  Scene { real, frames, spare, start }
}

// Returns how many of the spare's positions go into flights.
fn Scene.spare_in_flights(take self, rig: Rig, seed: Int) -> Int {
  seen = add_ball(edit @frames, @spare, @start, rig.camera(seed))
  split(@frames, rig.settings()).flights
    .sum(flight => flight.observations.count(it => seen.has(it.position)))
}

test "a spare across the court from the ball is in no flight" (rig: Rig, seed: u32) {
  expect Scene(rig, seed, is_near: false).spare_in_flights(rig, seed) == 0
}

// A position that's right on the hidden ball's arc can't be told from the ball's own.
test "a spare that appears on a hidden ball's arc gives it only the positions on that arc" {
  (rig, seed, count) = each((Rig.usual, 12_618, 1), (Rig.usual, 12_880, 2), (Rig.slow, 27_915, 0))
  expect Scene(rig, seed, is_near: true).spare_in_flights(rig, seed) == count
}

// Noisier cameras can't always tell these two balls apart, nor can any if they nearly collide.
// README.md has the rates.
test "a spare that stays a meter from the ball is never followed" (is_slow: Bool, seed: u32) {
  rig = if is_slow { Rig.slow } else { :usual }
  scene = Scene(rig, seed, is_near: true)
  comes_close = scene.frames.any(frame => {
    time = at_ms(0) + (frame.time - scene.start)
    at_ms(0) <= time <= scene.spare.end()
      and (scene.spare.position_at(time) - scene.real.position_at(frame.time)).length() < 1.0
  })

  // It takes four positions to make an arc of the spare's own.
  expect comes_close or scene.spare_in_flights(rig, seed) < 4
}
