// Rallies with positions that aren't the ball in play.

import random
import /src/court { Point }
import /src/ledger { Report }
import /src/settings { Settings }
import /volley { Splitter }
import ./feed { frames_of, hide, split, touch_times }
import ./film { filmed }
import ./gym {
  Camera, Hit, Play, Rig, any_rally, at_ms, float_serve, floor_height, jump_serve, point, rally_of,
  side_out, toss,
}

type Centimeters = Int where -40 <= it <= 40

data Stray {
  frame: u8,
  offset: [Centimeters; 3],
  is_far: Bool,
  // It's reported in place of the ball, and not beside it.
  hides_ball: Bool,
  // How many frames are missed just before it, and just after it.
  missed: [Missed; 2],
}

type Missed = Int where 0 <= it <= 6

test "one stray position never creates a touch" (stray: Stray, seed: u16) { try_stray(stray, seed) }

test "a stray that gets through the gate after a gap, and bends the arc, creates no touch" {
  try_stray(
    Stray { frame: 226, offset: [12, 19, 8], is_far: false, hides_ball: true, missed: [5, 0] },
    25_000,
  )
}

test "a stray that starts a short track with three true positions creates no touch" {
  real = rally_of(side_out[..1] + [Hit { ..float_serve, until_height: 0.8 }] + side_out[2..])
  var frames = frames_of(Camera { interval: 40ms, seed: 272_583 }.film(real))
  hide(edit frames, at_ms(2170), at_ms(2500))
  edit frame = frames.first_where(it => it.time > at_ms(2400)) else panic("it's in the rally")
  frame.positions.push(real.position_at(frame.time) + point(-0.199, -0.208, 0.122))
  expect touch_times(split(frames, Settings { frame_interval: 40ms })).size == 4
}

fn try_stray(stray: Stray, seed: Int) {
  real = rally_of([toss, jump_serve])
  var frames = filmed(real, seed).filter(it => it.time <= at_ms(2300))
  at = 7 + Int(stray.frame) % 122
  for i in at - stray.missed[0]..=at + stray.missed[1] {
    if i != at or stray.hides_ball { frames[i].positions.clear() }
  }

  clean = touch_times(split(frames))
  offset = point(F64(stray.offset[0]), F64(stray.offset[1]), F64(stray.offset[2]))
  frames[at].positions.push(
    real.position_at(frames[at].time) + offset * if stray.is_far { 0.1 } else { 0.01 }
  )

  // The server's hit is the only real touch.
  touches = touch_times(split(frames))
  expect touches.size <= 1 and touches.all(time => (time - real.contacts[0]).abs() <= 50ms)
  expect touches.size >= clean.size
}

// Which of a rally's five contacts a stray is near, and how many frames from it.
type ContactIndex = Int where 0 <= it < 5
type FramesAway = Int where -8 <= it <= 8

test "one stray creates no touch in any rally, with any cameras" (
  stray: Stray,
  near: (ContactIndex, FramesAway)?,
  rig: Rig,
  seed: u32,
) {
  var rng = random.new(seed)
  real = any_rally(edit rng)
  var frames = frames_of(rig.camera(seed).film(real))
  at = if near is some((contact, away)) {
    frames.count(it => it.time < real.contacts[contact]) + away
  } else {
    6 + (frames.size - 13) * Int(stray.frame) / 255
  }

  frames = frames.filter(it => it.time <= max(frames[at + 6].time, real.contacts[4] + 600ms))
  for i in at - stray.missed[0]..=at + stray.missed[1] {
    if i != at or stray.hides_ball { frames[i].positions.clear() }
  }

  // The missed frames alone can misplace a touch, which is no fault of the stray's.
  without_stray = made_up_touches(split(frames, rig.settings()), real, rig)

  // The strays that do harm are near the edge of the gate, which grows with the noise.
  scale = if stray.is_far { 0.1 } else { (rig.noise + 0.01) / 5.0 }
  offset = point(F64(stray.offset[0]), F64(stray.offset[1]), F64(stray.offset[2])) * scale
  frames[at].positions.push(real.position_at(frames[at].time) + offset)
  expect made_up_touches(split(frames, rig.settings()), real, rig) <= without_stray
}

test "a stray that keeps an arc from following the ball up to a real touch creates no other" {
  var rng = random.new(79_925)
  real = any_rally(edit rng)
  var frames = frames_of(Rig.poor.camera(79_925).film(real))
  hide(edit frames, at_ms(4000), at_ms(4150))
  edit frame = frames.first_where(it => it.time > at_ms(4100)) else panic("it's in the rally")
  frame.positions.push(real.position_at(frame.time) + point(-0.325, -0.263, 0.58))
  expect made_up_touches(split(frames, Rig.poor.settings()), real, :poor) == 0
}

test "a stray at the end of a gap that hides a spike's landing creates no touch" {
  var rng = random.new(56_488)
  real = any_rally(edit rng)
  var frames = frames_of(Rig.usual.camera(56_488).film(real))
  hide(edit frames, at_ms(4557), at_ms(5015))
  edit frame = frames.first_where(it => it.time > at_ms(5010)) else panic("it's in the rally")
  frame.positions.push(real.position_at(frame.time) + point(0.068, -0.088, 0.099))
  expect made_up_touches(split(frames), real, :usual) == 0
}

test "if a flight drops its first position, the way from its touch is bridged" {
  var rng = random.new(176_283)
  real = any_rally(edit rng)
  var frames = frames_of(Rig.poor.camera(176_283).film(real))
  hide(edit frames, at_ms(4550), at_ms(4850))
  edit frame = frames.first_where(it => it.time > at_ms(4800)) else panic("it's in the rally")
  frame.positions.push(real.position_at(frame.time) + point(0.0816, 0.2913, -0.7556))

  flight = split(frames, Rig.poor.settings()).flights[4]
  expect flight.bridged.map(it => (it.from.ms(), it.to.ms())) == [(4824, 4924)]
}

// Each of the four real touches excuses one that's reported near it. A stray and the frames that
// are missed around it may move a touch by a few frames.
fn made_up_touches(report: Report, real: Play, rig: Rig) -> Int {
  touches = touch_times(report)
  slack = 50ms + 3 * rig.interval
  touches.size
    - real.contacts[..4].count(contact => touches.any(it => (it - contact).abs() <= slack))
}

test "a touch takes six departures" {
  real = rally_of(side_out)
  seen = Camera {}.film(real)

  // For its first few milliseconds the ball is still on the old arc, so that's no departure.
  count = seen.count(it => it.time <= real.contacts[1] + 5ms)
  departures = each(0..=7)
  expect touch_times(split(frames_of(seen[..count + departures]))).size
    == if departures >= 6 { 2 } else { 1 }
}

test "a rally survives missed frames and strays in every frame" {
  seed = each(0..4)
  var rng = random.new(seed), frames = filmed(rally_of(side_out), seed)
  for edit frame in frames {
    if rng.chance(0.15) { frame.positions.clear() }
    for _ in 0..2 {
      frame.positions.push(
        point(20.0 * rng.float() - 10.0, 10.0 * rng.float() - 5.0, 5.0 * rng.float())
      )
    }
  }

  expect split(frames).rallies.map(it => (it.touch_count, it.ends_on_floor)) == [(4, true)]
}

type Spare = on_rack | carried | rolling | juggled | thrown_along | lying_on_court

// Where a spare ball is, at a number of seconds into the rally.
fn Spare.position(self, seconds: F64) -> Point {
  lap = seconds.floor_mod(1.2)
  hop = 1.0 + 4.905 * lap * (1.2 - lap)
  match self {
    :on_rack => point(0.5, -6.0, 1.0)
    :carried => point(-6.0 + 1.5 * seconds, 5.5, 1.1)
    :rolling => point(9.0 - 3.0 * seconds, 6.0, floor_height)
    :juggled => point(3.0, -6.5, hop)
    :thrown_along => point(-12.0 + 4.0 * seconds, 6.5, hop)
    :lying_on_court => point(4.0, 1.0, floor_height)
  }
}

test "a spare ball is never part of a rally, even while the ball in play is hidden" {
  real = rally_of(side_out)
  var frames = filmed(real)
  hide(edit frames, real.contacts[1] - 100ms, real.contacts[1] + 200ms)

  // The second is long enough for the ball to be lost.
  hide(edit frames, real.contacts[2] - 900ms, real.contacts[2] + each(-500ms, 600ms))
  alone = split(frames)

  spare = each(Spare.all)
  var rng = random.new(1)
  for edit frame in frames {
    error = point(rng.normal(), rng.normal(), rng.normal()) * 0.02
    frame.positions.insert(0, spare.position((frame.time - at_ms(0)).float_seconds()) + error)
  }

  together = split(frames)
  expect together.rallies == alone.rallies and alone.rallies.size == 1
  expect together.flights.map(it => it.arc) == alone.flights.map(it => it.arc)
}

test "a spare ball alone makes no rally, and is rejected as time goes by" {
  spare = each(Spare.all)
  var splitter = Splitter(Settings {}), rejected = 0
  for i in 0..300 {
    report = splitter.push(at_ms(0) + i * 16_667us, [spare.position(F64(i) / 60.0)])
    expect report.flights.is_empty()
    rejected += report.rejected.size
  }

  expect rejected >= 130
}

test "a ball that crosses the path of the one in play doesn't touch it" {
  real = rally_of(side_out)
  var frames = filmed(real)
  meeting = real.contacts[1] + 700ms
  hide(edit frames, meeting - 100ms, meeting + 200ms)
  for edit frame in frames {
    seconds = (frame.time - meeting).float_seconds()
    if seconds.abs() < 0.6 {
      frame.positions.push(
        real.position_at(meeting) + point(0.3, 5.0 * seconds, -4.905 * seconds * seconds)
      )
    }
  }

  expect split(frames).flights.map(it => it.end.kind) == [:touch, :touch, :touch, :touch, :floor]
}

test "a server who bounces the ball first starts no rally until the serve" {
  var real = Play(point(-10.5, 0.0, 1.2), [])
  for _ in 0..2 {
    _ = real.fly(Hit { velocity: point(0.0, 0.0, -5.0), until_height: floor_height })
    _ = real.fly(Hit { velocity: point(0.0, 0.0, 5.5), until_height: 1.5 })
  }

  for hit in [toss, jump_serve] { _ = real.fly(hit) }
  real.bounce()
  report = split(filmed(real, seed: each(0..3)))
  expect report.flights.map(it => (it.is_serve, it.end.kind)) == [(false, :touch), (true, :floor)]
}

test "a ball that's reported twice in each frame is still one ball" {
  real = rally_of(side_out)
  var frames = filmed(real)
  for edit frame in frames {
    frame.positions.push(frame.positions[0] + point(0.01, 0.0, 0.0))
  }

  expect split(frames).rallies.map(it => (it.touch_count, it.ends_on_floor)) == [(4, true)]
}

test "a ball is followed as far as the hall goes, and no farther" {
  velocity = each(point(45.0, 0.0, 30.0), point(0.0, 45.0, 30.0), point(0.0, 0.0, 50.0))
  start = point(0.0, 0.0, 2.0)
  real = Play(start, [Hit { velocity: velocity * 0.7, until_height: -3.0, drag: 0.03 }])
  seen = Camera { interval: 40ms }.film(real)
  followed = split(frames_of(seen), Settings { frame_interval: 40ms }).flights
    .flat_map(it => it.observations)

  expect followed.any(it => it.position.max_abs_component() > 20.0)
  expect followed.all(it => it.position.z >= -1.0)
}

test "a position that can't be a ball is rejected" {
  var frames = filmed(rally_of([toss, jump_serve]))
  bad = each(F64.nan(), F64.infinity(), F64.max_value(), -1000.0)
  for edit frame in frames { frame.positions.insert(0, point(0.0, 0.0, bad)) }
  expect split(frames).rallies.map(it => (it.touch_count, it.ends_on_floor)) == [(1, true)]
}
