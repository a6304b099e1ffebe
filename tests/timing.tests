// How long the splitter waits: for a hidden ball, for a lost one, between rallies, and to report.

import random
import /src/settings { Settings }
import /volley { Splitter }
import ./feed { Frame, frames_of, hide, split }
import ./film { delayed, filmed }
import ./gym {
  Hit, Play, Rig, any_rally, at_ms, floor_height, high_ball, jump_serve, point, rally_of, side_out,
  toss,
}

// Returns settings, a hidden stretch that's just within their `max_gap` or just over, and which.
fn around_max_gap() -> (Settings, Duration, Bool) {
  (settings, limit) = each(
    (Settings { max_gap: 400ms }, 400ms),
    (Settings {}, 1s),
    (Settings { max_gap: 1600ms }, 1600ms),
  )

  is_within = each(true, false)
  (settings, limit + if is_within { -50ms } else { 50ms }, is_within)
}

test "a flight is bridged over a gap of up to max_gap" {
  (settings, hidden, is_bridged) = around_max_gap()
  real = rally_of(side_out[..2] + [Hit { ..high_ball, velocity: point(-2.0, 0.0, 15.0) }])
  var frames = filmed(real)
  hide(edit frames, real.contacts[1] + 400ms, real.contacts[1] + 400ms + hidden)
  expect split(frames, settings).flights.size == if is_bridged { 3 } else { 4 }
}

const high_toss = Hit { ..toss, velocity: point(0.6, 0.0, 15.0) }

test "a toss is bridged over a gap of up to max_gap, before its rally has started" {
  (settings, hidden, is_bridged) = around_max_gap()
  var frames = filmed(rally_of([high_toss, jump_serve]))
  hide(edit frames, at_ms(300), at_ms(300) + hidden)
  expect (split(frames, settings).flights[0].start.time < at_ms(300)) == is_bridged
}

test "the server's hit is bridged over a gap of up to max_gap" {
  (hidden, is_bridged) = each((350ms, true), (450ms, false))
  real = rally_of([high_toss, jump_serve])
  var frames = filmed(real)
  hide(edit frames, real.contacts[0] - hidden, real.contacts[0])
  expect split(frames, Settings { max_gap: 400ms }).flights.map(it => it.is_serve)
    == if is_bridged { [false, true] } else { [true] }
}

test "a long max_gap doesn't make one flight of a toss and its serve" {
  real = rally_of([high_toss, jump_serve])
  var frames = filmed(real)
  hide(edit frames, real.contacts[0] - each(900ms, 1250ms), real.contacts[0] + 300ms)
  for flight in split(frames, Settings { max_gap: 2s }).flights {
    expect flight.observations.all(it => it.time < real.contacts[0])
      or flight.observations.all(it => it.time > real.contacts[0])
  }
}

test "a lost ball is picked up again for 3 s" {
  (lost_for, flight_count) = each((2900ms, 3), (3100ms, 2))
  real = rally_of([toss, jump_serve])
  lost_at = real.contacts[1] - 300ms
  low_ball = Play(point(3.0, 0.0, 1.0), [Hit { ..high_ball, velocity: point(2.0, 0.0, 3.0) }])
  frames = filmed(real).filter(it => it.time < lost_at)
    + delayed(filmed(low_ball), lost_at + lost_for - at_ms(0))
  expect split(frames).rallies.map(it => it.flight_count) == [flight_count]
}

test "for 5 s after a landing, a ball that's thrown across starts no rally" {
  (wait, rallies) = each((4900ms, 1), (5100ms, 2))
  real = rally_of([toss, jump_serve])
  throw = Hit { velocity: point(-6.0, 0.0, 6.0), until_height: floor_height }
  thrown = filmed(Play(point(4.0, 0.0, 2.0), [throw]))
  frames = filmed(real) + delayed(thrown, real.contacts[1] + wait - at_ms(0))
  expect split(frames).rallies.size == rallies
}

// Returns how long after its end each flight was reported. Empty frames go on for 4 s at the end.
fn delays(frames: [Frame], rig: Rig) -> List<Duration> {
  last = frames[frames.size - 1].time
  empty = List.filled_by(4s.micros() / rig.interval.micros(), i => {
    Frame { time: last + (i + 1) * rig.interval, positions: [] }
  })

  var splitter = Splitter(rig.settings()), found = List<Duration>()
  for frame in frames + empty {
    for flight in splitter.push(frame.time, frame.positions).flights {
      found.push(frame.time - flight.end.time)
    }
  }

  leftover = splitter.finish()
  expect leftover.flights.is_empty() and leftover.rallies.is_empty()
  found
}

test "a flight is reported within 0.2 s of a contact that's seen, and a toss within 0.35 s" {
  var rng = random.new(each(0..10))
  found = delays(filmed(any_rally(edit rng)), :usual)
  expect found.size == 5 and found[0] <= 350ms and found[1..].all(it => it <= 200ms)
}

type HiddenMs = Int where 0 <= it <= 3000

test "a flight is reported within 1.5 s, however the ball is hidden" (
  hidden: HiddenMs,
  rig: Rig,
  seed: u32,
) {
  var rng = random.new(seed)
  real = any_rally(edit rng)
  var frames = frames_of(rig.camera(seed).film(real))
  from = at_ms(rng.below(real.contacts[4].ms()))
  hide(edit frames, from, from + hidden * 1ms)
  expect delays(frames, rig).all(it => it <= 1500ms)
}
