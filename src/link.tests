import random
import ./court { Observation }
import ./play { is_on_floor }
import /tests/gym { Camera, Hit, Play, floor_height, jump_serve, point, spike_near_line }

const start = point(-9.0, 0.0, 3.2)
const pass = Hit { velocity: point(-3.0, 0.5, 8.0), until_height: 2.5 }

fn serve_and_pass() -> Play { Play(start, [Hit { ..jump_serve, until_height: 0.8 }, pass]) }

fn track_of(observations: [Observation]) -> Track {
  Track.of(observations, 0.02) else panic("these make a track")
}

// Returns the tracks on either side of a play's first contact, which is hidden for a while.
fn tracks_around(play: Play, hidden: Duration, seed: Int) -> (Track, Track) {
  seen = Camera { seed }.film(play)
  before = seen.filter(it => it.time <= play.contacts[0] - hidden / 2)
  after = seen.filter(it => it.time > play.contacts[0] + hidden / 2)
  (track_of(before), track_of(after[..15]))
}

// The meeting is judged as expected, and would be without the second look that a dig gets.
fn expect_floor(found: Meeting?, is_floor: Bool) {
  meeting = found else panic("they should meet")
  expect is_on_floor(meeting) == is_floor
  expect (meeting.is_at_floor_level() or meeting.is_like_bounce()) == is_floor
}

test "two parts of one flight join, and don't meet" {
  seen = Camera { seed: each(0..10) }.film(Play(start, [jump_serve]))
  (before, after) = (track_of(seen[..12]), track_of(seen[30..]))
  expect join(before, after)?.observations == seen[..12] + seen[30..]
  expect meet(before, after) is none
}

test "a stray at the end of a track is left out of a join" {
  seen = Camera {}.film(Play(start, [jump_serve]))
  stray = Observation { ..seen[12], position: seen[12].position + point(0.0, 0.25, 0.0) }
  joined = join(track_of(seen[..12] + [stray]), track_of(seen[13..]))
  expect joined?.observations == seen[..12] + seen[13..]
}

test "arcs meet where the ball was touched, even if that was hidden" {
  (hidden, max_delay, max_distance) = each((0ms, 3ms, 0.05), (300ms, 15ms, 0.2))
  play = serve_and_pass()
  (before, after) = tracks_around(play, hidden, each(0..10))
  expect join(before, after) is none

  meeting = meet(before, after) else panic("they should meet")
  expect_floor(meeting, false)
  expect (meeting.time - play.contacts[0]).abs() <= max_delay
  expect (meeting.position - play.position_at(play.contacts[0])).length() <= max_distance
}

test "arcs that meet at the floor are a bounce, and a low dig isn't" {
  bounce = Hit { ..pass, velocity: point(10.0, 0.5, 6.0) }
  (height, next) = each((floor_height, pass), (floor_height, bounce), (0.2, pass), (0.4, bounce))
  play = Play(start, [Hit { ..jump_serve, until_height: height }, next])
  (before, after) = tracks_around(play, 0ms, each(0..10))
  expect_floor(meet(before, after), height == floor_height)
}

// Perfect cameras film a lob, and then a second arc that starts `offset` from where the lob ends.
fn meeting_after_lob(height: F64, kick: Point, offset: Point) -> Meeting? {
  var lob = Play(point(0.0, 0.0, 3.0), [])
  velocity = lob.fly(Hit { velocity: point(2.0, 0.0, 3.0), until_height: height })
  next = Play(lob.position_at(lob.end()) + offset, [
    Hit { velocity: velocity + kick, until_height: -1.0 },
  ])

  camera = Camera { interval: 5ms, noise: 0.0 }
  later =
    camera.film(next).map(it => Observation { ..it, time: lob.end() + it.time.micros() * 1us })
  meet(try Track.of(camera.film(lob), 0.01), try Track.of(later, 0.01))
}

test "a touch changes the velocity by 1.5 m/s or more" {
  (kick, is_touch) = each((1.7, true), (1.3, false))
  expect (meeting_after_lob(2.5, point(0.0, kick, 0.0), Point.zero()) is not none) == is_touch
}

test "hands can carry the ball by 15 cm" {
  (carry, is_touch) = each((0.14, true), (0.25, false))
  meeting = meeting_after_lob(2.5, point(0.0, 0.0, 10.0), point(0.0, carry, 0.0))
  expect (meeting is not none) == is_touch
}

test "a dig within 3 cm of the floor is a floor contact" {
  (height, is_floor) = each((0.025, true), (0.05, false))
  meeting = meeting_after_lob(floor_height + height, point(-8.0, 0.0, 15.0), Point.zero())
  expect_floor(meeting, is_floor)
}

test "however long the gap, arcs that pass two meters apart don't meet" {
  (before, after) = tracks_around(serve_and_pass(), 900ms, 0)
  beside = after.observations.map(it => {
    Observation { ..it, position: it.position + point(0.0, 2.0, 0.0) }
  })

  expect meet(before, after) is not none and meet(before, track_of(beside)) is none
}

test "departures that the old arc took go to the new one" {
  graze = Hit { ..jump_serve, velocity: point(19.0, 1.0, -1.0) }

  // The graze comes midway between two frames, since a frame right at it would be on both arcs.
  play = Play(start, [Hit { ..jump_serve, until_height: 2.675 }, graze])
  seen = Camera { noise: 0.005 }.film(play)
  count = seen.count(it => it.time <= play.contacts[0])

  meeting = meet(track_of(seen[..count + 2]), track_of(seen[count + 2..]))
  expect meeting?.before.observations == seen[..count]
  expect meeting?.after.observations == seen[count..]
}

test "a stray on the old arc, past the touch, doesn't hide it" {
  play = serve_and_pass()
  (before, after) = tracks_around(play, 0ms, 0)
  time = after.observations[each(2, 9)].time
  stray = Observation { id: 999, time, position: before.fit.arc.position_at(time) }

  meeting = meet(track_of(before.observations + [stray]), after)
  expect meeting?.before.observations == before.observations
}

test "an arc that passes a meter away is another ball" {
  (before, after) = tracks_around(serve_and_pass(), 0ms, 0)
  beside = after.observations.map(it => {
    Observation { ..it, position: it.position + point(0.0, 1.0, 0.0) }
  })

  expect meet(before, track_of(beside)) is none and join(before, track_of(beside)) is none
}

test "a noisy observation stays on its own side of a gap" {
  bounce = Hit { ..pass, velocity: point(10.0, 0.5, 7.0) }
  play = Play(start, [jump_serve, Hit { ..bounce, until_height: floor_height }])
  var seen = Camera { seed: each(0..10) }.film(play)
  count = seen.count(it => it.time < play.contacts[0] - 40ms)
  seen[count - 1].position.z += 0.07

  meeting = meet(track_of(seen[..count]), track_of(seen[count + 30..count + 45]))
  expect meeting?.before.observations == seen[..count]
  expect_floor(meeting, true)
}

// A short arc is vague enough to be joined to the start of its own bounce, across a gap. The bounce
// then takes its positions back, but not a stray among them.
test "no arc is drawn across a gap to a contact on one position's word" (seed: u32) {
  var rng = random.new(seed)
  var play = spike_near_line(edit rng, 2.0, floor_height)
  play.bounce()

  seen = Camera { seed }.film(play)
  spike = seen.filter(it => it.time > play.contacts[0])[..rng.between(5, 10)]
  back_at = play.contacts[1] + rng.between(100, 200) * 1ms
  var bounce = seen.filter(it => it.time > back_at)
  bounce[0].position += point(rng.normal(), rng.normal(), rng.normal()) * 0.1

  if Track.of(spike + bounce[..4], 0.02) is some(before)
      and meet(before, track_of(bounce[4..20])) is some(meeting) {
    expect meeting.time < back_at or meeting.before.observations.count(it => it.time > back_at) > 1
  }
}
