import /tests/gym { Camera, Hit, Play, high_ball, jump_serve, point }

fn serve() -> List<Observation> { Camera {}.film(Play(point(-9.0, 0.0, 3.2), [jump_serve])) }

fn track_of(observations: [Observation]) -> Track {
  Track.of(observations, 0.02) else panic("these make a track")
}

fn shifted(observation: Observation, meters: F64) -> Observation {
  Observation { ..observation, position: observation.position + point(0.0, meters, 0.0) }
}

test "a track starts from four observations in four frames, which all agree" {
  [a, b, c, d, ..] = serve()[..] else panic("a serve is longer")
  expect Track.start([a, b, c, d], 0.02) is not none
  expect Track.start([a, b, c], 0.02) is none
  expect Track.start([a, b, c, c], 0.02) is none
  expect Track.start([a, b, c, shifted(d, 0.3)], 0.02) is none
}

test "a track takes the nearest position on its arc, and leaves the rest" {
  seen = serve()
  var track = track_of(seen[..10]), frame: List<Observation> = [shifted(seen[10], 0.07), seen[10]]
  track.follow(edit frame)
  expect track.observations == seen[..11] and frame == [shifted(seen[10], 0.07)]

  frame = [shifted(seen[11], 0.3)]
  track.follow(edit frame)
  expect track.observations == seen[..11] and frame.size == 1
}

test "after a long gap, one position isn't enough to continue a track" {
  seen = serve()
  var track = track_of(seen[..10]), frame: List<Observation> = [seen[35]]
  track.follow(edit frame)
  expect track.observations.size == 10
}

test "a ball that's served or dropped is flying" {
  drop = Hit { ..high_ball, velocity: point(0.0, 0.0, 1.5) }
  expect track_of(serve()[..4]).is_flying()
  expect track_of(Camera {}.film(Play(point(0.0, 0.0, 2.0), [drop]))[..22]).is_flying()
}

test "a ball that's held, carried or rolling isn't flying" {
  (speed, height) = each((0.0, 1.0), (2.0, 1.0), (6.0, 0.105))
  play = Play { positions: List.filled_by(400, ms => point(speed * F64(ms) / 1000.0, 0.0, height)) }
  seen = Camera { seed: each(0..5) }.film(play)
  for size in 4..seen.size {
    if Track.of(seen[..size], 0.02) is some(track) { expect not track.is_flying() }
  }
}
