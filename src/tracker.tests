import random
import /tests/gym { Camera, Play, at_ms, float_serve, high_ball, jump_serve, point }

test "a flight becomes one track" {
  camera = Camera { interval: each(5ms, 16_667us, 40ms), seed: each(0..3) }
  seen = camera.film(Play(point(-9.0, 0.0, 3.2), [each(jump_serve, float_serve, high_ball)]))
  var tracker = Tracker(Settings { frame_interval: camera.interval })
  for observation in seen { tracker.add(observation.time, [observation]) }

  expect tracker.tracks.size == 1
  expect tracker.tracks[0].observations.size >= seen.size - 2
}

test "two balls in the same frames get a track each" {
  served = Camera {}.film(Play(point(-9.0, 0.0, 3.2), [jump_serve]))
  lobbed = Camera {}.film(Play(point(-9.0, 1.0, 3.2), [high_ball]))[..served.size]
    .map(it => Observation { ..it, id: it.id + served.size })

  var tracker = Tracker(Settings {})
  for i, observation in served { tracker.add(observation.time, [observation, lobbed[i]]) }
  expect tracker.tracks.map(track => track.observations) == [served, lobbed]
}

test "scattered positions make no track" {
  var rng = random.new(each(0..3)), tracker = Tracker(Settings {})
  for frame in 0..200 {
    time = at_ms(frame * 16)
    tracker.add(time, List.filled_by(5, i => {
      position = point(18.0 * rng.float(), 9.0 * rng.float(), 6.0 * rng.float())
      Observation { id: frame * 5 + i, time, position }
    }))
  }

  expect tracker.tracks.is_empty()
}

test "a flight that's hidden for a while is still one track" {
  seen = Camera { seed: each(0..5) }.film(Play(point(-9.0, 0.0, 1.0), [high_ball]))
  shown = seen[..40] + seen[90..]
  var tracker = Tracker(Settings {})
  for observation in shown { tracker.add(observation.time, [observation]) }

  expect tracker.tracks.size == 1
  expect tracker.tracks[0].observations.size >= shown.size - 2
}
