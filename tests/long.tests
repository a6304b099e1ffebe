// Flights in full view that are too long for one arc to follow.

import ./feed { Frame }
import ./gym { Hit, Play, floor_height, point }
import ./sketch { empty_frames, expect_despite_noise, is_seen_to_land, outline }

// Flies a ball down to the floor, where it bounces twice and keeps 70% of its speed each time.
fn Play.land(edit self, hit: Hit) {
  var velocity = @fly(hit)
  for _ in 0..2 {
    velocity = @fly(Hit { ..hit, velocity: point(velocity.x, velocity.y, -velocity.z) * 0.7 })
  }
}

fn exact_frames(real: Play) -> List<Frame> {
  var frames = empty_frames(12s)
  for edit frame in frames {
    if frame.time <= real.end() { frame.positions.push(real.position_at(frame.time)) }
  }

  frames
}

test "a serve that's 16 m high is one flight, with its own landing" {
  set_time_limit(120s)
  var real = Play(point(-9.6, 1.0, 1.2), [])
  real.land(Hit { velocity: point(9.0, 0.0, 25.0), drag: 0.042, until_height: floor_height })
  expect_despite_noise(exact_frames(real), report => {
    outline(report) == "serve floor"
      and is_seen_to_land(report, (3.567, point(5.64, 1.0, floor_height)))
  })
}
