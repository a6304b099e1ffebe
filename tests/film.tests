// Turns the gym's plays into frames.

import random
import /src/court { Point }
import ./feed { Frame, frames_of }
import ./gym { Camera, Play, at_ms, point }

// Films a play with the default cameras.
pub fn filmed(play: Play, seed: Int = 0) -> List<Frame> { frames_of(Camera { seed }.film(play)) }

pub fn delayed(frames: [Frame], delay: Duration) -> List<Frame> {
  frames.map(it => Frame { ..it, time: it.time + delay })
}

// Films a second ball from `start` on, and returns where it was seen.
pub fn add_ball(
  edit frames: List<Frame>,
  ball: Play,
  start: Moment,
  camera: Camera,
) -> List<Point> {
  var rng = random.new(camera.seed), seen = List<Point>()
  for edit frame in frames {
    time = at_ms(0) + (frame.time - start)
    if not at_ms(0) <= time <= ball.end() { continue }

    error = point(rng.normal(), rng.normal(), rng.normal()) * camera.noise
    seen.push(ball.position_at(time) + error)
    frame.positions.push(ball.position_at(time) + error)
  }

  seen
}
