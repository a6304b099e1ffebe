// Plays that are sketched from point to point, and filmed by the default cameras from time 0.

import random
import /src/court { Point }
import ./feed { Frame }
import ./gym { at_ms, point }

pub fn empty_frames(length: Duration) -> List<Frame> {
  List.filled_by(length.micros().ceil_div(16_667), i => {
    Frame { time: at_ms(0) + i * 16_667us, positions: [] }
  })
}

// Where a ball is, at a number of seconds into the rally. It moves under gravity alone from one
// waypoint to the next.
pub type Waypoint = (F64, Point)

fn position_on(path: [Waypoint], seconds: F64) -> Point? {
  for i in 1..path.size {
    ((start, from), (end, to)) = (path[i - 1], path[i])
    if start <= seconds < end {
      rise = 4.905 * (seconds - start) * (end - seconds)
      return from.mix(to, (seconds - start) / (end - start)) + point(0.0, 0.0, rise)
    }
  }

  none
}

pub fn add_path(edit frames: List<Frame>, path: [Waypoint]) {
  for edit frame in frames {
    if position_on(path, (frame.time - at_ms(0)).float_seconds()) is some(position) {
      frame.positions.push(position)
    }
  }
}

// Adds 2 cm of noise to each position.
pub fn with_noise(take frames: List<Frame>, seed: Int) -> List<Frame> {
  var rng = random.new(seed)
  for edit frame in frames {
    for edit position in frame.positions {
      position += point(rng.normal(), rng.normal(), rng.normal()) * 0.02
    }
  }

  frames
}
