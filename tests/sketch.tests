// Plays that are sketched from point to point, and filmed by the default cameras from time 0.

import random
import /src/court { Point }
import /src/ledger { Report }
import ./feed { Blast, Frame, hide }
import ./gym { at_ms, point }

pub fn moment(seconds: F64) -> Moment {
  at_ms(0) + ((seconds * 1e6).to_int() else panic("it's a number")) * 1us
}

pub fn at_us(micros: Int) -> Moment { moment(0.0) + micros * 1us }

// It's told just after the first frame at or after `told`, or else at or after its own time.
pub fn whistle(seconds: F64, told: F64? = none) -> Blast {
  frame = moment(told else seconds).micros().ceil_div(16_667)
  Blast { time: moment(seconds), told: at_us(frame * 16_667) }
}

pub fn empty_frames(length: Duration) -> List<Frame> {
  List.filled_by(length.micros().ceil_div(16_667), i => {
    Frame { time: at_ms(0) + i * 16_667us, positions: [] }
  })
}

// Where a ball is, at a number of seconds into the rally. It moves under gravity alone from one
// waypoint to the next.
pub type Waypoint = (F64, Point)

pub fn later(path: [Waypoint], seconds: F64) -> List<Waypoint> {
  path.map(it => (it.0 + seconds, it.1))
}

fn position_on(path: [Waypoint], seconds: F64) -> Point? {
  for i in 1..path.size {
    ((start, from), (end, to)) = (path[i - 1], path[i])
    if start <= seconds < end {
      rise = 4.905 * (seconds - start) * (end - seconds)
      return from.mix(to, (seconds - start) / (end - start)) + point(0.0, 0.0, rise)
    }
  }

  none
}

pub fn add_path(edit frames: List<Frame>, path: [Waypoint]) {
  for edit frame in frames {
    if position_on(path, (frame.time - at_ms(0)).float_seconds()) is some(position) {
      frame.positions.push(position)
    }
  }
}

// A ball that's held moves in a straight line, at a steady speed.
pub fn add_hold(edit frames: List<Frame>, from: Waypoint, to: Waypoint) {
  for edit frame in frames {
    seconds = (frame.time - at_ms(0)).float_seconds()
    if from.0 <= seconds < to.0 {
      frame.positions.push(from.1.mix(to.1, (seconds - from.0) / (to.0 - from.0)))
    }
  }
}

// The same frames from the other end of the court.
pub fn turned(frames: [Frame]) -> List<Frame> {
  frames.map(frame => {
    Frame { ..frame, positions: frame.positions.map(it => point(-it.x, -it.y, it.z)) }
  })
}

// Frames in which the ball is only seen along these paths.
pub fn sketch(paths: [List<Waypoint>], length: Duration = 12s) -> List<Frame> {
  var frames = empty_frames(length)
  for path in paths { add_path(edit frames, path) }
  frames
}

// The ball is held from the end of each path until the start of the next.
pub fn held_between(paths: [List<Waypoint>], length: Duration = 14s) -> List<Frame> {
  var frames = sketch(paths, length)
  for i in 1..paths.size {
    add_hold(edit frames, paths[i - 1][paths[i - 1].size - 1], paths[i][0])
  }

  frames
}

// Empties the frames from one number of seconds to another.
pub fn hidden(take frames: List<Frame>, from: F64, to: F64) -> List<Frame> {
  hide(edit frames, moment(from), moment(to))
  frames
}

// Whether the only floor contact is within 20 ms and 10 cm of a waypoint, and isn't an estimate.
pub fn is_seen_to_land(report: Report, at: Waypoint) -> Bool {
  [landing] = report.floor_contacts[..] else return false
  (landing.time - moment(at.0)).abs() <= 20ms
    and (landing.position - at.1).length() <= 0.1
    and not landing.is_estimate
}
