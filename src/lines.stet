// Calls a landing in or out.

import ./court { Point, end_line, side_line }
import ./flight { Contact }
import ./rulebook { is_called_fairly }
import ./settings { Settings }

// `too_close` means that the cameras can't tell.
pub type Call = in | out | too_close

// Where the ball came down, which ends its rally.
pub data FloorContact {
  rally: Int,
  time: Moment,
  position: Point,
  is_estimate: Bool,
  // How far the ball's footprint reached into the court, in meters. It's negative if it missed.
  margin: F64,
  // How far out the margin may be, in meters.
  doubt: F64,
  call: Call,
}

// A ball flattens as it lands, and touches the floor this far from its center.
const footprint = 0.05

// Even perfect cameras leave this much doubt, and a landing that they missed has more.
const min_doubt = 0.03
const doubt_of_estimate = 0.25

pub fn FloorContact.new(rally: Int, landing: Contact, settings: Settings) -> FloorContact {
  claim result.rally == rally and result.time == landing.time
  claim identical(result.position, landing.position) and result.is_estimate == landing.is_estimate
  claim is_called_fairly(result, settings)

  Contact { time, position, is_estimate, .. } = landing
  margin = distance_inside(position) + footprint
  doubt = max(5.0 * settings.noise, min_doubt) + if is_estimate { doubt_of_estimate } else { 0.0 }
  call: Call = if margin > doubt { :in } else if margin < -doubt { :out } else { :too_close }
  FloorContact { rally, time, position, is_estimate, margin, doubt, call }
}

// Outside the court, this is minus the distance from it.
fn distance_inside(position: Point) -> F64 {
  (past_end, past_side) = (position.x.abs() - end_line, position.y.abs() - side_line)
  is_past_corner = past_end > 0.0 and past_side > 0.0
  if is_past_corner {
    -(past_end * past_end + past_side * past_side).sqrt()
  } else {
    -max(past_end, past_side)
  }
}
