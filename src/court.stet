// The court's coordinates, and what the cameras report in them.

import vectors { Vec3 }

// A position in meters, or a velocity in meters per second. The origin is on the floor under the
// middle of the net. x runs along the court, y runs along the net, and z is up.
pub type Point = Vec3<F64>

// One position that the cameras reported, for the center of a ball.
pub data Observation {
  // Positions are numbered from 0, in the order that they were pushed.
  id: Int,
  time: Moment,
  position: Point,
}

pub const ball_radius = 0.105
pub const gravity = Point { x: 0.0, y: 0.0, z: -9.81 }

// Half of the court's length, and half of its width. The lines are part of it.
pub const end_line = 9.0
pub const side_line = 4.5

// A ball that's touched this close to the net may have hit it.
pub const net_reach = 0.3

// A half of the court, or the team that plays there. Left is negative x, and right is the rest.
pub type Side = left | right

pub fn side_of(position: Point) -> Side {
  if position.x < 0.0 { :left } else { :right }
}

pub fn Side.opposite(self) -> Side {
  if self == :left { :right } else { :left }
}
