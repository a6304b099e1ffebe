// The sketched plays that several files use. Left serves in all of them, unless they say otherwise.

import ./gym { floor_height, point }
import ./sketch { Waypoint }

// The toss, up to the server's hit.
pub const tossed: List<Waypoint> = [(0.0, point(-10.6, 0.0, 1.5)), (1.3, point(-8.5, 0.0, 3.3))]
pub const ace: List<Waypoint> = tossed + [(2.3, point(7.0, 2.0, floor_height))]

// The serve is passed, set and spiked. Each of these ends at that touch.
pub const passed: List<Waypoint> = tossed + [(2.3, point(7.0, 2.0, 0.8))]
pub const set_up: List<Waypoint> = passed + [(3.7, point(1.2, 0.5, 2.6))]
pub const spiked: List<Waypoint> = set_up + [(4.8, point(0.9, 3.5, 3.25))]

pub const kill: List<Waypoint> = spiked + [(5.25, point(-6.0, -2.0, floor_height))]
pub const the_kill = "toss serve pass set attack: right kill"

// The same set, up to its spike, with nothing seen before it.
pub const lone_set: List<Waypoint> = [(0.0, set_up[3].1), (1.1, spiked[4].1)]

// Right's toss, up to the server's hit.
pub const far_toss: List<Waypoint> = [(0.0, point(10.6, 0.0, 1.5)), (1.3, point(8.5, 0.0, 3.3))]

// The server catches it out of sight, so it's a rally whose ball is lost at 1.7 s.
pub const thrown_to_server: List<Waypoint> = [
  (0.0, point(4.0, 1.0, 1.3)),
  (1.7, point(-11.0, 0.0, 1.5)),
]

// The same throw falls short, and lands in the court.
pub const thrown_across: List<Waypoint> = [
  thrown_to_server[0],
  (1.7, point(-6.0, 0.0, floor_height)),
]
