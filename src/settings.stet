// What the caller says about its cameras and its court.

pub data Settings {
  // The time between two frames, from 1 ms to 50 ms. A longer gap between sightings is bridged.
  frame_interval: Duration = 16_667us,
  // The standard deviation of a position's error along each axis, in meters, from 0 to 0.1.
  noise: F64 = 0.02,
  // In meters, above 0. It's 2.43 for men and 2.24 for women.
  net_height: F64 = 2.43,
  // The longest that the ball may be hidden and still be followed, from 200 ms to 2 s.
  max_gap: Duration = 1s,
  // A flight with fewer observations gets no speed. It's at least 4, as every flight has that many.
  min_speed_observations: Int = 8,
}

// Names the setting that's out of range.
pub type BadSetting = frame_interval | noise | net_height | max_gap | min_speed_observations

// Slower or noisier cameras can't confirm an arc in time, and after a longer gap an arc is too
// vague to tell one ball from another.
pub fn Settings.check(self) fails BadSetting {
  if not 1ms <= @frame_interval <= 50ms { fail :frame_interval }
  if not 0.0 <= @noise <= 0.1 { fail :noise }
  if not (@net_height > 0.0 and @net_height.is_finite()) { fail :net_height }
  if not 200ms <= @max_gap <= 2s { fail :max_gap }
  if @min_speed_observations < 4 { fail :min_speed_observations }
}

// Even with perfect cameras, a real ball strays from its arc by about a centimeter.
pub fn Settings.arc_noise(self) -> F64 { @noise.hypot(0.01) }

// Two sightings that are farther apart than this have a missed frame between them.
pub fn Settings.longest_step(self) -> Duration { @frame_interval * 3 / 2 }
