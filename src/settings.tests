test "the defaults and the ends of each range are accepted" {
  expect Settings {}.check() succeeds
  expect Settings { frame_interval: 1ms, noise: 0.0, max_gap: 200ms }.check() succeeds
  expect Settings { frame_interval: 50ms, noise: 0.1, max_gap: 2s }.check() succeeds
  expect Settings { min_speed_observations: 4 }.check() succeeds
}

test "a setting that's out of range is named" {
  expect Settings { frame_interval: each(999us, 51ms) }.check() fails :frame_interval
  expect Settings { noise: each(-0.01, 0.11, F64.nan()) }.check() fails :noise
  expect Settings { net_height: each(0.0, F64.infinity(), F64.nan()) }.check() fails :net_height
  expect Settings { max_gap: each(199ms, 2001ms) }.check() fails :max_gap
  expect Settings { min_speed_observations: 3 }.check() fails :min_speed_observations
}
