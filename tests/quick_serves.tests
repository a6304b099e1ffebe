// Serves that come while the last rally's ball is still lost, and other balls that turn up then.

import /src/ledger { Report }
import ./feed { Frame, hide }
import ./gym { at_ms, floor_height, point }
import ./sketch { Waypoint, expect_despite_noise, is_seen_to_land, outline, sketch }

// The server catches it, out of sight.
const throw: List<Waypoint> = [(0.0, point(4.0, 1.0, 1.3)), (1.7, point(-11.0, 0.0, 1.5))]

const landing_spot = point(7.0, 2.0, floor_height)

fn is_throw_then_ace(report: Report, lands_at: F64, speed: F64) -> Bool {
  outline(report) == "unseen; touch, serve floor"
    and report.rallies.map(it => (it.touch_count, it.ends_on_floor)) == [(0, false), (1, true)]
    and report.rallies[0].end == report.flights[0].end.time
    and is_seen_to_land(report, (lands_at, landing_spot))
    and report.flights[2].launch_speed is some(launch)
    and launch.meters_per_second.is_near(speed, 0.5)
    and not launch.is_estimate
}

test "a quick serve whose toss gets over the court starts its own rally" {
  frames = sketch([
    throw,
    [(3.5, point(-10.6, 0.0, 1.5)), (4.8, point(-8.5, 0.0, 3.3)), (5.8, landing_spot)],
  ])

  expect_despite_noise(frames, report => {
    is_throw_then_ace(report, lands_at: 5.8, speed: 15.7)
      and report.flights[2].net_crossing?.clearance.is_near(0.23, 0.1) == true
  })
}

test "so does one whose toss stays behind the end line" {
  frames = sketch([
    throw,
    [(3.5, point(-10.0, 0.0, 1.5)), (4.2, point(-9.4, 0.0, 3.0)), (5.3, landing_spot)],
  ])

  expect_despite_noise(frames, report => is_throw_then_ace(report, lands_at: 5.3, speed: 15.3))
}

// It's lost at 1.46 s, on its way to (-8.3, -2.8, 0.8).
fn after_lost_spike(path: [Waypoint]) -> List<Frame> {
  var frames = sketch([
    [(0.0, point(1.2, 0.5, 2.6)), (1.1, point(0.9, 3.5, 3.25)), (1.55, point(-8.3, -2.8, 0.8))],
    path,
  ])

  hide(edit frames, at_ms(1460), at_ms(1550))
  frames
}

test "a lost ball that's bumped over from the back stays in its rally" {
  frames = after_lost_spike([
    (2.9, point(-10.6, -2.0, 1.5)),
    (4.2, point(-8.5, -1.0, 1.0)),
    (5.9, point(5.0, 0.0, floor_height)),
  ])

  expect_despite_noise(frames, report => outline(report) == "touch, unseen, touch, floor")
}

test "so does one that's set to the back row, and hit from there" {
  frames = after_lost_spike([
    (2.9, point(-4.0, 0.0, 2.4)),
    (4.2, point(-7.5, -1.0, 3.1)),
    (5.2, point(7.0, 0.0, floor_height)),
  ])

  expect_despite_noise(frames, report => outline(report) == "touch, unseen, touch, floor")
}
