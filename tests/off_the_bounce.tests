// Balls that are played, or caught, after they have landed.

import ./feed { Frame }
import ./gym { floor_height, point, toss }
import ./noise { expect_despite_noise }
import ./plays { ace, spiked, the_kill, tossed }
import ./sketch { Waypoint, later, moment, sketch }
import ./story { story }

// The kill's bounce gets to a defender.
const bounced: List<Waypoint> =
  spiked + [(5.25, point(-4.0, -2.0, floor_height)), (6.3, point(-7.5, -3.0, 1.0))]

test "a kill whose bounce is bumped back over the net is one rally" {
  path = bounced + [(8.0, point(4.0, 0.0, floor_height))]
  (paths, expected) = each<(List<List<Waypoint>>, Text)>(
    ([path], the_kill),
    ([path, later(ace, 8.5)], "{the_kill}; toss serve: left ace"),
  )

  expect_despite_noise(sketch(paths, 14s), [], :in_95_of_100, report => {
    story(report) == expected
      and report.flights.all(it => it.end.time < moment(5.26) or it.start.time >= moment(8.5))
  })
}

test "a long serve that's passed off its bounce, and played out, is one rally" {
  path = tossed + [
    (2.3, point(9.3, 2.0, floor_height)),
    (2.45, point(10.5, 2.0, 0.8)),
    (3.9, point(1.2, 0.0, 2.6)),
    (5.0, point(1.0, 3.0, 3.2)),
    (5.4, point(-6.0, 0.0, floor_height)),
  ]

  expect_despite_noise(sketch([path], 14s), [], :in_95_of_100, report => {
    story(report) == "toss serve: right serve_error"
  })
}

test "a ball that's dropped between rallies, and bumped over off its bounce, starts none" {
  path: List<Waypoint> = [
    (0.0, point(-8.0, 1.0, 1.8)),
    (0.6, point(-8.0, 1.0, floor_height)),
    (1.3, point(-8.0, 1.0, 0.8)),
    (2.9, point(5.0, 0.0, floor_height)),
  ]

  expect_despite_noise(sketch([path]), [], :in_95_of_100, report => report.rallies.is_empty())
}

// The kill's bounce is caught where the next path starts, and is held in view or out of it.
fn caught(held_for: F64, next: [Waypoint]) -> List<Frame> {
  var frames = sketch([bounced[..6] + [(6.3, next[0].1)], later(next, 6.3 + held_for)], 14s)
  is_seen = each(true, false)
  for edit frame in frames {
    if is_seen and moment(6.3) <= frame.time < moment(6.3 + held_for) {
      frame.positions.push(next[0].1)
    }
  }

  frames
}

test "a bounce that's caught, and thrown hard from the back, still counts as a serve" {
  frames = caught(each(0.7, 1.0), [(0.0, bounced[6].1), (1.7, point(4.0, 0.0, floor_height))])
  expect_despite_noise(frames, [], :in_95_of_100, report => {
    story(report) == "{the_kill}; serve: left ace"
  })
}

test "a bounce that the server catches and tosses starts the next rally, however soon" {
  expect_despite_noise(caught(each(0.15, 0.4), ace), [], :in_95_of_100, report => {
    story(report) == "{the_kill}; toss serve: left ace"
  })
}
