// Balls that are played, or caught, after they have landed.

import ./gym { floor_height, point }
import ./sketch { Waypoint, moment, sketch }
import ./whistled { ace, expect_mostly, later, spiked, story, tossed }

const the_kill = "toss serve pass set attack: right kill"

// The kill's bounce gets to a defender.
const bounced: List<Waypoint> =
  spiked + [(5.25, point(-4.0, -2.0, floor_height)), (6.3, point(-7.5, -3.0, 1.0))]

test "a kill whose bounce is bumped back over the net is one rally" {
  path = bounced + [(8.0, point(4.0, 0.0, floor_height))]
  (paths, expected) = each<(List<List<Waypoint>>, Text)>(
    ([path], the_kill),
    ([path, later(ace, 8.5)], "{the_kill}; toss serve: left ace"),
  )

  expect_mostly(sketch(paths, 14s), [], report => {
    story(report) == expected
      and report.flights.all(it => it.end.time < moment(5.26) or it.start.time >= moment(8.5))
  })
}

test "so is a long serve that's passed off its bounce, and played out" {
  path = tossed + [
    (2.3, point(9.3, 2.0, floor_height)),
    (2.45, point(10.5, 2.0, 0.8)),
    (3.9, point(1.2, 0.0, 2.6)),
    (5.0, point(1.0, 3.0, 3.2)),
    (5.4, point(-6.0, 0.0, floor_height)),
  ]

  expect_mostly(sketch([path], 14s), [], report => story(report) == "toss serve: right serve_error")
}

test "a bounce that's caught, and thrown hard from the back, still counts as a serve" {
  (held_for, is_seen) = (each(0.7, 1.0), each(true, false))
  throw: List<Waypoint> = [(0.0, bounced[6].1), (1.7, point(4.0, 0.0, floor_height))]
  var frames = sketch([bounced, later(throw, 6.3 + held_for)], 14s)
  for edit frame in frames {
    if is_seen and moment(6.3) <= frame.time < moment(6.3 + held_for) {
      frame.positions.push(throw[0].1)
    }
  }

  expect_mostly(frames, [], report => story(report) == "{the_kill}; serve: left ace")
}
