// Passes that the cameras mostly miss, which mustn't be taken for the serve's landing.

import /src/ledger { Report }
import ./gym { floor_height, point }
import ./sketch { Waypoint, is_seen_to_land, sketch }
import ./whistled { ace, expect_mostly, hidden, kill, story }

fn is_kill(report: Report, landing: Waypoint) -> Bool {
  report.rallies.map(it => (it.outcome.winner, it.outcome.ending)) == [(:right, :kill)]
    and is_seen_to_land(report, landing)
}

test "a serve isn't an ace if its pass is seen for five frames, and is then lost" {
  expect_mostly(hidden(sketch([kill], 14s), 2.38, 3.6), [], report => is_kill(report, kill[5]))
}

const passed_float: List<Waypoint> = [
  (0.0, point(-9.7, 0.0, 1.6)),
  (0.8, point(-9.3, 0.0, 2.6)),
  (1.9, point(5.3, 0.0, 1.0)),
  (3.3, point(3.5, -1.0, 2.3)),
  (4.4, point(1.0, 3.0, 3.2)),
  (4.85, point(-6.0, -2.0, floor_height)),
]

test "nor if its pass is hidden, and is next seen on its way back toward the net" {
  (from, to) = each((1.9, 2.8), (1.95, 2.75))
  expect_mostly(hidden(sketch([passed_float], 14s), from, to), [], report => {
    is_kill(report, passed_float[5])
  })
}

test "it is one if its bounce is only glimpsed, or is hidden at first" {
  (from, to, is_estimate) = each((2.38, 14.0, false), (2.2, 2.8, true))
  frames = sketch([ace + [(3.5, point(19.0, 3.5, floor_height))]], 14s)
  expect_mostly(hidden(frames, from, to), [], report => {
    story(report) == "toss serve: left ace" and report.rallies[0].outcome.is_estimate == is_estimate
  })
}
