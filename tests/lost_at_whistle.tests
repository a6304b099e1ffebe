// Whistles that blow while the ball is lost, and what turns up afterward.

import ./feed { Blast, Frame, changes_nothing, replay, split }
import ./gym { floor_height, point }
import ./noise { expect_despite_noise }
import ./plays { ace, kill, spiked, thrown_to_server }
import ./sketch { Waypoint, add_path, hidden, later, sketch, whistle }
import ./story { story }

// How long after we were told the first rally is reported.
fn delay(frames: [Frame], blast: Blast) -> Duration {
  at = replay(frames, whistles: [blast]).reports.find_where(it => not it.rallies.is_empty())
  frames[at else panic("there's a rally")].time - blast.told
}

// The spike lands at 5.05 s, and bounces for 2 s.
const bounced: List<Waypoint> =
  spiked + [(5.05, point(-2.0, 2.5, floor_height)), (7.05, point(-11.0, -0.6, floor_height))]

test "a lost ball that landed before the whistle keeps its result, however late that shows" {
  frames = hidden(sketch([bounced]), 4.75, each(5.1, 5.5, 6.0, 6.35))
  expect story(split(frames)) == "toss serve pass set: right unknown"

  // The longer the bounce is hidden, the farther the landing's estimate is from the truth.
  landed = split(frames).floor_contacts[0].time
  expect changes_nothing(frames, [whistle(F64(landed.ms() + 1) / 1000.0)])
}

test "a lost ball that landed after the whistle has no result" {
  frames = hidden(sketch([bounced]), 4.75, each(5.05, 5.5, 6.0, 6.35))
  expect story(split(frames, whistles: [whistle(4.95)])) == "toss serve pass set: whistled"
  expect delay(frames, whistle(4.95)) <= 1500ms
}

test "a ball that was picked up again before the whistle is a flight up to there" {
  path = spiked + [(5.25, point(-6.0, -2.0, 0.8)), (7.5, point(-1.0, 0.0, floor_height))]
  frames = hidden(sketch([path]), 4.0, 5.4)
  expect story(split(frames, whistles: [whistle(5.8)])) == "toss serve pass set unknown: whistled"
  expect delay(frames, whistle(5.8)) <= 400ms
}

// An ace whose toss of 2 s gets over the court, or stays behind the end line.
fn high_tossed(seconds: F64) -> List<Waypoint> {
  hit = each(point(-8.0, 0.0, 3.3), point(-9.4, 0.0, 3.3))
  later([(0.0, point(-9.6, 0.0, 1.5)), (2.0, hit), (3.0, point(7.0, 2.0, floor_height))], seconds)
}

test "a whistle before the next toss stops the lost ball's rally, and not the next" {
  frames = sketch([thrown_to_server, high_tossed(3.0)])
  blast = each(whistle(2.0), whistle(2.9), whistle(2.9, told: 3.8))
  expect_despite_noise(frames, [blast], :in_95_of_100, report => {
    story(report) == "unknown: whistled; toss serve: left ace"
  })

  expect delay(frames, blast) <= 1500ms
}

test "a whistle stops the lost ball's rally, and not the next, if the next toss isn't seen" {
  frames = sketch([thrown_to_server, later(ace[1..], 2.5)])
  expect_despite_noise(frames, [whistle(3.0, told: each(3.0, 3.95))], :in_95_of_100, report => {
    story(report) == "unknown: whistled; serve: left ace"
  })
}

test "a whistle that's told during the next toss stops the lost ball's rally, if it blew before" {
  var frames = hidden(sketch([kill], 14s), 3.0, 14.0)
  add_path(edit frames, [
    (4.2, point(-10.6, 0.0, 1.5)),
    (4.9, point(-9.4, 0.0, 3.0)),
    (6.0, point(7.0, 2.0, floor_height)),
  ])

  report = split(frames, whistles: [whistle(4.0, told: 4.3)])
  expect story(report) == "toss serve pass: whistled; toss serve: left ace"
  expect report.rallies[0].end.micros() == 2_983_393
}

test "a whistle during a toss changes nothing while another ball is lost" {
  frames = sketch([thrown_to_server, high_tossed(each(2.5, 3.5))])
  expect story(split(frames)) == "unknown: nobody unknown; toss serve: left ace"
  expect changes_nothing(frames, [whistle(each(3.55, 4.4))])
}

test "a whistle after the next serve's hit stops the new rally, and not the lost ball's" {
  frames = sketch([thrown_to_server, high_tossed(2.3)])
  expect story(split(frames, whistles: [whistle(4.45)]))
    == "unknown: nobody unknown; toss serve: whistled"
}

test "a ball that only looked like a toss is stopped after all" {
  dig: List<Waypoint> = [
    (3.0, point(-8.9, 0.0, 1.0)),
    (4.8, point(-7.5, 0.0, 1.0)),
    (6.6, point(5.0, 0.0, floor_height)),
  ]

  expect story(split(sketch([thrown_to_server, dig]), whistles: [whistle(3.5)]))
    == "unknown unknown: whistled"
}
