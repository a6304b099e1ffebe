// What the ball does after a whistle, and the serves that come next.

import /src/ledger { Report }
import ./feed { split }
import ./gym { floor_height, point }
import ./noise { expect_despite_noise }
import ./plays { ace, kill, spiked, thrown_across, tossed }
import ./sketch { Waypoint, hidden, later, moment, sketch, whistle }
import ./story { story }

const stopped_serve = "toss serve: whistled"
const new_ace = "toss serve: left ace"

fn is_stopped_serve(report: Report) -> Bool { story(report) == stopped_serve }

test "a whistled serve starts no rally when it comes back into sight" {
  lob = tossed + [(3.3, point(7.0, 2.0, floor_height))]
  (path, until) = each((ace, 1.55), (lob, 1.6))
  frames = hidden(sketch([path]), 1.45, until)
  expect_despite_noise(frames, [whistle(1.44)], :in_95_of_100, is_stopped_serve)
}

test "a whistled serve starts no rally if it's sky-high, and outlasts its arc" {
  frames = sketch([tossed + [(4.6, point(13.0, 2.0, floor_height))]])
  blast = whistle(each(1.6, 4.4))
  report = split(frames, whistles: [blast])
  expect report.rallies.map(it => it.is_whistled) == [true]

  last = frames.last_where(it => it.time <= blast.time) else panic("there are frames")
  end = report.flights[1].end
  expect end.time == last.time and (end.position - last.positions[0]).length() < 0.05
}

// The spike is dug straight back over the net, as hard as a serve.
const dug_over: List<Waypoint> =
  spiked + [(5.25, point(-8.0, -2.0, 0.8)), (6.9, point(6.0, 0.0, floor_height))]

test "a whistled ball that's played on from the back starts no rally, in view or not" {
  (from, to) = each((0.0, 0.0), (5.15, 5.35), (4.7, 4.95), (3.0, 4.9))
  frames = hidden(sketch([dug_over]), from, to)
  expect_despite_noise(frames, [whistle(each(1.6, 2.9))], :in_95_of_100, report => {
    report.rallies.map(it => it.is_whistled) == [true]
  })
}

test "a whistled ball that's dug behind the end line, and hit like a serve, starts no rally" {
  path = spiked + [
    (5.25, point(-9.0, -2.0, 0.8)),
    (6.6, point(-8.5, -1.0, 2.8)),
    (7.7, point(6.0, 0.0, floor_height)),
  ]

  expect_despite_noise(sketch([path]), [whistle(1.6)], :in_95_of_100, is_stopped_serve)
}

test "a whistled ball that's played on for over 5 s, and bounces high, starts no rally" {
  path = spiked + [
    (5.25, point(-6.0, -2.0, 0.8)),
    (6.8, point(-1.5, 0.0, 2.6)),
    (7.9, point(-0.9, 3.0, 3.25)),
    (8.15, point(3.0, 2.0, floor_height)),
    (9.75, point(14.0, 0.0, floor_height)),
  ]

  expect_despite_noise(sketch([path]), [whistle(1.6)], :in_95_of_100, is_stopped_serve)
}

test "a throw starts a rally 5 s after a whistle, once the dead ball is down" {
  throw = later(thrown_across, 6.7)
  expect story(split(sketch([kill, throw]), whistles: [whistle(1.6)]))
    == "{stopped_serve}; unknown: nobody unknown"
}

// The serve is caught, out of sight.
const caught: List<Waypoint> = tossed + [(2.2, point(6.0, 2.0, 1.8))]

test "a new serve starts a rally, however soon it's tossed" {
  frames = sketch([each(ace, caught, kill), later(ace, each(1.7, 2.4, 3.5))])
  expect story(split(frames, whistles: [whistle(1.6)])) == "{stopped_serve}; {new_ace}"
}

test "a new serve starts a rally after a whistle, even if its toss wasn't seen" {
  (path, hit_at) = each((ace, 2.6), (caught, 3.3))
  frames = sketch([path, later(ace[1..], hit_at - 1.3)])
  expect_despite_noise(frames, [whistle(1.6)], :in_95_of_100, report => {
    story(report) == "{stopped_serve}; serve: left ace"
  })
}

test "a serve that's tossed just as the dead ball gets to the server starts a rally" {
  thrown_back = caught + [(4.2, point(-10.6, 0.0, 1.5))]
  frames = sketch([thrown_back, later(ace, each(4.35, 4.6, 5.5))])
  expect_despite_noise(frames, [whistle(1.6)], :in_95_of_100, report => {
    story(report) == "{stopped_serve}; {new_ace}"
  })
}

const next_ace = later(ace, 8.5)

// Whether a report has all that the cameras saw from one time to another as rejected.
fn rejects_all(report: Report, from: F64, to: F64) -> Bool {
  report.flights.all(it => it.observations.all(seen => not moment(from) < seen.time < moment(to)))
}

test "a whistled serve that's passed out of sight, and bumped back, starts no rally" {
  path = tossed + [
    (2.3, point(8.0, 2.0, 0.8)),
    (3.5, point(8.3, 1.0, 0.9)),
    (5.2, point(-6.0, 0.0, floor_height)),
  ]

  (paths, expected) = each<(List<List<Waypoint>>, Text)>(
    ([path], stopped_serve),
    ([path, next_ace], "{stopped_serve}; {new_ace}"),
  )

  frames = hidden(sketch(paths, 14s), 2.23, 2.37)
  expect_despite_noise(frames, [whistle(1.6)], :in_95_of_100, report => {
    story(report) == expected and rejects_all(report, 1.6, 8.5)
  })
}

test "a whistled ball that's played on while a spare bounces onto the court starts no rally" {
  path = spiked + [
    (5.25, point(-6.0, -2.0, 0.8)),
    (6.65, point(-1.2, 0.5, 2.6)),
    (7.75, point(-0.9, 3.5, 3.25)),
    (8.2, point(6.0, -2.0, 0.8)),
    (9.6, point(1.2, 0.5, 2.6)),
    (10.7, point(0.9, 3.5, 3.25)),
    (11.15, point(-6.0, -2.0, floor_height)),
  ]

  spare: List<Waypoint> = [
    (4.0, point(3.0, 7.0, 1.2)),
    (4.7, point(3.0, 4.2, floor_height)),
    (5.4, point(3.0, 2.2, floor_height)),
    (5.9, point(3.0, 1.2, floor_height)),
  ]

  expect_despite_noise(sketch([path, spare], 14s), [whistle(2.8)], :in_95_of_100, report => {
    story(report) == "toss serve pass: whistled"
  })
}
