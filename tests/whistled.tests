// Whole points that the referee whistles, or that come between whistles.

import /src/court { Point }
import /src/ledger { Report }
import /src/settings { Settings }
import /volley { Splitter }
import ./feed { Blast, changes_nothing, replay, split }
import ./gym { floor_height, point, toss }
import ./noise { expect_despite_noise, with_noise }
import ./plays { ace, kill, set_up, the_kill, thrown_across, tossed }
import ./sketch { Waypoint, at_us, hidden, later, moment, sketch, turned, whistle }
import ./story { story }

// The first rally was stopped, and it and its last flight end unseen at this many microseconds.
fn stops_at(report: Report, micros: Int) -> Bool {
  last = report.flights.last_where(it => it.rally == 1) else return false
  report.rallies[0].is_whistled
    and report.rallies[0].end == at_us(micros)
    and (last.end.kind, last.end.time) == (:unseen, at_us(micros))
    and report.floor_contacts.all(it => it.rally != 1)
}

fn is_stopped_in_set(report: Report) -> Bool {
  stops_at(report, 4_383_421) and report.rallies[0].touch_count == 3
}

test "a whistle stops the rally in the middle of a set" {
  frames = sketch([kill])
  whistles = [whistle(4.4, told: each(4.4, 4.7))]
  expect story(split(turned(frames), whistles: whistles)) == "toss serve pass set: whistled"
  expect_despite_noise(frames, whistles, :in_95_of_100, report => {
    story(report) == "toss serve pass set: whistled" and is_stopped_in_set(report)
  })
}

test "a whistle at the very time of a frame keeps that frame, and one just before it doesn't" {
  (time, end) = each((4_400_088, 4_400_088), (4_400_087, 4_383_421))
  blast = Blast { time: at_us(time), told: at_us(4_400_088) }
  report = split(sketch([kill], 14s), whistles: [blast])
  expect story(report) == "toss serve pass set: whistled" and stops_at(report, end)
}

test "a whistled flight ends where the ball was, and has a speed if enough of it is left" {
  (seconds, has_speed) = each((3.82, false), (3.84, true), (4.4, true))
  frames = sketch([kill])
  set = split(frames, whistles: [whistle(seconds)]).flights[3]
  expect (set.launch_speed is not none) == has_speed
  expect frames.any(it => {
    it.time == set.end.time and (it.positions[0] - set.end.position).length() < 0.02
  })
}

test "a spike that's whistled short of the net is named by what's left of it" {
  path = set_up + [(4.8, point(3.0, 3.5, 3.25)), (5.4, point(-6.0, -2.0, floor_height))]
  (seconds, kind) = each((4.9, "pass"), (5.1, "attack"))
  expect story(split(sketch([path]), whistles: [whistle(seconds)]))
    == "toss serve pass set {kind}: whistled"
}

test "the rest of a serve that's whistled for a foot fault starts no rally" {
  expect_despite_noise(sketch([ace]), [whistle(1.6)], :in_95_of_100, report => {
    story(report) == "toss serve: whistled"
      and stops_at(report, 1_583_365)
      and report.flights[1].launch_speed is not none
      and report.flights[1].net_crossing is none
  })
}

test "a whistled serve starts no rally if too little of it is left for a flight" {
  report = split(sketch([ace]), whistles: [whistle(1.33)])
  expect story(report) == "unknown: whistled" and stops_at(report, 1_300_026)
  expect story(split(hidden(sketch([ace]), 0.0, 1.3), whistles: [whistle(1.33)])) == ""
}

test "a serve that's whistled just before it lands has its crossing, but no landing" {
  expect_despite_noise(sketch([ace]), [whistle(2.2)], :in_95_of_100, report => {
    story(report) == "toss serve: whistled"
      and stops_at(report, 2_183_377)
      and report.flights[1].net_crossing is not none
  })
}

test "a hidden serve has no landing if that would be estimated after the whistle" {
  (seconds, expected) = each((2.28, "toss serve: whistled"), (2.32, "toss serve: left ace"))
  expect story(split(hidden(sketch([ace]), 2.22, 2.3), whistles: [whistle(seconds)])) == expected
}

test "a ball that landed before the whistle keeps its call and its result" {
  expect_despite_noise(sketch([ace]), [whistle(each(2.35, 3.0))], :in_95_of_100, report => {
    story(report) == "toss serve: left ace" and report.floor_contacts.map(it => it.call) == [:in]
  })
}

test "a whistle before the serve, or during its toss, changes nothing" {
  frames = sketch([later(ace, 2.0)])
  whistles = [whistle(each(1.0, 2.6))]
  expect changes_nothing(frames, whistles)
  expect_despite_noise(frames, whistles, :in_95_of_100, report => {
    story(report) == "toss serve: left ace"
  })
}

test "a second whistle changes nothing, and the next serve starts a rally" {
  frames = sketch([kill, later(ace, 6.5)])
  expect_despite_noise(frames, [whistle(4.4), whistle(5.0)], :in_95_of_100, report => {
    story(report) == "toss serve pass set: whistled; toss serve: left ace"
      and is_stopped_in_set(report)
  })
}

test "a whistled rally whose ball was lost ends there" {
  expect_despite_noise(hidden(sketch([kill]), 3.0, 4.9), [whistle(4.5)], :in_95_of_100, report => {
    story(report) == "toss serve pass: whistled" and stops_at(report, 2_983_393)
  })
}

test "a rally is no longer under way once its ball has been lost for 3 s" {
  (seconds, ending) = each((5.95, "whistled"), (6.0, "nobody unknown"))
  expect story(split(hidden(sketch([kill]), 3.0, 6.0), whistles: [whistle(seconds)]))
    == "toss serve pass: {ending}"
}

test "a whistle that's refused changes nothing" {
  seed = each(-1..100)
  frames = if seed < 0 { sketch([kill]) } else { with_noise(sketch([kill]), seed) }
  var splitter = Splitter(Settings {}), reports = List<Report>()
  expect splitter.whistle(moment(0.0)) fails :before_any_frame
  for frame in frames {
    reports.push(splitter.push(frame.time, frame.positions))
    if frame.time == whistle(4.4).told {
      expect splitter.whistle(moment(3.3)) fails :too_early
      expect splitter.whistle(moment(4.5)) fails :too_late
    }
  }

  expect reports + [splitter.finish()] == replay(frames).reports
  if seed < 0 { expect story(split(frames)) == the_kill }
}

test "a touch with too few sightings before the whistle is left out" {
  (seconds, kinds, end) =
    each((3.76, "toss serve pass", 3_700_074), (3.77, "toss serve pass set", 3_766_742))

  report = split(sketch([kill]), whistles: [whistle(seconds)])
  expect story(report) == "{kinds}: whistled" and stops_at(report, end)
}

test "a touch that was reported before we were told stays, with the shortest flight after it" {
  report = split(sketch([kill]), whistles: [whistle(each(3.5, 3.72), told: 4.2)])
  expect story(report) == "toss serve pass set: whistled" and stops_at(report, 3_766_742)
}

test "a rally that was reported before we were told stays as it was" {
  frames = sketch([ace + [(3.3, point(14.0, 3.0, floor_height))]])
  expect changes_nothing(frames, [whistle(2.2, told: 2.8)])
}

test "a whistle that's too late to stop a rally is answered with its number" {
  frames = sketch([kill + [(6.25, point(-16.0, -8.0, floor_height))]], 14s)
  (blast, answer, result) = each<(Blast, Int?, Str)>(
    (whistle(5.1, told: 5.5), 1, "right kill"),
    (whistle(5.3, told: 5.5), none, "right kill"),
    (whistle(5.1, told: 5.2), none, "whistled"),
  )

  seed = each(-1..100)
  seen = if seed < 0 { frames } else { with_noise(frames, seed) }
  expect replay(seen, whistles: [blast]).answers == [answer]
  expect story(split(seen, whistles: [blast])) == "toss serve pass set attack: {result}"
}

// The serve is hit at 1.3 s, and lands at 1.9 s.
const quick_serve: List<Waypoint> =
  tossed + [(1.9, point(7.0, 2.0, floor_height)), (2.9, point(23.0, 4.0, floor_height))]

test "every late whistle from the serve's hit until just before the landing is answered" {
  frames = sketch([later(quick_serve, 1.0), later(quick_serve, 6.0)])
  serve = split(frames).flights[3]
  whistles = [serve.start.time - 1us, serve.start.time, serve.end.time - 1us, serve.end.time].map(
    time => Blast { time, told: whistle(8.2).told }
  )

  expect replay(frames, whistles: whistles).answers == [none, 2, 2, none]
}

test "a late whistle is answered with its own rally once the next has started, or landed too" {
  next = later(quick_serve[1..], 0.66).map(it => (it.0, Point { ..it.1, y: it.1.y - 4.0 }))
  frames = sketch([quick_serve, next])
  expect split(frames).floor_contacts.map(it => it.time < moment(2.6)) == [true, true]
  expect replay(frames, whistles: [whistle(1.85, told: each(2.4, 2.8))]).answers == [1]
}

test "a whistle still counts if the frames stop just after it" {
  frames = sketch([kill]).filter(it => it.time <= whistle(4.4).told)
  expect is_stopped_in_set(split(frames, whistles: [whistle(4.4)]))
}

test "for 5 s after a whistle, a ball that's thrown across starts no rally" {
  (thrown_at, rallies) = each((9.3, 1), (9.5, 2))
  throw = later(thrown_across, thrown_at)
  expect split(sketch([kill, throw]), whistles: [whistle(4.4), whistle(5.0)]).rallies.size
    == rallies
}
