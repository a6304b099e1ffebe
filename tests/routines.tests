// Serves that come after the server has caught the ball, and perhaps dribbled it.

import /src/court { Point }
import /src/ledger { Report }
import ./feed { Blast, Frame, changes_nothing, replay, split }
import ./gym { floor_height, point }
import ./noise { expect_despite_noise }
import ./plays { ace, far_toss, kill, spiked, the_kill }
import ./sketch { Waypoint, add_hold, held_between, hidden, later, moment, sketch, whistle }
import ./story { story }

fn at_server(z: F64) -> Point { point(-10.6, 0.0, z) }

// The kill's bounce gets to the next server.
const kill_to_server: List<Waypoint> = kill + [(6.4, at_server(1.2))]

fn two_dribbles(from: F64) -> List<Waypoint> {
  (down, up) = (at_server(floor_height), at_server(1.1))
  later([(0.2, down), (0.5, up), (0.7, down), (1.0, up)], from)
}

// The kill's bounce is dribbled twice, and is held from 7.4 s until it's tossed for an ace.
fn routine(tossed_at: F64) -> List<Frame> {
  held_between([kill_to_server + two_dribbles(6.4), later(ace, tossed_at)])
}

// Rally 2 is an ace, with a speed. Its toss has at most one sighting from before it left the hands.
fn is_ace_after(report: Report, first_rally: Str, tossed_at: F64) -> Bool {
  [toss, serve] = report.flights.filter(it => it.rally == 2)[..] else return false
  story(report) == "{first_rally}; toss serve: left ace"
    and -17ms <= toss.start.time - moment(tossed_at) <= 100ms
    and serve.launch_speed is not none
}

fn expect_jump_serve(frames: [Frame], first_rally: Str, tossed_at: F64, whistles: [Blast] = []) {
  expect_despite_noise(frames, whistles, :in_98_of_100, report => {
    is_ace_after(report, first_rally, tossed_at)
  })

  speed = split(frames, whistles: whistles).flights.last()?.launch_speed else panic("it has one")
  expect (speed.meters_per_second * 3.6).is_near(57.0, 1.0)
}

test "a kill's bounce that's dribbled, held and served starts the next rally" {
  tossed_at = each(7.7, 7.8, 7.9, 8.4)
  frames = routine(tossed_at)
  expect_jump_serve(frames, the_kill, tossed_at)
}

test "a ball that's dribbled, held and served starts the next rally if the hold is hidden" {
  frames = routine(tossed_at: 7.8)
  expect_jump_serve(hidden(frames, 7.4, 7.8), the_kill, tossed_at: 7.8)
}

test "a ball that's held before its dribbles too, and served from behind the line, starts a rally" {
  frames = held_between([
    kill_to_server,
    [(6.7, at_server(1.2))] + two_dribbles(6.7),
    [(8.0, at_server(1.5)), (8.7, point(-10.0, 0.0, 3.0)), (10.0, point(7.0, 2.0, floor_height))],
  ])

  expect_despite_noise(frames, [], :in_98_of_100, report => {
    is_ace_after(report, the_kill, tossed_at: 8.0)
  })
}

test "a ball that a teammate bounces to the server is served into the next rally" {
  throw: List<Waypoint> = [
    (0.0, point(-3.0, 1.0, 1.5)),
    (1.1, point(-7.5, 0.0, floor_height)),
    (1.9, at_server(1.1)),
  ]

  frames = held_between([throw + two_dribbles(1.9), later(ace, 3.2)])
  expect_jump_serve(frames, "unknown: nobody unknown", tossed_at: 3.2)
}

test "a whistled serve that's passed to the server, with no dribble, is served into a new rally" {
  path = far_toss + [(2.3, point(-7.0, 2.0, 0.8)), (3.5, at_server(1.2))]
  tossed_at = each(3.8, 3.9, 4.0, 4.1)
  frames = held_between([path, later(ace, tossed_at)])
  expect_jump_serve(frames, "toss serve: whistled", tossed_at, [whistle(1.6)])
}

test "a kill's bounce that nobody holds starts none, though it's bumped up and hit like a serve" {
  frames = sketch([kill_to_server + later(ace[1..], 6.4)], 14s)
  expect_despite_noise(frames, [], :in_98_of_100, report => story(report) == the_kill)
}

// A teammate's throw, which is still in play when it gets to the server.
const thrown: List<Waypoint> = [(0.0, point(-3.0, 1.0, 1.5)), (1.6, at_server(1.2))]
const the_throw = "unknown: nobody unknown"

test "a throw that's caught and held isn't touched or bounced, wherever its arc meets the toss" {
  tossed_at = each(1.9, 2.0)
  frames = held_between([thrown, later(ace, tossed_at)])
  expect_jump_serve(each(frames, hidden(frames, 1.6, tossed_at)), the_throw, tossed_at)
}

test "a toss has no position from over half a frame before it left the hands" {
  tossed_at = 7.8 + F64(each(0..8)) * 0.002
  report = split(routine(tossed_at))
  expect -8ms <= report.rallies[1].start - moment(tossed_at) <= 17ms
}

test "whistles to end the point, and for the next serve during its hold, change nothing" {
  (frames, whistles) = (routine(tossed_at: 7.8), [whistle(5.6), whistle(7.6)])
  expect replay(frames, whistles: whistles).answers == [none, none]
  expect changes_nothing(frames, whistles)
  expect story(split(frames, whistles: whistles)) == "{the_kill}; toss serve: left ace"
}

test "one stray in a short hold is rejected, and the serve still starts its own rally" {
  var frames = routine(tossed_at: 7.7)
  edit frame = frames.first_where(it => it.time.micros() == 7_550_151) else panic("it's a frame")
  frame.positions[0].y = 0.4

  report = split(frames)
  expect story(report) == "{the_kill}; toss serve: left ace"
  expect report.rejected.any(it => it.time.micros() == 7_550_151 and it.position.y == 0.4)
}

test "a toss starts no rally if the frames stop before it's hit" {
  expect story(split(routine(tossed_at: 7.8).filter(it => it.time < moment(8.6)))) == the_kill
}

test "a serve ends unseen, with no winner, if the frames stop while it's in the air" {
  report = split(routine(tossed_at: 7.8).filter(it => it.time < moment(9.6)))
  expect story(report) == "{the_kill}; toss serve: nobody unknown"
  expect report.floor_contacts.map(it => it.rally) == [1]

  end = report.flights.last()?.end else panic("there are flights")
  expect (end.kind, end.time.micros()) == (:unseen, 9_583_525)
}

test "a hold of 50 ms is a touch" {
  frames = routine(tossed_at: 7.45)
  expect_despite_noise(frames, [], :in_98_of_100, report => story(report) == the_kill)
}

test "a bounce that's hidden, and heads out fast, is no toss" {
  path = spiked + [
    (5.25, point(-8.5, -2.0, floor_height)),
    (6.05, point(-17.0, -7.0, 2.3)),
    (8.0, point(5.0, 0.0, floor_height)),
  ]

  expect story(split(hidden(sketch([path]), 5.05, 5.45))) == the_kill
}

// The spike is dug up behind the end line, and is then hit as a serve would be.
const dug_deep: List<Waypoint> = spiked + [(5.35, point(-9.6, 0.0, 0.8))] + later(ace[1..], 5.35)
const one_rally = "toss serve pass set attack pass attack: left kill"

test "a deep dig that's hidden isn't a catch" {
  expect story(split(hidden(sketch([dug_deep]), each(5.1, 5.2, 5.3), 5.6))) == one_rally
}

test "a deep dig isn't a catch beside a spare that someone holds still" {
  var frames = sketch([dug_deep])
  spare = point(-9.7, -0.25, 0.85)
  add_hold(edit frames, (4.0, spare), (7.0, spare))
  expect story(split(frames)) == one_rally
}

test "a dead ball that's dribbled as it falls, and then bumped up and hit, starts no rally" {
  down = at_server(floor_height)
  dribbles: List<Waypoint> = [
    (6.6, down),
    (7.1, at_server(0.9)),
    (7.3, down),
    (7.6, at_server(1.0)),
  ]
  frames = sketch([kill_to_server + dribbles + later(ace[1..], 7.6)], 14s)
  expect_despite_noise(frames, [], :in_98_of_100, report => story(report) == the_kill)
}
