// Serves that come while the last rally's ball is still lost, and other balls that turn up then.

import random
import /src/court { Point }
import /src/ledger { Report }
import /src/settings { Settings }
import ./feed { Frame, hide, split }
import ./gym { at_ms, between, floor_height, point }
import ./noise { expect_despite_noise, with_noise }
import ./plays { ace, lone_set, thrown_to_server }
import ./sketch { Waypoint, add_path, is_seen_to_land, later, moment, sketch, turned }
import ./story { story }

const landing_spot = point(7.0, 2.0, floor_height)

fn is_throw_then_ace(report: Report, lands_at: F64, speed: F64) -> Bool {
  story(report, :ends) == "unseen; touch, serve floor"
    and report.rallies.map(it => (it.touch_count, it.ends_on_floor)) == [(0, false), (1, true)]
    and report.rallies[0].end == report.flights[0].end.time
    and is_seen_to_land(report, (lands_at, landing_spot))
    and report.flights[2].launch_speed is some(launch)
    and launch.meters_per_second.is_near(speed, 0.5)
    and not launch.is_estimate
}

test "a quick serve whose toss gets over the court starts its own rally" {
  frames = sketch([thrown_to_server, later(ace, 3.5)])
  expect_despite_noise(frames, [], :in_98_of_100, report => {
    is_throw_then_ace(report, lands_at: 5.8, speed: 15.7)
      and report.flights[2].net_crossing?.clearance.is_near(0.23, 0.1) == true
  })
}

test "a quick serve whose toss stays behind the end line starts its own rally" {
  frames = sketch([
    thrown_to_server,
    [(3.5, point(-10.0, 0.0, 1.5)), (4.2, point(-9.4, 0.0, 3.0)), (5.3, landing_spot)],
  ])

  expect_despite_noise(frames, [], :in_98_of_100, report => {
    is_throw_then_ace(report, lands_at: 5.3, speed: 15.3)
  })
}

// It's lost at 1.46 s, on its way to (-8.3, -2.8, 0.8).
fn after_lost_spike(path: [Waypoint]) -> List<Frame> {
  var frames = sketch([lone_set + [(1.55, point(-8.3, -2.8, 0.8))], path])

  hide(edit frames, at_ms(1460), at_ms(1550))
  frames
}

test "a lost ball that's bumped over from the back stays in its rally" {
  frames = after_lost_spike([
    (2.9, point(-10.6, -2.0, 1.5)),
    (4.2, point(-8.5, -1.0, 1.0)),
    (5.9, point(5.0, 0.0, floor_height)),
  ])

  expect_despite_noise(frames, [], :in_98_of_100, report => {
    story(report, :ends) == "touch, unseen, touch, floor"
  })
}

test "a lost ball that's set to the back row, and hit from there, stays in its rally" {
  frames = after_lost_spike([
    (2.9, point(-4.0, 0.0, 2.4)),
    (4.2, point(-7.5, -1.0, 3.1)),
    (5.2, point(7.0, 0.0, floor_height)),
  ])

  expect_despite_noise(frames, [], :in_98_of_100, report => {
    story(report, :ends) == "touch, unseen, touch, floor"
  })
}

type GapMs = Int where 200 <= it <= 2000

// The toss comes while the splitter still waits for the other ball, or has given up on it, or is
// about to end its rally. It may be over the court, or get there, or stay behind the line.
test "a serve that's tossed and hit starts its own rally, whenever another ball was lost" (
  max_gap: GapMs,
  is_hit_hidden: Bool,
  seed: u32,
) {
  var rng = random.new(seed)

  // The server stands clear of the other ball's arc. Arcs that meet are a hidden touch.
  y = between(edit rng, 1.5, 4.0) * if rng.chance(0.5) { 1.0 } else { -1.0 }
  tossed_at = between(edit rng, 1.2, 4.6)
  from = point(-between(edit rng, 8.6, 12.0), y, 1.5)
  hit_at = tossed_at + between(edit rng, 0.8, 1.5)
  hit = point(min(from.x + between(edit rng, 0.0, 2.5), -7.2), y, between(edit rng, 2.2, 3.4))
  lands_at = hit_at + between(edit rng, 0.9, 1.4)
  landing = point(between(edit rng, 4.0, 8.5), between(edit rng, -4.0, 4.0), floor_height)

  var frames = sketch([thrown_to_server])
  hide(edit frames, at_ms(1200), at_ms(1700))
  add_path(edit frames, [(tossed_at, from), (hit_at, hit), (lands_at, landing)])
  if is_hit_hidden {
    hide(edit frames, moment(hit_at - 0.07), moment(hit_at + 0.07))
  }

  if rng.chance(0.5) { frames = turned(frames) }
  report = split(with_noise(frames, seed), Settings { max_gap: max_gap * 1ms })
  expect story(report, :ends) == "unseen; touch, serve floor"
  expect report.rallies.map(it => it.ends_on_floor) == [false, true]
  expect report.rallies[0].end < at_ms(1200)
  expect (report.rallies[1].start - moment(tossed_at)).abs() <= 100ms
}

// After the throw, a ball is first seen at `from`, is hit `seconds` later, and goes on for 1.2 s.
fn after_throw(from: Point, seconds: F64, hit: Point, to: Point) -> List<Frame> {
  frames = sketch([thrown_to_server, [(3.2, from), (3.2 + seconds, hit), (4.4 + seconds, to)]])
  with_noise(each(frames, turned(frames)), each(0..3))
}

const new_rally = "unseen; touch, serve floor"
const same_rally = "unseen, touch, floor"

test "a quick serve's toss is first seen 8.5 m or more from the net" {
  (x, expected) = each((-8.6, new_rally), (-8.4, same_rally))
  frames = after_throw(point(x, 0.0, 1.5), 1.0, point(-8.0, 0.0, 3.0), landing_spot)
  expect story(split(frames), :ends) == expected
}

test "a quick serve's toss is first seen on its way up" {
  // In the 0.5 s before its hit, a ball that's at its highest falls by 1.23 m.
  (z, is_new) = each((3.9, true), (4.55, false))
  (x, otherwise) = each((-8.8, same_rally), (-9.6, "unseen, floor"))
  frames = after_throw(point(x, 0.0, z), 0.5, point(x, 0.0, 3.0), landing_spot)
  expect story(split(frames), :ends) == if is_new { new_rally } else { otherwise }
}

test "a quick serve's toss is hit at least 2 m up" {
  (z, is_new) = each((2.1, true), (1.9, false))
  (x, otherwise) = each((-8.8, same_rally), (-9.6, "unseen, floor"))
  frames = after_throw(point(x, 0.0, 1.5), 1.0, point(x, 0.0, z), landing_spot)
  expect story(split(frames), :ends) == if is_new { new_rally } else { otherwise }
}

test "a quick serve is hit 7 m or more from the net, and leaves toward it at 6 m/s or more" {
  (x, speed, expected) = each(
    (-7.15, 12.0, new_rally),
    (-6.85, 12.0, same_rally),
    (-8.0, 6.3, new_rally),
    (-8.0, 5.7, same_rally),
  )

  to = point(x + 1.2 * speed, 2.0, floor_height)
  expect story(split(after_throw(point(-9.0, 0.0, 1.5), 1.0, point(x, 0.0, 3.0), to)), :ends)
    == expected
}

test "what follows a toss isn't marked as a serve if it's played again on its own side" {
  x = each(-8.8, -9.6)
  frames = sketch([
    thrown_to_server,
    [
      (3.2, point(x, 0.0, 1.5)),
      (4.2, point(x, 0.0, 2.6)),
      (5.2, point(-1.5, 0.0, 2.6)),
      (6.6, landing_spot),
    ],
  ])

  expect story(split(with_noise(frames, each(0..3))), :ends) == "unseen; touch, touch, floor"
}

test "a spare that's tossed and hit beside the court leaves the lost ball's rally alone" {
  frames = sketch([
    thrown_to_server,
    [(2.2, point(-10.0, 6.0, 1.5)), (3.0, point(-9.4, 6.0, 3.0)), (4.0, point(5.0, 6.0, 0.2))],
    [(4.5, point(3.0, 0.0, 2.0)), (5.5, landing_spot)],
  ])

  expect story(split(with_noise(frames, each(0..3))), :ends) == "unseen, floor"
}
