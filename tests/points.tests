// Whole points, and how they're called.

import /src/lines { Call }
import /src/settings { Settings }
import ./feed { Frame, split }
import ./gym { floor_height, point, toss }
import ./noise { expect_despite_noise }
import ./plays { ace, kill, passed, set_up, spiked, thrown_across, thrown_to_server, tossed }
import ./sketch { Waypoint, add_path, hidden, later, sketch, turned }
import ./story { story }

const serve_flights = "toss left, serve left"
const built_up = "toss left, serve left, pass right, set right"

// The ball follows a path, and then lands at (x, y).
fn landing(path: [Waypoint], seconds: F64, x: F64, y: F64) -> List<Frame> {
  sketch([path + [(seconds, point(x, y, floor_height))]])
}

const no_winner = "nobody unknown"

fn swap_sides(text: Str) -> Text {
  text.replace("left", "?").replace("right", "left").replace("?", "right")
}

// The point is called like this with no noise, from either end, and in 95 runs of 100 with noise.
fn expect_point(frames: [Frame], flights: Str, call: Call, result: Str) {
  expected = "{flights}: {call.name}, {result}"
  expect_despite_noise(frames, [], :in_95_of_100, report => story(report, :full) == expected)
  expect story(split(turned(frames)), :full) == swap_sides(expected)
}

fn expect_margin(frames: [Frame], margin: F64, doubt: F64) {
  found = split(frames).floor_contacts[0]
  expect found.margin.is_near(margin, 0.03) and found.doubt.is_near(doubt, 1e-9)
}

test "a serve that lands in, on the line or out" {
  (x, y, margin, call, result) = each(
    (7.0, 2.0, 2.05, Call.in, "left ace"),
    (9.05, 2.0, 0.0, Call.too_close, no_winner),
    (9.35, 4.9, -0.48, Call.out, "right serve_error"),
  )

  frames = landing(tossed, 2.3, x, y)
  expect_point(frames, serve_flights, call, result)
  expect_margin(frames, margin, doubt: 0.1)
}

test "a serve whose landing is hidden" {
  (x, margin, call, result) =
    each((8.88, 0.17, Call.too_close, no_winner), (7.0, 2.05, Call.in, "left ace (estimate)"))

  frames = hidden(landing(tossed, 2.3, x, 2.0), 2.24, 2.3)
  expect_point(frames, serve_flights, call, result)
  expect_margin(frames, margin, doubt: 0.35)
}

test "a serve into the net" {
  (y_at_net, y, call) = each((0.5, 0.5, Call.in), (4.0, 5.5, Call.out))
  frames = landing(tossed + [(1.9, point(-0.1, y_at_net, 2.1))], 2.5, -1.0, y)
  expect_point(frames, "{serve_flights}, net", call, "right serve_error")
}

test "a spike that lands in" {
  expect_point(sketch([kill]), "{built_up}, attack right", :in, "right kill")
}

test "a spike that's dug onto the diggers' own line" {
  frames = landing(spiked + [(5.25, point(-7.0, -2.0, 0.8))], 6.45, -9.05, -3.0)
  expect_point(frames, "{built_up}, attack right, pass left", :too_close, "right kill")
}

test "a spike that's blocked in or out" {
  (seconds, x, y, call, result) =
    each((5.5, 3.0, 2.0, Call.in, "left block"), (5.9, 2.0, 7.0, Call.out, "right kill"))

  path = set_up + [(4.8, point(3.0, 3.0, 3.25)), (5.0, point(0.1, 3.0, 2.9))]
  expect_point(landing(path, seconds, x, y), "{built_up}, attack right, block left", call, result)
}

test "a spike that's blocked too soon to be seen" {
  (seconds, x, y, call, result) = each(
    (5.34, 3.0, 2.0, Call.in, "left block"),
    (5.74, 2.0, 7.0, Call.out, "right kill (estimate)"),
  )

  frames = landing(spiked + [(4.84, point(0.1, 3.3, 2.9))], seconds, x, y)
  expect_point(frames, "{built_up}, block left", call, result)

  report = split(frames)
  expect report.rallies.map(it => (it.flight_count, it.touch_count)) == [(5, 3)]
  expect report.flights[3].end.kind == :unseen and report.flights[4].start.kind == :unseen
}

test "a free ball that crosses outside the antenna, or inside it" {
  (y, result) = each((8.0, "left error"), (3.0, "right kill"))
  frames = landing(passed + [(3.9, point(4.0, y, 1.0))], 5.7, -6.0, 3.0)
  expect_point(frames, "{serve_flights}, pass right, free_ball right", :in, result)
}

test "a spike that goes out after the ball was lost" {
  frames = hidden(landing(spiked, 5.35, -11.0, -2.0), 3.6, 4.9)
  expect_point(frames, "{serve_flights}, pass right, unknown", :out, no_winner)
}

test "a ball that's thrown across the court" {
  expect_point(sketch([thrown_across]), "unknown", :in, no_winner)
}

test "a rally whose ball is never seen to land has no winner" {
  expect story(split(hidden(sketch([ace]), 2.0, 2.3)), :full) == "{serve_flights}: {no_winner}"
}

test "a rally's serve and flights don't count in the next" {
  (lost_from, first) = each((2.3, "in, left ace"), (2.0, no_winner))
  var frames = hidden(sketch([ace]), lost_from, 2.3)
  add_path(edit frames, later(thrown_across, 8.0))
  expect story(split(frames), :full) == "{serve_flights}: {first}; unknown: in, {no_winner}"
}

test "a toss is named while another ball is lost, whether or not it gets over the court" {
  hit = point(each(-8.5, -9.4), 0.0, 3.3)
  serve: List<Waypoint> = [
    (3.5, point(-10.6, 0.0, 1.5)),
    (4.8, hit),
    (5.8, point(7.0, 2.0, floor_height)),
  ]

  expect story(split(sketch([thrown_to_server, serve])), :full)
    == "unknown: {no_winner}; {serve_flights}: in, left ace"
}

test "a toss stays one when the next flight turns out to be a pass" {
  frames = landing(tossed + [(2.3, point(-1.5, 0.0, 2.0))], 3.9, 6.0, 0.0)
  expect story(split(frames), :full) == "toss left, pass left, free_ball left: in, {no_winner}"
}

test "a first flight that leads to a slow ball is no toss" {
  expect story(split(landing(tossed, 2.8, -3.0, 0.0)), :full)
    == "unknown, unknown left: in, {no_winner}"
}

test "a spike that opens a rally, and is dug back as hard as a serve, is no toss" {
  frames = landing([(0.0, point(0.9, 3.5, 3.25)), (0.5, point(-7.5, 0.0, 0.8))], 2.2, 6.0, 0.0)
  expect story(split(frames), :full) == "unknown, free_ball left: in, {no_winner}"
}

test "a serve that lands just past a corner is called by its distance from the corner" {
  (x, y, margin, call, result) = each(
    (9.13, 4.63, -0.13, Call.out, "right serve_error"),
    (9.08, 4.58, -0.06, Call.too_close, no_winner),
  )

  report = split(sketch([tossed + [(2.3, point(x, y, floor_height))]], 14s))
  expect story(report, :full) == "{serve_flights}: {call.name}, {result}"
  expect report.floor_contacts[0].margin.is_near(margin, 0.01)
}

test "a serve that crosses 2.33 m up is an ace with the women's net, and an error with the men's" {
  (net_height, result) = each((2.24, "left ace"), (2.43, "right serve_error"))
  frames = sketch([tossed + [(2.1, point(7.0, 2.0, floor_height))]], 14s)
  expect story(split(frames, Settings { net_height }), :full) == "{serve_flights}: in, {result}"
}
