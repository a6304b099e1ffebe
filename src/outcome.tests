import ./flight { Contact, ContactKind, NetCrossing }
import ./naming { FlightKind }
import ./settings { Settings }
import /tests/gym { at_ms, floor_height, point }

fn contact(kind: ContactKind) -> Contact {
  Contact { kind, time: at_ms(0), position: point(0.0, 0.0, 3.0), is_estimate: kind == :unseen }
}

fn flight(kind: FlightKind, side: Side? = none) -> Summary {
  Summary { kind, side, start: contact(:touch), end: contact(:touch), net_crossing: none }
}

fn crossing(take summary: Summary, y: F64, z: F64) -> Summary {
  position = point(0.0, y, z)
  summary.net_crossing = NetCrossing {
    time: at_ms(0),
    position,
    clearance: 0.0,
    is_estimate: false,
  }

  summary
}

// Left serves, these flights follow, and the ball lands in the middle of the court's width.
fn after_serve(flights: [Summary], x: F64, is_estimate: Bool = false, net: F64 = 2.43) -> Outcome {
  landing = Contact { ..contact(:floor), position: point(x, 0.0, floor_height), is_estimate }
  Outcome([flight(:serve, :left)] + flights, FloorContact(1, landing, Settings {}), net)
}

fn won(winner: Side, ending: Ending) -> Outcome { Outcome { winner, ending } }

test "there's no winner within the doubt of the center line" {
  (is_estimate, doubt) = each((false, 0.1), (true, 0.35))
  expect after_serve([flight(:net)], each(doubt, -doubt), is_estimate) == Outcome {}
  expect after_serve([flight(:net)], doubt + 0.001, is_estimate).winner == :left
  expect after_serve([flight(:net)], -doubt - 0.001, is_estimate).winner == :right
}

test "a ball that goes out off the net is only put down to the server" {
  expect after_serve([flight(:net), flight(:net)], 10.0) == won(:right, :serve_error)
  expect after_serve([flight(:attack, :right), flight(:net)], 10.0) == Outcome {}
}

test "a serve that lands in off the net is an ace" {
  expect after_serve([flight(:net)], 2.0) == won(:left, :ace)
}

test "a ball that's too close has a winner only if in and out agree" {
  expect after_serve([flight(:pass, :right)], 9.05) == won(:left, :ace)
  expect after_serve([flight(:attack, :right)], -9.05) == Outcome {}
  expect after_serve([flight(:unknown)], each(9.05, -9.05)) == Outcome {}
}

test "after a flight that ended unseen, only a ball that's in has a winner" {
  lost = Summary { ..flight(:attack, :right), end: contact(:unseen) }
  expect after_serve([lost], -5.0, is_estimate: true)
    == Outcome { winner: :right, ending: :unknown, is_estimate: true }

  expect after_serve([lost], each(-11.0, 9.05), is_estimate: true) == Outcome {}
  expect after_serve([crossing(lost, 5.0, 3.0)], -5.0, is_estimate: true) == Outcome {}
}

test "a ball is out if it crosses below the net's top or beyond an antenna, whatever the call" {
  net = each(2.24, 2.43)
  (y, z) = each((0.0, net - 0.01), (4.51, 3.0), (-4.51, 3.0))
  attack = flight(:attack, :right)
  expect after_serve([crossing(attack, y, z)], each(-5.0, -9.05, -0.05), false, net)
    == won(:left, :error)

  expect after_serve([crossing(attack, each(4.5, -4.5), net)], -5.0, false, net)
    == won(:right, :kill)
}

test "a low or wide crossing doesn't count for the net, a block, or any flight but the last" {
  attack = flight(:attack, :right)
  expect after_serve([attack, crossing(flight(:net), 0.0, 2.0)], -1.0) == won(:right, :kill)
  expect after_serve([attack, crossing(flight(:block, :left), 5.0, 3.0)], 1.0) == won(:left, :block)
  expect after_serve([crossing(attack, 5.0, 3.0), flight(:pass, :left)], -1.0) == won(:right, :kill)
}

test "a winner that needs the side of an unseen block is an estimate" {
  block = Summary { ..flight(:block, :left), start: contact(:unseen) }
  (x, is_estimate) = each((-5.0, false), (-9.05, true), (11.0, true))
  expect after_serve([flight(:set, :right), block], x)
    == Outcome { winner: :right, ending: :kill, is_estimate }

  expect after_serve([flight(:set, :right), block, flight(:pass, :left)], x) == won(:right, :kill)
}

test "the ending passes over the losers' passes and blocks, but not their sets" {
  blocked: List<Summary> = [flight(:attack, :right), flight(:block, :left), flight(:pass, :right)]
  expect after_serve(blocked, 5.0) == won(:left, :block)
  expect after_serve(blocked + [flight(:set, :right)], 5.0) == won(:left, :error)
  expect after_serve(blocked, -5.0) == won(:right, :kill)
}

test "the ending is unknown if the flight that decided the point has no side" {
  expect after_serve([flight(:unknown), flight(:net)], 5.0) == won(:left, :unknown)
  expect after_serve([flight(:unknown), flight(:unknown, :right)], 5.0) == won(:left, :error)
}
