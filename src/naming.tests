import ./flight { ContactKind }
import /tests/gym { at_ms, point }

fn contact(kind: ContactKind, ms: Int, x: F64, z: F64) -> Contact {
  Contact { kind, time: at_ms(ms), position: point(x, 0.0, z), is_estimate: kind == :unseen }
}

// A flight that ended at 0 ms.
fn earlier(kind: FlightKind, side: Side?) -> Summary {
  start = contact(:touch, -1000, 3.0, 3.0)
  Summary { kind, side, start, end: contact(:touch, 0, 0.0, 3.0), net_crossing: none }
}

fn name_of(start: Contact, end: Contact, previous: Summary?, net_height: F64 = 2.43) -> Text {
  crossing: NetCrossing? = if side_of(start.position) != side_of(end.position) {
    NetCrossing {
      time: end.time,
      position: point(0.0, 0.0, 3.0),
      clearance: 0.5,
      is_estimate: false,
    }
  } else {
    none
  }

  (kind, side) = name(start, end, crossing, role: :other, previous, net_height)
  if side is some(it) { "{kind.name} {it.name}" } else { "{kind.name}" }
}

fn lands(x: F64) -> Contact { contact(:floor, 1000, x, 0.105) }

test "a serve or a toss is one wherever it starts" {
  start = contact(each(ContactKind.touch, :unseen), 0, -0.1, 2.0)
  previous = earlier(:attack, :right)
  expect name(start, lands(3.0), none, :serve, previous, 2.43) == (:serve, :left)
  expect name(start, lands(3.0), none, :toss, previous, 2.43) == (:toss, :left)
}

test "a touch is at the net within 30 cm of it, on either side" {
  (x, expected) =
    each((0.3, "block left"), (-0.3, "block left"), (0.31, "pass right"), (-0.31, "pass left"))

  expect name_of(contact(:touch, 0, x, 2.9), lands(10.0 * x), earlier(:attack, :right)) == expected
}

test "an unseen start is at the net within 50 cm of it, and 0.25 s of the flight before" {
  (ms, x, expected) = each(
    (250, 0.5, "block left"),
    (250, -0.5, "block left"),
    (251, 0.5, "unknown"),
    (250, 0.51, "unknown"),
    (250, -0.51, "unknown"),
  )

  expect name_of(contact(:unseen, ms, x, 2.9), lands(3.0), earlier(:set, :right)) == expected
}

test "a rally's first flight doesn't start at the net" {
  expect name_of(contact(:unseen, 0, 0.1, each(2.0, 2.9)), lands(3.0), none) == "unknown"
}

test "a ball comes off the net lower than 15 cm above the top that the caller set" {
  net_height = each(2.24, 2.43)
  (above, expected) = each((-1.0, "net"), (0.149, "net"), (0.15, "block right"))
  start = contact(each(ContactKind.touch, :unseen), 0, -0.1, net_height + above)
  expect name_of(start, lands(-3.0), earlier(:attack, :left), net_height) == expected
}

test "a touch high at the net is a block only after an attack" {
  previous = earlier(each(FlightKind.serve, :set, :free_ball, :block), :right)
  expect name_of(contact(:touch, 0, 0.2, 3.0), lands(-5.0), previous) == "attack right"
}

test "an unseen start high at the net is a block only after a flight that has a side" {
  start = contact(:unseen, 50, 0.2, 3.0)
  expect name_of(start, lands(3.0), earlier(:unknown, :left)) == "block right"
  expect name_of(start, lands(3.0), earlier(each(FlightKind.net, :unknown), none)) == "unknown"
}

test "a ball that crosses is an attack from above the net's top, and otherwise a free ball" {
  net_height = each(2.24, 2.43)
  (above, expected) = each((0.01, "attack left"), (0.0, "free_ball left"))
  start = contact(:touch, 0, -2.0, net_height + above)
  expect name_of(start, lands(3.0), earlier(:pass, :left), net_height) == expected
}

test "a ball that doesn't cross is an attack if it ends within 30 cm, having closed at 5 m/s" {
  (z, ms, x, expected) = each(
    (3.0, 500, 0.25, "attack"),
    (3.0, 501, 0.25, "set"),
    (3.0, 200, 0.3, "attack"),
    (3.0, 200, 0.31, "set"),
    (2.4, 200, 0.25, "set"),
  )

  (sign, side) = each((1.0, Side.right), (-1.0, Side.left))
  (start, end) = (contact(:touch, 0, sign * 2.75, z), contact(:touch, ms, sign * x, 2.9))
  expect name_of(start, end, earlier(:pass, side)) == "{expected} {side.name}"
}

test "an ordinary touch is a set after a pass, unknown after an unknown, and otherwise a pass" {
  kind = each(FlightKind.all)
  expected = match kind {
    :pass => "set right"
    :unknown => "unknown right"
    else => "pass right"
  }

  expect name_of(contact(:touch, 0, 5.0, 1.0), lands(2.0), earlier(kind, :right)) == expected
}

expect side_of(point(each(0.0, -0.0), 0.0, 3.0)) == :right
