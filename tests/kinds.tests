// A plain model of how flights are named, which goes only by what was reported.

import /src/court { Side }
import /src/flight { Flight }
import /src/naming { FlightKind }

pub fn check_kinds(flights: [Flight], top: F64) {
  for rally in flights.chunks_by(it => it.rally) {
    for i, flight in rally {
      expect (flight.kind, flight.side) == expected_name(rally, i, top)
    }
  }
}

fn expected_name(rally: [Flight], i: Int, top: F64) -> (FlightKind, Side?) {
  (flight, before) = (rally[i], rally.get(i - 1))
  (start, end) = (flight.start, flight.end)
  (own, opposite) = (
    if start.position.x < 0.0 { Side.left } else { Side.right },
    if before?.side == :left { Side.right } else { Side.left },
  )

  is_unseen = start.kind == :unseen
  is_soon = i > 0 and start.time <= rally[i - 1].end.time + 250ms
  is_at_net = (start.kind == :touch and start.position.x.abs() <= 0.3)
    or (is_unseen and start.position.x.abs() <= 0.5 and is_soon)

  crosses = flight.net_crossing is not none
  closing =
    (start.position.x.abs() - end.position.x.abs()) / (end.time - start.time).float_seconds()
  is_driven = end.position.x.abs() <= 0.3 and closing >= 5.0

  // A serve loses its mark if it turns out to be a pass, and then the report can't say whether its
  // launch was a serve's.
  is_toss = i == 0
    and rally.size > 1
    and end.kind == :touch
    and (rally[1].is_serve or (flight.kind == :toss and rally[1].end.kind == :touch))

  rules: List<(Bool, FlightKind, Side?)> = [
    (flight.is_serve, :serve, own),
    (is_toss, :toss, own),
    (is_at_net and start.position.z < top + 0.15, :net, none),
    (is_at_net and before?.kind == :attack, :block, opposite),
    (is_at_net and is_unseen and before?.side is not none, :block, opposite),
    (is_unseen, :unknown, none),
    (start.position.z > top and (crosses or is_driven), :attack, own),
    (crosses, :free_ball, own),
    (before?.kind == :pass, :set, own),
    (before?.kind == :unknown, :unknown, own),
  ]

  (_, kind, side) = rules.first_where(it => it.0) else return (:pass, own)
  (kind, side)
}
