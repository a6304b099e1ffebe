// Says how each call and each result follows from what was reported. Only proofs use it, and it
// shares no rule or limit with the code that it judges.

import ./court { Point, Side }
import ./flight { Flight, Summary }
import ./ledger { Rally }
import ./lines { FloorContact }
import ./outcome { Ending, Outcome }
import ./settings { Settings }

pub spec fn is_called_fairly(landing: FloorContact, settings: Settings) -> Bool {
  opaque

  FloorContact { margin, doubt, call, .. } = landing
  Point { x, y, .. } = landing.position
  least_doubt = max(5.0 * settings.noise, 0.03)
  identical(doubt, least_doubt + if landing.is_estimate { 0.25 } else { 0.0 })
    and (call == :in) == (margin > doubt)
    and (call == :out) == (margin < -doubt)
    and not (margin.abs() <= doubt and call != :too_close)
    // A ball whose center is on the court is never out, and one that missed it is never in.
    and not (call == :out and x.abs() <= 9.0 and y.abs() <= 4.5)
    and not (call == :in and (x.abs() > 9.05 or y.abs() > 4.55))
}

// The result is the one that a rally's flights and its landing give.
pub spec fn follows_from(
  outcome: Outcome,
  flights: [Summary],
  landing: FloorContact,
  top: F64,
) -> Bool {
  opaque

  if not any it in flights { it.kind == :serve } { return outcome == Outcome {} }

  last = flights[flights.size - 1]
  (outcome.winner == :left) == loses(:right, flights, landing, top)
    and (outcome.winner == :right) == loses(:left, flights, landing, top)
    and outcome.is_estimate
      == (outcome.winner is not none
        and (landing.is_estimate
          or (last.kind == :block and last.start.kind == :unseen and landing.call != :in)))
    and if outcome.winner is some(winner) and last.end.kind != :unseen {
      any i in 0..flights.size {
        decides(flights, i, winner) and outcome.ending == ending_by(flights[i], winner)
      }
    } else {
      outcome.ending == :unknown
    }
}

spec fn loses(side: Side, flights: [Summary], landing: FloorContact, top: F64) -> Bool {
  last = flights.last() else return false
  if is_fault(last, top) { return loses_if_out(side, flights) }

  (landing.call == :out or lands_with(side, landing))
    and (landing.call == :in or loses_if_out(side, flights))
}

spec fn is_fault(flight: Summary, top: F64) -> Bool {
  at = flight.net_crossing?.position else return false
  flight.kind != :net and flight.kind != :block and (at.z < top or at.y.abs() > 4.5)
}

spec fn lands_with(side: Side, landing: FloorContact) -> Bool {
  landing.position.x.abs() > landing.doubt and (landing.position.x < 0.0) == (side == :left)
}

spec fn loses_if_out(side: Side, flights: [Summary]) -> Bool {
  last = flights.last() else return false
  last.end.kind != :unseen
    and if any i in 0..flights.size { is_untouched_serve(flights, i) } {
      any i in 0..flights.size { is_untouched_serve(flights, i) and flights[i].side == side }
    } else {
      last.side == side
    }
}

spec fn is_untouched_serve(flights: [Summary], i: Int) -> Bool {
  0 <= i < flights.size
    and flights[i].kind == :serve
    and every j in i + 1..flights.size { flights[j].kind == :net }
}

spec fn decides(flights: [Summary], i: Int, winner: Side) -> Bool {
  0 <= i < flights.size
    and not is_passed_over(flights[i], winner)
    and every j in i + 1..flights.size { is_passed_over(flights[j], winner) }
}

spec fn is_passed_over(flight: Summary, winner: Side) -> Bool {
  is_by_losers = flight.side is some(side) and side != winner
  flight.kind == :net or (is_by_losers and (flight.kind == :pass or flight.kind == :block))
}

spec fn ending_by(flight: Summary, winner: Side) -> Ending {
  if flight.side is none { return :unknown }
  if flight.side != winner {
    return if flight.kind == :serve { :serve_error } else { :error }
  }

  if flight.kind == :serve { :ace } else if flight.kind == :block { :block } else { :kill }
}

// What mustn't happen to a team, whatever the rules above say.
pub proof fn nobody_is_robbed(
  outcome: Outcome,
  flights: [Summary],
  landing: FloorContact,
  top: F64,
) {
  require follows_from(outcome, flights, landing, top) and not flights.is_empty()

  spec last = flights[flights.size - 1]

  // It never loses by a ball that crossed fairly and came down in the other half, unless that was
  // plainly out.
  claim if landing.call != :out and not is_fault(last, top) {
    outcome.winner != if landing.position.x < 0.0 { Side.left } else { Side.right }
  }

  // It's never blamed for a ball that went out, or may have, after the cameras lost it.
  claim if landing.call != :in and last.end.kind == :unseen { outcome.winner is none }

  // Nor for one that the other team was the last to play.
  claim if landing.call != :in and last.kind != :net and last.side is some(side) {
    outcome.winner is none or outcome.winner != side
  }

  // It's never credited with an ace unless it served.
  claim if outcome.ending == :ace {
    any it in flights { it.kind == :serve and it.side == outcome.winner }
  }
}

// Each finished rally has the result of its own flights and its own landing, if it has one.
// `played` is what's kept of the flights in the next.
pub spec fn judges_each_rally(
  flights: [Flight],
  rallies: [Rally],
  floor_contacts: [FloorContact],
  played: [Summary],
  top: F64,
) -> Bool {
  opaque

  (every rally in rallies {
    rally.number <= rallies.size
      and is_judged(rally, summaries_of(rally.number, flights), floor_contacts, top)
  })
    and (every flight in flights { flight.rally <= rallies.size + 1 })
    and identical(played, summaries_of(rallies.size + 1, flights))
}

spec fn summaries_of(rally: Int, flights: [Flight]) -> [Summary] {
  flights.filter(it => it.rally == rally).map(it => it.summary())
}

pub spec fn is_judged(
  rally: Rally,
  own: [Summary],
  floor_contacts: [FloorContact],
  top: F64,
) -> Bool {
  if not rally.ends_on_floor { return rally.outcome == Outcome {} }
  not rally.is_whistled and any landing in floor_contacts {
    landing.rally == rally.number and follows_from(rally.outcome, own, landing, top)
  }
}

// Nobody is shown to have won a point that the referee stopped, nor to have put its ball down.
pub proof fn nobody_wins_when_whistled(
  flights: [Flight],
  rallies: [Rally],
  floor_contacts: [FloorContact],
  played: [Summary],
  top: F64,
) {
  require judges_each_rally(flights, rallies, floor_contacts, played, top)
  claim every rally in rallies {
    if rally.is_whistled {
      rally.outcome.winner is none and rally.outcome.ending == :unknown and not rally.ends_on_floor
    }
  }
}

// The rest shows that each of the ledger's steps keeps that true.

pub proof fn with_flight(
  flights: [Flight],
  rallies: [Rally],
  floor_contacts: [FloorContact],
  played: [Summary],
  top: F64,
  flight: Flight,
) {
  require judges_each_rally(flights, rallies, floor_contacts, played, top)
  require flight.rally == rallies.size + 1
  claim judges_each_rally(
    flights + [flight],
    rallies,
    floor_contacts,
    played + [flight.summary()],
    top,
  )

  prove every rally in rallies {
    identical(summaries_of(rally.number, flights + [flight]), summaries_of(rally.number, flights))
  }
}

// `landings` has the rally's floor contact, if there is one.
pub proof fn with_rally(
  flights: [Flight],
  rallies: [Rally],
  floor_contacts: [FloorContact],
  played: [Summary],
  top: F64,
  rally: Rally,
  landings: [FloorContact],
) {
  require judges_each_rally(flights, rallies, floor_contacts, played, top)
  require rally.number == rallies.size + 1 and is_judged(rally, played, landings, top)
  claim judges_each_rally(flights, rallies + [rally], floor_contacts + landings, [], top)
}
