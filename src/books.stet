// Joins the lemmas of score.stet and rulebook.stet, so that the ledger needs one proof step for
// each way that a rally goes on or ends. Only proofs use it.

import ./flight { Flight, Summary }
import ./ledger { Rally, Report }
import ./lines { FloorContact }
import ./rulebook { is_judged, judges_each_rally, with_flight, with_rally }
import ./score { after_flight, after_landing, after_loss, keeps_score, lands_at }

// All that the ledger has decided. `open` is the rally that's under way, and `played` its flights.
pub spec data Books {
  flights: List<Flight>,
  rallies: List<Rally>,
  floor_contacts: List<FloorContact>,
  open: Rally?,
  played: List<Summary>,
  net_height: F64,
}

spec fn are_right(books: Books) -> Bool {
  Books { flights, rallies, floor_contacts, open, played, net_height } = books
  keeps_score(flights, rallies, floor_contacts, open)
    and judges_each_rally(flights, rallies, floor_contacts, played, net_height)
}

// `rally` is the one that was under way, or else a new one, with a flight counted in it.
spec fn counts(flight: Flight, before: Books, rally: Rally) -> Bool {
  (open, touches) = (before.open, Int(flight.end.kind == :touch))
  rally.number == (open?.number else flight.rally)
    and rally.start == (open?.start else flight.start.time)
    and rally.end == flight.end.time
    and rally.flight_count == (open?.flight_count else 0) + 1
    and rally.touch_count == (open?.touch_count else 0) + touches
    and rally.ends_on_floor == (flight.end.kind == :floor or open?.ends_on_floor == true)
}

// A flight is the next one, and starts after the last rally if it starts its own.
spec fn comes_next(flight: Flight, before: Books) -> Bool {
  flight.rally == before.rallies.size + 1
    and (before.open is not none
      or before.rallies.last() is not some(last)
      or last.end < flight.start.time)
}

// The rally goes on after the flight, as `rally`.
pub proof fn right_after_flight(before: Books, flight: Flight, rally: Rally?) {
  spec (flights, played) = (before.flights + [flight], before.played + [flight.summary()])

  require are_right(before) and comes_next(flight, before) and flight.end.kind != :floor
  require rally is some(it) and counts(flight, before, it)

  claim keeps_score(flights, before.rallies, before.floor_contacts, rally)
  claim judges_each_rally(flights, before.rallies, before.floor_contacts, played, before.net_height)

  Books { rallies, floor_contacts, open, net_height, .. } = before
  with_flight(before.flights, rallies, floor_contacts, before.played, net_height, flight)
  if rally is some(it) {
    after_flight(before.flights, rallies, floor_contacts, open, flight, it)
  }
}

// The flight came down, and its rally and its floor contact are the last in the report.
pub proof fn right_after_landing(before: Books, flight: Flight, report: Report) {
  require not report.rallies.is_empty() and not report.floor_contacts.is_empty()

  spec ended = report.rallies[report.rallies.size - 1]
  spec contact = report.floor_contacts[report.floor_contacts.size - 1]
  spec (flights, played) = (before.flights + [flight], before.played + [flight.summary()])
  spec (rallies, floor_contacts) = (before.rallies + [ended], before.floor_contacts + [contact])

  require are_right(before) and comes_next(flight, before) and counts(flight, before, ended)
  require lands_at(flight, contact) and is_judged(ended, played, [contact], before.net_height)

  claim keeps_score(flights, rallies, floor_contacts, none)
  claim judges_each_rally(flights, rallies, floor_contacts, [], before.net_height)

  with_flight(
    before.flights, before.rallies, before.floor_contacts, before.played, before.net_height, flight,
  )
  after_landing(
    before.flights, before.rallies, before.floor_contacts, before.open, flight, ended, contact,
  )
  with_rally(flights, before.rallies, before.floor_contacts, played, before.net_height, ended, [
    contact,
  ])
}

// A lost ball's rally keeps its counts, and only ends later if it was found to have landed.
spec fn ends_lost(open: Rally, ended: Rally, landing: FloorContact?) -> Bool {
  judged = Rally { ..open, outcome: ended.outcome, is_whistled: ended.is_whistled }
  contact = landing else return ended == judged
  contact.is_estimate
    and contact.rally == open.number
    and contact.time >= open.end
    and ended == Rally { ..judged, end: contact.time, ends_on_floor: true }
}

// The lost ball's rally is the last in the report, and so is its floor contact if it has landed.
pub proof fn right_after_loss(before: Books, has_landed: Bool, report: Report) {
  require not report.rallies.is_empty()

  spec ended = report.rallies[report.rallies.size - 1]
  spec landings = if has_landed and report.floor_contacts.last() is some(it) { [it] } else { [] }
  spec (rallies, floor_contacts) = (before.rallies + [ended], before.floor_contacts + landings)

  require are_right(before) and is_judged(ended, before.played, landings, before.net_height)
  require before.open is some(open)
    and before.flights.last() is some(last)
    and last.rally == open.number
    and last.end.kind != :touch
    and ends_lost(open, ended, landings.first())

  claim keeps_score(before.flights, rallies, floor_contacts, none)
  claim judges_each_rally(before.flights, rallies, floor_contacts, [], before.net_height)

  Books { flights, played, net_height, .. } = before
  with_rally(flights, before.rallies, before.floor_contacts, played, net_height, ended, landings)
  if before.open is some(open) {
    after_loss(flights, before.rallies, before.floor_contacts, open, landings.first())
  }
}
