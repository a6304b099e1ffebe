// Says how the rallies and floor contacts follow from the flights. Only proofs use it.

import ./flight { Flight }
import ./ledger { Rally }
import ./lines { FloorContact }

// These are all the flights, finished rallies and floor contacts so far. `open` is the rally that's
// under way.
pub spec fn keeps_score(
  flights: [Flight],
  rallies: [Rally],
  floor_contacts: [FloorContact],
  open: Rally?,
) -> Bool {
  opaque

  are_numbered(flights, rallies.size + if open is none { 0 } else { 1 })
    and (every i, rally in rallies {
      rally.number == i + 1 and is_over(rally, flights_of(rally, flights))
    })
    and (open is not some(rally)
      or (rally.number == rallies.size + 1 and is_under_way(rally, flights_of(rally, flights))))
    and are_apart(rallies, open)
    and end_their_rallies(floor_contacts, rallies)
    and match_their_flights(floor_contacts, flights)
}

// Each flight is in one of the rallies, and those take turns.
spec fn are_numbered(flights: [Flight], rally_count: Int) -> Bool {
  (every flight in flights { 1 <= flight.rally <= rally_count })
    and every i in 1..flights.size { flights[i - 1].rally <= flights[i].rally }
}

pub spec fn flights_of(rally: Rally, flights: [Flight]) -> [Flight] {
  flights.filter(it => it.rally == rally.number)
}

// A rally has its own flights' counts, and starts with the first. Only the last can end on the
// floor.
spec fn sums_up(rally: Rally, own: [Flight]) -> Bool {
  rally.flight_count == own.size >= 1
    and rally.touch_count == own.count(it => it.end.kind == :touch)
    and rally.start == own[0].start.time
    and every i in 0..own.size - 1 { own[i].end.kind != :floor }
}

spec fn is_under_way(rally: Rally, own: [Flight]) -> Bool {
  sums_up(rally, own)
    and own[own.size - 1].end.kind != :floor
    and rally.end == own[own.size - 1].end.time
    and not rally.ends_on_floor
}

// A rally ends with its last flight, unless the ball was lost and then found to have landed.
spec fn is_over(rally: Rally, own: [Flight]) -> Bool {
  if not sums_up(rally, own) { return false }

  end = own[own.size - 1].end
  match end.kind {
    :touch => false
    :floor => rally.ends_on_floor and rally.end == end.time
    :unseen => if rally.ends_on_floor { rally.end >= end.time } else { rally.end == end.time }
  }
}

spec fn are_apart(rallies: [Rally], open: Rally?) -> Bool {
  (every i in 1..rallies.size { rallies[i - 1].end < rallies[i].start })
    and if open is some(next) and rallies.last() is some(last) {
      last.end < next.start
    } else {
      true
    }
}

// There's one floor contact for each rally that ends on the floor, with its number and its time.
spec fn end_their_rallies(floor_contacts: [FloorContact], rallies: [Rally]) -> Bool {
  landed = rallies.filter(it => it.ends_on_floor)
  floor_contacts.size == landed.size
    and every i, it in floor_contacts { it.rally == landed[i].number and it.time == landed[i].end }
}

// A flight that ends on the floor has a floor contact right there. Any other is an estimate.
spec fn match_their_flights(floor_contacts: [FloorContact], flights: [Flight]) -> Bool {
  (every flight in flights {
    if flight.end.kind == :floor {
      any contact in floor_contacts { lands_at(flight, contact) }
    }
  })
    and every contact in floor_contacts {
      contact.is_estimate or any flight in flights { lands_at(flight, contact) }
    }
}

pub spec fn lands_at(flight: Flight, contact: FloorContact) -> Bool {
  flight.end.kind == :floor
    and contact.rally == flight.rally
    and contact.time == flight.end.time
    and identical(contact.position, flight.end.position)
    and contact.is_estimate == flight.end.is_estimate
}

// The rest shows that each of the ledger's steps keeps the score right.

// `rally` is the one that's under way, or else a new one, with a flight added.
pub spec fn takes_in(flight: Flight, rallies: [Rally], open: Rally?, rally: Rally) -> Bool {
  touches = if flight.end.kind == :touch { 1 } else { 0 }
  rally.number == flight.rally == rallies.size + 1
    and rally.end == flight.end.time
    and rally.ends_on_floor == (flight.end.kind == :floor)
    and rally.start == (open?.start else flight.start.time)
    and rally.flight_count == (open?.flight_count else 0) + 1
    and rally.touch_count == (open?.touch_count else 0) + touches
    and (rallies.last() is not some(last) or last.end < rally.start)
}

pub proof fn after_flight(
  flights: [Flight],
  rallies: [Rally],
  floor_contacts: [FloorContact],
  open: Rally?,
  flight: Flight,
  rally: Rally,
) {
  require keeps_score(flights, rallies, floor_contacts, open)
  require takes_in(flight, rallies, open, rally) and flight.end.kind != :floor
  claim keeps_score(flights + [flight], rallies, floor_contacts, rally)

  one_more_flight(flights, rallies, floor_contacts, open, flight, rally)
}

pub proof fn after_landing(
  flights: [Flight],
  rallies: [Rally],
  floor_contacts: [FloorContact],
  open: Rally?,
  flight: Flight,
  rally: Rally,
  contact: FloorContact,
) {
  require keeps_score(flights, rallies, floor_contacts, open)
  require takes_in(flight, rallies, open, rally) and lands_at(flight, contact)
  claim keeps_score(flights + [flight], rallies + [rally], floor_contacts + [contact], none)

  one_more_flight(flights, rallies, floor_contacts, open, flight, rally)
  prove end_their_rallies(floor_contacts + [contact], rallies + [rally])
  prove match_their_flights(floor_contacts + [contact], flights + [flight])
}

// `contact` is where the lost ball was found to have landed, if it was.
pub proof fn after_loss(
  flights: [Flight],
  rallies: [Rally],
  floor_contacts: [FloorContact],
  open: Rally,
  contact: FloorContact?,
) {
  require keeps_score(flights, rallies, floor_contacts, open)
  require flights.last() is some(last) and last.rally == open.number and last.end.kind != :touch
  require if contact is some(it) {
    it.is_estimate and it.rally == open.number and it.time >= open.end
  }

  claim if contact is none { keeps_score(flights, rallies + [open], floor_contacts, none) }
  claim if contact is some(it) {
    keeps_score(
      flights,
      rallies + [Rally { ..open, end: it.time, ends_on_floor: true }],
      floor_contacts + [it],
      none,
    )
  }
}

proof fn one_more_flight(
  flights: [Flight],
  rallies: [Rally],
  floor_contacts: [FloorContact],
  open: Rally?,
  flight: Flight,
  rally: Rally,
) {
  require keeps_score(flights, rallies, floor_contacts, open)
  require takes_in(flight, rallies, open, rally)
  claim are_numbered(flights + [flight], rallies.size + 1)
  claim every it in rallies {
    identical(flights_of(it, flights + [flight]), flights_of(it, flights))
  }

  claim identical(flights_of(rally, flights + [flight]), flights_of(rally, flights) + [flight])
  claim sums_up(rally, flights_of(rally, flights) + [flight])

  prove if open is none { flights_of(rally, flights).is_empty() }
}
