import ./flight { ContactKind }
import /tests/gym { at_ms, point }

// Has frames at 0, 10 … 110 ms. The ball's ids are even, and a spare ball's are odd.
fn filled_ledger() -> Ledger {
  var ledger = Ledger(Settings {})
  for i in 0..12 {
    _ = ledger.receive(at_ms(10 * i), [point(0.1 * F64(i), 0.0, 3.0), point(0.0, 7.0, 0.1)])
  }

  ledger
}

fn ball_track(from: Int, to: Int) -> Track {
  ball = filled_ledger().pending.filter(it => it.id % 2 == 0)
  Track.of(ball[from..to], 0.02) else panic("these make a track")
}

fn contact(kind: ContactKind, ms: Int) -> Contact {
  Contact { kind, time: at_ms(ms), position: point(F64(ms) / 100.0, 0.0, 3.0), is_estimate: false }
}

test "a flight takes its track's observations, and the others up to its end are rejected" {
  var ledger = filled_ledger()
  ledger.add_flight(ball_track(1, 5).observations, contact(:touch, 55), role: :other)
  report = ledger.take_report()
  expect report.flights.map(flight => flight.observations.map(it => it.id)) == [[2, 4, 6, 8]]
  expect report.rejected.map(it => it.id) == [0, 1, 3, 5, 7, 9, 10, 11]
  expect ledger.is_free(ball_track(6, 10)) and not ledger.is_free(ball_track(5, 10))

  ledger.reject_until(at_ms(60))
  expect ledger.take_report().rejected.map(it => it.id) == [12, 13]
}

test "a flight starts at the touch before it, or else where it was first seen" {
  kind = each(ContactKind.touch, :unseen)
  var ledger = filled_ledger()
  ledger.add_flight(ball_track(0, 5).observations, contact(kind, 45), role: :other)
  ledger.add_flight(ball_track(6, 10).observations, contact(:unseen, 90), role: :other)
  start = ledger.take_report().flights[1].start
  expect start.kind == kind and start.time == at_ms(if kind == :touch { 45 } else { 60 })
}

test "a lost ball's landing ends its rally, and the next can't start before that" {
  var ledger = filled_ledger()
  ledger.add_flight(ball_track(0, 4).observations, contact(:unseen, 30), role: :serve)
  ledger.end_rally(Contact { ..contact(:floor, 65), is_estimate: true })
  expect ledger.is_free(ball_track(7, 11)) and not ledger.is_free(ball_track(6, 10))

  report = ledger.take_report()
  expect report.rallies.map(it => (it.end, it.ends_on_floor)) == [(at_ms(65), true)]
  expect report.floor_contacts.map(it => (it.time, it.is_estimate)) == [(at_ms(65), true)]
}

test "a rally counts its flights and touches, and the next has the next number" {
  var ledger = filled_ledger()
  ledger.add_flight(ball_track(0, 4).observations, contact(:touch, 35), role: :serve)
  ledger.add_flight(ball_track(4, 8).observations, contact(:floor, 75), role: :other)
  ledger.end_rally(none)
  ledger.add_flight(ball_track(8, 12).observations, contact(:unseen, 110), role: :other)
  ledger.end_rally(none)

  report = ledger.take_report()
  expect report.flights.map(flight => flight.rally) == [1, 1, 2]
  expect report.floor_contacts.map(it => (it.rally, it.time)) == [(1, at_ms(75))]
  expect report.rallies == [
    Rally {
      number: 1,
      start: at_ms(0),
      end: at_ms(75),
      flight_count: 2,
      touch_count: 1,
      ends_on_floor: true,
      outcome: Outcome { winner: :left, ending: :ace },
    },
    Rally { number: 2, start: at_ms(80), end: at_ms(110), flight_count: 1 },
  ]
}
