// Sums up a report in a line of text, for a test to compare.

import /src/flight { Flight }
import /src/ledger { Rally, Report }

// What a story tells of each rally. A whistled ace, and then one that stands, read like this:
//
//     ends   touch, serve unseen; touch, serve floor
//     kinds  toss serve: whistled; toss serve: left ace
//     full   toss left, serve left: whistled; toss left, serve left: in, left ace
pub type Detail = ends | kinds | full

pub fn story(report: Report, detail: Detail = :kinds) -> Text {
  report.rallies.map(it => rally_story(it, report, detail)).join("; ")
}

fn rally_story(rally: Rally, report: Report, detail: Detail) -> Text {
  flights = report.flights.filter(it => it.rally == rally.number)
  match detail {
    :ends => flights.map(end_of).join(", ")
    :kinds => "{flights.map(it => "{it.kind.name}").join(" ")}: {result_of(rally)}"
    :full => {
      calls =
        report.floor_contacts.filter(it => it.rally == rally.number).map(it => "{it.call.name}, ")
      mark = if rally.outcome.is_estimate { " (estimate)" } else { "" }
      "{flights.map(name_of).join(", ")}: {calls.join("")}{result_of(rally)}{mark}"
    }
  }
}

fn end_of(flight: Flight) -> Text {
  "{if flight.is_serve { "serve " } else { "" }}{flight.end.kind.name}"
}

fn name_of(flight: Flight) -> Text {
  if flight.side is some(side) { "{flight.kind.name} {side.name}" } else { "{flight.kind.name}" }
}

fn result_of(rally: Rally) -> Text {
  if rally.is_whistled { return "whistled" }
  "{rally.outcome.winner?.name else "nobody"} {rally.outcome.ending.name}"
}
