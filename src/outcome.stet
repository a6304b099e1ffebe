// Works out who won a rally and how, from its flights and its landing.

import ./court { Side, side_line, side_of }
import ./flight { Summary }
import ./lines { Call, FloorContact }
import ./rulebook { follows_from }

pub type Ending = ace | block | kill | serve_error | error | unknown

// A rally's result.
pub data Outcome {
  // It's none unless the flights and the landing settle it.
  winner: Side? = none,
  ending: Ending = :unknown,
  // There's a winner, but that rests on a landing or a block that the cameras missed.
  is_estimate: Bool = false,
}

// Judges a rally that ended on the floor. Any other has no winner.
pub fn Outcome.new(flights: [Summary], landing: FloorContact, net_height: F64) -> Outcome {
  claim follows_from(result, flights, landing, net_height)

  if not flights.any(it => it.kind == :serve) { return Outcome {} }

  last = flights[flights.size - 1]
  call: Call = if crosses_illegally(last, net_height) { :out } else { landing.call }
  (if_in, if_out) = (loser_if_in(landing), loser_if_out(flights))
  settled: Side? = match call {
    :in => if_in
    :out => if_out
    :too_close => if if_in == if_out { if_in } else { none }
  }

  losers = settled else return Outcome {}
  needs_unseen_block = call != :in and last.kind == :block and last.start.kind == :unseen
  Outcome {
    winner: losers.opposite(),
    ending: if last.end.kind == :unseen { :unknown } else { ending_of(flights, losers) },
    is_estimate: landing.is_estimate or needs_unseen_block,
  }
}

// Whether the ball went under the net's top or outside an antenna. One that comes off the net or a
// block starts so close to the plane that its crossing means nothing.
fn crosses_illegally(flight: Summary, net_height: F64) -> Bool {
  flight.kind is not (:net | :block)
    and flight.net_crossing is some(crossing)
    and (crossing.position.z < net_height or crossing.position.y.abs() > side_line)
}

fn loser_if_in(landing: FloorContact) -> Side? {
  if landing.position.x.abs() > landing.doubt { side_of(landing.position) } else { none }
}

fn loser_if_out(flights: [Summary]) -> Side? {
  last = flights[flights.size - 1]

  // Someone may have touched the ball after it was lost.
  if last.end.kind == :unseen { return none }

  last_hit = try flights.last_where(it => it.kind != :net)
  if last_hit.kind == :serve { last_hit.side } else { last.side }
}

fn ending_of(flights: [Summary], losers: Side) -> Ending {
  decisive = flights.last_where(it => is_decisive(it, losers)) else panic("a serve is decisive")
  side = decisive.side else return :unknown
  match decisive.kind {
    :serve => if side == losers { :serve_error } else { :ace }
    :block => :block
    else => if side == losers { :error } else { :kill }
  }
}

// The losers' passes and blocks only failed to save a point that another flight had decided.
fn is_decisive(flight: Summary, losers: Side) -> Bool {
  flight.kind != :net and not (flight.kind is :pass | :block and flight.side == losers)
}
