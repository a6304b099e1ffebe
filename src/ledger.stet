// Keeps the books. The rest of the library proposes flights, and this module alone says what became
// of each observation, and where each flight starts.

import ./court { Observation, Point }
import ./flight { Contact, Flight }
import ./settings { Settings }
import ./track { Track }

// Where the ball came down, which ends its rally.
pub data FloorContact { rally: Int, time: Moment, position: Point, is_estimate: Bool }

pub data Rally {
  // Rallies are numbered from 1.
  number: Int,
  start: Moment,
  end: Moment,
  flight_count: Int = 0,
  touch_count: Int = 0,
  // It's false if the ball went out of sight for good, or the caller ended the rally.
  ends_on_floor: Bool = false,
}

// What has been decided since the last report. Each list is in time order, and is final.
pub data Report {
  flights: List<Flight> = [],
  floor_contacts: List<FloorContact> = [],
  rallies: List<Rally> = [],
  // The observations that belong to no flight: strays, spare balls and the ball between rallies.
  rejected: List<Observation> = [],
}

pub type Ledger {
  settings: Settings,
  // The time of the latest frame, unless a flight was followed beyond that to the floor.
  pub readonly now: Moment? = none,
  // Observations are settled in the order that they came. This many have been.
  pub readonly settled: Size = 0,
  // The rest of them.
  pub readonly pending: List<Observation> = [],
  // Where the latest flight ended.
  pub readonly last_end: Contact? = none,
  // The rally that's under way, once it has a flight.
  pub readonly rally: Rally? = none,
  rally_count: Size = 0,
  report: Report = Report {},
}

pub fn Ledger.new(settings: Settings) -> Ledger { Ledger { settings } }

// Numbers the positions in a frame.
pub fn Ledger.receive(edit self, time: Moment, positions: [Point]) -> List<Observation> {
  require @now is not some(latest) or latest < time

  first_id = @settled + @pending.size
  frame = List.filled_by(positions.size, i => {
    Observation { id: first_id + i, time, position: positions[i] }
  })

  @now = time
  @pending.extend(frame)
  frame
}

// Whether all of a track's observations are still free to go into a flight.
pub fn Ledger.is_free(self, track: Track) -> Bool { track.first().id >= @settled }

// Makes a flight of a track, and rejects every other observation up to its end. If the last flight
// ended with a touch, this one starts there.
pub fn Ledger.add_flight(edit self, track: Track, end: Contact, is_serve: Bool) {
  ids = Set.of(track.observations.map(it => it.id))
  due = @pending.first_items(count_until(@pending, end.time))
  accepted = due.filter(it => ids.has(it.id))
  if accepted.size != track.observations.size { panic("a flight's observations were pending") }

  start = if @last_end is some(contact) and contact.kind == :touch {
    contact
  } else {
    time = accepted[0].time
    Contact { kind: :unseen, time, position: track.fit.arc.position_at(time), is_estimate: true }
  }

  var rally = @rally else Rally { number: @rally_count + 1, start: start.time, end: end.time }
  rally.end = end.time
  rally.flight_count += 1
  if end.kind == :touch { rally.touch_count += 1 }

  @report.flights.push(Flight(rally.number, is_serve, start, accepted, end, @settings))
  @report.rejected.extend(due.filter(it => not ids.has(it.id)))
  count = due.size
  @pending.remove_range(0, count)
  @settled += count
  @last_end = end
  @now = max(@now else end.time, end.time)
  @rally = rally
}

// Rejects the pending observations up to and including a time.
pub fn Ledger.reject_until(edit self, time: Moment) {
  count = count_until(@pending, time)
  @report.rejected.extend(@pending[..count])
  @pending.remove_range(0, count)
  @settled += count
}

fn count_until(observations: [Observation], time: Moment) -> Size {
  observations.find_where(it => it.time > time) else observations.size
}

// Ends the rally that's under way, if there is one.
pub fn Ledger.end_rally(edit self, landing: Contact?) {
  var rally = @rally else return
  if landing is some(Contact { time, position, is_estimate, .. }) {
    @report.floor_contacts.push(FloorContact { rally: rally.number, time, position, is_estimate })
    rally.end = time
    rally.ends_on_floor = true
  }

  @report.rallies.push(rally)
  @rally_count += 1
  @rally = none
}

pub fn Ledger.take_report(edit self) -> Report { replace(edit @report, Report {}) }
