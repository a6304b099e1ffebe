// Keeps the books. The rest of the library proposes flights, and this module alone says what became
// of each observation, and where each flight starts.

import ./arc { Fit }
import ./books { Books, right_after_flight, right_after_landing, right_after_loss }
import ./court { Observation, Point }
import ./flight {
  Contact, Flight, Summary, has_speed_if_seen_enough, is_named, marks_its_estimates,
}
import ./lines { FloorContact }
import ./naming { Role }
import ./outcome { Outcome }
import ./rulebook { is_called_fairly, is_judged, judges_each_rally }
import ./score { keeps_score }
import ./settings { Settings }
import ./track { Track, is_frame_at }

pub data Rally {
  // Rallies are numbered from 1.
  number: Int,
  start: Moment,
  end: Moment,
  flight_count: Int = 0,
  touch_count: Int = 0,
  // It's false if the ball went out of sight for good, or the frames or a whistle stopped it first.
  ends_on_floor: Bool = false,
  outcome: Outcome = Outcome {},
  // The referee stopped it, so it has no floor contact and no winner.
  is_whistled: Bool = false,
}

// What has been decided since the last report. Each list is in time order, and is final.
pub data Report {
  flights: List<Flight> = [],
  floor_contacts: List<FloorContact> = [],
  rallies: List<Rally> = [],
  // The observations that belong to no flight: strays, spare balls and the ball between rallies.
  rejected: List<Observation> = [],
}

// Counts the rallies, and the flights in the one that's under way.
pub type Tally {
  // The rally that's under way, once it has a flight.
  pub readonly rally: Rally? = none,
  // Its flights so far.
  played: List<Summary> = [],
  // How many rallies have ended.
  pub readonly rally_count: Size = 0,
}
  claim @rally is not some(rally) or rally.number == @rally_count + 1
  claim @rally is not some(rally) or (rally.outcome == Outcome {} and not rally.is_whistled)

pub type Ledger {
  pub readonly settings: Settings,
  // The time of the latest frame. Once the frames stop, a flight's landing may move it on.
  pub readonly now: Moment? = none,
  // How many observations have come.
  pub readonly received: Size = 0,
  // All of them, by id.
  pub readonly history: ProofOnly<List<Observation>> = proof_only([]),
  // They're settled in the order that they came. This many have been.
  pub readonly settled: Size = 0,
  // The rest of them.
  pub readonly pending: List<Observation> = [],
  // Where the latest flight ended.
  pub readonly last_end: Contact? = none,
  pub readonly tally: Tally = Tally {},
  report: Report = Report {},
  // What `settled` and `last_end` were when the last report was taken.
  pub readonly reported: Size = 0,
  pub readonly reported_end: Contact? = none,
  // What was in all the reports that have been taken.
  pub readonly past_flights: ProofOnly<List<Flight>> = proof_only([]),
  pub readonly past_rallies: ProofOnly<List<Rally>> = proof_only([]),
  pub readonly past_floor_contacts: ProofOnly<List<FloorContact>> = proof_only([]),
}
  claim 0s < @settings.frame_interval <= 50ms
  claim @reported <= @settled and @settled + @pending.size == @received
  claim every i, it in @pending { it.id == @settled + i }
  claim @history.size == @received and are_from(@history, @pending) and is_from(@history, @report)
  claim is_oldest_first(@pending)
  claim every it in @pending { @now is some(now) and it.time <= now }
  claim if @last_end is some(end) { @now is some(now) and end.time <= now }
  claim if @last_end is some(end) {
    every it in @pending { end.time < it.time }
  }
  claim accounts_for(@report, @reported, @settled)
  claim is_chain(@reported_end, @report.flights, @last_end)
  claim every flight in @report.flights { is_sound(flight, @settings) }
  claim keeps_score(@flights(), @rallies(), @floor_contacts(), @tally.rally)
  claim every it in @report.floor_contacts { is_called_fairly(it, @settings) }
  claim judges_each_rally(
    @flights(),
    @rallies(),
    @floor_contacts(),
    @tally.played,
    @settings.net_height,
  )
  claim @tally.rally_count == @rallies().size
  claim match @tally.rally {
    some(rally) => @last_end is some(end)
      and @flights().last() is some(last)
      and last.rally == rally.number
      and identical(last.end, end)
      and rally.end == end.time
    none => @last_end is not some(end) or end.kind != :touch
  }
  claim if @rallies().last() is some(last) {
    @now is some(now) and last.end <= now and every it in @pending { last.end < it.time }
  }

// All that has been decided, whether it has been reported or not.
spec fn Ledger.flights(self) -> [Flight] { @past_flights + @report.flights }

spec fn Ledger.rallies(self) -> [Rally] { @past_rallies + @report.rallies }

spec fn Ledger.floor_contacts(self) -> [FloorContact] {
  @past_floor_contacts + @report.floor_contacts
}

spec fn Ledger.books(self) -> Books {
  Books {
    flights: @flights(),
    rallies: @rallies(),
    floor_contacts: @floor_contacts(),
    open: @tally.rally,
    played: @tally.played,
    net_height: @settings.net_height,
  }
}

// The reports that have been taken agree with each other, and with the rally that's under way.
pub spec fn Ledger.has_kept_score(self) -> Bool {
  keeps_score(@past_flights, @past_rallies, @past_floor_contacts, @tally.rally)
    and judges_each_rally(
      @past_flights, @past_rallies, @past_floor_contacts, @tally.played, @settings.net_height,
    )
}

// The past has grown by one report.
pub spec fn adds_report(earlier: Ledger, later: Ledger, report: Report) -> Bool {
  identical(later.past_flights, earlier.past_flights + report.flights)
    and identical(later.past_rallies, earlier.past_rallies + report.rallies)
    and identical(later.past_floor_contacts, earlier.past_floor_contacts + report.floor_contacts)
}

spec fn is_oldest_first(seen: [Observation]) -> Bool {
  every i in 0..seen.size, j in i..seen.size { seen[i].time <= seen[j].time }
}

// The report has each observation with an id in from..to exactly once, and no others.
pub spec fn accounts_for(report: Report, from: Int, to: Int) -> Bool {
  every id: Int {
    mentions(report, id) == if from <= id < to { 1 } else { 0 }
  }
}

spec fn mentions(report: Report, id: Int) -> Int {
  report.flights.sum(flight => times_in(flight.observations, id)) + times_in(report.rejected, id)
}

spec fn times_in(observations: [Observation], id: Int) -> Int {
  observations.count(it => it.id == id)
}

// The history has grown by one frame, whose positions got the next ids in order.
pub spec fn adds_frame(
  earlier: [Observation],
  later: [Observation],
  time: Moment,
  positions: [Point],
) -> Bool {
  later.size == earlier.size + positions.size
    and (every id, it in earlier { identical(later[id], it) })
    and every i, position in positions {
      later[earlier.size + i].time == time and identical(later[earlier.size + i].position, position)
    }
}

// Each observation in the report has the time and position that were pushed under its id.
pub spec fn is_from(history: [Observation], report: Report) -> Bool {
  are_from(history, report.rejected)
    and every flight in report.flights { are_from(history, flight.observations) }
}

spec fn are_from(history: [Observation], observations: [Observation]) -> Bool {
  every it in observations { 0 <= it.id < history.size and identical(it, history[it.id]) }
}

// The flights lead, one after another, from the end of an earlier flight to `last_end`.
pub spec fn is_chain(earlier_end: Contact?, flights: [Flight], last_end: Contact?) -> Bool {
  if flights.is_empty() { return identical(last_end, earlier_end) }
  may_start(flights[0].start, earlier_end)
    and (every i in 1..flights.size { may_start(flights[i].start, flights[i - 1].end) })
    and last_end is some(end)
    and identical(end, flights[flights.size - 1].end)
}

// A touch is shared by the flights on both sides of it. Other flights are apart in time.
spec fn may_start(start: Contact, previous_end: Contact?) -> Bool {
  end = previous_end else return start.kind == :unseen
  if end.kind == :touch {
    identical(start, end)
  } else {
    start.kind == :unseen and end.time < start.time
  }
}

pub spec fn is_sound(flight: Flight, settings: Settings) -> Bool {
  flight.observations.size >= 4
    and is_oldest_first(flight.observations)
    and (every it in flight.observations { flight.start.time <= it.time <= flight.end.time })
    and has_speed_if_seen_enough(flight, settings)
    and marks_its_estimates(flight, settings)
    and is_named(flight)
}

// What the cameras saw isn't played down: between sightings in neighboring frames, the ball is
// never drawn as an estimate.
pub proof fn seen_is_not_estimated(flight: Flight, settings: Settings, i: Size, time: Moment) {
  require 0s < settings.frame_interval <= 50ms
  require is_sound(flight, settings) and i + 1 < flight.observations.size
  require flight.observations[i].time < time < flight.observations[i + 1].time
  require flight.observations[i + 1].time - flight.observations[i].time <= settings.frame_interval

  claim flight.point_at(time) is some(point) and not point.is_estimate
}

pub fn Ledger.new(settings: Settings) -> Ledger {
  proved require 0s < settings.frame_interval <= 50ms

  Ledger { settings }
}

// Numbers the positions in a frame.
pub fn Ledger.receive(edit self, time: Moment, positions: [Point]) -> List<Observation> {
  proved require @now is not some(latest) or latest < time
  claim @received == old @received + positions.size
  claim @now == time and is_frame_at(result, time)
  claim adds_frame(old @history, @history, time, positions)

  first_id = @received
  frame = List.filled_by(positions.size, i => {
    Observation { id: first_id + i, time, position: positions[i] }
  })

  @now = time
  @received += frame.size
  @history = proof_only(@history + frame)
  @pending.extend(frame)
  frame
}

// Whether all of a track's observations are still free to go into a flight.
pub fn Ledger.is_free(self, track: Track) -> Bool { track.first().id >= @settled }

// Makes a flight of some observations, and rejects every other up to its end. If the last flight
// ended with a touch, this one starts there. If it ends on the floor, so does its rally.
pub fn Ledger.add_flight(edit self, seen: [Observation], end: Contact, role: Role) {
  proved require seen.size >= 4
  claim @last_end is some(last) and identical(last, end)
  claim if old @now is some(now) and end.time <= now { @now == now }

  count = count_until(@pending, end.time)
  (accepted, rejected) = sort_out(@pending[..count], seen, @settled)
  if accepted.size != seen.size { panic("a flight's observations were pending") }

  start = if @last_end is some(contact) and contact.kind == :touch {
    contact
  } else {
    time = accepted[0].time
    position = Fit.of_opening(seen, @settings).arc.position_at(time)
    Contact { kind: :unseen, time, position, is_estimate: true }
  }

  number = @tally.rally_count + 1
  flight = Flight(number, role, start, accepted, end, @settings, @tally.played.last())
  spec added = flight
  @tally.add(flight)
  @report.add(flight, rejected)
  @pending.remove_range(0, count)
  @settled += count
  @last_end = end
  @now = max(@now else end.time, end.time)
  if end.kind == :floor {
    @tally.close(edit @report, end, @settings)
    proof right_after_landing((old self).books(), added, @report)
  } else {
    proof right_after_flight((old self).books(), added, @tally.rally)
  }
}

// Divides consecutive observations into those that are in a flight, and the rest.
fn sort_out(
  due: [Observation],
  seen: [Observation],
  first_id: Size,
) -> (List<Observation>, List<Observation>) {
  proved require every i, it in due { it.id == first_id + i }
  proved require is_oldest_first(due)
  claim is_oldest_first(result.0)
  claim are_among(due, result.0) and are_among(due, result.1)

  claim every id: Int {
    times_in(result.0, id) + times_in(result.1, id)
      == if first_id <= id < first_id + due.size { 1 } else { 0 }
  }

  ids = Set.of(seen.map(it => it.id))
  var accepted = List<Observation>(), rejected = List<Observation>()
  for i, observation in due {
    invariant every id: Int {
      times_in(accepted, id) + times_in(rejected, id)
        == if first_id <= id < first_id + i { 1 } else { 0 }
    }

    if ids.has(observation.id) { accepted.push(observation) } else { rejected.push(observation) }
  }

  (accepted, rejected)
}

spec fn are_among(all: [Observation], some_of_them: [Observation]) -> Bool {
  every it in some_of_them {
    any other in all { identical(other, it) }
  }
}

fn Report.add(edit self, take flight: Flight, rejected: [Observation]) {
  claim identical(@flights, old @flights + [old flight])
  claim identical(@rejected, old @rejected + rejected)
  claim identical(@rallies, old @rallies) and identical(@floor_contacts, old @floor_contacts)
  claim every id: Int {
    mentions(self, id)
      == mentions(old self, id) + times_in((old flight).observations, id) + times_in(rejected, id)
  }

  @flights.push(flight)
  @rejected.extend(rejected)
}

// Rejects the pending observations up to and including a time.
pub fn Ledger.reject_until(edit self, time: Moment) {
  claim every it in @pending { it.time > time }

  count = count_until(@pending, time)
  @report.rejected.extend(@pending[..count])
  @pending.remove_range(0, count)
  @settled += count
}

fn count_until(observations: [Observation], time: Moment) -> Size {
  observations.find_where(it => it.time > time) else observations.size
}

// Ends a rally whose last flight ended unseen. Its ball may have been found to have landed since,
// or else a whistle may have stopped it.
pub fn Ledger.end_rally(edit self, landing: Contact?, is_whistled: Bool = false) {
  proved require @last_end is not some(end) or end.kind != :touch
  proved require if landing is some(it) and @tally.rally is some(rally) {
    it.is_estimate and @now is some(now) and rally.end <= it.time <= now
  }

  proved require landing is none or not is_whistled
  claim @tally.rally is none

  if @tally.rally is none { return }

  // The next rally can't start before this one has ended.
  if landing is some(it) { @reject_until(it.time) }
  @tally.close(edit @report, landing, @settings, is_whistled)
  proof right_after_loss((old self).books(), landing is not none, @report)
}

// Counts a flight in the rally that's under way, or else starts one with it.
fn Tally.add(edit self, flight: Flight) {
  Flight { start, end, .. } = flight
  var rally = @rally else Rally { number: @rally_count + 1, start: start.time, end: end.time }
  rally.end = end.time
  rally.flight_count += 1
  if end.kind == :touch { rally.touch_count += 1 }
  @rally = rally
  @played.push(flight.summary())
}

// Reports the rally that's under way, with its call and its result if it landed.
fn Tally.close(
  edit self,
  edit report: Report,
  landing: Contact?,
  settings: Settings,
  is_whistled: Bool = false,
) {
  proved require @rally is not none and (landing is none or not is_whistled)
  claim if landing is some(it) {
    report.floor_contacts.last() is some(contact)
      and contact.rally == @rally_count
      and contact.time == it.time
      and identical(contact.position, it.position)
      and contact.is_estimate == it.is_estimate
      and report.rallies.last() is some(ended)
      and is_judged(ended, old @played, [contact], settings.net_height)
  }

  var rally = Rally { ..(@rally else panic("one is under way")), is_whistled }
  if landing is some(it) {
    contact = FloorContact(rally.number, it, settings)
    report.floor_contacts.push(contact)
    rally.end = it.time
    rally.ends_on_floor = true
    rally.outcome = Outcome(@played, contact, settings.net_height)
  }

  report.rallies.push(rally)
  @rally_count += 1
  @rally = none
  @played.clear()
}

pub fn Ledger.take_report(edit self) -> Report {
  claim @reported == @settled and identical(@reported_end, @last_end)
  claim accounts_for(result, old @reported, @reported) and is_from(@history, result)
  claim is_chain(old @reported_end, result.flights, @reported_end)
  claim every flight in result.flights { is_sound(flight, @settings) }
  claim every it in result.floor_contacts { is_called_fairly(it, @settings) }
  claim adds_report(old self, self, result) and @has_kept_score()

  @past_flights = proof_only(@past_flights + @report.flights)
  @past_rallies = proof_only(@past_rallies + @report.rallies)
  @past_floor_contacts = proof_only(@past_floor_contacts + @report.floor_contacts)
  @reported = @settled
  @reported_end = @last_end
  replace(edit @report, Report {})
}
