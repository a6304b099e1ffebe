// Feeds frames to a splitter, and checks the rules that hold whatever is in them.

import /src/court { Observation, Point }
import /src/flight { Flight }
import /src/ledger { Report }
import /src/outcome { Outcome }
import /src/settings { Settings }
import /volley { Splitter }
import ./kinds { check_kinds }

pub data Frame { time: Moment, positions: List<Point> }

pub fn frames_of(seen: [Observation]) -> List<Frame> {
  seen.map(it => Frame { time: it.time, positions: [it.position] })
}

// Empties the frames from `from` to `to`.
pub fn hide(edit frames: List<Frame>, from: Moment, to: Moment) {
  for edit frame in frames {
    if from <= frame.time <= to { frame.positions.clear() }
  }
}

// A whistle, and the time of the frame after which the splitter is told of it.
pub data Blast { time: Moment, told: Moment }

// What a splitter says of some frames.
pub data Replay {
  // Each frame's report, and then `finish`'s.
  reports: List<Report> = [],
  // The answer to each whistle, in the order that they're told.
  answers: List<Int?> = [],
}

pub fn replay(frames: [Frame], settings: Settings = Settings {}, whistles: [Blast] = []) -> Replay {
  var splitter = Splitter(settings), said = Replay {}
  for frame in frames {
    said.reports.push(splitter.push(frame.time, frame.positions))
    for whistle in whistles {
      if whistle.told == frame.time { said.answers.push(splitter.whistle(whistle.time)) }
    }
  }

  said.reports.push(splitter.finish())
  said
}

// Whether every report is the same with these whistles as without them.
pub fn changes_nothing(frames: [Frame], whistles: [Blast]) -> Bool {
  replay(frames, whistles: whistles).reports == replay(frames).reports
}

// Returns all the reports as one.
pub fn split(frames: [Frame], settings: Settings = Settings {}, whistles: [Blast] = []) -> Report {
  var all = Report {}
  for report in take replay(frames, settings, whistles).reports { add(edit all, report) }

  pushed = frames.flat_map(frame => frame.positions.map(it => (frame.time, bits_of(it))))
  reported = (all.flights.flat_map(it => it.observations) + all.rejected).sorted_by(it => it.id)
  expect reported.map(it => it.id) == List.filled_by(pushed.size, id => id)
  expect reported.map(it => (it.time, bits_of(it.position))) == pushed

  for i, flight in all.flights {
    check_flight(flight, settings)
    if i > 0 {
      check_order(all.flights[i - 1], flight, all.rejected, settings)
    }
  }

  check_kinds(all.flights, settings.net_height)
  expect all.flights.last()?.end.kind != :touch
  expect all.rallies.sum(it => it.flight_count) == all.flights.size
  expect all.rallies.sum(it => it.touch_count) == touch_times(all).size
  expect all.rallies.count(it => it.ends_on_floor) == all.floor_contacts.size
  for rally in all.rallies.filter(it => it.is_whistled) {
    expect not whistles.is_empty() and not rally.ends_on_floor and rally.outcome == Outcome {}
  }

  all
}

pub fn touch_times(report: Report) -> List<Moment> {
  report.flights.filter(it => it.end.kind == :touch).map(it => it.end.time)
}

// A position that isn't a number has to come back as it went in, too.
fn bits_of(position: Point) -> [u64; 3] {
  [position.x.bits(), position.y.bits(), position.z.bits()]
}

fn add(edit all: Report, take report: Report) {
  all.flights.extend(report.flights)
  all.floor_contacts.extend(report.floor_contacts)
  all.rallies.extend(report.rallies)
  all.rejected.extend(report.rejected)
}

fn check_flight(flight: Flight, settings: Settings) {
  seen = flight.observations
  expect seen.size >= 4 and seen.all(it => flight.start.time <= it.time <= flight.end.time)
  expect (flight.launch_speed is none) == (seen.size < settings.min_speed_observations)
  expect [flight.start, flight.end].all(it => it.kind != :unseen or it.is_estimate)
  expect flight.arc.derivatives.all(it => it.is_finite())

  for i in 1..seen.size {
    step = seen[i].time - seen[i - 1].time
    expect step > 0s
    if step >= 2us {
      is_missed = step * 2 > settings.frame_interval * 3
      expect flight.point_at(seen[i].time - step / 2)?.is_estimate == is_missed
    }
  }
}

fn check_order(before: Flight, after: Flight, rejected: [Observation], settings: Settings) {
  if before.end.kind == :touch or after.start.kind == :touch {
    expect before.end == after.start and before.rally == after.rally
    last = before.observations[before.observations.size - 1].time
    step = settings.frame_interval * 3 / 2
    is_missed = after.observations[0].time - last > step

    // The next flight may drop its first position after the touch has been reported.
    may_be_dropped = rejected.any(it => last < it.time <= last + step)
    expect before.end.is_estimate == is_missed or (is_missed and may_be_dropped)
  } else {
    expect before.end.time < after.start.time
  }
}
