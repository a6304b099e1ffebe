// A finished flight, with what the graphics need to draw and caption it.

import ./arc { Arc, Fit }
import ./court { Observation, Point, Side, ball_radius }
import ./naming { FlightKind, Role }
import ./settings { Settings }

// `touch` is a player or the net. `unseen` means that the ball came into sight or went out of it,
// and that nothing is known of what it met.
pub type ContactKind = touch | floor | unseen

// Where a flight starts or ends.
pub data Contact {
  kind: ContactKind,
  time: Moment,
  position: Point,
  // The cameras missed the frames around it.
  is_estimate: Bool,
}

// A ball that has landed is on the floor, whatever height its arc gives.
pub fn Contact.on_floor(time: Moment, position: Point, is_estimate: Bool) -> Contact {
  Contact { kind: :floor, time, position: Point { ..position, z: ball_radius }, is_estimate }
}

// A span of time, which includes both of its ends.
pub data Stretch { from: Moment, to: Moment }

pub data Speed {
  meters_per_second: F64,
  // The launch was hidden. If the flight starts `unseen`, this is the speed at its first sighting.
  is_estimate: Bool,
}

// Where the ball's center passed through the plane of the net.
pub data NetCrossing {
  time: Moment,
  position: Point,
  // Meters from the top of the net up to the bottom of the ball. It's negative if the ball was
  // lower.
  clearance: F64,
  is_estimate: Bool,
}

pub data PathPoint { position: Point, is_estimate: Bool }

// The ball's way from one contact to the next.
pub data Flight {
  // Its rally's number.
  rally: Int,
  is_serve: Bool,
  start: Contact,
  end: Contact,
  arc: Arc,
  // The accepted observations, in time order.
  observations: List<Observation>,
  // The stretches where the ball wasn't seen, so that the arc is an estimate.
  bridged: List<Stretch>,
  // It's none if there are too few observations.
  launch_speed: Speed?,
  // It's none if the ball stayed on one side.
  net_crossing: NetCrossing?,
  kind: FlightKind,
  // Who played it. It's none if the ball came off the net, or nothing is known of its start.
  side: Side?,
}

// What's kept of a flight until its rally is over. It leaves out the path, which can be large.
pub data Summary {
  kind: FlightKind,
  side: Side?,
  start: Contact,
  end: Contact,
  net_crossing: NetCrossing?,
}

pub fn Flight.summary(self) -> Summary {
  Summary { kind: @kind, side: @side, start: @start, end: @end, net_crossing: @net_crossing }
}

// Returns where to draw the ball, or none if the time is outside the flight.
export fn Flight.point_at(self, time: Moment) -> PathPoint? {
  claim (result is not none) == (@start.time <= time <= @end.time)
  claim if result is some(point) { point.is_estimate == is_within(time, @bridged) }

  if not @start.time <= time <= @end.time { return none }
  PathPoint { position: @arc.position_at(time), is_estimate: covers(@bridged, time) }
}

pub spec fn is_within(time: Moment, stretches: [Stretch]) -> Bool {
  any stretch in stretches { stretch.from <= time <= stretch.to }
}

pub spec fn has_speed_if_seen_enough(flight: Flight, settings: Settings) -> Bool {
  (flight.launch_speed is not none) == (flight.observations.size >= settings.min_speed_observations)
}

// A result goes by the kinds, so they have to agree with the rest of the flight about the serve,
// and about who played it.
pub spec fn is_named(flight: Flight) -> Bool {
  Flight { kind, side, start, .. } = flight
  (kind == :serve) == flight.is_serve
    and (side is none) == (kind == :net or (kind == :unknown and start.kind == :unseen))
    and (side is none or kind == :block or (side == :left) == (start.position.x < 0.0))
}

// Each gap in the observations is bridged and nothing else is, and no moment is passed off as seen
// unless the ball was seen just then.
pub spec fn marks_its_estimates(flight: Flight, settings: Settings) -> Bool {
  bridges_each_gap(flight.observations, flight.bridged, settings.frame_interval)
    and bridges_only_gaps(
      flight.start, flight.observations, flight.end, flight.bridged, settings.frame_interval,
    )
    and is_seen_or_bridged(
      flight.start.time, flight.end.time, flight.observations, flight.bridged,
      settings.frame_interval,
    )
    and (flight.launch_speed is not some(speed) or speed.is_estimate == flight.start.is_estimate)
    and (flight.net_crossing is not some(net)
      or net.is_estimate == is_within(net.time, flight.bridged))
}

spec fn bridges_each_gap(seen: [Observation], bridged: [Stretch], interval: Duration) -> Bool {
  every i in 1..seen.size {
    if misses_a_frame(seen[i - 1].time, seen[i].time, interval) {
      bridged.has(Stretch { from: seen[i - 1].time, to: seen[i].time })
    }
  }
}

// A stretch runs from one sighting to the next over a missed frame, or else between a contact and
// the nearest sighting, if frames were missed there or the contact is an estimate.
spec fn bridges_only_gaps(
  start: Contact,
  seen: [Observation],
  end: Contact,
  bridged: [Stretch],
  interval: Duration,
) -> Bool {
  not seen.is_empty() and every stretch in bridged {
    Stretch { from, to } = stretch
    is_gap = misses_a_frame(from, to, interval)
    (is_gap and any i in 1..seen.size { from == seen[i - 1].time and to == seen[i].time })
      or ((is_gap or start.is_estimate) and from == start.time and to == seen[0].time)
      or ((is_gap or end.is_estimate) and from == seen[seen.size - 1].time and to == end.time)
  }
}

spec fn is_seen_or_bridged(
  from: Moment,
  to: Moment,
  seen: [Observation],
  bridged: [Stretch],
  interval: Duration,
) -> Bool {
  every time: Moment {
    if from <= time <= to and not is_within(time, bridged) {
      any it in seen {
        not misses_a_frame(min(time, it.time), max(time, it.time), interval)
      }
    }
  }
}

// The two times are more than a frame and a half apart.
spec fn misses_a_frame(from: Moment, to: Moment, interval: Duration) -> Bool {
  2 * (to.micros() - from.micros()) > 3 * interval.micros()
}

fn covers(stretches: [Stretch], time: Moment) -> Bool {
  stretches.any(stretch => stretch.from <= time <= stretch.to)
}

// `previous` is the flight before it in the same rally.
pub fn Flight.new(
  rally: Int,
  role: Role,
  start: Contact,
  take observations: List<Observation>,
  end: Contact,
  settings: Settings,
  previous: Summary? = none,
) -> Flight {
  proved require not observations.is_empty() and 0s < settings.frame_interval <= 50ms
  claim result.rally == rally and result.is_serve == (role == :serve)
  claim identical(result.start, start) and identical(result.end, end)
  claim identical(result.observations, observations)
  claim has_speed_if_seen_enough(result, settings)
  claim marks_its_estimates(result, settings)
  claim is_named(result)

  points = with_contacts(start, observations, end)
  arc = Fit(points, settings.arc_noise()).arc
  bridged = bridged_stretches(start, observations, end, settings)
  launch_speed: Speed? = if observations.size >= settings.min_speed_observations {
    Speed {
      meters_per_second: Fit.of_opening(points, settings).arc.velocity_at(start.time).length(),
      is_estimate: start.is_estimate,
    }
  } else {
    none
  }

  time_at_net = arc.time_of_change(start.time, end.time, position => position.x < 0.0)
  net_crossing = time_at_net.map(time => {
    position = arc.position_at(time)
    clearance = position.z - ball_radius - settings.net_height
    NetCrossing { time, position, clearance, is_estimate: covers(bridged, time) }
  })

  (kind, side) = naming.name(start, end, net_crossing, role, previous, settings.net_height)

  Flight {
    rally,
    is_serve: role == :serve,
    start,
    end,
    arc,
    observations,
    bridged,
    launch_speed,
    net_crossing,
    kind,
    side,
  }
}

// The contacts are fitted like observations, so that adjoining arcs are drawn to the same place.
fn with_contacts(start: Contact, observations: [Observation], end: Contact) -> List<Observation> {
  first = Observation { id: -1, time: start.time, position: start.position }
  last = Observation { id: -1, time: end.time, position: end.position }
  [first] + observations + [last]
}

fn bridged_stretches(
  start: Contact,
  observations: [Observation],
  end: Contact,
  settings: Settings,
) -> List<Stretch> {
  proved require not observations.is_empty() and 0s < settings.frame_interval <= 50ms
  claim bridges_each_gap(observations, result, settings.frame_interval)
  claim bridges_only_gaps(start, observations, end, result, settings.frame_interval)
  claim is_seen_or_bridged(start.time, end.time, observations, result, settings.frame_interval)

  longest_step = settings.longest_step()
  var bridged = List<Stretch>(), from = start.time
  for i, observation in observations {
    invariant from == if i == 0 { start.time } else { observations[i - 1].time }

    step = observation.time - from
    if step > longest_step or (i == 0 and start.is_estimate and step > 0s) {
      bridged.push(Stretch { from, to: observation.time })
    }

    from = observation.time
  }

  last_step = end.time - from
  if last_step > longest_step or (end.is_estimate and last_step > 0s) {
    bridged.push(Stretch { from, to: end.time })
  }

  bridged
}
