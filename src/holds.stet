// Tells a ball that's held and then tossed from one that's played straight on.
//
// Tracks alone can't. An arc takes up to 0.25 s of a hold for its own, or runs on past the hands to
// meet the toss. So this goes by the positions just before the toss, whatever track they're in.

import ./arc { Fit }
import ./court { Observation, Point }
import ./link { Meeting }
import ./play
import ./serves
import ./settings { Settings }
import ./track { Track, carrying_speed, departure, gate, max_blink }

// A hold lasts 0.3 s or more. This much is looked at, since its end is only known to a frame.
const hold_length = 280ms

// A toss's track may have missed this much of its start.
const max_missed_start = 100ms

// In meters. A held ball is at least this high, and this close to where its toss is first seen.
const min_height = 0.5
const reach = 1.5

// A ball that's only partly seen is taken to be held if it's no higher than this.
const max_height = 2.0

// How much better a line has to explain the positions than arcs do. With the default cameras, the
// top of a bounce comes to about -50, and the gentlest catch to about 55.
const min_evidence = 22.0

// Nor is it a hold if an arc of its own is this much better, however badly the flight's arc fits.
const max_bend = 9.0

// A ball in play that comes back into sight within this many meters may have been caught.
const max_unseen_carry = 0.8

// Keeps all that the cameras saw lately, oldest first.
pub type Sightings { settings: Settings, recent: List<Observation> = [] }

pub fn Sightings.new(settings: Settings) -> Sightings { Sightings { settings } }

pub fn Sightings.add(edit self, frame: [Observation]) { @recent.extend(frame) }

// Keeps just what's needed for tracks that start at this time or later.
pub fn Sightings.forget(edit self, time: Moment) {
  @recent.remove_range(0, @count_before(time - max_missed_start - hold_length))
}

fn Sightings.count_before(self, time: Moment) -> Size {
  @recent.partition_point(it => it.time < time)
}

// The time just before a toss, in which the ball moved steadily whenever it was seen. It has no
// line if it was seen less than twice.
type Hold { until: Moment, seen: List<Observation> = [], line: Line? = none }

fn Hold.start(self) -> Moment { @until - hold_length }

// Whether a track starts as a toss does, from a ball that may have been held.
pub fn Sightings.may_be_held_before(self, track: Track) -> Bool { @hold_before(track) is not none }

// Whether a flight may have been caught, and the ball then tossed.
pub fn Sightings.may_be_held_between(self, flight: Track, toss: Track) -> Bool {
  @hold_between(flight, toss) is not none
}

// Whether the ball in play was caught, though its arc meets the next. It takes more to say so than
// for a dead ball, since a real landing or a real dig would be lost.
pub fn Sightings.is_caught(self, meeting: Meeting, flight: Track, toss: Track) -> Bool {
  hold = @hold_between(flight, toss) else return false
  @saw_all_of(hold)
    or (not play.is_on_floor(meeting)
      and not play.meets_over_court(meeting)
      and flight.last().position.z <= max_height
      and distance(flight.last(), toss.first()) <= max_unseen_carry)
}

// Returns a toss without any positions from before it left the hands. Its arc takes the last few.
pub fn Sightings.without_hold(self, toss: Track) -> Track {
  claim result.last().time <= toss.last().time

  hold = @hold_before(toss) else return toss
  if hold.until <= toss.first().time { return toss }
  Track.of(toss.observations.filter(it => it.time >= hold.until), toss.fit.noise) else toss
}

// Returns the hold before a toss, unless an earlier flight went on through that time.
fn Sightings.hold_between(self, flight: Track, toss: Track) -> Hold? {
  if flight.first().time >= toss.first().time { return none }

  hold = try @hold_before(toss)
  if hold.is_elsewhere(flight) { return none }

  // If some of it was hidden, all that can rule it out is one arc that leads right across it.
  is_held = if hold.line is some(line) and @saw_all_of(hold) {
    hold.is_steadier_than_flight(line, flight)
  } else {
    link.join(flight, toss) is none
  }

  if is_held { hold } else { none }
}

// Whether a flight was seen away from the hands during the hold. The ball may have been out of
// reach, or a spare may have been nearer. One stray is allowed.
fn Hold.is_elsewhere(self, flight: Track) -> Bool {
  during = flight.observations.filter(it => @start() <= it.time < @until)

  // With no line, the hands were out of sight, so any sighting of the flight is away from them.
  line = @line else return during.size > 1
  during.count(it => line.is_far_from(it)) > 1
}

// Whether a hold's line explains it better than falling does. The top of a bounce is nearly steady
// too. But it bends, and lies on the arc of the flight that led up to it.
fn Hold.is_steadier_than_flight(self, line: Line, flight: Track) -> Bool {
  noise = flight.fit.noise
  flown = flight.observations.filter(it => it.time < @start())
  before = if flown.size >= 2 { Fit(flown, noise).cost() } else { 0.0 }
  as_same_arc = Fit(flown + @seen, noise).cost() - before
  as_own_arc = Fit(@seen, noise).cost()
  as_line = line.misfit(@seen)
  as_same_arc + as_own_arc - 2.0 * as_line > min_evidence and as_line - as_own_arc <= max_bend
}

// Returns none unless the track starts as a toss does, and nothing that was seen rules out a hold.
fn Sightings.hold_before(self, toss: Track) -> Hold? {
  first = toss.first()
  if first.position.z < min_height or not serves.rises_from_server(toss) { return none }

  // The toss's track may have missed its own first few positions, or taken the hold's last few. So
  // this starts from before any that could be on its arc, and goes on until that passes the hands.
  var near = @nearest_before(first), from = first.time
  for it in reverse near {
    if first.time - it.time > max_missed_start or departure(toss.fit, it) > gate { break }
    from = it.time
  }

  rough = try @hold_until(from, near)
  line = rough.line else return rough
  near.extend(toss.observations)
  release = try near.first_where(it => {
    it.time >= from
      and (line.misfit([it]) > departure(toss.fit, it)
        or toss.fit.arc.position_at(it.time).z >= line.position_at(it.time).z)
  })

  @hold_until(release.time, near)
}

// Returns the hold that ends at a time, if the positions allow one. Any one of them may be a stray.
fn Sightings.hold_until(self, until: Moment, positions: [Observation]) -> Hold? {
  noise = @settings.arc_noise()
  var seen = positions.filter(it => until - hold_length <= it.time < until)
  if seen.size < 2 { return Hold { until } }

  var line = Line(seen, noise)
  worst = seen.find_max_by(it => line.misfit([it])) else panic("it isn't empty")
  if seen.size > 2 and line.is_far_from(seen[worst]) {
    _ = seen.remove(worst)
    line = Line(seen, noise)
  }

  if seen.any(it => line.is_far_from(it) or it.position.z < min_height) { return none }

  // If only part of it was seen, a flight would look steady too, and only its speed tells.
  hold = Hold { until, seen, line }
  if @saw_all_of(hold) or is_carried(hold.seen, noise) { hold } else { none }
}

// Returns the position that's nearest to a toss's first, from each frame that has one within reach.
fn Sightings.nearest_before(self, first: Observation) -> List<Observation> {
  from = @count_before(first.time - max_missed_start - hold_length)
  var near = List<Observation>()
  for frame in @recent[from..@count_before(first.time)].chunks_by(it => it.time) {
    nearest = frame.min_by(it => distance(it, first)) else panic("it isn't empty")
    if distance(nearest, first) <= reach { near.push(nearest) }
  }

  near
}

fn distance(a: Observation, b: Observation) -> F64 { (a.position - b.position).length() }

fn is_carried(seen: [Observation], noise: F64) -> Bool {
  (first, last) = (seen[0], seen[seen.size - 1])
  last.position.z <= max_height
    and distance(first, last)
      <= carrying_speed * (last.time - first.time).float_seconds() + gate.sqrt() * noise
}

// Whether the cameras saw all of a hold, apart from blinks. Each of those may start up to a step
// after the sighting before it.
fn Sightings.saw_all_of(self, hold: Hold) -> Bool {
  times = [hold.start()] + hold.seen.map(it => it.time) + [hold.until]
  every i in 1..times.size {
    times[i] - times[i - 1] <= max_blink + @settings.longest_step()
  }
}

// A straight way at a steady speed, fitted to observations that have this much noise.
type Line { origin: Moment, position: Point, velocity: Point, noise: F64 }

fn Line.new(seen: [Observation], noise: F64) -> Line {
  require seen.size >= 2

  origin = seen[0].time + seen.sum(it => (it.time - seen[0].time).micros()) / seen.size * 1us
  var position = Point.zero(), products = Point.zero(), squares = 0.0
  for it in seen { position += it.position / F64(seen.size) }
  for it in seen {
    seconds = (it.time - origin).float_seconds()
    products += (it.position - position) * seconds
    squares += seconds * seconds
  }

  Line { origin, position, velocity: products / squares, noise }
}

fn Line.position_at(self, time: Moment) -> Point {
  @position + @velocity * (time - @origin).float_seconds()
}

// A sum of squared errors, in standard deviations.
fn Line.misfit(self, seen: [Observation]) -> F64 {
  seen.sum(it => (it.position - @position_at(it.time)).length_squared()) / (@noise * @noise)
}

fn Line.is_far_from(self, observation: Observation) -> Bool { @misfit([observation]) > gate }
