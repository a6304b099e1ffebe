// Decides how one track leads to the next: as the same flight, through a contact, or not at all.

import ./arc { Arc, Fit, Velocity }
import ./court { Observation, Point, ball_radius, gravity }
import ./track { Track, confirmations, gate, is_in_view, is_pinned, max_blink, max_overlap }

// How much worse one arc may fit than two do. Two have six more free numbers, so chance alone
// exceeds this about once in 25,000 times.
const max_joining_cost = 30.0

// Even with backspin, a ball falls with at least this share of gravity.
const min_fall = 0.4

// Noise may turn an arc upward by this much, as the sine of its climb.
const max_upturn = 0.03

// The smallest change of velocity that counts as a touch, in meters per second.
const min_kick = 1.5

// A ball that sways leaves any long arc, but stays on one that's only this long.
const sway_length = 200ms

// Between two such arcs, a sway and noise change its velocity by less than this.
const max_sway_kick = 1.35

// Hands hold the ball for a moment, so even perfect arcs miss each other by up to this many meters.
const hand_reach = 0.15

// No hand fits under a ball that's this close to the floor, in meters.
const floor_margin = 0.03

// A bounce keeps at least this share of the ball's speed along the floor.
const min_kept = 0.25

// However vague two arcs are, they don't meet if they pass farther apart than this.
pub const max_miss = 1.0

// Whether two tracks' times allow one to lead to the other.
pub fn may_follow(before: Track, after: Track, max_gap: Duration) -> Bool {
  before.last().time < after.last().time and after.first().time - before.last().time <= max_gap
}

// Returns the two tracks as one, if a single arc explains them both. It may leave out one stray.
// That can have bent the first arc badly, so the first arc's own prediction is no guide.
pub fn join(before: Track, after: Track) -> Track? {
  claim if result is some(track) { track.last().time <= after.last().time }

  rest = try part_after(after, before.last().time)
  if rest.is_flying() { as_one(before, rest) } else { none }
}

fn as_one(before: Track, after: Track) -> Track? {
  claim if result is some(track) and before.last().time <= after.last().time {
    track.last().time <= after.last().time
  }

  noise = before.fit.noise
  limit = before.fit.cost() + after.fit.cost() + max_joining_cost
  var all = before.observations + after.observations
  fit = Fit(all, noise)
  if fit.cost() > limit {
    worst = try all.find_max_by(it => fit.strangeness(it))
    _ = all.remove(worst)
  }

  joined = try Track.of(all, noise)
  is_flight = joined.fit.cost() <= limit
    and not is_held_up(joined.fit.arc, before.last().time, after.first().time)
  if is_flight { joined } else { none }
}

// Returns the track on which a flight carries on, if the ball was in view from one track to the
// next, and only swayed there.
pub fn follow_sway(before: Track, after: Track) -> Track? {
  claim if result is some(track) { track.last().time <= after.last().time }

  rest = try part_after(after, before.last().time)
  if not (is_in_view(before, rest) and rest.is_flying()) { return none }

  head = try head_of(rest)
  seam = try as_one(try tail_of(before), head)

  // A short track is too vague to show where the ball comes down, so it keeps what led up to it.
  if head.last().time == rest.last().time { seam } else { rest }
}

// Returns by how many meters two arcs miss each other, if one takes over as the other ends. The
// extra step allows for a set, which holds the ball for a moment.
pub fn miss_in_view(earlier: Track, after: Track, longest_step: Duration) -> F64? {
  // An arc that has ended may cross the ball's way later on, and pick up a few positions there.
  first = after.first().time
  late = earlier.observations.count(it => it.time - first > max_overlap)
  before = if 0 < late < confirmations {
    try part_before(earlier, first + max_overlap)
  } else {
    earlier
  }

  last = before.last().time
  if last - first > max_overlap or not may_follow(before, after, max_blink + longest_step) {
    return none
  }

  time = closest_approach(before.fit, after.fit, min(last, first), max(last, first))
  distance_at(before.fit, after.fit, time)
}

// A fast arc is so free to bend that it can pass through a spike and its bounce. But drag doesn't
// turn a ball, and spin doesn't hold it up, so its path has to keep bending down.
fn is_held_up(arc: Arc, from: Moment, to: Moment) -> Bool {
  highest = arc.velocity_at(from) + gravity * (min_fall * (to - from).float_seconds())
  arc.velocity_at(to).normalize_or_zero().z - highest.normalize_or_zero().z > max_upturn
}

// Where two arcs meet, with their observations shared out between them. It doesn't say what the
// ball met there, which `play.is_on_floor` judges.
pub data Meeting {
  before: Track,
  after: Track,
  time: Moment,
  position: Point,
  // How many meters the arcs could be out by there.
  doubt: F64,
}

pub fn Meeting.is_hidden(self) -> Bool { not is_in_view(@before, @after) }

// The variance of the meeting's position along each axis, going by both arcs.
pub fn Meeting.position_variance(self) -> F64 {
  1.0 / (1.0 / @before.fit.position_variance(@time) + 1.0 / @after.fit.position_variance(@time))
}

// Returns the contact that turned the ball from one track onto the other, if there was one. The
// later track has to be a real flight, and either may have a stray next to the contact.
pub fn meet(before: Track, after: Track) -> Meeting? {
  claim if result is some(meeting) { is_confirmed(meeting) and after.observations.size >= 6 }
  claim if result is some(meeting) { meeting.after.last().time <= after.last().time }

  if not (after.is_solid() and after.is_flying()) { return none }

  // What one arc explains is never a touch.
  if join(before, after) is not none { return none }

  // A stray that lies on either arc, just past the contact, would hide where they meet.
  if meet_as_given(before, after) is some(meeting) { return meeting }
  if part_before(before, before.last().time) is some(shorter)
      and departs_from(shorter, after)
      and meet_as_given(shorter, after) is some(meeting) {
    return meeting
  }

  meet_as_given(before, try part_after(after, after.first().time))
}

// A stray at the end of an arc can keep it from following the ball. The positions that it then
// misses start a track of their own, but they aren't departures.
fn departs_from(before: Track, after: Track) -> Bool {
  var followed = copy before
  for observation in after.observations {
    var frame: List<Observation> = [observation]
    followed.follow(edit frame)
    if not frame.is_empty() { break }
  }

  part_after(after, followed.last().time)?.is_solid() == true
}

// The ball was seen in several frames on its way in, and in several more on its way out.
pub spec fn is_confirmed(meeting: Meeting) -> Bool {
  meeting.before.observations.size >= 4
    and meeting.after.observations.size >= 4
    and meeting.before.last().time <= meeting.time < meeting.after.first().time
}

// Returns where two tracks' arcs meet. Unlike `meet`, it takes the later for a flight however short
// that is, doesn't ask whether one arc explains both, and doesn't try again without a stray.
pub fn meet_as_given(earlier: Track, later: Track) -> Meeting? {
  claim if result is some(meeting) {
    is_confirmed(meeting) and meeting.after.last().time <= later.last().time
  }

  // A ball that was already flying alongside is another ball.
  if earlier.last().time - later.first().time > max_overlap { return none }

  (first_part, after) = try best_split(earlier, try part_after(later, earlier.last().time))
  before = try without_lone_end(first_part)
  if before.last().time >= after.first().time { return none }
  time = closest_approach(before.fit, after.fit, before.last().time, after.first().time - 1us)

  // A false touch can't be taken back, so the change has to be well beyond the gate.
  (incoming, outgoing) = (before.fit.velocity_at(time), after.fit.velocity_at(time))
  kick = (outgoing.mean - incoming.mean).length()
  if kick < max(min_kick, (2.0 * gate * (incoming.variance + outgoing.variance)).sqrt()) {
    return none
  }

  if is_sway(before, after, time) { return none }

  (arriving, leaving) = (before.fit.arc.position_at(time), after.fit.arc.position_at(time))
  variance = before.fit.position_variance(time) + after.fit.position_variance(time)
  doubt = min(hand_reach + (gate * variance).sqrt(), max_miss)
  if (leaving - arriving).length() > doubt { return none }

  position = meeting_point(before.fit, after.fit, time)
  meeting = Meeting { before, after, time, position, doubt }
  if meeting.is_within_reach() { meeting } else { none }
}

// Whether the ball could have got to where the arcs meet.
fn Meeting.is_within_reach(self) -> Bool {
  if @height() < -@doubt { return false }

  // After a long gap, the way that the ball left is vague, but not the way that it was seen to go.
  // If that's back, arcs that may be a meter out don't show that it got to the floor.
  not (@is_at_floor_level() and @doubt >= max_miss) or @is_onward()
}

// Meters from the floor up to the bottom of the ball.
fn Meeting.height(self) -> F64 { @position.z - ball_radius }

fn Meeting.is_onward(self) -> Bool {
  goes_onward(@before.fit.velocity_at(@time), @after.velocity())
}

pub fn Meeting.is_at_floor_level(self) -> Bool { @height() <= floor_margin }

// Whether it may be on the floor, and the ball leaves at a velocity that suits the one it came
// with.
pub fn Meeting.is_like_bounce(self) -> Bool {
  @height() <= @doubt
    and @is_onward()
    and could_be_bounce(@before.fit.velocity_at(@time), @after.fit.velocity_at(@time))
}

// A sway can make two long arcs seem to meet at an angle, so short ones have to show the turn as
// well, even without a stray.
fn is_sway(before: Track, after: Track, time: Moment) -> Bool {
  tail = tail_of(before) else return false
  head = head_of(after) else return false
  tail.fits_without_a_stray().any(it => kick_at(it, head.fit, time) < max_sway_kick)
    or head.fits_without_a_stray().any(it => kick_at(tail.fit, it, time) < max_sway_kick)
}

fn kick_at(a: Fit, b: Fit, time: Moment) -> F64 {
  (b.arc.velocity_at(time) - a.arc.velocity_at(time)).length()
}

// Returns the positions just before a contact that a sway had taken off the arc.
pub fn Meeting.overlooked(self, observations: [Observation]) -> List<Observation> {
  claim every it in result { it.time <= @time }

  if @is_hidden() { return [] }

  var tail = tail_of(@before) else return []
  last = @before.last().time
  for observation in observations.filter(it => last < it.time <= @time) {
    var frame: List<Observation> = [observation]
    tail.follow(edit frame)
  }

  tail.observations.filter(it => it.time > last)
}

fn meeting_point(a: Fit, b: Fit, time: Moment) -> Point {
  a.arc.position_at(time).mix(b.arc.position_at(time), say_of_second(a, b, time))
}

// The arc that's better known has more say, from 0 to 1.
fn say_of_second(a: Fit, b: Fit, time: Moment) -> F64 {
  variance = a.position_variance(time)
  variance / (variance + b.position_variance(time))
}

// Whether the arcs meet too high for a bounce, by more than noise could explain. Where they meet is
// often much better known than how closely, since one sharp arc is enough to place it.
pub fn Meeting.is_clear_of_floor(self) -> Bool {
  // A stray next to the contact would bend its arc the most, so that position has no say. With no
  // gap between the arcs, it can also pull its neighbor onto the wrong one.
  left_out = if @is_hidden() { 1 } else { 2 }
  (earlier, later) =
    (@before.observations[..@before.observations.size - left_out], @after.observations[left_out..])
  (a, b) = (Fit(earlier, @before.fit.noise), Fit(later, @after.fit.noise))
  time = closest_approach(a, b, earlier[earlier.size - 1].time, later[0].time)

  // An error in either arc also moves the time at which they meet, and so the height.
  say = say_of_second(a, b, time)
  (incoming, outgoing) = (a.arc.velocity_at(time), b.arc.velocity_at(time))
  slope = incoming.mix(outgoing, say).z / (outgoing - incoming).length()
  variance =
    (a.position_variance(time) + b.position_variance(time)) * (say * (1.0 - say) + slope * slope)
  meeting_point(a, b, time).z - ball_radius > floor_margin + (gate * variance).sqrt()
}

// A floor sends the ball up and onward, and takes some of its speed. Spin may add a little.
pub fn could_be_bounce(incoming: Velocity, outgoing: Velocity) -> Bool {
  slack = bounce_slack(incoming.variance + outgoing.variance)
  onward = incoming.mean.xy() * 0.7
  outgoing.mean.z <= slack - incoming.mean.z
    and (outgoing.mean.xy() - onward).length() <= slack + 0.5 * onward.length()
    and goes_onward(incoming, outgoing)
}

// However vague the arc before it is, a floor doesn't stop a fast ball or send it back.
pub fn goes_onward(incoming: Velocity, outgoing: Velocity) -> Bool {
  least = incoming.mean.xy() * min_kept
  slack = bounce_slack(min_kept * min_kept * incoming.variance + outgoing.variance)
  outgoing.mean.xy().dot(least.normalize_or_zero()) >= least.length() - slack
}

fn bounce_slack(variance: F64) -> F64 { 1.5 + 2.0 * variance.sqrt() }

// Moves the boundary between two tracks to where their arcs fit best. Just after a touch the ball
// is still close to its old arc, so the first few departures tend to be in the wrong track.
fn best_split(before: Track, after: Track) -> (Track, Track)? {
  claim if result is some(parts) { parts.1.last().time == after.last().time }

  // Across a gap an arc is so vague that it would take any observation that it was offered.
  if not is_in_view(before, after) { return (before, after) }

  all = before.observations + after.observations
  noise = before.fit.noise
  var best = before.observations.size, best_cost = before.fit.cost() + after.fit.cost()
  for step in [-1, 1] {
    var at = before.observations.size + step
    while confirmations <= at <= all.size - confirmations {
      cost = Fit(all[..at], noise).cost() + Fit(all[at..], noise).cost()
      if cost > best_cost + gate { break }
      if cost < best_cost { (best, best_cost) = (at, cost) }
      at += step
    }
  }

  // Noise can still leave the start of a bounce on the wrong side, where both arcs have landed.
  fall = (try Track.of(all[..best], noise)).before_bounce().observations.size
  if fall < best and Fit(all[best..], noise).arc.position_at(all[fall].time).z > ball_radius {
    best = fall
  }

  (try Track.of(all[..best], noise), try Track.of(all[best..], noise))
}

// One position beyond a gap may be a stray, so it can't show that a vague arc got that far.
fn without_lone_end(take track: Track) -> Track? {
  last = track.last().time
  if last - track.observations[track.observations.size - 2].time <= max_blink { return track }

  rest = try part_before(track, last)
  if is_pinned(rest.fit, last) { track } else { rest }
}

// Returns the time from `from` to `to` at which two arcs are closest.
fn closest_approach(a: Fit, b: Fit, from: Moment, to: Moment) -> Moment {
  require from <= to
  claim from <= result <= to

  // Gravity pulls on both alike, so the distance between them has a single low point.
  var low = from, high = to
  while high - low > 2us {
    invariant from <= low <= high <= to

    third = (high - low) / 3
    if distance_at(a, b, low + third) < distance_at(a, b, high - third) {
      high -= third
    } else {
      low += third
    }
  }

  low
}

fn distance_at(a: Fit, b: Fit, time: Moment) -> F64 {
  (a.arc.position_at(time) - b.arc.position_at(time)).length()
}

fn part_before(track: Track, time: Moment) -> Track? {
  Track.of(track.observations.filter(it => it.time < time), track.fit.noise)
}

fn part_after(track: Track, time: Moment) -> Track? {
  claim if result is some(part) { part.last().time <= track.last().time }

  Track.of(track.observations.filter(it => it.time > time), track.fit.noise)
}

// These are measured from the last position but one, since the very last may be a stray that stands
// alone.
fn tail_of(track: Track) -> Track? {
  part_after(track, track.observations[track.observations.size - 2].time - sway_length)
}

fn head_of(track: Track) -> Track? { part_before(track, track.observations[1].time + sway_length) }
