// What volleyball says about a track: whether it's the ball in play, and where it landed.

import ./arc { Fit, Velocity }
import ./court { Observation, Point, ball_radius, end_line, gravity, side_line }
import ./flight { Contact }
import ./link { Meeting }
import ./serves { service_line }
import ./track { Track, gate, max_blink, max_speed }

// A serve that goes wide may have drifted this far outside the sideline when it's first in play.
const max_drift = 0.5

// Balls that are handed or thrown to the server mostly stay lower than this.
pub const playing_height = 2.0

// The slowest serve takes about this long from the end line to the service line.
const time_to_service_line = 400ms

// A ball that goes out of sight is taken to have landed only if it was this close to the floor.
const max_unseen_fall = 150ms

// A lost ball is traced back through an attack and its bounce, each unseen for up to this long.
const max_unseen_flight = 1500ms

// Spare balls stay beside the court, so a ball that flies over it during a rally is the one in
// play.
pub fn is_over_court(track: Track) -> Bool {
  // A stray pulls the arc toward itself, so the arc also has to get there without it.
  passes_over_court(track.fit, track.observations)
    and track.is_solid()
    and track.is_flying()
    and track.fits_without_a_stray().all(it => passes_over_court(it, track.observations))
}

// Noise puts a position inside the line now and then, so the arc has to be there beyond doubt.
fn passes_over_court(fit: Fit, seen: [Observation]) -> Bool {
  seen.any(it => {
    is_inside(it.position, doubt: 0.0)
      and is_inside(
        fit.arc.position_at(it.time),
        doubt: (gate * fit.position_variance(it.time)).sqrt(),
      )
  })
}

// Whether some of the ball is over the court, even if its position is out by `doubt` meters.
fn is_inside(position: Point, doubt: F64) -> Bool {
  max(position.x.abs() - end_line, position.y.abs() - side_line) + doubt <= ball_radius
}

// Whether the ball met the floor, and not a player or the net. Near the floor, the height alone
// can't tell a dig from a bounce, so the way that the ball leaves counts too.
pub fn is_on_floor(meeting: Meeting) -> Bool {
  if meeting.is_like_bounce() { not is_dig(meeting) } else { meeting.is_at_floor_level() }
}

// A dig that sends the ball onward leaves as a bounce would, so its height decides. A contact
// that's hidden beside the court may be a spare's, so that's no dig.
fn is_dig(meeting: Meeting) -> Bool {
  (not meeting.is_hidden() or meets_over_court(meeting)) and meeting.is_clear_of_floor()
}

// Whether a ball stayed in view from one track to the next, whatever it met between them. That may
// be a bounce or a spike that was too short to make a track.
pub fn goes_straight_on(before: Track, after: Track, longest_step: Duration) -> Bool {
  miss = link.miss_in_view(before, after, longest_step) else return false
  may_be_spiked = before.last().position.z >= playing_height and not serves.starts_as_toss(after)
  miss <= if may_be_spiked { max_speed * max_blink.float_seconds() } else { link.max_miss }
}

// Whether the ball that comes out of a contact can be told from a spare. If the contact was hidden,
// the arcs are vague there, and a spare that's let go near the line meets them as well as the ball
// in play would. So a ball that stays beside the court is believed only if it was sent there by a
// touch over the court, or if it bounced and no other ball fell into that bounce.
pub fn rules_out_spare(meeting: Meeting, others: [Track]) -> Bool {
  Meeting { before, after, .. } = meeting
  if not meeting.is_hidden() or is_over_court(after) { return true }
  if not is_on_floor(meeting) {
    return meets_over_court(meeting) and leaves_court(after, meeting.time)
  }

  meeting.is_like_bounce() and not others.any(it => {
    before.last().time < it.last().time < after.last().time and link.meet(it, after) is not none
  })
}

pub fn meets_over_court(meeting: Meeting) -> Bool {
  is_inside(meeting.position, doubt: (gate * meeting.position_variance()).sqrt())
}

// Whether a ball that's seen beside the court was over it at an earlier time. Noise or a stray can
// make a spare that's dropped at the line seem to have been, but it isn't moving away from the
// line.
fn leaves_court(track: Track, time: Moment) -> Bool {
  Point { x, y, .. } = track.fit.arc.position_at(track.first().time)
  is_at_end = x.abs() - end_line > y.abs() - side_line
  is_inside(track.fit.arc.position_at(time), doubt: 0.0)
    and track.fits_without_a_stray().all(fit => {
      velocity = fit.arc.velocity_at(fit.arc.origin)
      outward = if is_at_end { x.sign() * velocity.x } else { y.sign() * velocity.y }
      outward > (gate * fit.velocity_variance(fit.arc.origin)).sqrt()
    })
}

// One of the other tracks may be its toss.
pub fn can_start_rally(track: Track, others: [Track], max_gap: Duration) -> Bool {
  (gets_into_play(track)
      or others.any(it => link.may_follow(it, track, max_gap) and is_served_into_play(it, track)))
    and is_over_court(track)
}

// Where the ball was hidden, this goes by its arc.
fn gets_into_play(track: Track) -> Bool {
  var from = track.first().time
  for it in track.observations {
    if is_in_play(it.position) or passes_into_play(track, from, it.time) { return true }
    from = it.time
  }

  false
}

// A serve's arc can be followed back to its hit, and a little way on from its last sighting.
fn is_served_into_play(toss: Track, track: Track) -> Bool {
  serves.hit_between(toss, track) is some(hit)
    and passes_into_play(track, hit.time, track.last().time + time_to_service_line)
}

fn passes_into_play(track: Track, from: Moment, to: Moment) -> Bool {
  for ms in 20..(to - from).ms() by 20 {
    if is_in_play(track.fit.arc.position_at(from + ms * 1ms)) { return true }
  }

  false
}

fn is_in_play(position: Point) -> Bool {
  Point { x, y, z } = position
  x.abs() <= service_line and y.abs() <= side_line + max_drift and z >= playing_height
}

// Returns the contact by which an earlier flight, such as a toss, led to the track.
pub fn lead_in(earlier: Track, track: Track) -> Meeting? {
  if earlier.is_solid() and earlier.is_flying() { link.meet(earlier, track) } else { none }
}

// Whether a flight is heading away from the net, as a lost ball's bounce would be.
pub fn heads_away(track: Track) -> Bool {
  track.first().position.x * track.fit.arc.velocity_at(track.fit.arc.origin).x > 0.0
}

// Returns where a ball landed, if it was at the floor or about to be when it was last seen.
pub fn landing_after(track: Track, longest_step: Duration) -> Contact? {
  last = track.last().time
  time = if is_down(track.fit.arc.position_at(last)) {
    last
  } else {
    try track.fit.arc.time_of_change(last, last + max_unseen_fall, is_down)
  }

  on_floor(track.fit, time, is_estimate: time - last > longest_step)
}

pub fn is_seen_to_land(track: Track, longest_step: Duration) -> Bool {
  landing_after(track, longest_step)?.is_estimate == false
}

// Whether a later track shows that a ball never got to the landing that its fall leads to. Any
// track is long enough for that, since nothing is drawn on its word.
pub fn shows_ball_stayed_up(later: Track, fall: Track, landing: Contact) -> Bool {
  if later.is_flying() and link.meet_as_given(fall, later) is some(meeting) and is_dig(meeting) {
    return true
  }

  if not landing.is_estimate or later.first().time <= fall.last().time { return false }

  // A ball is too slow to be plainly flying at the top of a pass, but nobody holds one up there.
  is_in_air = later.is_flying() or later.observations.all(it => it.position.z >= playing_height)
  is_sent_back = not link.goes_onward(fall.fit.velocity_at(landing.time), later.velocity())
  is_over_court(later)
    or (is_in_air and is_sent_back and passes_over_court(later.fit, later.observations))
}

// Returns where a ball bounced, if it was just leaving the floor when it was first seen.
pub fn bounce_before(track: Track, earliest: Moment) -> Contact? {
  time = try track.fit.arc.time_of_change(earliest, track.observations[1].time, is_down)
  on_floor(track.fit, time, is_estimate: true)
}

// Returns the bounce, if a track or the flight that led in to it is one. A bounce is no toss and no
// serve, even if its ball was in no rally.
pub fn bounce_in(meeting: Meeting, track: Track, longest_step: Duration) -> Track? {
  if is_on_floor(meeting) { return track }

  earlier = meeting.before
  is_played_off_bounce = not meeting.is_hidden()
    and bounce_before(earlier, earlier.first().time - longest_step) is not none
  if is_played_off_bounce { earlier } else { none }
}

// Returns where a lost ball landed, if a flight could be its bounce. Its opening arc has to lead
// back to the floor, and leave as a ball would that came straight there from where it was lost.
pub fn bounce_since(lost: Contact, seen: [Observation], opening: Fit) -> Contact? {
  claim if result is some(it) { it.is_estimate and lost.time <= it.time <= seen[0].time }

  first = seen[0].time
  earliest = max(lost.time, first - max_unseen_flight)
  if earliest > first { return none }
  time = try opening.arc.time_of_change(earliest, first, is_down)
  if time - lost.time > max_unseen_flight { return none }

  landing = on_floor(opening, time, is_estimate: true)
  seconds = (time - lost.time).float_seconds()
  incoming = Velocity {
    mean: (landing.position - lost.position) / seconds + gravity * (seconds / 2.0),
    variance: opening.position_variance(time) / (seconds * seconds),
  }

  // A tip or a free ball leads back to the floor as well, but heads for the net from there.
  is_bounce = landing.position.x * (seen[seen.size - 1].position.x - landing.position.x) > 0.0
    and incoming.mean.length() <= max_speed
    and link.could_be_bounce(incoming, opening.velocity_at(time))
  if is_bounce { landing } else { none }
}

fn is_down(position: Point) -> Bool { position.z <= ball_radius }

fn on_floor(fit: Fit, time: Moment, is_estimate: Bool) -> Contact {
  Contact.on_floor(time, fit.arc.position_at(time), is_estimate)
}
