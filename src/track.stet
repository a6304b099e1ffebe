// A run of observations that lie on one falling arc.

import ./arc { Fit, Velocity, max_arc_length }
import ./court { Observation, ball_radius }

// It takes this many observations to start a track, and no flight has fewer.
pub const confirmations = 4

// The squared distance, in standard deviations, beyond which a position departs from an arc. About
// one true observation in 2,000 is farther.
pub const gate = 18.0

// An arc that has ended may still pick up a position or two, for about this long.
pub const max_overlap = 100ms

// A ball that's out of sight for no longer than this counts as in view. Its arc is still sharp, and
// it can't be mistaken for another ball.
pub const max_blink = 100ms

// A ball that's held, carried or rolling soon strains an arc more than this.
const max_strain = 50.0

// In meters per second. It's above any serve or spike on record.
pub const max_speed = 45.0

// The fastest that someone carries a ball, in meters per second.
pub const carrying_speed = 2.5

pub type Track { pub readonly observations: List<Observation>, pub readonly fit: Fit }
  claim @observations.size >= confirmations
  claim in_time_order(@observations)

// A ball is in one place at a time, so no two of its observations are from the same frame.
pub spec fn in_time_order(observations: [Observation]) -> Bool {
  every i in 0..observations.size, j in i + 1..observations.size {
    observations[i].time < observations[j].time
  }
}

// Returns none unless there are enough observations, in time order, and a ball could fly that way.
pub fn Track.of(take observations: List<Observation>, noise: F64) -> Track? {
  claim if result is some(track) { identical(track.observations, observations) }

  if observations.size < confirmations { return none }
  for i in 1..observations.size {
    if observations[i - 1].time >= observations[i].time { return none }
  }

  fit = Fit(observations, noise)
  if fit.strain <= max_strain { Track { observations, fit } } else { none }
}

// Starts a track from observations that nothing else vouches for, so each of them has to be where
// the others say that it should be.
pub fn Track.start(take observations: List<Observation>, noise: F64) -> Track? {
  track = try Track.of(observations, noise)
  for i, observation in track.observations {
    others = Fit(track.observations[..i] + track.observations[i + 1..], noise)
    if departure(others, observation) > gate or not is_pinned(others, observation.time) {
      return none
    }
  }

  track
}

pub fn Track.first(self) -> Observation { @observations[0] }

pub fn Track.last(self) -> Observation { @observations[@observations.size - 1] }

// Whether the ball stayed in view from one track to the next.
pub fn is_in_view(before: Track, after: Track) -> Bool {
  after.first().time - before.last().time <= max_blink
}

// The velocity halfway along, where it's best known.
pub fn Track.velocity(self) -> Velocity { @fit.velocity_at(@fit.arc.origin) }

// Returns the latest part of a track that has grown too long for its arc. That's only a little
// shorter, since a short arc bends more easily to a light touch, and would hide it.
pub fn Track.shortened(self) -> Track? {
  last = @last().time
  if last - @first().time <= max_arc_length { return none }
  Track.of(@observations.filter(it => last - it.time <= max_arc_length - 200ms), @fit.noise)
}

// Returns the track without any positions from after it came down. A bounce starts so close to the
// arc before it that the arc takes its first few, and they would carry the landing on.
pub fn Track.before_bounce(self) -> Track {
  claim result.last().time <= @last().time

  low = ball_radius + gate.sqrt() * @fit.noise
  for i, it in @observations {
    if @last().time - it.time <= max_overlap
        and @fit.arc.position_at(it.time).z <= low
        and Track.of(copy @observations[..i], @fit.noise) is some(fall)
        and is_pinned(fall.fit, it.time)
        and fall.fit.arc.position_at(it.time).z <= ball_radius {
      return fall
    }
  }

  self
}

pub spec fn is_frame_at(frame: [Observation], time: Moment) -> Bool {
  every it in frame { it.time == time }
}

// Takes the observation that continues the arc out of one frame's, if there is one.
pub fn Track.follow(edit self, edit frame: List<Observation>) {
  claim every now: Moment {
    if is_frame_at(old frame, now) and (old self).last().time <= now {
      is_frame_at(frame, now) and @last().time <= now
    }
  }

  nearest = frame.find_min_by(it => departure(@fit, it)) else return
  observation = frame[nearest]
  if departure(@fit, observation) > gate or not is_pinned(@fit, observation.time) { return }

  longer = (copy @observations) + [observation]
  self = Track.of(longer, @fit.noise) else return
  _ = frame.remove(nearest)
}

// Returns the squared distance from an arc to an observation that it wasn't fitted to, in standard
// deviations.
pub fn departure(fit: Fit, observation: Observation) -> F64 {
  error = observation.position - fit.arc.position_at(observation.time)
  error.length_squared() / (fit.noise * fit.noise + fit.position_variance(observation.time))
}

// Whether an arc is known well enough at this time to vouch for a single position. After a gap it
// isn't, and a stray would get through the gate as easily as the ball.
pub fn is_pinned(fit: Fit, time: Moment) -> Bool {
  fit.position_variance(time).sqrt() <= 2.0 * fit.noise + 0.03
}

// Fits the arc again without each observation that may be a stray. That's the strangest, or one at
// an end, which can bend the arc so far that its neighbor looks stranger.
pub fn Track.fits_without_a_stray(self) -> List<Fit> {
  strangest = @observations.find_max_by(it => @fit.strangeness(it)) else panic("it isn't empty")
  [0, strangest, @observations.size - 1].map(at => {
    Fit(@observations[..at] + @observations[at + 1..], @fit.noise)
  })
}

// Whether the arc went on to predict more than it started with. A couple of strays and a couple of
// true positions can start a track by chance, but it gets no further.
pub fn Track.is_solid(self) -> Bool { @observations.size >= confirmations + 2 }

// Whether the ball is plainly in free flight. For a moment, one that's held or rolling fits an arc
// just as well.
pub fn Track.is_flying(self) -> Bool {
  // Half of the observations have to be off the floor, so that a stray can't decide it.
  clear_height = ball_radius + 3.0 * @fit.noise
  if 2 * @observations.count(it => it.position.z > clear_height) < @observations.size {
    return false
  }

  middle = @fit.arc.origin
  doubt = @fit.velocity_variance(middle).sqrt()
  doubt <= 0.8
    and (@fit.arc.velocity_at(middle).length() > carrying_speed + 4.0 * doubt or @is_falling())
}

// Whether the arc explains the heights much better than a steady climb or descent does.
fn Track.is_falling(self) -> Bool {
  count = F64(@observations.size)
  seconds = @observations.map(it => (it.time - @fit.arc.origin).float_seconds())
  mean_time = seconds.sum() / count
  mean_height = @observations.sum(it => it.position.z) / count

  var time_squares = 0.0, products = 0.0, height_squares = 0.0, arc_error = 0.0
  for i, observation in @observations {
    time = seconds[i] - mean_time
    height = observation.position.z - mean_height
    time_squares += time * time
    products += time * height
    height_squares += height * height
    arc_error += (observation.position.z - @fit.arc.position_at(observation.time).z).powi(2)
  }

  line_error = height_squares - products * products / time_squares
  line_error - arc_error > 2.0 * gate * @fit.noise * @fit.noise
}
