// Keeps the ball from starting a rally after the whistle has stopped it, or after it has landed.
// Players often play on, and the rest of a serve, a high bounce or a hard pass from the back would
// otherwise start a rally of its own.

import ./court { Observation }
import ./holds { Sightings }
import ./ledger { Ledger }
import ./settings { Settings }
import ./track { Track, is_frame_at }
import ./tracker { Tracker }
import ./trail { Sequel, Trail, sequel_of_bounce }
import ./waits { has_passed, is_watched, rally_timeout, time_to_confirm }

// For this long after a landing or a whistle, the ball may still be bouncing, so only a serve
// starts a rally.
const dead_time = 5s

// All that's known of the ball between rallies. A dead ball goes back and forth between being
// played, when it has a trail, and bouncing, when its tracks stay in the tracker.
pub type DeadBall {
  settings: Settings,
  // Where a ball that was whistled, or played off its bounce, has got to, until it comes down.
  pub readonly trail: Trail? = none,
  // An id from each track that was seen to come off the floor. A high bounce outlasts the tracker's
  // memory of the fall before it.
  bounce_ids: List<Int> = [],
  // Only a serve starts a rally before this time.
  until: Moment? = none,
}

pub fn DeadBall.new(settings: Settings) -> DeadBall { DeadBall { settings } }

// Its trail hasn't run ahead of the frames.
pub spec fn DeadBall.is_no_later_than(self, now: Moment) -> Bool {
  @trail is not some(:on(track)) or track.last().time <= now
}

pub spec fn DeadBall.differs_only_in_bounces(self, other: DeadBall) -> Bool {
  identical(self, DeadBall { ..other, bounce_ids: @bounce_ids })
}

// A whistle stopped the rally. The ball has no trail if it has come down since.
pub fn DeadBall.note_whistle(edit self, time: Moment, take trail: Trail?) {
  @trail = trail
  @until = time + dead_time
}

pub fn DeadBall.note_landing(edit self, time: Moment) { @until = time + dead_time }

// The ball was seen to fall to the floor, and no bounce was found. That may have been too short to
// make a track, because someone played it at once.
pub fn DeadBall.note_fall(edit self, take fall: Track) { @trail = :on(fall) }

// A track was seen to come off the floor. `tracks` are all that the tracker still has.
pub fn DeadBall.note_bounce(edit self, track: Track, tracks: [Track]) {
  claim @differs_only_in_bounces(old self)

  // A join may drop a position from either end of a track, as a stray.
  bounces = tracks.filter(it => @is_bounce(it)) + [track]
  @bounce_ids = bounces.map(it => it.observations[2].id)
}

// A rally ended because its ball stayed lost, so there's no bounce to wait out.
pub fn DeadBall.note_timeout(edit self) { @until = none }

pub fn DeadBall.note_new_rally(edit self) {
  @trail = none
  @bounce_ids.clear()
}

pub fn DeadBall.is_bounce(self, track: Track) -> Bool {
  track.observations.any(it => @bounce_ids.has(it.id))
}

// Whether a flight that starts at this time has to be a serve to start a rally.
pub fn DeadBall.allows_only_serves_at(self, time: Moment) -> Bool {
  (@until is some(until) and time < until) or (@trail is some(it) and time < it.last_seen())
}

// Takes the dead ball's position out of a frame, once the tracks that were seen later have had
// theirs. Nothing is reported of it, so only its latest arc is kept.
pub fn DeadBall.follow(edit self, edit frame: List<Observation>, edit tracker: Tracker) {
  claim every now: Moment {
    if is_frame_at(old frame, now)
        and (old self).is_no_later_than(now)
        and (old tracker).is_no_later_than(now) {
      is_frame_at(frame, now) and @is_no_later_than(now) and tracker.is_no_later_than(now)
    }
  }

  if edit @trail is some(:on(track)) {
    tracker.follow(edit frame, since: track.last().time)
    if track.shortened() is some(recent) { track = recent }
    track.follow(edit frame)
  }
}

// Finds the dead ball's next track before that can start a rally. Returns false if there's nothing
// to decide yet.
pub fn DeadBall.move_on(
  edit self,
  edit tracker: Tracker,
  ledger: Ledger,
  sightings: Sightings,
  now: Moment?,
) -> Bool {
  claim result or (identical(self, old self) and identical(tracker, old tracker))
  claim every time: Moment {
    if (old self).is_no_later_than(time) and (old tracker).is_no_later_than(time) {
      @is_no_later_than(time) and tracker.is_no_later_than(time)
    }
  }

  if @trail is some(trail) {
    last = trail.last_seen()
    if @step_along(trail, tracker.tracks, ledger, sightings, now) is some(step) {
      if step is :bounce(_) {
        @trail = none
        @until = max(@until else last, last)
      }

      @take_step(step, edit tracker)
      return true
    }

    if has_passed(last + rally_timeout + time_to_confirm, now) {
      @trail = none
      return true
    }
  }

  step = @step_off_bounce(tracker.tracks, sightings, now) else return false
  @take_step(step, edit tracker)
  true
}

// One of the tracker's tracks that has turned out to be the dead ball's. A flight also has the arc
// that the ball goes on along, which may take in the one before.
type Step = flight(Track, Track) | bounce(Track)

// It goes no later than one of the tracks does.
spec fn Step.is_within(self, tracks: [Track]) -> Bool {
  self is not :flight(_, along) or any it in tracks { along.last().time <= it.last().time }
}

fn Step.of(next: Track, take sequel: Sequel) -> Step? {
  match take sequel {
    :goes_on(along) => :flight(next, along)
    :bounce => :bounce(next)
    :other_ball => none
  }
}

fn DeadBall.take_step(edit self, take step: Step, edit tracker: Tracker) {
  match take step {
    :flight(next, along) => {
      tracker.remove(next)
      @trail = :on(along)
    }
    :bounce(next) => @note_bounce(next, tracker.tracks)
  }
}

// Looks for the flight or the bounce that a trail leads to.
fn DeadBall.step_along(
  self,
  trail: Trail,
  tracks: [Track],
  ledger: Ledger,
  sightings: Sightings,
  now: Moment?,
) -> Step? {
  claim if result is some(step) { step.is_within(tracks) }

  last = trail.last_seen()
  free = tracks.filter(it => ledger.is_free(it)).sorted_by(it => it.first().time)
  watched = tracks.filter(it => is_watched(it, now))
  later = free.filter(it => it.last().time > last and it.first().time <= last + rally_timeout)
  for next in later {
    if not is_watched(next, now) { break }

    sequel = trail.sequel(next, later, watched, sightings, @settings)
    if Step.of(next, sequel) is some(step) { return step }
  }

  none
}

// Looks for the next bounce, or the flight of a ball that's played off one. A ball that's caught or
// hidden may be thrown or tossed next, so that's left to be judged like any other.
fn DeadBall.step_off_bounce(self, tracks: [Track], sightings: Sightings, now: Moment?) -> Step? {
  claim if result is some(step) { step.is_within(tracks) }

  for bounce in tracks.filter(it => @is_bounce(it)) {
    for next in tracks.filter(it => not @is_bounce(it) and is_watched(it, now)) {
      sequel = sequel_of_bounce(bounce, next, sightings, @settings)
      if Step.of(next, sequel) is some(step) { return step }
    }
  }

  none
}
