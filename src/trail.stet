// Says what a later track is to a dead ball: its next flight, its bounce, or another ball.

import ./holds { Sightings }
import ./link
import ./play
import ./serves
import ./settings { Settings }
import ./track { Track, max_overlap }

// It takes longer than this to catch a ball, and then throw or toss it.
const min_catch = 200ms

// Where a dead ball has got to. It has no track if it was lost at the whistle, and hasn't turned up
// since.
pub type Trail = on(Track) | lost_at(Moment)

// What a later track is to the dead ball. If it goes on, that's along this arc.
pub type Sequel = goes_on(Track) | bounce | other_ball

pub fn Trail.last_seen(self) -> Moment {
  match self {
    :on(track) => track.last().time
    :lost_at(time) => time
  }
}

// Returns what one of the later tracks is to the dead ball. The others are all the tracks that have
// been watched for long enough to judge.
pub fn Trail.sequel(
  self,
  next: Track,
  later: [Track],
  others: [Track],
  sightings: Sightings,
  settings: Settings,
) -> Sequel {
  claim if result is :goes_on(track) { track.last().time <= next.last().time }

  by_arc = @sequel_by_arc(next, others, settings)

  // What may be a toss is left alone, unless it has ended in some other way than a serve.
  if by_arc is not :bounce
      and self is :on(track)
      and sightings.may_be_held_between(track, next)
      and not is_played_on(next, others, settings.max_gap) {
    return :other_ball
  }

  if by_arc is not :other_ball { return by_arc }

  // A spare may turn up just before the ball's own next arc is old enough to judge.
  guess = @sequel_by_sight(next, others, settings)
  is_sound = guess is not :other_ball
    and not @is_spare(next, others, settings.max_gap)
    and later.all(it => @sequel_by_arc(it, others, settings) is :other_ball)
  if is_sound { guess } else { :other_ball }
}

// Goes by whether the two arcs join or meet.
fn Trail.sequel_by_arc(self, next: Track, others: [Track], settings: Settings) -> Sequel {
  claim if result is :goes_on(track) { track.last().time <= next.last().time }

  max_gap = settings.max_gap
  :on(track) = self else return :other_ball
  if not link.may_follow(track, next, max_gap) { return :other_ball }
  if (link.join(track, next) else link.follow_sway(track, next)) is some(same) {
    return :goes_on(same)
  }

  meeting = link.meet(track, next) else return :other_ball
  is_same_ball = play.rules_out_spare(meeting, others)
  if play.is_on_floor(meeting) {
    return if is_same_ball { :bounce } else { :other_ball }
  }

  may_be_next_rally = (serves.starts_as_toss(next) and serves.stays_at_back(next))
    or serves.has_own_toss(next, others, max_gap)
  is_touch = meeting.after.first().time - meeting.before.last().time <= min_catch
    or (is_same_ball and not may_be_next_rally)
    or is_played_on(next, others, max_gap)
  if is_touch { :goes_on(meeting.after) } else { :other_ball }
}

// Goes by when and where the next track turns up.
fn Trail.sequel_by_sight(self, next: Track, others: [Track], settings: Settings) -> Sequel {
  claim if result is :goes_on(track) { track.last().time <= next.last().time }

  if self is :on(track) {
    in_view = sequel_in_view(track, next, settings)
    if in_view is not :other_ball or play.is_seen_to_land(track, settings.longest_step()) {
      return in_view
    }
  }

  (gap, max_gap) = (next.first().time - @last_seen(), settings.max_gap)
  if gap < -max_overlap { return :other_ball }

  // A toss stays at the back too, and only its end tells it from a pass.
  is_picked_up = if serves.stays_at_back(next) {
    gap <= max_gap and is_played_on(next, others, max_gap)
  } else {
    play.is_over_court(next)
      and not (gap > max_gap and serves.is_serve(next, launch: none))
      and not serves.has_own_toss(next, others, max_gap)
  }

  if is_picked_up { :goes_on(next) } else { :other_ball }
}

// Returns what the next track is to a bounce. It's left alone if it may be a toss, or the serve
// from one. A ball that's caught and tossed out of sight can pass for a bounce.
pub fn sequel_of_bounce(
  bounce: Track,
  next: Track,
  sightings: Sightings,
  settings: Settings,
) -> Sequel {
  claim if result is :goes_on(same) { same.last().time <= next.last().time }

  sequel = sequel_in_view(bounce, next, settings)
  if sequel is not :goes_on(_) { return sequel }

  is_next_rally = sightings.may_be_held_between(bounce, next)
    or (sightings.may_be_held_before(bounce)
      and play.lead_in(bounce, next) is some(hit)
      and serves.is_servers_hit(hit, next))
  if is_next_rally { :other_ball } else { sequel }
}

// Returns what the next track is to a ball, if that stayed in view. Their arcs needn't meet.
fn sequel_in_view(track: Track, next: Track, settings: Settings) -> Sequel {
  claim if result is :goes_on(same) { same.last().time <= next.last().time }

  if not play.goes_straight_on(track, next, settings.longest_step()) { return :other_ball }
  if play.is_seen_to_land(track, settings.longest_step())
      and link.goes_onward(track.fit.velocity_at(track.last().time), next.velocity()) {
    return :bounce
  }

  // A dribble may be too short and slow to be plainly flying.
  is_dribble = play.is_seen_to_land(next, settings.longest_step())
    and not play.is_seen_to_land(track, settings.longest_step())
  if is_dribble or (next.is_solid() and next.is_flying()) { :goes_on(next) } else { :other_ball }
}

// Whether a track goes on from a ball that was flying while the dead ball was still in sight.
fn Trail.is_spare(self, track: Track, others: [Track], max_gap: Duration) -> Bool {
  others.any(it => {
    it.first().time < @last_seen() - max_overlap
      and link.may_follow(it, track, max_gap)
      and play.lead_in(it, track) is not none
  })
}

// Whether a flight has ended in a touch that isn't a server's hit.
fn is_played_on(track: Track, others: [Track], max_gap: Duration) -> Bool {
  others.any(it => {
    link.may_follow(track, it, max_gap)
      and play.lead_in(track, it) is some(touch)
      and not play.is_on_floor(touch)
      and not serves.is_servers_hit(touch, it)
  })
}
