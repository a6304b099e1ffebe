// Follows a ball after the whistle has stopped its rally. Players often play on, and the rest of a
// serve, or a hard pass from the back, would otherwise start a rally of its own.

import ./court { Observation }
import ./link
import ./play
import ./settings { Settings }
import ./track { Track, is_frame_at, max_overlap }

// It has no track if it was lost at the whistle, and hasn't turned up since.
pub type DeadBall = on(Track) | lost_at(Moment)

// What a later track is to the dead ball. If it goes on, that's along this arc.
pub type Sequel = goes_on(Track) | bounce | other_ball

pub fn DeadBall.last_seen(self) -> Moment {
  match self {
    :on(track) => track.last().time
    :lost_at(time) => time
  }
}

// Takes the dead ball's position out of a frame. Nothing is reported of it, so only its latest arc
// is kept.
pub fn follow(edit track: Track, edit frame: List<Observation>) {
  claim every now: Moment {
    if is_frame_at(old frame, now) and (old track).last().time <= now {
      is_frame_at(frame, now) and track.last().time <= now
    }
  }

  if track.shortened() is some(recent) { track = recent }
  track.follow(edit frame)
}

// One of the other tracks may be the next one's toss.
pub fn DeadBall.sequel(self, next: Track, others: [Track], settings: Settings) -> Sequel {
  claim if result is :goes_on(track) { track.last().time <= next.last().time }

  (gap, max_gap) = (next.first().time - @last_seen(), settings.max_gap)
  if self is :on(track) and link.may_follow(track, next, max_gap) {
    if (link.join(track, next) else link.carry_on(track, next)) is some(same) {
      return :goes_on(same)
    }

    if play.contact_between(track, next) is some(meeting)
        and play.rules_out_spare(meeting, others) {
      if meeting.is_on_floor { return :bounce }
      if not (play.is_hidden(meeting) and may_be_next_rally(next, others, gap, max_gap)) {
        return :goes_on(meeting.after)
      }
    }
  }

  is_picked_up = gap >= -max_overlap
    and not @was_seen_to_land(settings)
    and play.is_over_court(next)
    and not may_be_next_rally(next, others, gap, max_gap)
  if is_picked_up { :goes_on(next) } else { :other_ball }
}

fn DeadBall.was_seen_to_land(self, settings: Settings) -> Bool {
  self is :on(track) and play.landing_after(track, settings.longest_step())?.is_estimate == false
}

// Whether a ball that turns up after a gap may be a new toss or a new serve.
fn may_be_next_rally(track: Track, others: [Track], gap: Duration, max_gap: Duration) -> Bool {
  play.stays_at_back(track)
    or (gap > max_gap and play.is_serve(track, launch: none))
    or others.any(it => link.may_follow(it, track, max_gap) and play.is_served_from(it, track))
}
