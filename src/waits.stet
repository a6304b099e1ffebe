// How long the splitter waits before it decides.

import ./track { Track }

// A track's first few observations give a rough arc, and a decision is final. So a track is watched
// for this long before the ball in play moves on to it.
pub const time_to_settle = 100ms

// A track is watched for this long if the ball was out of sight before it.
pub const time_to_confirm = 300ms

// A rally ends if its ball has been lost for this long.
pub const rally_timeout = 3s

// `now` is none after the last frame, when there's nothing left to wait for.
pub fn has_passed(deadline: Moment, now: Moment?) -> Bool {
  now is not some(time) or time > deadline
}

// Whether a track has been watched for long enough to judge it, whatever came before it.
pub fn is_watched(track: Track, now: Moment?) -> Bool {
  has_passed(track.first().time + time_to_confirm, now)
}
