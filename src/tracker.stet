// Sorts the observations that the ball in play doesn't explain into tracks. Those are spare balls,
// and the arcs that the ball in play may have moved on to.

import ./court { Observation, gravity }
import ./link
import ./settings { Settings }
import ./track { Track, confirmations, is_frame_at, max_speed }

// A track starts from observations in this many frames. Over more, strays would line up by chance.
const start_frames = 8

pub type Tracker {
  settings: Settings,
  pub readonly tracks: List<Track> = [],
  // Recent observations that are in no track, oldest first.
  loose: List<Observation> = [],
}

pub fn Tracker.new(settings: Settings) -> Tracker { Tracker { settings } }

// No track has run ahead of the frames.
pub spec fn Tracker.is_no_later_than(self, now: Moment) -> Bool {
  every track in @tracks { track.last().time <= now }
}

// Lets each track that was seen after `since` take its observation out of a frame. Those that were
// seen last choose first, so an arc that has ended can't rob its successor.
pub fn Tracker.follow(edit self, edit frame: List<Observation>, since: Moment?) {
  claim every now: Moment {
    if is_frame_at(old frame, now) and (old self).is_no_later_than(now) {
      is_frame_at(frame, now) and @is_no_later_than(now)
    }
  }

  @tracks.sort_with((a, b) => a.last().time > b.last().time)
  for edit track in @tracks {
    if since is not some(time) or track.last().time > time { track.follow(edit frame) }
  }
}

// Adds the observations from the frame at `now`.
pub fn Tracker.add(edit self, now: Moment, take frame: List<Observation>) {
  claim if is_frame_at(old frame, now) and (old self).is_no_later_than(now) {
    @is_no_later_than(now)
  }

  @loose.retain(it => now - it.time < @settings.frame_interval * start_frames)
  @follow(edit frame, since: none)

  for observation in frame {
    if @track_ending_at(observation) is some(track) {
      @loose.retain(it => not track.observations.any(used => used.id == it.id))
      @tracks.push(track)
    } else {
      @loose.push(observation)
    }
  }

  @bridge_a_gap(now)
}

pub fn Tracker.remove(edit self, track: Track) {
  @tracks.retain(it => it.last().id != track.last().id)
}

// Takes back a track that turned out not to be the ball in play.
pub fn Tracker.put_back(edit self, take track: Track) { @tracks.push(track) }

// Forgets the tracks that were last seen before a time.
pub fn Tracker.forget(edit self, time: Moment) { @tracks.retain(it => it.last().time >= time) }

// The time of the oldest observation that may yet go into a flight.
pub fn Tracker.oldest(self) -> Moment? {
  (@tracks.map(it => it.first().time) + @loose.first_items(1).map(it => it.time)).min()
}

// If a track that was just seen continues one that went out of sight, makes them one.
fn Tracker.bridge_a_gap(edit self, now: Moment) {
  claim if (old self).is_no_later_than(now) { @is_no_later_than(now) }

  for later, after in @tracks {
    if after.last().time != now or not after.is_flying() { continue }
    for earlier, before in @tracks {
      if link.may_follow(before, after, @settings.max_gap)
          and is_long_enough(after, gap: after.first().time - before.last().time)
          and link.join(before, after) is some(joined) {
        @tracks[earlier] = joined
        _ = @tracks.remove(later)
        return
      }
    }
  }
}

// Over more than a second, an arc can bend far enough to reach a few positions from the next
// flight.
fn is_long_enough(track: Track, gap: Duration) -> Bool {
  gap <= 1s or track.last().time - track.first().time >= 200ms
}

// Looks for loose observations that lead up to a new one, trying the shortest runs first.
fn Tracker.track_ending_at(self, last: Observation) -> Track? {
  claim if result is some(track) { track.last().time == last.time }

  noise = @settings.arc_noise()
  for at, first in reverse @loose {
    seconds = (last.time - first.time).float_seconds()
    if seconds <= 0.0 or (last.position - first.position).length() > max_speed * seconds {
      continue
    }

    run = run_between(first, @loose[at + 1..], last, noise)
    if run.size >= confirmations and Track.start(run, noise) is some(track) { return track }
  }

  none
}

// Returns `first`, the candidate in each frame that's nearest to the way from there to `last`, and
// `last`. A frame is left out if it has nothing near.
fn run_between(
  first: Observation,
  candidates: [Observation],
  last: Observation,
  noise: F64,
) -> List<Observation> {
  // This is only a sieve, with room for the drag and spin that it ignores.
  reach = 6.0 * noise + 0.03 * (last.position - first.position).length()

  var run: List<Observation> = [first], nearest = 0.0
  for candidate in candidates {
    if not first.time < candidate.time < last.time { continue }

    since = (candidate.time - first.time).float_seconds()
    until = (last.time - candidate.time).float_seconds()
    on_chord = first.position.mix(last.position, since / (since + until))
    distance = (candidate.position - on_chord + gravity * (since * until / 2.0)).length()
    if distance > reach { continue }

    if run[run.size - 1].time == candidate.time {
      if distance >= nearest { continue }
      _ = run.pop()
    }

    run.push(candidate)
    nearest = distance
  }

  run + [last]
}
