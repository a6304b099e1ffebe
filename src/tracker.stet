// Sorts the observations that the ball in play doesn't explain into tracks. Those are spare balls,
// and the arcs that the ball in play may have moved on to.

import ./court { Observation, gravity }
import ./link
import ./track { Track, confirmations, max_speed }

// A track starts from observations that are all this recent.
const start_window = 250ms

pub type Tracker {
  noise: F64,
  pub readonly tracks: List<Track> = [],
  // Recent observations that are in no track, oldest first.
  loose: List<Observation> = [],
}

pub fn Tracker.new(noise: F64) -> Tracker { Tracker { noise } }

// Adds the observations from the frame at `now`.
pub fn Tracker.add(edit self, now: Moment, take frame: List<Observation>) {
  @loose.retain(it => now - it.time <= start_window)

  // The tracks that were seen last choose first, so an arc that has ended can't rob its successor.
  @tracks.sort_by(track => now - track.last().time)
  for edit track in @tracks { track.follow(edit frame) }

  for observation in frame {
    if @track_ending_at(observation) is some(track) {
      @loose.retain(it => not track.observations.any(used => used.id == it.id))
      @tracks.push(track)
    } else {
      @loose.push(observation)
    }
  }

  @bridge_a_gap(now)
}

// If a track that was just seen continues one that went out of sight, makes them one.
fn Tracker.bridge_a_gap(edit self, now: Moment) {
  for later, after in @tracks {
    if after.last().time != now { continue }
    for earlier, before in @tracks {
      if before.last().time < now and link.join(before, after) is some(joined) {
        @tracks[earlier] = joined
        _ = @tracks.remove(later)
        return
      }
    }
  }
}

// Looks for loose observations that lead up to a new one, trying the shortest runs first.
fn Tracker.track_ending_at(self, last: Observation) -> Track? {
  for at, first in reverse @loose {
    seconds = (last.time - first.time).float_seconds()
    if seconds <= 0.0 or (last.position - first.position).length() > max_speed * seconds {
      continue
    }

    run = run_between(first, @loose[at + 1..], last, @noise)
    if run.size >= confirmations and Track.start(run, @noise) is some(track) { return track }
  }

  none
}

// Returns `first`, the candidate in each frame that's nearest to the way from there to `last`, and
// `last`. A frame is left out if it has nothing near.
fn run_between(
  first: Observation,
  candidates: [Observation],
  last: Observation,
  noise: F64,
) -> List<Observation> {
  // This is only a sieve, with room for the drag and spin that it ignores.
  reach = 6.0 * noise + 0.03 * (last.position - first.position).length()

  var run: List<Observation> = [first], nearest = 0.0
  for candidate in candidates {
    if not first.time < candidate.time < last.time { continue }

    since = (candidate.time - first.time).float_seconds()
    until = (last.time - candidate.time).float_seconds()
    on_chord = first.position.mix(last.position, since / (since + until))
    distance = (candidate.position - on_chord + gravity * (since * until / 2.0)).length()
    if distance > reach { continue }

    if run[run.size - 1].time == candidate.time {
      if distance >= nearest { continue }
      _ = run.pop()
    }

    run.push(candidate)
    nearest = distance
  }

  run + [last]
}
