// Says whether a flight is a serve, and whether the flight before it was its toss.
//
// That's asked at three levels, on purpose. Each adds to the one before, since it takes more to cut
// a rally in two than to name the start of one.
//
// 1. `is_serve` goes by the launch alone. That's enough when no rally is under way, so a serve from
//    low down counts. `hit_between` and `has_own_toss` ask this of a pair of tracks.
// 2. `is_servers_hit` also needs a hit from high up. A dead ball that's bumped back leaves just as
//    a serve does, and only this lets go of a ball that's being followed as dead.
// 3. `is_toss_and_serve` also needs the toss to start as one. It ends a rally whose ball is lost,
//    and a set to the back row would meet the other two.

import ./court { Point, net_reach }
import ./link { Meeting }
import ./play { playing_height }
import ./track { Track, carrying_speed, gate }

// A server's toss stays farther from the net than this, and the serve is hit from there.
pub const service_line = 7.0

// A toss starts at least this far from the net, and a set to the back row doesn't.
const toss_line = 8.5

// A toss is hit at least this high, and a free ball is bumped from lower down.
const min_hit_height = 2.0

// In meters per second, toward the net.
const min_serve_speed = 6.0

// These tell a serve whose launch wasn't seen from a spike, which is hit nearer to the net than the
// attack line, and from a ball that's thrown back, which is slower or lower.
const attack_line = 3.0
const max_throw_speed = 12.0
const max_serve_height = 4.5

// Whether a flight is launched as a serve. `launch` is none if the hit wasn't found.
pub fn is_serve(track: Track, launch: Point?) -> Bool {
  from = launch else track.first().position
  toward_net = -from.x.sign() * track.fit.arc.velocity_at(track.fit.arc.origin).x
  if from.x.abs() >= service_line { return toward_net >= min_serve_speed }

  // A hard serve is past the service line within a few frames, so it may be first seen inside it.
  launch is none
    and from.x.abs() >= attack_line
    and toward_net >= max_throw_speed
    and height_at_service_line(track) is some(height)
    and playing_height <= height <= max_serve_height
}

// Follows a fast ball's arc back from its first sighting. That's noisy, so if it's close to the
// line the arc may only get there just afterward.
fn height_at_service_line(track: Track) -> F64? {
  first = track.first().time
  time =
    try track.fit.arc.time_of_change(first - 400ms, first + 100ms, it => it.x.abs() < service_line)
  track.fit.arc.position_at(time).z
}

// Whether a contact launched the flight after it as a serve, from high enough to end a toss.
pub fn is_servers_hit(hit: Meeting, serve: Track) -> Bool {
  ends_as_toss(hit) and is_serve(serve, launch: hit.position)
}

// Whether a flight started as a toss, and its end launched the next as a serve.
pub fn is_toss_and_serve(hit: Meeting, serve: Track) -> Bool {
  starts_as_toss(hit.before) and is_servers_hit(hit, serve)
}

// Returns the touch by which a flight was served from the end of another. This is tried on every
// pair of tracks between rallies, so it judges the launch by the toss's last sighting, and only
// then looks for where their arcs meet.
pub fn hit_between(toss: Track, serve: Track) -> Meeting? {
  // Most tracks end too near the net, and this rules those out faster than `is_serve` does.
  launch = toss.last().position
  if launch.x.abs() < service_line or not is_serve(serve, launch) { return none }

  hit = try play.lead_in(toss, serve)
  if play.is_on_floor(hit) { none } else { hit }
}

// Whether a flight was served from the end of one of the others, and so isn't a dead ball that has
// turned up again. Any contact will do, even with the floor, since it shows where the flight began.
pub fn has_own_toss(serve: Track, others: [Track], max_gap: Duration) -> Bool {
  others.any(toss => {
    link.may_follow(toss, serve, max_gap)
      and play.lead_in(toss, serve) is some(hit)
      and is_serve(serve, launch: hit.position)
  })
}

// Whether a touch came on the flight's own side of the net. A deep pass is launched like a serve,
// and only this tells them apart.
pub fn is_pass(touch: Meeting) -> Bool {
  side = -touch.before.fit.arc.velocity_at(touch.time).x.sign()
  side * touch.position.x > net_reach + (gate * touch.position_variance()).sqrt()
}

// The rest judge a toss by itself, from as much of it as has been seen.

// Whether a flight is first seen as a toss would be, on its way up at the back of the court.
pub fn starts_as_toss(track: Track) -> Bool {
  first = track.first().time
  track.fit.arc.position_at(first).x.abs() >= toss_line and track.fit.arc.velocity_at(first).z > 0.0
}

// Whether a flight has stayed as far from the net as a toss does.
pub fn stays_at_back(track: Track) -> Bool {
  track.observations.all(it => it.position.x.abs() >= service_line)
}

// Whether a flight ends as a toss would, in a touch from which the ball could be served.
pub fn ends_as_toss(meeting: Meeting) -> Bool {
  meeting.position.z >= min_hit_height and meeting.position.x.abs() >= service_line
}

// Whether a flight rises at the back and stays there, and isn't heading out as most bounces are.
pub fn rises_from_server(track: Track) -> Bool {
  starts_as_toss(track)
    and stays_at_back(track)
    and track.first().position.x.sign() * track.velocity().mean.x <= carrying_speed
}

// Whether a flight has gone as a toss would so far, up to where it could be hit.
pub fn is_toss_awaiting_hit(track: Track) -> Bool {
  starts_as_toss(track)
    and stays_at_back(track)
    and track.observations.any(it => it.position.z >= min_hit_height)
    and track.is_flying()
}
