// Balls that get to the server in any way, and are then held and served, or played straight on.

import random
import /src/court { Point }
import ./feed { Blast, Frame, split }
import ./gym { between, floor_height, point }
import ./noise { expect_runs, with_noise }
import ./plays { far_toss, spiked }
import ./sketch { Waypoint, held_between, hidden, moment, turned, whistle }

// How the ball gets to the server. The last three are still in play when they do.
type Arrival =
  | bounced_kill
  | bounced_throw
  | whistled_pass
  | whistled_serve
  | throw
  | lob
  | long_serve

// How much of the last hold the cameras see.
type View = seen | unseen | partly_seen

type Dribbles = Int where 0 <= it <= 3

// The ball is held from the end of each path until the start of the next.
type Routine { paths: List<List<Waypoint>>, whistles: List<Blast> = [] }

fn Routine.end(self) -> Waypoint {
  path = @paths[@paths.size - 1]
  path[path.size - 1]
}

fn Routine.fly(edit self, seconds: F64, to: Point) {
  time = @end().0 + seconds
  @paths[@paths.size - 1].push((time, to))
}

// The server moves the ball to about this height, and may walk with it.
fn Routine.hold(edit self, seconds: F64, height: F64, edit rng: random.Rng) {
  (time, from) = @end()
  walk = min(seconds, 0.5) * each_way(edit rng, 1.0)
  to = point(min(from.x + walk, -9.2), from.y + walk / 2.0, height)
  @paths.push([(time + seconds, to)])
}

fn each_way(edit rng: random.Rng, most: F64) -> F64 { between(edit rng, -most, most) }

fn on_floor(position: Point) -> Point { Point { ..position, z: floor_height } }

fn arrive(arrival: Arrival, edit rng: random.Rng) -> Routine {
  hands =
    point(between(edit rng, -12.0, -9.5), each_way(edit rng, 3.0), between(edit rng, 0.9, 1.5))
  teammate = point(between(edit rng, -6.0, -2.0), each_way(edit rng, 3.0), 1.5)
  var routine = match arrival {
    :bounced_kill => Routine { paths: [spiked] }
    :bounced_throw | :throw | :lob => Routine { paths: [[(0.0, teammate)]] }
    :whistled_pass | :whistled_serve => Routine { paths: [far_toss], whistles: [whistle(1.6)] }
    :long_serve => Routine { paths: [far_toss] }
  }

  on_the_way = routine.end().1.mix(hands, between(edit rng, 0.55, 0.8))
  match arrival {
    :bounced_kill => routine.fly(0.45, on_floor(on_the_way))
    :bounced_throw => routine.fly(1.2, on_floor(on_the_way))
    :whistled_pass => routine.fly(1.1, Point { ..on_the_way, z: 0.8 })
    else => {}
  }

  seconds = match arrival {
    :bounced_kill | :bounced_throw => between(edit rng, 0.5, 1.2)
    :lob => between(edit rng, 1.7, 2.4)
    else => between(edit rng, 1.2, 1.7)
  }

  routine.fly(seconds, hands)
  routine
}

// A dribble is caught anywhere from its way up to just past its top.
fn Routine.dribble(edit self, edit rng: random.Rng) {
  hands = @end().1
  @fly(between(edit rng, 0.15, 0.3), on_floor(hands))
  @fly(between(edit rng, 0.25, 0.55), Point { ..hands, z: between(edit rng, 0.9, 1.2) })
}

// Sends the ball up as a toss, and hits it for an ace.
fn Routine.serve(edit self, edit rng: random.Rng) {
  from = @end().1
  seconds = between(edit rng, 0.6, 1.5)
  x = min(from.x + seconds * between(edit rng, 0.0, 1.8), -7.5)
  @fly(seconds, point(x, from.y + each_way(edit rng, 0.3), between(edit rng, 2.4, 3.4)))
  landing = point(between(edit rng, 6.0, 8.0), each_way(edit rng, 3.5), floor_height)
  @fly(between(edit rng, 1.4, 1.7), landing)
}

fn Routine.frames(self, edit rng: random.Rng) -> List<Frame> {
  frames = held_between(@paths, moment(@end().0 + 0.5) - moment(0.0))
  if rng.chance(0.5) { frames } else { turned(frames) }
}

data Served { frames: List<Frame>, whistles: List<Blast>, tossed_at: F64 }

// Half of the last holds are under 0.5 s, and a quarter are just 0.3 s.
fn held_and_served(arrival: Arrival, dribbles: Dribbles, view: View, seed: Int) -> Served {
  var rng = random.new(seed), routine = arrive(arrival, edit rng)
  for _ in 0..dribbles {
    if rng.chance(0.3) {
      routine.hold(between(edit rng, 0.1, 0.6), routine.end().1.z, edit rng)
    }

    routine.dribble(edit rng)
  }

  held_at = routine.end().0
  seconds = 0.3 + rng.float() * [0.0, 0.2, 0.8, 2.7][rng.below(4)]
  routine.hold(seconds, routine.end().1.z + between(edit rng, -0.1, 0.5), edit rng)
  tossed_at = routine.end().0
  routine.serve(edit rng)

  var frames = routine.frames(edit rng)
  if view == :unseen { frames = hidden(frames, held_at, tossed_at) }
  if view == :partly_seen {
    from = between(edit rng, held_at - 0.1, tossed_at)
    frames = hidden(frames, from, between(edit rng, from, tossed_at + 0.05))
  }

  Served { frames, whistles: routine.whistles, tossed_at }
}

// The ball is bumped up in place of the toss, and nobody holds it at any time.
fn played_straight_on(arrival: Arrival, dribbles: Dribbles, seed: Int) -> Served {
  var rng = random.new(seed), routine = arrive(arrival, edit rng)
  for _ in 0..dribbles { routine.dribble(edit rng) }
  tossed_at = routine.end().0
  routine.serve(edit rng)
  Served { frames: routine.frames(edit rng), whistles: routine.whistles, tossed_at }
}

// The second and last rally is an ace. Its toss starts about when the ball leaves the hands.
fn is_own_rally(served: Served, frames: [Frame]) -> Bool {
  report = split(frames, whistles: served.whistles)
  [_, rally] = report.rallies[..] else return false
  report.flights.filter(it => it.rally == 2).map(it => it.kind) == [:toss, :serve]
    and rally.outcome.ending == :ace
    and -50ms <= rally.start - moment(served.tossed_at) <= 100ms
}

test "a ball that's held, tossed and served starts its own rally, whatever it did before" (
  arrival: Arrival,
  dribbles: Dribbles,
  is_hidden: Bool,
  seed: u32,
) {
  served = held_and_served(arrival, dribbles, if is_hidden { :unseen } else { :seen }, seed)
  expect is_own_rally(served, served.frames)
}

test "a held ball's serve starts its own rally in 98 noisy plays of 100, seen or not" {
  set_time_limit(120s)
  view = each(View.all)
  expect_runs(:in_98_of_100, seed => {
    served = held_and_served(Arrival.all[seed % 7], seed % 4, view, seed)
    is_own_rally(served, with_noise(served.frames, seed))
  })
}

// Each toss is under 0.7 s long, and the dribble's arc runs on to meet the serve.
test "a dribble that's longer than the toss isn't taken for it" {
  served = held_and_served(:bounced_kill, dribbles: 1, :seen, seed: each(1356, 1456, 1493))
  expect is_own_rally(served, served.frames)
}

fn is_one_rally(played: Served) -> Bool {
  split(played.frames, whistles: played.whistles).rallies.size == 1
}

test "a ball that's played straight on, in view, starts no rally, whatever it did before" (
  arrival: Arrival,
  dribbles: Dribbles,
  seed: u32,
) {
  expect is_one_rally(played_straight_on(arrival, dribbles, seed))
}

// In the first two, a dribble is too short to be plainly flying. In the next two, a bounce's arc
// picks up a position from the bounce after it. In the last, a bounce's arc starts in its fall.
test "a ball that's played straight on starts no rally when its dribbles are hard to follow" {
  (arrival, dribbles, seed) = each<(Arrival, Dribbles, Int)>(
    (:bounced_throw, 2, 3154),
    (:throw, 2, 7350),
    (:bounced_kill, 2, 1764),
    (:bounced_kill, 2, 1770),
    (:throw, 3, 7735),
  )

  expect is_one_rally(played_straight_on(arrival, dribbles, seed))
}
