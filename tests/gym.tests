// A simulated gym. It flies a ball a millisecond at a time, by its own physics, and films it.

import random
import /src/court { Observation, Point }
import /src/settings { Settings }

pub const floor_height = 0.105

pub fn point(x: F64, y: F64, z: F64) -> Point { Point { x, y, z } }

pub fn at_ms(ms: Int) -> Moment { Moment.epoch() + ms * 1ms }

// A player sends the ball off, and it flies until it has come down to `until_height`.
pub data Hit {
  velocity: Point,
  until_height: F64,
  // The axis of spin, as long as the speed of the ball's surface.
  spin: Point = Point { x: 0.0, y: 0.0, z: 0.0 },
  // The sideways acceleration of a float serve, which swings to and fro.
  wobble: F64 = 0.0,
  drag: F64 = 0.036,
}

// Where the ball really was in each millisecond, and when each flight ended.
pub data Play { positions: List<Point>, contacts: List<Moment> = [] }

pub fn Play.new(start: Point, hits: [Hit]) -> Play {
  var play = Play { positions: [start] }
  for hit in hits { _ = play.fly(hit) }
  play
}

// Adds a flight, and returns the velocity at its end.
pub fn Play.fly(edit self, hit: Hit) -> Point {
  var position = @positions[@positions.size - 1], velocity = hit.velocity
  while velocity.z > 0.0 or position.z > hit.until_height {
    swing = hit.wobble * (F64(@positions.size) * 0.008).sin()
    acceleration = point(0.0, swing, -9.81)
      - velocity * (hit.drag * velocity.length())
      + hit.spin.cross(velocity) * 0.05

    position += velocity * 0.001 + acceleration * 0.000_000_5
    velocity += acceleration * 0.001
    @positions.push(position)
  }

  @contacts.push(@end())
  velocity
}

pub fn Play.end(self) -> Moment { at_ms(@positions.size - 1) }

pub fn Play.position_at(self, time: Moment) -> Point {
  ms = time.ms()
  @positions[ms].mix(
    @positions[min(ms + 1, @positions.size - 1)],
    F64(time.micros() % 1000) / 1000.0,
  )
}

// The same play from the other end of the court.
pub fn Play.turned(self) -> Play {
  Play { ..self, positions: @positions.map(it => point(-it.x, -it.y, it.z)) }
}

pub data Camera { interval: Duration = 16_667us, noise: F64 = 0.02, seed: Int = 0 }

// Returns one noisy observation for each frame.
pub fn Camera.film(self, play: Play) -> List<Observation> {
  var rng = random.new(@seed), seen = List<Observation>()
  var time = Moment.epoch() + rng.below(@interval.micros()) * 1us
  while time <= play.end() {
    error = point(rng.normal(), rng.normal(), rng.normal()) * @noise
    seen.push(Observation { id: seen.size, time, position: play.position_at(time) + error })
    time += @interval
  }

  seen
}

pub const jump_serve = Hit {
  velocity: point(29.0, 1.5, 1.5),
  spin: point(0.0, 5.0, 0.0),
  until_height: floor_height,
}

pub const float_serve = Hit {
  velocity: point(18.0, -1.0, 3.0),
  wobble: 2.0,
  drag: 0.042,
  until_height: floor_height,
}

pub const high_ball = Hit { velocity: point(2.0, 1.0, 14.0), until_height: floor_height }

// Lets a ball that has reached the floor bounce twice.
pub fn Play.bounce(edit self) {
  size = @positions.size
  var velocity = (@positions[size - 1] - @positions[size - 2]) * 1000.0
  for _ in 0..2 {
    rebound = point(0.6 * velocity.x, 0.6 * velocity.y, -0.75 * velocity.z)
    velocity = @fly(Hit { velocity: rebound, until_height: floor_height })
  }
}

pub const toss_start = point(-10.5, 0.0, 1.5)
pub const toss = Hit { velocity: point(1.2, 0.0, 8.0), until_height: 3.2 }

// A toss, a jump serve, a pass, a set and a spike.
pub const side_out: List<Hit> = [
  toss,
  Hit { ..jump_serve, until_height: 0.8 },
  Hit { velocity: point(-3.2, 0.3, 8.5), until_height: 2.5 },
  Hit { velocity: point(0.2, -3.5, 7.0), until_height: 3.2 },
  Hit {
    velocity: point(-23.0, 8.0, -7.0),
    spin: point(0.0, -4.0, 0.0),
    until_height: floor_height,
  },
]

// The hits, from the toss on, and then two bounces.
pub fn rally_of(hits: [Hit]) -> Play {
  var play = Play(toss_start, hits)
  play.bounce()
  play
}

pub fn between(edit rng: random.Rng, low: F64, high: F64) -> F64 {
  low + (high - low) * rng.float()
}

// Sends the ball to about `target`, where it comes down after about `seconds`.
pub fn Play.aim(edit self, target: Point, seconds: F64, style: Hit = high_ball) {
  way = target - @positions[@positions.size - 1]
  velocity =
    way * ((1.0 + 0.5 * style.drag * way.length()) / seconds) + point(0.0, 0.0, 4.905 * seconds)

  _ = @fly(Hit { ..style, velocity, until_height: target.z })
}

// A toss, a serve, a pass, a set, an attack and two bounces, from either end and all over the
// court. Some passes and attacks go out.
pub fn any_rally(edit rng: random.Rng) -> Play {
  var play = Play(point(between(edit rng, -11.5, -10.0), between(edit rng, -4.2, 4.2), 1.5), [toss])
  (serve, seconds) = if rng.chance(0.5) { (jump_serve, 0.8) } else { (float_serve, 1.1) }
  play.aim(anywhere(edit rng, 5.0, 8.5, 0.8, max_y: 4.4), seconds, serve)
  play.aim(anywhere(edit rng, 1.0, 4.0, 2.3, max_y: 6.0), between(edit rng, 1.2, 1.9))
  play.aim(anywhere(edit rng, 0.8, 2.0, 3.1, max_y: 4.4), between(edit rng, 0.9, 1.5))
  play.aim(anywhere(edit rng, -9.5, -3.0, floor_height, max_y: 5.0), between(edit rng, 0.4, 1.2))
  play.bounce()
  if rng.chance(0.5) { play.turned() } else { play }
}

// A set, and a spike that comes down to `height` about `inside` meters from an end line or a
// sideline. That's beyond the line if it's negative.
pub fn spike_near_line(edit rng: random.Rng, inside: F64, height: F64) -> Play {
  var play = Play(point(1.2, 0.5, 2.6), [])
  play.aim(anywhere(edit rng, 0.8, 1.2, 3.2), 1.1)
  target = if rng.chance(0.5) {
    point(inside - 9.0, between(edit rng, -3.5, 3.5), height)
  } else {
    side = if rng.chance(0.5) { 1.0 } else { -1.0 }
    point(between(edit rng, -8.0, -4.0), side * (4.5 - inside), height)
  }

  play.aim(target, between(edit rng, 0.4, 0.7))
  if rng.chance(0.5) { play.turned() } else { play }
}

// How far the middle of a ball is inside the nearest line.
pub fn inside_lines(position: Point) -> F64 { min(9.0 - position.x.abs(), 4.5 - position.y.abs()) }

// A place between two distances along the court, and up to `max_y` to either side of its middle.
pub fn anywhere(edit rng: random.Rng, from_x: F64, to_x: F64, z: F64, max_y: F64 = 4.0) -> Point {
  point(between(edit rng, from_x, to_x), between(edit rng, -max_y, max_y), z)
}

// A toss, and a serve that comes down to a height between two distances from the net. It's a float
// serve, or if `may_jump`, half of the time a jump serve.
pub fn served(edit rng: random.Rng, from_x: F64, to_x: F64, height: F64, may_jump: Bool) -> Play {
  var play = Play(anywhere(edit rng, -10.0, -11.5, 1.5), [toss])
  (style, seconds) = if may_jump and rng.chance(0.5) {
    (jump_serve, 0.8)
  } else {
    (float_serve, 1.1)
  }

  play.aim(anywhere(edit rng, from_x, to_x, height), seconds, style)
  play
}

// Cameras from one end of what the settings allow to the other.
pub table Rig | interval: Duration | noise: F64 {
  fast        | 4ms                | 0.01
  usual       | 16_667us           | 0.02
  noisy       | 16_667us           | 0.06
  slow        | 40ms               | 0.02
  poor        | 50ms               | 0.1
}

pub fn Rig.camera(self, seed: Int) -> Camera { Camera { interval: @interval, noise: @noise, seed } }

pub fn Rig.settings(self) -> Settings { Settings { frame_interval: @interval, noise: @noise } }
