// Dead balls that the players go on with, in any way and for any time.

import random
import ./feed { Blast, Frame, hide, split }
import ./film { add_ball, filmed }
import ./gym { Camera, Hit, Play, anywhere, between, floor_height, point, served }

// Plays the ball up to six more times, and lets it land. Many touches are at the back of the court,
// where they look like a toss or a serve.
fn play_on(edit play: Play, edit rng: random.Rng) {
  for _ in 0..rng.below(7) {
    from = play.position_at(play.end())
    side = from.x.sign() * if rng.chance(0.6) { 1.0 } else { -1.0 }
    is_spike = from.z > 3.0 and from.x.abs() < 2.5
    if is_spike and rng.chance(0.3) {
      // It's blocked at once.
      start = play.positions.size
      across = -from.x.sign()
      play.aim(anywhere(edit rng, across * 4.0, across * 8.0, 0.8), 0.45)
      play.positions.truncate(start + rng.between(30, 100))
      play.contacts[play.contacts.size - 1] = play.end()
    }

    target = match rng.below(4) {
      0 => anywhere(edit rng, side * 0.8, side * 2.0, 3.2)
      1 => anywhere(edit rng, side * 7.0, side * 10.0, between(edit rng, 2.0, 3.0))
      else => anywhere(edit rng, side * 5.0, side * 10.5, between(edit rng, 0.6, 1.2))
    }

    seconds = if is_spike and target.z < 2.0 { 0.55 } else { between(edit rng, 1.1, 1.7) }
    play.aim(target, seconds)
  }

  side = -play.position_at(play.end()).x.sign()
  play.aim(anywhere(edit rng, side * 3.0, side * 8.0, floor_height), between(edit rng, 1.0, 1.7))
}

fn film_from_either_end(play: Play, seed: Int) -> List<Frame> {
  filmed(if seed % 2 == 0 { play } else { play.turned() }, seed)
}

// Throws a spare from beside the court, so that it bounces across it.
fn add_spare(edit frames: List<Frame>, start: Moment, edit rng: random.Rng) {
  velocity = point(0.0, -between(edit rng, 2.0, 5.0), between(edit rng, 0.0, 5.0))
  from = point(between(edit rng, -8.0, 8.0), 7.0, 1.2)
  var spare = Play(from, [Hit { velocity, until_height: floor_height }])
  spare.bounce()
  _ = add_ball(edit frames, spare, start, Camera { seed: rng.below(1 << 32) })
}

// The whistle blows during the serve. One later touch may be hidden for 0.14 s, and a spare may
// come at any time while the ball is played on.
fn rallies_after_whistle(is_hidden: Bool, has_spare: Bool, seed: Int) -> List<Bool> {
  var rng = random.new(seed), real = served(edit rng, 6.0, 11.5, 0.8, may_jump: false)
  play_on(edit real, edit rng)
  real.bounce()

  var frames = film_from_either_end(real, seed)
  time = frames[frames.count(it => it.time < real.contacts[0] + 300ms)].time
  touch = real.contacts[1 + rng.below(real.contacts.size - 4)]
  if is_hidden { hide(edit frames, touch - 70ms, touch + 70ms) }
  if has_spare {
    last_touch = real.contacts[real.contacts.size - 4]
    add_spare(edit frames, time + rng.below((last_touch - time).ms()) * 1ms, edit rng)
  }

  split(frames, whistles: [Blast { time, told: time }]).rallies.map(it => it.is_whistled)
}

test "a whistled ball starts no rally, however it's played on" (
  is_hidden: Bool,
  has_spare: Bool,
  seed: u32,
) {
  expect rallies_after_whistle(is_hidden, has_spare, seed) == [true]
}

// Lets a ball that has reached the floor bounce, until some moment of its first or second bounce.
fn bounce_for_a_while(edit play: Play, edit rng: random.Rng) {
  play.bounce()
  if rng.chance(0.8) { _ = play.contacts.pop() }
  [from, to] = play.contacts.last_items(2) else panic("it has bounced")
  length = if rng.chance(0.3) { min(to - from, 300ms) } else { to - from }
  play.positions.truncate(from.ms() + rng.between(70, length.ms() - 20))
  play.contacts[play.contacts.size - 1] = play.end()
}

// The serve lands, and is played off its bounce. It may be played on from its next landing too.
fn rallies_after_landing(is_whistled: Bool, has_spare: Bool, seed: Int) -> List<Bool> {
  var rng = random.new(seed), real = served(edit rng, 6.0, 11.5, floor_height, may_jump: false)
  for _ in 0..rng.between(1, 2) {
    bounce_for_a_while(edit real, edit rng)
    play_on(edit real, edit rng)
  }

  real.bounce()
  var frames = film_from_either_end(real, seed)
  if has_spare {
    add_spare(edit frames, real.contacts[1] + rng.below(2000) * 1ms - 1s, edit rng)
  }

  time = frames[frames.count(it => it.time < real.contacts[0] + 300ms)].time
  whistles: List<Blast> = if is_whistled { [Blast { time, told: time }] } else { [] }
  split(frames, whistles: whistles).rallies.map(it => it.end < real.contacts[2])
}

test "a ball that's played off its bounce starts no rally, with a whistle or without" (
  is_whistled: Bool,
  has_spare: Bool,
  seed: u32,
) {
  expect rallies_after_landing(is_whistled, has_spare, seed) == [true]
}

// Each is played within 0.1 s of landing, and most are then spiked and blocked at once.
test "a ball that's played off a bounce too short to make a track starts no rally" {
  seed = each(404, 1571, 3945, 5048, 9568)
  expect rallies_after_landing(each(false, true), has_spare: false, seed) == [true]
}

test "a dead ball that's played within a meter of a spare's bounce starts no rally" {
  expect rallies_after_landing(is_whistled: false, has_spare: true, each(2073, 5102)) == [true]
}
