// Measures how often points are called wrongly, against what really happened in the gym.
// README.md's tables come from lines such as this:
//
//     stet eval tests/rates.tests 'measure(each(Finish.all), :usual, :clear, 0, 500)'

import random
import /src/court { Point, Side }
import ./feed { frames_of, hide, split }
import ./gym {
  Hit, Play, Rig, anywhere, between, float_serve, floor_height, high_ball, jump_serve, point, toss,
}

// How the point ends. Left serves, and right attacks.
type Finish =
  | serve
  | netted_serve
  | spike
  | dig
  | block
  | tight_block
  | block_touch
  | firm_graze
  | graze

// The ball is always seen, or hidden for up to 0.5 s in the last 2 s, or hidden for the last 30 to
// 150 ms before it lands and from then on.
type View = clear | gap | lost_landing

data Played { play: Play, last_touch: Side }

// A spot on the floor within half a meter of a line, on the half where x has this sign.
fn near_line(edit rng: random.Rng, sign: F64) -> Point {
  off = between(edit rng, -0.5, 0.5)
  if rng.chance(0.5) {
    return anywhere(edit rng, sign * (9.0 + off), sign * (9.0 + off), floor_height)
  }

  y = (4.5 + off) * if rng.chance(0.5) { 1.0 } else { -1.0 }
  point(sign * between(edit rng, 3.0, 9.0), y, floor_height)
}

// Sends the ball to a spot on the floor. Drag and spin spoil the aim, so it's corrected a few
// times.
fn Play.land_at(edit self, spot: Point, seconds: F64, style: Hit = high_ball) {
  var target = spot
  for _ in 0..3 {
    var trial = copy self
    trial.aim(target, seconds, style)
    target += Point { ..spot - trial.position_at(trial.end()), z: 0.0 }
  }

  @aim(target, seconds, style)
}

// Ends the last flight where it gets this close to the net, and returns the ball's velocity there.
fn Play.stop_at(edit self, from_net: F64) -> Point? {
  start = @contacts[@contacts.size - 2].ms()
  sign = @positions[start].x.sign()
  at = start + try @positions[start..].find_where(it => sign * it.x <= from_net)
  @positions.truncate(at + 1)
  @contacts[@contacts.size - 1] = @end()
  (@positions[at] - @positions[at - 1]) * 1000.0
}

fn Play.height(self) -> F64 { @positions[@positions.size - 1].z }

// Returns none if the ball didn't go as planned.
fn try_point(edit rng: random.Rng, finish: Finish) -> Played? {
  var play = Play(anywhere(edit rng, -11.5, -10.0, 1.5), [toss])
  (style, seconds) = if rng.chance(0.5) { (jump_serve, 0.85) } else { (float_serve, 1.15) }
  if finish == :serve {
    play.land_at(near_line(edit rng, 1.0), seconds, style)
    return Played { play, last_touch: :left }
  }

  if finish == :netted_serve {
    play.aim(anywhere(edit rng, 2.0, 6.0, floor_height), 0.8 * seconds, style)
    velocity = try play.stop_at(0.1)
    if not 1.5 <= play.height() <= 2.4 { return none }
    rebound = point(-between(edit rng, 0.5, 2.5), 0.3 * velocity.y, -0.5)
    _ = play.fly(Hit { velocity: rebound, until_height: floor_height })
    return Played { play, last_touch: :left }
  }

  play.aim(anywhere(edit rng, 5.0, 8.5, 0.8), seconds, style)
  play.aim(anywhere(edit rng, 1.0, 3.0, 2.4), between(edit rng, 1.2, 1.9))
  (nearest, farthest) = match finish {
    :block => (2.5, 3.5)
    :tight_block => (0.5, 1.5)
    else => (0.5, 3.0)
  }

  play.aim(anywhere(edit rng, nearest, farthest, 3.25), between(edit rng, 0.9, 1.5))
  spike_seconds = between(edit rng, 0.4, 0.7)
  if finish == :dig {
    play.aim(anywhere(edit rng, -8.0, -4.0, 0.7), spike_seconds)
    play.land_at(near_line(edit rng, -1.0), between(edit rng, 0.9, 1.6))
    return Played { play, last_touch: :left }
  }

  play.land_at(near_line(edit rng, -1.0), spike_seconds)
  if finish == :spike { return Played { play, last_touch: :right } }

  velocity = try play.stop_at(0.05)
  if not 2.6 <= play.height() <= 3.3 { return none }
  match finish {
    :block_touch => play.land_at(near_line(edit rng, -1.0), between(edit rng, 0.9, 1.6))
    :firm_graze | :graze => {
      (least, most) = if finish == :graze { (1.0, 4.0) } else { (4.0, 8.0) }
      kick = point(0.6, 0.0, 0.8) * between(edit rng, least, most)
      _ = play.fly(Hit { velocity: velocity + kick, until_height: floor_height })
    }
    else => play.land_at(near_line(edit rng, 1.0), between(edit rng, 0.6, 1.2))
  }

  Played { play, last_touch: :left }
}

// The gym has no net, so this leaves out a play that goes through it or around it.
fn clears_net(play: Play) -> Bool {
  for i in 1..play.positions.size {
    (from, to) = (play.positions[i - 1], play.positions[i])
    if from.x * to.x <= 0.0 and (to.z < 2.54 or to.y.abs() > 4.39) { return false }
  }

  true
}

fn any_point(edit rng: random.Rng, finish: Finish) -> Played {
  loop {
    if try_point(edit rng, finish) is some(it) and clears_net(it.play) { return it }
  }
}

data Counts {
  wrong_calls: Int = 0,
  // The landing was too close, or wasn't found.
  no_call: Int = 0,
  wrong_winners: Int = 0,
  // Those of the wrong winners that weren't marked as estimates.
  unmarked: Int = 0,
  no_winner: Int = 0,
}

fn measure(finish: Finish, rig: Rig, view: View, from_seed: Int, to_seed: Int) -> Counts {
  var counts = Counts {}
  for seed in from_seed..to_seed {
    var rng = random.new(seed)
    Played { play: from_left, last_touch } = any_point(edit rng, finish)
    is_turned = seed % 2 == 1
    var play = if is_turned { from_left.turned() } else { copy from_left }
    landed_at = play.end()
    spot = from_left.position_at(landed_at)

    // The footprint is 5 cm, and a ball that misses a corner does so in both directions.
    is_in = max(spot.x.abs() - 9.0, 0.0).hypot(max(spot.y.abs() - 4.5, 0.0)) <= 0.05
    does_left_lose = if is_in { spot.x < 0.0 } else { last_touch == :left }
    winner: Side = if does_left_lose != is_turned { :right } else { :left }

    play.bounce()
    var frames = frames_of(rig.camera(seed).film(play))
    match view {
      :clear => {}
      :gap => {
        from = landed_at - rng.below(2000) * 1ms
        hide(edit frames, from, from + rng.below(500) * 1ms)
      }
      :lost_landing => hide(edit frames, landed_at - (30 + rng.below(120)) * 1ms, play.end())
    }

    report = split(frames, rig.settings())
    calls = report.floor_contacts.filter(it => it.call != :too_close)
    wrong = report.rallies.filter(it => it.outcome.winner is some(side) and side != winner)
    counts.wrong_calls += Int(calls.any(it => (it.call == :in) != is_in))
    counts.no_call += Int(calls.is_empty())
    counts.wrong_winners += Int(not wrong.is_empty())
    counts.unmarked += Int(wrong.any(it => not it.outcome.is_estimate))
    counts.no_winner += Int(report.rallies.all(it => it.outcome.winner is none))
  }

  counts
}

// A fifth of the landings near a line are within the doubt of it, and 7 in 10 if they're estimates.
test "with the default cameras, no call or winner is wrong, and few are held back needlessly" {
  finish = each(Finish.serve, :netted_serve, :spike, :dig, :block, :tight_block, :block_touch)
  (view, most_open) = each((View.clear, 12), (View.lost_landing, 27))
  counts = measure(finish, :usual, view, 0, 30)
  expect counts.wrong_calls == 0 and counts.wrong_winners == 0
  expect counts.no_call <= most_open and counts.no_winner <= most_open
}

test "a graze that's missed can give the wrong winner, but the landing is still called rightly" {
  counts = measure(each(Finish.firm_graze, :graze), :usual, :clear, 0, 30)
  expect counts.wrong_calls == 0 and counts.no_call <= 3
}
