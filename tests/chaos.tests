// Play that follows no rules. Nothing says what should be found in it, but `split` checks the rules
// that hold for any input.

import random
import ./feed { Blast, Frame, split }
import ./gym { Rig, at_ms, point }

// Something that happens to one of two balls, or to the cameras.
type Event = hit(Bool) | nudge(Bool) | jump(Bool) | hide(Bool) | twin | stall | nothing
type Events = List<(Event, u8)> where it.size <= 12

test "the books are right whatever the balls do" (
  events: Events,
  rig: Rig,
  start: Moment,
  seed: u32,
) {
  var rng = random.new(seed), frames = List<Frame>(), time = min(start, at_ms(1 << 48))
  var places = [point(-6.0, 0.0, 3.0), point(3.0, 2.0, 2.5)]
  var velocities = [point(9.0, 0.0, 4.0), point(0.0, 0.0, 5.0)]
  var is_shown = [true, false], has_twin = false
  seconds = rig.interval.float_seconds()

  for (event, length) in [(Event.nothing, u8(15))] + events {
    push = point(rng.normal(), rng.normal(), rng.normal())
    match event {
      :hit(which) => velocities[Int(which)] = push * 5.0 + point(0.0, 0.0, 4.0)
      :nudge(which) => velocities[Int(which)] += push
      :jump(which) => places[Int(which)] += push * 0.5
      :hide(which) => is_shown[Int(which)] = not is_shown[Int(which)]
      :twin => has_twin = not has_twin
      :stall => time += Int(length) * 20ms
      :nothing => {}
    }

    for _ in 0..=length % 24 {
      time += rig.interval
      var frame = Frame { time, positions: [] }
      for ball in 0..2 {
        velocities[ball].z -= 9.81 * seconds
        places[ball] += velocities[ball] * seconds
        if places[ball].z < 0.105 { velocities[ball].z = 0.7 * velocities[ball].z.abs() }
        for _ in 0..Int(is_shown[ball]) * (1 + Int(has_twin)) {
          frame.positions.push(
            places[ball] + point(rng.normal(), rng.normal(), rng.normal()) * rig.noise
          )
        }
      }

      frames.push(frame)
    }
  }

  report = split(frames, rig.settings())
  expect report.flights.all(it => it.start.time < it.end.time)

  // The referee follows no rules either.
  whistles = List.filled_by(rng.between(1, 3), _ => {
    told = frames[rng.below(frames.size)].time
    Blast { time: told - rng.below(1001) * 1ms, told }
  })

  expect split(frames, rig.settings(), whistles).flights.all(it => it.start.time < it.end.time)
}

test "any numbers at all are accounted for" (frames: List<Frame>) {
  var ordered = frames.sorted_by(it => it.time)
  ordered.dedup_by(it => it.time)
  report = split(ordered)
  expect report.rejected.size <= ordered.sum(it => it.positions.size)
}
