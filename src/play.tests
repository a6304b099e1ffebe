import random
import /tests/gym { Hit, Play, Rig, between, floor_height, point }

// The stray takes the place of the ball's first or last position, where it bends the arc the most.
test "one stray doesn't put a ball over the court" (rig: Rig, is_first: Bool, seed: u32) {
  var rng = random.new(seed)

  // It clears the end line by 1.5 cm.
  spare = Play(point(9.12, 0.0, 2.0), [Hit { velocity: Point.zero(), until_height: floor_height }])
  var seen = rig.camera(seed).film(spare)
  at = if is_first { 0 } else { seen.size - 1 }
  seen[at].position.x -= between(edit rng, 0.0, 10.0) * (rig.noise + 0.01)
  expect Track.of(seen, rig.settings().arc_noise()).map(is_over_court) != true
}
