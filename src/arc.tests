import /tests/gym { Camera, Play, at_ms, float_serve, high_ball, jump_serve, point }

test "an arc follows the ball more closely than the observations do" {
  hit = each(jump_serve, float_serve, high_ball)
  play = Play(point(-9.0, 0.0, 3.2), [hit])
  seen = Camera { seed: each(0..10) }.film(play)
  arc = Fit(seen, 0.02).arc

  error = seen.sum(it => (arc.position_at(it.time) - play.position_at(it.time)).length())
  expect error / F64(seen.size) < 0.02
  expect arc.velocity_at(at_ms(0)).length().is_near(hit.velocity.length(), 0.5)
}

test "an arc knows how far off its predictions may be" {
  play = Play(point(-9.0, 0.0, 3.2), [each(jump_serve, float_serve, high_ball)])
  fit = Fit(Camera { seed: each(0..10) }.film(play)[..each(4, 12)], 0.02)

  for time in [at_ms(220), at_ms(400), at_ms(650)] {
    error = (fit.arc.position_at(time) - play.position_at(time)).length()
    expect error < 4.5 * fit.position_variance(time).sqrt()
  }

  expect fit.position_variance(at_ms(30)) < 0.02 * 0.02
}

test "a ball that hangs in the air strains an arc, and one that falls doesn't" {
  falling = Camera {}.film(Play(point(0.0, 0.0, 1.0), [high_ball]))
  hanging = falling.map(it => Observation { ..it, position: point(0.0, 0.0, 1.0) })
  expect Fit(falling, 0.02).strain < 20.0
  expect Fit(hanging, 0.02).strain > 200.0
}
