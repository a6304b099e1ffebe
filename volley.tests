import ./tests/feed { Frame, frames_of, split, touch_times }
import ./tests/gym {
  Camera, Hit, Play, at_ms, float_serve, floor_height, jump_serve, point, rally_of, side_out, toss,
  toss_start,
}

test "a rally is split at its touches, and ends on the floor" {
  real = each(rally_of(side_out), rally_of(side_out).turned())
  (interval, max_delay) = each((5ms, 5ms), (16_667us, 5ms), (40ms, 10ms))
  camera = Camera { interval, seed: each(0..3) }
  report = split(frames_of(camera.film(real)), Settings { frame_interval: camera.interval })

  expect report.flights.map(it => it.is_serve) == [false, true, false, false, false]
  expect report.flights.map(it => it.net_crossing is not none) == [false, true, false, false, true]
  for i, flight in report.flights {
    expect (flight.end.time - real.contacts[i]).abs() <= max_delay
    expect (flight.end.position - real.position_at(real.contacts[i])).length() <= 0.08
  }

  expect report.flights[1].launch_speed?.meters_per_second.round() == 29.0
  expect report.floor_contacts.map(it => it.time) == [report.flights[4].end.time]
  expect report.rallies.map(it => (it.number, it.touch_count, it.ends_on_floor)) == [(1, 4, true)]
}

test "the height over the net is measured from the net that the caller set" {
  real = each(rally_of([toss, jump_serve]), rally_of([toss, jump_serve]).turned())
  net_height = each(2.24, 2.43)
  report = split(frames_of(Camera {}.film(real)), Settings { net_height })

  at_net = real.positions.min_by(it => it.x.abs()) else panic("it has positions")
  crossing = report.flights[1].net_crossing else panic("the serve crosses the net")
  expect crossing.clearance.is_near(at_net.z - 0.105 - net_height, 0.02)
}

test "an ace is reported within 150 ms of landing" {
  real = rally_of([toss, each(jump_serve, float_serve)])
  var splitter = Splitter(default_settings()), reported_at = List<Moment>()
  for frame in frames_of(Camera { seed: each(0..5) }.film(real)) {
    report = splitter.push(frame.time, frame.positions)
    if report.flights.any(it => it.is_serve) {
      expect report.floor_contacts.size == 1 and report.rallies.size == 1
      reported_at.push(frame.time)
    }
  }

  expect reported_at.size == 1 and reported_at[0] - real.contacts[1] <= 150ms
}

test "a serve whose toss wasn't seen has an estimated speed" {
  real = rally_of([toss, jump_serve])
  report = split(frames_of(Camera {}.film(real).filter(it => it.time > real.contacts[0])))
  expect report.flights.map(it => (it.is_serve, it.start.kind)) == [(true, :unseen)]
  expect report.flights[0].launch_speed?.is_estimate == true
}

test "a second serve starts a second rally" {
  first = frames_of(Camera {}.film(rally_of([toss, jump_serve])))
  delay = each(5s, 1h)
  report = split(first + first.map(frame => Frame { ..frame, time: frame.time + delay }))
  expect report.flights.map(it => (it.rally, it.is_serve))
    == [(1, false), (1, true), (2, false), (2, true)]
}

test "a frame that's out of order is refused, and changes nothing" {
  var splitter = Splitter(Settings {})
  _ = splitter.push(at_ms(10), [point(0.0, 0.0, 1.0)])
  expect splitter.push(at_ms(each(9, 10)), [point(0.0, 0.0, 2.0)]) fails OutOfOrder { .. }
  expect splitter.finish().rejected.map(it => it.position.z) == [1.0]
}

test "a splitter that saw nothing reports nothing" {
  expect Splitter(Settings {}).finish() == Report {}
}

test "a serve into the net is touched there, and has no height over it" {
  serve = Hit { ..jump_serve, velocity: point(29.0, 0.0, -1.0), until_height: 1.91 }
  drop = Hit { velocity: point(-0.8, 0.0, -0.5), until_height: floor_height }
  real = rally_of([toss, serve, drop])
  report = split(frames_of(Camera { seed: each(0..5) }.film(real)))

  expect report.flights.map(it => it.end.kind) == [:touch, :touch, :floor]
  expect report.flights[1].is_serve
  expect -0.6 < report.flights[1].end.position.x < 0.0
  expect report.flights.all(it => it.net_crossing is none)
}

test "a graze that changes the ball's velocity by 5 m/s is a touch" {
  var real = Play(toss_start, [toss])
  velocity = real.fly(Hit { ..jump_serve, until_height: 2.6 })
  _ = real.fly(Hit { ..jump_serve, velocity: velocity + point(-3.0, 0.0, 4.0) })
  real.bounce()
  report = split(frames_of(Camera { seed: each(0..10) }.film(real)))

  expect report.flights.map(it => it.end.kind) == [:touch, :touch, :floor]
  expect (report.flights[1].end.time - real.contacts[1]).abs() <= 25ms
}

test "the arc before a lighter graze doesn't take the ball back, and lose its landing" {
  var real = Play(toss_start, [toss])
  velocity = real.fly(Hit { ..jump_serve, until_height: 2.6 })
  _ = real.fly(Hit { ..jump_serve, velocity: velocity + point(-2.4, 0.0, 3.2) })
  real.bounce()
  expect split(frames_of(Camera { seed: each(0..60) }.film(real))).floor_contacts.size == 1
}
