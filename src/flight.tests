import /tests/gym { Camera, Hit, Play, at_ms, high_ball, jump_serve, point }

fn serve() -> Play { Play(point(-9.0, 0.0, 3.2), [jump_serve]) }

fn flight_of(play: Play, seen: [Observation], is_hidden: Bool = false) -> Flight {
  start = Contact {
    kind: :touch,
    time: at_ms(0),
    position: play.positions[0],
    is_estimate: is_hidden,
  }

  end = Contact { ..start, kind: :floor, time: play.end(), position: play.position_at(play.end()) }
  Flight(1, :serve, start, seen, end, Settings {})
}

test "a serve has its speed and its height over the net" {
  play = serve()
  flight = flight_of(play, Camera { seed: each(0..5) }.film(play))
  expect flight.bridged.is_empty()

  speed = flight.launch_speed else panic("it has a speed")
  expect speed.meters_per_second.is_near(jump_serve.velocity.length(), 0.5)
    and not speed.is_estimate

  crossing = flight.net_crossing else panic("it crosses the net")
  real = play.positions.first_where(it => it.x >= 0.0) else panic("it really does")
  expect crossing.position.x.abs() < 0.001 and not crossing.is_estimate
  expect crossing.clearance.is_near(real.z - 0.105 - 2.43, 0.03)
}

test "a serve is drawn where it really was" {
  flight = flight_of(serve(), Camera { seed: each(0..5) }.film(serve()))
  for ms in 0..=serve().end().ms() by 50 {
    drawn = flight.point_at(at_ms(ms)) else panic("that's in the flight")
    expect (drawn.position - serve().positions[ms]).length() < 0.05
  }
}

test "a sky-high serve has its speed too, and is drawn within 15 cm" {
  hit = Hit { ..high_ball, velocity: point(9.0, 0.0, 25.0), drag: 0.042 }
  play = Play(point(-9.6, 1.0, 1.2), [hit])
  flight = flight_of(play, Camera { seed: each(0..5) }.film(play))
  expect flight.launch_speed?.meters_per_second.is_near(hit.velocity.length(), 0.5) == true
  for ms in 0..=play.end().ms() by 50 {
    expect (flight.arc.position_at(at_ms(ms)) - play.positions[ms]).length() < 0.15
  }
}

test "a flight that stays on one side has no net crossing" {
  play = Play(point(-9.0, 0.0, 1.0), [high_ball])
  expect flight_of(play, Camera {}.film(play)).net_crossing is none
}

test "seven observations give no speed, and eight do" {
  seen = Camera {}.film(serve())
  expect flight_of(serve(), seen[..7]).launch_speed is none
  expect flight_of(serve(), seen[..8]).launch_speed is not none
}

test "a missed frame is bridged, and so is the net crossing in a gap" {
  seen = Camera {}.film(serve())
  flight = flight_of(serve(), seen[..5] + seen[6..18] + seen[28..])
  expect flight.bridged == [
    Stretch { from: seen[4].time, to: seen[6].time },
    Stretch { from: seen[17].time, to: seen[28].time },
  ]

  expect flight.net_crossing?.is_estimate == true
  expect flight.point_at(seen[5].time)?.is_estimate == true
  expect flight.point_at(seen[7].time)?.is_estimate == false
  expect flight.point_at(each(at_ms(-1), serve().end() + 1us)) is none
}

test "the way to a hidden contact is bridged, however short it is" {
  seen = Camera {}.film(serve())
  flight = flight_of(serve(), seen, is_hidden: true)
  expect flight.launch_speed?.is_estimate == true
  expect flight.bridged == [
    Stretch { from: at_ms(0), to: seen[0].time },
    Stretch { from: seen[seen.size - 1].time, to: serve().end() },
  ]
}
