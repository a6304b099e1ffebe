import /tests/gym { at_ms, floor_height, point }

fn landing_at(x: F64, y: F64, is_estimate: Bool = false, noise: F64 = 0.02) -> FloorContact {
  position = point(x, y, floor_height)
  FloorContact(
    1,
    Contact { kind: :floor, time: at_ms(0), position, is_estimate },
    Settings { noise },
  )
}

test "the margin is from the nearest line or corner, with 5 cm for the footprint" {
  (x, y, margin) = each(
    (0.0, 0.0, 4.55),
    (7.0, 2.0, 2.05),
    (7.0, 4.0, 0.55),
    (9.0, 4.5, 0.05),
    (10.0, 4.0, -0.95),
    (8.0, 6.5, -1.95),
    (9.3, 4.9, -0.45),
  )

  expect landing_at(each(x, -x), each(y, -y)).margin.is_near(margin, 1e-9)
}

test "the doubt is five times the noise, at least 3 cm, and 25 cm more for an estimate" {
  (noise, doubt) = each((0.0, 0.03), (0.005, 0.03), (0.007, 0.035), (0.02, 0.1), (0.1, 0.5))
  expect landing_at(7.0, 2.0, is_estimate: false, noise).doubt.is_near(doubt, 1e-9)
  expect landing_at(7.0, 2.0, is_estimate: true, noise).doubt.is_near(doubt + 0.25, 1e-9)
}

test "a landing is called only if its margin is beyond its doubt" {
  (is_estimate, doubt) = each((false, 0.1), (true, 0.35))
  (margin, call) = each(
    (doubt + 0.001, Call.in),
    (doubt - 0.001, Call.too_close),
    (0.001 - doubt, Call.too_close),
    (-0.001 - doubt, Call.out),
  )

  expect landing_at(9.05 - margin, 0.0, is_estimate).call == call
  expect landing_at(3.0, margin - 4.55, is_estimate).call == call
}

test "a margin that's exactly its doubt is too close" {
  x = each(8.55, 9.55)
  noise = landing_at(x, 0.0).margin.abs() / 5.0
  landing = landing_at(x, 0.0, is_estimate: false, noise)
  expect landing.margin.abs() == landing.doubt and landing.call == :too_close
}
