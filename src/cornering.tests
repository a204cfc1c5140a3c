expect lean_in_bend(0.0, 23.0, 1.0) == upright
expect lean_in_bend(17.0, 23.0, 0.0).wheel_ratio == 1.0

// This works backward from the angle, which needs no iteration.
test "the lean is the one that balances" (radius: Radius, height: Height) {
  angle = each(0.0, 0.001, 1.0, 5.0, 15.0, 30.0, 45.0, 60.0, 75.0, 85.0, 89.0).to_radians()
  body_radius = radius - height * angle.sin()
  speed = (9.80665 * body_radius * angle.tan()).sqrt()

  lean = lean_in_bend(speed, radius, height)
  expect lean.wheel_ratio.is_near(radius / body_radius, 1e-13)
  expect (lean.tire_load * angle.cos()).is_near(1.0, 1e-13)
}

// The proof that it balances only covers the calls that return.
test "a lean is found at any speed" (speed: Speed, radius: Radius, height: Height) {
  lean = lean_in_bend(each(speed, speed / 50_000.0), each(6.0, radius), each(2.0, height))
  expect lean.wheel_ratio <= 1.5
}

test "at 60 km/h on a 250 m track, the wheels gain 3.5% and the tires carry 1.6 g" {
  lean = lean_in_bend(60.0 / 3.6, 23.0, 1.0)
  expect lean.wheel_ratio.is_near(1.035, 0.001)
  expect lean.tire_load.is_near(1.62, 0.01)
}
