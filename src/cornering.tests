expect lean_in_bend(0.0, 23.0, 1.0) == upright
expect lean_in_bend(17.0, 23.0, 0.0).wheel_ratio == 1.0

// This works backward from the angle, which needs no iteration.
test "the lean is the one that balances" (radius: Radius, height: Height) {
  angle = each(5.0, 30.0, 45.0, 60.0, 85.0).to_radians()
  body_radius = radius - height * angle.sin()
  speed = (9.80665 * body_radius * angle.tan()).sqrt()

  lean = lean_in_bend(speed, radius, height)
  tolerance = if radius >= 20.0 { 1e-9 } else { 1e-5 }
  expect lean.wheel_ratio.is_near(radius / body_radius, tolerance)
  expect (lean.tire_load * angle.cos()).is_near(1.0, tolerance)
}

test "at 60 km/h on a 250 m track, the wheels gain 3.5% and the tires carry 1.6 g" {
  lean = lean_in_bend(60.0 / 3.6, 23.0, 1.0)
  expect lean.wheel_ratio.is_near(1.035, 0.001)
  expect lean.tire_load.is_near(1.62, 0.01)
}
