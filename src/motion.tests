import ./plans { frictionless, pursuiter }

type StepSeconds = F64 where 0.0 <= it <= 10.0
type RidingSpeed = F64 where 0.0 <= it <= 100.0

test "from rest, the drive is held to the maximum force" {
  expect frictionless.motion(0.0, 1000.0, 0.1, none).end_speed.is_near(0.5, 1e-12)
}

test "at speed, the planned power becomes kinetic energy" {
  // 900 J takes 80 kg from 10 m/s to the root of 122.5.
  expect frictionless.motion(10.0, 900.0, 1.0, none).end_speed.is_near(122.5.sqrt(), 1e-12)
}

test "the power that balances drag and rolling holds a speed" {
  watts = (0.12 * 16.0 * 16.0 + 0.002 * 80.0 * 9.80665) * 16.0
  expect pursuiter.motion(16.0, watts, 1.0, none).end_speed.is_near(16.0, 1e-12)
}

test "a rider at rest stays there without power, or without the force to roll" {
  expect pursuiter.motion(0.0, 0.0, 1.0, none).distance() == 0.0
  expect Rider { ..pursuiter, max_force: 1.0 }.motion(0.0, 500.0, 1.0, none).distance() == 0.0
}

test "in a bend the wheels go further, and the tires cost more speed" {
  straight = pursuiter.motion(16.0, 500.0, 0.1, none)
  bend = pursuiter.motion(16.0, 500.0, 0.1, 23.0)
  expect bend.distance() > straight.distance()
  expect bend.end_speed < straight.end_speed
}

test "in a bend, the maximum force works over the wheels' longer path" {
  motion = Rider { ..frictionless, max_force: 30.0 }.motion(16.0, 100_000.0, 0.1, 23.0)
  expect motion.wheel_ratio > 1.03
  expect (40.0 * (motion.end_speed * motion.end_speed - 256.0)).is_near(
    30.0 * motion.distance(),
    1e-9,
  )
}

test "no step gives more energy than the plan supplied" (
  rider: Rider,
  speed: RidingSpeed,
  watts: Watts,
  seconds: StepSeconds,
  bend: Radius?,
) {
  after = rider.motion(speed, watts, seconds, bend).end_speed
  expect 0.5 * rider.mass * (after * after - speed * speed) <= watts * seconds + 1e-6
}

test "a crossing is interpolated within a step" {
  // At 2 m/s² from rest, 9 m takes 3 s.
  motion = Motion { seconds: 4.0, start_speed: 0.0, end_speed: 8.0, wheel_ratio: 1.0 }
  expect motion.until_distance(9.0) == Motion { ..motion, seconds: 3.0, end_speed: 6.0 }
  expect motion.until_distance(16.0) == motion
  expect motion.until_distance(16.001) is none
}

test "the part of a motion up to a distance covers that distance" (
  start_speed: RidingSpeed,
  end_speed: RidingSpeed,
  seconds: StepSeconds,
) {
  motion = Motion { seconds, start_speed, end_speed, wheel_ratio: 1.03 }
  meters = motion.distance() * each(0.0, 0.3, 1.0)
  part = motion.until_distance(meters) else panic("it gets that far")
  expect part.distance().is_near(meters, 1e-9)
}

test "full power takes over when force times speed reaches it" {
  rider = Rider { ..frictionless, max_force: each(400.0, 100_000.0) }
  seconds = rider.seconds_until_full_power(0.0, 800.0, 1.0, none) else panic("it's within 1 s")
  expect (rider.max_force * rider.max_force / 80.0 * seconds).is_near(800.0, 1e-9)
  expect rider.seconds_until_full_power(0.0, 800.0, seconds / 2.0, none) is none
  expect rider.seconds_until_full_power(3.0, 800.0, 1.0, none) is none
}

test "in a bend, it's the wheels' speed that decides when full power takes over" {
  rider = Rider { ..frictionless, max_force: 30.0 }
  seconds = rider.seconds_until_full_power(16.0, 500.0, 1.0, 23.0) else panic("it's within 1 s")
  until_then = rider.motion(16.0, 100_000.0, seconds, 23.0)
  expect (30.0 * until_then.wheel_ratio * until_then.end_speed).is_near(500.0, 0.2)
}

// The prover found this: a product that underflowed put the change after the end of the step.
test "full power takes over within the step, even for a vanishing force" {
  rider = Rider { ..frictionless, mass: 10.0, max_force: 5.5e-158 }
  expect rider.seconds_until_full_power(0.0, 2.5e-320, 0.0001, none) is some(seconds)
    and seconds <= 0.0001
}

// Rounding at the end of a stretch can leave a rider who is under way a hair below the limit.
test "a motion that starts at or below a limit, and ends below it, is below it at once" {
  motion = Motion { seconds: 2.0, start_speed: each(1.0, 0.999), end_speed: 0.5, wheel_ratio: 1.0 }
  expect motion.seconds_until_below(1.0) == 0.0
}

test "after a long step in a tight bend, the lean fits the speeds that were found" {
  rider = Rider { ..frictionless, mass: 10.0, rolling_resistance: 0.05, height: 2.0 }
  motion = rider.motion(0.0, 100_000.0, 10.0, 6.5)
  lean = lean_in_bend(motion.end_speed / 2.0, 6.5, 2.0)
  expect motion.end_speed > 10.0
  expect rider.speed_after(0.0, 100_000.0, 10.0, lean).is_near(motion.end_speed, 0.1)
}
