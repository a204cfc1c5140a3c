// Why no step gives the rider more energy than the plan supplied.
//
// Without rounding the argument is short. Resistance only lowers `momentum` and raises `inertia`,
// so the mean speed at full power is at most (speed + top) / 2, where top is the speed that the
// work would give with no losses. The lemmas take that a line at a time, with room for rounding.

part of motion

proof fn resistance_only_slows(
  mass: Mass,
  drag_factor: F64,
  rolling: F64,
  speed: Speed,
  seconds: F64,
) {
  require 0.0 <= drag_factor <= 51.0, 0.0 <= rolling <= 1e17, 0.0 <= seconds <= 11.0

  spec inertia = 2.0 * (mass + drag_factor * speed * seconds)
  spec momentum = 2.0 * mass * speed + (drag_factor * speed * speed - rolling) * seconds
  claim 2.0 * mass <= inertia <= 2e9
  claim -1e19 <= momentum <= inertia * speed * (1.0 + 1e-14) + 1e-30
}

proof fn balance_is_paid_for(
  rider: Rider,
  inertia: F64,
  momentum: F64,
  max_drive: F64,
  speed: Speed,
  watts: Watts,
  seconds: F64,
) {
  require 2.0 * rider.mass <= inertia <= 2e9, 0.0 <= seconds <= 11.0, 0.0 <= max_drive <= 2e5
  require -1e19 <= momentum <= inertia * speed * (1.0 + 1e-14) + 1e-30

  spec at_max_force = (momentum + max_drive * seconds) / inertia
  spec at_full_power =
    (momentum + (momentum * momentum + 4.0 * inertia * watts * seconds).sqrt()) / (2.0 * inertia)
  spec end = 2.0 * min(at_max_force, at_full_power) - speed
  spec top = rider.lossless_speed(speed, watts, seconds)
  claim is_at_most(max(end, 0.0), top, 1e-9)

  prove 0.0 <= top <= 2e6

  // A momentum far below zero would lose too much to rounding, but then the rider stops anyway.
  if momentum >= -3e6 {
    full_power_is_bounded(rider.mass, inertia, momentum, speed, watts, seconds)
    prove end <= 2.0 * at_full_power - speed
    prove is_at_most(end, top, 1e-9)
  } else {
    prove at_max_force <= 0.0
    prove end <= 0.0
  }
}

proof fn full_power_is_bounded(
  mass: Mass,
  inertia: F64,
  momentum: F64,
  speed: Speed,
  watts: Watts,
  seconds: F64,
) {
  require 2.0 * mass <= inertia <= 2e9, 0.0 <= seconds <= 11.0
  require -3e6 <= momentum <= inertia * speed * (1.0 + 1e-14) + 1e-30

  spec work = 4.0 * inertia * watts * seconds
  spec gain = 2.0 * watts * seconds / mass
  spec top = (speed * speed + gain).sqrt()
  spec sum = momentum + (momentum * momentum + work).sqrt()
  claim 2.0 * (sum / (2.0 * inertia)) - speed <= top * (1.0 + 1e-11) + 6e-10

  prove 0.0 <= work <= 1e17 and 0.0 <= gain <= 1e6
  work_is_bounded(mass, inertia, watts, seconds)
  top_is_no_slower(speed, gain)
  if momentum >= 0.0 {
    square_is_bounded(inertia, momentum, work, speed, gain)
    root_is_bounded(inertia, momentum * momentum + work, speed * speed + gain)
  } else {
    root_cancels(momentum, work)
    square_is_bounded(inertia, 0.0, work, speed, gain)
    root_is_bounded(inertia, work, speed * speed + gain)
  }

  mean_is_bounded(inertia, sum, speed, top)
}

proof fn work_is_bounded(mass: Mass, inertia: F64, watts: Watts, seconds: F64) {
  require 2.0 * mass <= inertia <= 2e9, 0.0 <= seconds <= 11.0
  claim 4.0 * inertia * watts * seconds
    <= inertia * inertia * (2.0 * watts * seconds / mass) * (1.0 + 1e-14) + 1e-30
}

proof fn top_is_no_slower(speed: Speed, gain: F64) {
  require 0.0 <= gain <= 1e6
  claim speed <= (speed * speed + gain).sqrt() * (1.0 + 1e-14) + 1e-30
}

proof fn square_is_bounded(inertia: F64, momentum: F64, work: F64, speed: Speed, gain: F64) {
  require 20.0 <= inertia <= 2e9, 0.0 <= gain <= 1e6, 0.0 <= work <= 1e17
  require 0.0 <= momentum <= inertia * speed * (1.0 + 1e-14) + 1e-30
  require work <= inertia * inertia * gain * (1.0 + 1e-14) + 1e-30
  claim momentum * momentum + work
    <= inertia * inertia * (speed * speed + gain) * (1.0 + 1e-13) + 1e-28

  prove momentum * momentum <= inertia * inertia * (speed * speed) * (1.0 + 5e-14) + 1e-29
}

proof fn root_is_bounded(inertia: F64, x: F64, y: F64) {
  require 20.0 <= inertia <= 2e9, 0.0 <= x <= 1e40, 0.0 <= y <= 2e12
  require x <= inertia * inertia * y * (1.0 + 1e-13) + 1e-28
  claim x.sqrt() <= inertia * y.sqrt() * (1.0 + 1e-12) + 1e-13
}

proof fn root_cancels(momentum: F64, work: F64) {
  require -3e6 <= momentum <= 0.0, 0.0 <= work <= 1e17
  claim momentum + (momentum * momentum + work).sqrt() <= work.sqrt() * (1.0 + 1e-14) + 5e-9
}

proof fn mean_is_bounded(inertia: F64, sum: F64, speed: Speed, top: F64) {
  require 20.0 <= inertia <= 2e9, 0.0 <= top <= 2e6, -1e20 <= sum <= 1e20
  require speed <= top * (1.0 + 1e-14) + 1e-30
  require sum <= inertia * (speed + top) * (1.0 + 2e-12) + 1e-8
  claim 2.0 * (sum / (2.0 * inertia)) - speed <= top * (1.0 + 1e-11) + 6e-10
}
