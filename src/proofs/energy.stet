// Why no step gives the rider more energy than the plan supplied.
//
// Without rounding the argument is short. Resistance only lowers `momentum` and raises `inertia`,
// so the mean speed at full power is at most (speed + top) / 2, where top is the speed that the
// work would give with no losses. The lemmas take that a line at a time, with room for rounding.

part of motion

proof fn resistance_only_slows(
  mass: Mass,
  drag_factor: F64,
  rolling: F64,
  speed: Speed,
  seconds: F64,
) {
  require 0.0 <= drag_factor <= 51.0, 0.0 <= rolling <= 1e17, 0.0 <= seconds <= longest_motion

  spec inertia = 2.0 * (mass + drag_factor * speed * seconds)
  spec momentum = 2.0 * mass * speed + (drag_factor * speed * speed - rolling) * seconds
  claim 2.0 * mass <= inertia <= 2e9
  claim -1e19 <= momentum <= inertia * speed * (1.0 + 1e-14) + 1e-30
}

proof fn balance_is_paid_for(
  rider: Rider,
  inertia: F64,
  momentum: F64,
  at_max_force: F64,
  speed: Speed,
  watts: Watts,
  seconds: F64,
) {
  require 2.0 * rider.mass <= inertia <= 2e9, 0.0 <= seconds <= longest_motion
  require 0.0 <= at_max_force <= 1e9, momentum >= -3e6 or at_max_force == 0.0
  require -1e19 <= momentum <= inertia * speed * (1.0 + 1e-14) + 1e-30

  spec at_full_power =
    (momentum + (momentum * momentum + 4.0 * inertia * watts * seconds).sqrt()) / (2.0 * inertia)
  spec end = 2.0 * min(at_max_force, at_full_power) - speed
  spec top = rider.lossless_speed(speed, watts, seconds)
  claim is_at_most(max(end, 0.0), top, 1e-9)

  prove 0.0 <= top <= 2e6

  // A momentum far below zero would lose too much to rounding, but then the rider stops anyway.
  if momentum >= -3e6 {
    full_power_is_bounded(rider.mass, inertia, momentum, speed, watts, seconds)
    prove end <= 2.0 * at_full_power - speed
    prove is_at_most(end, top, 1e-9)
  } else {
    prove end <= 0.0
  }
}

proof fn full_power_is_bounded(
  mass: Mass,
  inertia: F64,
  momentum: F64,
  speed: Speed,
  watts: Watts,
  seconds: F64,
) {
  require 2.0 * mass <= inertia <= 2e9, 0.0 <= seconds <= longest_motion
  require -3e6 <= momentum <= inertia * speed * (1.0 + 1e-14) + 1e-30

  spec work = 4.0 * inertia * watts * seconds
  spec gain = 2.0 * watts * seconds / mass
  spec top = (speed * speed + gain).sqrt()
  spec sum = momentum + (momentum * momentum + work).sqrt()
  claim 2.0 * (sum / (2.0 * inertia)) - speed <= top * (1.0 + 1e-11) + 6e-10

  prove 0.0 <= work <= 1e17 and 0.0 <= gain <= 1e6
  work_is_bounded(mass, inertia, watts, seconds)
  top_is_no_slower(speed, gain)
  if momentum >= 0.0 {
    square_is_bounded(inertia, momentum, work, speed, gain)
    root_is_bounded(inertia, momentum * momentum + work, speed * speed + gain)
  } else {
    root_cancels(momentum, work)
    square_is_bounded(inertia, 0.0, work, speed, gain)
    root_is_bounded(inertia, work, speed * speed + gain)
  }

  mean_is_bounded(inertia, sum, speed, top)
}

proof fn work_is_bounded(mass: Mass, inertia: F64, watts: Watts, seconds: F64) {
  require 2.0 * mass <= inertia <= 2e9, 0.0 <= seconds <= longest_motion
  claim 4.0 * inertia * watts * seconds
    <= inertia * inertia * (2.0 * watts * seconds / mass) * (1.0 + 1e-14) + 1e-30
}

proof fn top_is_no_slower(speed: Speed, gain: F64) {
  require 0.0 <= gain <= 1e6
  claim speed <= (speed * speed + gain).sqrt() * (1.0 + 1e-14) + 1e-30
}

proof fn square_is_bounded(inertia: F64, momentum: F64, work: F64, speed: Speed, gain: F64) {
  require 20.0 <= inertia <= 2e9, 0.0 <= gain <= 1e6, 0.0 <= work <= 1e17
  require 0.0 <= momentum <= inertia * speed * (1.0 + 1e-14) + 1e-30
  require work <= inertia * inertia * gain * (1.0 + 1e-14) + 1e-30
  claim momentum * momentum + work
    <= inertia * inertia * (speed * speed + gain) * (1.0 + 1e-13) + 1e-28

  prove momentum * momentum <= inertia * inertia * (speed * speed) * (1.0 + 5e-14) + 1e-29
}

proof fn root_is_bounded(inertia: F64, x: F64, y: F64) {
  require 20.0 <= inertia <= 2e9, 0.0 <= x <= 1e40, 0.0 <= y <= 2e12
  require x <= inertia * inertia * y * (1.0 + 1e-13) + 1e-28
  claim x.sqrt() <= inertia * y.sqrt() * (1.0 + 1e-12) + 1e-13
}

proof fn root_cancels(momentum: F64, work: F64) {
  require -3e6 <= momentum <= 0.0, 0.0 <= work <= 1e17
  claim momentum + (momentum * momentum + work).sqrt() <= work.sqrt() * (1.0 + 1e-14) + 5e-9
}

proof fn mean_is_bounded(inertia: F64, sum: F64, speed: Speed, top: F64) {
  require 20.0 <= inertia <= 2e9, 0.0 <= top <= 2e6, -1e20 <= sum <= 1e20
  require speed <= top * (1.0 + 1e-14) + 1e-30
  require sum <= inertia * (speed + top) * (1.0 + 2e-12) + 1e-8
  claim 2.0 * (sum / (2.0 * inertia)) - speed <= top * (1.0 + 1e-11) + 6e-10
}

// A ride may cut a step short twice: at a stall, and then at the end of a stretch.
pub proof fn cut_step_is_paid_for(
  rider: Rider,
  whole: Motion,
  cut: Motion,
  part: Motion,
  watts: Watts,
) {
  require whole.seconds <= longest_motion, rider.is_paid_for(whole, watts, 1e-9)
  require whole.begins_with(cut), cut.begins_with(part)
  claim rider.is_paid_for(part, watts, 4e-9)

  first_part_is_paid_for(rider, whole, cut, watts, 1e-9)
  first_part_is_paid_for(rider, cut, part, watts, 1e-9 + 1e-9)
  prove 0.0 <= rider.lossless_speed(part.start_speed, watts, part.seconds) <= 2e6
}

proof fn first_part_is_paid_for(
  rider: Rider,
  whole: Motion,
  part: Motion,
  watts: F64,
  rounding: F64,
) {
  require is_real_step(watts, whole.seconds), 0.0 <= rounding <= 1e-8
  require rider.is_paid_for(whole, watts, rounding), whole.begins_with(part)
  claim rider.is_paid_for(part, watts, rounding + 1e-9)

  if part.seconds < whole.seconds {
    interpolation_is_paid_for(rider, whole, part.seconds, watts, rounding)
  } else {
    more_rounding_is_looser(
      whole.end_speed,
      rider.lossless_speed(whole.start_speed, watts, whole.seconds),
      rounding,
    )
  }
}

// Speed is interpolated in a straight line, which lies below the curve of the lossless speed.
proof fn interpolation_is_paid_for(
  rider: Rider,
  whole: Motion,
  seconds: F64,
  watts: Watts,
  rounding: F64,
) {
  require 0.0 <= seconds < whole.seconds <= longest_motion, 0.0 <= rounding <= 1e-8
  require rider.is_paid_for(whole, watts, rounding)

  spec start = whole.start_speed
  spec share = seconds / whole.seconds
  spec part_top = rider.lossless_speed(start, watts, seconds)
  claim is_at_most(start * (1.0 - share) + whole.end_speed * share, part_top, rounding + 1e-9)

  gain = 2.0 * watts * whole.seconds / rider.mass
  part_gain = 2.0 * watts * seconds / rider.mass
  top = (start * start + gain).sqrt()
  prove 0.0 <= share <= 1.0
  prove 0.0 <= gain <= 1e6 and 0.0 <= part_gain <= 1e6
  prove 0.0 <= top <= 2e6 and 0.0 <= part_top <= 2e6
  share_of_time(seconds, whole.seconds)
  share_of_gain(seconds, whole.seconds, share, watts, rider.mass)
  line_is_below_curve(start, gain, part_gain, share)
  rounding_carries_over(start, whole.end_speed, top, part_top, share, rounding)
}

proof fn share_of_time(part: F64, whole: F64) {
  require 0.0 <= part < whole <= longest_motion
  claim part / whole * whole <= part * (1.0 + 1e-14) + 1e-40
}

proof fn share_of_gain(part: F64, whole: F64, share: F64, watts: Watts, mass: Mass) {
  require 0.0 <= part <= longest_motion, 0.0 <= whole <= longest_motion, 0.0 <= share <= 1.0
  require share * whole <= part * (1.0 + 1e-14) + 1e-40
  claim share * (2.0 * watts * whole / mass) <= 2.0 * watts * part / mass * (1.0 + 1e-13) + 1e-30
}

proof fn line_is_below_curve(start: Speed, gain: F64, part_gain: F64, share: F64) {
  require 0.0 <= gain <= 1e6, 0.0 <= part_gain <= 1e6, 0.0 <= share <= 1.0
  require share * gain <= part_gain * (1.0 + 1e-13) + 1e-30

  spec top = (start * start + gain).sqrt()
  spec line = start * (1.0 - share) + top * share
  claim line <= (start * start + part_gain).sqrt() * (1.0 + 1e-11) + 1e-13

  square_is_convex(start, top, 1.0 - share, share)
  mean_of_squares(start, gain, part_gain, share)
  root_keeps_order(line, start * start + part_gain)
}

proof fn square_is_convex(a: F64, b: F64, rest: F64, share: F64) {
  require 0.0 <= a <= 2e6, 0.0 <= b <= 2e6
  require 0.0 <= share <= 1.0, 0.0 <= rest <= 1.0, rest + share <= 1.0 + 1e-15

  spec mean = a * rest + b * share
  spec squares = a * a * rest + b * b * share
  claim mean * mean <= squares * (1.0 + 1e-13) + 1e-30
}

proof fn mean_of_squares(start: Speed, gain: F64, part_gain: F64, share: F64) {
  require 0.0 <= gain <= 1e6, 0.0 <= part_gain <= 1e6, 0.0 <= share <= 1.0
  require share * gain <= part_gain * (1.0 + 1e-13) + 1e-30

  spec top = (start * start + gain).sqrt()
  spec squares = start * start * (1.0 - share) + top * top * share
  claim squares <= (start * start + part_gain) * (1.0 + 1e-12) + 1e-29
}

proof fn root_keeps_order(x: F64, square: F64) {
  require 0.0 <= x <= 4e6, 0.0 <= square <= 2e12, x * x <= square * (1.0 + 2e-12) + 1e-28
  claim x <= square.sqrt() * (1.0 + 1e-11) + 1e-13
}

proof fn rounding_carries_over(start: Speed, end: Speed, top: F64, limit: F64, share: F64, r: F64) {
  require 0.0 <= top <= 2e6, 0.0 <= limit <= 2e6, 0.0 <= share <= 1.0, 0.0 <= r <= 1e-8

  spec line = start * (1.0 - share) + top * share

  require is_at_most(end, top, r), line <= limit * (1.0 + 1e-11) + 1e-13

  claim is_at_most(start * (1.0 - share) + end * share, limit, r + 1e-9)

  prove end * share <= top * share * (1.0 + r + 1e-14) + r + 1e-14
  prove start * (1.0 - share) + end * share <= line * (1.0 + r + 1e-13) + r + 1e-13
}

proof fn more_rounding_is_looser(speed: Speed, limit: F64, rounding: F64) {
  require 0.0 <= limit <= 2e6, 0.0 <= rounding <= 1e-8, is_at_most(speed, limit, rounding)
  claim is_at_most(speed, limit, rounding + 1e-9)
}
