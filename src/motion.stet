// The balance of forces over one time step.

part proofs/energy

import ./cornering { Height, Lean, Speed, gravity, lean_in_bend, upright }
import ./track { Radius }

// These ranges are far wider than any rider needs. They keep the arithmetic finite.
pub type Mass = F64 where 10.0 <= it <= 1000.0
pub type DragArea = F64 where 0.0 <= it <= 10.0
pub type AirDensity = F64 where 0.0 <= it <= 10.0
pub type RollingResistance = F64 where 0.0 <= it <= 1.0
pub type Force = F64 where 0.0 <= it <= 100_000.0
pub type Watts = F64 where 0.0 <= it <= 100_000.0

// With this much power, the maximum force is the only limit at any speed.
const unlimited_watts = 1e12

// The claims cover a motion of up to this many seconds. That's the longest step, 10 s, with room
// for a ride's rounding (proofs/rounding.stet).
pub const longest_motion = 11.0

// The rider and bike together, and the air that they ride through, in SI units.
pub data Rider {
  mass: Mass,
  drag_area: DragArea,
  air_density: AirDensity,
  rolling_resistance: RollingResistance,
  max_force: Force,
  height: Height,
}

// Movement at a steady acceleration. The speeds are the body's, and distances are the wheels'.
pub data Motion { seconds: F64, start_speed: Speed, end_speed: Speed, wheel_ratio: F64 }

// Returns how the rider moves over a step, in a bend of this radius or else on a straight.
pub fn Rider.motion(self, speed: Speed, watts: F64, seconds: F64, bend: Radius?) -> Motion {
  claim identical(result.start_speed, speed) and identical(result.seconds, seconds)

  // The body's path is never longer than the wheels', and on a straight they're the same.
  claim 1.0 <= result.wheel_ratio <= 1.6
  claim if bend is none { result.wheel_ratio == 1.0 }

  // The rider gains no energy that the power didn't supply.
  claim if is_real_step(watts, seconds) { @is_paid_for(result, watts, 1e-9) }

  radius = bend else return @motion_at_lean(speed, watts, seconds, upright)

  // The lean belongs to the middle of the step, so a first pass estimates the speed at its end.
  estimate = @speed_after(speed, watts, seconds, lean_in_bend(speed, radius, @height))
  var found = @motion_at_lean(speed, watts, seconds, @lean_between(speed, estimate, radius))
  if found.end_speed >= estimate - lean_speed_slack { return found }

  // Over a long step the estimate can be so high that the load on the tires would stop the rider.
  // The end speed that agrees with its own lean is then found by bisection.
  var low = 0.0, high: F64 = estimate
  while high - low > lean_speed_slack {
    guess = (low + high) / 2.0
    found = @motion_at_lean(speed, watts, seconds, @lean_between(speed, guess, radius))
    if found.end_speed < guess { high = guess } else { low = guess }
  }

  found
}

// An error of this many m/s in the speed makes no difference that matters to the lean.
const lean_speed_slack = 0.001

fn Rider.lean_between(self, start_speed: Speed, end_speed: Speed, radius: Radius) -> Lean {
  lean_in_bend((start_speed + end_speed) / 2.0, radius, @height)
}

fn Rider.motion_at_lean(self, speed: Speed, watts: F64, seconds: F64, lean: Lean) -> Motion {
  end_speed = @speed_after(speed, watts, seconds, lean)
  Motion { seconds, start_speed: speed, end_speed, wheel_ratio: lean.wheel_ratio }
}

// Returns how far into a step the rider becomes fast enough to use all the planned power, or none
// if they already are, or are still held to the maximum force at its end.
pub fn Rider.seconds_until_full_power(
  self,
  speed: Speed,
  watts: Watts,
  seconds: F64,
  bend: Radius?,
) -> F64? {
  claim if result is some(part) and 0.0 <= seconds <= longest_motion {
    0.0 <= part <= seconds + 1e-9
  }

  if speed * @max_force >= watts { return none }

  // A long step's mean acceleration is well below its first, so look again over just that part.
  rough = try @takeover_within(speed, watts, seconds, bend)
  @takeover_within(speed, watts, min(rough, seconds), bend) else rough
}

// Estimates that moment from the mean acceleration at the maximum force over all these seconds.
fn Rider.takeover_within(self, speed: Speed, watts: Watts, seconds: F64, bend: Radius?) -> F64? {
  claim if result is some(part) and 0.0 <= seconds <= longest_motion {
    0.0 <= part <= seconds + 1e-9
  }

  at_max_force = @motion(speed, unlimited_watts, seconds, bend)
  drive = @max_force * at_max_force.wheel_ratio
  first = drive * speed
  last = drive * at_max_force.end_speed
  prove 0.0 <= first <= 1e12 and 0.0 <= last <= 1e12
  prove if first < watts < last { 0.0 < watts - first <= last - first }
  prove if first < watts < last { 0.0 <= (watts - first) / (last - first) <= 1.0 }
  if first < watts < last { seconds * ((watts - first) / (last - first)) } else { none }
}

// Takes a step by the implicit midpoint rule. With mean = (speed + result) / 2, it solves
//
//   mass × (result − speed) / seconds = drive − rolling − drag_factor × mean²
//   drive = min(max_force × wheel_ratio, watts / mean)
//
// At full power, speed × result stands in for mean², which keeps the equation quadratic. At the
// maximum force it would give a start from rest no drag at any step size, which halving can't show.
//
// An explicit method would overshoot at a standing start, where watts / speed has no bound. Here
// the drive's work over a step can't exceed watts × seconds, however long the step is.
fn Rider.speed_after(self, speed: Speed, watts: F64, seconds: F64, lean: Lean) -> Speed {
  claim if is_real_step(watts, seconds) {
    is_at_most(result, @lossless_speed(speed, watts, seconds), 1e-9)
  }

  drag_factor = 0.5 * @air_density * @drag_area

  // Forces at the tires act over the wheels' longer path, so they count for more at the body.
  rolling = @rolling_resistance * @mass * gravity * lean.tire_load * lean.wheel_ratio
  max_drive = @max_force * lean.wheel_ratio

  // At the maximum force, the balance is drag_factor × seconds × mean² + 2 × mass × mean = push.
  push = max(2.0 * @mass * speed + (max_drive - rolling) * seconds, 0.0)
  mean_at_max_force = push / (@mass + (@mass * @mass + drag_factor * seconds * push).sqrt())

  // At full power, it's inertia × mean − momentum = drive × seconds.
  inertia = 2.0 * (@mass + drag_factor * speed * seconds)
  momentum = 2.0 * @mass * speed + (drag_factor * speed * speed - rolling) * seconds
  mean_at_full_power =
    (momentum + (momentum * momentum + 4.0 * inertia * watts * seconds).sqrt()) / (2.0 * inertia)

  proof if is_real_step(watts, seconds) {
    resistance_only_slows(@mass, drag_factor, rolling, speed, seconds)
    if momentum < -3e6 { prove push == 0.0 and mean_at_max_force == 0.0 }
    prove 0.0 <= mean_at_max_force <= 1e9
    balance_is_paid_for(self, inertia, momentum, mean_at_max_force, speed, watts, seconds)
  }

  // Resistance can stop a rider, but can't push them backward.
  max(2.0 * min(mean_at_max_force, mean_at_full_power) - speed, 0.0)
}

pub fn Motion.distance(self) -> F64 {
  // The wheels go at least as far as the body does.
  claim if 1.0 <= @wheel_ratio <= 1.6 and 0.0 <= @seconds <= longest_motion {
    result >= (@start_speed + @end_speed) / 2.0 * @seconds
  }

  @wheel_ratio * (@start_speed + @end_speed) / 2.0 * @seconds
}

// Returns the first part of this motion.
pub fn Motion.until_time(self, seconds: F64) -> Motion {
  require seconds >= 0.0
  claim if @seconds >= 0.0 { @begins_with(result) }
  claim if seconds >= @seconds { identical(result, self) } else { result.seconds == seconds }

  if seconds >= @seconds { return self }
  share = seconds / @seconds
  Motion { ..self, seconds, end_speed: @start_speed * (1.0 - share) + @end_speed * share }
}

// Returns the part of this motion that covers `meters`, or none if it doesn't get that far.
pub fn Motion.until_distance(self, meters: F64) -> Motion? {
  claim (result is none) == (@distance() < meters)
  claim if result is some(part) and @seconds >= 0.0 { @begins_with(part) }

  if @distance() < meters { return none }
  if meters <= 0.0 { return @until_time(0.0) }

  // At a steady acceleration, the square of the speed changes in proportion to the distance.
  share = meters / @distance()
  speed = (@start_speed * @start_speed * (1.0 - share) + @end_speed * @end_speed * share).sqrt()
  @until_time(2.0 * meters / (@wheel_ratio * (@start_speed + speed)))
}

// Returns when the speed drops below `limit`, or none if the motion ends at or above it.
pub fn Motion.seconds_until_below(self, limit: F64) -> F64? {
  claim (result is none) == (@end_speed >= limit)

  if @end_speed >= limit { return none }
  if @start_speed <= limit { return 0.0 }
  @seconds * (@start_speed - limit) / (@start_speed - @end_speed)
}

// Whether `part` is this motion up to some time, with the speed changing steadily.
pub spec fn Motion.begins_with(self, part: Motion) -> Bool {
  share = part.seconds / @seconds
  0.0 <= part.seconds <= @seconds
    and identical(part.start_speed, @start_speed)
    and identical(part.wheel_ratio, @wheel_ratio)
    and if part.seconds < @seconds {
      identical(part.end_speed, @start_speed * (1.0 - share) + @end_speed * share)
    } else {
      identical(part, self)
    }
}

pub spec fn Rider.is_paid_for(self, motion: Motion, watts: F64, rounding: F64) -> Bool {
  is_at_most(motion.end_speed, @lossless_speed(motion.start_speed, watts, motion.seconds), rounding)
}

// The speed that the rider would reach if all the work became kinetic energy.
spec fn Rider.lossless_speed(self, speed: F64, watts: F64, seconds: F64) -> F64 {
  (speed * speed + 2.0 * watts * seconds / @mass).sqrt()
}

spec fn is_at_most(speed: F64, limit: F64, rounding: F64) -> Bool {
  speed <= limit * (1.0 + rounding) + rounding
}

// This leaves out the look ahead with unlimited power, which the rider never follows.
pub spec fn is_real_step(watts: F64, seconds: F64) -> Bool {
  0.0 <= watts <= 100_000.0 and 0.0 <= seconds <= longest_motion
}
