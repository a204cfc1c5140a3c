// The room that a Ride's claims leave for rounding, and why it's enough. Only claims and proofs use
// these constants, so changing one can't change a ride.
//
// take_step calls take_part, which calls advance_to. Each works out the times that it passes down,
// and those can round up. So the limits on a time grow on the way down, and the clock's overruns
// add up on the way back.

part of ride

// The most seconds from the clock to `end`. A StepSize is at most 10 s, and any figures will do so
// long as 10 < longest_step < longest_part < longest_motion, which is advance_to's limit.
const longest_step = 10.1
const longest_part = 10.5

// The latest `end`. A step begins by the last RaceTime, 10⁶ s, and each limit must exceed the one
// before. Up to the last of them, one rounding moves a time by less than 0.4 ns.
const latest_step_end = 2e6
const latest_part_end = 2.5e6
const latest_advance_end = 3e6

// How far advance_to can leave the clock past its `end`. It rounds once to find the time that's
// left, and once more to add a part of that to the clock.
const advance_overrun = 2e-9

// The same for take_part. It must exceed advance_overrun, since the middle of a part is rounded
// too.
const part_overrun = 3e-9

// How far past a step's end full power can take over. It must exceed the 1 ns that
// Rider.seconds_until_full_power allows itself.
const takeover_overrun = 2e-9

// How far past a step's end its second part can begin. It must exceed takeover_overrun +
// part_overrun, which is where the first part can leave the clock.
const late_start = 6e-9

// How far take_step can leave the clock past its `end`. It must exceed late_start + part_overrun,
// and stay below a microsecond, which is the shortest step. Together with advance_overrun, it must
// be within the 20 ns by which README.md lets a step overrun a change of power.
const step_overrun = 1e-8

// How far the half of a part can be from half its length. A part can begin after its end, and its
// first half can overrun, so this is well above late_start + advance_overrun.
const halving_slack = 2e-8

// These are in meters. A Distance is at most longest_race, where one rounding is about 10⁻¹¹ m. So
// the rider is never more than stretch_overrun past a stretch's end, and furthest_rider is any
// figure above the sum of the two.
const longest_race = 1e5
const stretch_overrun = 1e-9
const furthest_rider = 2e5

proof fn time_moves_on(time: F64, end: F64, seconds: F64) {
  require 0.0 <= time < end <= latest_advance_end, 0.0 <= seconds <= end - time
  claim time <= time + seconds <= end + advance_overrun
}

proof fn stays_in_stretch(meters: F64, end: F64, motion: Motion) {
  require 0.0 <= meters <= furthest_rider, 0.0 <= end <= longest_race
  require 0.0 <= motion.seconds <= longest_motion, 1.0 <= motion.wheel_ratio <= 1.6
  require motion.distance() < end - meters
  claim meters <= meters + motion.distance() <= end + stretch_overrun

  prove 0.0 <= motion.distance() <= 1e8
}

proof fn no_further_for_rounding(near: F64, far: F64) {
  require 0.0 <= near <= far <= longest_race
  claim near + stretch_overrun <= far + stretch_overrun
}

spec fn is_next_step(time: F64, end: F64) -> Bool {
  0.0 <= time < end <= latest_step_end and end - time <= longest_step
}

// Steps are whole microseconds, so rounding can't carry the clock past one.
proof fn step_moves_on(step: Step, time: F64) {
  require 0 <= step.from <= 1_000_000, step.from < step.to <= step.from + 10

  spec start = schedule.to_float(step.from)
  spec end = schedule.to_float(step.to)

  require start <= time <= start + step_overrun

  claim is_next_step(time, end)
}

proof fn middle_is_halfway(time: F64, end: F64) {
  require 0.0 <= time <= end + late_start, 0.0 <= end <= latest_part_end, end - time <= longest_part

  spec middle = (time + end) / 2.0
  claim 0.0 <= middle <= end + late_start
    and middle + advance_overrun <= max(time, end) + part_overrun
  claim -halving_slack <= (middle - time) - 0.5 * (end - time) <= halving_slack
  claim every later: F64 {
    if middle <= later <= max(time, middle + advance_overrun) {
      -halving_slack <= (end - later) - 0.5 * (end - time) <= halving_slack
    }
  }
}
