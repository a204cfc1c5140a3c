// What holds of a Ride between its steps, and the facts about rounding that keep it so.

part of ride

spec fn Ride.is_on_course(self) -> Bool {
  done = @stretches_done
  done <= @course.size
    and stretches_are_in_order(@course)
    and @crossings.size == laps_in(@course[..done])
    and (done == @course.size or start_of(@course, done) <= @meters <= @course[done].end + 1e-9)
    and @has_splits_up_to_date()
    and if @stall is some(stall) { is_in_stretch(stall, @course, done) } else { true }
}

spec fn Ride.is_same_race(self, other: Ride) -> Bool {
  identical(@course, other.course)
    and identical(@rider, other.rider)
    and identical(@split_ends, other.split_ends)
}

spec fn stretches_are_in_order(course: [Stretch]) -> Bool {
  every i in 0..course.size { 0.0 <= start_of(course, i) <= course[i].end <= 1e5 }
}

// The rider has just ended a stretch that ends a lap, and that lap has no time yet.
spec fn Ride.is_at_line(self, course: [Stretch]) -> Bool {
  last = @stretches_done - 1
  0 <= last < course.size
    and course[last].ends_lap
    and @meters == course[last].end
    and @crossings.size == laps_in(course[..last])
}

// However much of `possible` is ridden, it's paid for and ends in time. If it falls short of the
// stretch's end, rounding doesn't carry the rider past that.
proof fn part_ridden_keeps_the_rules(
  ride: Ride,
  end: F64,
  watts: Watts,
  stretch_end: F64,
  whole: Motion,
  possible: Motion,
) {
  require 0.0 <= ride.time < end <= 3e6, 0.0 <= ride.meters <= 2e5, 0.0 <= stretch_end <= 1e5
  require identical(whole.seconds, end - ride.time), whole.seconds <= 11.0
  require 1.0 <= whole.wheel_ratio <= 1.6, ride.rider.is_paid_for(whole, watts, 1e-9)
  require whole.begins_with(possible)
  claim 0.0 <= possible.seconds <= 11.0 and possible.begins_with(possible)
  claim every part: Motion {
    if possible.begins_with(part) {
      ride.rider.is_paid_for(part, watts, 4e-9)
        and ride.time <= ride.time + part.seconds <= end + 2e-9
    }
  } by {
    if possible.begins_with(part) {
      time_moves_on(ride.time, end, part.seconds)
      motion.cut_step_is_paid_for(ride.rider, whole, possible, part, watts)
    }
  }

  claim if possible.distance() < stretch_end - ride.meters {
    ride.meters <= ride.meters + possible.distance() <= stretch_end + 1e-9
  } by {
    stays_in_stretch(ride.meters, stretch_end, possible)
  }
}

proof fn time_moves_on(time: F64, end: F64, seconds: F64) {
  require 0.0 <= time < end <= 3e6, 0.0 <= seconds <= end - time
  claim time <= time + seconds <= end + 2e-9
}

proof fn stays_in_stretch(meters: F64, end: F64, motion: Motion) {
  require 0.0 <= meters <= 2e5, 0.0 <= end <= 1e5
  require 0.0 <= motion.seconds <= 11.0, 1.0 <= motion.wheel_ratio <= 1.6
  require motion.distance() < end - meters
  claim meters <= meters + motion.distance() <= end + 1e-9

  prove 0.0 <= motion.distance() <= 1e8
}

proof fn stall_is_in_its_lap(stall: Stall, course: [Stretch], i: Int, lap_ends: [Meters]) {
  require is_in_stretch(stall, course, i), track.is_course_for(course, lap_ends)

  spec laps = laps_in(course[..i])
  claim laps < lap_ends.size
  claim line_at(lap_ends, laps) <= stall.meters <= line_at(lap_ends, laps + 1) + 1e-9

  no_further_for_rounding(course[i].end, line_at(lap_ends, laps + 1))
}

proof fn no_further_for_rounding(near: F64, far: F64) {
  require 0.0 <= near <= far <= 1e5
  claim near + 1e-9 <= far + 1e-9
}

spec fn is_next_step(time: F64, end: F64) -> Bool {
  0.0 <= time < end <= 2e6 and end - time <= 10.1
}

// Steps are whole microseconds, so rounding can't carry the clock past one.
proof fn step_moves_on(step: Step, time: F64) {
  require 0 <= step.from <= 1_000_000, step.from < step.to <= step.from + 10

  spec start = schedule.to_float(step.from)
  spec end = schedule.to_float(step.to)

  require start <= time <= start + 1e-8

  claim is_next_step(time, end)
}

proof fn middle_is_halfway(time: F64, end: F64) {
  require 0.0 <= time <= end + 6e-9, 0.0 <= end <= 2.5e6, end - time <= 10.5

  spec middle = (time + end) / 2.0
  claim 0.0 <= middle <= end + 6e-9 and middle + 2e-9 <= max(time, end) + 3e-9
  claim -2e-8 <= (middle - time) - 0.5 * (end - time) <= 2e-8
  claim every later: F64 {
    if middle <= later <= max(time, middle + 2e-9) {
      -2e-8 <= (end - later) - 0.5 * (end - time) <= 2e-8
    }
  }
}
