// What holds of a Ride between its steps, and why riding on keeps it so.

part of ride

spec fn Ride.is_on_course(self) -> Bool {
  done = @stretches_done
  done <= @course.size
    and stretches_are_in_order(@course)
    and @crossings.size == laps_in(@course[..done])
    and (done == @course.size
      or start_of(@course, done) <= @meters <= @course[done].end + stretch_overrun)
    and @has_splits_up_to_date()
    and if @stall is some(stall) { is_in_stretch(stall, @course, done) } else { true }
}

spec fn Ride.is_same_race(self, other: Ride) -> Bool {
  identical(@course, other.course)
    and identical(@rider, other.rider)
    and identical(@split_ends, other.split_ends)
}

spec fn stretches_are_in_order(course: [Stretch]) -> Bool {
  every i in 0..course.size { 0.0 <= start_of(course, i) <= course[i].end <= longest_race }
}

// The rider has just ended a stretch that ends a lap, and that lap has no time yet.
spec fn Ride.is_at_line(self, course: [Stretch]) -> Bool {
  last = @stretches_done - 1
  0 <= last < course.size
    and course[last].ends_lap
    and @meters == course[last].end
    and @crossings.size == laps_in(course[..last])
}

// However much of `possible` is ridden, it's paid for and ends in time. If it falls short of the
// stretch's end, rounding doesn't carry the rider past that.
proof fn part_ridden_keeps_the_rules(
  ride: Ride,
  end: F64,
  watts: Watts,
  stretch_end: F64,
  whole: Motion,
  possible: Motion,
) {
  require 0.0 <= ride.time < end <= latest_advance_end,
    0.0 <= ride.meters <= furthest_rider,
    0.0 <= stretch_end <= longest_race
  require identical(whole.seconds, end - ride.time), whole.seconds <= longest_motion
  require 1.0 <= whole.wheel_ratio <= 1.6, ride.rider.is_paid_for(whole, watts, 1e-9)
  require whole.begins_with(possible)
  claim 0.0 <= possible.seconds <= longest_motion and possible.begins_with(possible)
  claim every part: Motion {
    if possible.begins_with(part) {
      ride.rider.is_paid_for(part, watts, 4e-9)
        and ride.time <= ride.time + part.seconds <= end + advance_overrun
    }
  } by {
    if possible.begins_with(part) {
      // This is where advance_overrun comes from.
      time_moves_on(ride.time, end, part.seconds)
      motion.cut_step_is_paid_for(ride.rider, whole, possible, part, watts)
    }
  }

  claim if possible.distance() < stretch_end - ride.meters {
    ride.meters <= ride.meters + possible.distance() <= stretch_end + stretch_overrun
  } by {
    stays_in_stretch(ride.meters, stretch_end, possible)
  }
}

proof fn stall_is_in_its_lap(stall: Stall, course: [Stretch], i: Int, lap_ends: [Meters]) {
  require is_in_stretch(stall, course, i), track.is_course_for(course, lap_ends)

  spec laps = laps_in(course[..i])
  claim laps < lap_ends.size
  claim line_at(lap_ends, laps) <= stall.meters <= line_at(lap_ends, laps + 1) + stretch_overrun

  no_further_for_rounding(course[i].end, line_at(lap_ends, laps + 1))
}
