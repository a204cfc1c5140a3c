// One run of the simulation, from the gun to the finish or a stall.

part proofs/on_course, proofs/rounding, proofs/splits

import ./cornering { Speed }
import ./motion { Motion, Rider, Watts, longest_motion }
import ./schedule { RaceTime, Schedule, Seconds, Step, StepSize }
import ./track {
  Distance, Meters, Place, Radius, SplitLength, Stretch, Track, laps_in, line_at, start_of,
}

// Below this speed, in m/s, a rider has stalled. Stopping dead would be no test, since the least
// power keeps a rider creeping along. It also means that every run ends.
pub const stall_speed = 1.0

// A standing start is below the stall speed, so the rider has this many seconds to reach it.
pub const start_allowance = 10.0

pub data Plan { track: Track, distance: Distance, rider: Rider, schedule: Schedule }

// Seconds, to the nanosecond. An Instant counts them from the gun.
pub type Interval = Decimal(9)
pub type Instant = Interval where 0 <= it <= 1_000_000

pub fn to_instant(time: RaceTime) -> Instant { Instant.units(time.units * 1000) }

pub type StallCause = slowed | never_got_going
pub data Stall { cause: StallCause, time: Instant, meters: F64, place: Place }

// When each lap was completed, and each split. With no stall, the last of either is the finish.
pub data Run { crossings: List<Instant>, splits: List<Instant> = [], stall: Stall? }

pub type Steps = whole | halved

pub fn simulate_ride(
  plan: Plan,
  size: StepSize,
  steps: Steps,
  split_length: SplitLength? = none,
) -> Run {
  spec lap_ends = plan.track.lap_ends(plan.distance)
  spec course = plan.track.course(plan.distance)
  spec split_ends = track.split_ends(split_length, plan.distance)

  // Each lap is timed when the rider is at its line, and only a stall leaves a lap without a time.
  claim before Ride.cross_line(ride) { ride.meters == line_at(lap_ends, ride.crossings.size + 1) }
  claim result.crossings.size <= lap_ends.size
  claim (result.stall is none) == (result.crossings.size == lap_ends.size)

  // Only a stall leaves a split without a time, and one that ends on a lap's line has that lap's.
  claim result.splits.size <= split_ends.size
  claim if result.stall is none { result.splits.size == split_ends.size }
  claim every lap in 0..result.crossings.size {
    every i in 0..split_ends.size {
      if split_ends[i] == lap_ends[lap] { result.splits.get(i) == some(result.crossings[lap]) }
    }
  }

  // So the splits of a finished ride end with its finishing time.
  claim if result.stall is none and split_length is not none {
    result.splits.last() == result.crossings.last()
  }

  // A stall's distance lies in the lap after the last crossing, and in the place that it names.
  claim if result.stall is some(stall) {
    laps = result.crossings.size
    line_at(lap_ends, laps) <= stall.meters <= line_at(lap_ends, laps + 1) + stretch_overrun
  }

  claim if result.stall is some(stall) {
    any i in 0..course.size { is_in_stretch(stall, course, i) }
  }

  // The plan's rider only moves by `advance_to`, which gets the power that's planned for that time.
  claim never uses Ride.follow except [Ride.advance_to]
  claim before Ride.advance_to(ride, end, watts) {
    identical(ride.rider, plan.rider) and plan.schedule.plans(watts, ride.time, end - step_overrun)
  }

  // Both runs take the same steps. One takes each part of them whole, and the other in two halves.
  claim never uses Ride.advance_to except [Ride.take_part]
  claim before Ride.take_part(_, _, _, given) { given == steps }
  claim before Ride.take_step(ride, end, _, _) {
    last Schedule.step_from(_, _, given) returned step
      and given == size
      and end == schedule.to_float(step.to)
      and schedule.to_float(step.from) <= ride.time <= schedule.to_float(step.from) + step_overrun
  }

  var progress = Progress.at_gun(plan, split_length)
  while not progress.ride.is_over() {
    invariant identical(progress.ride.course, course) and identical(progress.ride.rider, plan.rider)
    invariant identical(progress.ride.split_ends, split_ends.map(track.to_float))

    progress.take_next_step(plan.schedule, size, steps)
  }

  ride = progress.ride
  proof if ride.stall is some(stall) {
    stall_is_in_its_lap(stall, course, ride.stretches_done, lap_ends)
  }

  prove every lap in 0..ride.crossings.size {
    every i in 0..split_ends.size {
      if split_ends[i] == lap_ends[lap] { ride.splits.get(i) == some(ride.crossings[lap]) }
    }
  } by {
    if split_ends[i] == lap_ends[lap] { split_has_its_laps_time(ride, lap_ends, lap, i) }
  }

  proof if ride.stall is none and split_ends.size > 0 {
    split_has_its_laps_time(ride, lap_ends, lap_ends.size - 1, split_ends.size - 1)
  }

  Run { crossings: ride.crossings, splits: ride.splits, stall: ride.stall }
}

// A run that's paused between two steps. Copies of it can go on with different powers, so trying
// one doesn't mean riding again from the gun.
pub type Progress { ride: Ride, now: RaceTime }
  claim @ride.is_on_course()
  claim @ride.is_over()
    or schedule.to_float(@now) <= @ride.time <= schedule.to_float(@now) + step_overrun

pub fn Progress.at_gun(plan: Plan, split_length: SplitLength? = none) -> Progress {
  split_ends = track.split_ends(split_length, plan.distance)
  proof floats_stay_in_order(split_ends)
  ride = Ride {
    rider: plan.rider,
    radius: plan.track.radius(),
    course: plan.track.course(plan.distance),
    split_ends: split_ends.map(track.to_float),
  }

  Progress { ride, now: 0 }
}

// Rides on with the step halved, and takes each step that begins before `time`.
pub fn Progress.ride_until(edit self, time: RaceTime, powers: Schedule, size: StepSize) {
  while @now < time and not @ride.is_over() { @take_next_step(powers, size, :halved) }
}

// Whether riding on with the step halved would end this lap at or before the deadline.
pub fn Progress.ends_lap_by(
  self,
  lap: Int,
  deadline: Instant,
  powers: Schedule,
  size: StepSize,
) -> Bool {
  // The last step isn't cut short at the deadline, since the real run's won't be.
  var trial = copy self
  while trial.ride.crossings.size < lap
      and to_instant(trial.now) <= deadline
      and not trial.ride.is_over() {
    trial.take_next_step(powers, size, :halved)
  }

  trial.ride.crossings.get(lap - 1) is some(crossing) and crossing <= deadline
}

fn Progress.take_next_step(edit self, powers: Schedule, size: StepSize, steps: Steps) {
  proved require not @ride.is_over()

  step = powers.step_from(@now, size)
  end = schedule.to_float(step.to)
  proof step_moves_on(step, @ride.time)
  proof schedule.step_is_planned(powers, step)
  @ride.take_step(end, step.watts, steps)
  @now = step.to
}

type Ride {
  rider: Rider,
  radius: Radius,
  course: List<Stretch>,
  split_ends: List<F64> = [],
  stretches_done: Size = 0,
  time: F64 = 0.0,
  meters: F64 = 0.0,
  speed: Speed = 0.0,
  is_under_way: Bool = false,
  crossings: List<Instant> = [],
  splits: List<Instant> = [],
  stall: Stall? = none,
  speed_ridden_to: ProofOnly<F64> = proof_only(0.0),
  top_speed: ProofOnly<F64> = proof_only(0.0),
}
  // The rider starts at rest, and only `follow` changes that.
  claim identical(@speed, @speed_ridden_to)

  // Whoever has reached 1 m/s can stall by slowing, and nobody else can.
  claim @speed <= @top_speed and @is_under_way == (@top_speed >= 1.0)

fn Ride.is_over(self) -> Bool { @stall is not none or @stretches_done == @course.size }

// The radius of the bend that the rider is in, or none on a straight.
fn Ride.bend(self) -> Radius? {
  if @course[@stretches_done].place.is_bend { @radius } else { none }
}

// The drive changes sharply where power takes over from the maximum force. Stepping across that
// gives an error that jumps about with the step size, so two runs could agree by luck.
fn Ride.take_step(edit self, end: F64, watts: Watts, steps: Steps) {
  proved require @is_on_course() and not @is_over()
  proved require is_next_step(@time, end)
  claim @is_on_course() and @is_same_race(old self)
  claim @is_over() or end <= @time <= end + step_overrun
  claim before Ride.cross_line(ride) { ride.is_at_line(old @course) }
  claim before Ride.take_part(_, _, _, given) { given == steps }
  claim before Ride.advance_to(ride, until, given) {
    identical((ride.rider, given), (old @rider, watts))
      and old @time <= ride.time
      and until - step_overrun <= end
  }

  if @rider.seconds_until_full_power(@speed, watts, end - @time, @bend()) is some(seconds) {
    prove @time <= @time + seconds <= end + takeover_overrun
    @take_part(@time + seconds, watts, steps)
  }

  @take_part(end, watts, steps)
}

// Halving the step size wouldn't do. A stage or a spell at the maximum force that's shorter than
// half a step would be the same in both runs, and they would agree however wrong they were.
inline fn Ride.take_part(edit self, end: F64, watts: Watts, steps: Steps) {
  proved require @is_on_course()
  proved require 0.0 <= @time <= end + late_start
    and 0.0 <= end <= latest_part_end
    and end - @time <= longest_part
  claim @is_on_course() and @is_same_race(old self)
  claim old @time <= @time <= max(old @time, end) + part_overrun and (@is_over() or end <= @time)
  claim before Ride.cross_line(ride) { ride.is_at_line(old @course) }
  claim before Ride.advance_to(ride, until, given) {
    identical((ride.rider, given), (old @rider, watts))
      and old @time <= ride.time
      and until <= end + late_start
  }

  claim before Ride.advance_to(ride, until, _) {
    share = if steps is :halved { 0.5 } else { 1.0 }
    ride.is_over()
      or -halving_slack <= (until - ride.time) - share * (end - old @time) <= halving_slack
  }

  proof middle_is_halfway(@time, end)
  if steps is :halved { @advance_to((@time + end) / 2.0, watts) }
  @advance_to(end, watts)
}

// The forces jump where a bend begins or ends, so the rest of the step is worked out again there.
inline fn Ride.advance_to(edit self, end: F64, watts: Watts) {
  proved require @is_on_course()
  proved require 0.0 <= @time and 0.0 <= end <= latest_advance_end and end - @time <= longest_motion
  claim @is_on_course() and @is_same_race(old self)
  claim old @time <= @time <= max(old @time, end + advance_overrun) and (@is_over() or end <= @time)
  claim before Ride.cross_line(ride) { ride.is_at_line(old @course) }

  // All that the rider does until `end` is ride at this power, and gain no energy that it didn't
  // supply. The allowance for rounding is README.md's, and covers a motion that's cut short twice.
  claim before Ride.follow(ride, next) {
    (old @rider).is_paid_for(next, watts, 4e-9)
      and old @time <= ride.time
      and ride.time + next.seconds <= end + advance_overrun
      and is_part_of(next, (old @rider).motion(ride.speed, watts, end - ride.time, ride.bend()))
  }

  while @time < end and not @is_over() {
    invariant @is_on_course() and @is_same_race(old self)
    invariant old @time <= @time <= max(old @time, end + advance_overrun)

    stretch = @course[@stretches_done]
    whole = @rider.motion(@speed, watts, end - @time, @bend())
    stall_after = @seconds_until_stall(whole)
    possible = whole.until_time(stall_after else whole.seconds)

    spec earlier = self
    proof {
      prove whole.begins_with(possible)
      prove 0.0 <= whole.seconds <= longest_motion
      prove 0.0 <= start_of(@course, @stretches_done) <= stretch.end <= longest_race
      part_ridden_keeps_the_rules(self, end, watts, stretch.end, whole, possible)
    }

    // The rider reaches the end of the stretch, or else stalls, or else rides until `end`.
    @time_splits(possible, stretch.end)
    if possible.until_distance(stretch.end - @meters) is some(part) {
      @follow(part)
      @leave(stretch)
    } else if stall_after is not none {
      @follow(possible)
      @stall_in(stretch)
    } else {
      @follow(whole)
      @time = end
    }

    // A split on a line was timed from the same motion as the lap, so their times are equal.
    proof if @stretches_done > earlier.stretches_done {
      splits_keep_up_past_stretch(earlier, @splits, @crossings, @time)
    } else {
      splits_keep_up_within_stretch(earlier, @splits)
    }
  }
}

fn Ride.leave(edit self, stretch: Stretch) {
  @meters = stretch.end
  @stretches_done += 1
  if stretch.ends_lap { @cross_line() }
}

fn Ride.stall_in(edit self, stretch: Stretch) {
  cause: StallCause = if @is_under_way { :slowed } else { :never_got_going }
  @stall = Stall { cause, time: instant_at(@time), meters: @meters, place: stretch.place }
}

// Returns how far into this motion the rider stalls, or none if they don't.
fn Ride.seconds_until_stall(self, next: Motion) -> F64? {
  // These figures are README.md's, so that a change to a constant doesn't change the rule unseen.
  claim if @is_under_way { (result is none) == (next.end_speed >= 1.0) }
  claim if not @is_under_way and result is some(seconds) { seconds == max(10.0 - @time, 0.0) }

  if @is_under_way { return next.seconds_until_below(stall_speed) }

  // Rounding can put the end of a step a hair past the allowance.
  time_left = max(start_allowance - @time, 0.0)
  is_too_late = time_left <= next.seconds and next.until_time(time_left).end_speed < stall_speed
  if is_too_late { time_left } else { none }
}

// Times each split that this motion reaches before it leaves the stretch. Unlike a bend's end, a
// split doesn't cut the step, since that would move the lap times.
fn Ride.time_splits(edit self, next: Motion, stretch_end: F64) {
  proved require split_ends_are_in_order(@split_ends) and @splits.size <= @split_ends.size
  proved require 0.0 <= @meters <= furthest_rider and 0.0 <= stretch_end <= longest_race
  proved require 0.0 <= next.seconds <= longest_motion and 1.0 <= next.wheel_ratio <= 1.6

  // Timing a split does nothing to the ride.
  claim identical(self, Ride { ..old self, splits: @splits })

  spec arrival =
    next.until_distance(stretch_end - (old @meters)).map(part => (old @time) + part.seconds)
  claim are_timed_to(@split_ends, old @splits, @splits, stretch_end, arrival)

  while @split_ends.get(@splits.size) is some(end) and end <= stretch_end {
    part = next.until_distance(end - @meters) else return
    @splits.push(instant_at(@time + part.seconds))
  }
}

fn Ride.follow(edit self, next: Motion) {
  claim @is_under_way == (old @is_under_way or next.end_speed >= 1.0)

  // No riding is left off the clock, where it would be free.
  claim identical(@time, old @time + next.seconds)

  @time += next.seconds
  @meters += next.distance()
  @speed = next.end_speed
  @speed_ridden_to = proof_only(next.end_speed)
  @top_speed = proof_only(max(@top_speed, next.end_speed))
  if @speed >= stall_speed { @is_under_way = true }
}

fn Ride.cross_line(edit self) {
  // The lap gets the time on the clock, and the earlier laps keep theirs.
  claim @crossings.size == old @crossings.size + 1
    and @crossings[..old @crossings.size] == old @crossings
  claim (@time * 1e9).round().to_int() == some(@crossings[old @crossings.size].units)

  @crossings.push(instant_at(@time))
}

fn instant_at(time: F64) -> Instant {
  Instant.units((time * 1e9).round().to_int() else panic("a ride ends within two days"))
}

spec fn is_in_stretch(stall: Stall, course: [Stretch], i: Int) -> Bool {
  0 <= i < course.size
    and stall.place == course[i].place
    and start_of(course, i) <= stall.meters <= course[i].end + stretch_overrun
}

spec fn is_part_of(part: Motion, whole: Motion) -> Bool {
  any cut: Motion { whole.begins_with(cut) and cut.begins_with(part) }
}
