// One run of the simulation, from the gun to the finish or a stall.

import ./cornering { Speed }
import ./motion { Motion, Rider, Watts }
import ./schedule { RaceTime, Schedule, StepSize }
import ./track { Distance, Place, Radius, Stretch, Track }

// Below this speed, in m/s, a rider has stalled. Stopping dead would be no test, since the least
// power keeps a rider creeping along. It also means that every run ends.
pub const stall_speed = 1.0

// A standing start is below the stall speed, so the rider has this many seconds to reach it.
pub const start_allowance = 10.0

pub data Plan { track: Track, distance: Distance, rider: Rider, schedule: Schedule }

// Seconds, to the nanosecond. An Instant counts them from the gun.
pub type Interval = Decimal(9)
pub type Instant = Interval where 0 <= it <= 1_000_000

pub type StallCause = slowed | never_got_going
pub data Stall { cause: StallCause, time: Instant, meters: F64, place: Place }

// When each lap was completed. With no stall, the last crossing is the finish.
pub data Run { crossings: List<Instant>, stall: Stall? }

pub type Steps = whole | halved

pub fn simulate_ride(plan: Plan, size: StepSize, steps: Steps) -> Run {
  var ride = Ride {
    rider: plan.rider,
    radius: plan.track.radius(),
    course: plan.track.course(plan.distance),
  }

  var now: RaceTime = 0
  while not ride.is_over() {
    step = plan.schedule.step_from(now, size)
    end = schedule.to_float(step.to)

    // Halving `size` wouldn't do: a stage shorter than that would be one step in both runs, and
    // they would agree however wrong they were.
    if steps is :halved {
      ride.take_step((schedule.to_float(step.from) + end) / 2.0, step.watts)
    }

    ride.take_step(end, step.watts)
    now = step.to
  }

  Run { crossings: ride.crossings, stall: ride.stall }
}

type Ride {
  rider: Rider,
  radius: Radius,
  course: List<Stretch>,
  stretches_done: Size = 0,
  time: F64 = 0.0,
  meters: F64 = 0.0,
  speed: Speed = 0.0,
  is_under_way: Bool = false,
  crossings: List<Instant> = [],
  stall: Stall? = none,
}

fn Ride.is_over(self) -> Bool { @stall is not none or @stretches_done == @course.size }

// The radius of the bend that the rider is in, or none on a straight.
fn Ride.bend(self) -> Radius? {
  if @course[@stretches_done].place.is_bend { @radius } else { none }
}

// The drive changes sharply where power takes over from the maximum force. Stepping across that
// gives an error that jumps about with the step size, so two runs could agree by luck.
fn Ride.take_step(edit self, end: F64, watts: Watts) {
  if @is_over() { return }
  if @rider.seconds_until_full_power(@speed, watts, end - @time, @bend()) is some(seconds) {
    @advance_to(@time + seconds, watts)
  }

  @advance_to(end, watts)
}

// The forces jump where a bend begins or ends, so the rest of the step is worked out again there.
fn Ride.advance_to(edit self, end: F64, watts: Watts) {
  while @time < end and not @is_over() {
    stretch = @course[@stretches_done]
    whole = @rider.motion(@speed, watts, end - @time, @bend())
    stall_after = @seconds_until_stall(whole)
    possible = whole.until_time(stall_after else whole.seconds)

    if possible.until_distance(stretch.end - @meters) is some(part) {
      @follow(part)
      @meters = stretch.end
      @stretches_done += 1
      if stretch.ends_lap { @crossings.push(@instant()) }
    } else if stall_after is not none {
      @follow(possible)
      cause: StallCause = if @is_under_way { :slowed } else { :never_got_going }
      @stall = Stall { cause, time: @instant(), meters: @meters, place: stretch.place }
    } else {
      @follow(whole)
      @time = end
    }
  }
}

// Returns how far into this motion the rider stalls, or none if they don't.
fn Ride.seconds_until_stall(self, next: Motion) -> F64? {
  if @is_under_way { return next.seconds_until_below(stall_speed) }

  // Rounding can put the end of a step a hair past the allowance.
  time_left = max(start_allowance - @time, 0.0)
  is_too_late = time_left <= next.seconds and next.until_time(time_left).end_speed < stall_speed
  if is_too_late { time_left } else { none }
}

fn Ride.follow(edit self, next: Motion) {
  @time += next.seconds
  @meters += next.distance()
  @speed = next.end_speed
  if @speed >= stall_speed { @is_under_way = true }
}

fn Ride.instant(self) -> Instant {
  Instant.units((@time * 1e9).round().to_int() else panic("a ride ends within two days"))
}
