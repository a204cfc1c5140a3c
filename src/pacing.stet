// Finds powers that meet a coach's target times, and works out how one that's out of reach is
// missed.

import ./motion { Watts }
import ./ride { Instant, Plan, Progress, Run }
import ./schedule { RaceTime, Schedule, StepSize }

pub type Tenths = Decimal(1)

// The watts that a `?` can be given.
pub type Power = Tenths where 0 <= it <= 3000
pub const max_power: Power = 3000

pub type Lap = Int where it >= 1

// Asks for the power in one stage of the schedule that ends this lap by this time.
pub data Target { line: Int, stage: Size, lap: Lap, time: Instant }

pub fn Target.is_met_by(self, crossings: [Instant]) -> Bool {
  @lap <= crossings.size and crossings[@lap - 1] <= @time
}

// A plan in which the watts of each target's stage are still to be found. The targets are in order,
// and no target's stage begins before the previous target's time.
pub data Request { plan: Plan, targets: List<Target> }
  where every later in 0..targets.size {
    every earlier in 0..later { targets[earlier].stage < targets[later].stage }
  }

pub data Found { target: Target, from: RaceTime, power: Power }

// The plan with its final powers. There's one in `found` for each target before `out_of_reach`.
pub data Pacing { plan: Plan, found: List<Found>, out_of_reach: Target? }

pub data Miss { target: Target, cause: MissCause }

pub type MissCause =
  | ended_lap_late(crossing: Instant)
  | stalled_short_of_line
  // The target's ? hadn't begun. `ridden` is the power up to the stall, unless the coach gave it.
  | stalled_before_stage(ridden: Found?)

// Returns how this run of the plan missed the target that's out of reach, if there is one.
pub fn Pacing.miss(self, run: Run) -> Miss? {
  claim result?.target == @out_of_reach

  target = try @out_of_reach
  if run.stall is some(stall) {
    // A stall at the very time that a stage begins is in the stage before.
    begun = @plan.schedule.stages.count(stage => ride.to_instant(stage.from) < stall.time)
    if begun <= target.stage {
      ridden = @found.first_where(found => found.target.stage == begun - 1)
      return Miss { target, cause: :stalled_before_stage(ridden) }
    }
  }

  crossing = run.crossings.get(target.lap - 1)
    else return Miss { target, cause: :stalled_short_of_line }
  Miss { target, cause: :ended_lap_late(crossing) }
}

// Division rounds correctly, so this is the very float that the printed power reads back as.
pub fn to_watts(power: Power) -> Watts {
  claim never panics

  F64(power.units) / 10.0
}

pub fn find_powers(request: Request, size: StepSize) -> Pacing {
  // The targets get their powers in order, until one is out of reach.
  claim result.found.size <= request.targets.size
    and result.out_of_reach == request.targets.get(result.found.size)
  claim every i, found in result.found { found.target == request.targets[i] }

  // Each answer is that of a search for its own target, with the coach's step.
  claim before set_power_for_target(_, _, _, given) { given == size }
  claim every found in result.found {
    set_power_for_target(_, _, found.target, _) returned some(found.power)
  }

  claim if result.out_of_reach is some(missed) {
    set_power_for_target(_, _, missed, _) returned none
  }

  // Nothing changes but the watts of the stages that were asked for.
  claim keeps_what_was_given(result.plan, request)

  // Those are ridden at the powers that were found, or from a target that's out of reach at 3000 W.
  claim rides(result.plan.schedule, request.targets, result.found)

  var plan = request.plan
  for target in request.targets { plan.schedule.set_watts(target.stage, to_watts(max_power)) }

  var progress = Progress.at_gun(plan), found = List<Found>()
  for target in request.targets {
    from = plan.schedule.stages[target.stage].from
    progress.ride_until(from, plan.schedule, size)
    power = set_power_for_target(edit plan.schedule, progress, target, size)
      else return Pacing { plan, found, out_of_reach: target }
    found.push(Found { target, from, power })
  }

  Pacing { plan, found, out_of_reach: none }
}

// Returns none, and leaves the stage at the most power, if that misses the target.
fn set_power_for_target(
  edit powers: Schedule,
  start: Progress,
  target: Target,
  size: StepSize,
) -> Power? {
  require target.stage < powers.stages.size
  claim identical(powers, with_power(old powers, target, result else 3000))
  claim (result is none) == not would_meet(old powers, 3000, start, target, size)

  // The power meets the target, and unless it's 0, 0.1 W less misses it.
  claim if result is some(power) {
    would_meet(old powers, power, start, target, size)
      and (power == 0 or not would_meet(old powers, power - 0.1, start, target, size))
  }

  if not try_power(edit powers, max_power, start, target, size) { return none }
  if try_power(edit powers, 0, start, target, size) { return 0 }

  // More power isn't always faster, but bisection ends on a miss that's next to a hit regardless.
  var misses: Power = 0, meets: Power = max_power
  spec var tried: Power = 0
  while meets.units - misses.units > 1 {
    // The two ends always lie on either side of the target.
    invariant would_meet(old powers, meets, start, target, size)
    invariant not would_meet(old powers, misses, start, target, size)
    invariant identical(powers, with_power(old powers, target, tried))

    middle = Power.units((misses.units + meets.units) / 2)
    proof only_the_last_power_counts(old powers, target, tried, middle)
    spec tried = middle
    if try_power(edit powers, middle, start, target, size) {
      meets = middle
    } else {
      misses = middle
    }
  }

  powers.set_watts(target.stage, to_watts(meets))
  meets
}

// This edits the schedule, since copying a long one would take longer than the trial.
fn try_power(
  edit powers: Schedule,
  power: Power,
  start: Progress,
  target: Target,
  size: StepSize,
) -> Bool {
  powers.set_watts(target.stage, to_watts(power))
  start.ends_lap_by(target.lap, target.time, powers, size)
}

spec fn would_meet(
  powers: Schedule,
  power: Power,
  start: Progress,
  target: Target,
  size: StepSize,
) -> Bool {
  start.ends_lap_by(target.lap, target.time, with_power(powers, target, power), size)
}

// Only claims call this, since they can't edit a schedule themselves.
fn with_power(take powers: Schedule, target: Target, power: Power) -> Schedule {
  claim never panics

  if target.stage < powers.stages.size { powers.set_watts(target.stage, to_watts(power)) }
  powers
}

proof fn only_the_last_power_counts(powers: Schedule, target: Target, first: Power, second: Power) {
  claim identical(
    with_power(with_power(powers, target, first), target, second),
    with_power(powers, target, second),
  )
}

spec fn keeps_what_was_given(plan: Plan, request: Request) -> Bool {
  given = request.plan.schedule.stages
  stages = plan.schedule.stages
  identical(plan, Plan { ..request.plan, schedule: plan.schedule })
    and stages.size == given.size
    and every i in 0..given.size {
      stages[i].from == given[i].from
        and (identical(stages[i].watts, given[i].watts)
          or any target in request.targets { target.stage == i })
    }
}

spec fn rides(powers: Schedule, targets: [Target], found: [Found]) -> Bool {
  every i in 0..targets.size {
    powers.stages.get(targets[i].stage) is some(stage)
      and if i < found.size {
        stage.from == found[i].from and identical(stage.watts, to_watts(found[i].power))
      } else {
        stage.watts == 3000.0
      }
  }
}
