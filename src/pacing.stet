// Finds the least powers that meet a coach's target times.

import ./motion { Watts }
import ./ride { Instant, Plan, Progress }
import ./schedule { RaceTime, Schedule, StepSize }

pub type Tenths = Decimal(1)

// The watts that a `?` can be given.
pub type Power = Tenths where 0 <= it <= 3000
pub const max_power: Power = 3000

pub type Lap = Int where it >= 1

// Asks for the power in one stage of the schedule that ends this lap by this time.
pub data Target { line: Int, stage: Size, lap: Lap, time: Instant }

pub fn Target.is_met_by(self, crossings: [Instant]) -> Bool {
  @lap <= crossings.size and crossings[@lap - 1] <= @time
}

// A plan in which the watts of each target's stage are still to be found. The targets are in order,
// and no target's stage begins before the previous target's time.
pub data Request { plan: Plan, targets: List<Target> }

pub data Found { target: Target, from: RaceTime, power: Power }

// The plan with its final powers. There's one in `found` for each target before `out_of_reach`.
pub data Pacing { plan: Plan, found: List<Found>, out_of_reach: Target? }

// Division rounds correctly, so this is the very float that the printed power reads back as.
pub fn to_watts(power: Power) -> Watts { F64(power.units) / 10.0 }

pub fn find_powers(take request: Request, size: StepSize) -> Pacing {
  var plan = take request.plan
  for target in request.targets { plan.schedule.set_watts(target.stage, to_watts(max_power)) }

  var progress = Progress.at_gun(plan), found = List<Found>()
  for target in request.targets {
    from = plan.schedule.stages[target.stage].from
    progress.ride_until(from, plan.schedule, size)
    power = set_least_power(edit plan.schedule, progress, target, size)
      else return Pacing { plan, found, out_of_reach: target }
    found.push(Found { target, from, power })
  }

  Pacing { plan, found, out_of_reach: none }
}

// Returns none, and leaves the stage at the most power, if that misses the target.
fn set_least_power(
  edit powers: Schedule,
  start: Progress,
  target: Target,
  size: StepSize,
) -> Power? {
  if not try_power(edit powers, max_power, start, target, size) { return none }
  if try_power(edit powers, 0, start, target, size) { return 0 }

  // More power isn't always faster, but bisection ends on a miss that's next to a hit regardless.
  var misses: Power = 0, meets: Power = max_power
  while meets.units - misses.units > 1 {
    middle = Power.units((misses.units + meets.units) / 2)
    if try_power(edit powers, middle, start, target, size) {
      meets = middle
    } else {
      misses = middle
    }
  }

  powers.set_watts(target.stage, to_watts(meets))
  meets
}

// This edits the schedule, since copying a long one would take longer than the trial.
fn try_power(
  edit powers: Schedule,
  power: Power,
  start: Progress,
  target: Target,
  size: StepSize,
) -> Bool {
  powers.set_watts(target.stage, to_watts(power))
  start.ends_lap_by(target.lap, target.time, powers, size)
}
