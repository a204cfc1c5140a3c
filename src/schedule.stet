// The planned power, and the time steps that follow it.

import ./motion { Watts }

// Times are whole microseconds, so that steps meet each change of power exactly.
pub type Seconds = Decimal(6)

// The upper end is later than any ride can finish.
pub type RaceTime = Seconds where 0 <= it <= 1_000_000
pub type StepSize = Seconds where 0.0001 <= it <= 10

// The power from this time after the gun, until the next stage begins.
pub data Stage { from: RaceTime, watts: Watts }

// Every moment has exactly one planned power. The last stage lasts until the finish.
pub type Schedule { pub readonly stages: List<Stage> }
  claim @stages.size > 0 and @stages[0].from == 0
  claim every later in 0..@stages.size {
    every earlier in 0..later { @stages[earlier].from < @stages[later].from }
  }

pub data Step { from: Seconds, to: Seconds, watts: Watts }

pub fn to_float(time: Seconds) -> F64 { F64(time.units) / 1e6 }

pub fn Schedule.new(watts: Watts) -> Schedule { Schedule { stages: [Stage { from: 0, watts }] } }

// Returns false, and adds nothing, unless the stage begins after all the others.
pub fn Schedule.add(edit self, stage: Stage) -> Bool {
  claim result == every other in old @stages { other.from < stage.from }
  claim identical(@stages, if result { old @stages + [stage] } else { old @stages })

  if stage.from <= @stages[@stages.size - 1].from { return false }
  @stages.push(stage)
  true
}

pub fn Schedule.set_watts(edit self, stage: Size, watts: Watts) {
  require stage < @stages.size

  @stages[stage].watts = watts
}

// Returns the step that begins at `from`, which is cut short if the power changes during it.
pub fn Schedule.step_from(self, from: RaceTime, size: StepSize) -> Step {
  claim result.from == from and from < result.to <= from + size
  claim result.to == from + size or any stage in @stages { stage.from == result.to }
  claim @gives(result)

  next = @stages.partition_point(stage => stage.from <= from)
  to: Seconds = if next < @stages.size { min(from + size, @stages[next].from) } else { from + size }
  Step { from, to, watts: @stages[next - 1].watts }
}

// Whether every stage that overlaps this span of seconds has this power.
pub spec fn Schedule.plans(self, watts: F64, from: F64, to: F64) -> Bool {
  every i in 0..@stages.size {
    if to_float(@stages[i].from) < to
        and (i + 1 == @stages.size or from < to_float(@stages[i + 1].from)) {
      identical(watts, @stages[i].watts)
    }
  }
}

// Whichever stage is in force when the step begins gives its power, and lasts the whole step.
pub spec fn Schedule.gives(self, step: Step) -> Bool {
  (every stage in @stages { not (step.from < stage.from < step.to) })
    and every i in 0..@stages.size {
      if @stages[i].from <= step.from
          and (i + 1 == @stages.size or step.from < @stages[i + 1].from) {
        identical(step.watts, @stages[i].watts)
      }
    }
}

pub proof fn step_is_planned(schedule: Schedule, step: Step) {
  require 0 <= step.from < step.to <= 1_000_010, schedule.gives(step)
  claim schedule.plans(step.watts, to_float(step.from), to_float(step.to))
}
