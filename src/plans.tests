// Riders, plans and ranges that several modules' tests share.

import ./motion { Rider }
import ./ride { Instant, Plan }
import ./schedule { Schedule, Stage, StepSize }
import ./track { Track }

pub type Percent = Int where 0 <= it <= 100

// A step that's long enough for a test to simulate many generated rides.
pub type CoarseStep = StepSize where it >= 0.1

pub const pursuiter = Rider {
  mass: 80.0,
  drag_area: 0.2,
  air_density: 1.2,
  rolling_resistance: 0.002,
  max_force: 400.0,
  height: 1.0,
}

pub const frictionless = Rider { ..pursuiter, drag_area: 0.0, rolling_resistance: 0.0 }

// 4 km on a 250 m track.
pub fn pursuit(start_watts: F64, later: [Stage], rider: Rider = pursuiter) -> Plan {
  var schedule = Schedule.new(start_watts)
  for stage in later { expect schedule.add(stage) }
  Plan { track: Track { straight: 50, bend: 75 }, distance: 4000, rider, schedule }
}

pub fn seconds(time: Instant) -> F64 { F64(time.units) / 1e9 }
