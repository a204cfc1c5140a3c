import ./motion { Rider }
import ./plans { CoarseStep, Percent, pursuit, pursuiter }
import ./ride { simulate_ride }
import ./schedule { Stage }
import ./track { Track }

fn target(stage: Size, lap: Lap, time: Instant) -> Target { Target { line: 1, stage, lap, time } }

fn stage(from: RaceTime, watts: Watts = 0.0) -> Stage { Stage { from, watts } }

fn paced(plan: Plan, targets: List<Target>) -> Pacing {
  find_powers(Request { plan, targets }, 0.1)
}

fn watts_of(pacing: Pacing) -> List<F64> { pacing.plan.schedule.stages.map(it => F64(it.watts)) }

test "every power reads back from its text as the watts that were ridden" {
  for tenths in 0..=30_000 {
    power = Power.units(tenths)
    expect power.text().to_float() == some(to_watts(power))
  }
}

test "a plan with no targets is left as it is" {
  plan = pursuit(950.0, [stage(12, 480.0)])
  expect paced(plan, []) == Pacing { plan, found: [], out_of_reach: none }
}

test "a target is met at its very nanosecond, and one nanosecond less takes 0.1 W more" {
  (power, next): (Power, Power?) =
    each((0, 0.1), (0.1, 0.2), (480, 480.1), (2999.9, 3000), (3000, none))
  plan = pursuit(950.0, [stage(12, to_watts(power))])
  time = simulate_ride(plan, 0.1, :halved).crossings[1]
  expect paced(plan, [target(1, 2, time)]).found.first()?.power == some(power)
  expect paced(plan, [target(1, 2, time - 0.000000001)]).found.first()?.power == next
}

test "a lap that's over before the stage begins needs no power" {
  expect watts_of(paced(pursuit(950.0, [stage(30, 7.0)]), [target(1, 1, 31)])) == [950.0, 0.0]
}

test "a target that's out of reach gets 3000 W, and so do the later ones, however easy" {
  plan = pursuit(950.0, [stage(30), stage(31), stage(40, 200.0), stage(50)])
  pacing = paced(plan, [target(1, 1, 31), target(2, 8, 45), target(4, 9, 1000)])
  expect pacing.out_of_reach == target(2, 8, 45)
  expect watts_of(pacing) == [950.0, 0.0, 3000.0, 200.0, 3000.0]
}

test "the power that's found for one target can stall the rider before the next" {
  plan = pursuit(950.0, [stage(12), stage(1000)])
  pacing = paced(plan, [target(1, 1, 1000), target(2, 16, 2000)])
  expect pacing.out_of_reach == target(2, 16, 2000) and watts_of(pacing) == [950.0, 0.0, 3000.0]
}

// The burst gets the rider just under way, so slowing down again is a stall.
test "a target that 3000 W misses is out of reach, even if 0 W would meet it" {
  plan = pursuit(0.0, [stage(0.21), stage(8, 500.0)])
  expect simulate_ride(plan, 0.1, :halved).crossings[0] < 60
  expect paced(plan, [target(0, 1, 60)]).out_of_reach == target(0, 1, 60)
}

// The slow, plain way to try some powers: write out the whole plan, and ride it from the gun.
fn is_met_from_the_gun(plan: Plan, watts: [F64], goal: Target, size: StepSize) -> Bool {
  later = List.filled_by(watts.size - 1, i => stage(plan.schedule.stages[i + 1].from, watts[i + 1]))
  run = simulate_ride(Plan { ..plan, schedule: pursuit(watts[0], later).schedule }, size, :halved)
  run.crossings.size >= goal.lap and run.crossings[goal.lap - 1] <= goal.time
}

// One lap's `?` and target, with perhaps a given power before the `?`, and another after it.
data Leg { pace: Percent, before: Percent?, after: Percent? }
type Legs = List<Leg> where 1 <= it.size <= 4

fn request_for(legs: Legs, rider: Rider, track: Track) -> Request {
  var stages = List<Stage>(), targets = List<Target>(), start: RaceTime = 0
  for i, leg in legs {
    end = RaceTime.units(start.units + 14_000_000 - leg.pace * 97_000)
    if leg.before is some(percent) { stages.push(stage(start, F64(percent) * 7.77)) }
    targets.push(target(stages.size, i + 1, Instant.units(end.units * 1000)))
    stages.push(stage(if leg.before is none { start } else { start + 0.333333 }))
    if leg.after is some(percent) { stages.push(stage(start + 3.21, F64(percent) * 7.77)) }
    start = end
  }

  Request {
    plan: Plan { ..pursuit(stages[0].watts, stages[1..], rider), track, distance: 370 },
    targets,
  }
}

test "ridden from the gun, each power meets its target, 0.1 W less misses, and the rest is as given" (
  legs: Legs,
  rider: Rider?,
  is_round: Bool,
  size: CoarseStep,
) {
  track = if is_round { Track { straight: 0, bend: 50 } } else { Track { straight: 20, bend: 30 } }
  request = request_for(legs, rider else pursuiter, track)
  pacing = find_powers(request, size)
  watts = watts_of(pacing)

  var expected = copy request.plan.schedule.stages
  for i, goal in request.targets {
    expected[goal.stage].watts = F64(pacing.found.get(i)?.power.units else 30_000) / 10.0
  }

  expect pacing.plan.schedule.stages == expected
  expect pacing.found.map(found => found.target) == request.targets[..pacing.found.size]
  expect pacing.out_of_reach == request.targets.get(pacing.found.size)
  if pacing.out_of_reach is some(goal) {
    expect not is_met_from_the_gun(request.plan, watts, goal, size)
  }

  for found in pacing.found {
    expect found.from == expected[found.target.stage].from
    expect is_met_from_the_gun(request.plan, watts, found.target, size)
    if found.power > 0 {
      var less = copy watts
      less[found.target.stage] = F64(found.power.units - 1) / 10.0
      expect not is_met_from_the_gun(request.plan, less, found.target, size)
    }
  }
}
