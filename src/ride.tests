import ./plans { CoarseStep, frictionless, pursuit, pursuiter, seconds }
import ./schedule { Stage }

// With no height, bends are the same as straights, and these rides have exact answers.
const ideal_rider = Rider { ..frictionless, height: 0.0 }

fn stall_of(run: Run) -> Stall { run.stall else panic("the rider should have stalled") }

fn finish_of(plan: Plan) -> F64 {
  run = simulate_ride(plan, 0.01, :whole)
  expect run.stall is none
  seconds(run.crossings[run.crossings.size - 1])
}

test "crossings between steps are exact under a steady force" {
  plan = pursuit(100_000.0, [], Rider { ..ideal_rider, max_force: 80.0 })
  run = simulate_ride(plan, each(0.01, 0.7, 10), each(Steps.all))
  expect run.crossings.size == 16
  for i, time in run.crossings {
    expect seconds(time).is_near((2.0 * 250.0 * F64(i + 1)).sqrt(), 1e-8)
  }
}

test "a start at full force and then at full power matches the exact answer" {
  // 400 N gives way to 800 W at 2 m/s, after 0.4 s and 0.4 m. From there v³ grows by 3P/m a meter.
  speed = (8.0 + 30.0 * 3999.6).cbrt()
  expect finish_of(pursuit(800.0, [], ideal_rider))
    .is_near(0.4 + (speed * speed - 4.0) / 20.0, 1e-5)
}

test "a steady force against drag matches the exact answer" {
  // The distance is (m/c) ln cosh(t √(Fc) / m).
  plan = pursuit(100_000.0, [], Rider { ..ideal_rider, drag_area: 0.2, max_force: 30.0 })
  exact = (4000.0 * 0.12 / 80.0).exp().acosh() * 80.0 / (30.0 * 0.12).sqrt()
  expect finish_of(plan).is_near(exact, 1e-5)
}

test "leaning saves time, and the load on the tires costs some" {
  level = Rider { ..pursuiter, height: 0.0 }
  on_oval = finish_of(pursuit(500.0, [], level))
  straight_road = Track { straight: 10_000, bend: 75 }
  expect finish_of(pursuit(500.0, [])) < on_oval - 3.0
  expect finish_of(Plan { ..pursuit(500.0, [], level), track: straight_road }) < on_oval - 0.5
}

test "a late start only delays the ride" {
  late = pursuit(0.0, [Stage { from: 2.345, watts: 500.0 }])
  expect finish_of(late).is_near(finish_of(pursuit(500.0, [])) + 2.345, 1e-6)
}

// This reaches 10 m/s in 10 s and 50 m. It then loses 1 m/s each second, over 49.5 m.
fn coasting_plan() -> Plan {
  rider = Rider { ..ideal_rider, rolling_resistance: 1.0 / 9.80665, max_force: 160.0 }
  Plan {
    ..pursuit(100_000.0, [Stage { from: 10, watts: 0.0 }], rider),
    track: Track { straight: 1000, bend: 75 },
  }
}

test "a stall is placed between steps, where the speed falls below 1 m/s" {
  stall = stall_of(simulate_ride(coasting_plan(), each(0.01, 0.7), each(Steps.all)))
  expect stall.cause == :slowed and stall.place == :home_straight
  expect seconds(stall.time).is_near(19.0, 1e-8)
  expect stall.meters.is_near(99.5, 1e-8)
}

test "when a stall and the finish fall in one step, the earlier one counts" {
  just_finishes = simulate_ride(Plan { ..coasting_plan(), distance: 99.499 }, 0.7, :whole)
  expect just_finishes.stall is none and just_finishes.crossings.size == 1

  just_stalls = simulate_ride(Plan { ..coasting_plan(), distance: 99.501 }, 0.7, :whole)
  expect just_stalls.stall is not none and just_stalls.crossings.is_empty()
}

test "power that comes after a stall doesn't rescue the ride" {
  plan = pursuit(500.0, [Stage { from: 30, watts: 0.0 }, Stage { from: 1000, watts: 500.0 }])
  expect stall_of(simulate_ride(plan, 0.01, :whole)).cause == :slowed
}

test "a rider who is still below 1 m/s after 10 s never got going" {
  // These accelerate at 0.099 and 0.101 m/s².
  weak = pursuit(500.0, [], Rider { ..ideal_rider, max_force: 7.92 })
  stall = stall_of(simulate_ride(weak, each(0.01, 0.7), :whole))
  expect stall.cause == :never_got_going and stall.time == 10
  expect stall.meters.is_near(4.95, 1e-8)

  just_enough = pursuit(500.0, [], Rider { ..ideal_rider, max_force: 8.08 })
  expect simulate_ride(just_enough, 0.7, :whole).stall is none
}

// This speeds up at 1 m/s² until `peak`, and then loses 1 m/s each second.
fn brief_effort(peak: RaceTime) -> Plan {
  Plan {
    ..coasting_plan(),
    schedule: pursuit(100_000.0, [Stage { from: peak, watts: 0.0 }]).schedule,
  }
}

test "a rider is under way as soon as they reach 1 m/s, and not before" {
  size: StepSize = each(0.01, 0.1)
  steps = each(Steps.all)

  reached = stall_of(simulate_ride(brief_effort(1.000001), size, steps))
  expect reached.cause == :slowed and reached.time == 1.000002

  fell_short = stall_of(simulate_ride(brief_effort(0.999999), size, steps))
  expect fell_short.cause == :never_got_going and fell_short.time == 10
}

test "a rider who holds exactly 1 m/s is under way, and hasn't stalled" {
  // 80 N for a second gives exactly 1 m/s, in steps that floats hold exactly.
  rider = Rider { ..ideal_rider, max_force: 80.0 }
  plan = Plan { ..pursuit(100_000.0, [Stage { from: 1, watts: 0.0 }], rider), distance: 20 }
  expect simulate_ride(plan, 0.5, each(Steps.all)) == Run { crossings: [20.5], stall: none }
}

test "reaching 1 m/s at exactly 10 s is in time" {
  plan = pursuit(500.0, [], Rider { ..ideal_rider, max_force: 8.0 })
  expect simulate_ride(Plan { ..plan, distance: 20 }, 10, :whole)
    == Run { crossings: [20], stall: none }
}

test "a rider who reaches the finish at the very moment of a stall has finished" {
  // At 1/16 m/s², the rider has covered exactly 3.125 m when the 10 s run out.
  plan = pursuit(500.0, [], Rider { ..ideal_rider, max_force: 5.0 })
  expect simulate_ride(Plan { ..plan, distance: 3.125 }, 0.5, :whole)
    == Run { crossings: [10], stall: none }
  expect simulate_ride(Plan { ..plan, distance: 3.126 }, 0.5, :whole).stall is not none
}

test "in a bend, a step is split where the wheels become fast enough for full power" {
  rider = Rider { ..frictionless, max_force: 30.0 }
  course: List<Stretch> = [Stretch { place: :first_bend, end: 1000.0, ends_lap: true }]
  var ride = Ride { rider, radius: 23.0, course }
  ride.advance_to(10.0, 500.0)
  var by_hand = copy ride

  takeover =
    rider.seconds_until_full_power(ride.speed, 200.0, 10.0, 23.0) else panic("it's in this step")
  by_hand.advance_to(10.0 + takeover, 200.0)
  by_hand.advance_to(20.0, 200.0)
  ride.take_step(20.0, 200.0, :whole)
  expect (ride.speed, ride.meters) == (by_hand.speed, by_hand.meters)
}

test "a rider with no power stalls on the line" {
  expect simulate_ride(pursuit(0.0, []), 0.01, :whole) == Run {
    crossings: [],
    stall: Stall { cause: :never_got_going, time: 10, meters: 0.0, place: :home_straight },
  }
}

test "steps are halved even where every stage is shorter than half a step" {
  plan = pursuit(500.0, List.filled_by(3000, i => Stage {
    from: RaceTime.units((i + 1) * 100_000),
    watts: 500.0,
  }))

  expect simulate_ride(plan, 1, :halved) == simulate_ride(plan, 0.1, :halved)
  expect simulate_ride(plan, 1, :halved) != simulate_ride(plan, 1, :whole)
}

type ShortDistance = Distance where it <= 1000

test "any ride either completes every lap, or stalls in the lap after its last crossing" (
  track: Track,
  distance: ShortDistance,
  rider: Rider,
  watts: Watts,
  later: List<Watts>,
  size: CoarseStep,
  steps: Steps,
) {
  stages = List.filled_by(later.size, i => Stage {
    from: RaceTime.units((i + 1) * 3_700_000),
    watts: later[i],
  })

  run = simulate_ride(Plan { ..pursuit(watts, stages, rider), track, distance }, size, steps)
  lap_ends = track.lap_ends(distance).map(end => F64(end.units) / 1000.0)
  done = run.crossings.size

  expect run.crossings.is_sorted()
  if run.stall is some(stall) {
    expect stall.meters <= lap_ends[done]
    if done > 0 {
      expect stall.meters >= lap_ends[done - 1] and stall.time >= run.crossings[done - 1]
    }
  } else {
    expect done == lap_ends.size
  }
}

test "a long step from rest in a tight bend isn't mistaken for a stall" {
  rider = Rider { ..frictionless, mass: 10.0, rolling_resistance: 0.05, height: 2.0 }
  plan = Plan { ..pursuit(100_000.0, [], rider), track: Track { straight: 0, bend: 20 } }
  expect simulate_ride(Plan { ..plan, distance: 30 }, 10, each(Steps.all)).stall is none
}

test "a run that's paused and resumed ends each lap at the same nanosecond" {
  plan = pursuit(950.0, [Stage { from: 12.345, watts: 480.0 }, Stage { from: 40, watts: 0.0 }])
  size: StepSize = each(0.1, 0.7, 10)
  crossings = simulate_ride(plan, size, :halved).crossings
  expect 2 < crossings.size < 16

  var paused = Progress.at_gun(plan)
  paused.ride_until(each(0, 12.345, 33.33, 1000), plan.schedule, size)
  for i, time in crossings {
    expect paused.ends_lap_by(i + 1, time, plan.schedule, size)
    expect not paused.ends_lap_by(i + 1, time - 0.000000001, plan.schedule, size)
  }

  expect not paused.ends_lap_by(crossings.size + 1, 1_000_000, plan.schedule, size)
}

// Rounding can leave the last hair of the lap to the step that begins at the deadline.
test "a lap that ends just as a step does is in time" {
  plan = Plan { ..pursuit(100_000.0, [], Rider { ..ideal_rider, max_force: 80.0 }), distance: 200 }
  expect Progress.at_gun(plan).ends_lap_by(1, 20, plan.schedule, each(0.01, 0.02, 0.1, 0.2, 0.5))
}

test "splits between steps are exact under a steady force, however many fall in one step" {
  plan = pursuit(100_000.0, [], Rider { ..ideal_rider, max_force: 80.0 })
  (length, count): (SplitLength, Int) = each((1, 4000), (62.5, 64), (333.333, 13), (100_000, 1))
  run = simulate_ride(plan, each(0.01, 0.7, 10), each(Steps.all), length)
  expect run.splits.size == count
  for i, time in run.splits {
    meters = min(F64((i + 1) * length.units) / 1000.0, 4000.0)
    expect seconds(time).is_near((2.0 * meters).sqrt(), 1e-8)
  }
}

test "when a stall and a split fall in one step, the split is timed only if it comes first" {
  expect simulate_ride(coasting_plan(), 0.7, :whole, 99.499).splits.size == 1
  expect simulate_ride(coasting_plan(), 0.7, :whole, 99.501).splits.is_empty()
}

test "a split that ends at the very moment of a stall is timed" {
  plan = pursuit(500.0, [], Rider { ..ideal_rider, max_force: 5.0 })
  expect simulate_ride(plan, 0.5, :whole, 3.125).splits == [10]
  expect simulate_ride(plan, 0.5, :whole, 3.126).splits.is_empty()
}

type ShortSplit = SplitLength where it <= 400
type Fraction = Int where 1 <= it <= 8

// Most of the splits are a simple fraction of a lap, so that they meet its line or a bend's end.
test "splits change nothing else, match the laps on their lines, and stop where the ride does" (
  straight: Fraction,
  distance: ShortDistance,
  rider: Rider?,
  watts: (Watts, Watts),
  size: CoarseStep,
  steps: Steps,
  share: (Fraction, Fraction),
  other: ShortSplit?,
) {
  oval = Track { straight: Meters.units((straight - 1) * 8400), bend: 42 }
  length: SplitLength = other else Meters.units(oval.lap_length().units * share.0 / share.1)
  later = [Stage { from: 3.7, watts: watts.1 }]
  plan = Plan { ..pursuit(watts.0, later, rider else pursuiter), track: oval, distance }

  run = simulate_ride(plan, size, steps, length)
  expect Run { ..run, splits: [] } == simulate_ride(plan, size, steps)
  expect run.splits.is_sorted()

  ends = track.split_ends(length, distance)
  reached = run.stall?.meters else F64.infinity()
  expect run.splits.size >= ends.count(end => track.to_float(end) < reached - 1e-9)
  expect run.splits.size <= ends.count(end => track.to_float(end) <= reached + 1e-9)
  for lap, line in oval.lap_ends(distance) {
    if ends.find(line) is some(split) { expect run.splits.get(split) == run.crossings.get(lap) }
  }
}
