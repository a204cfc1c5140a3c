// Compares the simulator with a slow, plain model that shares none of its code. The model steps
// kinetic energy along the track, where the simulator steps speed through time.

import ./cornering { Height }
import ./motion { Rider }
import ./plans { Percent, pursuit, seconds }
import ./ride { Plan, simulate_ride }
import ./schedule { Stage, StepSize }
import ./track { BendLength, Meters, Track }

// Finds the angle of lean by bisection.
fn lean_angle(speed: F64, radius: F64, height: F64) -> F64 {
  var low = 0.0, high = 1.57
  for _ in 0..52 {
    angle = (low + high) / 2.0
    if 9.80665 * (radius - height * angle.sin()) * angle.tan() < speed * speed {
      low = angle
    } else {
      high = angle
    }
  }

  low
}

fn model_crossings(plan: Plan) -> List<F64> {
  model_times(plan, (plan.track.straight.units + plan.track.bend.units) * 2)
}

// Takes steps of 1 mm, and works out the lean again every 10 cm. Returns the time at each multiple
// of `millimeters`, and at the finish.
fn model_times(plan: Plan, millimeters: Int) -> List<F64> {
  rider = plan.rider
  straight = F64(plan.track.straight.units) / 1000.0
  bend = F64(plan.track.bend.units) / 1000.0
  radius = bend / 3.141592653589793
  step = 0.001

  var crossings = List<F64>(), time = 0.0, speed = 0.0, angle = 0.0
  for i in 0..plan.distance.units {
    is_bend = ((F64(i) + 0.5) * step + straight / 2.0).floor_mod(straight + bend) > straight
    if not is_bend {
      angle = 0.0
    } else if angle == 0.0 or i % 100 == 0 {
      angle = lean_angle(speed, radius, rider.height)
    }

    body_step = step * (radius - rider.height * angle.sin()) / radius

    stage = plan.schedule.stages.last_where(it => F64(it.from.units) / 1e6 <= time)
      else panic("one is at 0")
    rolling = rider.rolling_resistance * rider.mass * 9.80665 / angle.cos()

    // The second pass uses the mean speed, since the drive falls quickly in the first centimeters.
    var next = speed
    for _ in 0..2 {
      mean = (speed + next) / 2.0
      drive = min(rider.max_force, stage.watts / (mean * step / body_step))
      drag = 0.5 * rider.air_density * rider.drag_area * mean * mean
      work = (drive - rolling) * step - drag * body_step
      next = (speed * speed + 2.0 * work / rider.mass).sqrt()
    }

    time += 2.0 * body_step / (speed + next)
    speed = next
    if (i + 1) % millimeters == 0 or i + 1 == plan.distance.units { crossings.push(time) }
  }

  crossings
}

test "lap crossings match a model that steps energy along the track" {
  (straight, bend): (Meters, Meters) = each((50, 75), (0, 100), (80, 120))
  rider = each(plans.pursuiter, Rider {
    mass: 62.0,
    drag_area: 0.31,
    air_density: 0.95,
    rolling_resistance: 0.008,
    max_force: 250.0,
    height: 0.8,
  })

  stages = [
    Stage { from: 11.111, watts: 380.0 },
    Stage { from: 40, watts: 0.0 },
    Stage { from: 45, watts: 600.0 },
  ]
  plan = Plan {
    ..pursuit(950.0, stages, rider),
    track: Track { straight, bend },
    distance: (straight + bend) * 6,
  }

  expected = model_crossings(plan)
  run = simulate_ride(plan, 0.01, :halved)
  expect run.crossings.size == 3 and expected.size == 3
  for i, time in run.crossings { expect seconds(time).is_near(expected[i], 0.001) }
}

test "splits match the model, on the straights and in the bends" {
  plan = Plan { ..pursuit(950.0, [Stage { from: 11.111, watts: 380.0 }]), distance: 410.5 }
  length: track.SplitLength = each(1, 25, 133.333)

  expected = model_times(plan, length.units)
  run = simulate_ride(plan, 0.01, :halved, length)
  expect run.splits.size == expected.size
  for i, time in run.splits { expect seconds(time).is_near(expected[i], 0.001) }
}

// With 30 N the force is the limit almost throughout. With 45 N power takes over in a bend.
test "a rider who is held to the maximum force in the bends matches the model" {
  rider = Rider { ..plans.pursuiter, max_force: each(30.0, 45.0) }
  plan = Plan { ..pursuit(400.0, [], rider), distance: 750 }

  expected = model_crossings(plan)
  run = simulate_ride(plan, 0.01, :halved)
  expect run.crossings.size == 3 and expected.size == 3
  for i, time in run.crossings { expect seconds(time).is_near(expected[i], 0.001) }
}

fn between(low: F64, high: F64, percent: Percent) -> F64 {
  low + (high - low) * F64(percent) / 100.0
}

test "the first lap of any likely rider and track matches the model" (figures: [Percent; 9]) {
  rider = Rider {
    mass: between(45.0, 120.0, figures[0]),
    drag_area: between(0.15, 0.5, figures[1]),
    air_density: between(0.9, 1.3, figures[2]),
    rolling_resistance: between(0.0, 0.01, figures[3]),
    max_force: between(40.0, 800.0, figures[4]),
    height: between(0.0, 1.2, figures[5]),
  }

  track = Track {
    straight: Meters.units(figures[6] * 600),
    bend: Meters.units(50_000 + figures[7] * 400),
  }

  plan = Plan {
    ..pursuit(between(200.0, 1500.0, figures[8]), [], rider),
    track,
    distance: track.lap_length(),
  }

  run = simulate_ride(plan, 0.01, :halved)
  expect run.crossings.size == 1
  expect seconds(run.crossings[0]).is_near(model_crossings(plan)[0], 0.001)
}

// A steady speed has no error from stepping, so any error that's left is the lean's.
test "over 100 km of any bend, a steady speed is timed to 0.01 ms" (
  any_bend: BendLength,
  height: Height,
  pace: Percent,
) {
  bend: BendLength = each(20, any_bend)
  speed = between(1.1, 40.0, pace)
  radius = F64(bend.units) / 1000.0 / 3.141592653589793
  angle = lean_angle(speed, radius, height)
  wheel_speed = speed * radius / (radius - height * angle.sin())
  watts = 0.002 * 80.0 * 9.80665 / angle.cos() * wheel_speed + 0.12 * speed * speed * speed

  plan = Plan {
    ..pursuit(500.0, [Stage { from: 10, watts }], Rider { ..plans.pursuiter, height }),
    track: Track { straight: 0, bend },
    distance: 100_000,
  }

  // The speed has settled by 10 km, so the rest gets nine tenths of the allowance.
  splits = simulate_ride(plan, 2, :whole, 10_000).splits
  expect (seconds(splits[9]) - seconds(splits[0])).is_near(90_000.0 / wheel_speed, 9e-6)
}

test "halving the step cuts the error by about four" {
  plan = pursuit(950.0, [Stage { from: 12, watts: 480.0 }])
  exact = seconds(simulate_ride(plan, 0.002, :whole).crossings[15])
  whole = seconds(simulate_ride(plan, 0.05, :whole).crossings[15])
  halved = seconds(simulate_ride(plan, 0.05, :halved).crossings[15])
  expect ((whole - exact) / (halved - exact)).is_near(4.0, 1.0)
}

// Stepping across the change from full force to full power used to break this, at 0.1 s.
test "the halved run's error is less than the difference between the two runs" {
  plan = pursuit(each(400.0, 950.0), [Stage { from: 12, watts: 480.0 }])
  exact = seconds(simulate_ride(plan, 0.002, :whole).crossings[15])
  size: StepSize = each(1, 0.5, 0.2, 0.1, 0.05, 0.02)
  whole = seconds(simulate_ride(plan, size, :whole).crossings[15])
  halved = seconds(simulate_ride(plan, size, :halved).crossings[15])
  expect (halved - exact).abs() < (whole - halved).abs()
}

// Until full power takes over, the distance on a straight is (m/c) ln cosh(t √(Fc) / m). Over one
// step there are no errors to cancel by luck, so the runs only agree if they share a mistake.
test "a start that ends within one step is as accurate as the two runs' agreement says" (
  figures: [Percent; 6],
) {
  mass = between(45.0, 120.0, figures[0])
  drag_area = between(0.15, 0.5, figures[1])
  force = between(40.0, 800.0, figures[2])
  watts = between(200.0, 2000.0, figures[3])
  size = StepSize.units(500_000 + figures[4] * 95_000)
  drag_factor = 0.6 * drag_area
  rate = (force * drag_factor).sqrt() / mass

  at_max_force = min(F64(size.units) / 1e6, watts * mass / (force * force))
  meters = mass / drag_factor * (between(0.0, at_max_force, figures[5]) * rate).cosh().ln()
  distance = Meters.units((meters * 1000.0).to_int_clamped(1, 1_000_000))
  exact = (F64(distance.units) / 1000.0 * drag_factor / mass).exp().acosh() / rate

  rider = Rider { ..plans.pursuiter, mass, drag_area, rolling_resistance: 0.0, max_force: force }
  plan = Plan { ..pursuit(watts, [], rider), track: Track { straight: 10_000, bend: 75 }, distance }
  whole = seconds(simulate_ride(plan, size, :whole).crossings[0])
  halved = seconds(simulate_ride(plan, size, :halved).crossings[0])
  expect (halved - exact).abs() <= (whole - halved).abs() + 2e-9
}
