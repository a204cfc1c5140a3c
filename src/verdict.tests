import ./motion { Rider }
import ./plans { pursuit }
import ./schedule { Stage }

fn finish(crossings: List<Instant>) -> Run { Run { crossings, stall: none } }

fn stall_at(crossings: List<Instant>, time: Instant) -> Run {
  Run { crossings, stall: Stall { cause: :slowed, time, meters: 300.0, place: :first_bend } }
}

test "a difference of exactly the tolerance passes, and a nanosecond more doesn't" {
  expect judge(finish([20, 35]), finish([20, 35.001]), 0.001) == :accepted(finish([20, 35.001]))
  halved = finish([20, 35.001000001])
  expect judge(finish([20, 35]), halved, 0.001) == :rejected(
    :times(Shift { section: :lap, number: 2, measure: :duration, size: 0.001000001 }, halved)
  )
  expect judge(finish([20]), finish([20]), 0) == :accepted(finish([20]))
}

test "a lap time can move too far although neither of its crossings does" {
  halved = finish([19.9992, 35.0008])
  expect judge(finish([20, 35]), halved, 0.001) == :rejected(
    :times(Shift { section: :lap, number: 2, measure: :duration, size: 0.0016 }, halved)
  )
}

test "small differences can't add up in the finishing time" {
  halved = finish([20.0008, 35.0016])
  expect judge(finish([20, 35]), halved, 0.001) == :rejected(
    :times(Shift { section: :lap, number: 2, measure: :elapsed_time, size: 0.0016 }, halved)
  )
}

test "runs that end differently are rejected, whatever the tolerance" {
  expect judge(finish([20]), stall_at([], 20), 1000) is :rejected(:endings(_, _))
  expect judge(stall_at([], 20), finish([20]), 1000) is :rejected(:endings(_, _))
  expect judge(stall_at([], 20), stall_at([20], 20), 1000) is :rejected(:endings(_, _))
}

test "the time of a stall is held to the tolerance too" {
  expect judge(stall_at([20], 30), stall_at([20], 30.001), 0.001)
    == :accepted(stall_at([20], 30.001))
  expect judge(stall_at([20], 30), stall_at([20], 30.002), 0.001) is :rejected(:times(_, _))
}

test "a pursuit passes with a short step, and is rejected with a long one" {
  plan = pursuit(950.0, [Stage { from: 12, watts: 480.0 }])
  expect assess(plan, 0.01, 0.001)
    == :accepted(finish(simulate_ride(plan, 0.01, :halved).crossings))
  expect assess(plan, 1, 0.001) is :rejected(:times(_, _))
}

test "a failed start is rejected if the runs put it in different places" {
  rider = Rider {
    ..plans.pursuiter,
    drag_area: 10.0,
    air_density: 10.0,
    rolling_resistance: 0.0,
    max_force: 5.0,
  }

  plan = pursuit(500.0, [], rider)
  expect assess(plan, 10, 0.001) is :rejected(:endings(_, _))
  expect assess(plan, 0.01, 0.001) is :accepted(run)
    and run.stall is some(stall)
    and stall.meters.is_near(2.1, 0.05)
}

test "of times that moved equally far, a rejection names the first" {
  halved = finish([21, 36])
  expect judge(finish([20, 35]), halved, 0.001)
    == :rejected(:times(Shift { section: :lap, number: 1, measure: :duration, size: 1 }, halved))
}

fn with_splits(run: Run, splits: List<Instant>) -> Run { Run { ..run, splits } }

test "splits are held to the tolerance, although the laps agree" {
  whole = with_splits(finish([20]), [8, 14, 20])
  expect judge(whole, with_splits(whole, [8, 14.001, 20]), 0.001)
    == :accepted(with_splits(finish([20]), [8, 14.001, 20]))

  (splits, measure): (List<Instant>, Measure) =
    each(([7.9992, 14.0008, 20], :duration), ([8.0008, 14.0016, 20.0008], :elapsed_time))
  halved = with_splits(whole, splits)
  expect judge(whole, halved, 0.001)
    == :rejected(:times(Shift { section: :split, number: 2, measure, size: 0.0016 }, halved))
}

test "a rejection names a split only if it moved more than any lap" {
  (first_split, section, size): (Instant, Section, Interval) =
    each((11, :lap, 1), (11.000000001, :split, 1.000000001))
  halved = with_splits(finish([21]), [first_split, 21])
  expect judge(with_splits(finish([20]), [10, 20]), halved, 0.001)
    == :rejected(:times(Shift { section, number: 1, measure: :duration, size }, halved))
}

test "where the runs stall on either side of a split, no unchecked time is given" {
  short = with_splits(stall_at([], 30), [10])
  past = with_splits(short, [10, 29.9999])
  expect judge(short, past, 1000) == :rejected(:unmatched_split(2, past))
  expect judge(past, short, 0) == :accepted(short)
}
