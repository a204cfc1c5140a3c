// Runs a ride twice, the second time with the step halved, and decides whether to trust it.

import ./ride { Instant, Interval, Plan, Run, Stall, simulate_ride }
import ./schedule { StepSize }
import ./track { SplitLength }

pub type Tolerance = Interval where it >= 0

// An accepted run may have ended at the finish or in a stall.
pub type Verdict = accepted(Run) | rejected(Disagreement)

pub type Disagreement =
  | endings(whole: Run, halved: Run)
  | times(Shift, halved: Run)
  | unmatched_split(number: Int, halved: Run)

// How far halving the step moved one time. Laps and splits are numbered from 1.
pub data Shift { section: Section, number: Int, measure: Measure, size: Interval }
pub type Section = lap | split
pub type Measure = duration | elapsed_time

pub fn assess(
  plan: Plan,
  step: StepSize,
  tolerance: Tolerance,
  split_length: SplitLength? = none,
) -> Verdict {
  claim is_fair(
    result,
    simulate_ride(plan, step, :whole, split_length),
    simulate_ride(plan, step, :halved, split_length),
    tolerance,
  )

  judge(
    simulate_ride(plan, step, :whole, split_length),
    simulate_ride(plan, step, :halved, split_length),
    tolerance,
  )
}

// Accepts the halved run, whose times are the more accurate, if the two runs agree.
pub fn judge(whole: Run, halved: Run, tolerance: Tolerance) -> Verdict {
  claim is_fair(result, whole, halved, tolerance)

  // A rider who stalls in either run never gets a finishing time, and one who doesn't is never
  // said to have stalled.
  claim if result is :accepted(run) {
    (run.stall is none) == (whole.stall is none) and (run.stall is none) == (halved.stall is none)
  }

  // A rejection names the time that moved most, and says truly how far.
  claim if result is :rejected(:times(shift, run)) {
    identical(run, halved)
      and no_time_moved_over(whole, halved, shift.size.units)
      and match shift.section {
        :lap => is_true_of(shift, times_of(whole), times_of(halved))
        :split => is_true_of(shift, whole.splits, halved.splits)
      }
  }

  if whole.crossings.size != halved.crossings.size
      or (whole.stall is none) != (halved.stall is none) {
    return :rejected(:endings(whole, halved))
  }

  // The runs can stall on either side of a split. Only the halved run's splits are printed, and
  // each of those needs a time in the whole run to be checked against.
  if whole.splits.size < halved.splits.size {
    return :rejected(:unmatched_split(whole.splits.size + 1, halved))
  }

  in_laps = largest_shift(:lap, lap_stops(whole), lap_stops(halved))
  in_splits = largest_shift(:split, whole.splits, halved.splits)
  largest = if (in_splits?.size else 0) > (in_laps?.size else 0) { in_splits } else { in_laps }
  if largest is some(shift) and shift.size > tolerance { return :rejected(:times(shift, halved)) }

  if whole.stall is some(first)
      and halved.stall is some(second)
      and failed_start_moved(first, second) {
    return :rejected(:endings(whole, halved))
  }

  :accepted(halved)
}

// A start always fails at the same time, so only its place shows whether the runs agree.
fn failed_start_moved(whole: Stall, halved: Stall) -> Bool {
  halved.cause is :never_got_going and (whole.meters - halved.meters).abs() > 0.05
}

// When each lap that the rider began came to an end, at the line or in a stall.
fn lap_stops(run: Run) -> List<Instant> {
  var stops = run.crossings
  if run.stall is some(stall) { stops.push(stall.time) }
  stops
}

// Returns none if none of the second run's times moved at all.
fn largest_shift(section: Section, first: [Instant], second: [Instant]) -> Shift? {
  require first.size >= second.size
  claim every i in 0..second.size { moved_at_most(first, second, i, size_of(result)) }
  claim size_of(result) >= 0
  claim if result is some(shift) {
    shift.section == section
      and 1 <= shift.number <= second.size
      and not moved_at_most(first, second, shift.number - 1, shift.size.units - 1)
      and is_true_of(shift, first, second)
  }

  var largest: Shift? = none
  for i in 0..second.size {
    at_end: Interval = first[i] - second[i]
    at_start: Interval = if i == 0 { 0 } else { first[i - 1] - second[i - 1] }
    within = (at_end - at_start).abs()
    shift = if within >= at_end.abs() {
      Shift { section, number: i + 1, measure: :duration, size: within }
    } else {
      Shift { section, number: i + 1, measure: :elapsed_time, size: at_end.abs() }
    }

    if shift.size > (largest?.size else 0) { largest = shift }
  }

  largest
}

// The runs are rejected exactly when they disagree. Otherwise the verdict is the halved run.
spec fn is_fair(verdict: Verdict, whole: Run, halved: Run, tolerance: Tolerance) -> Bool {
  match verdict {
    :rejected(_) => not runs_agree(whole, halved, tolerance)
    :accepted(run) => runs_agree(whole, halved, tolerance) and identical(run, halved)
  }
}

spec fn size_of(shift: Shift?) -> Int {
  if shift is some(moved) { moved.size.units } else { 0 }
}

// Both runs end the same way in the same lap, the first reaches every split that the second does,
// and no time differs by more than the tolerance. A failed start is placed to 5 cm.
spec fn runs_agree(first: Run, second: Run, tolerance: Tolerance) -> Bool {
  first.crossings.size == second.crossings.size
    and (first.stall is none) == (second.stall is none)
    and first.splits.size >= second.splits.size
    and not (first.stall is some(a)
      and second.stall is some(b)
      and b.cause is :never_got_going
      and (a.meters - b.meters).abs() > 0.05)
    and no_time_moved_over(first, second, tolerance.units)
}

// This covers lap, split and elapsed times. A lap with a stall is timed up to the stall.
spec fn no_time_moved_over(first: Run, second: Run, nanoseconds: Int) -> Bool {
  (every i in 0..times_of(first).size {
    moved_at_most(times_of(first), times_of(second), i, nanoseconds)
  })
    and every i in 0..second.splits.size {
      moved_at_most(first.splits, second.splits, i, nanoseconds)
    }
}

spec fn is_true_of(shift: Shift, first: [Instant], second: [Instant]) -> Bool {
  i = shift.number - 1
  moved = match shift.measure {
    :duration => duration(first, i) - duration(second, i)
    :elapsed_time => elapsed(first, i) - elapsed(second, i)
  }

  0 <= i < min(first.size, second.size) and shift.size.units == max(moved, -moved)
}

spec fn times_of(run: Run) -> [Instant] {
  if run.stall is some(stall) { run.crossings + [stall.time] } else { run.crossings }
}

spec fn moved_at_most(first: [Instant], second: [Instant], i: Int, nanoseconds: Int) -> Bool {
  -nanoseconds <= duration(first, i) - duration(second, i) <= nanoseconds
    and -nanoseconds <= elapsed(first, i) - elapsed(second, i) <= nanoseconds
}

spec fn duration(times: [Instant], i: Int) -> Int { elapsed(times, i) - elapsed(times, i - 1) }

spec fn elapsed(times: [Instant], i: Int) -> Int {
  if 0 <= i < times.size { times[i].units } else { 0 }
}
