// Words what the coach is told about a ride: the powers that were found, the times and the ending,
// or else why it was rejected or how it missed a target.

import unicode
import ./pacing { Found, Miss, max_power }
import ./ride { Instant, Run, Stall, stall_speed, start_allowance }
import ./track { Meters }
import ./verdict { Disagreement, Shift, Tolerance }

// Both are in milliseconds.
pub data Timing { duration: Int, elapsed: Int }

// Rounds each crossing, and then subtracts, so that the durations add up to the elapsed times.
pub fn timings(crossings: [Instant]) -> List<Timing> {
  claim result.size == crossings.size
  claim every i in 0..result.size {
    -500_000 <= result[i].elapsed * 1_000_000 - crossings[i].units <= 500_000
  }

  claim every i in 0..result.size {
    result[..i + 1].sum(timing => timing.duration) == result[i].elapsed
  }

  var done = List<Timing>(), previous = 0
  for at, crossing in crossings {
    invariant done.size == at and done.sum(timing => timing.duration) == previous

    elapsed = milliseconds(crossing)
    done.push(Timing { duration: elapsed - previous, elapsed })
    previous = elapsed
  }

  done
}

// The tables of laps and splits, and then how the ride ended.
pub fn results(run: Run, lap_ends: [Meters], split_ends: [Meters]) -> Text {
  require run.stall is not none
    or (run.crossings.size == lap_ends.size and run.splits.size == split_ends.size)

  // A rider who stalls gets that stall in place of a finishing time.
  claim (finish_line called) == (run.stall is none)
  claim if run.stall is some(stall) {
    last stall_lines(lap, given) returned lines
      and lap == run.crossings.size + 1
      and identical(given, stall)
      and result.ends_with(lines)
  }

  tables = time_table("Lap", lap_ends, run.crossings) + time_table("Split", split_ends, run.splits)
  if run.stall is some(stall) {
    tables + stall_lines(run.crossings.size + 1, stall)
  } else {
    last = lap_ends.size - 1
    tables + finish_line(lap_ends[last], run.crossings[last])
  }
}

fn finish_line(distance: Meters, time: Instant) -> Text {
  "Finished {meters(distance)} m in {clock(milliseconds(time))}"
}

fn stall_lines(lap: Int, stall: Stall) -> Text {
  cause = match stall.cause {
    :slowed => "The rider slowed to below {stall_speed} m/s."
    :never_got_going => "The rider didn't reach {stall_speed} m/s within {start_allowance} s."
  }

  "Stalled {stall_location(lap, stall, decimals: 1)}.\n{cause} There is no finishing time."
}

pub fn rejection(disagreement: Disagreement, tolerance: Tolerance) -> Text {
  reason = match disagreement {
    // Failed starts are rejected at 5 cm apart, so it takes centimeters to show the difference.
    :endings(whole, halved) => "the rider {ending(whole, decimals: 2)}, but with the step halved {ending(halved, decimals: 2)}"
    :times(shift, halved) => {
      size = shift.size.text().without_trailing_zeros()
      limit = tolerance.text().without_trailing_zeros()
      "halving the step moved {time_name(shift, halved)} by {size} s, and the tolerance is {limit} s{stall_note(halved)}"
    }
    :unmatched_split(number, halved) =>
      "only the run with the step halved reached split {number}{stall_note(halved)}"
  }

  "rejected as numerically unreliable: {reason}. Try a smaller --step"
}

fn stall_note(halved: Run) -> Text {
  if halved.stall is none { return "" }
  ". With the step halved, the rider {ending(halved, decimals: 1)}"
}

// The lines to put in place of the plan's `?` lines, and then a blank one, if there are any.
pub fn powers(found: [Found]) -> Text {
  if found.is_empty() { "" } else { "{found.map(power_line).join("\n")}\n\n" }
}

fn power_line(found: Found) -> Text {
  from = found.from.text().without_trailing_zeros()
  time = clock(milliseconds(found.target.time))
  "power {from} {found.power}  # lap {found.target.lap} by {time}"
}

// Says how this run missed its target, in one line or two.
pub fn out_of_reach(miss: Miss, run: Run) -> List<Text> {
  heading = "line {miss.target.line}: out of reach:"
  at_max_power = "at {max_power.text().without_trailing_zeros()} W"
  ended = ending(run, decimals: 1)
  match miss.cause {
    :ended_lap_late(crossing) => {
      time = clock(milliseconds(crossing))
      late = "{heading} {at_max_power} the rider ends lap {miss.target.lap} at {time}"
      if run.stall is none { [late] } else { [late, "the rider then {ended}"] }
    }
    :stalled_short_of_line => ["{heading} {at_max_power} the rider {ended}"]
    :stalled_before_stage(ridden) => {
      early = "{heading} the rider {ended}, before this target's ? began"
      if ridden is some(found) { [early, ridden_power(found)] } else { [early] }
    }
  }
}

fn ridden_power(found: Found) -> Text {
  "the rider was then on {found.power} W, found for the target on line {found.target.line}"
}

fn time_name(shift: Shift, run: Run) -> Text {
  is_stall = shift.section is :lap and shift.number > run.crossings.size
  match shift.measure {
    :duration if is_stall => "the time from the start of lap {shift.number} to the stall"
    :elapsed_time if is_stall => "the time of the stall"
    :duration => "the time for {shift.section.name} {shift.number}"
    :elapsed_time => "the elapsed time at {shift.section.name} {shift.number}"
  }
}

fn ending(run: Run, decimals: Int) -> Text {
  stall = run.stall else return "finished"
  "stalled {stall_location(run.crossings.size + 1, stall, decimals)}"
}

fn stall_location(lap: Int, stall: Stall, decimals: Int) -> Text {
  time = clock(milliseconds(stall.time))
  "in {stall.place.description} of lap {lap}, {stall.meters.to_fixed(decimals)} m from the start, at {time}"
}

// The laps or splits that were completed, and then a blank line, if there are any.
fn time_table(title: Str, ends: [Meters], crossings: [Instant]) -> Text {
  if crossings.is_empty() { return "" }

  var rows: List<List<Text>> = [[title, "Distance (m)", "{title} time (s)", "Elapsed"]]
  for i, timing in timings(crossings) {
    rows.push(["{i + 1}", meters(ends[i]), seconds(timing.duration), clock(timing.elapsed)])
  }

  unicode.format_table(rows, [:right, :right, :right, :right]) + "\n"
}

fn milliseconds(time: Instant) -> Int { (time.units + 500_000) / 1_000_000 }

fn meters(length: Meters) -> Text { length.text().without_trailing_zeros() }

fn seconds(ms: Int) -> Text { "{ms / 1000}.{(ms % 1000).zero_pad(3)}" }

fn clock(ms: Int) -> Text { "{ms / 60_000}:{seconds(ms % 60_000).pad_start(6, '0')}" }
