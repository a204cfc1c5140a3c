import cli
import io
import system
import ./pacing { Pacing }
import ./plan_file
import ./report
import ./ride { Instant, Run }
import ./schedule { StepSize }
import ./track { SplitLength }
import ./verdict { Tolerance }

const exit_finished: u8 = 0
const exit_stalled: u8 = 1
const exit_bad_input: u8 = 2
const exit_unreliable: u8 = 3
const exit_out_of_reach: u8 = 4

// Simulates a track pursuit from a power schedule, and prints the lap times. For each ? in the
// schedule, it first finds a power that meets its target time, where 0.1 W less wouldn't.
data Options {
  plan: cli.FileOrDash,          // the track, the rider and the schedule, or - for standard input
  step: StepSize = 0.01,         // the time step, as a plain decimal
  tolerance: Tolerance = 0.001,  // how far a time may move when the step is halved
  splits: SplitLength?,          // also time the ride at each multiple of this distance
}

Options is cli.Cli {
  plan as "PLAN",
  step as "--step SECONDS",
  tolerance as "--tolerance SECONDS",
  splits as "--splits METERS"
}

fn main() -> u8 {
  // Powers are found once, for the plan as it was read and with the coach's step.
  claim pacing.find_powers.calls.size <= 1
  claim before pacing.find_powers(request, step) {
    (last plan_file.parse returned parsed and identical(request, parsed))
      and last cli.read<Options> returned options
      and step == options.step
  }

  // The one ride that's assessed is the plan with those powers, with the coach's options.
  claim verdict.assess.calls.size <= 1
  claim before verdict.assess(plan, step, tolerance, splits) {
    (last pacing.find_powers returned paced and identical(plan, paced.plan))
      and last cli.read<Options> returned options
      and (step, tolerance, splits) == (options.step, options.tolerance, options.splits)
  }

  // Apart from the help, all that's printed is the report on a ride that passed the step check.
  claim never uses Stdout except [Console.print, cli.read, cli.report]
  claim before Console.print(text) {
    last pacing.find_powers returned paced
      and last verdict.assess returned :accepted(run)
      and last cli.read<Options> returned options
      and is_report_on(text, paced, options.splits, run)
  }

  claim (result == 0 or result == 1) == (Console.print called)

  // These are the exit codes in README.md.
  claim (result == 0)
    == (result != 4 and verdict.assess returned :accepted(Run { stall: none, .. }))
  claim (result == 1)
    == (result != 4 and verdict.assess returned :accepted(Run { stall: some(_), .. }))
  claim (result == 2) == not (verdict.assess called)
  claim (result == 3) == (verdict.assess returned :rejected(_))
  claim (result == 4)
    == (result != 3
      and any pacing.find_powers(_, _) returned paced { paced.out_of_reach is not none })

  options = cli.read<Options>("pursuit") catch e { return cli.report(e) }
  contents = io.reader_or_stdin(options.plan.path()).read_all() catch e {
    return io.report(exit_bad_input, "pursuit: {e}")
  }

  // A comment may be in any encoding. Anywhere else, a replaced byte is refused as a mistake.
  request = plan_file.parse(contents.utf8_lossy()) catch mistake {
    return complain(exit_bad_input, [mistake.message()])
  }

  paced = pacing.find_powers(request, options.step)
  run = match verdict.assess(paced.plan, options.step, options.tolerance, options.splits) {
    :accepted(halved) => halved
    :rejected(why) => return complain(exit_unreliable, [report.rejection(why, options.tolerance)])
  }

  if paced.miss(run) is some(miss) {
    return complain(exit_out_of_reach, report.out_of_reach(miss, run))
  }

  // The search only rode parts of the race, so its answer is checked against the whole run.
  if not paced.found.all(found => found.target.is_met_by(run.crossings)) {
    panic("the whole run should meet each target that its trial met")
  }

  lap_ends = paced.plan.track.lap_ends(paced.plan.distance)
  split_ends = track.split_ends(options.splits, paced.plan.distance)
  Console.print(report.powers(paced.found) + report.results(run, lap_ends, split_ends))
  if run.stall is none { exit_finished } else { exit_stalled }
}

// Prints each message on a line of standard error, and returns the exit code for main to return.
fn complain(code: u8, messages: [Text]) -> u8 {
  for message in messages { Log.line("pursuit: {system.unquoted_line(message)}") }
  code
}

// The report gives the powers, the laps and the splits, and those laps meet the powers' targets.
spec fn is_report_on(text: Str, paced: Pacing, length: SplitLength?, run: Run) -> Bool {
  lap_ends = paced.plan.track.lap_ends(paced.plan.distance)
  split_ends = track.split_ends(length, paced.plan.distance)
  meets_targets(run.crossings, paced)
    and text == report.powers(paced.found) + report.results(run, lap_ends, split_ends)
}

spec fn meets_targets(crossings: [Instant], paced: Pacing) -> Bool {
  paced.out_of_reach is none and every found in paced.found {
    crossings.get(found.target.lap - 1) is some(crossing) and crossing <= found.target.time
  }
}
