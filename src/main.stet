import cli
import io
import system
import ./plan_file
import ./report
import ./ride { Plan }
import ./schedule { StepSize }
import ./verdict { Tolerance, Verdict }

const exit_finished: u8 = 0
const exit_stalled: u8 = 1
const exit_bad_input: u8 = 2
const exit_unreliable: u8 = 3

// Simulates a track pursuit from a power schedule, and prints the lap times.
data Options {
  plan: cli.FileOrDash,          // the track, the rider and the schedule, or - for standard input
  step: StepSize = 0.01,         // the time step, as a plain decimal
  tolerance: Tolerance = 0.001,  // how far a time may move when the step is halved
}

Options is cli.Cli {
  plan as "PLAN", step as "--step SECONDS", tolerance as "--tolerance SECONDS"
}

fn main() -> u8 {
  // The one ride that's assessed is the plan as it was read, with the coach's step and tolerance.
  claim verdict.assess.calls.size <= 1
  claim before verdict.assess(plan, step, tolerance) {
    (last plan_file.parse returned parsed and identical(plan, parsed))
      and last cli.read<Options> returned options
      and (step, tolerance) == (options.step, options.tolerance)
  }

  // Apart from the help, all that's printed is the report on a ride that passed the step check.
  claim never uses Stdout except [Console.print, cli.read, cli.report]
  claim before Console.print(text) {
    any verdict.assess(plan, _, _) returned found { is_report_on(text, plan, found) }
  }

  claim (result == 0 or result == 1) == (Console.print called)

  // These are the exit codes in README.md.
  claim (result == 0) == (verdict.assess returned :finished(_))
  claim (result == 1) == (verdict.assess returned :stalled(_, _))
  claim (result == 2) == not (verdict.assess called)
  claim (result == 3) == (verdict.assess returned :rejected(_))

  options = cli.read<Options>("pursuit") catch e { return cli.report(e) }
  contents = io.reader_or_stdin(options.plan.path()).read_all() catch e {
    return io.report(exit_bad_input, "pursuit: {e}")
  }

  // A comment may be in any encoding. Anywhere else, a replaced byte is refused as a mistake.
  plan = plan_file.parse(contents.utf8_lossy()) catch mistake {
    return complain(exit_bad_input, mistake.message())
  }

  lap_ends = plan.track.lap_ends(plan.distance)
  match verdict.assess(plan, options.step, options.tolerance) {
    :finished(crossings) => {
      Console.print(report.finish(lap_ends, crossings))
      exit_finished
    }
    :stalled(crossings, stall) => {
      Console.print(report.stall(lap_ends, crossings, stall))
      exit_stalled
    }
    :rejected(why) => complain(exit_unreliable, report.rejection(why, options.tolerance))
  }
}

fn complain(code: u8, message: Str) -> u8 {
  io.report(code, "pursuit: {system.unquoted_line(message)}")
}

spec fn is_report_on(text: Str, plan: Plan, found: Verdict) -> Bool {
  lap_ends = plan.track.lap_ends(plan.distance)
  match found {
    :finished(crossings) => text == report.finish(lap_ends, crossings)
    :stalled(crossings, stall) => text == report.stall(lap_ends, crossings, stall)
    :rejected(_) => false
  }
}
