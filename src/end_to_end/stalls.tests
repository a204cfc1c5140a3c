// What a coach is told about a rider who stalls.

import server/scenarios { CommandResult, run_command }
import ../main { race, with_tool }

test "a stall is reported with its place, and no finishing time" with scenarios {
  with_tool(() => {
    expect run_command("-", input: race("600", "power 0 0")) == CommandResult {
      exit_code: 1,
      stdout: "Stalled in the home straight of lap 1, 0.0 m from the start, at 0:10.000.\n"
        + "The rider didn't reach 1 m/s within 10 s. There is no finishing time.\n",
    }

    coasted = run_command("-", input: race("600", "power 0 200; power 5 0"))
    expect coasted.exit_code == 1 and coasted.stderr == ""
    expect coasted.stdout.contains("Stalled in the first bend of lap 2, ")
    expect not coasted.stdout.contains("Finished")
  })
}

test "a rider who only just gets under way stalls on slowing down" with scenarios {
  with_tool(() => {
    expect run_command("-", input: race("600", "power 0 70; power 1 0")) == CommandResult {
      exit_code: 1,
      stdout: "Stalled in the home straight of lap 1, 15.9 m from the start, at 0:14.230.\n"
        + "The rider slowed to below 1 m/s. There is no finishing time.\n",
    }
  })
}

// This rider is a hair under 1 m/s at 10 s.
test "the two runs decide a stall, and a smaller step narrows their margin" with scenarios {
  with_tool(() => {
    plan = race(
      "250",
      "power 0 12.5",
      mass_kg: "75",
      drag_area_m2: "0.2",
      rolling_resistance: "0.015",
      max_force_n: "334",
    )
    expect run_command("-", input: plan) == CommandResult {
      exit_code: 1,
      stdout: "Stalled in the home straight of lap 1, 7.9 m from the start, at 0:10.000.\n"
        + "The rider didn't reach 1 m/s within 10 s. There is no finishing time.\n",
    }

    expect run_command("- --step 0.1", input: plan).stdout.ends_with("Finished 250 m in 3:47.345\n")
  })
}

// The longer the effort, the further around the track the rider coasts.
test "a stall names the part of the track that its distance lies in" with scenarios {
  with_tool(() => {
    (effort, place, from, to) = each(
      ("1", "home straight of lap 1", 0.0, 26.35),
      ("2", "first bend of lap 1", 26.35, 98.65),
      ("4", "back straight of lap 1", 98.65, 151.35),
      ("7", "second bend of lap 1", 151.35, 223.65),
      ("8.5", "home straight of lap 1", 223.65, 250.0),
      ("10", "home straight of lap 2", 250.0, 276.35),
    )

    report = run_command("-", input: race("600", "power 0 70; power {effort} 0")).stdout
    rest = report.cut_text("Stalled in the {place}, ").1 else panic("it says: {report}")
    expect rest.cut(' ').0.to_float() is some(meters) and from < meters < to
  })
}
