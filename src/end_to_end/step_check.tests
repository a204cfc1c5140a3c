// Which rides are rejected as unreliable, and what the coach is told about them.

import server/scenarios { CommandResult, run_command }
import ../main { example, race, with_tool }

// This rider is held to the maximum force for the first 3 s or more.
fn standing_start(distance_m: Str, drag_area_m2: Str) -> Text {
  race(distance_m, "power 0 1500", drag_area_m2: drag_area_m2, max_force_n: "200")
}

test "an unreliable run prints no laps, and passes with a looser tolerance" with scenarios {
  with_tool(() => {
    rejected = run_command("steady.plan --step 1")
    expect rejected.exit_code == 3 and rejected.stdout == ""
    expect rejected.stderr.starts_with("pursuit: rejected as numerically unreliable: halving")
    expect run_command("steady.plan --step 1 --tolerance 0.1").exit_code == 0
  })
}

test "the tolerance is the one that the coach gave, to the nanosecond" with scenarios {
  with_tool(() => {
    expect run_command("- --step 1 --tolerance 0.01", input: example) == CommandResult {
      exit_code: 3,
      stderr: "pursuit: rejected as numerically unreliable: halving the step moved the elapsed time "
        + "at lap 16 by 0.012546877 s, and the tolerance is 0.01 s. Try a smaller --step\n",
    }

    expect run_command("- --step 1 --tolerance 0.012546876", input: example).exit_code == 3
    expect run_command("- --step 1 --tolerance 0.012546877", input: example).exit_code == 0
  })
}

test "by default the step is 0.01 s and the tolerance is 0.001 s" with scenarios {
  with_tool(() => {
    expect run_command("steady.plan --step 1").stderr.contains("the tolerance is 0.001 s.")

    // With no tolerance at all, the rejection shows the step's effect to the nanosecond.
    by_default = run_command("steady.plan --tolerance 0")
    expect by_default.exit_code == 3
    expect by_default == run_command("steady.plan --tolerance 0 --step 0.01")
    expect by_default != run_command("steady.plan --tolerance 0 --step 0.02")
  })
}

test "a step that's longer than the whole start doesn't pass as exact" with scenarios {
  with_tool(() => {
    plan = standing_start(each("2", "10"), drag_area_m2: each("0.19", "10"))
    expect run_command("- --step 10 --tolerance 0", input: plan).exit_code == 3
  })
}

// Full power takes over after about 3.1 s, which is where the step is halved.
test "a step is really halved when full power takes over in its middle" with scenarios {
  with_tool(() => {
    plan = standing_start("25", drag_area_m2: "0.19")
    expect run_command("-", input: plan).stdout.ends_with("Finished 25 m in 0:04.600\n")
    expect run_command("- --step 6.2", input: plan).exit_code == 3
  })
}

// The two runs agree on every lap time here, and only the stall moves by more than 1 ms.
test "a rider who stalls in a rejected run is told so, and where" with scenarios {
  with_tool(() => {
    coasting = race("4000", "power 0 1000; power 12 490; power 60 0")
    rejected = run_command("- --step 0.25", input: coasting)
    expect rejected.exit_code == 3 and rejected.stdout == ""
    expect rejected.stderr.contains("stalled in the second bend of lap 8, 1926.3 m from the start")
    expect not rejected.stderr.contains("the time for lap 8")
  })
}

test "with no tolerance at all, a stalled ride is rejected and its stall is placed" with scenarios {
  with_tool(() => {
    rejected = run_command("- --tolerance 0", input: race("1000", "power 0 1000; power 5 0"))
    expect rejected.exit_code == 3 and rejected.stdout == ""
    expect rejected.stderr.contains(
      "the tolerance is 0 s. With the step halved, the rider stalled in the first bend of lap 4, "
        + "790.3 m from the start, at 3:09.547"
    )
  })
}

// The runs put this start between 5 and 10 cm apart.
test "a failed start that's rejected for its place isn't given the same place twice"
    with scenarios {
  with_tool(() => {
    rejected = run_command("- --step 2", input: race("600", "power 0 2.1"))
    expect rejected.exit_code == 3
    (whole, some(halved)) =
      rejected.stderr.cut_text(", but with the step halved ") else panic("it compares the runs")
    expect not whole.ends_with(halved.cut_text(". Try").0)
  })
}
