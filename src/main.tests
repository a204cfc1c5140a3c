// These tests run the real main on a simulated machine.
import server/scenarios { CommandResult, run_command }

const figures = """
  distance_m 600
  straight_m 52.7
  bend_m 72.3
  mass_kg 82
  drag_area_m2 0.19
  rolling_resistance 0.002
  max_force_n 450
  air_density_kg_m3 1.2  # at sea level
  center_of_mass_m 1
  """

const steady = figures + "\npower 0 1000\npower 12 490\n"
const example: [u8] = embed "../examples/4km.plan"

fn with_tool(scene: fn()) {
  files: [(Str, [u8])] = [("steady.plan", steady)]
  scenarios.run(main, autostart: false, files: files, scene)
}

test "a finished ride prints its laps, from a file or standard input" with scenarios {
  with_tool(() => {
    expected = """
      Lap  Distance (m)  Lap time (s)   Elapsed
        1           250        19.825  0:19.825
        2           500        15.697  0:35.522
        3           600         6.194  0:41.716

      Finished 600 m in 0:41.716

      """

    expect run_command("steady.plan") == CommandResult { stdout: expected }
    expect run_command("-", input: steady) == CommandResult { stdout: expected }
  })
}

test "a stall is reported with its place, and no finishing time" with scenarios {
  with_tool(() => {
    expect run_command("-", input: "{figures}\npower 0 0") == CommandResult {
      exit_code: 1,
      stdout: "Stalled in the home straight of lap 1, 0.0 m from the start, at 0:10.000.\n"
        + "The rider didn't reach 1 m/s within 10 s. There is no finishing time.\n",
    }

    coasted = run_command("-", input: "{figures}\npower 0 200\npower 5 0")
    expect coasted.exit_code == 1 and coasted.stderr == ""
    expect coasted.stdout.contains("Stalled in the first bend of lap 2, ")
    expect not coasted.stdout.contains("Finished")
  })
}

test "a rider who only just gets under way stalls on slowing down" with scenarios {
  with_tool(() => {
    expect run_command("-", input: "{figures}\npower 0 70\npower 1 0") == CommandResult {
      exit_code: 1,
      stdout: "Stalled in the home straight of lap 1, 15.9 m from the start, at 0:14.230.\n"
        + "The rider slowed to below 1 m/s. There is no finishing time.\n",
    }
  })
}

// The longer the effort, the further around the track the rider coasts.
test "a stall names the part of the track that its distance lies in" with scenarios {
  with_tool(() => {
    (effort, place, from, to) = each(
      ("1", "home straight of lap 1", 0.0, 26.35),
      ("2", "first bend of lap 1", 26.35, 98.65),
      ("4", "back straight of lap 1", 98.65, 151.35),
      ("7", "second bend of lap 1", 151.35, 223.65),
      ("8.5", "home straight of lap 1", 223.65, 250.0),
      ("10", "home straight of lap 2", 250.0, 276.35),
    )

    report = run_command("-", input: "{figures}\npower 0 70\npower {effort} 0").stdout
    rest = report.cut_text("Stalled in the {place}, ").1 else panic("it says: {report}")
    expect rest.cut(' ').0.to_float() is some(meters) and from < meters < to
  })
}

test "an unreliable run prints no laps, and passes with a looser tolerance" with scenarios {
  with_tool(() => {
    rejected = run_command("steady.plan --step 1")
    expect rejected.exit_code == 3 and rejected.stdout == ""
    expect rejected.stderr.starts_with("pursuit: rejected as numerically unreliable: halving")
    expect run_command("steady.plan --step 1 --tolerance 0.1").exit_code == 0
  })
}

test "the tolerance is the one that the coach gave, to the nanosecond" with scenarios {
  with_tool(() => {
    expect run_command("- --step 1 --tolerance 0.01", input: example) == CommandResult {
      exit_code: 3,
      stderr: "pursuit: rejected as numerically unreliable: halving the step moved the elapsed time "
        + "at lap 16 by 0.012546877 s, and the tolerance is 0.01 s. Try a smaller --step\n",
    }

    expect run_command("- --step 1 --tolerance 0.012546876", input: example).exit_code == 3
    expect run_command("- --step 1 --tolerance 0.012546877", input: example).exit_code == 0
  })
}

test "by default the step is 0.01 s and the tolerance is 0.001 s" with scenarios {
  with_tool(() => {
    expect run_command("steady.plan --step 1").stderr.contains("the tolerance is 0.001 s.")

    // With no tolerance at all, the rejection shows the step's effect to the nanosecond.
    by_default = run_command("steady.plan --tolerance 0")
    expect by_default.exit_code == 3
    expect by_default == run_command("steady.plan --tolerance 0 --step 0.01")
    expect by_default != run_command("steady.plan --tolerance 0 --step 0.02")
  })
}

test "bad input is refused" with scenarios {
  with_tool(() => {
    expect run_command("-", input: "{steady}mass_kg 70")
      == CommandResult { exit_code: 2, stderr: "pursuit: line 12: mass_kg is given twice\n" }
    expect run_command("-", input: "")
      == CommandResult { exit_code: 2, stderr: "pursuit: distance_m is missing\n" }
    expect run_command("none")
      == CommandResult { exit_code: 2, stderr: "pursuit: \"none\": no such file or folder\n" }

    for options in ["--step 0", "--step 11", "--step x", "--tolerance -1"] {
      refused = run_command("steady.plan {options}")
      expect refused.exit_code == 2 and refused.stdout == ""
    }
  })
}

test "bytes that aren't UTF-8 pass in a comment, and are refused anywhere else" with scenarios {
  with_tool(() => {
    latin_1: [u8; 1] = [0xe9]
    expect run_command("-", input: concat([steady, "# v", latin_1, "lo"]))
      == run_command("steady.plan")
    expect run_command("-", input: concat([steady, "power 20 5", latin_1, "00"])).exit_code == 2
  })
}

fn standing_start(meters: Str, drag_area: Str) -> Text {
  figures
      .replace("distance_m 600", "distance_m {meters}")
      .replace("drag_area_m2 0.19", "drag_area_m2 {drag_area}")
      .replace("max_force_n 450", "max_force_n 200")
    + "\npower 0 1500"
}

test "a step that's longer than the whole start doesn't pass as exact" with scenarios {
  with_tool(() => {
    plan = standing_start(each("2", "10"), each("0.19", "10"))
    expect run_command("- --step 10 --tolerance 0", input: plan).exit_code == 3
  })
}

// Full power takes over after about 3.1 s, which is where the step is halved.
test "a step is really halved when full power takes over in its middle" with scenarios {
  with_tool(() => {
    plan = standing_start("25", "0.19")
    expect run_command("-", input: plan).stdout.ends_with("Finished 25 m in 0:04.600\n")
    expect run_command("- --step 6.2", input: plan).exit_code == 3
  })
}

// The two runs agree on every lap time here, and only the stall moves by more than 1 ms.
test "a rider who stalls in a rejected run is told so, and where" with scenarios {
  with_tool(() => {
    coasting = example.replace("220       520", "60 0")
    rejected = run_command("- --step 0.25", input: coasting)
    expect rejected.exit_code == 3 and rejected.stdout == ""
    expect rejected.stderr.contains("stalled in the second bend of lap 8, 1926.3 m from the start")
    expect not rejected.stderr.contains("the time for lap 8")
  })
}

// The runs put this start between 5 and 10 cm apart.
test "a failed start that's rejected for its place isn't given the same place twice"
    with scenarios {
  with_tool(() => {
    rejected = run_command("- --step 2", input: "{figures}\npower 0 2.1")
    expect rejected.exit_code == 3
    (whole, some(halved)) =
      rejected.stderr.cut_text(", but with the step halved ") else panic("it compares the runs")
    expect not whole.ends_with(halved.cut_text(". Try").0)
  })
}
