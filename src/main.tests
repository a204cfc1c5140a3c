// These tests run the real main on a simulated machine. This file has the helpers, finished rides
// and bad input, and end_to_end/ has a file for each other subject.

import server/scenarios { CommandResult, run_command }

pub const example: [u8] = embed "../examples/4km.plan"
const readme: Str = embed "../README.md"
const steady = race("600", "power 0 1000; power 12 490")

// Writes out a plan, with the figures of examples/4km.plan apart from those that are named. The
// schedule has "; " between its lines, and the first of them is line 10.
pub fn race(
  distance_m: Str,
  schedule: Str,
  straight_m: Str = "52.7",
  bend_m: Str = "72.3",
  mass_kg: Str = "82",
  drag_area_m2: Str = "0.19",
  rolling_resistance: Str = "0.002",
  max_force_n: Str = "450",
  center_of_mass_m: Str = "1",
) -> Text {
  """
    distance_m {distance_m}
    straight_m {straight_m}
    bend_m {bend_m}
    mass_kg {mass_kg}
    drag_area_m2 {drag_area_m2}
    rolling_resistance {rolling_resistance}
    max_force_n {max_force_n}
    air_density_kg_m3 1.2  # at sea level
    center_of_mass_m {center_of_mass_m}
    {schedule.replace("; ", "\n")}

    """
}

// The shortest lap and the highest center of mass that a plan may have.
fn tightest_race(distance_m: Str, schedule: Str) -> Text {
  race(distance_m, schedule, straight_m: "0", bend_m: "20", center_of_mass_m: "2")
}

// The machine has the file steady.plan.
pub fn with_tool(scene: fn()) {
  files: [(Str, [u8])] = [("steady.plan", steady)]
  scenarios.run(main, autostart: false, files: files, scene)
}

test "a finished ride prints its laps, from a file or standard input" with scenarios {
  with_tool(() => {
    expected = """
      Lap  Distance (m)  Lap time (s)   Elapsed
        1           250        19.825  0:19.825
        2           500        15.697  0:35.522
        3           600         6.194  0:41.716

      Finished 600 m in 0:41.716

      """

    expect run_command("steady.plan") == CommandResult { stdout: expected }
    expect run_command("-", input: steady) == CommandResult { stdout: expected }
  })
}

test "README.md shows the whole example plan, and the whole report that it gets" with scenarios {
  with_tool(() => {
    expect readme.contains("```text\n{example.utf8_lossy()}```")
    expect readme.contains("```text\n{run_command("-", input: example).stdout}```")
  })
}

test "a plan may have its figures among its power lines, and mixed line ends" with scenarios {
  with_tool(() => {
    plan = "\u{feff}# Outdoor track, at altitude\r\npower\t0\t850  # the start\r\n\r\n"
      + "distance_m 1500\r\nstraight_m 66.667\r\nbend_m 100\r\npower 0:14.5 410\r\n"
      + "mass_kg 68.5\r\ndrag_area_m2 0.21\r\nrolling_resistance 0.003\r\nmax_force_n 380\r\n"
      + "air_density_kg_m3 0.98\r\ncenter_of_mass_m 0.9\r\n# lift for the finish\rpower 1:20 455"
    stdout = """
      Lap  Distance (m)  Lap time (s)   Elapsed
        1       333.334        24.881  0:24.881
        2       666.668        21.213  0:46.094
        3      1000.002        21.406  1:07.500
        4      1333.336        21.360  1:28.860
        5          1500        10.475  1:39.335

      Finished 1500 m in 1:39.335

      """

    scenarios.write_file("race.plan", plan)
    expect run_command("race.plan") == CommandResult { stdout }
  })
}

test "on the tightest track, the times are those of README.md's equations" with scenarios {
  with_tool(() => {
    expect run_command("-", input: tightest_race("4000", "power 0 37")).stdout
      .ends_with("100          4000         5.610  9:46.016\n\nFinished 4000 m in 9:46.016\n")

    stdout = """
      Lap  Distance (m)  Lap time (s)   Elapsed
        1            40        12.876  0:12.876
        2            80         7.436  0:20.312
        3           120         6.254  0:26.566
        4           160         5.644  0:32.210
        5           200         5.269  0:37.479
        6           240         5.016  0:42.495
        7           280         4.837  0:47.332
        8           320         4.704  0:52.036
        9           360         4.604  0:56.640
       10           400         4.527  1:01.167
       11           440         4.466  1:05.633
       12           480         4.417  1:10.050
       13           520         4.379  1:14.429
       14           560         4.348  1:18.777
       15           600         4.323  1:23.100
       16           640         4.302  1:27.402
       17           680         4.286  1:31.688
       18           720         4.271  1:35.959
       19           760         4.261  1:40.220
       20           800         4.251  1:44.471
       21           840         4.243  1:48.714
       22           880         4.238  1:52.952
       23           920         4.232  1:57.184
       24           960         4.227  2:01.411
       25          1000         4.224  2:05.635

      Finished 1000 m in 2:05.635

      """

    expect run_command("-", input: tightest_race("1000", "power 0 67")) == CommandResult { stdout }
  })
}

test "bad input is refused" with scenarios {
  with_tool(() => {
    expect run_command("-", input: "{steady}mass_kg 70")
      == CommandResult { exit_code: 2, stderr: "pursuit: line 12: mass_kg is given twice\n" }
    expect run_command("-", input: "")
      == CommandResult { exit_code: 2, stderr: "pursuit: distance_m is missing\n" }
    expect run_command("none")
      == CommandResult { exit_code: 2, stderr: "pursuit: \"none\": no such file or folder\n" }

    for options in ["--step 0", "--step 11", "--step x", "--tolerance -1"] {
      refused = run_command("steady.plan {options}")
      expect refused.exit_code == 2 and refused.stdout == ""
    }
  })
}

test "a ? with no target is reported before a figure that's out of range" with scenarios {
  with_tool(() => {
    expect run_command("-", input: race("1000", "power 0 1000; power 12 ?", mass_kg: "5"))
      == CommandResult {
        exit_code: 2,
        stderr: "pursuit: line 11: this ? needs a target line after it\n",
      }
  })
}

test "a last lap of 1 mm can have a target, and the lap after it can't" with scenarios {
  with_tool(() => {
    plan = race("1000.001", "power 0 ?; target 5 1:10; power 1:10 ?; target 6 1:30")
    expect run_command("-", input: plan)
      == CommandResult { exit_code: 2, stderr: "pursuit: line 13: the race ends with lap 5\n" }
  })
}

test "bytes that aren't UTF-8 pass in a comment, and are refused anywhere else" with scenarios {
  with_tool(() => {
    latin_1: [u8; 1] = [0xe9]
    expect run_command("-", input: concat([steady, "# v", latin_1, "lo"]))
      == run_command("steady.plan")
    expect run_command("-", input: concat([steady, "power 20 5", latin_1, "00"])).exit_code == 2
  })
}
