// These tests run the real main on a simulated machine.
import server/scenarios { CommandResult, run_command }

const example: [u8] = embed "../examples/4km.plan"
const targets_example: [u8] = embed "../examples/targets.plan"

const steady = race("600", "power 0 1000; power 12 490")

// Writes out a plan, with the figures of examples/4km.plan apart from those that are named. The
// schedule has "; " between its lines, and the first of them is line 10.
fn race(
  distance_m: Str,
  schedule: Str,
  straight_m: Str = "52.7",
  bend_m: Str = "72.3",
  mass_kg: Str = "82",
  drag_area_m2: Str = "0.19",
  rolling_resistance: Str = "0.002",
  max_force_n: Str = "450",
  center_of_mass_m: Str = "1",
) -> Text {
  """
    distance_m {distance_m}
    straight_m {straight_m}
    bend_m {bend_m}
    mass_kg {mass_kg}
    drag_area_m2 {drag_area_m2}
    rolling_resistance {rolling_resistance}
    max_force_n {max_force_n}
    air_density_kg_m3 1.2  # at sea level
    center_of_mass_m {center_of_mass_m}
    {schedule.replace("; ", "\n")}

    """
}

fn with_tool(scene: fn()) {
  files: [(Str, [u8])] = [("steady.plan", steady)]
  scenarios.run(main, autostart: false, files: files, scene)
}

test "a finished ride prints its laps, from a file or standard input" with scenarios {
  with_tool(() => {
    expected = """
      Lap  Distance (m)  Lap time (s)   Elapsed
        1           250        19.825  0:19.825
        2           500        15.697  0:35.522
        3           600         6.194  0:41.716

      Finished 600 m in 0:41.716

      """

    expect run_command("steady.plan") == CommandResult { stdout: expected }
    expect run_command("-", input: steady) == CommandResult { stdout: expected }
  })
}

test "a stall is reported with its place, and no finishing time" with scenarios {
  with_tool(() => {
    expect run_command("-", input: race("600", "power 0 0")) == CommandResult {
      exit_code: 1,
      stdout: "Stalled in the home straight of lap 1, 0.0 m from the start, at 0:10.000.\n"
        + "The rider didn't reach 1 m/s within 10 s. There is no finishing time.\n",
    }

    coasted = run_command("-", input: race("600", "power 0 200; power 5 0"))
    expect coasted.exit_code == 1 and coasted.stderr == ""
    expect coasted.stdout.contains("Stalled in the first bend of lap 2, ")
    expect not coasted.stdout.contains("Finished")
  })
}

test "a rider who only just gets under way stalls on slowing down" with scenarios {
  with_tool(() => {
    expect run_command("-", input: race("600", "power 0 70; power 1 0")) == CommandResult {
      exit_code: 1,
      stdout: "Stalled in the home straight of lap 1, 15.9 m from the start, at 0:14.230.\n"
        + "The rider slowed to below 1 m/s. There is no finishing time.\n",
    }
  })
}

// This rider is a hair under 1 m/s at 10 s.
test "the two runs decide a stall, and a smaller step narrows their margin" with scenarios {
  with_tool(() => {
    plan = race(
      "250",
      "power 0 12.5",
      mass_kg: "75",
      drag_area_m2: "0.2",
      rolling_resistance: "0.015",
      max_force_n: "334",
    )
    expect run_command("-", input: plan) == CommandResult {
      exit_code: 1,
      stdout: "Stalled in the home straight of lap 1, 7.9 m from the start, at 0:10.000.\n"
        + "The rider didn't reach 1 m/s within 10 s. There is no finishing time.\n",
    }

    expect run_command("- --step 0.1", input: plan).stdout.ends_with("Finished 250 m in 3:47.345\n")
  })
}

// The longer the effort, the further around the track the rider coasts.
test "a stall names the part of the track that its distance lies in" with scenarios {
  with_tool(() => {
    (effort, place, from, to) = each(
      ("1", "home straight of lap 1", 0.0, 26.35),
      ("2", "first bend of lap 1", 26.35, 98.65),
      ("4", "back straight of lap 1", 98.65, 151.35),
      ("7", "second bend of lap 1", 151.35, 223.65),
      ("8.5", "home straight of lap 1", 223.65, 250.0),
      ("10", "home straight of lap 2", 250.0, 276.35),
    )

    report = run_command("-", input: race("600", "power 0 70; power {effort} 0")).stdout
    rest = report.cut_text("Stalled in the {place}, ").1 else panic("it says: {report}")
    expect rest.cut(' ').0.to_float() is some(meters) and from < meters < to
  })
}

test "an unreliable run prints no laps, and passes with a looser tolerance" with scenarios {
  with_tool(() => {
    rejected = run_command("steady.plan --step 1")
    expect rejected.exit_code == 3 and rejected.stdout == ""
    expect rejected.stderr.starts_with("pursuit: rejected as numerically unreliable: halving")
    expect run_command("steady.plan --step 1 --tolerance 0.1").exit_code == 0
  })
}

test "the tolerance is the one that the coach gave, to the nanosecond" with scenarios {
  with_tool(() => {
    expect run_command("- --step 1 --tolerance 0.01", input: example) == CommandResult {
      exit_code: 3,
      stderr: "pursuit: rejected as numerically unreliable: halving the step moved the elapsed time "
        + "at lap 16 by 0.012546877 s, and the tolerance is 0.01 s. Try a smaller --step\n",
    }

    expect run_command("- --step 1 --tolerance 0.012546876", input: example).exit_code == 3
    expect run_command("- --step 1 --tolerance 0.012546877", input: example).exit_code == 0
  })
}

test "by default the step is 0.01 s and the tolerance is 0.001 s" with scenarios {
  with_tool(() => {
    expect run_command("steady.plan --step 1").stderr.contains("the tolerance is 0.001 s.")

    // With no tolerance at all, the rejection shows the step's effect to the nanosecond.
    by_default = run_command("steady.plan --tolerance 0")
    expect by_default.exit_code == 3
    expect by_default == run_command("steady.plan --tolerance 0 --step 0.01")
    expect by_default != run_command("steady.plan --tolerance 0 --step 0.02")
  })
}

test "bad input is refused" with scenarios {
  with_tool(() => {
    expect run_command("-", input: "{steady}mass_kg 70")
      == CommandResult { exit_code: 2, stderr: "pursuit: line 12: mass_kg is given twice\n" }
    expect run_command("-", input: "")
      == CommandResult { exit_code: 2, stderr: "pursuit: distance_m is missing\n" }
    expect run_command("none")
      == CommandResult { exit_code: 2, stderr: "pursuit: \"none\": no such file or folder\n" }

    for options in ["--step 0", "--step 11", "--step x", "--tolerance -1"] {
      refused = run_command("steady.plan {options}")
      expect refused.exit_code == 2 and refused.stdout == ""
    }
  })
}

test "bytes that aren't UTF-8 pass in a comment, and are refused anywhere else" with scenarios {
  with_tool(() => {
    latin_1: [u8; 1] = [0xe9]
    expect run_command("-", input: concat([steady, "# v", latin_1, "lo"]))
      == run_command("steady.plan")
    expect run_command("-", input: concat([steady, "power 20 5", latin_1, "00"])).exit_code == 2
  })
}

// This rider is held to the maximum force for the first 3 s or more.
fn standing_start(distance_m: Str, drag_area_m2: Str) -> Text {
  race(distance_m, "power 0 1500", drag_area_m2: drag_area_m2, max_force_n: "200")
}

test "a step that's longer than the whole start doesn't pass as exact" with scenarios {
  with_tool(() => {
    plan = standing_start(each("2", "10"), drag_area_m2: each("0.19", "10"))
    expect run_command("- --step 10 --tolerance 0", input: plan).exit_code == 3
  })
}

// Full power takes over after about 3.1 s, which is where the step is halved.
test "a step is really halved when full power takes over in its middle" with scenarios {
  with_tool(() => {
    plan = standing_start("25", drag_area_m2: "0.19")
    expect run_command("-", input: plan).stdout.ends_with("Finished 25 m in 0:04.600\n")
    expect run_command("- --step 6.2", input: plan).exit_code == 3
  })
}

// The two runs agree on every lap time here, and only the stall moves by more than 1 ms.
test "a rider who stalls in a rejected run is told so, and where" with scenarios {
  with_tool(() => {
    coasting = race("4000", "power 0 1000; power 12 490; power 60 0")
    rejected = run_command("- --step 0.25", input: coasting)
    expect rejected.exit_code == 3 and rejected.stdout == ""
    expect rejected.stderr.contains("stalled in the second bend of lap 8, 1926.3 m from the start")
    expect not rejected.stderr.contains("the time for lap 8")
  })
}

// The runs put this start between 5 and 10 cm apart.
test "a failed start that's rejected for its place isn't given the same place twice"
    with scenarios {
  with_tool(() => {
    rejected = run_command("- --step 2", input: race("600", "power 0 2.1"))
    expect rejected.exit_code == 3
    (whole, some(halved)) =
      rejected.stderr.cut_text(", but with the step halved ") else panic("it compares the runs")
    expect not whole.ends_with(halved.cut_text(". Try").0)
  })
}

// The shortest lap and the highest center of mass that a plan may have.
fn tightest_race(distance_m: Str, schedule: Str) -> Text {
  race(distance_m, schedule, straight_m: "0", bend_m: "20", center_of_mass_m: "2")
}

test "on the tightest track, the times are those of README.md's equations" with scenarios {
  with_tool(() => {
    expect run_command("-", input: tightest_race("4000", "power 0 37")).stdout
      .ends_with("100          4000         5.610  9:46.016\n\nFinished 4000 m in 9:46.016\n")

    stdout = """
      Lap  Distance (m)  Lap time (s)   Elapsed
        1            40        12.876  0:12.876
        2            80         7.436  0:20.312
        3           120         6.254  0:26.566
        4           160         5.644  0:32.210
        5           200         5.269  0:37.479
        6           240         5.016  0:42.495
        7           280         4.837  0:47.332
        8           320         4.704  0:52.036
        9           360         4.604  0:56.640
       10           400         4.527  1:01.167
       11           440         4.466  1:05.633
       12           480         4.417  1:10.050
       13           520         4.379  1:14.429
       14           560         4.348  1:18.777
       15           600         4.323  1:23.100
       16           640         4.302  1:27.402
       17           680         4.286  1:31.688
       18           720         4.271  1:35.959
       19           760         4.261  1:40.220
       20           800         4.251  1:44.471
       21           840         4.243  1:48.714
       22           880         4.238  1:52.952
       23           920         4.232  1:57.184
       24           960         4.227  2:01.411
       25          1000         4.224  2:05.635

      Finished 1000 m in 2:05.635

      """

    expect run_command("-", input: tightest_race("1000", "power 0 67")) == CommandResult { stdout }
  })
}

test "a power is found between two that are given" with scenarios {
  with_tool(() => {
    plan = race("4000", "power 0 1000; power 12 ?; power 3:40 520; target 16 4:10")
    stdout = """
      power 12 500.8  # lap 16 by 4:10.000

      Lap  Distance (m)  Lap time (s)   Elapsed
        1           250        19.810  0:19.810
        2           500        15.618  0:35.428
        3           750        15.428  0:50.856
        4          1000        15.365  1:06.221
        5          1250        15.344  1:21.565
        6          1500        15.336  1:36.901
        7          1750        15.334  1:52.235
        8          2000        15.333  2:07.568
        9          2250        15.333  2:22.901
       10          2500        15.332  2:38.233
       11          2750        15.333  2:53.566
       12          3000        15.332  3:08.898
       13          3250        15.333  3:24.231
       14          3500        15.332  3:39.563
       15          3750        15.258  3:54.821
       16          4000        15.176  4:09.997

      Finished 4000 m in 4:09.997

      """

    expect run_command("-", input: plan) == CommandResult { stdout }
  })
}

test "several powers are found in order" with scenarios {
  with_tool(() => {
    plan = race(
      "3000",
      "power 0 900; power 12.50 ?; target 4 1:11.5; power 1:11.5 ?; target 8 137.5; power 2:17.5 ?; target 12 3:22.750",
    )
    stdout = """
      power 12.5 372.1  # lap 4 by 1:11.500
      power 71.5 416.2  # lap 8 by 2:17.500
      power 137.5 420.6  # lap 12 by 3:22.750

      Lap  Distance (m)  Lap time (s)   Elapsed
        1           250        20.620  0:20.620
        2           500        16.903  0:37.523
        3           750        16.974  0:54.497
        4          1000        17.000  1:11.497
        5          1250        16.745  1:28.242
        6          1500        16.485  1:44.727
        7          1750        16.400  2:01.127
        8          2000        16.372  2:17.499
        9          2250        16.338  2:33.837
       10          2500        16.311  2:50.148
       11          2750        16.301  3:06.449
       12          3000        16.298  3:22.747

      Finished 3000 m in 3:22.747

      """

    expect run_command("-", input: plan) == CommandResult { stdout }
  })
}

test "a target that coasting meets gets 0 W" with scenarios {
  with_tool(() => {
    plan = race("600", "power 0 1000; power 20 ?; target 3 2:00")
    stdout = """
      power 20 0.0  # lap 3 by 2:00.000

      Lap  Distance (m)  Lap time (s)   Elapsed
        1           250        19.256  0:19.256
        2           500        16.386  0:35.642
        3           600         8.486  0:44.128

      Finished 600 m in 0:44.128

      """

    expect run_command("-", input: plan) == CommandResult { stdout }
  })
}

// A harder burst gets the rider under way only to stall, and a gentler one waits for the 500 W.
test "the help promises no more than a found power keeps" with scenarios {
  with_tool(() => {
    later = "power 0.5 0; power 9 500"
    expect run_command("-", input: race("4000", "power 0 ?; {later}; target 16 4:25")).stdout
      .starts_with("power 0 121.7  # lap 16 by 4:25.000\n")
    expect run_command("-", input: race("4000", "power 0 100; {later}")).exit_code == 1
    expect run_command("-", input: race("4000", "power 0 40; {later}")).stdout
      .ends_with("Finished 4000 m in 4:24.841\n")

    help = run_command("--help").stdout.replace("\n", " ")
    expect not help.contains("least power")
    expect help.contains("meets its target time, where 0.1 W less wouldn't")
  })
}

test "a stall after the last target is reported below the powers" with scenarios {
  with_tool(() => {
    plan = race("4000", "power 0 ?; target 2 40; power 1:00 0")
    stdout = """
      power 0 533.6  # lap 2 by 0:40.000

      Lap  Distance (m)  Lap time (s)   Elapsed
        1           250        23.736  0:23.736
        2           500        16.262  0:39.998
        3           750        15.383  0:55.381
        4          1000        16.661  1:12.042
        5          1250        24.173  1:36.215
        6          1500        37.117  2:13.332
        7          1750        64.901  3:18.233

      Stalled in the back straight of lap 8, 1872.3 m from the start, at 4:26.655.
      The rider slowed to below 1 m/s. There is no finishing time.

      """

    expect run_command("-", input: plan) == CommandResult { exit_code: 1, stdout }
  })
}

test "a target that's out of reach prints only how 3000 W misses it" with scenarios {
  with_tool(() => {
    expect run_command("-", input: race("1000", "power 0 1000; power 12 ?; target 4 0:40"))
      == CommandResult {
        exit_code: 4,
        stderr: "pursuit: line 12: out of reach: at 3000 W the rider ends lap 4 at 0:44.655\n",
      }
  })
}

fn out_of_reach(messages: [Str]) -> CommandResult {
  CommandResult { exit_code: 4, stderr: messages.map(message => "pursuit: {message}\n").join("") }
}

test "a stall on a power that was found for an earlier target names that power" with scenarios {
  with_tool(() => {
    coasting = race("4000", "power 0 1000; power 12 ?; target 1 0:25; power 4:00 ?; target 16 9:00")
    expect run_command("-", input: coasting) == out_of_reach([
      "line 14: out of reach: the rider stalled in the back straight of lap 5, 1130.3 m from the start, at 3:35.925, before this target's ? began",
      "the rider was then on 0.0 W, found for the target on line 12",
    ])

    creeping = race(
      "4000",
      "power 0 1000; power 5 ?; target 1 0:40; power 4:00 ?; target 16 9:00",
      rolling_resistance: "0.015",
    )
    expect run_command("-", input: creeping) == out_of_reach([
      "line 14: out of reach: the rider stalled in the first bend of lap 2, 282.9 m from the start, at 0:56.612, before this target's ? began",
      "the rider was then on 4.1 W, found for the target on line 12",
    ])
  })
}

test "a stall on a power that the coach gave isn't blamed on a later ?" with scenarios {
  with_tool(() => {
    plan = race("1000", "power 0 1000; power 5 0; power 5:00 ?; target 4 6:00")
    expect run_command("-", input: plan) == out_of_reach([
      "line 13: out of reach: the rider stalled in the first bend of lap 4, 790.3 m from the start, at 3:09.547, before this target's ? began",
    ])
  })
}

test "a stall at the very time of a ? comes before it" with scenarios {
  with_tool(() => {
    stalled = "the rider stalled in the home straight of lap 1, 0.0 m from the start, at 0:10.000"
    expect run_command("-", input: race("4000", "power 0 0; power 10 ?; target 1 1:00"))
      == out_of_reach(["line 12: out of reach: {stalled}, before this target's ? began"])
    expect run_command("-", input: race("4000", "power 0 0; power 9.999 ?; target 1 1:00"))
      == out_of_reach(["line 12: out of reach: at 3000 W {stalled}"])
  })
}

// A power line that lasts for some tens of seconds. A `?` has a target at its end, `laps` further
// on.
table Effort  | watts: Str | laps: Int {
  easy_target | "?"        | 1
  hard_target | "?"        | 6
  coast       | "0"        | 0
  creep       | "5"        | 0
  sprint      | "1000"     | 0
}

type Tens = Int where 1 <= it <= 6
data Spell { effort: Effort, tens: Tens }
type Spells = List<Spell> where it.size <= 6

// When a power line begins, and if it's a `?`, the line that its target is on.
data PowerLine { from: Instant, target_line: Int? }

// On these short, rough laps, a rider who eases off stalls within a spell or two.
fn plan_of(spells: [Spell]) -> (Text, List<PowerLine>) {
  var plan = race("2000", "", straight_m: "0", bend_m: "20", rolling_resistance: "0.05")
  var lines = List<PowerLine>(), seconds = 0, lap = 0
  for spell in spells {
    var line = PowerLine { from: Instant.units(seconds * 1_000_000_000), target_line: none }
    plan.add("power {seconds} {spell.effort.watts}\n")
    seconds += spell.tens * 10
    if spell.effort.laps > 0 {
      lap += spell.effort.laps
      plan.add("target {lap} {seconds}\n")
      line.target_line = plan.lines().size
    }

    lines.push(line)
  }

  (plan, lines)
}

test "a missed target is only blamed on a power that the rider rode" (spells: Spells)
    with scenarios {
  with_tool(() => {
    opening = Spell { effort: each(Effort.all), tens: 1 }
    (plan, lines) = plan_of([opening] + spells + [Spell { effort: :hard_target, tens: 1 }])
    paced = pacing.find_powers(plan_file.parse(plan), 0.1)
    missed = paced.out_of_reach else return
    if verdict.assess(paced.plan, 0.1, 100) is :rejected(_) { return }

    told = run_command("- --step 0.1 --tolerance 100", input: plan)
    stall = ride.simulate_ride(paced.plan, 0.1, :halved).stall
    ridden = lines.filter(line => line.from < (stall?.time else 1_000_000))
    messages = told.stderr.lines()
    start = "pursuit: line {missed.line}: out of reach:"
    expect told.exit_code == 4 and told.stdout == ""

    if ridden.any(line => line.target_line == some(missed.line)) {
      expect messages[0].starts_with("{start} at 3000 W the rider ")
      expect not told.stderr.contains("began") and not told.stderr.contains("found for")
      return
    }

    expect messages[0].starts_with("{start} the rider stalled in ")
    expect messages[0].ends_with(", before this target's ? began")
    if ridden.last()?.target_line is some(line) {
      watts = paced.plan.schedule.stages[ridden.size - 1].watts.to_fixed(1)
      expect messages.size == 2
      expect messages[1]
        == "pursuit: the rider was then on {watts} W, found for the target on line {line}"
    } else {
      expect messages.size == 1
    }
  })
}

test "a stall after a target that's out of reach is still placed" with scenarios {
  with_tool(() => {
    by_hand =
      run_command("-", input: race("4000", "power 0 3000; power 10 3000; power 20 0")).stdout
    place = (by_hand.cut_text("Stalled ").1 else panic("it stalls")).cut_text(".\n").0
    time = by_hand.lines()[1].words().last() else panic("it's a lap")
    plan = race("4000", "power 0 ?; target 1 10; power 10 ?; power 20 0; target 2 60")
    expect run_command("-", input: plan) == CommandResult {
      exit_code: 4,
      stderr: "pursuit: line 11: out of reach: at 3000 W the rider ends lap 1 at {time}\n"
        + "pursuit: the rider then stalled {place}\n",
    }
  })
}

test "a rejected ride prints no powers, whether or not its target is in reach" with scenarios {
  with_tool(() => {
    plan = race("4000", "power 0 1000; power 12 ?; power 3:40 520; target 16 4:10")
    rejected = run_command("- --step 1", input: plan)
    expect rejected.exit_code == 3 and rejected.stdout == ""
    expect rejected.stderr.contains("unreliable")
    expect run_command("- --step 1", input: race("4000", "power 0 ?; target 16 10"))
      == CommandResult {
        ..run_command("- --step 1", input: race("4000", "power 0 3000")),
        exit_code: 3,
      }
  })
}

test "a power line before the previous target's time is a mistake" with scenarios {
  with_tool(() => {
    plan = race("4000", "power 0 1000; power 12 ?; target 4 1:06; power 65 ?; target 16 4:10")
    expect run_command("-", input: plan) == CommandResult {
      exit_code: 2,
      stderr: "pursuit: line 13: a power line can't be at an earlier time than the target before it\n",
    }
  })
}

test "putting the found lines in the plan gives the same ride" with scenarios {
  with_tool(() => {
    command = each("-", "- --step 0.07", "- --step 3 --tolerance 10")
    ending = each("power 1:10.000001 0", "power 1:15 333.33")
    lines = "power 0 ?; power 7.77 612.34; target 1 0:22.222; power 22.222 ?; target 3 59; {ending}"
    asked = run_command(command, input: race("3000", lines))
    (found, some(stdout)) = asked.stdout.cut_text("\n\n") else panic("it says: {asked.stderr}")
    [first, second] = found.lines() else panic("there's a line for each ?")
    expect run_command(
      command,
      input: race("3000", "{first}; power 7.77 612.34; {second}; {ending}"),
    ) == CommandResult { exit_code: asked.exit_code, stdout }
  })
}

test "the example with targets gives the powers in README.md" with scenarios {
  with_tool(() => {
    expect run_command("-", input: targets_example).stdout.starts_with(
      "power 12 508.7  # lap 4 by 1:06.000\npower 66 498.0  # lap 16 by 4:10.000\n\nLap "
    )
  })
}

test "a pursuit gets a split at each kilometer" with scenarios {
  with_tool(() => {
    plan = race("4000", "power 0 1000; power 12 490; power 220 520")
    stdout = """
      Lap  Distance (m)  Lap time (s)   Elapsed
        1           250        19.825  0:19.825
        2           500        15.697  0:35.522
        3           750        15.533  0:51.055
        4          1000        15.478  1:06.533
        5          1250        15.459  1:21.992
        6          1500        15.452  1:37.444
        7          1750        15.451  1:52.895
        8          2000        15.450  2:08.345
        9          2250        15.449  2:23.794
       10          2500        15.450  2:39.244
       11          2750        15.449  2:54.693
       12          3000        15.450  3:10.143
       13          3250        15.449  3:25.592
       14          3500        15.449  3:41.041
       15          3750        15.311  3:56.352
       16          4000        15.193  4:11.545

      Split  Distance (m)  Split time (s)   Elapsed
          1          1000          66.533  1:06.533
          2          2000          61.812  2:08.345
          3          3000          61.798  3:10.143
          4          4000          61.402  4:11.545

      Finished 4000 m in 4:11.545

      """

    expect run_command("- --splits 1000", input: plan) == CommandResult { stdout }
  })
}

test "half laps are timed between the lines" with scenarios {
  with_tool(() => {
    plan = race("1000", "power 0 1200; power 15 700")
    stdout = """
      Lap  Distance (m)  Lap time (s)   Elapsed
        1           250        18.234  0:18.234
        2           500        13.728  0:31.962
        3           750        13.678  0:45.640
        4          1000        13.661  0:59.301

      Split  Distance (m)  Split time (s)   Elapsed
          1           125          11.161  0:11.161
          2           250           7.073  0:18.234
          3           375           6.874  0:25.108
          4           500           6.854  0:31.962
          5           625           6.842  0:38.804
          6           750           6.836  0:45.640
          7           875           6.832  0:52.472
          8          1000           6.829  0:59.301

      Finished 1000 m in 0:59.301

      """

    expect run_command("- --splits 125", input: plan) == CommandResult { stdout }
  })
}

test "splits needn't be on a lap's line, and work with targets" with scenarios {
  with_tool(() => {
    plan = race("3000", "power 0 900; power 12 ?; target 8 3:25", straight_m: "85", bend_m: "115")
    stdout = """
      power 12 397.8  # lap 8 by 3:25.000

      Lap  Distance (m)  Lap time (s)   Elapsed
        1           400        30.935  0:30.935
        2           800        26.850  0:57.785
        3          1200        26.777  1:24.562
        4          1600        26.764  1:51.326
        5          2000        26.761  2:18.087
        6          2400        26.761  2:44.848
        7          2800        26.761  3:11.609
        8          3000        13.381  3:24.990

      Split  Distance (m)  Split time (s)   Elapsed
          1          1000          71.177  1:11.177
          2          2000          66.910  2:18.087
          3          3000          66.903  3:24.990

      Finished 3000 m in 3:24.990

      """

    expect run_command("- --splits 1000", input: plan) == CommandResult { stdout }
  })
}

test "the last split ends at the finish, and may be short" with scenarios {
  with_tool(() => {
    plan = race("200", "power 0 1100")
    stdout = """
      Lap  Distance (m)  Lap time (s)   Elapsed
        1           200        15.901  0:15.901

      Split  Distance (m)  Split time (s)   Elapsed
          1          62.5           7.185  0:07.185
          2           125           4.286  0:11.471
          3         187.5           3.731  0:15.202
          4           200           0.699  0:15.901

      Finished 200 m in 0:15.901

      """

    expect run_command("- --splits 62.5", input: plan) == CommandResult { stdout }
  })
}

test "a split that's longer than the race ends at the finish" with scenarios {
  with_tool(() => {
    plan = race("500", "power 0 1000; power 12 600")
    stdout = """
      Lap  Distance (m)  Lap time (s)   Elapsed
        1           250        19.683  0:19.683
        2           500        14.958  0:34.641

      Split  Distance (m)  Split time (s)   Elapsed
          1           500          34.641  0:34.641

      Finished 500 m in 0:34.641

      """

    expect run_command("- --splits 5000", input: plan) == CommandResult { stdout }
  })
}

test "a rider who stalls in the first lap gets the splits that were reached" with scenarios {
  with_tool(() => {
    plan = race("1000", "power 0 400; power 1 0")
    stdout = """
      Split  Distance (m)  Split time (s)   Elapsed
          1            50          18.783  0:18.783
          2           100          23.398  0:42.181
          3           150          34.817  1:16.998

      Stalled in the second bend of lap 1, 152.6 m from the start, at 1:19.493.
      The rider slowed to below 1 m/s. There is no finishing time.

      """

    expect run_command("- --splits 50", input: plan) == CommandResult { exit_code: 1, stdout }
  })
}

test "a rider who stalls before the first split gets no table of splits" with scenarios {
  with_tool(() => {
    plan = race("1000", "power 0 1000; power 5 0")
    stdout = """
      Lap  Distance (m)  Lap time (s)   Elapsed
        1           250        29.470  0:29.470
        2           500        43.543  1:13.013
        3           750        86.229  2:39.242

      Stalled in the first bend of lap 4, 790.3 m from the start, at 3:09.547.
      The rider slowed to below 1 m/s. There is no finishing time.

      """

    expect run_command("- --splits 1000", input: plan) == CommandResult { exit_code: 1, stdout }
  })
}

test "a split is from 1 to 100000 m, with at most 3 decimals" with scenarios {
  with_tool(() => {
    for meters in ["0.5", "0.999", "0", "-125", "100000.001", "62.5001", "1km", "nan", ""] {
      refused = run_command("- --splits {meters}", input: example)
      expect refused.exit_code == 2 and refused.stdout == "" and refused.stderr.contains("--splits")
    }

    for meters in ["1", "100000", "62.501", "62.5000"] {
      expect run_command("steady.plan --splits {meters}").exit_code == 0
    }
  })
}

// The laps agree here, but a step is a large part of the first meter.
test "a split that halving the step moves too far gets the ride rejected" with scenarios {
  with_tool(() => {
    plan = race("200", "power 0 400")
    expect run_command("- --step 0.2", input: plan).exit_code == 0
    rejected = run_command("- --step 0.2 --splits 1", input: plan)
    expect rejected.exit_code == 3 and rejected.stdout == ""
    expect rejected.stderr.contains("halving the step moved the time for split 1 by ")
    expect run_command("- --step 0.1 --splits 1", input: plan).exit_code == 0
  })
}

test "splits add their table to a report, and change nothing else in it" with scenarios {
  with_tool(() => {
    command = each("-", "- --step 3 --tolerance 10")
    plan = race("1100", each("power 0 ?; target 2 40", "power 0 ?; target 1 40; power 41 0"))
    with_splits = run_command("{command} --splits {each("1", "26.35", "333.333")}", input: plan)
    (start, some(rest)) = with_splits.stdout.cut_text("Split  ") else panic("it has splits")
    ending = rest.cut_text("\n\n").1 else panic("a blank line follows them")
    expect CommandResult { ..with_splits, stdout: start + ending }
      == run_command(command, input: plan)
  })
}

test "a target that's out of reach gets no splits" with scenarios {
  with_tool(() => {
    plan = race("1000", "power 0 1000; power 12 ?; target 4 0:40")
    expect run_command("- --splits 125", input: plan) == run_command("-", input: plan)
  })
}
