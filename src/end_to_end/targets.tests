// The powers that are found for targets that are in reach.

import server/scenarios { CommandResult, run_command }
import ../main { race, with_tool }

const targets_example: [u8] = embed "../../examples/targets.plan"

test "a power is found between two that are given" with scenarios {
  with_tool(() => {
    plan = race("4000", "power 0 1000; power 12 ?; power 3:40 520; target 16 4:10")
    stdout = """
      power 12 500.8  # lap 16 by 4:10.000

      Lap  Distance (m)  Lap time (s)   Elapsed
        1           250        19.810  0:19.810
        2           500        15.618  0:35.428
        3           750        15.428  0:50.856
        4          1000        15.365  1:06.221
        5          1250        15.344  1:21.565
        6          1500        15.336  1:36.901
        7          1750        15.334  1:52.235
        8          2000        15.333  2:07.568
        9          2250        15.333  2:22.901
       10          2500        15.332  2:38.233
       11          2750        15.333  2:53.566
       12          3000        15.332  3:08.898
       13          3250        15.333  3:24.231
       14          3500        15.332  3:39.563
       15          3750        15.258  3:54.821
       16          4000        15.176  4:09.997

      Finished 4000 m in 4:09.997

      """

    expect run_command("-", input: plan) == CommandResult { stdout }
  })
}

test "several powers are found in order" with scenarios {
  with_tool(() => {
    plan = race(
      "3000",
      "power 0 900; power 12.50 ?; target 4 1:11.5; power 1:11.5 ?; target 8 137.5; power 2:17.5 ?; target 12 3:22.750",
    )
    stdout = """
      power 12.5 372.1  # lap 4 by 1:11.500
      power 71.5 416.2  # lap 8 by 2:17.500
      power 137.5 420.6  # lap 12 by 3:22.750

      Lap  Distance (m)  Lap time (s)   Elapsed
        1           250        20.620  0:20.620
        2           500        16.903  0:37.523
        3           750        16.974  0:54.497
        4          1000        17.000  1:11.497
        5          1250        16.745  1:28.242
        6          1500        16.485  1:44.727
        7          1750        16.400  2:01.127
        8          2000        16.372  2:17.499
        9          2250        16.338  2:33.837
       10          2500        16.311  2:50.148
       11          2750        16.301  3:06.449
       12          3000        16.298  3:22.747

      Finished 3000 m in 3:22.747

      """

    expect run_command("-", input: plan) == CommandResult { stdout }
  })
}

test "a target that coasting meets gets 0 W" with scenarios {
  with_tool(() => {
    plan = race("600", "power 0 1000; power 20 ?; target 3 2:00")
    stdout = """
      power 20 0.0  # lap 3 by 2:00.000

      Lap  Distance (m)  Lap time (s)   Elapsed
        1           250        19.256  0:19.256
        2           500        16.386  0:35.642
        3           600         8.486  0:44.128

      Finished 600 m in 0:44.128

      """

    expect run_command("-", input: plan) == CommandResult { stdout }
  })
}

// A harder burst gets the rider under way only to stall, and a gentler one waits for the 500 W.
test "the help promises no more than a found power keeps" with scenarios {
  with_tool(() => {
    later = "power 0.5 0; power 9 500"
    expect run_command("-", input: race("4000", "power 0 ?; {later}; target 16 4:25")).stdout
      .starts_with("power 0 121.7  # lap 16 by 4:25.000\n")
    expect run_command("-", input: race("4000", "power 0 100; {later}")).exit_code == 1
    expect run_command("-", input: race("4000", "power 0 40; {later}")).stdout
      .ends_with("Finished 4000 m in 4:24.841\n")

    help = run_command("--help").stdout.replace("\n", " ")
    expect not help.contains("least power")
    expect help.contains("meets its target time, where 0.1 W less wouldn't")
  })
}

test "a stall after the last target is reported below the powers" with scenarios {
  with_tool(() => {
    plan = race("4000", "power 0 ?; target 2 40; power 1:00 0")
    stdout = """
      power 0 533.6  # lap 2 by 0:40.000

      Lap  Distance (m)  Lap time (s)   Elapsed
        1           250        23.736  0:23.736
        2           500        16.262  0:39.998
        3           750        15.383  0:55.381
        4          1000        16.661  1:12.042
        5          1250        24.173  1:36.215
        6          1500        37.117  2:13.332
        7          1750        64.901  3:18.233

      Stalled in the back straight of lap 8, 1872.3 m from the start, at 4:26.655.
      The rider slowed to below 1 m/s. There is no finishing time.

      """

    expect run_command("-", input: plan) == CommandResult { exit_code: 1, stdout }
  })
}

test "a rejected ride prints no powers, whether or not its target is in reach" with scenarios {
  with_tool(() => {
    plan = race("4000", "power 0 1000; power 12 ?; power 3:40 520; target 16 4:10")
    rejected = run_command("- --step 1", input: plan)
    expect rejected.exit_code == 3 and rejected.stdout == ""
    expect rejected.stderr.contains("unreliable")
    expect run_command("- --step 1", input: race("4000", "power 0 ?; target 16 10"))
      == CommandResult {
        ..run_command("- --step 1", input: race("4000", "power 0 3000")),
        exit_code: 3,
      }
  })
}

test "a power line before the previous target's time is a mistake" with scenarios {
  with_tool(() => {
    plan = race("4000", "power 0 1000; power 12 ?; target 4 1:06; power 65 ?; target 16 4:10")
    expect run_command("-", input: plan) == CommandResult {
      exit_code: 2,
      stderr: "pursuit: line 13: a power line can't be at an earlier time than the target before it\n",
    }
  })
}

test "putting the found lines in the plan gives the same ride" with scenarios {
  with_tool(() => {
    command = each("-", "- --step 0.07", "- --step 3 --tolerance 10")
    ending = each("power 1:10.000001 0", "power 1:15 333.33")
    lines = "power 0 ?; power 7.77 612.34; target 1 0:22.222; power 22.222 ?; target 3 59; {ending}"
    asked = run_command(command, input: race("3000", lines))
    (found, some(stdout)) = asked.stdout.cut_text("\n\n") else panic("it says: {asked.stderr}")
    [first, second] = found.lines() else panic("there's a line for each ?")
    expect run_command(
      command,
      input: race("3000", "{first}; power 7.77 612.34; {second}; {ending}"),
    ) == CommandResult { exit_code: asked.exit_code, stdout }
  })
}

test "the example with targets gives the powers in README.md" with scenarios {
  with_tool(() => {
    expect run_command("-", input: targets_example).stdout.starts_with(
      "power 12 508.7  # lap 4 by 1:06.000\npower 66 498.0  # lap 16 by 4:10.000\n\nLap "
    )
  })
}
