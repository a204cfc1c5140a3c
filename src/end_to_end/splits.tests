// What --splits adds to a report, and what it leaves alone.

import server/scenarios { CommandResult, run_command }
import ../main { example, race, with_tool }

test "a pursuit gets a split at each kilometer" with scenarios {
  with_tool(() => {
    plan = race("4000", "power 0 1000; power 12 490; power 220 520")
    stdout = """
      Lap  Distance (m)  Lap time (s)   Elapsed
        1           250        19.825  0:19.825
        2           500        15.697  0:35.522
        3           750        15.533  0:51.055
        4          1000        15.478  1:06.533
        5          1250        15.459  1:21.992
        6          1500        15.452  1:37.444
        7          1750        15.451  1:52.895
        8          2000        15.450  2:08.345
        9          2250        15.449  2:23.794
       10          2500        15.450  2:39.244
       11          2750        15.449  2:54.693
       12          3000        15.450  3:10.143
       13          3250        15.449  3:25.592
       14          3500        15.449  3:41.041
       15          3750        15.311  3:56.352
       16          4000        15.193  4:11.545

      Split  Distance (m)  Split time (s)   Elapsed
          1          1000          66.533  1:06.533
          2          2000          61.812  2:08.345
          3          3000          61.798  3:10.143
          4          4000          61.402  4:11.545

      Finished 4000 m in 4:11.545

      """

    expect run_command("- --splits 1000", input: plan) == CommandResult { stdout }
  })
}

test "half laps are timed between the lines" with scenarios {
  with_tool(() => {
    plan = race("1000", "power 0 1200; power 15 700")
    stdout = """
      Lap  Distance (m)  Lap time (s)   Elapsed
        1           250        18.234  0:18.234
        2           500        13.728  0:31.962
        3           750        13.678  0:45.640
        4          1000        13.661  0:59.301

      Split  Distance (m)  Split time (s)   Elapsed
          1           125          11.161  0:11.161
          2           250           7.073  0:18.234
          3           375           6.874  0:25.108
          4           500           6.854  0:31.962
          5           625           6.842  0:38.804
          6           750           6.836  0:45.640
          7           875           6.832  0:52.472
          8          1000           6.829  0:59.301

      Finished 1000 m in 0:59.301

      """

    expect run_command("- --splits 125", input: plan) == CommandResult { stdout }
  })
}

test "splits needn't be on a lap's line, and work with targets" with scenarios {
  with_tool(() => {
    plan = race("3000", "power 0 900; power 12 ?; target 8 3:25", straight_m: "85", bend_m: "115")
    stdout = """
      power 12 397.8  # lap 8 by 3:25.000

      Lap  Distance (m)  Lap time (s)   Elapsed
        1           400        30.935  0:30.935
        2           800        26.850  0:57.785
        3          1200        26.777  1:24.562
        4          1600        26.764  1:51.326
        5          2000        26.761  2:18.087
        6          2400        26.761  2:44.848
        7          2800        26.761  3:11.609
        8          3000        13.381  3:24.990

      Split  Distance (m)  Split time (s)   Elapsed
          1          1000          71.177  1:11.177
          2          2000          66.910  2:18.087
          3          3000          66.903  3:24.990

      Finished 3000 m in 3:24.990

      """

    expect run_command("- --splits 1000", input: plan) == CommandResult { stdout }
  })
}

test "the last split ends at the finish, and may be short" with scenarios {
  with_tool(() => {
    plan = race("200", "power 0 1100")
    stdout = """
      Lap  Distance (m)  Lap time (s)   Elapsed
        1           200        15.901  0:15.901

      Split  Distance (m)  Split time (s)   Elapsed
          1          62.5           7.185  0:07.185
          2           125           4.286  0:11.471
          3         187.5           3.731  0:15.202
          4           200           0.699  0:15.901

      Finished 200 m in 0:15.901

      """

    expect run_command("- --splits 62.5", input: plan) == CommandResult { stdout }
  })
}

test "a split that's longer than the race ends at the finish" with scenarios {
  with_tool(() => {
    plan = race("500", "power 0 1000; power 12 600")
    stdout = """
      Lap  Distance (m)  Lap time (s)   Elapsed
        1           250        19.683  0:19.683
        2           500        14.958  0:34.641

      Split  Distance (m)  Split time (s)   Elapsed
          1           500          34.641  0:34.641

      Finished 500 m in 0:34.641

      """

    expect run_command("- --splits 5000", input: plan) == CommandResult { stdout }
  })
}

test "a rider who stalls in the first lap gets the splits that were reached" with scenarios {
  with_tool(() => {
    plan = race("1000", "power 0 400; power 1 0")
    stdout = """
      Split  Distance (m)  Split time (s)   Elapsed
          1            50          18.783  0:18.783
          2           100          23.398  0:42.181
          3           150          34.817  1:16.998

      Stalled in the second bend of lap 1, 152.6 m from the start, at 1:19.493.
      The rider slowed to below 1 m/s. There is no finishing time.

      """

    expect run_command("- --splits 50", input: plan) == CommandResult { exit_code: 1, stdout }
  })
}

test "a rider who never gets going still gets the splits that were reached" with scenarios {
  with_tool(() => {
    plan = race("250", "power 0 300", max_force_n: "9")
    stdout = """
      Split  Distance (m)  Split time (s)   Elapsed
          1             2           6.664  0:06.664
          2             4           2.765  0:09.429

      Stalled in the home straight of lap 1, 4.5 m from the start, at 0:10.000.
      The rider didn't reach 1 m/s within 10 s. There is no finishing time.

      """

    expect run_command("- --splits 2", input: plan) == CommandResult { exit_code: 1, stdout }
  })
}

test "a report gives the powers, the laps, the splits and then the stall" with scenarios {
  with_tool(() => {
    plan = race("2000", "power 0 900; power 10 ?; target 2 0:38; power 40 0")
    stdout = """
      power 10 411.2  # lap 2 by 0:38.000

      Lap  Distance (m)  Lap time (s)   Elapsed
        1           250        21.084  0:21.084
        2           500        16.916  0:38.000
        3           750        19.428  0:57.428
        4          1000        28.957  1:26.385
        5          1250        46.119  2:12.504
        6          1500        98.823  3:51.327

      Split  Distance (m)  Split time (s)   Elapsed
          1           400          31.326  0:31.326
          2           800          30.984  1:02.310
          3          1200          58.881  2:01.191

      Stalled in the home straight of lap 7, 1512.6 m from the start, at 4:02.619.
      The rider slowed to below 1 m/s. There is no finishing time.

      """

    expect run_command("- --splits 400", input: plan) == CommandResult { exit_code: 1, stdout }
  })
}

test "a rider who stalls before the first split gets no table of splits" with scenarios {
  with_tool(() => {
    plan = race("1000", "power 0 1000; power 5 0")
    stdout = """
      Lap  Distance (m)  Lap time (s)   Elapsed
        1           250        29.470  0:29.470
        2           500        43.543  1:13.013
        3           750        86.229  2:39.242

      Stalled in the first bend of lap 4, 790.3 m from the start, at 3:09.547.
      The rider slowed to below 1 m/s. There is no finishing time.

      """

    expect run_command("- --splits 1000", input: plan) == CommandResult { exit_code: 1, stdout }
  })
}

test "a split is from 1 to 100000 m, with at most 3 decimals" with scenarios {
  with_tool(() => {
    for meters in ["0.5", "0.999", "0", "-125", "100000.001", "62.5001", "1km", "nan", ""] {
      refused = run_command("- --splits {meters}", input: example)
      expect refused.exit_code == 2 and refused.stdout == "" and refused.stderr.contains("--splits")
    }

    for meters in ["1", "100000", "62.501", "62.5000"] {
      expect run_command("steady.plan --splits {meters}").exit_code == 0
    }
  })
}

// The laps agree here, but a step is a large part of the first meter.
test "a split that halving the step moves too far gets the ride rejected" with scenarios {
  with_tool(() => {
    plan = race("200", "power 0 400")
    expect run_command("- --step 0.2", input: plan).exit_code == 0
    rejected = run_command("- --step 0.2 --splits 1", input: plan)
    expect rejected.exit_code == 3 and rejected.stdout == ""
    expect rejected.stderr.contains("halving the step moved the time for split 1 by ")
    expect run_command("- --step 0.1 --splits 1", input: plan).exit_code == 0
  })
}

test "splits add their table to a report, and change nothing else in it" with scenarios {
  with_tool(() => {
    command = each("-", "- --step 3 --tolerance 10")
    plan = race("1100", each("power 0 ?; target 2 40", "power 0 ?; target 1 40; power 41 0"))
    with_splits = run_command("{command} --splits {each("1", "26.35", "333.333")}", input: plan)
    (start, some(rest)) = with_splits.stdout.cut_text("Split  ") else panic("it has splits")
    ending = rest.cut_text("\n\n").1 else panic("a blank line follows them")
    expect CommandResult { ..with_splits, stdout: start + ending }
      == run_command(command, input: plan)
  })
}

test "a target that's out of reach gets no splits" with scenarios {
  with_tool(() => {
    plan = race("1000", "power 0 1000; power 12 ?; target 4 0:40")
    expect run_command("- --splits 125", input: plan) == run_command("-", input: plan)
  })
}

test "a rejection over a split comes before a target that's out of reach" with scenarios {
  with_tool(() => {
    plan = race("200", "power 0 400; power 15 ?; target 1 0:16")
    expect run_command("- --step 0.2", input: plan).exit_code == 4
    rejected = run_command("- --step 0.2 --splits 1", input: plan)
    expect rejected.exit_code == 3 and rejected.stdout == ""
    expect rejected.stderr.contains("halving the step moved the time for split 1 by")
  })
}
