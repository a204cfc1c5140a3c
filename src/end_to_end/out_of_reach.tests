// What a coach is told about a target that 3000 W misses.

import server/scenarios { CommandResult, run_command }
import ../main { race, with_tool }
import ../pacing
import ../plan_file
import ../ride { Instant }
import ../verdict

fn out_of_reach(messages: [Str]) -> CommandResult {
  CommandResult { exit_code: 4, stderr: messages.map(message => "pursuit: {message}\n").join("") }
}

test "a target that's out of reach prints only how 3000 W misses it" with scenarios {
  with_tool(() => {
    expect run_command("-", input: race("1000", "power 0 1000; power 12 ?; target 4 0:40"))
      == CommandResult {
        exit_code: 4,
        stderr: "pursuit: line 12: out of reach: at 3000 W the rider ends lap 4 at 0:44.655\n",
      }
  })
}

test "a stall after a target that's out of reach is still placed" with scenarios {
  with_tool(() => {
    by_hand =
      run_command("-", input: race("4000", "power 0 3000; power 10 3000; power 20 0")).stdout
    place = (by_hand.cut_text("Stalled ").1 else panic("it stalls")).cut_text(".\n").0
    time = by_hand.lines()[1].words().last() else panic("it's a lap")
    plan = race("4000", "power 0 ?; target 1 10; power 10 ?; power 20 0; target 2 60")
    expect run_command("-", input: plan) == CommandResult {
      exit_code: 4,
      stderr: "pursuit: line 11: out of reach: at 3000 W the rider ends lap 1 at {time}\n"
        + "pursuit: the rider then stalled {place}\n",
    }
  })
}

test "a stall on a later power that the coach gave gets a second line" with scenarios {
  with_tool(() => {
    plan = race("4000", "power 0 ?; target 1 0:10; power 20 0")
    expect run_command("-", input: plan) == out_of_reach([
      "line 11: out of reach: at 3000 W the rider ends lap 1 at 0:13.694",
      "the rider then stalled in the first bend of lap 8, 1838.2 m from the start, at 4:03.972",
    ])
  })
}

test "a stall on a power that was found for an earlier target names that power" with scenarios {
  with_tool(() => {
    coasting = race("4000", "power 0 1000; power 12 ?; target 1 0:25; power 4:00 ?; target 16 9:00")
    expect run_command("-", input: coasting) == out_of_reach([
      "line 14: out of reach: the rider stalled in the back straight of lap 5, 1130.3 m from the start, at 3:35.925, before this target's ? began",
      "the rider was then on 0.0 W, found for the target on line 12",
    ])

    creeping = race(
      "4000",
      "power 0 1000; power 5 ?; target 1 0:40; power 4:00 ?; target 16 9:00",
      rolling_resistance: "0.015",
    )
    expect run_command("-", input: creeping) == out_of_reach([
      "line 14: out of reach: the rider stalled in the first bend of lap 2, 282.9 m from the start, at 0:56.612, before this target's ? began",
      "the rider was then on 4.1 W, found for the target on line 12",
    ])
  })
}

test "a stall on a power that the coach gave isn't blamed on a later ?" with scenarios {
  with_tool(() => {
    plan = race("1000", "power 0 1000; power 5 0; power 5:00 ?; target 4 6:00")
    expect run_command("-", input: plan) == out_of_reach([
      "line 13: out of reach: the rider stalled in the first bend of lap 4, 790.3 m from the start, at 3:09.547, before this target's ? began",
    ])
  })
}

test "a stall at the very time of a ? comes before it" with scenarios {
  with_tool(() => {
    stalled = "the rider stalled in the home straight of lap 1, 0.0 m from the start, at 0:10.000"
    expect run_command("-", input: race("4000", "power 0 0; power 10 ?; target 1 1:00"))
      == out_of_reach(["line 12: out of reach: {stalled}, before this target's ? began"])
    expect run_command("-", input: race("4000", "power 0 0; power 9.999 ?; target 1 1:00"))
      == out_of_reach(["line 12: out of reach: at 3000 W {stalled}"])
  })
}

// A power line that lasts for some tens of seconds. A `?` has a target at its end, `laps` further
// on.
table Effort  | watts: Str | laps: Int {
  easy_target | "?"        | 1
  hard_target | "?"        | 6
  coast       | "0"        | 0
  creep       | "5"        | 0
  sprint      | "1000"     | 0
}

type Tens = Int where 1 <= it <= 6
data Spell { effort: Effort, tens: Tens }
type Spells = List<Spell> where it.size <= 6

// When a power line begins, and if it's a `?`, the line that its target is on.
data PowerLine { from: Instant, target_line: Int? }

// On these short, rough laps, a rider who eases off stalls within a spell or two.
fn plan_of(spells: [Spell]) -> (Text, List<PowerLine>) {
  var plan = race("2000", "", straight_m: "0", bend_m: "20", rolling_resistance: "0.05")
  var lines = List<PowerLine>(), seconds = 0, lap = 0
  for spell in spells {
    var line = PowerLine { from: Instant.units(seconds * 1_000_000_000), target_line: none }
    plan.add("power {seconds} {spell.effort.watts}\n")
    seconds += spell.tens * 10
    if spell.effort.laps > 0 {
      lap += spell.effort.laps
      plan.add("target {lap} {seconds}\n")
      line.target_line = plan.lines().size
    }

    lines.push(line)
  }

  (plan, lines)
}

test "a missed target is only blamed on a power that the rider rode" (spells: Spells)
    with scenarios {
  with_tool(() => {
    opening = Spell { effort: each(Effort.all), tens: 1 }
    (plan, lines) = plan_of([opening] + spells + [Spell { effort: :hard_target, tens: 1 }])
    paced = pacing.find_powers(plan_file.parse(plan), 0.1)
    missed = paced.out_of_reach else return
    if verdict.assess(paced.plan, 0.1, 100) is :rejected(_) { return }

    told = run_command("- --step 0.1 --tolerance 100", input: plan)
    stall = ride.simulate_ride(paced.plan, 0.1, :halved).stall
    ridden = lines.filter(line => line.from < (stall?.time else 1_000_000))
    messages = told.stderr.lines()
    start = "pursuit: line {missed.line}: out of reach:"
    expect told.exit_code == 4 and told.stdout == ""

    if ridden.any(line => line.target_line == some(missed.line)) {
      expect messages[0].starts_with("{start} at 3000 W the rider ")
      expect not told.stderr.contains("began") and not told.stderr.contains("found for")
      return
    }

    expect messages[0].starts_with("{start} the rider stalled in ")
    expect messages[0].ends_with(", before this target's ? began")
    if ridden.last()?.target_line is some(line) {
      watts = paced.plan.schedule.stages[ridden.size - 1].watts.to_fixed(1)
      expect messages.size == 2
      expect messages[1]
        == "pursuit: the rider was then on {watts} W, found for the target on line {line}"
    } else {
      expect messages.size == 1
    }
  })
}
