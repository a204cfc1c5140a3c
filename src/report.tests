import ./pacing { Pacing, Target }
import ./plans { pursuit }
import ./schedule { RaceTime, Stage }
import ./verdict { judge }

const in_a_bend = Stall { cause: :slowed, time: 75.0004, meters: 301.26, place: :first_bend }

expect clock(0) == "0:00.000"
expect clock(milliseconds(59.9995)) == "1:00.000"
expect clock(milliseconds(59.999499999)) == "0:59.999"
expect clock(3_605_007) == "60:05.007"

test "lap times add up, even where each would round down alone" {
  run = Run { crossings: [20.0004, 40.0008, 60.0012], stall: none }
  expect results(run, [250, 500, 612.5], []) == """
    Lap  Distance (m)  Lap time (s)   Elapsed
      1           250        20.000  0:20.000
      2           500        20.001  0:40.001
      3         612.5        20.000  1:00.001

    Finished 612.5 m in 1:00.001
    """
}

test "a stall report has the completed laps, and says where it happened" {
  expect results(Run { crossings: [30], stall: in_a_bend }, [250, 500], []) == """
    Lap  Distance (m)  Lap time (s)   Elapsed
      1           250        30.000  0:30.000

    Stalled in the first bend of lap 2, 301.3 m from the start, at 1:15.000.
    The rider slowed to below 1 m/s. There is no finishing time.
    """
}

test "a rejection says what moved" {
  finished = Run {
    crossings: List.filled_by(16, i => Instant.units((i + 1) * 15_000_000_000)),
    stall: none,
  }

  expect rejection(
    :times(Shift { section: :lap, number: 3, measure: :duration, size: 0.0025 }, finished),
    0.001,
  )
    == "rejected as numerically unreliable: halving the step moved the time for lap 3 by 0.0025 s, "
      + "and the tolerance is 0.001 s. Try a smaller --step"
  expect rejection(
    :times(Shift { section: :lap, number: 16, measure: :elapsed_time, size: 2 }, finished),
    0,
  )
    == "rejected as numerically unreliable: halving the step moved the elapsed time at lap 16 by "
      + "2 s, and the tolerance is 0 s. Try a smaller --step"
}

test "a rejection over the times of a stalled ride tells its laps from its stall" {
  (lap, measure, name): (Int, verdict.Measure, Str) = each(
    (1, :duration, "the time for lap 1"),
    (2, :duration, "the time from the start of lap 2 to the stall"),
    (2, :elapsed_time, "the time of the stall"),
  )

  stalled = Run { crossings: [30], stall: in_a_bend }
  expect rejection(:times(Shift { section: :lap, number: lap, measure, size: 2 }, stalled), 1)
    == "rejected as numerically unreliable: halving the step moved {name} by 2 s, and the "
      + "tolerance is 1 s. With the step halved, the rider stalled in the first bend of lap 2, "
      + "301.3 m from the start, at 1:15.000. Try a smaller --step"
}

test "a rejection over a split names it, and still places a stall" {
  stalled = Run { crossings: [30], splits: [10, 20], stall: in_a_bend }
  shift = Shift { section: :split, number: 2, measure: :duration, size: 2 }
  (why, reason): (Disagreement, Str) = each(
    (
      :times(shift, stalled),
      "halving the step moved the time for split 2 by 2 s, and the tolerance is 1 s",
    ),
    (
      :times(Shift { ..shift, measure: :elapsed_time }, stalled),
      "halving the step moved the elapsed time at split 2 by 2 s, and the tolerance is 1 s",
    ),
    (:unmatched_split(2, stalled), "only the run with the step halved reached split 2"),
  )

  expect rejection(why, 1)
    == "rejected as numerically unreliable: {reason}. With the step halved, the rider stalled in "
      + "the first bend of lap 2, 301.3 m from the start, at 1:15.000. Try a smaller --step"
}

test "a rejection says where a doubtful stall was, and gives no finishing time" {
  finished = Run { crossings: [30, 80], stall: none }
  expect rejection(:endings(finished, Run { crossings: [30], stall: in_a_bend }), 0.001)
    == "rejected as numerically unreliable: the rider finished, but with the step halved stalled "
      + "in the first bend of lap 2, 301.26 m from the start, at 1:15.000. Try a smaller --step"
}

test "a found power has its start without trailing zeros, and its watts to one decimal" {
  target = Target { line: 9, stage: 1, lap: 4, time: 71.5 }
  expect powers([]) == ""
  expect powers([
    Found { target, from: 0, power: 0 },
    Found { target, from: 12.000001, power: 372.1 },
    Found { target: Target { ..target, lap: 220, time: 3600 }, from: 100, power: 3000 },
  ]) == """
    power 0 0.0  # lap 4 by 1:11.500
    power 12.000001 372.1  # lap 4 by 1:11.500
    power 100 3000.0  # lap 220 by 60:00.000


    """
}

// All that the coach is told about this run of a plan whose target is out of reach.
fn told_of_miss(paced: Pacing, run: Run) -> List<Text> {
  out_of_reach(paced.miss(run) else panic("a target is out of reach"), run)
}

test "a target that's out of reach gets its lap's time, and any stall is placed" {
  target = Target { line: 9, stage: 1, lap: 1, time: 20 }
  late = "line 9: out of reach: at 3000 W the rider ends lap 1 at 0:30.000"
  place = "stalled in the first bend of lap 2, 301.3 m from the start, at 1:15.000"
  stalled = Run { crossings: [30], stall: in_a_bend }
  plan = pursuit(950.0, [Stage { from: 12, watts: 3000.0 }])
  paced = Pacing { plan, found: [], out_of_reach: target }

  expect told_of_miss(paced, Run { crossings: [30, 80], stall: none }) == [late]
  expect told_of_miss(paced, stalled) == [late, "the rider then {place}"]
  expect told_of_miss(Pacing { ..paced, out_of_reach: Target { ..target, lap: 2 } }, stalled)
    == ["line 9: out of reach: at 3000 W the rider {place}"]
}

test "a stall at a change of power is on the power before it, to the nanosecond" {
  (time, watts_and_line): (Instant, (Str, Int)?) = each(
    (12, none),
    (12.000000001, ("3000.0", 7)),
    (20, ("3000.0", 7)),
    (20.000000001, none),
    (40, none),
    (40.000000001, ("0.0", 10)),
    (50, ("0.0", 10)),
  )

  stages: [(RaceTime, F64)] = [(12, 3000.0), (20, 0.0), (40, 0.0), (50, 3000.0)]
  missed = Target { line: 12, stage: 4, lap: 3, time: 60 }
  paced = Pacing {
    plan: pursuit(950.0, stages.map(((from, watts)) => Stage { from, watts })),
    found: [
      Found { target: Target { line: 7, stage: 1, lap: 1, time: 15 }, from: 12, power: 3000 },
      Found { target: Target { line: 10, stage: 3, lap: 2, time: 45 }, from: 40, power: 0 },
    ],
    out_of_reach: missed,
  }

  run = Run { crossings: [5, 10], stall: Stall { ..in_a_bend, time } }
  messages = told_of_miss(paced, run)
  expect messages[0].ends_with(", before this target's ? began")
  expect messages.get(1) == watts_and_line.map(((watts, line)) => {
    "the rider was then on {watts} W, found for the target on line {line}"
  })
}

// Reads back a time such as 19.825 or 4:11.545.
fn printed_milliseconds(time: Str) -> Int {
  (minutes, rest): (Str, Str) = if time.cut(':') is (before, some(after)) {
    (before, after)
  } else {
    ("0", time)
  }

  (whole, some(decimals)) = rest.cut('.') else panic("a time has decimals")
  expect decimals.size == 3
  number(minutes) * 60_000 + number(whole) * 1000 + number(decimals)
}

fn number(digits: Str) -> Int { digits.to_int() else panic("it's a number") }

fn laps_of_250_m(count: Size) -> List<Meters> {
  List.filled_by(count, i => Meters.units((i + 1) * 250_000))
}

test "the printed lap times add up to each printed elapsed time, and to the finishing time" (
  first: Instant,
  others: List<Instant>,
) {
  crossings = (others + [first]).sorted()
  lines = results(Run { crossings, stall: none }, laps_of_250_m(crossings.size), [])
  rows = lines.lines()
  expect rows.size == crossings.size + 3

  var total = 0
  for i, crossing in crossings {
    [lap, distance, lap_time, elapsed] = rows[i + 1].words().list() else panic("it has 4 columns")
    total += printed_milliseconds(lap_time)
    expect (number(lap), number(distance)) == (i + 1, (i + 1) * 250)
    expect printed_milliseconds(elapsed) == total
    expect (total * 1_000_000 - crossing.units).abs() <= 500_000
  }

  ["Finished", distance, "m", "in", time] =
    rows[rows.size - 1].words().list() else panic("the finish comes last")
  expect (number(distance), printed_milliseconds(time)) == (crossings.size * 250, total)
}

// All that the coach is told about these two runs, on a course of 250 m laps.
fn told(whole: Run, halved: Run, tolerance: Tolerance) -> Text {
  laps_begun = halved.crossings.size + if halved.stall is none { 0 } else { 1 }
  match judge(whole, halved, tolerance) {
    :accepted(run) => results(run, laps_of_250_m(laps_begun), [])
    :rejected(why) => rejection(why, tolerance)
  }
}

type Millimeters = Int where 0 <= it <= 10_000

test "whatever the verdict, a rider who stalls is told where, and gets no time for that lap" (
  laps: List<(Instant, Instant)>,
  first: Stall?,
  second: Stall,
  millimeters: Millimeters,
  tolerance: Tolerance,
) {
  stall = Stall { ..second, meters: F64(millimeters) / 1000.0 }
  whole = Run { crossings: laps.map(lap => lap.0).sorted(), stall: first }
  halved = Run { crossings: laps.map(lap => lap.1).sorted(), stall }
  lap = laps.size + 1

  text = told(whole, halved, tolerance)
  rest = text.cut_text("with the step halved").1 else text
  place =
    rest.cut_text(" in {stall.place.description} of lap {lap}, ").1 else panic("it says: {text}")
  expect place.cut(' ').0.to_float() is some(meters) and meters.is_near(stall.meters, 0.0501)
  expect not text.contains("lap {lap} by") and not text.contains("Finished")
}

type Nearby = Int where 0 <= it <= 200

test "runs that are rejected for ending differently are described differently" (
  millimeters: Millimeters,
  apart: (Nearby, Nearby),
  laps: (Bool, Bool),
  cause: ride.StallCause,
) {
  runs = [(apart.0, laps.0), (apart.1, laps.1)].map(((further, has_lap)) => Run {
    crossings: if has_lap { [5] } else { [] },
    stall: Stall { ..in_a_bend, cause, meters: F64(millimeters + further) / 1000.0 },
  })

  if told(runs[0], runs[1], 0).cut_text(", but with the step halved ") is (whole, some(halved)) {
    expect not whole.ends_with(halved.cut_text(". Try").0)
  }
}
