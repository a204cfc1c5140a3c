import ./plans { pursuit }

const sample = """
  distance_m 4000
  straight_m 50
  bend_m 75
  mass_kg 80
  drag_area_m2 0.2
  rolling_resistance 0.002
  max_force_n 400
  power 0 950
  power 12.5 480
  """

fn sample_without(name: Str) -> Text {
  sample.lines().filter(line => not line.starts_with(name)).join("\n")
}

// Puts this figure on the first line.
fn sample_with(figure: Figure, value: Str) -> Text {
  "{figure.name} {value}\n{sample_without(figure.name)}"
}

expect parse(sample)
  == Request { plan: pursuit(950.0, [Stage { from: 12.5, watts: 480.0 }]), targets: [] }

expect parse(sample_with(:air_density_kg_m3, "1.1")).plan.rider.air_density == 1.1
expect parse(sample_with(:center_of_mass_m, "0.9")).plan.rider.height == 0.9

test "comments, blank lines, tabs, CR LF and a byte-order mark are ignored" {
  untidy = sample.replace(" ", " \t").replace("\n", " # note\r\n\r\n  ")
  expect parse("\u{feff}# Final\r\n{untidy}\r\n") == parse(sample)
}

test "each figure takes the range that its message gives, and nothing outside it" {
  figure = each(Figure.all)
  [low, "to", high, ..] = figure.allowed.cut(',').0.words().list() else panic("it's a range")
  _ = parse(sample_with(figure, low))
  _ = parse(sample_with(figure, high))

  below = (Meters.read(low) else panic("it's a number")) - 0.001
  value: Text = each(below.text(), "{high}.001", "", "1 1", "nan", "inf", "1e999", "0,5", "20kg")
  expect parse(sample_with(figure, value)) fails Mistake { line: 1, problem: :bad_value(figure) }
}

test "a length isn't silently rounded" {
  expect parse(sample_with(:bend_m, "72.2566")) fails Mistake {
    line: 1,
    problem: :bad_value(:bend_m),
  }
}

test "a figure with no default is required" {
  figure = each(Figure.all)
  if figure.default is none {
    expect parse(sample_without(figure.name)) fails Mistake {
      line: none,
      problem: :missing(figure),
    }
  }
}

test "a repeated or misspelled figure is refused" {
  expect parse("{sample}\nmass_kg 80") fails Mistake { line: 10, problem: :repeated(:mass_kg) }
  expect parse("{sample}\nair_density 1") fails Mistake {
    line: 10,
    problem: :unknown_name("air_density"),
  }
}

test "a schedule starts at the gun and moves forward" {
  figures = sample_without("power")
  expect parse(figures) fails Mistake { line: none, problem: :no_power }
  expect parse("{figures}\npower 1 500") fails Mistake { line: 8, problem: :first_power_is_late }
  expect parse("{sample}\npower {each("0", "12", "12.5")} 500") fails Mistake {
    line: 10,
    problem: :power_out_of_order,
  }
}

test "a power line needs a time and a power, both in range" {
  rest =
    each("", "20", "20 500 1", "20 -1", "20 100001", "-1 500", "1000001 500", "20s 500", "20 nan")
  expect parse("{sample}\npower {rest}") fails Mistake { line: 10, problem: :bad_power }
}

test "a time with more than 6 decimals is refused, not rounded" {
  expect parse("{sample}\npower 20.000001 500").plan.schedule.stages[2].from == 20.000001
  expect parse("{sample}\npower 20.0000001 500") fails Mistake { line: 10, problem: :bad_power }
}

test "a time may be minutes and seconds" {
  (clock, seconds) = each(
    ("0:13", "13"),
    ("1:06", "66"),
    ("01:59.999999", "119.999999"),
    ("60:00.50", "3600.5"),
    ("1:06.500000000000000000000", "66.5"),
    ("16666:40", "1000000"),
  )

  expect parse("{sample}\npower {clock} 500") == parse("{sample}\npower {seconds} 500")
}

const bad_clocks = [
  "1:6", "1:6.5", "1:006", "1:60", "1:", ":30", "1:00:00", "1.5:00", "1e1:00", "+1:00", "-0:30",
  "1:+6", "1:-6", "1:.5", "1:06.", "1:06.5e1", "1:06.+5", "1:06,5", "1:06.0000001", "16666:40.001",
  "153722867280:59", "9223372036854775807:00", "99999999999999999999:00",
]

test "minutes and seconds are refused unless they're M:SS and in range" {
  expect parse("{sample}\npower {each(bad_clocks)} 500") fails Mistake {
    line: 10,
    problem: :bad_power,
  }
}

type Gap = RaceTime where 0.000001 <= it <= 1000
type LaterStages = List<(Gap, Watts)> where it.size <= 100

test "any plan reads back exactly, wherever its figures stand among the power lines" (
  track: Track,
  distance: Distance,
  rider: Rider,
  first_watts: Watts,
  later: LaterStages,
  positions: [u8; 9],
) {
  var schedule = Schedule.new(first_watts), from: RaceTime = 0
  for (gap, watts) in later {
    from += gap
    expect schedule.add(Stage { from, watts })
  }

  var lines = schedule.stages.map(stage => "power {stage.from} {stage.watts}")
  figures: [Text; 9] = [
    "distance_m {distance}",
    "straight_m {track.straight}",
    "bend_m {track.bend}",
    "mass_kg {rider.mass}",
    "drag_area_m2 {rider.drag_area}",
    "rolling_resistance {rider.rolling_resistance}",
    "max_force_n {rider.max_force}",
    "air_density_kg_m3 {rider.air_density}",
    "center_of_mass_m {rider.height}",
  ]

  for i, figure in figures { lines.insert(Int(positions[i]) % (lines.size + 1), figure) }
  expect parse(lines.join("\n"))
    == Request { plan: Plan { track, distance, rider, schedule }, targets: [] }
}

test "a slip in any one line is refused at that line" {
  var lines: List<Text> = sample.lines().map(line => "{line}")
  at = each(0..9)
  (name, some(values)) = sample.lines()[at].cut(' ') else panic("each line has a value")
  lines[at] = each(
    "{name}",
    "{values}",
    "{name}{values}",
    "{name}={values}",
    "{name.upper_ascii()} {values}",
    "{name}s {values}",
    "{name} {values} 0",
    "{name} {values}O",
    "{name} {values},5",
    "{name} -1{values}",
    "{name} #{values}",
    "{name} {values} // note",
  )

  expect parse(lines.join("\n")) fails Mistake { line: at + 1, .. }
}

fn message_for(text: Str) -> Text {
  _ = parse(text) catch mistake { return mistake.message() }
  panic("the plan should have been refused")
}

test "each mistake says what to write" {
  figures = sample_without("power")
  expect message_for("\n# note\nweight 80")
    == "line 3: unknown name 'weight'. The names are distance_m, straight_m, bend_m, mass_kg, "
      + "drag_area_m2, rolling_resistance, max_force_n, air_density_kg_m3, center_of_mass_m, power and target"
  expect message_for(sample_with(:mass_kg, "5"))
    == "line 1: mass_kg needs one number from 10 to 1000"
  expect message_for(figures) == "there is no schedule. Add a line such as 'power 0 450'"
  expect message_for("power 0")
    == "line 1: expected 'power SECONDS WATTS', with 0 to 1000000 seconds (at most 6 decimals) "
      + "and 0 to 100000 watts. SECONDS may be M:SS, and WATTS may be ?"
  expect message_for("power 1 500") == "line 1: the first power line must be at 0 seconds"
  expect message_for("power 0 500\npower 0 400")
    == "line 2: each power line must be at a later time than the one before"
}

test "of several mistakes, one in a line's form or in the schedule comes before a figure's value" {
  expect parse("mass_kg 5\nweight 80\npower 1 500") fails Mistake { line: 2, .. }
  expect parse("mass_kg 5\npower 0 -1\nweight 80") fails Mistake { line: 2, problem: :bad_power }
  expect parse("mass_kg 5\ndistance_m 0") fails Mistake {
    line: 2,
    problem: :bad_value(:distance_m),
  }
}

// An editor shows these as two lines, and the second used to be dropped as part of the comment.
test "a comment that ends in a lone CR doesn't swallow the next line" {
  expect parse("{sample}\n# ease off\rpower 60 0") == parse("{sample}\npower 60 0")
  expect parse("{sample}\n# ease off\rpower 60") fails Mistake { line: 11, problem: :bad_power }
  expect parse("{sample.replace("\n", "\r\n")}\r\npower 60") fails Mistake { line: 10, .. }
}

// Some editors and note-taking apps put this character in for Shift+Return.
test "a comment that ends in a Unicode line separator doesn't swallow the next line" {
  expect parse("{sample}\n# ease off\u{2028}power 60 0") == parse("{sample}\npower 60 0")
}

// These are all of Unicode's mandatory line breaks (UAX #14).
table LineBreak       | text: Str {
  lf                  | "\n"
  cr_lf               | "\r\n"
  cr                  | "\r"
  vertical_tab        | "\u{b}"
  form_feed           | "\u{c}"
  next_line           | "\u{85}"
  line_separator      | "\u{2028}"
  paragraph_separator | "\u{2029}"
}

test "every line is read and counted, however the one before it ends" (
  endings: [(LineBreak, Bool); 9],
) {
  var text = ""
  for i, line in sample.lines() {
    (line_break, has_comment) = endings[i]
    text.add("{line}{if has_comment { " # café … 5 € " } else { "" }}{line_break.text}")
  }

  expect parse(text) == parse(sample)
  expect parse("{text}power 60") fails Mistake { line: 10, problem: :bad_power }
}

test "each target gets the ? before it, and a power line may share a target's time" {
  request = parse(
    "power 0 ?\ntarget 1 20.5\npower 20.5 400\npower 30 ?\npower 40 500\ntarget 16 16666:40\n"
      + sample_without("power")
  )
  expect request.plan.schedule.stages.map(stage => stage.from) == [0, 20.5, 30, 40]
  expect request.targets == [
    Target { line: 2, stage: 0, lap: 1, time: 20.5 },
    Target { line: 6, stage: 2, lap: 16, time: 1_000_000 },
  ]
}

test "a target needs a whole lap and a time, both in range" {
  rest = each(
    "",
    "4",
    "4 66 1",
    "0 66",
    "-4 66",
    "4.5 66",
    "? 66",
    "4 ?",
    "4 -66",
    "4 66.0001",
    "4 1:06.0001",
    "4 1000000.001",
    "4 1e15",
    "99999999999999999999 66",
  )
  expect parse("{sample}\npower 20 ?\ntarget {rest}") fails Mistake {
    line: 11,
    problem: :bad_target,
  }

  for clock in bad_clocks {
    expect parse("{sample}\npower 20 ?\ntarget 4 {clock}") fails Mistake {
      line: 11,
      problem: :bad_target,
    }
  }
}

test "a target's time is read exactly, and zeros at its end don't count" {
  (word, time): (Str, Instant) =
    each(("66.001", 66.001), ("1:06.9990000000", 66.999), ("999999.999", 999_999.999))
  expect parse("{sample}\npower 20 ?\ntarget 4 {word}").targets[0].time == time
}

test "a ? or a target that's out of place is refused at its line" {
  own_power = "each target needs a power line of its own before it, with ? for its watts"
  later_time = "a target must be at a later time than the power line before it"
  later_lap = "each target must be for a later lap than the one before"
  (lines, line, message): (Str, Int, Str) = each(
    ("target 1 30; power 0 ?", 1, own_power),
    ("power 0 500; target 1 30", 2, own_power),
    ("power 0 ?; target 1 30; power 30 500; target 2 50", 4, own_power),
    ("power 1 ?; target 1 30", 1, "the first power line must be at 0 seconds"),
    ("power 0 ?", 1, "this ? needs a target line after it"),
    ("power 0 ?; target 1 30; power 30 ?; power 40 500", 3, "this ? needs a target line after it"),
    (
      "power 0 ?; power 5 500; power 9 ?; target 1 30",
      3,
      "the previous ? needs a target line before this one",
    ),
    ("power 0 ?; target 1 0", 2, later_time),
    ("power 0 ?; power 30 500; target 1 30", 3, later_time),
    ("power 0 ?; target 1 30; power 30 ?; target 2 30", 4, later_time),
    (
      "power 0 ?; target 1 30; power 29.999999 500",
      3,
      "a power line can't be at an earlier time than the target before it",
    ),
    (
      "power 0 ?; target 1 30; power 30 500; power 30 400",
      4,
      "each power line must be at a later time than the one before",
    ),
    ("power 0 ?; target 2 30; power 30 ?; target 2 50", 4, later_lap),
    ("power 0 ?; target 2 30; power 30 ?; target 1 50", 4, later_lap),
    ("power 0 ?; target 17 30; power 30 ?; target 18 50", 2, "the race ends with lap 16"),
  )

  expect message_for("{lines.replace("; ", "\n")}\n{sample_without("power")}")
    == "line {line}: {message}"
}

test "a short last lap can have a target" {
  expect parse("{sample_with(:distance_m, "4000.001")}\npower 20 ?\ntarget 17 5:00").targets[0].lap
    == 17
}
