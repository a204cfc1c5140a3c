import ./plans { pursuit }

const sample = """
  distance_m 4000
  straight_m 50
  bend_m 75
  mass_kg 80
  drag_area_m2 0.2
  rolling_resistance 0.002
  max_force_n 400
  power 0 950
  power 12.5 480
  """

fn sample_without(name: Str) -> Text {
  sample.lines().filter(line => not line.starts_with(name)).join("\n")
}

// Puts this figure on the first line.
fn sample_with(figure: Figure, value: Str) -> Text {
  "{figure.name} {value}\n{sample_without(figure.name)}"
}

expect parse(sample) == pursuit(950.0, [Stage { from: 12.5, watts: 480.0 }])
expect parse(sample_with(:air_density_kg_m3, "1.1")).rider.air_density == 1.1
expect parse(sample_with(:center_of_mass_m, "0.9")).rider.height == 0.9

test "comments, blank lines, tabs, CR LF and a byte-order mark are ignored" {
  untidy = sample.replace(" ", " \t").replace("\n", " # note\r\n\r\n  ")
  expect parse("\u{feff}# Final\r\n{untidy}\r\n") == parse(sample)
}

test "each figure takes the range that its message gives, and nothing outside it" {
  figure = each(Figure.all)
  [low, "to", high, ..] = figure.allowed.cut(',').0.words().list() else panic("it's a range")
  _ = parse(sample_with(figure, low))
  _ = parse(sample_with(figure, high))

  below = (Meters.read(low) else panic("it's a number")) - 0.001
  value: Text = each(below.text(), "{high}.001", "", "1 1", "nan", "inf", "1e999", "0,5", "20kg")
  expect parse(sample_with(figure, value)) fails Mistake { line: 1, problem: :bad_value(figure) }
}

test "a length isn't silently rounded" {
  expect parse(sample_with(:bend_m, "72.2566")) fails Mistake {
    line: 1,
    problem: :bad_value(:bend_m),
  }
}

test "a figure with no default is required" {
  figure = each(Figure.all)
  if figure.default is none {
    expect parse(sample_without(figure.name)) fails Mistake {
      line: none,
      problem: :missing(figure),
    }
  }
}

test "a repeated or misspelled figure is refused" {
  expect parse("{sample}\nmass_kg 80") fails Mistake { line: 10, problem: :repeated(:mass_kg) }
  expect parse("{sample}\nair_density 1") fails Mistake {
    line: 10,
    problem: :unknown_name("air_density"),
  }
}

test "a schedule starts at the gun and moves forward" {
  figures = sample_without("power")
  expect parse(figures) fails Mistake { line: none, problem: :no_power }
  expect parse("{figures}\npower 1 500") fails Mistake { line: 8, problem: :first_power_is_late }
  expect parse("{sample}\npower {each("0", "12", "12.5")} 500") fails Mistake {
    line: 10,
    problem: :power_out_of_order,
  }
}

test "a power line needs a time and a power, both in range" {
  rest =
    each("", "20", "20 500 1", "20 -1", "20 100001", "-1 500", "1000001 500", "20s 500", "20 nan")
  expect parse("{sample}\npower {rest}") fails Mistake { line: 10, problem: :bad_power }
}
