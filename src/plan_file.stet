// Reads a coach's plan: a line of `NAME VALUE` for each figure, of `power SECONDS WATTS` for each
// stage of the schedule, and of `target LAP TIME` for each power that's a `?`. A # begins a
// comment.

import ./cornering { Height }
import ./motion { AirDensity, DragArea, Force, Mass, Rider, RollingResistance, Watts }
import ./pacing { Lap, Request, Target }
import ./ride { Instant, Plan }
import ./schedule { RaceTime, Schedule, Seconds, Stage }
import ./track { BendLength, Distance, Meters, StraightLength, Track }

pub table Figure     | default: Str? | allowed: Str {
  distance_m         | none          | "0.001 to 100000, with at most 3 decimals"
  straight_m         | none          | "0 to 100000, with at most 3 decimals"
  bend_m             | none          | "20 to 100000, with at most 3 decimals"
  mass_kg            | none          | "10 to 1000"
  drag_area_m2       | none          | "0 to 10"
  rolling_resistance | none          | "0 to 1"
  max_force_n        | none          | "0 to 100000"
  air_density_kg_m3  | "1.2"         | "0 to 10"
  center_of_mass_m   | "1"           | "0 to 2"
}

pub type Problem =
  | unknown_name(Text)
  | missing(Figure)
  | repeated(Figure)
  | bad_value(Figure)
  | no_power
  | bad_power
  | first_power_is_late
  | power_out_of_order
  | power_before_target
  | second_unknown
  | unknown_without_target
  | bad_target
  | target_without_unknown
  | target_out_of_order
  | lap_out_of_order
  | lap_after_finish(last_lap: Int)

// The line is none where the mistake is that something is missing.
pub data Mistake { line: Int?, problem: Problem }

pub fn Mistake.message(self) -> Text {
  what: Text = match @problem {
    :unknown_name(name) => {
      names = Figure.all.map(figure => figure.name).join(", ")
      "unknown name '{name}'. The names are {names}, power and target"
    }
    :missing(figure) => "{figure.name} is missing"
    :repeated(figure) => "{figure.name} is given twice"
    :bad_value(figure) => "{figure.name} needs one number from {figure.allowed}"
    :no_power => "there is no schedule. Add a line such as 'power 0 450'"
    :bad_power => "expected 'power SECONDS WATTS', with 0 to 1000000 seconds (at most 6 decimals) and 0 to 100000 watts. SECONDS may be M:SS, and WATTS may be ?"
    :first_power_is_late => "the first power line must be at 0 seconds"
    :power_out_of_order => "each power line must be at a later time than the one before"
    :power_before_target => "a power line can't be at an earlier time than the target before it"
    :second_unknown => "the previous ? needs a target line before this one"
    :unknown_without_target => "this ? needs a target line after it"
    :bad_target => "expected 'target LAP TIME', with a whole lap from 1 and up to 1000000 seconds (at most 3 decimals). TIME may be M:SS"
    :target_without_unknown =>
      "each target needs a power line of its own before it, with ? for its watts"
    :target_out_of_order => "a target must be at a later time than the power line before it"
    :lap_out_of_order => "each target must be for a later lap than the one before"
    :lap_after_finish(last_lap) => "the race ends with lap {last_lap}"
  }

  if @line is some(line) { "line {line}: {what}" } else { what }
}

pub fn parse(text: Str) -> Request {
  var figures = Figures {}
  var timeline = Timeline {}

  for index, content in with_plain_line_ends(text.trim_prefix("\u{feff}")).lines() {
    line = index + 1
    words = content.cut('#').0.words().list()
    name = words.first() else continue
    if name == "power" {
      timeline.add_power(words[1..], line)
    } else if name == "target" {
      timeline.add_target(words[1..], line)
    } else {
      figure = Figure.from_name(name) else fail Mistake { line, problem: :unknown_name(name) }
      [_, value] = words else fail Mistake { line, problem: :bad_value(figure) }
      if figures.given.has(figure) { fail Mistake { line, problem: :repeated(figure) } }
      figures.given[figure] = Entry { line, value }
    }
  }

  if timeline.unknown is some(unknown) {
    fail Mistake { line: unknown.line, problem: :unknown_without_target }
  }

  plan = Plan {
    distance: figures.value(:distance_m, word => Distance.of(try Meters.read(word))),
    track: Track {
      straight: figures.value(:straight_m, word => StraightLength.of(try Meters.read(word))),
      bend: figures.value(:bend_m, word => BendLength.of(try Meters.read(word))),
    },
    rider: Rider {
      mass: figures.value(:mass_kg, word => Mass.of(try word.to_float())),
      drag_area: figures.value(:drag_area_m2, word => DragArea.of(try word.to_float())),
      rolling_resistance: figures.value(
        :rolling_resistance,
        word => RollingResistance.of(try word.to_float()),
      ),
      max_force: figures.value(:max_force_n, word => Force.of(try word.to_float())),
      air_density: figures.value(:air_density_kg_m3, word => AirDensity.of(try word.to_float())),
      height: figures.value(:center_of_mass_m, word => Height.of(try word.to_float())),
    },
    schedule: timeline.schedule else fail Mistake { line: none, problem: :no_power },
  }

  last_lap = plan.track.lap_ends(plan.distance).size
  if timeline.targets.first_where(it => it.lap > last_lap) is some(target) {
    fail Mistake { line: target.line, problem: :lap_after_finish(last_lap) }
  }

  Request { plan, targets: timeline.targets }
}

// Each of Unicode's line breaks ends a line, or a comment could hide what an editor shows below it.
fn with_plain_line_ends(text: Str) -> Text {
  var plain: Text = text
  for line_break in ["\r\n", "\r", "\u{b}", "\u{c}", "\u{85}", "\u{2028}", "\u{2029}"] {
    plain = plain.replace(line_break, "\n")
  }

  plain
}

// The power and target lines so far. `unknown` is a `?` that has no target yet.
type Timeline { schedule: Schedule? = none, targets: List<Target> = [], unknown: Unknown? = none }
type Unknown { line: Int, stage: Size }

fn Timeline.add_power(edit self, words: [Str], line: Int) {
  (from, watts) = parse_power(words) else fail Mistake { line, problem: :bad_power }
  stage = @schedule?.stages.size else 0

  // The search replaces the 0 W that stands in for a `?`.
  @add_stage(Stage { from, watts: watts else 0.0 }, line)
  if watts is none {
    if @unknown is not none { fail Mistake { line, problem: :second_unknown } }
    @unknown = Unknown { line, stage }
  }
}

// The first stage begins at the gun. Each other begins after the one before it, and no earlier than
// the last target.
fn Timeline.add_stage(edit self, stage: Stage, line: Int) {
  if edit @schedule is some(so_far) {
    if not so_far.add(stage) { fail Mistake { line, problem: :power_out_of_order } }
  } else {
    if stage.from != 0 { fail Mistake { line, problem: :first_power_is_late } }
    @schedule = Schedule.new(stage.watts)
  }

  if @targets.last() is some(target) and ride.to_instant(stage.from) < target.time {
    fail Mistake { line, problem: :power_before_target }
  }
}

fn Timeline.add_target(edit self, words: [Str], line: Int) {
  (lap, time) = parse_target(words) else fail Mistake { line, problem: :bad_target }
  unknown = @unknown.take() else fail Mistake { line, problem: :target_without_unknown }
  if @schedule is some(so_far)
      and time <= ride.to_instant(so_far.stages[so_far.stages.size - 1].from) {
    fail Mistake { line, problem: :target_out_of_order }
  }

  if @targets.last() is some(previous) and lap <= previous.lap {
    fail Mistake { line, problem: :lap_out_of_order }
  }

  @targets.push(Target { line, stage: unknown.stage, lap, time })
}

// The watts are none for a `?`.
fn parse_power(words: [Str]) -> (RaceTime, Watts?)? {
  [time, watts] = words else return none
  from = try parse_time(time)
  if watts == "?" { return (from, none) }
  (from, some(try Watts.of(try watts.to_float())))
}

fn parse_target(words: [Str]) -> (Lap, Instant)? {
  [lap, time] = words else return none
  deadline = try parse_time(time)

  // A target is printed to the millisecond, so a finer one is refused.
  if deadline % 0.001 != 0 { return none }
  (try Lap.of(try lap.parse_digits(10)), ride.to_instant(deadline))
}

// Reads seconds or M:SS exactly. A time with more than 6 decimals is refused, and never rounded.
// It's inline because a plan can have a great many power lines.
inline fn parse_time(word: Str) -> RaceTime? {
  (minutes, some(seconds)) = word.cut(':') else return RaceTime.of(try Seconds.read(word))
  (whole, decimals) = seconds.cut('.')
  if whole.size != 2 or (try whole.parse_digits(10)) >= 60 { return none }
  if decimals is some(digits) and (digits.is_empty() or digits.bytes.any(c => not c.is_digit())) {
    return none
  }

  count = try minutes.parse_digits(10)
  whole_minutes = Seconds.units(try count.checked_mul(one_minute.units))
  RaceTime.of(try whole_minutes.checked_add(try Seconds.read(seconds)))
}

const one_minute: Seconds = 60

type Entry { line: Int?, value: Text }
type Figures { given: Map<Figure, Entry> = Map() }

fn Figures.entry(self, figure: Figure) -> Entry {
  if @given.get(figure) is some(entry) { return entry }
  Entry {
    line: none,
    value: figure.default else fail Mistake { line: none, problem: :missing(figure) },
  }
}

// `parse_value` returns none for a word that isn't a number in the figure's range.
fn Figures.value<T: Owned>(self, figure: Figure, parse_value: fn(Str) -> T?) -> T {
  entry = @entry(figure)
  parse_value(entry.value) else fail Mistake { line: entry.line, problem: :bad_value(figure) }
}
