// The oval, and a race on it as the stretches that the rider covers in turn. Lengths are measured
// where the wheels run, and are whole millimeters so that a race divides into laps exactly.

part proofs/course

import math { pi }

pub type Meters = Decimal(3)
pub type Distance = Meters where 0.001 <= it <= 100_000
pub type StraightLength = Meters where 0 <= it <= 100_000
pub type SplitLength = Meters where 1 <= it <= 100_000

// The shortest bend keeps a leaning body well clear of the bend's center.
pub type BendLength = Meters where 20 <= it <= 100_000
pub type Radius = F64 where 6.0 <= it <= 32_000.0

// Two equal straights, joined by two equal half circles.
pub data Track { straight: StraightLength, bend: BendLength }

pub table Place | description: Str    | is_bend: Bool {
  home_straight | "the home straight" | false
  first_bend    | "the first bend"    | true
  back_straight | "the back straight" | false
  second_bend   | "the second bend"   | true
}

// A part of the race that is all straight or all bend. `end` is in meters from the start.
pub data Stretch { place: Place, end: F64, ends_lap: Bool }

pub fn to_float(length: Meters) -> F64 { from_half_millimeters(2 * length.units) }

// A split only gets its lap's time if the two end at the very same float. So the ends of splits and
// of stretches must both be turned into meters here.
fn from_half_millimeters(count: Int) -> F64 { F64(count) / 2000.0 }

pub fn Track.lap_length(self) -> Meters { (@straight + @bend) * 2 }

pub fn Track.radius(self) -> Radius { to_float(@bend) / pi }

// Returns how far from the start each lap ends. Only the last lap can be short.
pub fn Track.lap_ends(self, distance: Distance) -> List<Meters> {
  claim result.size > 0 and result[result.size - 1] == distance
  claim every i in 0..result.size - 1 {
    result[i].units == (i + 1) * 2 * (@straight.units + @bend.units) and result[i] < distance
  }

  claim distance.units <= result.size * 2 * (@straight.units + @bend.units)

  ends_every(@lap_length(), distance)
}

// Returns how far from the start each split ends. With no length, there are no splits.
pub fn split_ends(length: SplitLength?, distance: Distance) -> List<Meters> {
  claim (length is none) == (result.size == 0)
  claim if length is some(each_split) {
    result[result.size - 1] == distance
      and distance.units <= result.size * each_split.units
      and every i in 0..result.size - 1 {
        result[i].units == (i + 1) * each_split.units and result[i] < distance
      }
  }

  claim every i in 0..result.size { 0.001 <= result[i] <= distance }
  claim every later in 0..result.size {
    every earlier in 0..later { result[earlier] <= result[later] }
  }

  if length is some(each_split) { ends_every(each_split, distance) } else { [] }
}

fn ends_every(length: Meters, distance: Distance) -> List<Meters> {
  require length > 0

  List.filled_by(
    distance.units.ceil_div(length.units),
    i => Meters.units(min((i + 1) * length.units, distance.units)),
  )
}

// Lays out a race that starts in the middle of the home straight, as a pursuit does.
pub fn Track.course(self, distance: Distance) -> List<Stretch> {
  claim is_course_for(result, @lap_ends(distance))
  claim moves_forward(result)

  // Counting in half millimeters keeps the middle of a straight exact.
  half_straight = @straight.units
  bend = 2 * @bend.units
  lap: [(Place, Int); 5] = [
    (:home_straight, half_straight),
    (:first_bend, bend),
    (:back_straight, 2 * half_straight),
    (:second_bend, bend),
    (:home_straight, half_straight),
  ]

  var course = List<Stretch>(), covered = 0
  lap_ends = @lap_ends(distance)
  for done, lap_end in lap_ends {
    invariant covered == if done == 0 { 0 } else { 2 * lap_ends[done - 1].units }
    invariant laps_in(course) == done

    // The stretches so far move forward, each in its own lap, and end at the last line.
    invariant is_laid_out(course, lap_ends, covered)

    line = 2 * lap_end.units
    spec start = covered
    prove start < line <= start + 4 * half_straight + 2 * bend
    for at, (place, length) in lap {
      invariant covered == min(start + lap[..at].sum(part => part.1), line)
      invariant laps_in(course) == if covered == line { done + 1 } else { done }
      invariant is_laid_out(course, lap_ends, covered)

      end = min(covered + length, line)
      if end > covered {
        course.push(Stretch { place, end: from_half_millimeters(end), ends_lap: end == line })
        proof {
          further_is_no_less(covered, end)
          further_is_no_less(end, line)
        }
      }

      covered = end
    }
  }

  course
}

pub spec fn laps_in(stretches: [Stretch]) -> Int { stretches.count(stretch => stretch.ends_lap) }

// Where a lap ends, in meters from the start. Laps are numbered from 1, so line 0 is the start.
pub spec fn line_at(lap_ends: [Meters], lap: Int) -> F64 {
  if 1 <= lap <= lap_ends.size and 0 <= lap_ends[lap - 1].units <= 100_000_000 {
    F64(2 * lap_ends[lap - 1].units) / 2000.0
  } else {
    0.0
  }
}

// Where a stretch begins, which is where the one before it ends.
pub spec fn start_of(course: [Stretch], i: Int) -> F64 {
  if 1 <= i <= course.size { course[i - 1].end } else { 0.0 }
}

// Each lap is ended by one stretch, exactly at its line, and nothing comes after the last lap.
pub spec fn is_course_for(course: [Stretch], lap_ends: [Meters]) -> Bool {
  laps_in(course) == lap_ends.size
    and every i in 0..course.size { is_in_its_lap(course, i, lap_ends) }
}

pub spec fn moves_forward(course: [Stretch]) -> Bool {
  every i in 0..course.size { start_of(course, i) < course[i].end }
}

pub spec fn is_in_its_lap(course: [Stretch], i: Int, lap_ends: [Meters]) -> Bool {
  require 0 <= i < course.size

  lap = laps_in(course[..i]) + 1
  line = line_at(lap_ends, lap)
  lap <= lap_ends.size
    and 0.0 <= line_at(lap_ends, lap - 1) <= start_of(course, i) <= course[i].end <= line <= 1e5
    and (not course[i].ends_lap or course[i].end == line)
}
