// The oval, and a race on it as the stretches that the rider covers in turn. Lengths are measured
// where the wheels run, and are whole millimeters so that a race divides into laps exactly.

import math { pi }

pub type Meters = Decimal(3)
pub type Distance = Meters where 0.001 <= it <= 100_000
pub type StraightLength = Meters where 0 <= it <= 100_000

// The shortest bend keeps a leaning body well clear of the bend's center.
pub type BendLength = Meters where 20 <= it <= 100_000
pub type Radius = F64 where 6.0 <= it <= 32_000.0

// Two equal straights, joined by two equal half circles.
pub data Track { straight: StraightLength, bend: BendLength }

pub table Place | description: Str    | is_bend: Bool {
  home_straight | "the home straight" | false
  first_bend    | "the first bend"    | true
  back_straight | "the back straight" | false
  second_bend   | "the second bend"   | true
}

// A part of the race that is all straight or all bend. `end` is in meters from the start.
pub data Stretch { place: Place, end: F64, ends_lap: Bool }

pub fn to_float(length: Meters) -> F64 { F64(length.units) / 1000.0 }

pub fn Track.lap_length(self) -> Meters { (@straight + @bend) * 2 }

pub fn Track.radius(self) -> Radius { to_float(@bend) / pi }

// Returns how far from the start each lap ends. Only the last lap can be short.
pub fn Track.lap_ends(self, distance: Distance) -> List<Meters> {
  claim result.size > 0 and result[result.size - 1] == distance
  claim every i in 0..result.size - 1 {
    result[i].units == (i + 1) * 2 * (@straight.units + @bend.units) and result[i] < distance
  }

  claim distance.units <= result.size * 2 * (@straight.units + @bend.units)

  lap = @lap_length().units
  List.filled_by(
    distance.units.ceil_div(lap),
    i => Meters.units(min((i + 1) * lap, distance.units)),
  )
}

// Lays out a race that starts in the middle of the home straight, as a pursuit does.
pub fn Track.course(self, distance: Distance) -> List<Stretch> {
  // Counting in half millimeters keeps the middle of a straight exact.
  half_straight = @straight.units
  bend = 2 * @bend.units
  lap: [(Place, Int); 5] = [
    (:home_straight, half_straight),
    (:first_bend, bend),
    (:back_straight, 2 * half_straight),
    (:second_bend, bend),
    (:home_straight, half_straight),
  ]

  var course = List<Stretch>(), covered = 0
  for lap_end in @lap_ends(distance) {
    line = 2 * lap_end.units
    for (place, length) in lap {
      end = min(covered + length, line)
      if end > covered {
        course.push(Stretch { place, end: F64(end) / 2000.0, ends_lap: end == line })
      }

      covered = end
    }
  }

  course
}
