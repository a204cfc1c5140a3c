// Why a course stays in its laps as it's laid out.

part of track

// The course so far ends this many half millimeters from the start.
spec fn is_laid_out(course: [Stretch], lap_ends: [Meters], covered: Int) -> Bool {
  0 <= covered <= 200_000_000
    and start_of(course, course.size) == F64(covered) / 2000.0
    and moves_forward(course)
    and every i in 0..course.size { is_in_its_lap(course, i, lap_ends) }
}

proof fn further_is_no_less(near: Int, far: Int) {
  require 0 <= near <= far <= 200_000_000
  claim 0.0 <= F64(near) / 2000.0 <= F64(far) / 2000.0 <= 100_000.0
  claim if near < far { F64(near) / 2000.0 < F64(far) / 2000.0 }
}
