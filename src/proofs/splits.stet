// Why the splits keep up with a Ride, and get the laps' times on the laps' lines.

part of ride

// With this many stretches done, the splits that end in them are timed, and none past the next.
spec fn splits_keep_up(
  course: [Stretch],
  done: Int,
  crossings: [Instant],
  ends: [F64],
  splits: [Instant],
) -> Bool {
  0 <= done <= course.size
    and splits.size <= ends.size
    and (every i in splits.size..ends.size { start_of(course, done) < ends[i] })
    and (done == course.size or every i in 0..splits.size { ends[i] < course[done].end })
    and every k in 0..done {
      every i in 0..ends.size {
        if course[k].ends_lap and ends[i] == course[k].end {
          i < splits.size and crossings.get(laps_in(course[..k])) == some(splits[i])
        }
      }
    }
}

spec fn Ride.has_splits_up_to_date(self) -> Bool {
  track.moves_forward(@course)
    and split_ends_are_in_order(@split_ends)
    and splits_keep_up(@course, @stretches_done, @crossings, @split_ends, @splits)
}

spec fn split_ends_are_in_order(ends: [F64]) -> Bool {
  (every i in 0..ends.size { 0.0 < ends[i] <= longest_race }) and every later in 0..ends.size {
    every earlier in 0..later { ends[earlier] <= ends[later] }
  }
}

// `after` is `before` with the splits that a motion reaches. If it gets to the end of the stretch,
// that's all of them up to there, and one that ends there has the time of arrival.
spec fn are_timed_to(
  ends: [F64],
  before: [Instant],
  after: [Instant],
  stretch_end: F64,
  arrival: F64?,
) -> Bool {
  before.size <= after.size <= ends.size
    and (every i in 0..before.size { after[i] == before[i] })
    and (every i in before.size..after.size {
      ends[i] < stretch_end
        or (ends[i] == stretch_end
          and arrival is some(time)
          and (time * 1e9).round().to_int() == some(after[i].units))
    })
    and (arrival is none or after.size == ends.size or stretch_end < ends[after.size])
}

proof fn splits_keep_up_within_stretch(before: Ride, splits: [Instant]) {
  require before.has_splits_up_to_date(), before.stretches_done < before.course.size

  spec done = before.stretches_done

  require are_timed_to(before.split_ends, before.splits, splits, before.course[done].end, none)

  claim splits_keep_up(before.course, done, before.crossings, before.split_ends, splits)
}

proof fn splits_keep_up_past_stretch(
  before: Ride,
  splits: [Instant],
  crossings: [Instant],
  arrival: F64,
) {
  require before.has_splits_up_to_date(), before.stretches_done < before.course.size

  spec done = before.stretches_done
  spec laps = before.crossings.size

  require stretches_are_in_order(before.course)
  require laps == laps_in(before.course[..done])
  require laps <= crossings.size, crossings[..laps] == before.crossings
  require if before.course[done].ends_lap {
    laps < crossings.size and (arrival * 1e9).round().to_int() == some(crossings[laps].units)
  }

  require are_timed_to(before.split_ends, before.splits, splits, before.course[done].end, arrival)

  claim splits_keep_up(before.course, done + 1, crossings, before.split_ends, splits)
}

proof fn floats_stay_in_order(ends: [Meters]) {
  require every i in 0..ends.size { 0.001 <= ends[i] <= 100_000 }
  require every later in 0..ends.size {
    every earlier in 0..later { ends[earlier] <= ends[later] }
  }

  claim split_ends_are_in_order(ends.map(track.to_float))
}

// Returns which stretch ends the lap that has this many before it.
spec fn stretch_ending(course: [Stretch], lap: Int) -> Int {
  claim if 0 <= lap < laps_in(course) {
    0 <= result < course.size and course[result].ends_lap and laps_in(course[..result]) == lap
  }

  if course.is_empty() { return 0 }
  last = course.size - 1
  if lap < laps_in(course[..last]) { stretch_ending(course[..last], lap) } else { last }
}

proof fn split_has_its_laps_time(ride: Ride, lap_ends: [Meters], lap: Int, split: Int) {
  require ride.is_on_course(), track.is_course_for(ride.course, lap_ends)
  require 0 <= lap < ride.crossings.size, 0 <= split < ride.split_ends.size
  require lap < lap_ends.size, 0.001 <= lap_ends[lap] <= 100_000
  require ride.split_ends[split] == track.to_float(lap_ends[lap])
  claim ride.splits.get(split) == some(ride.crossings[lap])

  spec k = stretch_ending(ride.course[..ride.stretches_done], lap)
  prove laps_in(ride.course[..k]) == lap and track.is_in_its_lap(ride.course, k, lap_ends)
}
