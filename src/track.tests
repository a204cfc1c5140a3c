const oval = Track { straight: 50, bend: 75 }

fn layout(track: Track, distance: Distance) -> List<(Place, F64, Bool)> {
  track.course(distance).map(stretch => (stretch.place, stretch.end, stretch.ends_lap))
}

expect oval.lap_ends(750) == [250, 500, 750]
expect oval.lap_ends(500.001) == [250, 500, 500.001]
expect oval.lap_ends(10) == [10]
expect split_ends(62.5, 200) == [62.5, 125, 187.5, 200]
expect split_ends(1000, 2000) == [1000, 2000]
expect split_ends(1000, 2000.001) == [1000, 2000, 2000.001]
expect split_ends(100_000, 0.001) == [0.001]
expect split_ends(none, 4000) == []
expect oval.radius().is_near(23.873241, 1e-6)

test "a race starts in the middle of the home straight, and can end in a bend" {
  expect layout(oval, 300) == [
    (:home_straight, 25.0, false),
    (:first_bend, 100.0, false),
    (:back_straight, 150.0, false),
    (:second_bend, 225.0, false),
    (:home_straight, 250.0, true),
    (:home_straight, 275.0, false),
    (:first_bend, 300.0, true),
  ]
}

test "a circle has only bends" {
  expect layout(Track { straight: 0, bend: 100 }, 200)
    == [(:first_bend, 100.0, false), (:second_bend, 200.0, true)]
}

test "a course always moves forward, and marks the end of each lap" (
  track: Track,
  distance: Distance,
) {
  course = track.course(distance)
  for i in 1..course.size { expect course[i - 1].end < course[i].end }
  expect course[course.size - 1].ends_lap
  expect course.filter(stretch => stretch.ends_lap).map(stretch => stretch.end)
    == track.lap_ends(distance).map(to_float)
}
