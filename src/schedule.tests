fn start_then_cruise() -> Schedule {
  var schedule = Schedule.new(900.0)
  expect schedule.add(Stage { from: 12.5, watts: 450.0 })
  schedule
}

test "a step stops at a change of power, and the last stage never ends" {
  schedule = start_then_cruise()
  expect schedule.step_from(0, 1) == Step { from: 0, to: 1, watts: 900.0 }
  expect schedule.step_from(12, 1) == Step { from: 12, to: 12.5, watts: 900.0 }
  expect schedule.step_from(12.5, 1) == Step { from: 12.5, to: 13.5, watts: 450.0 }
  expect schedule.step_from(5000, 1) == Step { from: 5000, to: 5001, watts: 450.0 }
}

test "a stage can't begin before the one above it, or at the same time" {
  var schedule = start_then_cruise()
  expect not schedule.add(Stage { from: each(0, 5, 12.5), watts: 100.0 })
  expect schedule == start_then_cruise()
}
