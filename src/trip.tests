fn departure(timing: Timing, time: Minutes) -> MinuteOfDay {
  Trip { from: 0, to: 1, timing, max_rides: 4 }.request_for(time).depart
}

test "only a deadline gives each choice its own leaving time" {
  expect departure(:leave_at(450), 44) == 450
  expect departure(:arrive_by(450), 44) == 406
  expect departure(:between(385, 450), 44) == 406
}

test "a choice may leave on an earlier day" {
  expect departure(:arrive_by(20), 20) == 0
  expect departure(:arrive_by(20), 21) == 1439
  expect departure(:arrive_by(20), 2 * 1440 + 21) == 1439
}
