import ./samples { front_of, totals }

test "journeys that are each best at something all stay" {
  offers = [(30, 100, 2), (50, 60, 2), (60, 120, 1)]
  expect totals(front_of(offers).journeys) == offers
}

test "a tie or a worse journey is turned away" {
  offers = [(30, 100, 2), (30, 100, 2), (31, 100, 2), (30, 110, 2), (30, 100, 3)]
  expect totals(front_of(offers).journeys) == [(30, 100, 2)]
}

test "a better journey replaces all those that it beats" {
  offers = [(30, 100, 2), (50, 60, 2), (60, 120, 1), (30, 60, 2)]
  expect totals(front_of(offers).journeys) == [(60, 120, 1), (30, 60, 2)]
}
