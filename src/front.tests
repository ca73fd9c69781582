import ./samples { front_of, front_with_walks, totals, totals_with_walks }

test "journeys that are each best at something all stay" {
  offers = [(30, 100, 2), (50, 60, 2), (60, 120, 1)]
  expect totals(front_of(offers).journeys) == offers
}

test "a tie or a worse journey is turned away" {
  offers = [(30, 100, 2), (30, 100, 2), (31, 100, 2), (30, 110, 2), (30, 100, 3)]
  expect totals(front_of(offers).journeys) == [(30, 100, 2)]
}

test "a better journey replaces all those that it beats" {
  offers = [(30, 100, 2), (50, 60, 2), (60, 120, 1), (30, 60, 2)]
  expect totals(front_of(offers).journeys) == [(60, 120, 1), (30, 60, 2)]
}

test "a worse journey stays if it walks less, and a tie goes to the one that walks least" {
  offers = [((30, 100, 2), 20), ((40, 110, 3), 5), ((30, 100, 2), 19), ((31, 100, 2), 19)]
  expect totals_with_walks(front_with_walks(offers).journeys)
    == [((40, 110, 3), 5), ((30, 100, 2), 19)]
}
