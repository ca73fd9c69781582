import ./samples { front_with_walks, totals_with_walks }

test "less walking doesn't save a beaten journey" {
  found = front_with_walks([((40, 100, 2), 0), ((30, 100, 2), 20), ((30, 110, 2), 5)])
  expect found.journeys.size == 3
  expect totals_with_walks(Choices.within(found, 20).journeys) == [((30, 100, 2), 20)]
}

test "of journeys that tie, the one that walks least is chosen" {
  found = front_with_walks([((30, 100, 2), 20), ((30, 100, 2), 5), ((30, 100, 2), 10)])
  expect totals_with_walks(Choices.within(found, 20).journeys) == [((30, 100, 2), 5)]
}

test "a journey over the limit beats nothing, and one that's exactly at it is allowed" {
  found = front_with_walks([((30, 100, 2), 20), ((40, 110, 3), 5)])
  expect totals_with_walks(Choices.within(found, 19).journeys) == [((40, 110, 3), 5)]
  expect totals_with_walks(Choices.within(found, 5).journeys) == [((40, 110, 3), 5)]
  expect Choices.within(found, 4).journeys == []
}
