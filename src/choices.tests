import ./samples { front_with_walks, journey_with, journeys_of, totals_with_walks }

test "less walking doesn't save a beaten journey" {
  found = front_with_walks([((40, 100, 2), 0), ((30, 100, 2), 20), ((30, 110, 2), 5)])
  expect found.journeys.size == 3
  expect totals_with_walks(journeys_of(Choices.within(found, 20).all)) == [((30, 100, 2), 20)]
}

test "of journeys that tie, the one that walks least is chosen" {
  found = front_with_walks([((30, 100, 2), 20), ((30, 100, 2), 5), ((30, 100, 2), 10)])
  expect totals_with_walks(journeys_of(Choices.within(found, 20).all)) == [((30, 100, 2), 5)]
}

test "a journey over the limit beats nothing, and one that's exactly at it is allowed" {
  found = front_with_walks([((30, 100, 2), 20), ((40, 110, 3), 5)])
  expect totals_with_walks(journeys_of(Choices.within(found, 19).all)) == [((40, 110, 3), 5)]
  expect totals_with_walks(journeys_of(Choices.within(found, 5).all)) == [((40, 110, 3), 5)]
  expect Choices.within(found, 4).all == []
}

test "of those that tie on time, least walking wins, and then the first to arrive" {
  best = Choice { journey: journey_with(((40, 100, 2), 5)), time: 50 }
  rival = Choice { journey: journey_with(each(((30, 100, 2), 6), ((41, 100, 2), 5))), time: 50 }
  for offers in [[best, rival], [rival, best]] {
    var choices = Choices.new()
    for offered in offers { choices.offer(offered) }
    expect choices.all == [best]
  }
}
