import ./samples { Totals, front_of, journey_with, journeys_of, totals }

test "less walking doesn't save a beaten journey" {
  found = front_of([
    Totals { minutes: 40, fare: 100, rides: 2 },
    Totals { minutes: 30, fare: 100, rides: 2, walking: 20 },
    Totals { minutes: 30, fare: 110, rides: 2, walking: 5 },
  ])
  expect found.journeys.size == 3
  expect totals(journeys_of(Choices.within(found, 20).all))
    == [Totals { minutes: 30, fare: 100, rides: 2, walking: 20 }]
}

test "of journeys that tie, the one that walks least is chosen" {
  found = front_of([
    Totals { minutes: 30, fare: 100, rides: 2, walking: 20 },
    Totals { minutes: 30, fare: 100, rides: 2, walking: 5 },
    Totals { minutes: 30, fare: 100, rides: 2, walking: 10 },
  ])
  expect totals(journeys_of(Choices.within(found, 20).all))
    == [Totals { minutes: 30, fare: 100, rides: 2, walking: 5 }]
}

test "a journey over the limit beats nothing, and one that's exactly at it is allowed" {
  found = front_of([
    Totals { minutes: 30, fare: 100, rides: 2, walking: 20 },
    Totals { minutes: 40, fare: 110, rides: 3, walking: 5 },
  ])
  expect totals(journeys_of(Choices.within(found, 19).all))
    == [Totals { minutes: 40, fare: 110, rides: 3, walking: 5 }]
  expect totals(journeys_of(Choices.within(found, 5).all))
    == [Totals { minutes: 40, fare: 110, rides: 3, walking: 5 }]
  expect Choices.within(found, 4).all == []
}

test "of those that tie on time, least walking wins, and then the first to arrive" {
  winner = Totals { minutes: 40, fare: 100, rides: 2, walking: 5 }
  loser = each(Totals { ..winner, minutes: 30, walking: 6 }, Totals { ..winner, minutes: 41 })
  best = Choice { journey: journey_with(winner), time: 50 }
  rival = Choice { journey: journey_with(loser), time: 50 }
  for offers in [[best, rival], [rival, best]] {
    var choices = Choices.new()
    for offered in offers { choices.offer(offered) }
    expect choices.all == [best]
  }
}
