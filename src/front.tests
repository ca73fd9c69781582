import ./samples { Totals, front_of, totals }

test "journeys that are each best at something all stay" {
  offers = [
    Totals { minutes: 30, fare: 100, rides: 2 },
    Totals { minutes: 50, fare: 60, rides: 2 },
    Totals { minutes: 60, fare: 120, rides: 1 },
  ]
  expect totals(front_of(offers).journeys) == offers
}

test "a tie or a worse journey is turned away" {
  offers = [
    Totals { minutes: 30, fare: 100, rides: 2 },
    Totals { minutes: 30, fare: 100, rides: 2 },
    Totals { minutes: 31, fare: 100, rides: 2 },
    Totals { minutes: 30, fare: 110, rides: 2 },
    Totals { minutes: 30, fare: 100, rides: 3 },
  ]
  expect totals(front_of(offers).journeys) == [Totals { minutes: 30, fare: 100, rides: 2 }]
}

test "a better journey replaces all those that it beats" {
  offers = [
    Totals { minutes: 30, fare: 100, rides: 2 },
    Totals { minutes: 50, fare: 60, rides: 2 },
    Totals { minutes: 60, fare: 120, rides: 1 },
    Totals { minutes: 30, fare: 60, rides: 2 },
  ]
  expect totals(front_of(offers).journeys)
    == [Totals { minutes: 60, fare: 120, rides: 1 }, Totals { minutes: 30, fare: 60, rides: 2 }]
}

test "a worse journey stays if it walks less, and a tie goes to the one that walks least" {
  offers = [
    Totals { minutes: 30, fare: 100, rides: 2, walking: 20 },
    Totals { minutes: 40, fare: 110, rides: 3, walking: 5 },
    Totals { minutes: 30, fare: 100, rides: 2, walking: 19 },
    Totals { minutes: 31, fare: 100, rides: 2, walking: 19 },
  ]
  expect totals(front_of(offers).journeys) == [
    Totals { minutes: 40, fare: 110, rides: 3, walking: 5 },
    Totals { minutes: 30, fare: 100, rides: 2, walking: 19 },
  ]
}
