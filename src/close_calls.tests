import ./journey { Journey, Leg }
import ./samples { Totals, by_minutes, choices_of, journey_with, journeys_of, totals }

fn remaining(offers: [Totals], minutes: Minutes) -> List<Totals> {
  totals(journeys_of(thin_out(choices_of(offers).all, minutes)))
}

const fastest = Totals { minutes: 30, fare: 200, rides: 1 }

test "a journey is left out for a cheaper one that's at most that much slower" {
  offers = [
    fastest,
    Totals { minutes: 65, fare: 100, rides: 2 },
    Totals { minutes: 68, fare: 70, rides: each(1, 2) },
  ]
  expect remaining(offers, each(0, 2)) == offers
  expect remaining(offers, 3) == [fastest, offers[2]]
}

test "a journey isn't left out for one with more changes, or the same fare" {
  offers = [
    fastest,
    Totals { minutes: 65, fare: 100, rides: 2 },
    each(Totals { minutes: 66, fare: 70, rides: 3 }, Totals { minutes: 66, fare: 100, rides: 1 }),
  ]
  expect remaining(offers, 5) == offers
}

test "a journey that's left out is still a close rival to another" {
  offers = [
    fastest,
    Totals { minutes: 60, fare: 100, rides: 1 },
    Totals { minutes: 64, fare: 90, rides: 1 },
    Totals { minutes: 68, fare: 80, rides: 1 },
  ]
  expect remaining(offers, 4) == [fastest, Totals { minutes: 68, fare: 80, rides: 1 }]
}

test "a walk can be a ride's close rival" {
  walk = Journey.starting_at(0).then(Leg { to: 1, moving: 42 })
  first = journey_with(fastest)
  rivals = by_minutes([first, journey_with(Totals { minutes: 40, fare: 20, rides: 1 }), walk])
  expect journeys_of(thin_out(rivals, 2)) == [first, walk]
}

test "a journey is judged by its time, however few its minutes" {
  first = Choice { journey: journey_with(fastest), time: 30 }
  late = Choice { journey: journey_with(Totals { minutes: 40, fare: 100, rides: 1 }), time: 40 }
  early = Choice { journey: journey_with(Totals { minutes: 20, fare: 50, rides: 1 }), time: 45 }
  expect thin_out([first, late, early], 4) == [first, late, early]
  expect thin_out([first, late, early], 5) == [first, early]
}

test "the fastest journey stays, wherever it is among the rivals" {
  offers = [
    fastest,
    Totals { minutes: 31, fare: 100, rides: 1 },
    Totals { minutes: 32, fare: 90, rides: 1 },
  ]
  expect remaining(offers, each(1, Int.max_value()))
    == [fastest, Totals { minutes: 32, fare: 90, rides: 1 }]
  expect remaining(offers.reversed(), 1) == [Totals { minutes: 32, fare: 90, rides: 1 }, fastest]
}

test "of two that are as fast, the cheaper stays if both have a close rival" {
  as_fast = Totals { minutes: 30, fare: 150, rides: 2 }
  close_rival = Totals { minutes: 31, fare: 100, rides: 1 }
  expect remaining([fastest, as_fast, close_rival], 1) == [as_fast, close_rival]
}

test "of two that are as fast, the cheaper stays even if the dearer has no close rival" {
  offers = [
    fastest,
    Totals { minutes: 30, fare: 150, rides: 2 },
    Totals { minutes: 31, fare: 100, rides: 2 },
  ]
  expect remaining(offers, 1) == offers
}

test "of two that are as fast, the dearer is left out like any other" {
  as_fast = Totals { minutes: 30, fare: 150, rides: 2 }
  close_rival = Totals { minutes: 31, fare: 160, rides: 1 }
  expect remaining([fastest, as_fast, close_rival], 1) == [as_fast, close_rival]
}

expect thin_out([], 5) == []
