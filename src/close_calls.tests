import ./journey { Journey, Leg }
import ./samples { Totals, by_minutes, choices_of, journey_with, journeys_of, totals }

fn remaining(offers: [Totals], minutes: Minutes) -> List<Totals> {
  totals(journeys_of(thin_out(choices_of(offers).all, minutes)))
}

const fastest = (30, 200, 1)

test "a journey is left out for a cheaper one that's at most that much slower" {
  offers = [fastest, (65, 100, 2), (68, 70, each(1, 2))]
  expect remaining(offers, each(0, 2)) == offers
  expect remaining(offers, 3) == [fastest, offers[2]]
}

test "a journey isn't left out for one with more changes, or the same fare" {
  offers = [fastest, (65, 100, 2), each((66, 70, 3), (66, 100, 1))]
  expect remaining(offers, 5) == offers
}

test "a journey that's left out is still a close rival to another" {
  offers = [fastest, (60, 100, 1), (64, 90, 1), (68, 80, 1)]
  expect remaining(offers, 4) == [fastest, (68, 80, 1)]
}

test "a walk can be a ride's close rival" {
  walk = Journey.starting_at(0).then(Leg { to: 1, moving: 42 })
  first = journey_with((fastest, 0))
  rivals = by_minutes([first, journey_with(((40, 20, 1), 0)), walk])
  expect journeys_of(thin_out(rivals, 2)) == [first, walk]
}

test "a journey is judged by its time, however few its minutes" {
  first = Choice { journey: journey_with((fastest, 0)), time: 30 }
  late = Choice { journey: journey_with(((40, 100, 1), 0)), time: 40 }
  early = Choice { journey: journey_with(((20, 50, 1), 0)), time: 45 }
  expect thin_out([first, late, early], 4) == [first, late, early]
  expect thin_out([first, late, early], 5) == [first, early]
}

test "the fastest journey stays, wherever it is among the rivals" {
  offers = [fastest, (31, 100, 1), (32, 90, 1)]
  expect remaining(offers, each(1, Int.max_value())) == [fastest, (32, 90, 1)]
  expect remaining(offers.reversed(), 1) == [(32, 90, 1), fastest]
}

test "of two that are as fast, the cheaper stays if both have a close rival" {
  expect remaining([fastest, (30, 150, 2), (31, 100, 1)], 1) == [(30, 150, 2), (31, 100, 1)]
}

test "of two that are as fast, the cheaper stays even if the dearer has no close rival" {
  offers = [fastest, (30, 150, 2), (31, 100, 2)]
  expect remaining(offers, 1) == offers
}

test "of two that are as fast, the dearer is left out like any other" {
  expect remaining([fastest, (30, 150, 2), (31, 160, 1)], 1) == [(30, 150, 2), (31, 160, 1)]
}

expect thin_out([], 5) == []
