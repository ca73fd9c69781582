import ./journey { Journey, Leg }
import ./samples { Totals, by_minutes, choices_of, journey_with, journeys_of, totals }

// The old planner's fastest takes 30 minutes.
fn remaining(offers: [Totals], minutes: Minutes) -> List<Totals> {
  totals(journeys_of(thin_out(choices_of(offers).all, Margin { minutes, best_time: 30 })))
}

const fastest = (30, 200, 1)

test "a journey is left out for a cheaper one that's at most that much slower" {
  offers = [fastest, (65, 100, 2), (68, 70, each(1, 2))]
  expect remaining(offers, each(0, 2)) == offers
  expect remaining(offers, 3) == [fastest, offers[2]]
}

test "a journey isn't left out for one with more changes, or the same fare" {
  offers = [fastest, (65, 100, 2), each((66, 70, 3), (66, 100, 1))]
  expect remaining(offers, 5) == offers
}

test "a journey that's left out still undercuts another" {
  offers = [fastest, (60, 100, 1), (64, 90, 1), (68, 80, 1)]
  expect remaining(offers, 4) == [fastest, (68, 80, 1)]
}

test "a walk undercuts a ride" {
  walk = Journey.starting_at(0).then(Leg { to: 1, moving: 42 })
  rivals = by_minutes([journey_with(((40, 20, 1), 0)), walk])
  expect journeys_of(thin_out(rivals, Margin { minutes: 2, best_time: 30 })) == [walk]
}

test "a journey is judged by its time, however few its minutes" {
  late = Choice { journey: journey_with(((40, 100, 1), 0)), time: 40 }
  early = Choice { journey: journey_with(((20, 50, 1), 0)), time: 45 }
  expect thin_out([late, early], Margin { minutes: 4, best_time: 30 }) == [late, early]
  expect thin_out([late, early], Margin { minutes: 5, best_time: 30 }) == [early]
}

test "the only journey that's as fast as the old planner's stays" {
  offers = [fastest, (31, 100, 1), (32, 90, 1)]
  expect remaining(offers, each(1, Int.max_value())) == [fastest, (32, 90, 1)]
}

test "of two that are as fast, the cheaper stays if both are undercut" {
  expect remaining([fastest, (30, 150, 2), (31, 100, 1)], 1) == [(30, 150, 2), (31, 100, 1)]
}

test "of two that are as fast, one is left out if the other stays anyway" {
  expect remaining([fastest, (30, 150, 2), (31, 100, 2)], 1) == [fastest, (31, 100, 2)]
  expect remaining([fastest, (30, 150, 2), (31, 160, 1)], 1) == [(30, 150, 2), (31, 160, 1)]
}

test "the fastest rival can be left out if it's slower than the old planner's already" {
  expect remaining([(31, 200, 1), (32, 100, 1)], 1) == [(32, 100, 1)]
}

expect thin_out([], Margin { minutes: 5, best_time: none }) == []
