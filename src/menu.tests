import ./samples { Totals, choices_of, journey_with, journeys_of, totals }

const fastest = Totals { minutes: 30, fare: 200, rides: 3 }
const poor_value = Totals { minutes: 35, fare: 195, rides: 3 }
const good_value = Totals { minutes: 40, fare: 100, rides: 2 }
const simplest = Totals { minutes: 70, fare: 150, rides: 1 }
const cheapest = Totals { minutes: 90, fare: 90, rides: 2 }

fn chosen(spare: Minutes, show: MenuSize) -> List<Totals> {
  unbeaten = choices_of([simplest, poor_value, cheapest, fastest, good_value])
  totals(journeys_of(choose(unbeaten, spare, show, close: 0)))
}

test "places go to the fastest, the cheapest, the simplest and then the best value" {
  expect chosen(60, 1) == [fastest]
  expect chosen(60, 2) == [fastest, cheapest]
  expect chosen(60, 3) == [fastest, simplest, cheapest]
  expect chosen(60, 4) == [fastest, good_value, simplest, cheapest]
  expect chosen(60, 9) == [fastest, poor_value, good_value, simplest, cheapest]
}

test "a journey is left out if there isn't time for it" {
  expect chosen(59, 2) == [fastest, good_value]
  expect chosen(0, 9) == [fastest]
  expect chosen(Int.max_value(), Int.max_value()).size == 5
}

test "of two that are fastest, the cheaper comes first" {
  unbeaten = choices_of([
    Totals { minutes: 30, fare: 90, rides: 1 },
    Totals { minutes: 30, fare: 80, rides: 2 },
  ])
  expect totals(journeys_of(choose(unbeaten, 0, 1, close: 0)))
    == [Totals { minutes: 30, fare: 80, rides: 2 }]
}

test "a journey is judged by its time, however few its minutes" {
  late = Choice { journey: journey_with(Totals { minutes: 40, fare: 100, rides: 1 }), time: 40 }
  early = Choice { journey: journey_with(Totals { minutes: 20, fare: 50, rides: 1 }), time: 70 }
  var unbeaten = Choices.new()
  for offered in [early, late] { unbeaten.offer(offered) }

  expect choose(unbeaten, 30, 2, close: 0) == [late, early]
  expect choose(unbeaten, 29, 2, close: 0) == [late] and choose(unbeaten, 30, 1, close: 0) == [late]
  expect left_out(unbeaten, [late], 29, 2, close: 0).needs_spare
}

// The third is better value than the second, and the fourth is worse.
fn chosen_times(spare: Minutes, show: MenuSize, close: Minutes) -> List<Minutes> {
  unbeaten = choices_of([
    Totals { minutes: 30, fare: 200, rides: 1 },
    Totals { minutes: 40, fare: 125, rides: 1 },
    Totals { minutes: 50, fare: 100, rides: 1 },
    Totals { minutes: 55, fare: 99, rides: 1 },
    Totals { minutes: 90, fare: 90, rides: 1 },
  ])
  choose(unbeaten, spare, show, close).map(one => one.time)
}

test "a freed place goes to the next in line, even if the cheaper journey then gets none" {
  expect chosen_times(60, 3, close: 4) == [30, 50, 90]
  expect chosen_times(60, 3, close: 5) == [30, 40, 90]
}

test "a journey beyond the spare time isn't a close rival" {
  expect chosen_times(24, 9, close: 5) == [30, 40, 50]
  expect chosen_times(25, 9, close: 5) == [30, 40, 55]
}

test "the fastest stays, and the spare time counts from it" {
  unbeaten = choices_of([
    Totals { minutes: 40, fare: 200, rides: 1 },
    Totals { minutes: 42, fare: 150, rides: 1 },
    Totals { minutes: 51, fare: 100, rides: 1 },
  ])
  listed = choose(unbeaten, 10, 3, close: 2)
  expect totals(journeys_of(listed))
    == [Totals { minutes: 40, fare: 200, rides: 1 }, Totals { minutes: 42, fare: 150, rides: 1 }]
  expect left_out(unbeaten, listed, 10, 3, close: 2)
    == LeftOut { count: 1, has_close_calls: false, needs_spare: true, needs_show: false }
}

test "the advice names --close for a close rival beyond the spare time" {
  unbeaten = choices_of([
    Totals { minutes: 30, fare: 200, rides: 1 },
    Totals { minutes: 40, fare: 125, rides: 1 },
    Totals { minutes: 45, fare: 100, rides: 1 },
  ])
  listed = choose(unbeaten, 10, 3, close: 5)
  expect listed.size == 2 and not left_out(unbeaten, listed, 10, 3, close: 4).has_close_calls
  expect left_out(unbeaten, listed, 10, 3, close: 5)
    == LeftOut { count: 1, has_close_calls: true, needs_spare: true, needs_show: false }
}

expect choose(choices_of([]), 60, 5, close: 0) == []
