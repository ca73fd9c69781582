import ./samples { Totals, choices_of, journey_with, journeys_of, totals }

const fastest = (30, 200, 3)
const poor_value = (35, 195, 3)
const good_value = (40, 100, 2)
const simplest = (70, 150, 1)
const cheapest = (90, 90, 2)

fn chosen(spare: Minutes, show: MenuSize) -> List<Totals> {
  unbeaten = choices_of([simplest, poor_value, cheapest, fastest, good_value])
  totals(journeys_of(choose(unbeaten, spare, show, close: 0)))
}

test "places go to the fastest, the cheapest, the simplest and then the best value" {
  expect chosen(60, 1) == [fastest]
  expect chosen(60, 2) == [fastest, cheapest]
  expect chosen(60, 3) == [fastest, simplest, cheapest]
  expect chosen(60, 4) == [fastest, good_value, simplest, cheapest]
  expect chosen(60, 9) == [fastest, poor_value, good_value, simplest, cheapest]
}

test "a journey is left out if there isn't time for it" {
  expect chosen(59, 2) == [fastest, good_value]
  expect chosen(0, 9) == [fastest]
  expect chosen(Int.max_value(), Int.max_value()).size == 5
}

test "of two that are fastest, the cheaper comes first" {
  unbeaten = choices_of([(30, 90, 1), (30, 80, 2)])
  expect totals(journeys_of(choose(unbeaten, 0, 1, close: 0))) == [(30, 80, 2)]
}

test "a journey is judged by its time, however few its minutes" {
  late = Choice { journey: journey_with(((40, 100, 1), 0)), time: 40 }
  early = Choice { journey: journey_with(((20, 50, 1), 0)), time: 70 }
  var unbeaten = Choices.new()
  for offered in [early, late] { unbeaten.offer(offered) }

  expect choose(unbeaten, 30, 2, close: 0) == [late, early]
  expect choose(unbeaten, 29, 2, close: 0) == [late] and choose(unbeaten, 30, 1, close: 0) == [late]
  expect left_out(unbeaten, [late], 29, 2, close: 0).needs_spare
}

// The third is better value than the second, and the fourth is worse.
fn chosen_times(spare: Minutes, show: MenuSize, close: Minutes) -> List<Minutes> {
  unbeaten = choices_of([(30, 200, 1), (40, 125, 1), (50, 100, 1), (55, 99, 1), (90, 90, 1)])
  choose(unbeaten, spare, show, close).map(one => one.time)
}

test "a freed place goes to the next in line, even if the cheaper journey then gets none" {
  expect chosen_times(60, 3, close: 4) == [30, 50, 90]
  expect chosen_times(60, 3, close: 5) == [30, 40, 90]
}

test "a journey beyond the spare time isn't a close rival" {
  expect chosen_times(24, 9, close: 5) == [30, 40, 50]
  expect chosen_times(25, 9, close: 5) == [30, 40, 55]
}

test "the fastest stays, and the spare time counts from it" {
  unbeaten = choices_of([(40, 200, 1), (42, 150, 1), (51, 100, 1)])
  listed = choose(unbeaten, 10, 3, close: 2)
  expect totals(journeys_of(listed)) == [(40, 200, 1), (42, 150, 1)]
  expect left_out(unbeaten, listed, 10, 3, close: 2)
    == LeftOut { count: 1, has_close_calls: false, needs_spare: true, needs_show: false }
}

test "the advice names --close for a close rival beyond the spare time" {
  unbeaten = choices_of([(30, 200, 1), (40, 125, 1), (45, 100, 1)])
  listed = choose(unbeaten, 10, 3, close: 5)
  expect listed.size == 2 and not left_out(unbeaten, listed, 10, 3, close: 4).has_close_calls
  expect left_out(unbeaten, listed, 10, 3, close: 5)
    == LeftOut { count: 1, has_close_calls: true, needs_spare: true, needs_show: false }
}

expect choose(choices_of([]), 60, 5, close: 0) == []
