import ./samples { Totals, choices_of, journey_with, journeys_of, totals }

const fastest = (30, 200, 3)
const poor_value = (35, 195, 3)
const good_value = (40, 100, 2)
const simplest = (70, 150, 1)
const cheapest = (90, 90, 2)

fn chosen(spare: Minutes, size: MenuSize) -> List<Totals> {
  totals(
    journeys_of(
      choose(choices_of([simplest, poor_value, cheapest, fastest, good_value]), spare, size)
    )
  )
}

test "places go to the fastest, the cheapest, the simplest and then the best value" {
  expect chosen(60, 1) == [fastest]
  expect chosen(60, 2) == [fastest, cheapest]
  expect chosen(60, 3) == [fastest, simplest, cheapest]
  expect chosen(60, 4) == [fastest, good_value, simplest, cheapest]
  expect chosen(60, 9) == [fastest, poor_value, good_value, simplest, cheapest]
}

test "a journey is left out if there isn't time for it" {
  expect chosen(59, 2) == [fastest, good_value]
  expect chosen(0, 9) == [fastest]
  expect chosen(Int.max_value(), Int.max_value()).size == 5
}

test "of two that are fastest, the cheaper comes first" {
  expect totals(journeys_of(choose(choices_of([(30, 90, 1), (30, 80, 2)]), 0, 1))) == [(30, 80, 2)]
}

test "a journey is judged by its time, however few its minutes" {
  late = Choice { journey: journey_with(((40, 100, 1), 0)), time: 40 }
  early = Choice { journey: journey_with(((20, 50, 1), 0)), time: 70 }
  var unbeaten = Choices.new()
  for offered in [early, late] { unbeaten.offer(offered) }

  expect choose(unbeaten, 30, 2) == [late, early]
  expect choose(unbeaten, 29, 2) == [late] and choose(unbeaten, 30, 1) == [late]
  expect left_out(unbeaten, [late], 29, 2).needs_spare
}

expect choose(choices_of([]), 60, 5) == []
