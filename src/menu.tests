import ./samples { Totals, choices_of, totals }

const fastest = (30, 200, 3)
const poor_value = (35, 195, 3)
const good_value = (40, 100, 2)
const simplest = (70, 150, 1)
const cheapest = (90, 90, 2)

fn chosen(spare: Minutes, size: MenuSize) -> List<Totals> {
  totals(choose(choices_of([simplest, poor_value, cheapest, fastest, good_value]), spare, size))
}

test "places go to the fastest, the cheapest, the simplest and then the best value" {
  expect chosen(60, 1) == [fastest]
  expect chosen(60, 2) == [fastest, cheapest]
  expect chosen(60, 3) == [fastest, simplest, cheapest]
  expect chosen(60, 4) == [fastest, good_value, simplest, cheapest]
  expect chosen(60, 9) == [fastest, poor_value, good_value, simplest, cheapest]
}

test "a journey is left out if there isn't time for it" {
  expect chosen(59, 2) == [fastest, good_value]
  expect chosen(0, 9) == [fastest]
  expect chosen(Int.max_value(), Int.max_value()).size == 5
}

test "of two that are fastest, the cheaper comes first" {
  expect totals(choose(choices_of([(30, 90, 1), (30, 80, 2)]), 0, 1)) == [(30, 80, 2)]
}

expect choose(choices_of([]), 60, 5) == []
