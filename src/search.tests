import ./audit
import ./samples { Totals, totals }
import ./towns { home, island, market, office, school, village }

const commute = Request { from: home, to: office, depart: 12 * 60, max_rides: 3 }

// Searches the village, and has the old module confirm what's found.
fn found(request: Request) -> List<Totals> {
  planner = village()
  unbeaten = unbeaten_journeys(planner.network(), request)
  audit.confirm(planner, request, unbeaten.journeys)
  totals(unbeaten.journeys).sorted()
}

test "a slow, cheap journey is kept beside the fastest" {
  expect found(commute) == [(29, 60, 2), (55, 40, 1)]
}

test "the limit on rides is kept" {
  expect found(Request { ..commute, max_rides: 0 }) == []
  expect found(Request { ..commute, max_rides: 1 }) == [(55, 40, 1)]
  expect found(Request { ..commute, max_rides: 1 << 56 }) == found(commute)
}

test "a journey can start or end with a walk, or be only that" {
  expect found(Request { ..commute, from: school, to: home }) == [(16, 30, 1)]
  expect found(Request { ..commute, to: school }) == [(16, 30, 1)]
  expect found(Request { ..commute, from: market, to: school }) == [(4, 0, 0)]
}

test "staying put is free, and nothing reaches the island" {
  expect found(Request { ..commute, to: home }) == [(0, 0, 0)]
  expect found(Request { ..commute, to: island }) == []
}

test "a later ride costs more if rush hour has begun" {
  expect found(Request { ..commute, depart: 6 * 60 + 40 })[0] == (29, 60, 2)
  expect found(Request { ..commute, depart: 6 * 60 + 41 })[0] == (29, 90, 2)
}
