import random
import ./audit
import ./choices { Choices }
import ./model
import ./old_planner { OldPlanner }
import ./samples { Totals, by_minutes, journeys_of, totals, trip_of }
import ./towns { home, island, market, office, random_town, school, village }

const commute = Request { from: home, to: office, depart: 12 * 60, max_rides: 3 }

// The best ways to make that trip at the usual fares.
const quick = Totals { minutes: 29, fare: 60, rides: 2, walking: 4 }
const direct = Totals { minutes: 55, fare: 40, rides: 1 }

// Searches the village, and has the old module confirm what's found.
fn found(request: Request, max_walking: Minutes = 30) -> List<Totals> {
  planner = village()
  front = unbeaten_journeys(planner.network(), request)
  audit.confirm(planner, trip_of(request), by_minutes(front.journeys), front.fewest_minutes())
  totals(journeys_of(Choices.within(front, max_walking).all)).sorted()
}

test "a slow, cheap journey is kept beside the fastest" { expect found(commute) == [quick, direct] }

test "the limit on rides is kept" {
  expect found(Request { ..commute, max_rides: 0 }) == []
  expect found(Request { ..commute, max_rides: 1 }) == [direct]
  expect found(Request { ..commute, max_rides: 1 << 56 }) == found(commute)
}

test "the limit on walking is kept" {
  expect found(commute, max_walking: 4) == [quick, direct]
  expect found(commute, max_walking: 3) == [Totals { minutes: 47, fare: 70, rides: 2 }, direct]
  expect found(Request { ..commute, from: market, to: school, max_rides: 0 }, max_walking: 3) == []
}

test "a journey can start or end with a walk, or be only that" {
  ride_and_walk = Totals { minutes: 16, fare: 30, rides: 1, walking: 4 }
  expect found(Request { ..commute, from: school, to: home }) == [ride_and_walk]
  expect found(Request { ..commute, to: school }) == [ride_and_walk]
  expect found(Request { ..commute, from: market, to: school })
    == [Totals { minutes: 4, fare: 0, rides: 0, walking: 4 }]
}

test "staying put is free, and nothing reaches the island" {
  expect found(Request { ..commute, to: home }) == [Totals { minutes: 0, fare: 0, rides: 0 }]
  expect found(Request { ..commute, to: island }) == []
}

test "a later ride costs more if rush hour has begun" {
  expect found(Request { ..commute, depart: 6 * 60 + 40 })[0] == quick
  expect found(Request { ..commute, depart: 6 * 60 + 41 })[0] == Totals { ..quick, fare: 90 }
}

test "waiting for rush hour to end is kept, before either ride" {
  expect found(Request { ..commute, depart: 8 * 60 + 35 }) == [
    Totals { ..quick, fare: 120 },
    Totals { ..quick, minutes: 35, fare: 90 },
    Totals { ..quick, minutes: 52, fare: 60 },
    Totals { ..direct, fare: 80 },
    Totals { ..direct, minutes: 75, fare: 40 },
  ]
}

test "on random towns, it agrees with a slow model and with the old module" (seed: u64) {
  var rng = random.new(seed)
  for _ in 0..20 { check_random_trip(edit rng) }
}

fn check_random_trip(edit rng: random.Rng) {
  town = random_town(edit rng)
  depart = (rng.below(15) - 5).floor_mod(24 * 60)
  request = Request { from: 0, to: 1, depart, max_rides: rng.below(5) }

  planner = OldPlanner.for_town(town)
  front = unbeaten_journeys(planner.network(), request)
  choices = by_minutes(front.journeys)
  expect audit.confirm(planner, trip_of(request), choices, front.fewest_minutes()) succeeds

  ways = model.arrivals(town, request, horizon: 80)
  for max_walking in [0, rng.below(8), rng.below(25), 80] {
    unbeaten = journeys_of(Choices.within(front, max_walking).all)
    expect totals(unbeaten).sorted() == model.unbeaten(ways, max_walking)
  }
}
