import random
import ./audit
import ./model { Outcome }
import ./network { RushHour }
import ./old_planner { Footpath, OldPlanner, Route, Town }
import ./towns { home, island, office, random_town, village }
import ./trip { Timing }

// Has the old module confirm the choices, and returns them in order.
fn outcomes(planner: OldPlanner, trip: Trip, max_walking: Minutes = 30) -> List<Outcome> {
  city = planner.network()
  first = search.unbeaten_journeys(city, trip.first_request())
  choices = unbeaten_choices(city, trip, max_walking, first)
  audit.confirm(planner, trip, choices.all, first.fewest_minutes())
  choices.all.map(one => outcome_of(one)).sorted()
}

fn outcome_of(one: Choice) -> Outcome {
  made = one.journey
  Outcome {
    time: one.time,
    fare: made.fare,
    rides: made.rides,
    walking: made.walking,
    minutes: made.minutes,
  }
}

fn commute(timing: Timing) -> Trip { Trip { from: home, to: office, timing, max_rides: 3 } }

// Returns the time and fare of each choice.
fn prices(planner: OldPlanner, trip: Trip) -> List<(Int, Int)> {
  outcomes(planner, trip).map(one => (one.time, one.fare))
}

test "outside rush hour, each journey leaves just in time" {
  expect outcomes(village(), commute(:arrive_by(13 * 60))) == [
    Outcome { time: 29, fare: 60, rides: 2, walking: 4, minutes: 29 },
    Outcome { time: 55, fare: 40, rides: 1, minutes: 55 },
  ]
}

test "leaving earlier is kept if it boards before fares rise, unless that's too early" {
  expect prices(village(), commute(:arrive_by(8 * 60))) == [(29, 120), (55, 80), (66, 40)]
  expect prices(village(), commute(:between(6 * 60 + 54, 8 * 60))).last() == (66, 40)
  expect prices(village(), commute(:between(6 * 60 + 55, 8 * 60))) == [(29, 120), (55, 80)]
  expect prices(village(), commute(:between(7 * 60 + 31, 8 * 60))) == [(29, 120)]
  expect prices(village(), commute(:between(7 * 60 + 32, 8 * 60))) == []
}

test "staying put leaves at the deadline, and nothing reaches the island" {
  timing = each(Timing.arrive_by(0), :between(0, 0), :between(1, 0))
  expect outcomes(village(), Trip { ..commute(timing), to: home })
    == [Outcome { time: 0, fare: 0, rides: 0, minutes: 0 }]
  expect outcomes(village(), Trip { ..commute(timing), to: island }) == []
}

test "a bargain may leave more than a day before the deadline" {
  planner = OldPlanner.for_town(Town {
    stops: ["a", "b", "c"],
    routes: [
      Route { name: "1", stops: [0, 1], minutes: [10], wait: 0, base_fare: 10 },
      Route { name: "2", stops: [1, 2], minutes: [10], wait: 0, base_fare: 10 },
    ],
    rush_hours: [RushHour { start: 0, end: 1439 }],
  })

  // Fares are only low at 23:59.
  expect prices(planner, Trip { from: 0, to: 2, timing: :arrive_by(60), max_rides: 2 })
    == [(20, 40), (61, 30), (1501, 20)]
}

test "of journeys that leave together and tie, the first to arrive is chosen" {
  planner = OldPlanner.for_town(Town {
    stops: ["a", "b"],
    routes: [
      Route { name: "slow", stops: [0, 1], minutes: [11], wait: 0, base_fare: 10 },
      Route { name: "quick", stops: [0, 1], minutes: [10], wait: 0, base_fare: 10 },
    ],
    rush_hours: [RushHour { start: 30, end: 90 }],
  })

  expect outcomes(planner, Trip { from: 0, to: 1, timing: :arrive_by(60), max_rides: 1 }) == [
    Outcome { time: 10, fare: 20, rides: 1, minutes: 10 },
    Outcome { time: 31, fare: 10, rides: 1, minutes: 10 },
  ]
}

test "on random towns, it agrees with a slow model and with the old module" (seed: u64) {
  var rng = random.new(seed)
  town = random_town(edit rng)
  deadline = rng.below(40)
  trip = Trip { from: 0, to: 1, timing: :arrive_by(deadline), max_rides: rng.below(5) }

  // No journey here needs 80 minutes, so each could be over before the first rush hour.
  ways = model.ways_by(town, trip.first_request(), deadline, horizon: deadline + 80)
  planner = OldPlanner.for_town(town)
  for max_walking in [0, rng.below(8), rng.below(25), 80] {
    expect outcomes(planner, trip, max_walking) == model.unbeaten_by(ways, max_walking)

    available = rng.below(40)
    timing = Timing.between((deadline - available).floor_mod(24 * 60), deadline)
    expect outcomes(planner, Trip { ..trip, timing }, max_walking)
      == model.unbeaten_by(ways.filter(one => one.time <= available), max_walking)
  }
}
