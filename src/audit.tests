import ./journey { Leg }
import ./samples { by_minutes }
import ./towns { home, office, village }

const at_noon = Trip { from: home, to: office, timing: :leave_at(12 * 60), max_rides: 1 }
const at_rush_hour = Trip { ..at_noon, timing: :leave_at(8 * 60) }
const slow = Leg { route: "slow", to: office, wait: 5, moving: 50, fare: 40 }

fn confirm_leg(trip: Trip, leg: Leg) {
  one = Journey.starting_at(home).then(leg)
  confirm(village(), trip, by_minutes([one]), one.minutes)
}

test "a right menu is confirmed" {
  expect confirm_leg(at_noon, slow) succeeds
  expect confirm_leg(at_rush_hour, Leg { ..slow, fare: 80 }) succeeds
  expect confirm(village(), Trip { ..at_noon, max_rides: 0 }, [], none) succeeds
}

test "a wrong fare or time is refused, even if the total is right" {
  expect confirm_leg(at_rush_hour, slow) fails :other_quote
  expect confirm_leg(at_noon, Leg { ..slow, wait: 6, moving: 49 }) fails :other_quote
}

test "a ride that doesn't exist is refused" {
  expect confirm_leg(at_noon, Leg { ..slow, route: "first" }) fails :impossible_leg
}

test "a menu that's slower or faster than the old search is refused" {
  expect confirm_leg(Trip { ..at_noon, max_rides: 2 }, slow) fails :other_fastest
  expect confirm_leg(Trip { ..at_noon, max_rides: 0 }, slow) fails :other_fastest
  expect confirm(village(), at_noon, [], none) fails :other_fastest
}

test "the fastest time is checked, even if the limit on walking keeps it off the menu" {
  two_rides = Trip { ..at_noon, max_rides: 2 }
  for listed in [[Journey.starting_at(home).then(slow)][..], []] {
    expect confirm(village(), two_rides, by_minutes(listed), 29) succeeds
    expect confirm(village(), two_rides, by_minutes(listed), 30) fails :other_fastest
  }
}

test "with a deadline, each journey is priced from its own leaving time" {
  trip = Trip { ..at_noon, timing: :arrive_by(8 * 60) }
  cheap = Journey.starting_at(home).then(slow)
  dear = Choice { journey: Journey.starting_at(home).then(Leg { ..slow, fare: 80 }), time: 55 }

  // Leaving 66 minutes before 08:00 boards at 06:59.
  expect confirm(village(), trip, [dear, Choice { journey: cheap, time: 66 }], 55) succeeds
  expect confirm(
    village(),
    trip,
    [dear, Choice { journey: cheap, time: 65 }],
    55,
  ) fails :other_quote
}
