import ./journey { Leg }
import ./samples { by_minutes }
import ./towns { home, office, village }

const at_noon = Request { from: home, to: office, depart: 12 * 60, max_rides: 1 }
const at_rush_hour = Request { ..at_noon, depart: 8 * 60 }
const slow = Leg { route: "slow", to: office, wait: 5, moving: 50, fare: 40 }

fn confirm_leg(request: Request, leg: Leg) {
  one = Journey.starting_at(home).then(leg)
  confirm(village(), request, by_minutes([one]), one.minutes)
}

test "a right menu is confirmed" {
  expect confirm_leg(at_noon, slow) succeeds
  expect confirm_leg(at_rush_hour, Leg { ..slow, fare: 80 }) succeeds
  expect confirm(village(), Request { ..at_noon, max_rides: 0 }, [], none) succeeds
}

test "a wrong fare or time is refused, even if the total is right" {
  expect confirm_leg(at_rush_hour, slow) fails :other_quote
  expect confirm_leg(at_noon, Leg { ..slow, wait: 6, moving: 49 }) fails :other_quote
}

test "a ride that doesn't exist is refused" {
  expect confirm_leg(at_noon, Leg { ..slow, route: "first" }) fails :impossible_leg
}

test "a menu that's slower or faster than the old search is refused" {
  expect confirm_leg(Request { ..at_noon, max_rides: 2 }, slow) fails :other_fastest
  expect confirm_leg(Request { ..at_noon, max_rides: 0 }, slow) fails :other_fastest
  expect confirm(village(), at_noon, [], none) fails :other_fastest
}

test "the fastest time is checked, even if the limit on walking keeps it off the menu" {
  two_rides = Request { ..at_noon, max_rides: 2 }
  for listed in [[Journey.starting_at(home).then(slow)][..], []] {
    expect confirm(village(), two_rides, by_minutes(listed), 29) succeeds
    expect confirm(village(), two_rides, by_minutes(listed), 30) fails :other_fastest
  }
}
