// These tests call the real Go code.
import ./network { Ride, Stop, Walk }
import ./towns { market, office, school, village }

test "a stop arrives with its rides and walks" {
  city = village().network()
  expect city.rush_hours == [RushHour { start: 420, end: 540 }]
  expect city.stops[school] == Stop {
    name: "School",
    rides: [Ride { route: "second", to: office, wait: 3, minutes: 10, fare: 30, rush_fare: 60 }],
    walks: [Walk { to: market, minutes: 4 }],
  }
}

test "a path to a stop that doesn't exist is refused" {
  town = Town { stops: ["Home"], paths: [Footpath { a: 0, b: 1, minutes: 5 }] }
  expect OldPlanner.for_town(town) fails glue.LibraryError { .. }
}

test "each of Nairobi's stops is found by its name, in any case" {
  city = OldPlanner.nairobi().network()
  for id, stop in city.stops { expect city.find_stop(stop.name.upper_ascii()) == id }
  expect city.find_stop("Mombasa") is none
}
