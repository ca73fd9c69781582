// These tests call the real Go code.
import sim
import tasks
import ./network { Ride, Stop, Walk }
import ./towns { market, office, school, village }

test "a stop arrives with its rides and walks" {
  city = village().network()
  expect city.rush_hours == [RushHour { start: 420, end: 540 }]
  expect city.stops[school] == Stop {
    name: "School",
    rides: [Ride { route: "second", to: office, wait: 3, minutes: 10, fare: 30, rush_fare: 60 }],
    walks: [Walk { to: market, minutes: 4 }],
  }
}

test "a path to a stop that doesn't exist is refused" {
  town = Town { stops: ["Home"], paths: [Footpath { a: 0, b: 1, minutes: 5 }] }
  expect OldPlanner.for_town(town) fails glue.LibraryError { .. }
}

// Counts the stops of a town with one route, or fails if loading it panics.
fn load_with_fare(base_fare: Shillings) -> Int {
  route = Route { name: "1", stops: [0, 1], minutes: [5], wait: 1, base_fare }
  town = Town { stops: ["Home", "Office"], routes: [route] }
  tasks.isolated(() => OldPlanner.for_town(town).network().stops.size)
}

test "a network with a free ride stops the program as it's loaded" {
  sim.allow_panics(1)
  expect load_with_fare(1) == 2
  expect load_with_fare(0) fails tasks.StopReport { .. }
}

test "each of Nairobi's stops is found by its name, in any case" {
  city = OldPlanner.nairobi().network()
  for id, stop in city.stops { expect city.find_stop(stop.name.upper_ascii()) == id }
  expect city.find_stop("Mombasa") is none
}
