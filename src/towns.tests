// Small networks for the other modules' tests.
import random
import ./network { RushHour, StopId }
import ./old_planner { Footpath, OldPlanner, Route, Town }

pub const home = 0
pub const market = 1
pub const school = 2
pub const office = 3
pub const island = 4

// Has a slow route all the way, and two quick ones with a walk between them. Fares double from
// 07:00 to 09:00.
pub fn village() -> OldPlanner {
  OldPlanner.for_town(Town {
    stops: ["Home", "Market", "School", "Office", "Island"],
    routes: [
      Route {
        name: "slow",
        stops: [home, market, office],
        minutes: [20, 30],
        wait: 5,
        base_fare: 40,
      },
      Route { name: "first", stops: [home, market], minutes: [10], wait: 2, base_fare: 30 },
      Route { name: "second", stops: [school, office], minutes: [10], wait: 3, base_fare: 30 },
    ],
    paths: [Footpath { a: market, b: school, minutes: 4 }],
    rush_hours: [RushHour { start: 7 * 60, end: 9 * 60 }],
  })
}

// Makes a town with so few different times and fares that ties are common. Its short rush hours are
// all just after midnight, and may touch or overlap.
pub fn random_town(edit rng: random.Rng) -> Town {
  var town = Town { stops: ["a", "b", "c", "d", "e", "f"] }
  var order: List<StopId> = [0, 1, 2, 3, 4, 5]
  for number in 0..2 + rng.below(6) {
    rng.shuffle(edit order)
    size = 2 + rng.below(3)
    town.routes.push(Route {
      name: "{number}",
      stops: order[..size],
      minutes: List.filled_by(size - 1, _ => rng.below(6)),
      wait: rng.below(3),
      base_fare: 10 + 10 * rng.below(4),
      stop_fare: 10 * rng.below(3),
      rush_percent: 50 * rng.below(4),
    })
  }

  for a in 0..order.size {
    for b in 0..a {
      if rng.below(5) == 0 { town.paths.push(Footpath { a, b, minutes: rng.below(12) }) }
    }
  }

  for _ in 0..rng.below(4) {
    start = rng.below(12)
    town.rush_hours.push(RushHour { start, end: start + 1 + rng.below(10) })
  }

  town
}
