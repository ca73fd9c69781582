// Small networks for the other modules' tests.
import ./network { RushHour }
import ./old_planner { Footpath, OldPlanner, Route, Town }

pub const home = 0
pub const market = 1
pub const school = 2
pub const office = 3
pub const island = 4

// Has a slow route all the way, and two quick ones with a walk between them. Fares double from
// 07:00 to 09:00.
pub fn village() -> OldPlanner {
  OldPlanner.for_town(Town {
    stops: ["Home", "Market", "School", "Office", "Island"],
    routes: [
      Route {
        name: "slow",
        stops: [home, market, office],
        minutes: [20, 30],
        wait: 5,
        base_fare: 40,
      },
      Route { name: "first", stops: [home, market], minutes: [10], wait: 2, base_fare: 30 },
      Route { name: "second", stops: [school, office], minutes: [10], wait: 3, base_fare: 30 },
    ],
    paths: [Footpath { a: market, b: school, minutes: 4 }],
    rush_hours: [RushHour { start: 7 * 60, end: 9 * 60 }],
  })
}
