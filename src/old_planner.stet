// The old Go module, which is in matatu/. old_planner.go answers the port.
import glue
import ./journey { Leg, Request }
import ./network { Minutes, Network, RushHour, Shillings, StopId }

pub foreign type OldPlanner

pub port OldPlanners {
  OldPlanner.nairobi() -> OldPlanner
  OldPlanner.for_town(town: Town) -> OldPlanner fails glue.LibraryError
  OldPlanner.network(self) readonly -> Network

  // The old search. It returns none if there's no trip within the limit on rides.
  OldPlanner.fastest(self, request: Request) readonly -> List<Step>?

  // Prices and times some steps from the request's start. It fails if one can't be taken.
  OldPlanner.price(self, request: Request, steps: [Step]) readonly -> Quote fails glue.LibraryError
}

// The part of a leg that the traveler chooses.
pub data Step { route: Text? = none, to: StopId, pause: Minutes = 0 }
pub data Quote { legs: List<Leg>, minutes: Minutes, fare: Shillings }

// A network in the old module's own terms, so that tests can run it on others than Nairobi's.
pub data Town {
  stops: List<Text>,
  routes: List<Route> = [],
  paths: List<Footpath> = [],
  rush_hours: List<RushHour> = [],
}

pub data Route {
  name: Text,
  stops: List<StopId>,
  minutes: List<Minutes>,
  wait: Minutes,
  base_fare: Shillings,
  stop_fare: Shillings = 0,
  rush_percent: Size = 100,
}

pub data Footpath { a: StopId, b: StopId, minutes: Minutes }
