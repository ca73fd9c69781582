// The old Go module, which is in matatu/. old_planner.go answers the port.
import glue
import ./network { Minutes, Network, RushHour, Shillings, StopId }

pub foreign type OldPlanner

pub port OldPlanners {
  OldPlanner.nairobi() -> OldPlanner
  OldPlanner.for_town(town: Town) -> OldPlanner fails glue.LibraryError
  OldPlanner.network(self) readonly -> Network
}

// A network in the old module's own terms, so that tests can run it on others than Nairobi's.
pub data Town {
  stops: List<Text>,
  routes: List<Route> = [],
  paths: List<Footpath> = [],
  rush_hours: List<RushHour> = [],
}

pub data Route {
  name: Text,
  stops: List<StopId>,
  minutes: List<Minutes>,
  wait: Minutes,
  base_fare: Shillings,
  stop_fare: Shillings = 0,
  rush_percent: Size = 100,
}

pub data Footpath { a: StopId, b: StopId, minutes: Minutes }
