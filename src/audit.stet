// Has the old module check a menu before it's shown. Nothing can be proved about the Go code, so
// agreement with it is checked on every run.
import ./journey { Journey, Request }
import ./network { Minutes }
import ./old_planner { OldPlanner, Quote, Step }

pub table Disagreement | message: LogLine {
  impossible_leg       | "the old planner says that a journey can't be made"
  other_quote          | "the old planner prices or times a journey differently"
  other_fastest        | "the old planner disagrees about the fastest journey"
}

pub fn confirm(planner: OldPlanner, request: Request, journeys: [Journey]) {
  for listed in journeys {
    steps = listed.legs.map(leg => Step { route: leg.route, to: leg.to, pause: leg.pause })
    ours = Quote { legs: listed.legs, minutes: listed.minutes, fare: listed.fare }
    if quote(planner, request, steps) != ours { fail Disagreement.other_quote }
  }

  fastest = journeys.map(listed => listed.minutes).min()
  if fastest != old_fastest_minutes(planner, request) { fail Disagreement.other_fastest }
}

fn old_fastest_minutes(planner: OldPlanner, request: Request) -> Minutes? {
  steps = try planner.fastest(request)
  quote(planner, request, steps).minutes
}

fn quote(planner: OldPlanner, request: Request, steps: [Step]) -> Quote {
  planner.price(request, steps) catch _ { fail Disagreement.impossible_leg }
}
