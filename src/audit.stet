// Has the old module check a menu before it's shown. Nothing can be proved about the Go code, so
// agreement with it is checked on every run.
import ./choices { Choice }
import ./journey { Journey, Request }
import ./network { Minutes }
import ./old_planner { OldPlanner, OldPlanners, Quote, Step }
import ./travel
import ./trip { Trip }

pub table Disagreement | message: LogLine {
  impossible_leg       | "the old planner says that a journey can't be made"
  other_quote          | "the old planner prices or times a journey differently"
  other_fastest        | "the old planner disagrees about the fastest journey"
}

// The old module has been asked to price this request, and answered with the same legs and totals.
pub spec fn was_priced_alike(request: Request, one: Journey) -> Bool {
  any OldPlanners.price(_, asked, _) returned quoted {
    asked == request
      and quoted.legs == one.legs
      and quoted.minutes == one.minutes
      and quoted.fare == one.fare
  }
}

// The old search has found a trip for this request, and the old module timed it at this many
// minutes.
pub spec fn old_fastest_took(request: Request, minutes: Int) -> Bool {
  any OldPlanners.fastest(_, searched) returned some(found) {
    searched == request
      and any OldPlanners.price(_, asked, steps) returned quoted {
        asked == request and steps == found and quoted.minutes == minutes
      }
  }
}

// The old search's trip takes exactly this long, or it found none.
pub spec fn is_old_fastest(request: Request, fastest: Minutes?) -> Bool {
  if fastest is some(minutes) {
    old_fastest_took(request, minutes)
  } else {
    OldPlanners.fastest(_, request) returned none
  }
}

// The old search has no limit on walking, so `fastest` is the new search's best time without one.
pub fn confirm(planner: OldPlanner, trip: Trip, choices: [Choice], fastest: Minutes?) {
  claim if succeeds {
    every one in choices {
      was_priced_alike(travel.setting_out(trip, one.time), one.journey)
    }
  }

  claim if succeeds { is_old_fastest(trip.first_request(), fastest) }

  for choice in choices {
    listed = choice.journey
    steps = listed.legs.map(leg => Step { route: leg.route, to: leg.to, pause: leg.pause })
    ours = Quote { legs: listed.legs, minutes: listed.minutes, fare: listed.fare }
    theirs = quote(planner, trip.request_for(choice.time), steps)
    if theirs != ours { fail Disagreement.other_quote }
  }

  if fastest != old_fastest_minutes(planner, trip.first_request()) {
    fail Disagreement.other_fastest
  }
}

fn old_fastest_minutes(planner: OldPlanner, request: Request) -> Minutes? {
  steps = try planner.fastest(request)
  quote(planner, request, steps).minutes
}

fn quote(planner: OldPlanner, request: Request, steps: [Step]) -> Quote {
  planner.price(request, steps) catch _ { fail Disagreement.impossible_leg }
}
