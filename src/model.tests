// A slow model of the search. It tries every step at every minute, straight from a town's routes,
// and doesn't compare arrivals at different times until the end.
import ./journey { Request }
import ./network { StopId }
import ./old_planner { Town }
import ./samples { Totals }

// Returns the totals of the unbeaten journeys that take at most `horizon` minutes, in order.
pub fn unbeaten_totals(town: Town, request: Request, horizon: Int) -> List<Totals> {
  var lowest_fares = Map<(Int, Int, Int), Int>()  // By stop, minutes and rides.
  var pending = Deque<(StopId, Totals)>()
  pending.push_back((request.from, (0, 0, 0)))
  while pending.pop_front() is some((stop, (minutes, fare, rides))) {
    if minutes > horizon or rides > request.max_rides { continue }
    if lowest_fares.get((stop, minutes, rides)) is some(known) and known <= fare { continue }
    lowest_fares[(stop, minutes, rides)] = fare

    pending.push_back((stop, (minutes + 1, fare, rides)))
    for (to, added) in steps_from(town, stop, request.depart + minutes) {
      pending.push_back((to, (minutes + added.0, fare + added.1, rides + added.2)))
    }
  }

  var arrivals = List<Totals>()
  for (stop, minutes, rides), fare in lowest_fares {
    if stop == request.to { arrivals.push((minutes, fare, rides)) }
  }

  arrivals.filter(one => not arrivals.any(other => beats(other, one))).sorted()
}

// Returns where each step leads, and what it adds to the totals.
fn steps_from(town: Town, from: StopId, now: Int) -> List<(StopId, Totals)> {
  var steps = List<(StopId, Totals)>()
  for route in town.routes {
    on = route.stops.find(from) else continue
    boards = (now + route.wait) % (24 * 60)
    is_rush = town.rush_hours.any(rush => rush.start <= boards < rush.end)
    for off, to in route.stops {
      if off == on { continue }
      minutes = route.wait + route.minutes[min(on, off)..max(on, off)].sum()
      fare = route.base_fare + route.stop_fare * (on - off).abs()
      surcharge = if is_rush { (fare * route.rush_percent).ceil_div(100).round_up(10) } else { 0 }
      steps.push((to, (minutes, fare + surcharge, 1)))
    }
  }

  for path in town.paths {
    if path.a == from { steps.push((path.b, (path.minutes, 0, 0))) }
    if path.b == from { steps.push((path.a, (path.minutes, 0, 0))) }
  }

  steps
}

fn beats(one: Totals, other: Totals) -> Bool {
  gains = [other.0 - one.0, other.1 - one.1, max(other.2 - 1, 0) - max(one.2 - 1, 0)]
  gains.all(gain => gain >= 0) and gains.any(gain => gain > 0)
}
