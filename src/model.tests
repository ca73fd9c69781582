// A slow model of the search. It tries every step at every minute, straight from a town's routes,
// and doesn't compare arrivals at different times until the end.
import ./journey { Request }
import ./network { StopId }
import ./old_planner { Town }
import ./samples { Totals, TotalsWithWalk }

type Visit = (StopId, TotalsWithWalk)

// Any order gives the same answer, but this one doesn't spend time on walking in circles.
fn is_visited_before(one: Visit, other: Visit) -> Bool { one.1 < other.1 }

// Returns the ways to make the trip in at most `horizon` minutes. It only leaves one out for
// another with the same minutes and rides, that's no dearer and walks no more.
pub fn arrivals(town: Town, request: Request, horizon: Int) -> List<TotalsWithWalk> {
  var reached = Map<(Int, Int, Int), List<(Int, Int)>>()  // By stop, minutes and rides.
  var pending = Heap<Visit>(), arrived = List<TotalsWithWalk>()
  pending.push((request.from, ((0, 0, 0), 0)), is_visited_before)
  while pending.pop(is_visited_before) is some((stop, ((minutes, fare, rides), walked))) {
    if minutes > horizon or rides > request.max_rides { continue }
    edit known = reached.get_or_insert((stop, minutes, rides), [])
    if known.any(((paid, on_foot)) => paid <= fare and on_foot <= walked) { continue }
    known.push((fare, walked))
    if stop == request.to { arrived.push(((minutes, fare, rides), walked)) }

    pending.push((stop, ((minutes + 1, fare, rides), walked)), is_visited_before)
    for (to, added) in steps_from(town, stop, request.depart + minutes) {
      on_foot = if added.2 == 0 { walked + added.0 } else { walked }
      totals = (minutes + added.0, fare + added.1, rides + added.2)
      pending.push((to, (totals, on_foot)), is_visited_before)
    }
  }

  arrived
}

// Returns the unbeaten ways within the limit, in order. Of those that tie, it has the one that
// walks least.
pub fn unbeaten(all_ways: [TotalsWithWalk], max_walking: Int) -> List<TotalsWithWalk> {
  ways = all_ways.filter(one => one.1 <= max_walking)
  var best = ways.filter(one => not ways.any(other => beats(other.0, one.0))).sorted()
  best.dedup_by(one => one.0)
  best
}

// A way's totals, with the time from leaving until a deadline in place of its minutes. Then come
// its minutes on foot, and its own minutes.
pub type Outcome = (Totals, Int, Int)

// Tries leaving at each minute, up to `horizon` minutes before the deadline.
pub fn ways_by(town: Town, request: Request, deadline: Int, horizon: Int) -> List<Outcome> {
  var ways = List<Outcome>()
  for time in 0..=horizon {
    leaving = Request { ..request, depart: (deadline - time).floor_mod(24 * 60) }
    for ((minutes, fare, rides), walked) in arrivals(town, leaving, horizon: time) {
      ways.push(((time, fare, rides), walked, minutes))
    }
  }

  ways
}

// Returns the unbeaten ways within the limit, in order. Of those that tie, it has one that walks
// least, and of those, the first to arrive.
pub fn unbeaten_by(all_ways: [Outcome], max_walking: Int) -> List<Outcome> {
  // A way sorts after any that beats it, or wins a tie with it.
  var best = List<Outcome>()
  for one in all_ways.filter(one => one.1 <= max_walking).sorted() {
    if not best.any(other => other.0 == one.0 or beats(other.0, one.0)) { best.push(one) }
  }

  best
}

// Returns where each step leads, and what it adds to the totals.
fn steps_from(town: Town, from: StopId, now: Int) -> List<(StopId, Totals)> {
  var steps = List<(StopId, Totals)>()
  for route in town.routes {
    on = route.stops.find(from) else continue
    boards = (now + route.wait) % (24 * 60)
    is_rush = town.rush_hours.any(rush => rush.start <= boards < rush.end)
    for off, to in route.stops {
      if off == on { continue }
      minutes = route.wait + route.minutes[min(on, off)..max(on, off)].sum()
      fare = route.base_fare + route.stop_fare * (on - off).abs()
      surcharge = if is_rush { (fare * route.rush_percent).ceil_div(100).round_up(10) } else { 0 }
      steps.push((to, (minutes, fare + surcharge, 1)))
    }
  }

  for path in town.paths {
    if path.a == from { steps.push((path.b, (path.minutes, 0, 0))) }
    if path.b == from { steps.push((path.a, (path.minutes, 0, 0))) }
  }

  steps
}

fn beats(one: Totals, other: Totals) -> Bool {
  gains = [other.0 - one.0, other.1 - one.1, max(other.2 - 1, 0) - max(one.2 - 1, 0)]
  gains.all(gain => gain >= 0) and gains.any(gain => gain > 0)
}
