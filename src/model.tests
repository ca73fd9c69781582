// A slow model of the search. It tries every step at every minute, straight from a town's routes,
// and doesn't compare arrivals at different times until the end.
import ./journey { Request }
import ./network { StopId }
import ./old_planner { Town }
import ./samples { Totals }

data Visit { stop: StopId, totals: Totals }

// Any order gives the same answer, but this one doesn't spend time on walking in circles.
fn is_visited_before(one: Visit, other: Visit) -> Bool { one.totals < other.totals }

// Returns the ways to make the trip in at most `horizon` minutes. It only leaves one out for
// another with the same minutes and rides, that's no dearer and walks no more.
pub fn arrivals(town: Town, request: Request, horizon: Int) -> List<Totals> {
  var reached = Map<(Int, Int, Int), List<Totals>>()  // By stop, minutes and rides.
  var pending = Heap<Visit>(), arrived = List<Totals>()
  start = Visit { stop: request.from, totals: Totals { minutes: 0, fare: 0, rides: 0 } }
  pending.push(start, is_visited_before)
  while pending.pop(is_visited_before) is some(Visit { stop, totals }) {
    if totals.minutes > horizon or totals.rides > request.max_rides { continue }
    edit known = reached.get_or_insert((stop, totals.minutes, totals.rides), [])
    if known.any(other => other.fare <= totals.fare and other.walking <= totals.walking) {
      continue
    }

    known.push(totals)
    if stop == request.to { arrived.push(totals) }

    paused = Totals { ..totals, minutes: totals.minutes + 1 }
    pending.push(Visit { stop, totals: paused }, is_visited_before)
    for (to, added) in steps_from(town, stop, request.depart + totals.minutes) {
      pending.push(Visit { stop: to, totals: sum_of(totals, added) }, is_visited_before)
    }
  }

  arrived
}

// Returns the unbeaten ways within the limit, in order. Of those that tie, it has the one that
// walks least.
pub fn unbeaten(all_ways: [Totals], max_walking: Int) -> List<Totals> {
  ways = all_ways.filter(one => one.walking <= max_walking)
  var best = ways.filter(one => not ways.any(other => beats(other, one))).sorted()
  best.dedup_by(one => (one.minutes, one.fare, one.rides))
  best
}

// A way to meet a deadline. Its time is from leaving until then, and its minutes are its own.
pub data Outcome { time: Int, fare: Int, rides: Int, walking: Int = 0, minutes: Int }

pub Outcome is Ordered

// Tries leaving at each minute, up to `horizon` minutes before the deadline.
pub fn ways_by(town: Town, request: Request, deadline: Int, horizon: Int) -> List<Outcome> {
  var ways = List<Outcome>()
  for time in 0..=horizon {
    leaving = Request { ..request, depart: (deadline - time).floor_mod(24 * 60) }
    for Totals { minutes, fare, rides, walking } in arrivals(town, leaving, horizon: time) {
      ways.push(Outcome { time, fare, rides, walking, minutes })
    }
  }

  ways
}

// Returns the unbeaten ways within the limit, in order. Of those that tie, it has one that walks
// least, and of those, the first to arrive.
pub fn unbeaten_by(all_ways: [Outcome], max_walking: Int) -> List<Outcome> {
  // A way sorts after any that beats it, or wins a tie with it.
  var best = List<Outcome>()
  for one in all_ways.filter(one => one.walking <= max_walking).sorted() {
    cost = cost_of(one)
    if not best.any(other => cost_of(other) == cost or beats(cost_of(other), cost)) {
      best.push(one)
    }
  }

  best
}

// An outcome is judged on its time, fare and rides alone.
fn cost_of(one: Outcome) -> Totals {
  Totals { minutes: one.time, fare: one.fare, rides: one.rides }
}

// Returns where each step leads, and what it adds to the totals.
fn steps_from(town: Town, from: StopId, now: Int) -> List<(StopId, Totals)> {
  var steps = List<(StopId, Totals)>()
  for route in town.routes {
    on = route.stops.find(from) else continue
    boards = (now + route.wait) % (24 * 60)
    is_rush = town.rush_hours.any(rush => rush.start <= boards < rush.end)
    for off, to in route.stops {
      if off == on { continue }
      minutes = route.wait + route.minutes[min(on, off)..max(on, off)].sum()
      fare = route.base_fare + route.stop_fare * (on - off).abs()
      surcharge = if is_rush { (fare * route.rush_percent).ceil_div(100).round_up(10) } else { 0 }
      steps.push((to, Totals { minutes, fare: fare + surcharge, rides: 1 }))
    }
  }

  for path in town.paths {
    walk = Totals { minutes: path.minutes, fare: 0, rides: 0, walking: path.minutes }
    if path.a == from { steps.push((path.b, walk)) }
    if path.b == from { steps.push((path.a, walk)) }
  }

  steps
}

fn sum_of(one: Totals, other: Totals) -> Totals {
  Totals {
    minutes: one.minutes + other.minutes,
    fare: one.fare + other.fare,
    rides: one.rides + other.rides,
    walking: one.walking + other.walking,
  }
}

fn beats(one: Totals, other: Totals) -> Bool {
  gains = [
    other.minutes - one.minutes,
    other.fare - one.fare,
    max(other.rides - 1, 0) - max(one.rides - 1, 0),
  ]
  gains.all(gain => gain >= 0) and gains.any(gain => gain > 0)
}
