// Why the search is right. It stops when no walk, and no ride within the limit, can improve a
// front. By then the fronts cover every journey that can be made.
part of search

// The journey can be made, and its stop and totals are those that its legs lead to.
spec fn is_real(city: Network, request: Request, one: Journey) -> Bool {
  one.stop < city.stops.size
    and can_travel(city, request, one.legs)
    and after_legs(request, one.legs) == progress_of(one)
}

// Each stop has a front, of real journeys to that stop with at most this many rides.
spec fn are_real(city: Network, request: Request, fronts: [Front], rides: Int) -> Bool {
  fronts.size == city.stops.size and every stop, kept in fronts {
    every one in kept.journeys {
      one.stop == stop and one.rides <= rides and is_real(city, request, one)
    }
  }
}

// Some journey that's been kept can replace the goal.
spec fn covers(fronts: [Front], goal: Progress) -> Bool {
  0 <= goal.stop < fronts.size
    and any one in fronts[goal.stop].journeys { can_replace(progress_of(one), goal) }
}

spec fn will_cover(fronts: [Front], pending: [Journey], goal: Progress) -> Bool {
  covers(fronts, goal) or any one in pending { can_replace(progress_of(one), goal) }
}

// The fronts cover all that they did, and any journey that's new has this many rides.
spec fn has_grown(earlier: [Front], fronts: [Front], rides: Int) -> Bool {
  fronts.size == earlier.size
    and (every goal: Progress {
      if covers(earlier, goal) { covers(fronts, goal) }
    })
    and every stop, kept in fronts {
      every one in kept.journeys { one.rides == rides or earlier[stop].journeys.has(one) }
    }
}

spec fn after_walk(one: Journey, walk: Walk) -> Progress {
  Progress {
    ..progress_of(one),
    stop: walk.to,
    minutes: one.minutes + walk.minutes,
    walking: one.walking + walk.minutes,
  }
}

// One more walk would find nothing better than what's kept or pending.
spec fn are_walks_done(city: Network, fronts: [Front], pending: [Journey]) -> Bool {
  fronts.size == city.stops.size and every stop, kept in fronts {
    every one in kept.journeys {
      every walk in city.stops[stop].walks { will_cover(fronts, pending, after_walk(one, walk)) }
    }
  }
}

// Taking this ride, with any pause, finds nothing new after this journey or any worse one.
spec fn covers_ride(
  city: Network,
  request: Request,
  fronts: [Front],
  one: Journey,
  ride: Ride,
) -> Bool {
  every here: Progress {
    every leg: Leg {
      if can_replace(progress_of(one), here)
          and takes_ride(city, request.depart + here.minutes, leg, ride) {
        covers(fronts, after_leg(here, leg))
      }
    }
  }
}

spec fn has_ridden_on(city: Network, request: Request, fronts: [Front], one: Journey) -> Bool {
  one.stop < city.stops.size
    and every ride in city.stops[one.stop].rides { covers_ride(city, request, fronts, one, ride) }
}

// One more ride would find nothing new within this limit.
spec fn are_rides_done(city: Network, request: Request, fronts: [Front], limit: Int) -> Bool {
  every kept in fronts {
    every one in kept.journeys {
      one.rides >= limit or has_ridden_on(city, request, fronts, one)
    }
  }
}

// Any boarding at rush hour is no better than the first, and any other is no better than the first
// at the low fare.
proof fn two_boardings_suffice(
  city: Network,
  request: Request,
  fronts: [Front],
  one: Journey,
  ride: Ride,
  first: Leg,
  first_cheap: Leg,
) {
  spec now = request.depart + one.minutes

  require takes_ride(city, now, first, ride), first.pause == 0
  require takes_ride(city, now, first_cheap, ride), first_cheap.fare == ride.fare
  require every time in now + ride.wait..now + ride.wait + first_cheap.pause {
    is_rush_hour(city, time)
  }

  require covers(fronts, after_leg(progress_of(one), first))
  require covers(fronts, after_leg(progress_of(one), first_cheap))

  claim covers_ride(city, request, fronts, one, ride)
}

// By induction on the legs: the fronts cover all but the last, and have been continued by that one.
proof fn nothing_is_missed(city: Network, request: Request, fronts: [Front], legs: [Leg]) {
  require covers(fronts, after_legs(request, []))
  require are_walks_done(city, fronts, []), are_rides_done(city, request, fronts, request.max_rides)
  require can_travel(city, request, legs), after_legs(request, legs).rides <= request.max_rides
  claim covers(fronts, after_legs(request, legs))

  if legs.size > 0 {
    nothing_is_missed(city, request, fronts, legs[..legs.size - 1])
  }
}

proof fn round_is_done(
  city: Network,
  request: Request,
  earlier: [Front],
  fronts: [Front],
  rides: Int,
) {
  require are_rides_done(city, request, earlier, rides), has_grown(earlier, fronts, rides + 1)
  require every kept in earlier {
    every one in kept.journeys {
      one.rides != rides or has_ridden_on(city, request, fronts, one)
    }
  }

  claim are_rides_done(city, request, fronts, rides + 1)
}
