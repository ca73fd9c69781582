part of search

spec fn is_real(city: Network, request: Request, one: Journey) -> Bool {
  one.stop < city.stops.size
    and can_travel(city, request, one.legs)
    and after_legs(request, one.legs) == progress_of(one)
}

// Each stop has a front, of real journeys to that stop with at most this many rides.
spec fn are_real(city: Network, request: Request, fronts: [Front], rides: Int) -> Bool {
  fronts.size == city.stops.size and every stop, kept in fronts {
    every one in kept.journeys {
      one.stop == stop and one.rides <= rides and is_real(city, request, one)
    }
  }
}

proof fn one_more_leg(city: Network, request: Request, legs: [Leg], leg: Leg) {
  claim after_legs(request, legs + [leg]) == after_leg(after_legs(request, legs), leg)
  claim can_travel(city, request, legs + [leg])
    == (can_travel(city, request, legs) and can_take(city, request, after_legs(request, legs), leg))
}
