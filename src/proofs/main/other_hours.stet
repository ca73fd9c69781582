// Why one search tells how fast a trip can be at any hour, and how little it can walk.
part of main

// Takes the same ride from here, at whatever fare is due now.
spec fn repriced_leg(city: Network, request: Request, here: Progress, leg: Leg) -> Leg {
  stop = city.stops.get(here.stop) else return leg
  ride = stop.rides.first_where(ride => is_on(leg, ride)) else return leg
  is_rush = travel.is_rush_hour(city, request.depart + here.minutes + leg.pause + leg.wait)
  Leg { ..leg, fare: if is_rush { ride.rush_fare } else { ride.fare } }
}

spec fn is_on(leg: Leg, ride: Ride) -> Bool {
  leg.route == ride.route
    and leg.to == ride.to
    and leg.wait == ride.wait
    and leg.moving == ride.minutes
}

spec fn repriced(city: Network, request: Request, legs: [Leg]) -> [Leg] {
  claim result.size == legs.size

  last = legs.last() else return []
  earlier = repriced(city, request, legs[..legs.size - 1])
  earlier + [repriced_leg(city, request, travel.after_legs(request, earlier), last)]
}

// The same legs can be traveled at any other hour, and only their fares change.
proof fn only_fares_change(city: Network, request: Request, other: Request, legs: [Leg]) {
  spec copied = travel.after_legs(other, repriced(city, other, legs))

  require other.from == request.from, travel.can_travel(city, request, legs)

  claim travel.can_travel(city, other, repriced(city, other, legs))
  claim copied == Progress { ..travel.after_legs(request, legs), fare: copied.fare }

  if legs.last() is some(last) {
    only_fares_change(city, request, other, legs[..legs.size - 1])
  }
}

spec fn is_as_quick(found: [Journey], end: Progress) -> Bool {
  any one in found { one.minutes <= end.minutes and one.walking <= end.walking }
}

// What the search found is as quick as any legs from another hour, and walks no more.
proof fn search_is_as_quick(
  city: Network,
  request: Request,
  found: [Journey],
  other: Request,
  legs: [Leg],
) {
  require travel.is_whole_search(city, request, found)
  require other == Request { ..request, depart: other.depart }, travel.answers(city, other, legs)

  // The search's claim is about every List of legs, and a List holds at most 2^48 items. A slice in
  // a proof has no such limit, so it's stated here. Each caller passes a List, which meets it.
  require legs.size <= 1 << 48

  claim is_as_quick(found, travel.after_legs(other, legs))

  only_fares_change(city, other, request, legs)
}

// At no other hour is there a faster way, or one that walks less.
proof fn hour_is_no_help(city: Network, request: Request, found: [Journey]) {
  require travel.is_whole_search(city, request, found)
  claim if found.is_empty() { is_out_of_reach(city, request) }
  claim every limit: Minutes {
    if every one in found { one.walking > limit } { every_way_walks_more(city, request, limit) }
  }

  prove every depart: MinuteOfDay {
    every legs: List<Leg> {
      if travel.answers(city, Request { ..request, depart }, legs) {
        is_as_quick(found, travel.after_legs(Request { ..request, depart }, legs))
      }
    }
  } by {
    search_is_as_quick(city, request, found, Request { ..request, depart }, legs)
  }
}

// It's within the limit on walking, and the time between --at and a deadline.
spec fn fits(trip: Trip, max_walking: Int, one: Journey) -> Bool {
  one.walking <= max_walking
    and if trip.time_available() is some(available) { one.minutes <= available }
}

// A journey that fits can leave just in time for any deadline.
proof fn can_leave_just_in_time(city: Network, trip: Trip, max_walking: Int, one: Journey) {
  require travel.answers(city, trip.first_request(), one.legs), fits(trip, max_walking, one)
  require travel.progress_of(one) == travel.after_legs(trip.first_request(), one.legs)
  claim any way: Way {
    way.time == one.minutes and travel.suits(city, trip, max_walking, way)
  }

  leaving = travel.setting_out(trip, one.minutes)
  only_fares_change(city, trip.first_request(), leaving, one.legs)
  prove travel.suits(city, trip, max_walking, Way {
    legs: repriced(city, leaving, one.legs),
    time: one.minutes,
  })
}

// So a deadline costs no time: the best choice is just as fast as the best journey that fits.
proof fn choices_are_as_fast(
  city: Network,
  trip: Trip,
  max_walking: Int,
  found: [Journey],
  unbeaten: [Choice],
) {
  require travel.is_whole_search(city, trip.first_request(), found)
  require travel.has_every_bargain(city, trip, max_walking, unbeaten)
  claim every one in found {
    if fits(trip, max_walking, one) {
      any kept in unbeaten { kept.time <= one.minutes }
    }
  }

  claim every kept in unbeaten {
    any one in found { fits(trip, max_walking, one) and one.minutes <= kept.time }
  }

  prove every one in found {
    if fits(trip, max_walking, one) {
      any kept in unbeaten { kept.time <= one.minutes }
    }
  } by {
    can_leave_just_in_time(city, trip, max_walking, one)
  }

  prove every kept in unbeaten {
    any one in found { fits(trip, max_walking, one) and one.minutes <= kept.time }
  } by {
    leaving = travel.setting_out(trip, kept.time)
    search_is_as_quick(city, trip.first_request(), found, leaving, kept.journey.legs)
  }
}
