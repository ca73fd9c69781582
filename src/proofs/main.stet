part of main

// Any allowed way to make the trip in time is no better than a journey that the menu had to
// consider.
proof fn menu_matches_every_rival(
  city: Network,
  trip: Trip,
  max_walking: Int,
  found: [Choice],
  listed: [Choice],
  options: Options,
) {
  require travel.has_every_bargain(city, trip, max_walking, found)
  require every one in found {
    if menu.is_in_time(one, found, options.spare) {
      menu.matches(listed, options.show, travel.cost_of(one))
    }
  }

  claim matches_every_rival(city, trip, max_walking, listed, options)
  claim every one in listed {
    if menu.is_in_time(one, found, options.spare) {
      travel.is_in_time(city, trip, max_walking, one.time, options.spare)
    }
  }
}

// A choice that's cheaper and close behind is itself a way that suits.
proof fn close_rival_is_a_way(
  city: Network,
  trip: Trip,
  max_walking: Int,
  found: [Choice],
  one: Choice,
  cost: Progress,
  options: Options,
) {
  spec rivals = found.filter(each => menu.is_in_time(each, found, options.spare))

  require travel.has_every_bargain(city, trip, max_walking, found)
  require travel.is_no_worse(travel.cost_of(one), cost)
  require close_calls.has_close_rival(one, rivals, options.close)

  claim travel.is_undercut(city, trip, max_walking, cost, options.spare, options.close)

  prove every other in rivals {
    travel.suits(city, trip, max_walking, travel.way_of(other))
      and travel.cost_of_way(trip, travel.way_of(other)) == travel.cost_of(other)
      and travel.is_in_time(city, trip, max_walking, other.time, options.spare)
  }
}

// A way that suits and is in time is no better than a choice that's in time.
proof fn ways_have_rivals(
  city: Network,
  trip: Trip,
  max_walking: Int,
  found: [Choice],
  spare: Int,
) {
  spec rivals = found.filter(each => menu.is_in_time(each, found, spare))

  require travel.has_every_bargain(city, trip, max_walking, found)

  claim every way: Way {
    if travel.suits(city, trip, max_walking, way)
        and travel.is_in_time(city, trip, max_walking, way.time, spare) {
      any one in rivals {
        travel.is_no_worse(travel.cost_of(one), travel.cost_of_way(trip, way))
      }
    }
  }
}

// So what the menu does about close rivals among the choices, it does about all the ways that suit.
proof fn close_calls_are_real(
  city: Network,
  trip: Trip,
  max_walking: Int,
  found: [Choice],
  listed: [Choice],
  options: Options,
) {
  spec rivals = found.filter(one => menu.is_in_time(one, found, options.spare))

  require travel.has_every_bargain(city, trip, max_walking, found)
  require listed.size == options.show
    or every one in rivals { listed.has(one) or menu.may_go(one, rivals, options.close) }

  claim listed.size == options.show
    or lacks_only_close_calls(city, trip, max_walking, listed, options)

  claim every one in listed {
    if is_close_call(city, trip, max_walking, travel.cost_of(one), options) {
      menu.may_go(one, rivals, options.close)
    }
  }

  ways_have_rivals(city, trip, max_walking, found, options.spare)
  prove every one in found {
    every way: Way {
      if menu.may_go(one, rivals, options.close)
          and travel.is_no_worse(travel.cost_of(one), travel.cost_of_way(trip, way)) {
        is_close_call(city, trip, max_walking, travel.cost_of_way(trip, way), options)
      }
    }
  } by {
    close_rival_is_a_way(
      city,
      trip,
      max_walking,
      found,
      one,
      travel.cost_of_way(trip, way),
      options,
    )
  }
}

// The journey that sets the default is a fastest way, and no other fastest way walks less.
proof fn default_limit_is_right(city: Network, request: Request, found: [Journey], limit: Int) {
  require travel.is_whole_search(city, request, found)
  claim if walk_limit.is_set_by_fastest(found, limit) { is_default_limit(city, request, limit) }
}

// A rival that's no worse than a choice is made needless by one, which can only be that same
// choice.
proof fn choices_are_unbeatable(city: Network, trip: Trip, max_walking: Int, unbeaten: Choices) {
  require travel.has_every_bargain(city, trip, max_walking, unbeaten.all)
  claim every one in unbeaten.all { travel.is_unbeatable(city, trip, max_walking, one) }
}

// Takes the same ride from here, at whatever fare is due now.
spec fn repriced_leg(city: Network, request: Request, here: Progress, leg: Leg) -> Leg {
  stop = city.stops.get(here.stop) else return leg
  ride = stop.rides.first_where(ride => is_on(leg, ride)) else return leg
  is_rush = travel.is_rush_hour(city, request.depart + here.minutes + leg.pause + leg.wait)
  Leg { ..leg, fare: if is_rush { ride.rush_fare } else { ride.fare } }
}

spec fn is_on(leg: Leg, ride: Ride) -> Bool {
  leg.route == ride.route
    and leg.to == ride.to
    and leg.wait == ride.wait
    and leg.moving == ride.minutes
}

spec fn repriced(city: Network, request: Request, legs: [Leg]) -> [Leg] {
  claim result.size == legs.size

  last = legs.last() else return []
  earlier = repriced(city, request, legs[..legs.size - 1])
  earlier + [repriced_leg(city, request, travel.after_legs(request, earlier), last)]
}

// The same legs can be traveled at any other hour, and only their fares change.
proof fn only_fares_change(city: Network, request: Request, other: Request, legs: [Leg]) {
  spec copied = travel.after_legs(other, repriced(city, other, legs))

  require other.from == request.from, travel.can_travel(city, request, legs)

  claim travel.can_travel(city, other, repriced(city, other, legs))
  claim copied == Progress { ..travel.after_legs(request, legs), fare: copied.fare }

  if legs.last() is some(last) {
    only_fares_change(city, request, other, legs[..legs.size - 1])
  }
}

spec fn is_as_quick(found: [Journey], end: Progress) -> Bool {
  any one in found { one.minutes <= end.minutes and one.walking <= end.walking }
}

// At no other hour is there a faster way, or one that walks less.
proof fn hour_is_no_help(city: Network, request: Request, found: [Journey]) {
  require travel.is_whole_search(city, request, found)
  claim if found.is_empty() { is_out_of_reach(city, request) }
  claim every limit: Minutes {
    if every one in found { one.walking > limit } { every_way_walks_more(city, request, limit) }
  }

  prove every depart: MinuteOfDay {
    every legs: List<Leg> {
      if travel.answers(city, Request { ..request, depart }, legs) {
        is_as_quick(found, travel.after_legs(Request { ..request, depart }, legs))
      }
    }
  } by {
    search_is_as_quick(city, request, found, Request { ..request, depart }, legs)
  }
}

proof fn search_is_as_quick(
  city: Network,
  request: Request,
  found: [Journey],
  other: Request,
  legs: [Leg],
) {
  require travel.is_whole_search(city, request, found), legs.size <= 1 << 48
  require other == Request { ..request, depart: other.depart }, travel.answers(city, other, legs)
  claim is_as_quick(found, travel.after_legs(other, legs))

  only_fares_change(city, other, request, legs)
}

// It's within the limit on walking, and the time between --at and a deadline.
spec fn fits(trip: Trip, max_walking: Int, one: Journey) -> Bool {
  one.walking <= max_walking
    and if trip.time_available() is some(available) { one.minutes <= available }
}

// A journey that fits can leave just in time for any deadline.
proof fn can_leave_just_in_time(city: Network, trip: Trip, max_walking: Int, one: Journey) {
  require travel.answers(city, trip.first_request(), one.legs), fits(trip, max_walking, one)
  require travel.progress_of(one) == travel.after_legs(trip.first_request(), one.legs)
  claim any way: Way {
    way.time == one.minutes and travel.suits(city, trip, max_walking, way)
  }

  leaving = travel.setting_out(trip, one.minutes)
  only_fares_change(city, trip.first_request(), leaving, one.legs)
  prove travel.suits(city, trip, max_walking, Way {
    legs: repriced(city, leaving, one.legs),
    time: one.minutes,
  })
}

// So a deadline costs no time: the best choice is just as fast as the best journey that fits.
proof fn choices_are_as_fast(
  city: Network,
  trip: Trip,
  max_walking: Int,
  found: [Journey],
  choices: [Choice],
) {
  require travel.is_whole_search(city, trip.first_request(), found)
  require travel.has_every_bargain(city, trip, max_walking, choices)
  claim every one in found {
    if fits(trip, max_walking, one) {
      any kept in choices { kept.time <= one.minutes }
    }
  }

  claim every kept in choices {
    any one in found { fits(trip, max_walking, one) and one.minutes <= kept.time }
  }

  prove every one in found {
    if fits(trip, max_walking, one) {
      any kept in choices { kept.time <= one.minutes }
    }
  } by {
    can_leave_just_in_time(city, trip, max_walking, one)
  }

  prove every kept in choices {
    any one in found { fits(trip, max_walking, one) and one.minutes <= kept.time }
  } by {
    leaving = travel.setting_out(trip, kept.time)
    search_is_as_quick(city, trip.first_request(), found, leaving, kept.journey.legs)
  }
}

proof fn trip_is_missed(
  city: Network,
  trip: Trip,
  max_walking: Int,
  found: [Journey],
  missed: TooLate,
) {
  spec minutes = missed.earliest_arrival - trip.first_request().depart

  require travel.is_whole_search(city, trip.first_request(), found)
  require travel.has_every_bargain(city, trip, max_walking, [])
  require trip.timing is :between(_, by) and by == missed.by
  require any one in found { one.walking <= max_walking and one.minutes == minutes }
  require every one in found { one.walking > max_walking or minutes <= one.minutes }
  require missed.would_walking_help == any one in found { fits(trip, one.walking, one) }

  claim is_too_late(city, trip, max_walking, missed)

  if found.first_where(one => fits(trip, one.walking, one)) is some(one) {
    can_leave_just_in_time(city, trip, one.walking, one)
  }

  prove every way: Way {
    if travel.suits(city, trip, travel.after_way(trip, way).walking, way) {
      missed.would_walking_help
    }
  } by {
    search_is_as_quick(
      city,
      trip.first_request(),
      found,
      travel.setting_out(trip, way.time),
      way.legs,
    )
  }
}

// The default limit allows a fastest journey, so if there's any choice, there's one as fast.
proof fn default_costs_no_time(
  city: Network,
  trip: Trip,
  max_walking: Int,
  found: [Journey],
  choices: [Choice],
  fastest: Int,
) {
  require travel.is_whole_search(city, trip.first_request(), found)
  require travel.has_every_bargain(city, trip, max_walking, choices)
  require (any one in found { one.minutes == fastest }),
    every one in found { fastest <= one.minutes }
  claim every kept in choices { fastest <= kept.time }
  claim if walk_limit.is_set_by_fastest(found, max_walking) and choices.size > 0 {
    any kept in choices { kept.time == fastest }
  }

  choices_are_as_fast(city, trip, max_walking, found, choices)
}

// A limit that rules out all that the search found rules out every way, at any hour.
proof fn reason_is_true(
  city: Network,
  trip: Trip,
  max_walking: Minutes,
  found: Front,
  reason: NoJourney,
) {
  spec request = trip.first_request()

  require travel.is_whole_search(city, request, found.journeys)
  require travel.has_every_bargain(city, trip, max_walking, [])
  require reason == no_journey.reason(trip, max_walking, found)

  claim match reason {
    :too_few_rides(_) => is_out_of_reach(city, request)
    :too_little_walking(_, _) => every_way_walks_more(city, request, max_walking)
    :too_late(missed) => is_too_late(city, trip, max_walking, missed)
  }

  claim if walk_limit.is_set_by_fastest(found.journeys, max_walking) {
    is_default_limit(city, request, max_walking)
  }

  default_limit_is_right(city, request, found.journeys, max_walking)
  hour_is_no_help(city, request, found.journeys)
  if reason is :too_late(missed) {
    trip_is_missed(city, trip, max_walking, found.journeys, missed)
  }
}

// What the menu does for the choices, it does for every way that suits.
proof fn menu_is_right(
  city: Network,
  trip: Trip,
  max_walking: Minutes,
  found: Front,
  unbeaten: Choices,
  listed: [Choice],
  options: Options,
) {
  spec request = trip.first_request()
  spec rivals = unbeaten.all.filter(one => menu.is_in_time(one, unbeaten.all, options.spare))

  require travel.is_whole_search(city, request, found.journeys)
  require travel.has_every_bargain(city, trip, max_walking, unbeaten.all), unbeaten.all.size > 0
  require every one in listed { menu.is_in_time(one, unbeaten.all, options.spare) }
  require every one in rivals { menu.matches(listed, options.show, travel.cost_of(one)) }
  require listed.size == options.show
    or every one in rivals { listed.has(one) or menu.may_go(one, rivals, options.close) }

  claim every one in unbeaten.all { travel.is_unbeatable(city, trip, max_walking, one) }
  claim matches_every_rival(city, trip, max_walking, listed, options)
  claim every one in listed {
    travel.is_in_time(city, trip, max_walking, one.time, options.spare)
  }

  claim listed.size == options.show
    or lacks_only_close_calls(city, trip, max_walking, listed, options)
  claim every one in listed {
    if is_close_call(city, trip, max_walking, travel.cost_of(one), options) {
      menu.may_go(one, rivals, options.close)
    }
  }

  claim if walk_limit.is_set_by_fastest(found.journeys, max_walking) {
    is_default_limit(city, request, max_walking)
      and any kept in unbeaten.all { found.fewest_minutes() == kept.time }
  }

  choices_are_unbeatable(city, trip, max_walking, unbeaten)
  menu_matches_every_rival(city, trip, max_walking, unbeaten.all, listed, options)
  close_calls_are_real(city, trip, max_walking, unbeaten.all, listed, options)
  default_limit_is_right(city, request, found.journeys, max_walking)
  if found.fewest_minutes() is some(fastest) {
    default_costs_no_time(city, trip, max_walking, found.journeys, unbeaten.all, fastest)
  }
}
