// The terms of main.stet's claims, in the order that those use them.
part of main

// The network is the old module's, and the stops, limit on rides and times are the command line's.
spec fn was_requested(city: Network, trip: Trip) -> Bool {
  OldPlanners.network returned city and any cli.read<Command> returned :plan(from, to, options) {
    city.is_named(trip.from, from)
      and city.is_named(trip.to, to)
      and trip.max_rides == options.rides
      and is_timing_of(options, trip.timing)
  }
}

spec fn is_timing_of(options: Options, timing: Timing) -> Bool {
  match timing {
    :leave_at(at) => options.by is none and (options.at is none or is_at(options.at, at))
    :arrive_by(by) => options.at is none and is_at(options.by, by)
    :between(at, by) => is_at(options.at, at) and is_at(options.by, by)
  }
}

spec fn is_at(option: time.TimeOfDay?, minute: Int) -> Bool {
  option is some(clock) and minute == clock.hour * 60 + clock.minute
}

spec fn is_limit_in_force(city: Network, trip: Trip, max_walking: Int) -> Bool {
  any cli.read<Command> returned :plan(_, _, options) {
    if options.walk is some(given) {
      max_walking == given
    } else {
      is_default_limit(city, trip.first_request(), max_walking)
    }
  }
}

spec fn is_default_limit(city: Network, request: Request, max_walking: Int) -> Bool {
  max_walking >= 30
    and (any legs: List<Leg> {
      travel.is_fastest(city, request, legs) and travel.is_allowed(city, request, max_walking, legs)
    })
    and (max_walking == 30 or every legs: List<Leg> {
      if travel.is_fastest(city, request, legs) {
        max_walking <= travel.after_legs(request, legs).walking
      }
    })
}

spec fn were_searched_for(city: Network, trip: Trip, max_walking: Int, unbeaten: Choices) -> Bool {
  any search.unbeaten_journeys(searched, asked) returned found {
    searched == city
      and asked == trip.first_request()
      and if trip.has_deadline() {
        any deadline.unbeaten_choices(_, timed, limit, first) returned choices {
          timed == trip and limit == max_walking and first == found and choices == unbeaten
        }
      } else {
        any Choices.within(offered, limit) returned choices {
          offered == found and limit == max_walking and choices == unbeaten
        }
      }
  }
}

spec fn matches_every_rival(
  city: Network,
  trip: Trip,
  max_walking: Int,
  listed: [Choice],
  options: Options,
) -> Bool {
  every way: Way {
    if travel.suits(city, trip, max_walking, way)
        and travel.is_within_spare(city, trip, max_walking, way.time, options.spare) {
      menu.matches(listed, options.show, travel.cost_of_way(trip, way))
    }
  }
}

spec fn lacks_only_close_calls(
  city: Network,
  trip: Trip,
  max_walking: Int,
  listed: [Choice],
  options: Options,
) -> Bool {
  every way: Way {
    cost = travel.cost_of_way(trip, way)
    if travel.suits(city, trip, max_walking, way)
        and travel.is_within_spare(city, trip, max_walking, way.time, options.spare) {
      (any one in listed { travel.is_no_worse(travel.cost_of(one), cost) })
        or is_close_call_among_ways(city, trip, max_walking, cost, options)
    }
  }
}

// --close is given, and a cheaper way is close enough behind this cost.
spec fn is_close_call_among_ways(
  city: Network,
  trip: Trip,
  max_walking: Int,
  cost: Progress,
  options: Options,
) -> Bool {
  options.close > 0
    and travel.has_close_rival_among_ways(
      city, trip, max_walking, cost, options.spare, options.close,
    )
}

spec fn is_out_of_reach(city: Network, request: Request) -> Bool {
  every depart: MinuteOfDay {
    every legs: List<Leg> {
      not travel.answers(city, Request { ..request, depart }, legs)
    }
  }
}

spec fn every_way_walks_more(city: Network, request: Request, max_walking: Int) -> Bool {
  every depart: MinuteOfDay {
    every legs: List<Leg> {
      not travel.is_allowed(city, Request { ..request, depart }, max_walking, legs)
    }
  }
}

spec fn is_too_late(city: Network, trip: Trip, max_walking: Int, missed: TooLate) -> Bool {
  :between(earliest, by) = trip.timing else return false
  request = trip.first_request()
  minutes = missed.earliest_arrival - earliest

  missed.by == by
    and (every way: Way { not travel.suits(city, trip, max_walking, way) })
    and (any legs: List<Leg> {
      travel.is_allowed(city, request, max_walking, legs)
        and travel.after_legs(request, legs).minutes == minutes
    })
    and (every legs: List<Leg> {
      if travel.is_allowed(city, request, max_walking, legs) {
        minutes <= travel.after_legs(request, legs).minutes
      }
    })
    and missed.would_walking_help == any way: Way {
      travel.suits(city, trip, travel.after_way(trip, way).walking, way)
    }
}
