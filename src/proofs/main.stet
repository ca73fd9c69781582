// Why main.stet's claims hold. `plan` uses `menu_is_right` when it has a menu, and `reason_is_true`
// when it has none. They rest on the lemmas in main/:
// - rivals.stet: the unbeaten choices stand for every way that suits.
// - close.stet: so what --close does among the choices, it does among those ways.
// - walking.stet: the default limit on walking is the right one, and costs no time.
// - other_hours.stet: leaving at another hour changes only the fares.
//
// In all of them, `found` is the journeys that the search found, `unbeaten` is the choices that
// compete for the menu, and `listed` is the menu.
part of main

// What the menu does for the choices, it does for every way that suits.
proof fn menu_is_right(
  city: Network,
  trip: Trip,
  max_walking: Minutes,
  found: Front,
  unbeaten: Choices,
  listed: [Choice],
  options: Options,
) {
  spec request = trip.first_request()
  spec rivals = unbeaten.all.filter(one => menu.is_within_spare(one, unbeaten.all, options.spare))

  require travel.is_whole_search(city, request, found.journeys)
  require travel.has_every_bargain(city, trip, max_walking, unbeaten.all), unbeaten.all.size > 0
  require every one in listed { menu.is_within_spare(one, unbeaten.all, options.spare) }
  require every one in rivals { menu.matches(listed, options.show, travel.cost_of(one)) }
  require listed.size == options.show or every one in rivals {
    listed.has(one) or close_calls.is_close_call(one, rivals, options.close)
  }

  // A way that's no worse than a choice is made needless by one, which can only be that choice.
  claim every one in unbeaten.all { travel.is_unbeatable(city, trip, max_walking, one) }

  claim matches_every_rival(city, trip, max_walking, listed, options)
  claim every one in listed {
    travel.is_within_spare(city, trip, max_walking, one.time, options.spare)
  }

  claim listed.size == options.show
    or lacks_only_close_calls(city, trip, max_walking, listed, options)
  claim every one in listed {
    if is_close_call_among_ways(city, trip, max_walking, travel.cost_of(one), options) {
      close_calls.is_close_call(one, rivals, options.close)
    }
  }

  claim if walk_limit.is_set_by_fastest(found.journeys, max_walking) {
    is_default_limit(city, request, max_walking)
      and any kept in unbeaten.all { found.fewest_minutes() == kept.time }
  }

  menu_matches_every_rival(city, trip, max_walking, unbeaten.all, listed, options)
  close_calls_are_real(city, trip, max_walking, unbeaten.all, listed, options)
  default_limit_is_right(city, request, found.journeys, max_walking)
  if found.fewest_minutes() is some(fastest) {
    default_costs_no_time(city, trip, max_walking, found.journeys, unbeaten.all, fastest)
  }
}

// A limit that rules out all that the search found rules out every way, at any hour.
proof fn reason_is_true(
  city: Network,
  trip: Trip,
  max_walking: Minutes,
  found: Front,
  reason: NoJourney,
) {
  spec request = trip.first_request()

  require travel.is_whole_search(city, request, found.journeys)
  require travel.has_every_bargain(city, trip, max_walking, [])
  require reason == no_journey.reason(trip, max_walking, found)

  claim match reason {
    :too_few_rides(_) => is_out_of_reach(city, request)
    :too_little_walking(_, _) => every_way_walks_more(city, request, max_walking)
    :too_late(missed) => is_too_late(city, trip, max_walking, missed)
  }

  claim if walk_limit.is_set_by_fastest(found.journeys, max_walking) {
    is_default_limit(city, request, max_walking)
  }

  default_limit_is_right(city, request, found.journeys, max_walking)
  hour_is_no_help(city, request, found.journeys)
  if reason is :too_late(missed) {
    trip_is_missed(city, trip, max_walking, found.journeys, missed)
  }
}

// With no choices, no way suits. The search from --at then gives the earliest arrival, and shows
// whether more walking would meet the deadline.
proof fn trip_is_missed(
  city: Network,
  trip: Trip,
  max_walking: Int,
  found: [Journey],
  missed: TooLate,
) {
  spec minutes = missed.earliest_arrival - trip.first_request().depart

  require travel.is_whole_search(city, trip.first_request(), found)
  require travel.has_every_bargain(city, trip, max_walking, [])
  require trip.timing is :between(_, by) and by == missed.by
  require any one in found { one.walking <= max_walking and one.minutes == minutes }
  require every one in found { one.walking > max_walking or minutes <= one.minutes }
  require missed.would_walking_help == any one in found { fits(trip, one.walking, one) }

  claim is_too_late(city, trip, max_walking, missed)

  if found.first_where(one => fits(trip, one.walking, one)) is some(one) {
    can_leave_just_in_time(city, trip, one.walking, one)
  }

  prove every way: Way {
    if travel.suits(city, trip, travel.after_way(trip, way).walking, way) {
      missed.would_walking_help
    }
  } by {
    search_is_as_quick(
      city,
      trip.first_request(),
      found,
      travel.setting_out(trip, way.time),
      way.legs,
    )
  }
}
