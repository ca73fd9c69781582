part of main

// Any allowed way to make the trip in time is no better than a journey that the menu had to
// consider.
proof fn menu_matches_every_rival(
  city: Network,
  trip: Trip,
  max_walking: Int,
  found: [Choice],
  listed: [Choice],
  options: Options,
) {
  require travel.has_every_bargain(city, trip, max_walking, found)
  require every one in found {
    if menu.is_in_time(one, found, options.spare) {
      menu.matches(listed, options.show, travel.cost_of(one))
    }
  }

  claim matches_every_rival(city, trip, max_walking, listed, options)
}

// These journeys can all be made, and one of them can replace any way to make the trip.
spec fn is_whole_search(city: Network, request: Request, found: [Journey]) -> Bool {
  (every one in found {
    travel.answers(city, request, one.legs)
      and travel.progress_of(one) == travel.after_legs(request, one.legs)
  })
    and every legs: List<Leg> {
      if travel.answers(city, request, legs) {
        any one in found {
          travel.can_replace(travel.progress_of(one), travel.after_legs(request, legs))
        }
      }
    }
}

// The journey that sets the default is a fastest way, and no other fastest way walks less.
proof fn default_limit_is_right(city: Network, request: Request, found: [Journey], limit: Int) {
  require is_whole_search(city, request, found)
  claim if walk_limit.is_set_by_fastest(found, limit) { is_default_limit(city, request, limit) }
}

// A rival that's no worse than a choice is made needless by one, which can only be that same
// choice.
proof fn choices_are_unbeatable(city: Network, trip: Trip, max_walking: Int, unbeaten: Choices) {
  require travel.has_every_bargain(city, trip, max_walking, unbeaten.all)
  claim every one in unbeaten.all { travel.is_unbeatable(city, trip, max_walking, one) }
}
