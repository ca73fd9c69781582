// Why the default limit on walking is the right one, and costs no time.
part of main

// The journey that sets the default is a fastest way, and no other fastest way walks less.
proof fn default_limit_is_right(city: Network, request: Request, found: [Journey], limit: Int) {
  require travel.is_whole_search(city, request, found)
  claim if walk_limit.is_set_by_fastest(found, limit) { is_default_limit(city, request, limit) }
}

// The default limit allows a fastest journey, so if there's any choice, there's one as fast.
proof fn default_costs_no_time(
  city: Network,
  trip: Trip,
  max_walking: Int,
  found: [Journey],
  unbeaten: [Choice],
  fastest: Int,
) {
  require travel.is_whole_search(city, trip.first_request(), found)
  require travel.has_every_bargain(city, trip, max_walking, unbeaten)
  require (any one in found { one.minutes == fastest }),
    every one in found { fastest <= one.minutes }
  claim every kept in unbeaten { fastest <= kept.time }
  claim if walk_limit.is_set_by_fastest(found, max_walking) and unbeaten.size > 0 {
    any kept in unbeaten { kept.time == fastest }
  }

  choices_are_as_fast(city, trip, max_walking, found, unbeaten)
}
