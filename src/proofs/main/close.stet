// Why --close only has to look at the choices, and not at every way that suits.
part of main

// A choice that's cheaper and close behind is itself a way that suits.
proof fn close_rival_is_a_way(
  city: Network,
  trip: Trip,
  max_walking: Int,
  unbeaten: [Choice],
  one: Choice,
  cost: Progress,
  options: Options,
) {
  spec rivals = unbeaten.filter(each => menu.is_within_spare(each, unbeaten, options.spare))

  require travel.has_every_bargain(city, trip, max_walking, unbeaten)
  require travel.is_no_worse(travel.cost_of(one), cost)
  require close_calls.has_close_rival(one, rivals, options.close)

  claim travel.has_close_rival_among_ways(
    city, trip, max_walking, cost, options.spare, options.close,
  )

  prove every other in rivals {
    travel.suits(city, trip, max_walking, travel.way_of(other))
      and travel.cost_of_way(trip, travel.way_of(other)) == travel.cost_of(other)
      and travel.is_within_spare(city, trip, max_walking, other.time, options.spare)
  }
}

// So what the menu does about close rivals among the choices, it does about all the ways that suit.
proof fn close_calls_are_real(
  city: Network,
  trip: Trip,
  max_walking: Int,
  unbeaten: [Choice],
  listed: [Choice],
  options: Options,
) {
  spec rivals = unbeaten.filter(one => menu.is_within_spare(one, unbeaten, options.spare))

  require travel.has_every_bargain(city, trip, max_walking, unbeaten)
  require listed.size == options.show or every one in rivals {
    listed.has(one) or close_calls.is_close_call(one, rivals, options.close)
  }

  claim listed.size == options.show
    or lacks_only_close_calls(city, trip, max_walking, listed, options)

  claim every one in listed {
    if is_close_call_among_ways(city, trip, max_walking, travel.cost_of(one), options) {
      close_calls.is_close_call(one, rivals, options.close)
    }
  }

  ways_have_rivals(city, trip, max_walking, unbeaten, options.spare)
  prove every one in unbeaten {
    every way: Way {
      if close_calls.is_close_call(one, rivals, options.close)
          and travel.is_no_worse(travel.cost_of(one), travel.cost_of_way(trip, way)) {
        is_close_call_among_ways(city, trip, max_walking, travel.cost_of_way(trip, way), options)
      }
    }
  } by {
    close_rival_is_a_way(
      city,
      trip,
      max_walking,
      unbeaten,
      one,
      travel.cost_of_way(trip, way),
      options,
    )
  }
}
