// Why the unbeaten choices can stand for every way that suits.
part of main

// A menu that matches each choice within --spare matches every way that suits and is within it.
proof fn menu_matches_every_rival(
  city: Network,
  trip: Trip,
  max_walking: Int,
  unbeaten: [Choice],
  listed: [Choice],
  options: Options,
) {
  require travel.has_every_bargain(city, trip, max_walking, unbeaten)
  require every one in unbeaten {
    if menu.is_within_spare(one, unbeaten, options.spare) {
      menu.matches(listed, options.show, travel.cost_of(one))
    }
  }

  claim matches_every_rival(city, trip, max_walking, listed, options)
  claim every one in listed {
    if menu.is_within_spare(one, unbeaten, options.spare) {
      travel.is_within_spare(city, trip, max_walking, one.time, options.spare)
    }
  }
}

// A way that suits and is within --spare is no better than a choice that's within it.
proof fn ways_have_rivals(
  city: Network,
  trip: Trip,
  max_walking: Int,
  unbeaten: [Choice],
  spare: Int,
) {
  spec rivals = unbeaten.filter(each => menu.is_within_spare(each, unbeaten, spare))

  require travel.has_every_bargain(city, trip, max_walking, unbeaten)

  claim every way: Way {
    if travel.suits(city, trip, max_walking, way)
        and travel.is_within_spare(city, trip, max_walking, way.time, spare) {
      any one in rivals {
        travel.is_no_worse(travel.cost_of(one), travel.cost_of_way(trip, way))
      }
    }
  }
}
