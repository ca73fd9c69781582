part of main

// Any allowed way to make the trip in time is no better than a journey that the menu had to
// consider.
proof fn menu_matches_every_rival(
  city: Network,
  request: Request,
  max_walking: Int,
  found: [Journey],
  listed: [Journey],
  options: Options,
) {
  require every one in found { travel.is_allowed(city, request, max_walking, one.legs) }
  require every one in found {
    travel.progress_of(one) == travel.after_legs(request, one.legs)
  }

  require every legs: List<Leg> {
    if travel.is_allowed(city, request, max_walking, legs) {
      any one in found {
        travel.is_no_worse(travel.progress_of(one), travel.after_legs(request, legs))
      }
    }
  }

  require every one in found {
    if menu.is_in_time(one, found, options.spare) {
      menu.matches(listed, options.show, travel.progress_of(one))
    }
  }

  claim matches_every_rival(city, request, max_walking, listed, options)
}
