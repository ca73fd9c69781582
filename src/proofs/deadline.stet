// Why a few leaving times are enough. Any way to make the trip can be copied from another leaving
// time, by pausing until the same time of day.
part of deadline

// The choices are genuine and take less than this time, and make every other such way needless.
spec fn is_done_below(
  city: Network,
  trip: Trip,
  max_walking: Int,
  choices: [Choice],
  limit: Int,
) -> Bool {
  (every one in choices {
    one.time < limit and travel.is_genuine(city, trip, max_walking, one)
  })
    and every way: Way {
      if way.time < limit and travel.suits(city, trip, max_walking, way) {
        travel.makes_needless(trip, choices, way)
      }
    }
}

// Leaving this long before the deadline isn't too early.
spec fn can_leave(trip: Trip, time: Int) -> Bool {
  trip.has_deadline() and if trip.time_available() is some(available) { time <= available }
}

spec fn is_no_worse_but_for_time(one: Progress, other: Progress) -> Bool {
  travel.can_replace(Progress { ..one, minutes: other.minutes }, other)
}

// Adds to the first leg's pause, and drops any whole days from it.
spec fn delayed(legs: [Leg], extra: Int) -> [Leg] {
  claim result.size == legs.size

  last = legs.last() else return []
  if legs.size == 1 {
    return [Leg { ..last, pause: (last.pause + extra).floor_mod(1440) }]
  }

  delayed(legs[..legs.size - 1], extra) + [last]
}

proof fn pausing_keeps_fares(
  city: Network,
  later: Request,
  sooner: Request,
  legs: [Leg],
  extra: Int,
) {
  spec end = travel.after_legs(later, legs)
  spec copied = travel.after_legs(sooner, delayed(legs, extra))

  require sooner.from == later.from, extra >= 0, (sooner.depart + extra) % 1440 == later.depart
  require travel.can_travel(city, later, legs)

  claim travel.can_travel(city, sooner, delayed(legs, extra))
  claim copied == Progress { ..end, minutes: copied.minutes }
  claim 0 <= copied.minutes <= end.minutes + extra, end.minutes >= 0
  claim legs.size == 0
    or (sooner.depart + copied.minutes) % 1440 == (later.depart + end.minutes) % 1440

  if legs.last() is some(last) {
    earlier = legs[..legs.size - 1]
    pausing_keeps_fares(city, later, sooner, earlier, extra)
    if legs.size == 1 {
      first = Leg { ..last, pause: (last.pause + extra).floor_mod(1440) }
      prove (sooner.depart + first.pause + first.wait) % 1440
        == (later.depart + last.pause + last.wait) % 1440
      travel.one_more_leg(city, sooner, [], first)
    } else {
      prove (
        sooner.depart + travel.after_legs(sooner, delayed(earlier, extra)).minutes + last.pause
          + last.wait
      ) % 1440
        == (later.depart + travel.after_legs(later, earlier).minutes + last.pause + last.wait)
          % 1440
      travel.one_more_leg(city, sooner, delayed(earlier, extra), last)
    }
  }
}

// A search from any leaving time matches a way in all but time. If it leaves no later than the way
// does, it meets the deadline too.
proof fn way_is_matched(
  city: Network,
  trip: Trip,
  max_walking: Int,
  time: Minutes,
  found: [Journey],
  way: Way,
) {
  require trip.has_deadline(), travel.suits(city, trip, max_walking, way)
  require travel.is_whole_search(city, travel.setting_out(trip, time), found)
  claim any one in found {
    is_no_worse_but_for_time(travel.progress_of(one), travel.after_way(trip, way))
      and (time < way.time or one.minutes <= time)
  }

  extra = (time - way.time).floor_mod(1440)
  sooner = travel.setting_out(trip, time)
  pausing_keeps_fares(city, travel.setting_out(trip, way.time), sooner, way.legs, extra)
}

// The offers are genuine, and match any way that leaves no earlier.
spec fn are_all_offers(
  city: Network,
  trip: Trip,
  max_walking: Int,
  time: Int,
  offers: [Choice],
) -> Bool {
  (every one in offers {
    one.time == time and travel.is_genuine(city, trip, max_walking, one)
  })
    and every way: Way {
      if way.time <= time and travel.suits(city, trip, max_walking, way) {
        (way.time < time or travel.makes_needless(trip, offers, way)) and any one in offers {
          is_no_worse_but_for_time(travel.progress_of(one.journey), travel.after_way(trip, way))
        }
      }
    }
}

spec fn are_punctual(found: [Journey], max_walking: Int, time: Int, offers: [Choice]) -> Bool {
  (every one in offers {
    found.has(one.journey) and one.time == time and one.journey.walking <= max_walking
  })
    and every one in found {
      one.walking > max_walking
        or one.minutes > time
        or any offer in offers { offer.journey == one }
    }
}

proof fn offers_are_all(
  city: Network,
  trip: Trip,
  max_walking: Int,
  time: Minutes,
  found: [Journey],
  offers: [Choice],
) {
  require can_leave(trip, time), are_punctual(found, max_walking, time, offers)
  require travel.is_whole_search(city, travel.setting_out(trip, time), found)
  claim are_all_offers(city, trip, max_walking, time, offers)

  prove every way: Way {
    if way.time <= time and travel.suits(city, trip, max_walking, way) {
      any one in offers {
        is_no_worse_but_for_time(travel.progress_of(one.journey), travel.after_way(trip, way))
      }
    }
  } by {
    way_is_matched(city, trip, max_walking, time, found, way)
  }

  prove every way: Way {
    if way.time == time and travel.suits(city, trip, max_walking, way) {
      travel.makes_needless(trip, offers, way)
    }
  } by {
    prove travel.answers(city, travel.setting_out(trip, time), way.legs)
  }
}

// If no offer is a new bargain, nor is any way that leaves later.
proof fn nothing_is_new(
  city: Network,
  trip: Trip,
  max_walking: Int,
  choices: [Choice],
  shortest: Int,
  longest: Int,
  offers: [Choice],
) {
  require shortest <= longest, is_done_below(city, trip, max_walking, choices, shortest)
  require are_all_offers(city, trip, max_walking, longest, offers)
  require every one in offers {
    any kept in choices { kept.is_as_good_as(one) }
  }

  claim is_done_below(city, trip, max_walking, choices, longest + 1)
}

proof fn minute_is_done(
  city: Network,
  trip: Trip,
  max_walking: Int,
  earlier: [Choice],
  choices: [Choice],
  time: Int,
  offers: [Choice],
) {
  require is_done_below(city, trip, max_walking, earlier, time)
  require are_all_offers(city, trip, max_walking, time, offers)
  require every kept in choices { earlier.has(kept) or offers.has(kept) }
  require every one in earlier {
    any kept in choices { kept.can_replace(one) }
  }

  require every one in offers {
    any kept in choices { kept.can_replace(one) }
  }

  claim is_done_below(city, trip, max_walking, choices, time + 1)
}

// Either --at rules out leaving earlier, or all that was found is in time, and beats any such way.
proof fn no_need_to_leave_earlier(
  city: Network,
  trip: Trip,
  max_walking: Int,
  choices: [Choice],
  longest: Minutes,
  first: [Journey],
) {
  require can_leave(trip, longest), is_done_below(city, trip, max_walking, choices, longest + 1)
  require travel.is_whole_search(city, travel.setting_out(trip, longest), first)
  require trip.time_available() == longest or every one in first { one.minutes <= longest }
  claim travel.has_every_bargain(city, trip, max_walking, choices)

  prove every way: Way {
    if way.time > longest and travel.suits(city, trip, max_walking, way) {
      travel.makes_needless(trip, choices, way)
    }
  } by {
    way_is_matched(city, trip, max_walking, longest, first, way)
    prove every one in first {
      if is_no_worse_but_for_time(travel.progress_of(one), travel.after_way(trip, way)) {
        travel.makes_needless(trip, choices, way)
      }
    } by {
      prove travel.suits(city, trip, max_walking, Way { legs: one.legs, time: longest })
    }
  }
}
