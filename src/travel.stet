// Which journeys can be made, for the search's claims. This shares no code with the search, and
// allows any pause at any stop, and any detour.
import ./choices { Choice }
import ./journey { Journey, Leg, Request }
import ./network { Minutes, Network, Ride, Walk }
import ./trip { Trip }

// Where a traveler has got to, and what that has cost.
pub spec data Progress { stop: Int, fare: Int, minutes: Int, rides: Int, walking: Int }

pub spec fn progress_of(one: Journey) -> Progress {
  Progress {
    stop: one.stop,
    fare: one.fare,
    minutes: one.minutes,
    rides: one.rides,
    walking: one.walking,
  }
}

// What a journey costs on a menu, where it's judged by its time.
pub spec fn cost_of(one: Choice) -> Progress {
  Progress { ..progress_of(one.journey), minutes: one.time }
}

pub spec fn is_no_worse(one: Progress, other: Progress) -> Bool {
  one.stop == other.stop
    and one.fare <= other.fare
    and one.minutes <= other.minutes
    and one.rides <= other.rides
}

pub spec fn can_replace(one: Progress, other: Progress) -> Bool {
  is_no_worse(one, other) and one.walking <= other.walking
}

pub spec fn after_leg(here: Progress, leg: Leg) -> Progress {
  Progress {
    stop: leg.to,
    fare: here.fare + leg.fare,
    minutes: here.minutes + leg.pause + leg.wait + leg.moving,
    rides: if leg.route is none { here.rides } else { here.rides + 1 },
    walking: if leg.route is none { here.walking + leg.moving } else { here.walking },
  }
}

pub spec fn after_legs(request: Request, legs: [Leg]) -> Progress {
  start = Progress { stop: request.from, fare: 0, minutes: 0, rides: 0, walking: 0 }
  last = legs.last() else return start
  after_leg(after_legs(request, legs[..legs.size - 1]), last)
}

pub spec fn is_rush_hour(city: Network, time: Int) -> Bool {
  any rush in city.rush_hours { rush.start <= time % 1440 < rush.end }
}

pub spec fn takes_walk(leg: Leg, walk: Walk) -> Bool {
  leg.route is none and leg.to == walk.to and leg.wait == 0 and leg.moving == walk.minutes
}

// The fare depends on the minute of boarding.
pub spec fn takes_ride(city: Network, now: Int, leg: Leg, ride: Ride) -> Bool {
  fare = if is_rush_hour(city, now + leg.pause + leg.wait) { ride.rush_fare } else { ride.fare }
  leg.route == ride.route
    and leg.to == ride.to
    and leg.wait == ride.wait
    and leg.moving == ride.minutes
    and leg.fare == fare
}

pub spec fn can_take(city: Network, request: Request, here: Progress, leg: Leg) -> Bool {
  stop = city.stops.get(here.stop) else return false
  (any walk in stop.walks { takes_walk(leg, walk) })
    or (any ride in stop.rides { takes_ride(city, request.depart + here.minutes, leg, ride) })
}

pub spec fn can_travel(city: Network, request: Request, legs: [Leg]) -> Bool {
  last = legs.last() else return true
  earlier = legs[..legs.size - 1]
  can_travel(city, request, earlier) and can_take(city, request, after_legs(request, earlier), last)
}

pub proof fn one_more_leg(city: Network, request: Request, legs: [Leg], leg: Leg) {
  claim after_legs(request, legs + [leg]) == after_leg(after_legs(request, legs), leg)
  claim can_travel(city, request, legs + [leg])
    == (can_travel(city, request, legs) and can_take(city, request, after_legs(request, legs), leg))
}

// The legs can be traveled, and lead to the request's destination within its limit on rides.
pub spec fn answers(city: Network, request: Request, legs: [Leg]) -> Bool {
  end = after_legs(request, legs)
  can_travel(city, request, legs) and end.stop == request.to and end.rides <= request.max_rides
}

// They also keep to a limit on walking.
pub spec fn is_allowed(city: Network, request: Request, max_walking: Int, legs: [Leg]) -> Bool {
  answers(city, request, legs) and after_legs(request, legs).walking <= max_walking
}

// No way to make the trip is faster than these legs, however much it walks.
pub spec fn is_fastest(city: Network, request: Request, legs: [Leg]) -> Bool {
  answers(city, request, legs) and every other: List<Leg> {
    if answers(city, request, other) {
      after_legs(request, legs).minutes <= after_legs(request, other).minutes
    }
  }
}

// These journeys can all be made, and one of them can replace any way to make the trip.
pub spec fn is_whole_search(city: Network, request: Request, found: [Journey]) -> Bool {
  (every one in found {
    answers(city, request, one.legs) and progress_of(one) == after_legs(request, one.legs)
  })
    and every legs: List<Leg> {
      if answers(city, request, legs) {
        any one in found { can_replace(progress_of(one), after_legs(request, legs)) }
      }
    }
}

// Some legs, and the time that they're judged by. With a deadline, they leave that long before it.
pub data Way { legs: List<Leg>, time: Minutes }

pub spec fn way_of(one: Choice) -> Way { Way { legs: one.journey.legs, time: one.time } }

pub spec fn setting_out(trip: Trip, time: Int) -> Request {
  depart = match trip.timing {
    :leave_at(clock) => clock
    :arrive_by(deadline) | :between(_, deadline) => (deadline - time).floor_mod(1440)
  }

  Request { from: trip.from, to: trip.to, depart, max_rides: trip.max_rides }
}

// What the legs themselves come to.
pub spec fn after_way(trip: Trip, way: Way) -> Progress {
  after_legs(setting_out(trip, way.time), way.legs)
}

pub spec fn cost_of_way(trip: Trip, way: Way) -> Progress {
  Progress { ..after_way(trip, way), minutes: way.time }
}

// It arrives by any deadline, and doesn't leave too early. A deadline that's earlier on the clock
// than the earliest start is on the next day.
pub spec fn is_punctual(trip: Trip, way: Way) -> Bool {
  minutes = after_way(trip, way).minutes
  match trip.timing {
    :leave_at(_) => minutes == way.time
    :arrive_by(_) => minutes <= way.time
    :between(earliest, deadline) => minutes <= way.time
      and earliest + way.time <= deadline + if deadline < earliest { 1440 } else { 0 }
  }
}

// It can be made from its own leaving time, and keeps to all of the traveler's limits.
pub spec fn suits(city: Network, trip: Trip, max_walking: Int, way: Way) -> Bool {
  is_allowed(city, setting_out(trip, way.time), max_walking, way.legs) and is_punctual(trip, way)
}

// This time is at most `spare` longer than that of any way that suits.
pub spec fn is_within_spare(
  city: Network,
  trip: Trip,
  max_walking: Int,
  time: Int,
  spare: Int,
) -> Bool {
  every way: Way {
    if suits(city, trip, max_walking, way) { time <= way.time + spare }
  }
}

// No way that suits is faster than this choice, or as fast and cheaper.
pub spec fn comes_first(city: Network, trip: Trip, max_walking: Int, one: Choice) -> Bool {
  every way: Way {
    if suits(city, trip, max_walking, way) {
      (one.time, one.journey.fare) <= (way.time, after_way(trip, way).fare)
    }
  }
}

// A way that suits and is within `spare` costs less than this, has no more changes, and is at most
// `close` minutes slower.
pub spec fn has_close_rival_among_ways(
  city: Network,
  trip: Trip,
  max_walking: Int,
  cost: Progress,
  spare: Int,
  close: Int,
) -> Bool {
  any way: Way {
    other = cost_of_way(trip, way)
    suits(city, trip, max_walking, way)
      and is_within_spare(city, trip, max_walking, way.time, spare)
      and other.fare < cost.fare
      and max(other.rides - 1, 0) <= max(cost.rides - 1, 0)
      and other.minutes <= cost.minutes + close
  }
}

// It walks less than the way does, or as much and arrives no later.
pub spec fn wins_tie(trip: Trip, one: Choice, way: Way) -> Bool {
  rival = after_way(trip, way)
  (one.journey.walking, one.journey.minutes) <= (rival.walking, rival.minutes)
}

// Any way that suits, and is no worse than this choice, only ties with it and loses the tie.
pub spec fn is_unbeatable(city: Network, trip: Trip, max_walking: Int, one: Choice) -> Bool {
  every way: Way {
    rival = cost_of_way(trip, way)
    if suits(city, trip, max_walking, way) and is_no_worse(rival, cost_of(one)) {
      is_no_worse(cost_of(one), rival) and wins_tie(trip, one, way)
    }
  }
}

// It suits the trip, and its totals are those that its legs come to.
pub spec fn is_genuine(city: Network, trip: Trip, max_walking: Int, one: Choice) -> Bool {
  suits(city, trip, max_walking, way_of(one))
    and progress_of(one.journey) == after_way(trip, way_of(one))
}

// One of the choices beats the way, or ties with it and wins the tie.
pub spec fn makes_needless(trip: Trip, choices: [Choice], way: Way) -> Bool {
  rival = cost_of_way(trip, way)
  any one in choices {
    is_no_worse(cost_of(one), rival)
      and (wins_tie(trip, one, way) or not is_no_worse(rival, cost_of(one)))
  }
}

// These choices are all genuine, and no other way that suits is needed beside them.
pub spec fn has_every_bargain(
  city: Network,
  trip: Trip,
  max_walking: Int,
  choices: [Choice],
) -> Bool {
  (every one in choices { is_genuine(city, trip, max_walking, one) }) and every way: Way {
    if suits(city, trip, max_walking, way) { makes_needless(trip, choices, way) }
  }
}
