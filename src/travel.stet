// Which journeys can be made, for the search's claims. This shares no code with the search, and
// allows any pause at any stop, and any detour.
import ./choices { Choice }
import ./journey { Journey, Leg, Request }
import ./network { Network, Ride, Walk }

// Where a traveler has got to, and what that has cost.
pub spec data Progress { stop: Int, fare: Int, minutes: Int, rides: Int, walking: Int }

pub spec fn progress_of(one: Journey) -> Progress {
  Progress {
    stop: one.stop,
    fare: one.fare,
    minutes: one.minutes,
    rides: one.rides,
    walking: one.walking,
  }
}

// What a journey costs on a menu, where it's judged by its time.
pub spec fn cost_of(one: Choice) -> Progress {
  Progress { ..progress_of(one.journey), minutes: one.time }
}

pub spec fn is_no_worse(one: Progress, other: Progress) -> Bool {
  one.stop == other.stop
    and one.fare <= other.fare
    and one.minutes <= other.minutes
    and one.rides <= other.rides
}

pub spec fn can_replace(one: Progress, other: Progress) -> Bool {
  is_no_worse(one, other) and one.walking <= other.walking
}

pub spec fn after_leg(here: Progress, leg: Leg) -> Progress {
  Progress {
    stop: leg.to,
    fare: here.fare + leg.fare,
    minutes: here.minutes + leg.pause + leg.wait + leg.moving,
    rides: if leg.route is none { here.rides } else { here.rides + 1 },
    walking: if leg.route is none { here.walking + leg.moving } else { here.walking },
  }
}

pub spec fn after_legs(request: Request, legs: [Leg]) -> Progress {
  start = Progress { stop: request.from, fare: 0, minutes: 0, rides: 0, walking: 0 }
  last = legs.last() else return start
  after_leg(after_legs(request, legs[..legs.size - 1]), last)
}

pub spec fn is_rush_hour(city: Network, time: Int) -> Bool {
  any rush in city.rush_hours { rush.start <= time % 1440 < rush.end }
}

pub spec fn takes_walk(leg: Leg, walk: Walk) -> Bool {
  leg.route is none and leg.to == walk.to and leg.wait == 0 and leg.moving == walk.minutes
}

// The fare depends on the minute of boarding.
pub spec fn takes_ride(city: Network, now: Int, leg: Leg, ride: Ride) -> Bool {
  fare = if is_rush_hour(city, now + leg.pause + leg.wait) { ride.rush_fare } else { ride.fare }
  leg.route == ride.route
    and leg.to == ride.to
    and leg.wait == ride.wait
    and leg.moving == ride.minutes
    and leg.fare == fare
}

pub spec fn can_take(city: Network, request: Request, here: Progress, leg: Leg) -> Bool {
  stop = city.stops.get(here.stop) else return false
  (any walk in stop.walks { takes_walk(leg, walk) })
    or (any ride in stop.rides { takes_ride(city, request.depart + here.minutes, leg, ride) })
}

pub spec fn can_travel(city: Network, request: Request, legs: [Leg]) -> Bool {
  last = legs.last() else return true
  earlier = legs[..legs.size - 1]
  can_travel(city, request, earlier) and can_take(city, request, after_legs(request, earlier), last)
}

// The legs can be traveled, and lead to the request's destination within its limit on rides.
pub spec fn answers(city: Network, request: Request, legs: [Leg]) -> Bool {
  end = after_legs(request, legs)
  can_travel(city, request, legs) and end.stop == request.to and end.rides <= request.max_rides
}

// They also keep to a limit on walking.
pub spec fn is_allowed(city: Network, request: Request, max_walking: Int, legs: [Leg]) -> Bool {
  answers(city, request, legs) and after_legs(request, legs).walking <= max_walking
}

// A journey of this many minutes takes at most `spare` longer than any allowed way.
pub spec fn is_in_time(
  city: Network,
  request: Request,
  max_walking: Int,
  minutes: Int,
  spare: Int,
) -> Bool {
  every legs: List<Leg> {
    if is_allowed(city, request, max_walking, legs) {
      minutes <= after_legs(request, legs).minutes + spare
    }
  }
}

// Any allowed way that's no worse than this journey only ties with it, and walks no less.
pub spec fn is_unbeatable(city: Network, request: Request, max_walking: Int, one: Journey) -> Bool {
  every legs: List<Leg> {
    rival = after_legs(request, legs)
    if is_allowed(city, request, max_walking, legs) and is_no_worse(rival, progress_of(one)) {
      can_replace(progress_of(one), rival)
    }
  }
}

// No way to make the trip is faster than these legs, however much it walks.
pub spec fn is_fastest(city: Network, request: Request, legs: [Leg]) -> Bool {
  answers(city, request, legs) and every other: List<Leg> {
    if answers(city, request, other) {
      after_legs(request, legs).minutes <= after_legs(request, other).minutes
    }
  }
}
