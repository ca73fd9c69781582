// Finds every journey that's worth taking under some limit on walking. Each round adds one ride,
// and each stop keeps a front of journeys where the old search kept only the fastest.
part proofs/search

import ./front { Front }
import ./journey { Journey, Leg, Request }
import ./network { Minutes, Network, Ride, Walk }
import ./travel {
  Progress, after_leg, after_legs, answers, can_replace, can_take, can_travel, is_rush_hour,
  progress_of, takes_ride, takes_walk,
}

pub fn unbeaten_journeys(city: Network, request: Request) -> Front {
  require request.from < city.stops.size, request.to < city.stops.size

  // **Each journey can really be made,** within the limit on rides.
  claim every found in result.journeys { answers(city, request, found.legs) }
  claim every found in result.journeys { progress_of(found) == after_legs(request, found.legs) }

  // **No bargain is missed,** whatever detours and pauses it takes.
  claim every legs: List<Leg> {
    if answers(city, request, legs) {
      any found in result.journeys { can_replace(progress_of(found), after_legs(request, legs)) }
    }
  }

  var fronts = List.filled(city.stops.size, Front.new())
  arrive(edit fronts, city, request, Journey.starting_at(request.from))
  for rides in 0..request.max_rides {
    invariant are_real(city, request, fronts, rides)
    invariant are_walks_done(city, fronts, []), are_rides_done(city, request, fronts, rides)

    latest = with_rides(fronts, rides)
    if latest.is_empty() { break }
    spec earlier = fronts
    add_round(edit fronts, city, request, latest, rides)
    proof round_is_done(city, request, earlier, fronts, rides)
  }

  prove are_rides_done(city, request, fronts, request.max_rides)
  prove every legs: List<Leg> {
    if answers(city, request, legs) { covers(fronts, after_legs(request, legs)) }
  } by {
    nothing_is_missed(city, request, fronts, legs)
  }

  fronts[request.to]
}

// Continues each of the latest journeys, which all have this many rides, by one more.
fn add_round(
  edit fronts: List<Front>,
  city: Network,
  request: Request,
  latest: [Journey],
  rides: Size,
) {
  proved require every one in latest { is_real(city, request, one) and one.rides == rides }
  proved require are_real(city, request, fronts, rides + 1), are_walks_done(city, fronts, [])
  claim are_real(city, request, fronts, rides + 1), are_walks_done(city, fronts, [])
  claim has_grown(old fronts, fronts, rides + 1)
  claim every one in latest { has_ridden_on(city, request, fronts, one) }

  for so_far in latest { add_ride(edit fronts, city, request, so_far) }
}

fn with_rides(fronts: [Front], rides: Size) -> List<Journey> {
  claim every one in result {
    one.rides == rides and any kept in fronts { kept.journeys.has(one) }
  }

  claim every kept in fronts {
    every one in kept.journeys { one.rides != rides or result.has(one) }
  }

  fronts.flat_map(kept => kept.journeys.filter(one => one.rides == rides))
}

// Continues a journey by each ride from its stop.
fn add_ride(edit fronts: List<Front>, city: Network, request: Request, so_far: Journey) {
  proved require is_real(city, request, so_far), are_real(city, request, fronts, so_far.rides + 1)
  proved require are_walks_done(city, fronts, [])
  claim are_real(city, request, fronts, so_far.rides + 1), are_walks_done(city, fronts, [])
  claim has_grown(old fronts, fronts, so_far.rides + 1)
  claim has_ridden_on(city, request, fronts, so_far)

  now = request.depart + so_far.minutes
  rides = city.stops[so_far.stop].rides
  for at, ride in rides {
    invariant are_real(city, request, fronts, so_far.rides + 1), are_walks_done(city, fronts, [])
    invariant has_grown(old fronts, fronts, so_far.rides + 1)
    invariant every i in 0..at { covers_ride(city, request, fronts, so_far, rides[i]) }

    at_once = riding(city, ride, now, pause: 0)
    arrive(edit fronts, city, request, so_far.then(at_once))

    // The only pause that can pay is one that lasts until the fare drops.
    pause = city.rush_left(now + ride.wait)
    if pause > 0 {
      later = riding(city, ride, now, pause)
      proof travel.one_more_leg(city, request, so_far.legs, later)
      arrive(edit fronts, city, request, so_far.then(later))
      proof two_boardings_suffice(city, request, fronts, so_far, ride, at_once, later)
    } else {
      // Outside rush hour, the first boarding is the cheap one too.
      proof two_boardings_suffice(city, request, fronts, so_far, ride, at_once, at_once)
    }
  }
}

// Offers a journey to its stop's front, and walks on from there for as long as that's worth it.
fn arrive(edit fronts: List<Front>, city: Network, request: Request, arrival: Journey) {
  proved require is_real(city, request, arrival), are_real(city, request, fronts, arrival.rides)
  proved require are_walks_done(city, fronts, [])
  claim are_real(city, request, fronts, arrival.rides), are_walks_done(city, fronts, [])
  claim has_grown(old fronts, fronts, arrival.rides), covers(fronts, progress_of(arrival))

  var pending: List<Journey> = [arrival]
  while pending.pop() is some(next) {
    invariant are_real(city, request, fronts, arrival.rides)
    invariant every one in pending { is_real(city, request, one) and one.rides == arrival.rides }
    invariant has_grown(old fronts, fronts, arrival.rides)
    invariant are_walks_done(city, fronts, pending),
      will_cover(fronts, pending, progress_of(arrival))

    spec earlier = fronts
    spec rest = pending
    if offer(edit fronts, next) { pending.append(walks_on(city, request, next)) }
    prove every goal: Progress {
      if will_cover(earlier, rest + [next], goal) { will_cover(fronts, pending, goal) }
    }
  }
}

fn offer(edit fronts: List<Front>, next: Journey) -> Bool {
  proved require next.stop < fronts.size
  proved require every one in fronts[next.stop].journeys { one.stop == next.stop }
  claim has_grown(old fronts, fronts, next.rides), covers(fronts, progress_of(next))
  claim every stop, kept in fronts {
    every one in kept.journeys {
      (old fronts)[stop].journeys.has(one) or (result and one == next and stop == next.stop)
    }
  }

  fronts[next.stop].offer(next)
}

// Continues a journey by each walk from its stop.
fn walks_on(city: Network, request: Request, so_far: Journey) -> List<Journey> {
  proved require is_real(city, request, so_far)
  claim every one in result { is_real(city, request, one) and one.rides == so_far.rides }
  claim every walk in city.stops[so_far.stop].walks {
    any one in result { progress_of(one) == after_walk(so_far, walk) }
  }

  var longer = List<Journey>()
  walks = city.stops[so_far.stop].walks
  for at, walk in walks {
    invariant longer.size == at,
      every i in 0..at { progress_of(longer[i]) == after_walk(so_far, walks[i]) }

    leg = Leg { to: walk.to, moving: walk.minutes }
    longer.push(so_far.then(leg))
  }

  longer
}

fn riding(city: Network, ride: Ride, now: Minutes, pause: Minutes) -> Leg {
  claim takes_ride(city, now, result, ride) and result.pause == pause

  fare = if city.is_rush(now + pause + ride.wait) { ride.rush_fare } else { ride.fare }
  Leg { route: ride.route, to: ride.to, pause, wait: ride.wait, moving: ride.minutes, fare }
}
