// Finds every journey that's worth taking. Each round adds one ride, and each stop keeps a front
// of journeys where the old search kept only the fastest.
part proofs/search

import ./front { Front }
import ./journey { Journey, Leg, Request }
import ./network { Minutes, Network, Ride, Walk }
import ./travel {
  after_leg, after_legs, answers, can_take, can_travel, progress_of, takes_ride, takes_walk,
}

pub fn unbeaten_journeys(city: Network, request: Request) -> Front {
  require request.from < city.stops.size, request.to < city.stops.size

  // **Each journey can really be made,** within the limit on rides.
  claim every found in result.journeys { answers(city, request, found.legs) }

  var fronts = List.filled(city.stops.size, Front.new())
  arrive(edit fronts, city, request, Journey.starting_at(request.from))
  for rides in 0..request.max_rides {
    invariant are_real(city, request, fronts, rides)

    latest = with_rides(fronts, rides)
    if latest.is_empty() { break }
    for so_far in latest {
      invariant are_real(city, request, fronts, rides + 1)

      add_ride(edit fronts, city, request, so_far)
    }
  }

  fronts[request.to]
}

fn with_rides(fronts: [Front], rides: Size) -> List<Journey> {
  claim every one in result {
    one.rides == rides and any kept in fronts { kept.journeys.has(one) }
  }

  fronts.flat_map(kept => kept.journeys.filter(one => one.rides == rides))
}

// Continues a journey by each ride from its stop.
fn add_ride(edit fronts: List<Front>, city: Network, request: Request, so_far: Journey) {
  proved require is_real(city, request, so_far), are_real(city, request, fronts, so_far.rides + 1)
  claim are_real(city, request, fronts, so_far.rides + 1)

  now = request.depart + so_far.minutes
  for ride in city.stops[so_far.stop].rides {
    invariant are_real(city, request, fronts, so_far.rides + 1)

    at_once = riding(city, ride, now, pause: 0)
    proof one_more_leg(city, request, so_far.legs, at_once)
    arrive(edit fronts, city, request, so_far.then(at_once))

    // The only pause that can pay is one that lasts until the fare drops.
    pause = city.rush_left(now + ride.wait)
    if pause > 0 {
      later = riding(city, ride, now, pause)
      proof one_more_leg(city, request, so_far.legs, later)
      arrive(edit fronts, city, request, so_far.then(later))
    }
  }
}

// Offers a journey to its stop's front, and walks on from there for as long as that's worth it.
fn arrive(edit fronts: List<Front>, city: Network, request: Request, arrival: Journey) {
  proved require is_real(city, request, arrival), are_real(city, request, fronts, arrival.rides)
  claim are_real(city, request, fronts, arrival.rides)

  var pending: List<Journey> = [arrival]
  while pending.pop() is some(next) {
    invariant are_real(city, request, fronts, arrival.rides)
    invariant every one in pending { is_real(city, request, one) and one.rides == arrival.rides }

    if fronts[next.stop].offer(next) { pending.append(walks_on(city, request, next)) }
  }
}

fn walks_on(city: Network, request: Request, so_far: Journey) -> List<Journey> {
  proved require is_real(city, request, so_far)
  claim every one in result { is_real(city, request, one) and one.rides == so_far.rides }

  var longer = List<Journey>()
  for walk in city.stops[so_far.stop].walks {
    invariant every one in longer { is_real(city, request, one) and one.rides == so_far.rides }

    leg = Leg { to: walk.to, moving: walk.minutes }
    prove takes_walk(leg, walk)
    proof one_more_leg(city, request, so_far.legs, leg)
    longer.push(so_far.then(leg))
  }

  longer
}

fn riding(city: Network, ride: Ride, now: Minutes, pause: Minutes) -> Leg {
  claim takes_ride(city, now, result, ride) and result.pause == pause

  fare = if city.is_rush(now + pause + ride.wait) { ride.rush_fare } else { ride.fare }
  Leg { route: ride.route, to: ride.to, pause, wait: ride.wait, moving: ride.minutes, fare }
}
