// Finds every journey that's worth taking. Each round adds one ride, and each stop keeps a front
// of journeys where the old search kept only the fastest.
import ./front { Front }
import ./journey { Journey, Leg, Request }
import ./network { Minutes, Network, Ride, Walk }

pub fn unbeaten_journeys(city: Network, request: Request) -> Front {
  require request.from < city.stops.size, request.to < city.stops.size

  var fronts = List.filled(city.stops.size, Front.new())
  arrive(edit fronts, city, Journey.starting_at(request.from))
  for rides in 0..request.max_rides {
    latest = fronts.flat_map(kept => kept.journeys.filter(one => one.rides == rides))
    if latest.is_empty() { break }
    for so_far in latest { add_ride(edit fronts, city, request, so_far) }
  }

  fronts[request.to]
}

// Continues a journey by each ride from its stop.
fn add_ride(edit fronts: List<Front>, city: Network, request: Request, so_far: Journey) {
  now = request.depart + so_far.minutes
  for ride in city.stops[so_far.stop].rides {
    arrive(edit fronts, city, so_far.then(riding(city, ride, now, pause: 0)))

    // The only pause that can pay is one that lasts until the fare drops.
    pause = city.rush_left(now + ride.wait)
    if pause > 0 {
      arrive(edit fronts, city, so_far.then(riding(city, ride, now, pause)))
    }
  }
}

// Offers a journey to its stop's front, and walks on from there for as long as that's worth it.
fn arrive(edit fronts: List<Front>, city: Network, arrival: Journey) {
  var pending: List<Journey> = [arrival]
  while pending.pop() is some(next) {
    if fronts[next.stop].offer(next) {
      pending.append(city.stops[next.stop].walks.map(walk => next.then(walking(walk))))
    }
  }
}

fn riding(city: Network, ride: Ride, now: Minutes, pause: Minutes) -> Leg {
  fare = if city.is_rush(now + pause + ride.wait) { ride.rush_fare } else { ride.fare }
  Leg { route: ride.route, to: ride.to, pause, wait: ride.wait, moving: ride.minutes, fare }
}

fn walking(walk: Walk) -> Leg { Leg { to: walk.to, moving: walk.minutes } }
