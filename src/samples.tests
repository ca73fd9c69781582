// Journeys for tests that only care about totals.
import ./front { Front }
import ./journey { Journey, Leg }

// A journey's minutes, fare and rides.
pub type Totals = (Int, Int, Int)

pub fn totals(journeys: [Journey]) -> List<Totals> {
  journeys.map(one => (Int(one.minutes), Int(one.fare), Int(one.rides)))
}

// Offers a journey with each of these totals to an empty front.
pub fn front_of(offers: [Totals]) -> Front {
  var kept = Front.new()
  for (minutes, fare, rides) in offers {
    var offered = Journey.starting_at(0).then(Leg { to: 1, moving: minutes })
    for ride in 0..rides {
      share = if ride == 0 { fare - rides + 1 } else { 1 }
      offered = offered.then(Leg { route: "1", to: 1, moving: 0, fare: share })
    }

    _ = kept.offer(offered)
  }

  kept
}
