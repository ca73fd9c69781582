// Journeys for tests that only care about totals.
import ./choices { Choice, Choices }
import ./front { Front }
import ./journey { Journey, Leg, Request }
import ./trip { Timing, Trip }

pub data Totals { minutes: Int, fare: Int, rides: Int, walking: Int = 0 }

pub Totals is Ordered

pub fn totals(journeys: [Journey]) -> List<Totals> {
  journeys.map(one => {
    Totals { minutes: one.minutes, fare: one.fare, rides: one.rides, walking: one.walking }
  })
}

// It needs a ride.
pub fn journey_with(wanted: Totals) -> Journey {
  Totals { minutes, fare, rides, walking } = wanted
  var made = Journey.starting_at(0)
    .then(Leg { to: 1, moving: walking })
    .then(Leg { route: "1", to: 1, moving: minutes - walking, fare: fare - rides + 1 })
  for _ in 1..rides {
    made = made.then(Leg { route: "1", to: 1, moving: 0, fare: 1 })
  }

  made
}

// Offers a journey with each of these totals to an empty front.
pub fn front_of(offers: [Totals]) -> Front {
  var kept = Front.new()
  for offered in offers { _ = kept.offer(journey_with(offered)) }
  kept
}

pub fn choices_of(offers: [Totals]) -> Choices { Choices.within(front_of(offers), 0) }

pub fn journeys_of(chosen: [Choice]) -> List<Journey> { chosen.map(one => one.journey) }

pub fn by_minutes(journeys: [Journey]) -> List<Choice> {
  journeys.map(one => Choice { journey: one, time: one.minutes })
}

pub fn trip_of(request: Request) -> Trip {
  timing = Timing.leave_at(request.depart)
  Trip { from: request.from, to: request.to, timing, max_rides: request.max_rides }
}
