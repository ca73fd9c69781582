// Cuts a front down to a short menu.
import ./front { Front }
import ./journey { Journey }
import ./network { Minutes }

// At this rate, ten minutes' walk is worth a short ride's fare.
const shillings_per_minute = 2

pub type MenuSize = Int where it >= 1

// Returns up to `size` journeys, fastest first, that take at most `spare` longer than the fastest.
pub fn choose(unbeaten: Front, spare: Minutes, size: MenuSize) -> List<Journey> {
  fastest = unbeaten.journeys.min_by(one => (one.minutes, one.fare)) else return []
  in_time = unbeaten.journeys.filter(one => one.minutes - fastest.minutes <= spare)
  by_merit(in_time, fastest).first_items(size).sorted_by(one => (one.minutes, one.fare))
}

// Puts the fastest first, then the cheapest, then the one with fewest changes, and then the rest by
// their value for money.
fn by_merit(journeys: [Journey], fastest: Journey) -> List<Journey> {
  cheapest = journeys.min_by(one => (one.fare, one.minutes)) else return []
  simplest = journeys.min_by(one => (one.changes(), one.minutes)) else return []
  journeys.sorted_by(one => {
    (
      one != fastest,
      one != cheapest,
      one != simplest,
      one.fare + one.minutes * shillings_per_minute,
    )
  })
}
