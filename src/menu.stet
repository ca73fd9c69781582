// Cuts a front down to a short menu.
import ./front { Front }
import ./journey { Journey }
import ./network { Minutes }

// At this rate, ten minutes' walk is worth a short ride's fare.
const shillings_per_minute = 2

pub type MenuSize = Int where it >= 1

// Against each of the others, every journey is cheaper, or faster, or has fewer changes.
pub spec fn none_is_beaten(listed: [Journey]) -> Bool {
  every i, one in listed {
    every j, other in listed {
      i == j
        or one.fare < other.fare
        or one.minutes < other.minutes
        or one.changes() < other.changes()
    }
  }
}

// Returns up to `size` journeys, fastest first, that take at most `spare` longer than the fastest.
pub fn choose(unbeaten: Front, spare: Minutes, size: MenuSize) -> List<Journey> {
  claim result.size <= size, none_is_beaten(result)
  claim every one in result { unbeaten.journeys.has(one) }

  // Shortening the menu never loses the fastest journey.
  claim every found in unbeaten.journeys {
    any one in result { one.minutes <= found.minutes }
  }

  fastest = unbeaten.journeys.min_by(one => (one.minutes, one.fare)) else return []
  in_time = unbeaten.journeys.filter(one => one.minutes - fastest.minutes <= spare)
  by_merit(in_time, fastest).first_items(size).sorted_by(one => (one.minutes, one.fare))
}

// Puts the fastest first, then the cheapest, then the one with fewest changes, and then the rest by
// their value for money.
fn by_merit(journeys: [Journey], fastest: Journey) -> List<Journey> {
  claim is_permutation(result, journeys)
  claim if journeys.has(fastest) { result[0] == fastest }

  cheapest = journeys.min_by(one => (one.fare, one.minutes)) else return []
  simplest = journeys.min_by(one => (one.changes(), one.minutes)) else return []
  journeys.sorted_by(one => {
    (
      one != fastest,
      one != cheapest,
      one != simplest,
      one.fare + one.minutes * shillings_per_minute,
    )
  })
}
