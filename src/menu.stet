// Cuts the choices down to a short menu.
import ./choices { Choices }
import ./journey { Journey }
import ./network { Minutes }
import ./travel { Progress }

// At this rate, ten minutes' walk is worth a short ride's fare.
const shillings_per_minute = 2

pub type MenuSize = Int where it >= 1

// The unbeaten journeys that aren't on a menu, and what it would take to list them all.
pub data LeftOut { count: Size, needs_spare: Bool, needs_places: Bool }
  where (count > 0) == (needs_spare or needs_places)

// Against each of the others, every journey is cheaper, or faster, or has fewer changes.
pub spec fn none_is_beaten(listed: [Journey]) -> Bool {
  every i, one in listed {
    every j, other in listed {
      i == j
        or one.fare < other.fare
        or one.minutes < other.minutes
        or one.changes() < other.changes()
    }
  }
}

// It takes at most `spare` longer than the fastest that was found.
pub spec fn is_in_time(one: Journey, found: [Journey], spare: Int) -> Bool {
  every other in found { one.minutes <= other.minutes + spare }
}

// Two places are enough to match a rival's fare, and three to match its changes. A menu with a
// place to spare has one journey that matches it in every way.
pub spec fn matches(listed: [Journey], places: Int, rival: Progress) -> Bool {
  (places < 2 or any one in listed { one.fare <= rival.fare })
    and (places < 3 or any one in listed { one.changes() <= max(rival.rides - 1, 0) })
    and (listed.size == places
      or any one in listed { travel.is_no_worse(travel.progress_of(one), rival) })
}

// It's the fastest, the cheapest or the one with fewest changes, once any tie is broken.
spec fn is_best_at_something(one: Journey, rivals: [Journey]) -> Bool {
  (every rival in rivals { (one.minutes, one.fare) <= (rival.minutes, rival.fare) })
    or (every rival in rivals { (one.fare, one.minutes) <= (rival.fare, rival.minutes) })
    or (every rival in rivals {
      (one.changes(), one.minutes) <= (rival.changes(), rival.minutes)
    })
}

// A minute counts as 2 shillings.
spec fn whole_cost(one: Journey) -> Int { one.fare + 2 * one.minutes }

// Returns up to `size` journeys, fastest first, that take at most `spare` longer than the fastest.
pub fn choose(unbeaten: Choices, spare: Minutes, size: MenuSize) -> List<Journey> {
  spec rivals = unbeaten.journeys.filter(one => is_in_time(one, unbeaten.journeys, spare))

  claim result.size <= size, none_is_beaten(result)
  claim every one in result { unbeaten.journeys.has(one) }

  // Shortening the menu never loses the fastest journey.
  claim every found in unbeaten.journeys {
    any one in result { one.minutes <= found.minutes }
  }

  // It keeps to the spare time, and is printed fastest first.
  claim every one in result { is_in_time(one, unbeaten.journeys, spare) }
  claim every i in 1..result.size { result[i - 1].minutes <= result[i].minutes }

  // Within that time, the second place goes to the cheapest, and the third to the fewest changes.
  claim every rival in rivals { matches(result, size, travel.progress_of(rival)) }

  // A journey only loses its place on a full menu, and not to one that's just worse value.
  claim every rival in rivals { result.has(rival) or result.size == size }
  claim every rival in rivals {
    result.has(rival) or every one in result {
      is_best_at_something(one, rivals) or whole_cost(one) <= whole_cost(rival)
    }
  }

  fastest = unbeaten.journeys.min_by(one => (one.minutes, one.fare)) else return []
  in_time = unbeaten.journeys.filter(one => one.minutes - fastest.minutes <= spare)
  prove in_time == rivals
  ranked = by_merit(in_time, fastest)
  placed = ranked.first_items(size)

  placed.sorted_by(one => (one.minutes, one.fare))
}

// `listed` is the menu that was chosen with these limits, and can't be empty.
pub fn left_out(unbeaten: Choices, listed: [Journey], spare: Minutes, size: MenuSize) -> LeftOut {
  claim listed.size + result.count == unbeaten.journeys.size

  fastest = listed[0]
  LeftOut {
    count: unbeaten.journeys.size - listed.size,
    needs_spare: unbeaten.journeys.any(one => one.minutes - fastest.minutes > spare),
    needs_places: unbeaten.journeys.size > size,
  }
}

// Puts the fastest first, then the cheapest, then the one with fewest changes, and then the rest by
// their value for money.
fn by_merit(journeys: [Journey], fastest: Journey) -> List<Journey> {
  proved require none_is_beaten(journeys), journeys.has(fastest)
  proved require every one in journeys {
    (fastest.minutes, fastest.fare) <= (one.minutes, one.fare)
  }

  claim is_permutation(result, journeys), result[0] == fastest
  claim any i in 0..min(2, result.size) {
    every one in journeys { result[i].fare <= one.fare }
  }

  claim any i in 0..min(3, result.size) {
    every one in journeys { result[i].changes() <= one.changes() }
  }

  claim every i, one in result {
    is_best_at_something(one, journeys)
      or every j in i..result.size { whole_cost(one) <= whole_cost(result[j]) }
  }

  cheapest = journeys.min_by(one => (one.fare, one.minutes)) else panic("no journeys to rank")
  simplest = journeys.min_by(one => (one.changes(), one.minutes)) else panic("no journeys to rank")
  ranked = journeys.sorted_by(one => {
    (
      one != fastest,
      one != cheapest,
      one != simplest,
      one.fare + one.minutes * shillings_per_minute,
    )
  })

  // No journey is here twice, so the three that sort first fill at most three places.
  prove every i, one in ranked {
    every j, other in ranked { i == j or one != other }
  }

  prove ranked[0] == fastest
  prove cheapest == fastest or ranked[1] == cheapest
  prove simplest == fastest or ranked[1] == simplest or ranked[2] == simplest
  ranked
}
