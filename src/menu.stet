// Cuts the choices down to a short menu. The rules that compare two menus are in menu_rules.stet.
part menu_rules, proofs/menu

import ./choices { Choice, Choices, comes_first, none_is_beaten }
import ./close_calls
import ./network { Minutes }
import ./travel { Progress }

// At this rate, ten minutes' walk is worth a short ride's fare.
const shillings_per_minute = 2

pub type MenuSize = Int where it >= 1

// The unbeaten journeys that aren't on a menu, and what it would take to list them all.
pub data LeftOut { count: Size, has_close_calls: Bool, needs_spare: Bool, needs_show: Bool }
  where (count > 0) == (has_close_calls or needs_spare or needs_show)

// Returns up to `show` journeys, fastest first, that take at most `spare` longer than the fastest.
pub fn choose(unbeaten: Choices, spare: Minutes, show: MenuSize, close: Minutes) -> List<Choice> {
  spec rivals = unbeaten.all.filter(one => is_within_spare(one, unbeaten.all, spare))
  spec contenders = close_calls.thin_out(within_spare(unbeaten, spare), close)

  claim result.size == min(show, contenders.size), none_is_beaten(result)
  claim every one in result { unbeaten.all.has(one) }

  // Shortening the menu never loses the journey that comes first.
  claim unbeaten.all.is_empty() or (result.size > 0 and comes_first(result[0], unbeaten.all))

  // That's the only one that's listed in spite of a close rival.
  claim every one in result {
    one == result[0] or not close_calls.is_close_call(one, rivals, close)
  }

  // It keeps to the spare time, and is printed fastest first.
  claim every one in result { is_within_spare(one, unbeaten.all, spare) }
  claim every i in 1..result.size { result[i - 1].time <= result[i].time }

  // Within that time, the second place goes to the cheapest, and the third to the fewest changes.
  claim every rival in rivals { matches(result, show, travel.cost_of(rival)) }

  // A journey is only left out for a close rival, or on a full menu.
  claim every rival in rivals {
    result.has(rival) or close_calls.is_close_call(rival, rivals, close) or result.size == show
  }

  // A contender only loses its place on a full menu, and not to one that's just worse value.
  claim every rival in contenders { result.has(rival) or result.size == show }
  claim every rival in contenders {
    result.has(rival) or every one in result {
      is_best_at_something(one, contenders) or whole_cost(one) <= whole_cost(rival)
    }
  }

  remaining = close_calls.thin_out(within_spare(unbeaten, spare), close)
  fastest = remaining.min_by(one => (one.time, one.journey.fare)) else return []
  proof first_remains(unbeaten.all, spare, close, remaining, fastest)
  ranked = by_merit(remaining, fastest)
  placed = ranked.first_items(show)
  listed = placed.sorted_by(one => (one.time, one.journey.fare))
  prove listed[0] == fastest by { prove listed.has(fastest) }
  prove listed.size == show or every one in remaining { listed.has(one) }
  listed
}

// `listed` is the menu that was chosen with these limits.
pub fn left_out(
  unbeaten: Choices,
  listed: [Choice],
  spare: Minutes,
  show: MenuSize,
  close: Minutes,
) -> LeftOut {
  claim listed.size + result.count == unbeaten.all.size

  // Each limit is judged with the others lifted, since raising --spare can bring new close calls.
  LeftOut {
    count: unbeaten.all.size - listed.size,
    has_close_calls: close_calls.thin_out(unbeaten.all, close).size < unbeaten.all.size,
    needs_spare: within_spare(unbeaten, spare).size < unbeaten.all.size,
    needs_show: unbeaten.all.size > show,
  }
}

fn within_spare(unbeaten: Choices, spare: Minutes) -> List<Choice> {
  claim result == unbeaten.all.filter(one => is_within_spare(one, unbeaten.all, spare))
  claim none_is_beaten(result)

  fastest = unbeaten.all.min_by(one => one.time) else return []
  unbeaten.all.filter(one => one.time - fastest.time <= spare)
}

// Puts the fastest first, then the cheapest, then the one with fewest changes, and then the rest by
// their value for money.
fn by_merit(journeys: [Choice], fastest: Choice) -> List<Choice> {
  proved require none_is_beaten(journeys), journeys.has(fastest), comes_first(fastest, journeys)

  claim is_permutation(result, journeys), result[0] == fastest
  claim any i in 0..min(2, result.size) {
    every one in journeys { result[i].journey.fare <= one.journey.fare }
  }

  claim any i in 0..min(3, result.size) {
    every one in journeys { result[i].journey.changes() <= one.journey.changes() }
  }

  claim every i, one in result {
    is_best_at_something(one, journeys)
      or every j in i..result.size { whole_cost(one) <= whole_cost(result[j]) }
  }

  cheapest = journeys.min_by(one => (one.journey.fare, one.time)) else panic("no journeys to rank")
  simplest =
    journeys.min_by(one => (one.journey.changes(), one.time)) else panic("no journeys to rank")
  ranked = journeys.sorted_by(one => {
    (
      one != fastest,
      one != cheapest,
      one != simplest,
      one.journey.fare + one.time * shillings_per_minute,
    )
  })

  // No journey is here twice, so the three that sort first fill at most three places.
  prove every i, one in ranked {
    every j, other in ranked { i == j or one != other }
  }

  prove ranked[0] == fastest
  prove cheapest == fastest or ranked[1] == cheapest
  prove simplest == fastest or ranked[1] == simplest or ranked[2] == simplest
  ranked
}

// ---- The terms of the claims above ----

// It takes at most `spare` longer than the fastest of these.
pub spec fn is_within_spare(one: Choice, unbeaten: [Choice], spare: Int) -> Bool {
  every other in unbeaten { one.time <= other.time + spare }
}

// Two places are enough to match a rival's fare, and three to match its changes.
pub spec fn matches(listed: [Choice], show: Int, rival: Progress) -> Bool {
  (show < 2 or any one in listed { one.journey.fare <= rival.fare })
    and (show < 3 or any one in listed { one.journey.changes() <= max(rival.rides - 1, 0) })
}

// It's the fastest, the cheapest or the one with fewest changes, once any tie is broken.
spec fn is_best_at_something(one: Choice, rivals: [Choice]) -> Bool {
  comes_first(one, rivals)
    or (every rival in rivals {
      (one.journey.fare, one.time) <= (rival.journey.fare, rival.time)
    })
    or (every rival in rivals {
      (one.journey.changes(), one.time) <= (rival.journey.changes(), rival.time)
    })
}

// A minute counts as 2 shillings. This checks `shillings_per_minute`, so it doesn't use it.
spec fn whole_cost(one: Choice) -> Int { one.journey.fare + 2 * one.time }
