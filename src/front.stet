import ./journey { Journey }

// The journeys to one stop that are worth keeping, which is known as a Pareto front.
pub type Front { pub readonly journeys: List<Journey> }
  claim every i, one in @journeys {
    every j, other in @journeys { i == j or not one.is_as_good_as(other) }
  }

pub fn Front.new() -> Front { Front { journeys: [] } }

// Keeps a journey unless another is as good, and returns whether it did.
pub fn Front.offer(edit self, offered: Journey) -> Bool {
  claim any kept in @journeys { kept.is_as_good_as(offered) }
  claim every had in old @journeys {
    any kept in @journeys { kept.is_as_good_as(had) }
  }

  claim every kept in @journeys { (old @journeys).has(kept) or (result and kept == offered) }

  if @journeys.any(kept => kept.is_as_good_as(offered)) { return false }
  @journeys.retain(kept => not offered.is_as_good_as(kept))
  @journeys.push(offered)
  true
}
