import ./journey { Journey }
import ./network { Minutes }

// The journeys to one stop that are worth keeping, which is known as a Pareto front. A beaten one
// stays if it walks less, since a limit on walking may rule out those that beat it.
pub type Front { pub readonly journeys: List<Journey> }
  claim every i, one in @journeys {
    every j, other in @journeys { i == j or not one.can_replace(other) }
  }

pub fn Front.new() -> Front { Front { journeys: [] } }

pub fn Front.fewest_minutes(self) -> Minutes? { @journeys.map(one => one.minutes).min() }

pub fn Front.fewest_minutes_within(self, max_walking: Minutes) -> Minutes? {
  @journeys.filter(one => one.walking <= max_walking).map(one => one.minutes).min()
}

// Keeps a journey unless another can replace it, and returns whether it did.
pub fn Front.offer(edit self, offered: Journey) -> Bool {
  claim any kept in @journeys { kept.can_replace(offered) }
  claim every had in old @journeys {
    any kept in @journeys { kept.can_replace(had) }
  }

  claim every kept in @journeys { (old @journeys).has(kept) or (result and kept == offered) }

  if @journeys.any(kept => kept.can_replace(offered)) { return false }
  @journeys.retain(kept => not offered.can_replace(kept))
  @journeys.push(offered)
  true
}
