// Narrows what the search found to the journeys that compete for a menu.
import ./front { Front }
import ./journey { Journey }
import ./network { Minutes }

// Here, less walking doesn't save a journey that's beaten on fare, time and changes.
pub type Choices { pub readonly journeys: List<Journey> }
  claim every i, one in @journeys {
    every j, other in @journeys { i == j or not one.is_as_good_as(other) }
  }

// A journey over the limit beats nothing. Of those that tie on fare, time and changes, a front only
// has one that walks least.
pub fn Choices.within(found: Front, max_walking: Minutes) -> Choices {
  claim every kept in result.journeys { found.journeys.has(kept) and kept.walking <= max_walking }
  claim every one in found.journeys {
    one.walking > max_walking or any kept in result.journeys { kept.is_as_good_as(one) }
  }

  var choices = Choices { journeys: [] }
  for one in found.journeys {
    if one.walking <= max_walking { choices.offer(one) }
  }

  choices
}

fn Choices.offer(edit self, offered: Journey) {
  if @journeys.any(kept => kept.is_as_good_as(offered)) { return }
  @journeys.retain(kept => not offered.is_as_good_as(kept))
  @journeys.push(offered)
}
