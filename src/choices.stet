// Narrows what the search found to the journeys that compete for a menu.
import ./front { Front }
import ./journey { Journey }
import ./network { Minutes }

// A journey, and the time that it's judged by. That's its minutes, or with a deadline, how long
// before the deadline it leaves.
pub data Choice { journey: Journey, time: Minutes } where journey.minutes <= time

pub fn Choice.is_as_good_as(self, other: Choice) -> Bool {
  @journey.fare <= other.journey.fare
    and @time <= other.time
    and @journey.rides <= other.journey.rides
}

// A tie goes to the one that walks less, and then to the one that arrives first.
pub fn Choice.can_replace(self, other: Choice) -> Bool {
  wins_tie = (@journey.walking, @journey.minutes) <= (other.journey.walking, other.journey.minutes)
  @is_as_good_as(other) and (wins_tie or not other.is_as_good_as(self))
}

// Here, less walking doesn't save a journey that's beaten on fare, time and changes.
pub type Choices { pub readonly all: List<Choice> }
  claim every i, one in @all {
    every j, other in @all { i == j or not one.is_as_good_as(other) }
  }

pub fn Choices.new() -> Choices { Choices { all: [] } }

// Judges each journey by its minutes. One that's over the limit beats nothing.
pub fn Choices.within(found: Front, max_walking: Minutes) -> Choices {
  claim every kept in result.all {
    found.journeys.has(kept.journey)
      and kept.journey.walking <= max_walking
      and kept.time == kept.journey.minutes
  }

  claim every one in found.journeys {
    one.walking > max_walking
      or any kept in result.all { kept.can_replace(Choice { journey: one, time: one.minutes }) }
  }

  var choices = Choices.new()
  for one in found.journeys {
    if one.walking <= max_walking { choices.offer(Choice { journey: one, time: one.minutes }) }
  }

  choices
}

pub fn Choices.offer_all(edit self, offers: [Choice]) {
  claim every kept in @all { (old @all).has(kept) or offers.has(kept) }
  claim every one in old @all {
    any kept in @all { kept.can_replace(one) }
  }

  claim every one in offers {
    any kept in @all { kept.can_replace(one) }
  }

  for one in offers { @offer(one) }
}

pub fn Choices.offer(edit self, offered: Choice) {
  if @all.any(kept => kept.can_replace(offered)) { return }
  @all.retain(kept => not offered.can_replace(kept))
  @all.push(offered)
}

// Against each of the others, every journey is cheaper, or faster, or has fewer changes.
pub spec fn none_is_beaten(listed: [Choice]) -> Bool {
  every i, one in listed {
    every j, other in listed {
      i == j
        or one.journey.fare < other.journey.fare
        or one.time < other.time
        or one.journey.changes() < other.journey.changes()
    }
  }
}

// None of the others is faster, or as fast and cheaper.
pub spec fn comes_first(one: Choice, others: [Choice]) -> Bool {
  every other in others {
    (one.time, one.journey.fare) <= (other.time, other.journey.fare)
  }
}
