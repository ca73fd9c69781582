// Leaves out the journeys that charge more to save only a few minutes.
import ./choices { Choice, none_is_beaten }
import ./network { Minutes }

// `minutes` is --close. `best_time` is that of the fastest journey with no limit on walking, which
// is the old planner's, if there is one.
pub data Margin { minutes: Minutes, best_time: Minutes? }

// A rival costs less, has no more changes, and is at most this many minutes slower.
pub spec fn has_close_rival(one: Choice, rivals: [Choice], minutes: Int) -> Bool {
  any other in rivals {
    other.journey.fare < one.journey.fare
      and other.journey.changes() <= one.journey.changes()
      and other.time <= one.time + minutes
  }
}

// It's as fast as the old planner's, and no other of these is.
pub spec fn is_only_fastest(one: Choice, kept: [Choice], margin: Margin) -> Bool {
  margin.best_time == one.time and every other in kept { other == one or other.time != one.time }
}

// Returns the rivals that remain, in the same order. One that's left out still undercuts others.
pub fn thin_out(rivals: [Choice], margin: Margin) -> List<Choice> {
  proved require none_is_beaten(rivals)

  claim none_is_beaten(result), every one in result { rivals.has(one) }

  // **A margin of 0 leaves out nothing.**
  claim margin.minutes > 0 or result == rivals

  // Just those with a close rival are left out, but for one that's needed to match the old planner.
  claim every one in rivals {
    result.has(one) or has_close_rival(one, rivals, margin.minutes)
  }

  claim every one in result {
    not has_close_rival(one, rivals, margin.minutes) or is_only_fastest(one, result, margin)
  }

  claim every one in rivals {
    margin.best_time != one.time or any kept in result { kept.time == one.time }
  }

  // Whatever is left out, one remains that's no dearer and has no more changes.
  claim every one in rivals {
    any kept in result {
      kept.journey.fare <= one.journey.fare and kept.journey.changes() <= one.journey.changes()
    }
  }

  prove every one in rivals {
    any kept in rivals {
      kept.journey.fare <= one.journey.fare
        and kept.journey.changes() <= one.journey.changes()
        and not has_close_rival(kept, rivals, margin.minutes)
    }
  } by {
    close_rivals_end(one, rivals, margin.minutes)
  }

  prove margin.minutes > 0
    or every one in rivals { not has_close_rival(one, rivals, margin.minutes) }
  reprieved = reprieve(rivals, margin)
  rivals.filter(one => one == reprieved or not is_undercut(one, rivals, margin.minutes))
}

// A menu has to be as fast as the old planner, and that outranks --close. So if every rival that's
// as fast is undercut, the cheapest of them stays.
fn reprieve(rivals: [Choice], margin: Margin) -> Choice? {
  fastest = rivals.filter(one => one.time == margin.best_time)
  if fastest.any(one => not is_undercut(one, rivals, margin.minutes)) { return none }
  fastest.min_by(one => one.journey.fare)
}

fn is_undercut(one: Choice, rivals: [Choice], minutes: Minutes) -> Bool {
  rivals.any(other => {
    other.journey.fare < one.journey.fare
      and other.journey.changes() <= one.journey.changes()
      and other.time - one.time <= minutes
  })
}

// Each close rival is cheaper than the last, so a chain of them comes to an end.
proof fn close_rivals_end(one: Choice, rivals: [Choice], minutes: Int) {
  require rivals.has(one)
  claim any kept in rivals {
    kept.journey.fare <= one.journey.fare
      and kept.journey.changes() <= one.journey.changes()
      and not has_close_rival(kept, rivals, minutes)
  }

  decreases one.journey.fare

  cheaper = rivals.first_where(other => {
    other.journey.fare < one.journey.fare and other.journey.changes() <= one.journey.changes()
  })

  if cheaper is some(other) { close_rivals_end(other, rivals, minutes) }
}
