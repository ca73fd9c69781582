// Leaves out the journeys that charge more to save only a few minutes. A journey's "close rival" is
// a cheaper one that's close behind it, and with --close above 0, a journey that has one is a
// "close call". The terms here look among some choices. Those that end in `_among_ways`, for main's
// claims, look at every way to make the trip.
import ./choices { Choice, comes_first, none_is_beaten }
import ./network { Minutes }

// A rival costs less, has no more changes, and is at most this many minutes slower.
pub spec fn has_close_rival(one: Choice, rivals: [Choice], minutes: Int) -> Bool {
  any other in rivals {
    other.journey.fare < one.journey.fare
      and other.journey.changes() <= one.journey.changes()
      and other.time <= one.time + minutes
  }
}

// Only such a journey may be left out by --close.
pub spec fn is_close_call(one: Choice, rivals: [Choice], close: Minutes) -> Bool {
  close > 0 and has_close_rival(one, rivals, close)
}

// Returns the rivals that remain, in the same order. One that's left out is still a rival to
// others.
pub fn thin_out(rivals: [Choice], close: Minutes) -> List<Choice> {
  proved require none_is_beaten(rivals)

  claim none_is_beaten(result), every one in result { rivals.has(one) }

  // **At 0, it leaves out nothing.**
  claim close > 0 or result == rivals

  // Just those with a close rival are left out, but never the one that comes first.
  claim every one in rivals {
    result.has(one) == (comes_first(one, rivals) or not has_close_rival(one, rivals, close))
  }

  // Whatever is left out, one remains that's no dearer and has no more changes.
  claim every one in rivals {
    any kept in result {
      kept.journey.fare <= one.journey.fare and kept.journey.changes() <= one.journey.changes()
    }
  }

  prove every one in rivals {
    any kept in rivals {
      kept.journey.fare <= one.journey.fare
        and kept.journey.changes() <= one.journey.changes()
        and not has_close_rival(kept, rivals, close)
    }
  } by {
    close_rivals_end(one, rivals, close)
  }

  first = rivals.min_by(one => (one.time, one.journey.fare))
  rivals.filter(one => one == first or not finds_close_rival(one, rivals, close))
}

// This is the test that runs. The claims check it against `has_close_rival`, so keep the two apart.
fn finds_close_rival(one: Choice, rivals: [Choice], minutes: Minutes) -> Bool {
  rivals.any(other => {
    other.journey.fare < one.journey.fare
      and other.journey.changes() <= one.journey.changes()
      and other.time - one.time <= minutes
  })
}

// Each close rival is cheaper than the last, so a chain of them comes to an end.
proof fn close_rivals_end(one: Choice, rivals: [Choice], minutes: Int) {
  require rivals.has(one)
  claim any kept in rivals {
    kept.journey.fare <= one.journey.fare
      and kept.journey.changes() <= one.journey.changes()
      and not has_close_rival(kept, rivals, minutes)
  }

  decreases one.journey.fare

  cheaper = rivals.first_where(other => {
    other.journey.fare < one.journey.fare and other.journey.changes() <= one.journey.changes()
  })

  if cheaper is some(other) { close_rivals_end(other, rivals, minutes) }
}
