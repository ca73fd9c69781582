// Leaves out the journeys that charge more to save only a few minutes.
import ./choices { Choice }
import ./network { Minutes }

// `minutes` is --close. `best_time` is that of the fastest journey with no limit on walking, which
// is the old planner's, if there is one.
pub data Margin { minutes: Minutes, best_time: Minutes? }

// Returns the rivals that remain, in the same order. One that's left out still undercuts others.
pub fn thin_out(rivals: [Choice], margin: Margin) -> List<Choice> {
  reprieved = reprieve(rivals, margin)
  rivals.filter(one => one == reprieved or not is_undercut(one, rivals, margin.minutes))
}

// A menu has to be as fast as the old planner, and that outranks --close. So if every rival that's
// as fast is undercut, the cheapest of them stays.
fn reprieve(rivals: [Choice], margin: Margin) -> Choice? {
  fastest = rivals.filter(one => one.time == margin.best_time)
  if fastest.any(one => not is_undercut(one, rivals, margin.minutes)) { return none }
  fastest.min_by(one => one.journey.fare)
}

fn is_undercut(one: Choice, rivals: [Choice], minutes: Minutes) -> Bool {
  rivals.any(other => {
    other.journey.fare < one.journey.fare
      and other.journey.changes() <= one.journey.changes()
      and other.time - one.time <= minutes
  })
}
