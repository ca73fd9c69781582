// Decides how much walking a menu allows.
import ./front { Front }
import ./journey { Journey }
import ./network { Minutes }

const usual_limit = 30

// It's 30, or if that's more, the walking of the fastest journey that walks least.
pub spec fn is_set_by_fastest(found: [Journey], limit: Int) -> Bool {
  any one in found {
    limit == max(30, one.walking)
      and every other in found { (one.minutes, one.walking) <= (other.minutes, other.walking) }
  }
}

// Without --walk, the limit stretches just enough to allow a fastest journey.
pub fn by_default(found: Front) -> Minutes {
  claim found.journeys.is_empty() or is_set_by_fastest(found.journeys, result)

  fastest = found.journeys.min_by(one => (one.minutes, one.walking)) else return usual_limit
  max(usual_limit, fastest.walking)
}
