// Decides how much walking a menu allows.
import ./front { Front }
import ./network { Minutes }

const usual_limit = 30

// Without --walk, the limit stretches just enough to allow a fastest journey.
pub fn by_default(found: Front) -> Minutes {
  fastest = found.journeys.min_by(one => (one.minutes, one.walking)) else return usual_limit
  max(usual_limit, fastest.walking)
}
