// Works out which of a traveler's limits to blame when there's nothing to list.
import ./front { Front }
import ./network { MinuteOfDay, Minutes }
import ./trip { Trip }

pub type NoJourney =
  | too_few_rides(max_rides: Size)  // No amount of walking would help.
  | too_little_walking(max_rides: Size, max_walking: Minutes)
  | too_late(TooLate)

// There's a journey within the limits, but --at is too late for it.
pub data TooLate { by: MinuteOfDay, earliest_arrival: Minutes, would_walking_help: Bool }

// `found` is what the search found for the trip's first request.
pub fn reason(trip: Trip, max_walking: Minutes, found: Front) -> NoJourney {
  fastest = found.fewest_minutes() else return :too_few_rides(trip.max_rides)
  fastest_allowed = found.fewest_minutes_within(max_walking)
    else return :too_little_walking(trip.max_rides, max_walking)

  :between(earliest, by) = trip.timing else panic("a journey within the limits wasn't listed")
  would_walking_help = trip.time_available() is some(available) and fastest <= available
  :too_late(TooLate { by, earliest_arrival: earliest + fastest_allowed, would_walking_help })
}
