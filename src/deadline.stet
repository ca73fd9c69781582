// Finds when to leave for a deadline, by running the search from several leaving times. Whatever
// can be done by leaving later can be done by leaving earlier and pausing. So if the earliest of
// some leaving times has no new bargain, none of them has, and only a few have to be searched.
part proofs/deadline

import ./choices { Choice, Choices }
import ./front { Front }
import ./journey { Journey, Leg, Request }
import ./network { Minutes, Network, minutes_per_day }
import ./search
import ./travel { Progress, Way }
import ./trip { Trip }

// `first` is what the search found for the trip's first request.
pub fn unbeaten_choices(city: Network, trip: Trip, max_walking: Minutes, first: Front) -> Choices {
  proved require trip.has_deadline()
  proved require travel.is_whole_search(city, trip.first_request(), first.journeys)

  // **Each choice meets the deadline, and no bargain is missed,** whenever it leaves.
  claim travel.has_every_bargain(city, trip, max_walking, result.all)

  longest = trip.time_available() else days_for_all(first)
  var choices = Choices.new()
  add_times(edit choices, city, trip, max_walking, 0, longest, first)
  proof no_need_to_leave_earlier(city, trip, max_walking, choices.all, longest, first.journeys)
  choices
}

// Every day has the same fares, so it can't pay to leave before a day when all of these are in
// time.
fn days_for_all(first: Front) -> Minutes {
  slowest = first.journeys.map(one => one.minutes).max() else return 0
  slowest.round_up(minutes_per_day)
}

// Adds the choices that leave from `shortest` to `longest` minutes before the deadline, given all
// that leave later. `found` is what the search finds for `longest`.
fn add_times(
  edit choices: Choices,
  city: Network,
  trip: Trip,
  max_walking: Minutes,
  shortest: Minutes,
  longest: Minutes,
  found: Front,
) {
  proved require shortest <= longest, can_leave(trip, longest)
  proved require travel.is_whole_search(city, travel.setting_out(trip, longest), found.journeys)
  proved require is_done_below(city, trip, max_walking, choices.all, shortest)
  claim is_done_below(city, trip, max_walking, choices.all, longest + 1)

  offers = punctual(found, max_walking, longest)
  proof offers_are_all(city, trip, max_walking, longest, found.journeys, offers)
  if offers.all(one => choices.all.any(kept => kept.is_as_good_as(one))) {
    proof nothing_is_new(city, trip, max_walking, choices.all, shortest, longest, offers)
    return
  }

  if shortest == longest {
    choices.offer_all(offers)
    proof minute_is_done(city, trip, max_walking, (old choices).all, choices.all, longest, offers)
    return
  }

  middle = shortest + (longest - shortest) / 2
  halfway = search.unbeaten_journeys(city, trip.request_for(middle))
  add_times(edit choices, city, trip, max_walking, shortest, middle, halfway)
  add_times(edit choices, city, trip, max_walking, middle + 1, longest, found)
}

// Returns the journeys that fit into this time and the limit on walking.
fn punctual(found: Front, max_walking: Minutes, time: Minutes) -> List<Choice> {
  claim are_punctual(found.journeys, max_walking, time, result)

  found.journeys
    .filter(one => one.walking <= max_walking and one.minutes <= time)
    .map(one => Choice { journey: one, time })
}
