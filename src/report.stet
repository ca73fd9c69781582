// Writes a menu for a traveler to read, or the reason that there's none.
import system
import ./choices { Choice }
import ./journey { Journey, Request }
import ./menu { LeftOut }
import ./network { Minutes, Network, minutes_per_day }
import ./no_journey { NoJourney }
import ./trip { Timing, Trip }

const action_width = 38

// `delay` is how much time more walking would save on the first journey's.
pub fn menu_text(
  city: Network,
  trip: Trip,
  max_walking: Minutes,
  listed: [Choice],
  left_out: LeftOut,
  delay: Minutes,
) -> Text {
  var text =
    "{trip_name(city, trip)}, {timing_text(trip.timing)}, walking at most {max_walking} min"
  for at, one in listed {
    legs = timeline(city, trip.request_for(one.time), one.journey)
    text.add("\n\n{at + 1}. {summary(trip, one, listed)}{legs}")
  }

  if left_out.count > 0 { text.add("\n\n{advice(left_out)}") }
  if delay > 0 {
    gain = if trip.has_deadline() { "leave {delay} min later" } else { "arrive {delay} min sooner" }
    text.add("\n\nRaise --walk to {gain}.")
  }

  text
}

pub fn no_journey_message(reason: NoJourney) -> LogLine {
  match reason {
    :too_few_rides(max_rides) => "there's no journey within --rides {max_rides}"
    :too_little_walking(max_rides, max_walking) =>
      "there's no journey within --rides {max_rides} and --walk {max_walking}"
    :too_late(missed) => {
      by = system.unquoted_line(clock_time(missed.by))
      arrival = system.unquoted_line(clock_time(missed.earliest_arrival))
      hint: LogLine = if missed.would_walking_help { ". Raise --walk to be in time" } else { "" }
      "there's no journey by {by}: the earliest arrives at {arrival}{hint}"
    }
  }
}

fn timing_text(timing: Timing) -> Text {
  match timing {
    :leave_at(clock) => "leaving at {clock_time(clock)}"
    :arrive_by(deadline) => "arriving by {clock_time(deadline)}"
    :between(earliest, deadline) => {
      day = if deadline < earliest { " the next day" } else { "" }
      "leaving at {clock_time(earliest)} or later, arriving by {clock_time(deadline)}{day}"
    }
  }
}

fn advice(left_out: LeftOut) -> Text {
  var to_raise = List<Text>()
  if left_out.needs_spare { to_raise.push("--spare") }
  if left_out.needs_show { to_raise.push("--show") }

  var steps = List<Text>()
  if left_out.has_close_calls { steps.push("drop --close") }
  if not to_raise.is_empty() { steps.push("raise {to_raise.join(" and ")}") }

  more = left_out.count.with_noun("more journey", "more journeys")
  capitalized("{steps.join(" and ")} to see {more}.")
}

fn capitalized(sentence: Str) -> Text { sentence[..1].upper_ascii() + sentence[1..] }

fn trip_name(city: Network, trip: Trip) -> Text {
  "{city.stops[trip.from].name} to {city.stops[trip.to].name}"
}

fn summary(trip: Trip, choice: Choice, listed: [Choice]) -> Text {
  one = choice.journey
  changes = if one.changes() == 0 {
    "no changes"
  } else {
    one.changes().with_noun("change", "changes")
  }

  walking = if one.walking == 0 { "no walking" } else { "{one.walking} min on foot" }
  depart = trip.request_for(choice.time).depart
  leaving = if trip.has_deadline() { "leaving at {clock_time(depart)}, " } else { "" }
  times = "{leaving}arriving at {clock_time(depart + one.minutes)}"
  totals = "KSh {one.fare}, {one.minutes} min, {changes}, {walking}, {times}"

  best_time = if trip.has_deadline() { "leaves latest" } else { "fastest" }
  var merits = List<Text>()
  if stands_out(choice, listed, each => each.time) { merits.push(best_time) }
  if stands_out(choice, listed, each => each.journey.fare) { merits.push("cheapest") }
  if stands_out(choice, listed, each => each.journey.changes()) { merits.push("fewest changes") }
  if merits.is_empty() { totals } else { "{totals} ({merits.join(", ")})" }
}

fn stands_out(one: Choice, listed: [Choice], cost: fn(Choice) -> Int) -> Bool {
  listed.all(other => cost(one) <= cost(other)) and listed.any(other => cost(one) < cost(other))
}

fn timeline(city: Network, request: Request, one: Journey) -> Text {
  var text = "", now: Minutes = request.depart
  for leg in one.legs {
    stop = city.stops[leg.to].name
    waiting = leg.pause + leg.wait
    if leg.route is some(route) {
      awaited = if leg.pause > 0 { "the fare to drop" } else { "route {route}" }
      text.add(line(now, "Wait for {awaited}", waiting))
      text.add("{line(now + waiting, "Ride route {route} to {stop}", leg.moving)}  KSh {leg.fare}")
    } else {
      text.add(line(now, "Walk to {stop}", leg.moving))
    }

    now += waiting + leg.moving
  }

  text
}

fn line(start: Minutes, action: Str, minutes: Minutes) -> Text {
  "\n   {clock_time(start)}  {action.pad_end(action_width)}{"{minutes}".pad_start(3)} min"
}

pub fn clock_time(time: Minutes) -> Text {
  "{(time % minutes_per_day / 60).zero_pad(2)}:{(time % 60).zero_pad(2)}"
}
