// The command line and the stages of a plan, followed by what's proved about all that it prints.
part main_terms, proofs/main
part proofs/main/close, proofs/main/other_hours, proofs/main/rivals, proofs/main/walking

import cli
import io
import time
import ./audit { Disagreement }
import ./choices { Choice, Choices }
import ./close_calls
import ./deadline
import ./front { Front }
import ./journey { Journey, Leg, Request }
import ./menu { MenuSize }
import ./network { MinuteOfDay, Minutes, Network, Ride, StopId }
import ./no_journey { NoJourney, TooLate }
import ./old_planner { OldPlanner, OldPlanners }
import ./report
import ./search
import ./travel { Progress, Way }
import ./trip { Timing, Trip }
import ./walk_limit

const nairobi_utc_offset = 3h  // Kenya has no daylight saving time.

// Finds minibus journeys across Nairobi that trade fare, time and changes.
type Command =
  | plan(from: Text, to: Text, Options)  // print a menu of journeys between two stops
  | stops                                // list the stops

data Options {
  at: time.TimeOfDay?,  // when you leave (default: now, in Nairobi), or with --by, the earliest
  by: time.TimeOfDay?,  // when you have to arrive
  rides: Size = 4,      // the most rides that you'll take
  walk: Minutes?,       // the most walking in all (default: 30, or more if the fastest needs it)
  spare: Minutes = 45,  // how much longer than the fastest a journey may take
  close: Minutes = 0,   // leave out a journey if a cheaper one is at most this much slower
  show: MenuSize = 5,   // the most journeys to list
}

Command is cli.Cli

Options is cli.Cli {
  at as "--at HH:MM",
  by as "--by HH:MM",
  walk as "--walk MINUTES",
  spare as "--spare MINUTES",
  close as "--close MINUTES"
}

type UnknownStop { name: Text }

fn main() -> u8 {
  command = cli.read<Command>("cheaper-ways") catch e { return cli.report(e) }
  text = run(command) catch e {
    return match e {
      NoJourney(reason) => io.report(1, "cheaper-ways: {report.no_journey_message(reason)}")
      UnknownStop(stop) =>
        io.report(2, "cheaper-ways: no stop is named {stop.name}. Try `cheaper-ways stops`")
      Disagreement(reason) => io.report(3, "cheaper-ways: {reason.message}")
    }
  }

  Console.print(text)
  0
}

fn run(command: Command) -> Text {
  planner = OldPlanner.nairobi()
  match command {
    :plan(from, to, options) => plan(planner, from, to, options)
    :stops => planner.network().stops.map(stop => stop.name).sorted().join("\n")
  }
}

fn plan(planner: OldPlanner, from: Str, to: Str, options: Options) -> Text {
  city = planner.network()
  trip = Trip {
    from: stop_named(city, from),
    to: stop_named(city, to),
    timing: timing_of(options),
    max_rides: options.rides,
  }

  found = search.unbeaten_journeys(city, trip.first_request())
  max_walking = options.walk else walk_limit.by_default(found)
  unbeaten = unbeaten_choices(city, trip, max_walking, found)
  listed = menu.choose(unbeaten, options.spare, options.show, options.close)

  fewest_minutes = found.fewest_minutes()
  audit.confirm(planner, trip, listed, fewest_minutes)
  if listed.is_empty() {
    reason = no_journey.reason(trip, max_walking, found)
    proof reason_is_true(city, trip, max_walking, found, reason)
    fail reason
  }

  fastest = fewest_minutes else panic("a journey is listed, but the search found none")
  proof menu_is_right(city, trip, max_walking, found, unbeaten, listed, options)
  left_out = menu.left_out(unbeaten, listed, options.spare, options.show, options.close)
  report.menu_text(city, trip, max_walking, listed, left_out, listed[0].time - fastest)
}

fn unbeaten_choices(city: Network, trip: Trip, max_walking: Minutes, found: Front) -> Choices {
  proved require travel.is_whole_search(city, trip.first_request(), found.journeys)
  claim travel.has_every_bargain(city, trip, max_walking, result.all)

  if trip.has_deadline() {
    deadline.unbeaten_choices(city, trip, max_walking, found)
  } else {
    Choices.within(found, max_walking)
  }
}

fn stop_named(city: Network, name: Str) -> StopId {
  city.find_stop(name) else fail UnknownStop { name }
}

fn timing_of(options: Options) -> Timing {
  claim is_timing_of(options, result)

  by = options.by else return :leave_at(departure(options.at))
  at = options.at else return :arrive_by(minute_of_day(by))
  :between(minute_of_day(at), minute_of_day(by))
}

fn departure(at: time.TimeOfDay?) -> MinuteOfDay {
  minute_of_day(at else time.time_of_day(Clock.now() + nairobi_utc_offset))
}

fn minute_of_day(clock: time.TimeOfDay) -> MinuteOfDay { clock.hour * 60 + clock.minute }

// Each claim below is about the whole program, so Stet only allows it in this file. Their terms are
// in main_terms.stet, and in travel.stet, which says what a "way" is and when one "suits".

// ---- What is printed, and for which trip ----

// Apart from help and the list of stops, only a menu goes to standard output.
claim before Console.print(text) {
  report.menu_text returned text or cli.read<Command> returned :stops
} except [cli.read, cli.report]

claim never uses Stdout except [Console.print, cli.read, cli.report]

// The menu is for the trip that was asked for.
claim before report.menu_text(city, trip, _, _, _, _) { was_requested(city, trip) }

// The limit on walking is --walk. Without that, it's 30, or the least that a fastest way walks, if
// that's more.
claim before report.menu_text(city, trip, max_walking, _, _, _) {
  is_limit_in_force(city, trip, max_walking)
}

// ---- Each journey on a menu ----

// **No journey is beaten by another on the menu, and each can really be made** from its own leaving
// time, within --rides, the limit on walking and any deadline. Its totals, including its minutes on
// foot, are those of its legs.
claim before report.menu_text(city, trip, max_walking, listed, _, _) {
  choices.none_is_beaten(listed)
    and every one in listed { travel.is_genuine(city, trip, max_walking, one) }
}

// No listed journey is beaten by any other way that suits.
claim before report.menu_text(city, trip, max_walking, listed, _, _) {
  every one in listed { travel.is_unbeatable(city, trip, max_walking, one) }
}

// ---- Which journeys are on a menu ----

// **No bargain within the limits is missed** by the journeys that the menu is chosen from.
claim before report.menu_text(city, trip, max_walking, listed, _, _) {
  any menu.choose(unbeaten, _, _, _) returned chosen {
    chosen == listed and travel.has_every_bargain(city, trip, max_walking, unbeaten.all)
  }
}

// The menu was chosen from this trip's search by the command line's limits, and its advice is for
// those same limits. So all that's proved of `menu.choose` and `menu.left_out` holds for it.
claim before report.menu_text(city, trip, max_walking, listed, left_out, _) {
  any cli.read<Command> returned :plan(_, _, options) {
    any menu.choose(unbeaten, spare, show, close) returned chosen {
      (chosen, spare, show, close) == (listed, options.spare, options.show, options.close)
        and were_searched_for(city, trip, max_walking, unbeaten)
        and menu.left_out(unbeaten, listed, spare, show, close) returned left_out
        and listed.size + left_out.count == unbeaten.all.size
    }
  }
}

// The menu keeps to --show and --spare.
claim before report.menu_text(city, trip, max_walking, listed, _, _) {
  any cli.read<Command> returned :plan(_, _, options) {
    listed.size <= options.show and every one in listed {
      travel.is_within_spare(city, trip, max_walking, one.time, options.spare)
    }
  }
}

// **The first journey is a fastest way that suits,** and a cheapest of those, whatever --close is.
claim before report.menu_text(city, trip, max_walking, listed, _, _) {
  travel.comes_first(city, trip, max_walking, listed[0])
}

// The menu matches the fare and the changes of any way that suits and is within --spare, as far as
// --show has room. That holds whatever --close is.
claim before report.menu_text(city, trip, max_walking, listed, _, _) {
  any cli.read<Command> returned :plan(_, _, options) {
    matches_every_rival(city, trip, max_walking, listed, options)
  }
}

// ---- What --close leaves out ----

// **--close only leaves out a journey for a cheaper one** that's close behind it. A menu with a
// place to spare matches every other way that suits and is within --spare.
claim before report.menu_text(city, trip, max_walking, listed, _, _) {
  any cli.read<Command> returned :plan(_, _, options) {
    listed.size == options.show or lacks_only_close_calls(city, trip, max_walking, listed, options)
  }
}

// --close leaves out every journey that has a cheaper way close behind it, except the first.
claim before report.menu_text(city, trip, max_walking, listed, _, _) {
  any cli.read<Command> returned :plan(_, _, options) {
    every one in listed {
      one == listed[0]
        or not is_close_call_among_ways(city, trip, max_walking, travel.cost_of(one), options)
    }
  }
}

// ---- Agreement with the old module ----

// The old module that's asked is always Nairobi's.
claim never uses OldPlanners.for_town

// The menu has passed the audit, which hands the old module each journey's own steps. The next two
// claims only give the old module's answers, and don't say which steps it priced.
claim before report.menu_text(_, trip, _, listed, _, _) {
  audit.confirm(_, trip, listed, _) returned _
}

// The old module has priced and timed each journey just as it's listed, from its own leaving time.
claim before report.menu_text(_, trip, _, listed, _, _) {
  every one in listed {
    audit.was_priced_alike(travel.setting_out(trip, one.time), one.journey)
  }
}

// **The fastest journey takes exactly as long as the old one,** plus the delay that the menu gives.
// Without --walk there's no delay.
claim before report.menu_text(_, trip, _, listed, _, delay) {
  listed.size > 0
    and (every one in listed { listed[0].time <= one.time })
    and audit.old_fastest_took(trip.first_request(), listed[0].time - delay)
    and any cli.read<Command> returned :plan(_, _, options) {
      options.walk is not none or delay == 0
    }
}

// A menu only advises more walking if no way that suits is as fast as the old planner's.
claim before report.menu_text(city, trip, max_walking, listed, _, delay) {
  delay == 0 or every way: Way {
    if travel.suits(city, trip, max_walking, way) { listed[0].time - delay < way.time }
  }
}

// ---- Having no journey ----

// The command only exits with 1 after wording a reason for having no journey.
claim before io.report(code, _) { code != 1 or report.no_journey_message returned _ }

// --rides alone is only blamed if there's no journey within it at any hour, however much it walks,
// and the old search found none either.
claim before report.no_journey_message(reason) {
  if reason is :too_few_rides(max_rides) {
    any audit.confirm(_, trip, _, _) returned _ {
      any OldPlanners.network returned city {
        request = trip.first_request()
        was_requested(city, trip)
          and max_rides == request.max_rides
          and OldPlanners.fastest(_, request) returned none
          and is_out_of_reach(city, request)
      }
    }
  }
}

// --walk is only blamed too if there's a journey within --rides, but at every hour it walks more.
claim before report.no_journey_message(reason) {
  if reason is :too_little_walking(max_rides, limit) {
    any audit.confirm(_, trip, _, _) returned _ {
      any OldPlanners.network returned city {
        request = trip.first_request()
        was_requested(city, trip)
          and max_rides == request.max_rides
          and (any cli.read<Command> returned :plan(_, _, options) { options.walk == limit })
          and (any legs: List<Leg> { travel.answers(city, request, legs) })
          and every_way_walks_more(city, request, limit)
      }
    }
  }
}

// The deadline is only blamed if no way suits. The message gives the earliest arrival within both
// limits, and advises more walking just when that would meet the deadline.
claim before report.no_journey_message(reason) {
  if reason is :too_late(missed) {
    any audit.confirm(_, trip, _, _) returned _ {
      any deadline.unbeaten_choices(city, _, max_walking, _) returned _ {
        was_requested(city, trip)
          and is_limit_in_force(city, trip, max_walking)
          and is_too_late(city, trip, max_walking, missed)
      }
    }
  }
}
