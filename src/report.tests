import ./journey { Leg }
import ./samples { by_minutes }
import ./towns { home, market, office, school, village }

test "a menu shows each wait, ride and walk, and what each journey is best at" {
  trip = Trip { from: home, to: office, timing: :leave_at(8 * 60 + 50), max_rides: 2 }
  quick = Journey.starting_at(home)
    .then(Leg { route: "first", to: market, wait: 2, moving: 10, fare: 60 })
    .then(Leg { to: school, moving: 4 })
    .then(Leg { route: "second", to: office, wait: 3, moving: 10, fare: 30 })
  patient = Journey.starting_at(home)
    .then(Leg { route: "slow", to: office, pause: 5, wait: 5, moving: 50, fare: 40 })
  listed = by_minutes([quick, patient])
  left_out = LeftOut { count: 2, has_close_calls: false, needs_spare: true, needs_show: true }

  expect menu_text(village().network(), trip, 15, listed, left_out, delay: 1) == """
    Home to Office, leaving at 08:50, walking at most 15 min

    1. KSh 90, 29 min, 1 change, 4 min on foot, arriving at 09:19 (fastest)
       08:50  Wait for route first                    2 min
       08:52  Ride route first to Market             10 min  KSh 60
       09:02  Walk to School                          4 min
       09:06  Wait for route second                   3 min
       09:09  Ride route second to Office            10 min  KSh 30

    2. KSh 40, 60 min, no changes, no walking, arriving at 09:50 (cheapest, fewest changes)
       08:50  Wait for the fare to drop              10 min
       09:00  Ride route slow to Office              50 min  KSh 40

    Raise --spare and --show to see 2 more journeys.

    Raise --walk to arrive 1 min sooner.
    """
}

test "with a deadline, each journey has its own leaving time, which may be the day before" {
  trip = Trip { from: home, to: market, timing: :arrive_by(10), max_rides: 2 }
  ride = Leg { route: "first", to: market, wait: 2, moving: 10, fare: 60 }
  listed = [
    Choice { journey: Journey.starting_at(home).then(ride), time: 12 },
    Choice { journey: Journey.starting_at(home).then(Leg { ..ride, fare: 30 }), time: 40 },
  ]

  left_out = LeftOut { count: 0, has_close_calls: false, needs_spare: false, needs_show: false }
  expect menu_text(village().network(), trip, 0, listed, left_out, delay: 3) == """
    Home to Market, arriving by 00:10, walking at most 0 min

    1. KSh 60, 12 min, no changes, no walking, leaving at 23:58, arriving at 00:10 (leaves latest)
       23:58  Wait for route first                    2 min
       00:00  Ride route first to Market             10 min  KSh 60

    2. KSh 30, 12 min, no changes, no walking, leaving at 23:30, arriving at 23:42 (cheapest)
       23:30  Wait for route first                    2 min
       23:32  Ride route first to Market             10 min  KSh 30

    Raise --walk to leave 3 min later.
    """
}

test timing_text {
  :between(59, 60) => "leaving at 00:59 or later, arriving by 01:00"
  :between(60, 60) => "leaving at 01:00 or later, arriving by 01:00"
  :between(61, 60) => "leaving at 01:01 or later, arriving by 01:00 the next day"
}

test clock_time {
  0    => "00:00"
  1439 => "23:59"
  1445 => "00:05"
}
