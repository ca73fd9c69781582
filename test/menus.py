#!/usr/bin/env python3
"""Runs the built program between every two stops, and checks the menus as they're printed."""
import itertools
import os
import re
import subprocess
from concurrent.futures import ThreadPoolExecutor
from typing import NamedTuple

import timetable

TIMES = ["05:50", "06:29", "08:10", "08:55", "12:00", "16:00", "18:45", "19:29", "23:59"]
DEFAULTS = {"rides": 4, "spare": 45, "show": 5}
WHOLE_MENU = {"spare": 2**63 - 1, "show": 2**63 - 1}
NO_LIMITS = {"rides": 2**56, "walk": 2**63 - 1, **WHOLE_MENU}

# Each list's size has no factor in common with that of the times or the stops, so they all mix.
TIGHT_LIMITS = [
    {"rides": 0},
    {"rides": 1, "spare": 120},
    {"rides": 2, "spare": 10},
    {"rides": 3, "show": 1},
    {"spare": 0},
    {"spare": 30, "show": 2},
    {"spare": 90, "show": 3},
]
WALK_LIMITS = [
    {"walk": 0},
    {"walk": 6, "spare": 0},
    {"walk": 13, "rides": 2},
    {"walk": 20, "show": 2},
    {"walk": 45, "rides": 1},
]

SUMMARY = re.compile(
    r"(\d+)\. KSh (\d+), (\d+) min, (no|\d+) changes?, (?:no walking|([1-9]\d*) min on foot), "
    r"arriving at (\d\d:\d\d)(?: \((.+)\))?"
)
LINE = re.compile(r"   (\d\d:\d\d)  (.+?) +(\d+) min(?:  KSh (\d+))?")
RIDE = re.compile(r"Ride route (\S+) to (.+)")
FOOTER = re.compile(r"Raise (.+) to see ([1-9]\d*) more journeys?\.")
LABELS = {"fastest": "minutes", "cheapest": "fare", "fewest changes": "changes"}


class Totals(NamedTuple):
    minutes: int
    fare: int
    changes: int
    walking: int


class Menu(NamedTuple):
    listed: list[Totals]
    left_out: int = 0  # How many more journeys it says that there are.
    to_raise: str = ""  # The options that it says to raise, to see them.


def run(*args):
    done = subprocess.run([os.environ["PROGRAM"], *args], capture_output=True, text=True)
    return done.returncode, done.stdout


def minutes_between(start, end):
    return ((int(end[:2]) - int(start[:2])) * 60 + int(end[3:]) - int(start[3:])) % 1440


def check_legs(journey, trip):
    """Follows the printed lines across the network, as a traveler would."""
    here, destination = trip
    lines = (LINE.fullmatch(line).groups() for line in journey.splitlines()[1:])
    for _, action, length, fare in lines:
        assert fare is None, journey
        if action.startswith("Walk to "):
            stop = action.removeprefix("Walk to ")
            assert timetable.WALKS.get((here, stop)) == int(length), journey
        else:
            boards, riding, moving, fare = next(lines)
            boards = timetable.minute_of_day(boards)
            route, stop = RIDE.fullmatch(riding).groups()
            ride = timetable.RIDES.get((here, stop, route))
            assert ride and int(moving) == ride.minutes, journey
            due = ride.rush_fare if timetable.is_rush(boards) else ride.fare
            assert int(fare) == due, journey
            if action == "Wait for the fare to drop":
                assert int(length) > ride.wait and ride.fare < ride.rush_fare, journey
                assert boards in [end for _, end in timetable.RUSH_HOURS], journey
            else:
                assert (action, int(length)) == (f"Wait for route {route}", ride.wait), journey
        here = stop

    assert here == destination, journey


def checked_totals(journey, depart, max_rides):
    summary, *lines = journey.splitlines()
    fares, minutes, walked = [], 0, 0
    for line in lines:
        start, action, length, fare = LINE.fullmatch(line).groups()
        assert minutes_between(depart, start) == minutes, journey
        minutes += int(length)
        if fare:
            fares.append(int(fare))
        if action.startswith("Walk to "):
            walked += int(length)

    _, fare, length, changes, walking, arrival, _ = SUMMARY.fullmatch(summary).groups(0)
    totals = Totals(int(length), int(fare), 0 if changes == "no" else int(changes), int(walking))
    assert totals == (minutes, sum(fares), len(fares[1:]), walked), journey
    assert minutes_between(depart, arrival) == minutes, journey
    assert len(fares) <= max_rides, journey
    return totals


def check_labels(journeys, listed):
    for place, (journey, one) in enumerate(zip(journeys, listed), start=1):
        earned = []
        for label, field in LABELS.items():
            costs = [getattr(other, field) for other in listed]
            if min(costs) == getattr(one, field) < max(costs):
                earned.append(label)

        number, *_, labels = SUMMARY.match(journey).groups("")
        assert (int(number), labels) == (place, ", ".join(earned)), journeys


def checked_menu(trip, depart, options):
    """Runs the program, and checks what can be told from this menu alone."""
    flags = [word for name, value in options.items() for word in (f"--{name}", str(value))]
    exit_code, menu = run("plan", *trip, "--at", depart, *flags)
    max_rides = (DEFAULTS | options)["rides"]
    fastest = timetable.fastest_from(trip[0], max_rides)[trip[1]]
    ways = timetable.ways_from(trip[0], max_rides)[trip[1]]
    needed = min((walking for minutes, walking in ways if minutes == fastest), default=0)
    max_walking = options.get("walk", max(30, needed))
    allowed = [minutes for minutes, walking in ways if walking <= max_walking]
    assert exit_code == (0 if allowed else 1), (trip, depart, options)
    if exit_code == 1:
        assert menu == "", menu
        return Menu([])

    heading, *journeys = menu.removesuffix("\n").split("\n\n")
    limit = f"walking at most {max_walking} min"
    assert heading == f"{trip[0]} to {trip[1]}, leaving at {depart}, {limit}", menu
    if delay := min(allowed) - fastest:
        assert journeys.pop() == f"Raise --walk to arrive {delay} min sooner.", menu

    left_out, to_raise = 0, ""
    if footer := FOOTER.fullmatch(journeys[-1]):
        left_out, to_raise = int(footer[2]), footer[1]
        journeys.pop()

    for journey in journeys:
        check_legs(journey, trip)

    listed = [checked_totals(journey, depart, max_rides) for journey in journeys]
    check_labels(journeys, listed)
    assert listed == sorted(listed) and listed[0].minutes == min(allowed), menu
    assert "walk" in options or listed[0].minutes == fastest, menu
    assert all(one.walking <= max_walking for one in listed), menu
    for one, other in itertools.permutations(listed, 2):
        assert one.minutes > other.minutes or one.fare > other.fare or one.changes > other.changes, menu

    return Menu(listed, left_out, to_raise)


def merits(unbeaten, spare):
    """Ranks each journey that's in time, as NOTES.md does. The lowest rank gets the first place."""
    in_time = [one for one in unbeaten if one.minutes <= unbeaten[0].minutes + spare]
    ranks = {one: (3, one.fare + 2 * one.minutes) for one in in_time}
    if in_time:
        ranks[min(in_time, key=lambda one: (one.changes, one.minutes))] = (2,)
        ranks[min(in_time, key=lambda one: (one.fare, one.minutes))] = (1,)
        ranks[min(in_time)] = (0,)
    return ranks


def check_advice(trip, depart, limits, to_raise):
    """An option has to be raised if journeys are still left out when it's the only limit."""
    needed = [
        f"--{name}"
        for name in WHOLE_MENU
        if checked_menu(trip, depart, limits | WHOLE_MENU | {name: limits[name]}).left_out
    ]
    assert to_raise == " and ".join(needed), (trip, depart, limits, to_raise, needed)


def check_plan(trip, depart, options):
    """Compares a menu with the one that has no limit on spare time or on its length."""
    limits = DEFAULTS | options
    listed, left_out, to_raise = checked_menu(trip, depart, options)
    unbeaten, still_left_out, _ = checked_menu(trip, depart, options | WHOLE_MENU)
    case = (trip, depart, options, listed, unbeaten)
    assert (left_out, still_left_out) == (len(unbeaten) - len(listed), 0), case
    if left_out:
        check_advice(trip, depart, limits, to_raise)

    ranks = merits(unbeaten, limits["spare"])
    assert all(one in ranks for one in listed), case
    assert sorted(ranks[one] for one in listed) == sorted(ranks.values())[:limits["show"]], case


if __name__ == "__main__":
    stops = sorted(timetable.STOPS)
    assert run("stops") == (0, "".join(f"{stop}\n" for stop in stops))

    with ThreadPoolExecutor(max_workers=4) as pool:
        for choices in [{}, NO_LIMITS], TIGHT_LIMITS, WALK_LIMITS:
            trips = itertools.product(stops, repeat=2)
            list(pool.map(check_plan, trips, itertools.cycle(TIMES), itertools.cycle(choices)))
