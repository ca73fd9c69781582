#!/usr/bin/env python3
"""Runs the built program between every two stops, and checks the menus as they're printed."""
import itertools
import os
import re
import subprocess

import timetable

TIMES = ["05:50", "06:29", "08:10", "08:55", "12:00", "16:00", "18:45", "19:29", "23:59"]
NO_LIMITS = ["--rides", str(2**56), "--spare", str(2**63 - 1), "--show", str(2**63 - 1)]
SUMMARY = re.compile(r"\d+\. KSh (\d+), (\d+) min, (no|\d+) changes?, arriving at (\d\d:\d\d)")
LINE = re.compile(r"   (\d\d:\d\d)  (.+?) +(\d+) min(?:  KSh (\d+))?")
RIDE = re.compile(r"Ride route (\S+) to (.+)")


def run(*args):
    return subprocess.check_output([os.environ["PROGRAM"], *args], text=True)


def minutes_between(start, end):
    return ((int(end[:2]) - int(start[:2])) * 60 + int(end[3:]) - int(start[3:])) % 1440


def check_legs(journey, trip):
    """Follows the printed lines across the network, as a traveler would."""
    here, destination = trip
    lines = (LINE.fullmatch(line).groups() for line in journey.splitlines()[1:])
    for _, action, length, fare in lines:
        assert fare is None, journey
        if action.startswith("Walk to "):
            stop = action.removeprefix("Walk to ")
            assert timetable.WALKS.get((here, stop)) == int(length), journey
        else:
            boards, riding, moving, fare = next(lines)
            route, stop = RIDE.fullmatch(riding).groups()
            ride = timetable.RIDES.get((here, stop, route))
            assert ride and int(moving) == ride.minutes, journey
            due = ride.rush_fare if timetable.is_rush(boards) else ride.fare
            assert int(fare) == due, journey
            if action == "Wait for the fare to drop":
                assert int(length) > ride.wait and ride.fare < ride.rush_fare, journey
                assert boards in [end for _, end in timetable.RUSH_HOURS], journey
            else:
                assert (action, int(length)) == (f"Wait for route {route}", ride.wait), journey
        here = stop

    assert here == destination, journey


def checked_totals(journey, trip, depart):
    check_legs(journey, trip)
    summary, *lines = journey.splitlines()
    fares, minutes = [], 0
    for line in lines:
        start, _, length, fare = LINE.fullmatch(line).groups()
        assert minutes_between(depart, start) == minutes, journey
        minutes += int(length)
        if fare:
            fares.append(int(fare))

    fare, length, changes, arrival = SUMMARY.match(summary).groups()
    totals = (int(fare), int(length), 0 if changes == "no" else int(changes))
    assert totals == (sum(fares), minutes, len(fares[1:])), journey
    assert minutes_between(depart, arrival) == minutes, journey
    return totals


stops = run("stops").splitlines()
assert stops == sorted(timetable.STOPS)

trips = itertools.product(stops, repeat=2)
for trip, depart, limits in zip(trips, itertools.cycle(TIMES), itertools.cycle([[], NO_LIMITS])):
    menu = run("plan", *trip, "--at", depart, *limits)
    assert menu.startswith(f"{trip[0]} to {trip[1]}, leaving at {depart}\n\n"), menu
    journeys = [part for part in menu.split("\n\n") if part[0].isdigit()]
    listed = [checked_totals(journey, trip, depart) for journey in journeys]
    assert listed and (limits or len(listed) <= 5), menu
    assert not (limits and "Raise" in menu), menu
    assert listed == sorted(listed, key=lambda totals: totals[1]), menu
    for one, other in itertools.permutations(listed, 2):
        assert any(a > b for a, b in zip(one, other)), menu
