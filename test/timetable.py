"""Nairobi's rides and walks, for menus.py. Only the table of routes and paths comes from the old
module. Times and fares are worked out again here, so keep this apart from the code that it checks.
"""
import functools
import itertools
import json
import math
import os
import subprocess
from typing import NamedTuple

RUSH_HOURS = [("06:30", "09:00"), ("16:30", "19:30")]


class Ride(NamedTuple):
    wait: int
    minutes: int
    fare: int
    rush_fare: int


def read_network():
    env = {**os.environ, "GOCACHE": os.path.abspath("go-cache"), "GOPATH": os.path.abspath("go")}
    folder = os.path.dirname(os.path.abspath(__file__))
    printed = subprocess.check_output(["go", "run", "print_network.go"], cwd=folder, env=env)
    return json.loads(printed)


def rides_on(route):
    for (on, start), (off, end) in itertools.permutations(enumerate(route["Stops"]), 2):
        minutes = sum(route["Minutes"][min(on, off):max(on, off)])
        fare = route["BaseFare"] + route["StopFare"] * abs(on - off)
        surcharge = 10 * math.ceil(fare * route["RushPercent"] / 1000)
        ride = Ride(route["Wait"], minutes, fare, fare + surcharge)
        yield (STOPS[start], STOPS[end], route["Name"]), ride


def is_rush(clock):
    return any(start <= clock < end for start, end in RUSH_HOURS)


def walk_on(earliest):
    for _ in STOPS:
        for (start, end), minutes in WALKS.items():
            earliest[end] = min(earliest[end], earliest[start] + minutes)


@functools.cache
def fastest_from(origin, max_rides):
    """Returns the fewest minutes to each stop, which are infinite if it's out of reach."""
    if max_rides == 0:
        earliest = {stop: 0 if stop == origin else math.inf for stop in STOPS}
    else:
        before = fastest_from(origin, min(max_rides, len(STOPS)) - 1)
        earliest = dict(before)
        for (start, end, _), ride in RIDES.items():
            earliest[end] = min(earliest[end], before[start] + ride.wait + ride.minutes)

    walk_on(earliest)
    return earliest


def keep(ways, minutes, walking):
    """Adds a way to a stop's set, unless one is as fast and walks no more."""
    if any(taken <= minutes and walked <= walking for taken, walked in ways):
        return False
    ways.add((minutes, walking))
    return True


@functools.cache
def ways_from(origin, max_rides):
    """Returns pairs of minutes and minutes on foot for each stop, with the best for any limit."""
    ways = {stop: {(0, 0)} if stop == origin else set() for stop in STOPS}
    if max_rides > 0:
        before = ways_from(origin, min(max_rides, len(STOPS)) - 1)
        ways = {stop: set(before[stop]) for stop in STOPS}
        for (start, end, _), ride in RIDES.items():
            for minutes, walking in before[start]:
                keep(ways[end], minutes + ride.wait + ride.minutes, walking)

    while any([
        keep(ways[end], minutes + length, walking + length)
        for (start, end), length in WALKS.items()
        for minutes, walking in ways[start]
    ]):
        pass
    return ways


NETWORK = read_network()
STOPS = NETWORK["Stops"]

# By the names of the two stops, and for a ride, its route's.
RIDES = {key: ride for route in NETWORK["Routes"] for key, ride in rides_on(route)}
WALKS = {
    (STOPS[start], STOPS[end]): path["Minutes"]
    for path in NETWORK["Paths"]
    for start, end in itertools.permutations([path["A"], path["B"]])
}
