"""Nairobi's rides and walks, for the scripts. Only the table of routes and paths comes from the old
module. Times and fares are worked out again here, so keep this apart from the code that it checks.
"""
import functools
import heapq
import itertools
import json
import math
import os
import subprocess
from typing import NamedTuple

RUSH_HOURS = [(6 * 60 + 30, 9 * 60), (16 * 60 + 30, 19 * 60 + 30)]


class Ride(NamedTuple):
    wait: int
    minutes: int
    fare: int
    rush_fare: int


class Way(NamedTuple):
    time: int  # From leaving until a deadline.
    fare: int
    rides: int
    walking: int


def clock_time(minutes):
    return f"{minutes % 1440 // 60:02}:{minutes % 60:02}"


def minute_of_day(clock):
    hours, minutes = clock.split(":")
    return int(hours) * 60 + int(minutes)


def minutes_between(start, end):
    return (end - start) % 1440


def read_network():
    env = {**os.environ, "GOCACHE": os.path.abspath("go-cache"), "GOPATH": os.path.abspath("go")}
    folder = os.path.dirname(os.path.abspath(__file__))
    printed = subprocess.check_output(["go", "run", "print_network.go"], cwd=folder, env=env)
    return json.loads(printed)


def rides_on(route):
    for (on, start), (off, end) in itertools.permutations(enumerate(route["Stops"]), 2):
        minutes = sum(route["Minutes"][min(on, off):max(on, off)])
        fare = route["BaseFare"] + route["StopFare"] * abs(on - off)
        surcharge = 10 * math.ceil(fare * route["RushPercent"] / 1000)
        ride = Ride(route["Wait"], minutes, fare, fare + surcharge)
        yield (STOPS[start], STOPS[end], route["Name"]), ride


def is_rush(time):
    return any(start <= time % 1440 < end for start, end in RUSH_HOURS)


def walk_on(earliest):
    for _ in STOPS:
        for (start, end), minutes in WALKS.items():
            earliest[end] = min(earliest[end], earliest[start] + minutes)


@functools.cache
def fastest_from(origin, max_rides):
    """Returns the fewest minutes to each stop, which are infinite if it's out of reach."""
    if max_rides == 0:
        earliest = {stop: 0 if stop == origin else math.inf for stop in STOPS}
    else:
        before = fastest_from(origin, min(max_rides, len(STOPS)) - 1)
        earliest = dict(before)
        for (start, end, _), ride in RIDES.items():
            earliest[end] = min(earliest[end], before[start] + ride.wait + ride.minutes)

    walk_on(earliest)
    return earliest


def keep(ways, minutes, walking):
    """Adds a way to a stop's set, unless one is as fast and walks no more."""
    if any(taken <= minutes and walked <= walking for taken, walked in ways):
        return False
    ways.add((minutes, walking))
    return True


@functools.cache
def ways_from(origin, max_rides):
    """Returns pairs of minutes and minutes on foot for each stop, with the best for any limit."""
    ways = {stop: {(0, 0)} if stop == origin else set() for stop in STOPS}
    if max_rides > 0:
        before = ways_from(origin, min(max_rides, len(STOPS)) - 1)
        ways = {stop: set(before[stop]) for stop in STOPS}
        for (start, end, _), ride in RIDES.items():
            for minutes, walking in before[start]:
                keep(ways[end], minutes + ride.wait + ride.minutes, walking)

    while any([
        keep(ways[end], minutes + length, walking + length)
        for (start, end), length in WALKS.items()
        for minutes, walking in ways[start]
    ]):
        pass
    return ways


def steps_back(stop, way, deadline):
    """Yields each way that takes one more step first, and where it starts."""
    for (start, end), minutes in WALKS.items():
        if end == stop:
            yield way._replace(time=way.time + minutes, walking=way.walking + minutes), start

    for (start, end, _), ride in RIDES.items():
        if end == stop:
            boards, ridden = way.time + ride.minutes, way._replace(rides=way.rides + 1)
            if is_rush(deadline - boards):
                fare = way.fare + ride.rush_fare
                yield ridden._replace(time=boards + ride.wait, fare=fare), start
            while is_rush(deadline - boards):
                boards += 1
            yield ridden._replace(time=boards + ride.wait, fare=way.fare + ride.fare), start


@functools.cache
def ways_to(destination, deadline):
    """Returns the ways from each stop that are best under some limits, latest to leave first."""
    ways = {stop: [] for stop in STOPS}
    pending = [(Way(0, 0, 0, 0), destination)]
    while pending:
        way, stop = heapq.heappop(pending)
        if not any(
            kept.fare <= way.fare and kept.rides <= way.rides and kept.walking <= way.walking
            for kept in ways[stop]
        ):
            ways[stop].append(way)
            for earlier in steps_back(stop, way, deadline):
                heapq.heappush(pending, earlier)
    return ways


NETWORK = read_network()
STOPS = NETWORK["Stops"]

# By the names of the two stops, and for a ride, its route's.
RIDES = {key: ride for route in NETWORK["Routes"] for key, ride in rides_on(route)}
WALKS = {
    (STOPS[start], STOPS[end]): path["Minutes"]
    for path in NETWORK["Paths"]
    for start, end in itertools.permutations([path["A"], path["B"]])
}
