#!/usr/bin/env python3
"""Runs the built program with --by between every two stops, and compares what it prints with a
search that works back from the deadline."""
import itertools
import math
import random
import resource
from concurrent.futures import ThreadPoolExecutor

import timetable
from checks import Cost, check_places, checked_costs
from program import Query, read_menu, run
from samples import DEADLINES, NO_LIMITS, TIGHT_LIMITS, WALK_LIMITS
from timetable import clock_time, minute_of_day, minutes_between

OPTIONS = [{}, {}, NO_LIMITS, *TIGHT_LIMITS, *WALK_LIMITS]


def time_available(query):
    return math.inf if query.at is None else minutes_between(query.at, query.by)


def unbeaten_of(ways):
    """A way sorts after any that beats it, or ties with it and walks less."""
    costs = [Cost(way.time, way.fare, max(way.rides - 1, 0), way.walking) for way in ways]
    best = []
    for one in sorted(costs):
        if not any(other.fare <= one.fare and other.changes <= one.changes for other in best):
            best.append(one)
    return best


def refusal(query, ways, allowed):
    if not allowed:
        walking = f" and --walk {query.options['walk']}" if ways else ""
        return f"there's no journey within --rides {query.limits['rides']}{walking}"

    arrival = clock_time(query.at + min(allowed).time)
    hint = ". Raise --walk to be in time" if min(ways).time <= time_available(query) else ""
    return f"there's no journey by {clock_time(query.by)}: the earliest arrives at {arrival}{hint}"


def heading(query, max_walking):
    timing = f"arriving by {clock_time(query.by)}"
    if query.at is not None:
        day = " the next day" if time_available(query) > query.by else ""
        timing = f"leaving at {clock_time(query.at)} or later, {timing}{day}"
    return f"{query.origin} to {query.destination}, {timing}, walking at most {max_walking} min"


def advice(query, unbeaten, listed, fastest):
    lines = []
    if more := len(unbeaten) - len(listed):
        needs = {
            "--spare": unbeaten[-1].time > unbeaten[0].time + query.limits["spare"],
            "--show": len(unbeaten) > query.limits["show"],
        }
        to_raise = " and ".join(name for name, is_needed in needs.items() if is_needed)
        lines.append(f"Raise {to_raise} to see {more} more journey{'s' if more > 1 else ''}.")
    if delay := unbeaten[0].time - fastest:
        assert "walk" in query.options, query
        lines.append(f"Raise --walk to leave {delay} min later.")
    return lines


def check_plan(query):
    max_rides = query.limits["rides"]
    all_ways = timetable.ways_to(query.destination, query.by)[query.origin]
    ways = [way for way in all_ways if way.rides <= max_rides]
    fastest = timetable.fastest_from(query.origin, max_rides)[query.destination]
    needed = min((way.walking for way in ways if way.time == fastest), default=0)
    max_walking = query.options.get("walk", max(30, needed))
    allowed = [way for way in ways if way.walking <= max_walking]
    unbeaten = unbeaten_of(way for way in allowed if way.time <= time_available(query))

    done = run(query.args())
    if not unbeaten:
        message = f"cheaper-ways: {refusal(query, ways, allowed)}\n"
        assert (done.returncode, done.stdout, done.stderr) == (1, "", message), (done, message)
        return

    menu = read_menu(done)
    assert menu.heading == heading(query, max_walking), done
    listed = checked_costs(query, menu)
    check_places(query, listed, unbeaten)
    assert menu.advice == advice(query, unbeaten, listed, fastest), (done, unbeaten)


def check_speed():
    """This is among the slowest trips. Time on the processor doesn't depend on other tests."""
    query = Query("Umoja", "Ruaka", at=None, by=minute_of_day("08:40"), options=NO_LIMITS)
    before = resource.getrusage(resource.RUSAGE_CHILDREN)
    assert run(query.args()).returncode == 0
    after = resource.getrusage(resource.RUSAGE_CHILDREN)
    assert after.ru_utime + after.ru_stime < before.ru_utime + before.ru_stime + 1


def queries(rng):
    for destination, deadline in zip(sorted(timetable.STOPS), itertools.cycle(DEADLINES)):
        for origin in timetable.STOPS:
            available = rng.choice([None, None, rng.randrange(150), rng.randrange(1440)])
            earliest = None if available is None else (deadline - available) % 1440
            yield Query(origin, destination, earliest, deadline, rng.choice(OPTIONS))


if __name__ == "__main__":
    check_speed()
    with ThreadPoolExecutor(max_workers=4) as pool:
        list(pool.map(check_plan, queries(random.Random(1))))
