#!/usr/bin/env python3
"""Runs the built program with --by between every two stops, and compares what it prints with a
search that works back from the deadline."""
import itertools
import os
import random
import re
import resource
import subprocess
from concurrent.futures import ThreadPoolExecutor

import menus
import timetable
from timetable import clock_time

DEADLINES = [20, 7 * 60 + 20, 8 * 60, 9 * 60 + 40, 13 * 60, 17 * 60 + 45, 20 * 60 + 10]
OPTIONS = [{}, {}, menus.NO_LIMITS, *menus.TIGHT_LIMITS, *menus.WALK_LIMITS]
LEAVING = re.compile(r"leaving at (\d\d:\d\d), ")


def run(trip, options):
    flags = [word for name, value in options.items() for word in (f"--{name}", str(value))]
    command = [os.environ["PROGRAM"], "plan", *trip, *flags]
    return subprocess.run(command, capture_output=True, text=True)


def unbeaten_of(ways):
    """A way sorts after any that beats it, or ties with it and walks less."""
    totals = [menus.Totals(way.time, way.fare, max(way.rides - 1, 0), way.walking) for way in ways]
    best = []
    for one in sorted(totals):
        if not any(other.fare <= one.fare and other.changes <= one.changes for other in best):
            best.append(one)
    return best


def checked_totals(journey, trip, deadline, max_rides):
    """Follows a journey from its own leaving time, and returns its totals up to the deadline."""
    depart = LEAVING.search(journey)[1]
    menus.check_legs(journey, trip)
    totals = menus.checked_totals(as_without_deadline(journey), depart, max_rides)
    time = menus.minutes_between(depart, clock_time(deadline))
    assert totals.minutes <= time, journey
    return totals._replace(minutes=time)


def as_without_deadline(journey):
    assert "fastest" not in journey, journey
    return LEAVING.sub("", journey).replace("leaves latest", "fastest")


def refusal(ways, allowed, limits, deadline, available):
    if not allowed:
        walking = f" and --walk {limits['walk']}" if ways else ""
        return f"there's no journey within --rides {limits['rides']}{walking}"

    arrival = clock_time(deadline - available + min(allowed).time)
    hint = ". Raise --walk to be in time" if min(ways).time <= available else ""
    return f"there's no journey by {clock_time(deadline)}: the earliest arrives at {arrival}{hint}"


def advice(unbeaten, listed, limits, fastest):
    lines = []
    if more := len(unbeaten) - len(listed):
        needs = {
            "--spare": unbeaten[-1].minutes > unbeaten[0].minutes + limits["spare"],
            "--show": len(unbeaten) > limits["show"],
        }
        to_raise = " and ".join(name for name, is_needed in needs.items() if is_needed)
        lines.append(f"Raise {to_raise} to see {more} more journey{'s' if more > 1 else ''}.")
    if delay := unbeaten[0].minutes - fastest:
        assert "walk" in limits
        lines.append(f"Raise --walk to leave {delay} min later.")
    return lines


def check_plan(trip, deadline, available, options):
    """`available` is the minutes from --at to the deadline, or None for no --at."""
    times, timing = {"by": clock_time(deadline)}, f"arriving by {clock_time(deadline)}"
    if available is not None:
        times["at"] = clock_time(deadline - available)
        day = " the next day" if available > deadline else ""
        timing = f"leaving at {times['at']} or later, {timing}{day}"

    limits = menus.DEFAULTS | options
    all_ways = timetable.ways_to(trip[1], deadline)[trip[0]]
    ways = [way for way in all_ways if way.rides <= limits["rides"]]
    fastest = timetable.fastest_from(trip[0], limits["rides"])[trip[1]]
    needed = min((way.walking for way in ways if way.time == fastest), default=0)
    max_walking = options.get("walk", max(30, needed))
    allowed = [way for way in ways if way.walking <= max_walking]
    unbeaten = unbeaten_of(way for way in allowed if available is None or way.time <= available)

    done = run(trip, times | options)
    if not unbeaten:
        message = f"cheaper-ways: {refusal(ways, allowed, limits, deadline, available)}\n"
        assert (done.returncode, done.stdout, done.stderr) == (1, "", message), (done, message)
        return

    assert (done.returncode, done.stderr) == (0, ""), done
    heading, *parts = done.stdout.removesuffix("\n").split("\n\n")
    assert heading == f"{trip[0]} to {trip[1]}, {timing}, walking at most {max_walking} min", done

    ranks = menus.merits(unbeaten, limits["spare"])
    places = min(limits["show"], len(ranks))
    listed = [checked_totals(one, trip, deadline, limits["rides"]) for one in parts[:places]]
    assert listed == sorted(set(listed)) and all(one in ranks for one in listed), (done, unbeaten)
    assert sorted(ranks[one] for one in listed) == sorted(ranks.values())[:places], (done, unbeaten)
    assert parts[places:] == advice(unbeaten, listed, limits, fastest), (done, unbeaten)
    menus.check_labels([as_without_deadline(one) for one in parts[:places]], listed)


def check_speed():
    """This is among the slowest trips. Time on the processor doesn't depend on other tests."""
    before = resource.getrusage(resource.RUSAGE_CHILDREN)
    assert run(("Umoja", "Ruaka"), {"by": "08:40"} | menus.NO_LIMITS).returncode == 0
    after = resource.getrusage(resource.RUSAGE_CHILDREN)
    assert after.ru_utime + after.ru_stime < before.ru_utime + before.ru_stime + 1


def cases(rng):
    for destination, deadline in zip(sorted(timetable.STOPS), itertools.cycle(DEADLINES)):
        for origin in timetable.STOPS:
            available = rng.choice([None, None, rng.randrange(150), rng.randrange(1440)])
            yield (origin, destination), deadline, available, rng.choice(OPTIONS)


if __name__ == "__main__":
    check_speed()
    with ThreadPoolExecutor(max_workers=4) as pool:
        list(pool.map(lambda case: check_plan(*case), cases(random.Random(1))))
