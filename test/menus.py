#!/usr/bin/env python3
"""Runs the built program between every two stops, and checks the menus as they're printed."""
import itertools
import os
import re
import subprocess

TIMES = ["05:50", "06:29", "08:10", "08:55", "12:00", "16:00", "18:45", "19:29", "23:59"]
NO_LIMITS = ["--rides", str(2**56), "--spare", str(2**63 - 1), "--show", str(2**63 - 1)]
SUMMARY = re.compile(r"\d+\. KSh (\d+), (\d+) min, (no|\d+) changes?, arriving at (\d\d:\d\d)")
LINE = re.compile(r"   (\d\d:\d\d)  .+ (\d+) min(?:  KSh (\d+))?")


def run(*args):
    return subprocess.check_output([os.environ["PROGRAM"], *args], text=True)


def minutes_between(start, end):
    return ((int(end[:2]) - int(start[:2])) * 60 + int(end[3:]) - int(start[3:])) % 1440


def checked_totals(journey, depart):
    summary, *lines = journey.splitlines()
    fares, minutes = [], 0
    for line in lines:
        start, length, fare = LINE.fullmatch(line).groups()
        assert minutes_between(depart, start) == minutes, journey
        minutes += int(length)
        if fare:
            fares.append(int(fare))

    fare, length, changes, arrival = SUMMARY.match(summary).groups()
    totals = (int(fare), int(length), 0 if changes == "no" else int(changes))
    assert totals == (sum(fares), minutes, len(fares[1:])), journey
    assert minutes_between(depart, arrival) == minutes, journey
    return totals


trips = itertools.product(run("stops").splitlines(), repeat=2)
for trip, depart, limits in zip(trips, itertools.cycle(TIMES), itertools.cycle([[], NO_LIMITS])):
    menu = run("plan", *trip, "--at", depart, *limits)
    listed = [checked_totals(part, depart) for part in menu.split("\n\n") if part[0].isdigit()]
    assert listed and (limits or len(listed) <= 5), menu
    assert not (limits and "Raise" in menu), menu
    assert listed == sorted(listed, key=lambda totals: totals[1]), menu
    for one, other in itertools.permutations(listed, 2):
        assert any(a > b for a, b in zip(one, other)), menu
