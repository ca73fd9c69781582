#!/usr/bin/env python3
"""Runs the built program with --close, and works out each menu again from the whole one, which has
no --close and no limit on spare time or on its length."""
import random
import re
from concurrent.futures import ThreadPoolExecutor

import deadlines
import menus
import timetable

TRIPS = 800
MARGINS = [1, 2, 3, 5, 5, 10, 20, 2**63 - 1]
OPTIONS = [{}, {}, {}, menus.NO_LIMITS, *menus.TIGHT_LIMITS, *menus.WALK_LIMITS]
MORE = re.compile(r"^(?:Drop|Raise) (.+) to see (\d+) more journeys?\.$", re.MULTILINE)
REMEDIES = {"close": 0, **menus.WHOLE_MENU}


def read_menu(printed, trip, depart, deadline, max_rides):
    """Checks each journey's lines and labels, and returns the heading, the totals and the advice."""
    heading, *parts = printed.removesuffix("\n").split("\n\n")
    journeys = [part for part in parts if part[0].isdigit()]
    if deadline is None:
        for journey in journeys:
            menus.check_legs(journey, trip)
        listed = [menus.checked_totals(one, depart, max_rides) for one in journeys]
    else:
        listed = [deadlines.checked_totals(one, trip, deadline, max_rides) for one in journeys]
        journeys = [deadlines.as_without_deadline(one) for one in journeys]

    menus.check_labels(journeys, listed)
    return heading, listed, parts[len(journeys):]


def close_calls(rivals, close):
    """Returns the journeys that --close leaves out. The first of the rivals always stays."""
    return [
        one
        for one in rivals[1:]
        if any(
            other.fare < one.fare
            and other.changes <= one.changes
            and other.minutes <= one.minutes + close
            for other in rivals
        )
    ]


def advice(more, has_close_calls, usual_advice):
    """The options to raise are those that the menu without --close names."""
    steps = ["drop --close"] if has_close_calls else []
    if footer := menus.FOOTER.fullmatch(usual_advice[0] if usual_advice else ""):
        steps.append(f"raise {footer[1]}")
    line = f"{' and '.join(steps)} to see {more} more journey{'s' if more > 1 else ''}."
    return [line.capitalize()] if more else []


def follow_advice(trip, options, printed):
    """Doing it all gives just that many more journeys, and skipping any one part gives fewer."""
    line = MORE.search(printed)
    if not line:
        return

    named = re.findall(r"--(\w+)", line[1])
    promised = count_journeys(printed) + int(line[2])
    for skipped in [None, *named]:
        steps = {name: REMEDIES[name] for name in named if name != skipped}
        got = count_journeys(deadlines.run(trip, options | steps).stdout)
        assert got < promised if skipped else got == promised, (trip, options, steps, got, promised)


def count_journeys(printed):
    return sum(part[0].isdigit() for part in printed.split("\n\n"))


def check_plan(trip, depart, deadline, options, close):
    """Either `depart` or `deadline` may be None. Returns whether --close left anything out."""
    limits = menus.DEFAULTS | options
    times = {"at": depart} if depart else {}
    if deadline is not None:
        times["by"] = timetable.clock_time(deadline)

    runs = [
        deadlines.run(trip, times | options | extra)
        for extra in [{"close": close}, {}, menus.WHOLE_MENU]
    ]
    assert len({(done.returncode, done.stderr) for done in runs}) == 1, runs
    if runs[0].returncode != 0:
        assert (runs[0].returncode, runs[0].stdout) == (1, ""), runs
        return False

    (heading, listed, lines), (usual_heading, usual, usual_lines), (_, unbeaten, _) = [
        read_menu(done.stdout, trip, depart, deadline, limits["rides"]) for done in runs
    ]
    old_fastest = timetable.fastest_from(trip[0], limits["rides"])[trip[1]]
    in_time = [one for one in unbeaten if one.minutes <= unbeaten[0].minutes + limits["spare"]]
    left_out = close_calls(in_time, close)
    ranks = menus.merits([one for one in in_time if one not in left_out], limits["spare"])
    assert heading == usual_heading, runs
    assert listed == sorted(set(listed)) and all(one in ranks for one in listed), runs
    assert sorted(ranks[one] for one in listed) == sorted(ranks.values())[:limits["show"]], runs

    expected = advice(len(unbeaten) - len(listed), bool(close_calls(unbeaten, close)), usual_lines)
    if delay := listed[0].minutes - old_fastest:
        assert unbeaten[0].minutes > old_fastest and "walk" in options, runs
        gain = f"arrive {delay} min sooner" if deadline is None else f"leave {delay} min later"
        expected.append(f"Raise --walk to {gain}.")
    assert lines == expected, runs
    follow_advice(trip, times | options | {"close": close}, runs[0].stdout)

    assert listed[0] == usual[0], runs
    assert min(one.fare for one in listed) == min(one.fare for one in usual), runs
    return bool(left_out)


def cases(rng):
    for _ in range(TRIPS):
        trip = tuple(rng.choices(timetable.STOPS, k=2))
        deadline = rng.choice(deadlines.DEADLINES)
        earliest = timetable.clock_time(deadline - rng.randrange(200))
        at_only = (rng.choice(menus.TIMES), None)
        depart, deadline = rng.choice([at_only, at_only, (None, deadline), (earliest, deadline)])
        yield trip, depart, deadline, rng.choice(OPTIONS), rng.choice(MARGINS)


if __name__ == "__main__":
    with ThreadPoolExecutor(max_workers=4) as pool:
        thinned = list(pool.map(lambda case: check_plan(*case), cases(random.Random(1))))
    assert sum(thinned) > TRIPS / 10, "too few of these menus have a close call to test much"
