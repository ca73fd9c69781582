#!/usr/bin/env python3
"""Runs the built program with --close, and works out each menu again from the whole one, which has
no --close and no limit on spare time or on its length."""
import random
from concurrent.futures import ThreadPoolExecutor

import timetable
from checks import check_places, checked_costs
from program import Query, read_menu, run
from samples import DEADLINES, NO_LIMITS, TIGHT_LIMITS, TIMES, WALK_LIMITS, WHOLE_MENU

TRIPS = 800
MARGINS = [1, 2, 3, 5, 5, 10, 20, 2**63 - 1]
OPTIONS = [{}, {}, {}, NO_LIMITS, *TIGHT_LIMITS, *WALK_LIMITS]
REMEDIES = {"close": 0, **WHOLE_MENU}


def close_calls(rivals, close):
    """Returns the journeys that --close leaves out. The first of the rivals always stays."""
    return [
        one
        for one in rivals[1:]
        if any(
            other.fare < one.fare
            and other.changes <= one.changes
            and other.time <= one.time + close
            for other in rivals
        )
    ]


def advice(query, unbeaten, listed, to_raise):
    """The options to raise are those that the menu without --close names."""
    lines = []
    if more := len(unbeaten) - len(listed):
        steps = ["drop --close"] if close_calls(unbeaten, query.options["close"]) else []
        if to_raise:
            steps.append("raise " + " and ".join(f"--{name}" for name in to_raise))
        line = f"{' and '.join(steps)} to see {more} more journey{'s' if more > 1 else ''}."
        lines.append(line.capitalize())

    fastest = timetable.fastest_from(query.origin, query.limits["rides"])[query.destination]
    if delay := listed[0].time - fastest:
        assert unbeaten[0].time > fastest and "walk" in query.options, query
        gain = f"arrive {delay} min sooner" if query.by is None else f"leave {delay} min later"
        lines.append(f"Raise --walk to {gain}.")
    return lines


def follow_advice(query, menu):
    """Doing it all gives just that many more journeys, and skipping any one part gives fewer."""
    promised = len(menu.journeys) + menu.left_out
    for skipped in [None, *menu.to_change]:
        steps = {name: REMEDIES[name] for name in menu.to_change if name != skipped}
        got = len(read_menu(run(query.with_options(steps).args())).journeys)
        assert got < promised if skipped else got == promised, (query, steps, got, promised)


def check_plan(usual_query, close):
    """Adds --close to a query that has none. Returns whether that left anything out."""
    query = usual_query.with_options({"close": close})
    runs = [run(one.args()) for one in [query, usual_query, usual_query.with_options(WHOLE_MENU)]]
    assert len({(done.returncode, done.stderr) for done in runs}) == 1, runs
    if runs[0].returncode != 0:
        assert (runs[0].returncode, runs[0].stdout) == (1, ""), runs
        return False

    menu, usual_menu, whole_menu = map(read_menu, runs)
    listed, usual, unbeaten = [checked_costs(query, one) for one in [menu, usual_menu, whole_menu]]
    within_spare = [one for one in unbeaten if one.time <= unbeaten[0].time + query.limits["spare"]]
    left_out = close_calls(within_spare, close)
    assert menu.heading == usual_menu.heading, runs
    check_places(query, listed, [one for one in within_spare if one not in left_out])

    assert menu.advice == advice(query, unbeaten, listed, usual_menu.to_change), runs
    if menu.left_out:
        follow_advice(query, menu)

    assert listed[0] == usual[0], runs
    assert min(one.fare for one in listed) == min(one.fare for one in usual), runs
    return bool(left_out)


def cases(rng):
    for _ in range(TRIPS):
        origin, destination = rng.choices(timetable.STOPS, k=2)
        deadline = rng.choice(DEADLINES)
        earliest = (deadline - rng.randrange(200)) % 1440
        at_only = (rng.choice(TIMES), None)
        at, by = rng.choice([at_only, at_only, (None, deadline), (earliest, deadline)])
        yield Query(origin, destination, at, by, rng.choice(OPTIONS)), rng.choice(MARGINS)


if __name__ == "__main__":
    with ThreadPoolExecutor(max_workers=4) as pool:
        thinned = list(pool.map(lambda case: check_plan(*case), cases(random.Random(1))))
    assert sum(thinned) > TRIPS / 10, "too few of these menus have a close call to test much"
