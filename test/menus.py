#!/usr/bin/env python3
"""Runs the built program with --at between every two stops, and compares what it prints with a
search for the fastest times, and with its own whole menu."""
import itertools
from concurrent.futures import ThreadPoolExecutor

import timetable
from checks import check_places, checked_costs
from program import Query, read_menu, run
from samples import NO_LIMITS, TIGHT_LIMITS, TIMES, WALK_LIMITS, WHOLE_MENU
from timetable import clock_time


def checked_menu(query):
    """Runs the program, and checks what can be told from this run alone. Returns the menu and its
    journeys' costs, or None for the menu if there's no journey."""
    max_rides = query.limits["rides"]
    fastest = timetable.fastest_from(query.origin, max_rides)[query.destination]
    ways = timetable.ways_from(query.origin, max_rides)[query.destination]
    needed = min((walking for minutes, walking in ways if minutes == fastest), default=0)
    max_walking = query.options.get("walk", max(30, needed))
    allowed = [minutes for minutes, walking in ways if walking <= max_walking]

    done = run(query.args())
    if not allowed:
        assert (done.returncode, done.stdout) == (1, ""), done
        return None, []

    menu = read_menu(done)
    terms = f"leaving at {clock_time(query.at)}, walking at most {max_walking} min"
    assert menu.heading == f"{query.origin} to {query.destination}, {terms}", done

    delay = min(allowed) - fastest
    on_walking = menu.advice[1:] if menu.left_out else menu.advice
    assert on_walking == ([f"Raise --walk to arrive {delay} min sooner."] if delay else []), done
    assert "close" not in menu.to_change, done

    listed = checked_costs(query, menu)
    assert listed == sorted(listed) and listed[0].time == min(allowed), done
    assert "walk" in query.options or listed[0].time == fastest, done
    assert all(one.walking <= max_walking for one in listed), done
    for one, other in itertools.permutations(listed, 2):
        assert one.time > other.time or one.fare > other.fare or one.changes > other.changes, done

    return menu, listed


def check_advice(query, menu):
    """An option has to be raised if journeys are still left out when it's the only limit."""
    needed = []
    for name in WHOLE_MENU:
        options = query.limits | WHOLE_MENU | {name: query.limits[name]}
        limited, _ = checked_menu(query.with_options(options))
        if limited.left_out:
            needed.append(name)
    assert menu.to_change == needed, (query, menu.advice, needed)


def check_plan(query):
    """Compares a menu with the one that has no limit on spare time or on its length."""
    menu, listed = checked_menu(query)
    whole_menu, unbeaten = checked_menu(query.with_options(WHOLE_MENU))
    if menu is None:
        return

    assert (menu.left_out, whole_menu.left_out) == (len(unbeaten) - len(listed), 0), query
    if menu.left_out:
        check_advice(query, menu)
    check_places(query, listed, unbeaten)


def check_stops():
    done = run(["stops"])
    expected = "".join(f"{stop}\n" for stop in sorted(timetable.STOPS))
    assert (done.returncode, done.stdout) == (0, expected), done


def queries():
    for choices in [{}, NO_LIMITS], TIGHT_LIMITS, WALK_LIMITS:
        trips = itertools.product(sorted(timetable.STOPS), repeat=2)
        for trip, at, options in zip(trips, itertools.cycle(TIMES), itertools.cycle(choices)):
            yield Query(*trip, at, by=None, options=options)


if __name__ == "__main__":
    check_stops()
    with ThreadPoolExecutor(max_workers=4) as pool:
        list(pool.map(check_plan, queries()))
