"""The checks that every menu has to pass. Which journeys ought to compete for it, and what its
advice should be, is for each script to work out in its own way."""
from typing import NamedTuple

import timetable
from timetable import minutes_between


class Cost(NamedTuple):
    """What a journey is judged by."""
    time: int  # Its minutes, or with --by, those from leaving until the deadline.
    fare: int
    changes: int
    walking: int


def checked_costs(query, menu):
    """Checks each journey's lines, totals and labels, and returns their costs."""
    for journey in menu.journeys:
        check_steps(query, journey)
        check_totals(query, journey)

    costs = [cost_of(query, journey) for journey in menu.journeys]
    check_labels(query, menu.journeys, costs)
    return costs


def cost_of(query, journey):
    time = journey.minutes if query.by is None else minutes_between(journey.leaves, query.by)
    return Cost(time, journey.fare, journey.changes, journey.walking)


def check_steps(query, journey):
    """Follows the printed lines across the network, as a traveler would."""
    case = (query, journey)
    here = query.origin
    steps = iter(journey.steps)
    for step in steps:
        assert step.fare is None, case
        if step.action.startswith("Walk to "):
            stop = step.action.removeprefix("Walk to ")
            assert timetable.WALKS.get((here, stop)) == step.minutes, case
        else:
            riding = next(steps)
            assert riding.action.startswith("Ride route "), case
            route, _, stop = riding.action.removeprefix("Ride route ").partition(" to ")
            ride = timetable.RIDES.get((here, stop, route))
            assert ride and riding.minutes == ride.minutes, case
            due = ride.rush_fare if timetable.is_rush(riding.start) else ride.fare
            assert riding.fare == due, case
            if step.action == "Wait for the fare to drop":
                assert step.minutes > ride.wait and ride.fare < ride.rush_fare, case
                assert riding.start in [end for _, end in timetable.RUSH_HOURS], case
            else:
                assert (step.action, step.minutes) == (f"Wait for route {route}", ride.wait), case
        here = stop

    assert here == query.destination, case


def check_totals(query, journey):
    """Adds up the lines, and sees that they keep to --rides and to any deadline."""
    case = (query, journey)
    assert (journey.leaves is None) == (query.by is None), case
    leaves = query.at if query.by is None else journey.leaves
    minutes = 0
    for step in journey.steps:
        assert minutes_between(leaves, step.start) == minutes, case
        minutes += step.minutes

    assert journey.minutes == minutes == minutes_between(leaves, journey.arrives), case
    assert query.by is None or minutes <= minutes_between(leaves, query.by), case

    fares = [step.fare for step in journey.steps if step.fare is not None]
    walks = [step.minutes for step in journey.steps if step.action.startswith("Walk to ")]
    assert (journey.fare, journey.changes) == (sum(fares), len(fares[1:])), case
    assert journey.walking == sum(walks), case
    assert len(fares) <= query.limits["rides"], case


def check_labels(query, journeys, costs):
    best_time = "fastest" if query.by is None else "leaves latest"
    labels = {best_time: "time", "cheapest": "fare", "fewest changes": "changes"}
    for number, (journey, cost) in enumerate(zip(journeys, costs), start=1):
        earned = []
        for label, field in labels.items():
            values = [getattr(other, field) for other in costs]
            if min(values) == getattr(cost, field) < max(values):
                earned.append(label)

        assert (journey.number, journey.labels) == (number, earned), (query, journeys)


def check_places(query, listed, rivals):
    """The menu lists the best ranked of these rivals, in order. They're given fastest first."""
    case = (query, listed, rivals)
    ranks = merits(rivals, query.limits["spare"])
    assert listed == sorted(set(listed)) and all(one in ranks for one in listed), case
    best_ranks = sorted(ranks.values())[:query.limits["show"]]
    assert sorted(ranks[one] for one in listed) == best_ranks, case


def merits(rivals, spare):
    """Ranks each rival within --spare. The lowest rank gets the first place."""
    within_spare = [one for one in rivals if one.time <= rivals[0].time + spare]
    ranks = {one: (3, one.fare + 2 * one.time) for one in within_spare}
    if within_spare:
        ranks[min(within_spare, key=lambda one: (one.changes, one.time))] = (2,)
        ranks[min(within_spare, key=lambda one: (one.fare, one.time))] = (1,)
        ranks[min(within_spare)] = (0,)
    return ranks
