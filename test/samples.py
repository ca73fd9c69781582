"""The times of day and the options that the scripts try."""
from timetable import minute_of_day

TIMES = [
    minute_of_day(clock)
    for clock in ["05:50", "06:29", "08:10", "08:55", "12:00", "16:00", "18:45", "19:29", "23:59"]
]
DEADLINES = [
    minute_of_day(clock)
    for clock in ["00:20", "07:20", "08:00", "09:40", "13:00", "17:45", "20:10"]
]

WHOLE_MENU = {"spare": 2**63 - 1, "show": 2**63 - 1}
NO_LIMITS = {"rides": 2**56, "walk": 2**63 - 1, **WHOLE_MENU}

# Each list's size has no factor in common with that of TIMES or the stops, so they all mix.
TIGHT_LIMITS = [
    {"rides": 0},
    {"rides": 1, "spare": 120},
    {"rides": 2, "spare": 10},
    {"rides": 3, "show": 1},
    {"spare": 0},
    {"spare": 30, "show": 2},
    {"spare": 90, "show": 3},
]
WALK_LIMITS = [
    {"walk": 0},
    {"walk": 6, "spare": 0},
    {"walk": 13, "rides": 2},
    {"walk": 20, "show": 2},
    {"walk": 45, "rides": 1},
]
