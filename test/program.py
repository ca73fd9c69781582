"""Runs the built program for the scripts, and reads the menus that it prints. A time of day is
always in minutes since midnight."""
import itertools
import os
import re
import subprocess
from typing import NamedTuple

from timetable import clock_time, minute_of_day

DEFAULTS = {"rides": 4, "spare": 45, "show": 5}

SUMMARY = re.compile(
    r"(?P<number>\d+)\. KSh (?P<fare>\d+), (?P<minutes>\d+) min, (?:no|(?P<changes>\d+)) changes?, "
    r"(?:no walking|(?P<walking>[1-9]\d*) min on foot), (?:leaving at (?P<leaves>\d\d:\d\d), )?"
    r"arriving at (?P<arrives>\d\d:\d\d)(?: \((?P<labels>.+)\))?"
)
STEP = re.compile(r"   (\d\d:\d\d)  (.+?) +(\d+) min(?:  KSh (\d+))?")
MORE_JOURNEYS = re.compile(
    r"(Drop --close|(?:Drop --close and raise|Raise) (?:--spare|--show|--spare and --show)) "
    r"to see ([1-9]\d*) more journeys?\."
)


class Query(NamedTuple):
    """What the command `plan` is asked."""
    origin: str
    destination: str
    at: int | None
    by: int | None
    options: dict[str, int]  # The others, such as {"rides": 2} for --rides 2.

    @property
    def limits(self):
        return DEFAULTS | self.options

    def with_options(self, options):
        return self._replace(options=self.options | options)

    def args(self):
        times = {"at": self.at, "by": self.by}
        given = {name: clock_time(time) for name, time in times.items() if time is not None}
        args = ["plan", self.origin, self.destination]
        for name, value in (given | self.options).items():
            args += [f"--{name}", str(value)]
        return args


class Step(NamedTuple):
    """One line of a journey: a wait, a ride or a walk."""
    start: int
    action: str
    minutes: int
    fare: int | None


class Journey(NamedTuple):
    number: int
    fare: int
    minutes: int
    changes: int
    walking: int
    leaves: int | None  # This is only printed with --by.
    arrives: int
    labels: list[str]
    steps: list[Step]


class Menu(NamedTuple):
    heading: str
    journeys: list[Journey]
    advice: list[str]  # All the lines below the journeys, as they're printed.
    left_out: int  # How many more journeys the advice says that there are.
    to_change: list[str]  # The options that it says to drop or raise to see them, such as "spare".


def run(args):
    return subprocess.run([os.environ["PROGRAM"], *args], capture_output=True, text=True)


def read_menu(done):
    """Takes apart what a run printed. This only checks its form, and not what it says."""
    assert (done.returncode, done.stderr) == (0, ""), done
    heading, *parts = done.stdout.removesuffix("\n").split("\n\n")
    numbered = itertools.takewhile(lambda part: part[0].isdigit(), parts)
    journeys = [read_journey(part) for part in numbered]
    advice = parts[len(journeys):]
    assert all(line.startswith(("Drop ", "Raise ")) for line in advice), done

    left_out, to_change = 0, []
    if advice and (more := MORE_JOURNEYS.fullmatch(advice[0])):
        left_out, to_change = int(more[2]), re.findall(r"--(\w+)", more[1])
    return Menu(heading, journeys, advice, left_out, to_change)


def read_journey(text):
    first_line, *lines = text.split("\n")
    summary = SUMMARY.fullmatch(first_line)
    assert summary, text
    return Journey(
        number=int(summary["number"]),
        fare=int(summary["fare"]),
        minutes=int(summary["minutes"]),
        changes=int(summary["changes"] or 0),
        walking=int(summary["walking"] or 0),
        leaves=minute_of_day(summary["leaves"]) if summary["leaves"] else None,
        arrives=minute_of_day(summary["arrives"]),
        labels=summary["labels"].split(", ") if summary["labels"] else [],
        steps=[read_step(line) for line in lines],
    )


def read_step(line):
    step = STEP.fullmatch(line)
    assert step, line
    start, action, minutes, fare = step.groups()
    return Step(minute_of_day(start), action, int(minutes), int(fare) if fare else None)
