#!/usr/bin/env python3
"""Runs the built program, $PROGRAM, on hubs whose crews may ride.

A small hub's 53,000 trips, all together and base by base, are compared with those of a plain search
that shares no code with the program. The month has too many trips for that, so the lines that are
fetched from it are checked against the rules. With max_deadheads = 0, it has to give the answers of
the month without deadheads.
"""
import collections
import csv
import datetime
import functools
import pathlib

import harness
from harness import MONTH_TRIPS, MONTH_TRIPS_WITH_DEADHEADS, make_hub

run = functools.partial(harness.run, cores=4, timeout=60)

# These are the rules that make_load.py writes, in minutes.
BASES = ["IND", "MEM", "OAK"]
REPORT, RELEASE, MIN_CONNECTION, MAX_CONNECTION, MIN_REST, MAX_REST = 60, 15, 45, 300, 600, 1800
MAX_DUTY, MAX_DUTY_FLYING, MAX_DUTY_FLIGHTS, MAX_DUTIES, MAX_TRIP = 720, 480, 4, 4, 4 * 1440
MAX_DEADHEADS = 2

Leg = collections.namedtuple("Leg", "departs name is_ridden origin to arrives")


def make_legs(folder, **sizes):
    """Writes a hub into the folder, and returns each way to take each flight, in order."""
    def minutes(stamp):
        return int(datetime.datetime.fromisoformat(stamp[:-1] + "+00:00").timestamp()) // 60

    make_hub(folder, **sizes, deadheads=True)
    with open(f"{folder}/timetable.csv") as rows:
        return sorted(
            Leg(minutes(row["departs"]), row["flight"], is_ridden, row["from"], row["to"],
                minutes(row["arrives"]))
            for row in csv.DictReader(rows)
            for is_ridden in {"yes": [False, True], "only": [True]}[row["deadhead"]])


def elapsed(legs):
    return legs[-1].arrives + RELEASE - (legs[0].departs - REPORT)


def extended(duties, leg):
    """Returns the duties with one more leg, or None if that breaks a rule."""
    if duties:
        base, last = duties[0][0].origin, duties[-1][-1]
        gap = leg.departs - last.arrives
        if leg.origin != last.to:
            return None
        if MIN_CONNECTION <= gap <= MAX_CONNECTION:
            duties = duties[:-1] + [duties[-1] + [leg]]
        elif MIN_REST <= gap - RELEASE - REPORT <= MAX_REST and last.to != base:
            duties = duties + [[leg]]
        else:
            return None
    else:
        duties = [[leg]]

    legs, flown = sum(duties, []), [each for each in duties[-1] if not each.is_ridden]
    keeps_rules = (legs[0].origin in BASES and elapsed(legs) <= MAX_TRIP
                   and len(duties) <= MAX_DUTIES and elapsed(duties[-1]) <= MAX_DUTY
                   and sum(each.is_ridden for each in legs) <= MAX_DEADHEADS
                   and len(flown) <= MAX_DUTY_FLIGHTS
                   and sum(each.arrives - each.departs for each in flown) <= MAX_DUTY_FLYING)
    return duties if keeps_rules else None


def is_trip(duties):
    legs = sum(duties, [])
    return legs[-1].to == legs[0].origin and not all(leg.is_ridden for leg in legs)


def word_for(leg):
    return leg.name + ",dh" * leg.is_ridden


def line_for(number, duties):
    text = " | ".join(" ".join(map(word_for, duty)) for duty in duties)
    return f"{number} {duties[0][0].origin} {text}\n"


def check_small_hub():
    legs, leaving = make_legs("small", outstations=6, days=4), collections.defaultdict(list)
    for leg in legs:
        leaving[leg.origin].append(leg)

    lines, covered = [], set()

    def search(duties, airport):
        for leg in leaving[airport]:
            if duties and leg.departs < duties[-1][-1].arrives:
                continue
            if longer := extended(duties, leg):
                if is_trip(longer):
                    lines.append(line_for(len(lines) + 1, longer))
                    covered.update(*longer)
                search(longer, leg.to)

    for base in BASES:
        search([], base)
    footer = f"trips {len(lines)}\n" + "".join(
        f"uncovered {leg.name}\n" for leg in legs if not leg.is_ridden and leg not in covered)
    assert len(lines) > 30_000 and "uncovered" in footer, footer

    for cores in [1, 4, 7]:
        assert run("count", "small", cores=cores) == footer
        assert run("list", "small", cores=cores) == "".join(lines) + footer
        numbers = range(1, len(lines), 499)
        assert run("get", "small", *numbers, cores=cores) == "".join(lines[:-1:499])

    for base in BASES:
        sifted = [line for line in lines if line.split()[1] == base]
        its_footer = f"trips {len(sifted)}\n" + footer.partition("\n")[2]
        for cores in [1, 4, 7]:
            assert run("count", "small", "--base", base, cores=cores) == its_footer
            listing = run("list", "small", "--base", base, cores=cores)
            assert listing == "".join(sifted) + its_footer


def check_month():
    by_word = {word_for(leg): leg for leg in make_legs("month")}
    footer = run("count", "month")
    assert footer.startswith(f"trips {MONTH_TRIPS_WITH_DEADHEADS}\n")
    assert run("count", "month", cores=7) == footer

    numbers = [1 + (MONTH_TRIPS_WITH_DEADHEADS - 1) * i // 99 for i in range(100)]
    fetched, last_key = run("get", "month", *numbers), ()
    assert run("get", "month", *numbers, cores=7) == fetched
    assert fetched.count("\n") == len(numbers)
    for number, line in zip(numbers, fetched.splitlines(keepends=True)):
        legs, duties = [by_word[word] for word in line.split()[2:] if word != "|"], []
        for leg in legs:
            duties = extended(duties, leg)
            assert duties, line
        assert is_trip(duties) and line == line_for(number, duties), line
        assert (legs[0].origin, legs) > last_key, line
        last_key = (legs[0].origin, legs)

    # With no rides allowed, it's the month that test/month.py counts.
    rules = pathlib.Path("month/rules.txt")
    rules.write_text(rules.read_text().replace("max_deadheads = 2", "max_deadheads = 0"))
    make_hub("plain")
    assert run("count", "month") == run("count", "plain")
    numbers = range(1, MONTH_TRIPS, 4_000_000)
    assert run("get", "month", *numbers) == run("get", "plain", *numbers)


if __name__ == "__main__":
    check_small_hub()
    check_month()
