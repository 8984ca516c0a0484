#!/usr/bin/env python3
"""Runs the built program, $PROGRAM, on a week's timetable that has about three million trips.

The count and the uncovered flights are compared with a memoized count that doesn't prune, and a
fifth of the lines are checked against the rules. Neither shares any code with the program. The
listing has to be the same bytes on 1, 2, 4 and 7 threads.
"""
import bisect
import collections
import datetime
import functools
import os
import random

from harness import digest, run, start

BASES = ["IND", "MEM", "OAK"]
MINUTES = dict(report=60, release=15, min_connection=45, max_connection=300, min_rest=600,
               max_rest=1800, max_duty=720, max_duty_flying=480, max_trip=4 * 1440)
COUNTS = dict(max_duty_flights=4, max_duties=4)
RULES = collections.namedtuple("Rules", [*MINUTES, *COUNTS])(**MINUTES, **COUNTS)
Flight = collections.namedtuple("Flight", "departs name origin to arrives")


def make_flights(spokes, days):
    """Each spoke feeds one to three hubs, for a sort at night and perhaps another by day."""
    rng = random.Random(1)
    routes = []
    for number in range(spokes):
        spoke = f"S{number:02}"
        for hub, share in [("MEM", 1), ("IND", 0.4), ("OAK", 0.1)]:
            if rng.random() < share:
                flying = rng.randrange(60, 220, 5)
                for sort in [360, 1080] if rng.random() < 0.5 else [360]:
                    routes.append((spoke, hub, sort - flying - rng.randrange(0, 90, 5), flying))
                    routes.append((hub, spoke, sort + rng.randrange(90, 210, 5), flying))
        if rng.random() < 0.5:
            other = f"S{rng.randrange(spokes):02}"
            routes.append((spoke, other, rng.randrange(0, 1440, 5), rng.randrange(45, 100, 5)))
    return sorted(
        Flight(1440 * day + at, f"{100 + number}/{day + 1}", origin, to, 1440 * day + at + flying)
        for day in range(days) for number, (origin, to, at, flying) in enumerate(routes))


def write_inputs(flights):
    def stamp(minutes):
        return (datetime.datetime(2027, 1, 4) + datetime.timedelta(minutes=minutes)).isoformat()

    os.mkdir("week")
    with open("week/timetable.csv", "w") as out:
        print("flight,from,to,departs,arrives", file=out)
        for f in flights:
            print(f"{f.name},{f.origin},{f.to},{stamp(f.departs)}Z,{stamp(f.arrives)}Z", file=out)
    with open("week/rules.txt", "w") as out:
        print("bases =", *BASES, file=out)
        out.writelines(f"{name} = {value}m\n" for name, value in MINUTES.items())
        out.writelines(f"{name} = {value}\n" for name, value in COUNTS.items())


def elapsed(flights):
    return flights[-1].arrives + RULES.release - (flights[0].departs - RULES.report)


def is_duty(duty):
    return (elapsed(duty) <= RULES.max_duty and len(duty) <= RULES.max_duty_flights
            and sum(f.arrives - f.departs for f in duty) <= RULES.max_duty_flying
            and all(a.to == b.origin
                    and RULES.min_connection <= b.departs - a.arrives <= RULES.max_connection
                    for a, b in zip(duty, duty[1:])))


def is_trip(base, duties):
    flights = [flight for duty in duties for flight in duty]
    return (base in BASES and flights[0].origin == base == flights[-1].to
            and elapsed(flights) <= RULES.max_trip and len(duties) <= RULES.max_duties
            and all(map(is_duty, duties))
            and all(base != a[-1].to == b[0].origin and RULES.min_rest
                    <= b[0].departs - RULES.report - a[-1].arrives - RULES.release <= RULES.max_rest
                    for a, b in zip(duties, duties[1:])))


def expected_footer(flights):
    departures = collections.defaultdict(list)
    for flight in flights:
        departures[flight.origin].append(flight)

    def following(flight, shortest, longest):
        there = departures[flight.to]
        return there[bisect.bisect_left(there, (flight.arrives + shortest,)):
                     bisect.bisect_left(there, (flight.arrives + longest + 1,))]

    @functools.cache
    def duties_beginning(duty):
        if not is_duty(duty):
            return []
        connections = following(duty[-1], RULES.min_connection, RULES.max_connection)
        return [duty] + [d for flight in connections for d in duties_beginning(duty + (flight,))]

    def trips_from(first):
        @functools.cache
        def endings(flight, duties_left):
            total = 0
            for duty in duties_beginning((flight,)):
                if elapsed((first, duty[-1])) > RULES.max_trip:
                    continue
                ways = 1 if duty[-1].to == first.origin else after_rest(duty[-1], duties_left - 1)
                if ways:
                    covered.update(duty)
                total += ways
            return total

        @functools.cache
        def after_rest(landed, duties_left):
            if duties_left == 0:
                return 0
            extra = RULES.release + RULES.report
            rested = following(landed, RULES.min_rest + extra, RULES.max_rest + extra)
            return sum(endings(flight, duties_left) for flight in rested)

        return endings(first, RULES.max_duties)

    covered = set()
    trips = sum(trips_from(first) for first in flights if first.origin in BASES)
    return trips, f"trips {trips}\n" + "".join(
        f"uncovered {flight.name}\n" for flight in flights if flight not in covered)


def main():
    flights = make_flights(spokes=40, days=7)
    by_name = {flight.name: flight for flight in flights}
    write_inputs(flights)
    trips, footer = expected_footer(flights)
    assert trips > 2_000_000 and "uncovered" in footer
    assert run("count", "week", cores=4) == footer

    listing, sample, last_key = start("list", "week", cores=4), {}, ()
    for number, line in zip(range(1, trips + 1), listing.stdout):
        assert line.startswith(b"%d " % number), line
        # A fifth of every thousand, in runs, so that neighbors are compared too.
        if number % 1000 < 200 or number == trips:
            _, base, text = line.decode().split(" ", 2)
            duties = [[by_name[name] for name in duty.split()] for duty in text.split("|")]
            key = (base, [flight for duty in duties for flight in duty])
            assert is_trip(base, duties) and key > last_key, line
            last_key = key
            if number % 9000 == 1 or number == trips:
                sample[number] = line.decode()
    assert listing.stdout.read().decode() == footer and listing.wait() == 0

    assert len({digest("list", "week", cores=cores) for cores in [1, 2, 4, 7]}) == 1
    for cores in [1, 3]:
        assert run("get", "week", *sample, cores=cores) == "".join(sample.values())


if __name__ == "__main__":
    main()
