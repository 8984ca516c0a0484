"""Writes a hub-and-spoke cargo timetable and its rules into a folder, to time the program on.

    python3 bench/make_load.py [--deadheads] FOLDER [OUTSTATIONS [DAYS]]

The defaults give README.md's month. The limits are those in example/rules.txt.

With --deadheads, crews may ride every flight, or a daily passenger flight each way between the main
base and each other airport, twice in a trip.
"""
import datetime
import pathlib
import random
import sys

SHARE_THAT_FEEDS = {"MEM": 0.97, "IND": 1 / 3, "OAK": 0.1}
NIGHT_SORT, DAY_SORT = 6 * 60, 18 * 60


def daily_routes(outstations):
    """Yields each flight of a day as its two airports, its time of departure and its length."""
    rng = random.Random(1)
    for number in range(outstations):
        outstation = f"S{number:02}"
        for base, share in SHARE_THAT_FEEDS.items():
            if rng.random() < share:
                flying = rng.randrange(60, 220, 5)
                for sort in [NIGHT_SORT, DAY_SORT] if rng.random() < 0.6 else [NIGHT_SORT]:
                    yield outstation, base, sort - flying - rng.randrange(0, 90, 5), flying
                    yield base, outstation, sort + rng.randrange(90, 210, 5), flying
        if rng.random() < 0.4:
            other = f"S{rng.randrange(outstations):02}"
            yield outstation, other, rng.randrange(0, 1440, 5), rng.randrange(45, 100, 5)


def passenger_routes(routes):
    """These leave at any time of day, so few trips that begin with one have the same deadline."""
    rng = random.Random(2)
    for airport in sorted({airport for route in routes for airport in route[:2]} - {"MEM"}):
        flying = rng.randrange(60, 220, 5)
        yield "MEM", airport, rng.randrange(0, 1440, 5), flying
        yield airport, "MEM", rng.randrange(0, 1440, 5), flying


def stamp(minutes):
    return (datetime.datetime(2027, 1, 4) + datetime.timedelta(minutes=minutes)).isoformat() + "Z"


def main(folder, outstations=116, days=30, has_rides=False):
    folder = pathlib.Path(folder)
    folder.mkdir(parents=True, exist_ok=True)
    routes = list(daily_routes(int(outstations)))
    if has_rides:
        routes = [(*route, "yes") for route in routes] + [
            (*route, "only") for route in passenger_routes(routes)]
    with open(folder / "timetable.csv", "w") as out:
        print("flight,from,to,departs,arrives" + ",deadhead" * has_rides, file=out)
        for day in range(int(days)):
            for number, (origin, to, at, flying, *deadhead) in enumerate(routes, 100):
                departs = 1440 * day + at
                print(f"{number}/{day + 1}", origin, to, stamp(departs), stamp(departs + flying),
                      *deadhead, sep=",", file=out)

    example = (pathlib.Path(__file__).parent / "../example/rules.txt").read_text()
    example += "max_deadheads = 2\n" * has_rides
    (folder / "rules.txt").write_text(example.replace("MEM IND", " ".join(SHARE_THAT_FEEDS)))


if __name__ == "__main__":
    main(*[word for word in sys.argv[1:] if word != "--deadheads"],
         has_rides="--deadheads" in sys.argv)
