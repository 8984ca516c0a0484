"""Writes a hub-and-spoke cargo timetable and its rules into a folder, to time the program on.

    python3 bench/make_load.py FOLDER [OUTSTATIONS [DAYS]]

The defaults give README.md's month. The limits are those in example/rules.txt.
"""
import datetime
import pathlib
import random
import sys

SHARE_THAT_FEEDS = {"MEM": 0.97, "IND": 1 / 3, "OAK": 0.1}
NIGHT_SORT, DAY_SORT = 6 * 60, 18 * 60


def daily_routes(outstations):
    """Yields each flight of a day as its two airports, its time of departure and its length."""
    rng = random.Random(1)
    for number in range(outstations):
        outstation = f"S{number:02}"
        for base, share in SHARE_THAT_FEEDS.items():
            if rng.random() < share:
                flying = rng.randrange(60, 220, 5)
                for sort in [NIGHT_SORT, DAY_SORT] if rng.random() < 0.6 else [NIGHT_SORT]:
                    yield outstation, base, sort - flying - rng.randrange(0, 90, 5), flying
                    yield base, outstation, sort + rng.randrange(90, 210, 5), flying
        if rng.random() < 0.4:
            other = f"S{rng.randrange(outstations):02}"
            yield outstation, other, rng.randrange(0, 1440, 5), rng.randrange(45, 100, 5)


def stamp(minutes):
    return (datetime.datetime(2027, 1, 4) + datetime.timedelta(minutes=minutes)).isoformat() + "Z"


def main(folder, outstations=116, days=30):
    folder = pathlib.Path(folder)
    folder.mkdir(parents=True, exist_ok=True)
    routes = list(daily_routes(int(outstations)))
    with open(folder / "timetable.csv", "w") as out:
        print("flight,from,to,departs,arrives", file=out)
        for day in range(int(days)):
            for number, (origin, to, at, flying) in enumerate(routes, 100):
                departs = 1440 * day + at
                print(f"{number}/{day + 1}", origin, to, stamp(departs), stamp(departs + flying),
                      sep=",", file=out)

    example = (pathlib.Path(__file__).parent / "../example/rules.txt").read_text()
    (folder / "rules.txt").write_text(example.replace("MEM IND", " ".join(SHARE_THAT_FEEDS)))


if __name__ == "__main__":
    main(*sys.argv[1:])
