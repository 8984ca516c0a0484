#!/usr/bin/env python3
"""Runs the built program, $PROGRAM, on the timetables that it was tuned for and against.

The hub's digests were recorded from the program as it was when it visited every trip.
"""
import os
import pathlib
import subprocess
import time

from harness import MONTH_TRIPS, digest, make_hub, run, start


def check_hub():
    make_hub("month")
    numbers = [1 + (MONTH_TRIPS - 1) * i // 99 for i in range(100)]
    for cores in [1, 4, 7]:
        assert digest("count", "month", cores=cores).startswith("d82fe8731db0bb1c")
        assert digest("get", "month", *numbers, cores=cores).startswith("9cce0e95832ffc38")

    make_hub("days", days=6)
    assert digest("list", "days", cores=4).startswith("9d5e2655cd1f17de")


def check_shuttle(flights=30):
    """One long duty leaves nothing to remember, so writing is slow and the threads share it."""
    def trips(text, last):
        if last % 2:
            yield text
        for flight in range(last + 1, flights, 2):
            yield from trips(f"{text} S{flight}", flight)

    lines = [trip for first in range(0, flights, 2) for trip in trips(f"A S{first}", first)]
    expected = "".join(f"{n} {line}\n" for n, line in enumerate(lines, 1)) + f"trips {len(lines)}\n"

    folder = pathlib.Path("shuttle")
    folder.mkdir()
    (folder / "rules.txt").write_text("bases = A\nmin_rest = 10h\n")
    (folder / "timetable.csv").write_text("flight,from,to,departs,arrives\n" + "".join(
        f"S{n},{'AB'[n % 2]},{'BA'[n % 2]},2027-01-04T00:{n:02}:00Z,2027-01-04T00:{n + 1:02}:00Z\n"
        for n in range(flights)))
    for cores in [1, 4, 7]:
        with open("listing", "w") as out:
            assert start("list", folder, cores=cores, stdout=out).wait() == 0
        assert pathlib.Path("listing").read_text() == expected
        assert run("count", folder, cores=cores) == f"trips {len(lines)}\n"


def check_one_thread():
    """One thread can't use more processor time than has passed."""
    started = time.monotonic()
    process = start("list", "shuttle", "--threads", 1, cores=4, stdout=subprocess.DEVNULL)
    _, status, usage = os.wait4(process.pid, 0)
    assert status == 0 and usage.ru_utime <= 1.2 * (time.monotonic() - started)


if __name__ == "__main__":
    check_hub()
    check_shuttle()
    check_one_thread()
