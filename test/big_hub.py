#!/usr/bin/env python3
"""Runs the built program, $PROGRAM, on the month of a hub with 300 outstations and deadheads.

It limits the time for 18 to 45 duties, and for a max_trip that rules out no trip. The limits are
on processor time, so that they hold on a busy machine.
"""
import pathlib

from harness import first_lines, make_hub, run

THREADS = ["--threads", 4]


def vary_hub(folder, more_rows="", **changes):
    """Writes the hub into another folder, with more flights or other rules."""
    hub, folder = pathlib.Path("hub"), pathlib.Path(folder)
    lines = (hub / "rules.txt").read_text().splitlines()
    rules = {**dict(line.split(" = ") for line in lines if line), **changes}
    folder.mkdir(exist_ok=True)
    (folder / "rules.txt").write_text("".join(f"{name} = {rules[name]}\n" for name in rules))
    (folder / "timetable.csv").write_text((hub / "timetable.csv").read_text() + more_rows)


def check_many_duties():
    """Only another carrier serves ATL, so its crews would need two rides, and they get one."""
    rows = "".join(
        f"P1/{day:02},ATL,MEM,2027-01-{day:02}T04:00:00Z,2027-01-{day:02}T05:30:00Z,only\n"
        f"P2/{day:02},MEM,ATL,2027-01-{day:02}T08:00:00Z,2027-01-{day:02}T09:30:00Z,only\n"
        for day in range(4, 32))
    for max_duties in [18, 19, 20, 30, 40, 44, 45]:
        limits = {"max_deadheads": 1, "max_trip": "21d", "max_duties": max_duties}
        vary_hub("atl", rows, bases="ATL", **limits)
        count, *uncovered = run("count", "atl", *THREADS, cpu_seconds=10).splitlines()
        assert count == "trips 0" and len(uncovered) == 42_390

        vary_hub("atl", rows, bases="ATL MEM", **limits)
        line = "1 MEM 1903/1,dh | 1367/1"
        assert run("get", "atl", 1, *THREADS, cpu_seconds=10) == line + "\n"
        assert first_lines(1, "list", "atl", "--base", "MEM", *THREADS, cpu_seconds=10) == [line]


def check_needless_max_trip():
    """Six duties of 12 hours and five rests of 30 come to less than ten days."""
    vary_hub("six", max_duties=6, max_trip="10d")
    count = run("count", "six", "--base", "OAK", *THREADS, cpu_seconds=60).splitlines()[0]
    assert count == "trips 19216120060651407"


if __name__ == "__main__":
    make_hub("hub", outstations=300, deadheads=True)
    check_many_duties()
    check_needless_max_trip()
