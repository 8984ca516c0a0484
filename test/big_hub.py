#!/usr/bin/env python3
"""Runs the built program, $PROGRAM, on the month of a hub with 300 outstations and deadheads.

The limits are on processor time, so that they hold on a busy machine.
"""
import os
import pathlib
import resource
import subprocess
import sys

MAKE_LOAD = pathlib.Path(__file__).parent / "../bench/make_load.py"


def write_rules(**changes):
    lines = pathlib.Path("hub/rules.txt").read_text().splitlines()
    rules = {**dict(line.split(" = ") for line in lines if line), **changes}
    pathlib.Path("rules").write_text("".join(f"{name} = {rules[name]}\n" for name in rules))


def start(seconds, command, timetable, *words):
    return subprocess.Popen(
        [os.environ["PROGRAM"], command, timetable, "rules", *words, "--threads", "4"],
        stdout=subprocess.PIPE, text=True,
        preexec_fn=lambda: resource.setrlimit(resource.RLIMIT_CPU, (seconds, seconds)))


def all_lines(*arguments):
    with start(*arguments) as process:
        lines = process.stdout.read().splitlines()
    assert process.returncode == 0, (arguments, process.returncode)
    return lines


def first_line(*arguments):
    with start(*arguments) as process:
        line = process.stdout.readline().rstrip("\n")
        process.kill()
    return line


def check_many_duties():
    """Only another carrier serves ATL, so its crews would need two rides, and they get one."""
    pathlib.Path("atl").write_text(pathlib.Path("hub/timetable.csv").read_text() + "".join(
        f"P1/{day:02},ATL,MEM,2027-01-{day:02}T04:00:00Z,2027-01-{day:02}T05:30:00Z,only\n"
        f"P2/{day:02},MEM,ATL,2027-01-{day:02}T08:00:00Z,2027-01-{day:02}T09:30:00Z,only\n"
        for day in range(4, 32)))
    for max_duties in [18, 19, 20, 30, 40, 44, 45]:
        limits = {"max_deadheads": 1, "max_trip": "21d", "max_duties": max_duties}
        write_rules(bases="ATL", **limits)
        count, *uncovered = all_lines(10, "count", "atl")
        assert count == "trips 0" and len(uncovered) == 42_390

        write_rules(bases="ATL MEM", **limits)
        line = "1 MEM 1903/1,dh | 1367/1"
        assert all_lines(10, "get", "atl", "1") == [line]
        assert first_line(10, "list", "atl", "--base", "MEM") == line


def check_needless_max_trip():
    """Six duties of 12 hours and five rests of 30 come to less than ten days."""
    write_rules(max_duties=6, max_trip="10d")
    count = all_lines(60, "count", "hub/timetable.csv", "--base", "OAK")[0]
    assert count == "trips 19216120060651407"


if __name__ == "__main__":
    subprocess.run([sys.executable, MAKE_LOAD, "--deadheads", "hub", "300"], check=True)
    check_many_duties()
    check_needless_max_trip()
