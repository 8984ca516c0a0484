#!/usr/bin/env python3
"""Runs the built program, $PROGRAM, on each base of the hub's month with deadheads.

The bases' counts have to add up to the month's, with the same uncovered flights. Each listing has
to begin where the last base's count ends, with the lines that `get` gives for those numbers.
"""
import os
import pathlib
import subprocess
import sys

MAKE_LOAD = pathlib.Path(__file__).parent / "../bench/make_load.py"
MONTH_TRIPS = 26_936_406_841
FIRST_LINES = 20


def command_line(command, *words):
    return [os.environ["PROGRAM"], command, "month/timetable.csv", "month/rules.txt", *words]


def run(command, *words):
    return subprocess.check_output(command_line(command, *words), text=True).splitlines()


def first_lines(base):
    arguments = command_line("list", "--base", base)
    with subprocess.Popen(arguments, stdout=subprocess.PIPE, text=True) as listing:
        lines = [listing.stdout.readline().rstrip("\n") for _ in range(FIRST_LINES)]
    assert listing.returncode == 141 and all(line.split()[1] == base for line in lines), lines
    return lines


def main():
    subprocess.run([sys.executable, MAKE_LOAD, "--deadheads", "month"], check=True)
    before, numbers, lines, endings = 0, [], [], set()
    for base in ["IND", "MEM", "OAK"]:
        lines += first_lines(base)
        numbers += range(before + 1, before + 1 + FIRST_LINES)
        count, *uncovered = run("count", "--base", base)
        before += int(count.split()[1])
        endings.add(tuple(uncovered))

    assert before == MONTH_TRIPS and len(endings) == 1
    assert run("get", *map(str, numbers)) == lines


if __name__ == "__main__":
    main()
