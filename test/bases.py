#!/usr/bin/env python3
"""Runs the built program, $PROGRAM, on each base of the hub's month with deadheads.

The bases' counts have to add up to the month's, with the same uncovered flights. Each listing has
to begin where the last base's count ends, with the lines that `get` gives for those numbers.
"""
from harness import MONTH_TRIPS_WITH_DEADHEADS, first_lines, make_hub, run

FIRST_LINES = 20


def main():
    make_hub("month", deadheads=True)
    before, numbers, lines, endings = 0, [], [], set()
    for base in ["IND", "MEM", "OAK"]:
        listed = first_lines(FIRST_LINES, "list", "month", "--base", base)
        assert all(line.split()[1] == base for line in listed), listed
        lines += listed
        numbers += range(before + 1, before + 1 + FIRST_LINES)
        count, *uncovered = run("count", "month", "--base", base).splitlines()
        before += int(count.split()[1])
        endings.add(tuple(uncovered))

    assert before == MONTH_TRIPS_WITH_DEADHEADS and len(endings) == 1
    assert run("get", "month", *numbers).splitlines() == lines


if __name__ == "__main__":
    main()
