#!/bin/sh
# Runs the built program, $PROGRAM, on the example.
set -e

example=$(dirname "$0")/../example
test "$("$PROGRAM" "$example/timetable.csv" "$example/rules.txt")" = "trips 5"
