#!/bin/sh
# Runs the built program, $PROGRAM, on the example.
set -e

example=$(dirname "$0")/../example
"$PROGRAM" count "$example/timetable.csv" "$example/rules.txt" > out
printf 'trips 5\nuncovered 900/Tue\n' | diff - out
