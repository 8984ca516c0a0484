#!/bin/sh
# Runs the built program, $PROGRAM, on the example.
set -e

example=$(dirname "$0")/../example
"$PROGRAM" count "$example/timetable.csv" "$example/rules.txt" > out
printf 'trips 5\nuncovered 900/Tue\n' | diff - out

# Output that's lost must not look like success.
if [ -w /dev/full ]; then
  code=0
  "$PROGRAM" list "$example/timetable.csv" "$example/rules.txt" > /dev/full 2> err || code=$?
  test "$code" = 3
  grep -q 'the output is incomplete' err
fi
