# trips
Counts and lists every crew trip that a cargo airline's timetable allows: each sequence of flights
that leaves a base and returns to it within the duty and rest rules. It uses as many cores as
help, and a trip has the same number however many there are.

    $ stet build -o tmp/trips
    $ tmp/trips list example/timetable.csv example/rules.txt
    1 IND 412/Mon 311/Tue 520/Tue
    2 MEM 101/Mon 205/Mon | 412/Mon 311/Tue
    3 MEM 101/Mon 102/Mon
    4 MEM 101/Mon 102/Mon 310/Mon | 311/Tue
    5 MEM 310/Mon | 311/Tue
    trips 5
    uncovered 900/Tue
    $ tmp/trips count example/timetable.csv example/rules.txt
    trips 5
    uncovered 900/Tue
    $ tmp/trips get example/timetable.csv example/rules.txt 4 1 --threads 2
    4 MEM 101/Mon 102/Mon 310/Mon | 311/Tue
    1 IND 412/Mon 311/Tue 520/Tue

A trip's line has its number, its base and its flights, with a bar for each rest. After the trips
come their count, and the flights that none of them covers.

Trips are ordered by the name of their base, and then flight by flight, by departure time and then
name. A trip comes before those that extend it. So a number holds for as long as the flights and
the rules are the same, even if the timetable's rows are reordered.

The exit code is 1 if `get` is asked for a trip that doesn't exist, 2 for a bad input or command
line or a count of 2^63 - 1 or more, and 3 if output was lost.

## The timetable
It's a CSV file with a row for each dated flight, and the columns `flight`, `from`, `to`, `departs`
and `arrives`. Others are ignored. Each row needs its own name, so add the day to a flight number
that repeats. Names of flights and airports are single words with no comma or bar. Times are whole
minutes, written with their offset, as in `2027-01-04T03:00:00-06:00` or `2027-01-04T09:00:00Z`.

## The rules
Each line is `name = value`, or a comment that starts with `#`. Lengths of time look like `45m`,
`9h30m` or `4d`. `bases` and `min_rest` are needed. Any other limit that's left out doesn't apply,
and a value that equals its limit is allowed.

| Rule | Meaning |
|-|-|
| `bases` | The airports where trips begin and end |
| `report`, `release` | A duty starts this long before its first flight, and ends this long after its last. Both default to zero |
| `min_rest`, `max_rest` | A rest runs from release to report. Any gap that's long enough for `min_rest` is a rest, and any other is a connection |
| `min_connection` | The least time from landing to the next takeoff |
| `max_connection` | The most time from landing to takeoff within a duty |
| `max_duty` | The length of a duty, from report to release |
| `max_duty_flying`, `max_duty_flights` | The time from departure to arrival, added up over a duty, and its number of flights |
| `max_duties` | The number of duties in a trip |
| `max_trip` | The length of a trip, from its first report to its last release |
| `at_base` | What a crew may do at its own base: only `end` the trip, also `connect` (the default), or also `rest` |

## How it works
| File in src/ | Its job |
|-|-|
| network.stet | Sorts the flights, and links each to those that can follow it |
| allowance.stet | Tracks what's left of a crew's limits |
| homeward.stet | Works out the least that it takes to get home from each flight, for pruning |
| walk.stet | Defines the search tree, and walks it a node at a time |
| search.stet, memo.stet | Searches depth first, and passes over the subtrees that it has been through |
| counter.stet, writer.stet, lines.stet | Count the trips that a search comes to, or write them |
| split.stet | Cuts the search into pieces, by first flights or by sampled estimates of subtree sizes |
| census.stet | Counts the pieces on all threads, cuts again any that overrun, and numbers them |
| pages.stet, listing.stet, fetching.stet | Count off pages of trips, and then print or fetch them |

A flight that begins or ends a duty has the same subtree for every crew with the same base, deadline
and rests left. So that subtree is searched once, and after that its count is added, or its text is
copied. Nothing like that is possible within one long duty, where every trip is still visited.

`list` shares the writing among threads while that's slower than printing. A pipe is usually the
slower one, and then one thread keeps it full.

Memory depends on the timetable, the threads and the length of a trip, and not on how many trips
there are. `get` counts only as far as the highest number. `python3 bench/make_load.py FOLDER` writes
a hub airline's month, with 15,721 flights and 392 million trips. On four cores:

| Command | Time | Peak memory |
|-|-:|-:|
| `count` | 0.011 s | 7 MB |
| `get`, of 100 numbers | 0.015 s | 8 MB |
| `list`, 25 GB into a pipe | 7 to 8 s, mostly in the kernel | 9 MB |
| `list`, to /dev/null | 0.7 s | 26 MB |
| `count`, of a whole year | 0.12 s | 41 MB |

## What's proved and what's tested
**Proved**
- The gaps that count as a connection or as a rest are exactly those that the rules allow. No gap
  counts as both, and none is negative.
- If an airport's departures are in order, the search for those that can follow a landing finds
  exactly the ones whose gap is allowed. Sorting them, and storing the links, is only tested.
- Taken a flight at a time, the running allowances accept a sequence of duties exactly when it keeps
  all five limits on duties and trips (src/limits.stet).

**Only tested:** reading the files, arranging the timetable without losing a flight, and the search
itself. That includes its use of the links and allowances, returning to base, pruning, remembering
subtrees, splitting, numbering, writing, fetching and the uncovered flights.
- On random small airlines, the whole listing is compared with a plain model that tries every chain
  of flights, with the work divided in many ways. Busier ones are compared with the walk, which
  remembers nothing.
- test/large.py runs the built program on three million trips. It compares the count and the
  uncovered flights with a separate count, checks a fifth of the lines against the rules, and expects
  the same bytes from 1, 2, 4 and 7 threads.
- test/month.py counts the month above and fetches from it, and expects the answers of an earlier
  version that visited every trip.

Time and memory were measured by hand.
