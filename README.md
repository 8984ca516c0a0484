# trips
Counts and lists every crew trip that a cargo airline's timetable allows: each sequence of flights
that leaves a base and returns to it within the duty and rest rules. It uses all cores, and a trip
has the same number however many there are.

    $ stet build -o tmp/trips
    $ tmp/trips list example/timetable.csv example/rules.txt
    1 IND 412/Mon 311/Tue 520/Tue
    2 MEM 101/Mon 205/Mon | 412/Mon 311/Tue
    3 MEM 101/Mon 102/Mon
    4 MEM 101/Mon 102/Mon 310/Mon | 311/Tue
    5 MEM 310/Mon | 311/Tue
    trips 5
    uncovered 900/Tue
    $ tmp/trips count example/timetable.csv example/rules.txt
    trips 5
    uncovered 900/Tue
    $ tmp/trips get example/timetable.csv example/rules.txt 4 1 --threads 2
    4 MEM 101/Mon 102/Mon 310/Mon | 311/Tue
    1 IND 412/Mon 311/Tue 520/Tue

A trip's line has its number, its base and its flights, with a bar for each rest. After the trips
come their count, and the flights that none of them covers.

Trips are ordered by the name of their base, and then flight by flight, by departure time and then
name. A trip comes before those that extend it. So a number holds for as long as the flights and
the rules are the same, even if the timetable's rows are reordered.

The exit code is 1 if `get` is asked for a trip that doesn't exist, 2 for a bad input or command
line, and 3 if output was lost.

## The timetable
It's a CSV file with a row for each dated flight, and the columns `flight`, `from`, `to`, `departs`
and `arrives`. Others are ignored. Each row needs its own name, so add the day to a flight number
that repeats. Names of flights and airports are single words with no comma or bar. Times are whole
minutes, written with their offset, as in `2027-01-04T03:00:00-06:00` or `2027-01-04T09:00:00Z`.

## The rules
Each line is `name = value`, or a comment that starts with `#`. Lengths of time look like `45m`,
`9h30m` or `4d`. `bases` and `min_rest` are needed. Any other limit that's left out doesn't apply,
and a value that equals its limit is allowed.

| Rule | Meaning |
|-|-|
| `bases` | The airports where trips begin and end |
| `report`, `release` | A duty starts this long before its first flight, and ends this long after its last. Both default to zero |
| `min_rest`, `max_rest` | A rest runs from release to report. Any gap that's long enough for `min_rest` is a rest, and any other is a connection |
| `min_connection` | The least time from landing to the next takeoff |
| `max_connection` | The most time from landing to takeoff within a duty |
| `max_duty` | The length of a duty, from report to release |
| `max_duty_flying`, `max_duty_flights` | The time from departure to arrival, added up over a duty, and its number of flights |
| `max_duties` | The number of duties in a trip |
| `max_trip` | The length of a trip, from its first report to its last release |
| `at_base` | What a crew may do at its own base: only `end` the trip, also `connect` (the default), or also `rest` |

## How it works
| File in src/ | Its job |
|-|-|
| network.stet | Sorts the flights, and links each to those that can follow it |
| allowance.stet | Tracks what's left of a crew's limits |
| homeward.stet | Works out the least that it takes to get home from each flight, for pruning |
| walk.stet | Searches depth first, and can be taken up at any node |
| split.stet | Estimates subtree sizes by sampling, and cuts the search into even pieces |
| census.stet | Counts a round of pieces on all threads, cuts again any that overrun, and numbers them |
| listing.stet | Walks the numbered pieces again, a page at a time, to write or fetch their trips |

Memory depends on the timetable, the threads and the length of a trip, and not on how many trips
there are. `get` counts only as far as the highest number, so ask for many in one call. On four
cores, with the example's limits and three bases:

| Flights | Trips | `count` | `list`, to /dev/null | Peak memory |
|-:|-:|-:|-:|-:|
| 1,400 | 3 million | 0.05 s | 0.12 s | 11 MB |
| 3,600 | 66 million | 1.0 s | 2.6 s | 20 MB |
| 47,000 | 1.7 billion | 27 s | 73 s | 57 MB |

## What's proved and what's tested
**Proved**
- Arranging the timetable loses no flight. One flight is linked to another exactly when the second
  leaves where the first lands, after a gap that the rules allow as a connection or as a rest. No
  gap counts as both, and none is negative.
- Taken a flight at a time, the running allowances accept a sequence of duties exactly when it keeps
  all five limits on duties and trips (src/limits.stet).

**Only tested:** reading the files, and the search itself. That includes its use of those links and
allowances, returning to base, pruning, splitting, numbering, fetching and the uncovered flights.
- On random small airlines, the whole listing is compared with a plain model that tries every chain
  of flights, with the work divided in many ways.
- test/large.py runs the built program on three million trips. It compares the count and the
  uncovered flights with a separate count, checks a fifth of the lines against the rules, and expects
  the same bytes from 1, 2, 4 and 7 threads.

Time and memory were measured by hand.
