# trips
This command is for the crew planners of a cargo airline. It reads a timetable and a set of duty and
rest rules, and counts or lists every trip that a crew could work. A trip is a sequence of flights
that leaves a base and returns to it within the rules. The command also names the flights that no
trip covers. It uses as many cores as help, and a trip has the same number however many there are.

## An example
The file example/timetable.csv has a row for each flight:

    flight,from,to,departs,arrives
    101/Mon,MEM,ORD,2027-01-04T03:00:00-06:00,2027-01-04T04:40:00-06:00
    102/Mon,ORD,MEM,2027-01-04T06:00:00-06:00,2027-01-04T07:40:00-06:00
    205/Mon,ORD,IND,2027-01-04T05:30:00-06:00,2027-01-04T07:30:00-05:00
    310/Mon,MEM,DFW,2027-01-04T09:00:00-06:00,2027-01-04T10:30:00-06:00
    412/Mon,IND,DFW,2027-01-04T22:00:00-05:00,2027-01-04T23:20:00-06:00
    311/Tue,DFW,MEM,2027-01-05T01:00:00-06:00,2027-01-05T02:25:00-06:00
    520/Tue,MEM,IND,2027-01-05T03:30:00-06:00,2027-01-05T05:50:00-05:00
    900/Tue,MEM,ANC,2027-01-05T04:00:00-06:00,2027-01-05T08:10:00-09:00

The file example/rules.txt names the bases and sets the limits:

    bases = MEM IND

    report = 1h
    release = 15m
    min_connection = 45m
    max_connection = 5h
    min_rest = 10h
    max_rest = 30h

    max_duty = 12h
    max_duty_flying = 8h
    max_duty_flights = 4
    max_duties = 4
    max_trip = 4d

From the top of this project, build the program and list the trips:

    $ stet build -o tmp/trips
    $ tmp/trips list example/timetable.csv example/rules.txt
    1 IND 412/Mon 311/Tue 520/Tue
    2 MEM 101/Mon 205/Mon | 412/Mon 311/Tue
    3 MEM 101/Mon 102/Mon
    4 MEM 101/Mon 102/Mon 310/Mon | 311/Tue
    5 MEM 310/Mon | 311/Tue
    trips 5
    uncovered 900/Tue

A trip's line has its number, its base and its flights, with a bar for each rest. A flight that the
crew rides as passengers, which is a deadhead, is followed by `,dh`, as in `2 MEM AA7,dh 311`. After
the trips comes the footer, which has their count, and those of our flights that none of them flies.
Riding a flight doesn't cover it. Here 900/Tue is uncovered because nothing comes back from ANC.

`count` prints just the footer, and `get` prints the trips that have the numbers you give it. Each
command takes `--threads N`, to use at most that many.

    $ tmp/trips count example/timetable.csv example/rules.txt
    trips 5
    uncovered 900/Tue
    $ tmp/trips get example/timetable.csv example/rules.txt 4 1 --threads 2
    4 MEM 101/Mon 102/Mon 310/Mon | 311/Tue
    1 IND 412/Mon 311/Tue 520/Tue

Trips are ordered by the name of their base, and then flight by flight, by departure time, then
name, and then flown before ridden. A trip comes before those that extend it. So a number holds for
as long as the flights and the rules are the same, even if the timetable's rows are reordered.

The exit code is 1 if `get` is asked for a trip that doesn't exist. It's 2 for a bad input, a bad
command line or too many trips, and 3 if output was lost or is incomplete.

## One base at a time
`list` and `count` take `--base NAME`, once, where NAME is exactly one of the rules' `bases`.

    $ tmp/trips list example/timetable.csv example/rules.txt --base MEM
    2 MEM 101/Mon 205/Mon | 412/Mon 311/Tue
    3 MEM 101/Mon 102/Mon
    4 MEM 101/Mon 102/Mon 310/Mon | 311/Tue
    5 MEM 310/Mon | 311/Tue
    trips 4
    uncovered 900/Tue

Each trip keeps its number from the whole listing, so a base's listing needn't start at 1, and `get`
takes no `--base`. The footer has the base's own count, but the uncovered flights are still those
that no base's trips fly.

So the other bases are still counted, and `count --base` takes about as long as `count`. With
`list --base`, the earlier bases are counted before the first line, and the rest before the footer.

## Too many trips
`count` refuses, with exit code 2, if there are 2^63 - 1 trips or more. `get` and `list` still work
on such a timetable.

With `--base`, that limit is on all the bases' trips together, so `count --base` refuses even a base
that has few. `list --base` refuses if the earlier bases alone reach the limit. Otherwise it lists
the base's trips, as far as there are numbers, and then exits with 3 in place of the footer.

## The timetable
It's a CSV file with a row for each dated flight, and the columns `flight`, `from`, `to`, `departs`
and `arrives`. Each row needs its own name, so add the day to a flight number that repeats. Names
of flights and airports are single words with no comma or bar. Times are whole minutes, written with
their offset, as in `2027-01-04T03:00:00-06:00` or `2027-01-04T09:00:00Z`.

Each row, including the header, has to be one line. A quote that isn't closed on the line where it
opens is refused in any column, so a note can't be a lone `"` or run to two lines. Quoted commas and
doubled quotes work, as in `"mail, on a 96"" pallet"`.

A timetable has no comments, so delete a row to cancel its flight. A line below the header that
begins with `#`, after any spaces, is refused. A `#` anywhere else is ordinary text, so a row may
begin `"#1"`.

The name of a flight, airport, base or column is refused if it has one of the invisible characters
U+00AD, U+200B, U+200C, U+200D, U+2060 or U+FEFF. A file may still start with a byte-order mark, and
the cells of ignored columns aren't checked. Other names that only look alike are different names,
such as `ORD` with a Latin O and with a Cyrillic one.

It may also have a column named exactly `deadhead`, with one of these values. A name that differs
from that only by capitals, or by spaces around it, is refused. Other columns are ignored.

| `deadhead` | Meaning |
|-|-|
| `no`, empty, or no such column | Our flight, which a crew may fly but not ride |
| `yes` | Our flight, which a crew may fly or ride. Those are different trips |
| `only` | Another carrier's flight, which a crew may ride but never fly. It's never uncovered |

## The rules
Each line is `name = value`, or a comment that starts with `#`. Lengths of time look like `45m`,
`9h30m` or `4d`. `bases` and `min_rest` are needed. Any other limit that's left out doesn't apply,
and a value that equals its limit is allowed.

| Rule | Meaning |
|-|-|
| `bases` | The airports where trips begin and end |
| `report`, `release` | A duty starts this long before its first flight, and ends this long after its last. Both default to zero |
| `min_rest`, `max_rest` | A rest runs from release to report. Any gap that's long enough for `min_rest` is a rest, and any other is a connection |
| `min_connection` | The least time from landing to the next takeoff |
| `max_connection` | The most time from landing to takeoff within a duty |
| `max_duty` | The length of a duty, from report to release |
| `max_duty_flying`, `max_duty_flights` | The time from departure to arrival, added up over a duty, and its number of flights. Rides don't count toward either |
| `max_duties` | The number of duties in a trip |
| `max_trip` | The length of a trip, from its first report to its last release |
| `max_deadheads` | The number of rides in a trip, which may be 0 |
| `at_base` | What a crew may do at its own base: only `end` the trip, also `connect` (the default), or also `rest` |

A ride may come anywhere in a trip, and the other rules treat it like any flight. A duty may be all
rides, but a trip has to fly at least one flight.

## Time and memory
**A run may not finish** if the rules put no real limit on a duty. That can happen even if there are
few trips or none. So set `max_duty` and `max_duty_flights`, and set `max_duties` and `max_trip` to
what a crew could really work. If crews may ride, set `max_deadheads` too, since `max_duty_flights`
doesn't limit rides. Keep it small: allowing dozens of both rides and duties, or hundreds of duties
on a large timetable, can take gigabytes of memory.

`max_trip` costs nothing if `max_duties`, `max_duty` and `max_rest` already keep every trip within
it. A shorter one makes a count slower, and sharply so with a larger hub or more passenger flights.

Memory depends on the timetable, the rules and the threads, and not on how many trips there are. If
a trip may have more than 16 duties, memory can rise during a run, up to a size that those set.

`get` counts only as far as its highest number, so it takes at most about as long as `count`.

These times were all measured by hand on one machine with four cores. The month is a hub airline's,
with 116 outstations, 15,720 flights and 392 million trips, under the example's limits.
`python3 bench/make_load.py FOLDER` writes it. With `--deadheads`, a crew may also ride twice in a
trip, on our flights or on a daily passenger flight each way between MEM and each other airport.
That makes 27 billion trips.

| Run | Time | Peak memory |
|-|-:|-:|
| `count` of the month | 0.02 s | 7 MB |
| `list` of the month, which is 25 GB, into a pipe | 8 s | 8 MB |
| `count` of the month with deadheads | 0.8 s | 21 MB |
| The same, with three more passenger flights a day each way between each base and outstation | 25 s | 39 MB |
| `count` of a month with deadheads and 300 outstations | 9 s | 39 MB |
| The same, with six duties in ten days, so that `max_trip` rules out no trip | 1.4 s | 138 MB |

## What's proved and what's tested
The proofs start from the flights and the rules as they were read. To judge them, read
allowable.stet, the first claims in numbering.stet and spelling.stet, and the claims in
commands.stet and on `Network.new` and `Network.find_base`.

**These are proved** for any timetable and rules, and any number of threads:
- The numbered trips are exactly those that keep every rule above. Each has one number, in the order
  given above.
- Each trip leaves a base, connects airport to airport, and ends at the base that it left. Its crew
  never takes off before it has landed, flies at least one flight, and rides at most
  `max_deadheads`.
- The search uses every flight, unchanged. A crew never rides one that's closed to riders, or flies
  another carrier's.
- `count` prints the number of trips, and then exactly those of our flights that no trip flies, in
  order. It refuses exactly when there are 2^63 - 1 trips or more.
- `get` prints exactly the lines that have the numbers asked for. It refuses, and prints nothing,
  exactly when a number is above the count.
- Every trip that `list` prints has the line that `get` gives for its number, and its footer is the
  same as `count`'s. That it prints each trip once, in order and before the footer, is only partly
  proved: see below.
- With `--base`, `list` prints no other base's trip, and keeps the same numbers. Both commands count
  exactly the trips that begin at that base, and report the same uncovered flights as without it.
  `count --base` refuses exactly when `count` does, and `list --base` only says that there are too
  many trips if `count` would.

**It's only partly proved** that `list`, with or without `--base`, prints each trip once and in
order. It prepares its lines in batches, and then prints them.
- On one thread, it's proved that the batches have every line once, in order.
- When threads share the work, that's checked as it runs. It panics if a batch is missing, out of
  order, or for another timetable or base.
- That it prints each batch once, and the footer last, is only tested.

**Where the proofs stop**
- They don't say that a run ends, or that it never panics, so they only cover what it prints if it
  gets that far. They say nothing of time or memory.
- The size estimates that divide the work aren't proved. Each division that they suggest is checked
  before it's used, so a bad one could make a run slow or panic, but not wrong.
- They assume that Stet's libraries keep their claims, and that a parallel loop gives a plain loop's
  result.

**Only tested**
- Reading the command line and the two files is only tested. That includes `--base`, the `deadhead`
  column and its misspellings, that each line is one flight, and the refusal of open quotes,
  comments and invisible characters.
- So are passing what was read to the right command, the exit codes, and the warning for an idle
  base.
- So are how evenly the work is divided, how much of it is repeated, and memory.

The tests also compare whole listings of random small airlines with those of a plain model. It
shares nothing with allowable.stet, so this checks that the proofs are about the right rules.

## Working on it
`stet prove --thorough` runs the proofs. `stet test --thorough --scripts` runs the tests in src/,
and then the scripts in test/, which try the built program on large timetables. slow/memory.py is
run by hand. Each script says at its top what it checks, and NOTES.md has the finer rules.

The program searches depth first, drops a sequence that can't get home in time, and remembers the
subtrees that many crews share. In the code, a flight is a row of the timetable, and a leg is one
way to take it, flown or ridden.

| File in src/ | Its job |
|-|-|
| main.stet, commands.stet | Read the command line, and print what each command asks for |
| timetable.stet, rows.stet, rules.stet, input.stet | Read the two files |
| network.stet | Sorts the legs, and links each to those that can follow it |
| allowance.stet, deadlines.stet | Track what's left of a crew's limits, and let crews share a deadline |
| homeward.stet | Works out the least that it takes to get home from each leg, for pruning |
| walk.stet | Defines the search tree, and walks it a node at a time |
| search.stet, mode.stet | Search depth first, in a loop that's compiled for each kind of timetable |
| memo.stet, scanning.stet | Remember subtrees, and find those that the search can pass over |
| visitor.stet, counter.stet, writer.stet, lines.stet | Count the trips that a search comes to, or write them |
| split.stet | Cuts the search into pieces, by first legs or by sampled estimates of subtree sizes |
| census.stet | Counts the pieces on all threads, cuts again any that overrun, and numbers them |
| pages.stet, listing.stet, fetching.stet | Count off pages of trips, and then print or fetch them |
| shared_tree.stet | Lets a page say which tree and base it's for, as it passes between threads |
| allowable.stet, numbering.stet, spelling.stet | Say which trips are allowable, how they're numbered and what's printed. Only claims use these |
| crew.stet, proofs/ | Hold the longer proofs. `stet doc FILE --code` prints any file without its own |
