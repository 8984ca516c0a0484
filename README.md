# trips
Counts and lists every crew trip that a cargo airline's timetable allows: each sequence of flights
that leaves a base and returns to it within the duty and rest rules. It uses as many cores as
help, and a trip has the same number however many there are.

    $ stet build -o tmp/trips
    $ tmp/trips list example/timetable.csv example/rules.txt
    1 IND 412/Mon 311/Tue 520/Tue
    2 MEM 101/Mon 205/Mon | 412/Mon 311/Tue
    3 MEM 101/Mon 102/Mon
    4 MEM 101/Mon 102/Mon 310/Mon | 311/Tue
    5 MEM 310/Mon | 311/Tue
    trips 5
    uncovered 900/Tue
    $ tmp/trips count example/timetable.csv example/rules.txt
    trips 5
    uncovered 900/Tue
    $ tmp/trips get example/timetable.csv example/rules.txt 4 1 --threads 2
    4 MEM 101/Mon 102/Mon 310/Mon | 311/Tue
    1 IND 412/Mon 311/Tue 520/Tue

A trip's line has its number, its base and its flights, with a bar for each rest. A flight that the
crew rides as passengers, which is a deadhead, is followed by `,dh`, as in `2 MEM AA7,dh 311`. After
the trips comes the footer, which has their count, and those of our flights that none of them flies.
Riding a flight doesn't cover it.

Trips are ordered by the name of their base, and then flight by flight, by departure time, then
name, and then flown before ridden. A trip comes before those that extend it. So a number holds for
as long as the flights and the rules are the same, even if the timetable's rows are reordered.

The exit code is 1 if `get` is asked for a trip that doesn't exist, 2 for a bad input or command
line or a count of 2^63 - 1 or more, and 3 if output was lost or is incomplete.

## One base at a time
`list` and `count` take `--base NAME`, once, where NAME is exactly one of the rules' `bases`.

    $ tmp/trips list example/timetable.csv example/rules.txt --base MEM
    2 MEM 101/Mon 205/Mon | 412/Mon 311/Tue
    3 MEM 101/Mon 102/Mon
    4 MEM 101/Mon 102/Mon 310/Mon | 311/Tue
    5 MEM 310/Mon | 311/Tue
    trips 4
    uncovered 900/Tue

Each trip keeps its number from the whole listing, so `get` fetches it, and takes no `--base`.
`trips` is the base's own count. The uncovered flights are still those that no base's trips fly.

So the other bases are still counted: the earlier ones before the first line, and the rest before
the footer.

## Too many trips
`count` refuses, with exit code 2, if there are 2^63 - 1 trips or more. `get` and `list` still work
on such a timetable.

With `--base`, that limit is on all the bases' trips together, so `count --base` refuses even a base
that has few. `list --base` refuses if the earlier bases alone reach the limit. Otherwise it lists
the base's trips, as far as there are numbers, and then exits with 3 in place of the footer.

## The timetable
It's a CSV file with a row for each dated flight, and the columns `flight`, `from`, `to`, `departs`
and `arrives`. Each row needs its own name, so add the day to a flight number that repeats. Names
of flights and airports are single words with no comma or bar. Times are whole minutes, written with
their offset, as in `2027-01-04T03:00:00-06:00` or `2027-01-04T09:00:00Z`.

Each row, including the header, has to be one line. A quote that isn't closed on the line where it
opens is refused in any column, so a note can't be a lone `"` or run to two lines. Quoted commas and
doubled quotes work, as in `"mail, on a 96"" pallet"`.

A timetable has no comments, so delete a row to cancel its flight. A line below the header that
begins with `#`, after any spaces, is refused. A `#` anywhere else is ordinary text, so a row may
begin `"#1"`.

The name of a flight, airport, base or column is refused if it has one of the invisible characters
U+00AD, U+200B, U+200C, U+200D, U+2060 or U+FEFF. A file may still start with a byte-order mark, and
the cells of ignored columns aren't checked. Other names that only look alike are different names,
such as `ORD` with a Latin O and with a Cyrillic one.

It may also have a column named exactly `deadhead`, with one of these values. A name that differs
from that only by capitals, or by spaces around it, is refused. Other columns are ignored.

| `deadhead` | Meaning |
|-|-|
| `no`, empty, or no such column | Our flight, which a crew may fly but not ride |
| `yes` | Our flight, which a crew may fly or ride. Those are different trips |
| `only` | Another carrier's flight, which a crew may ride but never fly. It's never uncovered |

## The rules
Each line is `name = value`, or a comment that starts with `#`. Lengths of time look like `45m`,
`9h30m` or `4d`. `bases` and `min_rest` are needed. Any other limit that's left out doesn't apply,
and a value that equals its limit is allowed.

| Rule | Meaning |
|-|-|
| `bases` | The airports where trips begin and end |
| `report`, `release` | A duty starts this long before its first flight, and ends this long after its last. Both default to zero |
| `min_rest`, `max_rest` | A rest runs from release to report. Any gap that's long enough for `min_rest` is a rest, and any other is a connection |
| `min_connection` | The least time from landing to the next takeoff |
| `max_connection` | The most time from landing to takeoff within a duty |
| `max_duty` | The length of a duty, from report to release |
| `max_duty_flying`, `max_duty_flights` | The time from departure to arrival, added up over a duty, and its number of flights. Rides don't count toward either |
| `max_duties` | The number of duties in a trip |
| `max_trip` | The length of a trip, from its first report to its last release |
| `max_deadheads` | The number of rides in a trip, which may be 0 |
| `at_base` | What a crew may do at its own base: only `end` the trip, also `connect` (the default), or also `rest` |

A ride may come anywhere in a trip, and the other rules treat it like any flight. A duty may be all
rides, but a trip has to fly at least one flight.

**A run may not finish** if the rules put no real limit on a duty. That can happen even if there are
few trips or none. So set `max_duty` and `max_duty_flights`, and set `max_duties` and `max_trip` to
what a crew could really work. If crews may ride, set `max_deadheads` too, since `max_duty_flights`
doesn't limit rides. Keep it small: allowing dozens of both rides and duties, or hundreds of duties
on a large timetable, can take gigabytes of memory.

`max_trip` costs nothing if `max_duties`, `max_duty` and `max_rest` already keep every trip within
it. A shorter one makes a count slower, and more so with a larger hub or more passenger flights.
There are times below.

## How it works
| File in src/ | Its job |
|-|-|
| network.stet | Sorts the flights, with a leg for each way to take one, and links each leg to those that can follow it |
| allowance.stet | Tracks what's left of a crew's limits |
| homeward.stet | Works out the least that it takes to get home from each flight, for pruning |
| walk.stet | Defines the search tree, and walks it a node at a time |
| search.stet, memo.stet | Searches depth first, and passes over the subtrees that it has been through |
| visitor.stet, counter.stet, writer.stet, lines.stet | Count the trips that a search comes to, or write them |
| split.stet | Cuts the search into pieces, by first flights or by sampled estimates of subtree sizes |
| census.stet | Counts the pieces on all threads, cuts again any that overrun, and numbers them |
| pages.stet, listing.stet, fetching.stet | Count off pages of trips, and then print or fetch them |
| shared_tree.stet | Lets a page say which tree and base it's for, as it passes between threads |
| allowable.stet, numbering.stet, spelling.stet | Say which trips are allowable, how they're numbered and what's printed. Only claims use these |
| crew.stet, proofs/ | Hold the longer proofs. `stet doc FILE --code` prints any file without its own |

A flight that begins or ends a duty has the same subtree for every crew with the same base,
deadline, rests left and history, which is its rides left and whether it has flown yet. So that
subtree is searched once, and after that its count is added, or its text is copied. Nothing like
that is possible within one long duty, where every trip is still visited. Each piece of a count
remembers only for itself, so pieces grow as the count goes on. At first, subtrees with 16 rests
left or more are remembered only as far as they fit in 16 MB a thread, for each history that the
search comes to. Room is made for the others at each airport where the search starts to repeat
itself, so memory can rise during such a run, up to a size that the timetable and the rules set.

If the other rules keep every trip within `max_trip`, the crews that leave a base over several days
get the same deadline, which none of them could miss. Otherwise each has its real one, and few share
it.

`list` shares the writing among threads while that's slower than printing. A pipe is usually the
slower one, and then one thread keeps it full.

Memory depends on the timetable, the threads and the length of a trip, and not on how many trips
there are. `get` counts only as far as the highest number. `python3 bench/make_load.py FOLDER` writes
a hub airline's month, with 15,721 flights and 392 million trips. On four cores:

| Command | Time | Peak memory |
|-|-:|-:|
| `count` | 0.011 s | 7 MB |
| `get`, of 100 numbers | 0.015 s | 8 MB |
| `list`, 25 GB into a pipe | 7 to 8 s, mostly in the kernel | 9 MB |
| `list`, to /dev/null | 0.7 s | 26 MB |
| `count`, of a whole year | 0.12 s | 41 MB |

With `--deadheads`, it opens every flight to riders, adds a daily passenger flight each way between
the main base and each other airport, and sets `max_deadheads = 2`. That gives 27 billion trips.
These were measured on a machine that takes about half as long again over the table above:

| Command | Time | Peak memory |
|-|-:|-:|
| `count` | 0.9 s | 20 MB |
| `get`, of 100 numbers | 1.1 s | 21 MB |
| `list`, to /dev/null | stopped after 5 s, and after 60 s | 45 MB both times |
| `count`, with no `max_deadheads`, of a trillion trips | 2 s | 18 MB |
| `count`, of a whole year | 13 s | 99 MB |

`count --base` takes about as long as `count`. The first lines of `list --base` come at once for the
first base, and after about that long for the last.

Those rules allow four duties in four days, so `max_trip` rules out some trips. Larger hubs and more
passenger flights slow such a run sharply. These are times for `count --base OAK`, with deadheads,
on four cores of a machine that's about half as fast again:

| Timetable | Rules | Time | Peak memory |
|-|-|-:|-:|
| The month above, with 116 outstations | 4 duties in 4 days | 1.9 s | under 40 MB |
| With three more passenger flights a day, each way between MEM and each outstation | the same | 10 s | under 40 MB |
| With three more from each of the three bases | the same | 44 s | 39 MB |
| A month with 300 outstations | the same | 14 to 22 s | 39 MB |
| A month with 300 outstations | 6 duties, in 10 days or with no `max_trip` | 3 s | 137 MB |
| 90 days with 300 outstations | the same | 8 s | 169 MB |

## What's proved and what's tested
The proofs start from the flights and the rules as they were read. To judge them, read
allowable.stet, the first claims in numbering.stet and spelling.stet, and the claims in
commands.stet and on `Network.new` and `Network.find_base`.

**Proved**, for any timetable and rules, and any number of threads:
- The numbered trips are exactly those that keep every rule above. Each has one number, in the order
  given above.
- Each trip leaves a base, connects airport to airport, and ends at the base that it left. Its crew
  never takes off before it has landed, flies at least one flight, and rides at most
  `max_deadheads`.
- The search uses every flight, unchanged. A crew never rides one that's closed to riders, or flies
  another carrier's.
- `count` prints the number of trips, and then exactly those of our flights that no trip flies, in
  order. It refuses exactly when there are 2^63 - 1 trips or more.
- `get` prints exactly the lines that have the numbers asked for. It refuses, and prints nothing,
  exactly when a number is above the count.
- Every trip that `list` prints has the line that `get` gives for its number, and its footer is the
  same as `count`'s. That it prints each trip once, in order and before the footer, is only partly
  proved: see below.
- With `--base`, `list` prints no other base's trip, and keeps the same numbers. Both commands count
  exactly the trips that begin at that base, and report the same uncovered flights as without it.
  `count --base` refuses exactly when `count` does, and `list --base` only says that there are too
  many trips if `count` would.

**Partly proved:** that `list`, with or without `--base`, prints each trip once and in order. It
prepares its lines in batches, and then prints them.
- On one thread, it's proved that the batches have every line once, in order.
- When threads share the work, that's checked as it runs. It panics if a batch is missing, out of
  order, or for another timetable or base.
- That it prints each batch once, and the footer last, is only tested.

**Where the proofs stop**
- They don't say that a run ends, or that it never panics, so they only cover what it prints if it
  gets that far. They say nothing of time or memory.
- The size estimates that divide the work aren't proved. Each division that they suggest is checked
  before it's used, so a bad one could make a run slow or panic, but not wrong.
- They assume that Stet's libraries keep their claims, and that a parallel loop gives a plain loop's
  result.

**Only tested:** reading the command line, including `--base`; reading the two files, including the
`deadhead` column and its misspellings, that each line is one flight, and the refusal of open
quotes, comments and invisible characters; passing what was read to the right command; the exit
codes; the warning for an idle base; how evenly the work is divided, and how much is repeated; and
memory.
- On random small airlines, with rides and without, the whole listing is compared with a plain model
  that tries every chain of flights, with the work divided in many ways. The model shares nothing
  with allowable.stet, so this also checks that the proofs are about the right rules. Busier
  airlines are compared with the walk, which remembers nothing. Each base's listing is compared with
  its lines of the model's.
- test/large.py runs the built program on three million trips. It compares the count and the
  uncovered flights with a separate count, checks a fifth of the lines against the rules, and expects
  the same bytes from 1, 2, 4 and 7 threads.
- test/month.py counts the month above and fetches from it, and expects the answers of an earlier
  version that visited every trip.
- test/rides.py compares a small hub's 53,000 trips with deadheads with a separate search's. It also
  counts the month with deadheads, checks the lines that it fetches against the rules, and expects
  the plain month's answers at `max_deadheads = 0`.
- test/rides.py also lists and counts each base of the small hub. test/bases.py counts each base of
  the month, and compares the first lines of its listing with `get`'s.
- For repeated work, tests count the nodes that a search visits, and compare a divided count's with
  an undivided one's. test/big_hub.py limits the built program's time on 300 outstations, with 18 to
  45 duties, and with a `max_trip` that rules out no trip.
- For memory, tests check that a writer's lists stop growing as it goes on, that a slow reader holds
  the threads to a few pages, that a page's text stays small when its lines grow longer, and that a
  count holds only a few pieces. slow/memory.py, which is run by hand, measures the built program
  over 50 GB of listing, and with a slow and a stalled reader.

The times and sizes in the tables above were measured by hand.
