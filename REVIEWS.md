# Reviews

## 2027-01-08, at 8dcf327
I found one bug, which is a run that doesn't finish. I saw no wrong trip, number or count, and no
panic.

### Bug: with 19 or 20 duties, a one-second run takes over five minutes
The input is a month of 60,386 flights, with trips of up to three weeks. ATL is a base that only
another carrier serves.

    python3 bench/make_load.py --deadheads tmp/big 300 30
    for d in $(seq -w 4 31); do D=2027-01-$d
      echo "P1/$d,ATL,MEM,${D}T04:00:00Z,${D}T05:30:00Z,only"
      echo "P2/$d,MEM,ATL,${D}T08:00:00Z,${D}T09:30:00Z,only"
    done >> tmp/big/timetable.csv
    sed -i -e 's/^bases.*/bases = ATL/' -e 's/^max_deadheads.*/max_deadheads = 1/' \
      -e 's/^max_trip.*/max_trip = 21d/' -e 's/^max_duties.*/max_duties = 20/' tmp/big/rules.txt
    tmp/main count tmp/big/timetable.csv tmp/big/rules.txt

**The right answer** is `trips 0` and the uncovered flights, within seconds. An ATL crew needs one
ride out and one home, and is allowed just one. README.md warns only of rules with no real limit on
a duty, or with hundreds of duties, and these rules set every limit that it asks for.

**The program** printed nothing, on four cores, until I stopped it:

| `max_duties` | Result |
|-|-|
| 16, 17 or 18 | `trips 0` in about 1 s |
| 19 | stopped after 40 s |
| 20 | stopped after 300 s |
| left out | `trips 0` in 0.2 s |

It holds up other bases too. With `bases = ATL MEM`, neither `get 1` nor `list --base MEM` printed
a line in 60 s. With `max_duties = 18`, each prints its first within 4 s.

### For the owner to decide
The documents allow each of these, but they could hurt a planner.
- **Other misspellings of `deadhead` are ignored without a warning.** With a column named
  `deadheads`, `dead head`, or `deadhead` and an invisible U+200B, a flight marked `only` is listed
  as flown by our crew. That's so even if the rules set `max_deadheads`.
- **Ditto marks lose flights without a warning.** If two rows have a lone `"` in a notes column,
  CSV takes the text between them as one cell. The second row's flight, and any between the two, is
  then neither in a trip nor uncovered, and the exit code is 0.
- **One base with too many trips spoils `--base` for the rest.** If one has 2^63 - 1 or more,
  `count --base` refuses a base that has a single trip. `list --base` refuses a later base, and
  exits with 3 after an earlier one's lines. The month in README.md passes that limit at
  `max_trip = 12d` and `max_duties = 9`.
- **A later base's listing doesn't start at 1,** and its uncovered flights are the whole airline's.
  That's the open question in NOTES.md.
- **The runs that README.md warns of get no warning from the program.** Without `max_duty`, the
  month with deadheads hadn't been counted after 20 s, against 1 s with it. Forty rides and forty
  duties in 30 days took 1.6 GB.

### What I tried
- About 9,900 random airlines, of which 4,300 had trips, against a separate brute-force search:
  `list`, `count`, `get` and each `--base`, on 1 to 4 threads. They had ties, zero and huge limits,
  rides, long and non-ASCII names, mixed offsets, years from 2 to 9900, and quoted cells of many
  lines.
- 605 dense airlines with long duties, comparing thread counts. For 78 of them, `list` was also
  compared with `get` and `--base`.
- The hub month, with and without deadheads, under 18 sets of rules each, and the year. `get` up to
  2^63 - 1. Each base's count and the last base's first lines come in about 1 s, as the ticket asks.
- About 100 odd files and command lines: line endings, byte-order marks, headers, times, units,
  repeated rows and options, and a file given twice over.
- A file cut short, linked, shuffled, piped in or emptied during a run, a full disk, and the
  program's own output as its input.

## 2027-01-08, at 998023f
I looked where the review above didn't, and found one more bug, which is also about time. I saw no
wrong trip, number or count, and no panic. The code hasn't changed since that review.

### Bug: on a larger hub, a base's first line takes over a minute, and a quarter's count four
The input is a hub airline's month with `max_deadheads = 2`. It has 300 outstations where
README.md's has 116, which makes about 2,000 flights a day. Every limit is set.

    python3 bench/make_load.py --deadheads tmp/big 300 30
    sed -i -e 's/^max_duties.*/max_duties = 6/' -e 's/^max_trip.*/max_trip = 10d/' tmp/big/rules.txt
    tmp/main list tmp/big/timetable.csv tmp/big/rules.txt --base OAK | head -1
    tmp/main count tmp/big/timetable.csv tmp/big/rules.txt --base OAK

**The right answer** is the same output "within a few seconds", which TICKET.md asks for any base of
such a month. The ticket gives no size of airline, and README.md's month does meet it. But seconds
would do here too. Six duties of 12 hours and five rests of 30 come to less than ten days, so this
`max_trip` excludes no trip, and the program is quick without it. Yet README.md's advice against
slow runs is to set it.

**The program** took this long on four cores. It counts README.md's month with deadheads in 2 s
here, so this machine is about half as fast as that table's.

| Run | `max_trip = 10d` | No `max_trip`, and the same output |
|-|-:|-:|
| First line of `list --base OAK` | 68 s | 2.4 s |
| `count --base OAK` | 75 s | 4.5 s |
| `count`, with 90 days in place of 30 | 254 s | 10 s |

Without the `sed`, the first two still take 20 s and 24 s. With a separate rules file for OAK, which
`--base` was meant to replace, the first line comes in 0.1 s, though with another number.

### For the owner to decide
- **More passenger flights slow a count sharply.** README.md's month has one a day each way between
  MEM and each airport. With three more for each outstation, `count --base OAK` takes 12 s, and with
  three more from every base, 56 s. README.md's times give no hint of that.
- **A timetable row that's commented out is still flown.** `#` begins a comment in the rules, but the
  row `#1,MEM,ORD,…` is a flight named `#1`, and is listed in trips without a warning.
- **An invisible character in an airport's name makes another airport.** If one row's `ORD` ends in
  U+200B, U+2060 or a soft hyphen, the trips through that row are lost without a warning. The only
  sign is in the uncovered flights. A no-break space there is refused.

### What I tried
- 110 timetables of other shapes, of up to 160,000 flights: point to point, islands, feeders, several
  hubs and long haul. I timed `count` on 1 and 4 threads, and the first two million lines. Counts
  agreed wherever both finished. About one in six took over 6 s, and I didn't run all of those out.
- Counts built from a known answer: a base whose five million numbers cross 10^18, or end at or beside
  2^63 - 1; one trip of 200,000 flights; 50,000 flights in the same minute; 3,000 bases; no flights.
- 4,000 large files, damaged at their ends and where they're cut for threads, against a scratch build
  that reads them in order and counts in tiny pieces. Every answer and message was the same.
- A listing of 212 MB into a non-blocking pipe, a socket, a terminal, an appended file and a file with
  a size limit, and while being stopped, continued and signaled. Also closed standard streams.
- `get` with 100,000 numbers, about 25 odd command lines, and times and lengths at their limits.
- Peak memory over 30 s of six different listings, which stayed within 60 MB.
