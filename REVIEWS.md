# Reviews

## 2027-01-08, at 8dcf327
I found one bug, which is a run that doesn't finish. I saw no wrong trip, number or count, and no
panic.

### Bug: with 19 or 20 duties, a one-second run takes over five minutes
The input is a month of 60,386 flights, with trips of up to three weeks. ATL is a base that only
another carrier serves.

    python3 bench/make_load.py --deadheads tmp/big 300 30
    for d in $(seq -w 4 31); do D=2027-01-$d
      echo "P1/$d,ATL,MEM,${D}T04:00:00Z,${D}T05:30:00Z,only"
      echo "P2/$d,MEM,ATL,${D}T08:00:00Z,${D}T09:30:00Z,only"
    done >> tmp/big/timetable.csv
    sed -i -e 's/^bases.*/bases = ATL/' -e 's/^max_deadheads.*/max_deadheads = 1/' \
      -e 's/^max_trip.*/max_trip = 21d/' -e 's/^max_duties.*/max_duties = 20/' tmp/big/rules.txt
    tmp/main count tmp/big/timetable.csv tmp/big/rules.txt

**The right answer** is `trips 0` and the uncovered flights, within seconds. An ATL crew needs one
ride out and one home, and is allowed just one. README.md warns only of rules with no real limit on
a duty, or with hundreds of duties, and these rules set every limit that it asks for.

**The program** printed nothing, on four cores, until I stopped it:

| `max_duties` | Result |
|-|-|
| 16, 17 or 18 | `trips 0` in about 1 s |
| 19 | stopped after 40 s |
| 20 | stopped after 300 s |
| left out | `trips 0` in 0.2 s |

It holds up other bases too. With `bases = ATL MEM`, neither `get 1` nor `list --base MEM` printed
a line in 60 s. With `max_duties = 18`, each prints its first within 4 s.

### For the owner to decide
The documents allow each of these, but they could hurt a planner.
- **Other misspellings of `deadhead` are ignored without a warning.** With a column named
  `deadheads`, `dead head`, or `deadhead` and an invisible U+200B, a flight marked `only` is listed
  as flown by our crew. That's so even if the rules set `max_deadheads`.
- **Ditto marks lose flights without a warning.** If two rows have a lone `"` in a notes column,
  CSV takes the text between them as one cell. The second row's flight, and any between the two, is
  then neither in a trip nor uncovered, and the exit code is 0.
- **One base with too many trips spoils `--base` for the rest.** If one has 2^63 - 1 or more,
  `count --base` refuses a base that has a single trip. `list --base` refuses a later base, and
  exits with 3 after an earlier one's lines. The month in README.md passes that limit at
  `max_trip = 12d` and `max_duties = 9`.
- **A later base's listing doesn't start at 1,** and its uncovered flights are the whole airline's.
  That's the open question in NOTES.md.
- **The runs that README.md warns of get no warning from the program.** Without `max_duty`, the
  month with deadheads hadn't been counted after 20 s, against 1 s with it. Forty rides and forty
  duties in 30 days took 1.6 GB.

### What I tried
- About 9,900 random airlines, of which 4,300 had trips, against a separate brute-force search:
  `list`, `count`, `get` and each `--base`, on 1 to 4 threads. They had ties, zero and huge limits,
  rides, long and non-ASCII names, mixed offsets, years from 2 to 9900, and quoted cells of many
  lines.
- 605 dense airlines with long duties, comparing thread counts. For 78 of them, `list` was also
  compared with `get` and `--base`.
- The hub month, with and without deadheads, under 18 sets of rules each, and the year. `get` up to
  2^63 - 1. Each base's count and the last base's first lines come in about 1 s, as the ticket asks.
- About 100 odd files and command lines: line endings, byte-order marks, headers, times, units,
  repeated rows and options, and a file given twice over.
- A file cut short, linked, shuffled, piped in or emptied during a run, a full disk, and the
  program's own output as its input.
