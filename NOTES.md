# Notes

## Open questions
None.

## What must always hold
1. Every listed trip connects airport to airport, and ends at the base that it left.
2. Every listed trip obeys every limit that was supplied, and flies at least one flight.
3. A crew never rides a flight that's closed to riders, and never flies another carrier's.
4. No allowable trip, with rides or without, is missed, and none is listed twice.
5. A trip's number gives the same line at any thread count, whether it's listed or fetched.
6. One of our flights is reported as uncovered exactly when no allowable trip flies it. Riding it
   doesn't cover it, and another carrier's flight is never reported.
7. `--base` lists and counts all of that base's trips and no others. It changes neither a trip's
   number nor which flights are uncovered.
8. If a timetable is accepted, each line below its header is exactly one flight, unless all its
   cells are empty.
9. Memory doesn't grow with the number of trips.

## Other rules
These are the ones that neither SPEC.md nor README.md gives.

**Trips**
- The timetable doesn't repeat, so a trip has to begin and end within its dates.
- A flight may land where it took off. From a base, that's a trip of one flight.
- Uncovered flights are listed by departure time and then name, and don't change the exit code.
- A base that no flight leaves gets a warning on standard error, and the run goes on. Another
  carrier's flight is enough to prevent that, even with `max_deadheads = 0`.

**The two files**
- Both are UTF-8, with lines that end in LF or CR LF. A lone CR or any other line break in the
  middle of a line of rules is refused, even in a comment. In a timetable, a lone CR ends no line,
  so it's text in a quoted cell, and is refused anywhere else.
- Names are compared exactly, so `mem` isn't `MEM`.
- Spaces and tabs around a timetable's values are ignored, and a row that has nothing but spaces is
  skipped. No-break spaces and tabs count as spaces in such a row, before a `#` that begins a row,
  and around a column's name that would otherwise be `deadhead`. Zero-width characters count too in
  a row that's otherwise empty, except in `flight`, `from` and `to`, where they're refused.
- A timetable is refused if two columns have the same name, even if both would be ignored, or if it
  has a misspelled `deadhead` column beside one that's spelled right.
- A rule is refused if it's unknown, is given twice, has its minimum above its maximum, or is a
  number that's 2^63 or more.

**The command line**
- `get` prints nothing unless every number that it's given exists.
- A wrong `--base` is refused with exit code 2 and no output. Giving it twice is wrong even with the
  same name.
- `--threads` can lower the number of threads, but can't raise it above the number of cores.
