# Notes

## Open questions
None.

## What must always hold
1. Every listed trip connects airport to airport, and ends at the base that it left.
2. Every listed trip obeys every limit that was supplied, and flies at least one flight.
3. No allowable trip, with rides or without, is missed, and none is listed twice. With `--base`,
   that goes for the base's trips, and no other trip is listed.
4. A trip's number gives the same line at any thread count, whether it's listed or fetched. So a
   trip keeps its number with `--base`, and a base's listing needn't start at 1.
5. One of our flights is reported as uncovered exactly when no allowable trip flies it. Riding it
   doesn't cover it, and another carrier's flight is never reported. Any base's trip covers it, even
   with `--base`.
6. Memory doesn't grow with the number of trips.
7. A crew never rides a flight that's closed to riders, and never flies another carrier's.
8. A timetable without the `deadhead` column gives the same output as it did before crews could
   ride, and within a few percent as quickly, if it's still accepted.
9. If a timetable is accepted, each line below its header is exactly one flight, unless all its
   cells are empty.

## Other rules
- The timetable doesn't repeat, so a trip has to begin and end within its dates.
- A flight may land where it took off. From a base, that's a trip of one flight.
- Names are compared exactly, so `mem` isn't `MEM`.
- A row is skipped as empty if its cells have only spaces. Zero-width characters count as spaces
  there, except in `flight`, `from` and `to`, where they're refused.
- A base that no flight leaves gets a warning on standard error, and the run goes on. Another
  carrier's flight is enough to prevent that, even with `max_deadheads = 0`.
- Spaces around a `deadhead` value are ignored, as they are in the other columns.
- A column whose name differs from `deadhead` only by capitals or by spaces around it is refused,
  even beside one that's spelled right. Tabs and no-break spaces count as spaces there.
- Tabs and no-break spaces count as spaces before a `#` that begins a row.
- A number in the rules, such as `max_deadheads`, is refused if it's 2^63 or more.
- A rule that's unknown, given twice, or has its minimum above its maximum is refused.
- Both files are UTF-8, with lines that end in LF or CR LF. A lone CR or any other line break in the
  middle of a line of rules is refused, even in a comment. In a timetable, a lone CR ends no line,
  so it's text in a quoted cell, and is refused anywhere else.
- A timetable is refused if two columns have the same name, even if both would be ignored.
- Uncovered flights are listed by departure time and then name, and don't change the exit code.
- `get` prints nothing unless every number that it's given exists.
- `count` refuses, with exit code 2, if there are 2^63 - 1 trips or more. `get` and `list` still
  work on such a timetable.
- With `--base`, that limit is on all the bases' trips together, since the summary needs them all.
  `list --base` refuses if the earlier bases alone reach it. Otherwise it lists the base's trips, as
  far as there are numbers, and then exits with 3 in place of the summary.
- `--base` is refused, with exit code 2 and no output, if it isn't exactly one of the rules' `bases`,
  is given twice, even with the same name, or is given to `get`.
- `--threads` can lower the number of threads, but can't raise it above the number of cores.
