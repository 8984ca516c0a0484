# Notes

## Open questions
- **May a trip touch its own base on the way?** SPEC.md doesn't say. By default a crew may connect
  there, but a rest there ends the trip, since what follows is listed as a trip of its own. The rule
  `at_base` chooses either of the other readings.
- **Which duty and rest rules?** SPEC.md names none, so the rules file has the usual fixed limits.
  There are none that vary with the time of day or the length of the last duty, and crews never
  ride as passengers. Does the airline need those?
- **How closely must the threads follow SPEC.md's method?** It says to estimate subtree sizes and
  split the large ones among threads. `list` has exact sizes to split by, and uses one thread while
  its reader is the limit, since more were slower. `count` and `get` split between first flights,
  and sample estimates only for a piece that turns out to be large. Is that close enough?
- **Do rules with no real limit on a duty have to be quick?** Time then grows with the number of
  chains in one duty, even if none of them gets home. Pruning tests time and rests separately, so it
  misses a crew whose quick way home takes too many rests while its other way is too slow. A duty of
  40 such flights takes 7 s of processor time to find no trips. Exact pruning would need a figure
  for each flight, base and number of rests, and so more memory.
- **Can a trip have hundreds of duties?** A search gives up speed to keep its memory small. So with
  a year of flights, no `max_trip` and `max_duties = 500`, `count` stalls where it should refuse.
  The alternative is over 1 GB a thread.

## What must always hold
1. Every listed trip connects airport to airport, and ends at the base that it left.
2. Every listed trip obeys every limit that was supplied.
3. No allowable trip is missed, and none is listed twice.
4. A trip's number gives the same flights at any thread count, whether it's listed or fetched.
5. A flight is reported as uncovered exactly when no allowable trip has it.
6. Memory doesn't grow with the number of trips.

## Other rules
- The timetable doesn't repeat, so a trip has to begin and end within its dates.
- A flight may land where it took off. From a base, that's a trip of one flight.
- Names are compared exactly, so `mem` isn't `MEM`.
- A base that no flight leaves gets a warning on standard error, and the run goes on.
- A rule that's unknown, given twice, or has its minimum above its maximum is refused.
- Both files are UTF-8, with lines that end in LF or CR LF. A lone CR or any other line break in the
  middle of a line of rules is refused, even in a comment.
- A timetable is refused if two columns have the same name, even if both would be ignored.
- Uncovered flights are listed by departure time and then name, and don't change the exit code.
- `get` prints nothing unless every number that it's given exists.
- `count` refuses, with exit code 2, if there are 2^63 - 1 trips or more. `get` and `list` still
  work on such a timetable.
- `--threads` can lower the number of threads, but can't raise it above the number of cores.
