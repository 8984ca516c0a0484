// Why each trip is numbered once, however the pieces are cut, and whichever of them overrun.
part of census

spec fn Job.first(self, network: Network) -> Int {
  match self {
    :uncut(stretch) | :piece(stretch) => stretch.first(network)
    :counted(tally) => tally.counted.first
  }
}

spec fn Job.end(self, network: Network) -> Int {
  match self {
    :uncut(stretch) | :piece(stretch) => stretch.end(network)
    :counted(tally) => if tally.overrun is some(rest) {
      rest.end(network)
    } else {
      tally.counted.end
    }
  }
}

spec fn Job.is_sound(self, network: Network, covered: BitSet) -> Bool {
  opaque
  match self {
    :uncut(stretch) | :piece(stretch) => stretch.is_in(network)
    :counted(tally) => tally.is_sound(network, covered)
  }
}

// Its legs are in its own set, or have been moved to the census's.
spec fn Tally.is_sound(self, network: Network, covered: BitSet) -> Bool {
  0 <= @counted.first <= @counted.end <= all_trips(network).size
    and are_loose_pages(network, @pages, @counted.first, @counted.end)
    and has_only_taken(network, @covered)
    and (has_all_taken(network, @covered, @counted.first, @counted.end)
      or has_all_taken(network, covered, @counted.first, @counted.end))
    and if @overrun is some(rest) {
      rest.is_in(network) and rest.first(network) == @counted.end
    } else {
      true
    }
}

spec fn are_loose_pages(network: Network, pages: [LoosePage], first: Int, end: Int) -> Bool {
  (if pages.last() is some(last) { last.end(network) } else { first }) == end
    and every i, page in pages {
      is_node(network, page.start)
        and page.trips >= 1
        and page.end(network) <= end
        and trips_before(network, page.start)
          == if i == 0 { first } else { pages[i - 1].end(network) }
    }
}

spec fn LoosePage.end(self, network: Network) -> Int { trips_before(network, @start) + @trips }

spec fn has_only_taken(network: Network, covered: BitSet) -> Bool {
  opaque
  every leg_id: LegId {
    if covered.has(leg_id) { is_taken(network, leg_id, 0, all_trips(network).size) }
  }
}

spec fn has_all_taken(network: Network, covered: BitSet, start: Int, end: Int) -> Bool {
  opaque
  every i, trip in all_trips(network) {
    if start <= i < end {
      every leg_id in trip { covered.has(leg_id) }
    }
  }
}

spec fn is_subset(part: BitSet, whole: BitSet) -> Bool {
  every leg_id: LegId {
    if part.has(leg_id) { whole.has(leg_id) }
  }
}

// The jobs follow one another, and hold the trips from `start` up to `end`. Positions past `enough`
// make no difference, so a piece needn't be counted beyond there.
spec fn are_jobs(
  network: Network,
  covered: BitSet,
  enough: Int,
  jobs: [Job],
  start: Int,
  end: Int,
) -> Bool {
  end_of(network, enough, jobs, start) == end and every i, job in jobs {
    job.is_sound(network, covered)
      and start <= min(job.first(network), enough)
      and min(job.first(network), enough)
        == if i == 0 { start } else { min(jobs[i - 1].end(network), enough) }
  }
}

spec fn end_of(network: Network, enough: Int, jobs: [Job], start: Int) -> Int {
  if jobs.last() is some(last) { min(last.end(network), enough) } else { start }
}

proof fn Job.runs_forward(self, network: Network, covered: BitSet) {
  require @is_sound(network, covered)
  claim 0 <= @first(network) <= @end(network) <= all_trips(network).size

  if self is :uncut(stretch) { stretch.runs_forward(network) }
  if self is :piece(stretch) { stretch.runs_forward(network) }
  if self is :counted(tally) and tally.overrun is some(rest) { rest.runs_forward(network) }
}

proof fn Job.allows_more_covered(self, network: Network, covered: BitSet, more: BitSet) {
  require @is_sound(network, covered), is_subset(covered, more)
  claim @is_sound(network, more)
}

proof fn cover_more(network: Network, covered: BitSet, more: BitSet, start: Int, end: Int) {
  require is_subset(covered, more)
  claim if has_all_taken(network, covered, start, end) { has_all_taken(network, more, start, end) }
}

proof fn taken_exactly(network: Network, covered: BitSet, start: Int, end: Int) {
  require 0 <= start,
    every leg_id: LegId { covered.has(leg_id) == is_taken(network, leg_id, start, end) }
  claim has_only_taken(network, covered) and has_all_taken(network, covered, start, end)
}
