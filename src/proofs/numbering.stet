// What the list of trips has, and where.
part of numbering

pub proof fn next_endings(network: Network, chain: [LegId], next: LegId) {
  require next < network.legs.size
  claim endings_before(network, chain, next + 1)
    == endings_before(network, chain, next)
      + endings(network, chain + [next]).map(rest => [next] + rest)

  if not keeps_rules(network, chain + [next]) {
    broken_chains_end_nowhere(network, chain + [next], network.legs.size)
  }
}

pub proof fn broken_chains_end_nowhere(network: Network, chain: [LegId], end: Int) {
  require not keeps_rules(network, chain), end <= network.legs.size
  decreases end
  claim endings_before(network, chain, end).is_empty()

  if end > 0 { broken_chains_end_nowhere(network, chain, end - 1) }
}

pub proof fn endings_are_exact(network: Network, chain: [LegId], ending: [LegId]) {
  claim endings(network, chain).has(ending) == is_allowable(network, chain + ending)

  early_endings_are_exact(network, chain, ending, network.legs.size)
  if ending.size > 0 and is_allowable(network, chain + ending) {
    allowable.chains_run_forward(network, chain + ending)
  }
}

proof fn early_endings_are_exact(network: Network, chain: [LegId], ending: [LegId], end: Int) {
  require 0 <= end <= network.legs.size
  decreases (ending.size, end)
  claim endings_before(network, chain, end).has(ending)
    == (is_allowable(network, chain + ending) and (ending.is_empty() or ending[0] < end))

  if end == 0 { return }

  next = u32(end - 1)
  next_endings(network, chain, next)
  early_endings_are_exact(network, chain, ending, next)
  prefixed_has(next, endings(network, chain + [next]), ending)
  if ending.size > 0 and ending[0] == next {
    rest = ending[1..]
    early_endings_are_exact(network, chain + [next], rest, network.legs.size)
    if rest.size > 0 and is_allowable(network, chain + ending) {
      allowable.chains_run_forward(network, chain + ending)
    }
  }
}

proof fn prefixed_has(first: LegId, rests: [Chain], chain: [LegId]) {
  claim rests.map(rest => [first] + rest).has(chain)
    == (chain.size > 0 and chain[0] == first and rests.has(chain[1..]))
}

pub proof fn endings_are_in_order(network: Network, chain: [LegId], end: Int) {
  require 0 <= end <= network.legs.size
  decreases (time_left(network, chain), end)
  claim endings_before(network, chain, end).strictly_sorted((a, b) => precedes(a, b))
  claim every ending in endings_before(network, chain, end) { ending.is_empty() or ending[0] < end }

  if end == 0 { return }
  next = u32(end - 1)
  endings_are_in_order(network, chain, next)
  if keeps_rules(network, chain + [next]) {
    endings_are_in_order(network, chain + [next], network.legs.size)
    join_in_order(endings_before(network, chain, next), next, endings(network, chain + [next]))
  }
}

proof fn join_in_order(earlier: [Chain], next: LegId, rests: [Chain]) {
  require earlier.strictly_sorted((a, b) => precedes(a, b))
  require rests.strictly_sorted((a, b) => precedes(a, b))
  require every ending in earlier { ending.is_empty() or ending[0] < next }
  claim (earlier + rests.map(rest => [next] + rest)).strictly_sorted((a, b) => precedes(a, b))
}

pub proof fn endings_grow(network: Network, chain: [LegId], end: Int, later_end: Int) {
  require 0 <= end <= later_end <= network.legs.size
  decreases later_end
  claim endings_before(network, chain, end).is_prefix_of(endings_before(network, chain, later_end))

  if end < later_end { endings_grow(network, chain, end, later_end - 1) }
}

// The trips that begin with a chain are next to each other in the list.
pub proof fn trips_below(network: Network, chain: [LegId]) {
  require every leg_id in chain { leg_id < network.legs.size }
  decreases chain.size

  spec first = trips_before(network, chain)
  claim first + endings(network, chain).size <= all_trips(network).size
  claim every i, ending in endings(network, chain) {
    all_trips(network)[first + i] == chain + ending
  }

  if chain.is_empty() { return }
  (earlier, last) = (chain[..chain.size - 1], chain[chain.size - 1])
  trips_below(network, earlier)
  next_endings(network, earlier, last)
  endings_grow(network, earlier, last + 1, network.legs.size)
}

pub proof fn pass_child(network: Network, chain: [LegId], next: LegId) {
  require next < network.legs.size
  claim trips_before(network, chain + [next]) == trips_up_to(network, chain, next)
  claim trips_up_to(network, chain, next + 1)
    == trips_up_to(network, chain, next) + endings(network, chain + [next]).size

  next_endings(network, chain, next)
}

pub proof fn pass_dead_ends(network: Network, chain: [LegId], start: Int, end: Int) {
  require 0 <= start <= end, every next in start..end { is_dead_end(network, chain, next) }
  decreases end
  claim trips_up_to(network, chain, start) == trips_up_to(network, chain, end)

  if start < end {
    prove is_dead_end(network, chain, end - 1)
    pass_dead_ends(network, chain, start, end - 1)
  }
}

// A chain that has endings can be made into an allowable trip.
pub proof fn take_an_ending(network: Network, chain: [LegId]) {
  spec found = endings(network, chain)
  claim found.is_empty()
    or (is_allowable(network, chain + found[0]) and keeps_rules(network, chain))

  if found.size > 0 { endings_are_exact(network, chain, found[0]) }
}

pub proof fn same_endings(network: Network, a: [LegId], b: [LegId]) {
  require every ending in endings(network, a) { is_allowable(network, b + ending) }
  require every ending in endings(network, b) { is_allowable(network, a + ending) }
  claim endings(network, a) == endings(network, b)

  prove every ending in endings(network, a) { endings(network, b).has(ending) } by {
    endings_are_exact(network, b, ending)
  }

  // With this the two lists have the same members, and both are in order.
  prove every ending in endings(network, b) { endings(network, a).has(ending) } by {
    endings_are_exact(network, a, ending)
  }

  endings_are_in_order(network, a, network.legs.size)
  endings_are_in_order(network, b, network.legs.size)
  same_members_sorted(endings(network, a), endings(network, b), (x, y) => precedes(x, y))
}

// Two chains that start alike are ordered by what comes next.
pub proof fn precedes_at(a: [LegId], b: [LegId], same: Int) {
  require 0 <= same <= min(a.size, b.size), a[..same] == b[..same]
  decreases same
  claim if same == a.size or same == b.size {
    precedes(a, b) == (same < b.size)
  } else {
    a[same] == b[same] or precedes(a, b) == (a[same] < b[same])
  }

  if same > 0 { precedes_at(a[1..], b[1..], same - 1) }
}

pub proof fn beginnings_precede(a: [LegId], size: Int, b: [LegId]) {
  require 0 <= size <= a.size, precedes(a, b)
  decreases size
  claim precedes(a[..size], b)

  if size > 0 and a[0] == b[0] { beginnings_precede(a[1..], size - 1, b[1..]) }
}

// A chain's place in the list is among the trips that start with any beginning of it.
pub proof fn place_by_beginning(network: Network, chain: [LegId], size: Int) {
  spec beginning = chain[..size]

  require 0 <= size <= chain.size, every leg_id in chain { leg_id < network.legs.size }
  decreases chain.size

  claim trips_before(network, beginning) <= trips_before(network, chain)
  claim trips_before(network, chain) + endings(network, chain).size
    <= trips_before(network, beginning) + endings(network, beginning).size

  if size == chain.size { return }
  (earlier, last) = (chain[..chain.size - 1], chain[chain.size - 1])
  pass_child(network, earlier, last)
  place_by_beginning(network, earlier, size)
  endings_grow(network, earlier, last + 1, network.legs.size)
}

// The chains have at least `same` legs in common at their starts.
pub proof fn places_are_in_order(network: Network, a: [LegId], b: [LegId], same: Int) {
  require keeps_rules(network, a), keeps_rules(network, b), precedes(a, b)
  require 0 <= same <= min(a.size, b.size), a[..same] == b[..same]
  decreases a.size - same
  claim trips_before(network, a) <= trips_before(network, b)

  allowable.chains_run_forward(network, a)
  allowable.chains_run_forward(network, b)
  precedes_at(a, b, same)
  if same == a.size {
    // Here b extends a, so it's among the trips below a.
    prove b[..same] == a
    place_by_beginning(network, b, same)
    return
  }

  if a[same] == b[same] {
    places_are_in_order(network, a, b, same + 1)
  } else {
    // They part here, and all the trips below an earlier child come before a later one's.
    place_by_beginning(network, a, same + 1)
    place_by_beginning(network, b, same + 1)
    pass_child(network, a[..same], a[same])
    pass_child(network, a[..same], b[same])  // The later child's trips start after those.
    endings_grow(network, a[..same], a[same] + 1, b[same])
  }
}

pub proof fn visit_node(network: Network, node: [LegId]) {
  require keeps_rules(network, node)
  claim trips_up_to(network, node, 0)
    == trips_before(network, node) + Int(is_allowable(network, node))
  claim if is_allowable(network, node) {
    all_trips(network).get(trips_before(network, node)) == node
  }

  allowable.chains_run_forward(network, node)
  endings_grow(network, node, 0, network.legs.size)
  trips_below(network, node)
}

// The trips whose first legs are from `start` up to `end` are next to each other in the list.
pub proof fn trips_between(network: Network, start: Int, end: Int) {
  spec first = trips_up_to(network, [], start)
  spec after = trips_up_to(network, [], end)

  require 0 <= start <= end <= network.legs.size
  decreases end

  claim first <= after <= all_trips(network).size
  claim every i, trip in all_trips(network) {
    if first <= i < after { trip.size > 0 and start <= trip[0] < end }
  }

  endings_grow(network, [], end, network.legs.size)
  if start == end { return }
  trips_between(network, start, end - 1)
  trips_below(network, [u32(end - 1)])
}

proof fn count_span(network: Network, base: Airport, trips: [Chain], span: Span) {
  require 0 <= span.first <= span.end
  require every i, trip in trips {
    (span.first <= i < span.end) == (first_leg(network, trip).from == base)
  }

  decreases trips.size
  claim trips.count(trip => first_leg(network, trip).from == base)
    == min(span.end, trips.size) - min(span.first, trips.size)

  if trips.size > 0 { count_span(network, base, trips[..trips.size - 1], span) }
}
