// The list of every allowable trip, which gives each its number. It tries every chain of legs,
// with no pruning and nothing remembered. The program doesn't call anything here.
part proofs/numbering

import ./allowable { first_leg, is_allowable, keeps_rules, last_leg }
import ./network { Airport, LegId, Network, no_legs }

// Some legs in a row, which may be a trip or the end of one.
pub type Chain = List<LegId>

// Trip number 1 is the first of these.
pub spec fn all_trips(network: Network) -> [Chain] { endings(network, []) }

// The trips from one position in that list up to another.
pub spec data Span { first: Int, end: Int }

// The list has every allowable trip, and no other. They're in order, so it has none twice.
pub proof fn each_trip_has_one_number(network: Network, trip: [LegId]) {
  claim all_trips(network).has(trip) == is_allowable(network, trip)
  claim all_trips(network).strictly_sorted((a, b) => precedes(a, b))

  endings_are_exact(network, [], trip)
  endings_are_in_order(network, [], network.legs.size)
}

// The number of allowable trips that begin at the base.
pub spec fn count_for(network: Network, base: Airport) -> Int {
  all_trips(network).count(trip => first_leg(network, trip).from == base)
}

// Where those are in the list. With no base, it's the whole list.
pub spec fn span_for(network: Network, base: Airport?) -> Span {
  airport = base else return Span { first: 0, end: all_trips(network).size }
  range = network.departures.get(airport) else no_legs
  Span { first: trips_up_to(network, [], range.start), end: trips_up_to(network, [], range.end) }
}

// A base's span has every trip that begins there, and no other, even if it passes through.
pub proof fn each_base_has_a_span(network: Network, base: Airport) {
  spec span = span_for(network, base)
  claim 0 <= span.first <= span.end <= all_trips(network).size
  claim every i, trip in all_trips(network) {
    (span.first <= i < span.end) == (first_leg(network, trip).from == base)
  }

  claim span.end - span.first == count_for(network, base)

  range = network.departures.get(base) else no_legs
  trips_between(network, 0, range.start)
  trips_between(network, range.start, range.end)
  trips_between(network, range.end, network.legs.size)
  count_span(network, base, all_trips(network), span)
}

// One of the trips from position `start` in the list up to `end` has the leg.
pub spec fn is_taken(network: Network, leg_id: LegId, start: Int, end: Int) -> Bool {
  opaque
  any i, trip in all_trips(network) { start <= i < end and trip.has(leg_id) }
}

// Chains are ordered leg by leg, and one comes before those that extend it.
pub spec fn precedes(a: [LegId], b: [LegId]) -> Bool {
  if a.is_empty() or b.is_empty() { return not b.is_empty() }
  if a[0] != b[0] { a[0] < b[0] } else { precedes(a[1..], b[1..]) }
}

// What can be added to the chain to make an allowable trip. The first is empty if it's one already.
pub spec fn endings(network: Network, chain: [LegId]) -> [Chain] {
  endings_before(network, chain, network.legs.size)
}

// Those of them that are empty, or whose first leg is before `end`.
pub spec fn endings_before(network: Network, chain: [LegId], end: Int) -> [Chain] {
  opaque

  require end <= network.legs.size
  decreases (time_left(network, chain), end)

  if end <= 0 {
    return if is_allowable(network, chain) { [[]] } else { [] }
  }

  next = u32(end - 1)
  earlier = endings_before(network, chain, next)
  if not keeps_rules(network, chain + [next]) { return earlier }
  earlier + endings_before(network, chain + [next], network.legs.size).map(rest => [next] + rest)
}

// Each leg that's added makes this smaller, so a chain can't go on forever.
spec fn time_left(network: Network, chain: [LegId]) -> Int {
  if chain.is_empty() { 1 << 34 } else { (1 << 32) - last_leg(network, chain).arrives }
}

// The number of trips that come before the chain. If it's a trip, its own number is one more.
pub spec fn trips_before(network: Network, chain: [LegId]) -> Int {
  claim result >= 0

  last = chain.last() else return 0
  earlier = chain[..chain.size - 1]
  trips_before(network, earlier)
    + endings_before(network, earlier, min(last, network.legs.size)).size
}

// The same, once a search is past the chain and all that it leads to by legs before `end`.
pub spec fn trips_up_to(network: Network, chain: [LegId], end: Int) -> Int {
  trips_before(network, chain) + endings_before(network, chain, min(end, network.legs.size)).size
}

// No allowable trip begins with the chain and then this leg.
pub spec fn is_dead_end(network: Network, chain: [LegId], next: Int) -> Bool {
  0 <= next < network.legs.size and endings(network, chain + [u32(next)]).is_empty()
}

// A search can start or stop at any such chain.
pub spec fn is_node(network: Network, chain: [LegId]) -> Bool {
  chain.size > 0 and keeps_rules(network, chain)
}
