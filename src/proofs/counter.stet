// Why a counter notes exactly the legs of the trips that it counts.
part of counter

// Each leg of each counted trip is covered, or will be when the search leaves it.
spec fn is_covering(network: Network, trail: Trail, trips: Int, covered: BitSet) -> Bool {
  opaque
  trail.skipped >= 0
    and 0 <= trips <= all_trips(network).size - trail.skipped
    and trail.marks.size == trail.path.size
    and (every mark in trail.marks { 0 <= mark <= trips })
    and every leg_id: LegId {
      is_taken(network, leg_id, trail.skipped, trail.skipped + trips)
        == (covered.has(leg_id)
          or any depth, mark in trail.marks { trail.path[depth] == leg_id and mark < trips })
    }
}

spec fn is_summed_up(covered: BitSet, summary: Summary, subtree: Subtree) -> Bool {
  opaque
  summary == subtree.endings.size and every ending in subtree.endings {
    covered.has(subtree.leg_id) and every leg_id in ending { covered.has(leg_id) }
  }
}

proof fn add_trip(network: Network, trail: Trail, trips: Int, covered: BitSet, rest: [LegId]) {
  require is_covering(network, trail, trips, covered), every leg_id in rest { covered.has(leg_id) }
  require all_trips(network).get(trail.skipped + trips) == trail.path + rest
  claim is_covering(network, trail, trips + 1, covered)
}

proof fn add_subtree(
  network: Network,
  trail: Trail,
  trips: Int,
  covered: BitSet,
  subtree: Subtree,
  count: Int,
) {
  require is_covering(network, trail, trips, covered),
    is_summed_up(covered, subtree.endings.size, subtree)
  require 0 <= count <= subtree.endings.size
  require every j, ending in subtree.endings {
    all_trips(network).get(trail.skipped + trips + j) == trail.path + [subtree.leg_id] + ending
  }

  decreases count
  claim is_covering(network, trail, trips + count, covered)

  if count > 0 {
    add_subtree(network, trail, trips, covered, subtree, count - 1)
    rest = [subtree.leg_id] + subtree.endings[count - 1]
    add_trip(network, trail, trips + count - 1, covered, rest)
  }
}

// The counter would be sound if it had taken this many of the children.
spec fn Counter.could_take(
  self,
  network: Network,
  children: Children,
  taken: Int,
  trips: Int,
) -> Bool {
  opaque
  @way.skipped + trips == trips_up_to(network, @way.path, children.first + taken)
    and is_covering(network, @way, trips, @covered)
}

proof fn Counter.take_one_more(
  self,
  network: Network,
  children: Children,
  taken: Int,
  trips: Int,
  summary: Summary,
) {
  spec subtree = children.subtree(network, @way.path, taken)

  require children.are_below(network, @way.path), 0 <= taken < children.count
  require summary == unknown or is_summed_up(@covered, summary, subtree)

  claim summary >= unknown
  claim if summary >= 0 and @could_take(network, children, taken, trips) {
    @could_take(network, children, taken + 1, trips + summary)
  }

  if summary >= 0 and @could_take(network, children, taken, trips) {
    visitor.child_trips(network, children, @way.path, taken)
    add_subtree(network, @way, trips, @covered, subtree, summary)
  }
}

// Once it has left a whole subtree, all of the legs there are covered.
proof fn whole_subtrees_are_covered(
  network: Network,
  trail: Trail,
  node: [LegId],
  trips: Int,
  covered: BitSet,
) {
  spec subtree = subtree_of(network, node)

  require is_covering(network, trail, trips, covered), allowable.keeps_rules(network, node)
  require node == trail.path + [subtree.leg_id]
  require trail.skipped <= trips_before(network, node)
  require trips_before(network, node) + subtree.endings.size == trail.skipped + trips

  claim is_summed_up(covered, subtree.endings.size, subtree)

  allowable.chains_run_forward(network, node)
  numbering.trips_below(network, node)
  prove every j, ending in subtree.endings {
    every i in trail.path.size..node.size + ending.size { covered.has((node + ending)[i]) }
  } by {
    trip = node + ending
    numbering.endings_are_exact(network, node, ending)
    allowable.trips_can_be_flown(network, trip)
    prove all_trips(network)[trips_before(network, node) + j] == trip
    prove is_taken(network, trip[i], trail.skipped, trail.skipped + trips)
  }
}
