// Counts the trips that a search comes to, and notes which flights they cover.
part proofs/counter

import bitset { BitSet }
import ./allowable
import ./memo { Summary, unknown }
import ./network { LegId, Network }
import ./numbering { all_trips, is_taken, trips_before, trips_up_to }
import ./visitor { Children, Subtree, Summaries, Trail, Visitor, subtree_of }
import ./walk { Tree }

// Subtrees are added up this many at a time, in a vector.
const lanes = 8

// Its summary of a subtree is the number of trips there.
pub type Counter {
  pub readonly trips: Int = 0,
  pub most: Int,  // It refuses any trip after this many.
  // A leg is added as the search leaves it. A subtree that's taken whole was left before.
  pub readonly covered: BitSet = BitSet.new(),
  pub readonly way: ProofOnly<Trail>,
}

// Returns a counter for a search that starts at this node.
pub fn Counter.new(tree: Tree, start: [LegId], most: Int) -> Counter {
  proved require allowable.keeps_rules(tree.network, start) and most >= 0
  claim result.is_sound(tree.network) and result.trips == 0 and result.most == most
  claim result.way == Trail { skipped: trips_before(tree.network, start) }

  counter = Counter { most, way: proof_only(Trail { skipped: trips_before(tree.network, start) }) }
  proof {
    allowable.chains_run_forward(tree.network, start)
    numbering.trips_below(tree.network, start)
  }

  counter
}

// Once the search has left every node, the covered legs are exactly those of the counted trips.
pub proof fn Counter.covers_its_trips(self, network: Network) {
  require @is_sound(network)

  spec start = @way.skipped
  spec end = @way.skipped + @trips
  claim 0 <= start <= end <= all_trips(network).size
  claim if @way.path.is_empty() {
    every leg_id: LegId {
      @covered.has(leg_id) == is_taken(network, leg_id, start, end)
    }
  }
}

pub Counter is Visitor {
  spec fn trail(self) -> Trail { @way }
  spec fn passed(self) -> Int { @trips }
  spec fn is_full(self) -> Bool { @trips == @most }
  spec fn has_same_task(self, earlier: Counter) -> Bool { @most == earlier.most }

  spec fn is_sound(self, network: Network) -> Bool {
    0 <= @trips <= @most and is_covering(network, @way, @trips, @covered)
  }

  spec fn recalls(self, _network: Network, summary: Summary, subtree: Subtree) -> Bool {
    summary == unknown or is_summed_up(@covered, summary, subtree)
  }

  fn forget(edit self, _tree: Tree) {}

  fn enter(edit self, _tree: Tree, _depth: Int, leg_id: LegId, _follows_rest: Bool) -> Int {
    @way = proof_only(@way.down_to(leg_id, @trips))
    @trips
  }

  fn visit_trip(edit self, tree: Tree, _depth: Int) -> Bool {
    if @trips == @most { return false }
    @trips += 1
    true
  }

  inline fn take_subtrees<S: Summaries>(
    edit self,
    tree: Tree,
    children: Children,
    summaries: S,
  ) -> Int {
    var room = @most - @trips, taken = 0
    while taken + lanes <= children.count {
      invariant 0 <= room <= @most - @trips and 0 <= taken <= children.count
      invariant @could_take(tree.network, children, taken, @most - room)

      var bits = 0, sum = 0
      for lane in 0..lanes {
        invariant if 0 <= bits <= Int.max_value() / lanes {
          0 <= sum <= lane * (Int.max_value() / lanes)
            and @could_take(tree.network, children, taken + lane, @most - room + sum)
        }

        trips = summaries.of(taken + lane)
        proof @take_one_more(tree.network, children, taken + lane, @most - room + sum, trips)
        prove if 0 <= (bits | trips) {
          0 <= bits <= (bits | trips) and 0 <= trips <= (bits | trips)
        } by bits

        bits |= trips
        sum +%= trips
      }

      // The bits show that none is unknown, and that none is large enough for the sum to wrap.
      if not (0 <= bits <= Int.max_value() / lanes and sum <= room) { break }
      room -= sum
      taken += lanes
    }

    while taken < children.count {
      invariant 0 <= room <= @most - @trips and 0 <= taken <= children.count
      invariant @could_take(tree.network, children, taken, @most - room)

      trips = summaries.of(taken)
      proof @take_one_more(tree.network, children, taken, @most - room, trips)
      if not (0 <= trips <= room) { break }
      room -= trips
      taken += 1
    }

    @trips = @most - room
    taken
  }

  fn leave(edit self, _tree: Tree, leg_id: LegId, mark: Int) {
    if @trips > mark { @covered.add(leg_id) }
    @way = proof_only(@way.up())
  }

  fn leave_whole(edit self, tree: Tree, _depth: Int, leg_id: LegId, mark: Int) -> Summary {
    spec node = @way.path
    @leave(tree, leg_id, mark)
    proof whole_subtrees_are_covered(tree.network, @way, node, @trips, @covered)
    @trips - mark
  }
}
