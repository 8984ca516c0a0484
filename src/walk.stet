// The depth-first search.
//
// Each node of the search tree is a sequence of flights that leaves a base and keeps within the
// rules, and that might still get home in time. Its children add one more flight. A node that's
// back at its base is a trip. A Walk visits a node before its children, and takes those in the
// order of their ids.
import ./allowance { Allowance }
import ./homeward { WaysHome }
import ./network { Airport, FlightId, Network }

// All that a search reads. Threads share one, and each has its own Walk.
pub type Tree { pub readonly network: Network, ways_home: List<WaysHome> }

pub fn Tree.new(take network: Network) -> Tree {
  ways_home = homeward.ways_home(network)
  Tree { network, ways_home }
}

// Tests whether a crew from `base` that has this much left should try the flight.
inline fn Tree.is_open(self, base: Airport, flight: FlightId, left: Allowance) -> Bool {
  leg = @network.legs[flight]
  left.covers(leg.departs, leg.arrives) & @ways_home[base].by_flight[flight].is_within(left)
}

// One flight of the sequence, and what the crew has left after it.
pub data Step { flight: FlightId, follows_rest: Bool, left: Allowance }

// A node that's still to be visited, whose parent is the first `depth` steps.
data Branch { flight: FlightId, follows_rest: Bool, depth: u32 }

pub type Walk {
  pub readonly steps: List<Step> = [],
  base: Airport = 0,
  pending: List<Branch> = [],  // The last of these is the next to be visited.
}

// Returns a walk that's at the first node, if there is one.
pub fn Walk.first(tree: Tree) -> Walk? {
  var walk = Walk {}
  if walk.start_from(tree, 0) { walk } else { none }
}

pub inline fn Walk.last_step(self) -> Step { @steps[@steps.size - 1] }

pub inline fn Walk.is_trip(self, tree: Tree) -> Bool {
  tree.network.legs[@last_step().flight].to == @base
}

// Moves to the next node, and returns false if there's none.
pub inline fn Walk.advance(edit self, tree: Tree) -> Bool {
  @add_children(tree)
  branch = @pending.pop() else return @start_from(tree, @steps[0].flight + 1)
  @enter(tree, branch)
  true
}

// Moves to the first node at the top of the tree whose flight is `first` or later.
fn Walk.start_from(edit self, tree: Tree, first: FlightId) -> Bool {
  for flight in first..tree.network.base_departures.end {
    leg = tree.network.legs[flight]
    fresh = Allowance.for_trip(tree.network.rules, leg.departs)
    if not tree.is_open(leg.from, flight, fresh) { continue }
    @base = leg.from
    @steps.clear()
    @steps.push(Step {
      flight,
      follows_rest: false,
      left: fresh.after_flight(leg.departs, leg.arrives),
    })

    return true
  }

  false
}

// Adds the children in reverse, so that the first is on top.
inline fn Walk.add_children(edit self, tree: Tree) {
  Step { flight: parent, left, .. } = @last_step()
  depth = u32(@steps.size)

  if left.rests > 0 {
    after_rest = tree.network.legs[parent].after_rest_for(@base, tree.network.rules)
    for flight in reverse after_rest.start..after_rest.end {
      rested = left.after_rest(tree.network.rules, tree.network.legs[flight].departs)
      if tree.is_open(@base, flight, rested) {
        @pending.push(Branch { flight, follows_rest: true, depth })
      }
    }
  }

  if tree.ways_home[@base].by_connection[parent].is_within(left) {
    connections = tree.network.legs[parent].connections_for(@base, tree.network.rules)
    for flight in reverse connections.start..connections.end {
      if tree.is_open(@base, flight, left) {
        @pending.push(Branch { flight, follows_rest: false, depth })
      }
    }
  }
}

inline fn Walk.enter(edit self, tree: Tree, branch: Branch) {
  Branch { flight, follows_rest, depth } = branch
  @steps.truncate(depth)
  leg = tree.network.legs[flight]
  left = @last_step().left
  before = if follows_rest { left.after_rest(tree.network.rules, leg.departs) } else { left }
  @steps.push(Step { flight, follows_rest, left: before.after_flight(leg.departs, leg.arrives) })
}
