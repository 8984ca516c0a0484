// The depth-first search.
//
// Each node of the search tree is a sequence of flights that leaves a base and keeps within the
// rules, and its children add one more flight. A node that's back at its base is a trip. A Walk
// visits a node before its children, and takes those in the order of their ids.
import ./allowance { Allowance }
import ./network { Airport, FlightId, Network }

// One flight of the sequence, and what the crew has left after it.
pub data Step { flight: FlightId, follows_rest: Bool, left: Allowance }

// A node that's still to be visited, whose parent is the first `depth` steps.
data Branch { flight: FlightId, follows_rest: Bool, depth: u32 }

pub type Walk {
  pub readonly steps: List<Step> = [],
  base: Airport = 0,
  pending: List<Branch> = [],  // The last of these is the next to be visited.
}

// Returns a walk that's at the first node, if there is one.
pub fn Walk.first(network: Network) -> Walk? {
  var walk = Walk {}
  if walk.start_from(network, 0) { walk } else { none }
}

pub inline fn Walk.last_step(self) -> Step { @steps[@steps.size - 1] }

pub inline fn Walk.is_trip(self, network: Network) -> Bool {
  network.legs[@last_step().flight].to == @base
}

// Moves to the next node, and returns false if there's none.
pub inline fn Walk.advance(edit self, network: Network) -> Bool {
  @add_children(network)
  branch = @pending.pop() else return @start_from(network, @steps[0].flight + 1)
  @enter(network, branch)
  true
}

// Moves to the first node at the top of the tree whose flight is `first` or later.
fn Walk.start_from(edit self, network: Network, first: FlightId) -> Bool {
  for flight in first..network.base_departures.end {
    leg = network.legs[flight]
    fresh = Allowance.for_trip(network.rules, leg.departs)
    if not fresh.covers(leg.departs, leg.arrives) { continue }
    @base = leg.from
    @steps.clear()
    @steps.push(Step {
      flight,
      follows_rest: false,
      left: fresh.after_flight(leg.departs, leg.arrives),
    })

    return true
  }

  false
}

// Adds the children in reverse, so that the first is on top.
inline fn Walk.add_children(edit self, network: Network) {
  Step { flight: parent, left, .. } = @last_step()
  depth = u32(@steps.size)

  after_rest = network.legs[parent].after_rest_for(@base, network.rules)
  for flight in reverse after_rest.start..after_rest.end {
    leg = network.legs[flight]
    if left.after_rest(network.rules, leg.departs).covers(leg.departs, leg.arrives) {
      @pending.push(Branch { flight, follows_rest: true, depth })
    }
  }

  connections = network.legs[parent].connections_for(@base, network.rules)
  for flight in reverse connections.start..connections.end {
    leg = network.legs[flight]
    if left.covers(leg.departs, leg.arrives) {
      @pending.push(Branch { flight, follows_rest: false, depth })
    }
  }
}

inline fn Walk.enter(edit self, network: Network, branch: Branch) {
  Branch { flight, follows_rest, depth } = branch
  @steps.truncate(depth)
  leg = network.legs[flight]
  left = @last_step().left
  before = if follows_rest { left.after_rest(network.rules, leg.departs) } else { left }
  @steps.push(Step { flight, follows_rest, left: before.after_flight(leg.departs, leg.arrives) })
}
