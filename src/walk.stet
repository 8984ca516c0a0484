// The search tree, and a plain depth-first walk of it.
//
// Each node of the search tree is a sequence of flights that leaves a base and keeps within the
// rules, and that might still get home in time. Its children add one more flight. A node that's
// back at its base is a trip. A Walk visits a node before its children, and takes those in the
// order of their ids. It visits every node, so it's only used to cut the tree into pieces, and
// search.stet goes through the same nodes to count and write the trips.
import ./allowance { Allowance }
import ./homeward { Outlook }
import ./network { Airport, FlightId, Network }
import ./timetable { Time }

// All that a search reads. Threads share one, and each has its own Walk or Search.
pub type Tree {
  pub readonly network: Network,
  pub readonly outlooks: List<List<Outlook>>,
  // A search scans these by vectors. They have each flight's landing, and a time that's no later
  // than the landing of any flight that it connects to.
  pub readonly arrival_times: List<Time>,
  pub readonly onward_arrivals: List<Int>,
  landings: List<List<Time>>,  // Each base's list has the times that flights land there, in order.
}

pub fn Tree.new(take network: Network) -> Tree {
  var landings = List.filled(network.rules.bases.size, List<Time>())
  for leg in network.legs {
    if leg.to < landings.size { landings[leg.to].push(leg.arrives) }
  }

  for edit times in landings {
    times.sort_by_int(time => time)
    times.dedup()
  }

  outlooks = homeward.outlooks(network)
  arrival_times = network.legs.map(leg => leg.arrives)
  onward_arrivals = onward_arrivals_of(network)
  Tree { network, outlooks, arrival_times, onward_arrivals, landings }
}

fn onward_arrivals_of(network: Network) -> List<Int> {
  // Each item is the first landing of that flight and those after it from the same airport.
  legs = network.legs
  var soonest = legs.map(leg => leg.arrives)
  for flight in reverse 1..legs.size {
    if legs[flight - 1].from == legs[flight].from {
      soonest[flight - 1] = min(soonest[flight - 1], soonest[flight])
    }
  }

  legs.map(leg => if leg.connections.is_empty() {
    Int.max_value()
  } else {
    soonest[leg.connections.start]
  })
}

// What a crew has as it reports for a trip that starts with this flight. Its deadline is brought
// forward to the last landing at its base that it could make, so that the flights of a bank tend
// to share one.
pub fn Tree.allowance_for(self, first: FlightId) -> Allowance {
  leg = @network.legs[first]
  fresh = Allowance.for_trip(@network.rules, leg.departs)
  times = @landings[leg.from]
  in_time = times.partition_point(time => time <= fresh.trip_deadline)
  if in_time == 0 { return fresh }
  trip_deadline = times[in_time - 1]
  Allowance { ..fresh, trip_deadline, duty_deadline: min(fresh.duty_deadline, trip_deadline) }
}

// Returns the first flight after this one that starts trips with another base or deadline, or
// that's `most` after it.
pub fn Tree.end_of_kind(self, first: FlightId, most: Int) -> FlightId {
  (base, deadline) = (@network.legs[first].from, @allowance_for(first).trip_deadline)
  var next = first + 1
  while next < min(first + most, @network.base_departures.end)
      and @network.legs[next].from == base
      and @allowance_for(next).trip_deadline == deadline {
    next += 1
  }

  next
}

// Returns the first step of the first node at the top of the tree whose flight is `first` or later.
pub fn Tree.start_from(self, first: FlightId) -> Step? {
  for flight in first..@network.base_departures.end {
    leg = @network.legs[flight]
    fresh = @allowance_for(flight)
    if @is_open(leg.from, flight, fresh) {
      return Step {
        flight,
        follows_rest: false,
        left: fresh.after_flight(leg.departs, leg.arrives),
      }
    }
  }

  none
}

// Tests whether a crew from `base` that has this much left should try the flight.
pub inline fn Tree.is_open(self, base: Airport, flight: FlightId, left: Allowance) -> Bool {
  leg = @network.legs[flight]
  if not left.covers(leg.departs, leg.arrives) { return false }
  after = left.after_flight(leg.departs, leg.arrives)
  outlook = @outlooks[base][flight]
  leg.to == base
    or outlook.allows_connection(leg.arrives, after)
    or outlook.allows_rest(leg.arrives, after)
}

inline fn Tree.is_open_after_rest(self, base: Airport, flight: FlightId, left: Allowance) -> Bool {
  @is_open(base, flight, left.after_rest(@network.rules, @network.legs[flight].departs))
}

// Calls visit with each flight that can follow the step, and whether a rest comes first. It goes
// from the last to the first, which suits a stack.
pub inline fn Tree.each_child(self, base: Airport, step: Step, visit: fn(FlightId, Bool)) {
  Step { flight: parent, left, .. } = step
  (outlook, arrives) = (@outlooks[base][parent], @network.legs[parent].arrives)
  if outlook.allows_rest(arrives, left) {
    all_after_rest = @network.legs[parent].after_rest_for(base, @network.rules)
    after_rest = @network.leaving_before(all_after_rest, left.trip_deadline)
    for flight in reverse after_rest.start..after_rest.end {
      if @is_open_after_rest(base, flight, left) { visit(flight, true) }
    }
  }

  if outlook.allows_connection(arrives, left) {
    connections = @network.legs[parent].connections_for(base, @network.rules)
    for flight in reverse connections.start..connections.end {
      if @is_open(base, flight, left) { visit(flight, false) }
    }
  }
}

pub inline fn Tree.step_after(self, step: Step, flight: FlightId, follows_rest: Bool) -> Step {
  leg = @network.legs[flight]
  before = if follows_rest { step.left.after_rest(@network.rules, leg.departs) } else { step.left }
  Step { flight, follows_rest, left: before.after_flight(leg.departs, leg.arrives) }
}

// A node's flights, which are enough to find it again.
pub type Node = List<FlightId>

// One flight of the sequence, and what the crew has left after it.
pub data Step { flight: FlightId, follows_rest: Bool, left: Allowance }

// A node that's still to be visited, whose parent is the first `depth` steps.
data Branch { flight: FlightId, follows_rest: Bool, depth: u32 }

pub type Walk {
  pub readonly steps: List<Step> = [],
  pub readonly base: Airport = 0,
  pending: List<Branch> = [],  // The last of these is the next to be visited.
}

// Returns a walk that's at the first node, if there is one.
pub fn Walk.first(tree: Tree) -> Walk? {
  var walk = Walk {}
  if walk.start_from(tree, 0) { walk } else { none }
}

// Returns a walk that's at the node, just as if it had come from the first.
pub fn Walk.at(tree: Tree, node: Node) -> Walk {
  var walk = Walk {}
  if not walk.start_from(tree, node[0]) { panic("a Node comes from a walk of the same tree") }
  for flight in node[1..] {
    walk.add_children(tree)
    loop {
      branch = walk.pending.pop() else panic("a Node comes from a walk of the same tree")
      if branch.flight == flight {
        walk.enter(tree, branch)
        break
      }
    }
  }

  walk
}

pub fn Walk.node(self) -> Node { @steps.map(step => step.flight) }

pub inline fn Walk.is_at(self, node: Node) -> Bool {
  @last_step().flight == node[node.size - 1] and @steps.size == node.size and @leads_to(node)
}

// Tests whether the node is this one or is somewhere below it.
pub fn Walk.leads_to(self, node: Node) -> Bool {
  if node.size < @steps.size { return false }
  for i, step in @steps {
    if step.flight != node[i] { return false }
  }

  true
}

pub inline fn Walk.last_step(self) -> Step { @steps[@steps.size - 1] }

pub inline fn Walk.is_trip(self, tree: Tree) -> Bool {
  tree.network.legs[@last_step().flight].to == @base
}

// Moves to the next node, and returns false if there's none.
pub inline fn Walk.advance(edit self, tree: Tree) -> Bool {
  @add_children(tree)
  @skip(tree)
}

// Moves to the next node that isn't below this one, and returns false if there's none.
pub inline fn Walk.skip(edit self, tree: Tree) -> Bool {
  branch = @pending.pop() else return @start_from(tree, @steps[0].flight + 1)
  @enter(tree, branch)
  true
}

// Moves to the first node at the top of the tree whose flight is `first` or later.
fn Walk.start_from(edit self, tree: Tree, first: FlightId) -> Bool {
  step = tree.start_from(first) else return false
  @base = tree.network.legs[step.flight].from
  @steps.clear()
  @steps.push(step)
  true
}

inline fn Walk.add_children(edit self, tree: Tree) {
  depth = u32(@steps.size)
  tree.each_child(@base, @last_step(), (flight, follows_rest) => {
    @pending.push(Branch { flight, follows_rest, depth })
  })
}

inline fn Walk.enter(edit self, tree: Tree, branch: Branch) {
  @steps.truncate(branch.depth)
  @steps.push(tree.step_after(@last_step(), branch.flight, branch.follows_rest))
}
