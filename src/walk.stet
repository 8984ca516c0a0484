// The search tree, and a plain depth-first walk of it.
//
// Each node of the search tree is a sequence of legs that leaves a base and keeps within the
// rules, and that might still get home in time. Its children add one more leg. A node that's
// back at its base is a trip, unless it's all rides. A Walk visits a node before its children, and
// takes those in the order of their ids. It visits every node, so it's only used to cut the tree
// into pieces, and search.stet goes through the same nodes to count and write the trips.
import ./allowable { keeps_rules }
import ./allowance { Allowance }
import ./crew { Crew, is_fair_deadline }
import ./deadlines
import ./homeward { Outlook }
import ./mode { Mode }
import ./network { Airport, LegId, Network }
import ./numbering { endings, is_dead_end }
import ./timetable { Time }

// All that a search reads. Threads share one, and each has its own Walk or Search.
pub type Tree {
  pub readonly network: Network,
  pub readonly outlooks: List<List<Outlook>>,
  // A search scans these by vectors. They have each leg's landing, and whether it's ridden.
  pub readonly arrival_times: List<Time>,
  pub readonly ridden: List<Bool>,
  // Nothing that a leg connects to lands before these times, if it's flown or if it's ridden.
  pub readonly onward_flown: List<Int>,
  pub readonly onward_ridden: List<Int>,  // This is empty if there are no rides.
  pub readonly has_rides: Bool,
  landings: List<List<Time>>,  // Each base's list has the times that legs land there, in order.
}
  claim homeward.are_sound(@outlooks, @network)
  claim @arrival_times.size == @network.legs.size
    and every i, leg in @network.legs { @arrival_times[i] == leg.arrives }
  claim @ridden.size == @network.legs.size
    and every i, leg in @network.legs { @ridden[i] == leg.is_ridden }
  claim @has_rides or every leg in @network.legs { not leg.is_ridden }
  claim are_onward_arrivals(@onward_flown, @network, false)
  claim not @has_rides or are_onward_arrivals(@onward_ridden, @network, true)
  claim @landings.size == @network.rules.bases.size
    and every base, times in @landings { are_landings(times, @network, base) }

pub spec fn are_onward_arrivals(times: [Int], network: Network, is_ridden: Bool) -> Bool {
  opaque
  times.size == network.legs.size and every leg_id, leg in network.legs {
    every next in Int(leg.connections.start)..leg.connections.end {
      network.leg(next).is_ridden != is_ridden or times[leg_id] <= network.leg(next).arrives
    }
  }
}

spec fn are_landings(times: [Time], network: Network, base: Int) -> Bool {
  opaque
  times.sorted((a, b) => a < b)
    and every leg in network.legs { leg.to != base or times.has(leg.arrives) }
}

pub fn Tree.new(take network: Network) -> Tree {
  claim identical(result.network, network)

  landings = landings_of(network)
  outlooks = homeward.outlooks(network)
  arrival_times = network.legs.map(leg => leg.arrives)
  ridden = network.legs.map(leg => leg.is_ridden)
  has_rides = ridden.has(true)
  onward_flown = onward_arrivals_of(network, false)
  onward_ridden: List<Int> = if has_rides { onward_arrivals_of(network, true) } else { [] }
  Tree {
    network,
    outlooks,
    arrival_times,
    ridden,
    onward_flown,
    onward_ridden,
    has_rides,
    landings,
  }
}

fn landings_of(network: Network) -> List<List<Time>> {
  claim result.size == network.rules.bases.size
  claim every base, times in result { are_landings(times, network, base) }

  var landings = List.filled(network.rules.bases.size, List<Time>())
  for done, leg in network.legs {
    invariant every i in 0..done {
      if landings.get(network.legs[i].to) is some(times) { times.has(network.legs[i].arrives) }
    }

    if leg.to < landings.size { landings[leg.to].push(leg.arrives) }
  }

  for done, edit times in landings {
    invariant every base in 0..done { are_landings(landings[base], network, base) }

    times.sort_by_int(time => time)
    times.dedup()
    prove are_landings(times, network, done)
  }

  landings
}

fn onward_arrivals_of(network: Network, is_ridden: Bool) -> List<Int> {
  claim are_onward_arrivals(result, network, is_ridden)

  // Each item is the first such landing of that leg and those after it from the same airport.
  legs = network.legs
  var soonest =
    legs.map(leg => if leg.is_ridden == is_ridden { leg.arrives } else { Int.max_value() })
  for leg_id in reverse 1..legs.size {
    invariant soonest.size == legs.size
      and every i, leg in legs { leg.is_ridden != is_ridden or soonest[i] <= leg.arrives }
    invariant every i in max(leg_id - 1, 0)..legs.size {
      every j in i..legs.size {
        if legs[j].from == legs[i].from and legs[j].is_ridden == is_ridden {
          soonest[i] <= legs[j].arrives
        }
      }
    }

    proof network.airports_are_together(leg_id - 1)
    if legs[leg_id - 1].from == legs[leg_id].from {
      soonest[leg_id - 1] = min(soonest[leg_id - 1], soonest[leg_id])
    }
  }

  legs.map(leg => if leg.connections.is_empty() {
    Int.max_value()
  } else {
    soonest[leg.connections.start]
  })
}

// What a crew has as it reports for a trip that starts with this leg. Its deadline is rounded,
// and then brought forward to the last landing at its base that it could make, so that the legs
// of a bank tend to share one even if there's no slack to round off.
pub fn Tree.allowance_for(self, first: LegId) -> Allowance {
  // Moving the deadline neither lets in a trip nor rules one out (crew.allowance_is_exact).
  claim first < @network.legs.size and @network.legs[first].from < @network.rules.bases.size
  claim is_fair_deadline(@network, @network.legs[first], result.trip_deadline)
  claim result.rests == @network.rules.max_duties - 1
    and result.flying == @network.rules.max_duty_flying
    and result.flights == @network.rules.max_duty_flights
    and result.rides == @network.rules.max_deadheads
    and not result.has_flown
    and result.duty_deadline
      == Crew.fresh(@network, 0, first, result.trip_deadline, 0, 0, false).duty_deadline

  leg = @network.legs[first]
  fresh = Allowance.for_trip(@network.rules, leg.departs)
  times = @landings[leg.from]
  latest = deadlines.rounded(@network.rules, leg.departs)
  in_time = times.partition_point(time => time <= latest)
  if in_time == 0 { return fresh }
  trip_deadline = times[in_time - 1]
  Allowance { ..fresh, trip_deadline, duty_deadline: min(fresh.duty_deadline, trip_deadline) }
}

// Returns the first leg after this one that starts trips with another base or deadline, or
// that's `most` after it.
pub fn Tree.end_of_kind(self, first: LegId, most: Int) -> LegId {
  claim result > first

  (base, deadline) = (@network.legs[first].from, @allowance_for(first).trip_deadline)
  var next = first + 1
  while next < min(first + most, @network.base_departures.end)
      and @network.legs[next].from == base
      and @allowance_for(next).trip_deadline == deadline {
    next += 1
  }

  next
}

// Returns the step of a crew that starts its trip with this leg.
pub fn Tree.first_step(self, leg_id: LegId) -> Step {
  claim result.leg_id == leg_id and result.is_end_of(@network, [leg_id])

  leg = @network.legs[leg_id]
  left = @allowance_for(leg_id).after_leg(leg.departs, leg.arrives, leg.is_ridden)
  Step { leg_id, follows_rest: false, left }
}

// Returns the first step of the first node at the top of the tree whose leg is `first` or later.
pub fn Tree.start_from(self, first: LegId) -> Step? {
  claim if result is some(step) {
    step.leg_id >= first
      and step.is_end_of(@network, [step.leg_id])
      and keeps_rules(@network, [step.leg_id])
  }

  // No trip starts with a leg that it passes over.
  claim every leg_id in Int(first)..(result?.leg_id else u32(@network.legs.size)) {
    is_dead_end(@network, [], leg_id)
  }

  prove every leg_id in Int(@network.base_departures.end)..@network.legs.size {
    is_dead_end(@network, [], leg_id)
  } by {
    numbering.take_an_ending(@network, [u32(leg_id)])
  }

  for leg_id in first..@network.base_departures.end {
    leg = @network.legs[leg_id]
    fresh = @allowance_for(leg_id)
    step = Step {
      leg_id,
      follows_rest: false,
      left: fresh.after_leg(leg.departs, leg.arrives, leg.is_ridden),
    }

    proof crew.begin_trip(@network, leg_id, fresh.trip_deadline)
    proof @closed_legs_are_dead_ends(step.crew(leg.from), [leg_id])
    if @is_open(leg.from, leg_id, fresh, @mode()) { return step }
  }

  none
}

// Returns the first node whose first leg is `from` or later, or none if no trip has such a one.
pub fn Tree.first_node(self, from: LegId = 0) -> Node? {
  spec before = numbering.trips_up_to(@network, [], from)
  proved require from <= @network.legs.size
  claim if result is some(node) {
    numbering.is_node(@network, node)
      and node.size == 1
      and node[0] >= from
      and numbering.trips_before(@network, node) == before
  } else {
    numbering.all_trips(@network).size == before
  }

  first = @start_from(from)
  proof numbering.pass_dead_ends(@network, [], from, first?.leg_id else u32(@network.legs.size))
  [(try first).leg_id]
}

// The mode for code that isn't compiled for each one.
pub inline fn Tree.mode(self) -> Mode {
  if @has_rides { :with_rides } else { :no_rides }
}

// Tests whether a crew from `base` that has this much left should try the leg.
pub inline fn Tree.is_open(
  self,
  base: Airport,
  leg_id: LegId,
  left: Allowance,
  mode: Mode,
) -> Bool {
  proved require mode.has_rides == @has_rides
  claim if left.flights >= 0 and left.rides >= 0 {
    result == @admits(Crew.of(base, leg_id, left).after_leg(@network))
  }

  leg = @network.legs[leg_id]
  is_ridden = mode.has_rides and leg.is_ridden
  if not left.covers(leg.departs, leg.arrives, is_ridden) { return false }
  after = left.after_leg(leg.departs, leg.arrives, is_ridden)
  outlook = @outlooks[base][leg_id]
  if leg.to == base { return true }
  if mode.has_rides and outlook.rides > after.rides { return false }
  outlook.allows_connection(leg.arrives, after) or outlook.allows_rest(leg.arrives, after)
}

// The same test, of a crew that has just landed.
pub spec fn Tree.admits(self, landed: Crew) -> Bool {
  (leg, after) = (@network.leg(landed.leg_id), @outlook_for(landed))
  leg.arrives <= landed.duty_deadline
    and landed.flying >= 0
    and landed.flights >= 0
    and landed.rests >= 0
    and landed.rides >= 0
    and (leg.to == landed.base
      or (after is some(outlook)
        and (not @has_rides or outlook.rides <= landed.rides)
        and (outlook.lets_connect(leg.arrives, landed) or outlook.lets_rest(leg.arrives, landed))))
}

pub spec fn Tree.outlook_for(self, landed: Crew) -> Outlook? {
  (try @outlooks.get(landed.base)).get(landed.leg_id)
}

// A leg that's open keeps the rules, and one that isn't leads to no allowable trip.
pub proof fn Tree.closed_legs_are_dead_ends(self, landed: Crew, chain: [LegId]) {
  require landed.came_by(@network, chain)
  claim if @admits(landed) {
    keeps_rules(@network, chain) and landed.is_legal(@network)
  } else {
    endings(@network, chain).is_empty()
  }

  crew.real_crews_are_plausible(@network, landed, chain)
  numbering.take_an_ending(@network, chain)
  if endings(@network, chain).first() is some(way) {
    if way.size > 0 {
      homeward.pruning_is_safe(@network, @outlooks, landed, chain, way)
    }
  }
}

inline fn Tree.is_open_after_rest(self, base: Airport, leg_id: LegId, left: Allowance) -> Bool {
  @is_open(base, leg_id, left.after_rest(@network.rules, @network.legs[leg_id].departs), @mode())
}

// Calls visit with each leg that can follow the step, and whether a rest comes first. It goes
// from the last to the first, which suits a stack.
inline fn Tree.each_child(self, base: Airport, step: Step, visit: fn(LegId, Bool)) {
  Step { leg_id: parent, left, .. } = step
  (outlook, arrives) = (@outlooks[base][parent], @network.legs[parent].arrives)
  if outlook.allows_rest(arrives, left) {
    all_after_rest = @network.legs[parent].after_rest_for(base, @network.rules)
    after_rest = @network.leaving_before(all_after_rest, left.trip_deadline)
    for leg_id in reverse after_rest.start..after_rest.end {
      if @is_open_after_rest(base, leg_id, left) { visit(leg_id, true) }
    }
  }

  @each_connection(base, step, leg_id => visit(leg_id, false))
}

// The same, for just those that follow it in the same duty.
pub inline fn Tree.each_connection(self, base: Airport, step: Step, visit: fn(LegId)) {
  Step { leg_id: parent, left, .. } = step
  if @outlooks[base][parent].allows_connection(@network.legs[parent].arrives, left) {
    connections = @network.legs[parent].connections_for(base, @network.rules)
    for leg_id in reverse connections.start..connections.end {
      if @is_open(base, leg_id, left, @mode()) { visit(leg_id) }
    }
  }
}

pub inline fn Tree.step_after(self, step: Step, leg_id: LegId, follows_rest: Bool) -> Step {
  spec landed = step.crew(0)
  claim result.leg_id == leg_id and result.follows_rest == follows_rest
  claim if follows_rest == landed.rests_before(@network, leg_id) {
    result.crew(0) == landed.after(@network, leg_id)
  }

  leg = @network.legs[leg_id]
  before = if follows_rest { step.left.after_rest(@network.rules, leg.departs) } else { step.left }
  Step { leg_id, follows_rest, left: before.after_leg(leg.departs, leg.arrives, leg.is_ridden) }
}

// Tests whether the legs are a node that a search could start or stop at.
pub fn Tree.has_node(self, node: Node) -> Bool {
  claim if result { numbering.is_node(@network, node) }

  first = node.first() else return false
  base = @network.legs[first].from
  var step = @first_step(first)
  for depth in 1..node.size + 1 {
    invariant depth > node.size or step.is_end_of(@network, node[..depth])
    invariant keeps_rules(@network, node[..depth - 1])

    leg = @network.legs[step.leg_id]
    Allowance { duty_deadline, flying, flights, rests, rides, .. } = step.left
    if leg.arrives > duty_deadline or flying < 0 or flights < 0 or rests < 0 or rides < 0 {
      return false
    }

    proof {
      crew.legal_crews_keep_rules(@network, step.crew(base), node[..depth])
    }

    next = node.get(depth) else continue
    follows_rest = leg.after_rest_for(base, @network.rules).contains(next)
    if not follows_rest and not leg.connections_for(base, @network.rules).contains(next) {
      return false
    }

    proof {
      crew.links_follow_the_rules(@network, step.crew(base))
      crew.take_leg(@network, step.crew(base), node[..depth], next)
      prove node[..depth] + [next] == node[..depth + 1]
    }

    step = @step_after(step, next, follows_rest)
  }

  true
}

// A node's legs, which are enough to find it again.
pub type Node = List<LegId>

// One leg of the sequence, and what the crew has left after it.
pub data Step { leg_id: LegId, follows_rest: Bool, left: Allowance }

pub spec fn Step.crew(self, base: Int) -> Crew { Crew.of(base, @leg_id, @left) }

// This is the last step of a crew that came by the chain.
pub spec fn Step.is_end_of(self, network: Network, chain: [LegId]) -> Bool {
  chain.size > 0
    and @leg_id == chain[chain.size - 1]
    and @follows_rest == allowable.follows_a_rest(network, chain)
    and @crew(network.leg(chain[0]).from).came_by(network, chain)
}

// A node that's still to be visited, whose parent is the first `depth` steps.
data Branch { leg_id: LegId, follows_rest: Bool, depth: u32 }

pub type Walk {
  pub readonly steps: List<Step> = [],
  pub readonly base: Airport = 0,
  pending: List<Branch> = [],  // The last of these is the next to be visited.
}

// Returns a walk that's at the node, just as if it had come from the first.
pub fn Walk.at(tree: Tree, node: Node) -> Walk {
  var walk = Walk {}
  if not walk.start_from(tree, node[0]) { panic("a Node comes from a walk of the same tree") }
  for leg_id in node[1..] {
    walk.add_children(tree)
    loop {
      branch = walk.pending.pop() else panic("a Node comes from a walk of the same tree")
      if branch.leg_id == leg_id {
        walk.enter(tree, branch)
        break
      }
    }
  }

  walk
}

pub fn Walk.node(self) -> Node { @steps.map(step => step.leg_id) }

pub inline fn Walk.is_at(self, node: Node) -> Bool {
  @last_step().leg_id == node[node.size - 1] and @steps.size == node.size and @leads_to(node)
}

// Tests whether the node is this one or is somewhere below it.
pub fn Walk.leads_to(self, node: Node) -> Bool {
  if node.size < @steps.size { return false }
  for i, step in @steps {
    if step.leg_id != node[i] { return false }
  }

  true
}

pub inline fn Walk.last_step(self) -> Step { @steps[@steps.size - 1] }

// Moves to the next node, and returns false if there's none.
pub inline fn Walk.advance(edit self, tree: Tree) -> Bool {
  @add_children(tree)
  @skip(tree)
}

// Moves to the next node that isn't below this one, and returns false if there's none.
pub inline fn Walk.skip(edit self, tree: Tree) -> Bool {
  branch = @pending.pop() else return @start_from(tree, @steps[0].leg_id + 1)
  @enter(tree, branch)
  true
}

// Moves to the first node at the top of the tree whose leg is `first` or later.
fn Walk.start_from(edit self, tree: Tree, first: LegId) -> Bool {
  step = tree.start_from(first) else return false
  @base = tree.network.legs[step.leg_id].from
  @steps.clear()
  @steps.push(step)
  true
}

inline fn Walk.add_children(edit self, tree: Tree) {
  depth = u32(@steps.size)
  tree.each_child(@base, @last_step(), (leg_id, follows_rest) => {
    @pending.push(Branch { leg_id, follows_rest, depth })
  })
}

inline fn Walk.enter(edit self, tree: Tree, branch: Branch) {
  @steps.truncate(branch.depth)
  @steps.push(tree.step_after(@last_step(), branch.leg_id, branch.follows_rest))
}
