// The depth-first search that counts and writes the trips.
//
// It goes through a Walk's nodes in the same order, but passes over each subtree that its memo has,
// and hands the summary to its visitor. It can pause at any trip, and keeps its own stack, since a
// trip may have any number of legs.
part proofs/search

import ./allowable { follows_a_rest, is_allowable, keeps_rules }
import ./crew { Crew }
import ./homeward
import ./memo {
  Arrival, Key, Memo, Offsets, Row, Scope, Stopover, Summary, are_cells_for, no_cell, no_trips,
  unknown,
}
import ./mode { Mode }
import ./network { Airport, LegId, LegRange, Network, no_legs }
import ./numbering {
  Chain, all_trips, endings, is_dead_end, is_node, precedes, trips_before, trips_up_to,
}
import ./scanning { AfterRest, Connections, ends_duty, must_be_last }
import ./visitor { Children, Trail, Visitor, carries_on, forgets_nothing, position_of, subtree_of }
import ./walk { Node, Step, Tree }

pub type Pause =
  | at_start  // It has come to a new first leg.
  | at_trip   // The visitor refused this trip.
  | overran   // It has been through many nodes without finding a duty to remember.
  | finished

// A node on the way to the current one.
data Frame {
  step: Step,
  is_trip: Bool,
  connections: LegRange,  // These children,
  after_rest: LegRange,   // and then these, are still to be tried.
  offsets: Offsets,       // These find their cells in the memo.
  cell: Int,              // This is where its own summary goes.
  mark: Int,
  node: ProofOnly<Chain>,
  done: ProofOnly<Int>,   // It's past the children before this leg,
  limit: ProofOnly<Int>,  // and won't go on to this one or any later.
}

pub type Search {
  memo: Memo,
  patience: Int,  // It overruns after this many nodes in a row.
  patience_left: Int,
  pub readonly nodes: Int = 0,  // It has visited this many, which measures its work.
  base: Airport = 0,
  frames: List<Frame> = [],
  // It ends just before this node, or with the tree if this is empty.
  pub readonly stop: Node = [],
  frames_to_stop: Int = 0,  // This many of the first frames lead there.
}

// It's at a node that it hasn't visited, and the visitor has passed just the trips before that.
pub spec fn Search.is_at<V: Visitor>(self, network: Network, visitor: V) -> Bool {
  @is_sound(network, visitor)
    and @frames.last() is some(top)
    and top.done == 0
    and position_of(visitor) == trips_before(network, visitor.trail().path)
}

// The visitor could take any summary in the memo, wherever the search would offer it.
pub spec fn Search.remembers<V: Visitor>(self, network: Network, visitor: V) -> Bool {
  @memo.scope().suits(network)
    and @memo.is_laid_out(network)
    and are_cells_right(network, @memo.scope(), @memo.keys, @memo.cells, visitor)
}

pub spec fn Search.is_blank(self, network: Network) -> Bool {
  @memo.scope().suits(network) and @memo.is_laid_out(network) and @memo.cells.is_empty()
}

pub spec fn Search.path(self) -> Chain { @frames.map(frame => frame.step.leg_id) }

// The number of trips that come before the stop.
pub spec fn trips_to(network: Network, stop: [LegId]) -> Int {
  if stop.is_empty() { all_trips(network).size } else { trips_before(network, stop) }
}

pub proof fn Search.is_at_a_node<V: Visitor>(self, network: Network, visitor: V) {
  require @is_at(network, visitor)
  claim @path() == visitor.trail().path and is_node(network, @path())
  claim @stop.is_empty() or precedes(@path(), @stop)

  is_before_stop(
    network,
    @frames,
    @stop,
    @frames_to_stop,
    @memo.scope(),
    @memo.keys,
    visitor.trail(),
  )
}

pub fn Search.new(tree: Tree, patience: Int = Int.max_value()) -> Search {
  claim result.is_blank(tree.network)

  Search { memo: Memo(tree.network), patience, patience_left: patience }
}

// Moves to a node that hasn't been visited yet. The memo is kept if it still applies.
pub fn Search.go_to<V: Visitor>(edit self, tree: Tree, edit visitor: V, node: Node, stop: Node?) {
  proved require @remembers(tree.network, visitor) and visitor.is_sound(tree.network)
  proved require visitor.trail().path.is_empty() and visitor.trail().marks.is_empty()
  proved require is_node(tree.network, node)
    and position_of(visitor) == trips_before(tree.network, node)
  proved require if stop is some(end) { is_node(tree.network, end) and precedes(node, end) }
  claim @is_at(tree.network, visitor) and visitor.trail().path == node and @stop == (stop else [])
  claim carries_on(visitor, old visitor) and visitor.passed() == (old visitor).passed()

  @frames.clear()
  (@stop, @frames_to_stop) = (stop else [], 0)

  prove every size in 1..node.size + 1 {
    keeps_rules(tree.network, node[..size]) and (@stop.is_empty() or precedes(node[..size], @stop))
  } by {
    allowable.beginnings_keep_rules(tree.network, node[..size], node[size..])
    if @stop.size > 0 { numbering.beginnings_precede(node, size, @stop) }
  }

  prove node[..1] == [node[0]]
  @start(tree, edit visitor, tree.first_step(node[0]))
  for depth in 1..node.size {
    invariant visitor.trail().path == node[..depth] and @stop == (stop else [])

    prove node[..depth] + [node[depth]] == node[..depth + 1]
    @skip_to_child(tree, edit visitor, node[depth])
  }
}

pub fn Search.node(self) -> Node {
  claim result == @path()

  @frames.map(frame => frame.step.leg_id)
}

// Visits the current node and those after it. Unless it finishes, it's left at a node that it
// hasn't visited.
pub simd fn Search.run<V: Visitor>(edit self, tree: Tree, edit visitor: V) -> Pause {
  proved require @is_at(tree.network, visitor)
  claim @has_frames(tree.network, visitor)
    and carries_on(visitor, old visitor)
    and @stop == old @stop

  // Wherever it pauses, the visitor has passed each trip before there once, and no others.
  claim if result is :finished {
    position_of(visitor) == trips_to(tree.network, @stop)
      and (@stop.size > 0 or visitor.trail().path.is_empty())
  } else {
    @is_at(tree.network, visitor)
  }

  claim if result is :at_trip {
    is_allowable(tree.network, visitor.trail().path) and visitor.is_full()
  }

  // Each of these calls is compiled for its own mode.
  if tree.has_rides {
    @run_in(tree, edit visitor, :with_rides)
  } else if @memo.may_need_extra_levels(tree.network) {
    @run_in(tree, edit visitor, :no_rides)
  } else {
    @run_in(tree, edit visitor, :plain)
  }
}

inline fn Search.run_in<V: Visitor>(edit self, tree: Tree, edit visitor: V, mode: Mode) -> Pause {
  proved require @is_at(tree.network, visitor) and mode.has_rides == tree.has_rides
  claim @has_frames(tree.network, visitor)
    and carries_on(visitor, old visitor)
    and @stop == old @stop

  claim if result is :finished {
    position_of(visitor) == trips_to(tree.network, @stop)
      and (@stop.size > 0 or visitor.trail().path.is_empty())
  } else {
    @is_at(tree.network, visitor)
  }

  claim if result is :at_trip {
    is_allowable(tree.network, visitor.trail().path) and visitor.is_full()
  }

  loop {
    invariant @is_at(tree.network, visitor)
      and carries_on(visitor, old visitor)
      and @stop == old @stop

    if not @visit(tree, edit visitor) { return :at_trip }
    @nodes += 1

    while not @enter_next_child(tree, edit visitor, mode) {
      invariant @is_within(tree.network, visitor)
        and carries_on(visitor, old visitor)
        and @stop == old @stop

      if @frames.size == @frames_to_stop {
        proof @next_is_toward_stop(tree.network, visitor)
        if @frames.size + 1 == @stop.size { return :finished }
        @skip_to_child(tree, edit visitor, @stop[@frames.size])
        break
      }

      leg_id = @leave(tree, edit visitor)
      if @frames.is_empty() {
        return if @start_after(tree, edit visitor, leg_id) { :at_start } else { :finished }
      }
    }

    @patience_left -= 1
    if @patience_left <= 0 {
      @patience_left = @patience
      return :overran
    }
  }
}

// Leaves the nodes that it's part of the way through.
pub fn Search.abandon<V: Visitor>(edit self, tree: Tree, edit visitor: V) {
  proved require @has_frames(tree.network, visitor)
  claim visitor.is_sound(tree.network) and visitor.trail().path.is_empty()
  claim carries_on(visitor, old visitor) and visitor.passed() == (old visitor).passed()

  loop {
    invariant visitor.is_sound(tree.network)
      and are_frames(tree.network, @memo.scope(), @memo.keys, @frames, visitor.trail())

    frame = @frames.pop() else return
    visitor.leave(tree, frame.step.leg_id, frame.mark)
  }
}

// Returns false if the current node is a trip, and the visitor refuses it.
inline fn Search.visit<V: Visitor>(self, tree: Tree, edit visitor: V) -> Bool {
  proved require @is_at(tree.network, visitor)
  claim carries_on(visitor, old visitor)
  claim if result {
    @is_within(tree.network, visitor)
  } else {
    @is_at(tree.network, visitor)
      and is_allowable(tree.network, visitor.trail().path)
      and visitor.is_full()
  }

  spec node = visitor.trail().path
  proof {
    last_frame(tree.network, @memo.scope(), @memo.keys, @frames, visitor.trail())
    numbering.visit_node(tree.network, node)
  }

  depth = @frames.size - 1
  if not @frames[depth].is_trip { return true }
  visitor.visit_trip(tree, depth)
}

// Moves to the next first leg, and returns false if there's none before the stop.
fn Search.start_after<V: Visitor>(edit self, tree: Tree, edit visitor: V, leg_id: LegId) -> Bool {
  proved require @is_sound(tree.network, visitor) and @frames.is_empty()
  proved require leg_id < tree.network.legs.size and (@stop.is_empty() or leg_id < @stop[0])
  proved require position_of(visitor) == trips_up_to(tree.network, [], leg_id + 1)
  claim @has_frames(tree.network, visitor)
    and carries_on(visitor, old visitor)
    and @stop == old @stop
  claim if result {
    @is_at(tree.network, visitor)
  } else {
    position_of(visitor) == trips_to(tree.network, @stop) and visitor.trail().path.is_empty()
  }

  next = tree.start_from(leg_id + 1)
  spec end = next?.leg_id else u32(tree.network.legs.size)
  proof {
    last_frame(tree.network, @memo.scope(), @memo.keys, @frames, visitor.trail())
    numbering.pass_dead_ends(tree.network, [], leg_id + 1, end)
    if @stop.size > 0 and @stop[0] <= end {
      allowable.chains_run_forward(tree.network, @stop)
      numbering.place_by_beginning(tree.network, @stop, 1)
      numbering.pass_child(tree.network, [], @stop[0])
      numbering.pass_dead_ends(tree.network, [], leg_id + 1, @stop[0])
      if @stop[0] < end {
        numbering.pass_dead_ends(tree.network, [], leg_id + 1, @stop[0] + 1)
      }
    }
  }

  first = next else return false
  if @stop.first() is some(last) and first.leg_id >= Int(last) + Int(@stop.size > 1) {
    return false
  }

  @start(tree, edit visitor, first)
  true
}

fn Search.start<V: Visitor>(edit self, tree: Tree, edit visitor: V, first: Step) {
  proved require @is_sound(tree.network, visitor) and @frames.is_empty()
  proved require first.is_end_of(tree.network, [first.leg_id])
    and keeps_rules(tree.network, [first.leg_id])
  proved require @stop.is_empty() or precedes([first.leg_id], @stop)
  claim @is_sound(tree.network, visitor) and @frames.size > 0 and @top().done == 0
  claim visitor.trail().path == [first.leg_id] and @stop == old @stop
  claim carries_on(visitor, old visitor) and visitor.passed() == (old visitor).passed()

  @base = tree.network.legs[first.leg_id].from
  if not @memo.is_for(@base, first.left.trip_deadline) {
    @memo.reset(@base, first.left.trip_deadline)
    visitor.forget(tree)

    proof @starts_blank(tree.network, visitor)
  }

  @enter(tree, edit visitor, first, no_cell, tree.mode())
  @note_stop(proof_only(tree.network), proof_only(visitor.trail()))
}

// Enters a child of the current node, and drops those before it.
fn Search.skip_to_child<V: Visitor>(edit self, tree: Tree, edit visitor: V, leg_id: LegId) {
  spec node = (old visitor).trail().path + [leg_id]
  proved require @is_sound(tree.network, visitor) and @frames.size > 0 and @top().done <= leg_id
  proved require keeps_rules(tree.network, node) and (@stop.is_empty() or precedes(node, @stop))
  claim @is_sound(tree.network, visitor) and @frames.size > 0 and @top().done == 0
  claim visitor.trail().path == node and @stop == old @stop
  claim carries_on(visitor, old visitor) and visitor.passed() == (old visitor).passed()

  spec (scope, trail) = (@memo.scope(), visitor.trail())
  proof {
    last_frame(tree.network, scope, @memo.keys, @frames, trail)
    prove node[..trail.path.size] == trail.path
    crew.links_follow_the_rules(tree.network, @top().step.crew(scope.base))
    crew.take_leg(tree.network, @top().step.crew(scope.base), trail.path, leg_id)
    if @frames.size == @frames_to_stop { numbering.precedes_at(node, @stop, @frames.size) }
    if @frames.size == @frames_to_stop and leg_id == @stop[@frames.size] {
      numbering.precedes_at(node, @stop, @frames.size + 1)
    }
  }

  edit parent = @frames[@frames.size - 1]
  follows_rest = leg_id >= tree.network.legs[parent.step.leg_id].connections.end
  parent.connections = parent.connections.after(leg_id)
  parent.after_rest = parent.after_rest.after(leg_id)
  parent.done = proof_only(leg_id + 1)
  step = tree.step_after(parent.step, leg_id, follows_rest)
  proof {
    narrow_frame(tree.network, scope, @memo.keys, trail.skipped, (old self).top(), @top())
    change_last_frame(tree.network, scope, @memo.keys, old @frames, @frames, trail)
  }

  @enter(tree, edit visitor, step, no_cell, tree.mode())
  @note_stop(proof_only(tree.network), proof_only(visitor.trail()))
}

// If the current node leads to the stop, this drops its children from there on.
fn Search.note_stop(edit self, network: ProofOnly<Network>, trail: ProofOnly<Trail>) {
  spec last = old @frames.size - 1
  spec leads_there = old @frames_to_stop == last
    and last + 1 < old @stop.size
    and old @frames[last].step.leg_id == old @stop[last]
  proved require are_frames(network, @memo.scope(), @memo.keys, @frames, trail)
    and keeps_rules(network, @stop)
  proved require @frames.size > 0 and @top().limit == network.legs.size and @top().done == 0
  claim are_frames(network, @memo.scope(), @memo.keys, @frames, trail)
  claim @frames.size == last + 1 and @frames[..last] == old @frames[..last]
  claim @frames_to_stop == old @frames_to_stop + Int(leads_there)
  claim @top().limit == (if leads_there { Int(@stop[last + 1]) } else { network.legs.size })
  claim @top().done == 0
    and @top().cell == (old self).top().cell
    and @top().step == (old self).top().step

  depth = @frames.size - 1
  edit frame = @frames[depth]
  if @frames_to_stop == depth and depth + 1 < @stop.size and frame.step.leg_id == @stop[depth] {
    frame.connections = frame.connections.before(@stop[depth + 1])
    frame.after_rest = frame.after_rest.before(@stop[depth + 1])
    frame.limit = proof_only(Int(@stop[depth + 1]))
    @frames_to_stop += 1
    proof {
      allowable.chains_run_forward(network, @stop)
      narrow_frame(network, @memo.scope(), @memo.keys, trail.skipped, (old self).top(), @top())
    }
  }
}

// Passes over the children that the visitor takes whole, and enters the next one, if there is one.
inline fn Search.enter_next_child<V: Visitor>(
  edit self,
  tree: Tree,
  edit visitor: V,
  mode: Mode,
) -> Bool {
  proved require @is_within(tree.network, visitor) and mode.has_rides == tree.has_rides
  claim carries_on(visitor, old visitor) and @stop == old @stop
  claim if result {
    @is_at(tree.network, visitor)
  } else {
    @is_past_children(tree.network, visitor)
  }

  while @next_child(tree, edit visitor, mode) is some(child) {
    Child { leg_id, follows_rest, cell } = child
    spec arrival = @top().child(tree.network, @memo.scope(), leg_id)
    proof {
      last_frame(tree.network, @memo.scope(), @memo.keys, @frames, visitor.trail())
      tree.closed_legs_are_dead_ends(arrival.crew, arrival.chain)
      numbering.pass_child(tree.network, visitor.trail().path, leg_id)
    }

    leg = tree.network.legs[leg_id]
    parent = @frames[@frames.size - 1]
    (left, offsets) = (parent.step.left, parent.offsets)
    before = if follows_rest { left.after_rest(tree.network.rules, leg.departs) } else { left }
    prove Crew.of(@base, leg_id, before).after_leg(tree.network) == arrival.crew
    writable_cell =
      @memo.cell_to_write(tree.network, cell, offsets, leg.from, left, before.rests, mode)
    if tree.is_open(@base, leg_id, before, mode) {
      step = Step {
        leg_id,
        follows_rest,
        left: before.after_leg(leg.departs, leg.arrives, mode.has_rides and leg.is_ridden),
      }

      @enter(tree, edit visitor, step, writable_cell, mode)
      return true
    }

    if writable_cell != no_cell {
      spec earlier = @memo
      @memo.set(writable_cell, no_trips)
      proof write_cell(tree.network, earlier, @memo, visitor, writable_cell, arrival)
    }
  }

  false
}

data Child { leg_id: LegId, follows_rest: Bool, cell: Int }

inline fn Search.next_child<V: Visitor>(
  edit self,
  tree: Tree,
  edit visitor: V,
  mode: Mode,
) -> Child? {
  proved require @is_within(tree.network, visitor) and mode.has_rides == tree.has_rides
  claim carries_on(visitor, old visitor) and @stop == old @stop
  claim if result is some(child) {
    @is_about_to_try(tree.network, visitor, child)
  } else {
    @is_past_children(tree.network, visitor)
  }

  @next_connection(tree, edit visitor, mode) else @next_after_rest(tree, edit visitor)
}

inline fn Search.next_connection<V: Visitor>(
  edit self,
  tree: Tree,
  edit visitor: V,
  mode: Mode,
) -> Child? {
  proved require @is_within(tree.network, visitor) and mode.has_rides == tree.has_rides
  claim carries_on(visitor, old visitor) and @stop == old @stop
  claim if result is some(child) {
    @is_about_to_try(tree.network, visitor, child)
  } else {
    @is_within(tree.network, visitor) and @top().connections.is_empty()
  }

  depth = @frames.size
  spec (scope, trail, top) = (@memo.scope(), visitor.trail(), @top())
  proof {
    reach_next_child(tree.network, scope, @memo.keys, trail.skipped, top)
    @connections_are_recalled(tree, visitor)
  }

  edit parent = @frames[depth - 1]
  LegRange { start, end } = parent.connections
  if start >= end { return none }

  (left, leg) = (parent.step.left, tree.network.legs[start])

  // Within a long duty most children have no cell, and it's no use asking the visitor.
  var taken = 0
  if ends_duty(tree, left, start, mode)
      or not left.covers(leg.departs, leg.arrives, mode.has_rides and leg.is_ridden) {
    children = Children { depth, first: start, count: end - start, follow_rest: false }
    cells = @memo.cells[parent.offsets.connections + start..parent.offsets.connections + end]
    taken = visitor.take_subtrees(tree, children, Connections(tree, left, start, end, cells, mode))
    proof cells_stay_right(tree.network, @memo, old visitor, visitor)
  }

  leg_id = start + u32(taken)
  parent.connections = parent.connections.after(leg_id)
  parent.done = proof_only(min(leg_id + 1, end))
  cells_at = parent.offsets.connections
  proof {
    narrow_frame(tree.network, scope, @memo.keys, trail.skipped, top, @top())
    change_last_frame(tree.network, scope, @memo.keys, old @frames, @frames, trail)
  }

  if leg_id >= end { return none }
  proof look_at_child(tree, scope, @memo.keys, trail.skipped, top, leg_id)
  cell = if ends_duty(tree, left, leg_id, mode) { cells_at + leg_id } else { no_cell }
  Child { leg_id, follows_rest: false, cell }
}

inline fn Search.next_after_rest<V: Visitor>(edit self, tree: Tree, edit visitor: V) -> Child? {
  proved require @is_within(tree.network, visitor) and @top().connections.is_empty()
  claim carries_on(visitor, old visitor) and @stop == old @stop
  claim if result is some(child) {
    @is_about_to_try(tree.network, visitor, child)
  } else {
    @is_past_children(tree.network, visitor)
  }

  depth = @frames.size
  spec (scope, trail, top) = (@memo.scope(), visitor.trail(), @top())
  proof {
    last_frame(tree.network, scope, @memo.keys, @frames, trail)
    reach_next_child(tree.network, scope, @memo.keys, trail.skipped, top)
    @rests_are_recalled(tree, visitor)
  }

  edit parent = @frames[depth - 1]
  LegRange { start, end } = parent.after_rest
  if start >= end { return none }

  cells_at = parent.offsets.after_rest
  cells = @memo.cells[cells_at + start..cells_at + end]
  children = Children { depth, first: start, count: cells.size, follow_rest: true }
  leg_id = start + u32(visitor.take_subtrees(tree, children, AfterRest { cells }))
  parent.after_rest = parent.after_rest.after(leg_id)
  parent.done = proof_only(min(leg_id + 1, end))
  proof {
    cells_stay_right(tree.network, @memo, old visitor, visitor)
    change_last_frame(tree.network, scope, @memo.keys, old @frames, @frames, trail)
    reach_next_child(tree.network, scope, @memo.keys, trail.skipped, @top())
  }

  if leg_id >= end { return none }
  proof look_at_child(tree, scope, @memo.keys, trail.skipped, top, leg_id)
  Child { leg_id, follows_rest: true, cell: cells_at + leg_id }
}

inline fn Search.enter<V: Visitor>(
  edit self,
  tree: Tree,
  edit visitor: V,
  step: Step,
  cell: Int,
  mode: Mode,
) {
  spec node = (old visitor).trail().path + [step.leg_id]
  proved require @has_frames(tree.network, visitor) and @base == @memo.scope().base
  proved require is_step_to(tree.network, @memo.scope(), step, node)
  proved require mode.has_rides == tree.has_rides
  proved require @frames.is_empty() or @top().done == step.leg_id + 1
  proved require cell == no_cell
    or (may_write(tree.network, @memo.scope(), @memo.keys, cell, Arrival {
      crew: step.crew(@base),
      chain: node,
    }) and position_of(visitor) == trips_before(tree.network, node))

  claim @has_frames(tree.network, visitor) and visitor.trail().path == node
  claim @frames.size > 0 and @frames == old @frames + [@top()]
  claim @top().step == step
    and @top().cell == cell
    and @top().done == 0
    and @top().limit == tree.network.legs.size
  claim carries_on(visitor, old visitor) and visitor.passed() == (old visitor).passed()

  spec (scope, trail) = (@memo.scope(), visitor.trail())
  Step { leg_id, follows_rest, left } = step
  leg = tree.network.legs[leg_id]
  outlook = tree.outlooks[@base][leg_id]
  stopover = Stopover(tree.network, leg.to, left, mode)
  row = @memo.row(tree.network, leg.to, stopover.history)
  offsets = @memo.offsets(proof_only(tree.network), row, stopover, mode)
  may_connect = outlook.allows_connection(leg.arrives, left)
  may_rest = outlook.allows_rest(leg.arrives, left)
  mark = visitor.enter(tree, @frames.size, leg_id, follows_rest)
  @frames.push(Frame {
    step,
    is_trip: leg.to == @base and left.has_flown,
    connections: if may_connect { leg.connections.before(row.legs.end) } else { no_legs },
    after_rest: if may_rest { leg.after_rest.before(row.legs.end) } else { no_legs },
    offsets,
    cell,
    mark,
    node: proof_only(node),
    done: proof_only(0),
    limit: proof_only(tree.network.legs.size),
  })

  proof {
    frame = @top()
    add_cells(tree.network, old @memo, @memo, old visitor)
    cells_stay_right(tree.network, @memo, old visitor, visitor)
    frames_allow_more_keys(tree.network, scope, old @memo.keys, @memo.keys, old @frames, trail)
    children_are_complete(tree, scope, row, frame)
    prove scope.top_level >= 0
    prove offsets.find_cells(scope, @memo.keys, frame.connections, stopover)
    prove offsets.find_cells(scope, @memo.keys, frame.after_rest, stopover)
    prove frame.is_sound(tree.network, scope, @memo.keys, trail.skipped)
  }
}

// Returns the leg that it has left.
inline fn Search.leave<V: Visitor>(edit self, tree: Tree, edit visitor: V) -> LegId {
  proved require @is_past_children(tree.network, visitor) and @frames.size != @frames_to_stop
  claim carries_on(visitor, old visitor) and @stop == old @stop and @is_sound(tree.network, visitor)
  claim if @frames.is_empty() {
    result < tree.network.legs.size
      and (@stop.is_empty() or result < @stop[0])
      and position_of(visitor) == trips_up_to(tree.network, [], result + 1)
  } else {
    @is_within(tree.network, visitor)
  }

  spec (scope, trail) = (@memo.scope(), visitor.trail())
  proof last_frame(tree.network, scope, @memo.keys, @frames, trail)
  frame = @frames.pop() else panic("a search is at a node until it has finished")
  proof {
    prove trail.up().path + [frame.step.leg_id] == trail.path
    numbering.pass_child(tree.network, trail.up().path, frame.step.leg_id)
  }

  // It also enters a subtree that's known but too large to take. Summing that up again would make a
  // writer keep its text again, and memory would grow with the listing.
  if frame.cell == no_cell or @memo.cells[frame.cell] != unknown {
    visitor.leave(tree, frame.step.leg_id, frame.mark)
    proof cells_stay_right(tree.network, @memo, old visitor, visitor)
  } else {
    summary = visitor.leave_whole(tree, @frames.size, frame.step.leg_id, frame.mark)
    @memo.set(frame.cell, summary)
    proof write_cell(tree.network, old @memo, @memo, visitor, frame.cell, Arrival {
      crew: frame.step.crew(scope.base),
      chain: frame.node,
    })

    if frame.step.follows_rest { @patience_left = @patience }
  }

  frame.step.leg_id
}
