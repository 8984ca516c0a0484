// The depth-first search that counts and writes the trips.
//
// It goes through a Walk's nodes in the same order, but passes over each subtree that its memo has,
// and hands the summary to its visitor. It can pause at any trip, and keeps its own stack, since a
// trip may have any number of flights.
import ./allowance { Allowance }
import ./memo { Memo, Summary, no_trips, unknown }
import ./network { Airport, FlightId, Flights, no_flights }
import ./visitor { Children, Visitor }
import ./walk { Node, Step, Tree }

pub type Pause =
  | at_start  // It has come to a new first flight.
  | at_trip   // The visitor refused this trip.
  | overran   // It has been through many nodes without finding a duty to remember.
  | finished

const no_cell = -1

// A node on the way to the current one.
data Frame {
  step: Step,
  is_trip: Bool,
  connections: Flights,   // These children,
  after_rest: Flights,    // and then these, are still to be tried.
  connection_cells: Int,  // These are the memo's offsets for them.
  after_rest_cells: Int,
  cell: Int,  // This is where its own summary goes.
  mark: Int,
}

pub type Search {
  memo: Memo,
  patience: Int,  // It overruns after this many nodes in a row.
  patience_left: Int,
  base: Airport = 0,
  frames: List<Frame> = [],
  stop: Node = [],          // It ends just before this node, or with the tree if this is empty.
  frames_to_stop: Int = 0,  // This many of the first frames lead there.
}

pub fn Search.new(tree: Tree, patience: Int = Int.max_value()) -> Search {
  Search { memo: Memo(tree.network), patience, patience_left: patience }
}

// Moves to a node that hasn't been visited yet. The memo is kept if it still applies.
pub fn Search.go_to<V: Visitor>(edit self, tree: Tree, edit visitor: V, node: Node, stop: Node?) {
  @frames.clear()
  (@stop, @frames_to_stop) = (stop else [], 0)
  first = tree.start_from(node[0]) else panic("a Node comes from a walk of the same tree")
  @start(tree, edit visitor, first)
  for flight in node[1..] { @skip_to_child(tree, edit visitor, flight) }
}

pub fn Search.node(self) -> Node { @frames.map(frame => frame.step.flight) }

// Visits the current node and those after it. Unless it finishes, it's left at a node that it
// hasn't visited.
pub simd fn Search.run<V: Visitor>(edit self, tree: Tree, edit visitor: V) -> Pause {
  loop {
    depth = @frames.size - 1
    if @frames[depth].is_trip and not visitor.visit_trip(tree, depth) { return :at_trip }

    while not @enter_next_child(tree, edit visitor) {
      if @frames.size == @frames_to_stop {
        if @frames.size + 1 == @stop.size { return :finished }
        @skip_to_child(tree, edit visitor, @stop[@frames.size])
        break
      }

      flight = @leave(tree, edit visitor)
      if @frames.is_empty() {
        first = tree.start_from(flight + 1) else return :finished
        if @stop.size == 1 and first.flight == @stop[0] { return :finished }
        @start(tree, edit visitor, first)
        return :at_start
      }
    }

    @patience_left -= 1
    if @patience_left <= 0 {
      @patience_left = @patience
      return :overran
    }
  }
}

// Leaves the nodes that it's part of the way through.
pub fn Search.abandon<V: Visitor>(edit self, tree: Tree, edit visitor: V) {
  while @frames.pop() is some(frame) { visitor.leave(tree, frame.step.flight, frame.mark) }
}

fn Search.start<V: Visitor>(edit self, tree: Tree, edit visitor: V, first: Step) {
  @base = tree.network.legs[first.flight].from
  if not @memo.is_for(@base, first.left.trip_deadline) {
    @memo.reset(@base, first.left.trip_deadline)
    visitor.forget(tree)
  }

  @enter(tree, edit visitor, first, no_cell)
  @note_stop()
}

// Enters a child of the current node, and drops those before it.
fn Search.skip_to_child<V: Visitor>(edit self, tree: Tree, edit visitor: V, flight: FlightId) {
  edit parent = @frames[@frames.size - 1]
  follows_rest = flight >= tree.network.legs[parent.step.flight].connections.end
  parent.connections = parent.connections.after(flight)
  parent.after_rest = parent.after_rest.after(flight)
  step = tree.step_after(parent.step, flight, follows_rest)
  @enter(tree, edit visitor, step, no_cell)
  @note_stop()
}

// If the current node leads to the stop, this drops its children from there on.
fn Search.note_stop(edit self) {
  depth = @frames.size - 1
  edit frame = @frames[depth]
  if @frames_to_stop == depth and depth + 1 < @stop.size and frame.step.flight == @stop[depth] {
    frame.connections = frame.connections.before(@stop[depth + 1])
    frame.after_rest = frame.after_rest.before(@stop[depth + 1])
    @frames_to_stop += 1
  }
}

// Passes over the children that the visitor takes whole, and enters the next one, if there is one.
inline fn Search.enter_next_child<V: Visitor>(edit self, tree: Tree, edit visitor: V) -> Bool {
  while @next_child(tree, edit visitor) is some(child) {
    Child { flight, follows_rest, cell } = child
    leg = tree.network.legs[flight]
    left = @frames[@frames.size - 1].step.left
    before = if follows_rest { left.after_rest(tree.network.rules, leg.departs) } else { left }
    writable_cell = if before.rests <= @memo.most_rests { cell } else { no_cell }
    if tree.is_open(@base, flight, before) {
      step = Step { flight, follows_rest, left: before.after_flight(leg.departs, leg.arrives) }
      @enter(tree, edit visitor, step, writable_cell)
      return true
    }

    if writable_cell != no_cell { @memo.cells[writable_cell] = no_trips }
  }

  false
}

data Child { flight: FlightId, follows_rest: Bool, cell: Int }

inline fn Search.next_child<V: Visitor>(edit self, tree: Tree, edit visitor: V) -> Child? {
  depth = @frames.size
  edit parent = @frames[depth - 1]
  if not parent.connections.is_empty() {
    Flights { start, end } = parent.connections
    left = parent.step.left
    (departs, arrives) = (tree.network.departure_times[start..end], tree.arrival_times[start..end])
    onward = tree.onward_arrivals[start..end]
    cells = @memo.cells[parent.connection_cells + start..parent.connection_cells + end]

    // Within a long duty most children have no cell, and it's no use asking the visitor.
    var taken = 0
    if ends_duty(left, onward[0]) or not left.covers(departs[0], arrives[0]) {
      children = Children { depth, first: start, count: cells.size, follow_rest: false }
      taken = visitor.take_subtrees(tree, children, i => {
        known = if ends_duty(left, onward[i]) { cells[i] } else { unknown }
        if left.covers(departs[i], arrives[i]) { known } else { no_trips }
      })
    }

    flight = start + u32(taken)
    parent.connections = parent.connections.after(flight)
    if flight < end {
      cell = if ends_duty(left, onward[taken]) { parent.connection_cells + flight } else { no_cell }
      return Child { flight, follows_rest: false, cell }
    }
  }

  if not parent.after_rest.is_empty() {
    Flights { start, end } = parent.after_rest
    cells = @memo.cells[parent.after_rest_cells + start..parent.after_rest_cells + end]
    children = Children { depth, first: start, count: cells.size, follow_rest: true }
    flight = start + u32(visitor.take_subtrees(tree, children, i => cells[i]))
    parent.after_rest = parent.after_rest.after(flight)
    if flight < end {
      return Child { flight, follows_rest: true, cell: parent.after_rest_cells + flight }
    }
  }

  none
}

// Tests whether a crew that has this much left before a flight is sure to fly no more after it
// without a rest.
inline fn ends_duty(left: Allowance, onward_arrival: Int) -> Bool {
  onward_arrival > (if left.flights == 1 { Int.min_value() } else { left.duty_deadline })
}

inline fn Search.enter<V: Visitor>(edit self, tree: Tree, edit visitor: V, step: Step, cell: Int) {
  Step { flight, follows_rest, left } = step
  leg = tree.network.legs[flight]
  outlook = tree.outlooks[@base][flight]
  row = @memo.row(tree.network, leg.to)
  may_connect = outlook.allows_connection(leg.arrives, left)
  may_rest = outlook.allows_rest(leg.arrives, left)
  mark = visitor.enter(tree, @frames.size, flight, follows_rest)
  @frames.push(Frame {
    step,
    is_trip: leg.to == @base,
    connections: if may_connect { leg.connections.before(row.flights.end) } else { no_flights },
    after_rest: if may_rest { leg.after_rest.before(row.flights.end) } else { no_flights },
    connection_cells: @memo.offset(row, :last, left.rests),
    after_rest_cells: @memo.offset(row, :first, left.rests - 1),
    cell,
    mark,
  })
}

// Returns the flight that it has left.
inline fn Search.leave<V: Visitor>(edit self, tree: Tree, edit visitor: V) -> FlightId {
  frame = @frames.pop() else panic("a search is at a node until it has finished")
  if frame.cell == no_cell {
    visitor.leave(tree, frame.step.flight, frame.mark)
  } else {
    @memo.cells[frame.cell] = visitor.leave_whole(tree, @frames.size, frame.step.flight, frame.mark)
    if frame.step.follows_rest { @patience_left = @patience }
  }

  frame.step.flight
}
