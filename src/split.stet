// Cuts the search into pieces of about the same size, for threads to share.
//
// A piece is a stretch of the walk's own order, and each starts where the last one stopped. So the
// estimates only decide who does the work, and a bad one can't lose, repeat or reorder a trip.
//
// A subtree that follows a rest counts as one node, since a search usually has it in its memo. If
// it turns out to be slow, the piece overruns inside it, and is cut again from there.
import random
import ./allowable
import ./network { LegRange, Network }
import ./numbering { all_trips, is_node, precedes, trips_before, trips_up_to }
import ./search { trips_to }
import ./walk { Node, Step, Tree, Walk }

// The nodes from `start` up to, but not including, `stop`. With no stop, it runs to the end.
pub data Stretch { start: Node, stop: Node? }

pub spec fn Stretch.is_in(self, network: Network) -> Bool {
  is_node(network, @start)
    and if @stop is some(stop) { is_node(network, stop) and precedes(@start, stop) } else { true }
}

// It has the trips from this position in the list,
pub spec fn Stretch.first(self, network: Network) -> Int { trips_before(network, @start) }

// up to this one.
pub spec fn Stretch.end(self, network: Network) -> Int { trips_to(network, @stop else []) }

pub proof fn Stretch.runs_forward(self, network: Network) {
  require @is_in(network)
  claim 0 <= @first(network) <= @end(network) <= all_trips(network).size

  last = @stop else @start
  allowable.chains_run_forward(network, last)
  numbering.trips_below(network, last)
  if @stop is some(stop) { numbering.places_are_in_order(network, @start, stop, 0) }
}

// Returns the stretch whose trips are those that start with these legs. If it returns none,
// there are no such trips.
pub fn Stretch.starting_with(tree: Tree, range: LegRange) -> Stretch? {
  spec first = trips_up_to(tree.network, [], range.start)
  spec end = trips_up_to(tree.network, [], range.end)
  proved require range.start <= range.end <= tree.network.legs.size
  claim if result is some(stretch) {
    stretch.is_in(tree.network)
      and stretch.first(tree.network) == first
      and stretch.end(tree.network) == end
  } else {
    first == end
  }

  found = tree.first_node(range.start)
  proof may_overshoot(tree.network, range.start, range.end, found)
  start = try found
  if start[0] >= range.end { return none }
  Stretch { start, stop: tree.first_node(range.end) }
}

// Cuts the tree between these first legs, so that all of it would make about `count` pieces.
// Those that have the same base and deadline share most of their subtrees, so they stay together
// unless they're many.
pub fn by_first_legs(tree: Tree, range: LegRange, count: Int) -> List<Stretch> {
  spec before = trips_up_to(tree.network, [], range.start)
  require count >= 1
  proved require range.start <= range.end <= tree.network.legs.size

  // The pieces follow one another, and have the trips that start with those legs.
  claim are_in_a_row(tree.network, result, before, trips_up_to(tree.network, [], range.end))

  var pieces = List<Stretch>(), start = tree.first_node(range.start)
  proof may_overshoot(tree.network, range.start, range.end, start)
  least_legs = tree.network.base_departures.size().ceil_div(count)
  while start is some(first) and first[0] < range.end {
    invariant are_in_a_row(tree.network, pieces, before, trips_to(tree.network, start else []))
    invariant if start is some(node) { node.size == 1 and is_node(tree.network, node) }
    invariant (start is some(node) and node[0] < range.end)
      or trips_to(tree.network, start else []) == trips_up_to(tree.network, [], range.end)

    from = u32(min(first[0] + least_legs, tree.network.base_departures.end))
    next = min(tree.end_of_kind(from - 1, 8 * least_legs), range.end)
    stop = tree.first_node(next)
    proof may_overshoot(tree.network, next, range.end, stop)
    piece = Stretch { start: first, stop }
    proof piece.runs_forward(tree.network)
    pieces.push(piece)
    start = stop
  }

  pieces
}

// If the first node from one leg isn't before a later one, no trip starts between them.
proof fn may_overshoot(network: Network, from: Int, end: Int, found: Node?) {
  require 0 <= from <= end <= network.legs.size
  require trips_to(network, found else []) == trips_up_to(network, [], from)
  require if found is some(node) { node.size == 1 }
  claim (found is some(node) and node[0] < end)
    or trips_up_to(network, [], from) == trips_up_to(network, [], end)

  numbering.trips_between(network, from, end)
  if found is some(node) and node[0] >= end {
    numbering.trips_between(network, end, min(node[0], network.legs.size))
  }
}

pub spec fn are_in_a_row(network: Network, pieces: [Stretch], first: Int, end: Int) -> Bool {
  (if pieces.last() is some(last) { last.end(network) } else { first }) == end
    and every i, piece in pieces {
      piece.is_in(network)
        and piece.first(network) >= first
        and piece.first(network) == if i == 0 { first } else { pieces[i - 1].end(network) }
    }
}

pub inline fn Stretch.stops_at(self, walk: Walk) -> Bool {
  @stop is some(stop) and walk.is_at(stop)
}

// Returns a first piece that's estimated to have between one and two times `nodes`, and the rest of
// the stretch. If there's no rest, the piece may be smaller.
pub fn Stretch.cut(self, tree: Tree, nodes: Int) -> (Stretch, Stretch?) {
  proved require @is_in(tree.network)
  claim result.0.is_in(tree.network) and result.0.start == @start
  claim if result.1 is some(rest) {
    rest.is_in(tree.network) and result.0.stop == rest.start and rest.stop == @stop
  } else {
    result.0.stop == @stop
  }

  node = @find_cut(tree, nodes) else return (self, none)

  // This test stands in for a proof about the walk, which can then only make the pieces uneven.
  is_inside = comes_before(@start, node)
    and (@stop is none or (@stop is some(stop) and comes_before(node, stop)))
  if not is_inside or not tree.has_node(node) { return (self, none) }
  (Stretch { start: @start, stop: node }, Stretch { start: node, stop: @stop })
}

fn comes_before(a: Node, b: Node) -> Bool {
  claim result == precedes(a, b)

  var same = 0
  while same < min(a.size, b.size) and a[same] == b[same] { same += 1 }

  same < b.size and (same == a.size or a[same] < b[same])
}

fn Stretch.find_cut(self, tree: Tree, nodes: Int) -> Node? {
  var walk = Walk.at(tree, @start), rng = random.new(@start[@start.size - 1]), size = 0
  while size < nodes {
    // A subtree is taken whole, unless it's too large or runs past the stop.
    holds_stop = @stop is some(stop) and walk.leads_to(stop)
    subtree = if holds_stop { none } else { estimate(walk, tree, edit rng, nodes) }
    size += subtree else 1
    has_moved = if subtree is none { walk.advance(tree) } else { walk.skip(tree) }
    if not has_moved or @stops_at(walk) { return none }
  }

  walk.node()
}

// A node that stands for `weight` nodes like it.
data Sample { step: Step, weight: Int }

// Returns the estimated size of the subtree at the walk's node, as far as the end of its duty, or
// none if that's above `most`. It goes down a level at a time, and follows only a sample of each.
fn estimate(walk: Walk, tree: Tree, edit rng: random.Rng, most: Int) -> Int? {
  if walk.last_step().follows_rest { return 1 }

  var level: List<Sample> = [Sample { step: walk.last_step(), weight: 1 }]
  var children = List<Sample>(), nodes = 1
  while nodes <= most {
    children.clear()
    for parent in level {
      tree.each_connection(walk.base, parent.step, leg_id => {
        step = tree.step_after(parent.step, leg_id, false)
        children.push(Sample { step, weight: parent.weight })
      })
    }

    if children.is_empty() { return nodes }
    nodes += children.sum(child => child.weight)
    thin_out(children, tree, edit rng, edit level)
  }

  none
}

// Groups the nodes by how much later than the earliest they land, in bands that double in width,
// and keeps one from each band to stand for the rest (Chen's stratified sampling). The few nodes
// that land earliest have most of a lopsided tree below them, and a plain sample would miss them.
fn thin_out(nodes: [Sample], tree: Tree, edit rng: random.Rng, edit kept: List<Sample>) {
  legs = tree.network.legs
  var earliest = Int.max_value()
  for node in nodes { earliest = min(earliest, legs[node.step.leg_id].arrives) }

  kept.clear()
  for node in nodes {
    band = u64(legs[node.step.leg_id].arrives - earliest).bit_width()
    kept.grow_to(band + 1, Sample { ..node, weight: 0 })
    kept[band].weight += node.weight
    if rng.below(kept[band].weight) < node.weight { kept[band].step = node.step }
  }

  kept.retain(node => node.weight > 0)
}
