// Cuts the search into pieces of about the same size, for threads to share.
//
// A piece is a stretch of the walk's own order, and each starts where the last one stopped. So the
// estimates only decide who does the work, and a bad one can't lose, repeat or reorder a trip.
import random
import ./walk { Node, Step, Tree, Walk }

// The nodes from `start` up to, but not including, `stop`. With no stop, it runs to the end.
pub data Stretch { start: Node, stop: Node? }

// Cuts the whole tree between its first flights, into about this many pieces. Those that have the
// same base and deadline share most of their subtrees, so they stay together unless they're many.
pub fn by_first_flights(tree: Tree, count: Int) -> List<Stretch> {
  var pieces = List<Stretch>(), start = tree.start_from(0)
  least_flights = tree.network.base_departures.size().ceil_div(count)
  while start is some(first) {
    from = u32(min(first.flight + least_flights, tree.network.base_departures.end))
    stop = tree.start_from(tree.end_of_kind(from - 1, 8 * least_flights))
    pieces.push(Stretch {
      start: [first.flight],
      stop: stop.map(step => List.filled(1, step.flight)),
    })

    start = stop
  }

  pieces
}

pub inline fn Stretch.stops_at(self, walk: Walk) -> Bool {
  @stop is some(stop) and walk.is_at(stop)
}

// Returns a first piece that's estimated to have between one and two times `nodes`, and the rest of
// the stretch. If there's no rest, the piece may be smaller.
pub fn Stretch.cut(self, tree: Tree, nodes: Int) -> (Stretch, Stretch?) {
  var walk = Walk.at(tree, @start), rng = random.new(@start[@start.size - 1]), size = 0
  while size < nodes {
    // A subtree is taken whole, unless it's too large or runs past the stop.
    holds_stop = @stop is some(stop) and walk.leads_to(stop)
    subtree = if holds_stop { none } else { estimate(walk, tree, edit rng, nodes) }
    size += subtree else 1
    has_moved = if subtree is none { walk.advance(tree) } else { walk.skip(tree) }
    if not has_moved or @stops_at(walk) { return (self, none) }
  }

  (Stretch { start: @start, stop: walk.node() }, Stretch { start: walk.node(), stop: @stop })
}

// A node that stands for `weight` nodes like it.
data Sample { step: Step, weight: Int }

// Returns the estimated size of the subtree at the walk's node, or none if that's above `most`. It
// goes down a level at a time, and follows only a sample of each level.
fn estimate(walk: Walk, tree: Tree, edit rng: random.Rng, most: Int) -> Int? {
  var level: List<Sample> = [Sample { step: walk.last_step(), weight: 1 }]
  var children = List<Sample>(), nodes = 1
  while nodes <= most {
    children.clear()
    for parent in level {
      tree.each_child(walk.base, parent.step, (flight, follows_rest) => {
        step = tree.step_after(parent.step, flight, follows_rest)
        children.push(Sample { step, weight: parent.weight })
      })
    }

    if children.is_empty() { return nodes }
    nodes += children.sum(child => child.weight)
    thin_out(children, tree, edit rng, edit level)
  }

  none
}

// Groups the nodes by how much later than the earliest they land, in bands that double in width,
// and keeps one from each band to stand for the rest (Chen's stratified sampling). The few nodes
// that land earliest have most of a lopsided tree below them, and a plain sample would miss them.
fn thin_out(nodes: [Sample], tree: Tree, edit rng: random.Rng, edit kept: List<Sample>) {
  legs = tree.network.legs
  var earliest = Int.max_value()
  for node in nodes { earliest = min(earliest, legs[node.step.flight].arrives) }

  kept.clear()
  for node in nodes {
    band = u64(legs[node.step.flight].arrives - earliest).bit_width()
    kept.grow_to(band + 1, Sample { ..node, weight: 0 })
    kept[band].weight += node.weight
    if rng.below(kept[band].weight) < node.weight { kept[band].step = node.step }
  }

  kept.retain(node => node.weight > 0)
}
