// A tree that values can refer to as they pass between threads.
//
// A proof can't follow a value from one thread to another. So each value that crosses says which
// tree it's for, and has a claim about that tree, and the two trees are compared where it arrives.
import ./network { Airport, Leg }
import ./numbering { Span, span_for }
import ./walk { Tree }

// `==` takes no time over a list of numbers that it's given twice, but goes through a list of
// records. So this has the legs again, as columns of numbers.
pub type SharedTree {
  pub readonly tree: Tree,
  pub readonly base: Airport?,  // If there's one, only its trips are listed.
  columns: List<List<u32>>,
}
  claim @columns == columns_of(@tree.network.legs)

pub fn SharedTree.new(take tree: Tree, base: Airport? = none) -> Frozen<SharedTree> {
  claim identical(result.tree, tree) and result.base == base

  columns = columns_of(tree.network.legs)
  Frozen.of(SharedTree { tree, base, columns })
}

// These trips are to be listed.
pub spec fn SharedTree.span(self) -> Span { span_for(@tree.network, @base) }

// The tree already has columns of their times.
fn columns_of(legs: [Leg]) -> List<List<u32>> {
  [
    legs.map(leg => leg.name),
    legs.map(leg => leg.from),
    legs.map(leg => leg.to),
    legs.map(leg => u32(leg.is_ridden)),
    legs.map(leg => leg.connections.start),
    legs.map(leg => leg.connections.end),
    legs.map(leg => leg.after_rest.start),
    legs.map(leg => leg.after_rest.end),
  ]
}

pub fn SharedTree.check_same(self, other: SharedTree) {
  claim identical(@tree.network, other.tree.network) and @base == other.base

  is_same = @base == other.base
    and @columns == other.columns
    and @tree.arrival_times == other.tree.arrival_times
    and @tree.network.is_same_but_for_legs(other.tree.network)
  if not is_same { panic("a listing has one tree") }
}
