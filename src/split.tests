import ./helpers { shuttle_tree }
import ./model

fn whole_tree(tree: Tree) -> Stretch? { Stretch { start: try tree.first_node(), stop: none } }

fn Stretch.nodes(self, tree: Tree) -> List<Node> {
  var walk = Walk.at(tree, @start), nodes: List<Node> = [walk.node()]
  while walk.advance(tree) and not @stops_at(walk) { nodes.push(walk.node()) }
  nodes
}

fn Stretch.pieces(self, tree: Tree, nodes: Int) -> List<Stretch> {
  var pieces = List<Stretch>(), rest: Stretch? = self
  while rest is some(uncut) {
    (piece, after) = uncut.cut(tree, nodes)
    pieces.push(piece)
    rest = after
  }

  pieces
}

test "pieces, and pieces of those, hold each node once and in order" (seed: u64) {
  model.each_airline(seed, airline => {
    tree = airline.tree()
    whole = whole_tree(tree) else return
    for (large, small) in [(1, 1), (5, 2), (30, 4), (3, 50)] {
      pieces = whole.pieces(tree, large).flat_map(piece => piece.pieces(tree, small))
      expect pieces.flat_map(piece => piece.nodes(tree)) == whole.nodes(tree)
    }
  })
}

// A cut that fails its check is dropped, which the test above wouldn't notice.
test "a stretch can be cut at every node, but takes what follows a rest whole" (seed: u64) {
  model.each_airline(seed, airline => {
    tree = airline.tree()
    whole = whole_tree(tree) else return
    nodes = whole.nodes(tree)
    for i, start in nodes {
      // A node's connections come before its other children.
      is_whole = nodes[i..].first_items(2).any(node => Walk.at(tree, node).last_step().follows_rest)
      next = nodes[i + 1..].first_where(node => not is_whole or node.size <= start.size)
      expect tree.has_node(start)
      expect Stretch { start, stop: none }.cut(tree, 1).0.stop == next
    }
  })
}

test "the pieces between first flights hold each node once and in order" (seed: u64) {
  model.each_airline(seed, airline => {
    tree = airline.tree()
    nodes = whole_tree(tree).map(whole => whole.nodes(tree)) else []
    for count in [1, 2, 5, 100] {
      pieces = by_first_legs(tree, tree.network.all_legs(), count)
      expect pieces.flat_map(piece => piece.nodes(tree)) == nodes
    }
  })
}

// The first flight out has over half of the tree below it, and the last has one node.
test "a lopsided tree is cut into even pieces" {
  tree = shuttle_tree(11)
  whole = try whole_tree(tree)
  expect whole.nodes(tree).size > 10_000

  sizes = whole.pieces(tree, 500).map(piece => piece.nodes(tree).size)
  expect sizes.size >= 20 and sizes.all(size => size < 5 * 500)
}
