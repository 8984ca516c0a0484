// What the tests of several modules have in common. The airlines themselves are in model.tests.
import ./model
import ./rules { Rules }
import ./walk { Tree, Walk }

// Sizes that are this small divide even a small airline's work in many ways.
pub type Few = Int where 1 <= it <= 6

// The shuttle from the base A, with no limits and no time for a rest.
pub fn shuttle_tree(count: Int) -> Tree {
  model.tree_of(model.shuttle(count), Rules { bases: ["A"], min_rest: 1000 })
}

// Calls visit with a walk that's at each node in turn. It remembers nothing, unlike a search.
pub fn each_node(tree: Tree, visit: fn(Walk)) {
  first = tree.first_node() else return
  var walk = Walk.at(tree, first)
  loop {
    visit(walk)
    if not walk.advance(tree) { return }
  }
}

// The same, for just the nodes that are trips.
pub fn each_trip(tree: Tree, visit: fn(Walk)) {
  each_node(tree, walk => {
    last = walk.last_step()
    if tree.network.legs[last.leg_id].to == walk.base and last.left.has_flown { visit(walk) }
  })
}
