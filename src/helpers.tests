// What the tests of several modules have in common. The airlines themselves are in model.tests.
import ./model
import ./rules { Rules }
import ./walk { Tree }

// Sizes that are this small divide even a small airline's work in many ways.
pub type Few = Int where 1 <= it <= 6

// The shuttle from the base A, with no limits and no time for a rest.
pub fn shuttle_tree(count: Int) -> Tree {
  model.tree_of(model.shuttle(count), Rules { bases: ["A"], min_rest: 1000 })
}
