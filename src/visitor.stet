// What a search tells the code that counts or writes its trips, and what it expects in return.
//
// The search proves each `proved require` here, and each visitor proves the claims.
import ./allowable { follows_a_rest }
import ./memo { Summary, no_trips, unknown }
import ./network { LegId, Network }
import ./numbering { Chain, all_trips, endings, trips_before, trips_up_to }
import ./walk { Tree }

// Consecutive children of the current node, which have `depth` steps before them.
pub data Children { depth: Int, first: LegId, count: Int, follow_rest: Bool }

// What the search knows of each of those children.
pub trait Summaries {
  spec at(self, child: Int) -> Summary

  of(self, child: Int) -> Summary
    claim result == @at(child)
}

pub trait Visitor {
  spec trail(self) -> Trail

  // It adds one to this for each trip.
  spec passed(self) -> Int

  // It has dealt rightly with all the trips that it has passed.
  spec is_sound(self, network: Network) -> Bool

  // It would refuse a trip.
  spec is_full(self) -> Bool

  // What its owner asked of it hasn't changed.
  spec has_same_task(self, earlier: Self) -> Bool

  // It could take this summary in place of going through the subtree.
  spec recalls(self, network: Network, summary: Summary, subtree: Subtree) -> Bool
    claim if summary == unknown or (summary == no_trips and subtree.endings.is_empty()) { result }

  // The search has dropped all of the summaries.
  forget(edit self, tree: Tree)
    proved require @is_sound(tree.network) and @trail().path.is_empty()
    claim @is_sound(tree.network) and @has_same_task(old self)
    claim @trail() == (old self).trail() and @passed() == (old self).passed()

  // The search has come to a node that has `depth` steps before this one. The result is a mark.
  enter(edit self, tree: Tree, depth: Int, leg_id: LegId, follows_rest: Bool) -> Int
    proved require @is_sound(tree.network) and depth == @trail().path.size
    proved require follows_rest == follows_a_rest(tree.network, @trail().path + [leg_id])
    claim goes_on_from(self, old self, tree.network)
    claim @trail() == (old self).trail().down_to(leg_id, result)
    claim result == @passed() and result == (old self).passed()

  // That node is a trip. Returns false to pause the search before it.
  visit_trip(edit self, tree: Tree, depth: Int) -> Bool
    proved require @is_sound(tree.network) and depth + 1 == @trail().path.size and depth >= 0
    proved require all_trips(tree.network).get(position_of(self)) == @trail().path
    claim goes_on_from(self, old self, tree.network) and @trail() == (old self).trail()
    claim @passed() == (old self).passed() + Int(result) and (result or @is_full())

  // Takes the subtrees of some children, and returns how many it took. It has to stop at one that's
  // unknown, and may stop sooner, but not at one with no trips.
  take_subtrees<S: Summaries>(edit self, tree: Tree, children: Children, summaries: S) -> Int
    proved require @is_sound(tree.network) and children.are_below(tree.network, @trail().path)
    proved require position_of(self) == trips_up_to(tree.network, @trail().path, children.first)
    proved require every i in 0..children.count {
      @recalls(tree.network, summaries.at(i), children.subtree(tree.network, @trail().path, i))
    }
    claim goes_on_from(self, old self, tree.network) and @trail() == (old self).trail()
    claim 0 <= result <= children.count
    claim result == children.count or summaries.at(result) != no_trips
    claim position_of(self) == trips_up_to(tree.network, @trail().path, children.first + result)

  // The search has finished with the node that had this mark.
  leave(edit self, tree: Tree, leg_id: LegId, mark: Int)
    proved require @is_sound(tree.network) and @trail().ends_with(leg_id, mark)
    claim goes_on_from(self, old self, tree.network)
    claim @trail() == (old self).trail().up() and @passed() == (old self).passed()

  // The same, for a node whose whole subtree it has been through. Sums that up, or returns unknown.
  leave_whole(edit self, tree: Tree, depth: Int, leg_id: LegId, mark: Int) -> Summary
    proved require @is_sound(tree.network) and @trail().ends_with(leg_id, mark)
    proved require depth + 1 == @trail().path.size and depth > 0
    proved require allowable.keeps_rules(tree.network, @trail().path)
    proved require @trail().skipped + mark == trips_before(tree.network, @trail().path)
    proved require @passed() - mark == endings(tree.network, @trail().path).size
    claim goes_on_from(self, old self, tree.network)
    claim @trail() == (old self).trail().up() and @passed() == (old self).passed()
    claim @recalls(tree.network, result, subtree_of(tree.network, (old self).trail().path))
}

// The nodes that a visitor has entered and not left, and their marks. `skipped` is how far its
// count is behind the list of all trips.
pub spec data Trail { skipped: Int, path: Chain = [], marks: List<Int> = [] }

pub spec fn Trail.down_to(self, leg_id: LegId, mark: Int) -> Trail {
  Trail { ..self, path: @path + [leg_id], marks: @marks + [mark] }
}

pub spec fn Trail.up(self) -> Trail {
  Trail { ..self, path: @path[..max(@path.size - 1, 0)], marks: @marks[..max(@marks.size - 1, 0)] }
}

pub spec fn Trail.ends_with(self, leg_id: LegId, mark: Int) -> Bool {
  @path.last() == leg_id and @marks.last() == mark
}

// The number of trips in the whole list that come before the visitor's next one.
pub spec fn position_of<V: Visitor>(visitor: V) -> Int {
  visitor.trail().skipped + visitor.passed()
}

// All that a visitor may need to know of a node, in order to take it whole.
pub spec data Subtree { leg_id: LegId, follows_rest: Bool, endings: List<Chain> }

pub spec fn subtree_of(network: Network, node: [LegId]) -> Subtree {
  Subtree {
    leg_id: node.last() else 0,
    follows_rest: follows_a_rest(network, node),
    endings: endings(network, node),
  }
}

pub spec fn Children.subtree(self, network: Network, parent: [LegId], i: Int) -> Subtree {
  subtree_of(network, parent + [u32.of(@first + i) else 0])
}

pub spec fn Children.are_below(self, network: Network, parent: [LegId]) -> Bool {
  @depth == parent.size
    and @depth > 0
    and allowable.keeps_rules(network, parent)
    and 0 <= @count <= network.legs.size - @first
    and every i in 0..@count { @subtree(network, parent, i).follows_rest == @follow_rest }
}

pub spec fn goes_on_from<V: Visitor>(now: V, earlier: V, network: Network) -> Bool {
  now.is_sound(network) and carries_on(now, earlier) and forgets_nothing(now, earlier, network)
}

pub spec fn carries_on<V: Visitor>(now: V, earlier: V) -> Bool {
  now.has_same_task(earlier)
    and now.trail().skipped == earlier.trail().skipped
    and now.passed() >= earlier.passed()
}

pub spec data Memory { summary: Int, subtree: Subtree }

pub spec fn forgets_nothing<V: Visitor>(now: V, earlier: V, network: Network) -> Bool {
  opaque
  every memory: Memory {
    if earlier.recalls(network, memory.summary, memory.subtree) {
      now.recalls(network, memory.summary, memory.subtree)
    }
  }
}

// These are the trips that a visitor passes as it takes one of the children.
pub proof fn child_trips(network: Network, children: Children, parent: [LegId], i: Int) {
  require children.are_below(network, parent), 0 <= i < children.count

  spec first = trips_up_to(network, parent, children.first + i)
  spec subtree = children.subtree(network, parent, i)
  claim subtree.leg_id == children.first + i and subtree.follows_rest == children.follow_rest
  claim trips_up_to(network, parent, children.first + i + 1) == first + subtree.endings.size
  claim 0 <= first and first + subtree.endings.size <= all_trips(network).size
  claim every j, ending in subtree.endings {
    all_trips(network)[first + j] == parent + [subtree.leg_id] + ending
  }

  allowable.chains_run_forward(network, parent)
  numbering.trips_below(network, parent + [u32(children.first + i)])
}
