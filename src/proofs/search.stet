// Why a search passes each trip once, in order, and never takes a summary for the wrong subtree.
part of search

// Its frames, its memo and its stop agree with the visitor.
spec fn Search.is_sound<V: Visitor>(self, network: Network, visitor: V) -> Bool {
  @has_frames(network, visitor) and respects_stop(network, @frames, @stop, @frames_to_stop)
}

pub spec fn Search.has_frames<V: Visitor>(self, network: Network, visitor: V) -> Bool {
  @remembers(network, visitor)
    and visitor.is_sound(network)
    and (@frames.is_empty() or @base == @memo.scope().base)
    and are_frames(network, @memo.scope(), @memo.keys, @frames, visitor.trail())
}

// It has visited the current node, and is between two of its children.
spec fn Search.is_within<V: Visitor>(self, network: Network, visitor: V) -> Bool {
  @is_sound(network, visitor)
    and @frames.last() is some(top)
    and position_of(visitor) == trips_up_to(network, visitor.trail().path, top.done)
}

spec fn Search.top(self) -> Frame {
  require @frames.size > 0

  @frames[@frames.size - 1]
}

// It has been through all the children of the current node that come before the stop.
spec fn Search.is_past_children<V: Visitor>(self, network: Network, visitor: V) -> Bool {
  @is_within(network, visitor)
    and position_of(visitor) == trips_up_to(network, visitor.trail().path, @top().limit)
}

// It has passed the children before this one, and has taken this one off its frame.
spec fn Search.is_about_to_try<V: Visitor>(
  self,
  network: Network,
  visitor: V,
  child: Child,
) -> Bool {
  top = @frames.last() else return false
  arrival = top.child(network, @memo.scope(), child.leg_id)
  @is_sound(network, visitor)
    and top.done == child.leg_id + 1
    and child.leg_id < network.legs.size
    and position_of(visitor) == trips_up_to(network, visitor.trail().path, child.leg_id)
    and arrival.crew.came_by(network, arrival.chain)
    and child.follows_rest == follows_a_rest(network, arrival.chain)
    and (child.cell == no_cell
      or top.offers_cell(network, @memo.scope(), @memo.keys, child.cell, arrival))
}

spec fn are_frames(
  network: Network,
  scope: Scope,
  keys: [Key],
  frames: [Frame],
  trail: Trail,
) -> Bool {
  opaque
  trail.path.size == frames.size
    and trail.marks.size == frames.size
    and every depth, frame in frames {
      frame.node == trail.path[..depth + 1]
        and frame.step.leg_id == trail.path[depth]
        and frame.mark == trail.marks[depth]
        and frame.is_sound(network, scope, keys, trail.skipped)
        and (depth == 0 or frames[depth - 1].done == frame.step.leg_id + 1)
    }
}

spec fn Frame.is_sound(self, network: Network, scope: Scope, keys: [Key], skipped: Int) -> Bool {
  opaque
  rests = @step.left.rests
  history = memo.history_for(network, @step.left.rides, @step.left.has_flown)
  is_step_to(network, scope, @step, @node)
    and @is_trip == is_allowable(network, @node)
    and @has_children(network, @step.crew(scope.base))
    and are_cells_for(
      keys,
      @offsets.connections,
      @connections,
      :last,
      scope.level_for(rests, @offsets.is_extra),
      history,
    )
    and are_cells_for(
      keys,
      @offsets.after_rest,
      @after_rest,
      :first,
      scope.level_for(rests - 1, @offsets.is_extra),
      history,
    )
    and rests >= Int(not @after_rest.is_empty())
    and (@cell == no_cell
      or (may_write(network, scope, keys, @cell, Arrival {
        crew: @step.crew(scope.base),
        chain: @node,
      }) and skipped + @mark == trips_before(network, @node)))
}

spec fn is_step_to(network: Network, scope: Scope, step: Step, node: [LegId]) -> Bool {
  step.is_end_of(network, node)
    and keeps_rules(network, node)
    and network.leg(node[0]).from == scope.base
    and step.left.trip_deadline == scope.deadline
}

// Each child that's still to be tried may follow it, and the other legs lead to no trip.
spec fn Frame.has_children(self, network: Network, landed: Crew) -> Bool {
  @done >= 0
    and @limit <= network.legs.size
    and (every next in Int(@connections.start)..@connections.end {
      @done <= next < @limit
        and landed.may_take(network, next)
        and not landed.rests_before(network, next)
    })
    and (every next in Int(@after_rest.start)..@after_rest.end {
      @done <= next < @limit
        and landed.may_take(network, next)
        and landed.rests_before(network, next)
    })
    and (@connections.is_empty() or @after_rest.is_empty() or @connections.end <= @after_rest.start)
    and every next in @done..@limit {
      @connections.has(next) or @after_rest.has(next) or is_dead_end(network, @node, next)
    }
}

spec fn uses_cell(
  network: Network,
  scope: Scope,
  keys: [Key],
  cell: Int,
  arrival: Arrival,
) -> Bool {
  0 <= cell < keys.size and scope.files_under(network, arrival, keys[cell])
}

spec fn Frame.offers_cell(
  self,
  network: Network,
  scope: Scope,
  keys: [Key],
  cell: Int,
  child: Arrival,
) -> Bool {
  uses_cell(network, scope, keys, cell, child)
    and if @offsets.is_extra { keys[cell].level > scope.top_level }
}

spec fn may_write(
  network: Network,
  scope: Scope,
  keys: [Key],
  cell: Int,
  arrival: Arrival,
) -> Bool {
  uses_cell(network, scope, keys, cell, arrival)
    and scope.lets_write(arrival.crew.rests, keys[cell])
}

// The first `leading` frames are on the way to the stop, and the others are before it.
spec fn respects_stop(network: Network, frames: [Frame], stop: [LegId], leading: Int) -> Bool {
  keeps_rules(network, stop)
    and 0 <= leading <= frames.size
    and (leading < stop.size or leading == 0)
    and (leading > 0 or stop.is_empty() or frames.is_empty() or frames[0].step.leg_id < stop[0])
    and every depth, frame in frames {
      (depth + 1 < leading or frame.done <= frame.limit)
        and if depth < leading {
          frame.step.leg_id == stop[depth]
            and frame.limit == stop[depth + 1]
            and frame.cell == no_cell
        } else {
          frame.limit == network.legs.size
        }
    }
}

// Each cell is right for every crew that could look there.
spec fn are_cells_right<V: Visitor>(
  network: Network,
  scope: Scope,
  keys: [Key],
  cells: [Summary],
  visitor: V,
) -> Bool {
  opaque
  cells.size == keys.size and every cell, summary in cells {
    summary == unknown or every arrival: Arrival {
      if scope.files_under(network, arrival, keys[cell]) {
        visitor.recalls(network, summary, subtree_of(network, arrival.chain))
      }
    }
  }
}

// The memo

proof fn write_cell<V: Visitor>(
  network: Network,
  before: Memo,
  after: Memo,
  visitor: V,
  cell: Int,
  arrival: Arrival,
) {
  spec scope = before.scope()
  spec keys = before.keys

  require scope.suits(network), are_cells_right(network, scope, keys, before.cells, visitor)
  require may_write(network, scope, keys, cell, arrival)
  require after.cells.size == before.cells.size,
    every i, summary in after.cells { i == cell or summary == before.cells[i] }
  require after.cells.get(cell) is some(summary)
    and visitor.recalls(network, summary, subtree_of(network, arrival.chain))

  claim are_cells_right(network, scope, keys, after.cells, visitor)

  prove every other: Arrival {
    if scope.files_under(network, other, keys[cell]) {
      subtree_of(network, other.chain) == subtree_of(network, arrival.chain)
    }
  } by {
    memo.sharers_have_one_subtree(network, scope, keys[cell], arrival, other)
  }
}

proof fn cells_stay_right<V: Visitor>(network: Network, memo: Memo, earlier: V, now: V) {
  require are_cells_right(network, memo.scope(), memo.keys, memo.cells, earlier),
    forgets_nothing(now, earlier, network)
  claim are_cells_right(network, memo.scope(), memo.keys, memo.cells, now)
}

proof fn add_cells<V: Visitor>(network: Network, before: Memo, after: Memo, visitor: V) {
  require are_cells_right(network, before.scope(), before.keys, before.cells, visitor),
    after.extends(before)
  claim are_cells_right(network, after.scope(), after.keys, after.cells, visitor)
}

pub proof fn Search.starts_blank<V: Visitor>(self, network: Network, visitor: V) {
  require @is_blank(network)
  claim @remembers(network, visitor)
}

// The frames

proof fn last_frame(network: Network, scope: Scope, keys: [Key], frames: [Frame], trail: Trail) {
  require are_frames(network, scope, keys, frames, trail)
  claim trail.path == frames.map(frame => frame.step.leg_id)
    and trail.marks == frames.map(frame => frame.mark)
  claim if frames.last() is some(top) {
    top.node == trail.path
      and trail.ends_with(top.step.leg_id, top.mark)
      and top.is_sound(network, scope, keys, trail.skipped)
      and is_step_to(network, scope, top.step, top.node)
      and top.step.leg_id < network.legs.size
      and top.is_trip == is_allowable(network, top.node)
      and top.done >= 0
      and are_frames(network, scope, keys, frames[..frames.size - 1], trail.up())
      and (frames.size == 1 or frames[frames.size - 2].done == top.step.leg_id + 1)
  }
}

proof fn change_last_frame(
  network: Network,
  scope: Scope,
  keys: [Key],
  before: [Frame],
  after: [Frame],
  trail: Trail,
) {
  spec depth = before.size - 1

  require are_frames(network, scope, keys, before, trail), depth >= 0, after.size == before.size
  require after[..depth] == before[..depth],
    after[depth].is_sound(network, scope, keys, trail.skipped)
  require after[depth].node == before[depth].node,
    after[depth].step == before[depth].step,
    after[depth].mark == before[depth].mark

  claim are_frames(network, scope, keys, after, trail)
}

proof fn frames_allow_more_keys(
  network: Network,
  scope: Scope,
  keys: [Key],
  more: [Key],
  frames: [Frame],
  trail: Trail,
) {
  require are_frames(network, scope, keys, frames, trail), keys.is_prefix_of(more)
  claim are_frames(network, scope, more, frames, trail)
}

// A frame stays sound as it drops children from either end.
proof fn narrow_frame(
  network: Network,
  scope: Scope,
  keys: [Key],
  skipped: Int,
  before: Frame,
  after: Frame,
) {
  require before.is_sound(network, scope, keys, skipped),
    after.done >= before.done,
    after.limit <= before.limit
  require after == Frame {
    ..before,
    connections: after.connections,
    after_rest: after.after_rest,
    done: after.done,
    limit: after.limit,
  }

  require is_cut_from(after.connections, before.connections, after.done, after.limit)
  require is_cut_from(after.after_rest, before.after_rest, after.done, after.limit)
  claim after.is_sound(network, scope, keys, skipped)
}

spec fn is_cut_from(part: LegRange, whole: LegRange, start: Int, end: Int) -> Bool {
  (first, past) = (max(start, whole.start), min(end, whole.end))
  if first < past { part.start == first and part.end == past } else { part.is_empty() }
}

// The first child that's left to try, or the limit if there's none.
spec fn Frame.next(self) -> Int {
  if not @connections.is_empty() { return @connections.start }
  if not @after_rest.is_empty() { @after_rest.start } else { @limit }
}

proof fn reach_next_child(network: Network, scope: Scope, keys: [Key], skipped: Int, frame: Frame) {
  require frame.is_sound(network, scope, keys, skipped), frame.done <= frame.limit
  claim trips_up_to(network, frame.node, frame.done)
    == trips_up_to(network, frame.node, frame.next())
  claim 0 <= frame.done <= frame.next() and frame.limit <= network.legs.size
  claim frame.connections.is_empty() or frame.connections.end <= frame.limit
  claim frame.after_rest.is_empty() or frame.after_rest.end <= frame.limit
  claim frame.connections.is_empty()
    or frame.after_rest.is_empty()
    or frame.connections.end <= frame.after_rest.start

  numbering.pass_dead_ends(network, frame.node, frame.done, frame.next())
}

spec fn Frame.child(self, network: Network, scope: Scope, leg_id: LegId) -> Arrival {
  Arrival { crew: @step.crew(scope.base).after(network, leg_id), chain: @node + [leg_id] }
}

// A child after a rest has a cell, and so does one that has to end its duty.
proof fn look_at_child(
  tree: Tree,
  scope: Scope,
  keys: [Key],
  skipped: Int,
  frame: Frame,
  leg_id: LegId,
) {
  spec network = tree.network
  spec child = frame.child(network, scope, leg_id)
  spec leg = network.leg(leg_id)
  spec left = frame.step.left

  require frame.is_sound(network, scope, keys, skipped),
    frame.connections.has(leg_id) or frame.after_rest.has(leg_id)

  claim leg_id < network.legs.size and child.crew.came_by(network, child.chain)
  claim follows_a_rest(network, child.chain) == frame.after_rest.has(leg_id)
  claim frame.step.crew(scope.base).rests_before(network, leg_id) == frame.after_rest.has(leg_id)
  claim if frame.after_rest.has(leg_id) {
    frame.offers_cell(network, scope, keys, frame.offsets.after_rest + leg_id, child)
      and not frame.connections.has(leg_id)
  } else if not left.covers(leg.departs, leg.arrives, leg.is_ridden) {
    endings(network, child.chain).is_empty()
  } else {
    not must_be_last(tree, left, leg_id)
      or frame.offers_cell(network, scope, keys, frame.offsets.connections + leg_id, child)
  }

  crew.take_leg(network, frame.step.crew(scope.base), frame.node, leg_id)
  tree.closed_legs_are_dead_ends(child.crew, child.chain)
  if frame.after_rest.has(leg_id) {
    unfold scope.files_under(network, child, keys[frame.offsets.after_rest + leg_id])
  } else {
    unfold scope.files_under(network, child, keys[frame.offsets.connections + leg_id])
  }
}

proof fn Search.connections_are_recalled<V: Visitor>(self, tree: Tree, visitor: V) {
  require @has_frames(tree.network, visitor), @frames.size > 0

  spec (network, top) = (tree.network, @top())
  claim every leg_id in Int(top.connections.start)..top.connections.end {
    leg = network.leg(leg_id)
    subtree = subtree_of(network, visitor.trail().path + [u32(leg_id)])
    not subtree.follows_rest
      and if top.step.left.covers(leg.departs, leg.arrives, leg.is_ridden) {
        not must_be_last(tree, top.step.left, leg_id)
          or visitor.recalls(
            network,
            @memo.cells.get(top.offsets.connections + leg_id) else unknown,
            subtree,
          )
      } else {
        subtree.endings.is_empty()
      }
  } by {
    last_frame(network, @memo.scope(), @memo.keys, @frames, visitor.trail())
    look_at_child(tree, @memo.scope(), @memo.keys, visitor.trail().skipped, top, u32(leg_id))
  }
}

proof fn Search.rests_are_recalled<V: Visitor>(self, tree: Tree, visitor: V) {
  require @has_frames(tree.network, visitor), @frames.size > 0

  spec (network, top) = (tree.network, @top())
  claim every leg_id in Int(top.after_rest.start)..top.after_rest.end {
    subtree = subtree_of(network, visitor.trail().path + [u32(leg_id)])
    subtree.follows_rest
      and visitor.recalls(
        network,
        @memo.cells.get(top.offsets.after_rest + leg_id) else unknown,
        subtree,
      )
  } by {
    last_frame(network, @memo.scope(), @memo.keys, @frames, visitor.trail())
    look_at_child(tree, @memo.scope(), @memo.keys, visitor.trail().skipped, top, u32(leg_id))
  }
}

// The links, the outlook and the memo's row leave out no child that leads to a trip.
proof fn children_are_complete(tree: Tree, scope: Scope, row: Row, frame: Frame) {
  spec network = tree.network
  spec landed = frame.step.crew(scope.base)
  spec leg = network.leg(frame.step.leg_id)

  require is_step_to(network, scope, frame.step, frame.node), scope.spans(network, leg.to, row.legs)
  require frame.done == 0, frame.limit == network.legs.size
  require tree.outlook_for(landed) is some(outlook)
    and frame.connections
      == (if outlook.lets_connect(leg.arrives, landed) {
        leg.connections.before(row.legs.end)
      } else {
        no_legs
      })
    and frame.after_rest
      == (if outlook.lets_rest(leg.arrives, landed) {
        leg.after_rest.before(row.legs.end)
      } else {
        no_legs
      })

  claim frame.has_children(network, landed)
  claim frame.step.left.rests >= Int(not frame.after_rest.is_empty())
  claim every next in 0..u32.max_value() {
    if frame.connections.has(next) or frame.after_rest.has(next) { row.legs.has(next) }
  }

  unfold homeward.are_sound(tree.outlooks, network)
  crew.real_crews_are_plausible(network, landed, frame.node)
  crew.links_follow_the_rules(network, landed)
  prove landed.rests >= 0 by { unfold landed.came_by(network, frame.node) }
  prove tree.outlooks[landed.base][landed.leg_id].is_sound(network, landed.base, landed.leg_id)
  prove every next in Int(frame.connections.start)..frame.connections.end {
    leg.connections_for(u32(landed.base), network.rules).has(u32(next))
  }

  prove every next in Int(frame.after_rest.start)..frame.after_rest.end {
    leg.after_rest_for(u32(landed.base), network.rules).has(u32(next))
  }

  prove frame.connections.is_empty()
      or frame.after_rest.is_empty()
      or frame.connections.end <= frame.after_rest.start by {
    prove frame.after_rest.is_empty() or leg.after_rest.has(frame.after_rest.start)
  }

  prove every next in 0..network.legs.size {
    frame.connections.has(next)
      or frame.after_rest.has(next)
      or is_dead_end(network, frame.node, next)
  } by {
    child = frame.node + [u32(next)]
    numbering.take_an_ending(network, child)
    if endings(network, child).first() is some(rest) {
      way = [u32(next)] + rest
      prove frame.node + way == child + rest and way[0] == next
      crew.allowance_is_exact(network, landed, frame.node, way)
      homeward.pruning_is_safe(network, tree.outlooks, landed, frame.node, way)
      prove landed.may_take(network, next)
        and landed.after(network, next).gets_home(network, way[1..])
      prove landed.after(network, next).is_legal(network)
      prove row.legs.has(next)
    }
  }
}

// The stop

proof fn is_before_stop(
  network: Network,
  frames: [Frame],
  stop: [LegId],
  leading: Int,
  scope: Scope,
  keys: [Key],
  trail: Trail,
) {
  require respects_stop(network, frames, stop, leading),
    are_frames(network, scope, keys, frames, trail),
    frames.size > 0
  claim trail.path[..leading] == stop[..leading]
  claim stop.is_empty() or precedes(trail.path, stop)

  if stop.size > 0 { numbering.precedes_at(trail.path, stop, leading) }
}

proof fn Search.next_is_toward_stop<V: Visitor>(self, network: Network, visitor: V) {
  require @is_past_children(network, visitor), @frames.size == @frames_to_stop

  spec node = visitor.trail().path + [@stop[@frames.size]]
  claim position_of(visitor) == trips_before(network, node) and keeps_rules(network, node)
  claim if @frames.size + 1 == @stop.size { node == @stop } else { precedes(node, @stop) }

  is_before_stop(
    network,
    @frames,
    @stop,
    @frames_to_stop,
    @memo.scope(),
    @memo.keys,
    visitor.trail(),
  )
  allowable.beginnings_keep_rules(network, node, @stop[@frames.size + 1..])
  numbering.precedes_at(node, @stop, node.size)
}
