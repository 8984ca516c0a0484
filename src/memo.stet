// Remembers subtrees, so that a search goes through each of them once.
//
// Many sequences reach the same leg with the same future. That's so if the leg begins a duty,
// or has to end one, since then it doesn't matter how much of the duty's allowance is left. What's
// below it depends only on the crew's base, its deadline, the rests that it has left and its
// history. A memo is for one base and deadline, so it only has room for the legs that such
// crews could take, and for the histories that a search has come to.
//
// So such a subtree is searched once, and after that its count is added, or its text is copied.
// Nothing like that is possible within one long duty, where every trip is still visited.
part proofs/memo

import ./allowable { duty_count, first_leg, follows_a_rest, is_allowable, keeps_rules, last_leg }
import ./allowance { Allowance }
import ./crew { Crew }
import ./deadlines { search_horizon }
import ./mode { Mode }
import ./network { Airport, LegId, LegRange, Network }
import ./numbering { Chain, endings }
import ./rules { Rules }

// What a search's visitor keeps of a subtree, such as its number of trips.
pub type Summary = Int

pub const unknown: Summary = -1
pub const no_trips: Summary = 0

// Stands in for a cell where a subtree has none.
pub const no_cell = -1

// A leg's place in its duty.
pub type Place = first | last

// A memo has a level for each number of rests left, unless a crew can never run out of them. To
// keep it small whatever max_duties is, its rows start with more than `least_levels` only if they
// fit in `enough_cells` for each history. A row gets any other level as an extra, once the search
// has repeated work for the lack of it. So memory can rise during a run, up to a size that the
// timetable and the rules set.
const least_levels = 16
const enough_cells = 1 << 21  // These take 16 MB, and each thread has a memo of its own.

// Stands for whether a crew has flown yet, and for how often it has ridden if that could matter.
pub type History = Int

// A crew that has flown and never ridden has this one.
const only_flown: History = 0

// The cells for the legs that leave one airport, for crews that are there with one history.
pub data Row { legs: LegRange, first_cell: Int, history: ProofOnly<History> }

// Where a crew has landed, with its history and the rests that it has left.
pub data Stopover { airport: Airport, history: History, rests: Int }

// Adding these to the legs that can follow a stopover gives their cells.
pub data Offsets { connections: Int, after_rest: Int, is_extra: Bool }

pub type Memo {
  base: Airport = 0,
  deadline: Int = Int.min_value(),
  top_level: Int,         // Crews with more rests left than this use the same cells,
  most_rests: Int,        // and those with more than this mustn't write to them.
  rows: List<Row?> = [],  // There's a slot for each airport, for one history after another.
  slots_with_rows: List<Int> = [],
  extras: Map<Stopover, Offsets> = Map(),
  // This many subtrees were searched with nowhere to keep them.
  misses: Map<Stopover, Int> = Map(),
  pub readonly cells: List<Summary> = [],
  pub readonly keys: ProofOnly<List<Key>> = proof_only([]),  // These say what each cell is for.
}

// What stays the same from one reset to the next.
pub spec data Scope { base: Int, deadline: Int, top_level: Int, most_rests: Int }

pub spec fn Memo.scope(self) -> Scope {
  Scope { base: @base, deadline: @deadline, top_level: @top_level, most_rests: @most_rests }
}

pub spec data Key { leg_id: Int, place: Place, level: Int, history: Int }

// The extra levels are numbered on from the top one.
pub spec fn Scope.level_for(self, rests: Int, is_extra: Bool) -> Int {
  if is_extra { @top_level + 1 + rests } else { min(rests, @top_level) }
}

pub spec fn Scope.lets_write(self, rests: Int, key: Key) -> Bool {
  rests <= @most_rests or key.level > @top_level
}

// A crew, and the legs that it came by.
pub spec data Arrival { crew: Crew, chain: Chain }

// This is the key of the cell that the crew uses.
pub spec fn Scope.files_under(self, network: Network, arrival: Arrival, key: Key) -> Bool {
  opaque
  Arrival { crew: landed, chain } = arrival
  landed.came_by(network, chain)
    and chain.size > 1
    and landed.base == @base
    and landed.trip_deadline == @deadline
    and landed.rests >= 0
    and key.leg_id == landed.leg_id
    and key.level == @level_for(landed.rests, key.level > @top_level)
    and could_have_had(network, landed, key.history)
    and (key.place is :first) == follows_a_rest(network, chain)
    and (key.place is :first or must_end_duty(network, landed))
}

// A key has the crew's history from before its leg, so that a node's children share a row.
spec fn could_have_had(network: Network, landed: Crew, history: Int) -> Bool {
  if network.leg(landed.leg_id).is_ridden {
    history == history_for(network, landed.rides + 1, landed.has_flown)
  } else {
    history == history_for(network, landed.rides, false)
      or history == history_for(network, landed.rides, true)
  }
}

pub spec fn must_end_duty(network: Network, landed: Crew) -> Bool {
  connections = network.leg(landed.leg_id).connections
  landed.is_legal(network) and every next in Int(connections.start)..connections.end {
    network.leg(next).arrives > landed.duty_deadline
      or (if network.leg(next).is_ridden { landed.rides } else { landed.flights }) == 0
  }
}

// A crew that may write to a cell has the same ways home as any other that uses it.
pub proof fn sharers_have_one_subtree(
  network: Network,
  scope: Scope,
  key: Key,
  a: Arrival,
  b: Arrival,
) {
  require scope.suits(network), scope.lets_write(a.crew.rests, key)
  require scope.files_under(network, a, key), scope.files_under(network, b, key)
  claim endings(network, a.chain) == endings(network, b.chain)

  prove every way in endings(network, a.chain) { is_allowable(network, b.chain + way) } by {
    numbering.endings_are_exact(network, a.chain, way)
    sharers_get_home_alike(network, scope, key, a, b, way)
  }

  prove every way in endings(network, b.chain) { is_allowable(network, a.chain + way) } by {
    numbering.endings_are_exact(network, b.chain, way)
    sharers_get_home_alike(network, scope, key, a, b, way)
  }

  numbering.same_endings(network, a.chain, b.chain)
}

// Its levels tell apart all the crews that have to be.
pub spec fn Scope.suits(self, network: Network) -> Bool {
  opaque
  @top_level >= 0
    and (can_never_run_out(network)
      or @most_rests < @top_level
      or @top_level == network.rules.max_duties - 1)
}

// Each row has a cell for each level of each leg that could be in a trip with this deadline.
pub spec fn Memo.is_laid_out(self, network: Network) -> Bool {
  opaque
  airports = max(network.departures.size, 1)
  @top_level >= 0
    and @cells.size == @keys.size
    and (every stopover, offsets in @extras { @has_extra(network, stopover, offsets) })
    and every slot, content in @rows {
      if content is some(row) {
        @slots_with_rows.has(slot) and @has_row(network, slot % airports, slot / airports, row)
      }
    }
}

spec fn Memo.has_extra(self, network: Network, stopover: Stopover, offsets: Offsets) -> Bool {
  every legs: LegRange {
    if @scope().spans(network, stopover.airport, legs) {
      offsets.find_cells(@scope(), @keys, legs, stopover)
    }
  }
}

pub spec fn Offsets.find_cells(
  self,
  scope: Scope,
  keys: [Key],
  legs: LegRange,
  stopover: Stopover,
) -> Bool {
  (now, later) =
    (scope.level_for(stopover.rests, @is_extra), scope.level_for(stopover.rests - 1, @is_extra))
  (now < 0 or are_cells_for(keys, @connections, legs, :last, now, stopover.history))
    and (later < 0 or are_cells_for(keys, @after_rest, legs, :first, later, stopover.history))
}

pub spec fn Memo.has_row(self, network: Network, airport: Int, history: Int, row: Row) -> Bool {
  @scope().spans(network, airport, row.legs)
    and row.history == history
    and row.is_in(@keys, @top_level)
}

pub spec fn Scope.spans(self, network: Network, airport: Int, legs: LegRange) -> Bool {
  legs.start <= legs.end <= network.legs.size and every leg_id, leg in network.legs {
    legs.has(leg_id)
        == (leg.from == airport
          and @deadline - search_horizon(network.rules) <= leg.departs < @deadline)
      and if leg_id < legs.end and leg.from == airport { leg.departs < @deadline }
  }
}

pub spec fn Row.is_in(self, keys: [Key], top_level: Int) -> Bool {
  opaque
  mine = @keys_up_to(top_level + 1)
  0 <= @first_cell <= keys.size - mine.size and keys[@first_cell..@first_cell + mine.size] == mine
}

spec fn Row.keys_up_to(self, levels: Int) -> [Key] {
  decreases levels
  claim result.size == 2 * max(levels, 0) * max(@legs.end - @legs.start, 0)

  if levels <= 0 { return [] }
  @keys_up_to(levels - 1)
    + keys_for(@legs, :first, levels - 1, @history)
    + keys_for(@legs, :last, levels - 1, @history)
}

spec fn keys_for(legs: LegRange, place: Place, level: Int, history: Int) -> [Key] {
  range_list(legs.start, legs.end).map(leg_id => Key { leg_id, place, level, history })
}

// Adding the offset to each of these legs gives its cell.
pub spec fn are_cells_for(
  keys: [Key],
  offset: Int,
  legs: LegRange,
  place: Place,
  level: Int,
  history: Int,
) -> Bool {
  every leg_id in Int(legs.start)..legs.end {
    keys.get(offset + leg_id) == Key { leg_id, place, level, history }
  }
}

pub fn Memo.new(network: Network, cells: Int = enough_cells) -> Memo {
  claim result.scope().suits(network) and result.is_laid_out(network) and result.cells.is_empty()

  rests = network.rules.max_duties - 1
  most_time = min(search_horizon(network.rules), network.span)
  can_run_out = rests < most_time / (allowance.rest_window(network.rules).shortest + 1)
  var levels = least_levels
  if can_run_out and rests >= levels { levels = max(levels, cells / (2 * most_in_rows(network))) }
  Memo {
    top_level: if can_run_out { min(rests, levels) } else { 0 },
    most_rests: if can_run_out { levels - 1 } else { rests },
  }
}

// Adds up the most legs that each airport's row can have, for any deadline.
fn most_in_rows(network: Network) -> Int {
  network.departures.sum(legs => {
    times = network.departure_times[legs.start..legs.end]
    var most = 0
    for i, time in times {
      if time - times[i - most] < search_horizon(network.rules) { most += 1 }
    }

    most
  })
}

// Tests whether a crew could have more rests left than the rows have levels for.
pub fn Memo.may_need_extra_levels(self, network: Network) -> Bool {
  @most_rests < network.rules.max_duties - 1
}

pub fn Memo.is_for(self, base: Airport, deadline: Int) -> Bool {
  @base == base and @deadline == deadline
}

pub fn Memo.reset(edit self, base: Airport, deadline: Int) {
  claim @scope() == Scope { ..(old self).scope(), base, deadline } and @cells.is_empty()
  claim every network: Network {
    if (old self).is_laid_out(network) { @is_laid_out(network) }
  }

  (@base, @deadline) = (base, deadline)
  for done, slot in @slots_with_rows {
    invariant every i, row in @rows {
      row is none or (row == (old @rows)[i] and every j in 0..done { @slots_with_rows[j] != i })
    }

    @rows[slot] = none
  }

  @keys = proof_only([])
  @slots_with_rows.clear()
  @cells.clear()

  // The next deadline is likely to need the same extra levels, so they keep their misses.
  @misses.retain((stopover, _) => @extras.has(stopover))
  @extras.clear()
}

pub inline fn Memo.set(edit self, cell: Int, summary: Summary) {
  claim @cells == (old @cells).with_item_at(cell, summary)
    and @keys == old @keys
    and @scope() == (old self).scope()
  claim every network: Network {
    if (old self).is_laid_out(network) { @is_laid_out(network) }
  }

  @cells[cell] = summary
}

pub inline fn Stopover.new(
  network: Network,
  airport: Airport,
  left: Allowance,
  mode: Mode,
) -> Stopover {
  history = if mode.has_rides { history_of(network, left) } else { only_flown }
  Stopover { airport, history, rests: left.rests }
}

inline fn history_of(network: Network, left: Allowance) -> History {
  claim result == history_for(network, left.rides, left.has_flown)

  // A ride takes a minute at least, so this many can't be used up.
  is_unlimited = network.rules.max_deadheads >= min(search_horizon(network.rules), network.span)
  (if is_unlimited { 0 } else { 2 * (network.rules.max_deadheads - left.rides) })
    + Int(not left.has_flown)
}

pub spec fn history_for(network: Network, rides: Int, has_flown: Bool) -> Int {
  (if has_rides_for_any_trip(network) { 0 } else { 2 * (network.rules.max_deadheads - rides) })
    + Int(not has_flown)
}

pub inline fn Memo.row(edit self, network: Network, airport: Airport, history: History) -> Row {
  claim if (old self).is_laid_out(network) {
    @is_laid_out(network) and @has_row(network, airport, history, result) and @extends(old self)
  }

  (@rows.get(slot_of(network, airport, history)) else none) else @add_row(network, airport, history)
}

inline fn Memo.add_row(edit self, network: Network, airport: Airport, history: History) -> Row {
  claim if (old self).is_laid_out(network) {
    @is_laid_out(network) and @has_row(network, airport, history, result) and @extends(old self)
  }

  legs = network.leaving_between(airport, @deadline - search_horizon(network.rules), @deadline)
  row = Row { legs, first_cell: @cells.size, history: proof_only(history) }
  @cells.grow_by(2 * (@top_level + 1) * legs.size(), unknown)
  @keys = proof_only(@keys + row.keys_up_to(@top_level + 1))

  slot = slot_of(network, airport, history)
  @rows.grow_to(slot + 1, none)
  @rows[slot] = row
  @slots_with_rows.push(slot)
  row
}

inline fn slot_of(network: Network, airport: Airport, history: History) -> Int {
  require airport < network.departures.size and history >= 0
  claim result % network.departures.size == airport and result / network.departures.size == history

  history * network.departures.size + airport
}

// It only differs by having more cells, which are unknown.
pub spec fn Memo.extends(self, earlier: Memo) -> Bool {
  @scope() == earlier.scope()
    and earlier.keys.is_prefix_of(@keys)
    and @cells.size == @keys.size
    and every i, cell in @cells { cell == (earlier.cells.get(i) else unknown) }
}

// Returns the number to add to a leg's id to get its cell, for a crew that has this many rests
// left after the leg.
inline fn Memo.offset(self, row: Row, place: Place, rests: Int) -> Int {
  spec is_mine = row.is_in(@keys, @top_level) and row.legs.start <= row.legs.end
  spec my_level = min(rests, @top_level)
  claim if is_mine and my_level >= 0 {
    are_cells_for(@keys, result, row.legs, place, my_level, row.history)
  }

  proof if is_mine and my_level >= 0 {
    keys_are_in_rows(row, @top_level + 1, place, min(rests, @top_level))
  }

  level = 2 * min(rests, @top_level) + Int(place is :last)
  row.first_cell + level * row.legs.size() - row.legs.start
}

// `row` is the one for the stopover's airport and history.
pub inline fn Memo.offsets(
  edit self,
  network: ProofOnly<Network>,
  row: Row,
  stopover: Stopover,
  mode: Mode,
) -> Offsets {
  proved require @is_laid_out(network)
    and @has_row(network, stopover.airport, stopover.history, row)
  claim @is_laid_out(network) and @extends(old self)
  claim result.find_cells(@scope(), @keys, row.legs, stopover)

  if mode.uses_extra_levels
      and stopover.rests > @most_rests
      and @extra_level(network, row.legs, stopover) is some(extra) {
    return extra
  }

  Offsets {
    connections: @offset(row, :last, stopover.rests),
    after_rest: @offset(row, :first, stopover.rests - 1),
    is_extra: false,
  }
}

// The level is added once it has had more misses than legs, since one was then searched twice.
fn Memo.extra_level(
  edit self,
  network: ProofOnly<Network>,
  legs: LegRange,
  stopover: Stopover,
) -> Offsets? {
  proved require @is_laid_out(network) and @scope().spans(network, stopover.airport, legs)
  claim @is_laid_out(network) and @extends(old self)
  claim if result is some(offsets) { offsets.find_cells(@scope(), @keys, legs, stopover) }

  if @extras.get(stopover) is some(offsets) { return offsets }
  if (@misses.get(stopover) else 0) <= legs.size() { return none }

  connections = @cells.size - legs.start
  offsets = Offsets { connections, after_rest: connections + legs.size(), is_extra: true }
  spec level = @scope().level_for(stopover.rests, true)
  @cells.grow_by(2 * legs.size(), unknown)
  @keys = proof_only(
    @keys
      + keys_for(legs, :last, level, stopover.history)
      + keys_for(legs, :first, level - 1, stopover.history)
  )
  @extras[stopover] = offsets
  offsets
}

// Returns the cell of a leg that's about to be searched, or no_cell if the search mustn't write
// to it. That's a miss, which counts toward an extra level. The crew had `left` when it landed at
// the airport, and got `offsets` there. It has `rests` left as it takes the leg.
pub inline fn Memo.cell_to_write(
  edit self,
  network: Network,
  cell: Int,
  offsets: Offsets,
  airport: Airport,
  left: Allowance,
  rests: Int,
  mode: Mode,
) -> Int {
  claim result == no_cell or (result == cell and (rests <= @scope().most_rests or offsets.is_extra))
  claim @cells == old @cells and @keys == old @keys and @scope() == (old self).scope()
  claim if (old self).is_laid_out(network) { @is_laid_out(network) }

  if rests <= @most_rests or (mode.uses_extra_levels and offsets.is_extra) { return cell }
  if mode.uses_extra_levels and cell != no_cell {
    @note_miss(Stopover(network, airport, left, mode))
  }

  no_cell
}

fn Memo.note_miss(edit self, stopover: Stopover) {
  claim @cells == old @cells and @keys == old @keys and @scope() == (old self).scope()
  claim every network: Network {
    if (old self).is_laid_out(network) { @is_laid_out(network) }
  }

  @misses.increment(stopover)
}
