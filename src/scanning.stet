// Scans a node's children for the subtrees that are known, so that a visitor can take many at once.
//
// A connection is known to have no trips if the crew hasn't enough left for it. Otherwise its cell
// is only good for a crew that has to end its duty there (see memo.stet).
import ./allowance { Allowance }
import ./memo { Summary, no_trips, unknown }
import ./mode { Mode }
import ./network { LegId }
import ./timetable { Time }
import ./visitor { Summaries }
import ./walk { Tree }

// The legs that a crew can connect to, and their cells.
pub data Connections {
  left: Allowance,
  mode: Mode,  // With no rides, `ridden` and `onward_ridden` are empty.
  departs: [Time],
  arrives: [Time],
  ridden: [Bool],
  onward_flown: [Int],
  onward_ridden: [Int],
  cells: [Summary],
}

pub inline fn Connections.new(
  tree: Tree,
  left: Allowance,
  start: LegId,
  end: LegId,
  cells: [Summary],
  mode: Mode,
) -> Connections {
  Connections {
    left,
    mode,
    departs: tree.network.departure_times[start..end],
    arrives: tree.arrival_times[start..end],
    ridden: if mode.has_rides { tree.ridden[start..end] } else { [] },
    onward_flown: tree.onward_flown[start..end],
    onward_ridden: if mode.has_rides { tree.onward_ridden[start..end] } else { [] },
    cells,
  }
}

pub Connections is Summaries {
  spec fn at(self, child: Int) -> Summary {
    is_ridden = @mode.has_rides and (@ridden.get(child) else false)
    if not @left.covers(@departs.get(child) else 0, @arrives.get(child) else 0, is_ridden) {
      return no_trips
    }

    is_last = flies_no_more(@left, is_ridden, @onward_flown.get(child) else 0)
      and (not @mode.has_rides or rides_no_more(@left, is_ridden, @onward_ridden.get(child) else 0))
    if is_last { @cells.get(child) else unknown } else { unknown }
  }

  inline fn of(self, child: Int) -> Summary {
    is_ridden = @mode.has_rides and @ridden[child]
    is_last = flies_no_more(@left, is_ridden, @onward_flown[child])
      & (not @mode.has_rides or rides_no_more(@left, is_ridden, @onward_ridden[child]))
    known = if is_last { @cells[child] } else { unknown }

    // This is `covers` without its branches, which would keep the visitor from using vectors.
    (flying, legs_left) = if is_ridden {
      (0, @left.rides)
    } else {
      (@arrives[child] - @departs[child], @left.flights)
    }

    fits = (@arrives[child] <= @left.duty_deadline)
      & (flying <= @left.flying)
      & (legs_left > 0)
      & (@left.rests >= 0)
    if fits { known } else { no_trips }
  }
}

// The cells of the legs that can follow a rest. Each begins a duty, so each has one.
pub data AfterRest { cells: [Summary] }

pub AfterRest is Summaries {
  spec fn at(self, child: Int) -> Summary { @cells.get(child) else unknown }
  inline fn of(self, child: Int) -> Summary { @cells[child] }
}

// Tests whether a crew that has this much left before a leg is sure to take no more after it
// without a rest.
pub inline fn ends_duty(tree: Tree, left: Allowance, leg_id: LegId, mode: Mode) -> Bool {
  is_ridden = mode.has_rides and tree.network.legs[leg_id].is_ridden
  flies_no_more(left, is_ridden, tree.onward_flown[leg_id])
    and (not mode.has_rides or rides_no_more(left, is_ridden, tree.onward_ridden[leg_id]))
}

// The same test, for claims.
pub spec fn must_be_last(tree: Tree, left: Allowance, leg_id: Int) -> Bool {
  is_ridden = tree.network.leg(leg_id).is_ridden
  flies_no_more(left, is_ridden, tree.onward_flown.get(leg_id) else 0)
    and (not tree.has_rides
      or rides_no_more(left, is_ridden, tree.onward_ridden.get(leg_id) else 0))
}

inline fn flies_no_more(left: Allowance, is_ridden: Bool, onward_arrival: Int) -> Bool {
  onward_arrival
    > (if left.flights == Int(not is_ridden) { Int.min_value() } else { left.duty_deadline })
}

inline fn rides_no_more(left: Allowance, is_ridden: Bool, onward_arrival: Int) -> Bool {
  onward_arrival > (if left.rides == Int(is_ridden) { Int.min_value() } else { left.duty_deadline })
}
