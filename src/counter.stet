// Counts the trips that a search comes to, and notes which flights they cover.
import bitset { BitSet }
import ./memo { Summary }
import ./network { FlightId }
import ./search { Children, Visitor }
import ./walk { Tree }

// Subtrees are added up this many at a time, in a vector.
const lanes = 8

// Its summary of a subtree is the number of trips there.
pub type Counter {
  pub readonly trips: Int = 0,
  pub most: Int,  // It refuses any trip after this many.
  // A flight is added as the search leaves it. A subtree that's taken whole was left before.
  pub readonly covered: BitSet = BitSet.new(),
}

pub fn Counter.new(most: Int) -> Counter { Counter { most } }

pub Counter is Visitor {
  fn forget(edit self) {}

  fn enter(edit self, _tree: Tree, _depth: Int, _flight: FlightId, _follows_rest: Bool) -> Int {
    @trips
  }

  fn visit_trip(edit self, _depth: Int) -> Bool {
    if @trips == @most { return false }
    @trips += 1
    true
  }

  inline fn take_subtrees(
    edit self,
    _tree: Tree,
    children: Children,
    summary_of: fn(Int) -> Summary,
  ) -> Int {
    var room = @most - @trips, taken = 0
    while taken + lanes <= children.count {
      var bits = 0, sum = 0
      for lane in 0..lanes {
        trips = summary_of(taken + lane)
        bits |= trips
        sum +%= trips
      }

      // The bits show that none is unknown, and that none is large enough for the sum to wrap.
      if not (0 <= bits <= Int.max_value() / lanes and sum <= room) { break }
      room -= sum
      taken += lanes
    }

    while taken < children.count {
      trips = summary_of(taken)
      if not (0 <= trips <= room) { break }
      room -= trips
      taken += 1
    }

    @trips = @most - room
    taken
  }

  fn leave(edit self, flight: FlightId, mark: Int) {
    if @trips > mark { @covered.add(flight) }
  }

  fn summarize(edit self, _depth: Int, mark: Int) -> Summary { @trips - mark }
}
