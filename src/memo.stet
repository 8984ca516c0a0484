// Remembers subtrees, so that a search goes through each of them once.
//
// Many sequences reach the same flight with the same future. That's so if the flight begins a duty,
// or has to end one, since then it doesn't matter how much of the duty's allowance is left. What's
// below it depends only on the crew's base, its deadline and the rests that it has left. A memo is
// for one base and deadline, so it only has room for the flights that a single trip could span.
import ./allowance
import ./network { Airport, Flights, Network }

// What a search's visitor keeps of a subtree, such as its number of trips.
pub type Summary = Int

pub const unknown: Summary = -1
pub const no_trips: Summary = 0

// A flight's place in its duty.
pub type Place = first | last

// A subtree with this many rests left or more isn't remembered, unless the crew can never run out
// of them. That bounds a memo's size, whatever max_duties is.
const most_levels = 16

// The cells for the flights that leave one airport.
pub data Row { flights: Flights, first_cell: Int }

pub type Memo {
  base: Airport = 0,
  deadline: Int = Int.min_value(),
  top_level: Int,                // Crews with more rests left than this use the same cells,
  pub readonly most_rests: Int,  // and those with more than this mustn't write to them.
  rows: List<Row?>,
  airports_with_rows: List<Airport> = [],
  pub cells: List<Summary> = [],
}

pub fn Memo.new(network: Network) -> Memo {
  rests = network.rules.max_duties - 1
  longest_trip = min(network.rules.max_trip, network.span)
  can_run_out = rests < longest_trip / (allowance.rest_window(network.rules).shortest + 1)
  Memo {
    top_level: if can_run_out { min(rests, most_levels) } else { 0 },
    most_rests: if can_run_out { most_levels - 1 } else { rests },
    rows: List.filled(network.departures.size, none),
  }
}

pub fn Memo.is_for(self, base: Airport, deadline: Int) -> Bool {
  @base == base and @deadline == deadline
}

pub fn Memo.reset(edit self, base: Airport, deadline: Int) {
  (@base, @deadline) = (base, deadline)
  for airport in @airports_with_rows { @rows[airport] = none }
  @airports_with_rows.clear()
  @cells.clear()
}

pub inline fn Memo.row(edit self, network: Network, airport: Airport) -> Row {
  @rows[airport] else @add_row(network, airport)
}

fn Memo.add_row(edit self, network: Network, airport: Airport) -> Row {
  flights = network.leaving_between(airport, @deadline - network.rules.max_trip, @deadline)
  row = Row { flights, first_cell: @cells.size }
  @cells.grow_by(2 * (@top_level + 1) * flights.size(), unknown)
  @rows[airport] = row
  @airports_with_rows.push(airport)
  row
}

// Returns the number to add to a flight's id to get its cell, for a crew that has this many rests
// left after the flight.
pub inline fn Memo.offset(self, row: Row, place: Place, rests: Int) -> Int {
  level = 2 * min(rests, @top_level) + Int(place is :last)
  row.first_cell + level * row.flights.size() - row.flights.start
}
