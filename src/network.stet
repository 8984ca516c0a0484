// The timetable, arranged for searching.
//
// Flights are sorted by the airport that they leave, then by time, then by name. So the flights
// that can follow one are next to each other, and their order doesn't depend on the timetable's
// rows. That order is what numbers the trips.
import bitset { BitSet }
import ./allowance { Window }
import ./rules { Rules }
import ./timetable { Flight, Time }

// A position in Network.flights, and in Network.legs.
pub type FlightId = u32

// Airports are numbered with the bases first, so this is also a position among the bases.
pub type Airport = u32

// The flights from `start` up to, but not including, `end`.
pub data Flights { start: FlightId, end: FlightId }

pub const no_flights = Flights { start: 0, end: 0 }

pub inline fn Flights.size(self) -> Int { Int(@end) - @start }
pub inline fn Flights.is_empty(self) -> Bool { @start >= @end }

pub inline fn Flights.before(self, flight: FlightId) -> Flights {
  Flights { start: min(@start, flight), end: min(@end, flight) }
}

pub inline fn Flights.after(self, flight: FlightId) -> Flights {
  Flights { start: min(max(@start, flight + 1), @end), end: @end }
}

// The part of a flight that the search reads.
pub data Leg {
  departs: Time,
  arrives: Time,
  from: Airport,
  to: Airport,
  connections: Flights,  // These can follow it in the same duty,
  after_rest: Flights,   // and these after a rest.
}

pub type Network {
  pub readonly rules: Rules,
  pub readonly flights: List<Flight>,
  pub readonly legs: List<Leg>,
  pub readonly airport_count: Int,
  pub readonly span: Int,  // This is the time from the first departure to the last arrival.
  pub readonly base_departures: Flights,
}

pub fn Network.new(take flights: List<Flight>, take rules: Rules) -> Network {
  // No flight is lost, and each is followed by exactly those that leave where it lands, in time.
  claim is_permutation(result.flights, old flights) and result.legs.size == result.flights.size
  claim identical(result.rules, old rules)
  claim every i, landed in result.flights {
    every j, next in result.flights {
      result.legs[i].connections.has(j)
          == can_follow(landed, next, allowance.connection_window(result.rules))
        and result.legs[i].after_rest.has(j)
          == can_follow(landed, next, allowance.rest_window(result.rules))
    }
  }

  airports = number_airports(flights, rules.bases)
  flights.sort_by(flight => (airports[flight.from], flight.departs, flight.name[..]))
  departures = flights.map(flight => (airports[flight.from], Int(flight.departs)))
  connection = allowance.connection_window(rules)
  rest = allowance.rest_window(rules)
  legs = flights.map(flight => {
    to = airports[flight.to]
    Leg {
      departs: flight.departs,
      arrives: flight.arrives,
      from: airports[flight.from],
      to,
      connections: leaving(departures, to, flight.arrives, connection),
      after_rest: leaving(departures, to, flight.arrives, rest),
    }
  })

  base_departures = Flights { start: 0, end: u32(legs.count(leg => leg.from < rules.bases.size)) }
  span = (legs.map(leg => leg.arrives).max() else 0) - (legs.map(leg => leg.departs).min() else 0)
  Network { rules, flights, legs, airport_count: airports.size, span, base_departures }
}

spec fn Flights.has(self, flight: Int) -> Bool { @start <= flight < @end }

spec fn can_follow(landed: Flight, next: Flight, window: Window) -> Bool {
  next.from == landed.to and window.has(next.departs - landed.arrives)
}

fn number_airports(flights: [Flight], bases: Set<Text>) -> Map<Text, Airport> {
  claim every a, m in result {
    every b, n in result { (m == n) == (a == b) }
  }

  var names = Set.of(bases.keys().sorted())
  for flight in flights {
    names.add(flight.from)
    names.add(flight.to)
  }

  var numbers = Map<Text, Airport>()
  for name in names {
    invariant every a, m in numbers { m < numbers.size and not _rest.has(a) }

    numbers[name] = u32(numbers.size)
  }

  numbers
}

// Finds the flights that leave the airport within the window after an arrival there.
fn leaving(
  departures: [(Airport, Int)],
  airport: Airport,
  arrives: Time,
  window: Window,
) -> Flights {
  proved require every i in 0..departures.size {
    every j in i..departures.size { departures[i] <= departures[j] }
  }

  claim every i in 0..departures.size {
    result.has(i) == (departures[i].0 == airport and window.has(departures[i].1 - arrives))
  }

  opens = (airport, arrives + window.shortest)
  closes = (airport, arrives + window.longest)
  start = departures.partition_point(each => each < opens)
  end = departures.partition_point(each => each <= closes)
  Flights { start: u32(start), end: u32(max(start, end)) }
}

// Returns the flights that aren't in the set, in the order that they leave.
pub fn Network.all_but(self, excluded: BitSet) -> List<FlightId> {
  excluded.complement(@flights.size)
    .list()
    .map(flight => u32(flight))
    .sorted_by(flight => (@flights[flight].departs, @flights[flight].name[..]))
}

// Returns the flights that leave the airport from one time up to, but not including, another.
pub fn Network.leaving_between(self, airport: Airport, from: Int, until: Int) -> Flights {
  Flights {
    start: u32(@legs.partition_point(leg => (leg.from, Int(leg.departs)) < (airport, from))),
    end: u32(@legs.partition_point(leg => (leg.from, Int(leg.departs)) < (airport, until))),
  }
}

// Cuts off the flights from one airport that leave at the deadline or later. With no max_rest, the
// flights after a rest run to the end of the timetable.
pub inline fn Network.leaving_before(self, flights: Flights, deadline: Int) -> Flights {
  legs = @legs[flights.start..flights.end]
  if legs.is_empty() or legs[legs.size - 1].departs < deadline { return flights }
  Flights {
    ..flights,
    end: flights.start + u32(legs.partition_point(leg => leg.departs < deadline)),
  }
}

// The flights that a crew from `base` can connect to after this one.
pub inline fn Leg.connections_for(self, base: Airport, rules: Rules) -> Flights {
  if @to == base and rules.at_base is :end { no_flights } else { @connections }
}

// The flights that a crew from `base` can take after this one and a rest.
pub inline fn Leg.after_rest_for(self, base: Airport, rules: Rules) -> Flights {
  if @to == base and rules.at_base is not :rest { no_flights } else { @after_rest }
}
