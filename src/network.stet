// The timetable, arranged for searching.
//
// Flights are sorted by the airport that they leave, then by time, then by name. So the flights
// that can follow one are next to each other, and their order doesn't depend on the timetable's
// rows. That order is what numbers the trips.
import bitset { BitSet }
import parallel
import ./allowance { Window }
import ./rules { Rules }
import ./timetable { Flight, Names, Time, Timetable }

// A position in Network.legs.
pub type FlightId = u32

// Airports are numbered again here, with the bases first, so this is also a position among them.
pub type Airport = timetable.Airport

// The flights from `start` up to, but not including, `end`.
pub data Flights { start: FlightId, end: FlightId }

pub const no_flights = Flights { start: 0, end: 0 }

pub inline fn Flights.size(self) -> Int { Int(@end) - @start }
pub inline fn Flights.is_empty(self) -> Bool { @start >= @end }

pub inline fn Flights.before(self, flight: FlightId) -> Flights {
  Flights { start: min(@start, flight), end: min(@end, flight) }
}

pub inline fn Flights.after(self, flight: FlightId) -> Flights {
  Flights { start: min(max(@start, flight + 1), @end), end: @end }
}

// The part of a flight that the search reads.
pub data Leg {
  name: u32,
  departs: Time,
  arrives: Time,
  from: Airport,
  to: Airport,
  connections: Flights = no_flights,  // These can follow it in the same duty,
  after_rest: Flights = no_flights,   // and these after a rest.
}

pub type Network {
  pub readonly rules: Rules,
  pub readonly legs: List<Leg>,
  pub readonly departure_times: List<Time>,  // These are the legs' too, but quicker to search.
  pub readonly departures: List<Flights>,    // These are the flights that leave each airport.
  pub readonly base_departures: Flights,
  pub readonly span: Int,  // This is the time from the first departure to the last arrival.
  names: Names,
  base_names: List<Text>,
}

pub fn Network.new(take timetable: Timetable, take rules: Rules) -> Network {
  // Each flight is followed by exactly those that leave where it lands, in time.
  tested claim every landed in result.legs {
    every j, next in result.legs {
      landed.connections.has(j)
          == can_follow(landed, next, allowance.connection_window(result.rules))
        and landed.after_rest.has(j)
          == can_follow(landed, next, allowance.rest_window(result.rules))
    }
  }

  claim identical(result.rules, old rules)

  base_names = rules.bases.keys().sorted()
  (numbers, airport_count) = number_airports(timetable.airports.keys(), base_names)
  var (legs, departures) = group_by_airport(take timetable.flights, numbers, airport_count)
  sort_each_airport(edit legs, departures, timetable.names)
  departure_times = legs.map(leg => leg.departs)
  link(edit legs, departure_times, departures, rules)

  var earliest = departure_times.min() else 0, span = 0
  for leg in legs { span = max(span, leg.arrives - earliest) }
  base_departures = Flights { start: 0, end: departures[base_names.size - 1].end }
  Network {
    rules,
    legs,
    departure_times,
    departures,
    base_departures,
    span,
    names: timetable.names,
    base_names,
  }
}

spec fn Flights.has(self, flight: Int) -> Bool { @start <= flight < @end }

spec fn can_follow(landed: Leg, next: Leg, window: Window) -> Bool {
  next.from == landed.to and window.has(next.departs - landed.arrives)
}

pub inline fn Network.name_of(self, flight: FlightId) -> [u8] { @names.get(@legs[flight].name) }
pub inline fn Network.base_name(self, base: Airport) -> Str { @base_names[base] }

pub fn Network.is_idle(self, base: Str) -> Bool {
  @departures[@base_names.partition_point(name => name < base)].is_empty()
}

// Returns the new number of each airport, and how many there are with the bases.
fn number_airports(airports: [Text], bases: [Text]) -> (List<Airport>, Size) {
  var numbers = Map<Text, Airport>()
  for name in bases.list() + airports {
    next = u32(numbers.size)
    _ = numbers.get_or_insert(name, next)
  }

  (airports.map(name => numbers[name]), numbers.size)
}

// Returns a leg for each flight, with no links yet, and those that leave each airport.
fn group_by_airport(
  take flights: List<Flight>,
  numbers: [Airport],
  airport_count: Size,
) -> (List<Leg>, List<Flights>) {
  var counts = List.filled(airport_count, u32(0)), start: FlightId = 0
  for flight in flights { counts[numbers[flight.from]] += 1 }

  var departures = List<Flights>()
  for count in counts {
    departures.push(Flights { start, end: start })
    start += count
  }

  var legs = List.filled(flights.size, Leg { name: 0, departs: 0, arrives: 0, from: 0, to: 0 })
  for flight in flights {
    Flight { name, from, to, departs, arrives } = flight
    edit place = departures[numbers[from]].end
    legs[place] = Leg { name, departs, arrives, from: numbers[from], to: numbers[to] }
    place += 1
  }

  (legs, departures)
}

// Names are slow to compare, so that's left for the flights that leave at the same time.
fn sort_each_airport(edit legs: [Leg], departures: [Flights], names: Names) {
  bounds = [0].list() + departures.map(flights => Int(flights.end))
  parallel.parts(edit legs, bounds, (_, edit there) => {
    there.sort_by_int(leg => leg.departs)
    var start = 0
    for end in 1..=there.size {
      if end < there.size and there[end].departs == there[start].departs { continue }
      there[start..end].sort_with((a, b) => names.get(a.name).less(names.get(b.name)))
      start = end
    }
  })
}

fn link(edit legs: [Leg], times: [Time], departures: [Flights], rules: Rules) {
  connection = allowance.connection_window(rules)
  rest = allowance.rest_window(rules)
  legs.parallel_each((_, edit leg) => {
    leg.connections = leaving(times, departures[leg.to], leg.arrives, connection)
    leg.after_rest = leaving(times, departures[leg.to], leg.arrives, rest)
  })
}

// Finds those of an airport's flights that leave within the window after a time. Its two binary
// searches run side by side, and have no branch that depends on the times.
inline fn leaving(times: [Time], airport: Flights, after: Int, window: Window) -> Flights {
  claim if is_in_order(times, airport) {
    every i in 0..times.size {
      result.has(i) == (airport.has(i) and window.has(times[i] - after))
    }
  }

  if airport.is_empty() { return airport }

  (opens, closes) = (after + window.shortest, after + window.longest)
  var start = Int(airport.start), end = Int(airport.start), size = airport.size()
  while size > 1 {
    invariant airport.start <= start <= airport.end - size
      and airport.start <= end <= airport.end - size
    invariant if is_in_order(times, airport) {
      every i in Int(airport.start)..airport.end {
        (if i < start { times[i] < opens })
          and (if i >= start + size { times[i] >= opens })
          and (if i < end { times[i] <= closes })
          and (if i >= end + size { times[i] > closes })
      }
    }

    half = size / 2
    start += if times[start + half - 1] < opens { half } else { 0 }
    end += if times[end + half - 1] <= closes { half } else { 0 }
    size -= half
  }

  start += Int(times[start] < opens)
  end += Int(times[end] <= closes)
  Flights { start: u32(start), end: u32(max(start, end)) }
}

spec fn is_in_order(times: [Time], airport: Flights) -> Bool {
  airport.end <= times.size and every i in Int(airport.start)..airport.end {
    every j in i..airport.end { times[i] <= times[j] }
  }
}

// Returns the flights that aren't in the set, in the order that they leave.
pub fn Network.all_but(self, excluded: BitSet) -> List<FlightId> {
  excluded.complement(@legs.size)
    .list()
    .map(flight => u32(flight))
    .sorted_by(flight => (@legs[flight].departs, @name_of(flight)))
}

// Returns the flights that leave the airport from one time up to, but not including, another.
pub fn Network.leaving_between(self, airport: Airport, from: Int, until: Int) -> Flights {
  leaving(@departure_times, @departures[airport], 0, Window { shortest: from, longest: until - 1 })
}

// Cuts off the flights from one airport that leave at the deadline or later. With no max_rest, the
// flights after a rest run to the end of the timetable.
pub inline fn Network.leaving_before(self, flights: Flights, deadline: Int) -> Flights {
  legs = @legs[flights.start..flights.end]
  if legs.is_empty() or legs[legs.size - 1].departs < deadline { return flights }
  Flights {
    ..flights,
    end: flights.start + u32(legs.partition_point(leg => leg.departs < deadline)),
  }
}

// The flights that a crew from `base` can connect to after this one.
pub inline fn Leg.connections_for(self, base: Airport, rules: Rules) -> Flights {
  if @to == base and rules.at_base is :end { no_flights } else { @connections }
}

// The flights that a crew from `base` can take after this one and a rest.
pub inline fn Leg.after_rest_for(self, base: Airport, rules: Rules) -> Flights {
  if @to == base and rules.at_base is not :rest { no_flights } else { @after_rest }
}
