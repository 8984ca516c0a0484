// The timetable, arranged for searching.
//
// A flight is a row of the timetable, and a leg is one way to take it. So a flight that a crew may
// either fly or ride has two legs, flown and then ridden. From here on, the program deals in legs.
//
// Legs are sorted by the airport that they leave, then by time, then by name. So the legs that can
// follow one are next to each other, and their order doesn't depend on the timetable's rows. That
// order is what numbers the trips.
part proofs/network

import bitset { BitSet }
import parallel
import ./allowance { Window }
import ./rules { Rules }
import ./timetable { Flight, Names, Time, Timetable }

// A position in Network.legs.
pub type LegId = u32

// Airports are numbered again here, with the bases first, so this is also a position among them.
pub type Airport = timetable.Airport

// The legs from `start` up to, but not including, `end`.
pub data LegRange { start: LegId, end: LegId }

pub const no_legs = LegRange { start: 0, end: 0 }

pub inline fn LegRange.size(self) -> Int { Int(@end) - @start }
pub inline fn LegRange.is_empty(self) -> Bool { @start >= @end }
pub inline fn LegRange.contains(self, leg_id: LegId) -> Bool { @start <= leg_id < @end }

pub inline fn LegRange.before(self, leg_id: LegId) -> LegRange {
  LegRange { start: min(@start, leg_id), end: min(@end, leg_id) }
}

pub inline fn LegRange.after(self, leg_id: LegId) -> LegRange {
  LegRange { start: min(max(@start, leg_id + 1), @end), end: @end }
}

// One way to take a flight, with all that the search reads of it.
pub data Leg {
  name: u32,
  departs: Time,
  arrives: Time,
  from: Airport,
  to: Airport,
  is_ridden: Bool,
  connections: LegRange = no_legs,  // These can follow it in the same duty,
  after_rest: LegRange = no_legs,   // and these after a rest.
}

pub type Network {
  pub readonly rules: Rules,
  pub readonly legs: List<Leg>,
  pub readonly departure_times: List<Time>,  // These are the legs' too, but quicker to search.
  pub readonly departures: List<LegRange>,   // These are the legs that leave each airport.
  pub readonly base_departures: LegRange,
  pub readonly span: Int,  // This is the time from the first departure to the last arrival.
  names: Names,
  base_names: List<Text>,
  numbers: List<Airport>,  // This has the new number of each airport in the timetable.
}
  // Each leg is followed by exactly those that leave where it lands, in time.
  claim are_linked(@legs, @rules)
  // The legs are in order of airport, then time, then name, and then flown before ridden.
  claim is_grouped(@legs, @departures)
    and is_in_time_order(@legs)
    and is_in_name_order(@legs, @names)
  claim every leg in @legs { leg.departs < leg.arrives and leg.to < @departures.size }
  claim @legs.size <= u32.max_value()
  claim @departure_times.size == @legs.size
    and every i, leg in @legs { @departure_times[i] == leg.departs }
  claim @base_departures.end <= @legs.size
    and every i, leg in @legs { @base_departures.has(i) == (leg.from < @rules.bases.size) }
  claim @span >= 0 and every a in @legs {
    every b in @legs { b.arrives - a.departs <= @span }
  }

pub fn Network.new(take timetable: Timetable, take rules: Rules) -> Network {
  // Each airport has a number of its own, and the bases come first, in the order of their names.
  claim is_numbering(result.numbers, timetable.airports.keys(), result.base_names)
  claim result.base_names == rules.bases.sorted()

  // No flight is lost, repeated or changed, except that one which may be flown or ridden has a leg
  // for each.
  claim is_permutation(
    result.legs.map(leg => leg.unlinked()),
    (timetable.flights + seats_on(timetable.flights)).map(
      flight => leg_for(flight, result.numbers)
    ),
  )

  // No crew can ride a flight that's closed to riders, or fly another carrier's.
  claim every leg in result.legs {
    any flight in timetable.flights {
      flight.name == leg.name
        and if leg.is_ridden {
          flight.deadhead is :yes | :only
        } else {
          flight.deadhead is :yes | :no
        }
    }
  }

  claim identical(result.names, timetable.names)
  claim identical(result.rules, old rules)

  base_names = rules.bases.sorted()
  (numbers, airport_count) = number_airports(timetable.airports.keys(), base_names)
  flights = with_seats(take timetable.flights)
  spec all = flights.map(flight => leg_for(flight, numbers))
  var (legs, departures) = group_by_airport(flights, numbers, airport_count)
  spec grouped = legs
  sort_each_airport(edit legs, departures, timetable.names)
  spec sorted = legs
  proof permutation_transitive(sorted, grouped, all)
  proof permutation_all(
    sorted,
    all,
    leg => leg.departs < leg.arrives and leg.to < airport_count and leg == leg.unlinked(),
  )
  departure_times = legs.map(leg => leg.departs)
  link(edit legs, departure_times, departures, rules)

  var earliest = departure_times.min() else 0, span = 0
  for leg in legs { span = max(span, leg.arrives - earliest) }

  base_departures = LegRange { start: 0, end: departures[base_names.size - 1].end }
  Network {
    rules,
    legs,
    departure_times,
    departures,
    base_departures,
    span,
    names: timetable.names,
    base_names,
    numbers,
  }
}

pub spec fn LegRange.has(self, leg_id: Int) -> Bool { @start <= leg_id < @end }

pub spec fn can_follow(landed: Leg, next: Leg, window: Window) -> Bool {
  next.from == landed.to and window.has(next.departs - landed.arrives)
}

pub spec fn are_linked(legs: [Leg], rules: Rules) -> Bool {
  opaque
  every landed in legs { is_linked(landed, legs, rules) }
}

// Its connections also come before the legs that follow a rest, even if it has none.
pub spec fn is_linked(landed: Leg, legs: [Leg], rules: Rules) -> Bool {
  landed.connections.end <= legs.size
    and landed.after_rest.end <= legs.size
    and every j, next in legs {
      landed.connections.has(j) == can_follow(landed, next, allowance.connection_window(rules))
        and landed.after_rest.has(j) == can_follow(landed, next, allowance.rest_window(rules))
        and if landed.after_rest.has(j) { landed.connections.end <= j }
    }
}

spec fn Leg.unlinked(self) -> Leg { Leg { ..self, connections: no_legs, after_rest: no_legs } }

pub spec fn is_in_time_order(legs: [Leg]) -> Bool {
  opaque
  every j in 0..legs.size {
    every i in 0..j {
      if legs[i].from == legs[j].from { legs[i].departs <= legs[j].departs }
    }
  }
}

spec fn is_in_name_order(legs: [Leg], names: Names) -> Bool {
  opaque
  every j in 0..legs.size {
    every i in 0..j {
      legs[i].from != legs[j].from or may_precede(legs[i], legs[j], names)
    }
  }
}

spec fn may_precede(a: Leg, b: Leg, names: Names) -> Bool {
  (first, second) = (names.spelling(a.name), names.spelling(b.name))
  if a.departs != b.departs { return a.departs < b.departs }
  first.less(second) or (not second.less(first) and (b.is_ridden or not a.is_ridden))
}

// Claims use this in place of an index, since they need an answer for any number.
pub spec fn Network.leg(self, leg_id: Int) -> Leg { @legs.get(leg_id) else vacant }

pub inline fn Network.name_of(self, leg_id: LegId) -> [u8] { @names.get(@legs[leg_id].name) }
pub inline fn Network.base_name(self, base: Airport) -> Str { @base_names[base] }

// What those two return, for claims.
pub spec fn Network.flight_spelling(self, leg_id: Int) -> [u8] {
  @names.spelling(@leg(leg_id).name)
}

pub spec fn Network.base_spelling(self, base: Int) -> [u8] { @base_names.get(base) else "" }

pub fn Network.is_same_but_for_legs(self, other: Network) -> Bool {
  claim if result {
    @departure_times == other.departure_times and (@legs != other.legs or identical(self, other))
  }

  @rules == other.rules
    and @departure_times == other.departure_times
    and @departures == other.departures
    and @base_departures == other.base_departures
    and @span == other.span
    and @names == other.names
    and @base_names == other.base_names
    and @numbers == other.numbers
}

pub fn Network.all_legs(self) -> LegRange { LegRange { start: 0, end: u32(@legs.size) } }

// Returns the legs that can start the base's trips, or with no base, any trip.
pub fn Network.first_legs(self, base: Airport?) -> LegRange {
  claim result.start <= result.end <= @legs.size

  if base is some(airport) { @departures[airport] } else { @all_legs() }
}

pub fn Network.find_base(self, name: Str) -> Airport? {
  claim (result is not none) == @base_names.any(each => each == name)
  claim if result is some(base) { @base_spelling(base) == name.bytes }

  u32(try @base_names.find_where(each => each == name))
}

pub fn Network.is_idle(self, base: Str) -> Bool {
  @departures[@base_names.partition_point(name => name < base)].is_empty()
}

// Returns the new number of each airport, and how many there are with the bases.
fn number_airports(airports: [Text], bases: [Text]) -> (List<Airport>, Size) {
  proved require bases.all_distinct(name => name)
  claim is_numbering(result.0, airports, bases)
  claim bases.size <= result.1 and every number in result.0 { number < result.1 }

  var numbers = Map<Text, Airport>()
  names = bases.list() + airports
  for done, name in names {
    invariant every i, entry in numbers.entry_list() { entry.value == i }
    invariant if done <= bases.size { numbers.size == done } else { numbers.size >= bases.size }
    invariant every i in 0..min(done, bases.size) { numbers.entry_list()[i].key == bases[i] }

    next = u32(numbers.size)
    _ = numbers.get_or_insert(name, next)
  }

  (airports.map(name => numbers[name]), numbers.size)
}

// Each airport has a number of its own, and a base's is its position among the bases.
spec fn is_numbering(numbers: [Airport], airports: [Text], bases: [Text]) -> Bool {
  numbers.size == airports.size and every i, name in airports {
    (every j, other in airports { (numbers[i] == numbers[j]) == (name == other) })
      and every position, base in bases { (numbers[i] == position) == (name == base) }
  }
}

fn with_seats(take flights: List<Flight>) -> List<Flight> {
  claim result == flights + seats_on(flights)

  open = flights.filter(flight => flight.deadhead is :yes)
  flights + open.map(flight => Flight { ..flight, deadhead: :only })
}

// Returns a leg for each flight, with no links yet, and those that leave each airport.
fn group_by_airport(
  take flights: List<Flight>,
  numbers: [Airport],
  airport_count: Size,
) -> (List<Leg>, List<LegRange>) {
  claim is_permutation(result.0, flights.map(flight => leg_for(flight, numbers)))
  claim result.1.size == airport_count and is_grouped(result.0, result.1)
  claim result.0.size <= u32.max_value()

  spec all = flights.map(flight => leg_for(flight, numbers))
  var counts = List.filled(airport_count, u32(0)), start: LegId = 0
  for done, flight in flights {
    invariant every a, count in counts { count == count_from(all[..done], a) }
    invariant every i in 0..done { all[i].from < airport_count }

    counts[numbers[flight.from]] += 1
  }

  var departures = List<LegRange>()
  for airport, count in counts {
    invariant departures.size == airport and start == count_before(all, airport)

    departures.push(LegRange { start, end: start })
    start += count
  }

  var legs = List.filled(flights.size, vacant)
  for done, flight in flights {
    invariant departures.size == airport_count and are_placed(all, done, legs, departures)

    Flight { name, from, to, departs, arrives, deadhead } = flight
    proof place_one(all, done, legs, departures)
    edit place = departures[numbers[from]].end
    legs[place] = Leg {
      name,
      departs,
      arrives,
      from: numbers[from],
      to: numbers[to],
      is_ridden: deadhead is :only,
    }

    place += 1
  }

  proof all_placed(all, legs, departures)
  (legs, departures)
}

const vacant = Leg { name: 0, departs: 0, arrives: 0, from: 0, to: 0, is_ridden: false }

// Riding one of our own flights is like riding another carrier's.
spec fn seats_on(flights: [Flight]) -> [Flight] {
  flights
    .filter(flight => flight.deadhead is :yes)
    .map(flight => Flight { ..flight, deadhead: :only })
}

// The flight, with its airports' new numbers and no links. It's flown if it's ours.
spec fn leg_for(flight: Flight, numbers: [Airport]) -> Leg {
  Flight { name, from, to, departs, arrives, deadhead } = flight
  Leg {
    name,
    departs,
    arrives,
    from: numbers.get(from) else 0,
    to: numbers.get(to) else 0,
    is_ridden: deadhead is :only,
  }
}

// Each airport's range has exactly the legs that leave it, and follows the last one's.
pub spec fn is_grouped(legs: [Leg], departures: [LegRange]) -> Bool {
  opaque
  (every leg in legs { leg.from < departures.size }) and every airport, there in departures {
    there.start <= there.end <= legs.size
      and there.start == (if airport == 0 { 0 } else { departures[airport - 1].end })
      and every i, leg in legs {
        (i < there.start) == (leg.from < airport) and (i < there.end) == (leg.from <= airport)
      }
  }
}

fn sort_each_airport(edit legs: [Leg], departures: [LegRange], names: Names) {
  proved require is_grouped(legs, departures)
  claim is_permutation(legs, old legs) and is_grouped(legs, departures)
  claim is_in_time_order(legs) and is_in_name_order(legs, names)

  bounds = [0].list() + departures.map(range => Int(range.end))
  parallel.parts(edit legs, bounds, (airport, edit there) => {
    invariant every i, leg in legs { leg.from == (old legs)[i].from }
    invariant every j in 0..legs.size {
      every i in 0..j {
        if legs[i].from == legs[j].from and legs[j].from < airport {
          may_precede(legs[i], legs[j], names)
        }
      }
    }

    sort_airport(edit there, names)
  })
}

// Names are slow to compare, so that's left for the legs that leave at the same time.
fn sort_airport(edit legs: [Leg], names: Names) {
  claim is_permutation(legs, old legs)
  claim every j in 0..legs.size {
    every i in 0..j { may_precede(legs[i], legs[j], names) }
  }

  legs.sort_by_int(leg => leg.departs)
  spec by_time = legs
  var start = 0
  for end in 1..legs.size + 1 {
    invariant legs.size == by_time.size and is_permutation(legs, by_time) and 0 <= start < end
    invariant end <= legs.size or start == legs.size
    invariant every i, leg in legs { leg.departs == by_time[i].departs }
    invariant every i in start..min(end, legs.size) { by_time[i].departs == by_time[start].departs }
    invariant every j in start..legs.size {
      every i in 0..start { by_time[i].departs < by_time[j].departs }
    }

    invariant every j in 0..start {
      every i in 0..j { may_precede(legs[i], legs[j], names) }
    }

    if end < legs.size and legs[end].departs == legs[start].departs { continue }
    spec before = legs
    legs[start..end].sort_with((a, b) => breaks_tie(a, b, names))
    proof permutation_all(
      legs[start..end],
      before[start..end],
      leg => leg.departs == before[start].departs,
    )
    prove is_permutation(legs, before)
    start = end
  }
}

// Tests whether a comes before b, if they leave at the same time.
inline fn breaks_tie(a: Leg, b: Leg, names: Names) -> Bool {
  (first, second) = (names.get(a.name), names.get(b.name))
  first.less(second) or (b.is_ridden and not a.is_ridden and not second.less(first))
}

fn link(edit legs: [Leg], times: [Time], departures: [LegRange], rules: Rules) {
  proved require is_grouped(legs, departures) and is_in_time_order(legs)
  proved require times.size == legs.size and every i, leg in legs { times[i] == leg.departs }
  claim are_linked(legs, rules)
  claim legs.size == (old legs).size
    and every i, leg in legs { leg.unlinked() == (old legs)[i].unlinked() }

  connection = allowance.connection_window(rules)
  rest = allowance.rest_window(rules)
  legs.parallel_each((done, edit leg) => {
    invariant every i in 0..done { is_linked(legs[i], old legs, rules) }

    leg.connections = leaving(times, departures[leg.to], leg.arrives, connection)
    leg.after_rest = leaving(times, departures[leg.to], leg.arrives, rest)
  })
}

// Finds those of an airport's legs that leave within the window after a time. Its two binary
// searches run side by side, and have no branch that depends on the times.
inline fn leaving(times: [Time], airport: LegRange, after: Int, window: Window) -> LegRange {
  proved require is_in_order(times, airport)
  claim result.end <= airport.end and (result.start <= result.end or result == airport)
  claim every i in 0..times.size {
    result.has(i) == (airport.has(i) and window.has(times[i] - after))
  }

  claim every i in Int(airport.start)..result.end {
    times[i] - after < window.shortest or times[i] - after <= window.longest
  }

  if airport.is_empty() { return airport }

  (opens, closes) = (after + window.shortest, after + window.longest)
  var start = Int(airport.start), end = Int(airport.start), size = airport.size()
  while size > 1 {
    invariant airport.start <= start <= airport.end - size
      and airport.start <= end <= airport.end - size
    invariant every i in Int(airport.start)..airport.end {
      (if i < start { times[i] < opens })
        and (if i >= start + size { times[i] >= opens })
        and (if i < end { times[i] <= closes })
        and (if i >= end + size { times[i] > closes })
    }

    half = size / 2
    start += if times[start + half - 1] < opens { half } else { 0 }
    end += if times[end + half - 1] <= closes { half } else { 0 }
    size -= half
  }

  start += Int(times[start] < opens)
  end += Int(times[end] <= closes)
  LegRange { start: u32(start), end: u32(max(start, end)) }
}

spec fn is_in_order(times: [Time], airport: LegRange) -> Bool {
  airport.end <= times.size and every i in Int(airport.start)..airport.end {
    every j in i..airport.end { times[i] <= times[j] }
  }
}

// Returns our flights that aren't covered, in the order that they leave. A ride needs no covering.
pub fn Network.uncovered_in_order(self, covered: BitSet) -> List<LegId> {
  claim every leg_id: LegId {
    result.has(leg_id)
      == (leg_id < @legs.size and not @leg(leg_id).is_ridden and not covered.has(leg_id))
  }

  claim result.all_distinct(leg_id => leg_id) and @is_in_leaving_order(result)

  numbers = covered.complement(@legs.size).list()
  legs = numbers.map(leg_id => u32(leg_id))
  prove legs.all_distinct(leg_id => leg_id)
  var leg_ids = legs.filter(leg_id => not @legs[leg_id].is_ridden)
  prove leg_ids.all_distinct(leg_id => leg_id)
  spec unsorted = leg_ids
  leg_ids.sort_with((a, b) => @leaves_before(a, b))
  proof permutation_distinct(leg_ids, unsorted, leg_id => leg_id)
  leg_ids
}

fn Network.leaves_before(self, a: LegId, b: LegId) -> Bool {
  claim result == not may_precede(@leg(b), @leg(a), @names)

  (first, second) = (@legs[a].departs, @legs[b].departs)
  first < second or (first == second and breaks_tie(@legs[a], @legs[b], @names))
}

// By time, and then by name.
pub spec fn Network.is_in_leaving_order(self, leg_ids: [LegId]) -> Bool {
  every j in 0..leg_ids.size {
    every i in 0..j { may_precede(@leg(leg_ids[i]), @leg(leg_ids[j]), @names) }
  }
}

// Returns the legs that leave the airport from one time up to, but not including, another.
pub fn Network.leaving_between(self, airport: Airport, from: Int, until: Int) -> LegRange {
  claim result.start <= result.end <= @legs.size
  claim every i, leg in @legs {
    result.has(i) == (leg.from == airport and from <= leg.departs < until)
      and if i < result.end and leg.from == airport { leg.departs < max(from, until) }
  }

  leaving(@departure_times, @departures[airport], 0, Window { shortest: from, longest: until - 1 })
}

// Cuts off the legs from one airport that leave at the deadline or later. With no max_rest, the
// legs after a rest run to the end of the timetable.
pub inline fn Network.leaving_before(self, range: LegRange, deadline: Int) -> LegRange {
  legs = @legs[range.start..range.end]
  if legs.is_empty() or legs[legs.size - 1].departs < deadline { return range }
  LegRange { ..range, end: range.start + u32(legs.partition_point(leg => leg.departs < deadline)) }
}

// The legs that a crew from `base` can connect to after this one.
pub inline fn Leg.connections_for(self, base: Airport, rules: Rules) -> LegRange {
  if @to == base and rules.at_base is :end { no_legs } else { @connections }
}

// The legs that a crew from `base` can take after this one and a rest.
pub inline fn Leg.after_rest_for(self, base: Airport, rules: Rules) -> LegRange {
  if @to == base and rules.at_base is not :rest { no_legs } else { @after_rest }
}
