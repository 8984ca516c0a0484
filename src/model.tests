// A slow and plain version of the whole program, written from README.md, and small airlines to
// compare it on. It shares only Rules and Deadhead with the real code.
import random
import ./rules { AtBase, Rules }
import ./network { LegId, Network }
import ./timetable { Deadhead, Time, Timetable }
import ./walk { Tree }

pub data Flight {
  name: Text,
  from: Text,
  to: Text,
  departs: Time,
  arrives: Time,
  deadhead: Deadhead = :no,
}

// A flight in a trip.
pub data Leg { flight: Flight, is_ridden: Bool }

fn Leg.word(self) -> Text {
  @flight.name + if @is_ridden { ",dh" } else { "" }
}

pub data Airline { flights: List<Flight>, rules: Rules }

// Hands an airline to the real code.
pub fn network_of(flights: [Flight], rules: Rules) -> Network {
  var timetable = Timetable {}
  for flight in flights {
    (from, to) = (timetable.airport(flight.from), timetable.airport(flight.to))
    timetable.add(flight.name, from, to, flight.departs, flight.arrives, flight.deadhead)
  }

  Network(timetable, rules)
}

pub fn tree_of(flights: [Flight], rules: Rules) -> Tree { Tree(network_of(flights, rules)) }
pub fn Airline.tree(self) -> Tree { tree_of(@flights, @rules) }

pub fn name_of(network: Network, leg_id: LegId) -> Text { network.name_of(leg_id).utf8_lossy() }

pub fn word_for(network: Network, leg_id: LegId) -> Text {
  name_of(network, leg_id) + if network.legs[leg_id].is_ridden { ",dh" } else { "" }
}

// Times are multiples of 10 or one off them, so ties and values at or beside a limit are common.
pub fn random_airline(seed: u64) -> Airline {
  var rng = random.new(seed)
  airports = ["C", "A", "D", "B"][..rng.between(2, 4)].list()
  flights = List.filled_by(rng.between(8, 28), number => {
    departs = 10 * rng.between(-10, 15) + Int(rng.chance(0.2))
    Flight {
      name: "F{number}",
      from: airports[rng.below(airports.size)],
      to: airports[rng.below(airports.size)],
      departs,
      arrives: departs + 10 * rng.between(1, 3) + Int(rng.chance(0.1)),
    }
  })

  var rules = Rules {
    bases: rng.sample(["B", "C", "A"], rng.between(1, 3)).map(name => Text(name)),
    at_base: AtBase.all[rng.below(3)],
    report: 10 * rng.below(3),
    release: 10 * rng.below(2),
    min_connection: 10 * rng.below(3),
    min_rest: 10 * rng.below(6),
  }

  if rng.chance(0.5) {
    rules.max_connection = rules.min_connection + 10 * rng.below(5)
  }

  if rng.chance(0.5) { rules.max_rest = rules.min_rest + 10 * rng.below(8) }
  if rng.chance(0.5) { rules.max_duty = 10 * rng.between(3, 12) }
  if rng.chance(0.5) { rules.max_duty_flying = 10 * rng.between(2, 7) }
  if rng.chance(0.5) { rules.max_duty_flights = rng.between(1, 3) }
  if rng.chance(0.5) { rules.max_duties = rng.between(1, 3) }
  if rng.chance(0.5) { rules.max_trip = 10 * rng.between(6, 24) }
  Airline { flights, rules }
}

// Opens some flights to riders, so that a small airline may have nothing else.
pub fn Airline.with_rides(self, seed: u64) -> Airline {
  var rng = random.new(seed), flights = @flights
  share = F64(rng.between(4, 20)) / F64(flights.size)
  ours = [0.0, 0.5, 1.0][rng.below(3)]
  for edit flight in flights {
    if rng.chance(min(share, 1.0)) {
      flight.deadhead = if rng.chance(ours) { :yes } else { :only }
    }
  }

  max_deadheads = [0, 1, 1, 2, 3, @rules.max_deadheads, @rules.max_deadheads][rng.below(7)]
  Airline { flights, rules: Rules { ..@rules, max_deadheads } }
}

// An airline that's too busy for the model, with up to some thousands of trips. Its names vary from
// a few bytes to many more than a line usually has.
pub fn busy_airline(seed: u64) -> Airline {
  var rng = random.new(seed)
  longest_name = [0, 12, 40, 150][rng.below(4)]
  flights = List.filled_by(rng.between(90, 140), number => {
    (spoke, departs) = (["B", "C", "D"][rng.below(3)], rng.below(200))
    (from, to) = [("A", spoke), (spoke, "A"), ("B", spoke)][rng.below(5) / 2]
    name = "F{number}" + "x".repeat(rng.between(0, longest_name))
    Flight { name, from, to, departs, arrives: departs + rng.between(4, 12) }
  })

  rules = Rules {
    bases: ["A", "B"],
    at_base: AtBase.all[rng.below(3)],
    max_connection: rng.between(10, 20),
    min_rest: 20,
    max_rest: rng.between(30, 70),
    max_duty: rng.between(25, 45),
    max_duty_flying: rng.between(15, 30),
    max_duty_flights: rng.between(2, 3),
    max_duties: rng.between(2, 3),
    max_trip: rng.between(100, 160),
  }

  Airline { flights, rules }
}

// Flies from A to B and back again, `count` times. With no limits, the number of trips from A is
// one less than the Fibonacci number 2 * count + 1.
pub fn shuttle(count: Int) -> List<Flight> {
  List.filled_by(2 * count, n => Flight {
    name: "S{n}",
    from: if n % 2 == 0 { "A" } else { "B" },
    to: if n % 2 == 0 { "B" } else { "A" },
    departs: n,
    arrives: n + 1,
  })
}

// The same shuttle, with this many of its flights on each day.
pub fn shuttle_by_day(flights_by_day: [Int]) -> List<Flight> {
  var days = List<Int>()
  for day, count in flights_by_day { days.grow_by(count, day) }

  var flights = shuttle(days.size / 2)
  for n, edit flight in flights {
    flight.departs += 24 * 60 * days[n]
    flight.arrives += 24 * 60 * days[n]
  }

  flights
}

// Runs a check on many airlines, since a good part of them have few trips or none. Some of
// them are tried with rides too.
pub fn each_airline(seed: u64, check: fn(Airline)) {
  var rng = random.new(seed)
  for _ in 0..10 { check(random_airline(rng.next())) }
  for _ in 0..6 { check(random_airline(rng.next()).with_rides(rng.next())) }
}

fn is_rest(rules: Rules, landed: Flight, next: Flight) -> Bool {
  (next.departs - rules.report) - (landed.arrives + rules.release) >= rules.min_rest
}

fn duties_of(rules: Rules, legs: [Leg]) -> List<List<Leg>> {
  var duties = List<List<Leg>>()
  for i, leg in legs {
    if i == 0 or is_rest(rules, legs[i - 1].flight, leg.flight) { duties.push([]) }
    duties[duties.size - 1].push(leg)
  }

  duties
}

fn report_to_release(rules: Rules, legs: [Leg]) -> Int {
  (legs[legs.size - 1].flight.arrives + rules.release) - (legs[0].flight.departs - rules.report)
}

fn flown_in(legs: [Leg]) -> List<Flight> {
  legs.filter(leg => not leg.is_ridden).map(leg => leg.flight)
}

fn is_allowed_stop(rules: Rules, base: Str, landed: Flight, next: Flight) -> Bool {
  gap = next.departs - landed.arrives
  if landed.to != next.from or gap < rules.min_connection { return false }
  if is_rest(rules, landed, next) {
    gap - rules.release - rules.report <= rules.max_rest
      and (landed.to != base or rules.at_base == :rest)
  } else {
    gap <= rules.max_connection and (landed.to != base or rules.at_base != :end)
  }
}

fn is_allowable_trip(rules: Rules, trip: [Leg]) -> Bool {
  base = trip[0].flight.from
  if not rules.bases.has(base) or trip[trip.size - 1].flight.to != base { return false }
  for i in 1..trip.size {
    if not is_allowed_stop(rules, base, trip[i - 1].flight, trip[i].flight) { return false }
  }

  duties = duties_of(rules, trip)
  report_to_release(rules, trip) <= rules.max_trip
    and not flown_in(trip).is_empty()
    and trip.count(leg => leg.is_ridden) <= rules.max_deadheads
    and duties.size <= rules.max_duties
    and duties.all(
      duty => report_to_release(rules, duty) <= rules.max_duty
        and flown_in(duty).sum(flight => flight.arrives - flight.departs) <= rules.max_duty_flying
        and flown_in(duty).size <= rules.max_duty_flights
    )
}

// Tries every chain of flights that one person could take, with no thought for the rules.
fn add_trips(airline: Airline, edit chain: List<Leg>, edit trips: List<List<Leg>>) {
  for flight in airline.flights {
    if chain.last() is some(last)
        and (flight.from != last.flight.to or flight.departs < last.flight.arrives) {
      continue
    }

    for is_ridden in [false, true] {
      if flight.deadhead == (if is_ridden { Deadhead.no } else { Deadhead.only }) { continue }
      chain.push(Leg { flight, is_ridden })
      if is_allowable_trip(airline.rules, chain) { trips.push(chain) }
      add_trips(airline, edit chain, edit trips)
      chain.pop()
    }
  }
}

// Returns every allowable trip, in the order that they're numbered.
pub fn Airline.trips(self) -> List<List<Leg>> {
  var chain = List<Leg>(), trips = List<List<Leg>>()
  add_trips(self, edit chain, edit trips)
  trips.sorted_by(
    trip => (
      trip[0].flight.from,
      trip.map(leg => (leg.flight.departs, leg.flight.name, leg.is_ridden)),
    )
  )
}

// Returns each trip's flights, with a bar for each rest.
pub fn Airline.trip_texts(self) -> List<Text> {
  @trips().map(trip => {
    duties_of(@rules, trip).map(duty => duty.map(leg => leg.word()).join(" ")).join(" | ")
  })
}

pub fn Airline.numbered_lines(self) -> List<Text> {
  trips = @trips()
  texts = @trip_texts()
  List.filled_by(trips.size, i => "{i + 1} {trips[i][0].flight.from} {texts[i]}\n")
}

pub fn Airline.uncovered_names(self) -> List<Text> {
  flown = flown_in(@trips().flatten())
  @flights
    .filter(flight => flight.deadhead != :only and not flown.has(flight))
    .sorted_by(flight => (flight.departs, flight.name))
    .map(flight => flight.name)
}

test "the random airlines are a mix of sparse and busy ones" {
  counts = List.filled_by(200, seed => random_airline(u64(seed)).trips().size)
  expect counts.count(n => n == 0) >= 5
  expect counts.count(n => n >= 10) >= 40
  expect counts.count(n => n >= 100) >= 3
}

test "rides often add trips, and max_deadheads often takes some away" {
  airlines = List.filled_by(200, seed => random_airline(u64(seed)).with_rides(u64(seed)))
  riding = airlines.filter(airline => airline.trips().flatten().any(leg => leg.is_ridden))
  expect riding.size >= 60
  expect riding.count(airline => {
    unlimited = Airline {
      ..airline,
      rules: Rules { ..airline.rules, max_deadheads: Int.max_value() },
    }

    airline.trips().size < unlimited.trips().size
  }) >= 10
}
