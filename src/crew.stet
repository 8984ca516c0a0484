// Why the search can go by a crew's running allowance, and never look back at its earlier legs.
// The program doesn't call anything here.
import ./allowable {
  duty_count, first_leg, flights_flown, flying, is_allowable, is_allowed_stop, is_rest, keeps_rules,
  last_duty, may_add,
}
import ./allowance { Allowance }
import ./deadlines { longest_allowable_trip, search_horizon }
import ./network { LegId, Leg, Network }

// A crew that has just landed, and what it has left, as in an Allowance.
pub spec data Crew {
  base: Int,
  leg_id: Int,
  trip_deadline: Int,
  duty_deadline: Int,
  flying: Int,
  flights: Int,
  rests: Int,
  rides: Int,
  has_flown: Bool,
}

pub spec fn Crew.of(base: Int, leg_id: Int, left: Allowance) -> Crew {
  Allowance { trip_deadline, duty_deadline, flying: minutes, flights, rests, rides, has_flown } =
    left
  Crew {
    base,
    leg_id,
    trip_deadline,
    duty_deadline,
    flying: minutes,
    flights,
    rests,
    rides,
    has_flown,
  }
}

// A crew whose duty began with this leg. `rides` and `had_flown` are from before it.
pub spec fn Crew.fresh(
  network: Network,
  base: Int,
  leg_id: Int,
  trip_deadline: Int,
  rests: Int,
  rides: Int,
  had_flown: Bool,
) -> Crew {
  (rules, leg) = (network.rules, network.leg(leg_id))
  Crew {
    base,
    leg_id,
    trip_deadline,
    duty_deadline: min(leg.departs - rules.report + rules.max_duty - rules.release, trip_deadline),
    flying: rules.max_duty_flying,
    flights: rules.max_duty_flights,
    rests,
    rides,
    has_flown: had_flown,
  }.after_leg(network)
}

pub spec fn Crew.may_take(self, network: Network, next: Int) -> Bool {
  0 <= next < network.legs.size
    and is_allowed_stop(network.rules, @base, network.leg(@leg_id), network.leg(next))
}

pub spec fn Crew.rests_before(self, network: Network, next: Int) -> Bool {
  is_rest(network.rules, network.leg(@leg_id), network.leg(next))
}

pub spec fn Crew.after(self, network: Network, next: Int) -> Crew {
  if @rests_before(network, next) {
    return Crew.fresh(network, @base, next, @trip_deadline, @rests - 1, @rides, @has_flown)
  }

  Crew { ..self, leg_id: next }.after_leg(network)
}

// Takes its own leg out of what it has left.
pub spec fn Crew.after_leg(self, network: Network) -> Crew {
  leg = network.leg(@leg_id)
  if leg.is_ridden { return Crew { ..self, rides: @rides - 1 } }
  Crew {
    ..self,
    flying: @flying - (leg.arrives - leg.departs),
    flights: @flights - 1,
    has_flown: true,
  }
}

pub spec fn Crew.is_legal(self, network: Network) -> Bool {
  network.leg(@leg_id).arrives <= @duty_deadline <= @trip_deadline
    and @flying >= 0
    and @flights >= 0
    and @rests >= 0
    and @rides >= 0
}

// It has no more left than one that began its trip with this leg.
pub spec fn Crew.is_plausible(self, network: Network) -> Bool {
  (rules, leg) = (network.rules, network.leg(@leg_id))
  trip_deadline = leg.departs - rules.report + search_horizon(rules) - rules.release
  fresh = Crew.fresh(
    network,
    @base,
    @leg_id,
    trip_deadline,
    rules.max_duties - 1,
    rules.max_deadheads,
    false,
  )
  @trip_deadline <= fresh.trip_deadline
    and @duty_deadline <= fresh.duty_deadline
    and @flying <= fresh.flying
    and @flights <= fresh.flights
    and @rests <= fresh.rests
    and @rides <= fresh.rides
}

// These legs take the crew back to its base, within its allowance, and it has flown by then.
pub spec fn Crew.gets_home(self, network: Network, way: [LegId]) -> Bool {
  decreases way.size

  if not @is_legal(network) { return false }
  next = way.first() else return network.leg(@leg_id).to == @base and @has_flown
  @may_take(network, next) and @after(network, next).gets_home(network, way[1..])
}

// The chain is how the crew got here. Its last leg may have broken a limit.
pub spec fn Crew.came_by(self, network: Network, chain: [LegId]) -> Bool {
  opaque
  last = chain.last() else return false
  (rules, earlier, duty) = (network.rules, chain[..chain.size - 1], last_duty(network, chain))
  duty_deadline = first_leg(network, duty).departs - rules.report + rules.max_duty - rules.release
  keeps_rules(network, earlier)
    and may_add(network, earlier, last)
    and @leg_id == last
    and @base == first_leg(network, chain).from
    and is_fair_deadline(network, first_leg(network, chain), @trip_deadline)
    and @duty_deadline == min(duty_deadline, @trip_deadline)
    and @flying == rules.max_duty_flying - flying(network, duty)
    and @flights == rules.max_duty_flights - flights_flown(network, duty)
    and @rests == rules.max_duties - duty_count(network, chain)
    and @rides == rules.max_deadheads - (chain.size - flights_flown(network, chain))
    and @has_flown == (flights_flown(network, chain) > 0)
}

// A trip's deadline may be brought forward, as long as that passes no landing at its base that a
// trip could end with.
pub spec fn is_fair_deadline(network: Network, first: Leg, deadline: Int) -> Bool {
  rules = network.rules
  start = first.departs - rules.report - rules.release
  deadline <= start + search_horizon(rules) and every leg in network.legs {
    if leg.to == first.from and leg.arrives <= start + longest_allowable_trip(rules) {
      leg.arrives <= deadline
    }
  }
}

// The allowance accepts exactly the legs that make an allowable trip of the chain.
pub proof fn allowance_is_exact(network: Network, crew: Crew, chain: [LegId], way: [LegId]) {
  require crew.came_by(network, chain)
  decreases way.size
  claim crew.gets_home(network, way) == is_allowable(network, chain + way)

  if crew.is_legal(network) { legal_crews_keep_rules(network, crew, chain) }
  if is_allowable(network, chain + way) {
    trip = chain + way
    allowable.beginnings_keep_rules(network, chain, way)
    allowable.chains_run_forward(network, trip)
    duties_begin_in_time(network, trip)
    prove trip[chain.size - 1] == crew.leg_id and trip[0] == chain[0]
  }

  if way.size > 0 and crew.is_legal(network) {
    longer = chain + [way[0]]
    prove longer + way[1..] == chain + way and longer[..chain.size] == chain
    if crew.may_take(network, way[0]) {
      take_leg(network, crew, chain, way[0])
      allowance_is_exact(network, crew.after(network, way[0]), longer, way[1..])
    } else {
      if is_allowable(network, chain + way) {
        allowable.beginnings_keep_rules(network, longer, way[1..])
      }
    }
  }
}

pub proof fn legal_crews_keep_rules(network: Network, crew: Crew, chain: [LegId]) {
  require crew.came_by(network, chain), crew.is_legal(network)
  claim keeps_rules(network, chain)

  duties_begin_in_time(network, chain)  // So it keeps max_trip, even if its deadline is later.
}

// Each earlier duty and its rest put off the last duty by no more than their limits.
proof fn duties_begin_in_time(network: Network, chain: [LegId]) {
  require chain.size > 0, keeps_rules(network, chain[..chain.size - 1])
  require may_add(network, chain[..chain.size - 1], chain[chain.size - 1])
  decreases chain.size
  claim first_leg(network, last_duty(network, chain)).departs - first_leg(network, chain).departs
    <= (duty_count(network, chain) - 1) * (network.rules.max_duty + network.rules.max_rest)

  if chain.size > 1 { duties_begin_in_time(network, chain[..chain.size - 1]) }
}

pub proof fn begin_trip(network: Network, first: LegId, deadline: Int) {
  spec leg = network.leg(first)

  require first < network.legs.size, leg.from < network.rules.bases.size
  require is_fair_deadline(network, leg, deadline)

  claim Crew.fresh(
    network,
    leg.from,
    first,
    deadline,
    network.rules.max_duties - 1,
    network.rules.max_deadheads,
    false,
  ).came_by(network, [first])
}

pub proof fn take_leg(network: Network, crew: Crew, chain: [LegId], next: LegId) {
  require crew.came_by(network, chain), keeps_rules(network, chain), crew.may_take(network, next)
  claim crew.after(network, next).came_by(network, chain + [next])
}

pub proof fn real_crews_are_plausible(network: Network, crew: Crew, chain: [LegId]) {
  require crew.came_by(network, chain)
  decreases chain.size
  claim crew.is_plausible(network) and 0 <= crew.leg_id < network.legs.size
  claim crew.base == first_leg(network, chain).from < network.rules.bases.size

  earlier = chain[..chain.size - 1]
  allowable.chains_run_forward(network, earlier)
  duties_run_forward(network, earlier)
}

proof fn duties_run_forward(network: Network, chain: [LegId]) {
  require keeps_rules(network, chain)

  spec duty = last_duty(network, chain)
  claim flying(network, duty) >= 0
  claim first_leg(network, duty).departs <= allowable.last_leg(network, chain).departs

  if chain.size > 0 { duties_run_forward(network, chain[..chain.size - 1]) }
}

// The network's links are exactly the legs that a crew may take next. So the two windows in
// allowance.stet follow the rules, and no gap is in both, which would list its trips twice.
pub proof fn links_follow_the_rules(network: Network, crew: Crew) {
  require 0 <= crew.leg_id < network.legs.size, 0 <= crew.base <= u32.max_value()

  spec leg = network.legs[crew.leg_id]
  claim every next: LegId {
    leg.connections_for(u32(crew.base), network.rules).has(next)
        == (crew.may_take(network, next) and not crew.rests_before(network, next))
      and leg.after_rest_for(u32(crew.base), network.rules).has(next)
        == (crew.may_take(network, next) and crew.rests_before(network, next))
      and if leg.after_rest.has(next) { leg.connections.end <= next }
  }
}
