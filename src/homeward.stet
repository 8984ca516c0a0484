// Works out, before the search, the least that it takes to get home after each leg. The search
// drops a sequence whose crew has less than that left.
//
// Each figure is the best of any way home, and different ways may give the different figures. So
// they can be too hopeful, which only wastes time, but they're never too gloomy, which would lose
// trips.
part proofs/homeward

import parallel
import ./allowance { Allowance }
import ./allowable
import ./crew { Crew, allowance_is_exact, links_follow_the_rules, real_crews_are_plausible }
import ./network { Airport, LegId, LegRange, Leg, Network, is_linked, no_legs }
import ./rules { Rules }

// What it takes to get home once a leg has landed. Minutes count from that landing.
pub type Outlook {
  // A crew can connect, and get home in the same duty,
  duty_minutes: Need = no_way,
  duty_flying: Need = no_way,
  duty_flights: Need = no_way,
  // or connect, and get home in a later duty,
  later_minutes: Need = no_way,
  later_rests: Need = no_way,
  // or rest where it is.
  resting_minutes: Need = no_way,
  resting_rests: Need = no_way,
  // Whichever it does, it has to ride this often.
  pub readonly rides: Need = no_way,
}

// Tests whether a crew that lands with this much left might get home if it connects.
pub inline fn Outlook.allows_connection(self, arrives: Int, left: Allowance) -> Bool {
  claim result == @lets_connect(arrives, Crew.of(0, 0, left))

  (is_met(@duty_minutes, left.duty_deadline - arrives)
      and @duty_flying <= left.flying
      and @duty_flights <= left.flights)
    or (is_met(@later_minutes, left.trip_deadline - arrives) and @later_rests <= left.rests)
}

pub inline fn Outlook.allows_rest(self, arrives: Int, left: Allowance) -> Bool {
  claim result == @lets_rest(arrives, Crew.of(0, 0, left))

  is_met(@resting_minutes, left.trip_deadline - arrives) and @resting_rests <= left.rests
}

// The least minutes, flights, rests or rides that a crew needs. It's narrow because there's an
// outlook for each leg and base. A larger need is understated, which is only too hopeful.
pub type Need = u16

const no_way: Need = 0xffff

inline fn need_of(amount: Int) -> Need {
  if amount >= out_of_reach { no_way } else { u16(min(amount, no_way - 1)) }
}

inline fn amount_of(need: Need) -> Int {
  if need == no_way { out_of_reach } else { need }
}

inline fn is_met(need: Need, left: Int) -> Bool { need != no_way and need <= left }

// What it takes to fly or ride one flight and then get home, with no rest or with at least one.
data Prospect { this_duty: ThisDuty, later: Later, rides: Int }

data ThisDuty { lands: Int, flying: Int, flights: Int }
data Later { lands: Int, rests: Int }

// This is after every deadline, and is small enough to add to.
const out_of_reach = 1 << 50
const not_this_duty = ThisDuty { lands: out_of_reach, flying: out_of_reach, flights: out_of_reach }
const not_later = Later { lands: out_of_reach, rests: out_of_reach }
const hopeless = Prospect { this_duty: not_this_duty, later: not_later, rides: out_of_reach }

inline fn best(a: Prospect, b: Prospect) -> Prospect {
  Prospect {
    this_duty: ThisDuty {
      lands: min(a.this_duty.lands, b.this_duty.lands),
      flying: min(a.this_duty.flying, b.this_duty.flying),
      flights: min(a.this_duty.flights, b.this_duty.flights),
    },
    later: Later {
      lands: min(a.later.lands, b.later.lands),
      rests: min(a.later.rests, b.later.rests),
    },
    rides: min(a.rides, b.rides),
  }
}

pub spec fn are_sound(outlooks: [List<Outlook>], network: Network) -> Bool {
  opaque
  outlooks.size == network.rules.bases.size and every base, row in outlooks {
    row.size == network.legs.size
      and every leg_id, after in row { after.is_sound(network, base, leg_id) }
  }
}

// It's never too gloomy, and it never offers a stop that the rule `at_base` forbids.
pub spec fn Outlook.is_sound(self, network: Network, base: Int, leg_id: Int) -> Bool {
  is_home = network.leg(leg_id).to == base
  @is_hopeful(network, base, leg_id)
    and @resting_rests >= 1
    and (if is_home and network.rules.at_base is :end {
      @duty_minutes == no_way and @later_minutes == no_way
    })
    and (if is_home and network.rules.at_base is not :rest { @resting_minutes == no_way })
}

pub spec data Attempt { crew: Crew, way: List<LegId> }

// Whatever a crew has left, if there's a way to get it home, the outlook lets it start on that way.
pub spec fn Outlook.is_hopeful(self, network: Network, base: Int, leg_id: Int) -> Bool {
  opaque
  every attempt: Attempt {
    if attempt.crew.base == base
        and attempt.crew.leg_id == leg_id
        and attempt.succeeds_in(network) {
      @lets_take(network, attempt.crew, attempt.way[0])
    }
  }
}

pub spec fn Attempt.succeeds_in(self, network: Network) -> Bool {
  @way.size > 0 and @crew.is_plausible(network) and @crew.gets_home(network, @way)
}

pub spec fn Outlook.lets_take(self, network: Network, crew: Crew, next: Int) -> Bool {
  arrives = network.leg(crew.leg_id).arrives
  @rides <= crew.rides
    and if crew.rests_before(network, next) {
      @lets_rest(arrives, crew)
    } else {
      @lets_connect(arrives, crew)
    }
}

// Returns a list for each base, with an item for each leg.
pub fn outlooks(network: Network) -> List<List<Outlook>> {
  claim are_sound(result, network)

  // A leg's outlook comes from those of the legs that can follow it, which all land later.
  var latest_first = List.filled_by(network.legs.size, leg_id => u32(leg_id))
  latest_first.sort_by_int(leg_id => -network.legs[leg_id].arrives)

  parallel.filled_by(
    network.rules.bases.size,
    base => outlooks_for(network, u32(base), latest_first),
  )
}

fn outlooks_for(network: Network, base: Airport, latest_first: [u32]) -> List<Outlook> {
  proved require is_latest_first(latest_first, network)
  claim result.size == network.legs.size
  claim every leg_id, after in result { after.is_sound(network, base, leg_id) }

  rules = network.rules
  var known = List.filled(network.legs.size, Outlook {})
  var connections = List.filled(network.departures.size, SlidingBest {})
  var rests = List.filled(network.departures.size, SlidingBest {})
  for i, leg_id in latest_first {
    invariant known.size == network.legs.size
    invariant every j in 0..i {
      known[latest_first[j]].is_sound(network, base, latest_first[j])
    }

    spec now = if i == 0 { 1 << 32 } else { network.leg(latest_first[i - 1]).arrives }

    spec prospects = prospects_in(network, base, known)

    invariant every sliding in connections { sliding.is_current(network, prospects, now) }
    invariant every sliding in rests { sliding.is_current(network, prospects, now) }

    if latest_first.get(i + 12) is some(soon) {
      network.legs.prefetch(soon)
      known.prefetch(soon)
    }

    leg = network.legs[leg_id]
    prove is_linked(leg, network.legs, rules)
    connecting = connections[leg.to].move_to(
      leg.connections_for(base, rules),
      next => prospect(rules, base, network.legs[next], known[next]),
      proof_only(prospects_in(network, base, known)),
    )
    resting = rests[leg.to].move_to(
      leg.after_rest_for(base, rules),
      next => prospect(rules, base, network.legs[next], known[next]),
      proof_only(prospects_in(network, base, known)),
    )
    spec before = known
    prove if leg.connections_for(base, rules) == no_legs { connecting == hopeless }
    prove if leg.after_rest_for(base, rules) == no_legs { resting == hopeless }
    known[leg_id] = outlook(leg.arrives, connecting, resting)
    prove every next, later in network.legs {
      if later.arrives > leg.arrives { before[next].is_sound(network, base, next) }
    } by {
      prove latest_first.has(u32(next))
    }

    proof outlook_is_hopeful(network, base, leg_id, before, connecting, resting, known[leg_id])
    prove known[leg_id].is_sound(network, base, leg_id)
    prove every other in 0..known.size {
      other == leg_id
        or prospects_in(network, base, known)[other] == prospects_in(network, base, before)[other]
    }
  }

  prove every leg_id, after in known { after.is_sound(network, base, leg_id) } by {
    prove latest_first.has(u32(leg_id))
  }

  known
}

// The best prospect in a range of one airport's legs. A hub's ranges have hundreds of legs,
// but each starts and ends a little before the last, so this reads a leg about twice in all.
type SlidingBest {
  start: Int = 0,
  middle: Int = 0,
  before_middle: Prospect = hopeless,  // This is the best from `start` up to `middle`,
  from_middle: List<Prospect> = [],    // and item i is the best from `middle` to `middle + i`.
}

inline fn SlidingBest.move_to(
  edit self,
  range: LegRange,
  prospect_of: fn(Int) -> Prospect,
  prospects: ProofOnly<List<Prospect>>,
) -> Prospect {
  proved require @is_best_of(prospects) and range.end <= prospects.size
  proved require every leg_id in Int(range.start)..range.end {
    prospect_of(leg_id) == prospects[leg_id] and prospects[leg_id].later.rests >= 0
  }

  claim if range.start == range.end { result == hopeless }
  claim @is_best_of(prospects) and result.later.rests >= 0
  claim every leg_id in Int(range.start)..range.end { result.is_as_good_as(prospects[leg_id]) }
  claim every leg_id in @start..@end() {
    range.has(leg_id) or old @start <= leg_id < (old self).end()
  }

  if range.start == range.end { return hopeless }

  if range.start <= @start and @middle < range.end <= @middle + @from_middle.size {
    for leg_id in range.start..@start { @before_middle = best(@before_middle, prospect_of(leg_id)) }
  } else {
    (@middle, @before_middle) = (range.start, hopeless)
    @from_middle.clear()
    var so_far = hopeless
    for leg_id in range.start..range.end {
      invariant @from_middle.size == leg_id - range.start

      so_far = best(so_far, prospect_of(leg_id))
      @from_middle.push(so_far)
    }
  }

  @start = range.start
  best(@before_middle, @from_middle[range.end - 1 - @middle])
}

// `connecting` and `resting` are the best prospects of the legs that can follow a landing.
inline fn outlook(arrives: Int, connecting: Prospect, resting: Prospect) -> Outlook {
  claim result.reflects(arrives, connecting, resting)
  claim if resting.later.rests >= 0 { result.resting_rests >= 1 }

  lands_after_rest = min(resting.this_duty.lands, resting.later.lands)
  is_one_rest_enough = resting.this_duty.lands < out_of_reach
  Outlook {
    duty_minutes: minutes_until(connecting.this_duty.lands, arrives),
    duty_flying: need_of(connecting.this_duty.flying),
    duty_flights: need_of(connecting.this_duty.flights),
    later_minutes: minutes_until(connecting.later.lands, arrives),
    later_rests: need_of(connecting.later.rests),
    resting_minutes: minutes_until(lands_after_rest, arrives),
    resting_rests: if is_one_rest_enough { 1 } else { need_of(resting.later.rests + 1) },
    rides: need_of(min(connecting.rides, resting.rides)),
  }
}

inline fn minutes_until(lands: Int, now: Int) -> Need {
  if lands >= out_of_reach { no_way } else { need_of(lands - now) }
}

inline fn prospect(rules: Rules, base: Airport, leg: Leg, after: Outlook) -> Prospect {
  claim never panics

  // No crew has more left for this leg than one that starts its trip with it.
  fresh = Allowance.for_trip(rules, leg.departs)
  if not fresh.covers(leg.departs, leg.arrives, leg.is_ridden) { return hopeless }

  (flying, flights) = if leg.is_ridden { (0, 0) } else { (leg.arrives - leg.departs, 1) }
  rides = Int(leg.is_ridden)
  if leg.to == base {
    return Prospect {
      ..hopeless,
      this_duty: ThisDuty { lands: leg.arrives, flying, flights },
      rides,
    }
  }

  this_duty = ThisDuty {
    lands: leg.arrives + amount_of(after.duty_minutes),
    flying: flying + after.duty_flying,
    flights: flights + after.duty_flights,
  }

  later = Later {
    lands: leg.arrives + amount_of(min(after.later_minutes, after.resting_minutes)),
    rests: min(after.later_rests, after.resting_rests),
  }

  fits_duty = this_duty.lands <= fresh.duty_deadline
    and this_duty.flying <= fresh.flying
    and this_duty.flights <= fresh.flights
  fits_trip = later.lands <= fresh.trip_deadline and later.rests <= fresh.rests
  Prospect {
    this_duty: if fits_duty { this_duty } else { not_this_duty },
    later: if fits_trip { later } else { not_later },
    rides: rides + after.rides,
  }
}
