// Works out, before the search, the least that it takes to get home from each flight. The search
// drops a sequence whose crew has less than that left.
//
// Each figure is the best of any way home, and different ways may give the different figures. So a
// prospect can be too hopeful, which only wastes time, but it's never too gloomy, which would lose
// trips.
import parallel
import ./allowance { Allowance }
import ./network { Airport, Flights, Leg, Network }
import ./rules { Rules }

// What it takes to fly one flight and then get home, with no rest or with at least one.
pub data Prospect { this_duty: ThisDuty, later: Later }

data ThisDuty { lands: Int, flying: Int, flights: Int }
data Later { lands: Int, rests: Int }

// This is after every deadline, and is small enough to add to.
const out_of_reach = 1 << 50
const not_this_duty = ThisDuty { lands: out_of_reach, flying: out_of_reach, flights: out_of_reach }
const not_later = Later { lands: out_of_reach, rests: out_of_reach }
const hopeless = Prospect { this_duty: not_this_duty, later: not_later }

// Tests whether a crew that has this much left before the flight might still get home.
pub inline fn Prospect.is_within(self, left: Allowance) -> Bool {
  @this_duty.is_within(left) or @later.is_within(left)
}

// The same for a crew that has this much left before a rest, and then takes the flight. A flight's
// prospect is already known to fit a fresh duty, so only the trip's limits are left to test.
pub inline fn Prospect.is_within_after_rest(self, left: Allowance) -> Bool {
  @this_duty.lands <= left.trip_deadline
    or (@later.lands <= left.trip_deadline and @later.rests < left.rests)
}

inline fn ThisDuty.is_within(self, left: Allowance) -> Bool {
  @lands <= left.duty_deadline and @flying <= left.flying and @flights <= left.flights
}

inline fn Later.is_within(self, left: Allowance) -> Bool {
  @lands <= left.trip_deadline and @rests <= left.rests
}

// The ways home to one base. Each list has an item for each flight.
pub data WaysHome {
  by_flight: List<Prospect>,
  // The best prospects among the flight's connections. A hub can offer hundreds of those, and this
  // rules them all out with one test for a crew whose duty is nearly over.
  by_connection: List<Prospect>,
}

// Returns an item for each base.
pub fn ways_home(network: Network) -> List<WaysHome> {
  // A flight's prospect comes from those of the flights that can follow it, which all leave later.
  latest_first = List
    .filled_by(network.legs.size, flight => flight)
    .sorted_by(flight => -network.legs[flight].departs)
  parallel.filled_by(network.rules.bases.size, base => {
    unknown = List.filled(network.legs.size, hopeless)
    var ways = WaysHome { by_flight: unknown, by_connection: unknown }
    for flight in latest_first {
      leg = network.legs[flight]
      connecting = best_of(ways.by_flight, leg.connections_for(u32(base), network.rules))
      resting = best_of(ways.by_flight, leg.after_rest_for(u32(base), network.rules))
      ways.by_connection[flight] = connecting
      ways.by_flight[flight] = prospect(network.rules, u32(base), leg, connecting, resting)
    }

    ways
  })
}

fn best_of(known: [Prospect], flights: Flights) -> Prospect {
  var best = hopeless
  for each in known[flights.start..flights.end] {
    best.this_duty.lands = min(best.this_duty.lands, each.this_duty.lands)
    best.this_duty.flying = min(best.this_duty.flying, each.this_duty.flying)
    best.this_duty.flights = min(best.this_duty.flights, each.this_duty.flights)
    best.later.lands = min(best.later.lands, each.later.lands)
    best.later.rests = min(best.later.rests, each.later.rests)
  }

  best
}

// `connecting` and `resting` are the best prospects of the flights that can follow the leg.
fn prospect(
  rules: Rules,
  base: Airport,
  leg: Leg,
  connecting: Prospect,
  resting: Prospect,
) -> Prospect {
  // No crew has more left for this flight than one that starts its trip with it.
  fresh = Allowance.for_trip(rules, leg.departs)
  if not fresh.covers(leg.departs, leg.arrives) { return hopeless }

  flying = leg.arrives - leg.departs
  if leg.to == base {
    return Prospect { ..hopeless, this_duty: ThisDuty { lands: leg.arrives, flying, flights: 1 } }
  }

  this_duty = ThisDuty {
    lands: connecting.this_duty.lands,
    flying: connecting.this_duty.flying + flying,
    flights: connecting.this_duty.flights + 1,
  }

  rests_if_resting = if resting.this_duty == not_this_duty { resting.later.rests + 1 } else { 1 }
  later = Later {
    lands: min(connecting.later.lands, min(resting.this_duty.lands, resting.later.lands)),
    rests: min(connecting.later.rests, rests_if_resting),
  }

  Prospect {
    this_duty: if this_duty.is_within(fresh) { this_duty } else { not_this_duty },
    later: if later.is_within(fresh) { later } else { not_later },
  }
}
