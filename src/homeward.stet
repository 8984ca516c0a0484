// Works out, before the search, the least that it takes to get home from each flight. The search
// drops a sequence whose crew has less than that left.
//
// Each figure is the best of any way home, and different ways may give the different figures. So a
// prospect can be too hopeful, which only wastes time, but it's never too gloomy, which would lose
// trips.
import ./allowance { Allowance }
import ./network { Airport, Leg, Network }

// What it takes to fly one flight and then get home, with no rest or with at least one.
pub data Prospect { this_duty: ThisDuty, later: Later }

data ThisDuty { lands: Int, flying: Int, flights: Int }
data Later { lands: Int, rests: Int }

// This is after every deadline, and is small enough to add to.
const out_of_reach = 1 << 50
const not_this_duty = ThisDuty { lands: out_of_reach, flying: out_of_reach, flights: out_of_reach }
const not_later = Later { lands: out_of_reach, rests: out_of_reach }
const hopeless = Prospect { this_duty: not_this_duty, later: not_later }

// Tests whether a crew that has this much left before the flight might still get home.
pub inline fn Prospect.is_within(self, left: Allowance) -> Bool {
  @this_duty.is_within(left) | @later.is_within(left)
}

inline fn ThisDuty.is_within(self, left: Allowance) -> Bool {
  (@lands <= left.duty_deadline) & (@flying <= left.flying) & (@flights <= left.flights)
}

inline fn Later.is_within(self, left: Allowance) -> Bool {
  (@lands <= left.trip_deadline) & (@rests <= left.rests)
}

// Returns a list for each base, which has a prospect for each flight.
pub fn prospects(network: Network) -> List<List<Prospect>> {
  // A flight's prospect comes from those of the flights that can follow it, which all leave later.
  latest_first = List
    .filled_by(network.legs.size, flight => flight)
    .sorted_by(flight => -network.legs[flight].departs)
  List.filled_by(network.rules.bases.size, base => {
    var known = List.filled(network.legs.size, hopeless)
    for flight in latest_first {
      known[flight] = prospect(network, u32(base), network.legs[flight], known)
    }

    known
  })
}

fn prospect(network: Network, base: Airport, leg: Leg, known: [Prospect]) -> Prospect {
  // No crew has more left for this flight than one that starts its trip with it.
  fresh = Allowance.for_trip(network.rules, leg.departs)
  if not fresh.covers(leg.departs, leg.arrives) { return hopeless }

  flying = leg.arrives - leg.departs
  if leg.to == base {
    return Prospect { ..hopeless, this_duty: ThisDuty { lands: leg.arrives, flying, flights: 1 } }
  }

  var this_duty = not_this_duty, later = not_later
  for next in known[leg.connections.start..leg.connections.end] {
    this_duty.lands = min(this_duty.lands, next.this_duty.lands)
    this_duty.flying = min(this_duty.flying, next.this_duty.flying + flying)
    this_duty.flights = min(this_duty.flights, next.this_duty.flights + 1)
    later.lands = min(later.lands, next.later.lands)
    later.rests = min(later.rests, next.later.rests)
  }

  for next in known[leg.after_rest.start..leg.after_rest.end] {
    later.lands = min(later.lands, min(next.this_duty.lands, next.later.lands))
    later.rests =
      min(later.rests, if next.this_duty == not_this_duty { next.later.rests + 1 } else { 1 })
  }

  Prospect {
    this_duty: if this_duty.is_within(fresh) { this_duty } else { not_this_duty },
    later: if later.is_within(fresh) { later } else { not_later },
  }
}
