// Which trips are allowable, in a planner's terms. The claims about the search are all measured
// against this, so it uses none of the search's code. The program doesn't call anything here.
import ./network { LegId, Leg, Network }
import ./rules { Rules }

pub spec fn is_allowable(network: Network, trip: [LegId]) -> Bool {
  trip.size > 0
    and flights_flown(network, trip) > 0
    and keeps_rules(network, trip)
    and last_leg(network, trip).to == first_leg(network, trip).from
}

// The chain of legs leaves a base, and has broken no rule so far. It needn't be home yet.
pub spec fn keeps_rules(network: Network, chain: [LegId]) -> Bool {
  if chain.is_empty() { return true }
  earlier = chain[..chain.size - 1]
  keeps_rules(network, earlier)
    and may_add(network, earlier, chain[chain.size - 1])
    and is_within_limits(network, chain)
}

pub spec fn may_add(network: Network, chain: [LegId], leg_id: Int) -> Bool {
  next = network.leg(leg_id)
  0 <= leg_id < network.legs.size
    and if chain.is_empty() {
      next.from < network.rules.bases.size
    } else {
      is_allowed_stop(network.rules, first_leg(network, chain).from, last_leg(network, chain), next)
    }
}

pub spec fn is_allowed_stop(rules: Rules, base: Int, landed: Leg, next: Leg) -> Bool {
  gap = next.departs - landed.arrives
  landed.to == next.from
    and gap >= rules.min_connection
    and if is_rest(rules, landed, next) {
      gap - rules.release - rules.report <= rules.max_rest
        and (landed.to != base or rules.at_base is :rest)
    } else {
      gap <= rules.max_connection and (landed.to != base or rules.at_base is not :end)
    }
}

pub spec fn is_rest(rules: Rules, landed: Leg, next: Leg) -> Bool {
  (next.departs - rules.report) - (landed.arrives + rules.release) >= rules.min_rest
}

// The limits hold as the chain's last leg lands.
pub spec fn is_within_limits(network: Network, chain: [LegId]) -> Bool {
  (rules, duty) = (network.rules, last_duty(network, chain))
  report_to_release(network, chain) <= rules.max_trip
    and duty_count(network, chain) <= rules.max_duties
    and chain.size - flights_flown(network, chain) <= rules.max_deadheads
    and report_to_release(network, duty) <= rules.max_duty
    and flying(network, duty) <= rules.max_duty_flying
    and flights_flown(network, duty) <= rules.max_duty_flights
}

spec fn report_to_release(network: Network, leg_ids: [LegId]) -> Int {
  (last_leg(network, leg_ids).arrives + network.rules.release)
    - (first_leg(network, leg_ids).departs - network.rules.report)
}

pub spec fn flying(network: Network, leg_ids: [LegId]) -> Int {
  leg_ids.sum(leg_id => {
    leg = network.leg(leg_id)
    if leg.is_ridden { 0 } else { leg.arrives - leg.departs }
  })
}

pub spec fn flights_flown(network: Network, leg_ids: [LegId]) -> Int {
  leg_ids.count(leg_id => not network.leg(leg_id).is_ridden)
}

// The legs since the last rest.
pub spec fn last_duty(network: Network, chain: [LegId]) -> [LegId] {
  claim result.is_empty() == chain.is_empty() and result.last() == chain.last()

  last = chain.last() else return []
  earlier = chain[..chain.size - 1]
  if begins_duty(network, earlier, last) { [last] } else { last_duty(network, earlier) + [last] }
}

pub spec fn duty_count(network: Network, chain: [LegId]) -> Int {
  claim result >= min(chain.size, 1)

  last = chain.last() else return 0
  earlier = chain[..chain.size - 1]
  duty_count(network, earlier) + Int(begins_duty(network, earlier, last))
}

pub spec fn begins_duty(network: Network, chain: [LegId], next: Int) -> Bool {
  chain.is_empty() or is_rest(network.rules, last_leg(network, chain), network.leg(next))
}

// There's a rest before the chain's last leg.
pub spec fn follows_a_rest(network: Network, chain: [LegId]) -> Bool {
  chain.size > 1
    and is_rest(network.rules, network.leg(chain[chain.size - 2]), last_leg(network, chain))
}

pub spec fn first_leg(network: Network, chain: [LegId]) -> Leg { network.leg(chain.first() else 0) }

pub spec fn last_leg(network: Network, chain: [LegId]) -> Leg { network.leg(chain.last() else 0) }

// Whatever the rules are, an allowable trip leaves a base and ends there. Each leg leaves from
// where the one before it landed, and not until it has. So no leg is in a trip twice. Its crew
// flies at least one, and rides no more than max_deadheads.
pub proof fn trips_can_be_flown(network: Network, trip: [LegId]) {
  require is_allowable(network, trip)

  spec legs = trip.map(leg_id => network.leg(leg_id))
  claim every leg_id in trip { leg_id < network.legs.size }
  claim legs[0].from < network.rules.bases.size and legs[legs.size - 1].to == legs[0].from
  claim every i in 1..legs.size {
    legs[i].from == legs[i - 1].to and legs[i].departs >= legs[i - 1].arrives
  }

  claim trip.all_distinct(leg_id => leg_id)
  claim any leg in legs { not leg.is_ridden }
  claim trip.count(leg_id => network.leg(leg_id).is_ridden) <= network.rules.max_deadheads

  chains_run_forward(network, trip)
}

pub proof fn chains_run_forward(network: Network, chain: [LegId]) {
  require keeps_rules(network, chain)
  claim chain.is_empty() or first_leg(network, chain).from < network.rules.bases.size
  claim every leg_id in chain { leg_id < network.legs.size }
  claim every i in 1..chain.size { network.leg(chain[i]).from == network.leg(chain[i - 1]).to }
  claim every j in 0..chain.size {
    every i in 0..j {
      network.leg(chain[i]).arrives <= network.leg(chain[j]).departs
    }
  }

  if chain.size > 0 { chains_run_forward(network, chain[..chain.size - 1]) }
}

pub proof fn beginnings_keep_rules(network: Network, chain: [LegId], rest: [LegId]) {
  require keeps_rules(network, chain + rest)
  decreases rest.size
  claim keeps_rules(network, chain)

  if rest.size > 0 { beginnings_keep_rules(network, chain, rest[..rest.size - 1]) }
}
