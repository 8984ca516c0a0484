// Why the ways home are never too gloomy.
part of homeward

pub spec fn Outlook.lets_connect(self, arrives: Int, crew: Crew) -> Bool {
  (@duty_minutes != no_way
      and arrives + @duty_minutes <= crew.duty_deadline
      and @duty_flying <= crew.flying
      and @duty_flights <= crew.flights)
    or (@later_minutes != no_way
      and arrives + @later_minutes <= crew.trip_deadline
      and @later_rests <= crew.rests)
}

pub spec fn Outlook.lets_rest(self, arrives: Int, crew: Crew) -> Bool {
  @resting_minutes != no_way
    and arrives + @resting_minutes <= crew.trip_deadline
    and @resting_rests <= crew.rests
}

spec fn Prospect.is_as_good_as(self, other: Prospect) -> Bool {
  @this_duty.lands <= other.this_duty.lands
    and @this_duty.flying <= other.this_duty.flying
    and @this_duty.flights <= other.this_duty.flights
    and @later.lands <= other.later.lands
    and @later.rests <= other.later.rests
    and @rides <= other.rides
}

// The crew has just taken the prospect's leg, and had enough for the prospect before it.
spec fn Prospect.is_open_to(self, network: Network, crew: Crew) -> Bool {
  leg = network.leg(crew.leg_id)
  (flying, flights) = if leg.is_ridden { (0, 0) } else { (leg.arrives - leg.departs, 1) }
  @rides <= crew.rides + Int(leg.is_ridden)
    and ((@this_duty.lands <= crew.duty_deadline
        and @this_duty.flying <= crew.flying + flying
        and @this_duty.flights <= crew.flights + flights)
      or (@later.lands <= crew.trip_deadline and @later.rests <= crew.rests))
}

// No need is above what the prospects give.
spec fn Outlook.reflects(self, arrives: Int, connecting: Prospect, resting: Prospect) -> Bool {
  says_by(@duty_minutes, arrives, connecting.this_duty.lands)
    and @duty_flying <= connecting.this_duty.flying
    and @duty_flights <= connecting.this_duty.flights
    and says_by(@later_minutes, arrives, connecting.later.lands)
    and @later_rests <= connecting.later.rests
    and says_by(@resting_minutes, arrives, min(resting.this_duty.lands, resting.later.lands))
    and @resting_rests
      <= if resting.this_duty.lands < out_of_reach { 1 } else { resting.later.rests + 1 }
    and @rides <= min(connecting.rides, resting.rides)
}

spec fn says_by(minutes: Need, now: Int, lands: Int) -> Bool {
  if lands >= out_of_reach { return minutes == no_way }
  lands - now >= out_of_reach or (minutes != no_way and now + minutes <= lands)
}

spec fn is_latest_first(order: [u32], network: Network) -> Bool {
  (every leg_id in order { leg_id < network.legs.size })
    and (every leg_id in 0..network.legs.size { order.has(u32(leg_id)) })
    and order.sorted((a, b) => network.leg(a).arrives > network.leg(b).arrives)
}

spec fn SlidingBest.end(self) -> Int { @middle + @from_middle.size }

spec fn SlidingBest.is_best_of(self, prospects: [Prospect]) -> Bool {
  0 <= @start <= @middle
    and @end() <= prospects.size
    and @before_middle.later.rests >= 0
    and (every leg_id in @start..@middle { @before_middle.is_as_good_as(prospects[leg_id]) })
    and every i, bound in @from_middle {
      bound.later.rests >= 0
        and every leg_id in @middle..@middle + i + 1 { bound.is_as_good_as(prospects[leg_id]) }
    }
}

// Each leg's prospect, going by the outlooks that are known so far.
spec fn prospects_in(network: Network, base: Airport, known: [Outlook]) -> [Prospect] {
  opaque

  claim result.size == network.legs.size
  claim every leg_id, each in result {
    each == prospect(network.rules, base, network.legs[leg_id], known.get(leg_id) else Outlook {})
  }

  range_list(0, network.legs.size).map(
    leg_id => prospect(network.rules, base, network.leg(leg_id), known.get(leg_id) else Outlook {})
  )
}

// It has only read legs that land after now, whose outlooks won't change.
spec fn SlidingBest.is_current(self, network: Network, prospects: [Prospect], now: Int) -> Bool {
  @is_best_of(prospects) and every leg_id in @start..@end() { network.leg(leg_id).arrives > now }
}

// A hopeful outlook after a leg gives a hopeful prospect before it.
proof fn prospect_is_hopeful(
  network: Network,
  base: Airport,
  after: Outlook,
  crew: Crew,
  way: [LegId],
) {
  require crew.base == base,
    0 <= crew.leg_id < network.legs.size,
    after.is_hopeful(network, base, crew.leg_id)
  require crew.is_plausible(network), crew.gets_home(network, way)
  claim prospect(network.rules, base, network.leg(crew.leg_id), after).is_open_to(network, crew)

  // The leg's own outlook is hopeful, so it lets the crew start on this way.
  if way.size > 0 {
    prove Attempt { crew, way }.succeeds_in(network)
    prove after.lets_take(network, crew, way[0]) by {
      unfold after.is_hopeful(network, base, crew.leg_id)
    }
  }
}

proof fn outlook_is_hopeful(
  network: Network,
  base: Airport,
  leg_id: Int,
  known: [Outlook],
  connecting: Prospect,
  resting: Prospect,
  after: Outlook,
) {
  spec leg = network.leg(leg_id)

  require 0 <= leg_id < network.legs.size, known.size == network.legs.size
  require after.reflects(leg.arrives, connecting, resting)
  require every next, later in network.legs {
    (if later.arrives > leg.arrives { known[next].is_hopeful(network, base, next) })
      and (if leg.connections_for(base, network.rules).has(next) {
        connecting.is_as_good_as(prospects_in(network, base, known)[next])
      })
      and (if leg.after_rest_for(base, network.rules).has(next) {
        resting.is_as_good_as(prospects_in(network, base, known)[next])
      })
  }

  claim after.is_hopeful(network, base, leg_id)

  prove every attempt: Attempt {
    if attempt.crew.base == base
        and attempt.crew.leg_id == leg_id
        and attempt.succeeds_in(network) {
      after.lets_take(network, attempt.crew, attempt.way[0])
    }
  } by {
    next = attempt.way[0]
    later = attempt.crew.after(network, next)
    links_follow_the_rules(network, attempt.crew)  // So the next leg's prospect was considered.

    // The next leg lands later, so its outlook is already known to be hopeful.
    prospect_is_hopeful(network, base, known[next], later, attempt.way[1..])
  }
}

// The search drops no chain that leads to an allowable trip.
pub proof fn pruning_is_safe(
  network: Network,
  outlooks: [List<Outlook>],
  crew: Crew,
  chain: [LegId],
  way: [LegId],
) {
  require are_sound(outlooks, network), crew.came_by(network, chain), way.size > 0
  claim if allowable.is_allowable(network, chain + way) {
    outlooks[crew.base][crew.leg_id].lets_take(network, crew, way[0])
  }

  allowance_is_exact(network, crew, chain, way)
  real_crews_are_plausible(network, crew, chain)
}
