// Why crews that share a cell have the same subtree.
part of memo

// A crew that has this many rests left can't use them up before its deadline.
spec fn has_rests_to_spare(network: Network, landed: Crew) -> Bool {
  opaque
  now = network.leg(landed.leg_id).arrives
  every leg in network.legs {
    if leg.arrives <= landed.trip_deadline {
      leg.arrives - now < (landed.rests + 1) * rest_and_leg(network.rules)
    }
  }
}

// The least time from one landing to the next, with a rest between them.
spec fn rest_and_leg(rules: Rules) -> Int {
  max(rules.min_connection, rules.release + rules.min_rest + rules.report) + 1
}

spec fn can_never_run_out(network: Network) -> Bool {
  min(search_horizon(network.rules), network.span)
    < network.rules.max_duties * rest_and_leg(network.rules)
}

proof fn rests_take_time(network: Network, chain: [LegId]) {
  require chain.size > 0, keeps_rules(network, chain[..chain.size - 1])
  require allowable.may_add(network, chain[..chain.size - 1], chain[chain.size - 1])
  decreases chain.size
  claim (duty_count(network, chain) - 1) * rest_and_leg(network.rules)
    <= last_leg(network, chain).arrives - first_leg(network, chain).departs

  if chain.size > 1 { rests_take_time(network, chain[..chain.size - 1]) }
}

proof fn real_crews_have_rests_to_spare(network: Network, landed: Crew, chain: [LegId]) {
  require can_never_run_out(network), landed.came_by(network, chain)
  claim has_rests_to_spare(network, landed)

  rests_take_time(network, chain)
  allowable.chains_run_forward(network, chain[..chain.size - 1])
}

spec fn has_rides_for_any_trip(network: Network) -> Bool {
  network.rules.max_deadheads >= min(search_horizon(network.rules), network.span)
}

// It has a ride left for each minute until the last landing that it could make.
spec fn has_rides_to_spare(network: Network, landed: Crew) -> Bool {
  opaque
  now = network.leg(landed.leg_id).arrives
  every leg in network.legs {
    if leg.arrives <= landed.trip_deadline { leg.arrives - now <= landed.rides }
  }
}

proof fn legs_take_time(network: Network, chain: [LegId]) {
  require chain.size > 0, keeps_rules(network, chain[..chain.size - 1])
  require allowable.may_add(network, chain[..chain.size - 1], chain[chain.size - 1])
  decreases chain.size
  claim chain.size <= last_leg(network, chain).arrives - first_leg(network, chain).departs

  if chain.size > 1 { legs_take_time(network, chain[..chain.size - 1]) }
}

proof fn real_crews_have_rides_to_spare(network: Network, landed: Crew, chain: [LegId]) {
  require has_rides_for_any_trip(network), landed.came_by(network, chain)
  claim has_rides_to_spare(network, landed)

  legs_take_time(network, chain)
  allowable.chains_run_forward(network, chain[..chain.size - 1])
}

// The crews have the same rests and rides left, or else so many that it makes no difference.
spec fn have_like_reserves(network: Network, a: Crew, b: Crew) -> Bool {
  (a.rests == b.rests or (has_rests_to_spare(network, a) and has_rests_to_spare(network, b)))
    and (a.rides == b.rides or (has_rides_to_spare(network, a) and has_rides_to_spare(network, b)))
}

proof fn like_crews_get_home_alike(network: Network, a: Crew, b: Crew, way: [LegId]) {
  require 0 <= a.leg_id < network.legs.size,
    b == Crew { ..a, rests: b.rests, rides: b.rides },
    have_like_reserves(network, a, b)
  decreases way.size
  claim a.gets_home(network, way) == b.gets_home(network, way)

  if a == b { return }
  if way.size > 0 and a.may_take(network, way[0]) {
    like_crews_get_home_alike(network, a.after(network, way[0]), b.after(network, way[0]), way[1..])
  }
}

// Neither can connect, so it doesn't matter what they have left of this duty.
proof fn tired_crews_get_home_alike(network: Network, a: Crew, b: Crew, way: [LegId]) {
  require 0 <= a.leg_id < network.legs.size, 0 <= a.base <= u32.max_value()
  require a.base == b.base, a.leg_id == b.leg_id, a.trip_deadline == b.trip_deadline
  require a.has_flown == b.has_flown
  require have_like_reserves(network, a, b), must_end_duty(network, a), must_end_duty(network, b)
  claim a.gets_home(network, way) == b.gets_home(network, way)

  if way.size == 0 or not a.may_take(network, way[0]) { return }
  (next_a, next_b) = (a.after(network, way[0]), b.after(network, way[0]))
  if a.rests_before(network, way[0]) {
    like_crews_get_home_alike(network, next_a, next_b, way[1..])
  }
}

proof fn sharers_get_home_alike(
  network: Network,
  scope: Scope,
  key: Key,
  a: Arrival,
  b: Arrival,
  way: [LegId],
) {
  require scope.suits(network), scope.lets_write(a.crew.rests, key)
  require scope.files_under(network, a, key), scope.files_under(network, b, key)
  claim is_allowable(network, a.chain + way) == is_allowable(network, b.chain + way)

  // Each crew's allowance stands for the legs that it came by.
  crew.allowance_is_exact(network, a.crew, a.chain, way)

  // So does this one's, though its legs may be quite different.
  crew.allowance_is_exact(network, b.crew, b.chain, way)
  crew.real_crews_are_plausible(network, a.crew, a.chain)
  crew.real_crews_are_plausible(network, b.crew, b.chain)

  // If they share a level but have different rests left, neither can run out.
  if can_never_run_out(network) {
    real_crews_have_rests_to_spare(network, a.crew, a.chain)
    real_crews_have_rests_to_spare(network, b.crew, b.chain)
  }

  if has_rides_for_any_trip(network) {
    real_crews_have_rides_to_spare(network, a.crew, a.chain)
    real_crews_have_rides_to_spare(network, b.crew, b.chain)
  }

  prove have_like_reserves(network, a.crew, b.crew)
  prove a.crew.has_flown == b.crew.has_flown
  if key.place is :last {
    tired_crews_get_home_alike(network, a.crew, b.crew, way)
  } else {
    rested_crews_are_fresh(network, a.crew, a.chain)
    rested_crews_are_fresh(network, b.crew, b.chain)  // So they differ only in their reserves.
    like_crews_get_home_alike(network, a.crew, b.crew, way)
  }
}

proof fn rested_crews_are_fresh(network: Network, landed: Crew, chain: [LegId]) {
  require landed.came_by(network, chain), follows_a_rest(network, chain)
  claim landed == Crew.fresh(
    network,
    landed.base,
    landed.leg_id,
    landed.trip_deadline,
    landed.rests,
    landed.rides + Int(network.leg(landed.leg_id).is_ridden),
    landed.has_flown,
  )
}

proof fn keys_are_in_rows(row: Row, levels: Int, place: Place, level: Int) {
  require 0 <= level < levels, row.legs.start <= row.legs.end
  decreases levels

  spec before = (2 * level + Int(place is :last)) * (row.legs.end - row.legs.start)
  claim before >= 0
    and are_cells_for(
      row.keys_up_to(levels),
      before - row.legs.start,
      row.legs,
      place,
      level,
      row.history,
    )

  if level < levels - 1 { keys_are_in_rows(row, levels - 1, place, level) }
}
