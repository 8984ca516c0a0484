// Why grouping and sorting the legs loses none of them.
part of network

spec fn count_from(legs: [Leg], airport: Int) -> Int { legs.count(leg => leg.from == airport) }
spec fn count_before(legs: [Leg], airport: Int) -> Int { legs.count(leg => leg.from < airport) }

proof fn next_airport(legs: [Leg], airport: Int) {
  claim count_before(legs, airport + 1) == count_before(legs, airport) + count_from(legs, airport)
}

// The first `done` of all the legs are at the start of their airports' ranges, and the rest of each
// range is vacant.
spec fn are_placed(all: [Leg], done: Int, legs: [Leg], departures: [LegRange]) -> Bool {
  opaque
  0 <= done <= all.size
    and legs.size == all.size
    and (every leg: Leg {
      leg == vacant or legs.count_of(leg) == all[..done].count_of(leg)
    })
    and every a, there in departures {
      there.start == count_before(all, a)
        and there.end == there.start + count_from(all[..done], a)
        and every i, leg in legs {
          if there.start <= i < count_before(all, a + 1) {
            if i < there.end { leg.from == a and leg != vacant } else { leg == vacant }
          }
        }
    }
}

proof fn place_one(all: [Leg], done: Int, legs: [Leg], departures: [LegRange]) {
  require 0 <= done < all.size, all[done].from < departures.size, all[done] != vacant
  require are_placed(all, done, legs, departures)

  spec from = all[done].from
  spec there = departures[from]
  claim there.end < legs.size
  claim if there.end < u32.max_value() {
    are_placed(
      all,
      done + 1,
      legs.with_item_at(there.end, all[done]),
      departures.with_item_at(from, LegRange { ..there, end: there.end + 1 }),
    )
  }

  next_airport(all, from)
  prove every a in 0..from { count_before(all, a + 1) <= there.start }
}

proof fn range_of(all: [Leg], i: Int, airports: Int) {
  require 0 <= airports, 0 <= i < count_before(all, airports)
  decreases airports
  claim any a in 0..airports { count_before(all, a) <= i < count_before(all, a + 1) }

  if airports > 0 and i < count_before(all, airports - 1) { range_of(all, i, airports - 1) }
}

proof fn all_placed(all: [Leg], legs: [Leg], departures: [LegRange]) {
  require are_placed(all, all.size, legs, departures)
  require every leg in all { leg.from < departures.size and leg != vacant }
  claim is_permutation(legs, all) and is_grouped(legs, departures)

  prove every a, there in departures { there.end == count_before(all, a + 1) }

  prove every i, leg in legs {
    leg != vacant
      and leg.from < departures.size
      and count_before(all, leg.from) <= i < count_before(all, leg.from + 1)
  } by {
    range_of(all, i, departures.size)
  }

  prove every a, there in departures {
    every i, leg in legs {
      (i < there.start) == (leg.from < a) and (i < there.end) == (leg.from <= a)
    }
  }
}

pub proof fn Network.airports_are_together(self, leg_id: Int) {
  require 0 <= leg_id < @legs.size
  claim every later in leg_id..@legs.size { @legs[leg_id].from <= @legs[later].from }
  claim every later in leg_id + 1..@legs.size { @legs[leg_id + 1].from <= @legs[later].from }

  prove every i in 0..@legs.size { i >= @departures[@legs[i].from].start }
}
