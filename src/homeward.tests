import random
import ./model { Flight }

test "a sliding best is the best of its range, however the range moves" (seed: u64) {
  var rng = random.new(seed)
  prospects = List.filled_by(12, _ => Prospect {
    this_duty: ThisDuty { lands: rng.below(99), flying: rng.below(99), flights: rng.below(99) },
    later: Later { lands: rng.below(99), rests: rng.below(99) },
    rides: rng.below(99),
  })

  var sliding = SlidingBest {}
  for _ in 0..40 {
    start = rng.between(0, 12)
    end = rng.between(start, 12)
    var expected = hopeless
    for each in prospects[start..end] { expected = best(expected, each) }
    range = LegRange { start: u32(start), end: u32(end) }
    found = sliding.move_to(range, i => prospects[i], proof_only(prospects))
    expect found == expected
  }
}

test "a need that's too large to store doesn't rule out a trip" {
  wait = each(65_533, 65_534, 65_535, 65_536, 1_000_000)
  flights: List<Flight> = [
    Flight { name: "out", from: "A", to: "B", departs: -10, arrives: 0 },
    Flight { name: "home", from: "B", to: "A", departs: 1, arrives: wait },
  ]
  rules = Rules { bases: ["A"], min_rest: each(0, 5), max_trip: wait + 10 }
  after_out = outlooks(model.network_of(flights, rules))[0][0]
  left = Allowance.for_trip(rules, -10).after_leg(-10, 0)
  expect after_out.allows_connection(0, left) != after_out.allows_rest(0, left)
}
