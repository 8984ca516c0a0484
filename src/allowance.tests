fn loose() -> Rules { Rules { bases: [], report: 60, release: 15, min_rest: 600 } }

test "a duty runs from report to release, and may end on the limit" {
  fresh = Allowance.for_trip(Rules { ..loose(), max_duty: 175 }, 1000)
  expect fresh.covers(1000, 1100) and not fresh.covers(1000, 1101)
}

test "a rest renews the duty's limits, but not the trip's" {
  rules = Rules { ..loose(), max_duty_flying: 100, max_duty_flights: 2, max_trip: 1075 }
  tired = Allowance.for_trip(rules, 0).after_leg(0, 70)
  expect tired.covers(100, 130) and not tired.covers(100, 131)
  expect not tired.after_leg(100, 110).covers(120, 121)

  rested = tired.after_rest(rules, 901)
  expect rested.covers(901, 1000) and not rested.covers(901, 1001)
}

test "the last duty can't be followed by another" {
  rules = Rules { ..loose(), max_duties: 2 }
  second = Allowance.for_trip(rules, 0).after_rest(rules, 1000)
  expect second.covers(1000, 1001) and not second.after_rest(rules, 2000).covers(2000, 2001)
}

test "a ride needs no flying time, and a rest doesn't give it back" {
  rules = Rules { ..loose(), max_duty_flying: 70, max_duty_flights: 1, max_deadheads: 1 }
  tired = Allowance.for_trip(rules, 0).after_leg(0, 70)
  expect tired.covers(100, 300, is_ridden: true) and not tired.covers(100, 101)

  rested = tired.after_leg(100, 300, is_ridden: true).after_rest(rules, 1000)
  expect rested.covers(1000, 1070) and not rested.covers(1000, 1001, is_ridden: true)
}

test "a rest runs from release to report" {
  rules = Rules { ..loose(), min_connection: 30, max_rest: 700 }
  expect connection_window(rules) == Window { shortest: 30, longest: 674 }
  expect rest_window(rules) == Window { shortest: 675, longest: 775 }
}
