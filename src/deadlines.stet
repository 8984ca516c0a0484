// The time by which the search has a trip's last leg land.
//
// Crews share a memo only if they have the same deadline, and the real one that max_trip sets is
// different for each time of departure. So where the other rules already keep every trip within
// max_trip, crews are given more time than they could use, and that slack is rounded off.
//
// That's safe in both directions:
// - It lets in no trip, since there's slack only when no trip could break max_trip.
// - It rules out no trip, since rounding takes away no more than the slack.
//
// crew.is_fair_deadline states those two bounds, and crew.allowance_is_exact proves them enough.
import ./rules { Minutes, Rules, no_time_limit }
import ./timetable { Time }

// No allowable trip is longer than this, from its first report to its last release.
pub inline fn longest_allowable_trip(rules: Rules) -> Minutes {
  claim never panics

  Int(min(all_duties_and_rests(rules), i128(rules.max_trip)))
}

// The search looks no further than this from a trip's first report. It's the longest allowable trip
// and the slack, so it isn't a rule, and may be above max_trip or below it. More slack would let
// more crews share a memo, but each memo has to have room for all the legs within the horizon.
pub inline fn search_horizon(rules: Rules) -> Minutes {
  claim never panics

  if all_duties_and_rests(rules) > i128(rules.max_trip) { return rules.max_trip }
  min(2 * longest_allowable_trip(rules), no_time_limit)
}

// The deadline at the horizon, for a trip whose first leg leaves at `departs`.
pub inline fn unrounded(rules: Rules, departs: Time) -> Int {
  departs - rules.report + search_horizon(rules) - rules.release
}

// The same, brought forward to a time that crews who leave over several days may have in common.
pub inline fn rounded(rules: Rules, departs: Time) -> Int {
  claim departs - rules.report + longest_allowable_trip(rules) - rules.release
    <= result
    <= unrounded(rules, departs)

  slack = search_horizon(rules) - longest_allowable_trip(rules)
  deadline = unrounded(rules, departs)
  deadline - deadline.floor_mod(slack + 1)
}

// The length of as many duties as a trip may have, and the rests between them, each at its limit.
inline fn all_duties_and_rests(rules: Rules) -> i128 {
  claim never panics

  i128(rules.max_duties - 1) * i128(rules.max_duty + rules.max_rest) + i128(rules.max_duty)
}
