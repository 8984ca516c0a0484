// What a search has to allow for. Its loop is compiled once for each mode, so that a timetable
// doesn't pay for rides that it doesn't have, or for extra levels that its memo will never need.
//
// Search.run passes the mode as a constant, and each function that takes one is inline, so testing
// it costs nothing there. Code outside that loop passes Tree.mode().
//
// - `has_rides` is whether the timetable has any. It always agrees with the tree.
// - `uses_extra_levels` is whether the memo may add them. That can only affect the time.
pub table Mode | has_rides: Bool | uses_extra_levels: Bool {
  with_rides   | true            | true
  no_rides     | false           | true
  plain        | false           | false
}
