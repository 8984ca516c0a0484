import ./model

type UpTo200 = Int where 1 <= it <= 200

test "a memo's extra levels stay within its cells" (
  max_duties: UpTo200,
  max_trip: UpTo200,
  deadline: UpTo200,
  cells: u16,
) {
  rules = Rules { bases: ["A"], min_rest: 0, max_duties, max_trip }
  network = model.network_of(model.shuttle(100), rules)
  var memo = Memo(network, cells)
  memo.reset(0, deadline)
  level = 2
    * (memo.row(network, 0, only_flown).legs.size() + memo.row(network, 1, only_flown).legs.size())
  expect memo.cells.size <= max(least_levels * level, Int(cells)) + level
}
