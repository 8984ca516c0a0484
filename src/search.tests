import random
import ./counter { Counter }
import ./helpers { Few }
import ./model
import ./rules { Rules, no_time_limit }

fn nodes_of(tree: Tree) -> List<Node> {
  var nodes = List<Node>()
  helpers.each_node(tree, walk => nodes.push(walk.node()))
  nodes
}

fn is_trip(tree: Tree, node: Node) -> Bool {
  legs = node.map(leg_id => tree.network.legs[leg_id])
  legs[legs.size - 1].to == legs[0].from and legs.any(leg => not leg.is_ridden)
}

// Returns the trip that the counter refused, or none if the search finished.
fn Search.run_to_trip(edit self, tree: Tree, edit counter: Counter) -> Node? {
  loop {
    match @run(tree, edit counter) {
      :at_start | :overran => {}
      :at_trip => return @node()
      :finished => return none
    }
  }
}

test "it pauses at the trips that a plain walk comes to" (seed: u64, stride: Few, patience: Few) {
  model.each_airline(seed, airline => {
    tree = airline.tree()
    nodes = nodes_of(tree)
    if nodes.is_empty() { return }

    trips = nodes.filter(node => is_trip(tree, node))
    var search = Search(tree, patience), counter = Counter(tree, nodes[0], 0)
    search.go_to(tree, edit counter, nodes[0], none)
    while search.run_to_trip(tree, edit counter) is some(trip) {
      expect trip == trips[counter.trips]
      counter.most += stride
    }

    expect counter.trips == trips.size
  })
}

test "between any two nodes, it finds a plain walk's trips and their flights" (seed: u64) {
  var rng = random.new(seed)
  model.each_airline(seed, airline => {
    tree = airline.tree()
    nodes = nodes_of(tree)
    if nodes.is_empty() { return }

    start = rng.below(nodes.size)
    stop = rng.between(start + 1, nodes.size)
    trips = nodes[start..stop].filter(node => is_trip(tree, node))
    var search = Search(tree), counter = Counter(tree, nodes[start], Int.max_value())
    search.go_to(tree, edit counter, nodes[start], nodes.get(stop))
    expect search.run_to_trip(tree, edit counter) is none
    search.abandon(tree, edit counter)
    expect counter.trips == trips.size
    expect Set.of(counter.covered.list().map(leg_id => u32(leg_id))) == Set.of(trips.flatten())
  })
}

fn count_shuttle(count: Int, max_duties: Int, cells: Int = 0) -> Int {
  rules = Rules { bases: ["A"], at_base: :rest, min_rest: 0, max_rest: 2, max_duties }
  tree = model.tree_of(model.shuttle(count), rules)
  var search = Search(tree), counter = Counter(tree, [0], Int.max_value())
  search.memo = Memo(tree.network, cells)
  search.go_to(tree, edit counter, [0], none)
  expect search.run_to_trip(tree, edit counter) is none
  counter.trips
}

// Each flight is a duty, and is followed by the next flight or the one two after that.
fn shuttle_trips(count: Int, max_duties: Int) -> Int {
  var ending_with = List.filled_by(2 * count, n => Int(n % 2 == 0)), trips = 0
  for _ in 1..min(max_duties, 2 * count) {
    before = copy ending_with
    ending_with =
      List.filled_by(2 * count, n => (before.get(n - 1) else 0) + (before.get(n - 3) else 0))
    for n in 1..2 * count by 2 { trips += ending_with[n] }
  }

  trips
}

test "trips with more rests than a memo has room for are counted too" {
  max_duties = each(15, 16, 17, 18, 19, 20, 22, 1000)
  expect count_shuttle(13, max_duties, each(0, 1000, 10_000)) == shuttle_trips(13, max_duties)
}

test "trips that are far too many to visit are counted" {
  expect count_shuttle(50, 1000) == shuttle_trips(50, 1000) and shuttle_trips(50, 1000) > 1 << 50
}

fn finishes_within(nodes: Int, tree: Tree, memo_cells: Int? = none) -> Bool {
  first = tree.first_node() else return true
  var search = Search(tree, 100), counter = Counter(tree, first, Int.max_value())
  if memo_cells is some(cells) { search.memo = Memo(tree.network, cells) }
  search.go_to(tree, edit counter, first, none)
  while search.nodes <= nodes and search.run(tree, edit counter) is not :finished {}
  search.nodes <= nodes
}

test "a generous max_duties doesn't stop the search from remembering" {
  rules = Rules { bases: ["A"], at_base: :rest, min_rest: 0, max_duties: 40 }
  expect finishes_within(10_000, model.tree_of(model.shuttle(40), rules))
}

type UpTo80 = Int where 1 <= it <= 80

// Each flight is a duty here. A max_trip can give each of the 40 first flights its own deadline.
test "a duty is searched once for each deadline and number of rests left" (
  max_duties: UpTo80,
  max_trip: UpTo80?,
) {
  var rules = Rules { bases: ["A"], at_base: :rest, min_rest: 0, max_duties }, deadlines = 1
  if max_trip is some(minutes) { (rules.max_trip, deadlines) = (minutes, 40) }
  tree = model.tree_of(model.shuttle(40), rules)
  expect finishes_within(deadlines * max_duties * (max_trip else 80), tree)
}

// Each flight is a duty here, and crews may have to ride all but the last of them.
test "a duty is searched once for each number of rides, before and after a crew has flown" (
  max_deadheads: UpTo80?,
  is_ours: Bool,
) {
  var flights = model.shuttle(18), rules = Rules { bases: ["A"], at_base: :rest, min_rest: 0 }
  for edit flight in flights[..35] {
    flight.deadhead = if is_ours { :yes } else { :only }
  }

  if max_deadheads is some(rides) { rules.max_deadheads = rides }
  tree = model.tree_of(flights, rules)
  expect finishes_within(2 * ((max_deadheads else 0) + 2) * tree.network.legs.size, tree)
}

type UpTo3 = Int where 0 <= it <= 3

// A memo with few cells stands for a large timetable. Each flight is a duty here.
test "no max_duties makes a duty be searched over and over, however few levels fit" (
  max_duties: UpTo80,
  max_trip: UpTo80?,
  max_deadheads: UpTo3,
  levels_that_fit: UpTo80,
) {
  var flights = model.shuttle(30), deadlines = 1
  var rules = Rules { bases: ["A"], at_base: :rest, min_rest: 0, max_duties, max_deadheads }
  for edit flight in flights { flight.deadhead = :yes }
  if max_trip is some(minutes) { (rules.max_trip, deadlines) = (minutes, 30) }

  tree = model.tree_of(flights, rules)
  legs = tree.network.legs.size
  subtrees = deadlines * max_duties * 2 * (max_deadheads + 1) * legs
  expect finishes_within(3 * subtrees, tree, 2 * legs * levels_that_fit)
}

fn Search.count_from(edit self, tree: Tree, first: Node) -> Int {
  var counter = Counter(tree, first, Int.max_value())
  @go_to(tree, edit counter, first, none)
  expect @run_to_trip(tree, edit counter) is none
  counter.trips
}

test "extra levels give the same count as a memo that has room for them all" (
  max_duties: UpTo80,
  max_trip: UpTo80,
  max_deadheads: UpTo3,
) {
  flights = model.shuttle(20).map(flight => model.Flight { ..flight, deadhead: :yes })
  rules = Rules {
    bases: ["A", "B"],
    at_base: :rest,
    min_rest: 0,
    max_duties,
    max_trip,
    max_deadheads,
  }

  tree = model.tree_of(flights, rules)
  var roomy = Search(tree), cramped = Search(tree)
  cramped.memo = Memo(tree.network, 0)
  expect cramped.count_from(tree, [0]) == roomy.count_from(tree, [0])
}

// Each flight has just one that can follow it.
test "a memo doesn't grow with max_duties if no work is repeated" {
  rules = Rules { bases: ["A"], at_base: :rest, min_rest: 0, max_rest: 0, max_duties: 200 }
  tree = model.tree_of(model.shuttle(200), rules)
  var search = Search(tree)
  search.memo = Memo(tree.network, 0)
  expect search.count_from(tree, [0]) == 15_050
  expect search.memo.cells.size == 2 * 17 * 400
}

// Returns the number of trips, and of the nodes that were visited to count them.
fn trips_and_work(flights: [model.Flight], rules: Rules) -> (Int, Int) {
  tree = model.tree_of(flights, rules)
  first = tree.first_node() else return (0, 0)
  var search = Search(tree)
  trips = search.count_from(tree, first)
  (trips, search.nodes)
}

test "a max_trip that the other rules already keep makes no more work" (seed: u64, spare: u8) {
  set_time_limit(120s)
  model.Airline { flights, rules: drawn } = model.busy_airline(seed).with_rides(seed)
  rules = each(drawn, Rules { ..drawn, max_duties: 1, max_rest: no_time_limit })
  var longest = rules.max_duty
  for _ in 1..rules.max_duties { longest += rules.max_rest + rules.max_duty }

  expect trips_and_work(flights, Rules { ..rules, max_trip: longest + spare })
    == trips_and_work(flights, Rules { ..rules, max_trip: no_time_limit })
}
