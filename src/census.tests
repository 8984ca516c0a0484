import random
import ./helpers { Few, shuttle_tree }
import ./model
import ./rules { Rules }

test "the count and the uncovered flights are the model's, however the work is divided" (
  seed: u64,
  round_pieces: Few,
  piece_nodes: Few,
  page_trips: Few,
) {
  model.each_airline(seed, airline => {
    tree = airline.tree()
    var census = Census(tree, CensusSizes { round_pieces, piece_nodes, page_trips })
    while not census.is_over() { _ = census.next_pages(tree) }
    expect census.trips == airline.trips().size
    expect tree.network.uncovered_in_order(census.covered)
        .map(leg_id => model.name_of(tree.network, leg_id))
      == airline.uncovered_names()
  })
}

test "a count can stop at any first flight, and go on from there" (
  seed: u64,
  round_pieces: Few,
  piece_nodes: Few,
  stride: Few,
) {
  model.each_airline(seed, airline => {
    tree = airline.tree()
    trips = trips_in(tree)
    var census = Census.empty(CensusSizes { round_pieces, piece_nodes })
    for until in 0..tree.network.legs.size by stride {
      census.count_until(tree, u32(until))
      expect census.trips == trips.count(trip => trip[0] < until)
    }

    census.count_until(tree, tree.network.all_legs().end)
    expect census.trips == trips.size
    expect tree.network.uncovered_in_order(census.covered)
        .map(leg_id => model.name_of(tree.network, leg_id))
      == airline.uncovered_names()
  })
}

fn trips_in(tree: Tree) -> List<Node> {
  var trips = List<Node>()
  helpers.each_trip(tree, walk => trips.push(walk.node()))
  trips
}

// This stands in for the worst estimates, by making a piece of all that's below each first flight.
test "pieces that overrun are cut again, and later ones wait for their numbers" {
  tree = shuttle_tree(7)
  var census = Census(tree, CensusSizes { round_pieces: each(1, 3), piece_nodes: 4, page_trips: 3 })
  census.jobs = List.filled_by(7, n => {
    :piece(Stretch { start: [u32(n)], stop: if n < 6 { [u32(n + 1)] } else { none } })
  })

  var pages = census.next_pages(tree)
  expect census.jobs[0] is :uncut(_) and census.jobs[1] is :counted(_)
  while not census.is_over() { pages.append(census.next_pages(tree)) }

  trips = trips_in(tree)
  expect trips.size == 609 and census.trips == 609
  var number = 1
  for page in pages {
    expect page.first_number == number and page.start <= trips[number - 1]
    expect number == 1 or trips[number - 2] < page.start
    number += page.trips
  }

  expect number == 610
}

test "a tree that's too large ever to finish is numbered in little space" {
  tree = shuttle_tree(60)
  var census = Census(tree, CensusSizes { round_pieces: 4, piece_nodes: 50, page_trips: 10 })
  for _ in 0..30 {
    expect not census.next_pages(tree).is_empty()
    expect census.jobs.size < 40
  }
}

test "while many pieces wait for an earlier one, only that one is worked on" {
  tree = shuttle_tree(7)
  var census = Census(tree, CensusSizes { round_pieces: 100, piece_nodes: 10_000 })
  waiting = Job.counted(Tally { pages: [], covered: BitSet.new(), overrun: none })
  census.jobs = [:uncut(Stretch { start: [0], stop: [1] })]
  census.jobs.grow_by(400, waiting)
  census.jobs.push(:uncut(Stretch { start: [1], stop: none }))

  census.cut_pieces(tree)
  expect census.jobs[0] is :piece(_) and census.jobs[401] is :uncut(_)
}

fn tree_by_day(flights_by_day: [Int]) -> Tree {
  rules = Rules { bases: ["A"], min_rest: 600, at_base: :rest }
  model.tree_of(model.shuttle_by_day(flights_by_day), rules)
}

test "a busy first day doesn't make a count go through the later days trip by trip" {
  tree = tree_by_day([14].list() + List.filled(40, 1))
  var census = Census(tree, CensusSizes { round_pieces: 4, piece_nodes: 20 })
  for _ in 0..50 {
    if not census.is_over() { _ = census.next_pages(tree) }
  }

  expect census.trips == 139_583_862_444 and census.is_over()
}

// Each piece has to fill a memo of its own, so some work is repeated. But how much mustn't depend
// on the number of trips, which here can be billions of times the number of nodes.
test "dividing a count costs at most a fixed multiple of one search" (
  seed: u64,
  round_pieces: Few,
  piece_nodes: Few,
) {
  var rng = random.new(seed), flights_by_day = List.filled(rng.between(1, 30), 1)
  for _ in 0..3 {
    flights_by_day[rng.below(flights_by_day.size)] = rng.between(2, 14)
  }

  tree = tree_by_day(flights_by_day)
  undivided = CensusSizes { round_pieces: 1, piece_nodes: 1 << 40 }
  whole = count(tree, Stretch { start: [0], stop: none }, undivided, Int.max_value())

  var census = Census(tree, CensusSizes { round_pieces, piece_nodes })
  while not census.is_over() {
    _ = census.next_pages(tree)
    expect 0 < census.nodes <= 16 * round_pieces * whole.nodes
  }

  expect census.trips == whole.pages.sum(page => page.trips)
}
