import random
import ./helpers { Few, shuttle_tree }
import ./model

test "a fetched trip is the model's, however the work is divided" (
  seed: u64,
  round_pieces: Few,
  piece_nodes: Few,
  page_trips: Few,
) {
  var rng = random.new(seed)
  sizes = CensusSizes { round_pieces, piece_nodes, page_trips }
  model.each_airline(seed, airline => {
    tree = airline.tree()
    lines = airline.numbered_lines()
    trips = lines.size
    expect fetch(tree, sizes, [trips + 1]) fails NoSuchTrip { number: trips + 1, trips }
    if trips == 0 { return }

    var numbers: List<TripNumber> = [trips, 1, 1]
    for _ in 0..5 { numbers.push(rng.between(1, trips)) }
    expect fetch(tree, sizes, numbers).utf8_lossy() == numbers.map(n => lines[n - 1]).join("")
  })
}

test "an early trip is fetched from a tree that's too large ever to count" {
  tree = shuttle_tree(60)
  expect fetch(tree, CensusSizes { round_pieces: 2, piece_nodes: 50 }, [2]).utf8_lossy()
    == "2 A S0 S1 S2 S3\n"
}
