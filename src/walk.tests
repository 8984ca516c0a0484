import ./helpers
import ./rules { Rules }
import ./model { Flight }

fn trip_texts(tree: Tree) -> List<Text> {
  var texts = List<Text>()
  helpers.each_trip(tree, walk => {
    words = walk.steps.map(step => {
      (if step.follows_rest { "| " } else { "" }) + model.word_for(tree.network, step.leg_id)
    })

    texts.push(words.join(" "))
  })

  texts
}

test "it finds the model's trips, in the model's order" (seed: u64) {
  model.each_airline(seed, airline => { expect trip_texts(airline.tree()) == airline.trip_texts() })
}

test "the order of the timetable's rows doesn't matter" (seed: u64) {
  model.each_airline(seed, airline => {
    expect trip_texts(model.tree_of(airline.flights.reversed(), airline.rules))
      == trip_texts(airline.tree())
  })
}

test "with max_deadheads = 0, the trips are those of our own flights alone" (seed: u64) {
  model.each_airline(seed, airline => {
    ours = airline.flights
      .filter(flight => flight.deadhead != :only)
      .map(flight => Flight { ..flight, deadhead: :no })
    expect trip_texts(model.tree_of(airline.flights, Rules { ..airline.rules, max_deadheads: 0 }))
      == trip_texts(model.tree_of(ours, airline.rules))
  })
}

test "a walk can be taken up at any node" (seed: u64) {
  airline = model.random_airline(seed)
  tree = airline.tree()
  helpers.each_node(tree, walk => { expect Walk.at(tree, walk.node()) == walk })
}

// A crew can leave A at 0, shuttle between B and C in some 2^50 ways, and fly home from B at 1010.
fn maze() -> List<Flight> {
  var flights: List<Flight> = [
    Flight { name: "out", from: "A", to: "B", departs: 0, arrives: 5 },
    Flight { name: "home", from: "B", to: "A", departs: 1010, arrives: 1020 },
  ]
  for n in 1..100 {
    flights.push(Flight { name: "b{n}", from: "B", to: "C", departs: 10 * n, arrives: 10 * n + 5 })
    flights.push(Flight { name: "c{n}", from: "C", to: "B", departs: 10 * n, arrives: 10 * n + 5 })
  }

  flights
}

test "a sequence that can't get home in time is dropped at once" {
  one_duty = Rules { bases: ["A"], min_rest: 2000 }
  short_rests = Rules { ..one_duty, min_rest: 10, max_rest: 20 }
  expect model.tree_of(maze(), each(one_duty, short_rests)).first_node() is not none

  too_strict = each(
    Rules { ..one_duty, max_trip: 1019 },
    Rules { ..one_duty, max_duty: 1019 },
    Rules { ..one_duty, max_connection: 10, max_duty_flights: 50 },
    Rules { ..one_duty, max_connection: 10, max_duty_flying: 250 },
    Rules { ..short_rests, max_trip: 1019 },
    Rules { ..short_rests, min_connection: 10, max_duties: 20 },
  )
  expect model.tree_of(maze(), too_strict).first_node() is none
}

test "a sequence that has too few rides left to get home is dropped at once" {
  var flights = maze()
  for edit flight in flights[..2] { flight.deadhead = :only }
  rules = Rules { bases: ["A"], min_rest: each(10, 2000), max_deadheads: each(1, 2) }
  expect (model.tree_of(flights, rules).first_node() is none) == (rules.max_deadheads == 1)
}

test "it finds the model's trips if max_trip is about what the other rules allow" (seed: u64) {
  set_time_limit(120s)
  spare = each(-10, -1, 0, 1)
  model.each_airline(seed, drawn => {
    var rules = Rules { ..drawn.rules, max_rest: drawn.rules.min_rest + 10, max_duties: 2 }
    rules.max_duty = rules.report + 30 + rules.release
    rules.max_trip = rules.max_duty + rules.max_rest + rules.max_duty + spare
    expect trip_texts(model.tree_of(drawn.flights, rules))
      == model.Airline { ..drawn, rules }.trip_texts()
  })
}
