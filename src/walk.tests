import ./model

fn trip_texts(network: Network) -> List<Text> {
  var texts = List<Text>()
  var walk = Walk.first(network) else return texts
  loop {
    if walk.is_trip(network) {
      words = walk.steps.map(step => {
        (if step.follows_rest { "| " } else { "" }) + network.flights[step.flight].name
      })

      texts.push(words.join(" "))
    }

    if not walk.advance(network) { return texts }
  }
}

test "it finds the model's trips, in the model's order" (seed: u64) {
  model.each_airline(seed, airline => {
    expect trip_texts(Network(airline.flights, airline.rules)) == airline.trip_texts()
  })
}

test "the order of the timetable's rows doesn't matter" (seed: u64) {
  model.each_airline(seed, airline => {
    expect trip_texts(Network(airline.flights.reversed(), airline.rules))
      == trip_texts(Network(airline.flights, airline.rules))
  })
}
