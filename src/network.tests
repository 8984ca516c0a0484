import ./model

test "no flight is lost or changed, and each airport has one number" (seed: u64) {
  model.each_airline(seed, airline => {
    network = model.network_of(airline.flights, airline.rules)
    by_name = Map.of(airline.flights, flight => (flight.name, flight))
    names = List.filled_by(network.legs.size, leg_id => model.name_of(network, u32(leg_id)))
    words = List.filled_by(network.legs.size, leg_id => model.word_for(network, u32(leg_id)))
    flown = airline.flights.filter(flight => flight.deadhead != :only).map(flight => flight.name)
    ridden =
      airline.flights.filter(flight => flight.deadhead != :no).map(flight => "{flight.name},dh")
    expect words.sorted() == (flown + ridden).sorted()

    var numbers = Map<Text, Airport>()
    for base in 0..airline.rules.bases.size { numbers[network.base_name(u32(base))] = u32(base) }
    for i, leg in network.legs {
      flight = by_name[names[i]]
      expect (leg.departs, leg.arrives) == (flight.departs, flight.arrives)
      expect numbers.get_or_insert(flight.from, leg.from) == leg.from
      expect numbers.get_or_insert(flight.to, leg.to) == leg.to
    }

    expect Set.of(numbers.values()).size == numbers.size
  })
}
