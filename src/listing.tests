import ./census { Census, Sizes }
import ./model
import ./network { Network }

type Few = Int where 1 <= it <= 6

test "the pages make up the model's listing, however the work is divided" (
  seed: u64,
  round_pieces: Few,
  piece_nodes: Few,
  page_trips: Few,
) {
  model.each_airline(seed, airline => {
    tree = Tree(Network(airline.flights, airline.rules))
    var census = Census(tree, Sizes { round_pieces, piece_nodes, page_trips }), text = List<u8>()
    while not census.is_complete() {
      for page in census.next_pages(tree) { text.append(page_text(tree, page)) }
    }

    expect text.utf8_lossy() == airline.numbered_lines().join("")
  })
}
