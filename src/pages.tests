import ./helpers
import ./model

// Visits every node, and spells out each line.
fn plain_listing(tree: Tree) -> Text {
  var text = "", number = 0
  helpers.each_trip(tree, walk => {
    number += 1
    text.add("{number} {tree.network.base_name(walk.base)}")
    for step in walk.steps {
      text.add(if step.follows_rest { " | " } else { " " })
      text.add(model.word_for(tree.network, step.leg_id))
    }

    text.add("\n")
  })

  text
}

test "a busy airline's pages are a plain walk's lines" (seed: u64) {
  airline = each(model.busy_airline(seed), model.busy_airline(seed).with_rides(seed))
  tree = airline.tree()
  (page_trips, enough_text) = [(1 << 20, 1 << 20), (150, 1 << 20), (1 << 20, 3000)][seed % 3]
  var pager = Pager(tree, 1000), scribe = Scribe(tree), text = List<u8>()
  while pager.next(tree, page_trips) is some(page) {
    scribe.begin(tree, page)
    while not scribe.is_done() {
      scribe.write_next(tree, enough_text)
      text.extend(scribe.lines())
    }
  }

  expect text.utf8_lossy() == plain_listing(tree)
}

test "some busy airlines have thousands of trips" {
  counts = List.filled_by(30, seed => {
    airline = model.busy_airline(u64(seed))
    tree = airline.tree()
    var pager = Pager(tree, 1000)
    while pager.next(tree, 1 << 20) is not none {}
    pager.totals().trips
  })

  expect counts.count(n => n > 2000) >= 3 and counts.count(n => n > 300) >= 15
}
