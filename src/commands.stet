// What each command prints.
import io
import ./census { Census, Sizes }
import ./fetching
import ./listing
import ./numbering { all_trips }
import ./pages { Totals }
import ./shared_tree { SharedTree }
import ./spelling { is_summary, line_of, summary_text }
import ./walk { Tree }

pub type OutputLost = closed | failed(Text)

// The count would reach the largest Int.
pub data TooManyTrips {}

pub fn count(tree: Tree, sizes: Sizes) {
  claim (fails TooManyTrips) == (all_trips(tree.network).size >= Int.max_value())
  claim if succeeds {
    io.printed() is some(text) and is_summary(tree.network, text)
  }

  var census = Census(tree, sizes)
  while not census.is_over() { _ = census.next_pages(tree) }

  // A census that's over has the count, and the covered flights.
  proof census.is_complete(tree.network)
  if census.trips == Int.max_value() { fail TooManyTrips {} }
  write(summary(tree, Totals { trips: census.trips, covered: census.covered }))
}

pub fn list(take tree: Tree) {
  claim before write(text) {
    spelling.is_in_listing(tree.network, text) or is_summary(tree.network, text)
  }

  claim if succeeds {
    any write(text) returned _ { is_summary(tree.network, text) }
  }

  shared = SharedTree(tree)
  totals = listing.list(shared, listing.Sizes {}, text => write(text))
  write(summary(shared.tree, totals))
}

pub fn get(tree: Tree, sizes: Sizes, numbers: [fetching.TripNumber]) {
  claim (fails fetching.NoSuchTrip)
    == any number in numbers { number > all_trips(tree.network).size }
  claim if fails fetching.NoSuchTrip(_) { write never called }
  claim if succeeds {
    io.printed() == numbers.flat_map(number => line_of(tree.network, number))
  }

  write(fetching.fetch(tree, sizes, numbers))
}

fn summary(tree: Tree, totals: Totals) -> List<u8> {
  proved require totals.are_of(tree.network)
  claim is_summary(tree.network, result)

  uncovered = tree.network.all_but(totals.covered)
  var text = "trips {totals.trips}\n".into_bytes()
  for done, flight in uncovered {
    invariant text == summary_text(tree.network, uncovered[..done])

    text.extend("uncovered ")
    text.extend(tree.network.name_of(flight))
    text.push('\n')
  }

  text
}

fn write(bytes: [u8]) {
  io.write_stdout(bytes) catch e {
    fail if e.reason is :closed { OutputLost.closed } else { OutputLost.failed(e.unquoted()) }
  }
}
