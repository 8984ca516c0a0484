// What each command prints.
import bitset { BitSet }
import io
import ./census { Census, Sizes }
import ./fetching
import ./listing
import ./walk { Tree }

pub type OutputLost = closed | failed(Text)

// The count would reach the largest Int.
pub data TooManyTrips {}

pub fn count(tree: Tree, sizes: Sizes) {
  var census = Census(tree, sizes)
  while not census.is_over() { _ = census.next_pages(tree) }
  if census.trips == Int.max_value() { fail TooManyTrips {} }
  write_summary(tree, census.trips, census.covered)
}

pub fn list(tree: Tree) {
  totals = listing.list(tree, listing.Sizes {}, text => write(text))
  write_summary(tree, totals.trips, totals.covered)
}

pub fn get(tree: Tree, sizes: Sizes, numbers: [fetching.TripNumber]) {
  write(fetching.fetch(tree, sizes, numbers))
}

fn write_summary(tree: Tree, trips: Int, covered: BitSet) {
  var summary = "trips {trips}\n".into_bytes()
  for flight in tree.network.all_but(covered) {
    summary.extend("uncovered ")
    summary.extend(tree.network.name_of(flight))
    summary.push('\n')
  }

  write(summary)
}

fn write(bytes: [u8]) {
  io.write_stdout(bytes) catch e {
    fail if e.reason is :closed { OutputLost.closed } else { OutputLost.failed(e.unquoted()) }
  }
}
