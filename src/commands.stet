// What each command prints.
import cores
import io
import ./census { Census, Sizes }
import ./listing
import ./walk { Tree }

pub type OutputLost = closed | failed(Text)

pub fn count(tree: Tree, sizes: Sizes) {
  var census = Census(tree, sizes)
  while not census.is_complete() { _ = census.next_pages(tree) }
  write_summary(tree, census)
}

pub fn list(tree: Tree, sizes: Sizes) {
  var census = Census(tree, sizes)
  while not census.is_complete() {
    // The fold runs only a few pages ahead of the one that's being written, so a slow reader holds
    // the search back and doesn't fill the memory.
    _ = cores.fold(
      census.next_pages(tree),
      :in_order,
      0,
      page => listing.page_text(tree, page),
      (edit _, take text) => write(text),
    )
  }

  write_summary(tree, census)
}

pub fn get(tree: Tree, sizes: Sizes, numbers: [listing.TripNumber]) {
  write(listing.fetch(tree, sizes, numbers))
}

fn write_summary(tree: Tree, census: Census) {
  var summary = "trips {census.trips}\n"
  for flight in census.uncovered(tree) {
    summary.add("uncovered {tree.network.flights[flight].name}\n")
  }

  write(summary)
}

fn write(bytes: [u8]) {
  io.write_stdout(bytes) catch e {
    fail if e.reason is :closed { OutputLost.closed } else { OutputLost.failed(e.unquoted()) }
  }
}
