// What each command prints. The footer of `list` and `count` is the number of trips, and then the
// uncovered flights.
import io
import ./census { Census, CensusSizes, TooManyTrips }
import ./fetching
import ./listing { ListingSizes }
import ./network { Airport, Network }
import ./numbering { all_trips, count_for, span_for }
import ./pages { Totals }
import ./shared_tree { SharedTree }
import ./spelling { is_in_listing, is_footer, line_of, footer_text }
import ./walk { Tree }

pub type OutputLost = closed | failed(Text)

// A base's listing had begun before there turned out to be too many trips.
pub data CutShort {}

pub fn count(tree: Tree, sizes: CensusSizes) {
  claim (fails TooManyTrips) == (all_trips(tree.network).size >= Int.max_value())
  claim if succeeds {
    io.printed() is some(text) and is_footer(tree.network, all_trips(tree.network).size, text)
  }

  totals = finish(tree, Census.empty(sizes))
  write(footer(tree, totals.trips, totals))
}

pub fn count_base(tree: Tree, sizes: CensusSizes, base: Airport) {
  claim (fails TooManyTrips) == (all_trips(tree.network).size >= Int.max_value())
  claim if fails TooManyTrips(_) { write never called }
  claim if succeeds {
    io.printed() is some(text) and is_footer(tree.network, count_for(tree.network, base), text)
  }

  write(base_footer(tree, census_before(tree, sizes, base), base))
}

pub fn list(take tree: Tree) {
  claim before write(text) {
    is_in_listing(tree.network, span_for(tree.network, none), text)
      or is_footer(tree.network, all_trips(tree.network).size, text)
  }

  claim if succeeds {
    any write(text) returned _ { is_footer(tree.network, all_trips(tree.network).size, text) }
  }

  shared = SharedTree(tree)
  totals = write_lines(shared, 0)
  write(footer(shared.tree, totals.trips, totals))
}

// Each trip keeps the number that `list` and `get` give it, so the earlier bases are counted first.
// The rest of the count waits until the lines are out.
pub fn list_base(take tree: Tree, sizes: CensusSizes, base: Airport) {
  claim before write(text) {
    is_in_listing(tree.network, span_for(tree.network, base), text)
      or is_footer(tree.network, count_for(tree.network, base), text)
  }

  claim if succeeds {
    any write(text) returned _ { is_footer(tree.network, count_for(tree.network, base), text) }
  }

  claim if fails TooManyTrips(_) { write never called }
  claim if (fails TooManyTrips) or (fails CutShort) {
    all_trips(tree.network).size >= Int.max_value()
  }

  census = census_before(tree, sizes, base)
  proof numbering.each_base_has_a_span(tree.network, base)
  if census.trips == Int.max_value() { fail TooManyTrips {} }

  shared = SharedTree(tree, base)
  last_lines = {
    _ = write_lines(shared, census.trips)
    base_footer(shared.tree, census, base)
  } catch TooManyTrips(_) {
    fail CutShort {}
  }

  write(last_lines)
}

pub fn get(tree: Tree, sizes: CensusSizes, numbers: [fetching.TripNumber]) {
  claim (fails fetching.NoSuchTrip)
    == any number in numbers { number > all_trips(tree.network).size }
  claim if fails fetching.NoSuchTrip(_) { write never called }
  claim if succeeds {
    io.printed() == numbers.flat_map(number => line_of(tree.network, number))
  }

  write(fetching.fetch(tree, sizes, numbers))
}

fn write_lines(shared: Frozen<SharedTree>, skipped: Int) -> Totals {
  proved require skipped == shared.span().first
  claim before write(text) { is_in_listing(shared.tree.network, shared.span(), text) }
  claim if succeeds { result.are_of(shared.tree.network, shared.span()) }
  claim if fails TooManyTrips(_) { shared.span().end >= Int.max_value() }

  listing.list(shared, ListingSizes {}, skipped, text => write(text))
}

// Counts the trips of the bases that come before this one.
fn census_before(tree: Tree, sizes: CensusSizes, base: Airport) -> Census {
  claim is_before(tree.network, result, base)

  var census = Census.empty(sizes)
  census.count_until(tree, tree.network.departures[base].start)
  census
}

spec fn is_paused(network: Network, census: Census) -> Bool {
  census.is_in(network) and census.is_over() and census.enough == Int.max_value()
}

spec fn is_before(network: Network, census: Census, base: Airport) -> Bool {
  is_paused(network, census)
    and census.until == network.departures.get(base)?.start
    and census.trips == min(span_for(network, base).first, Int.max_value())
}

// Goes on from `census_before`. It counts the later bases too, since their trips cover flights.
fn base_footer(tree: Tree, take census: Census, base: Airport) -> List<u8> {
  proved require is_before(tree.network, census, base)
  claim fails == (all_trips(tree.network).size >= Int.max_value())
  claim if succeeds {
    is_footer(tree.network, count_for(tree.network, base), result)
  }

  before = census.trips
  census.count_until(tree, tree.network.departures[base].end)
  trips = census.trips - before
  proof numbering.each_base_has_a_span(tree.network, base)
  footer(tree, trips, finish(tree, census))
}

// Counts the rest of the tree.
fn finish(tree: Tree, take census: Census) -> Totals {
  proved require is_paused(tree.network, census)
  claim fails == (all_trips(tree.network).size >= Int.max_value())
  claim if succeeds { result.are_of(tree.network, span_for(tree.network, none)) }

  census.count_until(tree, tree.network.all_legs().end)

  // A census that's over has the count, and the covered legs.
  proof census.is_complete(tree.network)
  if census.trips == Int.max_value() { fail TooManyTrips {} }
  Totals { trips: census.trips, covered: census.covered }
}

fn footer(tree: Tree, trips: Int, totals: Totals) -> List<u8> {
  proved require totals.are_of(tree.network, span_for(tree.network, none))
  claim is_footer(tree.network, trips, result)

  uncovered = tree.network.uncovered_in_order(totals.covered)
  var text = "trips {trips}\n".into_bytes()
  for done, leg_id in uncovered {
    invariant text == footer_text(tree.network, trips, uncovered[..done])

    text.extend("uncovered ")
    text.extend(tree.network.name_of(leg_id))
    text.push('\n')
  }

  text
}

fn write(bytes: [u8]) {
  io.write_stdout(bytes) catch e {
    fail if e.reason is :closed { OutputLost.closed } else { OutputLost.failed(e.unquoted()) }
  }
}
