// Finds trips by their numbers, and turns a page of them into text.
import bitset { BitSet }
import ./allowable
import ./counter { Counter }
import ./network { Airport, LegId, Network }
import ./numbering { Span, all_trips, is_taken, is_node, span_for, trips_before }
import ./search { Search, trips_to }
import ./spelling { listing_of }
import ./split { Stretch }
import ./walk { Node, Tree }
import ./writer { Writer }

// Consecutive trips that one thread can write. They're found again by searching on from `start`.
pub data Page { first_number: Int, trips: Int, start: Node }

pub inline fn Page.has(self, number: Int) -> Bool { 0 <= number - @first_number < @trips }

// Its trips all exist, and its first number is that of the first trip from its start.
pub spec fn Page.is_in(self, network: Network) -> Bool {
  is_node(network, @start)
    and trips_before(network, @start) == @first_number - 1
    and 1 <= @trips <= all_trips(network).size - (@first_number - 1)
}

// The pages follow one another, and have the trips after number `before`, up to number `last`.
pub spec fn are_pages(network: Network, pages: [Page], before: Int, last: Int) -> Bool {
  (if pages.last() is some(page) { page.last_number() } else { before }) == last
    and every i, page in pages {
      page.is_in(network)
        and page.first_number == 1 + if i == 0 { before } else { pages[i - 1].last_number() }
    }
}

pub spec fn Page.last_number(self) -> Int { @first_number + @trips - 1 }

// Cuts the tree into pages, by counting their trips. A page takes small subtrees whole, and large
// ones are split among pages.
pub type Pager {
  search: Search,
  counter: Counter,
  pub readonly is_finished: Bool = false,
  pub readonly skipped: Int = 0,  // This many trips come before where it started.
}

pub spec fn Pager.is_in(self, network: Network) -> Bool {
  @counter.is_sound(network)
    and (@counter.way.skipped == @skipped or (@is_finished and @counter.trips == 0))
    and if @is_finished { @counter.way.path.is_empty() } else { @search.is_at(network, @counter) }
}

// This many trips come before the next page.
pub spec fn Pager.passed(self) -> Int { @skipped + @counter.trips }

// Its pages will have these trips, once it has finished.
pub spec fn Pager.span(self, network: Network) -> Span {
  Span {
    first: @skipped,
    end: if @is_finished { @passed() } else { trips_to(network, @search.stop) },
  }
}

pub proof fn Pager.stays_in_span(self, network: Network) {
  require @is_in(network)
  claim @span(network).first <= @passed() <= @span(network).end

  if @is_finished { return }
  @search.is_at_a_node(network, @counter)
  (path, stop) = (@search.path(), @search.stop)
  if stop.size > 0 { numbering.places_are_in_order(network, path, stop, 0) }
}

// `patience` ends a page early where its trips are slow to count. With a base, the pages have only
// that base's trips, and `before` is the number that earlier bases have.
pub fn Pager.new(tree: Tree, patience: Int, base: Airport? = none, before: Int = 0) -> Pager {
  proved require before == span_for(tree.network, base).first
  claim result.is_in(tree.network) and result.passed() == before
  claim result.span(tree.network) == span_for(tree.network, base)

  var search = Search(tree, patience)
  stretch = Stretch.starting_with(tree, tree.network.first_legs(base))
    else return Pager { search, counter: Counter(tree, [], 0), is_finished: true, skipped: before }
  var counter = Counter(tree, stretch.start, 0)
  search.go_to(tree, edit counter, stretch.start, stretch.stop)
  Pager { search, counter, skipped: before }
}

pub fn Pager.at(tree: Tree, page: Page) -> Pager {
  proved require page.is_in(tree.network)
  claim result.is_in(tree.network)
    and not result.is_finished
    and result.passed() == page.first_number - 1

  var search = Search(tree), counter = Counter(tree, page.start, 0)
  search.go_to(tree, edit counter, page.start, none)
  Pager { search, counter, skipped: page.first_number - 1 }
}

// Returns the number of trips that come before the next page.
pub fn Pager.trips(self) -> Int { @skipped + @counter.trips }

// Tests whether a next trip's number wouldn't fit in an Int.
pub fn Pager.is_out_of_numbers(self) -> Bool { @trips() == Int.max_value() }

pub data Totals { trips: Int, covered: BitSet }

// It has the number of trips in the span, and exactly the legs that they have.
pub spec fn Totals.are_of(self, network: Network, span: Span) -> Bool {
  @trips == span.end - span.first and every leg_id: LegId {
    @covered.has(leg_id) == is_taken(network, leg_id, span.first, span.end)
  }
}

// These are those of all its pages, once it has finished.
pub fn Pager.totals(self) -> Totals {
  claim every network: Network {
    if @is_in(network) and @is_finished { result.are_of(network, @span(network)) }
  }

  Totals { trips: @counter.trips, covered: @counter.covered }
}

// Returns the next page, which has from one trip up to this many.
pub fn Pager.next(edit self, tree: Tree, most_trips: Int) -> Page? {
  require most_trips >= 1
  proved require @is_in(tree.network)
  claim @is_in(tree.network) and @span(tree.network) == (old self).span(tree.network)

  // Each page starts where the last one ended, and they run to the end of its span.
  claim if result is some(page) {
    page.is_in(tree.network)
      and page.first_number == (old self).passed() + 1
      and @passed() == (old self).passed() + page.trips
      and @passed() <= @span(tree.network).end
  } else {
    (@is_finished or @passed() == Int.max_value()) and @passed() == (old self).passed()
  }

  if @is_finished or @is_out_of_numbers() { return none }

  proof @search.is_at_a_node(tree.network, @counter)
  (before, start) = (@trips(), @search.node())
  @allow(tree, @counter.trips + min(most_trips, Int.max_value() - before))
  loop {
    pause = @search.run(tree, edit @counter)
    @is_finished = pause is :finished
    if @is_finished { @search.abandon(tree, edit @counter) }
    proof @stays_in_span(tree.network)
    trips = @trips() - before
    if trips > 0 and pause is not :at_start {
      return Page { first_number: before + 1, trips, start }
    }

    if @is_finished { return none }
  }
}

// Moves on to a trip that's known to exist, and returns a page of just that one.
pub fn Pager.skip_to(edit self, tree: Tree, number: Int) -> Page {
  require number > @trips()
  proved require @is_in(tree.network) and not @is_finished
  claim @is_in(tree.network) and not @is_finished
  claim result.is_in(tree.network) and result.first_number == number and result.trips == 1

  @allow(tree, number - 1 - @skipped)
  loop {
    match @search.run(tree, edit @counter) {
      :at_start | :overran => {}
      :at_trip => break
      :finished => panic("the trip was counted by the same search")
    }
  }

  proof {
    @search.is_at_a_node(tree.network, @counter)
    numbering.visit_node(tree.network, @search.path())
  }

  Page { first_number: number, trips: 1, start: @search.node() }
}

// Lets the counter go on to this many trips.
fn Pager.allow(edit self, tree: Tree, most: Int) {
  proved require @is_in(tree.network) and not @is_finished and most >= @counter.trips
  claim @is_in(tree.network) and @counter.most == most and @counter.trips == old @counter.trips

  @counter.most = most
}

// Writes pages. It's quickest with one that's near the last.
pub type Scribe { search: Search, writer: Writer }

// All that it remembers is from this network.
pub spec fn Scribe.is_for(self, network: Network) -> Bool {
  @writer.is_sound(network) and @search.remembers(network, @writer)
}

// It has written the lines up to number `written`, and its page ends with number `last`.
pub spec fn Scribe.is_writing(self, network: Network, last: Int) -> Bool {
  @is_for(network)
    and @written() + @writer.trips_left == last
    and (@written() == last or (@search.is_at(network, @writer) and @search.stop.is_empty()))
}

pub spec fn Scribe.written(self) -> Int { @writer.last_number }

pub fn Scribe.last_number(self) -> Int { @writer.last_number }

// Its text has the lines after this number.
pub spec fn Scribe.before_text(self) -> Int { @writer.before_text }

pub fn Scribe.new(tree: Tree) -> Scribe {
  claim result.is_for(tree.network)

  Scribe { search: Search(tree), writer: Writer() }
}

pub fn Scribe.begin(edit self, tree: Tree, page: Page) {
  proved require @is_for(tree.network) and page.is_in(tree.network)
  claim @written() == page.first_number - 1 and @is_writing(tree.network, @written() + page.trips)

  @writer.begin_page(page.first_number, page.trips)
  @search.go_to(tree, edit @writer, page.start, none)
}

pub fn Scribe.is_done(self) -> Bool { @writer.trips_left == 0 }

// Writes the page's next lines, and stops soon after they come to this many bytes.
pub fn Scribe.write_next(edit self, tree: Tree, enough_text: Int) {
  spec last = old @writer.last_number + old @writer.trips_left
  proved require @is_writing(tree.network, last)
  claim @is_writing(tree.network, last) and @before_text() == (old self).written() <= @written()
  claim if enough_text == Int.max_value() { @written() == last }

  @writer.begin_text(enough_text)
  while not @is_done() {
    match @search.run(tree, edit @writer) {
      :at_start | :overran => {}
      :at_trip => return
      :finished => if not @is_done() { panic("a page's trips were counted by the same search") }
    }
  }
}

pub fn Scribe.lines(self) -> [u8] {
  claim every network: Network {
    if @is_for(network) { result == listing_of(network, @before_text(), @written()) }
  }

  @writer.written()
}

// Returns the buffer that starts with those lines, and takes another to write over.
pub fn Scribe.swap_buffer(edit self, tree: Tree, take buffer: List<u8>) -> List<u8> {
  proved require @is_for(tree.network)
  claim @is_for(tree.network)
    and listing_of(tree.network, (old self).before_text(), (old self).written())
      .is_prefix_of(result)

  @writer.swap_buffer(buffer)
}
