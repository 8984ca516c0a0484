// Finds trips by their numbers, and turns a page of them into text.
import bitset { BitSet }
import ./counter { Counter }
import ./search { Search }
import ./walk { Node, Tree }
import ./writer { Writer }

// Consecutive trips that one thread can write. They're found again by searching on from `start`.
pub data Page { first_number: Int, trips: Int, start: Node }

pub inline fn Page.has(self, number: Int) -> Bool { 0 <= number - @first_number < @trips }

// Cuts the tree into pages, by counting their trips. A page takes small subtrees whole, and large
// ones are split among pages.
pub type Pager {
  search: Search,
  counter: Counter,
  pub readonly is_finished: Bool = false,
  trips_before: Int = 0,
}

// `patience` ends a page early where its trips are slow to count.
pub fn Pager.new(tree: Tree, patience: Int) -> Pager {
  var search = Search(tree, patience), counter = Counter(0)
  first = tree.start_from(0) else return Pager { search, counter, is_finished: true }
  search.go_to(tree, edit counter, [first.flight], none)
  Pager { search, counter }
}

pub fn Pager.at(tree: Tree, page: Page) -> Pager {
  var search = Search(tree), counter = Counter(0)
  search.go_to(tree, edit counter, page.start, none)
  Pager { search, counter, trips_before: page.first_number - 1 }
}

// Returns the number of trips that come before the next page.
fn Pager.trips(self) -> Int { @trips_before + @counter.trips }

pub data Totals { trips: Int, covered: BitSet }

// These are the whole tree's once there's no next page.
pub fn Pager.totals(self) -> Totals { Totals { trips: @trips(), covered: @counter.covered } }

// Returns the next page, which has from one trip up to this many.
pub fn Pager.next(edit self, tree: Tree, most_trips: Int) -> Page? {
  if @is_finished { return none }

  (before, start) = (@trips(), @search.node())
  @counter.most = @counter.trips + most_trips
  loop {
    pause = @search.run(tree, edit @counter)
    @is_finished = pause is :finished
    trips = @trips() - before
    if trips > 0 and pause is not :at_start {
      return Page { first_number: before + 1, trips, start }
    }

    if @is_finished { return none }
  }
}

// Moves on to a trip that's known to exist, and returns a page of just that one.
pub fn Pager.skip_to(edit self, tree: Tree, number: Int) -> Page {
  require number > @trips()

  @counter.most = number - 1 - @trips_before
  loop {
    match @search.run(tree, edit @counter) {
      :at_start | :overran => {}
      :at_trip => return Page { first_number: number, trips: 1, start: @search.node() }
      :finished => panic("the trip was counted by the same search")
    }
  }
}

// Writes pages. It's quickest with one that's near the last.
pub type Scribe { search: Search, writer: Writer }

pub fn Scribe.new(tree: Tree) -> Scribe { Scribe { search: Search(tree), writer: Writer() } }

pub fn Scribe.begin(edit self, tree: Tree, page: Page) {
  @writer.begin_page(page.first_number, page.trips)
  @search.go_to(tree, edit @writer, page.start, none)
}

pub fn Scribe.is_done(self) -> Bool { @writer.trips_left == 0 }

// Writes the page's next lines, and stops soon after they come to this many bytes.
pub fn Scribe.write_next(edit self, tree: Tree, enough_text: Int) {
  @writer.begin_text(enough_text)
  while not @is_done() {
    match @search.run(tree, edit @writer) {
      :at_start | :overran => {}
      :at_trip => return
      :finished => if not @is_done() { panic("a page's trips were counted by the same search") }
    }
  }
}

pub fn Scribe.lines(self) -> [u8] { @writer.written() }

// Returns the buffer that starts with those lines, and takes another to write over.
pub fn Scribe.swap_buffer(edit self, take buffer: List<u8>) -> List<u8> {
  @writer.swap_buffer(buffer)
}
