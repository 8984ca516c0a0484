// Finds trips by their numbers, and turns a page of them into text.
import bitset { BitSet }
import ./counter { Counter }
import ./search { Search }
import ./walk { Node, Tree }
import ./writer { Writer }

// Consecutive trips that one thread can write. They're found again by searching on from `start`.
pub data Page { first_number: Int, trips: Int, start: Node }

pub inline fn Page.has(self, number: Int) -> Bool { 0 <= number - @first_number < @trips }

// Cuts the tree into pages, by counting their trips. A page takes small subtrees whole, and large
// ones are split among pages.
pub type Pager { search: Search, counter: Counter, trips_before: Int, is_finished: Bool }

// `patience` ends a page early where its trips are slow to count.
pub fn Pager.new(tree: Tree, patience: Int) -> Pager {
  var pager = Pager {
    search: Search(tree, patience),
    counter: Counter(0),
    trips_before: 0,
    is_finished: true,
  }

  if tree.start_from(0) is some(first) { pager.go_to(tree, 1, [first.flight]) }
  pager
}

fn Pager.go_to(edit self, tree: Tree, number: Int, node: Node) {
  @search.go_to(tree, edit @counter, node, none)
  (@trips_before, @is_finished) = (number - 1 - @counter.trips, false)
}

// Returns the number of trips that come before the next page.
fn Pager.trips(self) -> Int { @trips_before + @counter.trips }

pub data Totals { trips: Int, covered: BitSet }

// These are the whole tree's once there's no next page.
pub fn Pager.totals(self) -> Totals { Totals { trips: @trips(), covered: @counter.covered } }

// Returns the next page, which has from one trip up to this many.
pub fn Pager.next(edit self, tree: Tree, most_trips: Int) -> Page? {
  if @is_finished { return none }

  (before, start) = (@trips(), @search.node())
  @counter.most = @counter.trips + most_trips
  loop {
    pause = @search.run(tree, edit @counter)
    @is_finished = pause is :finished
    trips = @trips() - before
    if trips > 0 and pause is not :at_start {
      return Page { first_number: before + 1, trips, start }
    }

    if @is_finished { return none }
  }
}

// Writes pages. It's quickest with one that's near the last.
pub type Scribe { search: Search, writer: Writer }

pub fn Scribe.new(tree: Tree) -> Scribe { Scribe { search: Search(tree), writer: Writer() } }

pub fn Scribe.begin(edit self, tree: Tree, page: Page) {
  @writer.begin_page(page.first_number, page.trips)
  @search.go_to(tree, edit @writer, page.start, none)
}

pub fn Scribe.is_done(self) -> Bool { @writer.trips_left == 0 }

// Writes the page's next lines, and stops soon after they come to this many bytes.
pub fn Scribe.write_next(edit self, tree: Tree, enough_text: Int) {
  @writer.begin_text(enough_text)
  while not @is_done() {
    match @search.run(tree, edit @writer) {
      :at_start | :overran => {}
      :at_trip => return
      :finished => if not @is_done() { panic("a page's trips were counted by the same search") }
    }
  }
}

pub fn Scribe.lines(self) -> [u8] { @writer.written() }
