// Counts the trips on all threads, numbers them, and notes which flights they cover.
//
// It starts with a piece for each run of first flights, and counts them side by side. A piece's
// trips get their numbers once all the pieces before it have been counted.
//
// A piece overruns if it has a large subtree that its memo can't shorten. What's left of it is then
// cut by estimated sizes, in rounds, so that only a few pieces are held however large the tree is.
import bitset { BitSet }
import ./counter { Counter }
import ./pages { Page }
import ./search { Search }
import ./split { Stretch }
import ./walk { Node, Tree }

// How the work is divided. None of these changes a trip's number.
pub data Sizes { round_pieces: Int, piece_nodes: Int = 1 << 17, page_trips: Int = 1 << 18 }
  where round_pieces >= 1 and piece_nodes >= 1 and page_trips >= 1

// A piece that runs to this many times its intended size, with nothing to remember, is stopped. So
// a bad estimate can't leave one thread with most of the work.
const overrun_factor = 6

// At most this many rounds' pieces wait for an earlier one that overran.
const backlog_rounds = 4

// A page whose place in the numbering isn't known yet.
data LoosePage { trips: Int, start: Node }

data Tally { pages: List<LoosePage>, covered: BitSet, overrun: Stretch? }

type Job = uncut(Stretch) | piece(Stretch) | counted(Tally)

pub type Census {
  sizes: Sizes,
  enough: Int,                  // It stops once it has numbered this many trips.
  jobs: List<Job>,              // These are in the walk's order, and hold every unnumbered trip.
  pub readonly trips: Int = 0,  // This is how many have been numbered.
  pub readonly covered: BitSet = BitSet.new(),
}

pub fn Census.new(tree: Tree, sizes: Sizes, enough: Int = Int.max_value()) -> Census {
  pieces = split.by_first_flights(tree, sizes.round_pieces)
  Census { sizes, enough, jobs: pieces.map(piece => Job.piece(piece)) }
}

pub fn Census.is_over(self) -> Bool { @jobs.is_empty() or @trips == @enough }

// Runs one round, and returns the pages that follow the last round's. The first trip is number 1.
pub fn Census.next_pages(edit self, tree: Tree) -> List<Page> {
  require not @is_over()

  @cut_pieces(tree)
  (sizes, most) = (@sizes, @enough - @trips)
  @jobs.parallel_each((_, edit job) => {
    if job is :piece(piece) { job = :counted(count(tree, piece, sizes, most)) }
  })

  @number_pages()
}

fn Census.cut_pieces(edit self, tree: Tree) {
  var pieces = 0
  for job in take @jobs.take() {
    :uncut(stretch) = job else {
      @jobs.push(job)
      continue
    }

    var rest: Stretch? = stretch
    while rest is some(uncut)
        and pieces < @sizes.round_pieces
        and @jobs.size < backlog_rounds * @sizes.round_pieces {
      (piece, after) = uncut.cut(tree, @sizes.piece_nodes)
      @jobs.push(:piece(piece))
      pieces += 1
      rest = after
    }

    if rest is some(uncut) { @jobs.push(:uncut(uncut)) }
  }
}

// Numbers the counted pieces at the front, and gives each overrun a job of its own.
fn Census.number_pages(edit self) -> List<Page> {
  var numbered = List<Page>()
  for job in take @jobs.take() {
    :counted(tally) = job else {
      @jobs.push(job)
      continue
    }

    @covered.add_all(tally.covered)
    if @jobs.is_empty() {
      for page in tally.pages {
        trips = min(page.trips, @enough - @trips)
        if trips > 0 {
          numbered.push(Page { first_number: @trips + 1, trips, start: page.start })
        }

        @trips += trips
      }
    } else {
      @jobs.push(:counted(Tally { pages: tally.pages, covered: BitSet.new(), overrun: none }))
    }

    if tally.overrun is some(rest) { @jobs.push(:uncut(rest)) }
  }

  numbered
}

// Counts no further than `most` trips. A page ends only at a first flight, so a piece has few.
fn count(tree: Tree, piece: Stretch, sizes: Sizes, most: Int) -> Tally {
  var search = Search(tree, overrun_factor * sizes.piece_nodes)
  var counter = Counter(tree, piece.start, most)
  search.go_to(tree, edit counter, piece.start, piece.stop)
  var pages = List<LoosePage>(), page_start = piece.start, trips_in_pages = 0
  loop {
    pause = search.run(tree, edit counter)
    trips = counter.trips - trips_in_pages
    if pause is :at_start and trips < sizes.page_trips { continue }

    if trips > 0 { pages.push(LoosePage { trips, start: page_start }) }
    (page_start, trips_in_pages) = (search.node(), counter.trips)
    if pause is not :at_start {
      overrun: Stretch? = if pause is :overran {
        Stretch { start: page_start, stop: piece.stop }
      } else {
        none
      }

      search.abandon(tree, edit counter)
      return Tally { pages, covered: counter.covered, overrun }
    }
  }
}
