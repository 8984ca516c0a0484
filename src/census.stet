// Counts the trips on all threads, numbers them, and notes which flights they cover.
//
// It works in rounds, so that it holds only a few pieces however large the tree is. A round cuts
// pieces from the front of what's left, and counts them side by side. A piece's trips get their
// numbers once all the pieces before it have been counted.
import bitset { BitSet }
import ./pages { Page }
import ./split { Stretch }
import ./walk { Node, Tree, Walk }

// How the work is divided. None of these changes a trip's number.
pub data Sizes { round_pieces: Int, piece_nodes: Int = 1 << 17, page_trips: Int = 1 << 11 }
  where round_pieces >= 1 and piece_nodes >= 1 and page_trips >= 1

// A piece that runs to this many times its intended size is stopped, and its rest is cut again. So
// a bad estimate can't leave one thread with most of the work.
const overrun_factor = 6

// At most this many rounds' pieces wait for an earlier one that overran.
const backlog_rounds = 4

// A page whose place in the numbering isn't known yet.
data LoosePage { trips: Int, start: Node }

data Tally { pages: List<LoosePage>, covered: BitSet, overrun: Stretch? }

type Job = uncut(Stretch) | piece(Stretch) | counted(Tally)

pub type Census {
  sizes: Sizes,
  jobs: List<Job>,              // These are in the walk's order, and hold every unnumbered trip.
  pub readonly trips: Int = 0,  // This is how many have been numbered.
  pub readonly covered: BitSet = BitSet.new(),
}

pub fn Census.new(tree: Tree, sizes: Sizes) -> Census {
  Census { sizes, jobs: if split.whole_tree(tree) is some(whole) { [:uncut(whole)] } else { [] } }
}

pub fn Census.is_complete(self) -> Bool { @jobs.is_empty() }

// Runs one round, and returns the pages that follow the last round's. The first trip is number 1.
pub fn Census.next_pages(edit self, tree: Tree) -> List<Page> {
  @cut_pieces(tree)
  sizes = @sizes
  @jobs.parallel_each((_, edit job) => {
    if job is :piece(piece) { job = :counted(count(tree, piece, sizes)) }
  })

  @number_pages()
}

fn Census.cut_pieces(edit self, tree: Tree) {
  var pieces = 0
  for job in take @jobs.take() {
    :uncut(stretch) = job else {
      @jobs.push(job)
      continue
    }

    var rest: Stretch? = stretch
    while rest is some(uncut)
        and pieces < @sizes.round_pieces
        and @jobs.size < backlog_rounds * @sizes.round_pieces {
      (piece, after) = uncut.cut(tree, @sizes.piece_nodes)
      @jobs.push(:piece(piece))
      pieces += 1
      rest = after
    }

    if rest is some(uncut) { @jobs.push(:uncut(uncut)) }
  }
}

// Numbers the counted pieces at the front, and gives each overrun a job of its own.
fn Census.number_pages(edit self) -> List<Page> {
  var numbered = List<Page>()
  for job in take @jobs.take() {
    :counted(tally) = job else {
      @jobs.push(job)
      continue
    }

    @covered.add_all(tally.covered)
    if @jobs.is_empty() {
      for page in tally.pages {
        numbered.push(Page { first_number: @trips + 1, trips: page.trips, start: page.start })
        @trips += page.trips
      }
    } else {
      @jobs.push(:counted(Tally { pages: tally.pages, covered: BitSet.new(), overrun: none }))
    }

    if tally.overrun is some(rest) { @jobs.push(:uncut(rest)) }
  }

  numbered
}

fn count(tree: Tree, piece: Stretch, sizes: Sizes) -> Tally {
  var walk = Walk.at(tree, piece.start), pages = List<LoosePage>(), covered = BitSet.new()
  var marked = 0  // This many of the walk's first steps are already in `covered`.
  for _ in 0..overrun_factor * sizes.piece_nodes {
    marked = min(marked, walk.steps.size - 1)
    if walk.is_trip(tree) {
      if pages.is_empty() or pages[pages.size - 1].trips == sizes.page_trips {
        pages.push(LoosePage { trips: 0, start: walk.node() })
      }

      pages[pages.size - 1].trips += 1
      for step in walk.steps[marked..] { covered.add(step.flight) }
      marked = walk.steps.size
    }

    if not walk.advance(tree) or piece.stops_at(walk) {
      return Tally { pages, covered, overrun: none }
    }
  }

  Tally { pages, covered, overrun: Stretch { start: walk.node(), stop: piece.stop } }
}
