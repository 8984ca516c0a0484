// Counts the trips on all threads, numbers them, and notes which flights they cover.
//
// It starts with a piece for each run of first legs, and counts them side by side. A piece's
// trips get their numbers once all the pieces before it have been counted.
//
// A piece overruns if it has a large subtree that its memo can't shorten. What's left of it is then
// cut by estimated sizes, in rounds, so that only a few pieces are held however large the tree is.
part proofs/census

import bitset { BitSet }
import ./counter { Counter }
import ./network { LegId, LegRange, Network }
import ./numbering { Span, all_trips, is_taken, is_node, trips_before, trips_up_to }
import ./pages { Page, are_pages }
import ./search { Search }
import ./split { Stretch }
import ./walk { Node, Tree }

// How the work is divided at first. None of these changes a trip's number.
pub data CensusSizes { round_pieces: Int, piece_nodes: Int = 1 << 17, page_trips: Int = 1 << 18 }
  where round_pieces >= 1 and piece_nodes >= 1 and page_trips >= 1

// The count would reach the largest Int.
pub data TooManyTrips {}

// A piece that runs to this many times its intended size, with nothing to remember, is stopped. So
// a bad estimate can't leave one thread with most of the work.
const overrun_factor = 6

// At most this many rounds' pieces wait for an earlier one that overran.
const backlog_rounds = 4

// Each piece has to fill a memo of its own, which may take far more than `piece_nodes`. So pieces
// grow with the work that's been done, and this many rounds of them would come to as much again.
const doubling_rounds = 4

// A page whose place in the numbering isn't known yet.
data LoosePage { trips: Int, start: Node }

data Tally {
  pages: List<LoosePage>,
  covered: BitSet,
  overrun: Stretch?,
  nodes: Int = 0,  // The search visited this many.
  counted: ProofOnly<Span> = proof_only(Span { first: 0, end: 0 }),  // These are the pages' trips.
}

type Job = uncut(Stretch) | piece(Stretch) | counted(Tally)

pub type Census {
  sizes: CensusSizes,
  pub readonly enough: Int,       // It stops once it has numbered this many trips.
  pub readonly until: LegId = 0,  // It's of the trips whose first legs come before this one.
  jobs: List<Job> = [],           // These are in the walk's order, and hold every unnumbered trip.
  pub readonly trips: Int = 0,    // This is how many have been numbered.
  pub readonly covered: BitSet = BitSet.new(),
  nodes: Int = 0,  // Its pieces have visited this many.
}

pub spec fn Census.is_in(self, network: Network) -> Bool {
  @enough >= 0
    and @until <= network.legs.size
    and 0 <= @trips <= @goal(network) <= all_trips(network).size
    and are_jobs(network, @covered, @enough, @jobs, @trips, @goal(network))
    and has_only_taken(network, @covered)
    and has_all_taken(network, @covered, 0, @trips)
}

// It will have numbered this many trips when it's over.
pub spec fn Census.goal(self, network: Network) -> Int {
  min(trips_up_to(network, [], @until), @enough)
}

// A census of the whole tree that's over has counted every trip, or else enough. If it's every one,
// it has covered exactly their legs.
pub proof fn Census.is_complete(self, network: Network) {
  require @is_in(network), @is_over(), @until == network.legs.size
  claim @trips == min(all_trips(network).size, @enough)
  claim if @trips < @enough {
    every leg_id: LegId { @covered.has(leg_id) == is_taken(network, leg_id, 0, @trips) }
  }
}

// Returns a census of the whole tree.
pub fn Census.new(tree: Tree, sizes: CensusSizes, enough: Int = Int.max_value()) -> Census {
  require enough >= 0
  claim result.is_in(tree.network) and result.trips == 0 and result.enough == enough
  claim result.until == tree.network.legs.size

  var census = Census.empty(sizes, enough)
  census.extend(tree, tree.network.all_legs().end)
  census
}

// Returns a census of none of the tree, for `count_until` to extend.
pub fn Census.empty(sizes: CensusSizes, enough: Int = Int.max_value()) -> Census {
  require enough >= 0
  claim every network: Network { result.is_in(network) }
  claim result.trips == 0 and result.until == 0 and result.enough == enough

  Census { sizes, enough }
}

// Counts on, to the end of the trips whose first legs come before this one.
pub fn Census.count_until(edit self, tree: Tree, until: LegId) {
  proved require @is_in(tree.network) and @is_over() and @until <= until <= tree.network.legs.size
  claim @is_in(tree.network) and @is_over() and @until == until and @trips == @goal(tree.network)

  @extend(tree, until)
  while not @is_over() { _ = @next_pages(tree) }
}

fn Census.extend(edit self, tree: Tree, until: LegId) {
  proved require @is_in(tree.network) and @is_over() and @until <= until <= tree.network.legs.size
  claim @is_in(tree.network) and @until == until

  proof numbering.trips_between(tree.network, @until, until)
  pieces = split.by_first_legs(tree, LegRange { start: @until, end: until }, @sizes.round_pieces)
  @jobs = pieces.map(piece => Job.piece(piece))
  @until = until
}

pub fn Census.is_over(self) -> Bool { @jobs.is_empty() or @trips == @enough }

// Runs one round, and returns the pages that follow the last round's. The first trip is number 1.
pub fn Census.next_pages(edit self, tree: Tree) -> List<Page> {
  require not @is_over()
  proved require @is_in(tree.network)
  claim @is_in(tree.network) and are_pages(tree.network, result, old @trips, @trips)

  @cut_pieces(tree)
  (sizes, most) = (@sizes, @enough - @trips)
  spec (waiting, covered, enough) = (@jobs, @covered, @enough)
  @jobs.parallel_each((done, edit job) => {
    invariant every i in 0..done {
      @jobs[i].is_sound(tree.network, covered)
        and @jobs[i].first(tree.network) == waiting[i].first(tree.network)
        and min(@jobs[i].end(tree.network), enough) == min(waiting[i].end(tree.network), enough)
    }

    if job is :piece(piece) { job = :counted(count(tree, piece, sizes, most)) }
    proof unfold job.is_sound(tree.network, covered)
  })

  @number_pages(tree)
}

fn Census.cut_pieces(edit self, tree: Tree) {
  proved require @is_in(tree.network)
  claim @is_in(tree.network)

  spec (network, waiting) = (tree.network, @jobs)
  @sizes.piece_nodes = max(@sizes.piece_nodes, @nodes / (doubling_rounds * @sizes.round_pieces))
  var pieces = 0
  for done, job in take @jobs.take() {
    invariant are_jobs(
      network,
      @covered,
      @enough,
      @jobs,
      @trips,
      end_of(network, @enough, waiting[..done], @trips),
    )

    :uncut(stretch) = job else {
      @jobs.push(job)
      continue
    }

    var rest: Stretch? = stretch
    while rest is some(uncut)
        and pieces < @sizes.round_pieces
        and @jobs.size < backlog_rounds * @sizes.round_pieces {
      invariant if rest is some(left) {
        left.is_in(network)
          and left.end(network) == stretch.end(network)
          and left.first(network) >= stretch.first(network)
      }

      invariant are_jobs(
        network,
        @covered,
        @enough,
        @jobs,
        @trips,
        min(if rest is some(left) { left.first(network) } else { stretch.end(network) }, @enough),
      )

      (piece, after) = uncut.cut(tree, @sizes.piece_nodes)
      proof piece.runs_forward(network)
      @jobs.push(:piece(piece))
      pieces += 1
      rest = after
    }

    prove if rest is some(uncut) { Job.uncut(uncut).is_sound(network, @covered) }
    if rest is some(uncut) { @jobs.push(:uncut(uncut)) }
  }
}

// Numbers the counted pieces at the front, and gives each overrun a job of its own.
fn Census.number_pages(edit self, tree: Tree) -> List<Page> {
  proved require @is_in(tree.network)
  claim @is_in(tree.network) and are_pages(tree.network, result, old @trips, @trips)

  spec (network, waiting) = (tree.network, @jobs)
  var numbered = List<Page>()
  for done, job in take @jobs.take() {
    invariant are_jobs(
      network,
      @covered,
      @enough,
      @jobs,
      @trips,
      end_of(network, @enough, waiting[..done], old @trips),
    )
    invariant 0 <= @trips <= min(all_trips(network).size, @enough)
      and are_pages(network, numbered, old @trips, @trips)
    invariant @trips <= end_of(network, @enough, waiting[..done], old @trips)

    proof {
      job.allows_more_covered(network, old @covered, @covered)
      job.runs_forward(network, @covered)
    }

    :counted(tally) = job else {
      @jobs.push(job)
      continue
    }

    spec earlier = @covered
    @nodes += tally.nodes
    @covered.add_all(tally.covered)
    proof {
      prove every waiter in @jobs { waiter.is_sound(network, @covered) } by {
        waiter.allows_more_covered(network, earlier, @covered)
      }

      cover_more(network, earlier, @covered, tally.counted.first, tally.counted.end)
      cover_more(network, tally.covered, @covered, tally.counted.first, tally.counted.end)
    }

    if @jobs.is_empty() {
      @number(tree, tally, edit numbered)
    } else {
      waiter = Job.counted(Tally {
        pages: tally.pages,
        covered: BitSet.new(),
        overrun: none,
        counted: tally.counted,
      })

      prove waiter.is_sound(network, @covered)
      @jobs.push(waiter)
    }

    if tally.overrun is some(rest) { @jobs.push(:uncut(rest)) }
  }

  numbered
}

fn Census.number(edit self, tree: Tree, tally: Tally, edit numbered: List<Page>) {
  spec before = if (old numbered).first() is some(page) {
    page.first_number - 1
  } else {
    old @trips
  }

  proved require tally.is_sound(tree.network, @covered)
    and @trips == min(tally.counted.first, @enough)
  proved require are_pages(tree.network, numbered, before, @trips)
  claim @trips == min(tally.counted.end, @enough)
    and are_pages(tree.network, numbered, before, @trips)

  for done, page in tally.pages {
    invariant @trips == min(
      if done == 0 { tally.counted.first } else { tally.pages[done - 1].end(tree.network) },
      @enough,
    )

    trips = min(page.trips, @enough - @trips)
    if trips > 0 {
      numbered.push(Page { first_number: @trips + 1, trips, start: page.start })
    }

    @trips += trips
  }
}

// Counts no further than `most` trips. A page ends only at a first leg, so a piece has few.
fn count(tree: Tree, piece: Stretch, sizes: CensusSizes, most: Int) -> Tally {
  spec network = tree.network
  spec end = Job.counted(result).end(network)
  proved require piece.is_in(network) and most >= 0
  claim result.counted.first == piece.first(network)
    and every covered: BitSet { result.is_sound(network, covered) }
  claim end == piece.end(network) or result.counted.first + most == end <= piece.end(network)

  var search = Search(tree, overrun_factor * sizes.piece_nodes)
  var counter = Counter(tree, piece.start, most)
  search.go_to(tree, edit counter, piece.start, piece.stop)
  spec first = piece.first(network)
  var pages = List<LoosePage>(), page_start = piece.start, trips_in_pages = 0
  loop {
    invariant counter.most == most
      and counter.way.skipped == first
      and 0 <= trips_in_pages <= counter.trips
    invariant is_node(network, page_start)
      and trips_before(network, page_start) == first + trips_in_pages
    invariant are_loose_pages(network, pages, first, first + trips_in_pages)

    pause = search.run(tree, edit counter)
    trips = counter.trips - trips_in_pages
    if pause is :at_start and trips < sizes.page_trips { continue }

    if trips > 0 { pages.push(LoosePage { trips, start: page_start }) }
    (page_start, trips_in_pages) = (search.node(), counter.trips)
    proof if pause is not :finished {
      search.is_at_a_node(network, counter)
      rest = Stretch { start: page_start, stop: piece.stop }
      rest.runs_forward(network)
    }

    if pause is not :at_start {
      overrun: Stretch? = if pause is :overran {
        Stretch { start: page_start, stop: piece.stop }
      } else {
        none
      }

      search.abandon(tree, edit counter)
      proof {
        counter.covers_its_trips(network)
        taken_exactly(network, counter.covered, first, first + counter.trips)
      }

      return Tally {
        pages,
        covered: counter.covered,
        overrun,
        nodes: search.nodes,
        counted: proof_only(Span { first, end: first + counter.trips }),
      }
    }
  }
}
