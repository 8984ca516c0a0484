// Writes the trips that a search comes to, as lines such as "3 MEM 101 205 | 412 311", with a bar
// for each rest.
//
// A line is a number, a stem and a tail. The stem is the text of a node, and the tail is the rest
// of the trip. A subtree's tails are kept once it has been written, so that its lines can be
// written again below any other stem, with a few wide copies each.
// - A small subtree's tails begin with its own flight. So its siblings have the same stem, and
//   their lines are written together.
// - A large subtree's begin after its own flight. So most of them are those of its small children,
//   and their text is shared.
import ./lines { Numerals, Tail, most_digits, padding }
import ./memo { Summary, no_trips, unknown }
import ./network { FlightId, Network }
import ./numbering { trips_up_to }
import ./visitor { Children, Subtree, Trail, Visitor }
import ./walk { Tree }

// A subtree's summary has the index of its first tail, and then their number in this many bits.
const count_bits = 10

// A subtree is small or large if it has at most this many trips. Others aren't kept.
const small = 16
const large = (1 << count_bits) - 1

// Large subtrees aren't kept once there are this many tails, or this many bytes of their text.
const enough_tails = 1 << 18
const enough_tail_text = 1 << 20

// This is the tail of a stem that's a whole trip.
const newline = Tail.of(0, 1) else panic("it fits")

// Lines in the text that have the same stem, and numbers of the same width.
data Run { number_before: Int, count: Int, at: Int, width: Int, stem_size: Int }

pub type Writer {
  last_number: Int = 0,  // The next trip's is one more.
  numerals: Numerals = Numerals(1),
  pub readonly trips_left: Int = 0,
  text: List<u8> = [],  // Only the first `text_size` bytes have been written.
  text_size: Int = 0,
  enough_text: Int = 0,
  stem: List<u8> = [],          // This has padding at its end.
  stem_sizes: List<Int> = [0],  // Item i is the size of the stem's first i steps.
  // These are the lines that could still be kept, which are the latest ones in the text.
  before_recent: Int = 0,
  recent_runs: List<Run> = [],
  recent_tails: List<Tail> = [],
  // These are what's kept. Both have padding at their ends.
  tails: List<Tail> = List.filled(small, newline),
  tail_text: List<u8> = List.filled(1 + padding, '\n'),
  longest_tail: Int = 1,
  way: ProofOnly<Trail> = proof_only(Trail { skipped: 0 }),
}

pub fn Writer.new() -> Writer { Writer {} }

pub fn Writer.begin_page(edit self, first_number: Int, trips: Int) {
  (@last_number, @trips_left) = (first_number - 1, trips)
  @clear_recent()
}

// Drops the text. It will refuse a trip once it has written this many bytes again.
pub fn Writer.begin_text(edit self, enough_text: Int) {
  (@text_size, @enough_text) = (0, enough_text)
  @clear_recent()
}

pub fn Writer.written(self) -> [u8] { @text[..@text_size] }

// Returns the buffer that starts with the text, and takes another to write over.
pub fn Writer.swap_buffer(edit self, take buffer: List<u8>) -> List<u8> {
  @begin_text(0)
  replace(edit @text, buffer)
}

pub Writer is Visitor {
  spec fn trail(self) -> Trail { @way }
  spec fn passed(self) -> Int { @last_number }
  spec fn is_full(self) -> Bool { @trips_left == 0 or @text_size >= @enough_text }
  spec fn is_sound(self, _network: Network) -> Bool { @trips_left >= 0 }

  spec fn has_same_task(self, earlier: Writer) -> Bool {
    @last_number + @trips_left == earlier.last_number + earlier.trips_left
      and @enough_text == earlier.enough_text
  }

  spec fn recalls(self, _network: Network, summary: Summary, subtree: Subtree) -> Bool {
    summary == unknown or (summary >= 0 and summary % (large + 1) == subtree.endings.size)
  }

  fn forget(edit self, _tree: Tree) {
    @tails.truncate(small)
    @tail_text.truncate(1 + padding)
    @clear_recent()
  }

  inline fn enter(edit self, tree: Tree, depth: Int, flight: FlightId, follows_rest: Bool) -> Int {
    @set_step(tree, depth, flight, follows_rest)
    @way = proof_only(@way.down_to(flight, @last_number))
    @last_number
  }

  inline fn visit_trip(edit self, _tree: Tree, depth: Int) -> Bool {
    if @room() == 0 { return false }
    @recent_tails.grow_to(@recent_count() + 1, newline)
    @recent_tails[@recent_count()] = newline
    @write(1, @stem_sizes[depth + 1], none)
    true
  }

  inline fn take_subtrees(
    edit self,
    tree: Tree,
    children: Children,
    summary_of: fn(Int) -> Summary,
  ) -> Int {
    var taken = 0
    loop {
      (room, recent) = (@room(), @recent_count())
      @recent_tails.grow_to(recent + room + small, newline)
      edit chosen = @recent_tails[recent..]
      var count = 0, summary = unknown
      while taken < children.count {
        summary = summary_of(taken)
        (first, trips) = tails_of(summary)
        if summary == unknown or trips > small or count + trips > room { break }
        chosen[count..count + small].copy_from(@tails[first..first + small])
        count += trips
        taken += 1
      }

      if count > 0 { @write(count, @stem_sizes[children.depth], none) }
      (first, trips) = tails_of(summary)
      if taken == children.count or summary == unknown or trips > @room() { return taken }

      if trips > small {
        @set_step(tree, children.depth, children.first + u32(taken), children.follow_rest)

        @write(trips, @stem_sizes[children.depth + 1], first)
        @clear_recent()
        taken += 1
      }
    }
  }

  fn leave(edit self, _tree: Tree, _flight: FlightId, _mark: Int) { @way = proof_only(@way.up()) }

  inline fn leave_whole(
    edit self,
    _tree: Tree,
    depth: Int,
    _flight: FlightId,
    mark: Int,
  ) -> Summary {
    @way = proof_only(@way.up())
    trips = @last_number - mark
    if trips == 0 { return no_trips }
    if trips > large or mark < @before_recent { return unknown }
    if trips <= small { return @keep(mark, @stem_sizes[depth]) }
    if @tails.size > enough_tails or @tail_text.size > enough_tail_text { return unknown }

    summary = @keep(mark, @stem_sizes[depth + 1])
    @clear_recent()
    summary
  }
}

// Returns the index of the subtree's first tail, and their number.
inline fn tails_of(summary: Summary) -> (Int, Int) { (summary >> count_bits, summary & large) }

// Returns the most lines that it will write at once.
inline fn Writer.room(self) -> Int {
  if @text_size < @enough_text { min(@trips_left, large) } else { 0 }
}

inline fn Writer.recent_count(self) -> Int { @last_number - @before_recent }

inline fn Writer.clear_recent(edit self) {
  @before_recent = @last_number
  @recent_runs.clear()
}

// Puts a step in the stem at this depth, and drops any that were there or deeper.
inline fn Writer.set_step(edit self, tree: Tree, depth: Int, flight: FlightId, follows_rest: Bool) {
  @stem_sizes.truncate(depth + 1)
  var size = @stem_sizes[depth]
  if depth == 0 {
    @stem = " {tree.network.base_name(tree.network.legs[flight].from)}".into_bytes()
    size = @stem.size
  }

  name = tree.network.name_of(flight)
  @stem.grow_to(size + 3 + name.size + padding, 0)
  @stem[size..size + 3].copy_from(" | ")
  size += if follows_rest { 3 } else { 1 }
  @stem[size..size + name.size].copy_from(name)
  @stem_sizes.push(size + name.size)
}

// Writes this many lines, with the kept tails from `first_kept` on, or else the next recent ones.
inline fn Writer.write(edit self, count: Int, stem_size: Int, first_kept: Int?) {
  most_text = @text_size + count * (most_digits + stem_size + @longest_tail) + padding
  if @text.size < most_text { @text.grow_to(most_text, 0) }

  recent = @recent_count()
  var tails = if first_kept is some(first) {
    @tails[first..first + count]
  } else {
    @recent_tails[recent..recent + count]
  }

  @trips_left -= count
  while not tails.is_empty() {
    @numerals.move_to(@last_number + 1)
    part = tails[..min(tails.size, @numerals.left())]
    at = @text_size
    @recent_runs.push(Run {
      number_before: @last_number,
      count: part.size,
      at,
      width: @numerals.width,
      stem_size,
    })

    @text_size += lines.write(edit @text[at..], @numerals, @stem, stem_size, part, @tail_text)
    @last_number += part.size
    tails = tails[part.size..]
  }
}

// Keeps what follows this much of the stem in each line after the one numbered `mark`.
fn Writer.keep(edit self, mark: Int, stem_size: Int) -> Summary {
  (tails_size, text_size) = (@tails.size - small, @tail_text.size - padding)
  @tails.truncate(tails_size)
  @tail_text.truncate(text_size)
  is_kept = @add_tails(mark, stem_size)
  if not is_kept {
    @tails.truncate(tails_size)
    @tail_text.truncate(text_size)
  }

  @tails.extend([newline; small])
  @tail_text.extend([u8(0); padding])
  if is_kept { (tails_size << count_bits) | (@last_number - mark) } else { unknown }
}

// Returns false if one of them doesn't fit in a Tail.
inline fn Writer.add_tails(edit self, mark: Int, stem_size: Int) -> Bool {
  var first_run = @recent_runs.size - 1
  while @recent_runs[first_run].number_before > mark { first_run -= 1 }

  for run in @recent_runs[first_run..] {
    written = @recent_tails[run.number_before - @before_recent..][..run.count]
    if run.stem_size == stem_size {
      @tails.extend(written)
      continue
    }

    var at = run.at
    for old_tail in written {
      line_end = at + run.width + run.stem_size + old_tail.size()
      text = @text[at + run.width + stem_size..line_end]
      @tails.push(Tail.of(@tail_text.size, text.size) else return false)
      @tail_text.extend(text)
      @longest_tail = max(@longest_tail, text.size)
      at = line_end
    }
  }

  true
}
