// Writes the trips that a search comes to, as lines such as "3 MEM 101 205 | 412 311,dh", with a
// bar for each rest and ",dh" after each ride.
//
// A line is a number, a stem and a tail. The stem is the text of a node, and the tail is the rest
// of the trip. A subtree's tails are kept once it has been written, so that its lines can be
// written again below any other stem, with a few wide copies each.
// - A small subtree's tails begin with its own leg. So its siblings have the same stem, and
//   their lines are written together.
// - A large subtree's begin after its own leg. So most of them are those of its small children,
//   and their text is shared.
part proofs/writer

import ./allowable
import ./lines { Numerals, Tail, most_digits, padding }
import ./memo { Summary, no_trips, unknown }
import ./network { LegId, Network }
import ./numbering { trips_before, trips_up_to }
import ./spelling { after_number, chain_text, listing_of, step_text, way_text }
import ./visitor { Children, Subtree, Summaries, Trail, Visitor, forgets_nothing, subtree_of }
import ./walk { Tree }

// A subtree's summary has the index of its first tail, and then their number in this many bits.
const count_bits = 10

// A subtree is small or large if it has at most this many trips. Others aren't kept.
const small = 16
const large = (1 << count_bits) - 1

// Large subtrees aren't kept once there are this many tails, or this many bytes of their text.
const enough_tails = 1 << 18
const enough_tail_text = 1 << 20

// This is the tail of a stem that's a whole trip.
const newline = Tail.of(0, 1) else panic("it fits")

// Lines in the text that have the same stem, and numbers of the same width.
data Run { number_before: Int, count: Int, at: Int, width: Int, stem_size: Int }

pub type Writer {
  pub readonly last_number: Int = 0,  // The next trip's is one more.
  numerals: Numerals = Numerals(1),
  pub readonly trips_left: Int = 0,
  text: List<u8> = [],  // Only the first `text_size` bytes have been written.
  text_size: Int = 0,
  pub readonly enough_text: Int = 0,
  stem: List<u8> = [],          // This has padding at its end.
  stem_sizes: List<Int> = [0],  // Item i is the size of the stem's first i steps.
  // These are the lines that could still be kept, which are the latest ones in the text.
  before_recent: Int = 0,
  recent_runs: List<Run> = [],
  recent_tails: List<Tail> = [],
  // These are what's kept. Both have padding at their ends.
  tails: List<Tail> = List.filled(small, newline),
  tail_text: List<u8> = List.filled(1 + padding, '\n'),
  longest_tail: Int = 1,
  way: ProofOnly<Trail> = proof_only(Trail { skipped: 0 }),
  // The text's first line is the next one.
  pub readonly before_text: ProofOnly<Int> = proof_only(0),
}

pub fn Writer.new() -> Writer {
  claim every network: Network { result.is_sound(network) }

  Writer {}
}

pub fn Writer.begin_page(edit self, first_number: Int, trips: Int) {
  proved require first_number >= 1 and trips >= 0
  claim @last_number == first_number - 1
    and @trips_left == trips
    and @trail() == Trail { skipped: 0 }
  claim @keeps_all_of(old self) and every network: Network {
    if (old self).is_sound(network) { @is_sound(network) }
  }

  (@last_number, @trips_left) = (first_number - 1, trips)
  @way = proof_only(Trail { skipped: 0 })
  @clear_text()
}

// Drops the text. It will refuse a trip once it has written this many bytes again.
pub fn Writer.begin_text(edit self, enough_text: Int) {
  claim @before_text == @last_number
    and @enough_text == enough_text
    and @trail() == (old self).trail()
  claim @keeps_all_of(old self) and every network: Network {
    if (old self).is_sound(network) { @is_sound(network) }
  }

  @enough_text = enough_text
  @clear_text()
}

// These are the lines of the trips that it has passed since the text was begun.
pub fn Writer.written(self) -> [u8] {
  claim every network: Network {
    if @is_sound(network) { result == listing_of(network, @before_text, @last_number) }
  }

  @text[..@text_size]
}

// Returns the buffer that starts with the text, and takes another to write over.
pub fn Writer.swap_buffer(edit self, take buffer: List<u8>) -> List<u8> {
  claim @keeps_all_of(old self) and every network: Network {
    if (old self).is_sound(network) {
      @is_sound(network)
        and listing_of(network, old @before_text, @last_number).is_prefix_of(result)
    }
  }

  @begin_text(0)
  replace(edit @text, buffer)
}

pub Writer is Visitor {
  spec fn trail(self) -> Trail { @way }
  spec fn passed(self) -> Int { @last_number }
  spec fn is_full(self) -> Bool { @trips_left == 0 or @text_size >= @enough_text }

  spec fn is_sound(self, network: Network) -> Bool {
    @trips_left >= 0
      and @way.skipped == 0
      and @has_text(network)
      and @has_padding()
      and @has_recent_tails(network)
      and is_stem(network, @way.path, @stem, @stem_sizes)
      and are_between_runs(@way.marks, @recent_runs, @last_number)
  }

  spec fn has_same_task(self, earlier: Writer) -> Bool {
    @last_number + @trips_left == earlier.last_number + earlier.trips_left
      and @enough_text == earlier.enough_text
      and @before_text == earlier.before_text
  }

  spec fn recalls(self, network: Network, summary: Summary, subtree: Subtree) -> Bool {
    summary == unknown or is_kept_as(network, summary, subtree, @kept_tails(), @kept_text())
  }

  fn forget(edit self, _tree: Tree) {
    @tails.truncate(small)
    @tail_text.truncate(1 + padding)
    @clear_recent()
  }

  inline fn enter(edit self, tree: Tree, depth: Int, leg_id: LegId, follows_rest: Bool) -> Int {
    @set_step(tree, depth, leg_id, follows_rest)
    @way = proof_only(@way.down_to(leg_id, @last_number))
    @last_number
  }

  inline fn visit_trip(edit self, tree: Tree, depth: Int) -> Bool {
    proof @keeps_summaries(tree.network, self)
    if @room() == 0 { return false }
    proof {
      unfold are_runs(tree.network, @recent_runs, @before_text, @before_recent, @last_number)
    }

    @recent_tails.grow_to(@recent_count() + 1, newline)
    @recent_tails[@recent_count()] = newline
    @write(tree, 1, @stem_sizes[depth + 1], none)
    true
  }

  inline fn take_subtrees<S: Summaries>(
    edit self,
    tree: Tree,
    children: Children,
    summaries: S,
  ) -> Int {
    spec (network, path) = (tree.network, @way.path)
    var taken = 0
    loop {
      invariant @is_sound(network) and @has_same_task(old self) and @way == old @way
      invariant @tails == old @tails
        and @tail_text == old @tail_text
        and @last_number >= old @last_number
      invariant 0 <= taken <= children.count
        and @last_number == trips_up_to(network, path, children.first + taken)

      (room, recent) = (@room(), @recent_count())
      spec earlier = @recent_tails
      @recent_tails.grow_to(recent + room + small, newline)
      edit chosen = @recent_tails[recent..]
      var count = 0, summary = unknown
      while taken < children.count {
        invariant 0 <= taken <= children.count
          and 0 <= count <= room
          and chosen.size >= room + small
        invariant @last_number + count == trips_up_to(network, path, children.first + taken)

        summary = summaries.of(taken)
        (first, trips) = tails_of(summary)
        if summary == unknown or trips > small or count + trips > room { break }
        spec so_far = chosen[..count]
        proof { (old self).read_summary(network, children, taken, summary) }

        chosen[count..count + small].copy_from(@tails[first..first + small])
        prove chosen[..count + trips] == so_far + @tails[first..first + trips]
        count += trips
        taken += 1
      }

      prove every i in 0..min(recent, earlier.size) { @recent_tails[i] == earlier[i] }
      prove @has_recent_tails(network)
      proof read_stem(network, path, @stem, @stem_sizes, children.depth)
      prove path[..children.depth] == path
      if count > 0 { @write(tree, count, @stem_sizes[children.depth], none) }
      (first, trips) = tails_of(summary)
      if taken == children.count or summary == unknown or trips > @room() { return taken }

      if trips > small {
        spec node = path + [u32(children.first + taken)]
        proof { (old self).read_summary(network, children, taken, summary) }
        @set_step(tree, children.depth, children.first + u32(taken), children.follow_rest)
        proof {
          read_stem(network, node, @stem, @stem_sizes, children.depth + 1)
          read_stem(network, node, @stem, @stem_sizes, children.depth)
          prove node[..children.depth + 1] == node and node[..children.depth] == path
        }

        @write(tree, trips, @stem_sizes[children.depth + 1], first)
        @clear_recent()
        taken += 1
      }
    }
  }

  fn leave(edit self, tree: Tree, _leg_id: LegId, _mark: Int) { @way = proof_only(@way.up()) }

  inline fn leave_whole(edit self, tree: Tree, depth: Int, leg_id: LegId, mark: Int) -> Summary {
    summary = @summarize(tree, depth, mark)
    @leave(tree, leg_id, mark)
    proof @keeps_summaries(tree.network, old self)
    summary
  }
}

inline fn Writer.summarize(edit self, tree: Tree, depth: Int, mark: Int) -> Summary {
  spec node = old @way.path
  proved require @is_sound(tree.network)
    and @way.marks.last() == mark
    and depth + 1 == node.size
    and depth > 0
  proved require allowable.keeps_rules(tree.network, node)
    and mark == trips_before(tree.network, node)
  proved require @last_number - mark == numbering.endings(tree.network, node).size
  claim @is_sound(tree.network)
    and @keeps_all_of(old self)
    and @recalls(tree.network, result, subtree_of(tree.network, node))

  trips = @last_number - mark
  if trips == 0 { return no_trips }
  if trips > large or mark < @before_recent { return unknown }
  if trips > small and (@tails.size > enough_tails or @tail_text.size > enough_tail_text) {
    return unknown
  }

  stem_size = @stem_sizes[depth + Int(trips > small)]
  proof {
    read_stem(tree.network, node, @stem, @stem_sizes, depth + Int(trips > small))
  }

  summary = @keep(tree, mark, stem_size)
  proof if summary != unknown {
    sum_up(tree.network, node, stem_size, summary, @kept_tails(), @kept_text())
  }

  if trips > small { @clear_recent() }
  summary
}

// Returns the index of the subtree's first tail, and their number.
inline fn tails_of(summary: Summary) -> (Int, Int) {
  claim summary < 0 or result == (summary / (large + 1), summary % (large + 1))

  (summary >> count_bits, summary & large)
}

// Returns the most lines that it will write at once.
inline fn Writer.room(self) -> Int {
  if @text_size < @enough_text { min(@trips_left, large) } else { 0 }
}

inline fn Writer.recent_count(self) -> Int { @last_number - @before_recent }

inline fn Writer.clear_text(edit self) {
  @text_size = 0
  @before_text = proof_only(@last_number)
  @clear_recent()
}

inline fn Writer.clear_recent(edit self) {
  @before_recent = @last_number
  @recent_runs.clear()
}

// Puts a step in the stem at this depth, and drops any that were there or deeper.
inline fn Writer.set_step(edit self, tree: Tree, depth: Int, leg_id: LegId, follows_rest: Bool) {
  spec node = old @way.path + [leg_id]
  proved require is_stem(tree.network, @way.path, @stem, @stem_sizes) and depth == @way.path.size
  proved require follows_rest == allowable.follows_a_rest(tree.network, node)
  claim is_stem(tree.network, node, @stem, @stem_sizes)

  @stem_sizes.truncate(depth + 1)
  var size = @stem_sizes[depth]
  if depth == 0 {
    @stem = " {tree.network.base_name(tree.network.legs[leg_id].from)}".into_bytes()
    size = @stem.size
  }

  name = tree.network.name_of(leg_id)
  @stem.grow_to(size + 3 + name.size + 3 + padding, 0)
  @stem[size..size + 3].copy_from(" | ")
  size += if follows_rest { 3 } else { 1 }
  @stem[size..size + name.size].copy_from(name)
  size += name.size
  if tree.network.legs[leg_id].is_ridden {
    @stem[size..size + 3].copy_from(",dh")
    size += 3
  }

  @stem_sizes.push(size)
}

// Writes this many lines, with the kept tails from `first_kept` on, or else the next recent ones.
inline fn Writer.write(edit self, tree: Tree, count: Int, stem_size: Int, first_kept: Int?) {
  spec start = first_kept else (old @last_number - old @before_recent)
  spec source = if first_kept is none { old @recent_tails } else { old @tails }
  proved require @has_text(tree.network)
    and 0 <= stem_size <= @stem.size
    and 0 <= start <= start + count <= source.size
  proved require are_tails_for(
    tree.network,
    @last_number,
    @stem[..stem_size],
    source[start..start + count],
    @kept_text(),
  )
  proved require are_between_runs(@way.marks, @recent_runs, @last_number)
  claim @has_text(tree.network)
    and @last_number == old @last_number + count
    and @trips_left == old @trips_left - count
  claim are_between_runs(@way.marks, @recent_runs, @last_number)
  claim if first_kept is none and (old self).has_recent_tails(tree.network) {
    @has_recent_tails(tree.network)
  }

  most_text = @text_size + count * (most_digits + stem_size + @longest_tail) + padding
  if @text.size < most_text { @text.grow_to(most_text, 0) }

  recent = @recent_count()
  var tails = if first_kept is some(first) {
    @tails[first..first + count]
  } else {
    @recent_tails[recent..recent + count]
  }

  @trips_left -= count
  while not tails.is_empty() {
    invariant @has_text(tree.network)
      and tails.size <= count
      and @last_number + tails.size == old @last_number + count

    @numerals.move_to(@last_number + 1)
    part = tails[..min(tails.size, @numerals.left())]
    at = @text_size
    run = Run {
      number_before: @last_number,
      count: part.size,
      at,
      width: @numerals.width,
      stem_size,
    }

    proof {
      add_run(tree.network, @recent_runs, @before_text, @before_recent, run)
      lines_are_right(
        tree.network,
        @last_number,
        @stem[..stem_size],
        part,
        @kept_text(),
        @tail_text,
      )
      spelling.join_listings(tree.network, @before_text, @last_number, run.end())
    }

    @recent_runs.push(run)
    @text_size += lines.write(edit @text[at..], @numerals, @stem, stem_size, part, @tail_text)
    @last_number += part.size
    tails = tails[part.size..]
  }
}

// Keeps what follows this much of the stem in each line after the one numbered `mark`.
fn Writer.keep(edit self, tree: Tree, mark: Int, stem_size: Int) -> Summary {
  spec first = (old self).kept_tails().size
  spec count = old @last_number - mark
  proved require @is_sound(tree.network)
    and @way.marks.last() == mark
    and mark >= @before_recent
    and 0 < count <= large
    and stem_size >= 0
  claim @is_sound(tree.network) and @keeps_all_of(old self)
  claim result == unknown
    or (result == (large + 1) * first + count
      and @kept_tails().size == first + count
      and are_tails_from(tree.network, mark, stem_size, @kept_tails()[first..], @kept_text()))

  (tails_size, text_size) = (@tails.size - small, @tail_text.size - padding)
  @tails.truncate(tails_size)
  @tail_text.truncate(text_size)
  is_kept = @add_tails(tree, mark, stem_size)
  if not is_kept {
    @tails.truncate(tails_size)
    @tail_text.truncate(text_size)
  }

  @tails.extend([newline; small])
  @tail_text.extend([u8(0); padding])
  if is_kept { (tails_size << count_bits) + (@last_number - mark) } else { unknown }
}

// Returns false if one of them doesn't fit in a Tail.
inline fn Writer.add_tails(edit self, tree: Tree, mark: Int, stem_size: Int) -> Bool {
  spec network = tree.network
  spec first = old @tails.size
  proved require @has_text(network)
    and are_recent(network, @recent_runs, @recent_tails, @before_recent, @tail_text)
  proved require @before_recent <= mark < @last_number
    and are_between_runs([mark], @recent_runs, @last_number)
    and stem_size >= 0
  claim (old @tails).is_prefix_of(@tails) and (old @tail_text).is_prefix_of(@tail_text)
  claim if result {
    @tails.size == first + @last_number - mark
      and are_tails_from(network, mark, stem_size, @tails[first..], @tail_text)
  }

  var first_run = @recent_runs.size - 1
  while @recent_runs[first_run].number_before > mark {
    invariant 0 <= first_run < @recent_runs.size and @recent_runs[first_run].end() > mark

    first_run -= 1
  }

  for done, run in @recent_runs[first_run..] {
    invariant @tails.size - first + mark
      == if done == 0 { mark } else { @recent_runs[first_run + done - 1].end() }

    prove run == @recent_runs[first_run + done] and @tails.size - first + mark == run.number_before
    written = @recent_tails[run.number_before - @before_recent..][..run.count]
    prove every i, tail in written {
      is_tail_of(network, run.number_before + i + 1, run.stem_size, tail, old @tail_text)
    }

    if run.stem_size == stem_size {
      proof tails_stay(network, run.number_before, stem_size, written, old @tail_text, @tail_text)
      @tails.extend(written)
      continue
    }

    var at = run.at
    for i, old_tail in written {
      invariant @tails.size - first + mark == run.number_before + i
      invariant at == listing_of(network, @before_text, run.number_before + i).size

      spec number = run.number_before + i + 1
      proof {
        find_line(network, @before_text, number, @last_number, stem_size)
        prove signed_decimal(number).size == run.width
        unfold is_tail_of(network, number, run.stem_size, old_tail, old @tail_text)
      }

      line_end = at + run.width + run.stem_size + old_tail.size()
      text = @text[at + run.width + stem_size..line_end]
      tail = Tail.of(@tail_text.size, text.size) else return false
      proof tails_stay(network, mark, stem_size, @tails[first..], @tail_text, @tail_text + text)
      @tails.push(tail)
      @tail_text.extend(text)

      @longest_tail = max(@longest_tail, text.size)
      at = line_end
    }
  }

  true
}
