// Why the text that a writer keeps, and copies below other stems, makes the right lines.
part of writer

// The text has the lines after `before_text`, and the recent runs say where the latest ones are.
spec fn Writer.has_text(self, network: Network) -> Bool {
  0 <= @text_size <= @text.size
    and @text[..@text_size] == listing_of(network, @before_text, @last_number)
    and 0 <= @before_text <= @before_recent <= @last_number
    and are_runs(network, @recent_runs, @before_text, @before_recent, @last_number)
}

spec fn are_runs(network: Network, runs: [Run], before_text: Int, start: Int, end: Int) -> Bool {
  opaque
  (if runs.last() is some(last) { last.end() } else { start }) == end and every i, run in runs {
    run.number_before == (if i == 0 { start } else { runs[i - 1].end() })
      and start <= run.number_before < run.end() <= end
      and run.at == listing_of(network, before_text, run.number_before).size
      and every number in run.number_before + 1..run.end() + 1 {
        signed_decimal(number).size == run.width
      }
  }
}

spec fn Run.end(self) -> Int { @number_before + @count }

// A node's lines start with a run of their own.
spec fn are_between_runs(marks: [Int], runs: [Run], last_number: Int) -> Bool {
  every mark in marks {
    mark <= last_number and every run in runs { not (run.number_before < mark < run.end()) }
  }
}

spec fn Writer.has_recent_tails(self, network: Network) -> Bool {
  are_recent(network, @recent_runs, @recent_tails, @before_recent, @kept_text())
}

spec fn are_recent(
  network: Network,
  runs: [Run],
  tails: [Tail],
  before: Int,
  tail_text: [u8],
) -> Bool {
  every run in runs {
    every number in run.number_before + 1..run.end() + 1 {
      tails.get(number - 1 - before) is some(tail)
        and is_tail_of(network, number, run.stem_size, tail, tail_text)
    }
  }
}

// It's what the line has after its number and this much more.
spec fn is_tail_of(
  network: Network,
  number: Int,
  stem_size: Int,
  tail: Tail,
  tail_text: [u8],
) -> Bool {
  opaque
  line = after_number(network, number)
  0 <= stem_size <= line.size and tail.spells(tail_text, line[stem_size..])
}

// These leave out the padding.
spec fn Writer.kept_text(self) -> [u8] { @tail_text[..max(@tail_text.size - padding, 0)] }
spec fn Writer.kept_tails(self) -> [Tail] { @tails[..max(@tails.size - small, 0)] }

spec fn Writer.has_padding(self) -> Bool {
  @tails.size >= small and @tail_text.size > padding and @tail_text[0] == '\n'
}

spec fn is_stem(network: Network, path: [LegId], stem: [u8], sizes: [Int]) -> Bool {
  opaque
  sizes.size > path.size
    and chain_text(network, path).is_prefix_of(stem)
    and every depth in 0..path.size + 1 { sizes[depth] == chain_text(network, path[..depth]).size }
}

proof fn read_stem(network: Network, path: [LegId], stem: [u8], sizes: [Int], depth: Int) {
  require is_stem(network, path, stem, sizes), 0 <= depth <= path.size
  claim is_stem(network, path[..depth], stem, sizes)
    and depth < sizes.size
    and 0 <= sizes[depth] <= stem.size
  claim stem[..sizes[depth]] == chain_text(network, path[..depth])
}

// The summary points to a tail for each of the subtree's trips.
spec fn is_kept_as(
  network: Network,
  summary: Int,
  subtree: Subtree,
  tails: [Tail],
  tail_text: [u8],
) -> Bool {
  opaque
  (first, count) = (summary / (large + 1), summary % (large + 1))
  summary >= 0
    and count == subtree.endings.size
    and first + count <= tails.size
    and every i in 0..count {
      tails[first + i].spells(tail_text, tail_in(network, subtree, i))
    }
}

spec fn tail_in(network: Network, subtree: Subtree, i: Int) -> [u8] {
  opaque
  own = if subtree.endings.size <= small {
    step_text(network, subtree.leg_id, subtree.follows_rest)
  } else {
    []
  }

  own + way_text(network, subtree.leg_id, subtree.endings.get(i) else [])
}

// A node's lines have a stem that ends just before it or just after it, and then its tails.
proof fn lines_below(network: Network, node: [LegId]) {
  spec subtree = subtree_of(network, node)
  spec stem =
    chain_text(network, if subtree.endings.size <= small { node[..node.size - 1] } else { node })

  require node.size > 1, every leg_id in node { leg_id < network.legs.size }

  claim every i in 0..subtree.endings.size {
    after_number(network, trips_before(network, node) + i + 1)
      == stem + tail_in(network, subtree, i)
  } by {
    numbering.trips_below(network, node)
    spelling.split_line(network, trips_before(network, node) + i + 1, node, subtree.endings[i])
  }
}

// These tails go with the stem to make the lines after `before`.
spec fn are_tails_for(
  network: Network,
  before: Int,
  stem: [u8],
  tails: [Tail],
  tail_text: [u8],
) -> Bool {
  every i, tail in tails {
    stem.is_prefix_of(after_number(network, before + i + 1))
      and is_tail_of(network, before + i + 1, stem.size, tail, tail_text)
  }
}

proof fn Writer.read_summary(self, network: Network, children: Children, i: Int, summary: Int) {
  spec subtree = children.subtree(network, @way.path, i)
  spec before = trips_up_to(network, @way.path, children.first + i)
  spec (first, count) = (summary / (large + 1), summary % (large + 1))
  spec stem =
    chain_text(network, if count <= small { @way.path } else { @way.path + [subtree.leg_id] })

  require children.are_below(network, @way.path), 0 <= i < children.count
  require is_kept_as(network, summary, subtree, @kept_tails(), @kept_text())

  claim summary >= 0 and first + count <= @kept_tails().size
  claim trips_up_to(network, @way.path, children.first + i + 1) == before + count
  claim subtree.leg_id == children.first + i and subtree.follows_rest == children.follow_rest
  claim are_tails_for(network, before, stem, @tails[first..first + count], @kept_text())

  node = @way.path + [subtree.leg_id]
  allowable.chains_run_forward(network, @way.path)
  lines_below(network, node)
  prove every j in 0..count {
    stem.is_prefix_of(after_number(network, before + j + 1))
      and is_tail_of(network, before + j + 1, stem.size, @tails[first + j], @kept_text())
  }
}

proof fn lines_are_right(
  network: Network,
  before: Int,
  stem: [u8],
  tails: [Tail],
  kept: [u8],
  tail_text: [u8],
) {
  require are_tails_for(network, before, stem, tails, kept), kept.is_prefix_of(tail_text)
  decreases tails.size
  claim lines.lines_for(before + 1, stem, tails, tail_text)
    == listing_of(network, before, before + tails.size)

  if tails.last() is some(last) {
    lines_are_right(network, before, stem, tails[..tails.size - 1], kept, tail_text)
  }
}

proof fn add_run(network: Network, runs: [Run], before_text: Int, start: Int, run: Run) {
  require are_runs(network, runs, before_text, start, run.number_before),
    run.count > 0,
    start <= run.number_before
  require run.at == listing_of(network, before_text, run.number_before).size
  require every number in run.number_before + 1..run.end() + 1 {
    signed_decimal(number).size == run.width
  }

  claim are_runs(network, runs + [run], before_text, start, run.end())
}

// A line of the text is between the lines before it and those after.
proof fn find_line(
  network: Network,
  before_text: Int,
  number: Int,
  last_number: Int,
  stem_size: Int,
) {
  spec text = listing_of(network, before_text, last_number)
  spec at = listing_of(network, before_text, number - 1).size + signed_decimal(number).size
  spec line = after_number(network, number)

  require before_text < number <= last_number

  claim listing_of(network, before_text, number).size == at + line.size <= text.size
  claim if 0 <= stem_size <= line.size { text[at + stem_size..at + line.size] == line[stem_size..] }
}

// These are the tails of the lines after `before`, from this far in.
spec fn are_tails_from(
  network: Network,
  before: Int,
  stem_size: Int,
  tails: [Tail],
  tail_text: [u8],
) -> Bool {
  every i, tail in tails {
    is_tail_of(network, before + i + 1, stem_size, tail, tail_text)
  }
}

proof fn tails_stay(
  network: Network,
  before: Int,
  stem_size: Int,
  tails: [Tail],
  text: [u8],
  more: [u8],
) {
  require are_tails_from(network, before, stem_size, tails, text), text.is_prefix_of(more)
  claim every i, tail in tails { is_tail_of(network, before + i + 1, stem_size, tail, more) }
}

pub proof fn Writer.keeps_summaries(self, network: Network, earlier: Writer) {
  require @keeps_all_of(earlier)
  claim forgets_nothing(self, earlier, network)
}

pub spec fn Writer.keeps_all_of(self, earlier: Writer) -> Bool {
  earlier.kept_tails().is_prefix_of(@kept_tails())
    and earlier.kept_text().is_prefix_of(@kept_text())
}

// What `keep` has kept stands for the node's subtree.
proof fn sum_up(
  network: Network,
  node: [LegId],
  stem_size: Int,
  summary: Int,
  tails: [Tail],
  tail_text: [u8],
) {
  spec subtree = subtree_of(network, node)
  spec (first, count) = (summary / (large + 1), summary % (large + 1))

  require node.size > 1,
    allowable.keeps_rules(network, node),
    summary >= 0,
    count == subtree.endings.size,
    first + count == tails.size
  require stem_size
    == chain_text(network, if count <= small { node[..node.size - 1] } else { node }).size
  require are_tails_from(network, trips_before(network, node), stem_size, tails[first..], tail_text)

  claim is_kept_as(network, summary, subtree, tails, tail_text)

  allowable.chains_run_forward(network, node)
  lines_below(network, node)
}
