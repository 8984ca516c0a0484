import ./model
import ./rules { Rules }
import ./search { Search }

// The items in all of its lists.
fn Writer.footprint(self) -> Int {
  @text.size
    + @stem.size
    + @stem_sizes.size
    + @recent_runs.size
    + @recent_tails.size
    + @tails.size
    + @tail_text.size
}

fn Writer.kept(self) -> Int { @tails.size + @tail_text.size }

// Writes a line or so at a time, so the search often enters a subtree that was too large to take.
fn Writer.write_lines(edit self, tree: Tree, edit search: Search, last_number: Int) {
  while @last_number < last_number {
    @begin_text(1)
    expect search.run(tree, edit self) is :at_trip | :at_start
  }
}

test "a subtree is kept once, however often its lines are written" {
  one_duty = Rules { bases: ["A"], min_rest: 1000 }
  rules = each(one_duty, Rules { ..one_duty, max_duty_flights: 8 })
  tree = model.tree_of(model.shuttle(30), rules)
  var writer = Writer(), search = Search(tree)
  writer.begin_page(1, 1 << 40)
  search.go_to(tree, edit writer, [0], none)
  writer.write_lines(tree, edit search, 5000)
  (kept, footprint) = (writer.kept(), writer.footprint())

  writer.write_lines(tree, edit search, 20_000)
  expect writer.kept() == kept and writer.footprint() <= footprint + 10
}
