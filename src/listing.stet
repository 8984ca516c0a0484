// Turns a page of trips into text, such as "3 MEM 101 205 | 412 311", with a bar for each rest.
import ./census { Page }
import ./walk { Step, Tree, Walk }

// The text of a walk's node. Neighboring nodes share all but their last flights, so only those are
// written again.
type Line {
  bytes: List<u8> = [],
  step_ends: List<Int> = [],  // This is where each step's text ends.
}

// Puts the step at this depth, and drops any that were there or deeper.
inline fn Line.set_step(edit self, tree: Tree, depth: Int, step: Step) {
  flight = tree.network.flights[step.flight]
  if depth == 0 {
    @bytes.clear()
    @bytes.extend(" {flight.from}")
  } else {
    @bytes.truncate(@step_ends[depth - 1])
  }

  if step.follows_rest { @bytes.extend(" |") }
  @bytes.push(' ')
  @bytes.extend(flight.name)
  @step_ends.truncate(depth)
  @step_ends.push(@bytes.size)
}

// Returns a line for each of the page's trips.
pub fn page_text(tree: Tree, page: Page) -> List<u8> {
  var walk = Walk.at(tree, page.start), line = Line {}, text = List<u8>()
  for depth, step in walk.steps { line.set_step(tree, depth, step) }

  var number = page.first_number
  loop {
    if walk.is_trip(tree) {
      text.extend_number(number, 10)
      text.extend(line.bytes)
      text.push('\n')
      number += 1
      if number == page.first_number + page.trips { return text }
    }

    if not walk.advance(tree) { panic("a page's trips were counted by the same walk") }
    line.set_step(tree, walk.steps.size - 1, walk.last_step())
  }
}
