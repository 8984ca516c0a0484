// Turns a page of trips into text, such as "3 MEM 101 205 | 412 311", with a bar for each rest.
import ./census { Census, Page, Sizes }
import ./walk { Step, Tree, Walk }

// The text of a walk's node. Neighboring nodes share all but their last flights, so only those are
// written again.
type Line {
  bytes: List<u8> = [],
  step_ends: List<Int> = [],  // This is where each step's text ends.
}

// Puts the step at this depth, and drops any that were there or deeper.
inline fn Line.set_step(edit self, tree: Tree, depth: Int, step: Step) {
  flight = tree.network.flights[step.flight]
  if depth == 0 {
    @bytes.clear()
    @bytes.extend(" {flight.from}")
  } else {
    @bytes.truncate(@step_ends[depth - 1])
  }

  if step.follows_rest { @bytes.extend(" |") }
  @bytes.push(' ')
  @bytes.extend(flight.name)
  @step_ends.truncate(depth)
  @step_ends.push(@bytes.size)
}

// Returns a line for each of the page's trips.
pub fn page_text(tree: Tree, page: Page) -> List<u8> {
  var walk = Walk.at(tree, page.start), line = Line {}, text = List<u8>()
  for depth, step in walk.steps { line.set_step(tree, depth, step) }

  var number = page.first_number
  loop {
    if walk.is_trip(tree) {
      text.extend_number(number, 10)
      text.extend(line.bytes)
      text.push('\n')
      number += 1
      if not page.has(number) { return text }
    }

    if not walk.advance(tree) { panic("a page's trips were counted by the same walk") }
    line.set_step(tree, walk.steps.size - 1, walk.last_step())
  }
}

pub type TripNumber = Int where it >= 1
pub data NoSuchTrip { number: Int, trips: Int }

// Returns the lines of these trips, in the order that they're asked for. It counts only as far as
// the highest, and takes each line from the page that a listing would print.
pub fn fetch(tree: Tree, sizes: Sizes, numbers: [TripNumber]) -> List<u8> {
  var census = Census(tree, sizes), lines = Map<Int, List<u8>>()
  var wanted = numbers.sorted().reversed()  // The lowest is last.
  while wanted.last() is some(lowest) {
    if census.is_complete() { fail NoSuchTrip { number: lowest, trips: census.trips } }
    for page in census.next_pages(tree) {
      if not (wanted.last() is some(next) and page.has(next)) { continue }
      text = page_text(tree, page)
      page_lines = text.split_inclusive('\n')
      while wanted.last() is some(number) and page.has(number) {
        lines[number] = page_lines[number - page.first_number]
        wanted.pop()
      }
    }
  }

  numbers.flat_map(number => lines[number])
}
