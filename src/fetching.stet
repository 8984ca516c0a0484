// Fetches trips by number.
import ./census { Census, Sizes }
import ./pages { Scribe }
import ./walk { Tree }

pub type TripNumber = Int where it >= 1
pub data NoSuchTrip { number: Int, trips: Int }

// Returns the lines of these trips, in the order that they're asked for. It counts only as far as
// the highest, and takes each line from the page that a listing would print.
pub fn fetch(tree: Tree, sizes: Sizes, numbers: [TripNumber]) -> List<u8> {
  var census = Census(tree, sizes), lines = Map<Int, List<u8>>()
  var wanted = numbers.sorted().reversed()  // The lowest is last.
  while wanted.last() is some(lowest) {
    if census.is_complete() { fail NoSuchTrip { number: lowest, trips: census.trips } }
    for page in census.next_pages(tree) {
      if not (wanted.last() is some(next) and page.has(next)) { continue }
      var scribe = Scribe(tree)
      scribe.begin(tree, page)
      scribe.write_next(tree, Int.max_value())
      page_lines = scribe.lines().split_inclusive('\n')
      while wanted.last() is some(number) and page.has(number) {
        lines[number] = page_lines[number - page.first_number]
        wanted.pop()
      }
    }
  }

  numbers.flat_map(number => lines[number])
}
