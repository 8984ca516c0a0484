// Fetches trips by number.
import parallel
import ./census { Census, Sizes }
import ./pages { Page, Pager, Scribe }
import ./walk { Tree }

pub type TripNumber = Int where it >= 1
pub data NoSuchTrip { number: Int, trips: Int }

// A page of the census, and the numbers that are wanted from it, in order.
data Errand { page: Page, numbers: List<TripNumber> }

// Returns the lines of these trips, in the order that they're asked for. It counts only as far as
// the highest.
pub fn fetch(tree: Tree, sizes: Sizes, numbers: [TripNumber]) -> List<u8> {
  var wanted = numbers.sorted()
  wanted.dedup()
  errands = errands_for(tree, sizes, wanted)
  lines = parallel.map(errands, errand => errand.run(tree)).flatten()
  numbers.flat_map(number => lines[wanted.partition_point(each => each < number)])
}

fn errands_for(tree: Tree, sizes: Sizes, wanted: [TripNumber]) -> List<Errand> {
  var census = Census(tree, sizes, wanted.last() else 0), errands = List<Errand>(), rest = wanted
  while not census.is_over() {
    for page in take census.next_pages(tree) {
      count = rest.partition_point(number => page.has(number))
      if count > 0 { errands.push(Errand { page, numbers: rest[..count] }) }
      rest = rest[count..]
    }
  }

  if rest.first() is some(number) { fail NoSuchTrip { number, trips: census.trips } }
  errands
}

// Returns a line for each number.
fn Errand.run(self, tree: Tree) -> List<List<u8>> {
  var pager = Pager.at(tree, @page), scribe = Scribe(tree)
  @numbers.map(number => {
    scribe.begin(tree, pager.skip_to(tree, number))
    scribe.write_next(tree, Int.max_value())
    copy scribe.lines()
  })
}
