// Fetches trips by number.
import parallel
import ./census { Census, CensusSizes }
import ./network { Network }
import ./numbering { all_trips }
import ./pages { Page, Pager, Scribe }
import ./spelling { line_of }
import ./walk { Tree }

pub type TripNumber = Int where it >= 1
pub data NoSuchTrip { number: Int, trips: Int }

// A page of the census, and the numbers that are wanted from it, in order.
data Errand { page: Page, numbers: List<TripNumber> }

// Returns the lines of these trips, in the order that they're asked for. It counts only as far as
// the highest.
pub fn fetch(tree: Tree, sizes: CensusSizes, numbers: [TripNumber]) -> List<u8> {
  // Neither of these mentions the sizes, which are all that the number of threads changes.
  claim succeeds == every number in numbers { number <= all_trips(tree.network).size }
  claim if fails NoSuchTrip(missing) {
    numbers.has(missing.number)
      and missing.number > missing.trips
      and missing.trips == all_trips(tree.network).size
  }

  claim if succeeds {
    result == numbers.flat_map(number => line_of(tree.network, number))
  }

  var wanted = numbers.sorted()
  wanted.dedup()
  errands = errands_for(tree, sizes, wanted)
  parts = parallel.map(errands, errand => errand.run(tree))
  lines = parts.flatten()
  proof lines_follow_numbers(tree.network, errands, parts)
  var text = List<u8>()
  for done, number in numbers {
    invariant text == numbers[..done].flat_map(each => line_of(tree.network, each))

    at = wanted.partition_point(each => each < number)
    prove wanted.has(number) and wanted[at] == number
    text.extend(lines[at])
  }

  text
}

proof fn lines_follow_numbers(network: Network, errands: [Errand], parts: [List<List<u8>>]) {
  require parts.size == errands.size,
    every i, errand in errands { are_lines_of(network, errand.numbers, parts[i]) }
  decreases errands.size
  claim are_lines_of(
    network,
    errands.flat_map(errand => errand.numbers),
    parts.flat_map(part => part),
  )

  if errands.size > 0 {
    lines_follow_numbers(network, errands[..errands.size - 1], parts[..errands.size - 1])
  }
}

spec fn are_lines_of(network: Network, numbers: [Int], lines: [List<u8>]) -> Bool {
  lines.size == numbers.size and every i, number in numbers { lines[i] == line_of(network, number) }
}

fn errands_for(tree: Tree, sizes: CensusSizes, wanted: [TripNumber]) -> List<Errand> {
  spec total = all_trips(tree.network).size
  proved require wanted.sorted((a, b) => a < b)
  claim succeeds == every number in wanted { number <= total }
  claim if fails NoSuchTrip(missing) {
    wanted.has(missing.number) and missing.number > missing.trips and missing.trips == total
  }

  claim if succeeds {
    result.flat_map(errand => errand.numbers) == wanted
      and every errand in result { errand.page.is_in(tree.network) }
  }

  var census = Census(tree, sizes, wanted.last() else 0), errands = List<Errand>(), given = 0
  while not census.is_over() {
    spec before = census.trips
    pages = census.next_pages(tree)
    for done, page in pages {
      invariant are_given(
        tree.network,
        errands,
        wanted,
        given,
        if done == 0 { before } else { pages[done - 1].last_number() },
      )

      rest = wanted[given..]
      count = rest.partition_point(number => page.has(number))
      if count > 0 { errands.push(Errand { page, numbers: rest[..count] }) }
      given += count
    }
  }

  if wanted.get(given) is some(number) { fail NoSuchTrip { number, trips: census.trips } }
  errands
}

// The errands have the first `given` numbers, which are those up to `last`.
spec fn are_given(
  network: Network,
  errands: [Errand],
  wanted: [Int],
  given: Int,
  last: Int,
) -> Bool {
  0 <= given <= wanted.size
    and errands.flat_map(errand => errand.numbers) == wanted[..given]
    and (every errand in errands { errand.page.is_in(network) })
    and every i, number in wanted { (i < given) == (number <= last) }
}

// Returns a line for each number.
fn Errand.run(self, tree: Tree) -> List<List<u8>> {
  proved require @page.is_in(tree.network)
  claim are_lines_of(tree.network, @numbers, result)

  var pager = Pager.at(tree, @page), scribe = Scribe(tree), lines = List<List<u8>>()
  for number in @numbers {
    scribe.begin(tree, pager.skip_to(tree, number))
    scribe.write_next(tree, Int.max_value())
    prove spelling.listing_of(tree.network, number - 1, number) == line_of(tree.network, number)
    lines.push(copy scribe.lines())
  }

  lines
}
