import ./model
import ./rules { Rules }

type Few = Int where 1 <= it <= 6

locked port Paper = Sheet { add, text }
type Sheet { bytes: List<u8> = [] }

fn Sheet.add(edit self, bytes: [u8]) { @bytes.extend(bytes) }
fn Sheet.text(self) -> Text { @bytes.utf8_lossy() }

fn expect_the_models_listing(airline: model.Airline, threads: Int, sizes: Sizes) {
  tree = Tree(model.network_of(airline.flights, airline.rules))
  with Paper = Sheet {} {
    totals = list(tree, threads, sizes, bytes => Paper.add(bytes))
    lines = airline.numbered_lines()
    expect Paper.text() == lines.join("") and totals.trips == lines.size
    expect tree.network.all_but(totals.covered).map(flight => model.name_of(tree.network, flight))
      == airline.uncovered_names()
  }
}

test "the pages make up the model's listing, however the work is divided" (
  seed: u64,
  threads: Few,
  page_trips: Few,
  patience: Few,
  has_help: Bool,
  bytes_at_once: u8,
) {
  size = PageSize { trips: page_trips, bytes_at_once: Int(bytes_at_once) + 1 }
  model.each_airline(seed, airline => {
    sizes = Sizes {
      alone: size,
      together: size,
      patience,
      lag_for_help: if has_help { 0s } else { 1s },
    }

    expect_the_models_listing(airline, threads, sizes)
  })
}

test "long pages, which reuse the most text, make up the model's listing" (seed: u64) {
  model.each_airline(seed, airline => expect_the_models_listing(airline, 2, Sizes {}))
}

test "pages come out in order, whichever thread is ready first" {
  rules = Rules { bases: Set.of(["A"]), min_rest: 2, at_base: :rest }
  size = PageSize { trips: 5, bytes_at_once: 40 }
  simulate(only: [], () => {
    airline = model.Airline { flights: model.shuttle(4), rules }
    expect_the_models_listing(airline, 3, Sizes { together: size, lag_for_help: 0s })
  })
}

test "threads join in while writing is the slower job, and stand down when printing is" {
  var press = Turns { lag_for_help: 4ms }
  for (lag, wants_help) in [
    (3ms, false),
    (1ms, true),
    (1h, true),
    (0s - 17ms, false),
    (0s - 1h, false),
    (24ms, true),
  ] {
    press.pass_turn(1, lag)
    expect press.wants_help() == wants_help
  }
}

data Jammed {}

test "a failure to print ends every thread" {
  tree = Tree(model.network_of(model.shuttle(60), Rules { bases: Set.of(["A"]), min_rest: 1000 }))
  size = PageSize { trips: 5, bytes_at_once: 40 }
  sizes = Sizes { alone: size, together: size, lag_for_help: each(0s, 1s) }
  simulate(only: [], () => {
    expect list(tree, 3, sizes, bytes => if bytes.starts_with("21 ") {
      fail Jammed {}
    }) fails Jammed {}
  })
}
