import tasks
import ./model
import ./rules { Rules }

type Few = Int where 1 <= it <= 6

locked port Paper = Printed { add, text }
type Printed { bytes: List<u8> = [] }

fn Printed.add(edit self, bytes: [u8]) { @bytes.extend(bytes) }
fn Printed.text(self) -> Text { @bytes.utf8_lossy() }

fn expect_the_models_listing(airline: model.Airline, sizes: Sizes) {
  tree = Tree(model.network_of(airline.flights, airline.rules))
  with Paper = Printed {} {
    totals = list(SharedTree(tree), sizes, bytes => Paper.add(bytes))
    lines = airline.numbered_lines()
    expect Paper.text() == lines.join("") and totals.trips == lines.size
    expect tree.network.all_but(totals.covered).map(flight => model.name_of(tree.network, flight))
      == airline.uncovered_names()
  }
}

test "the pages make up the model's listing, however the work is divided" (
  seed: u64,
  trips_alone: Few,
  shared_pages: Few,
  patience: Few,
  bytes: u8,
  is_shared: Bool,
) {
  sizes = Sizes {
    trips_alone,
    bytes_alone: Int(bytes) + 1,
    shared_pages,
    page_bytes: Int(bytes) + 1,
    patience,
    lag_for_sharing: if is_shared { 0s } else { 1s },
  }

  model.each_airline(seed, airline => expect_the_models_listing(airline, sizes))
}

test "long pages, which reuse the most text, make up the model's listing" (seed: u64) {
  model.each_airline(seed, airline => expect_the_models_listing(airline, Sizes {}))
}

test "pages come out in order, whichever thread is ready first" {
  rules = Rules { bases: ["A"], min_rest: 2, at_base: :rest }
  sizes = Sizes { shared_pages: 6, page_bytes: 100, lag_for_sharing: 0s - most_lag }
  simulate(only: [], () => {
    expect_the_models_listing(model.Airline { flights: model.shuttle(4), rules }, sizes)
  })
}

// The listing starts out shared, and any time that's spent printing ends that.
test "one thread goes on from where the others were, once printing is the slower job" {
  airline = model.Airline { flights: model.shuttle(4), rules: Rules { bases: ["A"], min_rest: 2 } }

  tree = Tree(model.network_of(airline.flights, airline.rules))
  sizes = Sizes { shared_pages: 3, page_bytes: 1, lag_for_sharing: 0s }
  with Paper = Printed {} {
    _ = list(SharedTree(tree), sizes, bytes => {
      Paper.add(concat([bytes, "--"]))
      _ = tasks.sleep(1ms)
    })

    lines = airline.numbered_lines()
    expect Paper.text() == lines[..3].join("--") + "--" + lines[3..].join("") + "--"
  }
}

data Jammed {}

test "a failure to print ends the listing" {
  tree = Tree(model.network_of(model.shuttle(60), Rules { bases: ["A"], min_rest: 1000 }))
  sizes = Sizes { trips_alone: 5, page_bytes: 1, lag_for_sharing: each(0s - most_lag, 1s) }
  simulate(only: [], () => {
    expect list(SharedTree(tree), sizes, bytes => if bytes.starts_with("21 ") {
      fail Jammed {}
    }) fails Jammed {}
  })
}
