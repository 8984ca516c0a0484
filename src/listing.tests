import tasks
import ./helpers { Few, shuttle_tree }
import ./model
import ./rules { Rules }

locked port Paper = Printed { add, text }
type Printed { bytes: List<u8> = [] }

fn Printed.add(edit self, bytes: [u8]) { @bytes.extend(bytes) }
fn Printed.text(self) -> Text { @bytes.utf8_lossy() }

fn expect_the_models_listing(airline: model.Airline, sizes: ListingSizes) {
  tree = airline.tree()
  with Paper = Printed {} {
    totals = list(SharedTree(tree), sizes, bytes => Paper.add(bytes))
    lines = airline.numbered_lines()
    expect Paper.text() == lines.join("") and totals.trips == lines.size
    expect tree.network.uncovered_in_order(totals.covered)
        .map(leg_id => model.name_of(tree.network, leg_id))
      == airline.uncovered_names()
  }
}

test "the pages make up the model's listing, however the work is divided" (
  seed: u64,
  trips_alone: Few,
  shared_pages: Few,
  patience: Few,
  bytes: u8,
  is_shared: Bool,
) {
  sizes = ListingSizes {
    trips_alone,
    bytes_alone: Int(bytes) + 1,
    shared_pages,
    page_bytes: Int(bytes) + 1,
    patience,
    lag_for_sharing: if is_shared { 0s } else { 1s },
  }

  model.each_airline(seed, airline => expect_the_models_listing(airline, sizes))
}

test "a base's pages are its lines of the model's listing, however the work is divided" (
  seed: u64,
  trips_alone: Few,
  shared_pages: Few,
  patience: Few,
  is_shared: Bool,
) {
  lag_for_sharing = if is_shared { 0s } else { 1s }
  sizes = ListingSizes { trips_alone, shared_pages, page_bytes: 100, patience, lag_for_sharing }
  model.each_airline(seed, airline => {
    tree = airline.tree()
    (trips, lines) = (airline.trips(), airline.numbered_lines())
    for name in airline.rules.bases {
      shared = SharedTree(tree, tree.network.find_base(name))
      before = trips.count(trip => trip[0].flight.from < name)
      sifted = lines.filter(line => line.words().get(1) == name)
      with Paper = Printed {} {
        totals = list(shared, sizes, before, bytes => Paper.add(bytes))
        expect Paper.text() == sifted.join("") and totals.trips == sifted.size
      }
    }
  })
}

test "long pages, which reuse the most text, make up the model's listing" (seed: u64) {
  model.each_airline(seed, airline => expect_the_models_listing(airline, ListingSizes {}))
}

test "pages come out in order, whichever thread is ready first" {
  rules = Rules { bases: ["A"], min_rest: 2, at_base: :rest }
  sizes = ListingSizes { shared_pages: 6, page_bytes: 100, lag_for_sharing: 0s - most_lag }
  simulate(only: [], () => {
    expect_the_models_listing(model.Airline { flights: model.shuttle(4), rules }, sizes)
  })
}

// The listing starts out shared, and any time that's spent printing ends that.
test "one thread goes on from where the others were, once printing is the slower job" {
  airline = model.Airline { flights: model.shuttle(4), rules: Rules { bases: ["A"], min_rest: 2 } }

  tree = airline.tree()
  sizes = ListingSizes { shared_pages: 3, page_bytes: 1, lag_for_sharing: 0s }
  with Paper = Printed {} {
    _ = list(SharedTree(tree), sizes, bytes => {
      Paper.add(concat([bytes, "--"]))
      _ = tasks.sleep(1ms)
    })

    lines = airline.numbered_lines()
    expect Paper.text() == lines[..3].join("--") + "--" + lines[3..].join("") + "--"
  }
}

// Each sheet holds a buffer until it's printed, and one is made only if none is spare. So those
// that are left at the end are the most that were ever in use.
test "a slow reader holds the threads back" {
  tree = shuttle_tree(60)
  batch = Batch { shared: SharedTree(tree), pager: Pager(tree, 1000), pages: 100, page_trips: 2 }
  simulate(only: [], () => with Spare = Spares {} {
    (spell, _) = print_shared(batch, ListingSizes {}, _ => { _ = tasks.sleep(1s) })
    var buffers = 0, scribes = 0
    while not Spare.take_buffer().is_empty() { buffers += 1 }
    while Spare.take_scribe() is not none { scribes += 1 }
    expect spell.trips == 200
    expect 1 < buffers <= 4 * cores.count() + 1 and scribes <= cores.count()
  })
}

test "one thread holds only a little text, however long its page is" {
  tree = shuttle_tree(8)
  sizes = ListingSizes { bytes_alone: 1000, lag_for_sharing: 1s }
  totals = list(SharedTree(tree), sizes, bytes => {
    expect bytes.size < 5000
    _ = tasks.sleep(1s)
  })

  expect totals.trips == 1596
}

// A and C are bases, each with a shuttle, whose flights' names have this much padding.
fn two_shuttles(count: Int, padding_at_a: Size, padding_at_c: Size) -> model.Airline {
  shuttle = model.shuttle(count)
  at_a = shuttle.map(f => model.Flight { ..f, name: f.name + "a".repeat(padding_at_a) })
  at_c = shuttle.map(f => model.Flight {
    ..f,
    name: "C" + f.name + "c".repeat(padding_at_c),
    from: if f.from == "A" { "C" } else { "D" },
    to: if f.to == "A" { "C" } else { "D" },
  })

  model.Airline { flights: at_a + at_c, rules: Rules { bases: ["A", "C"], min_rest: 1000 } }
}

test "threads hold only a little text when long lines follow short ones" {
  airline = two_shuttles(6, 0, 300)
  tree = airline.tree()
  sizes = ListingSizes { bytes_alone: 4000, page_bytes: 4000, lag_for_sharing: 0s - most_lag }
  _ = list(SharedTree(tree), sizes, bytes => { expect bytes.size < 25_000 })
}

// A writer finishes the subtrees that it has begun to copy, which here have one line.
test "no text is much larger than was asked for, whatever its lines are like" (
  padding_at_a: u8,
  padding_at_c: u8,
  hundreds_of_bytes: Few,
  shared_pages: Few,
  is_shared: Bool,
) {
  airline = two_shuttles(4, padding_at_a, padding_at_c)
  tree = airline.tree()
  lines = airline.numbered_lines()
  longest_line = try lines.map(line => line.size).max()
  bytes = 100 * hundreds_of_bytes
  sizes = ListingSizes {
    bytes_alone: bytes,
    page_bytes: bytes,
    shared_pages,
    lag_for_sharing: if is_shared { 0s - most_lag } else { 1s },
  }

  with Paper = Printed {} {
    totals = list(SharedTree(tree), sizes, text => {
      expect text.size < 4 * bytes + longest_line
      Paper.add(text)
    })

    expect Paper.text() == lines.join("") and totals.trips == lines.size
  }
}

test "a page that's too long to write ahead keeps its place, whichever thread is ready first" {
  sizes = ListingSizes { shared_pages: 6, page_bytes: 100, lag_for_sharing: 0s - most_lag }
  simulate(only: [], () => expect_the_models_listing(two_shuttles(3, 0, 70), sizes))
}

data Jammed {}

test "a failure to print ends the listing" {
  tree = shuttle_tree(60)
  sizes = ListingSizes { trips_alone: 5, page_bytes: 1, lag_for_sharing: each(0s - most_lag, 1s) }
  simulate(only: [], () => {
    expect list(SharedTree(tree), sizes, bytes => if bytes.starts_with("21 ") {
      fail Jammed {}
    }) fails Jammed {}
  })
}
