// Lists every trip, on as many threads as the reader can keep up with.
//
// Threads write pages side by side, but only one can print at a time. If printing takes longer than
// the writing does, as it often will into a pipe, they would only queue for it, and it's quicker
// for one thread to do both, a little at a time, while the text is still in its core's cache. So
// the listing goes in spells, and times each one to choose how to do the next.
import cores
import ./pages { Page, Pager, Scribe, Totals }
import ./walk { Tree }

// How the work is divided. None of these changes what's printed.
pub data Sizes {
  // One thread's spell is a page of this many trips, which is printed in parts of about this size.
  trips_alone: Count = 1 << 18,
  bytes_alone: Count = 200 << 10,
  // A shared spell has this many pages, of about this size.
  shared_pages: Count = 1024,
  page_bytes: Count = 512 << 10,
  patience: Count = 1 << 17,
  // Spells are shared once writing has taken this much longer than printing.
  lag_for_sharing: Duration = 4ms,
}

type Count = Int where it >= 1

// `lag` is how much longer the writing took than the printing.
data Spell { trips: Int = 0, bytes: Int = 0, lag: Duration = 0s }

// The lag is kept within this, so that what's long past is forgotten.
const most_lag = 20ms

pub fn list<E: Copy>(tree: Tree, sizes: Sizes, print: concurrent fn([u8]) fails E) -> Totals {
  var pager = Pager(tree, sizes.patience), lag = 0s, line_bytes = 64
  with Spare = Spares {} {
    while not pager.is_finished {
      spell = if lag >= sizes.lag_for_sharing and cores.count() > 1 {
        page_trips = sizes.page_bytes.ceil_div(line_bytes)
        (shared, rest) =
          print_shared(tree, Batch { pager, pages: sizes.shared_pages, page_trips }, print)
        pager = rest
        shared
      } else {
        print_alone(tree, edit pager, sizes, print)
      }

      lag = max(0s - most_lag, min(lag + spell.lag, most_lag))
      if spell.trips > 0 { line_bytes = spell.bytes / spell.trips }
    }
  }

  pager.totals()
}

fn print_alone<E>(tree: Tree, edit pager: Pager, sizes: Sizes, print: fn([u8]) fails E) -> Spell {
  started = Clock.monotonic()
  page = pager.next(tree, sizes.trips_alone) else return Spell {}
  var scribe = Spare.take_scribe() else Scribe(tree)
  scribe.begin(tree, page)
  var bytes = 0, printing = 0s
  while not scribe.is_done() {
    // The runtime enlarges a pipe to hold a write. So a large first one gets a pipe of 1 MB, and
    // then neither side has to sleep as often.
    is_first = page.first_number == 1 and bytes == 0
    scribe.write_next(tree, if is_first { 3 * sizes.bytes_alone } else { sizes.bytes_alone })
    bytes += scribe.lines().size
    printing += time_of(() => print(scribe.lines()))
  }

  Spare.put_scribe(scribe)
  writing = Clock.monotonic() - started - printing
  Spell { trips: page.trips, bytes, lag: writing - printing }
}

type Batch { pager: Pager, pages: Int, page_trips: Int }

fn Batch.next(edit self, tree: Tree) -> Page? {
  if @pages == 0 { return none }
  @pages -= 1
  @pager.next(tree, @page_trips)
}

// The page's text is at the start of the buffer.
data Sheet { buffer: List<u8>, bytes: Size, trips: Int, writing: Duration }

// The fold runs only a few pages ahead of the one that's being printed, so a slow reader holds the
// search back and doesn't fill the memory.
fn print_shared<E: Copy>(
  tree: Tree,
  take batch: Batch,
  print: concurrent fn([u8]) fails E,
) -> (Spell, Pager) {
  (whole, rest) = cores.fold_stream(
    batch,
    (edit source) => source.next(tree),
    :in_order,
    Spell {},
    page => write_sheet(tree, page),
    (edit spell, take sheet) => {
      spell.trips += sheet.trips
      spell.bytes += sheet.bytes
      spell.lag += sheet.writing - time_of(() => print(sheet.buffer[..sheet.bytes]))
      Spare.put_buffer(take sheet.buffer)
    },
  )

  (whole, rest.pager)
}

fn write_sheet(tree: Tree, page: Page) -> Sheet {
  started = Clock.monotonic()
  var scribe = Spare.take_scribe() else Scribe(tree)
  scribe.begin(tree, page)
  scribe.write_next(tree, Int.max_value())
  bytes = scribe.lines().size
  buffer = scribe.swap_buffer(tree, Spare.take_buffer())
  Spare.put_scribe(scribe)
  Sheet { buffer, bytes, trips: page.trips, writing: Clock.monotonic() - started }
}

inline fn time_of<E>(work: fn() fails E) -> Duration {
  started = Clock.monotonic()
  work()
  Clock.monotonic() - started
}

// Scribes are used again for what they remember, and buffers to save clearing new ones.
locked port Spare = Spares { take_scribe, put_scribe, take_buffer, put_buffer }

type Spares { scribes: List<Scribe> = [], buffers: List<List<u8>> = [] }

fn Spares.take_scribe(edit self) -> Scribe? { @scribes.pop() }
fn Spares.put_scribe(edit self, take scribe: Scribe) { @scribes.push(scribe) }
fn Spares.take_buffer(edit self) -> List<u8> { @buffers.pop() else [] }
fn Spares.put_buffer(edit self, take buffer: List<u8>) { @buffers.push(buffer) }
