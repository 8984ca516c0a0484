// Lists every trip, on as many threads as the reader can keep up with.
//
// Threads write pages side by side, but only one can print at a time. If printing takes longer than
// the writing does, as it often will into a pipe, they would only queue for it, and it's quicker
// for one thread to do both, a little at a time, while the text is still in its core's cache. So
// the listing goes in spells, and times each one to choose how to do the next.
import cores
import ./census { TooManyTrips }
import ./numbering { Span }
import ./pages { Page, Pager, Scribe, Totals }
import ./shared_tree { SharedTree }
import ./spelling { listing_of }
import ./walk { Tree }

// How the work is divided. None of these changes what's printed.
pub data ListingSizes {
  // One thread's spell is a page of this many trips, which is printed in parts of about this size.
  trips_alone: Count = 1 << 18,
  bytes_alone: Count = 200 << 10,
  // A shared spell has this many pages, of about this size.
  shared_pages: Count = 1024,
  page_bytes: Count = 512 << 10,
  patience: Count = 1 << 17,
  // Spells are shared once writing has taken this much longer than printing.
  lag_for_sharing: Duration = 4ms,
}

type Count = Int where it >= 1

// `lag` is how much longer the writing took than the printing.
data Spell {
  before: Int,
  is_first: Bool = false,
  trips: Int = 0,
  bytes: Int = 0,
  lag: Duration = 0s,
}

// All of a listing is printed here, so each text has the lines that follow the last one's.
fn Spell.print_next<E>(
  edit self,
  shared: Frozen<SharedTree>,
  text: [u8],
  trips: Int,
  print: fn([u8]) fails E,
) {
  proved require text == listing_of(shared.tree.network, @before + @trips, @before + @trips + trips)
  proved require shared.span().first <= @before + @trips
    and @before + @trips + trips <= shared.span().end
  claim if succeeds { @trips == old @trips + trips }

  spec run = Span { first: @before + @trips, end: @before + @trips + trips }
  proof spelling.runs_are_in_listing(shared.tree.network, shared.span(), run)
  @lag -= time_of(() => print(text))
  @trips += trips
  @bytes += text.size
}

// The lag is kept within this, so that what's long past is forgotten.
const most_lag = 20ms

// `before` is the number of trips that come before the first one to be listed.
pub fn list<E: Copy>(
  shared: Frozen<SharedTree>,
  sizes: ListingSizes,
  before: Int = 0,
  print: concurrent fn([u8]) fails E,
) -> Totals {
  proved require before == shared.span().first

  // Its count is that of the lines that it has printed.
  claim if succeeds { result.are_of(shared.tree.network, shared.span()) }

  tree = shared.tree
  var pager = Pager(tree, sizes.patience, shared.base, before)

  var printed = 0, lag = 0s, line_bytes = 64
  with Spare = Spares {} {
    while not pager.is_finished {
      invariant pager.is_in(tree.network) and pager.span(tree.network) == shared.span()
      invariant before + printed == pager.passed()

      proof pager.stays_in_span(tree.network)
      if pager.is_out_of_numbers() { fail TooManyTrips {} }
      spell = if lag >= sizes.lag_for_sharing and cores.count() > 1 {
        page_trips = sizes.page_bytes.ceil_div(line_bytes)
        (together, rest) =
          print_shared(Batch { shared, pager, pages: sizes.shared_pages, page_trips }, sizes, print)
        pager = rest
        together
      } else {
        print_alone(shared, edit pager, sizes, print)
      }

      printed += spell.trips
      lag = max(0s - most_lag, min(lag + spell.lag, most_lag))
      if spell.trips > 0 { line_bytes = spell.bytes / spell.trips }
    }
  }

  Totals { ..pager.totals(), trips: printed }
}

// The spell has printed just the lines that the pager has passed since it was at `earlier`.
spec fn Spell.has_printed(self, tree: Tree, earlier: Pager, pager: Pager) -> Bool {
  pager.is_in(tree.network)
    and pager.span(tree.network) == earlier.span(tree.network)
    and @before == earlier.passed()
    and @before + @trips == pager.passed()
}

fn print_alone<E>(
  shared: Frozen<SharedTree>,
  edit pager: Pager,
  sizes: ListingSizes,
  print: fn([u8]) fails E,
) -> Spell {
  proved require pager.is_in(shared.tree.network)
    and pager.span(shared.tree.network) == shared.span()
  claim if succeeds { result.has_printed(shared.tree, old pager, pager) }

  tree = shared.tree
  started = Clock.monotonic()
  var spell = Spell { before: pager.trips(), is_first: pager.trips() == pager.skipped }
  page = pager.next(tree, sizes.trips_alone) else return spell
  spell.print_page(shared, page, sizes.bytes_alone, print)
  printing = 0s - spell.lag
  spell.lag += Clock.monotonic() - started - printing
  spell
}

spec fn is_listed(shared: Frozen<SharedTree>, page: Page) -> Bool {
  page.is_in(shared.tree.network)
    and shared.span().first < page.first_number
    and page.last_number() <= shared.span().end
}

// Writes and prints a page in parts of about this many bytes.
fn Spell.print_page<E>(
  edit self,
  shared: Frozen<SharedTree>,
  page: Page,
  bytes: Int,
  print: fn([u8]) fails E,
) {
  proved require is_listed(shared, page) and @before + @trips == page.first_number - 1
  claim if succeeds { @before == old @before and @trips == old @trips + page.trips }

  tree = shared.tree
  var scribe = take_scribe(shared)
  scribe.begin(tree, page)
  while not scribe.is_done() {
    invariant scribe.is_writing(tree.network, page.last_number())
    invariant @before == old @before and @before + @trips == scribe.written()

    // The runtime enlarges a pipe to hold a write. So a large first one gets a pipe of 1 MB, and
    // then neither side has to sleep as often.
    scribe.write_next(tree, if @is_first and @trips == 0 { 3 * bytes } else { bytes })
    @print_next(shared, scribe.lines(), scribe.last_number() - @before - @trips, print)
  }

  Spare.put_scribe(IdleScribe { shared, scribe })
}

// These four pass between threads, so each says which tree it's for.
type Batch { shared: Frozen<SharedTree>, pager: Pager, pages: Int, page_trips: Int }
  claim @pager.is_in(@shared.tree.network) and @pager.span(@shared.tree.network) == @shared.span()

type Order { shared: Frozen<SharedTree>, page: Page }
  claim is_listed(@shared, @page)

// The page's text is at the start of the buffer.
type Sheet {
  shared: Frozen<SharedTree>,
  before: Int,
  trips: Int,
  buffer: List<u8>,
  bytes: Size,
  writing: Duration,
}
  claim @shared.span().first <= @before and @before + @trips <= @shared.span().end
  claim @bytes <= @buffer.size
    and @buffer[..@bytes] == listing_of(@shared.tree.network, @before, @before + @trips)

type IdleScribe { shared: Frozen<SharedTree>, scribe: Scribe }
  claim @scribe.is_for(@shared.tree.network)

fn Batch.next(edit self) -> Order? {
  if @pages == 0 { return none }
  @pages -= 1
  page = try @pager.next(@shared.tree, @page_trips)
  Order { shared: @shared, page }
}

// The fold runs only a few pages ahead of the one that's being printed, so a slow reader holds the
// search back and doesn't fill the memory.
fn print_shared<E: Copy>(
  take batch: Batch,
  sizes: ListingSizes,
  print: concurrent fn([u8]) fails E,
) -> (Spell, Pager) {
  claim if succeeds {
    result.0.has_printed(batch.shared.tree, batch.pager, result.1)
  }

  (shared, before) = (copy batch.shared, batch.pager.trips())
  (whole, rest) = cores.fold_stream(
    batch,
    (edit source) => source.next(),
    :in_order,
    Spell { before },
    order => write_sheet(order, oversize_factor * sizes.page_bytes),
    (edit spell, take draft) => match take draft {
      :written(sheet) => {
        shared.check_same(sheet.shared)
        spell.check_is_at(sheet.before)
        spell.lag += sheet.writing
        spell.print_next(shared, sheet.buffer[..sheet.bytes], sheet.trips, print)
        Spare.put_buffer(take sheet.buffer)
      }
      :too_long(order) => {
        shared.check_same(order.shared)
        spell.check_is_at(order.page.first_number - 1)
        spell.print_page(shared, order.page, sizes.bytes_alone, print)
      }
    },
  )

  shared.check_same(rest.shared)
  if whole.before != before or before + whole.trips != rest.pager.trips() {
    panic("the fold prints every page")
  }

  (whole, rest.pager)
}

fn Spell.check_is_at(self, printed: Int) {
  claim @before + @trips == printed

  if @before + @trips != printed { panic("the fold keeps the pages in order") }
}

// A page's number of trips is chosen from earlier lines, and its own may be far longer. If it comes
// to this many times its intended size, it's left for the thread that prints, to write in parts.
const oversize_factor = 4

type Draft = written(Sheet) | too_long(Order)

fn write_sheet(order: Order, most_bytes: Int) -> Draft {
  started = Clock.monotonic()
  Order { shared, page } = order
  tree = shared.tree
  var scribe = take_scribe(shared)
  scribe.begin(tree, page)
  scribe.write_next(tree, most_bytes)
  if not scribe.is_done() {
    Spare.put_scribe(IdleScribe { shared, scribe })
    return :too_long(order)
  }

  bytes = scribe.lines().size
  buffer = scribe.swap_buffer(tree, Spare.take_buffer())
  Spare.put_scribe(IdleScribe { shared, scribe })
  writing = Clock.monotonic() - started
  before = page.first_number - 1
  :written(Sheet { shared, before, trips: page.trips, buffer, bytes, writing })
}

fn take_scribe(shared: Frozen<SharedTree>) -> Scribe {
  claim result.is_for(shared.tree.network)

  idle = Spare.take_scribe() else return Scribe(shared.tree)
  shared.check_same(idle.shared)
  take idle.scribe
}

inline fn time_of<E>(work: fn() fails E) -> Duration {
  started = Clock.monotonic()
  work()
  Clock.monotonic() - started
}

// Scribes are used again for what they remember, and buffers to save clearing new ones.
locked port Spare = Spares { take_scribe, put_scribe, take_buffer, put_buffer }

type Spares { scribes: List<IdleScribe> = [], buffers: List<List<u8>> = [] }

fn Spares.take_scribe(edit self) -> IdleScribe? { @scribes.pop() }
fn Spares.put_scribe(edit self, take scribe: IdleScribe) { @scribes.push(scribe) }
fn Spares.take_buffer(edit self) -> List<u8> { @buffers.pop() else [] }
fn Spares.put_buffer(edit self, take buffer: List<u8>) { @buffers.push(buffer) }
