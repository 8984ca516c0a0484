// Lists every trip, on as many threads as the reader can keep up with.
//
// A thread takes the next page, writes its lines, and waits for its turn to print them. Only one
// can print at a time, so if that takes longer than the writing does, as it often will into a
// pipe, more threads would only queue for it, and each turn would have to wake one. The first
// thread then works alone, and prints a little at a time, while it's still in the core's cache.
import cores
import tasks
import ./pages { Pager, Scribe, Totals }
import ./walk { Tree }

pub data PageSize { trips: Int, bytes_at_once: Int } where trips >= 1 and bytes_at_once >= 1

// How the work is divided. None of these changes what's printed.
pub data Sizes {
  alone: PageSize = PageSize { trips: 1 << 18, bytes_at_once: 200 << 10 },
  together: PageSize = PageSize { trips: 1 << 14, bytes_at_once: 2 << 20 },
  patience: Int = 1 << 17,
  // The other threads join in once writing has taken this much longer than printing.
  lag_for_help: Duration = 4ms,
}

pub fn list<E: Copy>(
  tree: Tree,
  threads: Int,
  sizes: Sizes,
  print: concurrent fn([u8]) fails E,
) -> Totals {
  with Pages = Pager(tree, sizes.patience), Press = Turns { lag_for_help: sizes.lag_for_help } {
    cores.each(threads, thread => print_pages(tree, thread == 0, sizes, print))
    Pages.totals()
  }
}

// A wait here is canceled, and returns false, if another thread fails to print.
fn print_pages<E>(tree: Tree, is_first: Bool, sizes: Sizes, print: fn([u8]) fails E) {
  var scribe = Scribe(tree)
  while is_first or help_wanted.wait_until(forever, () => Press.wants_help()) {
    started = Clock.monotonic()
    size = if Press.wants_help() { sizes.together } else { sizes.alone }
    page = Pages.next(tree, size.trips) else return Press.finish()
    scribe.begin(tree, page)
    var lag = Clock.monotonic() - started
    while not scribe.is_done() {
      lag += time_of(() => scribe.write_next(tree, size.bytes_at_once))
      number = page.first_number
      if not turn_of(number).wait_until(forever, () => Press.is_turn_of(number)) { return }
      lag -= time_of(() => print(scribe.lines()))
    }

    Press.pass_turn(page.first_number + page.trips, lag)
  }
}

inline fn time_of<E>(work: fn() fails E) -> Duration {
  started = Clock.monotonic()
  work()
  Clock.monotonic() - started
}

locked port Pages = Pager { next, totals }
locked port Press = Turns { is_turn_of, pass_turn, wants_help, finish }

type Turns {
  next_number: Int = 1,  // The page that starts with this trip may be printed.
  lag: Duration = 0s,    // This is how much longer writing has taken than printing, lately.
  lag_for_help: Duration,
  is_finished: Bool = false,
}

// The lag is kept within this, so that what's long past is forgotten.
const most_lag = 20ms

const turns = tasks.Notify.new()
const help_wanted = tasks.Notify.new()

fn turn_of(number: Int) -> tasks.Notify { turns.derive(number) }

fn Turns.is_turn_of(self, number: Int) -> Bool { number == @next_number }

fn Turns.pass_turn(edit self, next_number: Int, lag: Duration) {
  wanted_help = @wants_help()
  (@next_number, @lag) = (next_number, max(0s - most_lag, min(@lag + lag, most_lag)))
  turn_of(next_number).wake_all()
  if @wants_help() and not wanted_help { help_wanted.wake_all() }
}

// At the end, this lets the other threads find that there are no more pages.
fn Turns.wants_help(self) -> Bool { @is_finished or @lag >= @lag_for_help }

fn Turns.finish(edit self) {
  @is_finished = true
  help_wanted.wake_all()
}
