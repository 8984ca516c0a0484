// The command line, the files that it names, and the exit codes.
import cli
import cores
import io
import system
import ./census { CensusSizes, TooManyTrips }
import ./commands { CutShort, OutputLost }
import ./fetching { NoSuchTrip, TripNumber }
import ./input { Mistake, find_invisible }
import ./network { Airport, Network }
import ./rules
import ./timetable
import ./walk { Tree }

// Enough that a thread seldom waits long for the others at the end of a round.
const pieces_per_thread = 16

const too_many_trips = "there are too many trips to count: at least {Int.max_value()}"

// Counts and lists every crew trip that a timetable and a set of rules allow.
data Options {
  threads: rules.Count?,  // use at most N threads, and not one for each core
  base: cli.AnyText?,     // count or list only this base's trips
  command: Command,
} where base is none or command is not :get(_, _, _), "--base is only for count and list"

type Command =
  | count(timetable: cli.File, rules: cli.File)  // count the trips, and list the uncovered flights
  | list(timetable: cli.File, rules: cli.File)   // list the trips, and then do as count does
  // print the trips with these numbers
  | get(timetable: cli.File, rules: cli.File, number: Numbers)

type Numbers = List<TripNumber> where it.size > 0

Options is cli.Cli {
  threads as "-j --threads N", base as "--base NAME", command as "COMMAND"
}

// Reads a file, and adds its name to any mistake that's found in it.
fn read_input<T: Owned>(file: cli.File, parse: fn(Str) -> T fails Mistake) -> T {
  text = io.read_text(file.path())
  parse(text) catch mistake { fail Mistake { message: "{file.text()}: {mistake.message}" } }
}

fn load(timetable_file: cli.File, rules_file: cli.File) -> Tree {
  flights = read_input(timetable_file, text => timetable.parse(text))
  network = Network(flights, read_input(rules_file, rules.parse))

  // This may be a misspelling, but it may also be a base that's idle for the period.
  for base in network.rules.bases {
    if network.is_idle(base) { Log.line("trips: warning: no flight leaves the base {base}") }
  }

  Tree(network)
}

data NoSuchBase { name: Text }

fn find_base(tree: Tree, name: Str) -> Airport {
  if find_invisible(name) is some(flaw) { fail Mistake { message: "--base {flaw.message()}" } }
  tree.network.find_base(name) else fail NoSuchBase { name }
}

fn run(options: Options) {
  if options.threads is some(threads) { cores.at_most(threads) }
  sizes = CensusSizes { round_pieces: pieces_per_thread * cores.count() }
  match options.command {
    :count(timetable_file, rules_file) => {
      tree = load(timetable_file, rules_file)
      match options.base {
        some(name) => commands.count_base(tree, sizes, find_base(tree, name.text()))
        none => commands.count(tree, sizes)
      }
    }
    :list(timetable_file, rules_file) => {
      tree = load(timetable_file, rules_file)
      match options.base {
        some(name) => {
          base = find_base(tree, name.text())
          commands.list_base(tree, sizes, base)
        }
        none => commands.list(tree)
      }
    }
    :get(timetable_file, rules_file, numbers) =>
      commands.get(load(timetable_file, rules_file), sizes, numbers)
  }
}

// Prints the message on standard error, with any control characters escaped, and returns the code.
fn report(exit_code: u8, message: Str) -> u8 {
  io.report(exit_code, "trips: {system.unquoted_line(message)}")
}

// std/cli can only refuse every repeated option or none, and --threads may be repeated.
fn read_options() -> Options {
  options = cli.read<Options>("trips")
  if options.base is not none and Env.args().count(word => word.cut('=').0 == "--base") > 1 {
    fail cli.invalid("trips", "--base was given twice")
  }

  options
}

fn main() -> u8 {
  options = read_options() catch e { return cli.report(e) }
  run(options) catch e {
    return match e {
      NoSuchTrip(asked) =>
        report(1, "there's no trip {asked.number}, as the count is {asked.trips}")
      NoSuchBase(base) => report(2, "\"{base.name}\" isn't one of the rules' bases")
      TooManyTrips(_) => report(2, too_many_trips)
      CutShort(_) => report(3, "the output is incomplete: {too_many_trips}")
      Mistake(mistake) => report(2, mistake.message)
      io.Error(problem) => report(2, problem.unquoted())
      // A reader that has seen enough, such as head, ends the program as SIGPIPE would.
      OutputLost(:closed) => 141
      OutputLost(:failed(message)) => report(3, "the output is incomplete: {message}")
    }
  }

  0
}
