// The command line, the files that it names, and the exit codes.
import cli
import io
import system
import ./input { Mistake }
import ./network { Network }
import ./rules
import ./timetable
import ./walk { Tree, Walk }

// Counts and lists every crew trip that a timetable and a set of rules allow.
data Options { timetable: cli.File, rules: cli.File }

Options is cli.Cli { timetable as "TIMETABLE", rules as "RULES" }

// Reads a file, and adds its name to any mistake that's found in it.
fn read_input<T: Owned>(file: cli.File, parse: fn(Str) -> T fails Mistake) -> T {
  text = io.read_text(file.path())
  parse(text) catch mistake { fail Mistake { message: "{file.text()}: {mistake.message}" } }
}

fn count_trips(tree: Tree) -> Int {
  var walk = Walk.first(tree) else return 0
  var trips = Int(walk.is_trip(tree))
  while walk.advance(tree) { trips += Int(walk.is_trip(tree)) }
  trips
}

fn run(options: Options) {
  flights = read_input(options.timetable, timetable.parse)
  network = Network(flights, read_input(options.rules, rules.parse))
  Console.print("trips {count_trips(Tree(network))}")
}

// Prints the message on standard error, with any control characters escaped, and returns the code.
fn report(exit_code: u8, message: Str) -> u8 {
  io.report(exit_code, "trips: {system.unquoted_line(message)}")
}

fn main() -> u8 {
  options = cli.read<Options>("trips") catch e { return cli.report(e) }
  run(options) catch e {
    return match e {
      Mistake(mistake) => report(2, mistake.message)
      io.Error(problem) => report(2, problem.unquoted())
    }
  }

  0
}
