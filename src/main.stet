// The command line, the files that it names, and the exit codes.
import cli
import io
import system
import ./input { Mistake }
import ./timetable

// Counts and lists every crew trip that a timetable and a set of rules allow.
data Options { timetable: cli.File }

Options is cli.Cli { timetable as "TIMETABLE" }

fn run(options: Options) {
  flights = timetable.parse(io.read_text(options.timetable.path())) catch Mistake(mistake) {
    fail Mistake { message: "{options.timetable.text()}: {mistake.message}" }
  }

  Console.print("flights {flights.size}")
}

// Prints the message on standard error, with any control characters escaped, and returns the code.
fn report(exit_code: u8, message: Str) -> u8 {
  io.report(exit_code, "trips: {system.unquoted_line(message)}")
}

fn main() -> u8 {
  options = cli.read<Options>("trips") catch e { return cli.report(e) }
  run(options) catch e {
    return match e {
      Mistake(mistake) => report(2, mistake.message)
      io.Error(problem) => report(2, problem.unquoted())
    }
  }

  0
}
