// These tests run the real main on a simulated machine.
import server/scenarios { CommandResult, run_command }

const example_timetable: [u8] = embed "../example/timetable.csv"
const example_rules: [u8] = embed "../example/rules.txt"

fn with_example(scene: fn()) {
  scenarios.run(
    main,
    autostart: false,
    files: [("timetable", example_timetable), ("rules", example_rules), ("junk", "junk\n")],
    scene,
  )
}

fn refusal(message: Str) -> CommandResult {
  CommandResult { exit_code: 2, stderr: "trips: {message}\n" }
}

test "it counts the example's trips" with scenarios {
  with_example(() => {
    expect run_command("count timetable rules")
      == CommandResult { stdout: "trips 5\nuncovered 900/Tue\n" }
  })
}

test "a bad input is named" with scenarios {
  with_example(() => {
    expect run_command("count missing rules") == refusal("missing: no such file or folder")
    expect run_command("count junk rules") == refusal("junk: there's no column named flight")
    expect run_command("count timetable junk")
      == refusal("junk: line 1: expected a rule such as min_rest = 10h")
  })
}
