// These tests run the real main on a simulated machine.
import server/scenarios { CommandResult, run_command }

const example_timetable: [u8] = embed "../example/timetable.csv"

fn with_example(scene: fn()) {
  scenarios.run(
    main,
    autostart: false,
    files: [("timetable", example_timetable), ("junk", "junk\n")],
    scene,
  )
}

fn refusal(message: Str) -> CommandResult {
  CommandResult { exit_code: 2, stderr: "trips: {message}\n" }
}

test "it reads the example" with scenarios {
  with_example(() => {
    expect run_command("timetable") == CommandResult { stdout: "flights 8\n" }
  })
}

test "a bad input is named" with scenarios {
  with_example(() => {
    expect run_command("missing") == refusal("missing: no such file or folder")
    expect run_command("junk") == refusal("junk: there's no column named flight")
  })
}
