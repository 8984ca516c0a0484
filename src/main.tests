// These tests run the real main on a simulated machine.
import time
import server/scenarios { CommandResult, run_command, start_command, write_file }
import ./model

const example_timetable: [u8] = embed "../example/timetable.csv"
const example_rules: [u8] = embed "../example/rules.txt"

const header = "flight,from,to,departs,arrives\n"
const one_base = "bases = MEM\nmin_rest = 10h\n"

// The scene's commands find these in the files "timetable" and "rules".
fn with_files(timetable: [u8], rules: [u8], scene: fn()) {
  scenarios.run(main, autostart: false, files: [("timetable", timetable), ("rules", rules)], scene)
}

fn with_example(scene: fn()) { with_files(example_timetable, example_rules, scene) }

// The rows have the column deadhead.
fn with_rides(rows: Str, rules: Str, scene: fn()) {
  with_files("flight,from,to,departs,arrives,deadhead\n" + rows, rules, scene)
}

fn csv_of(flights: [model.Flight]) -> Text {
  header
    + flights.map(f => "{f.name},{f.from},{f.to},{stamp(f.departs)},{stamp(f.arrives)}\n").join("")
}

fn stamp(minute: Int) -> Text { time.format(Moment.from_seconds(60 * minute)) }

fn refusal(message: Str) -> CommandResult {
  CommandResult { exit_code: 2, stderr: "trips: {message}\n" }
}

// The rows have the column deadhead, and the limits are in addition to a base and min_rest.
fn expect_output(command: Str, rows: Str, limits: Str, stdout: Str) {
  with_rides(rows, one_base + limits, () => {
    expect run_command(command) == CommandResult { stdout }
  })
}

fn expect_refusal(timetable: Str, rules: Str, message: Str) {
  with_files(timetable, rules, () => {
    for command in ["list timetable rules", "count timetable rules", "get timetable rules 1"] {
      expect run_command(command) == refusal(message)
    }
  })
}

// Counting, listing and fetching

test "it counts the example's trips" with scenarios {
  with_example(() => {
    expect run_command("count timetable rules")
      == CommandResult { stdout: "trips 5\nuncovered 900/Tue\n" }
  })
}

test "it lists the example's trips" with scenarios {
  listing = """
    1 IND 412/Mon 311/Tue 520/Tue
    2 MEM 101/Mon 205/Mon | 412/Mon 311/Tue
    3 MEM 101/Mon 102/Mon
    4 MEM 101/Mon 102/Mon 310/Mon | 311/Tue
    5 MEM 310/Mon | 311/Tue
    trips 5
    uncovered 900/Tue

    """
  with_example(() => {
    expect run_command("list timetable rules " + each("", "-j 1", "--threads 3"))
      == CommandResult { stdout: listing }
  })
}

test "pages come out in order, whichever thread finishes first" with scenarios {
  with_files(csv_of(model.shuttle(9)), "bases = A\nmin_rest = 10h\n", () => {
    listing = simulate(only: [], () => run_command("list timetable rules")).stdout
    lines = listing.lines()
    expect lines.size == 4181 and lines[4180] == "trips 4180"
    for i, line in lines[..4180] { expect line.starts_with("{i + 1} A ") }
  })
}

test "it fetches trips in the order that they're asked for, or none of them" with scenarios {
  with_example(() => {
    expect run_command("get timetable rules 5 3")
      == CommandResult { stdout: "5 MEM 310/Mon | 311/Tue\n3 MEM 101/Mon 102/Mon\n" }
    expect run_command("get timetable rules 1 6")
      == CommandResult { exit_code: 1, stderr: "trips: there's no trip 6, as the count is 5\n" }
  })
}

test "a reader that goes away ends the program with 141" with scenarios {
  with_example(() => {
    process = start_command("list timetable rules")
    process.close_output()
    expect process.wait_for_exit(1m) == 141
  })
}

test "a wrong command line is refused" with scenarios {
  arguments = each(
    "",
    "count timetable",
    "count timetable rules -j 0",
    "get timetable rules",
    "get timetable rules 0",
    "get timetable rules 1 -1",
  )
  with_example(() => {
    refused = run_command(arguments)
    expect refused.exit_code == 2 and refused.stdout == ""
  })
}

// The rules

// Flights 3 and 4 land where they took off. There's time for a rest before 4.
const home_early = """
  1,MEM,ORD,2027-01-04T01:00:00Z,2027-01-04T02:00:00Z,
  2,ORD,MEM,2027-01-04T03:00:00Z,2027-01-04T04:00:00Z,
  3,MEM,MEM,2027-01-04T05:00:00Z,2027-01-04T06:00:00Z,
  4,MEM,MEM,2027-01-04T16:00:00Z,2027-01-04T17:00:00Z,

  """

test "at_base says whether a crew that's home may go on, and may rest" with scenarios {
  resting = """
    1 MEM 1 2
    2 MEM 1 2 3
    3 MEM 1 2 3 | 4
    4 MEM 1 2 | 4
    5 MEM 3
    6 MEM 3 | 4
    7 MEM 4
    trips 7

    """
  list = "list timetable rules"
  expect_output(list, home_early, "at_base = rest\n", resting)
  expect_output(list, home_early, "at_base = end\n", "1 MEM 1 2\n2 MEM 3\n3 MEM 4\ntrips 3\n")
  with_rides(home_early, one_base, () => {
    expect run_command("get timetable rules 1 5")
      == CommandResult { exit_code: 1, stderr: "trips: there's no trip 5, as the count is 4\n" }
  })
}

test "a gap may be too long for a connection and too short for a rest" with scenarios {
  rows = """
    1,MEM,ORD,2027-01-04T01:00:00Z,2027-01-04T02:00:00Z,
    A,ORD,MEM,2027-01-04T07:00:00Z,2027-01-04T08:00:00Z,
    B,ORD,MEM,2027-01-04T07:01:00Z,2027-01-04T08:01:00Z,
    C,ORD,MEM,2027-01-04T13:14:00Z,2027-01-04T14:14:00Z,
    D,ORD,MEM,2027-01-04T13:15:00Z,2027-01-04T14:15:00Z,
    E,ORD,MEM,2027-01-04T15:15:00Z,2027-01-04T16:15:00Z,
    F,ORD,MEM,2027-01-04T15:16:00Z,2027-01-04T16:16:00Z,

    """
  expect_output(
    "list timetable rules",
    rows,
    "report = 1h\nrelease = 15m\nmax_connection = 5h\nmax_rest = 12h\n",
    "1 MEM 1 A\n2 MEM 1 | D\n3 MEM 1 | E\ntrips 3\nuncovered B\nuncovered C\nuncovered F\n",
  )
}

test "a max_trip still applies if it's a minute less than the other rules allow" with scenarios {
  rows = """
    1,MEM,ORD,2027-01-04T02:00:00Z,2027-01-04T03:45:00Z,
    2,ORD,MEM,2027-01-04T17:00:00Z,2027-01-04T18:45:00Z,
    3,ORD,MEM,2027-01-04T16:59:00Z,2027-01-04T18:44:00Z,

    """
  rules = "max_rest = 12h\nreport = 1h\nrelease = 15m\nmax_duty = 3h\nmax_duties = 2\nmax_trip = "
  list = "list timetable rules"
  expect_output(list, rows, rules + "17h59m", "1 MEM 1 | 3\ntrips 1\nuncovered 2\n")
  expect_output(list, rows, rules + "18h", "1 MEM 1 | 3\n2 MEM 1 | 2\ntrips 2\n")
}

test "a base with no flights gets a warning, and the rest still count" with scenarios {
  with_example(() => {
    write_file("empty", header)
    write_file("misspelled", example_rules.replace("IND", "INE"))
    warning = "trips: warning: no flight leaves the base"
    expect run_command("count timetable misspelled") == CommandResult {
      stdout: "trips 4\nuncovered 520/Tue\nuncovered 900/Tue\n",
      stderr: "{warning} INE\n",
    }

    expect run_command("list empty rules")
      == CommandResult { stdout: "trips 0\n", stderr: "{warning} MEM\n{warning} IND\n" }
  })
}

test "a base that only another carrier leaves isn't idle" with scenarios {
  rows = "AA7,MEM,MEM,2027-01-04T08:00:00Z,2027-01-04T09:30:00Z,only\n"
  expect_output("count timetable rules", rows, each("", "max_deadheads = 0\n"), "trips 0\n")
}

// Rides

const one_way_cargo = """
  900,MEM,ANC,2027-01-04T04:00:00Z,2027-01-04T10:00:00Z,
  AS12,ANC,MEM,2027-01-05T06:00:00Z,2027-01-05T12:00:00Z,only
  AA7,MEM,DFW,2027-01-04T08:00:00Z,2027-01-04T09:30:00Z,only
  311,DFW,MEM,2027-01-04T11:00:00Z,2027-01-04T12:30:00Z,no
  AA8,DFW,MEM,2027-01-04T13:00:00Z,2027-01-04T14:30:00Z,only
  UA1,ORD,DEN,2027-01-04T07:00:00Z,2027-01-04T09:00:00Z,only
  555,ORD,MEM,2027-01-04T09:00:00Z,2027-01-04T10:30:00Z,

  """

test "crews ride other carriers' flights, which are never uncovered" with scenarios {
  expect_output(
    "list timetable rules",
    one_way_cargo,
    "",
    "1 MEM 900 | AS12,dh\n2 MEM AA7,dh 311\ntrips 2\nuncovered 555\n",
  )
}

test "with no rides allowed, other carriers' flights make no difference" with scenarios {
  footer = "trips 0\nuncovered 900\nuncovered 555\nuncovered 311\n"
  expect_output("count timetable rules", one_way_cargo, "max_deadheads = 0\n", footer)
}

const out_and_back = """
  103,ORD,MEM,2027-01-04T05:00:00Z,2027-01-04T06:30:00Z,no
  102,ORD,MEM,2027-01-04T05:00:00Z,2027-01-04T06:00:00Z,yes
  101,MEM,ORD,2027-01-04T03:00:00Z,2027-01-04T04:00:00Z,yes

  """

test "flying a flight and riding it are different trips, in that order" with scenarios {
  listing = """
    1 MEM 101 102
    2 MEM 101 102,dh
    3 MEM 101 103
    4 MEM 101,dh 102
    5 MEM 101,dh 103
    trips 5

    """
  expect_output("list timetable rules", out_and_back, "", listing)
}

test "a ride is time on duty, but isn't flying and covers nothing" with scenarios {
  rows = """
    801,MEM,OAK,2027-01-04T02:00:00Z,2027-01-04T06:00:00Z,yes
    802,OAK,MEM,2027-01-04T06:45:00Z,2027-01-04T08:45:00Z,no
    804,OAK,MEM,2027-01-04T06:46:00Z,2027-01-04T08:46:00Z,no

    """
  expect_output(
    "list timetable rules",
    rows,
    "report = 1h\nrelease = 15m\nmax_duty = 8h\nmax_duty_flying = 2h\nmax_duty_flights = 1\n",
    "1 MEM 801,dh 802\ntrips 1\nuncovered 801\nuncovered 804\n",
  )
}

test "a crew that has flown its last flight may connect to a ride home" with scenarios {
  rows = """
    201,MEM,DEN,2027-01-04T02:00:00Z,2027-01-04T04:00:00Z,no
    202,DEN,MEM,2027-01-04T05:00:00Z,2027-01-04T07:00:00Z,yes
    UA9,DEN,MEM,2027-01-04T04:44:00Z,2027-01-04T06:44:00Z,only
    UA5,DEN,MEM,2027-01-04T04:45:00Z,2027-01-04T06:45:00Z,only

    """
  expect_output(
    "list timetable rules",
    rows,
    "min_connection = 45m\nmax_duty_flights = 1\n",
    "1 MEM 201 UA5,dh\n2 MEM 201 202,dh\ntrips 2\nuncovered 202\n",
  )
}

test "rides alone get no number, though they may begin a trip" with scenarios {
  rows = """
    X,MEM,ORD,2027-01-04T01:00:00Z,2027-01-04T02:00:00Z,only
    Y,ORD,MEM,2027-01-04T03:00:00Z,2027-01-04T04:00:00Z,yes
    Z,MEM,MEM,2027-01-04T05:00:00Z,2027-01-04T06:00:00Z,yes

    """
  expect_output(
    "get timetable rules 4 5 1 3 --threads 2",
    rows,
    "",
    "4 MEM X,dh Y,dh Z\n5 MEM Z\n1 MEM X,dh Y\n3 MEM X,dh Y Z,dh\n",
  )
}

test "max_deadheads limits the rides in a whole trip" with scenarios {
  rows = """
    P1,MEM,ORD,2027-01-04T08:00:00Z,2027-01-04T09:00:00Z,only
    P2,ORD,DEN,2027-01-04T10:00:00Z,2027-01-04T12:00:00Z,only
    P3,MEM,DEN,2027-01-04T09:00:00Z,2027-01-04T11:00:00Z,only
    700,DEN,SEA,2027-01-05T02:00:00Z,2027-01-05T04:00:00Z,no
    P4,SEA,MEM,2027-01-05T06:00:00Z,2027-01-05T10:00:00Z,only
    P5,SEA,MEM,2027-01-06T06:00:00Z,2027-01-06T10:00:00Z,only

    """
  expect_output(
    "list timetable rules",
    rows,
    "max_duties = 2\nmax_deadheads = 2\n",
    "1 MEM P3,dh | 700 P4,dh\ntrips 1\n",
  )
}

// One base at a time

// Each base's trips pass through the other. Only IND's fly the flights 1 and 4.
const between_bases = """
  flight,from,to,departs,arrives
  1,IND,MEM,2027-01-04T01:00:00Z,2027-01-04T02:00:00Z
  2,MEM,IND,2027-01-04T03:00:00Z,2027-01-04T04:00:00Z
  3,IND,MEM,2027-01-04T05:00:00Z,2027-01-04T06:00:00Z
  4,MEM,IND,2027-01-04T07:00:00Z,2027-01-04T08:00:00Z
  900,MEM,ANC,2027-01-04T09:00:00Z,2027-01-04T15:00:00Z

  """

fn with_two_bases(scene: fn()) {
  with_files(between_bases, "bases = MEM IND\nmin_rest = 10h\n", scene)
}

test "--base counts one base's trips, though any base's cover a flight" with scenarios {
  with_two_bases(() => {
    expect run_command("count timetable rules --base IND")
      == CommandResult { stdout: "trips 4\nuncovered 900\n" }
    expect run_command("--base=MEM count timetable rules -j 1 -j 2")
      == CommandResult { stdout: "trips 1\nuncovered 900\n" }
  })
}

test "--base lists one base's trips, and not those that pass through it" with scenarios {
  with_two_bases(() => {
    expect run_command("list timetable rules --base IND") == CommandResult {
      stdout: "1 IND 1 2\n2 IND 1 2 3 4\n3 IND 1 4\n4 IND 3 4\ntrips 4\nuncovered 900\n",
    }
  })
}

test "a later base's trips keep the numbers that get takes" with scenarios {
  with_two_bases(() => {
    expect run_command("list timetable rules --base MEM")
      == CommandResult { stdout: "5 MEM 2 3\ntrips 1\nuncovered 900\n" }
    expect run_command("get timetable rules 5") == CommandResult { stdout: "5 MEM 2 3\n" }
  })
}

const by_way_of_dallas = """
  AA7,MEM,DFW,2027-01-04T08:00:00Z,2027-01-04T10:00:00Z,only
  311,DFW,MEM,2027-01-05T02:00:00Z,2027-01-05T04:00:00Z,yes
  310,MEM,DFW,2027-01-04T23:00:00Z,2027-01-05T01:00:00Z,yes
  555,ORD,MEM,2027-01-04T09:00:00Z,2027-01-04T10:00:00Z,no

  """

test "a base's listing has its rides" with scenarios {
  trips = "1 MEM AA7,dh | 311\n2 MEM 310 311\n3 MEM 310 311,dh\n4 MEM 310,dh 311\n"
  with_rides(by_way_of_dallas, "bases = DFW MEM\nmin_rest = 10h\nmax_deadheads = 1\n", () => {
    expect run_command("list timetable rules --base MEM --threads 2")
      == CommandResult { stdout: trips + "trips 4\nuncovered 555\n" }
  })
}

test "a base may have no trips, or even no flights" with scenarios {
  rows = """
    700,OAK,SEA,2027-01-04T02:00:00Z,2027-01-04T04:00:00Z,
    900,MEM,ANC,2027-01-04T01:00:00Z,2027-01-04T07:00:00Z,

    """
  (command, stdout) = (each("list", "count"), "trips 0\nuncovered 900\nuncovered 700\n")
  with_rides(rows, "bases = MEM OAK\nmin_rest = 10h\n", () => {
    expect run_command("{command} timetable rules --base OAK") == CommandResult { stdout }

    write_file("rules", "bases = MEM NRT OAK\nmin_rest = 10h\n")
    expect run_command("{command} timetable rules --base NRT")
      == CommandResult { stdout, stderr: "trips: warning: no flight leaves the base NRT\n" }
  })
}

test "--base has to be exactly one of the rules' bases" with scenarios {
  name = each("ANC", "mem", "ME", "MEM,IND", "-X")
  command = each("list", "count")
  with_two_bases(() => {
    expect run_command("{command} timetable rules --base {name}")
      == refusal("\"{name}\" isn't one of the rules' bases")
  })
}

test "--base can't be given twice, or to get" with scenarios {
  arguments = each(
    "count timetable rules --base IND --base MEM",
    "--base=IND count timetable rules -j 1 -j 2 --base IND",
    "list timetable rules --base IND --base MEM",
    "get timetable rules 1 --base IND",
  )
  with_two_bases(() => {
    refused = run_command(arguments)
    expect refused.exit_code == 2 and refused.stdout == ""
    expect refused.stderr.lines()[0].contains("--base")
  })
}

// Too many trips

const too_many = "there are too many trips to count: at least 9223372036854775807"

fn cut_short(stdout: Str) -> CommandResult {
  CommandResult { exit_code: 3, stdout, stderr: "trips: the output is incomplete: {too_many}\n" }
}

// Flights that land where they took off, one after another. If they leave a base, and its crews may
// rest there at any time, then any choice of them is a trip.
fn loops_at(airport: Str, count: Int) -> List<model.Flight> {
  List.filled_by(count, n => model.Flight {
    name: "{airport}{n}",
    from: airport,
    to: airport,
    departs: n,
    arrives: n + 1,
  })
}

fn resting_anywhere(bases: Str) -> Text { "bases = {bases}\nmin_rest = 0m\nat_base = rest\n" }

// The base A has more trips than an Int holds. The bases 0 and Z have one each.
fn with_too_many_trips(scene: fn()) {
  flights = model.shuttle(60) + loops_at("0", 1) + loops_at("Z", 1)
  with_files(csv_of(flights), resting_anywhere("0 A Z"), scene)
}

test "a count that doesn't fit is refused, but its trips can be fetched" with scenarios {
  with_files(csv_of(model.shuttle(60)), resting_anywhere("A"), () => {
    expect run_command("count timetable rules") == refusal(too_many)
    fetched = run_command("get timetable rules 2 9223372036854775807")
    expect fetched.stdout.starts_with("2 A S0 | S1 | S2 | S3\n9223372036854775807 A S0 | S1 | S2 |")
  })
}

test "a count of just 2^63 - 1 is refused, and the last of its trips is fetched" with scenarios {
  with_files(csv_of(loops_at("L", 63)), resting_anywhere("L"), () => {
    expect run_command("count timetable rules") == refusal(too_many)
    expect run_command("get timetable rules 9223372036854775807 4611686018427387904 2 2")
      == CommandResult {
        stdout: "9223372036854775807 L L62\n4611686018427387904 L L0 | L62\n"
          + "2 L L0 | L1\n2 L L0 | L1\n",
      }
  })
}

test "a base's count is refused if the whole count doesn't fit" with scenarios {
  base = each("0", "A", "Z")
  with_too_many_trips(() => {
    expect run_command("count timetable rules --base {base}") == refusal(too_many)
  })
}

test "with too many trips in all, a base is listed if its numbers fit" with scenarios {
  with_too_many_trips(() => {
    expect run_command("list timetable rules --base Z") == refusal(too_many)
    expect run_command("list timetable rules --base 0") == cut_short("1 0 00\n")
  })
}

// A and B have 2^63 - 2 trips between them.
test "a base's listing stops at the last number that fits" with scenarios {
  flights = loops_at("A", 62) + loops_at("B", 62) + loops_at("C", 2)
  with_files(csv_of(flights), resting_anywhere("A B C"), () => {
    expect run_command("list timetable rules --base C") == cut_short("9223372036854775807 C C0\n")
  })
}

// Reading the files

test "a bad input is named" with scenarios {
  with_example(() => {
    write_file("junk", "junk\n")
    expect run_command("count missing rules") == refusal("missing: no such file or folder")
    expect run_command("count junk rules") == refusal("junk: there's no column named flight")
    expect run_command("count timetable junk")
      == refusal("junk: line 1: expected a rule such as min_rest = 10h")
  })
}

test "a misspelled rule is refused with its line" with scenarios {
  expect_refusal(header, one_base + "max_dutty = 12h\n", "rules: line 3: max_dutty isn't a rule")
}

test "columns come in any order, and flights that leave together go by name" with scenarios {
  timetable = """
    arrives,tail,to,from,flight,departs
    2027-01-04T09:00:00-06:00,N1,MEM,IND,9,2027-01-04T09:00:00-05:00
    ,,,,,
    2027-01-04T15:30:00Z,N2,MEM,IND,10,2027-01-04T14:00:00Z
    2027-01-04T08:00:00-05:00,N1,IND,MEM,7,2027-01-04T06:00:00-06:00

    """
  with_files(timetable, "# OAK is idle this week.\nbases = OAK, MEM\nmin_rest = 10h\n", () => {
    expect run_command("list timetable rules") == CommandResult {
      stdout: "1 MEM 7 10\n2 MEM 7 9\ntrips 2\n",
      stderr: "trips: warning: no flight leaves the base OAK\n",
    }
  })
}

test "a wrong value for deadhead is refused" with scenarios {
  with_rides(out_and_back.replace("06:00:00Z,yes", "06:00:00Z,Yes"), one_base, () => {
    expect run_command("list timetable rules")
      == refusal("timetable: line 3: deadhead has to be yes, no, only or empty")
  })
}

test "a misspelled deadhead column is refused" with scenarios {
  expect_refusal(
    "flight,from,to,departs,arrives, Deadhead\n" + by_way_of_dallas,
    one_base,
    "timetable: the column \" Deadhead\" is misspelled: write deadhead",
  )
}

// These four flights make three trips.
fn with_notes(notes: [Str]) -> Text {
  """
    flight,from,to,departs,arrives,notes
    1,MEM,ORD,2027-01-04T01:00:00Z,2027-01-04T02:00:00Z,{notes[0]}
    2,ORD,MEM,2027-01-04T03:00:00Z,2027-01-04T04:00:00Z,{notes[1]}
    3,MEM,DFW,2027-01-04T05:00:00Z,2027-01-04T06:00:00Z,{notes[2]}
    4,DFW,MEM,2027-01-04T07:00:00Z,2027-01-04T08:00:00Z,{notes[3]}

    """
}

const open_quote = "a quote has to be closed on the line where it opens"

test "ditto marks are refused, and so is a note of two lines" with scenarios {
  expect_refusal(with_notes(["mail", "\"", "", "\""]), one_base, "timetable: line 3: {open_quote}")

  two_lines = with_notes(["", "", "\"mail,\nand parcels\"", ""]).replace("\n", "\r\n")
  expect_refusal(two_lines, one_base, "timetable: line 4: {open_quote}")
}

test "a row that's commented out is refused" with scenarios {
  timetable = """
    flight,from,to,departs,arrives
    #1,MEM,ORD,2027-01-04T01:00:00Z,2027-01-04T02:00:00Z
    2,ORD,MEM,2027-01-04T03:00:00Z,2027-01-04T04:00:00Z

    """
  message = "timetable: line 2: a row can't begin with #, since a timetable has no comments"
  expect_refusal(timetable, one_base, message)
}

test "quoted commas, doubled quotes and any other # are ordinary text" with scenarios {
  noted = with_notes([`"mail, on a 96"" pallet"`, `""""`, "#2 door", "par\u{200b}cels"])
  timetable = "\u{feff}" + noted.replace("\n1", "\n\"#1\"").replace("\n2", "\nA#2")
  with_files(timetable, one_base, () => {
    expect run_command("list timetable rules")
      == CommandResult { stdout: "1 MEM #1 A#2\n2 MEM #1 A#2 3 4\n3 MEM 3 4\ntrips 3\n" }
  })
}

// Invisible characters

test "an invisible character in an airport's or a column's name is refused" with scenarios {
  timetable = """
    flight,from,to,departs,arrives
    1,MEM,ORD\u{200b},2027-01-04T01:00:00Z,2027-01-04T02:00:00Z
    2,ORD,MEM,2027-01-04T03:00:00Z,2027-01-04T04:00:00Z

    """
  expect_refusal(timetable, one_base, "timetable: line 2: to has the invisible character U+200B")
  expect_refusal(
    "flight,from,to,departs,arrives,dead\u{ad}head\n" + by_way_of_dallas,
    one_base,
    "timetable: line 1: the name of column 6 has the invisible character U+00AD",
  )
}

const invisibles: List<(Text, Text)> = [
  ("\u{ad}", "U+00AD"),
  ("\u{200b}", "U+200B"),
  ("\u{200c}", "U+200C"),
  ("\u{200d}", "U+200D"),
  ("\u{2060}", "U+2060"),
  ("\u{feff}", "U+FEFF"),
]

// A ^ marks a place in a name, and a ~ one that isn't in any.
const marked_timetable = """

  ^flight,from,to^,departs,arrives,dead^head,no^tes,^
  ^A^1^,^M^EM^,"^O^RD^",2027-01-04T01:00:00Z,2027-01-04T02:00:00Z,only,~ma~il,~
  ^,^,^,,,,,
  ^ 2 ^,ORD,MEM,2027-01-04T03:00:00Z,2027-01-04T04:00:00Z,,,

  """
const marked_rules = "# Our ~bases.\nmin_rest = 10h\nbases =^ ^M^EM^, ^ORD^\n"

fn unmarked(text: Str) -> Text { text.replace("^", "").replace("~", "") }

test "an invisible character is refused in any name, and changes nothing elsewhere" with scenarios {
  (invisible, code) = each(invisibles)
  (file, marked) = each(("timetable", marked_timetable), ("rules", marked_rules))
  with_files(unmarked(marked_timetable), unmarked(marked_rules), () => {
    for at, mark in marked.bytes {
      if mark is not '^' | '~' { continue }
      write_file(file, unmarked(marked[..at] + invisible + marked[at..]))
      ran = run_command("list timetable rules")
      if mark == '~' {
        expect ran == CommandResult { stdout: "1 MEM A1,dh 2\ntrips 1\n" }
      } else {
        line = marked[..at].count("\n") + 1
        expect ran.exit_code == 2 and ran.stdout == ""
        expect ran.stderr.starts_with("trips: {file}: line {line}: ") and ran.stderr.contains(code)
      }
    }
  })
}

test "an invisible character in --base is named" with scenarios {
  (invisible, code) = each(invisibles)
  with_two_bases(() => {
    expect run_command("count timetable rules --base MEM{invisible}")
      == refusal("--base has the invisible character {code}")
  })
}
