// The duty and rest rules, and the file that supplies them.
import time
import ./input { Flaw, Mistake, find_bad_name, mistake_on_line }

// Stands for a limit that wasn't supplied. It's far longer than any Duration or timetable.
pub const no_time_limit = 1 << 40
pub const no_count_limit = Int.max_value()

pub type Minutes = Int where 0 <= it <= no_time_limit
pub type Count = Int where it >= 1
pub type Rides = Int where it >= 0

// These are in the order that they were given, and none is repeated.
pub type Bases = List<Text>
  where every j in 0..it.size {
    every i in 0..j { it[i] != it[j] }
  }

// The most that a crew may do at its own base, other than end the trip.
pub type AtBase = end | connect | rest

// README.md defines each rule. A value that equals its limit is allowed.
pub data Rules {
  bases: Bases,
  at_base: AtBase = :connect,
  report: Minutes = 0,
  release: Minutes = 0,
  min_connection: Minutes = 0,
  max_connection: Minutes = no_time_limit,
  min_rest: Minutes,
  max_rest: Minutes = no_time_limit,
  max_duty: Minutes = no_time_limit,
  max_duty_flying: Minutes = no_time_limit,
  max_duty_flights: Count = no_count_limit,
  max_duties: Count = no_count_limit,
  max_trip: Minutes = no_time_limit,
  max_deadheads: Rides = no_count_limit,
}

// Reads lines such as "min_rest = 10h". Blank lines, and those that start with #, are skipped.
pub fn parse(text: Str) -> Rules {
  var rules = Rules { bases: [], min_rest: 0 }, given = Set<Text>()
  for index, line in text.trim_prefix("\u{feff}").lines() {
    if line.trim().char_list().any(is_line_break) {
      fail mistake_on_line(index + 1, "a line has to end with LF or CR LF")
    }

    if line.is_blank() or line.trim().starts_with("#") { continue }
    (before, some(value)) =
      line.cut('=') else fail mistake_on_line(index + 1, "expected a rule such as min_rest = 10h")
    name = before.trim()
    if given.has(name) { fail mistake_on_line(index + 1, "{name} is given twice") }
    given.add(name)
    rules.set(name, value.trim()) catch e {
      fail match e {
        BadRule(bad) => mistake_on_line(index + 1, "{name} {bad.message}")
        Flaw(flaw) => mistake_on_line(index + 1, "{name} {flaw.message()}")
      }
    }
  }

  for name in ["bases", "min_rest"] {
    if not given.has(name) { fail Mistake { message: "{name} is needed" } }
  }

  if rules.min_connection > rules.max_connection {
    fail Mistake { message: "min_connection is above max_connection" }
  }

  if rules.min_rest > rules.max_rest { fail Mistake { message: "min_rest is above max_rest" } }
  rules
}

// An editor may start a new line at one of these, though `lines` doesn't.
fn is_line_break(c: Char) -> Bool {
  c is '\r' | '\u{b}' | '\u{c}' | '\u{85}' | '\u{2028}' | '\u{2029}'
}

// Each message follows the rule's name.
table BadRule | message: Str {
  unknown     | "isn't a rule"
  airports    | "has to list one or more airports"
  at_base     | "has to be end, connect or rest"
  minutes     | "has to be a length of time in whole minutes, such as 45m, 9h30m or 4d"
  count       | "has to be a whole number, from 1 up"
  rides       | "has to be a whole number, from 0 up"
}

fn Rules.set(edit self, name: Str, value: Str) {
  match name {
    "bases" => @bases = airports_in(value)
    "at_base" => @at_base = AtBase.from_name(value) else fail BadRule.at_base
    "report" => @report = minutes_in(value)
    "release" => @release = minutes_in(value)
    "min_connection" => @min_connection = minutes_in(value)
    "max_connection" => @max_connection = minutes_in(value)
    "min_rest" => @min_rest = minutes_in(value)
    "max_rest" => @max_rest = minutes_in(value)
    "max_duty" => @max_duty = minutes_in(value)
    "max_duty_flying" => @max_duty_flying = minutes_in(value)
    "max_duty_flights" => @max_duty_flights = count_in(value)
    "max_duties" => @max_duties = count_in(value)
    "max_trip" => @max_trip = minutes_in(value)
    "max_deadheads" => @max_deadheads = rides_in(value)
    else => fail BadRule.unknown
  }
}

fn airports_in(value: Str) -> Bases {
  spaced = value.replace(",", " ")
  names = spaced.words().list()
  if find_bad_name(names) is some(bad) {
    if bad.flaw is :invisible(_) { fail bad.flaw }
    fail BadRule.airports
  }

  // A comment can't follow a rule, and its words mustn't be taken for airports.
  if names.is_empty() or value.has('#') { fail BadRule.airports }
  Set.of(names.map(name => Text(name))).keys()
}

fn minutes_in(value: Str) -> Minutes {
  duration = time.parse_duration(value) else fail BadRule.minutes
  if duration < 0s or duration.round_down(1m) != duration { fail BadRule.minutes }
  duration / 1m
}

fn count_in(value: Str) -> Count {
  number = value.to_int() else fail BadRule.count
  Count.of(number) else fail BadRule.count
}

fn rides_in(value: Str) -> Rides {
  number = value.to_int() else fail BadRule.rides
  Rides.of(number) else fail BadRule.rides
}
