const least = "bases = MEM\nmin_rest = 10h\n"

fn mistake_in(text: Str) -> Text {
  _ = parse(text) catch mistake { return mistake.message }
  "none"
}

test "each rule sets its own field" {
  text = """
    # A comment.
    bases = MEM, IND OAK MEM
    at_base = rest

    report = 1m
    release=2m
    min_connection = 3m
    max_connection = 4m
    min_rest = 1h
    max_rest = 1h30m
    max_duty = 2h
    max_duty_flying = 3h
    max_duty_flights = 5
    max_duties = 6
    max_trip = 2d
    max_deadheads = 7
    """
  expect parse(text) == Rules {
    bases: ["MEM", "IND", "OAK"],
    at_base: :rest,
    report: 1,
    release: 2,
    min_connection: 3,
    max_connection: 4,
    min_rest: 60,
    max_rest: 90,
    max_duty: 120,
    max_duty_flying: 180,
    max_duty_flights: 5,
    max_duties: 6,
    max_trip: 2880,
    max_deadheads: 7,
  }
}

test "a limit that's left out doesn't apply" {
  expect parse(least) == Rules { bases: ["MEM"], min_rest: 600 }
}

test "a file from a Windows editor can be read" {
  expect parse("\u{feff}" + least.replace("\n", "\r\n")) == parse(least)
}

test "a length of time needs a unit, and can't be negative or have seconds" {
  expect mistake_in(least + "max_duty = " + each("12", "-1h", "90s", "", "12h # long"))
    == "line 3: max_duty has to be a length of time in whole minutes, such as 45m, 9h30m or 4d"
}

test "max_deadheads is a whole number, from 0 up" {
  expect parse(least + "max_deadheads = 0").max_deadheads == 0
  expect mistake_in(least + "max_deadheads = " + each("-1", "1.5", "", "two", "2h", "1 # ride"))
    == "line 3: max_deadheads has to be a whole number, from 0 up"
}

test "each other mistake is reported" {
  expect mistake_in("min_rest = 1h") == "bases is needed"
  expect mistake_in("bases = MEM") == "min_rest is needed"
  expect mistake_in("bases = ,") == "line 1: bases has to list one or more airports"
  expect mistake_in("bases = MEM # IND") == "line 1: bases has to list one or more airports"
  expect mistake_in(least + "max_duty") == "line 3: expected a rule such as min_rest = 10h"
  expect mistake_in(least + "max_dutty = 1h") == "line 3: max_dutty isn't a rule"
  expect mistake_in(least + "min_rest = 1h") == "line 3: min_rest is given twice"
  expect mistake_in(least + "at_base = no") == "line 3: at_base has to be end, connect or rest"
  expect mistake_in(least + "max_duties = 0")
    == "line 3: max_duties has to be a whole number, from 1 up"
  expect mistake_in(least + "max_rest = 9h") == "min_rest is above max_rest"
  expect mistake_in(least + "min_connection = 2h\nmax_connection = 1h")
    == "min_connection is above max_connection"
}

test "an invisible character is reported before any other fault in the bases" {
  expect mistake_in("bases = " + each("", "A|B ", "MEM # ") + "\u{200b}")
    == "line 1: bases has the invisible character U+200B"
  expect mistake_in("bases = MEM A|B") == "line 1: bases has to list one or more airports"
}

test "a rule isn't lost in a comment that ends with a lone CR" {
  expect mistake_in(least + "# Short trips only.\rmax_trip = 1d\n")
    == "line 3: a line has to end with LF or CR LF"
}

const line_endings: List<Text> = [
  "\n",
  "\r\n",
  "\r\r\n",
  "\r",
  "\u{b}",
  "\u{c}",
  "\u{85}",
  "\u{2028}",
  "\u{2029}",
]

test "however a line ends, the next rule applies or the file is refused" {
  lines = ["# A comment.", "max_trip = 2d", "bases = MEM", "max_duty = 9h", "", "min_rest = 10h"]
  (at, ending) = (each(1..lines.size), each(line_endings))
  text = lines[..at].join("\n") + ending + lines[at..].join("\n")
  if ending.ends_with("\n") or mistake_in(text) == "none" {
    expect parse(text) == Rules { bases: ["MEM"], min_rest: 600, max_duty: 540, max_trip: 2880 }
  }
}
