import random
import ./model

const header = "flight,from,to,departs,arrives\n"
const times = "1970-01-01T01:00:00Z,1970-01-01T02:30:00Z"

fn flights_in(text: Str, part_size: Size = 1 << 16) -> List<model.Flight> {
  timetable = parse(text, part_size)
  airports = timetable.airports.keys()
  timetable.flights.map(flight => model.Flight {
    name: timetable.names.get(flight.name).utf8_lossy(),
    from: airports[flight.from],
    to: airports[flight.to],
    departs: flight.departs,
    arrives: flight.arrives,
    deadhead: flight.deadhead,
  })
}

fn mistake_in(text: Str) -> Text {
  _ = parse(text) catch mistake { return mistake.message }
  "none"
}

test "columns are found by name, and others are ignored" {
  text = "to,tail,flight,arrives,departs,from\r\n"
    + " IND ,N1,F1,1970-01-01T02:30:00Z,1970-01-01T01:00:00Z,MEM\r\n,,,,,\r\n"
  expect flights_in(text)
    == [model.Flight { name: "F1", from: "MEM", to: "IND", departs: 60, arrives: 150 }]
}

test "local times are compared in UTC" {
  flights = flights_in(header + "F1,IND,MEM,1970-01-01T10:00:00-05:00,1970-01-01T09:55:00-06:00")
  expect flights[0].departs == 900 and flights[0].arrives == 955
}

test "the first and last dates can be read" {
  flights = flights_in(header + "F1,A,B,0000-01-01T00:00:00Z,9999-12-31T23:59:00Z")
  expect flights[0].arrives - flights[0].departs == 3_652_425 * 24 * 60 - 1
}

test "a timetable may be empty" { expect flights_in(header).is_empty() }

test "each mistake is reported with its line" {
  expect mistake_in("") == "there's no column named flight"
  expect mistake_in("flight,from,to,departs\n") == "there's no column named arrives"
  expect mistake_in(header + "F1,A,B\n")
    == "line 2: a row has a different number of cells than the header"
  expect mistake_in(header + "F 1,A,B,{times}")
    == "line 2: flight has to be one word, with no comma or |"
  expect mistake_in(header + "F1,A,,{times}") == "line 2: to has to be one word, with no comma or |"
  expect mistake_in(header + "F1,A,B,{times}\nF1,B,A,{times}")
    == "line 3: flight F1 is already on line 2"
  expect mistake_in(header + "F1,A,B,1970-01-01T01:00:00,1970-01-01T02:00:00Z")
    == "line 2: departs has to be a time such as 2027-01-04T08:30:00Z"
  expect mistake_in(header + "F1,A,B,1970-01-01T01:00:00Z,1970-01-01T02:00:30Z")
    == "line 2: arrives has to be a whole minute"
  expect mistake_in(header + "F1,A,B,1970-01-01T01:00:00Z,1970-01-01T01:00:00Z")
    == "line 2: a flight has to arrive after it departs"
}

const with_deadhead = "deadhead," + header

test "the column deadhead says whether a crew may ride, however the file is read" {
  rows = ["no", "", "yes", "only", " ", " only "]
  text = with_deadhead + List.filled_by(rows.size, n => "{rows[n]},F{n},A,B,{times}\n").join("")
  expect flights_in(text, each(50, 1000)).map(flight => flight.deadhead)
    == [:no, :no, :yes, :only, :no, :only]
}

test "any other value for deadhead is refused" {
  value = each("Yes", "ONLY", "y", "1", "yes no")
  expect outcome(with_deadhead + "no,F1,A,B,{times}\n{value},F2,A,B,{times}\n", each(50, 1000))
    == "line 3: deadhead has to be yes, no, only or empty"
}

test "a column that's deadhead but for capitals or spaces is refused, however the file is read" {
  name = each("Deadhead", "DEADHEAD", " deadhead", "deadhead  ", "\tdeadHead ", "deadhead\u{a0}")
  other = each("note", "deadhead")
  text = "{other},{name},{header}no,only,F1,A,B,{times}\nno,only,F2,A,B,{times}\n"
  expect outcome(text, each(50, 1000)) == "the column \"{name}\" is misspelled: write deadhead"
}

test "a column that differs from deadhead in any other way is ignored" {
  name = each("dead head", "Deadheads", "dead_head", "is deadhead", " ")
  expect flights_in("{name},{header}only,F1,A,B,{times}\n").map(flight => flight.deadhead) == [:no]
}

test "another carrier's row is checked like any other" {
  expect mistake_in(with_deadhead + "no,F1,A,B,{times}\nonly,F1,B,A,{times}")
    == "line 3: flight F1 is already on line 2"
  expect mistake_in(with_deadhead + "only,F1,A,B,1970-01-01T01:00:00Z,1970-01-01T01:00:00Z")
    == "line 2: a flight has to arrive after it departs"
}

fn outcome(text: Str, part_size: Size) -> Text {
  "{flights_in(text, part_size)}" catch mistake { mistake.message }
}

test "reading in parts gives the same flights or the same mistake" (seed: u64) {
  var rng = random.new(seed)
  oddities = ["\n", "\r\n", "\r", " ", ",", ",,,,,\n", "\"", "\"\"\n", "\u{feff}", "é", "|", "0"]
  for _ in 0..20 {
    notes = ["", "x", if rng.chance(0.2) { "\"a\nb\"" } else { "\"a b\"" }, "\"\"\",\""]
    var text = ["", "\u{feff}", "\n\n"][rng.below(3)] + "flight,from,to,departs,arrives,note\n"
    for _ in 0..rng.below(12) {
      var row = "F{rng.below(200)},P{rng.below(5)},P{rng.below(5)},{times},{notes[rng.below(4)]}\n"
      if rng.chance(0.1) {
        row.insert([0, rng.below(row.size)][rng.below(2)], oddities[rng.below(oddities.size)])
      }

      text.add(row)
    }

    expect outcome(text, rng.between(1, 200)) == outcome(text, text.size)
  }
}

test "a sound timetable doesn't have to be read again" {
  text = header + List.filled_by(50, n => "F{n},A,B{n},{times}\n").join("")
  expect read_in_parts(text, 100)?.flights.size == 50
}

// A line of a file, and what a planner would make of it without looking at any other.
data DrawnLine { text: Text, meaning: Meaning }

type Meaning = flight(Text) | nothing | refused

const sound_notes: List<Text> = [
  "",
  "mail",
  `""`,
  `""""`,
  `"a, b"`,
  `"a 96"" pallet"`,
  `"#"",a"`,
  "a#",
]

const unsound_notes: List<Text> = [`"`, `"""`, `"mail,`, `parcels"`, `"a""`, ` "`, `"a"b`]

fn draw_line(edit rng: random.Rng, cells: Str, take meaning: Meaning) -> DrawnLine {
  var notes = List.filled_by(2, _ => sound_notes[rng.below(sound_notes.size)])
  if rng.chance(0.15) {
    notes[rng.below(2)] = unsound_notes[rng.below(unsound_notes.size)]
    meaning = :refused
  }

  DrawnLine { text: "{notes[0]},{cells},{notes[1]}", meaning }
}

fn draw_row(edit rng: random.Rng, number: Int) -> DrawnLine {
  if rng.chance(0.2) {
    return DrawnLine { text: ["", ",,,,,,", `"", ,,,,,`][rng.below(3)], meaning: :nothing }
  }

  name = ["F", "#"][rng.below(2)] + "{number}"
  draw_line(edit rng, "{name},A,B,{times}", :flight(name))
}

fn comment_out(edit rng: random.Rng, line: DrawnLine) -> DrawnLine {
  spaces = List.filled_by(rng.below(3), _ => Text([" ", "\t", "\u{a0}"][rng.below(3)]))
  DrawnLine {
    text: spaces.join("") + ["#", "# ", "##"][rng.below(3)] + line.text,
    meaning: :refused,
  }
}

fn draw_header(edit rng: random.Rng) -> DrawnLine {
  columns = ["tail", "#"][rng.below(2)] + ",flight,from,to,departs,arrives,"
  if rng.chance(0.1) {
    return DrawnLine { text: columns + `"notes`, meaning: :refused }
  }

  DrawnLine { text: columns + `"notes, if any"`, meaning: :nothing }
}

test "each line is one flight or is empty, or else the first that isn't is refused" (seed: u64) {
  var rng = random.new(seed)
  for _ in 0..20 {
    var lines = List.filled(rng.below(3), DrawnLine { text: "", meaning: :nothing })
    lines.push(draw_header(edit rng))
    for number in 0..rng.below(10) {
      row = draw_row(edit rng, number)
      lines.push(if rng.chance(0.05) { comment_out(edit rng, row) } else { row })
    }

    var text = Text(["", "\u{feff}"][rng.below(2)])
    for i, line in lines {
      text.add(line.text + ["\n", "\r\n", ""][rng.below(2 + Int(i + 1 == lines.size))])
    }

    part_size = rng.between(1, 600)
    if lines.find_where(line => line.meaning is :refused) is some(index) {
      expect outcome(text, part_size).cut(':').0 == "line {index + 1}"
    } else {
      expect flights_in(text, part_size).map(flight => Meaning.flight(flight.name))
        == lines.map(line => line.meaning).filter(meaning => meaning is :flight(_))
    }
  }
}

test "an invisible character in a name is refused, however the file is read" {
  text = "note," + header + List.filled_by(9, n => ",F{n},A{n},B{n},{times}\n").join("")
  (name, line) = each(("note", 1), ("F7", 9), ("A7", 9), ("B7", 9))
  message = outcome(text.replace(name, name + "\u{feff}"), each(50, 1000))
  expect message.starts_with("line {line}: ") and message.ends_with("U+FEFF")
}

test "a row is still empty with a zero-width character in an ignored cell, but not a soft hyphen" {
  cell = each("\u{200b}", "\u{200c}", "\u{200d}", "\u{2060}", "\u{feff}")
  expect flights_in("note,{header}{cell},,,,,\n").is_empty()
  expect mistake_in("note,{header}\u{ad},,,,,\n")
    == "line 2: flight has to be one word, with no comma or |"
}

test "an invisible character is reported before any other fault in a row's names" {
  expect mistake_in(header + "F 1,,B\u{2060}\u{ad},{times}")
    == "line 2: to has the invisible character U+2060"
  expect mistake_in(header + "F1,A|,B B,{times}")
    == "line 2: from has to be one word, with no comma or |"
}
