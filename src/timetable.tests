const header = "flight,from,to,departs,arrives\n"
const times = "1970-01-01T01:00:00Z,1970-01-01T02:30:00Z"

fn mistake_in(text: Str) -> Text {
  _ = parse(text) catch mistake { return mistake.message }
  "none"
}

test "columns are found by name, and others are ignored" {
  text = "to,tail,flight,arrives,departs,from\r\n"
    + " IND ,N1,F1,1970-01-01T02:30:00Z,1970-01-01T01:00:00Z,MEM\r\n,,,,,\r\n"
  expect parse(text) == [Flight { name: "F1", from: "MEM", to: "IND", departs: 60, arrives: 150 }]
}

test "local times are compared in UTC" {
  flights = parse(header + "F1,IND,MEM,1970-01-01T10:00:00-05:00,1970-01-01T09:55:00-06:00")
  expect flights[0].departs == 900 and flights[0].arrives == 955
}

test "the first and last dates can be read" {
  flights = parse(header + "F1,A,B,0000-01-01T00:00:00Z,9999-12-31T23:59:00Z")
  expect flights[0].arrives - flights[0].departs == 3_652_425 * 24 * 60 - 1
}

test "a timetable may be empty" { expect parse(header).is_empty() }

test "each mistake is reported with its line" {
  expect mistake_in("") == "there's no column named flight"
  expect mistake_in("flight,from,to,departs\n") == "there's no column named arrives"
  expect mistake_in(header + "F1,A,B\n")
    == "line 2: a row has a different number of cells than the header"
  expect mistake_in(header + "F 1,A,B,{times}")
    == "line 2: flight has to be one word, with no comma or |"
  expect mistake_in(header + "F1,A,,{times}") == "line 2: to has to be one word, with no comma or |"
  expect mistake_in(header + "F1,A,B,{times}\nF1,B,A,{times}")
    == "line 3: flight F1 is already on line 2"
  expect mistake_in(header + "F1,A,B,1970-01-01T01:00:00,1970-01-01T02:00:00Z")
    == "line 2: departs has to be a time such as 2027-01-04T08:30:00Z"
  expect mistake_in(header + "F1,A,B,1970-01-01T01:00:00Z,1970-01-01T02:00:30Z")
    == "line 2: arrives has to be a whole minute"
  expect mistake_in(header + "F1,A,B,1970-01-01T01:00:00Z,1970-01-01T01:00:00Z")
    == "line 2: a flight has to arrive after it departs"
}
