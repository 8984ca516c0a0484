// Reads the timetable, which is a CSV file with one row for each dated flight.
import csv
import time
import ./input { Mistake, is_name, mistake_on_line }

// Minutes since 1970 began in UTC. The range holds the years 0 to 9999.
pub type Time = Int where -(1 << 32) <= it <= 1 << 32

pub data Flight { name: Text, from: Text, to: Text, departs: Time, arrives: Time }
  where departs < arrives

data Row { flight: Text, from: Text, to: Text, departs: Text, arrives: Text }

Row is csv.Csv

// Returns the flights in the order of their rows. No two have the same name.
pub fn parse(text: Str) -> List<Flight> {
  read_rows(text) catch e {
    match e {
      Mistake(mistake) => fail mistake
      csv.ParseError(problem) => fail mistake_on_line(problem.line, "{problem.kind.message()}")
      csv.RecordError(problem) => fail Mistake { message: "{problem}" }
    }
  }
}

fn read_rows(text: Str) -> List<Flight> {
  var reader = csv.named_reader(text, ',')
  for column in csv.column_names<Row>() {
    if not reader.names.has(column) { fail Mistake { message: "there's no column named {column}" } }
  }

  var flights = List<Flight>(), line_of_name = Map<Text, Int>()
  while reader.next() {
    // A spreadsheet saves a blank row as a line of commas.
    if reader.row.all(cell => cell.is_blank()) { continue }

    flight = flight_in(reader.decode<Row>(), reader.line)
    if line_of_name.get(flight.name) is some(earlier) {
      fail mistake_on_line(reader.line, "flight {flight.name} is already on line {earlier}")
    }

    line_of_name[flight.name] = reader.line
    flights.push(flight)
  }

  flights
}

fn flight_in(row: Row, line: Int) -> Flight {
  name = name_in(row.flight, "flight", line)
  from = name_in(row.from, "from", line)
  to = name_in(row.to, "to", line)
  departs = time_in(row.departs, "departs", line)
  arrives = time_in(row.arrives, "arrives", line)
  if arrives <= departs {
    fail mistake_on_line(line, "a flight has to arrive after it departs")
  }

  Flight { name, from, to, departs, arrives }
}

fn name_in(cell: Str, column: Str, line: Int) -> Text {
  name = cell.trim()
  if not is_name(name) {
    fail mistake_on_line(line, "{column} has to be one word, with no comma or |")
  }

  name
}

fn time_in(cell: Str, column: Str, line: Int) -> Time {
  moment = time.parse(cell.trim())
    else fail mistake_on_line(line, "{column} has to be a time such as 2027-01-04T08:30:00Z")
  if moment.round_down(1m) != moment {
    fail mistake_on_line(line, "{column} has to be a whole minute")
  }

  moment.seconds() / 60
}
