// Reads the timetable, which is a CSV file with one row for each dated flight.
import csv
import parallel
import time
import unicode
import xxh
import csv/split
import ./input { Mistake, find_bad_name, find_invisible, mistake_on_line }
import ./rows { Rows }

// Minutes since 1970 began in UTC. The range holds the years 0 to 9999.
pub type Time = Int where -(1 << 32) <= it <= 1 << 32

// A position in Timetable.airports.
pub type Airport = u32

// Whether a crew may ride a flight as passengers. It may fly any but another carrier's.
pub type Deadhead = no | yes | only

// `name` is a position in the timetable's names.
pub data Flight {
  name: u32,
  from: Airport,
  to: Airport,
  departs: Time,
  arrives: Time,
  deadhead: Deadhead,
} where departs < arrives

// Many short texts, kept in one.
pub type Names { bytes: List<u8> = [], bounds: List<Size> = [0] }

pub inline fn Names.get(self, name: Int) -> [u8] {
  claim result == @spelling(name)

  @bytes[@bounds[name]..@bounds[name + 1]]
}

// What `get` returns, for claims, which need an answer for any number.
pub spec fn Names.spelling(self, name: Int) -> [u8] {
  (start, end) = (@bounds.get(name) else 0, @bounds.get(name + 1) else 0)
  @bytes.slice(start, end) else []
}

pub data Timetable {
  flights: List<Flight> = [],  // These are in the order of their rows.
  names: Names = Names {},
  airports: Map<Text, Airport> = Map(),
}

pub fn Timetable.add(
  edit self,
  name: Str,
  from: Airport,
  to: Airport,
  departs: Time,
  arrives: Time,
  deadhead: Deadhead,
) {
  @flights.push(Flight { name: u32(@flights.size), from, to, departs, arrives, deadhead })
  @names.bytes.extend(name)
  @names.bounds.push(@names.bytes.size)
}

// Numbers the airport if it's new.
pub fn Timetable.airport(edit self, name: Str) -> Airport {
  count = u32(@airports.size)
  @airports.get_or_insert(name, count)
}

// No two of its flights have the same name. A text that's longer than `part_size` is read in parts
// on all threads, and if anything looks wrong, it's read again in order to say what and where.
pub fn parse(text: Str, part_size: Size = 1 << 16) -> Timetable {
  if text.size > part_size and read_in_parts(text, part_size) is some(timetable) {
    return timetable
  }

  read_in_order(text) catch e {
    match e {
      Mistake(mistake) => fail mistake
      csv.ParseError(problem) => fail mistake_on_line(problem.line, "{problem.kind.message()}")
    }
  }
}

fn read_in_order(text: Str) -> Timetable {
  var rows = Rows.with_header(text)
  columns = Columns(rows.reader)
  var timetable = Timetable {}, line_of_name = Map<Text, Int>()
  while rows.next() {
    line = rows.reader.line
    name = timetable.add_row(rows.reader.row, columns, line) else continue
    if line_of_name.get(name) is some(earlier) {
      fail mistake_on_line(line, "flight {name} is already on line {earlier}")
    }

    line_of_name[name] = line
  }

  timetable
}

data Part { timetable: Timetable, name_hashes: List<u64> }

fn read_in_parts(text: Str, part_size: Size) -> Timetable? {
  offsets = [0].list() + split.split_offsets(text, part_size) + [text.size]
  parts = {
    columns = Columns(Rows.with_header(text).reader)
    parallel.filled_by(
      offsets.size - 1,
      i => read_part(text[offsets[i]..offsets[i + 1]], columns, i == 0),
    )
  } catch _ {
    return none
  }

  flights = parts.sum(part => part.name_hashes.size)
  if may_repeat_a_name(parts, flights) { return none }

  var whole = Timetable {}
  whole.flights.reserve_exact(flights)
  whole.names.bounds.reserve_exact(flights)
  for part in take parts { whole.append(part.timetable) }
  whole
}

data Unusual {}

const shortest_row = "F,A,B,2027-01-04T08:30:00Z,2027-01-04T09:30:00Z\n".size

fn read_part(text: Str, columns: Columns, has_header: Bool) -> Part {
  // A reader would skip a byte-order mark, though it's in the middle of the file.
  if not has_header and text.starts_with("\u{feff}") { fail Unusual {} }

  var rows = if has_header { Rows.with_header(text) } else { Rows.without_header(text) }
  var part = Part { timetable: Timetable {}, name_hashes: [] }
  most_rows = text.size / shortest_row + 1
  part.timetable.flights.reserve_exact(most_rows)
  part.timetable.names.bounds.reserve_exact(most_rows)
  part.name_hashes.reserve_exact(most_rows)
  while rows.next() {
    if rows.reader.row.size != columns.count { fail Unusual {} }
    name = part.timetable.add_row(rows.reader.row, columns, rows.reader.line) else continue
    part.name_hashes.push(xxh.xxh64(name))
  }

  part
}

// Tests whether two names have the same hash, apart from its lowest bit.
fn may_repeat_a_name(parts: [Part], flights: Size) -> Bool {
  var slots = List.filled(2 * flights + 1, u64(0))
  for part in parts {
    for hash in part.name_hashes {
      var slot = Int(hash.mul_high(u64(slots.size)))
      while slots[slot] != 0 {
        if slots[slot] == hash | 1 { return true }
        slot = if slot + 1 == slots.size { 0 } else { slot + 1 }
      }

      slots[slot] = hash | 1
    }
  }

  false
}

fn Timetable.append(edit self, later: Timetable) {
  airports = later.airports.map((name, _) => @airport(name))
  for flight in later.flights {
    name = u32(@flights.size)
    @flights.push(Flight { ..flight, name, from: airports[flight.from], to: airports[flight.to] })
  }

  for end in later.names.bounds[1..] { @names.bounds.push(@names.bytes.size + end) }
  @names.bytes.extend(later.names.bytes)
}

data Columns {
  flight: Int,
  from: Int,
  to: Int,
  departs: Int,
  arrives: Int,
  deadhead: Int?,
  count: Int,
}

// The reader has read just the header.
fn Columns.new(reader: csv.Reader) -> Columns {
  names = reader.names
  for i, name in names {
    if find_invisible(name) is some(flaw) {
      fail mistake_on_line(reader.line, "the name of column {i + 1} {flaw.message()}")
    }
  }

  Columns {
    flight: column_named("flight", names),
    from: column_named("from", names),
    to: column_named("to", names),
    departs: column_named("departs", names),
    arrives: column_named("arrives", names),
    deadhead: deadhead_column(names),
    count: names.size,
  }
}

fn column_named(name: Str, names: [Text]) -> Int {
  names.find_where(each => each == name)
    else fail Mistake { message: "there's no column named {name}" }
}

// If a misspelling were ignored like other columns, crews would fly other carriers' flights.
fn deadhead_column(names: [Text]) -> Int? {
  for name in names {
    if name != "deadhead" and unicode.trim(name).equals_no_case_ascii("deadhead") {
      fail Mistake { message: "the column \"{name}\" is misspelled: write deadhead" }
    }
  }

  names.find_where(each => each == "deadhead")
}

// Returns the flight's name, or none if the row is blank.
fn Timetable.add_row(edit self, row: [Text], columns: Columns, line: Int) -> Str? {
  names = [row[columns.flight].trim(), row[columns.from].trim(), row[columns.to].trim()]
  bad_name = find_bad_name(names)

  // A spreadsheet saves a blank row as a line of commas. But `is_blank` would also pass a name
  // that's nothing but invisible characters.
  if bad_name?.flaw is not some(:invisible(_)) and row.all(cell => cell.is_blank()) { return none }
  if bad_name is some(bad) {
    column = ["flight", "from", "to"][bad.position]
    fail mistake_on_line(line, "{column} {bad.flaw.message()}")
  }

  (name, from, to) = (names[0], @airport(names[1]), @airport(names[2]))
  departs = time_in(row[columns.departs], "departs", line)
  arrives = time_in(row[columns.arrives], "arrives", line)
  if arrives <= departs {
    fail mistake_on_line(line, "a flight has to arrive after it departs")
  }

  deadhead = if columns.deadhead is some(column) { deadhead_in(row[column], line) } else { :no }
  @add(name, from, to, departs, arrives, deadhead)
  name
}

fn deadhead_in(cell: Str, line: Int) -> Deadhead {
  if cell.is_blank() { return :no }
  Deadhead.from_name(cell.trim())
    else fail mistake_on_line(line, "deadhead has to be yes, no, only or empty")
}

fn time_in(cell: Str, column: Str, line: Int) -> Time {
  moment = time.parse(cell.trim())
    else fail mistake_on_line(line, "{column} has to be a time such as 2027-01-04T08:30:00Z")
  if moment.round_down(1m) != moment {
    fail mistake_on_line(line, "{column} has to be a whole minute")
  }

  moment.seconds() / 60
}
