// Reads CSV text in which each row has to be exactly one line.
//
// CSV would let a row run on through several lines, and their flights would be lost. So each line
// is checked before the CSV reader comes to it.
import csv
import unicode
import ./input { mistake_on_line }

pub type Rows {
  pub readonly reader: csv.Reader,  // This has the current row, its line and any column names.
  unchecked: Lines,                 // These are the lines after that row.
}

// For text from the start of a file. It reads just the header.
pub fn Rows.with_header(text: Str) -> Rows {
  var unchecked = Lines { text: text.trim_prefix("\u{feff}") }
  if unchecked.next() is some(header) { check_quotes(header, unchecked.passed) }
  Rows { reader: csv.named_reader(text, ','), unchecked }
}

// For text from further down, whose first line then counts as line 1.
pub fn Rows.without_header(text: Str) -> Rows {
  Rows { reader: csv.reader(text, ','), unchecked: Lines { text } }
}

// Moves to the next row, and returns false if there's none.
pub fn Rows.next(edit self) -> Bool {
  if @unchecked.next() is some(row) {
    check_not_comment(row, @unchecked.passed)
    check_quotes(row, @unchecked.passed)
  }

  @reader.next()
}

data Lines { text: Str, passed: Int = 0 }

// Passes over empty lines, as a CSV reader does.
fn Lines.next(edit self) -> Str? {
  while not @text.is_empty() {
    (line, rest) = @text.cut('\n')
    @text = rest else ""
    @passed += 1
    if line != "" and line != "\r" { return line }
  }

  none
}

fn check_not_comment(row: Str, line: Int) {
  if unicode.trim(row).starts_with("#") {
    fail mistake_on_line(line, "a row can't begin with #, since a timetable has no comments")
  }
}

fn check_quotes(row: Str, line: Int) {
  if row.count("\"") % 2 == 1 {
    fail mistake_on_line(line, "a quote has to be closed on the line where it opens")
  }
}
