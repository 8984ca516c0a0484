// What the timetable and the rules file have in common.

// A mistake in an input file. Its message says where.
pub data Mistake { message: Text }

pub fn mistake_on_line(line: Int, message: Str) -> Mistake {
  Mistake { message: "line {line}: {message}" }
}

// Tests whether text can name a flight or an airport. The output separates names with spaces and
// bars, and the rules file with spaces and commas, so a name can't hold those.
pub fn is_name(text: Str) -> Bool {
  if text.bytes.all(byte => byte is '-'..='{') { return not text.is_empty() }
  text.char_list().all(c => not (c.is_space() or c.is_unsafe_to_print() or c is '|' | ','))
}

test is_name {
  "FX101/04" => true
  "#1"       => true
  "Köln"     => true
  ""         => false
  "FX 101"   => false
  "FX\n101"  => false
  "|"        => false
  "MEM,IND"  => false
}

// A name that has one of these characters looks just like another. `what` says whose name it is.
pub fn check_visible(name: Str, what: Str) {
  if name.is_ascii() { return }
  for c in name.chars {
    if c is '\u{ad}' | '\u{200b}' | '\u{200c}' | '\u{200d}' | '\u{2060}' | '\u{feff}' {
      code = Int(c).hex(4).upper_ascii()
      fail Mistake { message: "{what} has the invisible character U+{code}" }
    }
  }
}

pub fn check_visible_on_line(name: Str, what: Str, line: Int) {
  check_visible(name, what) catch mistake { fail mistake_on_line(line, mistake.message) }
}
