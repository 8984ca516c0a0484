// What the timetable and the rules file have in common: their mistakes, and what makes a good name.

// A mistake in an input file. Its message says where.
pub data Mistake { message: Text }

pub fn mistake_on_line(line: Int, message: Str) -> Mistake {
  Mistake { message: "line {line}: {message}" }
}

// What can be wrong with the name of a flight or an airport.
pub type Flaw =
  | invisible(Char)  // It would look just like another name.
  | not_one_word     // It's empty, or would run into its neighbors in the output or the rules.

// The message follows the words that say whose name it is.
pub fn Flaw.message(self) -> Text {
  match self {
    :invisible(c) => "has the invisible character U+{Int(c).hex(4).upper_ascii()}"
    :not_one_word => "has to be one word, with no comma or |"
  }
}

pub data BadName { position: Int, flaw: Flaw }

// Judges the names of flights or airports that are on one line. An invisible character in any of
// them is reported first, since a planner couldn't find it by looking.
pub fn find_bad_name(names: [Str]) -> BadName? {
  for position, name in names {
    if find_invisible(name) is some(flaw) { return BadName { position, flaw } }
  }

  BadName { position: try names.find_where(name => not is_one_word(name)), flaw: :not_one_word }
}

// This is all that's asked of a column's name, or of the one given to --base.
pub fn find_invisible(name: Str) -> Flaw? {
  if name.is_ascii() { return none }
  for c in name.chars {
    if c is '\u{ad}' | '\u{200b}' | '\u{200c}' | '\u{200d}' | '\u{2060}' | '\u{feff}' {
      return :invisible(c)
    }
  }

  none
}

// The output separates names with spaces and bars, and the rules file with spaces and commas.
fn is_one_word(text: Str) -> Bool {
  if text.bytes.all(byte => byte is '-'..='{') { return not text.is_empty() }
  text.char_list().all(c => not (c.is_space() or c.is_unsafe_to_print() or c is '|' | ','))
}

test is_one_word {
  "FX101/04" => true
  "#1"       => true
  "Köln"     => true
  ""         => false
  "FX 101"   => false
  "FX\n101"  => false
  "|"        => false
  "MEM,IND"  => false
}
