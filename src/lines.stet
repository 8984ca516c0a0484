// Puts lines of text together from a number, a stem that they share, and a tail for each.

// Text is copied in blocks of this many bytes, and what follows overwrites any excess. So any text
// that's copied from or to needs `padding` bytes to spare.
const block = 32
pub const padding = 4 * block

pub const most_digits = 19

// A place in a text of tails. It's packed into 32 bits, since a listing keeps many of them.
pub type Tail { bits: u32 }

// Returns none if the place doesn't fit.
pub inline fn Tail.of(start: Size, size: Size) -> Tail? {
  if start >= 1 << 24 or size >= 256 { return none }
  Tail { bits: u32(256 * start + size) }
}

pub inline fn Tail.start(self) -> Int { Int(@bits >> 8) }
pub inline fn Tail.size(self) -> Int { Int(@bits & 255) }

// The digits of a number, and of those after it that differ only in their last three.
pub type Numerals {
  first: Int = 0,  // These are the numbers that `digits` is for.
  count: Int = 0,
  digits: [u8; 16] = [0; 16],
  ending_at: Int where 0 <= it <= 16 = 0,
  pub readonly width: Int where 0 <= it <= most_digits = 0,
  passed: Int = 0,  // The current number is this far after the first.
}

pub fn Numerals.new(number: Int) -> Numerals {
  require number >= 1

  text = "{number}"
  if number < 1000 {
    first = 10.pow(text.size - 1)
    return Numerals { first, count: 9 * first, width: text.size, passed: number - first }
  }

  var digits = [u8(0); 16]
  ending_at = text.size - 3
  digits[..ending_at].copy_from(text.bytes[..ending_at])
  passed = number % 1000
  Numerals { first: number - passed, count: 1000, digits, ending_at, width: text.size, passed }
}

pub inline fn Numerals.move_to(edit self, number: Int) {
  if 0 <= number - @first < @count { @passed = number - @first } else { self = Numerals(number) }
}

// Returns how many lines can be numbered from here.
pub inline fn Numerals.left(self) -> Int { @count - @passed }

// These have the digits of each number below 1000, with and without leading zeros.
const padded_endings: List<u32> = List.filled_by(1000, n => "{n.zero_pad(3)} ".bytes.load_le32(0))
const whole_endings: List<u32> = List.filled_by(1000, n => "{n}   ".bytes.load_le32(0))

// Writes a line for each tail, and returns the number of bytes that they took.
pub simd fn write(
  edit text: [u8],
  numerals: Numerals,
  stem: [u8],
  stem_size: Size,
  tails: [Tail],
  tail_text: [u8],
) -> Size {
  require tails.size <= numerals.left(), stem_size + padding <= stem.size

  Numerals { first, digits, ending_at, width, passed, .. } = numerals
  all_endings = if first < 1000 { whole_endings[first..] } else { padded_endings[..] }
  endings = all_endings[passed..passed + tails.size]
  var at: Size = 0
  for i, tail in tails {
    edit line = text[at..at + padding]
    line[..16].copy_from(digits)
    line.store_le32(ending_at, endings[i])
    line[width..width + 2 * block].copy_from(stem[..2 * block])
    at += width
    if stem_size > 2 * block { copy_rest(edit text[at..], stem, 2 * block, stem_size) }
    at += stem_size

    (start, size) = (tail.start(), tail.size())
    text[at..at + block].copy_from(tail_text[start..start + block])
    if size > block { copy_rest(edit text[at..], tail_text[start..], block, size) }
    at += size
  }

  at
}

inline fn copy_rest(edit to: [u8], from: [u8], copied: Int, size: Int) {
  for at in copied..size by block { to[at..at + block].copy_from(from[at..at + block]) }
}
