// Puts lines of text together from a number, a stem that they share, and a tail for each.
part proofs/lines

// Text is copied in blocks of this many bytes, and what follows overwrites any excess. So any text
// that's copied from or to needs `padding` bytes to spare.
const block = 32
pub const padding = 4 * block

pub const most_digits = 19

// A place in a text of tails. It's packed into 32 bits, since a listing keeps many of them.
pub type Tail { bits: u32 }

// Returns none if the place doesn't fit.
pub inline fn Tail.of(start: Size, size: Size) -> Tail? {
  claim if result is some(tail) { tail.start() == start and tail.size() == size }

  if start >= 1 << 24 or size >= 256 { return none }
  Tail { bits: u32(256 * start + size) }
}

pub inline fn Tail.start(self) -> Int { Int(@bits >> 8) }
pub inline fn Tail.size(self) -> Int { Int(@bits & 255) }

// These are its bytes in the text of tails.
pub spec fn Tail.spells(self, tail_text: [u8], bytes: [u8]) -> Bool {
  @start() + @size() <= tail_text.size and tail_text[@start()..@start() + @size()] == bytes
}

// The digits of a number, and of those after it that differ only in their last three.
pub type Numerals {
  first: Int,  // These are the numbers that `digits` is for.
  count: Int,
  digits: [u8; 16] = [0; 16],
  ending_at: Int where 0 <= it <= 16 = 0,
  pub readonly width: Int where 0 <= it <= most_digits = 0,
  passed: Int = 0,  // The current number is this far after the first.
}
  claim 0 <= @passed < @count and are_digits_for(@first, @count, @digits, @ending_at, @width)

pub spec fn Numerals.number(self) -> Int { @first + @passed }

pub fn Numerals.new(number: Int) -> Numerals {
  require number >= 1
  claim result.number() == number

  text = "{number}"
  if number < 1000 {
    proof short_number(number)
    first = 10.pow(text.size - 1)
    return Numerals { first, count: 9 * first, width: text.size, passed: number - first }
  }

  var digits = [u8(0); 16]
  ending_at = text.size - 3
  digits[..ending_at].copy_from(text.bytes[..ending_at])
  passed = number % 1000
  proof long_number(number)
  Numerals { first: number - passed, count: 1000, digits, ending_at, width: text.size, passed }
}

pub inline fn Numerals.move_to(edit self, number: Int) {
  claim @number() == number

  if 0 <= number - @first < @count { @passed = number - @first } else { self = Numerals(number) }
}

// Returns how many lines can be numbered from here.
pub inline fn Numerals.left(self) -> Int { @count - @passed }

// These have the digits of each number below 1000, with and without leading zeros.
type Endings { padded: List<u32>, whole: List<u32> }
  claim are_endings(@padded, @whole)

const all_endings = Endings()

// The build runs this, and stops if the check fails.
fn Endings.new() -> Endings {
  padded = List.filled_by(1000, n => "{n.zero_pad(3)} ".bytes.load_le32(0))
  whole = List.filled_by(1000, n => "{n}   ".bytes.load_le32(0))
  if not check_endings(padded, whole) { panic("each ending has its number's digits") }
  Endings { padded, whole }
}

// The first line has this number.
pub spec fn lines_for(number: Int, stem: [u8], tails: [Tail], tail_text: [u8]) -> [u8] {
  last = tails.last() else return []
  tail = tail_text.slice(last.start(), last.start() + last.size()) else []
  lines_for(number, stem, tails[..tails.size - 1], tail_text)
    + signed_decimal(number + tails.size - 1)
    + stem
    + tail
}

// Writes a line for each tail, and returns the number of bytes that they took.
pub inline simd fn write(
  edit text: [u8],
  numerals: Numerals,
  stem: [u8],
  stem_size: Size,
  tails: [Tail],
  tail_text: [u8],
) -> Size {
  require tails.size <= numerals.left(), stem_size + padding <= stem.size
  claim result <= text.size and text.size == (old text).size
  claim text[..result] == lines_for(numerals.number(), stem[..stem_size], tails, tail_text)

  Numerals { first, digits, ending_at, width, passed, .. } = numerals
  from_first = if first < 1000 { all_endings.whole[first..] } else { all_endings.padded[..] }
  endings = from_first[passed..passed + tails.size]
  var at: Size = 0
  for i, tail in tails {
    invariant text[..at] == lines_for(first + passed, stem[..stem_size], tails[..i], tail_text)

    spec number = first + passed + i
    prove endings[i] == ending_of(first, number)
      and is_spelled(number, digits, ending_at, width, endings[i])

    edit line = text[at..at + padding]
    line[..16].copy_from(digits)
    line.store_le32(ending_at, endings[i])
    line[width..width + 2 * block].copy_from(stem[..2 * block])
    at += width
    if stem_size > 2 * block { copy_rest(edit text[at..], stem, 2 * block, stem_size) }
    at += stem_size

    (start, size) = (tail.start(), tail.size())
    text[at..at + block].copy_from(tail_text[start..start + block])
    if size > block { copy_rest(edit text[at..], tail_text[start..], block, size) }
    at += size
  }

  at
}

inline fn copy_rest(edit to: [u8], from: [u8], copied: Int, size: Int) {
  proved require 0 <= copied <= min(to.size, from.size) and to[..copied] == from[..copied]
  claim to.size == (old to).size
  claim size <= min(to.size, from.size) and every i in 0..size { to[i] == from[i] }

  var at = copied
  while at < size {
    to[at..at + block].copy_from(from[at..at + block])
    at += block
  }
}
