type Power = Int where 0 <= it <= 18
type UpTo3 = Int where 0 <= it <= 3

fn padded(text: Str) -> List<u8> { concat([text, "?".repeat(padding)]) }

test "lines are whole, whatever the sizes of their parts" (
  power: Power,
  back: UpTo3,
  stem_size: u8,
  tail_sizes: [u8; 4],
) {
  letters = List.filled_by(300, n => "{Char(u8('a' + n % 23))}").join("")
  var number = max(each(10.pow(power), 9 * 10.pow(power)) - back, 1), numerals = Numerals(1)
  var tails = List.filled_by(4, i => Tail.of(i, tail_sizes[i]) else panic("it's short"))
  stem = letters[..stem_size].upper_ascii()
  while not tails.is_empty() {
    numerals.move_to(number)
    rest = tails.split_off(min(tails.size, numerals.left()))
    var text = List.filled(4 * (most_digits + 510) + padding, u8(0)), expected = ""
    size = write(edit text, numerals, padded(stem), stem_size, tails, padded(letters))
    for i, tail in tails {
      expected.add("{number + i}{stem}{letters[tail.start()..tail.start() + tail.size()]}")
    }

    expect text[..size] == expected.bytes
    (number, tails) = (number + tails.size, rest)
  }
}

test "a tail that doesn't fit is refused" {
  expect Tail.of((1 << 24) - 1, 255) is some(tail)
    and (tail.start(), tail.size()) == (0xffffff, 255)
  expect Tail.of(1 << 24, 1) is none and Tail.of(0, 256) is none
}
