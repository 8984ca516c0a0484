// Why a number's leading digits and its ending make up its decimal text.
part of lines

spec fn are_digits_for(first: Int, count: Int, digits: [u8], ending_at: Int, width: Int) -> Bool {
  opaque
  every number in first..first + count {
    is_spelled(number, digits, ending_at, width, ending_of(first, number))
  }
}

spec fn ending_of(first: Int, number: Int) -> u32 {
  (if first < 1000 {
    all_endings.whole.get(number)
  } else {
    all_endings.padded.get(number - first)
  }) else 0
}

spec fn is_spelled(number: Int, digits: [u8], ending_at: Int, width: Int, ending: u32) -> Bool {
  0 <= ending_at <= digits.size
    and ending_at <= width <= ending_at + 3
    and signed_decimal(number) == digits[..ending_at] + first_bytes_of(ending)[..width - ending_at]
}

spec fn first_bytes_of(word: u32) -> [u8] {
  [u8(word % 256), u8(word / 256 % 256), u8(word / 65_536 % 256)]
}

spec fn three_digits(n: Int) -> [u8] {
  require n >= 0

  [u8('0' + n / 100 % 10), u8('0' + n / 10 % 10), u8('0' + n % 10)]
}

spec fn short_width(n: Int) -> Int {
  if n < 10 { 1 } else if n < 100 { 2 } else { 3 }
}

spec fn are_endings(padded: [u32], whole: [u32]) -> Bool {
  padded.size == 1000
    and whole.size == 1000
    and every n in 0..1000 { are_endings_of(n, padded[n], whole[n]) }
}

fn check_endings(padded: [u32], whole: [u32]) -> Bool {
  claim if result { are_endings(padded, whole) }

  if padded.size != 1000 or whole.size != 1000 { return false }
  for n in 0..1000 {
    (hundreds, tens, ones) = (48 + n / 100 % 10, 48 + n / 10 % 10, 48 + n % 10)
    all_three = hundreds + 256 * tens + 65_536 * ones
    is_whole_right = if n < 10 {
      whole[n] % 256 == ones
    } else if n < 100 {
      whole[n] % 65_536 == tens + 256 * ones
    } else {
      whole[n] % (1 << 24) == all_three
    }

    if padded[n] % (1 << 24) != all_three or not is_whole_right { return false }
  }

  true
}

spec fn are_endings_of(n: Int, padded: u32, whole: u32) -> Bool {
  n >= 0
    and first_bytes_of(padded) == three_digits(n)
    and first_bytes_of(whole)[..short_width(n)] == three_digits(n)[3 - short_width(n)..]
}

proof fn short_number(n: Int) {
  require 0 <= n < 1000
  claim signed_decimal(n) == three_digits(n)[3 - short_width(n)..]
}

proof fn long_number(n: Int) {
  require n >= 1000
  claim signed_decimal(n) == signed_decimal(n / 1000) + three_digits(n % 1000)
}
