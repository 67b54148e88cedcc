// Why the arithmetic on words in decimal.stet writes the right digits.

part of decimal

// A number without its last digits.
spec fn shortened(number: Int, count: Int) -> Int {
  claim if number >= 0 { 0 <= result <= number }

  if count <= 0 { number } else { shortened(number / 10, count - 1) }
}

// Places are counted from 0, for the ones.
spec fn digit_at(number: Int, place: Int) -> Int { shortened(number, place) % 10 }

proof fn shortened_is_divided(n: Int) {
  require n >= 0
  claim shortened(n, 0) == n, shortened(n, 1) == n / 10, shortened(n, 2) == n / 100
  claim shortened(n, 3) == n / 1000, shortened(n, 4) == n / 10_000, shortened(n, 5) == n / 100_000
  claim shortened(n, 6) == n / 1_000_000, shortened(n, 7) == n / 10_000_000
  claim shortened(n, 8) == n / 100_000_000
}

proof fn last_digits_are(n: Int, count: Int) {
  require n >= 0, count >= 0
  decreases count
  claim every k in 0..count { last_digits(n, count)[k] == '0' + digit_at(n, count - 1 - k) }

  if count > 0 { last_digits_are(n / 10, count - 1) }
}

proof fn decimal_is_last_digits(n: Int, count: Int) {
  require n >= 0, count >= 1, shortened(n, count) == 0, count == 1 or shortened(n, count - 1) > 0
  claim signed_decimal(n) == last_digits(n, count)

  if count > 1 { decimal_is_last_digits(n / 10, count - 1) }
}

proof fn zeros_are_left_off(n: Int, count: Int, zeros: Int) {
  require n >= 0, 0 <= zeros < count, digit_at(n, zeros) != 0
  require every place in 0..zeros { digit_at(n, place) == 0 }
  claim places_of(n, count) == last_digits(n, count)[..count - zeros]

  if zeros > 0 {
    prove every place in 0..zeros - 1 { digit_at(n / 10, place) == 0 } by {
      prove digit_at(n, place + 1) == 0
    }

    zeros_are_left_off(n / 10, count - 1, zeros - 1)
  }
}

proof fn digits_as_text(digits: u64) {
  require every k in 0..8 { byte_of(digits, k) <= 9 }
  claim every k in 0..8 { byte_of(digits | eight_zeros, k) == '0' + byte_of(digits, k) } by bits

  spec (last_zeros, first_zeros) =
    (digits.leading_zeros() / 8, (digits | (1 << 56)).trailing_zeros() / 8)
  claim every k in 0..8 {
    if k >= 8 - last_zeros or k < first_zeros { byte_of(digits, k) == 0 }
  } by bits

  claim 0 <= last_zeros <= 8 and (last_zeros == 8 or byte_of(digits, 7 - last_zeros) != 0) by bits
  claim 0 <= first_zeros <= 7 and (first_zeros == 7 or byte_of(digits, first_zeros) != 0) by bits
}

proof fn byte_is_shifted(word: u64, count: Int, k: Int) {
  require 0 <= count, 0 <= k, count + k < 8
  claim byte_of(word >> (8 * count), k) == byte_of(word, k + count)
}

spec fn has_digits(word: u64, number: Int) -> Bool {
  every k in 0..8 { byte_of(word, k) == digit_at(number, 7 - k) }
}

proof fn fours_are_divided(a: u64, b: u64, fours: u64, hundreds: u64) {
  require a < 10_000, b < 10_000, fours == a | (b << 32)
  require hundreds == ((fours *% 10_486) >> 20) & 0x0000_007f_0000_007f
  claim hundreds | ((fours -% hundreds *% 100) <<% 16)
    == a / 100 + a % 100 * (1 << 16) + b / 100 * (1 << 32) + b % 100 * (1 << 48)

  (x, y) = (a * 10_486, b * 10_486)
  prove hundreds == (x >> 20) + (y >> 20) * (1 << 32)
  prove x >> 20 == a / 100 and y >> 20 == b / 100
  rest = fours -% hundreds *% 100
  prove rest == a % 100 + b % 100 * (1 << 32)
}

proof fn pairs_are_divided(a: u64, b: u64, c: u64, d: u64, pairs: u64, tens: u64) {
  require a < 100, b < 100, c < 100, d < 100
  require pairs == a + b * (1 << 16) + c * (1 << 32) + d * (1 << 48)
  require tens == ((pairs *% 103) >> 10) & 0x000f_000f_000f_000f

  spec digits = tens | ((pairs -% tens *% 10) <<% 8)
  claim byte_of(digits, 0) == a / 10, byte_of(digits, 1) == a % 10
  claim byte_of(digits, 2) == b / 10, byte_of(digits, 3) == b % 10
  claim byte_of(digits, 4) == c / 10, byte_of(digits, 5) == c % 10
  claim byte_of(digits, 6) == d / 10, byte_of(digits, 7) == d % 10
}

proof fn lanes_are_divided(number: u64, fours: u64, hundreds: u64, pairs: u64, tens: u64) {
  require number < 100_000_000, fours == (number / 10_000) | ((number % 10_000) << 32)
  require hundreds == ((fours *% 10_486) >> 20) & 0x0000_007f_0000_007f
  require pairs == hundreds | ((fours -% hundreds *% 100) <<% 16)
  require tens == ((pairs *% 103) >> 10) & 0x000f_000f_000f_000f
  claim has_digits(tens | ((pairs -% tens *% 10) <<% 8), Int(number))

  (a, b) = (number / 10_000, number % 10_000)
  fours_are_divided(a, b, fours, hundreds)
  pairs_are_divided(a / 100, a % 100, b / 100, b % 100, pairs, tens)
}

proof fn number_is_written(number: Int, digits: u64, text: [u8], at: Int) {
  require 10 <= number < 100_000_000, has_digits(digits, number)

  spec zero_count = (digits | (1 << 56)).trailing_zeros() / 8

  require 0 <= zero_count <= 7, has_le64(text, at, (digits | eight_zeros) >> (8 * zero_count))

  claim text[at..at + 8 - zero_count] == signed_decimal(number)

  count = 8 - zero_count
  shortened_is_divided(number)
  digits_as_text(digits)
  prove every k in 0..zero_count + 1 { shortened(number, 8 - k) == 0 } by {
    if k > 0 { prove byte_of(digits, k - 1) == 0 }
  }

  decimal_is_last_digits(number, count)
  last_digits_are(number, count)
  prove every k in 0..count { text[at + k] == last_digits(number, count)[k] } by {
    stored_byte(text, at, (digits | eight_zeros) >> (8 * zero_count), k)
    byte_is_shifted(digits | eight_zeros, zero_count, k)
  }
}

pub proof fn stored_byte(text: [u8], at: Int, word: u64, k: Int) {
  require has_le64(text, at, word), 0 <= k < 8
  claim text[at + k] == byte_of(word, k)
}

proof fn fraction_is_written(n: Int, rest: u64, text: [u8], point: Int) {
  require 0 < n < grid.one, has_digits(rest, n % 100_000_000), point >= 0
  require has_le64(text, point + 2, rest | eight_zeros)
  require text[point] == '.', text[point + 1] == '0' + n / 100_000_000
  claim text[point..point + 10 - rest.leading_zeros() / 8] == fraction_part(n)

  zero_count = rest.leading_zeros() / 8
  shortened_is_divided(n)
  shortened_is_divided(n % 100_000_000)
  prove every k in 0..8 { digit_at(n, k) == digit_at(n % 100_000_000, k) }
  digits_as_text(rest)
  last_digits_are(n, 9)
  prove every k in 0..9 { text[point + 1 + k] == last_digits(n, 9)[k] } by {
    if k > 0 { stored_byte(text, point + 2, rest | eight_zeros, k - 1) }
  }

  prove every place in 0..zero_count { digit_at(n, place) == 0 } by {
    prove byte_of(rest, 7 - place) == 0
  }

  zeros_are_left_off(n, 9, zero_count)
}
