// Why the quick ways to read a number give what it stands for.

part of decimal

pub spec fn ten_to(power: Int) -> Int {
  claim result >= 1

  if power <= 0 { 1 } else { 10 * ten_to(power - 1) }
}

pub proof fn powers_are_known() {
  claim ten_to(0) == 1, ten_to(1) == 10, ten_to(2) == 100, ten_to(3) == 1000, ten_to(4) == 10_000
  claim ten_to(5) == 100_000, ten_to(6) == 1_000_000, ten_to(7) == 10_000_000
  claim ten_to(8) == 100_000_000, ten_to(9) == grid.one
}

proof fn zeros_add_nothing(digits: [u8], fewer: Int, more: Int) {
  require digits.size <= fewer <= more
  decreases more - fewer
  claim first_digits(digits, more) == first_digits(digits, fewer) * ten_to(more - fewer)

  if fewer < more { zeros_add_nothing(digits, fewer, more - 1) }
}

proof fn first_digits_are_valued(digits: [u8], count: Int) {
  require 0 <= count <= digits.size
  decreases count
  claim first_digits(digits, count) == value_of_digits(digits[..count], 10)

  if count > 0 { first_digits_are_valued(digits, count - 1) }
}

pub proof fn values_join(front: [u8], back: [u8]) {
  require are_digits(back)
  decreases back.size
  claim value_of_digits(front + back, 10)
    == value_of_digits(front, 10) * ten_to(back.size) + value_of_digits(back, 10)
  claim value_of_digits(back, 10) < ten_to(back.size)

  if back.size > 0 { values_join(front, back[..back.size - 1]) }
}

// A number that has no exponent, and at most nine places. Without a point, `point` is its end.
pub proof fn plain_number(text: [u8], start: Int, point: Int) {
  require 0 <= start <= point <= text.size, start == Int(text.starts_with("-"))
  require point == text.size or text[point] == '.'

  spec (whole, fraction) = (text[start..point], text[min(point + 1, text.size)..])
  spec value = value_of_digits(whole + fraction, 10) * ten_to(9 - fraction.size)

  require are_digits(whole), are_digits(fraction), whole.size + fraction.size > 0
  require whole.size <= 9, fraction.size <= 9

  claim is_exact(text) and length_in(text) == if start == 1 { -value } else { value }
  claim value
    == value_of_digits(whole, 10) * grid.one
      + value_of_digits(fraction, 10) * ten_to(9 - fraction.size)

  (unsigned, digits) = (text[start..], whole + fraction)

  prove unsigned.cut('.').0 == whole and (unsigned.cut('.').1 else []) == fraction
  first_digits_are_valued(digits, digits.size)
  zeros_add_nothing(digits, digits.size, whole.size + 9)
  values_join(whole, fraction)
  values_join([], whole)
  powers_are_known()
  (places, size) = (fraction.size, whole.size)
  prove value
    == value_of_digits(whole, 10) * grid.one + value_of_digits(fraction, 10) * ten_to(9 - places)

  prove value_of_digits(fraction, 10) * ten_to(9 - places) < grid.one
}

proof fn plain_number_at(text: [u8], at: Int, start: Int, point: Int, end: Int) {
  require 0 <= at <= start < point < end < text.size, start == at + Int(text[at] == '-')
  require text[point] == '.', text[end] <= ' '

  spec (whole, fraction) = (text[start..point], text[point + 1..end])
  spec value = value_of_digits(whole, 10) * grid.one
    + value_of_digits(fraction, 10) * ten_to(9 - fraction.size)

  require are_digits(whole), are_digits(fraction), whole.size <= 9, fraction.size <= 9

  claim is_word(text, at, end)
  claim length_in(text[at..end]) == if text[at] == '-' { -value } else { value }

  word = text[at..end]
  plain_number(word, start - at, point - at)
}

// The value of a word's first bytes, as digits.
spec fn first_bytes(word: u64, count: Int) -> Int {
  if 0 < count <= 8 { 10 * first_bytes(word, count - 1) + byte_of(word, count - 1) } else { 0 }
}

proof fn digits_are_moved_up(text: [u8], at: Int, count: Int, digits: u64) {
  require 0 <= at, at + 8 <= text.size, 0 <= count <= 7

  spec values = text.load_le64(at) ^ eight_zeros

  require every k in 0..count { byte_of(values, k) <= 9 }
  require digits == (values <<% 8) <<% (56 - 8 * count)

  claim are_digits(text[at..at + count]), every k in 0..8 { byte_of(digits, k) <= 9 }
  claim first_bytes(digits, 8) == value_of_digits(text[at..at + count], 10)

  prove every k in 0..count { text[at + k] == '0' + byte_of(values, k) } by {
    digit_is_unmasked(text.load_le64(at), k)
  }

  prove every k in 0..8 {
    byte_of(digits, k) == if k < 8 - count { 0 } else { byte_of(values, k + count - 8) }
  } by {
    byte_is_moved_up(values, count, k)
  }

  prove every k in 0..9 - count { first_bytes(digits, k) == 0 }
  prove every k in 0..count + 1 {
    first_bytes(digits, 8 - count + k) == value_of_digits(text[at..at + k], 10)
  }
}

proof fn digit_is_unmasked(word: u64, k: Int) {
  require 0 <= k < 8, byte_of(word ^ eight_zeros, k) <= 9
  claim byte_of(word, k) == '0' + byte_of(word ^ eight_zeros, k) by bits
}

proof fn byte_is_moved_up(word: u64, count: Int, k: Int) {
  require 0 <= count <= 7, 0 <= k < 8
  claim byte_of((word <<% 8) <<% (56 - 8 * count), k)
    == if k < 8 - count { 0 } else { byte_of(word, k + count - 8) }
}

// What's written is read back as the same length.
pub proof fn text_reads_back(length: Int) {
  require -grid.input_limit < length < grid.input_limit
  claim length_in(text_for(length)) == length

  (whole, billionths) = (length.abs() / grid.one, length.abs() % grid.one)
  (text, start, digits) = (text_for(length), Int(length < 0), signed_decimal(whole))
  fraction = places_of(billionths, 9)
  whole_reads_back(whole, 9)
  places_read_back(billionths, 9)
  point = start + digits.size
  prove text[start..point] == digits
  prove text[min(point + 1, text.size)..] == fraction
  plain_number(text, start, point)
}

proof fn whole_reads_back(n: Int, most: Int) {
  require n >= 0, most >= 1, shortened(n, most) == 0
  decreases most
  claim 1 <= signed_decimal(n).size <= most, are_digits(signed_decimal(n))
  claim value_of_digits(signed_decimal(n), 10) == n

  if n >= 10 { whole_reads_back(n / 10, most - 1) }
}

proof fn digits_read_back(n: Int, count: Int) {
  require count >= 0, 0 <= n < ten_to(count)
  decreases count
  claim are_digits(last_digits(n, count)), value_of_digits(last_digits(n, count), 10) == n

  if count > 0 { digits_read_back(n / 10, count - 1) }
}

proof fn places_read_back(n: Int, count: Int) {
  require count >= 0, 0 <= n < ten_to(count)
  decreases count

  spec digits = places_of(n, count)
  claim are_digits(digits), digits.size <= count, (digits.size == 0) == (n == 0)
  claim value_of_digits(digits, 10) * ten_to(count - digits.size) == n

  if count > 0 and n % 10 == 0 {
    places_read_back(n / 10, count - 1)
  } else {
    digits_read_back(n, count)
  }
}
