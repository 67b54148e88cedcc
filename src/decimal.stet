// Reads and writes lengths as decimal text. No floats are involved, so nothing is rounded twice.

part proofs/reading, proofs/writing

import ./grid { Length }

const eight_zeros: u64 = 0x3030_3030_3030_3030
const powers_of_ten = [1, 10, 100, 1000, 10_000, 100_000, 1_000_000, 10_000_000, 100_000_000]

// The Lengths on each side of a number, which are equal if it has at most nine places.
pub data Bracket { floor: Length, ceiling: Length }

pub inline fn Bracket.is_exact(self) -> Bool { @floor == @ceiling }

// A number as it's written. `point` counts the digits before its point, once any exponent has moved
// that, so it may be past either end of them.
spec data Number { is_negative: Bool, digits: List<u8>, point: Int }

spec fn number_in(text: [u8]) -> Number? {
  is_negative = text.starts_with("-")
  unsigned = if is_negative or text.starts_with("+") { text[1..] } else { text }
  (mantissa, exponent_text) = unsigned.cut_in(exponent_marks)
  (whole, after_point) = mantissa.cut('.')
  digits = whole + (after_point else [])
  exponent = if exponent_text is some(written) { try parsed_int(written) } else { 0 }
  if digits.size == 0 or not are_digits(digits) or not (-(1 << 31) <= exponent < 1 << 31) {
    return none
  }

  Number { is_negative, digits, point: whole.size + exponent }
}

pub spec fn are_digits(text: [u8]) -> Bool {
  every i in 0..text.size { '0' <= text[i] <= '9' }
}

// The value of the first digits, with zeros after the last.
spec fn first_digits(digits: [u8], count: Int) -> Int {
  claim result >= 0

  if count <= 0 { return 0 }
  10 * first_digits(digits, count - 1)
    + if count <= digits.size { digit_of(digits[count - 1]) } else { 0 }
}

// The number in billionths, rounded down and rounded up.
spec fn bounds_of(text: [u8]) -> (Int, Int)? {
  number = try number_in(text)
  count = number.point + grid.places
  inner = first_digits(number.digits, count)
  if inner >= grid.input_limit { return none }
  outer = inner + Int(any i in 0..number.digits.size { i >= count and number.digits[i] != '0' })
  if number.is_negative { (-outer, -inner) } else { (inner, outer) }
}

// What a coordinate's text stands for.
pub spec fn length_in(text: [u8]) -> Int? { (try bounds_of(text)).0 }

// Whether a number has at most nine places.
pub spec fn is_exact(text: [u8]) -> Bool {
  bounds_of(text) is some((floor, ceiling)) and floor == ceiling
}

// Reads a number such as 12, -.5 or 1.25e+01. Returns none if it isn't one, or is a billion or
// more.
pub fn parse(text: [u8]) -> Bracket? {
  claim (result is none) == (bounds_of(text) is none)
  claim if result is some(bracket) {
    bounds_of(text) is some((floor, ceiling))
      and bracket.floor == floor
      and bracket.ceiling == ceiling
  }

  Parts { is_negative, whole, fraction, exponent } = try parts_of(text)
  if whole.is_empty() and fraction.is_empty() { return none }

  (inner, outer) = try cut_digits(whole, fraction, whole.size + exponent + grid.places)
  if is_negative {
    Bracket { floor: -outer, ceiling: -inner }
  } else {
    Bracket { floor: inner, ceiling: outer }
  }
}

data Parts { is_negative: Bool, whole: [u8], fraction: [u8], exponent: i32 }

inline fn parts_of(text: [u8]) -> Parts? {
  is_negative = text.starts_with("-")
  unsigned = if is_negative or text.starts_with("+") { text[1..] } else { text }
  (mantissa, exponent_text) = unsigned.cut_in(exponent_marks)
  (whole, after_point) = mantissa.cut('.')
  exponent = if exponent_text is some(digits) { try i32.of(try digits.to_int()) } else { 0 }
  Parts { is_negative, whole, fraction: after_point else [], exponent }
}

// Returns the value of the first digits, and that rounded up by the rest.
inline fn cut_digits(whole: [u8], fraction: [u8], count: Int) -> (Length, Length)? {
  spec digits = whole + fraction
  claim (result is not none)
    == (are_digits(digits) and first_digits(digits, count) < grid.input_limit)
  claim if result is some((inner, outer)) {
    inner == first_digits(digits, count)
      and outer == inner + Int(any i in 0..digits.size { i >= count and digits[i] != '0' })
  }

  size = whole.size + fraction.size
  var value = 0, has_more = false
  for i in 0..size {
    invariant 0 <= value < grid.input_limit and value == first_digits(digits, min(i, count))

    character = if i < whole.size { whole[i] } else { fraction[i - whole.size] }
    if not character.is_digit() { return none }
    if i < count {
      value = try append_digit(value, character - '0')
    } else if character != '0' {
      has_more = true
    }
  }

  for i in size..count {
    invariant 0 <= value < grid.input_limit and value == first_digits(digits, min(i, count))

    if value == 0 { break }
    value = try append_digit(value, 0)
  }

  (value, value + Int(has_more))
}

const exponent_marks = ascii_set("eE")

inline fn append_digit(number: Int, digit: u8) -> Int? {
  if number >= grid.input_limit / 10 { none } else { number * 10 + digit }
}

// Whether a word is at start..end, so that a separator or the text's end comes next and no sooner.
pub spec fn is_word(text: [u8], start: Int, end: Int) -> Bool {
  0 <= start <= end <= text.size
    and (every i in start..end { text[i] > ' ' })
    and (end == text.size or text[end] <= ' ')
}

// Reads the word at `at` as `parse` does, returns its floor, and moves `at` to the word's end.
// Up to seven digits on each side of the point, which is nearly every coordinate, take no loop.
pub inline fn read(text: [u8], edit at: Size) -> Length? {
  require at <= text.size
  claim is_word(text, old at, at)
  claim result == length_in(text[old at..at])

  if at + 18 <= text.size {
    is_negative = text[at] == '-'
    start = at + Int(is_negative)
    (whole, whole_size) = leading_digits(text, start)
    point = start + whole_size
    (fraction, places) = leading_digits(text, point + 1)
    end = point + 1 + places
    if text[point] == '.' and whole_size > 0 and is_separator(text[end]) {
      proof plain_number_at(text, at, start, point, end)

      at = end
      magnitude = whole * grid.one + fraction * 10 * powers_of_ten[8 - places]
      return if is_negative { -magnitude } else { magnitude }
    }
  }

  parse(read_word(text, edit at))?.floor
}

// Reads the word at `at` as a whole number, and moves `at` to the word's end.
pub inline fn read_whole(text: [u8], edit at: Size) -> Int? {
  require at <= text.size
  claim is_word(text, old at, at)
  claim result == text[old at..at].to_int()

  if at + 9 <= text.size {
    is_negative = text[at] == '-'
    start = at + Int(is_negative)

    // Most image flags have one digit.
    if text[start].is_digit() and is_separator(text[start + 1]) {
      at = start + 1
      return Int(text[start] - '0') * (1 - 2 * Int(is_negative))
    }

    (magnitude, size) = leading_digits(text, start)
    if size > 0 and is_separator(text[start + size]) {
      at = start + size
      return if is_negative { -magnitude } else { magnitude }
    }
  }

  read_word(text, edit at).to_int()
}

pub inline fn read_word(text: [u8], edit at: Size) -> [u8] {
  require at <= text.size
  claim is_word(text, old at, at) and result == text[old at..at]

  start = at
  while at < text.size and not is_separator(text[at]) { at += 1 }
  text[start..at]
}

// Whether a byte ends a word.
pub inline fn is_separator(byte: u8) -> Bool { byte <= ' ' }

type DigitCount = Int where 0 <= it <= 7

// Returns the value and the count of the digits at `at`, up to seven.
inline fn leading_digits(text: [u8], at: Size) -> (Size, DigitCount) {
  require at + 8 <= text.size
  claim are_digits(text[at..at + result.1])
  claim result.0 == value_of_digits(text[at..at + result.1], 10)

  values = text.load_le64(at) ^ eight_zeros
  count = count_digits(values)
  digits = (values <<% 8) <<% (56 - 8 * count)
  proof digits_are_moved_up(text, at, count, digits)
  (join_digits(digits), count)
}

inline fn count_digits(values: u64) -> DigitCount {
  claim every k in 0..8 {
    if k < result { byte_of(values, k) <= 9 }
  } by bits

  not_digits = ((values +% 0x7676_7676_7676_7676) | values) & 0x8080_8080_8080_8080
  (not_digits | (1 << 63)).trailing_zeros() / 8
}

// Each multiplication joins neighbors: digits into pairs, pairs into fours, and then the fours.
inline fn join_digits(digits: u64) -> Size {
  claim if every k in 0..8 { byte_of(digits, k) <= 9 } { result == first_bytes(digits, 8) }

  pairs = ((digits *% (1 + (10 << 8))) >> 8) & 0x00ff_00ff_00ff_00ff
  fours = ((pairs *% (1 + (100 << 16))) >> 16) & 0x0000_ffff_0000_ffff
  Int((fours *% (1 + (10_000 << 32))) >> 32)
}

// Writing a number may touch this many bytes, which leaves room for a space after the longest.
pub const write_room = 24

// How a length is written: exactly, and with no trailing zeros.
pub spec fn text_for(length: Int) -> [u8] {
  whole_part(length < 0, length.abs() / grid.one) + fraction_part(length.abs() % grid.one)
}

pub spec fn whole_part(is_negative: Bool, number: Int) -> [u8] {
  if is_negative { [u8('-')] + signed_decimal(number) } else { signed_decimal(number) }
}

pub spec fn fraction_part(billionths: Int) -> [u8] {
  if billionths == 0 { [] } else { [u8('.')] + places_of(billionths, grid.places) }
}

// A number's last digits, without the zeros at their end.
spec fn places_of(number: Int, count: Int) -> [u8] {
  if count > 0 and number % 10 == 0 {
    places_of(number / 10, count - 1)
  } else {
    last_digits(number, count)
  }
}

spec fn last_digits(number: Int, count: Int) -> [u8] {
  claim result.size == max(count, 0)

  if count <= 0 {
    []
  } else {
    last_digits(number / 10, count - 1) + [u8('0' + number.floor_mod(10))]
  }
}

// These write at `start`, and return their end.
pub inline fn write(length: Length, edit text: [u8], start: Size) -> Size {
  require start + write_room <= text.size
  claim start < result < start + write_room
  claim text[..result] == (old text)[..start] + text_for(length)

  magnitude = u64(length.abs())
  point = write_digits(length < 0, u32(magnitude / grid.one), edit text, start)
  write_fraction(magnitude % grid.one, edit text, point)
}

pub inline fn write_fraction(fraction: u64, edit text: [u8], point: Size) -> Size {
  require fraction < grid.one, point + 10 <= text.size
  claim point <= result <= point + 10
  claim text[..result] == (old text)[..point] + fraction_part(Int(fraction))

  if fraction == 0 { return point }
  text.store_le16(point, '.' + (u16('0' + fraction / 100_000_000) << 8))
  rest = eight_digits(fraction % 100_000_000)
  text.store_le64(point + 2, rest | eight_zeros)
  proof fraction_is_written(Int(fraction), rest, text, point)
  point + 10 - rest.leading_zeros() / 8
}

pub inline fn write_whole(number: i32, edit text: [u8], start: Size) -> Size {
  require start + write_room <= text.size
  claim start < result < start + write_room
  claim text[..result] == (old text)[..start] + signed_decimal(number)

  write_digits(number < 0, u32(Int(number).abs()), edit text, start)
}

inline fn write_digits(is_negative: Bool, number: u32, edit text: [u8], start: Size) -> Size {
  require start + write_room <= text.size
  claim start < result <= start + 11
  claim text[..result] == (old text)[..start] + whole_part(is_negative, number)

  // Signs are hard to predict, so one is always written, and the digits may cover it.
  text[start] = '-'
  write_unsigned(number, edit text, start + Int(is_negative))
}

inline fn write_unsigned(number: u32, edit text: [u8], at: Size) -> Size {
  require at + 10 <= text.size
  claim at < result <= at + 10
  claim text[..result] == (old text)[..at] + signed_decimal(number)

  if number < 10 {
    text[at] = '0' + u8(number)
    return at + 1
  }

  if number >= 100_000_000 {
    digits = "{number}"
    text[at..at + digits.size].copy_from(digits)
    return at + digits.size
  }

  digits = eight_digits(number)
  zero_count = (digits | (1 << 56)).trailing_zeros() / 8
  text.store_le64(at, (digits | eight_zeros) >> (8 * zero_count))
  proof number_is_written(number, digits, text, at)
  at + 8 - zero_count
}

// Returns a number's digits, one to a byte, with the first in the lowest byte.
inline fn eight_digits(number: u64) -> u64 {
  require number < 100_000_000
  claim has_digits(result, Int(number))

  // Each multiplication and shift divides all the lanes at once, by 100 and then by 10.
  fours = (number / 10_000) | ((number % 10_000) << 32)
  hundreds = ((fours *% 10_486) >> 20) & 0x0000_007f_0000_007f
  pairs = hundreds | ((fours -% hundreds *% 100) <<% 16)
  tens = ((pairs *% 103) >> 10) & 0x000f_000f_000f_000f
  proof lanes_are_divided(number, fours, hundreds, pairs, tens)
  tens | ((pairs -% tens *% 10) <<% 8)
}

pub fn text_of(length: Length) -> Text {
  var text = [u8(0); write_room]
  end = write(length, edit text, 0)
  text[..end].utf8_lossy()
}
