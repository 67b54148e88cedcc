// Why the arithmetic on one lane of the planes gives what its text stands for.

part of numbers

// The last plane from the jth on in which a lane has a point, or -1.
spec fn point_from(planes: [Plane; 8], i: Int, j: Int) -> Int {
  decreases 8 - j
  claim result == -1
    or (0 <= i < lot_size and max(j, 0) <= result < 8 and planes[result][i] == point)

  if not (0 <= j < 8 and 0 <= i < lot_size) { return -1 }
  later = point_from(planes, i, j + 1)
  if later < 0 and planes[j][i] == point { j } else { later }
}

// A lane's digit once those before the point have moved up over it.
spec fn moved_digit(planes: [Plane; 8], i: Int, j: Int) -> u8 {
  if not (0 < j < 8 and 0 <= i < lot_size) { return 0 }
  if point_from(planes, i, j) >= 0 { planes[j - 1][i] } else { planes[j][i] }
}

// A lane has been done from the jth plane on.
spec fn is_moved(
  planes: [Plane; 8],
  digits: [Plane; 8],
  has_point: u8,
  places: u8,
  largest: u8,
  i: Int,
  j: Int,
) -> Bool {
  found = point_from(planes, i, j)
  0 <= i < lot_size
    and has_point == Int(found >= 0)
    and places == (if found >= 0 { 7 - found } else { 8 - max(j, 1) })
    and every k in 0..8 {
      if k < j {
        digits[k][i] == planes[k][i]
      } else {
        digits[k][i] == moved_digit(planes, i, k) and digits[k][i] <= largest
      }
    }
}

// The value of a lane's first planes, as digits.
spec fn first_planes(digits: [Plane; 8], i: Int, count: Int) -> Int {
  if 0 < count <= 8 and 0 <= i < lot_size {
    10 * first_planes(digits, i, count - 1) + digits[count - 1][i]
  } else {
    0
  }
}

proof fn byte_is_unmasked(byte: u8) {
  claim if byte ^ '0' <= 9 { byte == '0' + (byte ^ '0') } by bits
  claim (byte ^ '0' == point) == (byte == '.') by bits
}

proof fn planes_have_value(digits: [Plane; 8], i: Int, text: [u8]) {
  spec zeros = 8 - text.size

  require 0 <= i < lot_size, zeros >= 0, every j in 0..zeros { digits[j][i] == 0 }
  require every k in 0..text.size {
    text[k] == '0' + digits[zeros + k][i] and digits[zeros + k][i] <= 9
  }

  claim first_planes(digits, i, 8) == value_of_digits(text, 10)
  claim first_planes(digits, i, 8) < 100_000_000
}

// `word` has `size` characters after its sign.
proof fn word_is_read(word: [u8], size: Int, i: Int, planes: [Plane; 8], digits: [Plane; 8]) {
  spec (start, found) = (Int(word.starts_with("-")), point_from(planes, i, 0))
  spec value = first_planes(digits, i, 8) * decimal.ten_to(if found >= 0 { 2 + found } else { 9 })

  require 0 <= i < lot_size, word.size == start + size, 1 <= size - Int(found >= 0) <= 7
  require every j in 0..8 {
    planes[j][i] == if size >= 8 - j { word[word.size - 8 + j] ^ '0' } else { 0 }
  }

  require every j in 0..8 {
    digits[j][i] == moved_digit(planes, i, j) and digits[j][i] <= 9
  }

  claim has_no_separator(word)
    and decimal.is_exact(word)
    and decimal.length_in(word) == if start == 1 { -value } else { value }

  at = if found >= 0 { word.size - 8 + found } else { word.size }
  if found >= 0 { byte_is_unmasked(word[at]) }
  (whole, fraction) = (word[start..at], word[min(at + 1, word.size)..])
  (text, zeros) = (whole + fraction, 8 - whole.size - fraction.size)

  planes_have_value(digits, i, text)

  decimal.plain_number(word, start, at)
}

proof fn lane_is_read(
  fields: Fields,
  axis: Int,
  i: Int,
  size: u8,
  planes: [Plane; 8],
  digits: [Plane; 8],
  has_point: u8,
  places: u8,
  largest: u8,
  magnitude: i32,
  scale: i32,
  length: Int,
) {
  require 0 <= axis < 3,
    0 <= i < lot_size,
    is_moved(planes, digits, has_point, places, largest, i, 0)

  spec is_negative = fields.initials[axis][i] == '-'

  require size == fields.field_size(axis, i) -% u8(is_negative),
    largest <= 9,
    size -% has_point -% 1 < 7
  require every j in 0..8 {
    planes[j][i] == if size >= 8 - j { fields.positions[axis][8 * i + j] ^ '0' } else { 0 }
  }

  require magnitude == first_planes(digits, i, 8),
    scale == units[Int(if has_point != 0 { places & 7 } else { 0 })]
  require length == Int(if is_negative { 0 -% magnitude } else { magnitude }) * scale

  claim fields.has_length(axis, i, length)

  found = point_from(planes, i, 0)
  decimal.powers_are_known()
  prove scale == decimal.ten_to(if found >= 0 { 2 + found } else { 9 })
  prove every word: List<u8> {
    if fields.has_position(axis, i, word) {
      has_no_separator(word) and decimal.is_exact(word) and decimal.length_in(word) == length
    }
  } by {
    word_is_read(word, size, i, planes, digits)
  }
}

proof fn flag_is_read(fields: Fields, axis: Int, i: Int, image: u8, before: u32, after: u32) {
  require 0 <= axis < 3, 0 <= i < lot_size, after == before | (u32(image) <<% image_shift)

  spec (first, second, last) =
    (fields.images[axis][4 * i + 1], fields.images[axis][4 * i + 2], fields.images[axis][4 * i + 3])

  require read_image(fields.field_size(3 + axis, i), first, second, last) == (image, 0)

  claim fields.has_flag(axis, i, before, after)

  prove 1 <= fields.field_size(3 + axis, i) <= 3 and (image < 64 or image > 192)
}
