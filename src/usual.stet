// What the numbers in a usual line say. The parser and the scanner both claim to read just this.
//
// After its labels, which end at `at`, such a line has x y z and perhaps ix iy iz, with one space
// between them. It may have a space or a CR before its newline. No coordinate has over nine places.

import ./coordinates { Coordinate }
import ./decimal { is_exact, is_word, length_in }
import ./grid { Axis, Length }

pub spec fn word_end(text: [u8], at: Int) -> Int {
  decreases text.size - at
  claim result >= at and if 0 <= at <= text.size { is_word(text, at, result) }

  if 0 <= at < text.size and text[at] > ' ' { word_end(text, at + 1) } else { at }
}

pub spec fn field_start(text: [u8], at: Int, k: Int) -> Int {
  decreases k
  claim result >= at

  if k <= 0 { at } else { word_end(text, field_start(text, at, k - 1)) + 1 }
}

pub spec fn field(text: [u8], at: Int, k: Int) -> [u8] {
  start = field_start(text, at, k)
  if 0 <= start <= text.size { text[start..word_end(text, start)] } else { [] }
}

pub spec fn field_count(has_images: Bool) -> Int {
  if has_images { 6 } else { 3 }
}

// Whether the kth field is a coordinate or an image flag, as it should be.
pub spec fn is_number(text: [u8], at: Int, k: Int) -> Bool {
  word = field(text, at, k)
  word.size > 0
    and if k < 3 {
      length_in(word) is some(length) and -(1 << 60) <= length <= 1 << 60 and is_exact(word)
    } else {
      parsed_int(word) is some(image) and -(1 << 31) <= image < 1 << 31
    }
}

// Whether the line is a usual one, and the next begins at `end`.
pub spec fn has_numbers(text: [u8], at: Int, end: Int, has_images: Bool) -> Bool {
  count = field_count(has_images)
  after = field_start(text, at, count)
  at >= 0
    and (every k in 0..count { is_number(text, at, k) })
    and (every k in 1..count { text.get(field_start(text, at, k) - 1) == ' ' })
    and text.get(end - 1) == '\n'
    and (end == after or (end == after + 1 and text.get(after - 1) is some(' ' | '\r')))
}

pub spec fn position_in(text: [u8], at: Int, axis: Int) -> Length {
  length = length_in(field(text, at, axis)) else 0
  if -(1 << 60) <= length <= 1 << 60 { length } else { 0 }
}

pub spec fn image_in(text: [u8], at: Int, axis: Int, has_images: Bool) -> i32 {
  image = parsed_int(field(text, at, 3 + axis)) else 0
  if has_images and -(1 << 31) <= image < 1 << 31 { i32(image) } else { 0 }
}

pub spec fn coordinate_in(
  text: [u8],
  at: Int,
  axis_number: Int,
  has_images: Bool,
  axis: Axis,
) -> Coordinate {
  snapped = axis.snap(position_in(text, at, axis_number))
  Coordinate {
    cell: snapped.cell,
    image: image_in(text, at, axis_number, has_images),
    box: snapped.box,
  }
}

pub proof fn word_has_one_end(text: [u8], start: Int, end: Int) {
  require is_word(text, start, end)
  claim word_end(text, start) == end
}
