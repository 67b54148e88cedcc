// Reads the numbers in a lot of ordinary lines at once, with a line in each lane of a vector.
//
// Each number comes as the eight (or four) bytes that end with its last character. Those are dealt
// into planes, which each have one character from every line. What isn't short and plain is marked,
// with a bit for each line, and left to the general parser.

part proofs/numbers

import masks
import ./coordinates { Coordinate, from_word, image_shift, spilled }
import ./decimal
import ./grid { Length }

pub const lot_size = 64

// One byte for each line.
pub type Plane = [u8; lot_size]

// What was cut from each line.
// - `ends`: where these end in it: its id, its labels, x, y and z, and its image flags. A line that
//   lacks one has it end out of order.
// - `initials`: each coordinate's first character, which may be before its last eight.
pub data Fields {
  ends: [Plane; 8] = [[0; lot_size]; 8],
  initials: [Plane; 3] = [[0; lot_size]; 3],
  ids: [u8; 8 * lot_size] = [0; 8 * lot_size],
  positions: [[u8; 8 * lot_size]; 3] = [[0; 8 * lot_size]; 3],
  images: [[u8; 4 * lot_size]; 3] = [[0; 4 * lot_size]; 3],
}

// The Length of a unit in the last place, for each count of places.
type Unit = i32 where 1 <= it <= grid.one

const units: [Unit; 8] = [
  1_000_000_000, 100_000_000, 10_000_000, 1_000_000, 100_000, 10_000, 1000, 100,
]

// A point's value, if it's read as a digit.
const point: u8 = '.' ^ '0'

// How long the ith line's kth field after the labels is. It may wrap, if the line lacks that field.
pub spec fn Fields.field_size(self, k: Int, i: Int) -> u8 {
  if 0 <= k < 6 and 0 <= i < lot_size { @ends[k + 2][i] -% @ends[k + 1][i] -% 1 } else { 0 }
}

// Whether the ith line's coordinate was cut from this word.
pub spec fn Fields.has_position(self, axis: Int, i: Int, word: [u8]) -> Bool {
  0 <= axis < 3
    and 0 <= i < lot_size
    and word.size == @field_size(axis, i)
    and word.first() == @initials[axis][i]
    and every k in 1..min(word.size, 8) + 1 {
      word[word.size - k] == @positions[axis][8 * i + 8 - k]
    }
}

pub spec fn Fields.has_image(self, axis: Int, i: Int, word: [u8]) -> Bool {
  0 <= axis < 3
    and 0 <= i < lot_size
    and word.size == @field_size(3 + axis, i)
    and every k in 1..min(word.size, 4) + 1 { word[word.size - k] == @images[axis][4 * i + 4 - k] }
}

pub spec fn has_no_separator(word: [u8]) -> Bool {
  every k in 0..word.size { word[k] > ' ' }
}

// Reads the coordinates along one axis that have at most seven digits, and returns the other lines.
pub simd fn Fields.read_lengths(self, axis: Size, edit lengths: [Length; lot_size]) -> u64 {
  require axis < 3
  claim never panics

  // Each is what the general parser would read.
  claim every i in 0..lot_size { has_bit(result, i) or @has_length(axis, i, lengths[i]) }

  var sizes = [u8(0); lot_size]
  for i in 0..lot_size {
    sizes[i] = @ends[axis + 2][i] -% @ends[axis + 1][i] -% 1 -% u8(@initials[axis][i] == '-')
  }

  // From the last character back, the digits before the point move up over it.
  var digits = digit_planes(@positions[axis], sizes)
  spec planes = digits
  var has_point = [u8(0); lot_size], places = [u8(0); lot_size], largest = [u8(0); lot_size]
  for j in reverse 0..8 {
    for i in 0..lot_size {
      invariant every lane in 0..lot_size {
        is_moved(
          planes,
          digits,
          has_point[lane],
          places[lane],
          largest[lane],
          lane,
          if lane < i { j } else { j + 1 },
        )
      }

      has_point[i] |= u8(digits[j][i] == point)
      if j > 0 {
        digits[j][i] = if has_point[i] != 0 { digits[j - 1][i] } else { digits[j][i] }
        places[i] +%= has_point[i] ^ 1
        largest[i] = max(largest[i], digits[j][i])
      } else {
        digits[0][i] = 0
      }
    }
  }

  magnitudes = join_digits(digits)
  var scales: [Unit; lot_size] = [1; lot_size], signed = [i32(0); lot_size]
  for i in 0..lot_size {
    scales[i] = units[Int(if has_point[i] != 0 { places[i] & 7 } else { 0 })]
    signed[i] = if @initials[axis][i] == '-' { 0 -% magnitudes[i] } else { magnitudes[i] }
  }

  for i in 0..lot_size { lengths[i] = Int(signed[i]) * Int(scales[i]) }
  others = masks.bitmask_x64(i => (largest[i] > 9) | (sizes[i] -% has_point[i] -% 1 >= 7))
  prove every i in 0..lot_size {
    if not has_bit(others, i) { @has_length(axis, i, lengths[i]) }
  } by {
    lane_is_read(
      self,
      axis,
      i,
      sizes[i],
      planes,
      digits,
      has_point[i],
      places[i],
      largest[i],
      magnitudes[i],
      scales[i],
      lengths[i],
    )
  }

  others
}

// The ith line's coordinate is short, and stands for this length.
pub spec fn Fields.has_length(self, axis: Int, i: Int, length: Int) -> Bool {
  1 <= @field_size(axis, i) <= 9 and every word: List<u8> {
    if @has_position(axis, i, word) {
      has_no_separator(word) and decimal.is_exact(word) and decimal.length_in(word) == length
    }
  }
}

// Returns the values of each line's last bytes as digits, with zeros before them.
inline fn digit_planes(bytes: [u8; 8 * lot_size], sizes: Plane) -> [Plane; 8] {
  claim every j in 0..8 {
    every i in 0..lot_size {
      result[j][i] == if sizes[i] >= 8 - j { bytes[8 * i + j] ^ '0' } else { 0 }
    }
  }

  var planes = [[u8(0); lot_size]; 8]
  for i in 0..lot_size {
    invariant every j in 0..8 {
      every lane in 0..i { planes[j][lane] == bytes[8 * lane + j] }
    }

    for j in 0..8 { planes[j][i] = bytes[8 * i + j] }
  }

  for j in 0..8 {
    invariant every k in 0..8 {
      every i in 0..lot_size {
        planes[k][i]
          == if k >= j {
            bytes[8 * i + k]
          } else if sizes[i] >= 8 - k {
            bytes[8 * i + k] ^ '0'
          } else {
            0
          }
      }
    }

    for i in 0..lot_size {
      planes[j][i] = if sizes[i] >= u8(8 - j) { planes[j][i] ^ '0' } else { 0 }
    }
  }

  planes
}

// Joins neighbors: digits into pairs, pairs into fours, and then the fours.
inline fn join_digits(digits: [Plane; 8]) -> [i32; lot_size] {
  claim every i in 0..lot_size {
    if every j in 0..8 { digits[j][i] <= 9 } { result[i] == first_planes(digits, i, 8) }
  } by {
    unfold first_planes(digits, i, 8) 9
  }

  var pairs = [[u8(0); lot_size]; 4], fours = [[u16(0); lot_size]; 2], whole = [i32(0); lot_size]
  for j in 0..4 {
    for i in 0..lot_size {
      pairs[j][i] = times_ten(digits[2 * j][i]) +% digits[2 * j + 1][i]
    }
  }

  for j in 0..2 {
    for i in 0..lot_size {
      fours[j][i] = u16(pairs[2 * j][i]) * 100 + u16(pairs[2 * j + 1][i])
    }
  }

  for i in 0..lot_size { whole[i] = i32(fours[0][i]) * 10_000 + i32(fours[1][i]) }
  whole
}

// Vectors can't multiply bytes.
inline fn times_ten(digit: u8) -> u8 {
  claim digit > 25 or result == 10 * digit

  twice = digit +% digit
  four_times = twice +% twice
  four_times +% four_times +% twice
}

// Adds the image flags along one axis to the words, and returns the lines whose flags don't fit.
pub simd fn Fields.read_images(self, axis: Size, edit words: [u32; lot_size]) -> u64 {
  require axis < 3
  claim never panics
  claim every i in 0..lot_size {
    has_bit(result, i) or @has_flag(axis, i, (old words)[i], words[i])
  }

  var characters = [[u8(0); lot_size]; 4], images = [u8(0); lot_size], is_other = [u8(0); lot_size]
  for i in 0..lot_size {
    invariant every j in 0..4 {
      every lane in 0..i { characters[j][lane] == @images[axis][4 * lane + j] }
    }

    for j in 0..4 { characters[j][i] = @images[axis][4 * i + j] }
  }

  for i in 0..lot_size {
    invariant every lane in 0..i {
      (images[lane], is_other[lane]) == read_image(
        @field_size(3 + axis, lane),
        characters[1][lane],
        characters[2][lane],
        characters[3][lane],
      )
    }

    size = @ends[axis + 5][i] -% @ends[axis + 4][i] -% 1
    (image, fault) = read_image(size, characters[1][i], characters[2][i], characters[3][i])
    images[i] = image
    is_other[i] = fault
  }

  for i in 0..lot_size { words[i] |= u32(images[i]) <<% image_shift }
  prove every i in 0..lot_size {
    if is_other[i] == 0 { @has_flag(axis, i, (old words)[i], words[i]) }
  } by {
    flag_is_read(self, axis, i, images[i], (old words)[i], words[i])
  }

  masks.bitmask_x64(i => is_other[i] != 0)
}

// The ith line's image flag is short, and has been added to a word that had none.
pub spec fn Fields.has_flag(self, axis: Int, i: Int, before: u32, after: u32) -> Bool {
  1 <= @field_size(3 + axis, i) <= 3
    and if before != spilled and from_word(before).image == 0 {
      after != spilled
        and from_word(after) == Coordinate { ..from_word(before), image: from_word(after).image }
        and every word: List<u8> {
          if @has_image(axis, i, word) {
            has_no_separator(word) and parsed_int(word) == Int(from_word(after).image)
          }
        }
    }
}

// Takes a flag's size and last three characters. Returns it as a byte, and 1 if it doesn't fit.
inline fn read_image(size: u8, first: u8, second: u8, last: u8) -> (u8, u8) {
  is_negative = ((size == 2) & (second == '-')) | ((size == 3) & (first == '-'))
  digit_count = size -% u8(is_negative)
  tens = if digit_count == 2 { second ^ '0' } else { 0 }
  ones = last ^ '0'
  magnitude = times_ten(tens) +% ones
  (
    if is_negative { 0 -% magnitude } else { magnitude },
    u8((digit_count -% 1 > 1) | (max(tens, ones) > 9) | (magnitude >= 64)),
  )
}

// Guesses each line's id, or rather its last eight digits. Nothing is checked.
pub simd fn Fields.guess_ids(self) -> [i32; lot_size] { join_digits(digit_planes(@ids, @ends[0])) }

// What `guess_ids` gives for a line that begins with this id.
pub fn guess_for(id: [u8]) -> i32 {
  var digits = [u8(0); 8], guess = i32(0)
  last = id.last_items(8)
  for j, byte in last { digits[8 - last.size + j] = byte ^ '0' }
  for j in 0..4 {
    guess = guess * 100 + i32(times_ten(digits[2 * j]) +% digits[2 * j + 1])
  }

  guess
}
