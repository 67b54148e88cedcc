// Reads the numbers in a lot of ordinary lines at once, with a line in each lane of a vector.
//
// Each number comes as the eight (or four) bytes that end with its last character. Those are dealt
// into planes, which each have one character from every line. What isn't short and plain is marked,
// with a bit for each line, and left to the general parser.

import masks
import ./coordinates { image_shift }
import ./grid { Length }

pub const lot_size = 64

// One byte for each line.
pub type Plane = [u8; lot_size]

// What was cut from each line.
// - `ends`: where these end in it: its id, its labels, x, y and z, and its image flags. A line that
//   lacks one has it end out of order.
// - `initials`: each coordinate's first character, which may be before its last eight.
pub data Fields {
  ends: [Plane; 8] = [[0; lot_size]; 8],
  initials: [Plane; 3] = [[0; lot_size]; 3],
  ids: [u8; 8 * lot_size] = [0; 8 * lot_size],
  positions: [[u8; 8 * lot_size]; 3] = [[0; 8 * lot_size]; 3],
  images: [[u8; 4 * lot_size]; 3] = [[0; 4 * lot_size]; 3],
}

// The Length of a unit in the last place, for each count of places.
type Unit = i32 where 1 <= it <= grid.one

const units: [Unit; 8] = [
  1_000_000_000, 100_000_000, 10_000_000, 1_000_000, 100_000, 10_000, 1000, 100,
]

// A point's value, if it's read as a digit.
const point: u8 = '.' ^ '0'

// Reads the coordinates along one axis that have at most seven digits, and returns the other lines.
pub simd fn Fields.read_lengths(self, axis: Size, edit lengths: [Length; lot_size]) -> u64 {
  require axis < 3

  var sizes = [u8(0); lot_size]
  for i in 0..lot_size {
    sizes[i] = @ends[axis + 2][i] -% @ends[axis + 1][i] -% 1 -% u8(@initials[axis][i] == '-')
  }

  // From the last character back, the digits before the point move up over it.
  var digits = digit_planes(@positions[axis], sizes)
  var has_point = [u8(0); lot_size], places = [u8(0); lot_size], largest = [u8(0); lot_size]
  for j in reverse 0..8 {
    for i in 0..lot_size {
      has_point[i] |= u8(digits[j][i] == point)
      if j > 0 {
        digits[j][i] = if has_point[i] != 0 { digits[j - 1][i] } else { digits[j][i] }
        places[i] +%= has_point[i] ^ 1
        largest[i] = max(largest[i], digits[j][i])
      } else {
        digits[0][i] = 0
      }
    }
  }

  magnitudes = join_digits(digits)
  var scales: [Unit; lot_size] = [1; lot_size], signed = [i32(0); lot_size]
  for i in 0..lot_size {
    scales[i] = units[Int(if has_point[i] != 0 { places[i] & 7 } else { 0 })]
    signed[i] = if @initials[axis][i] == '-' { 0 -% magnitudes[i] } else { magnitudes[i] }
  }

  for i in 0..lot_size { lengths[i] = Int(signed[i]) * Int(scales[i]) }
  masks.bitmask_x64(i => (largest[i] > 9) | (sizes[i] -% has_point[i] -% 1 >= 7))
}

// Returns the values of each line's last bytes as digits, with zeros before them.
inline fn digit_planes(bytes: [u8; 8 * lot_size], sizes: Plane) -> [Plane; 8] {
  var planes = [[u8(0); lot_size]; 8]
  for i in 0..lot_size {
    for j in 0..8 { planes[j][i] = bytes[8 * i + j] }
  }

  for j in 0..8 {
    for i in 0..lot_size {
      planes[j][i] = if sizes[i] >= u8(8 - j) { planes[j][i] ^ '0' } else { 0 }
    }
  }

  planes
}

// Joins neighbors: digits into pairs, pairs into fours, and then the fours.
inline fn join_digits(digits: [Plane; 8]) -> [i32; lot_size] {
  var pairs = [[u8(0); lot_size]; 4], fours = [[u16(0); lot_size]; 2], whole = [i32(0); lot_size]
  for j in 0..4 {
    for i in 0..lot_size {
      pairs[j][i] = times_ten(digits[2 * j][i]) +% digits[2 * j + 1][i]
    }
  }

  for j in 0..2 {
    for i in 0..lot_size {
      fours[j][i] = u16(pairs[2 * j][i]) * 100 + u16(pairs[2 * j + 1][i])
    }
  }

  for i in 0..lot_size { whole[i] = i32(fours[0][i]) * 10_000 + i32(fours[1][i]) }
  whole
}

// Vectors can't multiply bytes.
inline fn times_ten(digit: u8) -> u8 {
  twice = digit +% digit
  four_times = twice +% twice
  four_times +% four_times +% twice
}

// Adds the image flags along one axis to the words, and returns the lines whose flags don't fit.
pub simd fn Fields.read_images(self, axis: Size, edit words: [u32; lot_size]) -> u64 {
  require axis < 3

  var characters = [[u8(0); lot_size]; 4], images = [u8(0); lot_size], is_other = [u8(0); lot_size]
  for i in 0..lot_size {
    for j in 0..4 { characters[j][i] = @images[axis][4 * i + j] }
  }

  for i in 0..lot_size {
    size = @ends[axis + 5][i] -% @ends[axis + 4][i] -% 1
    is_negative =
      ((size == 2) & (characters[2][i] == '-')) | ((size == 3) & (characters[1][i] == '-'))
    digit_count = size -% u8(is_negative)
    tens = if digit_count == 2 { characters[2][i] ^ '0' } else { 0 }
    ones = characters[3][i] ^ '0'
    magnitude = times_ten(tens) +% ones
    images[i] = if is_negative { 0 -% magnitude } else { magnitude }
    is_other[i] = u8((digit_count -% 1 > 1) | (max(tens, ones) > 9) | (magnitude >= 64))
  }

  for i in 0..lot_size { words[i] |= u32(images[i]) <<% image_shift }
  masks.bitmask_x64(i => is_other[i] != 0)
}

// Guesses each line's id, or rather its last eight digits. Nothing is checked.
pub simd fn Fields.guess_ids(self) -> [i32; lot_size] { join_digits(digit_planes(@ids, @ends[0])) }

// What `guess_ids` gives for a line that begins with this id.
pub fn guess_for(id: [u8]) -> i32 {
  var digits = [u8(0); 8], guess = i32(0)
  last = id.last_items(8)
  for j, byte in last { digits[8 - last.size + j] = byte ^ '0' }
  for j in 0..4 {
    guess = guess * 100 + i32(times_ten(digits[2 * j]) +% digits[2 * j + 1])
  }

  guess
}
