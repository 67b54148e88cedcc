// Reads the numbers in a lot of ordinary lines at once, with a line in each lane of a vector.
//
// Each number comes as the eight (or four) bytes that end with its last character. Those are dealt
// into planes, which each have one character from every line. What isn't short and plain is marked,
// with a bit for each line, and left to the general parser.

import masks
import ./coordinates { cell_limit, image_shift }
import ./grid { Axis }

pub const lot_size = 64

// One byte for each line.
pub type Plane = [u8; lot_size]

// What was cut from each line.
// - `ends`: where these end in it: its id, its labels, x, y and z, and its image flags. A line that
//   lacks one has it end out of order.
// - `initials`: each coordinate's first character, which may be before its last eight.
pub data Fields {
  ends: [Plane; 8] = [[0; lot_size]; 8],
  initials: [Plane; 3] = [[0; lot_size]; 3],
  ids: [u8; 8 * lot_size] = [0; 8 * lot_size],
  positions: [[u8; 8 * lot_size]; 3] = [[0; 8 * lot_size]; 3],
  images: [[u8; 4 * lot_size]; 3] = [[0; 4 * lot_size]; 3],
}

// Below this, which is about 280,000, floats are so precise that `Ruler.snap` is exact.
const float_limit = 1 << 48

// Divides by multiplying: x * factor + offset is (x + shift + 1/2) / divisor. For a whole x, the
// half keeps that further from a whole number than rounding can move it.
type Divider { factor: F64, offset: F64 }

fn Divider.new(shift: Int, divisor: Int) -> Divider {
  Divider { factor: 1.0 / F64(divisor), offset: (F64(shift) + 0.5) / F64(divisor) }
}

inline fn Divider.floor(self, x: F64) -> F64 { x.mul_add(@factor, @offset).floor() }

// An Axis in floats, which vectors can multiply and round, unlike Ints.
pub type Ruler { low: F64, width: F64, boxes: Divider, points: Divider }

// Returns none if the box is too large or too far away, or has more cells than a word can count.
pub fn Ruler.of(axis: Axis) -> Ruler? {
  if axis.low.abs() + 4 * axis.width >= float_limit or axis.cell_count > cell_limit { return none }
  Ruler {
    low: F64(axis.low),
    width: F64(axis.width),
    boxes: Divider.new(-axis.low, axis.width),
    points: Divider.new(axis.step / 2, axis.step),
  }
}

// Does what `Axis.snap` does, and returns the word, with no image flag.
inline fn Ruler.snap(self, position: F64) -> u32 {
  box = @boxes.floor(position)
  cell = @points.floor(position) - @points.floor(box.mul_add(@width, @low))

  // Adding this leaves a whole number's low bits as the float's.
  bits = (box.mul_add(F64(cell_limit), cell) + 6_755_399_441_055_744.0).bits()
  if box.abs() <= 3.0 { u32.wrap(bits) & ((1 << image_shift) - 1) } else { coordinates.spilled }
}

// The Length of a unit in the last place, for each count of places.
const units: [i32; 8] = [
  1_000_000_000, 100_000_000, 10_000_000, 1_000_000, 100_000, 10_000, 1000, 100,
]

// A point's value, if it's read as a digit.
const point: u8 = '.' ^ '0'

// Reads the coordinates along one axis that have at most seven digits, and returns the other lines.
pub simd fn Fields.read_lengths(self, axis: Size, edit lengths: [F64; lot_size]) -> u64 {
  require axis < 3

  var sizes = [u8(0); lot_size]
  for i in 0..lot_size {
    sizes[i] = @ends[axis + 2][i] -% @ends[axis + 1][i] -% 1 -% u8(@initials[axis][i] == '-')
  }

  // From the last character back, the digits before the point move up over it.
  var digits = digit_planes(@positions[axis], sizes)
  var has_point = [u8(0); lot_size], places = [u8(0); lot_size], largest = [u8(0); lot_size]
  for j in reverse 0..8 {
    for i in 0..lot_size {
      has_point[i] |= u8(digits[j][i] == point)
      if j > 0 {
        digits[j][i] = if has_point[i] != 0 { digits[j - 1][i] } else { digits[j][i] }
        places[i] +%= has_point[i] ^ 1
        largest[i] = max(largest[i], digits[j][i])
      } else {
        digits[0][i] = 0
      }
    }
  }

  magnitudes = join_digits(digits)
  var scales = [i32(0); lot_size], signed = [i32(0); lot_size]
  for i in 0..lot_size {
    scales[i] = units[Int(if has_point[i] != 0 { places[i] & 7 } else { 0 })]
    signed[i] = if @initials[axis][i] == '-' { 0 -% magnitudes[i] } else { magnitudes[i] }
  }

  for first in 0..lot_size by 8 {
    var row = [0.0; 8]
    for k in 0..8 { row[k] = F64(signed[first + k]) * F64(scales[first + k]) }
    lengths[first..first + 8].copy_from(row)
  }

  masks.bitmask_x64(i => (largest[i] > 9) | (sizes[i] -% has_point[i] -% 1 >= 7))
}

// Sets the words for some lengths, and returns the lines for which there's none.
pub simd fn Ruler.snap_all(self, lengths: [F64; lot_size], edit words: [u32; lot_size]) -> u64 {
  for i in 0..lot_size { words[i] = @snap(lengths[i]) }
  masks.bitmask_x64(i => words[i] == coordinates.spilled)
}

// Returns the values of each line's last bytes as digits, with zeros before them.
inline fn digit_planes(bytes: [u8; 8 * lot_size], sizes: Plane) -> [Plane; 8] {
  var planes = [[u8(0); lot_size]; 8]
  for i in 0..lot_size {
    for j in 0..8 { planes[j][i] = bytes[8 * i + j] }
  }

  for j in 0..8 {
    for i in 0..lot_size {
      planes[j][i] = if sizes[i] >= u8(8 - j) { planes[j][i] ^ '0' } else { 0 }
    }
  }

  planes
}

// Joins neighbors: digits into pairs, pairs into fours, and then the fours.
inline fn join_digits(digits: [Plane; 8]) -> [i32; lot_size] {
  var pairs = [[u8(0); lot_size]; 4], fours = [[u16(0); lot_size]; 2], whole = [i32(0); lot_size]
  for j in 0..4 {
    for i in 0..lot_size {
      pairs[j][i] = times_ten(digits[2 * j][i]) +% digits[2 * j + 1][i]
    }
  }

  for j in 0..2 {
    for i in 0..lot_size {
      fours[j][i] = u16(pairs[2 * j][i]) * 100 + u16(pairs[2 * j + 1][i])
    }
  }

  for i in 0..lot_size { whole[i] = i32(fours[0][i]) * 10_000 + i32(fours[1][i]) }
  whole
}

// Vectors can't multiply bytes.
inline fn times_ten(digit: u8) -> u8 {
  twice = digit +% digit
  four_times = twice +% twice
  four_times +% four_times +% twice
}

// Adds the image flags along one axis to the words, and returns the lines whose flags don't fit.
pub simd fn Fields.read_images(self, axis: Size, edit words: [u32; lot_size]) -> u64 {
  require axis < 3

  var characters = [[u8(0); lot_size]; 4], images = [u8(0); lot_size], is_other = [u8(0); lot_size]
  for i in 0..lot_size {
    for j in 0..4 { characters[j][i] = @images[axis][4 * i + j] }
  }

  for i in 0..lot_size {
    size = @ends[axis + 5][i] -% @ends[axis + 4][i] -% 1
    is_negative =
      ((size == 2) & (characters[2][i] == '-')) | ((size == 3) & (characters[1][i] == '-'))
    digit_count = size -% u8(is_negative)
    tens = if digit_count == 2 { characters[2][i] ^ '0' } else { 0 }
    ones = characters[3][i] ^ '0'
    magnitude = times_ten(tens) +% ones
    images[i] = if is_negative { 0 -% magnitude } else { magnitude }
    is_other[i] = u8((digit_count -% 1 > 1) | (max(tens, ones) > 9) | (magnitude >= 64))
  }

  for i in 0..lot_size { words[i] |= u32(images[i]) <<% image_shift }
  masks.bitmask_x64(i => is_other[i] != 0)
}

// Guesses each line's id, or rather its last eight digits. Nothing is checked.
pub simd fn Fields.guess_ids(self) -> [i32; lot_size] { join_digits(digit_planes(@ids, @ends[0])) }

// What `guess_ids` gives for a line that begins with this id.
pub fn guess_for(id: [u8]) -> i32 {
  var digits = [u8(0); 8], guess = i32(0)
  last = id.last_items(8)
  for j, byte in last { digits[8 - last.size + j] = byte ^ '0' }
  for j in 0..4 {
    guess = guess * 100 + i32(times_ten(digits[2 * j]) +% digits[2 * j + 1])
  }

  guess
}
