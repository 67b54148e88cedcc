// Reads the numbers in a lot of ordinary lines at once, with a line in each lane of a vector.
//
// Each number comes as the eight (or four) bytes that end with its last character. Whatever isn't
// plain and short gives the word `spilled`, and is left to the general parser.

import ./coordinates { image_shift, spilled }
import ./grid { Axis }

pub const lot_size = 64

// What was cut from each line.
// - `ends`: eight bytes for each, with where these end in it: its id, its labels, x, y and z, and
//   its image flags. A line that lacks one has it end out of order, or at 64.
// - `minuses`: a bit for each of its bytes after the first, which is set for a minus sign.
pub data Fields {
  ends: [u8; 8 * lot_size] = [0; 8 * lot_size],
  minuses: [u64; lot_size] = [0; lot_size],
  ids: [u64; lot_size] = [0; lot_size],
  positions: [[u64; lot_size]; 3] = [[0; lot_size]; 3],
  images: [[u32; lot_size]; 3] = [[0; lot_size]; 3],
}

// Lengths below this, which is about 70,000, are so far within the whole numbers that floats have
// that `Ruler.snap` is exact.
const float_limit = 1 << 46

// An Axis in floats, which vectors can multiply and round, unlike Ints.
pub type Ruler { low: F64, width: F64, per_width: F64, half_step: F64, per_step: F64 }

// Returns none if the box is too large or too far away, or has more cells than a word can count.
pub fn Ruler.of(axis: Axis) -> Ruler? {
  if axis.low.abs() >= float_limit or axis.width >= float_limit { return none }
  if axis.cell_count > coordinates.cell_limit { return none }
  Ruler {
    low: F64(axis.low),
    width: F64(axis.width),
    per_width: 1.0 / F64(axis.width),
    half_step: F64(axis.step / 2),
    per_step: 1.0 / F64(axis.step),
  }
}

// Does what `Axis.snap` does, and returns the word, with no image flag.
inline fn Ruler.snap(self, position: F64) -> u32 {
  box = floor_div(position - @low, @per_width)
  wall = box.mul_add(@width, @low)
  cell = floor_div(position + @half_step, @per_step) - floor_div(wall + @half_step, @per_step)

  // Adding this leaves a whole number's low bits as the float's.
  bits = (box.mul_add(F64(coordinates.cell_limit), cell) + 6_755_399_441_055_744.0).bits()
  is_near = (box.abs() <= 3.0) & (position.abs() < F64(float_limit))
  if is_near { u32.wrap(bits) & ((1 << image_shift) - 1) } else { spilled }
}

// The half keeps the quotient further from a whole number than rounding can move it, as long as
// the dividend is a whole number below 2^50.
inline fn floor_div(dividend: F64, per_divisor: F64) -> F64 {
  ((dividend + 0.5) * per_divisor).floor()
}

const each_byte: u64 = 0x0101_0101_0101_0101

// Reads the coordinates along one axis. Each has to have a point, and at most seven digits.
pub inline fn Fields.read_positions(
  self,
  axis: Size,
  ruler: Ruler,
  edit lengths: [F64; lot_size],
  edit words: [u32; lot_size],
) {
  require axis < 3

  for i in 0..lot_size {
    ends = @ends.load_le64(8 * i) >> (8 * axis + 8)
    is_negative = (@minuses[i] >> Int(ends & 63)) & 1
    size = ((ends >> 8) & 0xff) -% (ends & 0xff) -% 1 -% is_negative
    magnitude = read_decimal(@positions[axis][i], size)
    lengths[i] = if is_negative != 0 { -magnitude } else { magnitude }
  }

  for i in 0..lot_size { words[i] = ruler.snap(lengths[i]) }
}

// Returns the Length in the last `size` bytes, or else infinity.
inline fn read_decimal(bytes: u64, size: u64) -> F64 {
  values = last_values(bytes, size)

  // Of the digits' values and the point's, only the point's has bit 4. The digits before the point
  // move up over it.
  point = (values >> 4) & each_byte
  (before, through) = (point -% 1, (point <<% 8) -% 1)
  digits = ((values <<% 8) & through) | (values & ~through)
  not_digits = ((digits +% 0x76 * each_byte) | digits) & (0x80 * each_byte)
  not_point = (values ^ (0x1e * each_byte)) & (through ^ before)
  is_valid = ((not_digits | not_point | (before >> 63)) == 0) & (size -% 2 <= 6)

  var scale = if point & 0xffff_ffff_0000_0000 != 0 { 1e6 } else { 1e2 }
  scale *= if point & 0xffff_0000_ffff_0000 != 0 { 1e2 } else { 1.0 }
  scale *= if point & 0xff00_ff00_ff00_ff00 != 0 { 1e1 } else { 1.0 }
  number = F64.from_bits(join_digits(digits) | 0x4330_0000_0000_0000) - 4_503_599_627_370_496.0
  if is_valid { number * scale } else { F64.infinity() }
}

// Returns the values of the last `size` bytes as digits, with zeros before them.
inline fn last_values(bytes: u64, size: u64) -> u64 {
  (bytes ^ (0x30 * each_byte)) & ~((~u64(0) >> 8) >> Int(((size -% 1) <<% 3) & 63))
}

// Joins neighbors: digits into pairs, pairs into fours, and then the fours.
inline fn join_digits(digits: u64) -> u64 {
  pairs = ((digits <<% 3) +% (digits <<% 1) +% (digits >> 8)) & 0x00ff_00ff_00ff_00ff
  hundreds = (pairs <<% 6) +% (pairs <<% 5) +% (pairs <<% 2)
  fours = (hundreds +% (pairs >> 16)) & 0x0000_ffff_0000_ffff
  (fours & 0xffff_ffff) * 10_000 + (fours >> 32)
}

// Adds the image flags along one axis to the words.
pub inline fn Fields.read_images(self, axis: Size, edit words: [u32; lot_size]) {
  require axis < 3

  for i in 0..lot_size {
    ends = u32.wrap(@ends.load_le64(8 * i) >> 32) >> (8 * axis)
    size = ((ends >> 8) & 0xff) -% (ends & 0xff) -% 1
    bytes = @images[axis][i]
    is_negative = (bytes >> Int((0 -% (size <<% 3)) & 31)) & 0xff == '-'
    digit_count = size -% u32(is_negative)
    ones = (bytes >> 24) ^ '0'
    tens = if digit_count == 2 { ((bytes >> 16) & 0xff) ^ '0' } else { 0 }
    magnitude = (tens <<% 3) +% (tens <<% 1) +% ones
    image = if is_negative { 0 -% magnitude } else { magnitude }
    is_valid = (digit_count -% 1 <= 1) & (ones <= 9) & (magnitude < 64) & (words[i] != spilled)
    words[i] = if is_valid { words[i] | (image <<% image_shift) } else { spilled }
  }
}

// Guesses each line's id, or rather its last eight digits. Nothing is checked.
pub inline fn Fields.guess_ids(self, edit ids: [u32; lot_size]) {
  for i in 0..lot_size {
    size = @ends.load_le64(8 * i) & 0xff
    ids[i] = u32.wrap(join_digits(last_values(@ids[i], min(size, 8))))
  }
}

// What `guess_ids` gives for a line that begins with this id.
pub fn guess_for(id: [u8]) -> u32 {
  var bytes = u64(0)
  for byte in id { bytes = (bytes >> 8) | (u64(byte) << 56) }
  u32.wrap(join_digits(last_values(bytes, u64(min(id.size, 8)))))
}
