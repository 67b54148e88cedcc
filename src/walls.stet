// Says what number a wall's text stands for, and a coordinate's that's very near one.
//
// LAMMPS writes the float 31.1 as 3.1100000000000001e+01, and other tools read that as 31.1 again.
// So digits past the ninth place only count as far as they tell one float from another.

import ./decimal { Bracket }
import ./grid { Axis, Length }

// Floats under a billion are at most 2^-23 apart, which is less than this many billionths.
const float_spacing = 120

pub type Wall { pub readonly number: Bracket, float: F64 }

// The box's own walls along one axis. An Axis has them rounded up, and widens a flat box.
pub data Walls { low: Wall, high: Wall }

// A wall with more than nine places stands for the shortest decimal that reads as the same float.
// Returns none if the word isn't a number, or stands for a billion or more.
pub fn Wall.read(word: [u8]) -> Wall? {
  claim if result is some(wall) { word.to_float() == wall.float }
  claim if decimal.is_exact(word) {
    result is some(wall) and wall.number.is_exact() and decimal.length_in(word) == wall.number.floor
  }

  written = try decimal.parse(word)
  float = float_in(word)
  Wall { number: if written.is_exact() { written } else { try decimal.parse("{float}") }, float }
}

fn float_in(number: [u8]) -> F64 {
  number.to_float() else panic("it's a number under a billion")
}

// A coordinate that's further from both walls than this is just rounded down.
pub inline fn Walls.are_near(self, floor: Length) -> Bool {
  (floor - @low.number.floor).abs() <= float_spacing
    or (floor - @high.number.floor).abs() <= float_spacing
}

// A coordinate with more than nine places stands for a wall, if it reads as the same float.
fn Walls.number_for(self, word: [u8]) -> Bracket {
  written = decimal.parse(word) else panic("it was read")
  if written.is_exact() { return written }
  float = float_in(word)
  if float == @low.float {
    @low.number
  } else if float == @high.float {
    @high.number
  } else {
    written
  }
}

// Whether a position is a coordinate rounded to nine places, or else a wall that's the same float.
pub spec fn Walls.allow(self, word: [u8], axis: Axis, position: Length) -> Bool {
  (decimal.parse(word) is some(written) and is_rounded(written, axis, position))
    or (word.to_float() == @low.float and is_rounded(@low.number, axis, position))
    or (word.to_float() == @high.float and is_rounded(@high.number, axis, position))
}

spec fn is_rounded(number: Bracket, axis: Axis, position: Length) -> Bool {
  position == number.floor or (not number.is_exact() and axis.round_up(number.floor) == position)
}

// Returns a coordinate's number, which is rounded down unless that would take it back through a
// wall. Returns none if it can't be rounded up either.
pub fn Walls.position_of(self, word: [u8], axis: Axis) -> Length? {
  proved require decimal.length_in(word) is not none
  claim if decimal.is_exact(word) {
    result is some(position) and decimal.length_in(word) == position
  }

  claim if result is some(position) { @allow(word, axis, position) }

  number = @number_for(word)
  needs_ceiling = not number.is_exact()
    and axis.has_wall_at(number.ceiling)
    and [@low, @high].any(wall => wall.number == number and float_in(word) >= wall.float)
  if needs_ceiling { axis.round_up(number.floor) } else { number.floor }
}
