// Counts boundary crossings for a dump that has wrapped coordinates and no image flags.
//
// They're counted before snapping, and stored as image flags. Counting them afterward could give
// another answer, for an atom that moves almost exactly half of the box between two frames.

must not panic

import ./grid { Axis, Length }

pub data TooMany {}

// Has each coordinate's position and image flag in the latest frame, and is empty at first.
pub type Counter { positions: List<Length> = [], pub readonly images: List<i32> = [] }

pub fn Counter.new() -> Counter { Counter {} }

// Moves on to a frame, which has x, y and z for each atom. The flags start at 0, and stay there
// along an axis with no wrapping.
pub fn Counter.count(
  edit self,
  take positions: List<Length>,
  axes: [Axis; 3],
  is_periodic: [Bool; 3],
) {
  if @positions.size != positions.size or @images.size != positions.size {
    (@positions, @images) = (positions, List.filled(positions.size, 0))
  }

  for atom in 0..positions.size / 3 {
    for axis in 0..3 {
      if not is_periodic[axis] { continue }
      at = 3 * atom + axis
      crossed = between(@positions[at], positions[at], axes[axis].width)
      @images[at] = i32.of(@images[at] + crossed) else fail TooMany {}
    }
  }

  @positions = positions
}

// Returns how many times an atom left by the high wall, less how many by the low one, if it went
// the shortest way.
inline fn between(before: Length, after: Length, width: Length) -> Int {
  require width > 0
  claim 2 * (after + result * width - before).abs() <= width
  claim if 2 * (after - before).abs() <= width { result == 0 }

  jump = before - after
  if 2 * jump.abs() <= width { 0 } else { (2 * jump + width).floor_div(2 * width) }
}

expect [(9, 1), (1, 9), (0, 5), (5, 0), (0, 31)].map(((from, to)) => between(from, to, 10))
  == [1, -1, 0, 0, -3]
