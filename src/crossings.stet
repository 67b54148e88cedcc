// Counts boundary crossings for a dump that has wrapped coordinates and no image flags.
//
// They're counted before snapping, and stored as image flags. Counting them afterward could give
// another answer, for an atom that moves almost exactly half of the box between two frames.

must not panic

import ./coordinates { Coordinate }
import ./frames { Frame }
import ./grid { Length }

pub data TooMany {}

// Has the positions and image flags of the frame before, and is empty at first.
pub type Counter { positions: List<Length> = [], images: List<i32> = [] }

pub fn Counter.new() -> Counter { Counter {} }

// Sets the next frame's image flags, and takes its positions. The flags start at 0, and stay there
// along an axis with no wrapping.
pub fn Counter.count(edit self, edit frame: Frame, is_periodic: [Bool; 3]) {
  positions = frame.positions.take()
  if @positions.is_empty() {
    (@positions, @images) = (positions, List.filled(positions.size, 0))
  }

  for slot in 0..positions.size / 3 {
    for axis in 0..3 {
      at = 3 * slot + axis
      if is_periodic[axis] {
        crossed = between(@positions[at], positions[at], frame.heading.axes[axis].width)
        if crossed != 0 {
          @images[at] = i32.of(@images[at] + crossed) else fail TooMany {}
        }
      }

      if @images[at] == 0 { continue }
      frame.coordinates.set(at, Coordinate { ..frame.coordinates.get(at), image: @images[at] })
    }
  }

  @positions = positions
}

// Returns how many times an atom left by the high wall, less how many by the low one, if it went
// the shortest way.
inline fn between(before: Length, after: Length, width: Length) -> Int {
  require width > 0
  claim 2 * (after + result * width - before).abs() <= width
  claim if 2 * (after - before).abs() <= width { result == 0 }

  jump = before - after
  if 2 * jump.abs() <= width { 0 } else { (2 * jump + width).floor_div(2 * width) }
}

expect [(9, 1), (1, 9), (0, 5), (5, 0), (0, 31)].map(((from, to)) => between(from, to, 10))
  == [1, -1, 0, 0, -3]
