// Counts boundary crossings for a dump that has wrapped coordinates and no image flags.
//
// They're counted before snapping, and stored as image flags. Counting them afterward could give
// another answer, for an atom that moves almost exactly half of the box between two frames.

must not panic

import ./frames { Frame, Place }
import ./grid { Length }

pub data TooMany {}

// `last` has the places of the frame before, and is empty at first.
pub type Counter { last: List<Place> = [] }

pub fn Counter.new() -> Counter { Counter {} }

// Sets the next frame's image flags. They start at 0, and stay there along an axis with no
// wrapping.
pub fn Counter.count(edit self, edit frame: Frame, is_periodic: [Bool; 3]) {
  if @last.size != frame.places.size { @last = frame.places }
  for atom, edit place in frame.places {
    edit last = @last[atom]
    for axis in 0..3 {
      var image = Int(last.image[axis])
      if is_periodic[axis] {
        image += between(last.position[axis], place.position[axis], frame.heading.axes[axis].width)
      }

      place.image[axis] = i32.of(image) else fail TooMany {}
    }

    last = place
  }
}

// Returns how many times an atom left by the high wall, less how many by the low one, if it went
// the shortest way.
inline fn between(before: Length, after: Length, width: Length) -> Int {
  require width > 0
  claim 2 * (after + result * width - before).abs() <= width
  claim if 2 * (after - before).abs() <= width { result == 0 }

  jump = before - after
  if 2 * jump.abs() <= width { 0 } else { (2 * jump + width).floor_div(2 * width) }
}

expect [(9, 1), (1, 9), (0, 5), (5, 0), (0, 31)].map(((from, to)) => between(from, to, 10))
  == [1, -1, 0, 0, -3]
