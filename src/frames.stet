// One moment of a simulation, as both dumps and archives see it.

import ./coordinates { Coordinates }
import ./grid { Axis, Length }

// The dump's own lines are kept as they were. `preamble` has those before the number of atoms, such
// as the time step, and `box_text` has the ones that `axes` was read from.
pub data Heading { preamble: List<u8>, box_text: List<u8>, axes: [Axis; 3] }

// A frame that has been read and snapped. Atoms are numbered by their rows in the run's first
// frame, but they're kept here in the order that they're stored in, and a position in that is a
// slot.
// - `rows`: each slot's line in the frame, from 0. Frames that have the same order can share it.
// - `positions`: the coordinates before snapping, if they're still needed to count crossings.
pub data Frame {
  heading: Heading,
  coordinates: Coordinates,
  rows: Frozen<List<u32>>,
  positions: List<Length> = [],
}
