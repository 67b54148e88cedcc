// One moment of a simulation, as both dumps and archives see it.

import ./grid { Axis, Length }

// `image` counts the atom's crossings along each axis, and `row` is its line in the frame, from 0.
pub data Place { position: [Length; 3] = [0; 3], image: [i32; 3] = [0; 3], row: u32 = 0 }

// The dump's own lines are kept as they were. `preamble` has those before the number of atoms, such
// as the time step, and `box_text` has the ones that `axes` was read from.
pub data Heading { preamble: List<u8>, box_text: List<u8>, axes: [Axis; 3] }

// Atoms are numbered by their rows in the run's first frame, and `places` is in that order.
pub data Frame { heading: Heading, places: List<Place> }
