// Finds the frames of a LAMMPS text dump. A dump is a series of frames like this one:
//
//   ITEM: TIMESTEP
//   100
//   ITEM: NUMBER OF ATOMS
//   2
//   ITEM: BOX BOUNDS pp pp pp
//   0 10
//   0 10
//   0 10
//   ITEM: ATOMS id type x y z ix iy iz
//   1 1 0.5 2.25 9.9 0 0 -1
//   2 1 1.5 2.25 0.1 0 0 0
//
// headings.stet reads the lines up to ITEM: ATOMS, and parser.stet reads the rows after it.

pub const item_mark = "ITEM:"
pub const atoms_title = "ITEM: ATOMS"
pub const heading_mark = "\nITEM:"

// The last line of what unpack has printed, if it couldn't go on. No frame can have such a line.
pub const incomplete_line =
  "ERROR: this dump is incomplete, since ptq couldn't read all of its archive"

// `row` counts the frame's atoms from 1, and is none if the problem isn't with one of them.
pub data Invalid { row: Int? = none, reason: Text }

pub fn may_begin_frame(text: [u8]) -> Bool { text.starts_with(item_mark) }

// Returns the size of the frame that the text begins with, once the next one has begun too.
pub fn frame_size(text: [u8]) -> Size? {
  atoms_at = try find_atoms(text)
  atoms_at + (try text[atoms_at..].find_bytes(heading_mark)) + 1
}

// Returns where the last line of a frame's heading begins.
pub fn find_atoms(text: [u8]) -> Size? { text.find_bytes(atoms_title) }
