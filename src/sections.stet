// The parts of an archive that describe its chunks. Numbers are LEB128 varints, in zigzag form if
// they can be negative, and text has its size before it.

import cursor { Cursor }
import leb128
import ./bitpack { Malformed }
import ./changes
import ./frames { Heading }
import ./grid { Axis, Length, Step }
import ./layout { Bundle, Layout }
import ./roster { Columns, Roster }

// What's the same for the whole run:
//
//   the grid's step, the columns' names with spaces between them, and the atoms' labels
//   changes  each atom's molecule
//   changes  the bundles' atoms, one bundle after another
//   for each bundle, a byte for its size, and its partners as text
pub data Manifest { step: Step, roster: Roster, layout: Layout }

// What's needed to read one stretch:
//
//   for each frame, its preamble and its box's text, and then each axis's low wall and width
//   for each bundle, the size of its chunk
//
// Each part of a frame is written as a difference from the frame before.
pub data Directory { headings: List<Heading>, chunk_sizes: List<Size> }

pub fn Manifest.encode(self) -> List<u8> {
  var output = List<u8>()
  put_size(@step, edit output)
  cursor.put_length_prefixed(edit output, @roster.columns.without_dropped().names.join(" "))
  cursor.put_length_prefixed(edit output, @roster.labels)
  changes.write(@layout.molecules, 1, edit output)
  changes.write(@layout.bundles.flat_map(bundle => bundle.atoms).map(a => Int(a)), 1, edit output)
  for bundle in @layout.bundles {
    output.push(u8(bundle.atoms.size))
    cursor.put_length_prefixed(edit output, bundle.partners)
  }

  output
}

pub fn Manifest.decode(bytes: [u8]) -> Manifest {
  var input = cursor.new(bytes)
  step = Step.of(input.varint_size()) else fail Malformed {}
  names = input.length_prefixed().words().map(name => name.utf8_lossy())
  columns = Columns.of(names) catch _ { fail Malformed {} }
  roster = Roster.of(columns, input.length_prefixed()) else fail Malformed {}
  molecules = changes.read(edit input, roster.atom_count(), 1)
  atoms = changes.read(edit input, roster.atom_count(), 1)
  if not is_each_atom_once(atoms) { fail Malformed {} }

  var bundles = List<Bundle>(), start = 0
  while start < atoms.size {
    end = start + input.u8()
    partners = input.length_prefixed()
    if end > atoms.size { fail Malformed {} }
    bundle = Bundle.of(atoms[start..end].map(atom => u32(atom)), partners) else fail Malformed {}
    bundles.push(bundle)
    start = end
  }

  if not input.is_at_end() { fail Malformed {} }
  Manifest { step, roster, layout: Layout { molecules, bundles } }
}

fn is_each_atom_once(atoms: [Int]) -> Bool {
  var is_seen = List.filled(atoms.size, false)
  for atom in atoms {
    if is_seen.get(atom) != false { return false }
    is_seen[atom] = true
  }

  true
}

// The parts of the last heading, which are all empty before the first.
type Previous { preamble: List<u8> = [], box_text: List<u8> = [], walls: [Length; 6] = [0; 6] }

pub fn Directory.encode(self) -> List<u8> {
  var output = List<u8>(), previous = Previous {}
  for heading in @headings {
    put_text(heading.preamble, edit previous.preamble, edit output)
    put_text(heading.box_text, edit previous.box_text, edit output)
    for i, axis in heading.axes {
      put_length(axis.low, edit previous.walls[2 * i], edit output)
      put_length(axis.width, edit previous.walls[2 * i + 1], edit output)
    }
  }

  for size in @chunk_sizes { put_size(size, edit output) }
  output
}

pub fn Directory.decode(
  bytes: [u8],
  frame_count: Size,
  bundle_count: Size,
  step: Step,
) -> Directory {
  var input = cursor.new(bytes), previous = Previous {}, headings = List<Heading>()
  for _ in 0..frame_count {
    read_text(edit input, edit previous.preamble)
    read_text(edit input, edit previous.box_text)
    for edit length in previous.walls { read_length(edit input, edit length) }
    axes = [previous.axis(0, step), previous.axis(1, step), previous.axis(2, step)]
    headings.push(Heading { preamble: previous.preamble, box_text: previous.box_text, axes })
  }

  chunk_sizes = List<Size>.filled_by(bundle_count, _ => input.varint_size())
  if not input.is_at_end() { fail Malformed {} }
  Directory { headings, chunk_sizes }
}

fn Previous.axis(self, number: Size, step: Step) -> Axis {
  low = @walls[2 * number]
  high = Length.of(low + @walls[2 * number + 1]) else fail Malformed {}
  Axis.of(low, high, step) else fail Malformed {}
}

pub fn put_size(size: Size, edit output: List<u8>) { leb128.put(edit output, u64(size)) }

fn put_length(length: Length, edit previous: Length, edit output: List<u8>) {
  leb128.put_zigzag(edit output, length - previous)
  previous = length
}

fn read_length(edit input: Cursor, edit length: Length) {
  sum = input.zigzag_varint().checked_add(length) else fail Malformed {}
  length = Length.of(sum) else fail Malformed {}
}

// Writes how many bytes the text shares with the last one at each end, and then what's between.
fn put_text(text: [u8], edit previous: List<u8>, edit output: List<u8>) {
  front = text.common_prefix(previous).size
  var back = 0
  while front + back < min(text.size, previous.size)
      and text[text.size - 1 - back] == previous[previous.size - 1 - back] {
    back += 1
  }

  put_size(front, edit output)
  put_size(back, edit output)
  cursor.put_length_prefixed(edit output, text[front..text.size - back])
  previous = text
}

fn read_text(edit input: Cursor, edit text: List<u8>) {
  front = input.varint_size()
  back = input.varint_size()
  if front + back > text.size { fail Malformed {} }
  text = concat([text[..front], input.length_prefixed(), text[text.size - back..]])
}
