// The parts of an archive that describe its chunks. Numbers are LEB128 varints, in zigzag form if
// they can be negative, and text has its size before it.

import cursor { Cursor }
import leb128
import ./bitpack { Malformed }
import ./changes
import ./frames { Heading }
import ./grid { Axis, Length, Step }
import ./layout { Bundle, Layout }
import ./roster { Columns, Roster }

// What's the same for the whole run:
//
//   the grid's step, the columns' names with spaces between them, and the atoms' labels
//   changes  each atom's molecule
//   changes  the bundles' atoms, one bundle after another
//   for each bundle, a byte for its size, and its partners as text
//
// Every command opens it, and most need little of it, so the labels and molecules are checked but
// left as they're stored.
pub type Manifest {
  pub readonly step: Step,
  pub readonly columns: Columns,
  pub readonly atom_count: Size,
  pub readonly bundles: List<Bundle>,
  labels: List<u8>,
  molecules: List<u8>,
}

// What's needed to read one stretch:
//
//   for each frame, its preamble and its box's text, and then each axis's low wall and width
//   for each bundle, the size of its chunk
//
// Each part of a frame is written as a difference from the frame before.
pub data Directory { headings: List<Heading>, chunk_sizes: List<Size> }

pub fn Manifest.new(step: Step, roster: Roster, take planned: Layout) -> Manifest {
  var molecules = List<u8>()
  changes.write(planned.molecules, 1, edit molecules)
  Manifest {
    step,
    columns: roster.columns.without_dropped(),
    atom_count: roster.atom_count(),
    bundles: take planned.bundles,
    labels: roster.labels,
    molecules,
  }
}

pub fn Manifest.encode(self) -> List<u8> {
  var output = List<u8>()
  put_size(@step, edit output)
  cursor.put_length_prefixed(edit output, @columns.names.join(" "))
  cursor.put_length_prefixed(edit output, @labels)
  output.extend(@molecules)
  changes.write(@bundles.flat_map(bundle => bundle.atoms).map(atom => Int(atom)), 1, edit output)
  for bundle in @bundles {
    output.push(u8(bundle.atoms.size))
    cursor.put_length_prefixed(edit output, bundle.partners)
  }

  output
}

// The labels are most of the bytes, so they stay in that memory.
pub simd fn Manifest.decode(take bytes: List<u8>) -> Manifest {
  claim if succeeds {
    every atom: u32 {
      layout.times_in(result.bundles, atom) == Int(atom < result.atom_count)
    }
  }

  var input = cursor.new(bytes)
  step = Step.of(input.varint_size()) else fail Malformed {}
  names = input.length_prefixed().words().map(name => name.utf8_lossy())
  columns = Columns.of(names) catch _ { fail Malformed {} }
  labels = input.length_prefixed()
  atom_count = roster.count_atoms(columns, labels) else fail Malformed {}
  (labels_start, labels_end) = (input.position() - labels.size, input.position())
  changes.visit_each(edit input, atom_count, (_, _) => {})
  molecules = copy bytes[labels_end..input.position()]
  bundles = read_bundles(edit input, atom_count)
  if not input.is_at_end() { fail Malformed {} }

  bytes.truncate(labels_end)
  bytes.remove_range(0, labels_start)
  Manifest { step, columns, atom_count, bundles, labels: bytes, molecules }
}

simd fn read_bundles(edit input: Cursor, atom_count: Size) -> List<Bundle> {
  // An archive is refused unless every atom is in exactly one bundle.
  claim if succeeds {
    every atom: u32 { layout.times_in(result, atom) == Int(atom < atom_count) }
  }

  atoms = read_atoms(edit input, atom_count)
  var bundles = List<Bundle>(), start = 0
  while start < atoms.size {
    invariant every atom: u32 {
      layout.times_in(bundles, atom) == atoms[..start].count_of(atom)
    }

    end = start + input.u8()
    partners = input.length_prefixed()
    if end > atoms.size { fail Malformed {} }
    bundles.push(Bundle.of(copy atoms[start..end], partners) else fail Malformed {})
    start = end
  }

  bundles
}

// If every atom is seen, each came once, and so each place after the first had a change.
inline fn read_atoms(edit input: Cursor, atom_count: Size) -> List<u32> {
  claim if succeeds {
    every atom: u32 { result.count_of(atom) == Int(atom < atom_count) }
  }

  if atom_count >= 1 << 32 { fail Malformed {} }
  var atoms = List.filled(atom_count, u32(0)), is_seen = List.filled(atom_count, false)
  var reader = changes.Reader.open(edit input, atom_count), last = 0
  while reader.read_before(atom_count) is some(change) {
    invariant every atom in 0..atom_count {
      if is_seen[atom] {
        any at in 0..reader.passed { atoms[at] == atom }
      }
    }

    last = last +% change.difference
    if not (0 <= last < atom_count) { fail Malformed {} }
    atoms[change.at] = u32.wrap(last)
    is_seen[last] = true
  }

  reader.finish()
  if atoms.first() is some(first) { is_seen[first] = true }
  if is_seen.has(false) { fail Malformed {} }
  prove every atom in 0..atom_count { atoms.has(u32(atom)) } by { prove is_seen[atom] }
  prove every atom: u32 { atoms.count_of(atom) == Int(atom < atom_count) } by {
    each_comes_once(atoms, atom)
  }

  atoms
}

// A list that has every number below its size has room for nothing else.
proof fn each_comes_once(atoms: [u32], atom: u32) {
  require atoms.size < 1 << 32, every wanted in 0..atoms.size { atoms.has(u32(wanted)) }
  claim atoms.count_of(atom) == Int(atom < atoms.size)

  some_come_once(atoms, atoms.size, atom)
}

proof fn some_come_once(atoms: [u32], end: Int, atom: u32) {
  require 0 <= end < 1 << 32, every wanted in 0..end { atoms.has(u32(wanted)) }
  decreases end
  claim count_below(atoms, end) >= end + if atom < end { atoms.count_of(atom) - 1 } else { 0 }
  claim count_below(atoms, end) <= atoms.size and (atom >= end or atoms.count_of(atom) >= 1)

  if end > 0 { some_come_once(atoms, end - 1, atom) }
}

spec fn count_below(atoms: [u32], end: Int) -> Int { atoms.count(atom => atom < end) }

// Visits each run of atoms start..end that are in one molecule.
inline fn Manifest.each_molecule_run(self, visit: fn(Size, Size, Int)) {
  var input = cursor.new(@molecules), start: Size = 0, molecule = 0
  changes.visit_each(edit input, @atom_count, (at, difference) => {
    if at > start { visit(start, at, molecule) }
    (start, molecule) = (at, molecule +% difference)
  }) catch _ {
    panic("they were checked when the manifest was made")
  }

  if @atom_count > start { visit(start, @atom_count, molecule) }
}

// Returns a molecule's atoms, in order.
pub simd fn Manifest.atoms_of(self, wanted: Int) -> List<u32> {
  var atoms = List<u32>()
  @each_molecule_run((start, end, molecule) => if molecule == wanted {
    for atom in start..end { atoms.push(u32(atom)) }
  })

  atoms
}

pub fn Manifest.molecule_count(self) -> Size {
  var seen = Set<Int>()
  @each_molecule_run((_, _, molecule) => { seen.add(molecule) })
  seen.size
}

// Returns the roster of these atoms, which are in order.
pub fn Manifest.roster_of(self, atoms: [u32]) -> Roster { Roster.of_some(@columns, @labels, atoms) }

// Moves the labels into a roster of all the atoms.
pub fn Manifest.take_roster(edit self) -> Roster {
  Roster.of_all(@columns, @labels.take(), @atom_count)
}

// The parts of the last heading, which are all empty before the first.
type Previous { preamble: List<u8> = [], box_text: List<u8> = [], walls: [Length; 6] = [0; 6] }

pub fn Directory.encode(self) -> List<u8> {
  var output = List<u8>(), previous = Previous {}
  for heading in @headings {
    put_text(heading.preamble, edit previous.preamble, edit output)
    put_text(heading.box_text, edit previous.box_text, edit output)
    for i, axis in heading.axes {
      put_length(axis.low, edit previous.walls[2 * i], edit output)
      put_length(axis.width, edit previous.walls[2 * i + 1], edit output)
    }
  }

  for size in @chunk_sizes { put_size(size, edit output) }
  output
}

pub fn Directory.decode(
  bytes: [u8],
  frame_count: Size,
  bundle_count: Size,
  step: Step,
) -> Directory {
  var input = cursor.new(bytes), previous = Previous {}, headings = List<Heading>()
  for _ in 0..frame_count {
    read_text(edit input, edit previous.preamble)
    read_text(edit input, edit previous.box_text)
    for edit length in previous.walls { read_length(edit input, edit length) }
    axes = [previous.axis(0, step), previous.axis(1, step), previous.axis(2, step)]
    headings.push(Heading { preamble: previous.preamble, box_text: previous.box_text, axes })
  }

  chunk_sizes = List<Size>.filled_by(bundle_count, _ => input.varint_size())
  if not input.is_at_end() { fail Malformed {} }
  Directory { headings, chunk_sizes }
}

fn Previous.axis(self, number: Size, step: Step) -> Axis {
  low = @walls[2 * number]
  high = Length.of(low + @walls[2 * number + 1]) else fail Malformed {}
  Axis.of(low, high, step) else fail Malformed {}
}

pub fn put_size(size: Size, edit output: List<u8>) { leb128.put(edit output, u64(size)) }

fn put_length(length: Length, edit previous: Length, edit output: List<u8>) {
  leb128.put_zigzag(edit output, length - previous)
  previous = length
}

fn read_length(edit input: Cursor, edit length: Length) {
  sum = input.zigzag_varint().checked_add(length) else fail Malformed {}
  length = Length.of(sum) else fail Malformed {}
}

// Writes how many bytes the text shares with the last one at each end, and then what's between.
fn put_text(text: [u8], edit previous: List<u8>, edit output: List<u8>) {
  front = text.common_prefix(previous).size
  var back = 0
  while front + back < min(text.size, previous.size)
      and text[text.size - 1 - back] == previous[previous.size - 1 - back] {
    back += 1
  }

  put_size(front, edit output)
  put_size(back, edit output)
  cursor.put_length_prefixed(edit output, text[front..text.size - back])
  previous = text
}

fn read_text(edit input: Cursor, edit text: List<u8>) {
  front = input.varint_size()
  back = input.varint_size()
  if front + back > text.size { fail Malformed {} }
  text = concat([text[..front], input.length_prefixed(), text[text.size - back..]])
}
