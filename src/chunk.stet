// A chunk holds one bundle's atoms for one stretch of time, and is read without any other chunk:
//
//   groups   each of the bundle's groups, as in predict.stet
//   changes  the copy of the box that each coordinate is in
//   changes  the image flags
//   changes  each atom's row, less its number, which is 0 unless the dump's order changes
//
// The first two tables have a row for each frame, which has every atom's x, then y, then z.
//
// `stored_in` says what any bytes hold. This file writes chunks, and band.stet reads them.

part band, proofs/band, proofs/chunk, proofs/round_trip

import cursor
import masks
import ./bitpack { Malformed }
import ./changes { Reader, after_table, difference_at, differences_in, entry_at, is_table, wrapped }
import ./coordinates { Coordinate, Coordinates, box_mask, cell_mask, from_word, spilled }
import ./frames { Frame, Heading }
import ./grid { Axis, Cell, CellCount, Snapped }
import ./layout { Bundle, max_bundle_size }
import ./predict { Codes, Coding, Recent, cell_at }

// The last three are tables' differences.
spec data Stored {
  atoms: List<u32>,
  coding: Coding,
  boxes: List<Int>,
  images: List<Int>,
  rows: List<Int>,
}

spec fn stored_in(bytes: [u8], bundle: Bundle, counts: [CellCount]) -> Stored {
  tables = bundle.groups().after(bytes, counts)
  Stored {
    atoms: bundle.atoms,
    coding: bundle.groups().coding_in(bytes, counts),
    boxes: differences_in(tables),
    images: differences_in(after_table(tables)),
    rows: differences_in(after_table(after_table(tables))),
  }
}

spec fn is_chunk(bytes: [u8], bundle: Bundle, counts: [CellCount]) -> Bool {
  (tables, size) = (bundle.groups().after(bytes, counts), bundle.atoms.size)
  bundle.groups().are_in(bytes, counts)
    and is_table(tables, counts.size * size)
    and is_table(after_table(tables), counts.size * size)
    and is_table(after_table(after_table(tables)), counts.size / 3 * size)
    and after_table(after_table(after_table(tables))).is_empty()
}

// Whether this is stored for the bundle's ith atom.
spec fn Stored.has(self, time: Int, axis: Int, i: Int, coordinate: Coordinate) -> Bool {
  size = @atoms.size
  coordinate.cell == @coding.cell(time, axis, i)
    and coordinate.box == entry_at(@boxes, 3 * size, (3 * time + axis) * size + i)
    and coordinate.image == entry_at(@images, 3 * size, (3 * time + axis) * size + i)
}

// The ith atom's row in a frame. Before the first frame, that's its number.
spec fn Stored.row(self, time: Int, i: Int) -> Int {
  wrapped((@atoms.get(i) else 0) + entry_at(@rows, @atoms.size, time * @atoms.size + i))
}

// Whether a frame's coordinates and rows are stored, for the slots from `first` on.
spec fn Stored.has_frame(self, time: Int, frame: Frame, first: Int) -> Bool {
  every i in 0..@atoms.size {
    @row(time, i) == (frame.rows.get(first + i) else 0) and every axis in 0..3 {
      @has(time, axis, i, frame.coordinates.at(3 * (first + i) + axis))
    }
  }
}

// `first` is the slot of the bundle's first atom, and `counts` is as from `cell_counts`.
pub simd fn encode(bundle: Bundle, first: Size, stretch: [Frame], counts: [CellCount]) -> List<u8> {
  require counts.size == 3 * stretch.size

  // Every atom's cells, boxes, image flags and row are stored exactly, for every frame.
  claim is_chunk(result, bundle, counts)
  claim every time in 0..stretch.size {
    stored_in(result, bundle, counts).has_frame(time, stretch[time], first)
  }

  size = bundle.atoms.size
  var tables = Tables { cells: List<Cell>.filled(counts.size * size + predict.row_room, 0) }
  var rows = changes.Writer.new()
  var last_words = [[u32(0); max_bundle_size]; 3], words = [[u32(0); max_bundle_size]; 3]
  for time, frame in stretch {
    invariant words == last_words and are_words(words, stretch, time - 1, first, size)
    invariant tables.has_rows(stretch, first, size, 3 * time)
    invariant has_shifts(rows.differences(), stretch, bundle.atoms, first, time)

    if stretch.get(time + 1) is some(next) {
      for at in 3 * first..3 * (first + size) by 16 { next.coordinates.words.prefetch(at) }
    }

    deal_words(frame.coordinates.words[3 * first..][..3 * size], edit words)
    prove are_words(words, stretch, time, first, size)
    for axis in 0..3 {
      invariant tables.has_rows(stretch, first, size, 3 * time + axis)

      tables.add_row(stretch, time, axis, first, size, words[axis], last_words[axis])
    }

    last_words = words
    own_rows = frame.rows[first..][..size]
    last_rows = if time == 0 { bundle.atoms[..] } else { stretch[time - 1].rows[first..][..size] }
    add_shifts(own_rows, last_rows, time * size, edit rows)
  }

  var output = bundle.groups().write(tables.cells, counts)
  spec groups = output
  tables.boxes.finish(edit output)
  tables.images.finish(edit output)
  rows.finish(edit output)
  spec rest = output[groups.size..]
  prove output == groups + rest
    and rest == tables.boxes.bytes() + tables.images.bytes() + rows.bytes()
  proof chunk_is_whole(output, bundle, counts, tables, rows, stretch, first)
  output
}

// Takes one atom after another, and gives all their x, all their y and all their z.
inline fn deal_words(own: [u32], edit words: [[u32; max_bundle_size]; 3]) {
  claim every axis in 0..3 {
    every i in 0..max_bundle_size {
      words[axis][i] == if i < own.size / 3 { own[3 * i + axis] } else { (old words)[axis][i] }
    }
  }

  for i in 0..own.size / 3 {
    words[0][i] = own[3 * i]
    words[1][i] = own[3 * i + 1]
    words[2][i] = own[3 * i + 2]
  }
}

// A bundle's coordinates, with a row for each axis of each frame.
type Tables {
  cells: List<Cell>,
  boxes: changes.Writer = changes.Writer.new(),
  images: changes.Writer = changes.Writer.new(),
}

inline fn Tables.add_row(
  edit self,
  stretch: [Frame],
  time: Size,
  axis: Size,
  first: Size,
  size: Size,
  words: [u32; max_bundle_size],
  last_words: [u32; max_bundle_size],
) {
  spec start = (3 * time + axis) * size
  proved require size <= max_bundle_size, @end() <= start
  proved require is_row_of_words(words, stretch, time, axis, first, size)
  proved require is_row_of_words(last_words, stretch, time - 1, axis, first, size)
  claim @extends(old self, start) and @end() <= start + size
  claim every i in 0..size { @has(start + i, stretch, time, 3 * (first + i) + axis) }

  row_start = (3 * time + axis) * size
  copy_cells(words, edit @cells[row_start..][..size])

  // Only a word that has spilled, or has changed outside its cell, needs a closer look.
  for half in 0..2 {
    invariant @has_begun_row(
      old self,
      start,
      min(64 * half, size),
      stretch,
      time,
      axis,
      first,
      size,
      words,
    )

    var unusual =
      masks.bitmask_x64(k => is_unusual(words[64 * half + k], last_words[64 * half + k]))
    spec var done = 64 * half
    while unusual != 0 {
      invariant 64 * half <= done <= 64 * half + 64
      invariant @has_begun_row(
        old self,
        start,
        min(done, size),
        stretch,
        time,
        axis,
        first,
        size,
        words,
      )
      invariant every k in 0..64 {
        has_bit(unusual, k)
          == (64 * half + k >= done and is_unusual(words[64 * half + k], last_words[64 * half + k]))
      }

      i = 64 * half + masks.first_set_bit(unusual)
      prove is_unusual(words[i], last_words[i]) and done <= i < size

      proof usual_words_are_done(
        self,
        old self,
        start,
        done,
        i,
        stretch,
        time,
        axis,
        first,
        size,
        words,
        last_words,
      )
      @add(row_start + i, stretch, time, 3 * (first + i) + axis)
      spec done = i + 1
      unusual = masks.clear_first_set_bit(unusual)
    }

    proof usual_words_are_done(
      self,
      old self,
      start,
      min(done, size),
      min(64 * half + 64, size),
      stretch,
      time,
      axis,
      first,
      size,
      words,
      last_words,
    )
  }
}

inline fn copy_cells(words: [u32; max_bundle_size], edit row: [Cell]) {
  claim every i in 0..row.size { i < max_bundle_size and row[i] == words[i] & cell_mask }

  for i in 0..row.size { row[i] = i32(words[i] & cell_mask) }
}

inline fn is_unusual(word: u32, last_word: u32) -> Bool {
  ((word ^ last_word) > cell_mask) | (word & box_mask == spilled)
}

// Makes the entry at `place` from a frame's coordinate.
inline fn Tables.add(edit self, place: Size, stretch: [Frame], time: Size, at: Size) {
  claim @has(place, stretch, time, at) and @extends(old self, place) and @end() <= place + 1
  claim every other in place + 1..@cells.size { @cells[other] == (old self).cells[other] }

  now = stretch[time].coordinates.get(at)
  last = if time == 0 { Coordinate {} } else { stretch[time - 1].coordinates.get(at) }
  @cells[place] = now.cell
  @boxes.add(place, now.box, last.box)
  @images.add(place, now.image, last.image)
}

// Adds how far each atom has moved in the dump's order.
inline fn add_shifts(rows: [u32], last_rows: [u32], start: Size, edit shifts: changes.Writer) {
  proved require rows.size == last_rows.size, shifts.differences().size <= start
  claim are_shifted(
    shifts.differences(),
    (old shifts).differences(),
    rows,
    last_rows,
    start,
    rows.size,
  )

  if rows == last_rows { return }
  for i, row in rows { shifts.add(start + i, row, last_rows[i]) }
}

// Returns how many cells go around the box, for each axis of each frame.
pub fn cell_counts(headings: [Heading]) -> List<CellCount> {
  claim are_counts(result, headings)

  List.filled_by(3 * headings.size, row => headings[row / 3].axes[row % 3].cell_count)
}

pub spec fn are_counts(counts: [CellCount], headings: [Heading]) -> Bool {
  counts.size == 3 * headings.size
    and every row in 0..counts.size { counts[row] == headings[row / 3].axes[row % 3].cell_count }
}
