// A chunk holds one bundle's atoms for one stretch of time, and is read without any other chunk:
//
//   groups   each of the bundle's groups, as in predict.stet
//   changes  the copy of the box that each coordinate is in
//   changes  the image flags
//   changes  each atom's row, less its number, which is 0 unless the dump's order changes
//
// The first two tables have a row for each frame, which has every atom's x, then y, then z.

import cursor { Cursor }
import masks
import ./bitpack { Malformed }
import ./changes { Change }
import ./coordinates { Coordinate, Coordinates, box_mask, cell_mask }
import ./frames { Frame, Heading }
import ./grid { Axis, Cell, CellCount, Snapped }
import ./layout { Bundle, max_bundle_size }
import ./predict { Recent }

// Some bundles' atoms, one bundle after another, decoded for a span of frames.
// - `coordinates`: has all of the first frame's, then all of the next one's, and so on.
// - `moves`: for each frame, the atoms that aren't in the rows they had in the frame before. Before
//   the span's first frame, an atom's row is its number.
// - `group_counts`: how many groups use each predictor.
pub data Band {
  atom_count: Size,
  coordinates: Coordinates,
  moves: List<List<Move>>,
  group_counts: [Int; 4] = [0; 4],
}

pub data Move { atom: u32, row: u32 }

// The frames start..end of a stretch.
pub data Span { start: Size, end: Size } where start <= end

// `first` is the slot of the bundle's first atom, and `counts` is as from `cell_counts`.
pub simd fn encode(bundle: Bundle, first: Size, stretch: [Frame], counts: [CellCount]) -> List<u8> {
  require counts.size == 3 * stretch.size

  size = bundle.atoms.size
  var cells = List<Cell>.filled(counts.size * size + predict.row_room, 0)
  var boxes = changes.Writer.new(), images = changes.Writer.new(), rows = changes.Writer.new()
  var last_words = [[u32(0); max_bundle_size]; 3], words = [[u32(0); max_bundle_size]; 3]
  for time, frame in stretch {
    if stretch.get(time + 1) is some(next) {
      for at in 3 * first..3 * (first + size) by 16 { next.coordinates.words.prefetch(at) }
    }

    own = frame.coordinates.words[3 * first..][..3 * size]
    for i in 0..size {
      words[0][i] = own[3 * i]
      words[1][i] = own[3 * i + 1]
      words[2][i] = own[3 * i + 2]
    }

    for axis in 0..3 {
      row_start = (3 * time + axis) * size
      edit row = cells[row_start..][..size]
      for i in 0..size { row[i] = i32(words[axis][i] & cell_mask) }

      // Only a word that has spilled, or has changed outside its cell, needs a closer look.
      for half in 0..2 {
        var unusual = masks.bitmask_x64(k => {
          (word, last_word) = (words[axis][64 * half + k], last_words[axis][64 * half + k])
          ((word ^ last_word) > cell_mask) | (word & box_mask == coordinates.spilled)
        })

        while unusual != 0 {
          i = 64 * half + masks.first_set_bit(unusual)
          at = 3 * (first + i) + axis
          now = frame.coordinates.get(at)
          last = if time == 0 { Coordinate {} } else { stretch[time - 1].coordinates.get(at) }
          row[i] = now.cell
          boxes.add(row_start + i, now.box, last.box)
          images.add(row_start + i, now.image, last.image)
          unusual = masks.clear_first_set_bit(unusual)
        }
      }
    }

    last_words = words
    own_rows = frame.rows[first..][..size]
    last_rows = if time == 0 { bundle.atoms[..] } else { stretch[time - 1].rows[first..][..size] }
    if own_rows != last_rows {
      for i, row in own_rows { rows.add(time * size + i, row, last_rows[i]) }
    }
  }

  var output = bundle.groups().write(cells, counts)
  boxes.finish(edit output)
  images.finish(edit output)
  rows.finish(edit output)
  output
}

// Returns how many cells go around the box, for each axis of each frame.
pub fn cell_counts(headings: [Heading]) -> List<CellCount> {
  List.filled_by(3 * headings.size, row => headings[row / 3].axes[row % 3].cell_count)
}

pub fn Band.new(atom_count: Size, span: Span) -> Band {
  frame_count = span.end - span.start
  Band {
    atom_count,
    coordinates: Coordinates.new(3 * atom_count * frame_count),
    moves: List.filled(frame_count, List<Move>()),
  }
}

// Checks a whole chunk, and decodes the span's frames, in which every atom has to have a position.
// `first` is where its atoms go in the band.
pub simd fn Band.decode(
  edit self,
  bytes: [u8],
  bundle: Bundle,
  first: Size,
  headings: [Heading],
  counts: [CellCount],
  span: Span,
) {
  require counts.size == 3 * headings.size, span.end <= headings.size
  require first + bundle.atoms.size <= @atom_count

  size = bundle.atoms.size
  var input = cursor.new(bytes)
  codes = bundle.groups().read(edit input, counts, span.end)
  codes.count_predictors(edit @group_counts)
  box_changes = read_changes(edit input, counts.size * size, 3 * span.end * size)
  image_changes = read_changes(edit input, counts.size * size, 3 * span.end * size)
  read_moves(edit input, bundle, counts.size / 3, span, edit @moves)
  if not input.is_at_end() { fail Malformed {} }
  if span.end == 0 { return }

  var recent = Recent.new(), windings = Windings { box_changes, image_changes }
  for time in 0..span.end {
    invariant recent.is_before(time, codes.coding)

    own_counts = counts[3 * time..][..3]
    recent.advance_all(time, codes, own_counts)
    windings.advance(3 * time * size, 3 * size)
    if time < span.start { continue }

    for axis, walls in headings[time].axes {
      if windings.furthest > walls.safe_distance() {
        check_positions(
          walls,
          windings.whole[axis * size..][..size],
          recent.row(time, axis)[..size],
        )
      }
    }

    start = 3 * ((time - span.start) * @atom_count + first)
    if windings.has_spilled or own_counts.any(count => count > coordinates.cell_limit) {
      for i in 0..size {
        for axis in 0..3 {
          (winding, cell) = (windings.whole[axis * size + i], recent.row(time, axis)[i])
          @coordinates.set(start + 3 * i + axis, Coordinate { ..winding, cell })
        }
      }
    } else {
      join_words(
        recent,
        time,
        windings.words[..3 * size],
        edit @coordinates.words[start..][..3 * size],
      )
    }
  }
}

// Only a forged archive has a coordinate that's too far away to be a Length.
fn check_positions(axis: Axis, windings: [Coordinate], cells: [Cell]) {
  require windings.size == cells.size
  claim succeeds == every i in 0..cells.size {
    axis.restore(Snapped { box: windings[i].box, cell: cells[i] }) is not none
  }

  for i, cell in cells {
    if axis.restore(Snapped { box: windings[i].box, cell }) is none { fail Malformed {} }
  }
}

// `winding_words` has all the atoms' x, then y, then z, whereas `words` has one atom at a time.
inline fn join_words(recent: Recent, time: Size, winding_words: [u32], edit words: [u32]) {
  size = words.size / 3
  (x, y, z) =
    (recent.row(time, 0)[..size], recent.row(time, 1)[..size], recent.row(time, 2)[..size])
  (x_winding, y_winding, z_winding) =
    (winding_words[..size], winding_words[size..][..size], winding_words[2 * size..][..size])
  for i in 0..size {
    words[3 * i] = u32(x[i]) | x_winding[i]
    words[3 * i + 1] = u32(y[i]) | y_winding[i]
    words[3 * i + 2] = u32(z[i]) | z_winding[i]
  }
}

// Returns the changes to a table's first entries, last first.
inline fn read_changes(edit input: Cursor, size: Size, wanted: Size) -> List<Change> {
  var found = List<Change>()
  changes.visit_each(edit input, size, (at, difference) => {
    if at < wanted { found.push(Change { at, difference }) }
  })

  found.reverse()
  found
}

// The boxes and image flags of a bundle's coordinates in one frame, and the changes that are left.
// `whole` has them with cells of 0, and `words` has those as words. No box has been further from 0
// than `furthest`.
type Windings {
  box_changes: List<Change>,
  image_changes: List<Change>,
  whole: [Coordinate; 3 * max_bundle_size] = [Coordinate {}; 3 * max_bundle_size],
  words: [u32; 3 * max_bundle_size] = [0; 3 * max_bundle_size],
  has_spilled: Bool = false,
  furthest: i128 = 0,
}

// Applies the changes in the tables' next row, which is start..start + size.
inline fn Windings.advance(edit self, start: Size, size: Size) {
  while @box_changes.last() is some(change) and change.at < start + size {
    edit coordinate = @whole[change.at - start]
    coordinate.box = coordinate.box +% change.difference
    @furthest = max(@furthest, i128(coordinate.box).abs())
    @refresh(change.at - start)
    @box_changes.pop()
  }

  while @image_changes.last() is some(change) and change.at < start + size {
    edit coordinate = @whole[change.at - start]
    coordinate.image = i32.of(Int(coordinate.image) +% change.difference) else fail Malformed {}
    @refresh(change.at - start)
    @image_changes.pop()
  }
}

inline fn Windings.refresh(edit self, at: Size) {
  @words[at] = @whole[at].word()
  if @words[at] == coordinates.spilled { @has_spilled = true }
}

inline fn read_moves(
  edit input: Cursor,
  bundle: Bundle,
  frame_count: Size,
  span: Span,
  edit moves: [List<Move>],
) {
  size = bundle.atoms.size
  var rows = bundle.atoms.map(atom => Int(atom)), time = 0, row_start = 0
  var first_rows = List<Int>()
  changes.visit_each(edit input, frame_count * size, (at, difference) => {
    if at >= span.end * size { return }
    while at >= row_start + size {
      if time == span.start { first_rows = rows }
      time += 1
      row_start += size
    }

    i = at - row_start
    rows[i] = rows[i] +% difference
    if time > span.start {
      moves[time - span.start].push(move_of(bundle.atoms[i], rows[i]))
    }
  })

  if time <= span.start { first_rows = rows }
  for i, atom in bundle.atoms {
    if first_rows[i] != atom { moves[0].push(move_of(atom, first_rows[i])) }
  }
}

inline fn move_of(atom: u32, row: Int) -> Move {
  Move { atom, row: u32.of(row) else fail Malformed {} }
}
