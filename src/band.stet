// Decodes chunks.

part of chunk

// Some bundles' atoms, one bundle after another, decoded for a span of frames.
// - `coordinates`: has all of the first frame's, then all of the next one's, and so on.
// - `moves`: for each frame, the atoms that aren't in the rows they had in the frame before. Before
//   the span's first frame, an atom's row is its number.
// - `group_counts`: how many groups use each predictor.
pub data Band {
  atom_count: Size,
  coordinates: Coordinates,
  moves: List<List<Move>>,
  group_counts: [Int; 4] = [0; 4],
}

pub data Move { atom: u32, row: u32 }

// The frames start..end of a stretch.
pub data Span { start: Size, end: Size } where start <= end

pub fn Band.new(atom_count: Size, span: Span) -> Band {
  frame_count = span.end - span.start
  Band {
    atom_count,
    coordinates: Coordinates.new(3 * atom_count * frame_count),
    moves: List.filled(frame_count, List<Move>()),
  }
}

// Checks a whole chunk, and decodes the span's frames, in which every atom has to have a position.
// `first` is where its atoms go in the band.
pub simd fn Band.decode(
  edit self,
  bytes: [u8],
  bundle: Bundle,
  first: Size,
  headings: [Heading],
  counts: [CellCount],
  span: Span,
) {
  require counts.size == 3 * headings.size, span.end <= headings.size
  require first + bundle.atoms.size <= @atom_count

  size = bundle.atoms.size
  var input = cursor.new(bytes)
  codes = bundle.groups().read(edit input, counts, span.end)
  codes.count_predictors(edit @group_counts)
  box_changes = read_changes(edit input, counts.size * size, 3 * span.end * size)
  image_changes = read_changes(edit input, counts.size * size, 3 * span.end * size)
  read_moves(edit input, bundle, counts.size / 3, span, edit @moves)
  if not input.is_at_end() { fail Malformed {} }
  if span.end == 0 { return }

  var recent = Recent.new(), windings = Windings { box_changes, image_changes }
  for time in 0..span.end {
    invariant recent.is_before(time, codes.coding)

    own_counts = counts[3 * time..][..3]
    recent.advance_all(time, codes, own_counts)
    windings.advance(3 * time * size, 3 * size)
    if time < span.start { continue }

    for axis, walls in headings[time].axes {
      if windings.furthest > walls.safe_distance() {
        check_positions(
          walls,
          windings.whole[axis * size..][..size],
          recent.row(time, axis)[..size],
        )
      }
    }

    start = 3 * ((time - span.start) * @atom_count + first)
    if windings.has_spilled or own_counts.any(count => count > coordinates.cell_limit) {
      for i in 0..size {
        for axis in 0..3 {
          (winding, cell) = (windings.whole[axis * size + i], recent.row(time, axis)[i])
          @coordinates.set(start + 3 * i + axis, Coordinate { ..winding, cell })
        }
      }
    } else {
      join_words(
        recent,
        time,
        windings.words[..3 * size],
        edit @coordinates.words[start..][..3 * size],
      )
    }
  }
}

// Only a forged archive has a coordinate that's too far away to be a Length.
fn check_positions(axis: Axis, windings: [Coordinate], cells: [Cell]) {
  require windings.size == cells.size
  claim succeeds == every i in 0..cells.size {
    axis.restore(Snapped { box: windings[i].box, cell: cells[i] }) is not none
  }

  for i, cell in cells {
    if axis.restore(Snapped { box: windings[i].box, cell }) is none { fail Malformed {} }
  }
}

// `winding_words` has all the atoms' x, then y, then z, whereas `words` has one atom at a time.
inline fn join_words(recent: Recent, time: Size, winding_words: [u32], edit words: [u32]) {
  size = words.size / 3
  (x, y, z) =
    (recent.row(time, 0)[..size], recent.row(time, 1)[..size], recent.row(time, 2)[..size])
  (x_winding, y_winding, z_winding) =
    (winding_words[..size], winding_words[size..][..size], winding_words[2 * size..][..size])
  for i in 0..size {
    words[3 * i] = u32(x[i]) | x_winding[i]
    words[3 * i + 1] = u32(y[i]) | y_winding[i]
    words[3 * i + 2] = u32(z[i]) | z_winding[i]
  }
}

// Returns the changes to a table's first entries, last first.
inline fn read_changes(edit input: Cursor, size: Size, wanted: Size) -> List<Change> {
  var found = List<Change>()
  changes.visit_each(edit input, size, (at, difference) => {
    if at < wanted { found.push(Change { at, difference }) }
  })

  found.reverse()
  found
}

// The boxes and image flags of a bundle's coordinates in one frame, and the changes that are left.
// `whole` has them with cells of 0, and `words` has those as words. No box has been further from 0
// than `furthest`.
type Windings {
  box_changes: List<Change>,
  image_changes: List<Change>,
  whole: [Coordinate; 3 * max_bundle_size] = [Coordinate {}; 3 * max_bundle_size],
  words: [u32; 3 * max_bundle_size] = [0; 3 * max_bundle_size],
  has_spilled: Bool = false,
  furthest: i128 = 0,
}

// Applies the changes in the tables' next row, which is start..start + size.
inline fn Windings.advance(edit self, start: Size, size: Size) {
  while @box_changes.last() is some(change) and change.at < start + size {
    edit coordinate = @whole[change.at - start]
    coordinate.box = coordinate.box +% change.difference
    @furthest = max(@furthest, i128(coordinate.box).abs())
    @refresh(change.at - start)
    @box_changes.pop()
  }

  while @image_changes.last() is some(change) and change.at < start + size {
    edit coordinate = @whole[change.at - start]
    coordinate.image = i32.of(Int(coordinate.image) +% change.difference) else fail Malformed {}
    @refresh(change.at - start)
    @image_changes.pop()
  }
}

inline fn Windings.refresh(edit self, at: Size) {
  @words[at] = @whole[at].word()
  if @words[at] == coordinates.spilled { @has_spilled = true }
}

inline fn read_moves(
  edit input: Cursor,
  bundle: Bundle,
  frame_count: Size,
  span: Span,
  edit moves: [List<Move>],
) {
  size = bundle.atoms.size
  var rows = bundle.atoms.map(atom => Int(atom)), time = 0, row_start = 0
  var first_rows = List<Int>()
  changes.visit_each(edit input, frame_count * size, (at, difference) => {
    if at >= span.end * size { return }
    while at >= row_start + size {
      if time == span.start { first_rows = rows }
      time += 1
      row_start += size
    }

    i = at - row_start
    rows[i] = rows[i] +% difference
    if time > span.start {
      moves[time - span.start].push(move_of(bundle.atoms[i], rows[i]))
    }
  })

  if time <= span.start { first_rows = rows }
  for i, atom in bundle.atoms {
    if first_rows[i] != atom { moves[0].push(move_of(atom, first_rows[i])) }
  }
}

inline fn move_of(atom: u32, row: Int) -> Move {
  Move { atom, row: u32.of(row) else fail Malformed {} }
}
