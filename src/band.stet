// Decodes chunks.

part of chunk

// Some bundles' atoms, one bundle after another, decoded for a span of frames.
// - `coordinates`: has all of the first frame's, then all of the next one's, and so on.
// - `moves`: for each frame, the atoms that aren't in the rows they had in the frame before. Before
//   the span's first frame, an atom's row is its number.
// - `group_counts`: how many groups use each predictor.
pub data Band {
  atom_count: Size,
  coordinates: Coordinates,
  moves: List<List<Move>>,
  group_counts: [Int; 4] = [0; 4],
}

pub data Move { atom: u32, row: u32 }

// The frames start..end of a stretch.
pub data Span { start: Size, end: Size } where start <= end

pub fn Band.new(atom_count: Size, span: Span) -> Band {
  frame_count = span.end - span.start
  Band {
    atom_count,
    coordinates: Coordinates.new(3 * atom_count * frame_count),
    moves: List.filled(frame_count, List<Move>()),
  }
}

// A coordinate of a band's atom, in one of the span's frames.
spec fn coordinate_in(
  band: Coordinates,
  atom_count: Int,
  frame: Int,
  atom: Int,
  axis: Int,
) -> Coordinate {
  band.at(3 * (frame * atom_count + atom) + axis)
}

// Whether a band has what's stored for the span's frames before `end`, from its atom `first` on.
spec fn Stored.is_in(
  self,
  band: Coordinates,
  atom_count: Int,
  first: Int,
  span: Span,
  end: Int,
) -> Bool {
  every time in span.start..end {
    every i in 0..@atoms.size {
      every axis in 0..3 {
        @has(time, axis, i, coordinate_in(band, atom_count, time - span.start, first + i, axis))
      }
    }
  }
}

// Whether a band's atoms before `first` are as they were.
spec fn keeps_atoms(
  band: Coordinates,
  before: Coordinates,
  atom_count: Int,
  first: Int,
  span: Span,
) -> Bool {
  every frame in 0..span.end - span.start {
    every atom in 0..first {
      every axis in 0..3 {
        coordinate_in(band, atom_count, frame, atom, axis)
          == coordinate_in(before, atom_count, frame, atom, axis)
      }
    }
  }
}

// The moves of the first `count` atoms, in one of the span's frames.
spec fn Stored.moves(self, span: Span, time: Int, count: Int) -> [Move] {
  decreases count

  if not (0 < count <= @atoms.size) { return [] }
  (earlier, row) = (@moves(span, time, count - 1), @row(time, count - 1))
  last_row = @row(if time == span.start { -1 } else { time - 1 }, count - 1)
  if row == last_row or not (0 <= row < 1 << 32) { return earlier }
  earlier + [Move { atom: @atoms[count - 1], row: u32(row) }]
}

// Whether every atom has a position in a frame.
spec fn Stored.has_positions(self, time: Int, axes: [Axis; 3]) -> Bool {
  every axis in 0..3 {
    every i in 0..@atoms.size { axes[axis].restore(@snapped(time, axis, i)) is not none }
  }
}

spec fn Stored.snapped(self, time: Int, axis: Int, i: Int) -> Snapped {
  size = @atoms.size
  Snapped {
    box: entry_at(@boxes, 3 * size, (3 * time + axis) * size + i),
    cell: @coding.cell(time, axis, i),
  }
}

// Whether the image flags and rows of the first frames fit in 32 bits.
spec fn Stored.fits(self, end: Int) -> Bool {
  size = @atoms.size
  (every place in 0..3 * end * size { -(1 << 31) <= entry_at(@images, 3 * size, place) < 1 << 31 })
    and every time in 0..end {
      every i in 0..size { 0 <= @row(time, i) < 1 << 32 }
    }
}

// Checks a whole chunk, and decodes the span's frames. `first` is where its atoms go in the band.
pub simd fn Band.decode(
  edit self,
  bytes: [u8],
  bundle: Bundle,
  first: Size,
  headings: [Heading],
  counts: [CellCount],
  span: Span,
) {
  require counts.size == 3 * headings.size, span.end <= headings.size
  require first + bundle.atoms.size <= @atom_count, @moves.size == span.end - span.start
  proved require are_counts(counts, headings)

  spec stored = stored_in(bytes, bundle, counts)
  spec is_possible = is_chunk(bytes, bundle, counts)
    and every time in span.start..span.end { stored.has_positions(time, headings[time].axes) }

  // It's refused if any of its atoms has no position, whichever of them are wanted.
  claim if succeeds { is_possible }
  claim if is_possible and stored.fits(span.end) { succeeds }

  // The band gets just what's stored for those frames, and keeps the bundles that it had.
  claim if succeeds {
    stored.is_in(@coordinates, @atom_count, first, span, span.end)
  }

  claim if succeeds { stored.are_moves(@moves, old @moves, span, span.end) }
  claim if succeeds {
    keeps_atoms(@coordinates, old @coordinates, @atom_count, first, span)
  }

  claim @atom_count == old @atom_count

  size = bundle.atoms.size
  var input = cursor.new(bytes)
  codes = bundle.groups().read(edit input, counts, span.end)
  codes.count_predictors(edit @group_counts)
  var boxes = Reader.open(edit input, counts.size * size)
  var images = Reader.open(edit input, counts.size * size)
  var shifts = Reader.open(edit input, headings.size * size)
  if not input.is_at_end() { fail Malformed {} }
  if span.end > 0 {
    read_coordinates(
      codes,
      edit boxes,
      edit images,
      size,
      headings,
      counts,
      span,
      @atom_count,
      first,
      edit @coordinates,
      proof_only(stored),
    )
    read_moves(edit shifts, bundle.atoms, span, edit @moves, proof_only(stored))
  }

  boxes.finish()
  images.finish()
  shifts.finish()
}

inline fn read_coordinates(
  codes: Codes,
  edit boxes: Reader,
  edit images: Reader,
  size: Size,
  headings: [Heading],
  counts: [CellCount],
  span: Span,
  atom_count: Size,
  first: Size,
  edit band: Coordinates,
  stored: ProofOnly<Stored>,
) {
  proved require 0 < size <= max_bundle_size, first + size <= atom_count, stored.atoms.size == size
  proved require are_counts(counts, headings),
    span.end <= headings.size,
    codes.frame_count == span.end
  proved require codes.coding == stored.coding,
    stored.coding.cell_counts == counts,
    stored.coding.size() == size
  proved require boxes.passed == 0,
    boxes.differences() == stored.boxes,
    boxes.size == counts.size * size
  proved require images.passed == 0,
    images.differences() == stored.images,
    images.size == counts.size * size

  spec has_positions = every time in span.start..span.end {
    stored.has_positions(time, headings[time].axes)
  }

  claim boxes.is_still(old boxes) and images.is_still(old images)
  claim if has_positions and stored.fits(span.end) { succeeds }
  claim if succeeds {
    has_positions and stored.is_in(band, atom_count, first, span, span.end)
  }

  claim if succeeds { keeps_atoms(band, old band, atom_count, first, span) }

  var recent = Recent.new(), windings = Windings {}
  for time in 0..span.end {
    // Each wanted frame is checked before it's stored.
    invariant every earlier in span.start..time {
      stored.has_positions(earlier, headings[earlier].axes)
    }

    recent.advance_all(time, codes, counts[3 * time..][..3])
    windings.add_boxes(edit boxes, 3 * time * size, 3 * size)
    windings.add_images(edit images, 3 * time * size, 3 * size)
    if time < span.start { continue }

    axes = headings[time].axes
    proof frame_is_ready(stored, recent, windings, time, axes)
    check_positions(recent, windings, time, size, axes, stored)
    start = 3 * ((time - span.start) * atom_count + first)
    spec before = band
    store_frame(recent, windings, time, size, axes, start, edit band)
    proof one_more_frame(
      stored,
      recent,
      windings,
      band,
      before,
      old band,
      atom_count,
      first,
      span,
      time,
      axes,
    )
  }
}

// Only a forged archive has a coordinate that's too far away to be a Length.
inline fn check_positions(
  recent: Recent,
  windings: Windings,
  time: Size,
  size: Size,
  axes: [Axis; 3],
  stored: ProofOnly<Stored>,
) {
  proved require size == stored.atoms.size,
    windings.is_sound(),
    stored.is_ready(recent, windings, time, axes)
  claim succeeds == stored.has_positions(time, axes)

  for number, axis in axes {
    invariant every done in 0..number {
      every i in 0..size {
        axes[done].restore(stored.snapped(time, done, i)) is not none
      }
    }

    prove every i in 0..size {
      stored.snapped(time, number, i) == windings.snapped(recent, time, size, number, i)
    }

    if windings.furthest <= axis.safe_distance() {
      // In boxes this near, every cell has a position.
      prove every i in 0..size { axis.restore(stored.snapped(time, number, i)) is not none }
      continue
    }

    for i in 0..size {
      invariant every k in 0..i { axis.restore(stored.snapped(time, number, k)) is not none }

      if axis.restore(windings.snapped(recent, time, size, number, i)) is none { fail Malformed {} }
    }
  }
}

// Puts a frame's atoms in the band, from its coordinate `start` on.
inline fn store_frame(
  recent: Recent,
  windings: Windings,
  time: Size,
  size: Size,
  axes: [Axis; 3],
  start: Size,
  edit band: Coordinates,
) {
  proved require windings.is_sound(), size <= max_bundle_size
  proved require every axis in 0..3 {
    every i in 0..size { recent.row(time, axis)[i] < axes[axis].cell_count }
  }

  claim has_joined(band, start, recent, windings, time, size, size)
  claim differs_in(band, old band, start, start + 3 * size)

  if windings.has_spilled or axes.any(axis => axis.cell_count > coordinates.cell_limit) {
    for i in 0..size {
      invariant has_joined(band, start, recent, windings, time, size, i)
      invariant differs_in(band, old band, start, start + 3 * i)

      band.set(start + 3 * i, windings.coordinate(recent, time, size, 0, i))
      band.set(start + 3 * i + 1, windings.coordinate(recent, time, size, 1, i))
      band.set(start + 3 * i + 2, windings.coordinate(recent, time, size, 2, i))
    }
  } else {
    join_words(recent, time, windings.words[..3 * size], edit band.words[start..][..3 * size])
    prove every i in 0..size {
      every axis in 0..3 {
        band.at(start + 3 * i + axis) == windings.coordinate(recent, time, size, axis, i)
      }
    } by {
      cell_joins_word(windings.whole[axis * size + i], recent.row(time, axis)[i])
    }
  }
}

// `winding_words` has all the atoms' x, then y, then z, whereas `words` has one atom at a time.
inline fn join_words(recent: Recent, time: Size, winding_words: [u32], edit words: [u32]) {
  require winding_words.size == words.size, words.size % 3 == 0, words.size <= 3 * max_bundle_size
  claim are_joined(words, recent, time, winding_words, words.size / 3)

  size = words.size / 3
  (x, y, z) =
    (recent.row(time, 0)[..size], recent.row(time, 1)[..size], recent.row(time, 2)[..size])
  (x_winding, y_winding, z_winding) =
    (winding_words[..size], winding_words[size..][..size], winding_words[2 * size..][..size])
  for i in 0..size {
    words[3 * i] = u32(x[i]) | x_winding[i]
    words[3 * i + 1] = u32(y[i]) | y_winding[i]
    words[3 * i + 2] = u32(z[i]) | z_winding[i]
  }
}

// The boxes and image flags of a bundle's coordinates in one frame. `whole` has them with cells of
// 0, and `words` has those as words. No box has been further from 0 than `furthest`.
type Windings {
  whole: [Coordinate; 3 * max_bundle_size] = [Coordinate {}; 3 * max_bundle_size],
  words: [u32; 3 * max_bundle_size] = [0; 3 * max_bundle_size],
  has_spilled: Bool = false,
  furthest: i128 = 0,
}

inline fn Windings.coordinate(
  self,
  recent: Recent,
  time: Size,
  size: Size,
  axis: Size,
  i: Size,
) -> Coordinate {
  Coordinate { ..@whole[axis * size + i], cell: recent.row(time, axis)[i] }
}

inline fn Windings.snapped(
  self,
  recent: Recent,
  time: Size,
  size: Size,
  axis: Size,
  i: Size,
) -> Snapped {
  @coordinate(recent, time, size, axis, i).snapped()
}

// These two apply the changes in a table's next row, which is start..start + size.
inline fn Windings.add_boxes(edit self, edit boxes: Reader, start: Size, size: Size) {
  proved require @is_sound(),
    0 < size <= 3 * max_bundle_size,
    boxes.passed == start,
    start + size <= boxes.size
  proved require @has_boxes(boxes.differences(), start, size, 0)
  claim @is_sound() and boxes.is_still(old boxes) and boxes.passed == start + size
  claim @has_boxes(boxes.differences(), start + size, size, 0)
  claim every at in 0..3 * max_bundle_size { @whole[at].image == (old self).whole[at].image }

  spec differences = boxes.differences()
  proof changes.row_follows(differences, size, start)
  while boxes.read_before(start + size) is some(change) {
    invariant @has_boxes(differences, start, size, boxes.passed - start)

    last = @whole[change.at - start]
    @set(change.at - start, Coordinate { ..last, box: last.box +% change.difference })
  }
}

inline fn Windings.add_images(edit self, edit images: Reader, start: Size, size: Size) {
  proved require @is_sound(),
    0 < size <= 3 * max_bundle_size,
    images.passed == start,
    start + size <= images.size
  proved require @has_images(images.differences(), start, size, 0)
  claim images.is_still(old images)
  claim if every place in start..start + size {
    -(1 << 31) <= entry_at(images.differences(), size, place) < 1 << 31
  } {
    succeeds
  }

  claim if succeeds {
    @is_sound()
      and images.passed == start + size
      and @has_images(images.differences(), start + size, size, 0)
  }

  claim every at in 0..3 * max_bundle_size { @whole[at].box == (old self).whole[at].box }

  spec differences = images.differences()
  proof changes.row_follows(differences, size, start)
  while images.read_before(start + size) is some(change) {
    invariant @is_sound() and images.is_still(old images) and start <= images.passed <= start + size
    invariant @has_images(differences, start, size, images.passed - start)

    last = @whole[change.at - start]
    image = i32.of(Int(last.image) +% change.difference) else fail Malformed {}
    @set(change.at - start, Coordinate { ..last, image })
  }
}

inline fn Windings.set(edit self, at: Size, coordinate: Coordinate) {
  proved require @is_sound(), coordinate.cell == 0
  claim @is_sound() and every k in 0..3 * max_bundle_size {
    @whole[k] == if k == at { coordinate } else { (old self).whole[k] }
  }

  @whole[at] = coordinate
  @words[at] = coordinate.word()
  if @words[at] == spilled { @has_spilled = true }
  @furthest = max(@furthest, i128(coordinate.box).abs())
}

// Whether the moves of the span's frames before `end` have been added, and no others.
spec fn Stored.are_moves(
  self,
  moves: [List<Move>],
  before: [List<Move>],
  span: Span,
  end: Int,
) -> Bool {
  moves.size == before.size and every frame in 0..moves.size {
    moves[frame]
      == if span.start + frame < end {
        before[frame] + @moves(span, span.start + frame, @atoms.size)
      } else {
        before[frame]
      }
  }
}

inline fn read_moves(
  edit shifts: Reader,
  atoms: [u32],
  span: Span,
  edit moves: [List<Move>],
  stored: ProofOnly<Stored>,
) {
  proved require stored.atoms == atoms,
    stored.rows == shifts.differences(),
    moves.size == span.end - span.start
  proved require atoms.size > 0, shifts.passed == 0, span.end * atoms.size <= shifts.size
  claim shifts.is_still(old shifts)
  claim if stored.fits(span.end) { succeeds }
  claim if succeeds { stored.are_moves(moves, old moves, span, span.end) }

  var rows = atoms.map(atom => Int(atom))
  for time in 0..span.end {
    if time > span.start {
      shift_rows(edit shifts, atoms, span, time, edit rows, edit moves[time - span.start], stored)
    } else {
      var ignored = List<Move>()
      shift_rows(edit shifts, atoms, span, time, edit rows, edit ignored, stored)
      if time == span.start { add_first_moves(atoms, rows, span, edit moves[0], stored) }
    }
  }
}

// Takes the rows on to a frame. Its moves are added if it's in the span and isn't the first.
inline fn shift_rows(
  edit shifts: Reader,
  atoms: [u32],
  span: Span,
  time: Size,
  edit rows: [Int],
  edit moves: List<Move>,
  stored: ProofOnly<Stored>,
) {
  proved require stored.atoms == atoms,
    stored.rows == shifts.differences(),
    stored.has_rows(rows, time, 0)
  proved require atoms.size > 0,
    shifts.passed == time * atoms.size,
    (time + 1) * atoms.size <= shifts.size,
    time < span.end
  claim shifts.is_still(old shifts)
  claim if stored.fits(span.end) { succeeds }
  claim if succeeds {
    shifts.passed == (time + 1) * atoms.size and stored.has_rows(rows, time + 1, 0)
  }

  claim if succeeds and time > span.start {
    moves == old moves + stored.moves(span, time, atoms.size)
  }

  start = time * atoms.size
  spec var done = 0
  proof rows_follow(stored, time)
  while shifts.read_before(start + atoms.size) is some(change) {
    invariant shifts.is_still(old shifts)
      and 0 <= done <= atoms.size
      and shifts.passed == start + done
    invariant stored.has_rows(rows, time, done)
    invariant if time > span.start { moves == old moves + stored.moves(span, time, done) }

    i = change.at - start
    proof if time > span.start { nothing_moves(stored, span, time, done, i) }
    rows[i] = rows[i] +% change.difference
    if time > span.start and change.difference != 0 { moves.push(move_of(atoms[i], rows[i])) }
    spec done = i + 1
  }

  proof if time > span.start { nothing_moves(stored, span, time, done, atoms.size) }
}

inline fn add_first_moves(
  atoms: [u32],
  rows: [Int],
  span: Span,
  edit moves: List<Move>,
  stored: ProofOnly<Stored>,
) {
  proved require stored.atoms == atoms,
    stored.has_rows(rows, span.start + 1, 0),
    span.start < span.end
  claim if stored.fits(span.end) { succeeds }
  claim if succeeds {
    moves == old moves + stored.moves(span, span.start, atoms.size)
  }

  for i, atom in atoms {
    if rows[i] != atom { moves.push(move_of(atom, rows[i])) }
  }
}

inline fn move_of(atom: u32, row: Int) -> Move {
  Move { atom, row: u32.of(row) else fail Malformed {} }
}
