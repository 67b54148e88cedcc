// Why a band gets just what a chunk stores.

part of chunk

spec fn Windings.is_sound(self) -> Bool {
  every at in 0..3 * max_bundle_size {
    @whole[at].cell == 0
      and @words[at] == @whole[at].word()
      and (@has_spilled or @words[at] != spilled)
      and -@furthest <= @whole[at].box <= @furthest
  }
}

// The first `done` are from the table's row at `start`, and the rest are from the row above.
spec fn Windings.has_boxes(self, differences: [Int], start: Int, size: Int, done: Int) -> Bool {
  size <= 3 * max_bundle_size and every at in 0..size {
    @whole[at].box
      == entry_at(differences, size, if at < done { start + at } else { start + at - size })
  }
}

spec fn Windings.has_images(self, differences: [Int], start: Int, size: Int, done: Int) -> Bool {
  size <= 3 * max_bundle_size and every at in 0..size {
    @whole[at].image
      == entry_at(differences, size, if at < done { start + at } else { start + at - size })
  }
}

spec fn joined(
  recent: Recent,
  windings: Windings,
  time: Size,
  size: Int,
  axis: Int,
  i: Int,
) -> Coordinate {
  if not (0 <= axis < 3 and 0 <= i < size <= max_bundle_size) { return Coordinate {} }
  windings.coordinate(recent, time, size, axis, i)
}

// All of a frame has been worked out.
spec fn Stored.is_ready(
  self,
  recent: Recent,
  windings: Windings,
  time: Size,
  axes: [Axis; 3],
) -> Bool {
  @atoms.size <= max_bundle_size and every axis in 0..3 {
    every i in 0..@atoms.size {
      @has(time, axis, i, joined(recent, windings, time, @atoms.size, axis, i))
        and recent.row(time, axis)[i] < axes[axis].cell_count
    }
  }
}

spec fn has_joined(
  band: Coordinates,
  start: Int,
  recent: Recent,
  windings: Windings,
  time: Size,
  size: Int,
  count: Int,
) -> Bool {
  every i in 0..count {
    every axis in 0..3 {
      band.at(start + 3 * i + axis) == joined(recent, windings, time, size, axis, i)
    }
  }
}

spec fn differs_in(band: Coordinates, before: Coordinates, start: Int, end: Int) -> Bool {
  band.words.size == before.words.size
    and every at in 0..band.words.size { start <= at < end or band.at(at) == before.at(at) }
}

spec fn are_joined(
  words: [u32],
  recent: Recent,
  time: Size,
  winding_words: [u32],
  count: Int,
) -> Bool {
  size = words.size / 3
  winding_words.size == words.size and count <= size <= max_bundle_size and every i in 0..count {
    words[3 * i] == u32(recent.row(time, 0)[i]) | winding_words[i]
      and words[3 * i + 1] == u32(recent.row(time, 1)[i]) | winding_words[size + i]
      and words[3 * i + 2] == u32(recent.row(time, 2)[i]) | winding_words[2 * size + i]
  }
}

proof fn cell_joins_word(winding: Coordinate, cell: Cell) {
  require winding.cell == 0, winding.word() != spilled, cell < coordinates.cell_limit
  claim u32(cell) | winding.word() != spilled
  claim from_word(u32(cell) | winding.word()) == Coordinate { ..winding, cell }
}

proof fn frame_is_ready(
  stored: Stored,
  recent: Recent,
  windings: Windings,
  time: Size,
  axes: [Axis; 3],
) {
  spec size = stored.atoms.size

  require size <= max_bundle_size
  require windings.has_boxes(stored.boxes, 3 * time * size + 3 * size, 3 * size, 0)
  require windings.has_images(stored.images, 3 * time * size + 3 * size, 3 * size, 0)
  require every axis in 0..3 {
    stored.coding.cell_counts.get(3 * time + axis) == axes[axis].cell_count
  }

  require every axis in 0..3 {
    every i in 0..size {
      recent.row(time, axis)[i] == stored.coding.cell(time, axis, i)
    }
  }

  claim stored.is_ready(recent, windings, time, axes)
}

proof fn one_more_frame(
  stored: Stored,
  recent: Recent,
  windings: Windings,
  band: Coordinates,
  last: Coordinates,
  before: Coordinates,
  atom_count: Size,
  first: Size,
  span: Span,
  time: Size,
  axes: [Axis; 3],
) {
  spec (size, start) = (stored.atoms.size, 3 * ((time - span.start) * atom_count + first))

  require span.start <= time,
    first + size <= atom_count,
    stored.is_ready(recent, windings, time, axes)
  require stored.is_in(last, atom_count, first, span, time),
    keeps_atoms(last, before, atom_count, first, span)
  require has_joined(band, start, recent, windings, time, size, size),
    differs_in(band, last, start, start + 3 * size)

  claim stored.is_in(band, atom_count, first, span, time + 1)
    and keeps_atoms(band, before, atom_count, first, span)

  prove every frame in 0..span.end - span.start {
    every atom in 0..first {
      every axis in 0..3 {
        coordinate_in(band, atom_count, frame, atom, axis)
          == coordinate_in(before, atom_count, frame, atom, axis)
      }
    }
  }
}

// The first `done` atoms have their rows in a frame, and the rest have those in the frame before.
spec fn Stored.has_rows(self, rows: [Int], time: Int, done: Int) -> Bool {
  rows.size == @atoms.size and every i in 0..rows.size {
    rows[i] == @row(if i < done { time } else { time - 1 }, i)
  }
}

proof fn rows_follow(stored: Stored, time: Size) {
  spec size = stored.atoms.size
  claim every i in 0..size {
    stored.row(time, i)
      == wrapped(stored.row(time - 1, i) + difference_at(stored.rows, time * size + i))
  }
}

proof fn nothing_moves(stored: Stored, span: Span, time: Int, done: Int, end: Int) {
  require time > span.start, 0 <= done <= end <= stored.atoms.size
  require every i in done..end { stored.row(time, i) == stored.row(time - 1, i) }
  decreases end - done
  claim stored.moves(span, time, end) == stored.moves(span, time, done)

  if done < end { nothing_moves(stored, span, time, done, end - 1) }
}
