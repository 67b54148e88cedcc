// Why a chunk stores just what its frames have.

part of chunk

// Before the first frame, every coordinate is 0.
spec fn coordinate_at(stretch: [Frame], time: Int, at: Int) -> Coordinate {
  frame = stretch.get(time) else return Coordinate {}
  frame.coordinates.at(at)
}

spec fn word_at(stretch: [Frame], time: Int, at: Int) -> u32 {
  frame = stretch.get(time) else return 0
  frame.coordinates.words.get(at) else 0
}

spec fn is_row_of_words(
  words: [u32; max_bundle_size],
  stretch: [Frame],
  time: Int,
  axis: Int,
  first: Int,
  size: Int,
) -> Bool {
  every i in 0..max_bundle_size {
    words[i] == if i < size { word_at(stretch, time, 3 * (first + i) + axis) } else { 0 }
  }
}

spec fn are_words(
  words: [[u32; max_bundle_size]; 3],
  stretch: [Frame],
  time: Int,
  first: Int,
  size: Int,
) -> Bool {
  every axis in 0..3 {
    is_row_of_words(words[axis], stretch, time, axis, first, size)
  }
}

spec fn Tables.end(self) -> Int { max(@boxes.differences().size, @images.differences().size) }

// The entry at `place` is for a frame's coordinate.
spec fn Tables.has(self, place: Int, stretch: [Frame], time: Int, at: Int) -> Bool {
  (now, last) = (coordinate_at(stretch, time, at), coordinate_at(stretch, time - 1, at))
  @cells.get(place) == now.cell
    and difference_at(@boxes.differences(), place) == wrapped(now.box - last.box)
    and difference_at(@images.differences(), place) == wrapped(Int(now.image) - last.image)
}

// The entries before `end` are as they were.
spec fn Tables.extends(self, before: Tables, end: Int) -> Bool {
  @cells.size == before.cells.size and every place in 0..end {
    @cells.get(place) == before.cells.get(place)
      and difference_at(@boxes.differences(), place)
        == difference_at(before.boxes.differences(), place)
      and difference_at(@images.differences(), place)
        == difference_at(before.images.differences(), place)
  }
}

// A row's first entries are done, and the rest have their words' cells.
spec fn Tables.has_begun_row(
  self,
  before: Tables,
  start: Int,
  done: Int,
  stretch: [Frame],
  time: Int,
  axis: Int,
  first: Int,
  size: Int,
  words: [u32; max_bundle_size],
) -> Bool {
  0 <= done <= size <= max_bundle_size
    and @extends(before, start)
    and @end() <= start + done
    and (every i in 0..done { @has(start + i, stretch, time, 3 * (first + i) + axis) })
    and every i in done..size { @cells.get(start + i) == i32(words[i] & cell_mask) }
}

spec fn Tables.has_rows(self, stretch: [Frame], first: Int, size: Int, count: Int) -> Bool {
  @end() <= count * size and every row in 0..count {
    every i in 0..size {
      @has(row * size + i, stretch, row / 3, 3 * (first + i) + row % 3)
    }
  }
}

proof fn usual_word_has_only_moved(word: u32, last_word: u32) {
  require not is_unusual(word, last_word)
  claim word != spilled and last_word != spilled
  claim from_word(word).box == from_word(last_word).box
    and from_word(word).image == from_word(last_word).image
}

proof fn usual_words_are_done(
  tables: Tables,
  before: Tables,
  start: Int,
  done: Int,
  end: Int,
  stretch: [Frame],
  time: Int,
  axis: Int,
  first: Int,
  size: Int,
  words: [u32; max_bundle_size],
  last_words: [u32; max_bundle_size],
) {
  require done <= end <= size,
    tables.has_begun_row(before, start, done, stretch, time, axis, first, size, words)
  require is_row_of_words(words, stretch, time, axis, first, size),
    is_row_of_words(last_words, stretch, time - 1, axis, first, size)
  require every i in done..end { not is_unusual(words[i], last_words[i]) }
  claim tables.has_begun_row(before, start, end, stretch, time, axis, first, size, words)

  prove every i in done..end { tables.has(start + i, stretch, time, 3 * (first + i) + axis) } by {
    usual_word_has_only_moved(words[i], last_words[i])
  }
}

// Before the first frame, an atom's row is its number.
spec fn row_at(stretch: [Frame], atoms: [u32], first: Int, time: Int, i: Int) -> Int {
  frame = stretch.get(time) else return atoms.get(i) else 0
  frame.rows.get(first + i) else 0
}

spec fn has_shifts(shifts: [Int], stretch: [Frame], atoms: [u32], first: Int, count: Int) -> Bool {
  shifts.size <= count * atoms.size and every time in 0..count {
    every i in 0..atoms.size {
      difference_at(shifts, time * atoms.size + i)
        == row_at(stretch, atoms, first, time, i) - row_at(stretch, atoms, first, time - 1, i)
    }
  }
}

spec fn are_shifted(
  shifts: [Int],
  before: [Int],
  rows: [u32],
  last_rows: [u32],
  start: Int,
  count: Int,
) -> Bool {
  count <= rows.size
    and count <= last_rows.size
    and shifts.size <= start + count
    and (every place in 0..start { difference_at(shifts, place) == difference_at(before, place) })
    and every i in 0..count {
      difference_at(shifts, start + i) == Int(rows[i]) - last_rows[i]
    }
}

proof fn shifts_add_up(
  shifts: [Int],
  stretch: [Frame],
  atoms: [u32],
  first: Int,
  time: Int,
  i: Int,
) {
  require has_shifts(shifts, stretch, atoms, first, stretch.size),
    -1 <= time < stretch.size,
    0 <= i < atoms.size
  decreases time + 1
  claim entry_at(shifts, atoms.size, time * atoms.size + i)
    == row_at(stretch, atoms, first, time, i) - atoms[i]

  if time >= 0 { shifts_add_up(shifts, stretch, atoms, first, time - 1, i) }
}

proof fn windings_add_up(
  tables: Tables,
  stretch: [Frame],
  first: Int,
  size: Int,
  time: Int,
  axis: Int,
  i: Int,
) {
  require tables.has_rows(stretch, first, size, 3 * stretch.size),
    -1 <= time < stretch.size,
    0 <= axis < 3,
    0 <= i < size
  decreases time + 1

  spec (place, coordinate) =
    ((3 * time + axis) * size + i, coordinate_at(stretch, time, 3 * (first + i) + axis))
  claim entry_at(tables.boxes.differences(), 3 * size, place) == coordinate.box
  claim entry_at(tables.images.differences(), 3 * size, place) == coordinate.image
  claim time < 0 or cell_at(tables.cells, size, 3 * time + axis, i) == coordinate.cell

  if time >= 0 {
    windings_add_up(tables, stretch, first, size, time - 1, axis, i)
    row = 3 * time + axis
    prove tables.has(row * size + i, stretch, row / 3, 3 * (first + i) + row % 3)
  }
}

proof fn chunk_is_whole(
  bytes: [u8],
  bundle: Bundle,
  counts: [CellCount],
  tables: Tables,
  rows: changes.Writer,
  stretch: [Frame],
  first: Int,
) {
  spec (groups, size) = (bundle.groups(), bundle.atoms.size)

  require counts.size == 3 * stretch.size,
    groups.are_in(bytes, counts),
    groups.coding_in(bytes, counts).gives(tables.cells)
  require groups.after(bytes, counts) == tables.boxes.bytes() + tables.images.bytes() + rows.bytes()
  require tables.has_rows(stretch, first, size, 3 * stretch.size),
    has_shifts(rows.differences(), stretch, bundle.atoms, first, stretch.size)

  claim is_chunk(bytes, bundle, counts)
  claim every time in 0..stretch.size {
    stored_in(bytes, bundle, counts).has_frame(time, stretch[time], first)
  }

  changes.table_reads_back(tables.boxes, tables.images.bytes() + rows.bytes(), counts.size * size)
  changes.table_reads_back(tables.images, rows.bytes(), counts.size * size)
  changes.table_reads_back(rows, [], stretch.size * size)
  stored = stored_in(bytes, bundle, counts)
  prove every time in 0..stretch.size {
    every i in 0..size {
      stored.row(time, i) == (stretch[time].rows.get(first + i) else 0)
    }
  } by {
    shifts_add_up(stored.rows, stretch, bundle.atoms, first, time, i)
  }

  prove every time in 0..stretch.size {
    every i in 0..size {
      every axis in 0..3 {
        stored.has(time, axis, i, stretch[time].coordinates.at(3 * (first + i) + axis))
      }
    }
  } by {
    windings_add_up(tables, stretch, first, size, time, axis, i)
  }
}
