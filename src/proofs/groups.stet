// Why a bundle's cells come back from their codes.

part of predict

// ## Reading

spec fn body_of(bytes: [u8]) -> [u8] { bytes[min(1, bytes.size)..] }

spec fn predictor_in(bytes: [u8]) -> Predictor {
  Predictor.all.get(bytes.first() else 0) else :last_position
}

spec fn codes_in(bytes: [u8], count: Int) -> [u32] {
  opaque

  claim result.size == max(count, 0)
  claim every i in 0..result.size { result[i] == bitpack.code_in(body_of(bytes), count, i) }

  range_list(0, count).map(i => bitpack.code_in(body_of(bytes), count, i))
}

spec fn coded_in(bytes: [u8], group: Group, cell_counts: [CellCount]) -> Coded {
  Coded {
    group,
    predictor: predictor_in(bytes),
    codes: codes_in(bytes, cell_counts.size * group.size),
  }
}

spec fn has_group(bytes: [u8], group: Group, cell_counts: [CellCount]) -> Bool {
  bytes.size > 0
    and bytes[0] < Predictor.all.size
    and bitpack.has_list(body_of(bytes), cell_counts.size * group.size)
    and coded_in(bytes, group, cell_counts).is_valid(cell_counts)
}

spec fn after_group(bytes: [u8], group: Group, cell_counts: [CellCount]) -> [u8] {
  body = body_of(bytes)
  body[min(bitpack.list_size(body, cell_counts.size * group.size), body.size)..]
}

// The number of cells around the box, for one of a group's codes.
spec fn count_for(cell_counts: [CellCount], size: Int, at: Int) -> Int {
  if size <= 0 { 0 } else { cell_counts.get(at / size) else 0 }
}

spec fn Coded.is_valid(self, cell_counts: [CellCount]) -> Bool {
  @group.offers(@predictor)
    and @codes.size == cell_counts.size * @group.size
    and every at in 0..@codes.size { @codes[at] < count_for(cell_counts, @group.size, at) }
}

spec fn Remainders.are_from(
  self,
  coded: Coded,
  cell_counts: [CellCount],
  frame_count: Int,
) -> Bool {
  coded.is_valid(cell_counts)
    and @predictor == coded.predictor
    and every at in 0..3 * frame_count * coded.group.size {
      @codes.get(at) == (coded.codes.get(at) else 0)
    }
}

spec fn Coding.has_groups(self) -> Bool {
  Groups { free: @free.group, bonded: @bonded.group }.are_valid()
}

proof fn decoded_is_stored(
  recent: Recent,
  coding: Coding,
  coded: Coded,
  time: Size,
  axis: Int,
  codes: [u32],
  count: Int,
) {
  spec group = coded.group

  require coding.has_groups(), coded == if group.start == 0 { coding.free } else { coding.bonded }
  require 0 <= axis < 3, 3 * time + 3 <= coding.cell_counts.size, 0 <= count <= group.size
  require recent.is_before(time, coding), recent.has_frame(time, coding, group.start)
  require every i in 0..Int(group.size) {
    (codes.get(axis * group.size + i) else 0) == coded.code(3 * time + axis, i)
  }

  require recent.follows(
    coded.predictor,
    time,
    axis,
    group,
    codes,
    coding.cell_counts[3 * time + axis],
    group.size,
  )
  decreases count

  claim every atom in 0..group.start + count {
    recent.cell(time, axis, atom) == coding.cell(time, axis, atom)
  }

  if count > 0 {
    decoded_is_stored(recent, coding, coded, time, axis, codes, count - 1)
  }
}

// ## Writing

// What a code's cell is predicted from. A track with no partners has zeros for theirs.
spec fn Track.clues(self, at: Int) -> Clues {
  Clues {
    last: @cells.get(at) else 0,
    second_last: @cells.get(if at < 2 * @frame_size { at } else { at - @frame_size }) else 0,
    partner_now: @partner_cells.get(@frame_size + at) else 0,
    partner_last: @partner_cells.get(at) else 0,
  }
}

spec fn Track.has_code(self, predictor: Predictor, at: Int, code: u32) -> Bool {
  0 <= at < @cell_counts.size
    and code < @cell_counts[at]
    and cell_for(predictor, @clues(at), code, @cell_counts[at]) == @cells[@frame_size + at]
}

spec fn Track.has_codes(self, predictor: Predictor, codes: [u32]) -> Bool {
  every at in 0..codes.size { @has_code(predictor, at, codes[at]) }
}

// A list has `size` items for each of the first rows, after `offset` others.
spec fn has_cells(
  list: [Cell],
  offset: Int,
  size: Int,
  cells: [Cell],
  row_size: Int,
  start: Int,
  row_count: Int,
) -> Bool {
  every row in 0..row_count {
    every i in 0..size {
      list.get(offset + row * size + i) == cell_at(cells, row_size, row, start + i)
    }
  }
}

spec fn has_partners(
  list: [Cell],
  cells: [Cell],
  row_size: Int,
  partners: [u8],
  row_count: Int,
) -> Bool {
  every row in 0..row_count {
    every i in 0..partners.size {
      list.get((row + 3) * partners.size + i) == cell_at(cells, row_size, row, partners[i])
    }
  }
}

spec fn has_counts(list: [CellCount], size: Int, cell_counts: [CellCount], row_count: Int) -> Bool {
  every row in 0..row_count {
    every i in 0..size { list.get(row * size + i) == (cell_counts.get(row) else 1) }
  }
}

spec fn begins_with_zeros(list: [Cell], count: Int) -> Bool {
  every at in 0..count { list.get(at) == 0 }
}

spec fn Track.is_of(
  self,
  group: Group,
  cells: [Cell],
  row_size: Int,
  cell_counts: [CellCount],
) -> Bool {
  size = Int(group.size)
  @frame_size == 3 * size
    and @cell_counts.size == cell_counts.size * size
    and has_counts(@cell_counts, size, cell_counts, cell_counts.size)
    and begins_with_zeros(@cells, 3 * size)
    and has_cells(@cells, 3 * size, size, cells, row_size, group.start, cell_counts.size)
    and @partner_cells.is_empty() == group.partners.is_empty()
    and begins_with_zeros(@partner_cells, 3 * group.partners.size)
    and has_partners(@partner_cells, cells, row_size, group.partners, cell_counts.size)
}

spec fn is_gathered(
  found: [Cell],
  rows: [Cell],
  row_size: Int,
  partners: [u8],
  count: Int,
) -> Bool {
  count <= partners.size and every i in 0..count {
    found.get(i) == (rows.get(partners[i]) else 0)
      and found.get(partners.size + i) == (rows.get(row_size + partners[i]) else 0)
      and found.get(2 * partners.size + i) == (rows.get(2 * row_size + partners[i]) else 0)
  }
}

// The bytes are an offered predictor and its codes for the track.
spec fn Track.is_in(self, bytes: [u8]) -> Bool {
  is_packed(bytes, @cell_counts.size)
    and @offers(predictor_in(bytes))
    and @has_codes(predictor_in(bytes), codes_in(bytes, @cell_counts.size))
}

// The bytes are a predictor and its codes, and no more.
spec fn is_packed(bytes: [u8], count: Int) -> Bool {
  bytes == [u8(Int(predictor_in(bytes)))] + bitpack.packed(codes_in(bytes, count))
}

spec fn is_written(bytes: [u8], group: Group, cell_counts: [CellCount]) -> Bool {
  is_packed(bytes, cell_counts.size * group.size)
    and coded_in(bytes, group, cell_counts).is_valid(cell_counts)
}

spec fn clues_at(cells: [Cell], row_size: Int, row: Int, atom: Int, partner: Int) -> Clues {
  Clues {
    last: cell_at(cells, row_size, row - 3, atom),
    second_last: cell_at(cells, row_size, if row < 6 { row - 3 } else { row - 6 }, atom),
    partner_now: if partner < atom { cell_at(cells, row_size, row, partner) } else { 0 },
    partner_last: cell_at(cells, row_size, row - 3, partner),
  }
}

spec fn Coded.gives_one(
  self,
  cells: [Cell],
  row_size: Int,
  cell_count: CellCount,
  row: Int,
  i: Int,
) -> Bool {
  clues = clues_at(cells, row_size, row, @group.start + i, @group.partner(i))
  cell_for(@predictor, clues, @code(row, i), cell_count)
    == cell_at(cells, row_size, row, @group.start + i)
}

spec fn Coded.gives(self, cells: [Cell], row_size: Int, cell_counts: [CellCount]) -> Bool {
  every row in 0..cell_counts.size {
    every i in 0..Int(@group.size) { @gives_one(cells, row_size, cell_counts[row], row, i) }
  }
}

proof fn packing_reads_back(bytes: [u8], predictor: Predictor, codes: [u32], rest: [u8]) {
  require bytes == [u8(Int(predictor))] + bitpack.packed(codes) + rest
  claim predictor_in(bytes) == predictor and codes_in(bytes, codes.size) == codes
  claim bitpack.has_list(body_of(bytes), codes.size)
  claim bitpack.list_size(body_of(bytes), codes.size) == bitpack.packed(codes).size

  bitpack.codes_read_back(body_of(bytes), codes)
}

proof fn code_gives_cell(
  coded: Coded,
  track: Track,
  cells: [Cell],
  row_size: Int,
  cell_counts: [CellCount],
  row: Int,
  i: Int,
) {
  spec (group, size) = (coded.group, Int(coded.group.size))

  require group.is_in_order(),
    group.offers(coded.predictor),
    track.is_of(group, cells, row_size, cell_counts)
  require coded.codes.size == track.cell_counts.size, track.has_codes(coded.predictor, coded.codes)
  require 0 <= row < cell_counts.size, 0 <= i < size

  claim coded.gives_one(cells, row_size, cell_counts[row], row, i)
    and coded.code(row, i) < cell_counts[row]

  at = row * size + i
  prove track.has_code(coded.predictor, at, coded.code(row, i))
}

proof fn track_is_coded(
  bytes: [u8],
  track: Track,
  group: Group,
  cells: [Cell],
  row_size: Int,
  cell_counts: [CellCount],
) {
  require group.is_in_order(), track.is_of(group, cells, row_size, cell_counts), track.is_in(bytes)
  claim is_written(bytes, group, cell_counts)
  claim coded_in(bytes, group, cell_counts).gives(cells, row_size, cell_counts)

  (coded, size) = (coded_in(bytes, group, cell_counts), Int(group.size))

  prove every row in 0..cell_counts.size {
    every i in 0..size { coded.gives_one(cells, row_size, cell_counts[row], row, i) }
  } by {
    code_gives_cell(coded, track, cells, row_size, cell_counts, row, i)
  }
}

// ## Both

proof fn group_reads_back(bytes: [u8], rest: [u8], group: Group, cell_counts: [CellCount]) {
  require is_written(bytes, group, cell_counts)
  claim has_group(bytes + rest, group, cell_counts)
    and after_group(bytes + rest, group, cell_counts) == rest
  claim coded_in(bytes + rest, group, cell_counts) == coded_in(bytes, group, cell_counts)

  packing_reads_back(
    bytes + rest,
    predictor_in(bytes),
    codes_in(bytes, cell_counts.size * group.size),
    rest,
  )
}

proof fn stored_is_given(coding: Coding, cells: [Cell], time: Int, axis: Int, atom: Int) {
  require coding.has_groups(), coding.free.gives(cells, coding.size(), coding.cell_counts)
  require coding.bonded.gives(cells, coding.size(), coding.cell_counts)
  require -1 <= time,
    3 * time + 3 <= coding.cell_counts.size,
    0 <= axis < 3,
    0 <= atom < coding.size()
  decreases (time + 1, atom)
  claim coding.cell(time, axis, atom) == cell_at(cells, coding.size(), 3 * time + axis, atom)

  if time >= 0 {
    coded = if atom < coding.bonded.group.start { coding.free } else { coding.bonded }
    (row, i) = (3 * time + axis, atom - coded.group.start)
    partner = coded.group.partner(i)
    stored_is_given(coding, cells, time - 1, axis, atom)
    stored_is_given(coding, cells, time - 1, axis, partner)
    if time >= 2 { stored_is_given(coding, cells, time - 2, axis, atom) }
    if partner < atom { stored_is_given(coding, cells, time, axis, partner) }
  }
}

proof fn groups_read_back(
  groups: Groups,
  first: [u8],
  second: [u8],
  rest: [u8],
  cells: [Cell],
  cell_counts: [CellCount],
) {
  require groups.are_valid(), is_written(first, groups.free, cell_counts)
  require coded_in(first, groups.free, cell_counts).gives(cells, groups.size(), cell_counts)
  require if groups.bonded.size == 0 {
    second == []
  } else {
    is_written(second, groups.bonded, cell_counts)
      and coded_in(second, groups.bonded, cell_counts).gives(cells, groups.size(), cell_counts)
  }

  spec bytes = first + second + rest
  claim groups.are_in(bytes, cell_counts) and groups.after(bytes, cell_counts) == rest
  claim groups.coding_in(bytes, cell_counts).gives(cells)

  group_reads_back(first, second + rest, groups.free, cell_counts)
  if groups.bonded.size > 0 { group_reads_back(second, rest, groups.bonded, cell_counts) }
  coding = groups.coding_in(bytes, cell_counts)
  prove every time in 0..cell_counts.size / 3 {
    every axis in 0..3 {
      every atom in 0..coding.size() {
        coding.cell(time, axis, atom) == cell_at(cells, coding.size(), 3 * time + axis, atom)
      }
    }
  } by {
    stored_is_given(coding, cells, time, axis, atom)
  }
}
