// Writes all of a bundle's cells, and reads them back.

part of predict

// A bundle's atoms that have no partner, and the rest. An empty group isn't written.
pub data Groups { free: Group, bonded: Group }

pub spec fn Groups.size(self) -> Int { Int(@free.size) + @bonded.size }

pub spec fn Groups.are_valid(self) -> Bool {
  @free.start == 0
    and @free.size > 0
    and @free.partners.is_empty()
    and @bonded.start == @free.size
    and @bonded.partners.size == @bonded.size
    and @bonded.is_in_order()
}

// `cells` is as for `Track.of`.
pub inline fn Groups.write(self, cells: [Cell], cell_counts: [CellCount]) -> List<u8> {
  proved require @are_valid(), cell_counts.size % 3 == 0

  // A reader finds every cell, and the groups' end, whatever comes after them.
  claim every rest: List<u8> {
    @are_in(result + rest, cell_counts)
      and @after(result + rest, cell_counts) == rest
      and @coding_in(result + rest, cell_counts).gives(cells)
  }

  size = Int(@free.size) + @bonded.size
  var output = List<u8>()
  write_cells(@free, cells, size, cell_counts, edit output)
  spec first = output
  if @bonded.size > 0 { write_cells(@bonded, cells, size, cell_counts, edit output) }
  prove every rest: List<u8> {
    @are_in(output + rest, cell_counts)
      and @after(output + rest, cell_counts) == rest
      and @coding_in(output + rest, cell_counts).gives(cells)
  } by {
    groups_read_back(self, first, output[first.size..], rest, cells, cell_counts)
  }

  output
}

inline fn write_cells(
  group: Group,
  cells: [Cell],
  row_size: Size,
  cell_counts: [CellCount],
  edit output: List<u8>,
) {
  proved require group.is_in_order(),
    group.start + group.size <= row_size,
    cell_counts.size % 3 == 0
  claim (old output).is_prefix_of(output)
  claim is_written(output[(old output).size..], group, cell_counts)
  claim coded_in(output[(old output).size..], group, cell_counts)
    .gives(cells, row_size, cell_counts)

  track = Track.of(group, cells, row_size, cell_counts)
  write_group(track, edit output)
  proof track_is_coded(output[(old output).size..], track, group, cells, row_size, cell_counts)
}

// What's stored for a group, and for a whole bundle.
pub spec data Coded { group: Group, predictor: Predictor, codes: List<u32> }
pub spec data Coding { free: Coded, bonded: Coded, cell_counts: List<CellCount> }

pub spec fn Coding.size(self) -> Int { Int(@free.group.size) + @bonded.group.size }

spec fn Coded.code(self, row: Int, i: Int) -> u32 { @codes.get(row * @group.size + i) else 0 }

// The cell that's stored for an atom in a frame.
pub spec fn Coding.cell(self, time: Int, axis: Int, atom: Int) -> Cell {
  decreases (max(time + 1, 0), max(atom, 0))
  claim if time >= 0 and @cell_counts.get(3 * time + axis) is some(count) { result < count }

  if time < 0 or atom < 0 { return 0 }
  cell_count = @cell_counts.get(3 * time + axis) else return 0
  coded = if atom < @bonded.group.start { @free } else { @bonded }
  (i, second_time) = (atom - coded.group.start, if time < 2 { time - 1 } else { time - 2 })
  partner = coded.group.partner(i)
  clues = Clues {
    last: @cell(time - 1, axis, atom),
    second_last: @cell(second_time, axis, atom),
    partner_now: if partner < atom { @cell(time, axis, partner) } else { 0 },
    partner_last: @cell(time - 1, axis, partner),
  }

  cell_for(coded.predictor, clues, coded.code(3 * time + axis, i), cell_count)
}

// Whether the stored cells are these, which have a row for each axis of each frame.
pub spec fn Coding.gives(self, cells: [Cell]) -> Bool {
  every time in 0..@cell_counts.size / 3 {
    every axis in 0..3 {
      every atom in 0..@size() {
        @cell(time, axis, atom) == cell_at(cells, @size(), 3 * time + axis, atom)
      }
    }
  }
}

// There are zeros above the first row.
pub spec fn cell_at(cells: [Cell], row_size: Int, row: Int, atom: Int) -> Cell {
  if row < 0 { 0 } else { cells.get(row * row_size + atom) else 0 }
}

// These say what a reader finds in any bytes, if it expects them to begin with the groups.
pub spec fn Groups.are_in(self, bytes: [u8], cell_counts: [CellCount]) -> Bool {
  has_group(bytes, @free, cell_counts)
    and (@bonded.size == 0
      or has_group(after_group(bytes, @free, cell_counts), @bonded, cell_counts))
}

pub spec fn Groups.after(self, bytes: [u8], cell_counts: [CellCount]) -> [u8] {
  rest = after_group(bytes, @free, cell_counts)
  if @bonded.size == 0 { rest } else { after_group(rest, @bonded, cell_counts) }
}

pub spec fn Groups.coding_in(self, bytes: [u8], cell_counts: [CellCount]) -> Coding {
  Coding {
    free: coded_in(bytes, @free, cell_counts),
    bonded: coded_in(after_group(bytes, @free, cell_counts), @bonded, cell_counts),
    cell_counts,
  }
}

// What was read for a bundle, which is enough for its first frames.
pub type Codes {
  groups: Groups,
  pub readonly frame_count: Size,
  pub readonly coding: ProofOnly<Coding>,
  free: Remainders,
  bonded: Remainders?,
}
  claim @groups.are_valid() and 3 * @frame_count <= @coding.cell_counts.size
  claim @coding.free.group == @groups.free and @coding.bonded.group == @groups.bonded
  claim @free.are_from(@coding.free, @coding.cell_counts, @frame_count)
  claim if @bonded is some(remainders) {
    remainders.are_from(@coding.bonded, @coding.cell_counts, @frame_count)
  } else {
    @groups.bonded.size == 0
  }

// Checks both groups whole, but only keeps the codes of their first frames.
pub fn Groups.read(
  take self,
  edit input: Cursor,
  cell_counts: [CellCount],
  frame_count: Size,
) -> Codes {
  require 3 * frame_count <= cell_counts.size
  proved require @are_valid()
  claim succeeds == @are_in(old input.rest, cell_counts)
  claim if succeeds {
    result.coding == @coding_in(old input.rest, cell_counts)
      and result.frame_count == frame_count
      and input.rest == @after(old input.rest, cell_counts)
  }

  spec coding = @coding_in(input.rest, cell_counts)
  free = read_group(edit input, @free, cell_counts, frame_count)
  bonded = if @bonded.size == 0 {
    none
  } else {
    some(read_group(edit input, @bonded, cell_counts, frame_count))
  }

  Codes { groups: self, frame_count, coding: proof_only(coding), free, bonded }
}

// Adds one to a predictor's count for each group that uses it.
pub fn Codes.count_predictors(self, edit counts: [Int; 4]) {
  counts[Int(@free.predictor)] += 1
  if @bonded is some(remainders) { counts[Int(remainders.predictor)] += 1 }
}

// Whether the stored cells of the two frames before `time` are here.
pub spec fn Recent.is_before(self, time: Size, coding: Coding) -> Bool {
  @has_frame(time - 1, coding, coding.size())
    and @has_frame(second_last(time), coding, coding.size())
}

spec fn Recent.has_frame(self, time: Int, coding: Coding, count: Int) -> Bool {
  every axis in 0..3 {
    every atom in 0..count { @cell(time, axis, atom) == coding.cell(time, axis, atom) }
  }
}

// Works out the next frame. `cell_counts` has that frame's.
pub fn Recent.advance_all(edit self, time: Size, codes: Codes, cell_counts: [CellCount]) {
  require time < codes.frame_count, cell_counts.size == 3
  proved require @is_before(time, codes.coding),
    cell_counts == codes.coding.cell_counts[3 * time..3 * time + 3]
  claim @is_before(time + 1, codes.coding)
  claim every axis in 0..3 {
    every atom in 0..codes.coding.size() {
      @row(time, axis)[atom] == codes.coding.cell(time, axis, atom)
    }
  }

  @advance_group(time, codes.groups.free, codes.free, cell_counts, codes.coding)
  if codes.bonded is some(remainders) {
    @advance_group(time, codes.groups.bonded, remainders, cell_counts, codes.coding)
  }
}

inline fn Recent.advance_group(
  edit self,
  time: Size,
  group: Group,
  remainders: Remainders,
  cell_counts: [CellCount],
  coding: ProofOnly<Coding>,
) {
  spec coded = if group.start == 0 { coding.free } else { coding.bonded }
  proved require coding.has_groups(), coded.group == group, 3 * time + 3 <= coding.cell_counts.size
  proved require remainders.are_from(coded, coding.cell_counts, time + 1)
  proved require cell_counts == coding.cell_counts[3 * time..3 * time + 3]
  proved require @is_before(time, coding), @has_frame(time, coding, group.start)
  claim @is_before(time, coding) and @has_frame(time, coding, group.start + group.size)

  codes = remainders.codes[3 * time * group.size..]
  @advance(remainders.predictor, time, group, codes, cell_counts)
  prove every axis in 0..3 {
    every atom in 0..group.start + group.size {
      @cell(time, axis, atom) == coding.cell(time, axis, atom)
    }
  } by {
    decoded_is_stored(self, coding, coded, time, axis, codes, group.size)
  }
}
