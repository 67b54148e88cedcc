// Predicts where each atom of a group is, and stores only the remainders.
//
// A group is written as one byte for its predictor, and then its bit-packed codes: for each frame,
// for each axis, for each atom. A code is the zigzag form of the shortest way around the box from
// the prediction to the atom's cell.

import cursor { Cursor }
import ./bitpack { Malformed }
import ./grid { Cell, CellCount }

// The order is part of the format, and a tie goes to the earlier one.
pub table Predictor | needs_partner: Bool | title: Str {
  last_position     | false               | "last position"
  steady_motion     | false               | "steady motion"
  partner_motion    | true                | "partner's motion"
  partner_position  | true                | "partner's position"
}

// The cells of some atoms over a stretch of time, with a row for each axis of each frame.
// - `cell_counts`: for each row, how many cells go around the box.
// - `cells`: begins with three rows of zeros, which stand for the frame before the stretch.
pub data Tracks { atom_count: u8, cell_counts: List<CellCount>, cells: List<Cell> }
  where cells.size == (cell_counts.size + 3) * atom_count

// The atoms start..start + size of some Tracks. If they're bonded, `partners` has an earlier atom
// for each, and otherwise it's empty.
pub data Group { start: u8, size: u8, partners: List<u8> = [] }
  where partners.is_empty() or partners.size == size

pub fn Tracks.new(atom_count: u8, take cell_counts: List<CellCount>) -> Tracks {
  cells = List<Cell>.filled((cell_counts.size + 3) * atom_count, 0)
  Tracks { atom_count, cell_counts, cells }
}

// Returns where a row begins in `cells`.
pub inline fn Tracks.row_start(self, row: Int) -> Int { (row + 3) * @atom_count }

pub fn Group.offers(self, predictor: Predictor) -> Bool {
  not predictor.needs_partner or not @partners.is_empty()
}

pub fn write_group(tracks: Tracks, group: Group, edit output: List<u8>) {
  // It writes as few bytes as any offered predictor would need.
  claim every other: Predictor {
    if group.offers(other) {
      output.size <= (old output).size + 1 + bitpack.packed_size(codes_for(other, tracks, group))
    }
  }

  (predictor, codes) = cheapest(tracks, group)
  output.push(u8(Int(predictor)))
  bitpack.pack(codes, edit output)
}

// Fills in the group's cells, and returns the predictor that it used. Its partners from other
// groups have to be filled in already.
pub fn read_group(edit input: Cursor, edit tracks: Tracks, group: Group) -> Predictor {
  predictor = Predictor.all.get(input.u8()) else fail Malformed {}
  if not group.offers(predictor) { fail Malformed {} }
  codes = bitpack.unpack_list(edit input, tracks.cell_counts.size * group.size)
  for row in 0..tracks.cell_counts.size {
    cell_count = tracks.cell_counts[row]
    starts = row_starts(tracks, row)
    for i, code in codes[row * group.size..(row + 1) * group.size] {
      if code >= cell_count { fail Malformed {} }
      atom = group.start + i
      partner = if predictor.needs_partner { Int(group.partners[i]) } else { atom }
      clues = Clues {
        last: tracks.cells[starts.last + atom],
        second_last: tracks.cells[starts.second_last + atom],
        partner_now: tracks.cells[starts.now + partner],
        partner_last: tracks.cells[starts.last + partner],
      }

      predicted = prediction(predictor, clues, cell_count)
      tracks.cells[starts.now + atom] = from_code(code, predicted, cell_count)
    }
  }

  predictor
}

// Tries every predictor that's offered, and returns the one that packs smallest, with its codes.
fn cheapest(tracks: Tracks, group: Group) -> (Predictor, List<u32>) {
  claim group.offers(result.0) and result.1 == codes_for(result.0, tracks, group)
  claim every other: Predictor {
    if group.offers(other) {
      bitpack.packed_size(result.1) <= bitpack.packed_size(codes_for(other, tracks, group))
    }
  }

  var best = Predictor.last_position, best_codes = codes_for(:last_position, tracks, group)
  var best_size = bitpack.packed_size(best_codes)
  for predictor in Predictor.all[1..] {
    if not group.offers(predictor) { continue }
    codes = codes_for(predictor, tracks, group)
    size = bitpack.packed_size(codes)
    if size < best_size { (best, best_codes, best_size) = (predictor, codes, size) }
  }

  (best, best_codes)
}

simd fn codes_for(predictor: Predictor, tracks: Tracks, group: Group) -> List<u32> {
  size = Int(group.size)
  var codes = List.filled(tracks.cell_counts.size * size, u32(0))

  // With the partners' cells copied into rows, every predictor is a plain loop over vectors.
  var partners_now = List<Cell>.filled(size, 0), partners_last = List<Cell>.filled(size, 0)
  for row, cell_count in tracks.cell_counts {
    starts = row_starts(tracks, row)
    if predictor.needs_partner { gather(tracks.cells[starts.now..], group, edit partners_now) }
    if predictor is :partner_motion {
      gather(tracks.cells[starts.last..], group, edit partners_last)
    }

    now = tracks.cells[starts.now + group.start..][..size]
    last = tracks.cells[starts.last + group.start..][..size]
    second_last = tracks.cells[starts.second_last + group.start..][..size]
    edit row_codes = codes[row * size..][..size]
    for i in 0..size {
      clues = Clues {
        last: last[i],
        second_last: second_last[i],
        partner_now: partners_now[i],
        partner_last: partners_last[i],
      }

      row_codes[i] = to_code(now[i], prediction(predictor, clues, cell_count), cell_count)
    }
  }

  codes
}

inline fn gather(row: [Cell], group: Group, edit partner_cells: [Cell]) {
  for i, partner in group.partners { partner_cells[i] = row[partner] }
}

// Where one axis's rows begin, for a frame and the two before it.
data RowStarts { now: Size, last: Size, second_last: Size }

inline fn row_starts(tracks: Tracks, row: Size) -> RowStarts {
  // Until two frames have been seen there's no speed, so the last one stands for both.
  second_last = if row < 6 { row - 3 } else { row - 6 }
  RowStarts {
    now: tracks.row_start(row),
    last: tracks.row_start(row - 3),
    second_last: tracks.row_start(second_last),
  }
}

// The cells that an atom's is predicted from: its own in the last two frames, and its partner's in
// this frame and the last.
data Clues { last: Cell, second_last: Cell, partner_now: Cell, partner_last: Cell }

inline fn prediction(predictor: Predictor, clues: Clues, cell_count: CellCount) -> Cell {
  claim result < cell_count

  guess = match predictor {
    :last_position => clues.last
    :steady_motion => clues.last + clues.last - clues.second_last
    :partner_motion => clues.last + clues.partner_now - clues.partner_last
    :partner_position => clues.partner_now
  }

  // A guess that's still outside comes from a box that has shrunk a lot, and any cell will do.
  wrap_once(guess, cell_count).clamp(0, cell_count - 1)
}

// What leaves by one side of the box comes back in by the other.
inline fn wrap_once(cell: i32, cell_count: CellCount) -> i32 {
  if cell < 0 { cell + cell_count } else if cell >= cell_count { cell - cell_count } else { cell }
}

// The remainders 0, -1, 1, -2, 2… have the codes 0, 1, 2, 3, 4…
inline fn to_code(cell: Cell, predicted: Cell, cell_count: CellCount) -> u32 {
  require cell < cell_count, predicted < cell_count
  claim result < cell_count
  claim from_code(result, predicted, cell_count) == cell

  // It takes the shorter way around, so a step through a wall costs no more than any other step.
  claim result <= 2 * (cell - predicted).abs()
  claim result <= 2 * (cell_count - (cell - predicted).abs())

  ahead = if cell < predicted { cell - predicted + cell_count } else { cell - predicted }
  behind = cell_count - ahead
  u32(min(2 * ahead, 2 * (behind - 1) + 1))
}

inline fn from_code(code: u32, predicted: Cell, cell_count: CellCount) -> Cell {
  require code < cell_count, predicted < cell_count
  claim result < cell_count

  half = i32(code / 2)
  wrap_once(predicted + if code % 2 == 0 { half } else { -half - 1 }, cell_count)
}
