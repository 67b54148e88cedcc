// Predicts where each atom of a group is, and stores only the remainders.
//
// A group is written as one byte for its predictor, and then its bit-packed codes: for each frame,
// for each axis, for each atom. A code is the zigzag form of the shortest way around the box from
// the prediction to the atom's cell.

part groups, recent, proofs/groups, proofs/recent

import cursor { Cursor }
import ./bitpack { Malformed, block_size }
import ./grid { Cell, CellCount }
import ./layout { max_bundle_size }

// The order is part of the format, and a tie goes to the earlier one.
pub table Predictor | needs_partner: Bool | title: Str {
  last_position     | false               | "last position"
  steady_motion     | false               | "steady motion"
  partner_motion    | true                | "partner's motion"
  partner_position  | true                | "partner's position"
}

// A group's cells over a stretch of time, in the order of their codes, so that a predictor is one
// long loop over vectors.
// - `frame_size`: three for each atom.
// - `cell_counts`: for each code, how many cells go around the box.
// - `cells`: begins with a frame of zeros, which stands for the one before the stretch.
// - `partner_cells`: the same for each atom's partner, or empty if they have none.
data Track {
  frame_size: Size,
  cell_counts: List<CellCount>,
  cells: List<Cell>,
  partner_cells: List<Cell>,
}
  where cells.size == frame_size + cell_counts.size,
    partner_cells.is_empty() or partner_cells.size == cells.size

// The atoms start..start + size of a bundle. If they're bonded, `partners` has an earlier atom
// for each, and otherwise it's empty.
pub data Group { start: u8, size: u8, partners: List<u8> = [] }
  where partners.is_empty() or partners.size == size

pub spec fn Group.is_in_order(self) -> Bool {
  @start + @size <= max_bundle_size and every i in 0..@partners.size { @partners[i] < @start + i }
}

spec fn Group.partner(self, i: Int) -> Int { @partners.get(i) else 0 }

// Rows are worked on this many cells at a time, so they have room for a last vector's spare lanes.
const lanes = 16
pub const row_room = 256 + lanes

// `cells` has a row of the whole bundle's for each of `cell_counts`, and then `row_room` more
// cells.
simd fn Track.of(group: Group, cells: [Cell], row_size: Size, cell_counts: [CellCount]) -> Track {
  proved require cell_counts.size % 3 == 0
  claim result.is_of(group, cells, row_size, cell_counts)

  size = Int(group.size)
  (frame_size, code_count) = (3 * size, cell_counts.size * size)
  var counts = List<CellCount>.filled(code_count + lanes, 1)
  var own = List<Cell>.filled(frame_size + code_count + lanes, 0)
  for number, cell_count in cell_counts {
    invariant begins_with_zeros(own, frame_size)
    invariant has_counts(counts, size, cell_counts, number)

    at = number * size
    spread(
      cell_count,
      cells[number * row_size + group.start..],
      size,
      edit counts[at..],
      edit own[frame_size + at..],
    )
  }

  counts.truncate(code_count)
  own.truncate(frame_size + code_count)
  partner_cells = partners_cells(group.partners, cells, row_size, cell_counts.size / 3)
  Track { frame_size, cell_counts: counts, cells: own, partner_cells }
}

// Copies a row's first cells, and gives each its count. Up to a vector more may be written.
inline fn spread(
  cell_count: CellCount,
  row: [Cell],
  size: Size,
  edit counts: [CellCount],
  edit own: [Cell],
) {
  claim every i in 0..size {
    counts.get(i) == cell_count and i < row.size and own.get(i) == row[i]
  }

  for first in 0..size by lanes {
    counts[first..first + lanes].copy_from([cell_count; lanes])
    own[first..first + lanes].copy_from(row[first..first + lanes])
  }
}

inline fn partners_cells(
  partners: [u8],
  cells: [Cell],
  row_size: Size,
  frame_count: Size,
) -> List<Cell> {
  claim result.size == 3 * (frame_count + 1) * partners.size
  claim begins_with_zeros(result, 3 * partners.size)
    and has_partners(result, cells, row_size, partners, 3 * frame_count)

  frame_size = 3 * partners.size
  var found = List<Cell>.filled((frame_count + 1) * frame_size, 0)
  if partners.is_empty() { return found }
  for time in 0..frame_count {
    gather(
      cells[3 * time * row_size..],
      row_size,
      partners,
      edit found[(time + 1) * frame_size..][..frame_size],
    )
  }

  found
}

// Copies the partners' cells from one frame's three rows.
inline fn gather(rows: [Cell], row_size: Size, partners: [u8], edit found: [Cell]) {
  require found.size == 3 * partners.size
  claim is_gathered(found, rows, row_size, partners, partners.size)

  size = partners.size
  (x, y, z) = (rows[..row_room], rows[row_size..][..row_room], rows[2 * row_size..][..row_room])
  for i, partner in partners {
    found[i] = x[partner]
    found[size + i] = y[partner]
    found[2 * size + i] = z[partner]
  }
}

fn Track.offers(self, predictor: Predictor) -> Bool {
  not predictor.needs_partner or not @partner_cells.is_empty()
}

fn Group.offers(self, predictor: Predictor) -> Bool {
  not predictor.needs_partner or not @partners.is_empty()
}

fn write_group(track: Track, edit output: List<u8>) {
  claim (old output).is_prefix_of(output) and track.is_in(output[(old output).size..])

  // It writes as few bytes as any offered predictor would need. This says which those are, so that
  // a slip in `offers` can't excuse itself.
  claim every other: Predictor {
    if other is :last_position | :steady_motion or not track.partner_cells.is_empty() {
      output.size <= (old output).size + 1 + bitpack.packed_size(codes_for(other, track))
    }
  }

  (predictor, codes) = cheapest(track)
  output.push(u8(Int(predictor)))
  bitpack.pack(codes, edit output)
  proof packing_reads_back(output[(old output).size..], predictor, codes, [])
}

// What was read for a group. `codes` has some frames' codes, and then padding for a vector to read.
type Remainders { predictor: Predictor, codes: List<u32> }

// Checks the whole group, but only keeps the codes of its first frames. `cell_counts` has how many
// cells go around the box, for each axis of each frame.
simd fn read_group(
  edit input: Cursor,
  group: Group,
  cell_counts: [CellCount],
  frames_wanted: Size,
) -> Remainders {
  require 3 * frames_wanted <= cell_counts.size

  spec coded = coded_in(old input.rest, group, cell_counts)
  claim succeeds == has_group(old input.rest, group, cell_counts)
  claim if succeeds {
    result.are_from(coded, cell_counts, frames_wanted)
      and input.rest == after_group(old input.rest, group, cell_counts)
  }

  predictor = Predictor.all.get(input.u8()) else fail Malformed {}
  if not group.offers(predictor) { fail Malformed {} }
  (count, wanted) = (cell_counts.size * group.size, 3 * frames_wanted * group.size)
  fewest_cells = cell_counts.min() else 1
  var codes = List.filled(wanted + block_size, u32(0)), suspects = [u32(0); block_size]
  spec list = input.rest
  prove list == body_of(old input.rest) and wanted <= count
  prove every at in 0..count { count_for(cell_counts, group.size, at) >= fewest_cells }

  for start in 0..count by block_size {
    invariant every at in 0..min(start, wanted) { codes[at] == coded.codes[at] }
    invariant every at in 0..min(start, count) {
      coded.codes[at] < count_for(cell_counts, group.size, at)
    }

    block = bitpack.next_block(edit input, proof_only(list), count, start)
    prove every at in start..min(start + block_size, count) {
      coded.codes[at] == block.code(at - start)
    }

    if start < wanted { block.unpack(edit codes[start..start + block_size]) }

    // Few blocks are wide enough to hold a code that's larger than the box.
    if 1 << block.width <= fewest_cells { continue }
    block.unpack(edit suspects)
    var largest = u32(0)
    for i in 0..block_size { largest = max(largest, suspects[i]) }
    if largest < fewest_cells { continue }
    for at in start..min(start + block_size, count) {
      invariant every k in 0..at { coded.codes[k] < count_for(cell_counts, group.size, k) }

      if suspects[at - start] >= cell_counts[at / group.size] { fail Malformed {} }
    }
  }

  Remainders { predictor, codes }
}

// Tries every predictor that's offered, and returns the one that packs smallest, with its codes.
simd fn cheapest(track: Track) -> (Predictor, List<u32>) {
  claim track.offers(result.0) and result.1 == codes_for(result.0, track)
  claim every other: Predictor {
    if track.offers(other) {
      bitpack.packed_size(result.1) <= bitpack.packed_size(codes_for(other, track))
    }
  }

  var best = Predictor.last_position, best_codes = codes_for(:last_position, track)
  var best_size = bitpack.packed_size(best_codes)
  for predictor in Predictor.all[1..] {
    if not track.offers(predictor) { continue }
    codes = codes_for(predictor, track)
    size = bitpack.packed_size(codes)
    if size < best_size { (best, best_codes, best_size) = (predictor, codes, size) }
  }

  (best, best_codes)
}

inline fn codes_for(predictor: Predictor, track: Track) -> List<u32> {
  // Each code stands for its cell, given the clues that the predictor is meant to use.
  claim result.size == track.cell_counts.size and track.has_codes(predictor, result)

  count = track.cell_counts.size
  var codes = List<u32>()
  codes.reserve_exact(count)
  match predictor {
    :last_position => put_codes(:last_position, track, 0, count, edit codes)
    :steady_motion => {
      // Until two frames have been seen there's no speed.
      moving_from = min(2 * track.frame_size, count)
      put_codes(:last_position, track, 0, moving_from, edit codes)
      put_codes(:steady_motion, track, moving_from, count, edit codes)
    }
    :partner_motion => put_codes(:partner_motion, track, 0, count, edit codes)
    :partner_position => put_codes(:partner_position, track, 0, count, edit codes)
  }

  codes
}

inline fn put_codes(
  predictor: Predictor,
  track: Track,
  start: Size,
  end: Size,
  edit codes: List<u32>,
) {
  proved require codes.size == start <= end, track.has_codes(predictor, codes)
  proved require predictor is not :steady_motion or start == end or start >= 2 * track.frame_size
  claim codes.size == end and track.has_codes(predictor, codes)

  if start == end { return }
  size = end - start
  partner_cells = if predictor.needs_partner { track.partner_cells[..] } else { track.cells[..] }
  second_start = if predictor is :steady_motion { start - track.frame_size } else { start }
  (now, partner_now) = (
    track.cells[track.frame_size + start..][..size],
    partner_cells[track.frame_size + start..][..size],
  )
  (last, partner_last) = (track.cells[start..][..size], partner_cells[start..][..size])
  (second_last, counts) = (track.cells[second_start..][..size], track.cell_counts[start..][..size])
  for i in 0..size {
    invariant codes.size == start + i and track.has_codes(predictor, codes)

    clues = Clues {
      last: last[i],
      second_last: second_last[i],
      partner_now: partner_now[i],
      partner_last: partner_last[i],
    }

    codes.push(to_code(now[i], prediction(predictor, clues, counts[i]), counts[i]))
  }
}

// The cells that an atom's is predicted from: its own in the last two frames, and its partner's in
// this frame and the last.
data Clues { last: Cell, second_last: Cell, partner_now: Cell, partner_last: Cell }

// The cell that a code stands for. One that's too large is refused before it gets here.
spec fn cell_for(predictor: Predictor, clues: Clues, code: u32, cell_count: CellCount) -> Cell {
  claim result < cell_count

  from_code(min(code, u32(cell_count - 1)), prediction(predictor, clues, cell_count), cell_count)
}

inline fn prediction(predictor: Predictor, clues: Clues, cell_count: CellCount) -> Cell {
  claim result < cell_count

  guess = match predictor {
    :last_position => clues.last
    :steady_motion => clues.last + clues.last - clues.second_last
    :partner_motion => clues.last + clues.partner_now - clues.partner_last
    :partner_position => clues.partner_now
  }

  // A guess that's still outside comes from a box that has shrunk a lot, and any cell will do.
  wrap_once(guess, cell_count).clamp(0, cell_count - 1)
}

// What leaves by one side of the box comes back in by the other.
inline fn wrap_once(cell: i32, cell_count: CellCount) -> i32 {
  if cell < 0 { cell + cell_count } else if cell >= cell_count { cell - cell_count } else { cell }
}

// The remainders 0, -1, 1, -2, 2… have the codes 0, 1, 2, 3, 4…
inline fn to_code(cell: Cell, predicted: Cell, cell_count: CellCount) -> u32 {
  require cell < cell_count, predicted < cell_count
  claim result < cell_count
  claim from_code(result, predicted, cell_count) == cell

  // It takes the shorter way around, so a step through a wall costs no more than any other step.
  claim result <= 2 * (cell - predicted).abs()
  claim result <= 2 * (cell_count - (cell - predicted).abs())

  ahead = if cell < predicted { cell - predicted + cell_count } else { cell - predicted }
  behind = cell_count - ahead
  u32(min(2 * ahead, 2 * (behind - 1) + 1))
}

inline fn from_code(code: u32, predicted: Cell, cell_count: CellCount) -> Cell {
  require code < cell_count, predicted < cell_count
  claim result < cell_count

  wrap_once(predicted + remainder_of(code), cell_count)
}

inline fn remainder_of(code: u32) -> i32 { i32(code >> 1) ^ -i32(code & 1) }
