// Works out a group's cells from its codes, a frame at a time.

part of predict

type Row = [Cell; row_room]
type Sums = [i32; row_room]

// The cells of some atoms in the latest three frames, with a row for each axis of each.
// `sums` is scratch space.
pub type Recent {
  frames: [[Row; 3]; 3] = [[[0; row_room]; 3]; 3],
  sums: [Sums; 3] = [[0; row_room]; 3],
}

pub fn Recent.new() -> Recent {
  claim every coding: Coding { result.is_before(0, coding) }

  Recent {}
}

pub inline fn Recent.row(self, time: Size, axis: Size) -> [Cell] {
  require axis < 3

  @frames[place_of(time)][axis]
}

// The frame before the first is in the last place, which is still all zeros then.
inline fn place_of(time: Int) -> Size {
  require -1 <= time <= 1 << 56
  claim result == time.floor_mod(3)

  (time + 3) % 3
}

// Until two frames have been seen there's no speed, so the last one stands for both.
inline fn second_last(time: Size) -> Int {
  if time < 2 { time - 1 } else { time - 2 }
}

spec fn Recent.cell(self, time: Int, axis: Int, atom: Int) -> Cell {
  if 0 <= axis < 3 and 0 <= atom < row_room { @frames[time.floor_mod(3)][axis][atom] } else { 0 }
}

// The cell that a code stands for, given the atom's earlier cells and its partner's.
spec fn Recent.decoded(
  self,
  predictor: Predictor,
  time: Size,
  axis: Int,
  atom: Int,
  partner: Int,
  code: u32,
  cell_count: CellCount,
) -> Cell {
  clues = Clues {
    last: @cell(time - 1, axis, atom),
    second_last: @cell(second_last(time), axis, atom),
    partner_now: if partner < atom { @cell(time, axis, partner) } else { 0 },
    partner_last: @cell(time - 1, axis, partner),
  }

  cell_for(predictor, clues, code, cell_count)
}

// Along one axis, a group's first atoms have the cells that their codes stand for.
spec fn Recent.follows(
  self,
  predictor: Predictor,
  time: Size,
  axis: Int,
  group: Group,
  codes: [u32],
  cell_count: CellCount,
  count: Int,
) -> Bool {
  every i in 0..count {
    (atom, code) = (group.start + i, codes.get(axis * group.size + i) else 0)
    @cell(time, axis, atom)
      == @decoded(predictor, time, axis, atom, group.partner(i), code, cell_count)
  }
}

// The other frames are as they were, and so are the atoms before `start` in this one.
spec fn Recent.keeps(self, before: Recent, time: Int, start: Int) -> Bool {
  (every place in 0..3 {
    place == time.floor_mod(3) or @frames[place] == before.frames[place]
  })
    and every axis in 0..3 {
      every atom in 0..start { @cell(time, axis, atom) == before.cell(time, axis, atom) }
    }
}

// The group's codes, and the cells of the atoms before it, are in the box.
spec fn Recent.is_ready(
  self,
  time: Int,
  group: Group,
  codes: [u32],
  cell_counts: [CellCount],
) -> Bool {
  cell_counts.size == 3 and group.is_in_order() and every axis in 0..3 {
    (every atom in 0..Int(group.start) { @cell(time, axis, atom) < cell_counts[axis] })
      and every i in 0..Int(group.size) {
        (codes.get(axis * group.size + i) else 0) < cell_counts[axis]
      }
  }
}

// Works out a group's cells in the next frame, which has to be done for earlier groups first.
// `codes` begins with that frame's.
simd fn Recent.advance(
  edit self,
  predictor: Predictor,
  time: Size,
  group: Group,
  codes: [u32],
  cell_counts: [CellCount],
) {
  require cell_counts.size == 3
  proved require group.offers(predictor), @is_ready(time, group, codes, cell_counts)

  // Whichever way they're worked out, they're what `from_code` gives.
  claim every axis in 0..3 {
    @follows(predictor, time, axis, group, codes, cell_counts[axis], group.size)
  }

  claim @keeps(old self, time, group.start)

  match predictor {
    :last_position => @advance_alone(:last_position, time, group, codes, cell_counts)
    :steady_motion => @advance_alone(:steady_motion, time, group, codes, cell_counts)
    :partner_motion | :partner_position => {
      if not @advance_by_sums(predictor, time, group, codes, cell_counts) {
        @advance_in_turn(predictor, time, group, codes, cell_counts)
      }
    }
  }
}

// For atoms that don't depend on each other.
inline fn Recent.advance_alone(
  edit self,
  predictor: Predictor,
  time: Size,
  group: Group,
  codes: [u32],
  cell_counts: [CellCount],
) {
  proved require not predictor.needs_partner, cell_counts.size == 3, group.is_in_order()
  claim every axis in 0..3 {
    @follows(predictor, time, axis, group, codes, cell_counts[axis], group.size)
  }

  claim @keeps(old self, time, group.start)

  for axis, cell_count in cell_counts {
    invariant every done in 0..axis {
      @follows(predictor, time, done, group, codes, cell_counts[done], group.size)
    }

    @advance_row(predictor, time, axis, group, codes, cell_count)
  }
}

// Only one row has changed, and only from `start` on.
spec fn Recent.differs_in_row(self, before: Recent, time: Int, axis: Int, start: Int) -> Bool {
  @keeps(before, time, start) and every other in 0..3 {
    other == axis or @frames[time.floor_mod(3)][other] == before.frames[time.floor_mod(3)][other]
  }
}

inline fn Recent.advance_row(
  edit self,
  predictor: Predictor,
  time: Size,
  axis: Size,
  group: Group,
  codes: [u32],
  cell_count: CellCount,
) {
  proved require not predictor.needs_partner, axis < 3, group.is_in_order()
  claim @follows(predictor, time, axis, group, codes, cell_count, group.size)
  claim @differs_in_row(old self, time, axis, group.start)

  (now, last, second) = (place_of(time), place_of(time - 1), place_of(second_last(time)))
  for first in 0..Int(group.size) by lanes {
    invariant @differs_in_row(old self, time, axis, group.start)
    invariant every i in 0..min(first, group.size) {
      clues = Clues {
        last: (old self).frames[last][axis][group.start + i],
        second_last: (old self).frames[second][axis][group.start + i],
        partner_now: 0,
        partner_last: 0,
      }

      @frames[now][axis][group.start + i]
        == cell_for(predictor, clues, codes.get(axis * group.size + i) else 0, cell_count)
    }

    at = group.start + first
    cells = cells_alone(
      predictor,
      @frames[last][axis][at..][..lanes],
      @frames[second][axis][at..][..lanes],
      codes[axis * group.size + first..][..lanes],
      cell_count,
    )

    @frames[now][axis][at..][..lanes].copy_from(cells)
  }
}

inline fn cells_alone(
  predictor: Predictor,
  lasts: [Cell],
  second_lasts: [Cell],
  codes: [u32],
  cell_count: CellCount,
) -> [Cell; lanes] {
  require lasts.size == lanes, second_lasts.size == lanes, codes.size == lanes
  claim every k in 0..lanes {
    clues = Clues { last: lasts[k], second_last: second_lasts[k], partner_now: 0, partner_last: 0 }
    result[k] == cell_for(predictor, clues, codes[k], cell_count)
  }

  var cells: [Cell; lanes] = [0; lanes]
  for k in 0..lanes {
    clues = Clues { last: lasts[k], second_last: second_lasts[k], partner_now: 0, partner_last: 0 }

    // Only a spare lane, whose cell is never used, can have a code that's too large.
    code = min(codes[k], u32(cell_count - 1))
    cells[k] = from_code(code, prediction(predictor, clues, cell_count), cell_count)
  }

  cells
}

// With fewer cells than this around the box, no sum that's believed can have overflowed.
const summable_cells = 1 << 23

// For atoms that wait for their partners. Around the box, an atom's motion (or its position) is its
// partner's plus its remainder. So only that sum is done in turn, and the wrapping is done
// afterward in vectors. Returns false if that may differ from `advance_in_turn`, which is when the
// box has shrunk past an atom's last cell, or a sum is more than one box away.
inline fn Recent.advance_by_sums(
  edit self,
  predictor: Predictor,
  time: Size,
  group: Group,
  codes: [u32],
  cell_counts: [CellCount],
) -> Bool {
  proved require predictor.needs_partner,
    group.offers(predictor),
    @is_ready(time, group, codes, cell_counts)
  claim if result {
    every axis in 0..3 {
      @follows(predictor, time, axis, group, codes, cell_counts[axis], group.size)
    }
  }

  claim @keeps(old self, time, group.start)

  if cell_counts.any(count => count >= summable_cells) { return false }
  (now, last) = (place_of(time), place_of(time - 1))
  last_mask: i32 = if predictor is :partner_motion { -1 } else { 0 }
  for axis in 0..3 {
    invariant every done in 0..axis {
      are_begun(@sums[done], @frames[now][done], @frames[last][done], last_mask, group, codes, done)
    }

    begin_sums(
      @frames[now][axis],
      @frames[last][axis],
      last_mask,
      group,
      codes,
      axis,
      edit @sums[axis],
    )
  }

  spec begun = @sums
  add_partners(group, edit @sums)
  spec added = @sums
  end = Int(group.start) + group.size
  var doubts = [i32(0); lanes]
  for axis, cell_count in cell_counts {
    invariant every place in 0..3 { place == now or @frames[place] == (old self).frames[place] }
    invariant every done in 0..axis {
      are_wrapped(
        @frames[now][done],
        @frames[last][done],
        last_mask,
        added[done],
        cell_counts[done],
        end,
        doubts == [0; lanes],
      )
    }

    @wrap_sums(now, last, axis, last_mask, end, cell_count, edit doubts)
  }

  var any_doubt = i32(0)
  for k in 0..lanes {
    invariant (any_doubt == 0) == every done in 0..k { doubts[done] == 0 }

    any_doubt |= doubts[k]
  }

  prove every axis in 0..3 {
    (every atom in 0..Int(group.start) {
      @cell(time, axis, atom) == (old self).cell(time, axis, atom)
    })
      and if any_doubt == 0 {
        @follows(predictor, time, axis, group, codes, cell_counts[axis], group.size)
      }
  } by {
    sums_follow(
      self,
      old self,
      predictor,
      time,
      axis,
      group,
      codes,
      cell_counts[axis],
      begun[axis],
      added[axis],
      any_doubt == 0,
    )
  }

  any_doubt == 0
}

// The sums begin as the motion (or position) of each earlier atom, and each one's own remainder.
inline fn begin_sums(
  nows: Row,
  lasts: Row,
  last_mask: i32,
  group: Group,
  codes: [u32],
  axis: Size,
  edit sums: Sums,
) {
  proved require group.is_in_order(), last_mask is 0 | -1
  claim are_begun(sums, nows, lasts, last_mask, group, codes, axis)

  start = Int(group.start)
  for first in 0..start by lanes {
    invariant every atom in 0..min(first, start) {
      sums[atom] == nows[atom] - (lasts[atom] & last_mask)
    }

    var row = [i32(0); lanes]
    for k in 0..lanes { row[k] = nows[first + k] - (lasts[first + k] & last_mask) }
    sums[first..][..lanes].copy_from(row)
  }

  for first in 0..Int(group.size) by lanes {
    invariant every i in 0..min(first, group.size) {
      sums[start + i] == remainder_of(codes.get(axis * group.size + i) else 0)
    }

    own_codes = codes[axis * group.size + first..][..lanes]
    var row = [i32(0); lanes]
    for k in 0..lanes { row[k] = remainder_of(own_codes[k]) }
    sums[start + first..][..lanes].copy_from(row)
  }
}

inline fn add_partners(group: Group, edit sums: [Sums; 3]) {
  proved require group.is_in_order()
  claim every axis in 0..3 {
    are_added(sums[axis], (old sums)[axis], group, group.partners.size)
  }

  for i, partner in group.partners {
    (atom, from) = (Int(group.start + u8(i)), Int(partner))
    sums[0][atom] = sums[0][atom] +% sums[0][from]
    sums[1][atom] = sums[1][atom] +% sums[1][from]
    sums[2][atom] = sums[2][atom] +% sums[2][from]
  }
}

// Sets one axis's cells from its sums, and marks the lanes that had a doubtful one.
inline fn Recent.wrap_sums(
  edit self,
  now: Size,
  last: Size,
  axis: Size,
  last_mask: i32,
  end: Size,
  cell_count: CellCount,
  edit doubts: [i32; lanes],
) {
  proved require now < 3, last < 3, now != last, axis < 3, end <= max_bundle_size
  claim @sums == old @sums,
    every place in 0..3 { place == now or @frames[place] == (old self).frames[place] }
  claim every other in 0..3 {
    other == axis or @frames[now][other] == (old self).frames[now][other]
  }

  claim if doubts == [0; lanes] { old doubts == [0; lanes] }
  claim are_wrapped(
    @frames[now][axis],
    @frames[last][axis],
    last_mask,
    @sums[axis],
    cell_count,
    end,
    doubts == [0; lanes],
  )

  for first in 0..end by lanes {
    cells = wrap_lanes(
      @frames[last][axis][first..][..lanes],
      last_mask,
      @sums[axis][first..][..lanes],
      cell_count,
      i32(end - first),
      edit doubts,
    )
    @frames[now][axis][first..][..lanes].copy_from(cells)
  }
}

inline fn wrap_lanes(
  lasts: [Cell],
  last_mask: i32,
  sums: [i32],
  cell_count: CellCount,
  spare_from: i32,
  edit doubts: [i32; lanes],
) -> [Cell; lanes] {
  require lasts.size == lanes, sums.size == lanes
  claim every k in 0..lanes {
    result[k] == summed_cell(lasts[k] & last_mask, sums[k], cell_count)
  }

  claim if doubts == [0; lanes] {
    old doubts == [0; lanes] and every k in 0..lanes {
      k >= spare_from or is_sure(lasts[k] & last_mask, sums[k], cell_count)
    }
  }

  var cells: [Cell; lanes] = [0; lanes]
  for k in 0..lanes {
    invariant every i in 0..lanes {
      if doubts[i] == 0 {
        (old doubts)[i] == 0
          and (i >= k or i >= spare_from or is_sure(lasts[i] & last_mask, sums[i], cell_count))
      }
    }

    before = lasts[k] & last_mask
    wrapped = wrap_once(before +% sums[k], cell_count)
    cells[k] = wrapped.clamp(0, cell_count - 1)
    is_doubtful = (cells[k] != wrapped) | (before >= cell_count)
    doubts[k] |= if is_doubtful & (i32(k) < spare_from) { 1 } else { 0 }
  }

  cells
}

fn Recent.advance_in_turn(
  edit self,
  predictor: Predictor,
  time: Size,
  group: Group,
  codes: [u32],
  cell_counts: [CellCount],
) {
  proved require predictor.needs_partner,
    group.offers(predictor),
    cell_counts.size == 3,
    group.is_in_order()
  claim every axis in 0..3 {
    @follows(predictor, time, axis, group, codes, cell_counts[axis], group.size)
  }

  claim @keeps(old self, time, group.start)

  for axis, cell_count in cell_counts {
    invariant every done in 0..axis {
      @follows(predictor, time, done, group, codes, cell_counts[done], group.size)
    }

    @follow_partners(predictor, time, axis, group, codes, cell_count)
  }
}

inline fn Recent.follow_partners(
  edit self,
  predictor: Predictor,
  time: Size,
  axis: Size,
  group: Group,
  codes: [u32],
  cell_count: CellCount,
) {
  proved require predictor.needs_partner, group.offers(predictor), axis < 3, group.is_in_order()
  claim @follows(predictor, time, axis, group, codes, cell_count, group.size)
  claim @differs_in_row(old self, time, axis, group.start)

  (now, last) = (place_of(time), place_of(time - 1))
  for i, partner in group.partners {
    invariant @follows(predictor, time, axis, group, codes, cell_count, i)

    atom = group.start + i
    clues = Clues {
      last: @frames[last][axis][atom],
      second_last: 0,
      partner_now: @frames[now][axis][partner],
      partner_last: @frames[last][axis][partner],
    }

    predicted = prediction(predictor, clues, cell_count)
    @frames[now][axis][atom] = from_code(codes[axis * group.size + i], predicted, cell_count)
  }
}
