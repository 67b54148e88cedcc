// Why adding remainders up, and wrapping afterward, gives the cells that following each partner
// does.

part of predict

spec fn are_begun(
  sums: Sums,
  nows: Row,
  lasts: Row,
  last_mask: i32,
  group: Group,
  codes: [u32],
  axis: Int,
) -> Bool {
  group.is_in_order()
    and (every atom in 0..Int(group.start) { sums[atom] == nows[atom] - (lasts[atom] & last_mask) })
    and every i in 0..Int(group.size) {
      sums[group.start + i] == remainder_of(codes.get(axis * group.size + i) else 0)
    }
}

// The group's first atoms have had their partners' sums added to their own.
spec fn are_added(sums: Sums, begun: Sums, group: Group, count: Int) -> Bool {
  group.is_in_order()
    and count <= group.partners.size
    and (every atom in 0..row_room {
      group.start <= atom < group.start + count or sums[atom] == begun[atom]
    })
    and every i in 0..count {
      sums[group.start + i] == begun[group.start + i] +% sums[group.partners[i]]
    }
}

spec fn are_wrapped(
  nows: Row,
  lasts: Row,
  last_mask: i32,
  sums: Sums,
  cell_count: CellCount,
  end: Int,
  has_no_doubt: Bool,
) -> Bool {
  end <= row_room and every atom in 0..end {
    nows[atom] == summed_cell(lasts[atom] & last_mask, sums[atom], cell_count)
      and if has_no_doubt { is_sure(lasts[atom] & last_mask, sums[atom], cell_count) }
  }
}

spec fn summed_cell(before: i32, sum: i32, cell_count: CellCount) -> Cell {
  wrap_once(before +% sum, cell_count).clamp(0, cell_count - 1)
}

spec fn is_sure(before: i32, sum: i32, cell_count: CellCount) -> Bool {
  before < cell_count and 0 <= wrap_once(before +% sum, cell_count) < cell_count
}

// One atom, whose partner's sum is `sum`.
proof fn sum_follows(
  predictor: Predictor,
  clues: Clues,
  code: u32,
  cell_count: CellCount,
  sum: i32,
) {
  require predictor.needs_partner, code < cell_count < summable_cells

  spec last_mask = i32(if predictor is :partner_motion { -1 } else { 0 })
  spec (before, partner_before) = (clues.last & last_mask, clues.partner_last & last_mask)

  require is_sure(partner_before, sum, cell_count),
    is_sure(before, remainder_of(code) +% sum, cell_count)
  require clues.partner_now == summed_cell(partner_before, sum, cell_count)

  claim summed_cell(before, remainder_of(code) +% sum, cell_count)
    == cell_for(predictor, clues, code, cell_count)

  prove before == if predictor is :partner_motion { clues.last } else { 0 }
  prove partner_before == if predictor is :partner_motion { clues.partner_last } else { 0 }
  remainder = remainder_of(code)
  prove -cell_count <= 2 * remainder < cell_count
  prove -2 * cell_count < sum < 2 * cell_count
  prove partner_before +% sum == partner_before + sum
  prove before +% (remainder +% sum) == before + remainder + sum
}

proof fn sums_follow(
  after: Recent,
  before: Recent,
  predictor: Predictor,
  time: Size,
  axis: Int,
  group: Group,
  codes: [u32],
  cell_count: CellCount,
  begun: Sums,
  added: Sums,
  has_no_doubt: Bool,
) {
  require 0 <= axis < 3,
    predictor.needs_partner,
    group.offers(predictor),
    cell_count < summable_cells

  spec last_mask = i32(if predictor is :partner_motion { -1 } else { 0 })
  spec (nows, lasts) =
    (after.frames[time.floor_mod(3)][axis], after.frames[(time - 1).floor_mod(3)][axis])

  require every atom in 0..Int(group.start) { before.cell(time, axis, atom) < cell_count }
  require every i in 0..Int(group.size) { (codes.get(axis * group.size + i) else 0) < cell_count }
  require are_begun(
    begun,
    before.frames[time.floor_mod(3)][axis],
    lasts,
    last_mask,
    group,
    codes,
    axis,
  )
  require are_added(added, begun, group, group.partners.size)
  require are_wrapped(
    nows,
    lasts,
    last_mask,
    added,
    cell_count,
    group.start + group.size,
    has_no_doubt,
  )

  claim every atom in 0..Int(group.start) {
    after.cell(time, axis, atom) == before.cell(time, axis, atom)
  }

  claim if has_no_doubt {
    after.follows(predictor, time, axis, group, codes, cell_count, group.size)
  }

  if has_no_doubt {
    prove every i in 0..Int(group.size) {
      after.cell(time, axis, group.start + i) == after.decoded(
        predictor,
        time,
        axis,
        group.start + i,
        group.partner(i),
        codes.get(axis * group.size + i) else 0,
        cell_count,
      )
    } by {
      (atom, partner, code) =
        (group.start + i, Int(group.partners[i]), codes.get(axis * group.size + i) else 0)
      clues = Clues {
        last: lasts[atom],
        second_last: after.cell(second_last(time), axis, atom),
        partner_now: nows[partner],
        partner_last: lasts[partner],
      }

      sum_follows(predictor, clues, code, cell_count, added[partner])
    }
  }
}
