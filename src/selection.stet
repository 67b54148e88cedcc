// Works out which chunks have the atoms that were asked for, and where those will be once decoded.

import ./archive { Range, Unreadable }
import ./chunk { Band, Move }
import ./layout { Bundle }
import ./roster { Roster }
import ./sections { Manifest }

// A band has at most this many atoms, which is enough work to be worth giving to a core.
pub const band_room = 1 << 11

// Some atoms in the order of their lines in a frame: their labels, and their addresses. An address
// is a band's number times `band_room`, plus a position in that band.
pub data Lines { roster: Roster, addresses: List<Size> }

// The chosen atoms are its members, which are numbered in the order of the first frame's rows.
// - `ranges`: the bundles of each band.
// - `atoms`: the members' numbers as atoms, unless all the atoms were chosen.
// - `row_count`: how many rows a whole frame has.
pub type Selection {
  pub readonly ranges: List<Range>,
  pub readonly lines: Lines,
  atoms: List<u32>?,
  row_count: Size,
}

// Chooses every atom, and takes the manifest's labels.
pub fn all(edit manifest: Manifest) -> Selection {
  var addresses = List<Size>.filled(manifest.atom_count, 0)
  ranges = plan_bands(
    manifest.bundles,
    _ => true,
    (bundle, first_address) => {
      for i, atom in bundle.atoms { addresses[atom] = first_address + i }
    },
  )

  lines = Lines { roster: manifest.take_roster(), addresses }
  Selection { ranges, lines, atoms: none, row_count: manifest.atom_count }
}

// Chooses some atoms, which are in order.
pub simd fn some_of(manifest: Manifest, take atoms: List<u32>) -> Selection {
  var is_chosen = List.filled(manifest.atom_count, u8(0))
  var addresses = List<Size>.filled(atoms.size, 0)
  for atom in atoms { is_chosen[atom] = 1 }
  ranges = plan_bands(
    manifest.bundles,
    bundle => bundle.atoms.any(atom => is_chosen[atom] != 0),
    (bundle, first_address) => {
      for i, atom in bundle.atoms {
        if position_of(atom, atoms) is some(member) { addresses[member] = first_address + i }
      }
    },
  )

  lines = Lines { roster: manifest.roster_of(atoms), addresses }
  Selection { ranges, lines, atoms, row_count: manifest.atom_count }
}

// Gathers the wanted bundles into bands, and passes each to `place` with its first atom's address.
inline fn plan_bands(
  bundles: [Bundle],
  is_wanted: fn(Bundle) -> Bool,
  place: fn(Bundle, Size),
) -> List<Range> {
  var ranges = List<Range>(), band_size = 0
  for number, bundle in bundles {
    if not is_wanted(bundle) { continue }
    if ranges.last()?.end != number or band_size + bundle.atoms.size > band_room {
      ranges.push(Range { start: number, end: number })
      band_size = 0
    }

    ranges[ranges.size - 1].end += 1
    place(bundle, (ranges.size - 1) * band_room + band_size)
    band_size += bundle.atoms.size
  }

  ranges
}

pub fn Selection.size(self) -> Size { @lines.addresses.size }

pub inline fn Selection.member_of(self, atom: u32) -> Size? {
  if @atoms is some(atoms) { position_of(atom, atoms) } else { Int(atom) }
}

// Moves on to one of the bands' frames. Returns the members in its order, or none if no atom moved.
// `rows` is empty at first, and then has each member's row.
pub fn Selection.reorder(self, bands: [Band], time: Size, edit rows: List<u32>) -> List<u32>? {
  if bands.all(band => band.moves[time].is_empty()) { return none }
  if rows.is_empty() { rows = @first_rows() }
  for band in bands { @move_members(band.moves[time], edit rows) }
  order_of(rows, @row_count)
}

// Returns the members in the order of their rows. A whole frame has one in each, and needs no sort.
simd fn order_of(rows: [u32], row_count: Size) -> List<u32> {
  require rows.size <= row_count < 1 << 32

  // It's refused unless each member has a row of the frame to itself.
  claim succeeds == every i in 0..rows.size {
    rows[i] < row_count and every other in 0..i { rows[other] != rows[i] }
  }

  // Each member comes once, and after all that have earlier rows.
  claim if succeeds {
    result.size == rows.size and every member in result { member < rows.size }
  }

  claim if succeeds {
    every k in 1..result.size { rows[result[k - 1]] < rows[result[k]] }
  }

  nobody: u32 = 0xffff_ffff
  var order = List.filled(rows.size, nobody)
  for member, row in rows {
    invariant every k in 0..order.size { order[k] == nobody or rows.get(order[k]) == u32(k) }

    // Only members that each get a place of their own can fill them all.
    invariant order.count_of(nobody) >= rows.size - member
    invariant if order.count_of(nobody) == rows.size - member {
      every k in 0..member { order.get(rows[k]) == u32(k) }
    }

    if row >= order.size { break }
    order[row] = u32(member)
  }

  if order.has(nobody) {
    order = List.filled_by(rows.size, member => u32(member))
    order.sort_by_int(member => rows[member])
    is_shared = any k in 1..order.size { rows[order[k - 1]] == rows[order[k]] }
    if is_shared or rows.any(row => row >= row_count) { fail Unreadable.damaged }
  }

  order
}

// Gives each member that has moved its new row. `rows` has one for each member.
inline fn Selection.move_members(self, moves: [Move], edit rows: [u32]) {
  claim every member in 0..rows.size {
    rows[member] == @row_after(moves, member, (old rows)[member])
  }

  for move in moves {
    if @member_of(move.atom) is some(member) { rows[member] = move.row }
  }
}

spec fn Selection.row_after(self, moves: [Move], member: Int, row: u32) -> u32 {
  last = moves.last() else return row
  if @member_of(last.atom) == member {
    last.row
  } else {
    @row_after(moves[..moves.size - 1], member, row)
  }
}

inline fn position_of(atom: u32, atoms: [u32]) -> Size? {
  at = atoms.partition_point(other => other < atom)
  if atoms.get(at) == atom { at } else { none }
}

// Returns each member's row in the first frame.
fn Selection.first_rows(self) -> List<u32> {
  @atoms else List.filled_by(@size(), atom => u32(atom))
}

// Copies these members' lines, so that each frame that has them in this order reads them in order.
pub fn Selection.lines_of(self, members: [u32]) -> Lines {
  claim result.addresses.size == members.size
  claim every i, member in members {
    result.addresses[i] == @lines.addresses[member]
      and result.roster.has_labels_of(i, @lines.roster, member)
  }

  Lines {
    roster: @lines.roster.only(members),
    addresses: members.map(member => @lines.addresses[member]),
  }
}
