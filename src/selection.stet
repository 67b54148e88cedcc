// Works out which chunks have the atoms that were asked for, and where those will be once decoded.

import ./archive { Range }
import ./chunk { Move }
import ./layout { Bundle }
import ./roster { Roster }
import ./sections { Manifest }

// A band has at most this many atoms, which is enough work to be worth giving to a core.
pub const band_room = 1 << 11

// Some atoms in the order of their lines in a frame: their labels, and their slots. A slot is a
// band's number times `band_room`, plus a position in that band.
pub data Lines { roster: Roster, slots: List<Size> }

// The chosen atoms are its members, which are numbered in the order of the first frame's rows.
// - `ranges`: the bundles of each band.
// - `atoms`: the members' numbers as atoms, unless all the atoms were chosen.
pub type Selection {
  pub readonly ranges: List<Range>,
  pub readonly lines: Lines,
  atoms: List<u32>?,
}

// Chooses every atom, and takes the manifest's labels.
pub fn all(edit manifest: Manifest) -> Selection {
  var slots = List<Size>.filled(manifest.atom_count, 0)
  ranges = plan_bands(
    manifest.bundles,
    _ => true,
    (bundle, first_slot) => {
      for i, atom in bundle.atoms { slots[atom] = first_slot + i }
    },
  )

  Selection { ranges, lines: Lines { roster: manifest.take_roster(), slots }, atoms: none }
}

// Chooses some atoms, which are in order.
pub simd fn some_of(manifest: Manifest, take atoms: List<u32>) -> Selection {
  var is_chosen = List.filled(manifest.atom_count, u8(0)), slots = List<Size>.filled(atoms.size, 0)
  for atom in atoms { is_chosen[atom] = 1 }
  ranges = plan_bands(
    manifest.bundles,
    bundle => bundle.atoms.any(atom => is_chosen[atom] != 0),
    (bundle, first_slot) => {
      for i, atom in bundle.atoms {
        if position_of(atom, atoms) is some(member) { slots[member] = first_slot + i }
      }
    },
  )

  Selection { ranges, lines: Lines { roster: manifest.roster_of(atoms), slots }, atoms }
}

// Returns bands that cover all the bundles.
pub fn all_ranges(manifest: Manifest) -> List<Range> {
  plan_bands(manifest.bundles, _ => true, (_, _) => {})
}

// Gathers the wanted bundles into bands, and passes each to `place` with its first atom's slot.
inline fn plan_bands(
  bundles: [Bundle],
  is_wanted: fn(Bundle) -> Bool,
  place: fn(Bundle, Size),
) -> List<Range> {
  var ranges = List<Range>(), band_size = 0
  for number, bundle in bundles {
    if not is_wanted(bundle) { continue }
    if ranges.last()?.end != number or band_size + bundle.atoms.size > band_room {
      ranges.push(Range { start: number, end: number })
      band_size = 0
    }

    ranges[ranges.size - 1].end += 1
    place(bundle, (ranges.size - 1) * band_room + band_size)
    band_size += bundle.atoms.size
  }

  ranges
}

pub fn Selection.size(self) -> Size { @lines.slots.size }

pub inline fn Selection.member_of(self, atom: u32) -> Size? {
  if @atoms is some(atoms) { position_of(atom, atoms) } else { Int(atom) }
}

// Gives each member that has moved its new row. `rows` has one for each member.
pub inline fn Selection.move_members(self, moves: [Move], edit rows: [u32]) {
  claim every member in 0..rows.size {
    rows[member] == @row_after(moves, member, (old rows)[member])
  }

  for move in moves {
    if @member_of(move.atom) is some(member) { rows[member] = move.row }
  }
}

spec fn Selection.row_after(self, moves: [Move], member: Int, row: u32) -> u32 {
  last = moves.last() else return row
  if @member_of(last.atom) == member {
    last.row
  } else {
    @row_after(moves[..moves.size - 1], member, row)
  }
}

inline fn position_of(atom: u32, atoms: [u32]) -> Size? {
  at = atoms.partition_point(other => other < atom)
  if atoms.get(at) == atom { at } else { none }
}

// Returns each member's row in the first frame.
pub fn Selection.first_rows(self) -> List<u32> {
  @atoms else List.filled_by(@size(), atom => u32(atom))
}

// Copies these members' lines, so that each frame that has them in this order reads them in order.
pub fn Selection.lines_of(self, members: [u32]) -> Lines {
  claim result.slots.size == members.size
  claim every i, member in members {
    result.slots[i] == @lines.slots[member]
      and result.roster.has_labels_of(i, @lines.roster, member)
  }

  Lines { roster: @lines.roster.only(members), slots: members.map(member => @lines.slots[member]) }
}
