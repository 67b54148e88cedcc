// Works out which chunks have the atoms that were asked for, and where those will be once decoded.

import ./archive { Range }
import ./roster { Roster }
import ./sections { Manifest }

// A band has at most this many atoms, which is enough work to be worth giving to a core.
pub const band_room = 1 << 11

// Some atoms in the order of their lines in a frame: their labels, and their slots. A slot is a
// band's number times `band_room`, plus a position in that band.
pub data Lines { roster: Roster, slots: List<Size> }

// The chosen atoms are its members, which are numbered in the order of the first frame's rows.
// - `ranges`: the bundles of each band.
// - `atoms`: the members' numbers as atoms, unless all the atoms were chosen.
pub type Selection {
  pub readonly ranges: List<Range>,
  pub readonly lines: Lines,
  atoms: List<u32>?,
}

// Chooses a molecule's atoms, or all of them.
pub fn of(manifest: Manifest, molecule: Int?) -> Selection {
  (bundles, molecules) = (manifest.layout.bundles, manifest.layout.molecules)
  atoms = molecule.map(wanted => {
    List.filled_by(molecules.size, atom => u32(atom)).filter(atom => molecules[atom] == wanted)
  })

  roster = if atoms is some(members) { manifest.roster.only(members) } else { manifest.roster }
  slots = List<Size>.filled(roster.atom_count(), 0)
  var selection = Selection { ranges: [], lines: Lines { roster, slots }, atoms }, band_size = 0
  for number, bundle in bundles {
    if not bundle.atoms.any(atom => molecule is none or molecules[atom] == molecule) { continue }
    if selection.ranges.last()?.end != number or band_size + bundle.atoms.size > band_room {
      selection.ranges.push(Range { start: number, end: number })
      band_size = 0
    }

    band = selection.ranges.size - 1
    selection.ranges[band].end += 1
    for i, atom in bundle.atoms {
      member = selection.member_of(atom) else continue
      selection.lines.slots[member] = band * band_room + band_size + i
    }

    band_size += bundle.atoms.size
  }

  selection
}

pub fn Selection.size(self) -> Size { @lines.slots.size }

pub inline fn Selection.member_of(self, atom: u32) -> Size? {
  atoms = @atoms else return Int(atom)
  member = atoms.partition_point(other => other < atom)
  if atoms.get(member) == atom { member } else { none }
}

// Returns each member's row in the first frame.
pub fn Selection.first_rows(self) -> List<u32> {
  @atoms else List.filled_by(@size(), atom => u32(atom))
}

// Copies these members' lines, so that each frame that has them in this order reads them in order.
pub fn Selection.lines_of(self, members: [u32]) -> Lines {
  Lines { roster: @lines.roster.only(members), slots: members.map(member => @lines.slots[member]) }
}
