// Works out which chunks have the atoms that were asked for, and where those will be once decoded.

import ./archive { Range }
import ./roster { Roster }
import ./sections { Manifest }

// A band has at most this many atoms, which is enough work to be worth giving to a core.
pub const band_room = 1 << 11

// The chosen atoms are its members, which are numbered in the order of the first frame's rows.
// - `ranges`: the bundles of each band.
// - `slots`: for each member, its band's number times `band_room`, plus its position in that band.
// - `roster`: the members' labels.
// - `atoms`: the members' numbers as atoms, unless all the atoms were chosen.
pub type Selection {
  pub readonly ranges: List<Range>,
  pub readonly slots: List<Size>,
  pub readonly roster: Roster,
  atoms: List<u32>?,
}

// Chooses a molecule's atoms, or all of them.
pub fn of(manifest: Manifest, molecule: Int?) -> Selection {
  (bundles, molecules) = (manifest.layout.bundles, manifest.layout.molecules)
  var selection = Selection { ranges: [], slots: [], roster: manifest.roster, atoms: none }
  if molecule is some(wanted) {
    atoms =
      List.filled_by(molecules.size, atom => u32(atom)).filter(atom => molecules[atom] == wanted)
    selection.roster = manifest.roster.only(atoms)
    selection.atoms = atoms
  }

  selection.slots = List.filled(selection.roster.atom_count(), 0)
  var band_size = 0
  for number, bundle in bundles {
    if not bundle.atoms.any(atom => molecule is none or molecules[atom] == molecule) { continue }
    if selection.ranges.last()?.end != number or band_size + bundle.atoms.size > band_room {
      selection.ranges.push(Range { start: number, end: number })
      band_size = 0
    }

    band = selection.ranges.size - 1
    selection.ranges[band].end += 1
    for i, atom in bundle.atoms {
      member = selection.member_of(atom) else continue
      selection.slots[member] = band * band_room + band_size + i
    }

    band_size += bundle.atoms.size
  }

  selection
}

pub inline fn Selection.member_of(self, atom: u32) -> Size? {
  atoms = @atoms else return Int(atom)
  member = atoms.partition_point(other => other < atom)
  if atoms.get(member) == atom { member } else { none }
}

// Returns each member's row in the first frame.
pub fn Selection.first_rows(self) -> List<u32> {
  @atoms else List.filled_by(@slots.size, atom => u32(atom))
}
