// Decides which atoms are stored together, and which bonded partner each one is predicted from.

import ./predict { Group }

pub const max_bundle_size = 128

// Two atoms, by their numbers.
pub data Bond { first: u32, second: u32 }

// Atoms that are stored together, and can be read without any others. Those with no partner come
// first. `partners` has the rest's, as positions in `atoms`, and each is before its own atom.
pub data Bundle { atoms: List<u32>, partners: List<u8> }
  where partners.size < atoms.size <= max_bundle_size,
    every i in 0..partners.size { partners[i] < atoms.size - partners.size + i }

// `molecules` has each atom's molecule. Every atom is in exactly one bundle.
pub data Layout { molecules: List<Int>, bundles: List<Bundle> }

// Returns none if those don't make a bundle.
pub fn Bundle.of(take atoms: List<u32>, take partners: List<u8>) -> Bundle? {
  free_count = atoms.size - partners.size
  if free_count < 1 or atoms.size > max_bundle_size { return none }
  if not (every i in 0..partners.size { partners[i] < free_count + i }) { return none }
  Bundle { atoms, partners }
}

// The atoms with no partner are one group, and those with one are another.
pub fn Bundle.groups(self) -> List<Group> {
  free = Group { start: 0, size: u8(@atoms.size - @partners.size) }
  if @partners.is_empty() { return [free] }
  [free, Group { start: free.size, size: u8(@partners.size), partners: @partners }]
}

// A molecule is only split if it's larger than a bundle, so reading one touches few bundles.
pub fn plan(take molecules: List<Int>, bonds: [Bond]) -> Layout {
  var atoms_by_molecule = Map<Int, List<u32>>()
  for atom, molecule in molecules {
    atoms_by_molecule.get_or_insert(molecule, []).push(u32(atom))
  }

  inner_bonds = bonds.filter(bond => molecules[bond.first] == molecules[bond.second])
  var walker = Walker.new(molecules.size, inner_bonds)
  var bundles = List<Bundle>(), visits = List<Visit>()
  for _, atoms in atoms_by_molecule {
    if visits.size + atoms.size > max_bundle_size { finish_bundle(edit visits, edit bundles) }
    for start in atoms {
      walker.walk(start, visit => {
        if visits.size == max_bundle_size { finish_bundle(edit visits, edit bundles) }
        visits.push(visit)
      })
    }
  }

  finish_bundle(edit visits, edit bundles)
  Layout { molecules, bundles }
}

// Returns a molecule for each atom, for a dump that doesn't name them. Atoms that bonds connect are
// one molecule, and molecules are numbered from 1, in the order of their first atoms.
pub fn molecules_from_bonds(atom_count: Size, bonds: [Bond]) -> List<Int> {
  var molecules = List.filled(atom_count, 0), walker = Walker.new(atom_count, bonds), count = 0
  for start in 0..atom_count {
    walker.walk(u32(start), visit => {
      if visit.from is none { count += 1 }
      molecules[visit.atom] = count
    })
  }

  molecules
}

// Moves the visited atoms into a bundle. One that was reached from another bundle has no partner.
fn finish_bundle(edit visits: List<Visit>, edit bundles: List<Bundle>) {
  if visits.is_empty() { return }

  var free = List<u32>(), bonded = List<u32>(), partners = List<u32>()
  for visit in visits {
    if visit.from is some(partner) and (bonded.has(partner) or free.has(partner)) {
      bonded.push(visit.atom)
      partners.push(partner)
    } else {
      free.push(visit.atom)
    }
  }

  atoms = free + bonded
  positions = partners.map(partner => u8(atoms.find(partner) else panic("it was just found")))
  bundles.push(Bundle { atoms, partners: positions })
  visits.clear()
}

// An atom, and the one whose bond led to it.
data Visit { atom: u32, from: u32? }

type Walker { neighbors: List<List<u32>>, is_visited: List<Bool> }

fn Walker.new(atom_count: Size, bonds: [Bond]) -> Walker {
  var neighbors = List.filled(atom_count, List<u32>())
  for bond in bonds {
    neighbors[bond.first].push(bond.second)
    neighbors[bond.second].push(bond.first)
  }

  Walker { neighbors, is_visited: List.filled(atom_count, false) }
}

// Visits the atoms that bonds connect to `start`, unless it's been visited. All of an atom's
// neighbors come together, and then the walk goes deeper, which keeps most atoms near their
// partners.
fn Walker.walk(edit self, start: u32, visit: fn(Visit)) {
  if @is_visited[start] { return }
  @is_visited[start] = true
  visit(Visit { atom: start, from: none })

  var waiting: List<u32> = [start]
  while waiting.pop() is some(from) {
    for atom in @neighbors[from] {
      if @is_visited[atom] { continue }
      @is_visited[atom] = true
      visit(Visit { atom, from })
      waiting.push(atom)
    }
  }
}
