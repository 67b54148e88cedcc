// Decides which atoms are stored together, and which bonded partner each one is predicted from.

import ./predict { Group, Groups }

pub const max_bundle_size = 128

// Two atoms, by their numbers.
pub data Bond { first: u32, second: u32 }

// Atoms that are stored together, and can be read without any others. Those with no partner come
// first. `partners` has the rest's, as positions in `atoms`, and each is before its own atom.
pub data Bundle { atoms: List<u32>, partners: List<u8> }
  where partners.size < atoms.size <= max_bundle_size,
    every i in 0..partners.size { partners[i] < atoms.size - partners.size + i }

// `molecules` has each atom's molecule. Every atom is in exactly one bundle.
pub data Layout { molecules: List<Int>, bundles: List<Bundle> }

// Returns none if those don't make a bundle.
pub fn Bundle.of(take atoms: List<u32>, take partners: List<u8>) -> Bundle? {
  claim if result is some(bundle) { bundle.atoms == old atoms }

  free_count = atoms.size - partners.size
  if free_count < 1 or atoms.size > max_bundle_size { return none }
  if not (every i in 0..partners.size { partners[i] < free_count + i }) { return none }
  Bundle { atoms, partners }
}

// The atoms with no partner are one group, and those with one are another.
pub fn Bundle.groups(self) -> Groups {
  claim result.are_valid() and result.size() == @atoms.size

  free = Group { start: 0, size: u8(@atoms.size - @partners.size) }
  Groups { free, bonded: Group { start: free.size, size: u8(@partners.size), partners: @partners } }
}

// How many times an atom is in some bundles.
pub spec fn times_in(bundles: [Bundle], atom: u32) -> Int {
  bundles.sum(bundle => bundle.atoms.count_of(atom))
}

// A molecule is only split if it's larger than a bundle, so reading one touches few bundles.
pub fn plan(take molecules: List<Int>, bonds: [Bond]) -> Layout {
  // Every atom is in exactly one bundle, and nothing else is in any.
  claim every atom: u32 {
    times_in(result.bundles, atom) == Int(atom < (old molecules).size)
  }

  // Molecules go in the order of their first atoms.
  var first_atoms = Map<Int, u32>()
  ranks =
    List.filled_by(molecules.size, atom => first_atoms.get_or_insert(molecules[atom], u32(atom)))
  var by_molecule = List.filled_by(molecules.size, atom => u32(atom))

  by_molecule.sort_by_int(atom => ranks[atom])

  inner_bonds = bonds.filter(bond => molecules[bond.first] == molecules[bond.second])
  var walker = Walker.new(molecules.size, inner_bonds)
  var bundles = List<Bundle>(), visits = List<Visit>(), found = List<Visit>(), end: Size = 0
  for i, start in by_molecule {
    invariant every k in 0..i { walker.has_visited(by_molecule[k]) }
    invariant every atom: u32 {
      times_in(bundles, atom) + visits_to(visits, atom) == Int(walker.has_visited(atom))
    }

    if i == end {
      while end < by_molecule.size and ranks[by_molecule[end]] == ranks[start] { end += 1 }
      if visits.size + end - i > max_bundle_size { finish_bundle(edit visits, edit bundles) }
    }

    walker.walk(start, edit found)
    add_visits(found, edit visits, edit bundles)
  }

  finish_bundle(edit visits, edit bundles)
  Layout { molecules, bundles }
}

// Returns a molecule for each atom, for a dump that doesn't name them. Atoms that bonds connect are
// one molecule, and molecules are numbered from 1, in the order of their first atoms.
pub fn molecules_from_bonds(atom_count: Size, bonds: [Bond]) -> List<Int> {
  var molecules = List.filled(atom_count, 0), walker = Walker.new(atom_count, bonds), count = 0
  var found = List<Visit>()
  for start in 0..atom_count {
    walker.walk(u32(start), edit found)
    if not found.is_empty() { count += 1 }
    for visit in found { molecules[visit.atom] = count }
  }

  molecules
}

spec fn visits_to(visits: [Visit], atom: u32) -> Int { visits.count(visit => visit.atom == atom) }

// `visits` has the atoms that are waiting to be made into a bundle.
inline fn add_visits(found: [Visit], edit visits: List<Visit>, edit bundles: List<Bundle>) {
  claim every atom: u32 {
    times_in(bundles, atom) + visits_to(visits, atom)
      == times_in(old bundles, atom) + visits_to(old visits, atom) + visits_to(found, atom)
  }

  for visit in found {
    if visits.size == max_bundle_size { finish_bundle(edit visits, edit bundles) }
    visits.push(visit)
  }
}

// Moves the visited atoms into a bundle. One that was reached from another bundle has no partner.
fn finish_bundle(edit visits: List<Visit>, edit bundles: List<Bundle>) {
  claim visits.is_empty()
  claim every atom: u32 {
    times_in(bundles, atom) == times_in(old bundles, atom) + visits_to(old visits, atom)
  }

  if visits.is_empty() { return }

  var free = List<u32>(), bonded = List<u32>(), partners = List<u32>()
  for i, visit in visits {
    invariant every atom: u32 {
      free.count_of(atom) + bonded.count_of(atom) == visits_to(visits[..i], atom)
    }

    if visit.from is some(partner) and (bonded.has(partner) or free.has(partner)) {
      bonded.push(visit.atom)
      partners.push(partner)
    } else {
      free.push(visit.atom)
    }
  }

  atoms = free + bonded
  positions = partners.map(partner => u8(atoms.find(partner) else panic("it was just found")))
  bundles.push(Bundle { atoms, partners: positions })
  visits.clear()
}

// An atom, and the one whose bond led to it.
data Visit { atom: u32, from: u32? }

// An atom's neighbors are `neighbors[starts[atom]..starts[atom + 1]]`, in the order of their bonds.
type Walker {
  starts: List<Size>,
  neighbors: List<u32>,
  is_visited: List<Bool>,
  waiting: List<u32> = [],
}

fn Walker.new(atom_count: Size, bonds: [Bond]) -> Walker {
  claim result.is_visited.size == atom_count and every atom: u32 { not result.has_visited(atom) }

  // Each of these is first the end of an atom's neighbors, and they're filled in from the back.
  var starts = List<Size>.filled(atom_count + 1, 0), neighbors = List.filled(2 * bonds.size, u32(0))
  for bond in bonds {
    starts[bond.first] += 1
    starts[bond.second] += 1
  }

  for atom in 0..atom_count { starts[atom + 1] += starts[atom] }
  for bond in reverse bonds {
    for (atom, neighbor) in [(bond.second, bond.first), (bond.first, bond.second)] {
      starts[atom] -= 1
      neighbors[starts[atom]] = neighbor
    }
  }

  Walker { starts, neighbors, is_visited: List.filled(atom_count, false) }
}

spec fn Walker.has_visited(self, atom: u32) -> Bool { @is_visited.get(atom) else false }

// Whether `found` has each atom that's been visited since `before`, once.
spec fn Walker.has_found(self, before: Walker, found: [Visit]) -> Bool {
  @is_visited.size == before.is_visited.size and every atom: u32 {
    Int(@has_visited(atom)) == Int(before.has_visited(atom)) + visits_to(found, atom)
  }
}

// Replaces `found` with the atoms that bonds connect to `start`, unless it's been visited. All of
// an atom's neighbors come together, and then the walk goes deeper, which keeps most atoms near
// their partners.
fn Walker.walk(edit self, start: u32, edit found: List<Visit>) {
  claim @has_visited(start) and @has_found(old self, found)

  found.clear()
  if @is_visited[start] { return }
  @is_visited[start] = true
  found.push(Visit { atom: start, from: none })

  @waiting.push(start)
  while @waiting.pop() is some(from) {
    invariant @has_visited(start) and @has_found(old self, found)

    for atom in @neighbors[@starts[from]..@starts[Int(from) + 1]] {
      if @is_visited[atom] { continue }
      @is_visited[atom] = true
      found.push(Visit { atom, from })
      @waiting.push(atom)
    }
  }
}
