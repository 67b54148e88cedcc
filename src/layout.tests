fn bonds_of(pairs: [(Int, Int)]) -> List<Bond> {
  pairs.map(((first, second)) => Bond { first: u32(first), second: u32(second) })
}

test "two waters whose atoms are mixed up, and an ion" {
  bonds = bonds_of([(0, 2), (4, 0), (1, 3), (1, 5)])
  molecules = molecules_from_bonds(7, bonds)
  expect molecules == [1, 2, 1, 2, 1, 2, 3]

  bundles = plan(molecules, bonds).bundles
  expect bundles == [Bundle { atoms: [0, 1, 6, 2, 4, 3, 5], partners: [0, 0, 1, 1] }]
  expect bundles[0].groups() == Groups {
    free: Group { start: 0, size: 3 },
    bonded: Group { start: 3, size: 4, partners: [0, 0, 1, 1] },
  }
}

test "a long chain is split, and loses only one partner for each bundle" {
  bonds = bonds_of(List.filled_by(299, i => (i, i + 1)))
  bundles = plan(List.filled(300, 1), bonds).bundles
  expect bundles.map(bundle => (bundle.atoms.size, bundle.partners.size))
    == [(128, 127), (128, 127), (44, 43)]
}

test "no atoms make no bundles" { expect plan([], []).bundles.is_empty() }

type MoleculeCount = Int where 1 <= it <= 9

// The bonds include rings, repeats, bonds between molecules and atoms that are bonded to
// themselves.
test "every atom is stored once, partners are bonded, and small molecules stay whole" (
  pairs: List<(u8, u8)>,
  molecule_count: MoleculeCount,
) {
  bonds = bonds_of(pairs.map(((first, second)) => (Int(first), Int(second))))
  molecules = List.filled_by(300, atom => atom % molecule_count)
  bundles = plan(molecules, bonds).bundles
  expect bundles.flat_map(bundle => bundle.atoms).sorted() == List.filled_by(300, atom => u32(atom))

  for bundle in bundles {
    for i, partner in bundle.partners {
      (first, second) = (bundle.atoms[bundle.groups().bonded.start + i], bundle.atoms[partner])
      expect bonds.has(Bond { first, second }) or bonds.has(Bond { first: second, second: first })
    }
  }

  if molecule_count >= 3 {
    for molecule in 0..molecule_count {
      expect bundles.count(bundle => bundle.atoms.any(atom => molecules[atom] == molecule)) == 1
    }
  }
}

test "an atom's neighbors are in the order of their bonds" (pairs: List<(u8, u8)>) {
  bonds = bonds_of(pairs.map(((first, second)) => (Int(first) % 9, Int(second) % 9)))
  var expected = List.filled(9, List<u32>())
  for bond in bonds {
    expected[bond.first].push(bond.second)
    expected[bond.second].push(bond.first)
  }

  walker = Walker.new(9, bonds)
  for atom, neighbors in expected {
    expect walker.neighbors[walker.starts[atom]..walker.starts[atom + 1]] == neighbors
  }
}

test "molecules are stored in the order of their first atoms" {
  expect plan([9, -1, 9, 4, -1], []).bundles == [Bundle { atoms: [0, 2, 1, 4, 3], partners: [] }]
}
