// Reads the bonds from a LAMMPS data file. Every other section is ignored, so this is enough:
//
//   Bonds
//
//   1 1 7 8  # the bond's id and type, and then the ids of its two atoms

import ./layout { Bond }

// Lines are counted from 1.
pub type Invalid = no_section | bad_line(Int)

Invalid is Shown {
  fn text(self) -> Text {
    match self {
      :no_section => "the bonds file has no Bonds section"
      :bad_line(number) => "line {number} of the bonds file isn't an id, a type and two atoms' ids"
    }
  }
}

// Returns the ids of each bond's atoms.
pub fn parse(text: [u8]) -> List<(Int, Int)> {
  var pairs = List<(Int, Int)>(), line_number = 0, is_in_section = false
  for whole_line in text.split('\n') {
    line_number += 1

    // Most lines before the section are atoms', and needn't be looked at twice.
    if not is_in_section and whole_line.first() is some('0'..='9') { continue }
    line = whole_line.cut('#').0.trim()
    if not is_in_section {
      is_in_section = line == "Bonds".bytes
    } else if line.first() is some(initial) {
      if initial.is_letter() { break }  // It's the next section's title.
      pairs.push(bonded_ids(line) else fail Invalid.bad_line(line_number))
    }
  }

  if not is_in_section { fail Invalid.no_section }
  pairs
}

fn bonded_ids(line: [u8]) -> (Int, Int)? {
  var words = line.words()
  _ = try (try words.next()).to_int()
  _ = try words.next()
  first = try (try words.next()).to_int()
  second = try (try words.next()).to_int()
  if words.next() is none { (first, second) } else { none }
}

// A dump often has only some of a simulation's atoms, so bonds to the others are left out.
pub fn among(pairs: [(Int, Int)], atoms_by_id: Map<Int, u32>) -> List<Bond> {
  pairs.filter_map(((first, second)) => {
    Bond { first: try atoms_by_id.get(first), second: try atoms_by_id.get(second) }
  })
}

test "the bonds of a data file" {
  text = """
    Bonds of water

    2 bonds

    Bond Coeffs

    1 450 0.96

    Bonds # harmonic

    1 1 7 8
    2 O-H 7 9 # a labeled type

    Angles

    1 1 8 7 9
    """

  expect parse(text) == [(7, 8), (7, 9)]
  expect among(parse(text), Map.of_pairs([(9, u32(0)), (7, 1)])) == [Bond { first: 1, second: 0 }]
}

expect parse("1 2\n") fails :no_section
expect parse("Bonds\n\n1 2\n") fails :bad_line(3)
expect parse("1 2\r\n Bonds\r\n1 1 2 3\r\n2 1 3 4 5\r\n") fails :bad_line(4)
