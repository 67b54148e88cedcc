// Reads the bonds from a LAMMPS data file. Every other section is ignored, so this is enough:
//
//   Bonds
//
//   1 1 7 8  # the bond's id and type, and then the ids of its two atoms
//
// If a line before that gives a count, such as `4 bonds`, the section has to have that many.

import ./layout { Bond }

// Lines are counted from 1. A count is kept as it's written, since it may not fit in an Int.
pub type Invalid =
  | no_section
  | bad_line(Int)
  | no_newline
  | wrong_count(stated: Text, found: Size, lacks_newline: Bool)

Invalid is Shown {
  fn text(self) -> Text {
    match self {
      :no_section => "the bonds file has no Bonds section"
      :bad_line(number) => "line {number} of the bonds file isn't an id, a type and two atoms' ids"
      :no_newline => "the bonds file's last bond has no newline, so it may be cut short"
      :wrong_count(
        stated, found, lacks_newline,
      ) => "the bonds file says that it has {stated} bonds, but it has {found}"
        + if lacks_newline { ", and the last has no newline, so it may be cut short" } else { "" }
    }
  }
}

// Returns the ids of each bond's atoms.
pub fn parse(text: [u8]) -> List<(Int, Int)> {
  var pairs = List<(Int, Int)>(), counts = List<Text>(), line_number = 0, line_end = 0
  var is_in_section = false, lacks_newline = false
  for whole_line in text.split('\n') {
    line_number += 1
    line_end += whole_line.size + 1

    // Most lines before the section are atoms', and can't be its title or a count.
    if not is_in_section and whole_line.first() is some('0'..='9') and not whole_line.has('b') {
      continue
    }

    line = whole_line.cut('#').0.trim()
    if not is_in_section {
      is_in_section = line == "Bonds".bytes
      if count_in(line) is some(count) { counts.push(count) }
    } else if line.first() is some(initial) {
      if initial.is_letter() { break }  // It's the next section's title.

      // An id that lost its last digits would still look like an id.
      lacks_newline = line_end > text.size
      if not lacks_newline {
        pairs.push(bonded_ids(line) else fail Invalid.bad_line(line_number))
      }
    }
  }

  if not is_in_section { fail Invalid.no_section }
  found = pairs.size + Int(lacks_newline)
  for count in counts {
    if count.to_int() != found { fail Invalid.wrong_count(count, found, lacks_newline) }
  }

  if lacks_newline { fail Invalid.no_newline }
  pairs
}

// Returns the number in a line that's just a whole number and the word "bonds".
fn count_in(line: [u8]) -> Text? {
  if not line.ends_with("bonds") { return none }
  [number, word] = line.words().list() else return none
  digits = number.strip_prefix("-") else number.strip_prefix("+") else number
  is_whole = not digits.is_empty() and digits.all(digit => digit.is_digit())
  if is_whole and word == "bonds".bytes { number.utf8_lossy() } else { none }
}

fn bonded_ids(line: [u8]) -> (Int, Int)? {
  var words = line.words()
  _ = try (try words.next()).to_int()
  _ = try words.next()
  first = try (try words.next()).to_int()
  second = try (try words.next()).to_int()
  if words.next() is none { (first, second) } else { none }
}

// A dump often has only some of a simulation's atoms, so bonds to the others are left out.
pub fn among(pairs: [(Int, Int)], atoms_by_id: Map<Int, u32>) -> List<Bond> {
  pairs.filter_map(((first, second)) => {
    Bond { first: try atoms_by_id.get(first), second: try atoms_by_id.get(second) }
  })
}

test "the bonds of a data file" {
  text = """
    Bonds of water

    2 bonds

    Bond Coeffs

    1 450 0.96

    Bonds # harmonic

    1 1 7 8
    2 O-H 7 9 # a labeled type

    Angles

    1 1 8 7 9
    """

  expect parse(text) == [(7, 8), (7, 9)]
  expect among(parse(text), Map.of_pairs([(9, u32(0)), (7, 1)])) == [Bond { first: 1, second: 0 }]
}

expect parse("1 2\n") fails :no_section
expect parse("Bonds\n\n1 2\n") fails :bad_line(3)
expect parse("1 2\r\n Bonds\r\n1 1 2 3\r\n2 1 3 4 5\r\n") fails :bad_line(4)
