// Returns why a file is refused.
fn problem(text: Str) -> Text? {
  _ = parse(text) catch e { return "{e}" }
  none
}

type Pairs = List<(u16, u16)> where 1 <= it.size <= 6

test "a file that's cut anywhere gives whole bonds, and all of them if it has a count" (
  pairs: Pairs,
  has_count: Bool,
  is_untidy: Bool,
) {
  (indent, line_end) = if is_untidy { (" \t", " # a note\r\n") } else { ("", "\n") }
  count = if has_count { "{indent}{pairs.size} bonds{line_end}" } else { "" }
  var text = "A title\n\n9 atoms\n{count}1 bond types\n\nAtoms\n\n1 1 1 0 0 0\n\nBonds{line_end}\n"
  start = text.size
  var lines = List<(Int, Int)>()
  for i, (first, second) in pairs {
    line = "{i + 1} 1 {first} {second}{line_end}"
    text.add(indent + line)
    lines.push((text.size - line.size, text.size))
  }

  text.add("\nAngles\n\n1 1 2 1 3\n")
  for size in 0..=text.size {
    whole_count = lines.count(((_, end)) => end <= size)
    if lines.any(((begin, end)) => begin < size < end) {
      expect problem(text[..size]) is some(message) and message.contains("newline")
    } else if has_count and whole_count < pairs.size {
      expect problem(text[..size]) is some(message) and message.contains("bonds")
    } else if size >= start {
      expect parse(text[..size]) == pairs[..whole_count].map(((a, b)) => (Int(a), Int(b)))
    }
  }
}

const three_bonds = "Bonds\n\n1 1 1 2\n# 4 bonds\n2 1 1 3\n\n3 1 4 5\n"

test "any count that's wrong is refused, with both numbers" {
  number = each("0", "2", "4", "-3", "99999999999999999999")
  line = each("{number} bonds", " \t{number}\t bonds \r", "{number} bonds# 3 bonds")
  header = each("{line}\n", "3 bonds\n{line}\n", "{line}\n3 bonds\n", "Atoms\n\n1 1\n{line}\n")
  wrong_count = "the bonds file says that it has {number} bonds, but it has 3"
  expect problem(header + three_bonds) == wrong_count
  expect problem(header + three_bonds.trim())
    == "{wrong_count}, and the last has no newline, so it may be cut short"
}

test "a right count is accepted, and other lines aren't counts" {
  for line in [
    "3 bonds", "03 bonds", "+3 bonds", "4 bond types", "4 bonds of water", "with 4 bonds",
    "# 4 bonds", "4 # bonds", "4bonds", "4.0 bonds", "four bonds", "- bonds", "bonds", "4 Bonds",
  ] {
    expect parse("{line}\n{three_bonds}") == [(1, 2), (1, 3), (4, 5)]
  }

  expect parse("{three_bonds}Angles\n4 bonds\n").size == 3
  expect parse("3 bonds\n{three_bonds}# the end").size == 3
  expect parse("0 bonds\nBonds").is_empty()
}
