import random
import ./plain

fn scanner_for(run: plain.Run) -> Scanner {
  var parser = Parser.new(run.frame(0), run.step, [])
  parser.arrange(List.filled_by(run.atom_count(), slot => u32(slot)).reversed())
  Scanner.new(parser)
}

// The scanner mustn't accept what the parser refuses, nor give up on what it accepts.
fn expect_same_as_parser(scanner: Scanner, text: [u8]) {
  expected = some(scanner.parser.parse(text)) catch _ { none }
  var found: Frame? = none
  if scanner.begin(text) is some((begun, at)) {
    var draft = begun
    if scanner.add_lines(text, at, edit draft) { found = draft.finish() }
  }

  expect found == expected
}

const strays = [
  " ",
  "  ",
  "\t",
  "\r",
  "\n",
  "-",
  ".",
  "0",
  "1",
  "99",
  "+",
  "e1",
  "\u{0}",
  "é",
  " 0",
  "",
]

test "a frame with a few changed characters is read as the parser reads it" (seed: u32) {
  run = plain.any_run(seed, 90, 2)
  (scanner, text) = (scanner_for(run), run.frame(1))
  var generator = random.new(seed)
  expect_same_as_parser(scanner, text)
  for _ in 0..20 {
    at = generator.below(text.size - 1)
    stray = strays[generator.below(strays.size)]
    expect_same_as_parser(scanner, concat([
      text.bytes[..at],
      stray,
      text.bytes[at + generator.below(2)..],
    ]))
  }
}

fn usual_frame(rows: [Text]) -> Text {
  "ITEM: NUMBER OF ATOMS\n{rows.size}\nITEM: BOX BOUNDS pp pp pp\n{"-50 50\n".repeat(3)}"
    + "ITEM: ATOMS id mol type x y z ix iy iz\n{rows.join("\n")}\n"
}

const usual_rows = List.filled_by(80, atom => {
  "{atom + 1} {atom / 3} 2 -0.{atom}1234 {atom}.5 -4{atom % 10}.0005 0 -1 {atom % 60}"
})

test "every change to one character of a usual line" {
  text = usual_frame(usual_rows)
  scanner = Scanner.new(Parser.new(text, 1_000_000, []))
  start = text.find_bytes(usual_rows[20]) else panic("it's a row")
  stray = each(strays)
  for at in start..=start + usual_rows[20].size {
    for end in [at, at + 1] {
      expect_same_as_parser(scanner, text[..at] + stray + text[end..])
    }
  }
}

test "an atom that comes twice, or a row too many or too few, is noticed" {
  scanner = Scanner.new(Parser.new(usual_frame(usual_rows), 1_000_000, []))
  text = usual_frame(usual_rows)
  line = "{usual_rows[20]}\n"
  for other in ["{usual_rows[30]}\n", "", line + line, "\n" + line, "ITEM: TIMESTEP\n"] {
    expect_same_as_parser(scanner, text.replace(line, other))
    expect scanner.parse(text.replace(line, other)) fails dump.Invalid { .. }
  }
}

test "usual lines don't need the general parser" {
  scanner = Scanner.new(Parser.new(usual_frame(usual_rows), 1_000_000, []))
  text = usual_frame(usual_rows.reversed()).replace("\n", each("\n", " \n", "\r\n"))
  var (draft, at) = scanner.begin(text) else panic("its heading is right")
  ruler = Ruler.of(draft.frame.heading.axes[0]) else panic("the box is small")
  var lot = Lot {}
  expect lot.find_lines(text, at) == lot_size
  lines = text.bytes[at - margin..]
  expect scanner.add_lot(lines, lot_size, [ruler; 3], edit lot, edit draft)
  expect lot.cut_fields(lines, lot_size, 3, true) == 0
  expect scanner.find_slots(lines, lot_size, edit lot) == 0
  for axis in 0..3 {
    expect lot.fields.read_lengths(axis, edit lot.lengths[axis]) == 0
    expect ruler.snap_all(lot.lengths[axis], edit lot.words[axis]) == 0
    expect lot.fields.read_images(axis, edit lot.words[axis]) == 0
  }
}
