import random
import ./grid { Axis, Snapped }
import ./plain { float_of, long_text }

const step = 1_000_000
const box = "ITEM: BOX BOUNDS pp pp pp\n0 10\n-5.0e+00 4.9999999999999993e+00\n0 10\n"

fn frame_text(rows: Str, columns: Str = "id type x y z ix iy iz", box_text: Str = box) -> Text {
  "ITEM: TIMESTEP\n100\nITEM: NUMBER OF ATOMS\n2\n{box_text}ITEM: ATOMS {columns}\n{rows}"
}

const first = frame_text("7 O 0.5 2.25 9.9 0 0 -1\n3 H 1.5e0 -2 0.1 0 4 0\n")

fn parse_after_first(text: Str) -> Frame { Parser.new(first, step, []).parse(text) }

// Returns why a frame is refused, when it comes first and when it comes second.
fn problems(text: Str) -> (Text, Text) {
  (problem(() => Parser.new(text, step, []).parse(text)), problem(() => parse_after_first(text)))
}

fn problem(attempt: fn() -> Frame fails Invalid) -> Text {
  _ = attempt() catch e { return "{e.row else 0}: {e.reason}" }
  ""
}

// Returns each atom's position, which is snapped to the grid, and its image flags.
fn places(frame: Frame) -> List<Place> {
  List.filled_by(frame.rows.size, slot => {
    var place = Place {}
    for i, axis in frame.heading.axes {
      Coordinate { cell, image, box: copy_number } = frame.coordinates.get(3 * slot + i)
      place.position[i] =
        axis.restore(Snapped { box: copy_number, cell }) else panic("it's in range")
      place.image[i] = image
    }

    place
  })
}

test "a frame's places and heading" {
  frame = parse_after_first(first)
  expect frame.rows.value == [0, 1]
  expect places(frame) == [
    Place { position: [500_000_000, 2_250_000_000, 9_900_000_000], image: [0, 0, -1] },
    Place { position: [1_500_000_000, -2_000_000_000, 100_000_000], image: [0, 4, 0] },
  ]
  expect frame.heading.preamble == "ITEM: TIMESTEP\n100\n".bytes
  expect frame.heading.box_text == box.bytes
  expect frame.heading.axes[1] == Axis.of(-5 * grid.one, 5 * grid.one, step)
}

test "line endings, padding and blank lines at the end make no difference" {
  untidy = first.replace("\n3 H ", " \n  3\tH   ").replace("\n", "\r\n") + "\n"
  expect parse_after_first(untidy) == parse_after_first(first)
}

test "atoms are known by their ids when their rows change" {
  frame = parse_after_first(frame_text("3 H 1 1 1 0 0 0\n7 O 2 2 2 0 0 0\n"))
  expect frame.rows.value == [1, 0]
    and places(frame).map(place => place.position[0] / grid.one) == [2, 1]
}

test "columns can be in any order, and dropped ones can change" {
  columns = "zu vx yu id xu"
  parser = Parser.new(frame_text("1 9 2 7 3\n4 9 5 3 6\n", columns), step, ["vx"])
  frame = parser.parse(frame_text("4 nan 5 3 6\n1 8 2 7 3\n", columns))
  expect places(frame)[0] == Place { position: [3 * grid.one, 2 * grid.one, grid.one] }
  expect frame.rows[0] == 1
  for name in ["id", "xu", "vy"] {
    expect problem(() => Parser.new(frame_text("", columns), step, [name]).parse(first))
      == "0: can't drop {name}, since it isn't a column or has to be kept"
  }
}

test "a frame that's cut short anywhere is refused" {
  for size in 0..first.size {
    (as_first, as_second) = problems(first[..size])
    expect as_first != "" and as_second != ""
  }
}

test "mistakes in any frame" {
  for (from, to, expected) in [
    ("0.5", "nan", "1: x isn't a number between -1e9 and 1e9"),
    (" 4 ", " 2147483648 ", "2: iy isn't a whole number that fits in 32 bits"),
    (" 4 ", " ", "2: there are too few columns"),
    (" 4 ", " 4 4 ", "2: there are too many columns"),
    ("3 H", "7 O", "2: atom 7 is listed twice"),
    ("3 H", "3.5 H", "2: the id isn't a whole number"),
    ("3 H 1.5e0 -2 0.1 0 4 0\n", "", "0: it ends after 1 atom"),
    ("4 0\n", "4 0\n9 H 1 1 1 0 0 0\n", "0: there's more after its 2 atoms"),
    ("BOUNDS", "BOUNDS xy xz yz", "0: the box isn't rectangular"),
    ("-5.0e+00", "5", "0: the box has to be from 1 to 1073741823 grid steps wide"),
    ("-5.0e+00", "", "0: a line of the box isn't two numbers between -1e9 and 1e9"),
    ("\n2\n", "\n-2\n", "0: the number of atoms isn't a count that fits in 32 bits"),
  ] {
    expect problems(first.replace(from, to)) == (expected, expected)
  }
}

test "later frames have to agree with the first" {
  for (from, to, expected) in [
    ("3 H", "3 He", "2: type has changed since the first frame (--drop leaves it out)"),
    ("3 H", "4 H", "2: atom 4 isn't in the first frame"),
    ("type", "element", "0: the columns differ from the first frame's"),
    ("\n2\n", "\n3\n", "0: it has 3 atoms, but the first frame has 2"),
  ] {
    expect problems(first.replace(from, to)).1 == expected
  }
}

test "columns that can't be used" {
  for (columns, expected) in [
    ("type x y z", "0: there's no id column"),
    ("id xs ys zs", "0: there have to be columns x, y and z, or xu, yu and zu"),
    ("id x y z x", "0: there are two columns named x"),
    ("id x y z ix", "0: there have to be all of the columns ix, iy and iz, or none of them"),
  ] {
    expect problems(frame_text("", columns)).0 == expected
  }
}

test "a box may be flat along an axis that doesn't wrap" {
  expect problems(first.replace("pp pp pp", "pp ss pp").replace("-5.0e+00", "5")) == ("", "")
}

// The numbers here are counted in trillionths. The walls are near a grid point, a cell's edge or
// neither, and the atom is near one of them.
test "an atom keeps its side of each wall and stays within half a step, to any number of places" {
  half_step = 500 * step
  low = each(-8000, 0, 3000) * 2 * half_step + each(0, half_step, 123_000) + each(-1001, -50, 0, 50)
  high = low + 16_000 * half_step + each(0, 7)
  walls = "ITEM: BOX BOUNDS\n" + "{low}e-12 {high}e-12\n".repeat(3)
  for wall in [low, high] {
    for offset in [-2000, -51, -1, 0, 1, 49, 50, 2000] {
      (x, axis) = (wall + offset, offset.floor_mod(3))
      words = List.filled_by(3, i => if i == axis { "{x}0e-13" } else { "1" })
      text = frame_text("1 {words.join(" ")}\n2 1 1 1\n", "id x y z", walls)

      // No cell is for what's between a wall and a cell's edge less than a billionth above it.
      edge = (wall - half_step).ceil_div(2 * half_step) * 2 * half_step + half_step
      if wall <= x < edge < wall + 1000 {
        expect problems(text).0.ends_with("is too near a wall to keep (another --grid would do)")
        continue
      }

      restored = 1000 * places(Parser.new(text, step, []).parse(text))[0].position[axis]
      expect (restored < low, restored < high) == (x < low, x < high)
      expect (restored - x).abs() <= half_step
    }
  }
}

// Returns where a coordinate comes back, along one axis of a box.
fn round_trip(word: Str, low: Str, high: Str, axis: Size, boundary: Str = "pp") -> Length {
  lines = List.filled_by(3, i => if i == axis { "{low} {high}\n" } else { "0 10\n" })
  words = List.filled_by(3, i => if i == axis { word } else { "1" })
  box_text = "ITEM: BOX BOUNDS {"{boundary} ".repeat(3)}\n{lines.join("")}"
  text = frame_text("1 {words.join(" ")}\n2 1 1 1\n", "id x y z", box_text)
  frame = Parser.new(text, step, []).parse(text) catch e { panic("{e.reason}: {word} in {text}") }
  places(frame)[0].position[axis]
}

// From ten million up, LAMMPS writes at most nine places, and those are taken as they are.
fn spellings(number: F64) -> List<Text> {
  var texts: List<Text> = [number.without_exponent(), number.to_fixed(30)]
  if number.abs() < 1e7 { texts.push(long_text(number)) }
  texts
}

const distances = [0, 0, 30, -1000, 9_000_000, -999_000_000]

// The walls are on grid points, on cells' edges or between them.
test "an atom stays in its copy of the box, however the walls are written" (seed: u32) {
  var rng = random.new(seed)
  low = distances[rng.below(distances.size)] * grid.one + (rng.below(80_000) - 40_000) * step / 4
  width = (4 + rng.below(160_000)) * step / 4
  (lows, highs) = (spellings(float_of(low)), spellings(float_of(low + width)))
  axis = rng.below(3)
  for copy_number in -2..=3 {
    for offset in [-step / 5, -1, 0, 1, step / 5] {
      x = low + copy_number * width + offset
      restored = round_trip(decimal.text_of(x), lows[0], highs[0], axis)
      expect (restored - low).floor_div(width) == (x - low).floor_div(width)
      expect 2 * (restored - x).abs() <= step
      for i, low_text in lows {
        expect round_trip(decimal.text_of(x), low_text, highs[i], axis) == restored
      }
    }
  }
}

// A seventh has more than nine places however it's written. A box that doesn't wrap may be flat.
test "an atom on a wall, or one float from it, keeps its side however each is written" (seed: u32) {
  var rng = random.new(seed)
  start = distances[rng.below(distances.size)] * grid.one + (rng.below(80_000) - 40_000) * step / 4
  (boundary, quarters) = if rng.chance(0.7) { ("pp", 5 + rng.below(9000)) } else { ("ff", 2) }
  shift = if start.abs() < 10_000 * grid.one and rng.chance(0.3) { 1.0 / 7.0 } else { 0.0 }
  (low, high) = (float_of(start) + shift, float_of(start + quarters * step / 4) + shift)
  axis = rng.below(3)
  for wall in [low, high] {
    on_wall = round_trip("{wall}", "{low}", "{high}", axis, boundary)
    for low_text in spellings(low) {
      for high_text in spellings(high) {
        for word in spellings(wall) {
          expect round_trip(word, low_text, high_text, axis, boundary) == on_wall
        }

        for x in [wall.nextafter(-1e9), wall, wall.nextafter(1e9)] {
          restored = float_of(round_trip("{x}", low_text, high_text, axis, boundary))
          expect (restored < low) == (x < low)
          expect boundary == "ff" or (restored < high) == (x < high)
        }
      }
    }
  }
}

test "molecules come from the mol column" {
  expect Parser.new(first, step, []).molecules is none
  with_molecules = first.replace("type", "mol").replace(" O ", " 12 ")
  expect Parser.new(with_molecules.replace(" H ", " 4 "), step, []).molecules == [12, 4]
  expect problems(with_molecules).0 == "2: mol isn't a whole number"
}
