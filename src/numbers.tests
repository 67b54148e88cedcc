import ./coordinates { Coordinate }
import ./decimal

const characters = ["0", "7", "9", ".", "-", "+", "e", "/", ":", " ", "\n", "é"]

fn last_bytes(text: [u8]) -> List<u8> { copy concat(["9 1.5 -2", text]).last_items(8) }

fn expect_plain_length(word: Str) {
  var fields = Fields {}, lengths = [0.0; lot_size]
  fields.positions[0][..8].copy_from(last_bytes(word))
  (fields.initials[0][0], fields.ends[2][0]) = (word.get(0) else ' ', u8(word.size + 1))
  is_read = fields.read_lengths(0, edit lengths) & 1 == 0
  digits = word.trim_prefix("-").bytes.replace_first(".", "")
  expect is_read == (1 <= digits.size <= 7 and digits.all(byte => byte.is_digit()))
  if is_read and lengths[0].abs() < F64(float_limit) {
    expect lengths[0].to_int() == decimal.parse(word)?.floor
  }
}

test "a number is read as the plain parser reads it, or not at all" (choices: List<u8>) {
  expect_plain_length(choices.first_items(10).map(n => "{characters[n % 12]}").join(""))
}

test "every place for the point, with any one character changed" {
  for size in 0..=9 {
    for point in 0..=size {
      word = "{"918273645"[..point]}.{"918273645"[point..size]}"
      for at in 0..word.size {
        for character in characters {
          expect_plain_length("{word[..at]}{character}{word[at + 1..]}")
        }
      }
    }
  }
}

type Near = Int where -(1 << 47) < it < 1 << 47
type Tenth = Int where 1 <= it <= 100_000_000_000
type Cells = Int where 1 <= it < 4_000_000

test "floats snap exactly as whole numbers do, even beside walls and ties" (
  low: Near,
  tenth: Tenth,
  cells: Cells,
  anywhere: Near,
) {
  step = 10 * tenth
  width = max(min(cells * step + anywhere.floor_mod(step), float_limit / 8), step)
  axis = Axis.of(low, low + width, step) else panic("it fits the grid")
  ruler = Ruler.of(axis) else panic("it's near enough")
  for box in -4..=4 {
    wall = low + box * width
    inside = wall + anywhere.floor_mod(width)
    for middle in [wall, inside, inside.floor_div(step) * step + step / 2, anywhere] {
      for position in middle - 1..=middle + 1 {
        snapped = axis.snap(position)
        word = Coordinate { cell: snapped.cell, box: snapped.box }.word()
        expect ruler.snap(F64(position)) == word
      }
    }
  }
}

test "an id's card is the one that its line leads to" {
  for id in ["0", "7", "100000", "12345678", "123456789", "-5", "+012", "-99999999"] {
    var fields = Fields {}
    fields.ids[..8].copy_from(last_bytes(id))
    fields.ends[0][0] = u8(id.size)
    expect fields.guess_ids()[0] == guess_for(id)
  }
}
