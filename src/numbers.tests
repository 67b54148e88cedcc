import ./coordinates { Coordinate }
import ./decimal

fn last_bytes(text: [u8]) -> u64 { concat(["9 1.5 -2", text]).last_items(8).load_le64(0) }

const characters = ["0", "7", "9", ".", "-", "+", "e", "/", ":", " ", "\n", "é"]

fn expect_plain_length(word: Str) {
  length = read_decimal(last_bytes(word), u64(word.size))
  is_short_and_plain = 2 <= word.size <= 8
    and word.count(".") == 1
    and word.bytes.all(byte => byte.is_digit() or byte == '.')
  expect length.is_finite() == is_short_and_plain
  if length < F64(float_limit) { expect length.to_int() == decimal.parse(word)?.floor }
}

test "a number is read as the plain parser reads it, or not at all" (choices: List<u8>) {
  expect_plain_length(choices.first_items(10).map(n => "{characters[n % 12]}").join(""))
}

test "every place for the point, with any one character changed" {
  for size in 0..=9 {
    for point in 0..=size {
      word = "{"918273645"[..point]}.{"918273645"[point..size]}"
      for at in 0..word.size {
        for character in characters {
          expect_plain_length("{word[..at]}{character}{word[at + 1..]}")
        }
      }
    }
  }
}

type Near = Int where -(1 << 46) < it < 1 << 46
type Tenth = Int where 1 <= it <= 100_000_000_000
type Cells = Int where 1 <= it < 4_000_000

test "floats snap exactly as whole numbers do, even beside walls and ties" (
  low: Near,
  tenth: Tenth,
  cells: Cells,
  anywhere: Near,
) {
  step = 10 * tenth
  width = max(min(cells * step + anywhere.floor_mod(step), float_limit - 1), step)
  axis = Axis.of(low, low + width, step) else panic("it fits the grid")
  ruler = Ruler.of(axis) else panic("it's near enough")
  for box in -4..=4 {
    wall = low + box * width
    inside = wall + anywhere.floor_mod(width)
    for middle in [wall, inside, inside.floor_div(step) * step + step / 2, anywhere] {
      for position in middle - 1..=middle + 1 {
        snapped = axis.snap(position)
        word = Coordinate { cell: snapped.cell, box: snapped.box }.word()
        expect ruler.snap(F64(position))
          == if position.abs() < float_limit { word } else { spilled }
      }
    }
  }
}
