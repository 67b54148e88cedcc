// Writes ordinary coordinates and image flags by looking their text up in small tables.

import ./coordinates { box_mask, cell_mask }
import ./decimal
import ./grid { Axis, Step }

// The tables cover four digits on each side of the point.
const limit = 10_000

// Up to seven bytes of text, with their count in the highest byte.
pub type Snippet = u64 where it < 1 << 59

// The whole parts 0, -0, 1, -1, 2, -2…
const wholes: [Snippet; 2 * limit] = whole_snippets()

// Image flags, by their bits in a word, with a space after each.
const images: List<Snippet> = List.filled_by(128, bits => snippet("{(bits + 64) % 128 - 64} "))

fn whole_snippets() -> [Snippet; 2 * limit] {
  var snippets: [Snippet; 2 * limit] = [0; 2 * limit]
  for i, edit entry in snippets { entry = snippet("{"-".repeat(i % 2)}{i / 2}") }
  snippets
}

fn snippet(text: [u8]) -> Snippet {
  require text.size < 8

  text.load_le64_padded() | (u64(text.size) << 56)
}

type Shift = Int where 31 <= it <= 44

// A unit is the last decimal place that a grid point can have.
// - `reciprocal`: 2^shift / `units_per_one`, rounded up. It divides exactly within the tables.
// - `fractions`: the text of each count of units below 1, with a space after it.
pub type Speller {
  units_per_step: i32,
  units_per_one: u32,
  reciprocal: u32,
  shift: Shift,
  fractions: List<Snippet>,
}

// Returns none if the grid's points have more places than the tables cover.
pub fn Speller.of(step: Step) -> Speller? {
  var unit = grid.one
  while step % unit != 0 { unit /= 10 }
  count = grid.one / unit
  if count > limit { return none }
  shift = 30 + u64(count).bit_width()
  var text = [u8(0); decimal.write_room]
  Speller {
    units_per_step: i32(step / unit),
    units_per_one: u32(count),
    reciprocal: u32((1 << shift).ceil_div(count)),
    shift,
    fractions: List.filled_by(count, units => {
      end = decimal.write(units * unit, edit text, 0)
      text[end] = ' '
      snippet(text[1..end + 1])
    }),
  }
}

// The cells first..first + count of the box itself, whose points are inside it and in the tables.
// `units` is where the first one is.
pub type Reach { first: u32 = 0, count: u32 = 0, units: i32 = 0 }

pub fn Speller.reach(self, axis: Axis) -> Reach {
  furthest = limit * grid.one - 1
  low = max(axis.low, -furthest).ceil_div(axis.step)
  high = min(axis.low + axis.width - 1, furthest).floor_div(axis.step)
  if low > high { return Reach {} }
  Reach {
    first: u32(axis.snap(low * axis.step).cell),
    count: u32(high - low + 1),
    units: i32(low * @units_per_step),
  }
}

pub inline fn Reach.has(self, word: u32) -> Bool {
  (word & box_mask == 0) & ((word & cell_mask) -% @first < @count)
}

// Returns where a coordinate's whole part and fraction are in the tables, if the reach has it.
// Otherwise the arithmetic may wrap, and the result means nothing.
pub inline fn Speller.split(self, reach: Reach, word: u32) -> (u32, u32) {
  units = reach.units +% i32.wrap((word & cell_mask) -% reach.first) *% @units_per_step
  magnitude = u32.wrap(if units < 0 { 0 -% units } else { units })
  whole = u32.wrap((u64(magnitude) * u64(@reciprocal)) >> @shift)
  (whole *% 2 +% u32(units < 0), magnitude -% whole *% @units_per_one)
}

// The most that `put` moves `at` by. It may touch one byte more.
pub const snippet_room = 7

pub inline fn whole_text(index: u32) -> Snippet { wholes[index] }
pub inline fn Speller.fraction_text(self, index: u32) -> Snippet { @fractions[index] }
pub inline fn image_text(word: u32) -> Snippet { images[word >> coordinates.image_shift] }

pub inline fn put(piece: Snippet, edit text: [u8], edit at: Size) {
  require at + 8 <= text.size
  claim old at <= at <= old at + snippet_room

  text.store_le64(at, piece)
  at += Int(piece >> 56)
}
