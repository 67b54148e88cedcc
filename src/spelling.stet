// Writes ordinary coordinates and image flags by looking their text up in small tables.

part proofs/spelling

import ./coordinates { Coordinate, box_mask, cell_mask }
import ./decimal { fraction_part, whole_part }
import ./grid { Axis, Step }

// The tables cover four digits on each side of the point.
const limit = 10_000

// Up to seven bytes of text, with their count in the highest byte.
pub type Snippet = u64 where it < 1 << 59

pub spec fn text_in(piece: Snippet) -> [u8] {
  claim result.size == piece >> 56
  claim every k in 0..result.size { result[k] == byte_of(piece, k) }

  range_list(0, Int(piece >> 56)).map(k => u8.wrap(piece >> (8 * (k & 7))))
}

// The whole parts 0, -0, 1, -1, 2, -2…
type Wholes { snippets: [Snippet; 2 * limit] }
  claim every i in 0..2 * limit { text_in(@snippets[i]) == whole_part(i % 2 == 1, i / 2) }

const wholes = Wholes.new()

// Image flags, by their bits in a word, with a space after each.
const images: [Snippet; 128] = image_snippets()

fn Wholes.new() -> Wholes {
  var snippets: [Snippet; 2 * limit] = [0; 2 * limit]
  for i in 0..2 * limit {
    snippets[i] = snippet(if i % 2 == 1 { "-{i / 2}" } else { "{i / 2}" })
  }

  Wholes { snippets }
}

fn image_snippets() -> [Snippet; 128] {
  claim every i in 0..128 {
    text_in(result[i]) == signed_decimal((i + 64) % 128 - 64) + [' ']
  }

  var snippets: [Snippet; 128] = [0; 128]
  for bits in 0..128 { snippets[bits] = snippet("{(bits + 64) % 128 - 64} ") }
  snippets
}

fn snippet(text: [u8]) -> Snippet {
  require text.size < 8
  claim text_in(result) == text

  proof size_is_apart(text.load_le64_padded(), text.size)
  text.load_le64_padded() | (u64(text.size) << 56)
}

type Shift = Int where 31 <= it <= 44

// How many units make 1, for each count of places.
type UnitCount = u32 where it is 1 | 10 | 100 | 1000 | 10_000

// A unit is the last decimal place that a grid point can have.
// - `reciprocal`: 2^shift / `units_per_one`, rounded up. It divides exactly within the tables.
// - `fractions`: the text of each count of units below 1, with a space after it.
pub type Speller {
  pub readonly step: Step,
  units_per_step: i32,
  units_per_one: UnitCount,
  reciprocal: u32,
  shift: Shift,
  fractions: List<Snippet>,
}
  claim @units_per_step * (grid.one / @units_per_one) == @step
  claim @shift == 30 + u64(@units_per_one).bit_width()
  claim @reciprocal == ((1 << @shift) + @units_per_one - 1) / @units_per_one
  claim @fractions.size == @units_per_one
  claim every units in 0..@fractions.size {
    text_in(@fractions[units]) == fraction_part(units * (grid.one / @units_per_one)) + [' ']
  }

// Returns none if the grid's points have more places than the tables cover.
pub fn Speller.of(step: Step) -> Speller? {
  claim if result is some(speller) { speller.step == step }

  counts: [UnitCount; 5] = [1, 10, 100, 1000, 10_000]
  count = try counts.first_where(each_count => step % (grid.one / each_count) == 0)
  (unit, shift) = (grid.one / count, 30 + u64(count).bit_width())
  var fractions = List<Snippet>()
  for units in 0..Int(count) { fractions.push(fraction_snippet(units * unit)) }

  Speller {
    step,
    units_per_step: i32(step / unit),
    units_per_one: count,
    reciprocal: u32((1 << shift).ceil_div(Int(count))),
    shift,
    fractions,
  }
}

inline fn fraction_snippet(billionths: Int) -> Snippet {
  require 0 <= billionths < grid.one
  claim text_in(result) == fraction_part(billionths) + [' ']

  var text = [u8(0); decimal.write_room]
  end = decimal.write_fraction(u64(billionths), edit text, 0)
  text[end] = ' '
  snippet(text[..end + 1])
}

// The cells first..first + count of the box itself, whose points are inside it and in the tables.
// `units` is where the first one is.
pub type Reach { first: u32 = 0, count: u32 = 0, units: i32 = 0 }

// What the general code prints for a coordinate, or nothing if it has no position.
pub spec fn position_text(axis: Axis, coordinate: Coordinate) -> [u8] {
  position = axis.restore(coordinate.snapped()) else return []
  decimal.text_for(position)
}

// What the tables have at the places that `split` returned.
pub spec fn Speller.text_at(self, whole: u32, fraction: u32) -> [u8] {
  if whole >= 2 * limit or fraction >= @fractions.size { return [] }
  text_in(wholes.snippets[whole]) + text_in(@fractions[fraction])
}

pub spec fn Speller.spells(self, axis: Axis, reach: Reach, word: u32) -> Bool {
  (whole, fraction) = @split(reach, word)
  word != coordinates.spilled
    and @text_at(whole, fraction) == position_text(axis, coordinates.from_word(word)) + [' ']
}

pub fn Speller.reach(self, axis: Axis) -> Reach {
  require axis.step == @step

  // The tables give exactly what `Axis.restore` and `decimal.write` would.
  claim every word: u32 {
    if result.has(word) { @spells(axis, result, word) }
  }

  furthest = limit * grid.one - 1
  low = max(axis.low, -furthest).ceil_div(axis.step)
  high = min(axis.low + axis.width - 1, furthest).floor_div(axis.step)
  if low > high { return Reach {} }
  found = Reach {
    first: u32(axis.snap(low * axis.step).cell),
    count: u32(high - low + 1),
    units: i32(low * @units_per_step),
  }

  prove every word: u32 {
    if found.has(word) { @spells(axis, found, word) }
  } by {
    word_is_spelled(self, axis, found, low, high, word)
  }

  found
}

pub inline fn Reach.has(self, word: u32) -> Bool {
  (word & box_mask == 0) & ((word & cell_mask) -% @first < @count)
}

// Returns where a coordinate's whole part and fraction are in the tables, if the reach has it.
// Otherwise the arithmetic may wrap, and the result means nothing.
pub inline fn Speller.split(self, reach: Reach, word: u32) -> (u32, u32) {
  @split_units(reach.units +% i32.wrap((word & cell_mask) -% reach.first) *% @units_per_step)
}

inline fn Speller.split_units(self, units: i32) -> (u32, u32) {
  claim if Int(units).abs() < limit * @units_per_one {
    result.0 == Int(units).abs() / @units_per_one * 2 + Int(units < 0)
      and result.1 == Int(units).abs() % @units_per_one
  }

  magnitude = u32.wrap(if units < 0 { 0 -% units } else { units })
  whole = u32.wrap((u64(magnitude) * u64(@reciprocal)) >> @shift)
  proof if magnitude < limit * @units_per_one { reciprocal_divides(self, magnitude) }
  (whole *% 2 +% u32(units < 0), magnitude -% whole *% @units_per_one)
}

// The most that `put` moves `at` by. It may touch one byte more.
pub const snippet_room = 7

// Writes a coordinate and a space, given where it is in the tables.
pub inline fn Speller.put_position(
  self,
  whole: u32,
  fraction: u32,
  edit text: [u8],
  edit at: Size,
) {
  require at + snippet_room + 8 <= text.size
  claim old at <= at <= old at + 2 * snippet_room
  claim text[..at] == (old text)[..old at] + @text_at(whole, fraction)

  put(wholes.snippets[whole], edit text, edit at)
  put(@fractions[fraction], edit text, edit at)
}

// Writes a word's image flag and a space.
pub inline fn put_image(word: u32, edit text: [u8], edit at: Size) {
  require at + 8 <= text.size
  claim old at <= at <= old at + snippet_room
  claim text[..at]
    == (old text)[..old at] + signed_decimal(coordinates.from_word(word).image) + [' ']

  proof image_is_in_table(word)
  put(images[word >> coordinates.image_shift], edit text, edit at)
}

inline fn put(piece: Snippet, edit text: [u8], edit at: Size) {
  require at + 8 <= text.size
  claim old at <= at <= old at + snippet_room
  claim text[..at] == (old text)[..old at] + text_in(piece)

  text.store_le64(at, piece)

  at += Int(piece >> 56)
}
