// Why the tables have the text that the general code would write.

part of spelling

proof fn size_is_apart(bytes: u64, size: Int) {
  require 0 <= size < 8, u8.wrap(bytes >> 56) == 0

  spec piece = bytes | (u64(size) << 56)
  claim piece >> 56 == size by bits
  claim every k in 0..7 { byte_of(piece, k) == u8.wrap(bytes >> (8 * k)) } by bits
}

proof fn image_is_in_table(word: u32) {
  claim text_in(images[word >> coordinates.image_shift])
    == signed_decimal(coordinates.from_word(word).image) + [' ']

  prove coordinates.from_word(word).image == (Int(word >> coordinates.image_shift) + 64) % 128 - 64
}

proof fn reciprocal_divides(speller: Speller, magnitude: u32) {
  spec count = speller.units_per_one

  require magnitude < limit * count

  claim (u64(magnitude) * u64(speller.reciprocal)) >> speller.shift == magnitude / count
}

proof fn units_are_spelled(speller: Speller, units: i32) {
  spec unit = grid.one / speller.units_per_one

  require Int(units).abs() < limit * speller.units_per_one

  spec (whole, fraction) = (speller.split_units(units).0, speller.split_units(units).1)
  claim speller.text_at(whole, fraction) == decimal.text_for(units * unit) + [' ']

  (count, magnitude) = (Int(speller.units_per_one), Int(units).abs())
  prove whole < 2 * limit
    and fraction < count
    and whole / 2 == (units * unit).abs() / grid.one
    and fraction * unit == (units * unit).abs() % grid.one
    and (whole % 2 == 1) == (units * unit < 0)
}

// The reach is the grid points `low` to `high`.
proof fn word_is_spelled(
  speller: Speller,
  axis: Axis,
  reach: Reach,
  low: Int,
  high: Int,
  word: u32,
) {
  require axis.step == speller.step, low <= high, reach.has(word)
  require axis.low <= low * axis.step, high * axis.step < axis.low + axis.width
  require -limit * grid.one < low * axis.step, high * axis.step < limit * grid.one
  require reach.first == axis.snap(low * axis.step).cell, reach.count == high - low + 1
  require reach.units == low * speller.units_per_step
  claim speller.spells(axis, reach, word)

  (coordinate, unit) = (coordinates.from_word(word), grid.one / speller.units_per_one)
  prove word != coordinates.spilled and coordinate.box == 0 and coordinate.cell == word & cell_mask
  grid.points_are_in_order(axis, low, high)
  offset = coordinate.cell - Int(reach.first)
  prove 0 <= offset <= high - low and (word & cell_mask) -% reach.first == offset
  point = low + offset
  grid.points_are_in_order(axis, low, point)
  units = point * speller.units_per_step
  prove units * unit == point * axis.step
  prove -limit * grid.one < units * unit < limit * grid.one
  count = speller.units_per_one
  prove units.abs() < limit * count and Int(reach.units).abs() < limit * count

  units_are_spelled(speller, i32(units))
}
