// Why rows that are spelled a lot at a time are the ones that should be printed.

part of print

// What `Lot.spell` writes for one line.
spec fn Lot.line_text(self, i: Int, speller: Speller, labels: [u8], has_images: Bool) -> [u8] {
  if not (0 <= i < lot_size) { return [] }
  (start, end) = (@label_starts[i], @label_starts[i] + @label_sizes[i])
  if not (0 <= start <= end <= labels.size) { return [] }
  positions = speller.text_at(@wholes[0][i], @fractions[0][i])
    + speller.text_at(@wholes[1][i], @fractions[1][i])
    + speller.text_at(@wholes[2][i], @fractions[2][i])
  if not has_images { return ended(labels[start..end] + positions) }
  images = image_text(from_word(@words[0][i]))
    + image_text(from_word(@words[1][i]))
    + image_text(from_word(@words[2][i]))
  ended(labels[start..end] + positions + images)
}

spec fn Lot.lines_text(
  self,
  first: Int,
  end: Int,
  speller: Speller,
  labels: [u8],
  has_images: Bool,
) -> [u8] {
  decreases end - first

  if end <= first { return [] }
  @lines_text(first, end - 1, speller, labels, has_images)
    + @line_text(end - 1, speller, labels, has_images)
}

// The ith place in the lot has a line's labels and words.
spec fn Lot.has_line(self, i: Int, lines: Lines, line: Int, time: Int, contents: Contents) -> Bool {
  0 <= i < lot_size
    and lines.roster.bounds.get(line) == @label_starts[i]
    and lines.roster.bounds.get(line + 1) == @label_starts[i] + @label_sizes[i]
    and every axis in 0..3 {
      @words[axis][i] == spilled
        or from_word(@words[axis][i]) == coordinate_of(lines, line, axis, time, contents)
    }
}

// The tables have the ith coordinate along an axis.
spec fn Lot.has_text(self, i: Int, axis_number: Int, speller: Speller, axis: Axis) -> Bool {
  0 <= i < lot_size
    and 0 <= axis_number < 3
    and @words[axis_number][i] != spilled
    and speller.text_at(@wholes[axis_number][i], @fractions[axis_number][i])
      == position_text(axis, from_word(@words[axis_number][i])) + [' ']
}

proof fn line_is_row(
  lot: Lot,
  i: Int,
  speller: Speller,
  lines: Lines,
  line: Int,
  time: Int,
  contents: Contents,
  has_images: Bool,
) {
  require 0 <= time < contents.headings.size, lot.has_line(i, lines, line, time, contents)
  require every axis in 0..3 {
    lot.has_text(i, axis, speller, contents.headings[time].axes[axis])
  }

  claim lot.line_text(i, speller, lines.roster.labels, has_images)
    == row_text(lines, line, time, contents, has_images)

  axes = contents.headings[time].axes
  prove lot.has_text(i, 0, speller, axes[0])
    and lot.has_text(i, 1, speller, axes[1])
    and lot.has_text(i, 2, speller, axes[2])
  prove from_word(lot.words[0][i]) == coordinate_of(lines, line, 0, time, contents)
  prove from_word(lot.words[1][i]) == coordinate_of(lines, line, 1, time, contents)
  prove from_word(lot.words[2][i]) == coordinate_of(lines, line, 2, time, contents)
}

proof fn lines_are_rows(
  lot: Lot,
  done: Int,
  other: Int,
  speller: Speller,
  lines: Lines,
  start: Int,
  first: Int,
  time: Int,
  contents: Contents,
  has_images: Bool,
) {
  require done <= other, start <= first + done
  require every i in done..other {
    lot.line_text(i, speller, lines.roster.labels, has_images)
      == row_text(lines, first + i, time, contents, has_images)
  }

  decreases other - done
  claim rows_text(lines, start, first + other, time, contents, has_images)
    == rows_text(lines, start, first + done, time, contents, has_images)
      + lot.lines_text(done, other, speller, lines.roster.labels, has_images)

  if done < other {
    lines_are_rows(lot, done, other - 1, speller, lines, start, first, time, contents, has_images)
  }
}

// One of the usual columns after the labels, for the atom whose coordinates begin at `first`.
spec fn column_text(column: Int, axes: [Axis; 3], stored: Coordinates, first: Int) -> [u8] {
  if 0 <= column < 3 {
    position_text(axes[column], stored.at(first + column)) + [' ']
  } else {
    image_text(stored.at(first + column - 3))
  }
}

spec fn columns_text(count: Int, axes: [Axis; 3], stored: Coordinates, first: Int) -> [u8] {
  if count <= 0 { return [] }
  columns_text(count - 1, axes, stored, first) + column_text(count - 1, axes, stored, first)
}
