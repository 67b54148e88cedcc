fn text_of(pieces: [Snippet]) -> Text {
  var text = [u8(0); 32], at: Size = 0
  for piece in pieces { put(piece, edit text, edit at) }
  text[..at].utf8_lossy()
}

// Returns whether the tables have the cell.
fn expect_plain_text(speller: Speller, axis: Axis, cell: Int) -> Bool {
  (reach, word) = (speller.reach(axis), Coordinate { cell: i32(cell) }.word())
  if not reach.has(word) { return false }
  (whole, fraction) = speller.split(reach, word)
  position = axis.restore(grid.Snapped { box: 0, cell: i32(cell) }) else panic("it's in range")
  expect text_of([wholes.snippets[whole], speller.fractions[fraction]])
    == "{decimal.text_of(position)} "
  true
}

test "the tables agree with plain writing, at walls, around zero and at their own limits" {
  step = each(100_000, 1_000_000, 2_500_000, 30_000_000, grid.one, 1000 * grid.one)
  speller = Speller.of(step) else panic("it has at most four places")
  for middle in [0, 7 * grid.one, -limit * grid.one, limit * grid.one, grid.input_limit / 2] {
    for offset in [0, 1, step / 2, step - 1] {
      low = middle - 4 * step + offset
      axis = Axis.of(low, low + 8 * step, step) else panic("it fits the grid")
      found = List.filled_by(axis.cell_count, cell => expect_plain_text(speller, axis, cell))
      if middle == 0 { expect found.count(is_found => is_found) == 8 }
    }
  }
}

test "the tables agree with plain writing anywhere" (wall: i32, cell: u16) {
  speller = Speller.of(100_000) else panic("it has four places")
  low = Int(wall) * 5000
  axis = Axis.of(low, low + 7 * grid.one, 100_000) else panic("it fits the grid")
  _ = expect_plain_text(speller, axis, cell)
}

test "a finer grid has no tables" { expect Speller.of(each(10, 250_000)) is none }

test "every image flag that a word can have" {
  for image in -64..64 {
    var text = [u8(0); 8], at: Size = 0
    put_image(Coordinate { image: i32(image), cell: 5 }.word(), edit text, edit at)
    expect text[..at] == "{image} ".bytes
  }
}
