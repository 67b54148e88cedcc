type RowSize = Int where 1 <= it <= 5

fn written(table: [Int], row_size: Size) -> List<u8> {
  var output = List<u8>()
  write(table, row_size, edit output)
  output
}

fn read_all(bytes: [u8], size: Size, row_size: Size) -> List<Int> {
  var input = cursor.new(bytes)
  var table = List.filled(size, 0)
  visit_each(edit input, size, (at, difference) => table[at] = difference)
  for at in row_size..size { table[at] = table[at] +% table[at - row_size] }
  expect input.is_at_end()
  table
}

test "any table comes back exactly" (table: List<Int>, row_size: RowSize) {
  expect read_all(written(table, row_size), table.size, row_size) == table
}

test "the largest changes come back exactly" {
  table = [Int.max_value(), Int.min_value(), 0, Int.min_value(), Int.max_value()]
  expect read_all(written(table, 1), table.size, 1) == table
}

test "only changes take up room" {
  expect written(List.filled(1000, 0), 4) == [0]
  expect written([0, 0, 0, -1, 0, -1, 0, -1], 2) == [1, 2, 3, 1, 1, 0]
}

test "a change outside the table is refused" {
  expect read_all([1, 2, 3, 1, 1, 0], 3, 2) fails Malformed {}
  expect read_all([4, 0, 0, 0], 3, 2) fails Malformed {}
}
