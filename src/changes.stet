// Stores a table of whole numbers that seldom change from one row to the next, exactly. Only the
// entries that differ from the one above are written, and above the first row there are zeros:
//
//   varint  how many entries differ
//   packed  for each of them, how many entries were skipped before it
//   packed  the low 32 bits of each one's difference, in zigzag form
//   packed  the high 32 bits

import cursor { Cursor }
import leb128
import ./bitpack { Malformed }

pub fn write(table: [Int], row_size: Size, edit output: List<u8>) {
  require row_size > 0, table.size < 1 << 32

  var gaps = List<u32>(), lows = List<u32>(), highs = List<u32>(), next = 0
  for at, value in table {
    above = if at < row_size { 0 } else { table[at - row_size] }
    if value == above { continue }
    code = leb128.zigzag(value -% above)
    gaps.push(u32(at - next))
    lows.push(u32.wrap(code))
    highs.push(u32(code >> 32))
    next = at + 1
  }

  leb128.put(edit output, u64(gaps.size))
  bitpack.pack(gaps, edit output)
  bitpack.pack(lows, edit output)
  bitpack.pack(highs, edit output)
}

// Returns a table that has `size` entries.
pub fn read(edit input: Cursor, size: Size, row_size: Size) -> List<Int> {
  require row_size > 0

  count = input.varint_size()
  if count > size { fail Malformed {} }
  gaps = bitpack.unpack_list(edit input, count)
  lows = bitpack.unpack_list(edit input, count)
  highs = bitpack.unpack_list(edit input, count)

  var table = List.filled(size, 0), next = 0
  for i, gap in gaps {
    if gap >= size - next { fail Malformed {} }
    next += Int(gap) + 1
    table[next - 1] = leb128.from_zigzag((u64(highs[i]) << 32) | u64(lows[i]))
  }

  if count > 0 {
    for at in row_size..size { table[at] = table[at] +% table[at - row_size] }
  }

  table
}
