// Stores a table of whole numbers that seldom change from one row to the next, exactly. Only the
// entries that differ from the one above are written, and above the first row there are zeros:
//
//   varint  how many entries differ
//   packed  for each of them, how many entries were skipped before it
//   packed  the low 32 bits of each one's difference, in zigzag form
//   packed  the high 32 bits

import cursor { Cursor }
import leb128
import ./bitpack { Malformed, block_size }

// Collects a table's changes, which have to come in order.
pub type Writer {
  gaps: List<u32> = [],
  lows: List<u32> = [],
  highs: List<u32> = [],
  next: Size = 0,
}

pub fn Writer.new() -> Writer { Writer {} }

pub inline fn Writer.add(edit self, at: Size, value: Int, above: Int) {
  if value == above { return }
  code = leb128.zigzag(value -% above)
  @gaps.push(u32(at - @next))
  @lows.push(u32.wrap(code))
  @highs.push(u32(code >> 32))
  @next = at + 1
}

pub fn Writer.finish(self, edit output: List<u8>) {
  leb128.put(edit output, u64(@gaps.size))
  bitpack.pack(@gaps, edit output)
  bitpack.pack(@lows, edit output)
  bitpack.pack(@highs, edit output)
}

pub fn write(table: [Int], row_size: Size, edit output: List<u8>) {
  require row_size > 0, table.size < 1 << 32

  var writer = Writer.new()
  for at, value in table {
    writer.add(at, value, if at < row_size { 0 } else { table[at - row_size] })
  }

  writer.finish(edit output)
}

// Visits the changes in a table of `size` entries, in order, with each one's place and difference.
pub inline fn visit_each(edit input: Cursor, size: Size, visit: fn(Size, Int) fails Malformed) {
  count = input.varint_size()
  if count > size { fail Malformed {} }
  var gap_input = skip_list(edit input, count)
  var low_input = skip_list(edit input, count)
  var gaps = [u32(0); block_size], lows = [u32(0); block_size], highs = [u32(0); block_size]
  var next: Size = 0
  spec (gap_list, low_list, high_list) = (gap_input.rest, low_input.rest, input.rest)
  for start in 0..count by block_size {
    invariant bitpack.is_at(gap_input.rest, gap_list, count, start)
    invariant bitpack.is_at(low_input.rest, low_list, count, start)
    invariant bitpack.is_at(input.rest, high_list, count, start)

    bitpack.next_block(edit gap_input, proof_only(gap_list), count, start).unpack(edit gaps)
    bitpack.next_block(edit low_input, proof_only(low_list), count, start).unpack(edit lows)
    bitpack.next_block(edit input, proof_only(high_list), count, start).unpack(edit highs)
    for i in 0..min(count - start, block_size) {
      if gaps[i] >= size - next { fail Malformed {} }
      next += Int(gaps[i]) + 1
      visit(next - 1, leb128.from_zigzag((u64(highs[i]) << 32) | u64(lows[i])))
    }
  }
}

// Returns a cursor at the list that was skipped.
inline fn skip_list(edit input: Cursor, count: Size) -> Cursor {
  list = cursor.new(input.rest)
  bitpack.skip(edit input, count)
  list
}
