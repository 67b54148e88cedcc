// Stores a table of whole numbers that seldom change from one row to the next, exactly. Only the
// entries that differ from the one above are written, and above the first row there are zeros:
//
//   varint  how many entries differ
//   packed  for each of them, how many entries were skipped before it
//   packed  the low 32 bits of each one's difference, in zigzag form
//   packed  the high 32 bits
//
// To claims, a table is a list of each entry's difference from the one above, up to the last
// change.

part proofs/changes

import cursor { Cursor }
import leb128
import ./bitpack { Malformed, block_size, packed }

pub spec fn difference_at(differences: [Int], at: Int) -> Int { differences.get(at) else 0 }

// An entry of the table itself.
pub spec fn entry_at(differences: [Int], row_size: Int, at: Int) -> Int {
  decreases at + 1
  claim Int.min_value() <= result <= Int.max_value()

  if at < 0 or row_size <= 0 { return 0 }
  wrapped(entry_at(differences, row_size, max(at - row_size, -1)) + difference_at(differences, at))
}

pub proof fn row_follows(differences: [Int], row_size: Int, start: Int) {
  require row_size > 0, start >= 0
  claim every at in start..start + row_size {
    entry_at(differences, row_size, at)
      == wrapped(entry_at(differences, row_size, at - row_size) + difference_at(differences, at))
  }
}

// Differences wrap around in 64 bits.
pub spec fn wrapped(number: Int) -> Int { (number + (1 << 63)).floor_mod(1 << 64) - (1 << 63) }

// Collects a table's changes, which have to come in order.
pub type Writer {
  skips: List<u32> = [],
  lows: List<u32> = [],
  highs: List<u32> = [],
  next: Size = 0,
}
  claim @lows.size == @skips.size and @highs.size == @skips.size
  claim @next == expanded(@skips, @lows, @highs).size

pub spec fn Writer.differences(self) -> [Int] { expanded(@skips, @lows, @highs) }

pub spec fn Writer.bytes(self) -> [u8] {
  leb128.encoding(@skips.size) + packed(@skips) + packed(@lows) + packed(@highs)
}

pub fn Writer.new() -> Writer {
  claim result.differences() == []

  Writer {}
}

pub inline fn Writer.add(edit self, at: Size, value: Int, above: Int) {
  require at >= @next
  claim @differences().size <= at + 1
  claim every other in 0..at {
    difference_at(@differences(), other) == difference_at((old self).differences(), other)
  }

  claim difference_at(@differences(), at) == wrapped(value - above)

  if value == above { return }
  code = leb128.zigzag(value -% above)
  (skip, low, high) = (u32(at - @next), u32.wrap(code), u32(code >> 32))
  @skips.push(skip)
  @lows.push(low)
  @highs.push(high)
  @next = at + 1
}

pub fn Writer.finish(self, edit output: List<u8>) {
  claim output == old output + @bytes()

  leb128.put(edit output, u64(@skips.size))
  bitpack.pack(@skips, edit output)
  bitpack.pack(@lows, edit output)
  bitpack.pack(@highs, edit output)
}

pub fn write(table: [Int], row_size: Size, edit output: List<u8>) {
  require row_size > 0, table.size < 1 << 32

  // A reader finds the same table, whatever comes after it.
  claim (old output).is_prefix_of(output)
  claim every rest: List<u8> {
    bytes = output[(old output).size..] + rest
    is_table(bytes, table.size)
      and after_table(bytes) == rest
      and every at in 0..table.size { entry_at(differences_in(bytes), row_size, at) == table[at] }
  }

  var writer = Writer.new()
  for at, value in table {
    // Each entry so far is held as its difference from the one in the row above.
    invariant writer.differences().size <= at and every k in 0..at {
      difference_at(writer.differences(), k)
        == wrapped(table[k] - if k < row_size { 0 } else { table[k - row_size] })
    }

    writer.add(at, value, if at < row_size { 0 } else { table[at - row_size] })
  }

  writer.finish(edit output)
  prove every at in 0..table.size { entry_at(writer.differences(), row_size, at) == table[at] } by {
    differences_add_up(writer.differences(), table, row_size, at)
  }

  prove every rest: List<u8> {
    bytes = writer.bytes() + rest
    is_table(bytes, table.size)
      and after_table(bytes) == rest
      and differences_in(bytes) == writer.differences()
  } by {
    table_reads_back(writer, rest, table.size)
  }
}

// These say what a reader finds in any bytes, if it expects a table of `size` entries.
pub spec fn is_table(bytes: [u8], size: Int) -> Bool {
  has_lists(bytes) and differences_in(bytes).size <= size
}

pub spec fn differences_in(bytes: [u8]) -> [Int] {
  opaque

  expanded(codes_in(bytes, 0), codes_in(bytes, 1), codes_in(bytes, 2))
}

pub spec fn after_table(bytes: [u8]) -> [u8] { list_in(bytes, 3) }

// A reader finds just the differences that were added, and the table's end.
pub proof fn table_reads_back(writer: Writer, rest: [u8], size: Int) {
  require writer.differences().size <= size

  spec bytes = writer.bytes() + rest
  claim is_table(bytes, size) and after_table(bytes) == rest
  claim differences_in(bytes) == writer.differences()

  lists_read_back(bytes, writer.skips, writer.lows, writer.highs, rest)
}

pub data Change { at: Size, difference: Int }

// Reads a table's changes in order. `done` of them have been read, which cover the entries before
// `next`, and no other is before `passed`. The lists have been unpacked up to the `unpacked`th.
pub type Reader {
  pub readonly bytes: ProofOnly<List<u8>>,
  pub readonly size: Size,
  pub readonly passed: Size = 0,
  count: Size,
  done: Size = 0,
  next: Size = 0,
  unpacked: Size = 0,
  skip_input: Cursor,
  low_input: Cursor,
  high_input: Cursor,
  skips: [u32; block_size] = [0; block_size],
  lows: [u32; block_size] = [0; block_size],
  highs: [u32; block_size] = [0; block_size],
}
  claim has_lists(@bytes) and @count == count_in(@bytes) and @next <= @passed <= @size
  claim @done >= @count or @passed <= @next + codes_in(@bytes, 0)[@done]
  claim @done <= @count and @next == first_changes(@bytes, @done).size
  claim @unpacked % block_size == 0 and @done <= @unpacked <= @done + block_size
  claim is_unpacked(@bytes, 0, @skip_input.rest, @skips, @unpacked)
  claim is_unpacked(@bytes, 1, @low_input.rest, @lows, @unpacked)
  claim is_unpacked(@bytes, 2, @high_input.rest, @highs, @unpacked)

pub spec fn Reader.differences(self) -> [Int] { differences_in(@bytes) }

pub spec fn Reader.is_still(self, before: Reader) -> Bool {
  @bytes == before.bytes and @size == before.size
}

// Moves past a table of `size` entries.
pub inline fn Reader.open(edit input: Cursor, size: Size) -> Reader {
  claim if is_table(old input.rest, size) { succeeds }
  claim if succeeds {
    result.bytes == old input.rest and input.rest == after_table(old input.rest)
  }

  claim if succeeds { result.size == size and result.passed == 0 }

  spec bytes = input.rest
  count = input.varint_size()
  if count > size { fail Malformed {} }
  skip_input = skip_list(edit input, count)
  low_input = skip_list(edit input, count)
  high_input = skip_list(edit input, count)
  Reader { bytes: proof_only(bytes), size, count, skip_input, low_input, high_input }
}

// Returns a cursor at the list that was skipped.
inline fn skip_list(edit input: Cursor, count: Size) -> Cursor {
  claim succeeds == bitpack.has_list(old input.rest, count)
  claim if succeeds {
    result.rest == old input.rest and input.rest == after_list(old input.rest, count)
  }

  list = cursor.new(input.rest)
  bitpack.skip(edit input, count)
  list
}

// Returns the next change, if it's to an entry before `end`.
pub inline fn Reader.read_before(edit self, end: Size) -> Change? {
  require @passed <= end <= @size
  claim @is_still(old self)
  claim if result is some(change) {
    old @passed <= change.at < end
      and @passed == change.at + 1
      and difference_at(@differences(), change.at) == change.difference
      and every at in old @passed..change.at { difference_at(@differences(), at) == 0 }
  } else {
    @passed == end and every at in old @passed..end { difference_at(@differences(), at) == 0 }
  }

  claim if result is none and end == @size { (@done == @count) == is_table(@bytes, @size) }

  proof changes_are_first(@bytes, @done)
  if @done < @count {
    if @done == @unpacked { @unpack_block() }
    i = @done % block_size
    prove @skips[i] == codes_in(@bytes, 0)[@done]
      and @lows[i] == codes_in(@bytes, 1)[@done]
      and @highs[i] == codes_in(@bytes, 2)[@done]
    proof next_change_is(@bytes, @done)
    if @skips[i] < end - @next {
      @next += Int(@skips[i]) + 1
      (@done, @passed) = (@done + 1, @next)
      return Change { at: @next - 1, difference: difference_of(@lows[i], @highs[i]) }
    }
  }

  @passed = end
  none
}

// Checks that the changes that are left are all inside the table.
pub inline fn Reader.finish(edit self) {
  claim succeeds == is_table((old self).bytes, (old self).size)

  while @read_before(@size) is not none {}
  if @done < @count { fail Malformed {} }
}

inline fn Reader.unpack_block(edit self) {
  require @unpacked == @done < @count
  claim @unpacked == old @unpacked + block_size
  claim @bytes == old @bytes and @size == old @size and @count == old @count
  claim @done == old @done and @next == old @next and @passed == old @passed

  unpack_next(@bytes, 0, edit @skip_input, @count, @unpacked, edit @skips)
  unpack_next(@bytes, 1, edit @low_input, @count, @unpacked, edit @lows)
  unpack_next(@bytes, 2, edit @high_input, @count, @unpacked, edit @highs)
  @unpacked += block_size
}

inline fn unpack_next(
  bytes: ProofOnly<List<u8>>,
  list: Int,
  edit input: Cursor,
  count: Size,
  start: Size,
  edit codes: [u32; block_size],
) {
  require start < count
  proved require 0 <= list < 3, has_lists(bytes), count == count_in(bytes), start % block_size == 0
  proved require is_unpacked(bytes, list, input.rest, codes, start)
  claim is_unpacked(bytes, list, input.rest, codes, start + block_size)

  block = bitpack.next_block(edit input, proof_only(list_in(bytes, list)), count, start) catch _ {
    panic("the list was whole when it was skipped")
  }

  block.unpack(edit codes)
}

inline fn difference_of(low: u32, high: u32) -> Int {
  leb128.from_zigzag((u64(high) << 32) | u64(low))
}

// Visits the changes in a table of `size` entries, in order, with each one's place and difference.
pub inline fn visit_each(edit input: Cursor, size: Size, visit: fn(Size, Int) fails Malformed) {
  var reader = Reader.open(edit input, size)
  while reader.read_before(size) is some(change) { visit(change.at, change.difference) }
  reader.finish()
}
