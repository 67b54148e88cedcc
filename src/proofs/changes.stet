// Why a table's changes are read back.

part of changes

spec fn zeros(count: Int) -> [Int] {
  claim result.size == max(count, 0), every i in 0..result.size { result[i] == 0 }

  if count <= 0 { [] } else { zeros(count - 1) + [0] }
}

// The differences that three lists stand for.
spec fn expanded(skips: [u32], lows: [u32], highs: [u32]) -> [Int] {
  decreases skips.size
  claim lows.size != skips.size or highs.size != skips.size or result.size >= skips.size

  last = skips.size - 1
  if last < 0 or lows.size != skips.size or highs.size != skips.size { return [] }
  expanded(skips[..last], lows[..last], highs[..last])
    + zeros(skips[last])
    + [difference_of(lows[last], highs[last])]
}

proof fn differences_add_up(differences: [Int], table: [Int], row_size: Int, at: Int) {
  require row_size > 0, 0 <= at < table.size
  require every k in 0..table.size {
    Int.min_value() <= table[k] <= Int.max_value()
      and difference_at(differences, k)
        == wrapped(table[k] - if k < row_size { 0 } else { table[k - row_size] })
  }

  decreases at
  claim entry_at(differences, row_size, at) == table[at]

  if at >= row_size {
    differences_add_up(differences, table, row_size, at - row_size)
  }
}

spec fn count_in(bytes: [u8]) -> Int { max(leb128.first(bytes), 0) }

// The bytes from one of the three lists on.
spec fn list_in(bytes: [u8], number: Int) -> [u8] {
  decreases number

  if number <= 0 {
    return bytes[min(max(leb128.end(bytes, 0), 0), bytes.size)..]
  }

  after_list(list_in(bytes, number - 1), count_in(bytes))
}

spec fn after_list(bytes: [u8], count: Int) -> [u8] {
  bytes[min(bitpack.list_size(bytes, count), bytes.size)..]
}

spec fn has_lists(bytes: [u8]) -> Bool {
  leb128.end(bytes, 0) > 0
    and bitpack.has_list(list_in(bytes, 0), count_in(bytes))
    and bitpack.has_list(list_in(bytes, 1), count_in(bytes))
    and bitpack.has_list(list_in(bytes, 2), count_in(bytes))
}

spec fn codes_in(bytes: [u8], number: Int) -> [u32] {
  opaque

  claim result.size == count_in(bytes)
  claim every i in 0..result.size {
    result[i] == bitpack.code_in(list_in(bytes, number), count_in(bytes), i)
  }

  range_list(0, count_in(bytes))
    .map(i => bitpack.code_in(list_in(bytes, number), count_in(bytes), i))
}

// A list has been read up to `end`, and `codes` has the block before that.
spec fn is_unpacked(
  bytes: [u8],
  number: Int,
  rest: [u8],
  codes: [u32; block_size],
  end: Int,
) -> Bool {
  bitpack.is_at(rest, list_in(bytes, number), count_in(bytes), end)
    and (end == 0 or every i in 0..block_size {
      codes[i] == bitpack.code_in(list_in(bytes, number), count_in(bytes), end - block_size + i)
    })
}

spec fn first_changes(bytes: [u8], count: Int) -> [Int] {
  if not (0 <= count <= count_in(bytes)) { return [] }
  expanded(codes_in(bytes, 0)[..count], codes_in(bytes, 1)[..count], codes_in(bytes, 2)[..count])
}

proof fn next_change_is(bytes: [u8], done: Int) {
  require 0 <= done < count_in(bytes)

  spec (skips, lows, highs) = (codes_in(bytes, 0), codes_in(bytes, 1), codes_in(bytes, 2))
  claim first_changes(bytes, done + 1)
    == first_changes(bytes, done) + zeros(skips[done]) + [difference_of(lows[done], highs[done])]
  claim first_changes(bytes, done + 1).is_prefix_of(differences_in(bytes))

  changes_are_first(bytes, done + 1)
}

proof fn changes_are_first(bytes: [u8], done: Int) {
  require 0 <= done <= count_in(bytes)
  decreases count_in(bytes) - done
  claim first_changes(bytes, done).is_prefix_of(differences_in(bytes))
  claim done < count_in(bytes) or first_changes(bytes, done) == differences_in(bytes)
  claim differences_in(bytes).size >= count_in(bytes)

  if done < count_in(bytes) { changes_are_first(bytes, done + 1) }
}

proof fn list_reads_back(bytes: [u8], number: Int, codes: [u32], rest: [u8]) {
  require number >= 0, count_in(bytes) == codes.size, list_in(bytes, number) == packed(codes) + rest
  claim bitpack.has_list(list_in(bytes, number), codes.size)
  claim codes_in(bytes, number) == codes and list_in(bytes, number + 1) == rest

  bitpack.codes_read_back(list_in(bytes, number), codes)
}

proof fn lists_read_back(bytes: [u8], skips: [u32], lows: [u32], highs: [u32], rest: [u8]) {
  require lows.size == skips.size, highs.size == skips.size, skips.size <= 1 << 56
  require bytes == leb128.encoding(skips.size) + packed(skips) + packed(lows) + packed(highs) + rest
  claim has_lists(bytes) and after_table(bytes) == rest
  claim differences_in(bytes) == expanded(skips, lows, highs)

  list_reads_back(bytes, 0, skips, packed(lows) + packed(highs) + rest)
  list_reads_back(bytes, 1, lows, packed(highs) + rest)
  list_reads_back(bytes, 2, highs, rest)
}
