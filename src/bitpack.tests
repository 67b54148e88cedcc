import ./plain

fn bytes_of(codes: [u32]) -> List<u8> {
  var output = List<u8>()
  pack(codes, edit output)
  output
}

// Reads a list a block at a time, as the program does.
fn unpacked(bytes: [u8], count: Size) -> List<u32> {
  var input = cursor.new(bytes), codes = List<u32>(), block = [u32(0); block_size]
  for start in 0..count by block_size {
    next_block(edit input, proof_only(bytes), count, start).unpack(edit block)
    codes.extend(block.first_items(count - start))
  }

  expect input.is_at_end()
  codes
}

test "the format, worked by hand" {
  expect bytes_of([6, 1, 4]) == [3, 0b00_001_110, 0b1]
  expect bytes_of([]) == []
  expect bytes_of(List.filled(33, u32(0))) == [0, 0]
}

test "packing matches a plain version, and unpacking undoes it" (codes: List<u32>) {
  expect bytes_of(codes) == plain.packed(codes)
  expect unpacked(bytes_of(codes), codes.size) == codes
}

test "every width, at the edges of a block" {
  for width in 0..=32 {
    for count in [1, 31, 32, 33, 64] {
      codes = List.filled_by(count, i => u32((0xffff_ffff - i * 0x0357_9bdf) >> (32 - width)))
      expect bytes_of(codes) == plain.packed(codes)
      expect packed_size(codes) == plain.packed(codes).size
      expect unpacked(bytes_of(codes), count) == codes
    }
  }
}

test "a block that's cut short or too wide is refused" {
  expect unpacked([3, 0], 3) fails cursor.Error { .. }
  expect unpacked([33, 0, 0, 0, 0, 0], 1) fails Malformed {}
  expect unpacked([0, 0], 1 << 50) fails cursor.Error { .. }
}
