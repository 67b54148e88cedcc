fn packed(codes: [u32]) -> List<u8> {
  var output = List<u8>()
  pack(codes, edit output)
  output
}

fn unpacked(bytes: [u8], count: Size) -> List<u32> {
  var input = cursor.new(bytes)
  codes = unpack_list(edit input, count)
  expect input.is_at_end()
  codes
}

// Follows the format one bit at a time.
fn plainly_packed(codes: [u32]) -> List<u8> {
  var output = List<u8>()
  for block in codes.chunks(32) {
    var width = 0
    while block.any(code => Int(code) >= 1 << width) { width += 1 }
    output.push(u8(width))
    for bit in 0..block.size * width {
      if bit % 8 == 0 { output.push(0) }
      output[output.size - 1] |= u8((block[bit / width] >> (bit % width)) & 1) << (bit % 8)
    }
  }

  output
}

test "the format, worked by hand" {
  expect packed([6, 1, 4]) == [3, 0b00_001_110, 0b1]
  expect packed([]) == []
  expect packed(List.filled(33, u32(0))) == [0, 0]
}

test "packing matches a plain version, and unpacking undoes it" (codes: List<u32>) {
  expect packed(codes) == plainly_packed(codes)
  expect unpacked(packed(codes), codes.size) == codes
}

test "every width, at the edges of a block" {
  for width in 0..=32 {
    for count in [1, 31, 32, 33, 64] {
      codes = List.filled_by(count, i => u32((0xffff_ffff - i * 0x0357_9bdf) >> (32 - width)))
      expect packed(codes) == plainly_packed(codes)
      expect packed_size(codes) == plainly_packed(codes).size
      expect unpacked(packed(codes), count) == codes
    }
  }
}

test "a block that's cut short or too wide is refused" {
  expect unpacked([3, 0], 3) fails cursor.Error { .. }
  expect unpacked([33, 0, 0, 0, 0, 0], 1) fails Malformed {}
  expect unpacked([0, 0], 1 << 50) fails Malformed {}
}
