// Packs lists of small numbers, which are called codes, in blocks of 32. The reader has to know how
// many there are. Each block, including a short last one, has:
//
//   1 byte    the width in bits of its largest code, from 0 to 32
//   the rest  the codes, each of that width, lowest bit first, and padded with zeros to a whole byte

must not panic

import cursor { Cursor }

const block_size = 32
const max_width = 32

// The bytes of the largest block, and room for a 64-bit load or store at its end.
const padded_size = block_size * max_width / 8 + 8

type Width = Int where 0 <= it <= max_width

// The bytes aren't something that this program could have written.
pub data Malformed {}

// Returns the number of bytes that `pack` would add.
pub simd fn packed_size(codes: [u32]) -> Int {
  claim result == size_from(codes, 0)

  var size = 0, start: Size = 0
  while start < codes.size {
    invariant 0 <= size <= 5 * start and start <= codes.size
    invariant size + size_from(codes, start) == size_from(codes, 0)

    block = block_at(codes, start)
    size += 1 + body_size(block.size, width_needed(block))
    start += block.size
  }

  size
}

pub simd fn pack(codes: [u32], edit output: List<u8>) {
  claim output.size == (old output).size + packed_size(codes)

  var body = [u8(0); padded_size], start: Size = 0
  while start < codes.size {
    invariant output.size + size_from(codes, start) == (old output).size + size_from(codes, 0)

    block = block_at(codes, start)
    width = width_needed(block)

    // Each code is stored along with the unfinished byte before it, so the loop has no branch.
    var pending = u64(0)
    for i, code in block {
      first_bit = i * width
      pending |= u64(code) << (first_bit % 8)
      body.store_le64(first_bit / 8, pending)
      pending >>= (first_bit % 8 + width) / 8 * 8
    }

    output.push(u8(width))
    output.extend(body[..body_size(block.size, width)])
    start += block.size
  }
}

// How many bytes the blocks from `start` on take.
spec fn size_from(codes: [u32], start: Int) -> Int {
  if not (0 <= start < codes.size <= 1 << 48) { return 0 }
  block = block_at(codes, start)
  1 + body_size(block.size, width_needed(block)) + size_from(codes, start + block.size)
}

inline fn block_at(codes: [u32], start: Size) -> [u32] {
  require start < codes.size

  codes[start..min(start + block_size, codes.size)]
}

// Fills `codes` from the input.
pub fn unpack(edit input: Cursor, edit codes: [u32]) {
  var body = [u8(0); padded_size]
  for start in 0..codes.size by block_size {
    count = min(block_size, codes.size - start)
    width = Width.of(input.u8()) else fail Malformed {}
    size = body_size(count, width)
    body[..size].copy_from(input.bytes(size))

    mask = (u64(1) << width) - 1
    for i in 0..count {
      first_bit = i * width
      codes[start + i] = u32.wrap((body.load_le64(first_bit / 8) >> (first_bit % 8)) & mask)
    }
  }
}

// `count` may come from the input, so it's checked against what's left before memory is allocated.
pub fn unpack_list(edit input: Cursor, count: Size) -> List<u32> {
  claim if succeeds { result.size == count }

  if count / block_size > input.remaining() { fail Malformed {} }
  var codes = List.filled(count, u32(0))
  unpack(edit input, edit codes)
  codes
}

inline fn width_needed(block: [u32]) -> Width {
  var all_bits = u32(0)
  if block.size == block_size {
    // A fixed count lets this be a few vector instructions.
    for i in 0..block_size { all_bits |= block[i] }
  } else {
    for code in block { all_bits |= code }
  }

  u64(all_bits).bit_width()
}

inline fn body_size(count: Size, width: Width) -> Size {
  require count <= block_size
  claim result <= 4 * count

  (count * width + 7) / 8
}
