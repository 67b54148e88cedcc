// Packs lists of small numbers, which are called codes, in blocks of 32. The reader has to know how
// many there are. Each block, including a short last one, has:
//
//   1 byte    the width in bits of its largest code, from 0 to 32
//   the rest  the codes, each of that width, lowest bit first, and padded with zeros to a whole byte

must not panic

import cursor { Cursor }

pub const block_size = 32
const max_width = 32

// Loads and stores may go past a block's end, but never further than this from its start.
const padded_size = block_size * max_width / 8 + 8

type Width = Int where 0 <= it <= max_width

// The bytes aren't something that this program could have written.
pub data Malformed {}

// Returns the number of bytes that `pack` would add.
pub simd fn packed_size(codes: [u32]) -> Int {
  claim result == size_from(codes, 0)

  var size = 0, start: Size = 0
  while start < codes.size {
    invariant 0 <= size <= 5 * start and start <= codes.size
    invariant size + size_from(codes, start) == size_from(codes, 0)

    block = block_at(codes, start)
    size += 1 + body_size(block.size, width_needed(block))
    start += block.size
  }

  size
}

pub simd fn pack(codes: [u32], edit output: List<u8>) {
  claim output.size == (old output).size + packed_size(codes)

  var at: Size = output.size, start: Size = 0
  while start < codes.size {
    invariant at + size_from(codes, start) == (old output).size + size_from(codes, 0)

    if output.size - at <= padded_size { output.grow_by(8 * padded_size, 0) }
    block = block_at(codes, start)
    width = width_needed(block)
    output[at] = u8(width)
    edit body = output[at + 1..][..padded_size]
    if width >= 16 or block.size < block_size {
      pack_singly(block, width, edit body)
    } else if width > 0 {
      pack_by_eights(block, width, edit body)
    }

    at += 1 + body_size(block.size, width)
    start += block.size
  }

  output.truncate(at)
}

// Each code is stored along with the unfinished byte before it, so the loop has no branch.
inline fn pack_singly(block: [u32], width: Width, edit body: [u8]) {
  require block.size <= block_size, body.size == padded_size

  var pending = u64(0)
  for i, code in block {
    first_bit = i * width
    pending |= u64(code) << (first_bit % 8)
    body.store_le64(first_bit / 8, pending)
    pending >>= (first_bit % 8 + width) / 8 * 8
  }
}

// Joins codes into pairs and then fours. Two fours make exactly `width` bytes.
inline fn pack_by_eights(block: [u32], width: Width, edit body: [u8]) {
  require block.size == block_size, 0 < width < 16, body.size == padded_size

  var pairs = [u32(0); 16], fours = [u64(0); 8]
  for k in 0..16 { pairs[k] = block[2 * k] | (block[2 * k + 1] <<% width) }
  for k in 0..8 {
    fours[k] = u64(pairs[2 * k]) | (u64(pairs[2 * k + 1]) <<% (2 * width))
  }

  for k in 0..4 {
    body.store_le64(k * width, fours[2 * k] | (fours[2 * k + 1] <<% (4 * width)))
    body.store_le64(k * width + 8, fours[2 * k + 1] >> (64 - 4 * width))
  }
}

// How many bytes the blocks from `start` on take.
spec fn size_from(codes: [u32], start: Int) -> Int {
  if not (0 <= start < codes.size <= 1 << 48) { return 0 }
  block = block_at(codes, start)
  1 + body_size(block.size, width_needed(block)) + size_from(codes, start + block.size)
}

inline fn block_at(codes: [u32], start: Size) -> [u32] {
  require start < codes.size

  codes[start..min(start + block_size, codes.size)]
}

// A block that hasn't been unpacked. `bytes` begins with its codes, and goes on to the input's end.
pub type Block { pub readonly width: Width, bytes: [u8] }

// Moves past the next block, given how many codes there are from it on.
pub inline fn next_block(edit input: Cursor, codes_left: Size) -> Block {
  width = Width.of(input.u8()) else fail Malformed {}
  bytes = input.rest
  _ = input.bytes(body_size(min(codes_left, block_size), width))
  Block { width, bytes }
}

pub fn skip(edit input: Cursor, count: Size) {
  for start in 0..count by block_size { _ = next_block(edit input, count - start) }
}

// After a short block's last code, there may be anything.
pub inline fn Block.unpack(self, edit codes: [u32]) {
  require codes.size == block_size

  if @bytes.size >= padded_size { return unpack_padded(@bytes, @width, edit codes) }
  var padded = [u8(0); padded_size]
  padded[..@bytes.size].copy_from(@bytes)
  unpack_padded(padded, @width, edit codes)
}

// Eight codes take `width` bytes, and each one is in at most two of their 32-bit words.
inline fn unpack_padded(body: [u8], width: Width, edit codes: [u32]) {
  require body.size >= padded_size, codes.size == block_size

  mask = u32.wrap((u64(1) << width) - 1)
  var first_bits = [u32(0); 8]
  for k in 0..8 { first_bits[k] = u32(k) * u32(width) }
  for eight in 0..4 {
    var words = [u32(0); 8], unpacked = [u32(0); 8]
    for k in 0..8 { words[k] = body.load_le32(eight * width + 4 * k) }
    for k in 0..8 {
      (word, shift) = (first_bits[k] >> 5, Int(first_bits[k] & 31))
      high = (words[Int((word + 1) & 7)] <<% 1) <<% (31 - shift)
      unpacked[k] = ((words[Int(word & 7)] >> shift) | high) & mask
    }

    for k in 0..8 { codes[8 * eight + k] = unpacked[k] }
  }
}

// `count` may come from the input, so it's checked against what's left before memory is allocated.
pub simd fn unpack_list(edit input: Cursor, count: Size) -> List<u32> {
  claim if succeeds { result.size == count }

  if count / block_size > input.remaining() { fail Malformed {} }
  var codes = List.filled(count + block_size, u32(0))
  for start in 0..count by block_size {
    next_block(edit input, count - start).unpack(edit codes[start..start + block_size])
  }

  codes.truncate(count)
  codes
}

inline fn width_needed(block: [u32]) -> Width {
  var all_bits = u32(0)
  if block.size == block_size {
    // A fixed count lets this be a few vector instructions.
    for i in 0..block_size { all_bits |= block[i] }
  } else {
    for code in block { all_bits |= code }
  }

  u64(all_bits).bit_width()
}

inline fn body_size(count: Size, width: Width) -> Size {
  require count <= block_size
  claim result <= 4 * count

  (count * width + 7) / 8
}
