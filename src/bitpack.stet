// Packs lists of small numbers, which are called codes, in blocks of 32. The reader has to know how
// many there are. Each block, including a short last one, has:
//
//   1 byte    the width in bits of its largest code, from 0 to 32
//   the rest  the codes, each of that width, lowest bit first, and padded with zeros to a whole byte

must not panic

part proofs/bitpack

import cursor { Cursor }

pub const block_size = 32
const max_width = 32

// Loads and stores may go past a block's end, but never further than this from its start.
const padded_size = block_size * max_width / 8 + 8

type Width = Int where 0 <= it <= max_width

// The bytes aren't something that this program could have written.
pub data Malformed {}

// The bytes that `pack` writes.
pub spec fn packed(codes: [u32]) -> [u8] { blocks_bytes(codes, block_count(codes.size)) }

pub spec fn block_count(code_count: Int) -> Int { (code_count + block_size - 1) / block_size }

spec fn blocks_bytes(codes: [u32], count: Int) -> [u8] {
  decreases count

  first = (count - 1) * block_size
  if not (0 <= first < codes.size) { return [] }
  blocks_bytes(codes, count - 1) + block_bytes(codes[first..min(first + block_size, codes.size)])
}

spec fn block_bytes(block: [u32]) -> [u8] {
  require block.size <= block_size

  [u8(width_needed(block))] + body_bytes(block, width_needed(block))
}

spec fn body_bytes(block: [u32], width: Int) -> [u8] {
  opaque

  claim result.size == max((block.size * width + 7) / 8, 0)
  claim every at in 0..result.size { result[at] == body_byte(block, width, at) }

  range_list(0, (block.size * width + 7) / 8).map(at => body_byte(block, width, at))
}

// These say what a reader finds in any bytes, if it expects them to begin with `count` codes.
pub spec fn has_list(bytes: [u8], count: Int) -> Bool {
  every number in 0..block_count(count) { has_block(bytes, count, number) }
}

pub spec fn list_size(bytes: [u8], count: Int) -> Int {
  block_start(bytes, count, block_count(count))
}

pub spec fn code_in(bytes: [u8], count: Int, i: Int) -> u32 {
  start = block_start(bytes, count, i / block_size)
  if start >= bytes.size { return 0 }
  number_in(bytes[start + 1..], i % block_size * bytes[start], bytes[start])
}

pub spec fn has_block(bytes: [u8], count: Int, number: Int) -> Bool {
  bytes.get(block_start(bytes, count, number)) is some(width)
    and width <= max_width
    and block_start(bytes, count, number + 1) <= bytes.size
}

pub spec fn block_start(bytes: [u8], count: Int, number: Int) -> Int {
  decreases number
  claim result >= max(number, 0)

  if number <= 0 { return 0 }
  last = block_start(bytes, count, number - 1)
  size = max(min(count - (number - 1) * block_size, block_size), 0)
  last + 1 + (size * Int(bytes.get(last) else 0) + 7) / 8
}

// A reader finds just the codes that were packed, and their end, whatever comes after them.
pub proof fn codes_read_back(bytes: [u8], codes: [u32]) {
  require packed(codes).is_prefix_of(bytes)
  claim has_list(bytes, codes.size) and list_size(bytes, codes.size) == packed(codes).size
  claim every i in 0..codes.size { code_in(bytes, codes.size, i) == codes[i] }

  blocks_read_back(bytes, codes, block_count(codes.size))
}

// Returns the number of bytes that `pack` would add.
pub simd fn packed_size(codes: [u32]) -> Int {
  claim result == size_from(codes, 0)

  var size = 0, start: Size = 0
  while start < codes.size {
    invariant 0 <= size <= 5 * start and start <= codes.size
    invariant size + size_from(codes, start) == size_from(codes, 0)

    block = block_at(codes, start)
    size += 1 + body_size(block.size, width_needed(block))
    start += block.size
  }

  size
}

pub simd fn pack(codes: [u32], edit output: List<u8>) {
  claim output == old output + packed(codes)
  claim output.size == (old output).size + packed_size(codes)

  var at: Size = output.size, start: Size = 0
  while start < codes.size {
    invariant at + size_from(codes, start) == (old output).size + size_from(codes, 0)
    invariant start <= codes.size and (start == codes.size or start % block_size == 0)
    invariant at <= output.size
      and output[..at] == old output + blocks_bytes(codes, block_count(start))

    if output.size - at <= padded_size { output.grow_by(8 * padded_size, 0) }
    block = block_at(codes, start)
    size = pack_block(block, edit output[at..][..1 + padded_size])
    at += size
    start += block.size
  }

  output.truncate(at)
}

// Returns the block's size in bytes.
inline fn pack_block(block: [u32], edit room: [u8]) -> Size {
  require block.size <= block_size, room.size == 1 + padded_size
  claim result == 1 + body_size(block.size, width_needed(block))
  claim room[..result] == block_bytes(block)

  width = width_needed(block)
  room[0] = u8(width)
  edit body = room[1..]
  if width >= 16 or block.size < block_size {
    pack_singly(block, width, edit body)
  } else if width > 0 {
    pack_by_eights(block, width, edit body)
  }

  proof body_is_whole(body, block, width)
  1 + body_size(block.size, width)
}

// Each code is stored along with the unfinished byte before it, so the loop has no branch.
inline fn pack_singly(block: [u32], width: Width, edit body: [u8]) {
  require block.size <= block_size, body.size == padded_size
  proved require every i in 0..block.size { fits(block[i], width) }
  claim body_has(body, block, width, block.size * width)

  var pending = u64(0)
  for i, code in block {
    invariant body_has(body, block, width, i * width)
    invariant word_has(pending, block, width, i * width / 8 * 8, i * width % 8)

    first_bit = i * width
    proof code_is_word(block, width, i)
    pending |= u64(code) <<% (first_bit % 8)
    body.store_le64(first_bit / 8, pending)
    pending >>= (first_bit % 8 + width) / 8 * 8
  }
}

// Joins codes into pairs and then fours. Two fours make exactly `width` bytes.
inline fn pack_by_eights(block: [u32], width: Width, edit body: [u8]) {
  require block.size == block_size, 0 < width < 16, body.size == padded_size
  proved require every i in 0..block.size { fits(block[i], width) }
  claim body_has(body, block, width, block_size * width)

  var pairs = [u32(0); 16], fours = [u64(0); 8]
  for k in 0..16 { pairs[k] = block[2 * k] | (block[2 * k + 1] <<% width) }
  for k in 0..8 {
    fours[k] = u64(pairs[2 * k]) | (u64(pairs[2 * k + 1]) <<% (2 * width))
  }

  prove every k in 0..8 { word_has(fours[k], block, width, 4 * k * width, 4 * width) } by {
    pair_is_word(block, width, 2 * k)
    pair_is_word(block, width, 2 * k + 1)
    words_join(pairs[2 * k], pairs[2 * k + 1], block, width, 4 * k * width, 2 * width, 2 * width)
  }

  for k in 0..4 {
    store_eight(fours[2 * k], fours[2 * k + 1], proof_only(block), width, k * width, edit body)
  }
}

inline fn store_eight(
  low: u64,
  high: u64,
  block: ProofOnly<List<u32>>,
  width: Width,
  at: Size,
  edit body: [u8],
) {
  require 0 < width < 16, at + 16 <= body.size
  proved require body_has(body, block, width, 8 * at),
    word_has(low, block, width, 8 * at, 4 * width)
  proved require word_has(high, block, width, 8 * at + 4 * width, 4 * width)
  claim body_has(body, block, width, 8 * at + 8 * width)

  (first, rest) = (low | (high <<% (4 * width)), high >> (64 - 4 * width))
  body.store_le64(at, first)
  proof word_is_stored(old body, body, at, first, block, width, 8 * at, 8 * width)
  body.store_le64(at + 8, rest)
}

// How many bytes the blocks from `start` on take.
spec fn size_from(codes: [u32], start: Int) -> Int {
  if not (0 <= start < codes.size <= 1 << 48) { return 0 }
  block = block_at(codes, start)
  1 + body_size(block.size, width_needed(block)) + size_from(codes, start + block.size)
}

inline fn block_at(codes: [u32], start: Size) -> [u32] {
  require start < codes.size

  codes[start..min(start + block_size, codes.size)]
}

// A block that hasn't been unpacked. `bytes` begins with its codes, and goes on to the input's end.
pub type Block { pub readonly width: Width, bytes: [u8] }

pub spec fn Block.code(self, i: Int) -> u32 {
  claim result < 1 << @width by { number_is_narrow(@bytes, i * @width, @width) }

  number_in(@bytes, i * @width, @width)
}

// Whether `rest` is what's left of a list's bytes once the blocks before `start` have been read.
pub spec fn is_at(rest: [u8], list: [u8], count: Int, start: Int) -> Bool {
  blocks = block_count(min(start, count))
  (every number in 0..blocks { has_block(list, count, number) })
    and block_start(list, count, blocks) <= list.size
    and rest == list[block_start(list, count, blocks)..]
}

// Moves past the block that begins with code `start` of a list of `count`, which began at `list`.
pub inline fn next_block(
  edit input: Cursor,
  list: ProofOnly<List<u8>>,
  count: Size,
  start: Size,
) -> Block {
  require start < count
  proved require start % block_size == 0, is_at(input.rest, list, count, start)
  claim if has_list(list, count) { succeeds }
  claim if succeeds { is_at(input.rest, list, count, start + block_size) }
  claim if succeeds {
    every i in 0..block_size { result.code(i) == code_in(list, count, start + i) }
  }

  width = Width.of(input.u8()) else fail Malformed {}
  bytes = input.rest
  _ = input.bytes(body_size(min(count - start, block_size), width))

  Block { width, bytes }
}

pub fn skip(edit input: Cursor, count: Size) {
  claim succeeds == has_list(old input.rest, count)
  claim if succeeds { is_at(input.rest, old input.rest, count, count) }

  spec list = input.rest
  for start in 0..count by block_size { _ = next_block(edit input, proof_only(list), count, start) }
}

// After a short block's last code, there may be anything.
pub inline fn Block.unpack(self, edit codes: [u32]) {
  require codes.size == block_size
  claim every i in 0..block_size { codes[i] == @code(i) }

  if @bytes.size >= padded_size { return unpack_padded(@bytes, @width, edit codes) }
  var padded = [u8(0); padded_size]
  padded[..@bytes.size].copy_from(@bytes)
  unpack_padded(padded, @width, edit codes)
}

// Eight codes take `width` bytes, and each one is in at most two of their 32-bit words.
inline fn unpack_padded(body: [u8], width: Width, edit codes: [u32]) {
  require body.size >= padded_size, codes.size == block_size
  claim every i in 0..block_size { codes[i] == number_in(body, i * width, width) }

  mask = mask_of(width)
  var first_bits = [u32(0); 8]
  for k in 0..8 { first_bits[k] = u32(k) * u32(width) }
  for eight in 0..4 {
    var words = [u32(0); 8], unpacked = [u32(0); 8]
    for k in 0..8 { words[k] = body.load_le32(eight * width + 4 * k) }
    for k in 0..8 {
      invariant every i in 0..k {
        unpacked[i] == number_in(body, (8 * eight + i) * width, width)
      }

      proof field_is_number(words, body, eight * width, first_bits[k], width)
      unpacked[k] = field(words, first_bits[k], mask)
    }

    for k in 0..8 { codes[8 * eight + k] = unpacked[k] }
  }
}

inline fn mask_of(width: Width) -> u32 { u32.wrap((u64(1) << width) - 1) }

inline fn field(words: [u32; 8], first_bit: u32, mask: u32) -> u32 {
  (word, shift) = (Int(first_bit >> 5), Int(first_bit & 31))
  high = (words[(word + 1) & 7] <<% 1) <<% (31 - shift)
  ((words[word & 7] >> shift) | high) & mask
}

inline fn width_needed(block: [u32]) -> Width {
  claim never panics
  claim every i in 0..block.size { fits(block[i], result) }

  var all_bits = u32(0)
  if block.size == block_size {
    // A fixed count lets this be a few vector instructions.
    for i in 0..block_size { all_bits |= block[i] }
  } else {
    for i, code in block {
      invariant every k in 0..i { block[k] | all_bits == all_bits }

      all_bits |= code
    }
  }

  u64(all_bits).bit_width()
}

inline fn body_size(count: Size, width: Width) -> Size {
  require count <= block_size
  claim result <= 4 * count

  (count * width + 7) / 8
}
