// Why packed codes are read back, argued a bit at a time.

part of bitpack

// ## Bits

// Bits are counted from the first byte's lowest, and there are zeros after the last.
spec fn bit_in(bytes: [u8], at: Int) -> Bool {
  0 <= at < 8 * bytes.size and has_bit(bytes[at / 8], at % 8)
}

// A bit of a block's codes, when they're laid end to end.
spec fn code_bit(block: [u32], width: Int, at: Int) -> Bool {
  opaque

  width > 0 and 0 <= at < block.size * width and has_bit(block[at / width], at % width)
}

spec fn fits(code: u32, width: Int) -> Bool {
  every k in 0..64 { k < width or not has_bit(code, k) }
}

proof fn bit_is_of_code(block: [u32], width: Int, i: Int, k: Int) {
  require 0 <= i < block.size, 0 <= k < width
  claim code_bit(block, width, i * width + k) == has_bit(block[i], k)
}

proof fn same_bits(a: u32, b: u32) {
  require every k in 0..32 { has_bit(a, k) == has_bit(b, k) }
  claim a == b by bits
}

// ## Writing

spec fn body_byte(block: [u32], width: Int, at: Int) -> u8 {
  opaque

  claim every k in 0..8 { has_bit(result, k) == code_bit(block, width, 8 * at + k) } by { cases k }

  byte_with(
    code_bit(block, width, 8 * at),
    code_bit(block, width, 8 * at + 1),
    code_bit(block, width, 8 * at + 2),
    code_bit(block, width, 8 * at + 3),
    code_bit(block, width, 8 * at + 4),
    code_bit(block, width, 8 * at + 5),
    code_bit(block, width, 8 * at + 6),
    code_bit(block, width, 8 * at + 7),
  )
}

spec fn byte_with(a: Bool, b: Bool, c: Bool, d: Bool, e: Bool, f: Bool, g: Bool, h: Bool) -> u8 {
  claim has_bit(result, 0) == a, has_bit(result, 1) == b, has_bit(result, 2) == c
  claim has_bit(result, 3) == d, has_bit(result, 4) == e, has_bit(result, 5) == f
  claim has_bit(result, 6) == g, has_bit(result, 7) == h

  u8(a)
    | (u8(b) << 1)
    | (u8(c) << 2)
    | (u8(d) << 3)
    | (u8(e) << 4)
    | (u8(f) << 5)
    | (u8(g) << 6)
    | (u8(h) << 7)
}

// The word has `count` of the codes' bits, from `first` on, and then zeros.
spec fn word_has(word: u64, block: [u32], width: Int, first: Int, count: Int) -> Bool {
  every k in 0..64 {
    has_bit(word, k) == (k < count and code_bit(block, width, first + k))
  }
}

// The body has the codes' first bits, and zeros up to a whole byte.
spec fn body_has(body: [u8], block: [u32], width: Int, count: Int) -> Bool {
  every at in 0..(count + 7) / 8 * 8 {
    bit_in(body, at) == (at < count and code_bit(block, width, at))
  }
}

proof fn code_is_word(block: [u32], width: Int, i: Int) {
  require 0 <= i < block.size, fits(block[i], width)
  claim word_has(block[i], block, width, i * width, width)
}

proof fn words_join(
  low: u64,
  high: u64,
  block: [u32],
  width: Int,
  first: Int,
  count: Int,
  more: Int,
) {
  require 0 <= count < 64, more >= 0, word_has(low, block, width, first, count)
  require word_has(high, block, width, first + count, more)
  claim word_has(low | (high <<% count), block, width, first, count + more)
}

proof fn word_is_stored(
  before: [u8],
  body: [u8],
  at: Int,
  word: u64,
  block: [u32],
  width: Int,
  done: Int,
  count: Int,
) {
  require 0 <= 8 * at <= done, count >= 0, body_has(before, block, width, done)
  require has_le64(body, at, word), before.size == body.size, body[..at] == before[..at]
  require word_has(word, block, width, 8 * at, count)

  spec end = 8 * at + min(count, 64)
  claim body_has(body, block, width, end)
}

proof fn body_is_whole(body: [u8], block: [u32], width: Int) {
  spec size = (block.size * width + 7) / 8

  require width >= 0, size <= body.size, body_has(body, block, width, block.size * width)

  claim body[..size] == body_bytes(block, width)

  prove every at in 0..size { body[at] == body_byte(block, width, at) }
}

proof fn pair_is_word(block: [u32], width: Int, k: Int) {
  require 0 <= k, 2 * k + 1 < block.size, 0 < width < 16
  require fits(block[2 * k], width), fits(block[2 * k + 1], width)
  claim word_has(
    block[2 * k] | (block[2 * k + 1] <<% width),
    block,
    width,
    2 * k * width,
    2 * width,
  )
}

// ## Reading

// The number in some bits, with the lowest first.
spec fn number_in(bytes: [u8], first: Int, count: Int) -> u32 {
  decreases count
  claim every k in 0..32 {
    has_bit(result, k) == (k < count and bit_in(bytes, first + k))
  }

  if count <= 0 { return 0 }
  if count > 32 { return number_in(bytes, first, 32) }
  with_bit(number_in(bytes, first, count - 1), count - 1, bit_in(bytes, first + count - 1))
}

spec fn with_bit(number: u32, at: Int, is_set: Bool) -> u32 {
  require 0 <= at < 32
  claim every k in 0..32 {
    has_bit(result, k) == (has_bit(number, k) or (k == at and is_set))
  } by bits

  number | (u32(is_set) << at)
}

proof fn number_is_narrow(bytes: [u8], first: Int, count: Int) {
  require 0 <= count <= 32
  claim number_in(bytes, first, count) < 1 << count

  few_bits_are_small(number_in(bytes, first, count), count)
}

proof fn few_bits_are_small(number: u32, count: Int) {
  require 0 <= count <= 32, every k in 0..32 { k < count or not has_bit(number, k) }
  claim number < 1 << count by bits
}

proof fn loaded_bit(body: [u8], at: Int, k: Int) {
  require 0 <= at, at + 4 <= body.size, 0 <= k < 32
  claim has_bit(body.load_le32(at), k) == bit_in(body, 8 * at + k)

  (word, byte) = (body.load_le32(at), k / 8)
  prove byte_of(word, byte) == body[at + byte]
}

proof fn field_is_number(words: [u32; 8], body: [u8], at: Int, first_bit: u32, width: Int) {
  require 0 <= at, at + 32 <= body.size, every k in 0..8 { words[k] == body.load_le32(at + 4 * k) }
  require 0 <= width <= 32, first_bit + width <= 256, first_bit < 256
  claim field(words, first_bit, mask_of(width)) == number_in(body, 8 * at + first_bit, width)

  (word, shift) = (Int(first_bit) / 32, Int(first_bit) % 32)
  (found, wanted) =
    (field(words, first_bit, mask_of(width)), number_in(body, 8 * at + first_bit, width))
  prove every k in 0..32 { has_bit(found, k) == has_bit(wanted, k) } by {
    if shift + k < 32 {
      loaded_bit(body, at + 4 * word, shift + k)
    } else if k < width {
      loaded_bit(body, at + 4 * (word + 1), shift + k - 32)
    }
  }

  same_bits(found, wanted)
}

// ## Both

proof fn code_reads_back(bytes: [u8], block: [u32], width: Int, i: Int) {
  require 0 <= width <= 32,
    body_bytes(block, width).is_prefix_of(bytes),
    0 <= i < block.size,
    fits(block[i], width)
  claim number_in(bytes, i * width, width) == block[i]

  prove every k in 0..32 {
    has_bit(number_in(bytes, i * width, width), k) == has_bit(block[i], k)
  } by {
    if k < width {
      at = i * width + k
      bit_is_of_code(block, width, i, k)
      prove bytes[at / 8] == body_bytes(block, width)[at / 8]
    }
  }
}

proof fn blocks_read_back(bytes: [u8], codes: [u32], count: Int) {
  require 0 <= count <= block_count(codes.size), blocks_bytes(codes, count).is_prefix_of(bytes)
  decreases count
  claim block_start(bytes, codes.size, count) == blocks_bytes(codes, count).size
  claim every number in 0..count { has_block(bytes, codes.size, number) }
  claim every i in 0..min(count * block_size, codes.size) {
    code_in(bytes, codes.size, i) == codes[i]
  }

  if count > 0 {
    (before, first) = (blocks_bytes(codes, count - 1), (count - 1) * block_size)
    block = codes[first..min(first + block_size, codes.size)]
    width = width_needed(block)
    prove blocks_bytes(codes, count) == before + block_bytes(block)
    blocks_read_back(bytes, codes, count - 1)
    prove bytes[before.size] == width
      and body_bytes(block, width).is_prefix_of(bytes[before.size + 1..])
    prove every i in first..first + block.size { code_in(bytes, codes.size, i) == codes[i] } by {
      code_reads_back(bytes[before.size + 1..], block, width, i - first)
    }
  }
}
