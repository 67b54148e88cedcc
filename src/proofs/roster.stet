// Why there's a space in the labels for every word that's looked for.

part of roster

pub spec fn spaces_in(text: [u8]) -> Int { text.count(byte => byte == ' ') }

// The first `count` of them are in order, and within the labels.
spec fn are_bounds(bounds: [Size], count: Int, size: Int) -> Bool {
  0 < count <= bounds.size
    and bounds[count - 1] <= size
    and every i in 1..count { bounds[i - 1] <= bounds[i] <= size }
}

spec fn is_within(mask: u64, from: Int, to: Int) -> Bool {
  every k in 0..64 {
    if has_bit(mask, k) { from <= k < to }
  }
}

pub proof fn one_bit_fewer(mask: u64) {
  claim masks.clear_first_set_bit(mask).count_ones() == max(mask.count_ones() - 1, 0) by bits
  claim (mask.count_ones() == 0) == (mask == 0) by bits
}

// The mask has the spaces among the first `count` bytes.
spec fn are_spaces(mask: u64, bytes: [u8], count: Int) -> Bool {
  0 <= count <= min(bytes.size, 64)
    and every k in 0..64 { has_bit(mask, k) == (k < count and bytes[k] == ' ') }
}

proof fn without_a_bit(mask: u64, at: Int) {
  require 0 <= at < 64
  claim every k in 0..64 {
    has_bit(mask & ~(u64(1) << at), k) == (has_bit(mask, k) and k != at)
  } by bits

  claim (mask & ~(u64(1) << at)).count_ones() == mask.count_ones() - Int(has_bit(mask, at)) by bits
}

proof fn a_bit_for_each_space(mask: u64, bytes: [u8], count: Int) {
  require are_spaces(mask, bytes, count)
  decreases count
  claim mask.count_ones() == spaces_in(bytes[..count])

  if count > 0 {
    without_a_bit(mask, count - 1)
    a_bit_for_each_space(mask & ~(u64(1) << (count - 1)), bytes, count - 1)
  }
}

proof fn word_has_one_space(text: [u8], size: Int) {
  require spaces_in(text) > 0, size == text.find_or_end(' ')
  claim size < text.size and spaces_in(text[size + 1..]) == spaces_in(text) - 1
}
