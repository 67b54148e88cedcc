// Why a line that the scanner takes is a usual one, and is read as it's written.

part of scan

// ## Masks

proof fn lines_are_the_rest(others: u64, count: Int) {
  require 0 < count <= 64
  claim every k in 0..64 {
    has_bit(~others & (~u64(0) >> (64 - count)), k) == (k < count and not has_bit(others, k))
  } by bits
}

spec fn is_rest(left: u64, lines: u64, done: Int) -> Bool {
  0 <= done <= 64 and every k in 0..64 { has_bit(left, k) == (k >= done and has_bit(lines, k)) }
}

// ## Cards

spec fn is_card_of(card: [u8], parser: Parser, label_count: Int, atom: Int) -> Bool {
  card.size >= 4
    and parser.slots.get(atom) == card.load_le32(0)
    and parser.roster.labels_at(atom) is some(labels)
    and appears_at(card, labels, 4)
    and labels.last() == ' '
    and spaces_in(labels) == label_count
}

// A card is blank, or is an atom's.
spec fn is_card(card: [u8], parser: Parser, label_count: Int) -> Bool {
  opaque

  (every byte in card { byte == 0 })
    or any atom in 0..parser.slots.size { is_card_of(card, parser, label_count, atom) }
}

spec fn is_card_at(cards: [u8], start: Int, size: Int, parser: Parser, label_count: Int) -> Bool {
  0 <= start
    and 0 <= size <= 4 + label_room
    and start + 4 + label_room <= cards.size
    and is_card(cards[start..start + size], parser, label_count)
}

spec fn are_cards(cards: [u8], count: Int, size: Int, parser: Parser, label_count: Int) -> Bool {
  every number in 0..count { is_card_at(cards, number * size, size, parser, label_count) }
}

spec fn Scanner.has_card_at(self, start: Int) -> Bool {
  is_card_at(@cards, start, @card_size, @parser, @label_count)
}

proof fn blank_cards(cards: [u8], count: Int, size: Int, parser: Parser, label_count: Int) {
  require 0 <= size <= 4 + label_room,
    cards.size == count * size + 4 + label_room,
    every byte in cards { byte == 0 }
  claim are_cards(cards, count, size, parser, label_count)
}

proof fn one_more_card(
  before: [u8],
  cards: [u8],
  count: Int,
  size: Int,
  parser: Parser,
  label_count: Int,
  number: Int,
  atom: Int,
) {
  spec start = number * size

  require 0 <= number < count,
    are_cards(before, count, size, parser, label_count),
    cards.size == before.size
  require is_card_at(before, start, size, parser, label_count)
  require cards[..start] == before[..start], cards[start + size..] == before[start + size..]
  require is_card_of(cards[start..start + size], parser, label_count, atom)

  claim are_cards(cards, count, size, parser, label_count)
}

// The ith line has its card's bytes, up to the space after its labels.
spec fn Scanner.is_on_card(self, lot: Lot, text: [u8], i: Int) -> Bool {
  if not (0 <= i < lot_size) { return false }
  (card, end) = (lot.card_starts[i], Int(lot.fields.ends[1][i]))
  @has_card_at(card)
    and 4 + end < @card_size
    and lot.slots[i] == @cards.load_le32(card)
    and every k in 0..end + 1 { text.get(margin + lot.starts[i] + k) == @cards[card + 4 + k] }
}

// Two texts that both end at their nth space are the same, if one begins with the other.
proof fn no_longer_labels(short: [u8], long: [u8]) {
  require short.is_prefix_of(long), long.last() == ' ', spaces_in(short) == spaces_in(long)
  claim short == long
}

proof fn labels_are_the_cards(own: [u8], card: [u8], parser: Parser, label_count: Int, atom: Int) {
  require is_card_of(card, parser, label_count, atom), appears_at(card, own, 4), own.last() == ' '
  require spaces_in(own) == max(label_count, 1)
  claim parser.roster.labels_at(atom) == own

  labels = parser.roster.labels_at(atom) else []
  if own.size <= labels.size {
    no_longer_labels(own, labels)
  } else {
    no_longer_labels(labels, own)
  }
}

// ## Lines

spec fn are_starts(starts: Starts, window: [u8], count: Int, limit: Int) -> Bool {
  0 <= count < starts.size and starts[0] == 0 and starts[count] <= limit and every i in 0..count {
    starts[i] < starts[i + 1]
      and starts[i + 1] + line_room < window.size
      and window[starts[i + 1] - 1] == '\n'
  }
}

// Starts have been written up to `line`, of the `total` that there are by the block's end.
spec fn is_noting(
  starts: Starts,
  window: [u8],
  block: Int,
  ends: u64,
  line: Int,
  total: Int,
) -> Bool {
  count = min(line, total)
  0 <= block
    and block + 2 * line_room < window.size
    and are_starts(starts, window, count, block + 64)
    and ends.count_ones() == total - count
    and every k in 0..64 {
      if has_bit(ends, k) { window[block + k] == '\n' and block + k >= starts[count] }
    }
}

// A line's last field ends at `end`, and the next line begins at `next`.
spec fn ends_line(text: [u8], end: Int, next: Int) -> Bool {
  text.get(next - 1) == '\n'
    and (next == end + 1 or (next == end + 2 and text.get(end) is some(' ' | '\r')))
}

// ## Fields

spec fn are_spaces(spaces: u64, line: [u8]) -> Bool {
  line.size > margin + line_room and every k in 0..64 {
    if has_bit(spaces, k) { line[margin + k] == ' ' }
  }
}

// The mask has the line's spaces, apart from the first `count`.
spec fn has_passed(spaces: u64, line: [u8], count: Int) -> Bool {
  first = masks.first_set_bit(spaces)
  are_spaces(spaces, line)
    and (first == 64 or spaces_in(line[margin..margin + first]) == count)
    and every k in first..64 { has_bit(spaces, k) == (line[margin + k] == ' ') }
}

proof fn one_more_space(spaces: u64, line: [u8], count: Int) {
  require has_passed(spaces, line, count)
  claim has_passed(spaces & (spaces -% 1), line, count + 1)

  rest = masks.clear_first_set_bit(spaces)
  prove rest == spaces & (spaces -% 1)
  (first, next) = (masks.first_set_bit(spaces), masks.first_set_bit(rest))
  if next < 64 {
    prove first < next and has_bit(spaces, first)
    between = line[margin + first + 1..margin + next]
    prove every k in 0..between.size { between[k] != ' ' }

    prove line[margin..margin + next] == line[margin..margin + first] + [' '] + between
  }
}

// A line has been cut up to the end that's numbered `last`.
spec fn has_cuts(
  fields: Fields,
  i: Int,
  line: [u8],
  label_count: Int,
  has_images: Bool,
  last: Int,
) -> Bool {
  0 <= i < lot_size
    and 1 <= last < 8
    and line.size == margin + line_room + 2
    and (every k in 1..last + 1 {
      end = Int(fields.ends[k][i])
      end <= 64 and (end == 64 or k == last_field(has_images) or line[margin + end] == ' ')
    })
    and (fields.ends[1][i] == 64
      or spaces_in(line[margin..margin + fields.ends[1][i]]) == max(label_count - 1, 0))
    and (every axis in 0..min(last - 1, 3) {
      fields.initials[axis][i] == line.get(margin + fields.ends[1 + axis][i] + 1)
        and every j in 0..8 {
          fields.positions[axis][8 * i + j] == line.get(fields.ends[2 + axis][i] + j)
        }
    })
    and every axis in 0..last - 4 {
      every j in 0..4 {
        fields.images[axis][4 * i + j] == line.get(fields.ends[5 + axis][i] + 4 + j)
      }
    }
}

spec fn is_cut(
  fields: Fields,
  i: Int,
  text: [u8],
  start: Int,
  label_count: Int,
  has_images: Bool,
) -> Bool {
  0 <= start
    and start + margin + line_room + 2 <= text.size
    and has_cuts(
      fields,
      i,
      text[start..start + margin + line_room + 2],
      label_count,
      has_images,
      last_field(has_images),
    )
}

// What was cut from the first `count` lines is as it was.
spec fn keeps_lanes(fields: Fields, before: Fields, count: Int) -> Bool {
  count <= lot_size
    and (every k in 0..8 {
      every i in 0..count { fields.ends[k][i] == before.ends[k][i] }
    })
    and every axis in 0..3 {
      (every i in 0..count { fields.initials[axis][i] == before.initials[axis][i] })
        and (every at in 0..8 * count { fields.positions[axis][at] == before.positions[axis][at] })
        and every at in 0..4 * count { fields.images[axis][at] == before.images[axis][at] }
    }
}

// ## Numbers

spec fn Lot.has_lengths(self, i: Int) -> Bool {
  0 <= i < lot_size and every axis in 0..3 { @fields.has_length(axis, i, @lengths[axis][i]) }
}

spec fn is_word_for(
  word: u32,
  fields: Fields,
  axis_number: Int,
  i: Int,
  axis: Axis,
  length: Length,
  has_images: Bool,
) -> Bool {
  bare = word_for(axis, length)
  bare != spilled
    and if has_images { fields.has_flag(axis_number, i, bare, word) } else { word == bare }
}

spec fn Lot.has_words(self, i: Int, rulers: [Ruler; 3], has_images: Bool) -> Bool {
  0 <= i < lot_size and every axis in 0..3 {
    is_word_for(@words[axis][i], @fields, axis, i, rulers[axis].axis, @lengths[axis][i], has_images)
  }
}

// Where the ith line's kth field after its labels begins, or would.
spec fn Lot.field_start(self, i: Int, k: Int) -> Int {
  if 0 <= i < lot_size and 0 <= k < 7 {
    margin + @starts[i] + @fields.ends[1 + k][i] + 1
  } else {
    0
  }
}

spec fn Lot.has_numbers(self, text: [u8], i: Int, rulers: [Ruler; 3], has_images: Bool) -> Bool {
  at = @field_start(i, 0)
  0 <= i < lot_size
    and usual.has_numbers(text, at, margin + @starts[i + 1], has_images)
    and every axis in 0..3 {
      @words[axis][i] != spilled
        and from_word(@words[axis][i])
          == usual.coordinate_in(text, at, axis, has_images, rulers[axis].axis)
        and @lengths[axis][i] == usual.position_in(text, at, axis)
    }
}

spec fn Scanner.has_atom(self, lot: Lot, text: [u8], i: Int, atom: Int) -> Bool {
  0 <= i < lot_size
    and @parser.slots.get(atom) == lot.slots[i]
    and @parser.roster.labels_end(atom, text, margin + lot.starts[i]) == lot.field_start(i, 0)
}

spec fn Scanner.has_read(self, lot: Lot, text: [u8], i: Int, rulers: [Ruler; 3]) -> Bool {
  lot.has_numbers(text, i, rulers, @has_images)
    and any atom in 0..@parser.slots.size { @has_atom(lot, text, i, atom) }
}

// Each stage has accepted the ith line.
spec fn Lot.is_accepted(
  self,
  text: [u8],
  i: Int,
  label_count: Int,
  rulers: [Ruler; 3],
  has_images: Bool,
) -> Bool {
  0 <= i < lot_size
    and is_cut(@fields, i, text, @starts[i], label_count, has_images)
    and ends_line(
      text,
      margin + @starts[i] + @fields.ends[last_field(has_images)][i],
      margin + @starts[i + 1],
    )
    and @has_lengths(i)
    and @has_words(i, rulers, has_images)
}

proof fn bare_word_is_snapped(axis: Axis, length: Length) {
  require word_for(axis, length) != spilled

  spec found = from_word(word_for(axis, length))
  claim found.image == 0
    and found.cell == axis.snap(length).cell
    and found.box == axis.snap(length).box
}

// The kth field is a word between its two cuts, and has the value that was read.
proof fn field_is_read(
  lot: Lot,
  text: [u8],
  i: Int,
  label_count: Int,
  rulers: [Ruler; 3],
  has_images: Bool,
  k: Int,
) {
  require lot.is_accepted(text, i, label_count, rulers, has_images),
    0 <= k < usual.field_count(has_images)

  spec (start, end) = (lot.field_start(i, k), lot.field_start(i, k + 1) - 1)
  claim start < end and decimal.is_word(text, start, end) and text[start - 1] == ' '
  claim if k < 3 {
    decimal.is_exact(text[start..end]) and decimal.length_in(text[start..end]) == lot.lengths[k][i]
  } else {
    parsed_int(text[start..end]) == Int(from_word(lot.words[k - 3][i]).image)
  }

  (fields, line) = (lot.fields, text[lot.starts[i]..lot.starts[i] + margin + line_room + 2])
  prove every n in 0..usual.field_count(has_images) {
    fields.ends[n + 1][i] + 1 < fields.ends[n + 2][i] <= 64
  }

  prove line[margin + fields.ends[k + 1][i]] == ' '
  prove text[end] <= ' '

  word = text[start..end]
  prove word.size == fields.field_size(k, i)
  if k < 3 {
    prove every n in 1..min(word.size, 8) + 1 {
      word[word.size - n] == fields.positions[k][8 * i + 8 - n]
    }
  } else {
    axis = k - 3
    prove every n in 1..min(word.size, 4) + 1 {
      word[word.size - n] == fields.images[axis][4 * i + 4 - n]
    }

    prove is_word_for(
      lot.words[axis][i],
      fields,
      axis,
      i,
      rulers[axis].axis,
      lot.lengths[axis][i],
      true,
    )
  }
}

proof fn numbers_are_read(
  lot: Lot,
  text: [u8],
  i: Int,
  label_count: Int,
  rulers: [Ruler; 3],
  has_images: Bool,
) {
  require lot.is_accepted(text, i, label_count, rulers, has_images)
  claim lot.has_numbers(text, i, rulers, has_images)

  (at, count) = (lot.field_start(i, 0), usual.field_count(has_images))
  prove every k in 0..count {
    usual.word_end(text, lot.field_start(i, k)) + 1 == lot.field_start(i, k + 1)
  } by {
    field_is_read(lot, text, i, label_count, rulers, has_images, k)
    usual.word_has_one_end(text, lot.field_start(i, k), lot.field_start(i, k + 1) - 1)
  }

  prove every k in 0..count + 1 { usual.field_start(text, at, k) == lot.field_start(i, k) }
  prove every k in 0..count {
    usual.is_number(text, at, k)
      and text.get(usual.field_start(text, at, k) - 1) == ' '
      and if k < 3 {
        usual.position_in(text, at, k) == lot.lengths[k][i]
      } else {
        usual.image_in(text, at, k - 3, true) == from_word(lot.words[k - 3][i]).image
      }
  } by {
    field_is_read(lot, text, i, label_count, rulers, has_images, k)
    prove usual.field(text, at, k) == text[lot.field_start(i, k)..lot.field_start(i, k + 1) - 1]
  }

  prove usual.field_start(text, at, count)
    == margin + lot.starts[i] + lot.fields.ends[last_field(has_images)][i] + 1
  prove usual.has_numbers(text, at, margin + lot.starts[i + 1], has_images)
  prove every axis in 0..3 {
    lot.words[axis][i] != spilled
      and from_word(lot.words[axis][i])
        == usual.coordinate_in(text, at, axis, has_images, rulers[axis].axis)
  } by {
    prove is_word_for(
      lot.words[axis][i],
      lot.fields,
      axis,
      i,
      rulers[axis].axis,
      lot.lengths[axis][i],
      has_images,
    )
    bare_word_is_snapped(rulers[axis].axis, lot.lengths[axis][i])
    prove usual.position_in(text, at, axis) == lot.lengths[axis][i]
    prove if has_images {
      usual.image_in(text, at, 3 + axis - 3, true) == from_word(lot.words[3 + axis - 3][i]).image
    }
  }
}

proof fn line_is_read(
  scanner: Scanner,
  lot: Lot,
  text: [u8],
  count: Int,
  i: Int,
  rulers: [Ruler; 3],
) {
  require 0 <= i < count <= lot_size, scanner.is_on_card(lot, text, i)
  require lot.is_accepted(text, i, scanner.label_count, rulers, scanner.has_images)
  claim scanner.has_read(lot, text, i, rulers)

  numbers_are_read(lot, text, i, scanner.label_count, rulers, scanner.has_images)
  (start, end, card_start) =
    (margin + lot.starts[i], Int(lot.fields.ends[1][i]), lot.card_starts[i])
  (own, card) =
    (text[start..start + end + 1], scanner.cards[card_start..card_start + scanner.card_size])
  line = text[lot.starts[i]..lot.starts[i] + margin + line_room + 2]
  prove line[margin + end] == ' ' and own == line[margin..margin + end] + [' ']
  prove spaces_in(own) == max(scanner.label_count, 1)
  prove appears_at(card, own, 4) and card[4 + end] == ' '
  prove any atom in 0..scanner.parser.slots.size {
    is_card_of(card, scanner.parser, scanner.label_count, atom)
  } by {
    unfold is_card(card, scanner.parser, scanner.label_count)
  }

  prove every atom in 0..scanner.parser.slots.size {
    if is_card_of(card, scanner.parser, scanner.label_count, atom) {
      scanner.has_atom(lot, text, i, atom)
    }
  } by {
    labels_are_the_cards(own, card, scanner.parser, scanner.label_count, atom)
  }
}

// ## Storing

spec fn Lot.are_slots_under(self, lines: u64, count: Int) -> Bool {
  every i in 0..lot_size {
    if has_bit(lines, i) { @slots[i] < count }
  }
}

// Whether the ith line is the last to be stored in its slot, of the first `count`.
spec fn Lot.is_last(self, lines: u64, count: Int, i: Int) -> Bool {
  0 <= i < count <= lot_size
    and has_bit(lines, i)
    and every later in i + 1..count { not has_bit(lines, later) or @slots[later] != @slots[i] }
}

spec fn Lot.are_stored(
  self,
  lines: u64,
  count: Int,
  first_row: Size,
  words: [u32],
  rows: [u32],
) -> Bool {
  every i in 0..count {
    if @is_last(lines, count, i) {
      rows.get(@slots[i]) == u32.wrap(first_row + i)
        and every axis in 0..3 { words.get(3 * Int(@slots[i]) + axis) == @words[axis][i] }
    }
  }
}

spec fn Lot.are_kept(self, lines: u64, count: Int, positions: [Length]) -> Bool {
  every i in 0..count {
    if @is_last(lines, count, i) {
      every axis in 0..3 {
        positions.get(3 * Int(@slots[i]) + axis) == @lengths[axis][i]
      }
    }
  }
}

proof fn line_is_stored(
  scanner: Scanner,
  lot: Lot,
  frame: Partial,
  text: [u8],
  i: Int,
  count: Int,
  lines: u64,
  first_row: Size,
  rulers: [Ruler; 3],
) {
  require 0 <= i < count <= lot_size,
    has_bit(lines, i),
    every k in count..64 { not has_bit(lines, k) }
  require scanner.has_read(lot, text, i, rulers),
    every axis in 0..3 { rulers[axis].axis == frame.heading.axes[axis] }
  require lot.are_stored(lines, lot_size, first_row, frame.coordinates.words, frame.rows)
  require frame.positions.is_empty() or lot.are_kept(lines, lot_size, frame.positions)
  claim lot.is_repeated(i, count)
    or first_row + i >= 1 << 32
    or frame.has_line(lot.slots[i], first_row + i, text, lot.field_start(i, 0), scanner.has_images)

  prove lot.is_repeated(i, count) or lot.is_last(lines, lot_size, i)
}
