// Reads the lines of a frame quickly, if they're like most dumps': the id and other labels, x y z,
// and perhaps ix iy iz, with one space between them. The general parser reads any other line.
//
// Nothing here says what's wrong with a frame. It only gives up, and then `Parser.parse` can say.

part proofs/scan

import masks
import ./coordinates { from_word, spilled }
import ./decimal
import ./dump
import ./frames { Frame }
import ./grid { Axis, Length }
import ./numbers { Fields, lot_size }
import ./parser { Parser, Partial, unseen }
import ./roster { UsualColumns, one_bit_fewer, spaces_in }
import ./ruler { Ruler, word_for }
import ./usual

// Labels are compared as this many bytes, and lines are cut from windows of `line_room`.
const label_room = 32
const line_room = 64

// A number is loaded along with up to this many bytes before it.
pub const margin = 8

// Each atom has a card, which its id leads to: its slot in four bytes, and then its labels. A line
// is only believed if it begins with those labels, so two ids may lead to one card.
pub type Scanner {
  parser: Parser,
  label_count: Size,
  has_images: Bool,
  cards: List<u8> = [],
  card_size: u8 = 0,
  id_mask: u32 = 0,
}
  claim @cards.is_empty() or (@parser.is_usual(@has_images) and 4 <= @card_size <= 4 + label_room)
  claim @cards.is_empty() or are_cards(@cards, @id_mask + 1, @card_size, @parser, @label_count)

pub fn Scanner.new(take parser: Parser) -> Scanner {
  columns = parser.roster.columns
  if columns.usual() is some(UsualColumns { label_count, has_images }) and columns.find("id") == 0 {
    (cards, card_size, id_mask) = make_cards(parser, label_count)
    return Scanner { parser, label_count, has_images, cards, card_size, id_mask }
  }

  Scanner { parser, label_count: 0, has_images: false }
}

fn make_cards(parser: Parser, label_count: Size) -> (List<u8>, u8, u32) {
  require parser.ids.size == parser.slots.size == parser.roster.atom_count(),
    parser.ids.size < 1 << 32
  claim never panics
  claim 4 <= result.1 <= 4 + label_room
    and are_cards(result.0, result.2 + 1, result.1, parser, label_count)

  (roster, count) = (parser.roster, parser.ids.size)
  id_range = (parser.ids.max() else 0).checked_sub(parser.ids.min() else 0) else Int.max_value()
  id_mask = u32.wrap((1 << u64(min(id_range, 4 * count)).bit_width()) - 1)
  var longest: Size = 0
  for atom in 0..count { longest = max(longest, roster.labels_of(atom).size) }
  size = 4 + min(longest, label_room)
  var cards = List.filled((Int(id_mask) + 1) * size + 4 + label_room, u8(0))
  proof blank_cards(cards, id_mask + 1, size, parser, label_count)
  for atom in 0..count {
    invariant are_cards(cards, id_mask + 1, size, parser, label_count)

    labels = roster.labels_of(atom)
    if labels.size > size - 4 or not are_whole(labels, label_count) { continue }
    number = card_number(u32(numbers.guess_for(labels.cut(' ').0)), id_mask)
    spec before = cards
    fill_card(parser.slots[atom], labels, edit cards[number * size..][..size])
    proof one_more_card(before, cards, id_mask + 1, size, parser, label_count, number, atom)
  }

  (cards, u8(size), id_mask)
}

inline fn card_number(id: u32, id_mask: u32) -> Size {
  claim result <= id_mask

  Int(id & id_mask)
}

// Each label has a space after it.
inline fn are_whole(labels: [u8], label_count: Size) -> Bool {
  labels.last() == ' ' and labels.count(byte => byte == ' ') == label_count
}

inline fn fill_card(slot: u32, labels: [u8], edit card: [u8]) {
  require 4 + labels.size <= card.size
  claim card.load_le32(0) == slot and appears_at(card, labels, 4)

  card[4..4 + labels.size].copy_from(labels)
  card.store_le32(0, slot)
}

// Reads a whole frame, with the same results and failures as the parser has.
pub fn Scanner.parse(self, text: [u8]) -> Frame {
  var (draft, at) = @begin(text) else return @parser.parse(text)
  if not @add_lines(text, at, edit draft) { return @parser.parse(text) }
  draft.finish() else @parser.parse(text)
}

// A frame, and how many of its rows have been read.
pub type Draft { frame: Partial, row_count: Size = 0 }

// Reads the heading in a frame's first lines, and returns where it ends.
pub fn Scanner.begin(self, text: [u8]) -> (Draft, Size)? {
  (frame, at) = @parser.begin(text) catch _ { return none }
  (Draft { frame }, at)
}

// There were as many lines as atoms, so if no atom is missing, none came twice.
pub fn Draft.finish(take self) -> Frame? {
  if @row_count < @frame.rows.size or @frame.rows.has(unseen) { return none }
  (take @frame).into_frame()
}

// Reads the lines from `start` on, which have to be whole. Returns false to give up on the frame.
pub fn Scanner.add_lines(self, text: [u8], start: Size, edit draft: Draft) -> Bool {
  require margin <= start <= text.size, start == text.size or text.ends_with("\n")
  require draft.frame.has_room_for(@parser.ids.size), draft.row_count <= @parser.ids.size

  axes = draft.frame.heading.axes
  var at: Size = start
  if not @cards.is_empty()
      and Ruler.of(axes[0]) is some(x)
      and Ruler.of(axes[1]) is some(y)
      and Ruler.of(axes[2]) is some(z) {
    var lot = Lot {}
    loop {
      count = min(lot.find_lines(text, at), draft.frame.rows.size - draft.row_count)
      if count == 0 { break }
      if not @add_lot(text[at - margin..], count, [x, y, z], edit lot, edit draft) { return false }
      at += lot.starts[count]
    }
  }

  while at < text.size and draft.row_count < draft.frame.rows.size {
    if not @add_slowly(text, edit at, draft.row_count, edit draft.frame) { return false }
    draft.row_count += 1
  }

  text[at..].trim().is_empty()
}

// A line that begins like a heading would have ended the frame, so it isn't a row.
fn Scanner.add_slowly(self, text: [u8], edit at: Size, row: Size, edit frame: Partial) -> Bool {
  if dump.may_begin_frame(text[at..]) { return false }
  @parser.read_row(text, edit at, row, edit frame) catch _ { return false }
  true
}

type Starts = [u16; 2 * lot_size + 8]

// Some lines that are read together, one stage at a time. `starts` counts from the first of them.
type Lot {
  starts: Starts = [0; 2 * lot_size + 8],
  fields: Fields = Fields {},
  card_starts: [Size; lot_size] = [0; lot_size],
  slots: [u32; lot_size] = [0; lot_size],
  lengths: [[Length; lot_size]; 3] = [[0; lot_size]; 3],
  words: [[u32; lot_size]; 3] = [[0; lot_size]; 3],
}

// Whether the text has the lot's first lines from `at` on, each with a whole window after it.
spec fn Lot.has_lines(self, text: [u8], at: Int, count: Int) -> Bool {
  0 <= count <= lot_size and at >= 0 and every i in 0..count {
    @starts[i] < @starts[i + 1]
      and at + @starts[i + 1] + line_room < text.size
      and text[at + @starts[i + 1] - 1] == '\n'
  }
}

// Returns how many lines there are in the next lot.
simd fn Lot.find_lines(edit self, text: [u8], at: Size) -> Size {
  require at <= text.size
  claim never panics
  claim result <= lot_size
  claim @starts[0] == 0 and @has_lines(text, at, result)

  window = text[at..].first_items(lot_size * line_room * 4)
  var count: Size = 0
  @starts[0] = 0
  for block in 0..window.size - 2 * line_room by 64 {
    invariant count < lot_size and are_starts(@starts, window, count, block)

    bytes = window[block..][..64]
    var ends = masks.bitmask_x64(k => bytes[k] == '\n')
    found = ends.count_ones()

    // How many lines end in a block is hard to predict, so the first two take no branch.
    note_end(
      edit @starts,
      count + 1,
      block,
      edit ends,
      proof_only(window),
      proof_only(count + found),
    )
    note_end(
      edit @starts,
      count + 2,
      block,
      edit ends,
      proof_only(window),
      proof_only(count + found),
    )
    for k in 3..found + 1 {
      invariant is_noting(@starts, window, block, ends, count + k - 1, count + found)

      note_end(
        edit @starts,
        count + k,
        block,
        edit ends,
        proof_only(window),
        proof_only(count + found),
      )
    }

    count += found
    if count >= lot_size { return lot_size }
  }

  count
}

// Has a line start after a block's next newline. If it has no more, that start means nothing.
inline fn note_end(
  edit starts: Starts,
  line: Size,
  block: Size,
  edit ends: u64,
  window: ProofOnly<List<u8>>,
  total: ProofOnly<Int>,
) {
  require 0 < line < starts.size, block < 1 << 15
  proved require is_noting(starts, window, block, ends, line - 1, total)
  claim is_noting(starts, window, block, ends, line, total)

  proof one_bit_fewer(ends)
  starts[line] = u16(block + masks.first_set_bit(ends) + 1)
  ends = masks.clear_first_set_bit(ends)
}

// The lot's first line begins at `margin` in `text`. Returns false to give up on the frame.
fn Scanner.add_lot(
  self,
  text: [u8],
  count: Size,
  rulers: [Ruler; 3],
  edit lot: Lot,
  edit draft: Draft,
) -> Bool {
  require 0 < count <= lot_size, margin + Int(lot.starts[count]) + line_room < text.size
  proved require not @cards.is_empty(), lot.has_lines(text, margin, count)
  proved require every axis in 0..3 { rulers[axis].axis == draft.frame.heading.axes[axis] }
  claim draft.frame.heading == old draft.frame.heading

  var others = @add_usual_lines(text, count, rulers, draft.row_count, edit lot, edit draft.frame)
  while masks.first_set_bit(others) < count {
    i = masks.first_set_bit(others)
    var at: Size = margin + Int(lot.starts[i])
    if not @add_slowly(text, edit at, draft.row_count + i, edit draft.frame) { return false }
    others = masks.clear_first_set_bit(others)
  }

  draft.row_count += count
  true
}

// Returns the lines that are left for the parser.
inline fn Scanner.add_usual_lines(
  self,
  text: [u8],
  count: Size,
  rulers: [Ruler; 3],
  first_row: Size,
  edit lot: Lot,
  edit frame: Partial,
) -> u64 {
  require frame.has_room_for(@parser.slots.size)
  proved require not @cards.is_empty(), count > 0, lot.has_lines(text, margin, count)
  proved require every axis in 0..3 { rulers[axis].axis == frame.heading.axes[axis] }
  claim never panics
  claim lot.starts == old lot.starts and frame.heading == old frame.heading

  // Each line that's taken is a usual one that begins with an atom's labels, and that atom gets
  // what the parser would give it. A repeated atom is left for `Draft.finish` to notice.
  claim every i in 0..count {
    has_bit(result, i) or any atom in 0..@parser.slots.size {
      @parser.roster.labels_end(atom, text, margin + lot.starts[i]) is some(at)
        and usual.has_numbers(text, at, margin + lot.starts[i + 1], @has_images)
        and @parser.slots[atom] == lot.slots[i]
        and (lot.is_repeated(i, count)
          or first_row + i >= 1 << 32
          or frame.has_line(@parser.slots[atom], first_row + i, text, at, @has_images))
    }
  }

  others = @read_lot(text, count, rulers, frame, edit lot)
  lines = ~others & (~u64(0) >> (lot_size - count))
  proof lines_are_the_rest(others, count)
  lot.store(lines, first_row, edit frame)
  prove every i in 0..count {
    if not has_bit(others, i) {
      any atom in 0..@parser.slots.size {
        @parser.roster.labels_end(atom, text, margin + lot.starts[i]) is some(at)
          and usual.has_numbers(text, at, margin + lot.starts[i + 1], @has_images)
          and @parser.slots[atom] == lot.slots[i]
          and (lot.is_repeated(i, count)
            or first_row + i >= 1 << 32
            or frame.has_line(@parser.slots[atom], first_row + i, text, at, @has_images))
      }
    }
  } by {
    line_is_stored(self, lot, frame, text, i, count, lines, first_row, rulers)
  }

  others
}

// Whether a later line has the same atom.
spec fn Lot.is_repeated(self, i: Int, count: Int) -> Bool {
  0 <= i < count <= lot_size and any later in i + 1..count { @slots[later] == @slots[i] }
}

// This isn't `simd`, so that each stage stays a function of its own, with the vectors that suit it
// and the registers to itself. The frame is only fetched.
fn Scanner.read_lot(
  self,
  text: [u8],
  count: Size,
  rulers: [Ruler; 3],
  frame: Partial,
  edit lot: Lot,
) -> u64 {
  require 0 < count <= lot_size
  proved require not @cards.is_empty(), lot.has_lines(text, margin, count)
  claim never panics
  claim lot.starts == old lot.starts
  claim every i in 0..count { has_bit(result, i) or @has_read(lot, text, i, rulers) }

  uncut = lot.cut_fields(text, count, @label_count, @has_images)
  @fetch_cards(lot.fields.guess_ids(), edit lot.card_starts)
  unread = lot.fields.read_lengths(0, edit lot.lengths[0])
    | lot.fields.read_lengths(1, edit lot.lengths[1])
    | lot.fields.read_lengths(2, edit lot.lengths[2])

  // Unsorted atoms are all over memory, so there's other work between each fetch and its use.
  unknown = @find_slots(text, count, edit lot)
  if (Int(lot.slots[count - 1]) - Int(lot.slots[0])).abs() > 8 * lot_size {
    for slot in lot.slots {
      frame.coordinates.words.prefetch(3 * Int(slot) + 1)
      frame.rows.prefetch(slot)
    }
  }

  unfit = make_words(lot.fields, 0, rulers[0], @has_images, lot.lengths[0], edit lot.words[0])
    | make_words(lot.fields, 1, rulers[1], @has_images, lot.lengths[1], edit lot.words[1])
    | make_words(lot.fields, 2, rulers[2], @has_images, lot.lengths[2], edit lot.words[2])
  others = uncut | unread | unknown | unfit
  prove every i in 0..count {
    if not has_bit(others, i) { @has_read(lot, text, i, rulers) }
  } by {
    line_is_read(self, lot, text, count, i, rulers)
  }

  others
}

// Returns the lines whose coordinates along an axis don't fit in words.
inline fn make_words(
  fields: Fields,
  axis: Size,
  ruler: Ruler,
  has_images: Bool,
  lengths: [Length; lot_size],
  edit words: [u32; lot_size],
) -> u64 {
  require axis < 3
  claim every i in 0..lot_size {
    has_bit(result, i) or is_word_for(words[i], fields, axis, i, ruler.axis, lengths[i], has_images)
  }

  far = ruler.snap_all(lengths, edit words)
  if has_images { far | fields.read_images(axis, edit words) } else { far }
}

// Returns the lines that are too long, or don't end as the first one does.
simd fn Lot.cut_fields(
  edit self,
  text: [u8],
  count: Size,
  label_count: Size,
  has_images: Bool,
) -> u64 {
  require 0 < count <= lot_size, margin + Int(@starts[count]) + line_room < text.size
  proved require @has_lines(text, margin, count)
  claim @starts == old @starts
  claim every i in 0..count {
    is_cut(@fields, i, text, @starts[i], label_count, has_images)
  }

  claim every i in 0..count {
    has_bit(result, i)
      or ends_line(
        text,
        margin + @starts[i] + @fields.ends[last_field(has_images)][i],
        margin + @starts[i + 1],
      )
  }

  // Some dumps have a space or a CR at the end of every line.
  trailer = text[margin + Int(@starts[1]) - 2]
  has_trailer = trailer is ' ' | '\r'
  var sizes = [u16(0); lot_size]
  for i in 0..lot_size { sizes[i] = @starts[i + 1] -% @starts[i] }
  var others = masks.bitmask_x64(i => (sizes[i] > line_room) | (sizes[i] < 2))
  if has_trailer {
    for i in 0..count {
      invariant every k in 0..count {
        has_bit(others, k)
          or (2 <= sizes[k] <= line_room
            and (k >= i or text[margin + Int(@starts[k + 1]) - 2] == trailer))
      }

      is_other = text[margin + Int(@starts[i + 1]) - 2] != trailer
      others |= u64(is_other) << i
    }
  }

  var last_ends = [u8(0); lot_size]
  for i in 0..lot_size {
    last_ends[i] = (u8.wrap(sizes[i]) -% 1 -% u8(has_trailer)) & 63
  }

  prove every i in 0..count {
    has_bit(others, i)
      or ends_line(text, margin + @starts[i] + last_ends[i], margin + @starts[i + 1])
  }

  @fields.ends[last_field(has_images)] = last_ends
  if has_images {
    cut_lines(edit @fields, @starts, text, count, label_count, true)
  } else {
    cut_lines(edit @fields, @starts, text, count, label_count, false)
  }

  others
}

inline fn last_field(has_images: Bool) -> Size {
  if has_images { 7 } else { 4 }
}

// The last field's end is known already. It's the line's, so with any more fields it isn't a
// number.
inline fn cut_lines(
  edit fields: Fields,
  starts: Starts,
  text: [u8],
  count: Size,
  label_count: Size,
  has_images: Bool,
) {
  require count <= lot_size
  proved require every i in 0..count {
    fields.ends[last_field(has_images)][i] < 64 and starts[i] + margin + line_room + 2 <= text.size
  }

  claim fields.ends[last_field(has_images)] == (old fields).ends[last_field(has_images)]
  claim every i in 0..count { is_cut(fields, i, text, starts[i], label_count, has_images) }

  for i in 0..count {
    start = Int(starts[i])
    cut_line(edit fields, i, text[start..start + margin + line_room + 2], label_count, has_images)
  }
}

// `line[k..]` begins with the eight bytes that end at the line's kth.
inline fn cut_line(edit fields: Fields, i: Size, line: [u8], label_count: Size, has_images: Bool) {
  require i < lot_size, line.size == margin + line_room + 2
  proved require fields.ends[last_field(has_images)][i] < 64
  claim fields.ends[last_field(has_images)] == (old fields).ends[last_field(has_images)]
  claim keeps_lanes(fields, old fields, i)
    and has_cuts(fields, i, line, label_count, has_images, last_field(has_images))

  var spaces = masks.bitmask_x64(k => line[margin + k] == ' ')
  fields.ends[0][i] = u8(masks.first_set_bit(spaces))
  fields.ids.store_le64(8 * i, line.load_le64(masks.first_set_bit(spaces)))
  skip_labels(edit spaces, label_count, proof_only(line))
  var end: Size = masks.first_set_bit(spaces)
  fields.ends[1][i] = u8(end)
  for axis in 0..3 {
    invariant are_spaces(spaces, line) and end == fields.ends[1 + axis][i]
    invariant keeps_lanes(fields, old fields, i)
      and has_cuts(fields, i, line, label_count, has_images, 1 + axis)

    fields.initials[axis][i] = line[margin + end + 1]
    end = cut(
      edit fields.ends[2 + axis][i],
      edit spaces,
      axis == 2 and not has_images,
      proof_only(line),
    )
    copy_eight(line, end, edit fields.positions[axis], i)
  }

  if not has_images { return }
  for axis in 0..3 {
    invariant keeps_lanes(fields, old fields, i)
      and has_cuts(fields, i, line, label_count, true, 4 + axis)

    end = cut(edit fields.ends[5 + axis][i], edit spaces, axis == 2, proof_only(line))
    copy_four(line, end + 4, edit fields.images[axis], i)
  }
}

// Leaves the space after the last label as the first.
inline fn skip_labels(edit spaces: u64, label_count: Size, line: ProofOnly<List<u8>>) {
  proved require line.size > margin + line_room,
    every k in 0..64 { has_bit(spaces, k) == (line[margin + k] == ' ') }
  claim are_spaces(spaces, line) and has_passed(spaces, line, max(label_count - 1, 0))

  pass_space(edit spaces, label_count > 1, line, proof_only(0))
  pass_space(edit spaces, label_count > 2, line, proof_only(Int(label_count > 1)))
  for passed in 2..label_count - 1 {
    invariant has_passed(spaces, line, min(passed, max(label_count - 1, 0)))

    pass_space(edit spaces, true, line, proof_only(passed))
  }
}

inline fn pass_space(
  edit spaces: u64,
  is_wanted: Bool,
  line: ProofOnly<List<u8>>,
  passed: ProofOnly<Int>,
) {
  proved require has_passed(spaces, line, passed)
  claim has_passed(spaces, line, passed + Int(is_wanted))

  proof one_more_space(spaces, line, passed)
  spaces &= spaces -% u64(is_wanted)
}

// Notes where the next field ends, unless it's the last, and returns that.
inline fn cut(edit end: u8, edit spaces: u64, is_last: Bool, line: ProofOnly<List<u8>>) -> Size {
  proved require are_spaces(spaces, line), not is_last or end < 64
  claim result <= line_room
  claim result == end and are_spaces(spaces, line)
  claim if is_last { end == old end } else { end == 64 or line[margin + end] == ' ' }

  spaces = masks.clear_first_set_bit(spaces)
  if is_last { return Int(end & 63) }
  end = u8(masks.first_set_bit(spaces))
  masks.first_set_bit(spaces)
}

inline fn copy_eight(line: [u8], from: Size, edit bytes: [u8; 8 * lot_size], i: Size) {
  require from + 8 <= line.size, i < lot_size
  claim every at in 0..8 * lot_size {
    bytes[at] == if at / 8 == i { line[from + at % 8] } else { (old bytes)[at] }
  }

  bytes[8 * i..8 * i + 8].copy_from(line[from..from + 8])
}

inline fn copy_four(line: [u8], from: Size, edit bytes: [u8; 4 * lot_size], i: Size) {
  require from + 4 <= line.size, i < lot_size
  claim every at in 0..4 * lot_size {
    bytes[at] == if at / 4 == i { line[from + at % 4] } else { (old bytes)[at] }
  }

  bytes[4 * i..4 * i + 4].copy_from(line[from..from + 4])
}

simd fn Scanner.fetch_cards(self, ids: [i32; lot_size], edit starts: [Size; lot_size]) {
  proved require not @cards.is_empty()
  claim every i in 0..lot_size { @has_card_at(starts[i]) }

  for i in 0..lot_size {
    starts[i] = card_number(u32.wrap(ids[i]), @id_mask) * Int(@card_size)
  }

  for start in starts { @cards.prefetch(start + 8) }
}

// Finds the slot of each line whose labels are on its card, and returns the others.
simd fn Scanner.find_slots(self, text: [u8], count: Size, edit lot: Lot) -> u64 {
  require 0 < count <= lot_size, margin + Int(lot.starts[count]) + line_room < text.size
  proved require not @cards.is_empty(), lot.has_lines(text, margin, count)
  proved require every i in 0..count { @has_card_at(lot.card_starts[i]) }
  claim identical(lot, Lot { ..old lot, slots: lot.slots })
  claim every i in 0..count { has_bit(result, i) or @is_on_card(lot, text, i) }

  var matched = [u8(0); lot_size]
  cards = @cards[..]
  for i in 0..count {
    (card_start, start) = (lot.card_starts[i], margin + Int(lot.starts[i]))
    (card, line) = (cards[card_start..card_start + 4 + label_room], text[start..start + label_room])
    matched[i] = matching_size(line, card[4..])
    lot.slots[i] = card.load_le32(0)
  }

  room = @card_size - 4
  masks.bitmask_x64(i => min(matched[i], room) <= lot.fields.ends[1][i])
}

// Returns how many of their first bytes are the same, or 64 if all are.
inline fn matching_size(line: [u8], labels: [u8]) -> u8 {
  require line.size == label_room, labels.size == label_room
  claim every k in 0..min(result, label_room) { line[k] == labels[k] }

  // These two copies are what makes the comparison one instruction.
  var own = [u8(0); label_room], expected = [u8(0); label_room]
  for k in 0..label_room { own[k] = line[k] }
  for k in 0..label_room { expected[k] = labels[k] }
  differences = masks.bitmask_x32(k => own[k] != expected[k])
  u8(masks.first_set_bit(u64(differences)))
}

// `lines` has a bit for each one to store.
simd fn Lot.store(self, lines: u64, first_row: Size, edit frame: Partial) {
  proved require frame.has_room_for(frame.rows.size), @are_slots_under(lines, frame.rows.size)
  claim never panics
  claim frame.heading == old frame.heading
  claim @are_stored(lines, lot_size, first_row, frame.coordinates.words, frame.rows)
  claim frame.positions.is_empty() or @are_kept(lines, lot_size, frame.positions)

  @store_words(lines, first_row, edit frame.coordinates.words, edit frame.rows)
  if not frame.positions.is_empty() { @store_lengths(lines, edit frame.positions) }
}

inline fn Lot.store_words(self, lines: u64, first_row: Size, edit words: [u32], edit rows: [u32]) {
  proved require words.size == 3 * rows.size, @are_slots_under(lines, rows.size)
  claim @are_stored(lines, lot_size, first_row, words, rows)

  var left = lines
  spec var done = 0
  while left != 0 {
    invariant is_rest(left, lines, done) and @are_stored(lines, done, first_row, words, rows)

    i = masks.first_set_bit(left)
    slot = Int(@slots[i])
    rows[slot] = u32.wrap(first_row + i)
    edit own = words[3 * slot..][..3]
    own[0] = @words[0][i]
    own[1] = @words[1][i]
    own[2] = @words[2][i]
    spec done = i + 1
    left = masks.clear_first_set_bit(left)
  }
}

inline fn Lot.store_lengths(self, lines: u64, edit positions: [Length]) {
  proved require @are_slots_under(lines, positions.size / 3)
  claim @are_kept(lines, lot_size, positions)

  var left = lines
  spec var done = 0
  while left != 0 {
    invariant is_rest(left, lines, done) and @are_kept(lines, done, positions)

    i = masks.first_set_bit(left)
    edit own = positions[3 * Int(@slots[i])..][..3]
    own[0] = @lengths[0][i]
    own[1] = @lengths[1][i]
    own[2] = @lengths[2][i]
    spec done = i + 1
    left = masks.clear_first_set_bit(left)
  }
}
