// Reads the lines of a frame quickly, if they're like most dumps': the id and other labels, x y z,
// and perhaps ix iy iz, with one space between them. The general parser reads any other line.
//
// Nothing here says what's wrong with a frame. It only gives up, and then `Parser.parse` can say.

import masks
import ./dump { Parser, Partial }
import ./frames { Frame }
import ./grid { Length }
import ./numbers { Fields, lot_size }
import ./ruler { Ruler }

// Labels are compared as this many bytes, and lines are cut from windows of `line_room`.
const label_room = 32
const line_room = 64

// A number is loaded along with up to this many bytes before it.
pub const margin = 8

// Each atom has a card, which its id leads to: its slot in four bytes, and then its labels. A line
// is only believed if it begins with those labels, so two ids may lead to one card.
pub type Scanner {
  parser: Parser,
  label_count: Size,
  has_images: Bool,
  cards: List<u8> = [],
  card_size: u8 = 0,
  id_mask: u32 = 0,
}

pub fn Scanner.new(take parser: Parser) -> Scanner {
  roster = parser.roster
  usual = roster.columns.usual()
  if usual is some(columns) and roster.columns.find("id") == 0 {
    var scanner = Scanner {
      parser,
      label_count: columns.label_count,
      has_images: columns.has_images,
    }

    scanner.make_cards()
    return scanner
  }

  Scanner { parser, label_count: 0, has_images: false }
}

fn Scanner.make_cards(edit self) {
  (roster, count) = (@parser.roster, @parser.ids.size)
  id_range = (@parser.ids.max() else 0).checked_sub(@parser.ids.min() else 0) else Int.max_value()
  @id_mask = u32.wrap((1 << u64(min(id_range, 4 * count)).bit_width()) - 1)
  var longest = 0
  for atom in 0..count { longest = max(longest, roster.labels_of(atom).size) }
  @card_size = u8(4 + min(longest, label_room))
  @cards = List.filled((Int(@id_mask) + 1) * @card_size + 4 + label_room, 0)
  for atom in 0..count {
    labels = roster.labels_of(atom)
    if labels.size > label_room { continue }
    edit card = @cards.chunk(u32(numbers.guess_for(labels.cut(' ').0)) & @id_mask, @card_size)
    card.store_le32(0, @parser.slots[atom])
    card[4..4 + labels.size].copy_from(labels)
  }
}

// Reads a whole frame, with the same results and failures as the parser has.
pub fn Scanner.parse(self, text: [u8]) -> Frame {
  var (draft, at) = @begin(text) else return @parser.parse(text)
  if not @add_lines(text, at, edit draft) { return @parser.parse(text) }
  draft.finish() else @parser.parse(text)
}

// A frame, and how many of its rows have been read.
pub type Draft { frame: Partial, row_count: Size = 0 }

// Reads the heading in a frame's first lines, and returns where it ends.
pub fn Scanner.begin(self, text: [u8]) -> (Draft, Size)? {
  (frame, at) = @parser.begin(text) catch _ { return none }
  (Draft { frame }, at)
}

// There were as many lines as atoms, so if no atom is missing, none came twice.
pub fn Draft.finish(take self) -> Frame? {
  if @row_count < @frame.rows.size or @frame.rows.has(dump.unseen) { return none }
  (take @frame).into_frame()
}

// Reads the lines from `start` on, which have to be whole. Returns false to give up on the frame.
pub fn Scanner.add_lines(self, text: [u8], start: Size, edit draft: Draft) -> Bool {
  require margin <= start <= text.size, start == text.size or text.ends_with("\n")

  axes = draft.frame.heading.axes
  var at: Size = start
  if not @cards.is_empty()
      and Ruler.of(axes[0]) is some(x)
      and Ruler.of(axes[1]) is some(y)
      and Ruler.of(axes[2]) is some(z) {
    var lot = Lot {}
    loop {
      count = min(lot.find_lines(text, at), draft.frame.rows.size - draft.row_count)
      if count == 0 { break }
      if not @add_lot(text[at - margin..], count, [x, y, z], edit lot, edit draft) { return false }
      at += lot.starts[count]
    }
  }

  while at < text.size and draft.row_count < draft.frame.rows.size {
    if not @add_slowly(text, edit at, draft.row_count, edit draft.frame) { return false }
    draft.row_count += 1
  }

  text[at..].trim().is_empty()
}

// A line that begins like a heading would have ended the frame, so it isn't a row.
fn Scanner.add_slowly(self, text: [u8], edit at: Size, row: Size, edit frame: Partial) -> Bool {
  if dump.may_begin_frame(text[at..]) { return false }
  @parser.read_row(text, edit at, row, edit frame) catch _ { return false }
  true
}

// Some lines that are read together, one stage at a time. `starts` counts from the first of them.
type Lot {
  starts: [u16; 2 * lot_size + 8] = [0; 2 * lot_size + 8],
  fields: Fields = Fields {},
  card_starts: [Size; lot_size] = [0; lot_size],
  slots: [u32; lot_size] = [0; lot_size],
  lengths: [[Length; lot_size]; 3] = [[0; lot_size]; 3],
  words: [[u32; lot_size]; 3] = [[0; lot_size]; 3],
}

// Returns how many lines there are in the next lot. Each has a whole window before the text's end.
simd fn Lot.find_lines(edit self, text: [u8], at: Size) -> Size {
  claim result <= lot_size

  window = text[at..].first_items(lot_size * line_room * 4)
  var count: Size = 0
  for block in 0..window.size - 2 * line_room by 64 {
    bytes = window[block..][..64]
    var ends = masks.bitmask_x64(k => bytes[k] == '\n')
    found = ends.count_ones()

    // How many lines end in a block is hard to predict, so the first two take no branch.
    @starts[count + 1] = u16(block + masks.first_set_bit(ends) + 1)
    ends = masks.clear_first_set_bit(ends)
    @starts[count + 2] = u16(block + masks.first_set_bit(ends) + 1)
    for k in 3..=found {
      ends = masks.clear_first_set_bit(ends)
      @starts[count + k] = u16(block + masks.first_set_bit(ends) + 1)
    }

    count += found
    if count >= lot_size { return lot_size }
  }

  count
}

// The lot's first line begins at `margin` in `text`. This isn't `simd`, so that each stage stays a
// function of its own, with the vectors that suit it and the registers to itself.
fn Scanner.add_lot(
  self,
  text: [u8],
  count: Size,
  rulers: [Ruler; 3],
  edit lot: Lot,
  edit draft: Draft,
) -> Bool {
  require 0 < count <= lot_size

  var others = lot.cut_fields(text, count, @label_count, @has_images)
  @fetch_cards(lot.fields.guess_ids(), edit lot)
  for axis in 0..3 {
    others |= lot.fields.read_lengths(axis, edit lot.lengths[axis])
  }

  // Unsorted atoms are all over memory, so there's other work between each fetch and its use.
  others |= @find_slots(text, count, edit lot)
  if (Int(lot.slots[count - 1]) - Int(lot.slots[0])).abs() > 8 * lot_size {
    for slot in lot.slots {
      draft.frame.coordinates.words.prefetch(3 * Int(slot) + 1)
      draft.frame.rows.prefetch(slot)
    }
  }

  for axis, ruler in rulers {
    others |= ruler.snap_all(lot.lengths[axis], edit lot.words[axis])
    if @has_images { others |= lot.fields.read_images(axis, edit lot.words[axis]) }
  }

  lot.store(~others & (~u64(0) >> (lot_size - count)), draft.row_count, edit draft.frame)
  while masks.first_set_bit(others) < count {
    i = masks.first_set_bit(others)
    var at: Size = margin + Int(lot.starts[i])
    if not @add_slowly(text, edit at, draft.row_count + i, edit draft.frame) { return false }
    others = masks.clear_first_set_bit(others)
  }

  draft.row_count += count
  true
}

// Returns the lines that are too long, or don't end as the first one does.
simd fn Lot.cut_fields(
  edit self,
  text: [u8],
  count: Size,
  label_count: Size,
  has_images: Bool,
) -> u64 {
  require count <= lot_size

  // Some dumps have a space or a CR at the end of every line.
  trailer = text[margin + Int(@starts[1]) - 2]
  has_trailer = trailer is ' ' | '\r'
  var sizes = [u16(0); lot_size]
  for i in 0..lot_size { sizes[i] = @starts[i + 1] -% @starts[i] }
  var others = masks.bitmask_x64(i => sizes[i] > line_room)
  if has_trailer {
    for i in 0..count {
      others |= u64(text[margin + Int(@starts[i + 1]) - 2] != trailer) << i
    }
  }

  var last_ends = [u8(0); lot_size]
  for i in 0..lot_size {
    last_ends[i] = (u8.wrap(sizes[i]) -% 1 -% u8(has_trailer)) & 63
  }

  @fields.ends[if has_images { 7 } else { 4 }] = last_ends
  if has_images {
    @cut_lines(text, count, label_count, true)
  } else {
    @cut_lines(text, count, label_count, false)
  }

  others
}

// The last field's end is known already. It's the line's, so with any more fields it isn't a
// number.
inline fn Lot.cut_lines(edit self, text: [u8], count: Size, label_count: Size, has_images: Bool) {
  require count <= lot_size

  edit fields = @fields
  (second_label, third_label) = (u64(label_count > 1), u64(label_count > 2))
  for i in 0..count {
    // `line[k..]` begins with the eight bytes that end at the line's kth.
    start = Int(@starts[i])
    line = text[start..start + margin + line_room + 2]
    var spaces = masks.bitmask_x64(k => line[margin + k] == ' ')
    var end = masks.first_set_bit(spaces)
    fields.ends[0][i] = u8(end)
    fields.ids.store_le64(8 * i, line.load_le64(end))
    spaces &= spaces -% second_label
    spaces &= spaces -% third_label
    for _ in 3..label_count { spaces = masks.clear_first_set_bit(spaces) }
    end = masks.first_set_bit(spaces)
    fields.ends[1][i] = u8(end)
    for axis in 0..3 {
      fields.initials[axis][i] = line[margin + end + 1]
      spaces = masks.clear_first_set_bit(spaces)
      end = cut(edit fields.ends[2 + axis][i], spaces, axis == 2 and not has_images)
      fields.positions[axis].store_le64(8 * i, line.load_le64(end))
    }

    if not has_images { continue }
    for axis in 0..3 {
      spaces = masks.clear_first_set_bit(spaces)
      end = cut(edit fields.ends[5 + axis][i], spaces, axis == 2)
      fields.images[axis].store_le32(4 * i, line.load_le32(end + 4))
    }
  }
}

// Notes where a field ends, unless it's the last, and returns that.
inline fn cut(edit end: u8, spaces: u64, is_last: Bool) -> Size {
  claim result <= line_room

  if is_last { return Int(end & 63) }
  end = u8(masks.first_set_bit(spaces))
  masks.first_set_bit(spaces)
}

simd fn Scanner.fetch_cards(self, ids: [i32; lot_size], edit lot: Lot) {
  for i in 0..lot_size {
    lot.card_starts[i] = Int(u32.wrap(ids[i]) & @id_mask) * Int(@card_size)
  }

  for start in lot.card_starts { @cards.prefetch(start + 8) }
}

// Finds the slot of each line whose labels are on its card, and returns the others.
simd fn Scanner.find_slots(self, text: [u8], count: Size, edit lot: Lot) -> u64 {
  require count <= lot_size

  var matched = [u8(0); lot_size]
  cards = @cards[..]
  for i in 0..count {
    (card_start, start) = (lot.card_starts[i], margin + Int(lot.starts[i]))
    (card, line) = (cards[card_start..card_start + 4 + label_room], text[start..start + label_room])

    // These two copies are what makes the comparison one instruction.
    var own = [u8(0); label_room], expected = [u8(0); label_room]
    for k in 0..label_room { own[k] = line[k] }
    for k in 0..label_room { expected[k] = card[4 + k] }
    differences = masks.bitmask_x32(k => own[k] != expected[k])
    matched[i] = u8(masks.first_set_bit(u64(differences)))
    lot.slots[i] = card.load_le32(0)
  }

  room = @card_size - 4
  masks.bitmask_x64(i => min(matched[i], room) <= lot.fields.ends[1][i])
}

// `lines` has a bit for each one to store.
simd fn Lot.store(self, lines: u64, first_row: Size, edit frame: Partial) {
  edit words = frame.coordinates.words[..]
  edit rows = frame.rows[..]
  each_line(lines, i => {
    slot = Int(@slots[i])
    rows[slot] = u32.wrap(first_row + i)
    edit own = words.chunk(slot, 3)
    for axis in 0..3 { own[axis] = @words[axis][i] }
  })

  if frame.positions.is_empty() { return }
  each_line(lines, i => {
    for axis in 0..3 {
      frame.positions[3 * Int(@slots[i]) + axis] = @lengths[axis][i]
    }
  })
}

inline fn each_line(lines: u64, visit: fn(masks.Lane64)) {
  var left = lines
  while left != 0 {
    visit(masks.first_set_bit(left))
    left = masks.clear_first_set_bit(left)
  }
}
