// Reads the lines of a frame quickly, if they're like most dumps': the id and other labels, x y z,
// and perhaps ix iy iz, with one space between them. The general parser reads any other line.
//
// Nothing here says what's wrong with a frame. It only gives up, and then `Parser.parse` can say.

import masks
import ./coordinates { spilled }
import ./dump { Parser }
import ./frames { Frame }
import ./numbers { Fields, Ruler, lot_size }

// Labels are compared as this many bytes, and lines are cut from windows of `line_room`.
const label_room = 32
const line_room = 64

// A number is loaded along with up to this many bytes before it.
pub const margin = 8

// Each atom has a card, which its id leads to: its slot in four bytes, and then its labels. A line
// is only believed if it begins with those labels, so two ids may lead to one card.
pub type Scanner {
  parser: Parser,
  label_count: Size,
  has_images: Bool,
  cards: List<u8> = [],
  card_size: Size = 0,
  id_mask: u32 = 0,
}

pub fn Scanner.new(take parser: Parser) -> Scanner {
  roster = parser.roster
  usual = roster.columns.usual()
  if usual is some(columns) and roster.columns.find("id") == 0 {
    var scanner = Scanner {
      parser,
      label_count: columns.label_count,
      has_images: columns.has_images,
    }

    scanner.make_cards()
    return scanner
  }

  Scanner { parser, label_count: 0, has_images: false }
}

fn Scanner.make_cards(edit self) {
  (roster, count) = (@parser.roster, @parser.ids.size)
  id_range = (@parser.ids.max() else 0).checked_sub(@parser.ids.min() else 0) else Int.max_value()
  @id_mask = u32.wrap((1 << u64(min(id_range, 4 * count)).bit_width()) - 1)
  var longest = 0
  for atom in 0..count { longest = max(longest, roster.labels_of(atom).size) }
  @card_size = 4 + min(longest, label_room)
  @cards = List.filled((Int(@id_mask) + 1) * @card_size + 4 + label_room, 0)
  for atom in 0..count {
    labels = roster.labels_of(atom)
    if labels.size > label_room { continue }
    edit card = @cards.chunk(numbers.guess_for(labels.cut(' ').0) & @id_mask, @card_size)
    card.store_le32(0, @parser.slots[atom])
    card[4..4 + labels.size].copy_from(labels)
  }
}

// Reads a whole frame, with the same results and failures as the parser has.
pub fn Scanner.parse(self, text: [u8]) -> Frame {
  var (draft, at) = @begin(text) else return @parser.parse(text)
  if not @add_lines(text, at, edit draft) { return @parser.parse(text) }
  draft.finish() else @parser.parse(text)
}

// A frame, and how many of its rows have been read.
pub type Draft { frame: Frame, row_count: Size = 0 }

// Reads the heading in a frame's first lines, and returns where it ends.
pub fn Scanner.begin(self, text: [u8]) -> (Draft, Size)? {
  (frame, at) = @parser.begin(text) catch _ { return none }
  (Draft { frame }, at)
}

// There were as many lines as atoms, so if no atom is missing, none came twice.
pub fn Draft.finish(take self) -> Frame? {
  if @row_count < @frame.rows.size or @frame.rows.has(dump.unseen) { none } else { take @frame }
}

// Reads the lines from `start` on, which have to be whole. Returns false to give up on the frame.
pub simd fn Scanner.add_lines(self, text: [u8], start: Size, edit draft: Draft) -> Bool {
  require margin <= start <= text.size, start == text.size or text.ends_with("\n")

  axes = draft.frame.heading.axes
  var at: Size = start
  if not @cards.is_empty()
      and Ruler.of(axes[0]) is some(x)
      and Ruler.of(axes[1]) is some(y)
      and Ruler.of(axes[2]) is some(z) {
    var lot = Lot {}
    loop {
      count = min(lot.find_lines(text, at), draft.frame.rows.size - draft.row_count)
      if count == 0 { break }
      if not @add_lot(text[at - margin..], count, [x, y, z], edit lot, edit draft) { return false }
      at += lot.starts[count]
    }
  }

  while at < text.size and draft.row_count < draft.frame.rows.size {
    if not @add_slowly(text, edit at, draft.row_count, edit draft.frame) { return false }
    draft.row_count += 1
  }

  text[at..].trim().is_empty()
}

// A line that begins like a heading would have ended the frame, so it isn't a row.
fn Scanner.add_slowly(self, text: [u8], edit at: Size, row: Size, edit frame: Frame) -> Bool {
  if dump.may_begin_frame(text[at..]) { return false }
  @parser.read_row(text, edit at, row, edit frame) catch _ { return false }
  true
}

// Some lines that are read together, one stage at a time. `starts` counts from the first of them.
type Lot {
  starts: [u16; 2 * lot_size + 8] = [0; 2 * lot_size + 8],
  fields: Fields = Fields {},
  ids: [u32; lot_size] = [0; lot_size],
  lengths: [[F64; lot_size]; 3] = [[0.0; lot_size]; 3],
  words: [[u32; lot_size]; 3] = [[0; lot_size]; 3],
}

// Returns how many lines there are in the next lot. Each has a whole window before the text's end.
inline fn Lot.find_lines(edit self, text: [u8], at: Size) -> Size {
  claim result <= lot_size

  window = text[at..].first_items(lot_size * line_room * 4)
  var count: Size = 0
  for block in 0..window.size - 2 * line_room by 64 {
    bytes = window[block..][..64]
    var ends = masks.bitmask_x64(k => bytes[k] == '\n')
    found = ends.count_ones()

    // How many lines end in a block is hard to predict, so the first two take no branch.
    @starts[count + 1] = u16(block + masks.first_set_bit(ends) + 1)
    ends = masks.clear_first_set_bit(ends)
    @starts[count + 2] = u16(block + masks.first_set_bit(ends) + 1)
    for k in 3..=found {
      ends = masks.clear_first_set_bit(ends)
      @starts[count + k] = u16(block + masks.first_set_bit(ends) + 1)
    }

    count += found
    if count >= lot_size { return lot_size }
  }

  count
}

// The lot's first line begins at `margin` in `text`.
inline fn Scanner.add_lot(
  self,
  text: [u8],
  count: Size,
  rulers: [Ruler; 3],
  edit lot: Lot,
  edit draft: Draft,
) -> Bool {
  require count <= lot_size

  if @has_images {
    lot.cut_fields(text, count, @label_count, true)
  } else {
    lot.cut_fields(text, count, @label_count, false)
  }

  lot.fields.guess_ids(edit lot.ids)
  for id in lot.ids[..count] { @cards.prefetch(Int(id & @id_mask) *% @card_size + 8) }
  var others = u64(0)
  for axis, ruler in rulers {
    lot.fields.read_positions(axis, ruler, edit lot.lengths[axis], edit lot.words[axis])
    if @has_images { lot.fields.read_images(axis, edit lot.words[axis]) }
    others |= masks.bitmask_x64(i => lot.words[axis][i] == spilled)
  }

  others = @store(text, count, others, lot, draft.row_count, edit draft.frame)
  while masks.first_set_bit(others) < count {
    i = masks.first_set_bit(others)
    var at: Size = margin + Int(lot.starts[i])
    if not @add_slowly(text, edit at, draft.row_count + i, edit draft.frame) { return false }
    others = masks.clear_first_set_bit(others)
  }

  draft.row_count += count
  true
}

inline fn Lot.cut_fields(edit self, text: [u8], count: Size, label_count: Size, has_images: Bool) {
  require count <= lot_size

  for i in 0..count {
    // `line[k..]` begins with the eight bytes that end at the line's kth.
    line = text[@starts[i]..][..margin + line_room + 1]
    var spaces = masks.bitmask_x64(k => line[margin + k] == ' ')
    @fields.minuses[i] = masks.bitmask_x64(k => line[margin + k] == '-') >> 1
    edit ends = @fields.ends[8 * i..][..8]
    id_end = masks.first_set_bit(spaces)
    (ends[0], @fields.ids[i]) = (u8(id_end), line.load_le64(id_end))
    for _ in 1..label_count { spaces = masks.clear_first_set_bit(spaces) }
    ends[1] = u8(masks.first_set_bit(spaces))

    // The last field goes to the line's end, so with any more it isn't a number. A line that's too
    // long has its last field end at 0.
    size = @starts[i + 1] -% @starts[i] -% 1
    newline = if size < line_room { Int(size) } else { 0 }
    line_end = if newline > 0 and line[margin + newline - 1] is ' ' | '\r' {
      newline - 1
    } else {
      newline
    }

    for axis in 0..3 {
      spaces = masks.clear_first_set_bit(spaces)
      end = if axis == 2 and not has_images { line_end } else { masks.first_set_bit(spaces) }
      (ends[2 + axis], @fields.positions[axis][i]) = (u8(end), line.load_le64(end))
    }

    if not has_images { continue }
    for axis in 0..3 {
      spaces = masks.clear_first_set_bit(spaces)
      end = if axis == 2 { line_end } else { masks.first_set_bit(spaces) }
      (ends[5 + axis], @fields.images[axis][i]) = (u8(end), line.load_le32(end + 4))
    }
  }
}

// Stores each line whose labels are on its card, unless it's among the `others` already. Returns
// the others, with a bit for each.
inline fn Scanner.store(
  self,
  text: [u8],
  count: Size,
  others: u64,
  lot: Lot,
  first_row: Size,
  edit frame: Frame,
) -> u64 {
  require count <= lot_size

  var left = others
  edit words = frame.coordinates.words[..]
  edit rows = frame.rows[..]
  edit positions = frame.positions[..]
  (cards, card_size, id_mask) = (@cards[..], @card_size, @id_mask)
  card_end = u64(1) << (card_size - 4)
  for i in 0..count {
    card = cards[Int(lot.ids[i] & id_mask) * card_size..][..4 + label_room]
    line = text[margin + Int(lot.starts[i])..][..label_room]
    same = masks.first_set_bit(u64(masks.bitmask_x32(k => line[k] != card[4 + k])) | card_end)
    if same <= lot.fields.ends[8 * i + 1] or (others >> i) & 1 != 0 {
      left |= u64(1) << i
      continue
    }

    slot = Int(card.load_le32(0))
    rows[slot] = u32.wrap(first_row + i)
    edit own = words.chunk(slot, 3)
    for axis in 0..3 { own[axis] = lot.words[axis][i] }
    if positions.is_empty() { continue }
    for axis in 0..3 {
      positions[3 * slot + axis] =
        lot.lengths[axis][i].to_int(-(1 << 60), 1 << 60) else panic("it was snapped")
    }
  }

  left
}
