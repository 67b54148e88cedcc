// Turns decoded frames into dump text, a batch of pages at a time.

import io
import ./archive { Contents, Unreadable }
import ./decimal
import ./dump
import ./grid { Axis, Snapped }
import ./roster { Columns, Role, next_label }
import ./selection { Selection, band_room }

// One core writes a page, which has rows of just one frame.
const page_rows = 1 << 13
const batch_rows = 6 * page_rows

// How rows are written. `columns` are the roster's own, or ones that were made from those.
// If the labels lead, they're copied in one piece, and `roles` has just the columns after them.
pub type Style { columns: Columns, labels_lead: Bool, roles: List<Role> }

pub fn Style.new(take columns: Columns) -> Style {
  label_count = columns.leading_label_count()
  roles = copy columns.roles[(label_count else 0)..]
  Style { columns, labels_lead: label_count is not none, roles }
}

// The rows start..end of a frame. `order` has the member in each row, or is empty if that's the
// row's own number.
type Page { time: Size, start: Size, end: Size, order: Frozen<List<u32>> }

// The text is `bytes[..size]`. The rest is room, which is kept from one page to the next.
type Buffer { bytes: List<u8> = [], size: Size = 0 }

pub type Batch { buffers: List<Buffer> = [], count: Size = 0 }

pub fn Batch.new() -> Batch { Batch {} }

pub inline fn Batch.each_text(self, add: fn([u8]) fails io.Error) {
  for buffer in @buffers[..@count] { add(buffer.bytes[..buffer.size]) }
}

// `time` and `row` are the next to be printed. `rows` has each member's, once any has moved.
pub type Printer {
  contents: read Contents,
  selection: read Selection,
  style: read Style,
  time: Size = 0,
  row: Size = 0,
  rows: List<u32> = [],
  order: Frozen<List<u32>>,
}

pub fn Printer.new(contents: Contents, selection: Selection, style: Style) -> Printer {
  Printer { contents, selection, style, order: Frozen.of(List<u32>()) }
}

// Replaces the batch's text with the next pages. Returns false if there were none left.
pub fn Printer.fill(edit self, edit batch: Batch) -> Bool {
  var pages = List<Page>(), row_count = 0
  while @time < @contents.headings.size and row_count < batch_rows {
    page = @next_page()
    row_count += page.end - page.start
    pages.push(page)
  }

  batch.count = pages.size
  batch.buffers.grow_to(pages.size, Buffer {})
  (contents, selection, style) = (@contents, @selection, @style)
  edit buffers = batch.buffers[..pages.size]
  if row_count < page_rows {
    for i, edit buffer in buffers { pages[i].write(contents, selection, style, edit buffer) }
  } else {
    buffers.parallel_each(
      (i, edit buffer) => pages[i].write(contents, selection, style, edit buffer)
    )
  }

  not pages.is_empty()
}

fn Printer.next_page(edit self) -> Page {
  if @row == 0 { @apply_moves() }
  end = min(@row + page_rows, @selection.slots.size)
  page = Page { time: @time, start: @row, end, order: @order }
  (@time, @row) = if end == @selection.slots.size { (@time + 1, 0) } else { (@time, end) }
  page
}

fn Printer.apply_moves(edit self) {
  if @contents.bands.all(band => band.moves[@time].is_empty()) { return }
  if @rows.is_empty() { @rows = @selection.first_rows() }
  for band in @contents.bands {
    for move in band.moves[@time] {
      if @selection.member_of(move.atom) is some(member) { @rows[member] = move.row }
    }
  }

  @order = Frozen.of(order_of(@rows))
}

// Returns the members in the order of their rows. A whole frame has one in each, and needs no sort.
simd fn order_of(rows: [u32]) -> List<u32> {
  nobody: u32 = 0xffff_ffff
  var order = List.filled(rows.size, nobody)
  for member, row in rows {
    if row >= order.size { break }
    order[row] = u32(member)
  }

  if order.has(nobody) {
    order = List.filled_by(rows.size, member => u32(member))
    order.sort_by_int(member => rows[member])
  }

  order
}

fn Page.write(self, contents: Contents, selection: Selection, style: Style, edit shared: Buffer) {
  // Buffers lie side by side, so cores that each updated one in place would fight over the cache.
  var buffer = Buffer { bytes: shared.bytes.take() }
  if @start == 0 {
    var text = List<u8>()
    dump.put_heading(contents.headings[@time], selection.slots.size, style.columns, edit text)
    buffer.make_room(text.size)
    buffer.size = put(text, edit buffer.bytes, 0)
  }

  for row in @start..@end {
    write_row(@member_in(row), @time, contents, selection, style, edit buffer)
  }

  shared = buffer
}

inline fn Page.member_in(self, row: Size) -> Size {
  if @order.is_empty() { row } else { Int(@order[row]) }
}

inline fn Buffer.make_room(edit self, room: Size) {
  if @size + room > @bytes.size { @bytes.grow_to(@size + room + @size / 8, 0) }
}

fn write_row(
  member: Size,
  time: Size,
  contents: Contents,
  selection: Selection,
  style: Style,
  edit buffer: Buffer,
) {
  (labels, slot) = (selection.roster.labels_of(member), selection.slots[member])
  band = contents.bands[slot / band_room]
  first = 3 * (time * band.atom_count + slot % band_room)
  axes = contents.headings[time].axes
  buffer.make_room(labels.size + style.roles.size * decimal.write_room)
  edit text = buffer.bytes[..]
  var at: Size = buffer.size, label_at: Size = 0
  if style.labels_lead { at = put(labels, edit text, at) }
  for role in style.roles {
    at = match role {
      :position(axis) => {
        coordinate = band.coordinates.get(first + axis)
        snapped = Snapped { box: coordinate.box, cell: coordinate.cell }
        decimal.write(axes[axis].restore(snapped) else fail Unreadable.damaged, edit text, at)
      }
      :image(axis) => decimal.write_whole(band.coordinates.get(first + axis).image, edit text, at)
      :label => put(next_label(labels, edit label_at), edit text, at)
      :dropped => panic("only columns that were kept are written")
    }

    text[at] = ' '
    at += 1
  }

  text[at - 1] = '\n'
  buffer.size = at
}

// Writes at `start`, and returns where it ended.
inline fn put(bytes: [u8], edit text: [u8], start: Size) -> Size {
  text[start..start + bytes.size].copy_from(bytes)
  start + bytes.size
}
