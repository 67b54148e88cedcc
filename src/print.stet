// Turns decoded frames into dump text, a batch of pages at a time.

part proofs/print

import io
import masks
import parallel
import ./archive { Contents, Unreadable }
import ./coordinates { Coordinate, Coordinates, from_word, spilled }
import ./decimal
import ./grid { Axis, Step }
import ./headings
import ./roster { Columns, Role, next_label }
import ./selection { Lines, Selection, band_room }
import ./spelling { Reach, Speller, position_text }

// One core writes a page, which has rows of just one frame.
const page_rows = 1 << 13
pub const batch_rows = 6 * page_rows

// How frames are written.
// If the labels lead, they're copied in one piece, and `roles` has just the columns after them.
// There's a `speller` if the columns are the usual ones, and the grid isn't too fine for it.
pub type Style {
  count_lines: Text,
  names_line: Text,
  labels_lead: Bool,
  roles: List<Role>,
  speller: Speller?,
  has_images: Bool,
}
  claim if @speller is not none { @labels_lead and roster.are_usual(@roles, @has_images) }

// `columns` are the roster's own, or ones that were made from those.
pub fn Style.new(columns: Columns, atom_count: Size, step: Step) -> Style {
  (label_count, usual) = (columns.leading_label_count(), columns.usual())
  Style {
    count_lines: headings.count_lines(atom_count),
    names_line: headings.names_line(columns),
    labels_lead: label_count is not none,
    roles: copy columns.roles[(label_count else 0)..],
    speller: if usual is none { none } else { Speller.of(step) },
    has_images: usual?.has_images else false,
  }
}

// The rows start..end of a frame. They're the selection's own lines, unless atoms have moved.
type Page { time: Size, start: Size, end: Size, moved_lines: Frozen<Lines>? }

// The text is `bytes[..size]`. The rest is room, which is kept from one page to the next.
type Buffer { bytes: List<u8> = [], size: Size = 0 }

spec fn Buffer.has(self, text: [u8]) -> Bool { @size <= @bytes.size and @bytes[..@size] == text }

pub type Batch { buffers: List<Buffer> = [], count: Size = 0 }

pub fn Batch.new() -> Batch { Batch {} }

pub inline fn Batch.each_text(self, add: fn([u8]) fails io.Error) {
  for buffer in @buffers[..@count] { add(buffer.bytes[..buffer.size]) }
}

// `time` and `row` are the next to be printed. Once any member has moved, `rows` has each one's
// row, and `moved_lines` has each page's lines.
pub type Printer {
  contents: read Contents,
  selection: read Selection,
  style: read Style,
  time: Size = 0,
  row: Size = 0,
  rows: List<u32> = [],
  moved_lines: List<Frozen<Lines>> = [],
}

pub fn Printer.new(contents: Contents, selection: Selection, style: Style) -> Printer {
  Printer { contents, selection, style }
}

// Prints all that's left on this core.
pub fn Printer.all_text(edit self) -> List<u8> {
  var buffer = Buffer {}
  while @time < @contents.headings.size {
    page = @next_page()
    page.write(@contents, @selection, @style, edit buffer)
  }

  buffer.bytes.truncate(buffer.size)
  take buffer.bytes
}

// Replaces the batch's text with the next pages. Returns false if there were none left.
pub fn Printer.fill(edit self, edit batch: Batch) -> Bool {
  var pages = List<Page>(), row_count = 0
  while @time < @contents.headings.size and row_count < batch_rows {
    page = @next_page()
    row_count += page.end - page.start
    pages.push(page)
  }

  batch.count = pages.size
  batch.buffers.grow_to(pages.size, Buffer {})
  (contents, selection, style) = (@contents, @selection, @style)
  batch.buffers[..pages.size].parallel_each((i, edit shared) => {
    // Buffers lie side by side, so cores that each updated one in place would fight over the cache.
    var buffer = Buffer { bytes: shared.bytes.take() }
    pages[i].write(contents, selection, style, edit buffer)
    shared = buffer
  })

  not pages.is_empty()
}

fn Printer.next_page(edit self) -> Page {
  if @row == 0 { @apply_moves() }
  end = min(@row + page_rows, @selection.size())
  page = Page { time: @time, start: @row, end, moved_lines: @moved_lines.get(@row / page_rows) }
  (@time, @row) = if end == @selection.size() { (@time + 1, 0) } else { (@time, end) }
  page
}

fn Printer.apply_moves(edit self) {
  selection = @selection
  order = selection.reorder(@contents.bands, @time, edit @rows) else return
  @moved_lines.clear()
  lines = parallel.map(order.chunks(page_rows).list(), members => selection.lines_of(members))
  for page_lines in take lines { @moved_lines.push(Frozen.of(page_lines)) }
}

fn Page.write(self, contents: Contents, selection: Selection, style: Style, edit buffer: Buffer) {
  if @start == 0 {
    heading = contents.headings[@time]
    buffer.add(heading.preamble)
    buffer.add(style.count_lines)
    buffer.add(heading.box_text)
    buffer.add(style.names_line)
  }

  if @moved_lines is some(lines) {
    write_rows(lines, 0, lines.addresses.size, @time, contents, style, edit buffer)
  } else {
    write_rows(selection.lines, @start, @end, @time, contents, style, edit buffer)
  }
}

// Rows are spelled in lots, each stage for all of them at once. The lookups, which may be all over
// memory, then overlap, and the arithmetic is done in vectors.
const lot_size = 64

// Labels are copied as this many bytes, and a line may touch `line_room`.
const label_room = 32
const line_room = label_room + 9 * spelling.snippet_room + 1

type LabelSize = Int where 0 <= it <= label_room

type Lot {
  label_starts: [Int; lot_size] = [0; lot_size],
  label_sizes: [Int; lot_size] = [0; lot_size],
  words: [[u32; lot_size]; 3] = [[0; lot_size]; 3],
  wholes: [[u32; lot_size]; 3] = [[0; lot_size]; 3],
  fractions: [[u32; lot_size]; 3] = [[0; lot_size]; 3],
}

// What's printed for the lines start..end of a frame that has the usual columns.
spec fn rows_text(
  lines: Lines,
  start: Int,
  end: Int,
  time: Int,
  contents: Contents,
  has_images: Bool,
) -> [u8] {
  decreases end - start

  if end <= start { return [] }
  rows_text(lines, start, end - 1, time, contents, has_images)
    + row_text(lines, end - 1, time, contents, has_images)
}

spec fn row_text(lines: Lines, line: Int, time: Int, contents: Contents, has_images: Bool) -> [u8] {
  opaque

  start = lines.roster.bounds.get(line) else return []
  end = lines.roster.bounds.get(line + 1) else return []
  heading = contents.headings.get(time) else return []
  if not (start <= end <= lines.roster.labels.size) { return [] }
  x = coordinate_of(lines, line, 0, time, contents)
  y = coordinate_of(lines, line, 1, time, contents)
  z = coordinate_of(lines, line, 2, time, contents)
  positions = (position_text(heading.axes[0], x) + [' '])
    + (position_text(heading.axes[1], y) + [' '])
    + (position_text(heading.axes[2], z) + [' '])
  if not has_images { return ended(lines.roster.labels[start..end] + positions) }
  ended(
    lines.roster.labels[start..end] + positions + (image_text(x) + image_text(y) + image_text(z))
  )
}

spec fn image_text(coordinate: Coordinate) -> [u8] { signed_decimal(coordinate.image) + [' '] }

// A line has a newline in place of its last space.
spec fn ended(line: [u8]) -> [u8] {
  if line.size == 0 { [] } else { line[..line.size - 1] + ['\n'] }
}

spec fn coordinate_of(
  lines: Lines,
  line: Int,
  axis: Int,
  time: Int,
  contents: Contents,
) -> Coordinate {
  address = lines.addresses.get(line) else return Coordinate {}
  band = contents.bands.get(address / band_room) else return Coordinate {}
  band.coordinates.at(3 * (time * band.atom_count + address % band_room) + axis)
}

// Writes the lines start..end for one frame.
fn write_rows(
  lines: Lines,
  start: Size,
  end: Size,
  time: Size,
  contents: Contents,
  style: Style,
  edit buffer: Buffer,
) {
  // The text is the same whether or not it comes from the tables.
  spec before = (old buffer.bytes).first_items(old buffer.size)
  claim if succeeds and style.speller is not none and (old buffer).has(before) {
    buffer.has(before + rows_text(lines, start, end, time, contents, style.has_images))
  }

  if end - start >= lot_size / 8 and style.speller is some(speller) {
    spell_rows(speller, lines, start, end, time, contents, style, edit buffer)
  } else {
    for line in start..end { write_row(lines, line, time, contents, style, edit buffer) }
  }
}

simd fn spell_rows(
  speller: Speller,
  lines: Lines,
  start: Size,
  end: Size,
  time: Size,
  contents: Contents,
  style: Style,
  edit buffer: Buffer,
) {
  require start <= end, buffer.size <= buffer.bytes.size, style.speller is not none

  spec before = (old buffer.bytes)[..old buffer.size]
  claim if succeeds {
    buffer.has(before + rows_text(lines, start, end, time, contents, style.has_images))
  }

  axes = contents.headings[time].axes
  reaches = [speller.reach(axes[0]), speller.reach(axes[1]), speller.reach(axes[2])]
  labels = lines.roster.labels[..]
  bands = contents.bands.map(band => band.coordinates.words.chunk(time, 3 * band.atom_count))
  var lot = Lot {}
  for first in start..end by lot_size {
    invariant buffer.has(
      before + rows_text(lines, start, min(first, end), time, contents, style.has_images)
    )

    count = min(end - first, lot_size)
    lot.look_up(lines, first, count, bands)
    prove every i in 0..count { lot.has_line(i, lines, first + i, time, contents) }
    spec found = lot
    usual = lot.split(speller, reaches, labels.size)
    prove every i in 0..count {
      if has_bit(usual, i) {
        lot.line_text(i, speller, labels, style.has_images)
          == row_text(lines, first + i, time, contents, style.has_images)
      }
    } by {
      prove found.has_line(i, lines, first + i, time, contents)
      prove every axis in 0..3 { lot.has_text(i, axis, speller, axes[axis]) } by {
        prove reaches[axis].has(lot.words[axis][i])
        prove speller.spells(axes[axis], reaches[axis], lot.words[axis][i]) by { cases axis }
      }

      line_is_row(lot, i, speller, lines, first + i, time, contents, style.has_images)
    }

    var others = ~usual, done = 0
    if usual == 0 {
      prefetch_spills(lines.addresses[first..first + count], time, contents)
    }

    while done < count {
      invariant 0 <= done <= count + 1
      invariant done > count
        or every k in 0..64 { has_bit(others, k) == (k >= done and not has_bit(usual, k)) }
      invariant buffer.has(
        before + rows_text(lines, start, first + min(done, count), time, contents, style.has_images)
      )

      other = min(masks.first_set_bit(others), count)
      proof lines_are_rows(
        lot, done, other, speller, lines, start, first, time, contents, style.has_images,
      )
      buffer.make_room((other - done) * line_room)
      buffer.size =
        lot.spell(done, other, speller, labels, style.has_images, edit buffer.bytes, buffer.size)
      prove buffer.has(
        before + rows_text(lines, start, first + other, time, contents, style.has_images)
      )
      if other < count {
        write_row(lines, first + other, time, contents, style, edit buffer)
      }

      (others, done) = (masks.clear_first_set_bit(others), other + 1)
    }
  }
}

// Finds each coordinate's places in the tables, and returns the lines that can be spelled.
inline fn Lot.split(edit self, speller: Speller, reaches: [Reach; 3], labels_size: Size) -> u64 {
  claim @words == old @words, @label_starts == old @label_starts, @label_sizes == old @label_sizes
  claim every axis in 0..3 {
    every i in 0..lot_size {
      (@wholes[axis][i], @fractions[axis][i]) == speller.split(reaches[axis], @words[axis][i])
        and if has_bit(result, i) { reaches[axis].has(@words[axis][i]) }
    }
  }

  var usual = masks.bitmask_x64(i => {
    (@label_sizes[i] <= label_room) & (@label_starts[i] <= labels_size - label_room)
  })

  for axis, reach in reaches {
    usual &= split_all(speller, reach, @words[axis], edit @wholes[axis], edit @fractions[axis])
  }

  usual
}

inline fn split_all(
  speller: Speller,
  reach: Reach,
  words: [u32; lot_size],
  edit wholes: [u32; lot_size],
  edit fractions: [u32; lot_size],
) -> u64 {
  claim every i in 0..lot_size { (wholes[i], fractions[i]) == speller.split(reach, words[i]) }
  claim every i in 0..lot_size { has_bit(result, i) == reach.has(words[i]) }

  for i in 0..lot_size {
    (whole, fraction) = speller.split(reach, words[i])
    wholes[i] = whole
    fractions[i] = fraction
  }

  masks.bitmask_x64(i => reach.has(words[i]))
}

fn prefetch_spills(addresses: [Size], time: Size, contents: Contents) {
  for address in addresses {
    band = contents.bands[address / band_room]
    band.coordinates.spills.prefetch(3 * (time * band.atom_count + address % band_room))
  }
}

// `bands` has each one's words for this frame.
inline fn Lot.look_up(edit self, lines: Lines, first: Size, count: Size, bands: [[u32]]) {
  require count <= lot_size
  claim every i in 0..count {
    lines.roster.bounds.get(first + i) == @label_starts[i]
      and lines.roster.bounds.get(first + i + 1) == @label_starts[i] + @label_sizes[i]
  }

  claim every i in 0..count {
    lines.addresses.get(first + i) is some(address)
      and bands.get(address / band_room) is some(words)
      and every axis in 0..3 {
        words.get(3 * (address % band_room) + axis) == @words[axis][i]
      }
  }

  bounds = lines.roster.bounds[first..][..count + 1]
  for i in 0..count {
    @label_starts[i] = bounds[i]
    @label_sizes[i] = bounds[i + 1] - bounds[i]
  }

  for i, address in lines.addresses[first..][..count] {
    words = bands[address / band_room].chunk(address % band_room, 3)
    for axis in 0..3 { @words[axis][i] = words[axis] }
  }

  for address in lines.addresses[first + count..].first_items(lot_size) {
    bands[address / band_room].prefetch(3 * (address % band_room))
  }
}

// Writes the rows first..end at `start`, and returns where they ended.
simd fn Lot.spell(
  self,
  first: Size,
  end: Size,
  speller: Speller,
  labels: [u8],
  has_images: Bool,
  edit text: [u8],
  start: Size,
) -> Size {
  require first <= end <= lot_size, start <= text.size
  claim result <= text.size
  claim text[..result] == (old text)[..start] + @lines_text(first, end, speller, labels, has_images)

  var line_start: Size = start
  for i in first..end {
    line_start += @spell_line(i, speller, labels, has_images, edit text[line_start..][..line_room])
  }

  line_start
}

// Returns the line's size.
inline fn Lot.spell_line(
  self,
  i: Size,
  speller: Speller,
  labels: [u8],
  has_images: Bool,
  edit line: [u8],
) -> Size {
  require i < lot_size, line.size == line_room
  claim result <= line_room and line[..result] == @line_text(i, speller, labels, has_images)

  line[..label_room].copy_from(labels[@label_starts[i]..][..label_room])
  var at: Size = LabelSize(@label_sizes[i])
  prove line[..at] == labels[@label_starts[i]..@label_starts[i] + at]
  speller.put_position(@wholes[0][i], @fractions[0][i], edit line, edit at)
  speller.put_position(@wholes[1][i], @fractions[1][i], edit line, edit at)
  speller.put_position(@wholes[2][i], @fractions[2][i], edit line, edit at)
  if has_images {
    spelling.put_image(@words[0][i], edit line, edit at)
    spelling.put_image(@words[1][i], edit line, edit at)
    spelling.put_image(@words[2][i], edit line, edit at)
  }

  spec spaced = line[..at]
  line[at - 1] = '\n'
  prove line[..at] == ended(spaced)
  at
}

fn Buffer.add(edit self, text: [u8]) {
  @make_room(text.size)
  @size = put(text, edit @bytes, @size)
}

inline fn Buffer.make_room(edit self, room: Size) {
  claim @size == old @size and (old @bytes).is_prefix_of(@bytes)

  if @size + room > @bytes.size { @bytes.grow_to(@size + room + @size / 8 + 1024, 0) }
}

fn write_row(
  lines: Lines,
  line: Size,
  time: Size,
  contents: Contents,
  style: Style,
  edit buffer: Buffer,
) {
  spec before = (old buffer.bytes).first_items(old buffer.size)
  claim if succeeds and style.speller is not none and (old buffer).has(before) {
    buffer.has(before + row_text(lines, line, time, contents, style.has_images))
  }

  (labels, address) = (lines.roster.labels_of(line), lines.addresses[line])
  band = contents.bands[address / band_room]
  first = 3 * (time * band.atom_count + address % band_room)
  axes = contents.headings[time].axes
  buffer.make_room(labels.size + style.roles.size * decimal.write_room)
  spec is_usual = style.speller is not none and (old buffer).has(before)
  edit text = buffer.bytes[..]
  var at: Size = buffer.size, label_at: Size = 0
  if style.labels_lead { at = put(labels, edit text, at) }
  for column, role in style.roles {
    invariant if is_usual {
      at <= text.size
        and text[..at] == before + labels + columns_text(column, axes, band.coordinates, first)
    }

    spec done = text[..at]
    at = match role {
      :position(axis) => {
        snapped = band.coordinates.get(first + axis).snapped()
        decimal.write(axes[axis].restore(snapped) else fail Unreadable.damaged, edit text, at)
      }
      :image(axis) => decimal.write_whole(band.coordinates.get(first + axis).image, edit text, at)
      :label => put(next_label(labels, edit label_at), edit text, at)
      :dropped => panic("only columns that were kept are written")
    }

    text[at] = ' '
    at += 1
    prove if is_usual {
      text[..at] == done + column_text(column, axes, band.coordinates, first)
    }
  }

  spec spaced = labels + columns_text(style.roles.size, axes, band.coordinates, first)
  text[at - 1] = '\n'
  prove if is_usual { spaced.size > 0 and text[..at] == before + ended(spaced) }
  prove if is_usual {
    ended(spaced) == row_text(lines, line, time, contents, style.has_images)
  } by {
    unfold columns_text(style.roles.size, axes, band.coordinates, first) 7
    unfold row_text(lines, line, time, contents, style.has_images)
    cases style.has_images
  }

  buffer.size = at
}

// Writes at `start`, and returns where it ended.
inline fn put(bytes: [u8], edit text: [u8], start: Size) -> Size {
  claim result <= text.size and text[..result] == (old text)[..start] + bytes

  text[start..start + bytes.size].copy_from(bytes)
  start + bytes.size
}
