// Divides a dump into frames, and has the cores read them.
//
// Large frames in a regular file are each read by the core that scans them, a piece at a time, so
// their text stays in its cache. Anything else is buffered first, as is a frame that went wrong.

import cores
import io
import parallel
import ./dump
import ./frames { Frame }
import ./salvage
import ./scan { Scanner, margin }

// Enough is read at once to keep the cores busy: this many bytes, or frames if that's more.
const batch_bytes = 1 << 22
const batch_frames = 8

// Frames of this size are large.
const piece_size = 1 << 17

// Frames are counted from 1 here, as rows are.
pub data BadFrame { number: Int, problem: dump.Invalid }

BadFrame is Shown {
  fn text(self) -> Text {
    row = if @problem.row is some(number) { ", row {number}" } else { "" }
    "frame {@number}{row}: {@problem.reason}"
  }
}

// The parser refuses unpack's last line as it would any other stray one, so it's only looked for
// in a frame that went wrong.
fn bad_frame(number: Int, text: [u8], take problem: dump.Invalid) -> BadFrame {
  if not text.contains(dump.incomplete_line) { return BadFrame { number, problem } }
  reason = "the dump is incomplete, since unpack couldn't read all of its archive"
  BadFrame { number, problem: dump.Invalid { reason } }
}

// `file` is what `reader` reads, if that's a regular file. `frame_size` is the latest frame's.
// If it `salvages`, an unfinished last frame isn't refused, and `left_out` gets its number.
pub type Source {
  reader: io.Reader,
  salvages: Bool,
  file: io.File? = none,
  end: Size = 0,
  piece_size: Size = piece_size,
  frame_size: Size = 0,
  pub readonly frame_count: Size = 0,
  pub readonly left_out: Int? = none,
}

pub fn Source.of_stream(take reader: io.Reader, salvages: Bool) -> Source {
  Source { reader, salvages }
}

pub fn Source.of_file(take file: io.File, salvages: Bool) -> Source {
  reader = file.reader()
  end = reader.size() else return Source.of_stream(file.into_reader(), salvages)
  Source { reader, salvages, file, end }
}

// Passes the first frame's text to `look`, and leaves it to be read again.
pub fn Source.peek<R: Owned>(edit self, look: fn([u8]) -> R fails dump.Invalid) -> R {
  @frame_size = @buffer_frames(@piece_size)[1]
  text = @reader.buffered()[..@frame_size]
  look(text) catch problem { fail bad_frame(1, text, problem) }
}

// Returns the next frames, or none at the end. There are `wanted` of them, if that's convenient.
pub fn Source.next(edit self, scanner: Scanner, wanted: Size) -> List<Frame>? {
  var frames = @read_large(scanner, max(wanted, batch_frames))
  if frames.is_empty() {
    if @reader.fill(1) == 0 { return none }
    bounds = @buffer_frames(max(batch_bytes, batch_frames * @frame_size))
    if bounds.size == 1 {
      @left_out = @frame_count + 1
      return none
    }

    frames = @read_buffered(scanner, bounds)
  }

  @frame_count += frames.size
  frames
}

fn Source.read_buffered(edit self, scanner: Scanner, bounds: [Size]) -> List<Frame> {
  (text, done) = (@reader.buffered(), @frame_count)
  frames = parallel.filled_by(bounds.size - 1, i => {
    own = text[bounds[i]..bounds[i + 1]]
    scanner.parse(own) catch problem { fail bad_frame(done + i + 1, own, problem) }
  })

  @frame_size = bounds[frames.size] - bounds[frames.size - 1]
  @reader.skip(bounds[frames.size])
  frames
}

// Buffers at least one frame, and returns 0 and then where each frame in the buffer ends. Whatever
// is last in the input counts as a frame, so that the parser can say what's wrong with it.
// Salvage leaves an unfinished one out, unless it's the first, and then there may be no frames.
fn Source.buffer_frames(edit self, least_bytes: Size) -> List<Size> {
  var wanted = least_bytes
  loop {
    is_last = @reader.fill(wanted) < wanted
    text = @reader.buffered()
    var bounds: List<Size> = [0], end: Size = 0
    while dump.frame_size(text[end..]) is some(size) {
      end += size
      bounds.push(end)
    }

    if is_last and @salvages {
      size = salvage.kept_size(text[end..])
      if size > 0 { return bounds + [end + size] }
      if end > 0 or @frame_count > 0 { return bounds }
    }

    if is_last or not dump.may_begin_frame(text) { bounds.push(text.size) }
    if bounds.size > 1 { return bounds }
    wanted = 2 * text.size
  }
}

data Extent { start: Size, end: Size }

// Returns the frames before the first one that the scanner gave up on.
fn Source.read_large(edit self, scanner: Scanner, count: Size) -> List<Frame> {
  file = @file else return []
  var extents = List<Extent>(), start: Size = @reader.position(), size = @frame_size
  while extents.size < count and start < @end and size >= @piece_size {
    end = guess_end(file, start, size, @end, @piece_size) else break
    extents.push(Extent { start, end })
    (start, size) = (end, end - start)
  }

  if extents.is_empty() { return [] }
  piece = @piece_size
  frames = cores.fold(
    extents,
    :in_order,
    Scanned {},
    extent => scan_extent(file, extent, scanner, piece),
    (edit scanned, take found) => scanned.add(found),
  ).frames

  if frames.is_empty() { return [] }
  last = extents[frames.size - 1]
  @frame_size = last.end - last.start
  @reader = file.reader(at: last.end, max_bytes: @end - last.end)
  frames
}

type Scanned { frames: List<Frame> = [], has_given_up: Bool = false }

fn Scanned.add(edit self, take found: Frame?) {
  @has_given_up = @has_given_up or found is none
  if @has_given_up { return }
  var frame = take found else return
  if @frames.last() is some(last) and last.rows == frame.rows { frame.rows = last.rows }
  @frames.push(frame)
}

// Frames are nearly the same size, so this first looks only near where one like the last would end.
// If that finds the wrong heading, the scanner gives up.
fn guess_end(file: io.File, start: Size, like: Size, limit: Size, piece: Size) -> Size? {
  require like >= piece

  slack = like / 512 + piece / 64
  near = start + like - slack
  if find_heading(file, near, min(near + 2 * slack, limit), piece) is some(end) { return end }
  heading = try file.read_exact(start, min(piece, limit - start))
  find_heading(file, start + (try dump.find_atoms(heading)), limit, piece) else limit
}

// Returns where the first line of a heading in from..to begins.
fn find_heading(file: io.File, from: Size, to: Size, piece: Size) -> Size? {
  for at in from..to by piece {
    text = try file.read_exact(at, min(piece + dump.heading_mark.size, to - at))
    if text.find_bytes(dump.heading_mark) is some(offset) { return at + offset + 1 }
  }

  none
}

fn scan_extent(file: io.File, extent: Extent, scanner: Scanner, piece: Size) -> Frame? {
  var buffer = List.filled(piece, u8(0)), offset = extent.start
  var size = try read_lines(file, offset, extent.end, edit buffer)
  var (draft, at) = try scanner.begin(buffer[..size])
  while scanner.add_lines(buffer[..size], at, edit draft) {
    if offset + size == extent.end { return draft.finish() }
    (offset, at) = (offset + size - margin, margin)
    size = try read_lines(file, offset, extent.end, edit buffer)
    if size <= margin { return none }
  }

  none
}

// Returns the size of the whole lines that were read, or none if there weren't any.
fn read_lines(file: io.File, start: Size, end: Size, edit buffer: [u8]) -> Size? {
  size = file.read_at(start, edit buffer[..min(buffer.size, end - start)])
  (try buffer[..size].find_last('\n')) + 1
}
