// The archive file, which is written in one pass and read a part at a time:
//
//   4 bytes    "PTQ" and the format's version
//   section    the manifest (sections.stet)
//   for each stretch of time
//     section    for each bundle, its chunk (chunk.stet)
//     section    the stretch's directory (sections.stet)
//   section    the index: the manifest's size, and then for each stretch, its count of frames, the
//              size of all its chunks and the size of its directory, as varints. If there are gaps,
//              a 0 and their count come last.
//   8 bytes    the index's size, lowest byte first
//
// A section ends with a CRC-32C, which its size includes. The checksum starts from the section's
// offset, so a section that's in the wrong place is noticed too.
//
// A frame has a gap after it if crossings are counted, and --every skipped the dump's next frame.
// Only pack skips any, so those are the archive's first frames, and a count says which they are.

import cores
import crc
import cursor
import io
import ./bitpack { Malformed }
import ./chunk { Band, Span }
import ./frames { Frame, Heading }
import ./grid { CellCount }
import ./layout { Bundle }
import ./output { Output }
import ./sections { Directory, Manifest, put_size }

const signature: [u8] = [u8('P'), 'T', 'Q', 1]
const checksum_size = 4
const trailer_size = 8

pub type StretchSize = Int where 1 <= it <= 1024

pub type Unreadable = not_an_archive | damaged

Unreadable is Shown {
  fn text(self) -> Text {
    match self {
      :not_an_archive => "this isn't an archive that this version of ptq can read"
      :damaged => "the archive is damaged or cut short"
    }
  }
}

// `offset` is how much has been written.
pub type Writer { offset: Size, index: List<u8> = [], gap_count: Size = 0 }

pub fn Writer.start(manifest: Manifest, edit output: Output) -> Writer {
  output.add(signature)
  var writer = Writer { offset: signature.size }
  size = add_section(manifest.encode(), edit writer.offset, edit output)
  put_size(size, edit writer.index)
  writer
}

// Begins with a copy of an archive's manifest and first stretches. Every checksum is checked, even
// in the stretches that are left out.
pub fn Writer.resume(reader: Reader, stretch_count: Size, edit output: Output) -> Writer {
  var input = reader.file.reader(at: signature.size)
  var writer = Writer { offset: reader.manifest_end, gap_count: reader.gap_count }
  output.add(signature)
  pass_section(edit input, reader.manifest_end, true, edit output)
  put_size(reader.manifest_end - signature.size, edit writer.index)
  for number, stretch in reader.stretches {
    output.check()
    is_kept = number < stretch_count
    for end in reader.listing(stretch).bounds[1..] + [stretch.end] {
      pass_section(edit input, end, is_kept, edit output)
    }

    if is_kept { writer.list(stretch) }
  }

  writer
}

// Checks the section that comes next, and copies it if it's kept.
fn pass_section(edit input: io.Reader, end: Size, is_kept: Bool, edit output: Output) {
  (start, size) = (input.position(), end - input.position())
  if input.fill(size) < size { fail Unreadable.damaged }
  _ = checked(input.buffered()[..size], start)
  if is_kept { output.add(input.buffered()[..size]) }
  input.skip(size)
}

// Adds a stretch that has been copied to the index.
fn Writer.list(edit self, stretch: Stretch) {
  put_entry(
    stretch.frame_count,
    stretch.directory_start - stretch.start,
    stretch.end - stretch.directory_start,
    edit @index,
  )
  @offset = stretch.end
}

fn put_entry(frame_count: Size, chunks_size: Size, directory_size: Size, edit index: List<u8>) {
  for size in [frame_count, chunks_size, directory_size] { put_size(size, edit index) }
}

// One core encodes this many bundles at a time.
const bundles_per_job = 8

// The chunks that have been written so far.
type Progress { output: Output, offset: Size, sizes: List<Size> = [] }

pub fn Writer.add_stretch(edit self, stretch: [Frame], bundles: [Bundle], edit output: Output) {
  require StretchSize.of(stretch.size) is not none

  headings = stretch.map(frame => frame.heading)
  counts = chunk.cell_counts(headings)
  var firsts: List<Size> = [0]
  for i, bundle in bundles { firsts.push(firsts[i] + bundle.atoms.size) }
  progress = cores.fold(
    List.filled_by(bundles.size.ceil_div(bundles_per_job), job => job * bundles_per_job),
    :in_order,
    Progress { output: output.take(), offset: @offset },
    start => List.filled_by(min(bundles_per_job, bundles.size - start), i => {
      chunk.encode(bundles[start + i], firsts[start + i], stretch, counts)
    }),
    (edit done, take chunks) => for bytes in chunks {
      done.sizes.push(add_section(bytes, edit done.offset, edit done.output))
    },
  )

  (output, @offset) = (take progress.output, progress.offset)
  directory = Directory { headings, chunk_sizes: take progress.sizes }
  directory_size = add_section(directory.encode(), edit @offset, edit output)
  put_entry(stretch.size, directory.chunk_sizes.sum(), directory_size, edit @index)
}

// Marks this many more of the archive's first frames as having a gap after them.
pub fn Writer.add_gaps(edit self, count: Size) { @gap_count += count }

pub fn Writer.finish(edit self, edit output: Output) {
  if @gap_count > 0 {
    for number in [0, @gap_count] { put_size(number, edit @index) }
  }

  size = add_section(@index, edit @offset, edit output)
  output.add(u64(size).le_bytes())
}

// Returns the section's size.
fn add_section(contents: [u8], edit offset: Size, edit output: Output) -> Size {
  output.add(contents)
  output.add(checksum(contents, offset).le_bytes())
  offset += contents.size + checksum_size
  contents.size + checksum_size
}

fn checksum(contents: [u8], offset: Size) -> u32 { crc.crc32c(u32.wrap(offset), contents) }

// Where one stretch is, in time and in the file.
pub data Stretch {
  first_frame: Size,
  frame_count: StretchSize,
  start: Size,
  directory_start: Size,
  end: Size,
}

pub type Reader {
  file: io.File,
  pub readonly size: Size,
  pub manifest: Manifest,
  manifest_end: Size,
  pub readonly stretches: List<Stretch>,
  pub readonly gap_count: Size,
}

// The bundles start..end of the layout, whose chunks are read and decoded together as a Band.
pub data Range { start: Size, end: Size }

// A band for each range that was asked for, with some frames of one stretch.
pub data Contents { headings: List<Heading>, bands: List<Band> }

pub fn Reader.open(take file: io.File) -> Reader {
  if file.read_exact(0, signature.size) != signature { fail Unreadable.not_an_archive }
  size = file.size()
  index_end = size - trailer_size
  if index_end < signature.size { fail Unreadable.damaged }
  trailer = file.read_exact(index_end, trailer_size) else fail Unreadable.damaged
  if trailer.load_le64(0) > u64(index_end) { fail Unreadable.damaged }
  index_start = index_end - Int(trailer.load_le64(0))

  index = read_section(file, index_start, index_end)
  (manifest_end, stretches, gap_count) = decode_index(index, index_start) catch _ {
    fail Unreadable.damaged
  }

  manifest_bytes = read_section(file, signature.size, manifest_end)
  manifest = Manifest.decode(manifest_bytes) catch _ { fail Unreadable.damaged }
  Reader { file, size, manifest, manifest_end, stretches, gap_count }
}

pub fn Reader.frame_count(self) -> Size {
  if @stretches.last() is some(last) { last.first_frame + last.frame_count } else { 0 }
}

// Returns where the manifest ends, the stretches, which have to fill the file up to the index, and
// the count of gaps.
fn decode_index(index: [u8], index_start: Size) -> (Size, List<Stretch>, Size) {
  var input = cursor.new(index), stretches = List<Stretch>(), first_frame = 0
  manifest_end = offset_after(signature.size, input.varint_size(), index_start)
  var start = manifest_end, gap_count: Size = 0
  while not input.is_at_end() {
    count = input.varint_size()
    if count == 0 {
      gap_count = input.varint_size()
      if not (1 <= gap_count <= first_frame and input.is_at_end()) { fail Malformed {} }
      break
    }

    frame_count = StretchSize.of(count) else fail Malformed {}
    directory_start = offset_after(start, input.varint_size(), index_start)
    end = offset_after(directory_start, input.varint_size(), index_start)
    stretches.push(Stretch { first_frame, frame_count, start, directory_start, end })
    first_frame += frame_count
    start = end
  }

  if start != index_start { fail Malformed {} }
  (manifest_end, stretches, gap_count)
}

fn offset_after(start: Size, size: Size, limit: Size) -> Size {
  if size > limit - start { fail Malformed {} }
  start + size
}

// A stretch's headings, with where each chunk begins in the file, and where the last one ends.
data Listing { headings: List<Heading>, bounds: List<Size> }

fn Reader.listing(self, stretch: Stretch) -> Listing {
  bytes = read_section(@file, stretch.directory_start, stretch.end)
  directory = Directory.decode(
    bytes, stretch.frame_count, @manifest.bundles.size, @manifest.step,
  ) catch _ {
    fail Unreadable.damaged
  }

  var bounds: List<Size> = [stretch.start]
  for number, size in directory.chunk_sizes {
    end = offset_after(bounds[number], size, stretch.directory_start) catch _ {
      fail Unreadable.damaged
    }

    bounds.push(end)
  }

  Listing { headings: take directory.headings, bounds }
}

pub fn Reader.headings(self, stretch: Stretch) -> List<Heading> { @listing(stretch).headings }

// Reads just the chunks in these ranges.
pub fn Reader.read(self, stretch: Stretch, span: Span, ranges: [Range]) -> Contents {
  bundles = @manifest.bundles
  Listing { headings, bounds } = @listing(stretch)
  counts = chunk.cell_counts(headings)
  bands = cores.map(ranges, range => {
    read_band(
      @file,
      bounds[range.start..range.end + 1],
      bundles[range.start..range.end],
      headings,
      counts,
      span,
    )
  })

  Contents { headings: headings[span.start..span.end], bands }
}

// `bounds` has where each bundle's chunk begins in the file, and where the last one ends.
fn read_band(
  file: io.File,
  bounds: [Size],
  bundles: [Bundle],
  headings: [Heading],
  counts: [CellCount],
  span: Span,
) -> Band {
  proved require chunk.are_counts(counts, headings)

  start = bounds[0]
  bytes = file.read_exact(start, bounds[bundles.size] - start) else fail Unreadable.damaged
  var band = Band.new(bundles.sum(bundle => bundle.atoms.size), span), first = 0
  for i, bundle in bundles {
    contents = checked(bytes[bounds[i] - start..bounds[i + 1] - start], bounds[i])
    band.decode(contents, bundle, first, headings, counts, span) catch _ { fail Unreadable.damaged }
    first += bundle.atoms.size
  }

  band
}

fn read_section(file: io.File, start: Size, end: Size) -> List<u8> {
  var section = file.read_exact(start, end - start) else fail Unreadable.damaged
  section.truncate(checked(section, start).size)
  section
}

// Returns a section without its checksum.
fn checked(section: [u8], offset: Size) -> [u8] {
  size = section.size - checksum_size
  if size < 0 or section.le32(size) != checksum(section[..size], offset) { fail Unreadable.damaged }
  section[..size]
}
