// Adds a dump to an archive, by writing the archive that pack would have made of both.
//
// A section's checksum depends on its offset, which doesn't change here, so finished stretches are
// copied as they are. One that isn't full is decoded, and is stored again with the new frames.

import parallel
import ./archive { Contents, Reader, Stretch, StretchSize, Unreadable }
import ./chunk { Band, Span }
import ./coordinates { Coordinates }
import ./frames { Frame }
import ./output { Output }
import ./packer { Packer }
import ./parser { Parser }
import ./selection { Selection }
import ./source { Source }
import ./time_steps { Seam }

pub data Settings { stretch_size: StretchSize, dropped: List<Text>, restarts: Bool }

// An atom may have gone any distance in the frames that were skipped. `frame` is counted from 1.
pub type AfterGap { frame: Size }

AfterGap is Shown {
  fn text(self) -> Text {
    "--every skipped what came after the archive's frame {@frame},"
      + " so crossings can't be counted on from there"
  }
}

// Returns the number of the frame that salvage left out, if there is one.
pub fn run(
  edit reader: Reader,
  take input: Source,
  settings: Settings,
  edit output: Output,
) -> Int? {
  chosen = selection.all(edit reader.manifest)
  (parser, first_heading) = input.peek(text => {
    Parser.after(chosen.lines.roster, text, reader.manifest.step, settings.dropped)
  }) else fail Unreadable.damaged

  seam = Seam.find(reader, first_heading, settings.restarts)

  // This is checked first, since it would be no help to advise --restart.
  if seam.kept <= reader.gap_count { fail AfterGap { frame: seam.kept } }
  seam.check_start()

  var packer = reopen(reader, chosen, seam.kept, input, parser, settings.stretch_size, edit output)
  while packer.add_batch(edit output) {}
  last_heading = packer.last_heading else panic("its first frame was seen")
  seam.check_end(last_heading, packer.input.frame_count)
  packer.finish(edit output)
}

// Returns a packer that has been given the archive's first frames. `chosen` has all the atoms.
fn reopen(
  reader: Reader,
  chosen: Selection,
  frame_count: Size,
  take input: Source,
  take parser: Parser,
  stretch_size: StretchSize,
  edit output: Output,
) -> Packer {
  // Crossings are never counted on over a gap.
  proved require frame_count > reader.gap_count

  last = reader.stretches.partition_point(stretch => stretch.first_frame < frame_count) - 1
  stretch = reader.stretches[last]
  end = frame_count - stretch.first_frame
  is_finished = end == stretch.frame_count and end >= stretch_size
  writer = archive.Writer.resume(reader, last + Int(is_finished), edit output)
  var packer = Packer.new(input, parser, writer, reader.manifest.bundles, stretch_size)
  frames =
    read_frames(reader, chosen, stretch, Span { start: if is_finished { end - 1 } else { 0 }, end })
  packer.count_on_from(frames[frames.size - 1])
  if not is_finished { packer.add_frames(frames, edit output) }
  packer
}

// Returns frames as they were when they were stored.
fn read_frames(reader: Reader, chosen: Selection, stretch: Stretch, span: Span) -> List<Frame> {
  Contents { headings, bands } = reader.read(stretch, span, chosen.ranges)
  snapped = parallel.filled_by(headings.size, time => coordinates_in(bands, time))

  // Until an atom moves, its row is its number.
  atoms = reader.manifest.bundles.flat_map(bundle => bundle.atoms)
  var frames = List<Frame>(), rows = Frozen.of(atoms), rows_by_atom = List<u32>()
  for time, coordinates in take snapped {
    if chosen.reorder(bands, time, edit rows_by_atom) is not none {
      rows = Frozen.of(atoms.map(atom => rows_by_atom[atom]))
    }

    frames.push(Frame { heading: headings[time], coordinates, rows })
  }

  frames
}

fn coordinates_in(bands: [Band], time: Size) -> Coordinates {
  var joined = Coordinates.new(3 * bands.sum(band => band.atom_count)), start = 0
  for band in bands {
    size = 3 * band.atom_count
    for i in 0..size { joined.set(start + i, band.coordinates.get(time * size + i)) }
    start += size
  }

  joined
}
