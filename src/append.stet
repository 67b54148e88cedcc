// Adds a dump to an archive, by writing the archive that pack would have made of both.
//
// A section's checksum depends on its offset, which doesn't change here, so finished stretches are
// copied as they are. One that isn't full is decoded, and is stored again with the new frames.

import parallel
import ./archive { Contents, Reader, Stretch, StretchSize, Unreadable }
import ./chunk { Band, Span }
import ./coordinates { Coordinates }
import ./dump
import ./frames { Frame }
import ./output { Output }
import ./packer { Packer }
import ./selection { Selection }
import ./source { Source }
import ./time_steps

pub data Settings { stretch_size: StretchSize, dropped: List<Text>, restarts: Bool }

// An atom may have gone any distance in the frames that were skipped. `frame` is counted from 1.
pub type AfterGap { frame: Size }

AfterGap is Shown {
  fn text(self) -> Text {
    "--every skipped what came after the archive's frame {@frame},"
      + " so crossings can't be counted on from there"
  }
}

// Returns the number of the frame that salvage left out, if there is one.
pub fn run(
  edit reader: Reader,
  take input: Source,
  settings: Settings,
  edit output: Output,
) -> Int? {
  chosen = selection.all(edit reader.manifest)
  (parser, first_heading) = input.peek(text => {
    dump.Parser.after(chosen.lines.roster, text, reader.manifest.step, settings.dropped)
  }) else fail Unreadable.damaged

  (first, archive_last) = (time_steps.in_dump(first_heading, 1), last_time_step(reader))
  kept = if settings.restarts { frames_before(reader, first) } else { reader.frame_count() }
  if kept <= reader.gap_count { fail AfterGap { frame: kept } }
  if not settings.restarts { time_steps.check_follows(archive_last, first) }
  var packer = reopen(reader, chosen, kept, input, parser, settings.stretch_size, edit output)
  while packer.add_batch(edit output) {}
  if settings.restarts {
    last_heading = packer.last_heading else panic("its first frame was seen")
    last = time_steps.in_dump(last_heading, packer.input.frame_count)
    time_steps.check_catches_up(archive_last, last)
  }

  packer.finish(edit output)
}

// Returns how many frames are left once those that a dump has redone are taken off the end.
fn frames_before(reader: Reader, first: Int) -> Size {
  var steps = List<Int?>()
  for stretch in reverse reader.stretches {
    // The next stretch's first frame comes again, since there may be a reset between the two.
    own = reader.headings(stretch).map(heading => dump.time_step_in(heading.preamble))
    steps = own + steps.first_items(1)
    count = time_steps.count_kept(steps, stretch.first_frame, first)
    if count > 0 { return stretch.first_frame + count }
  }

  fail time_steps.Refusal.replaces_all(first)
}

fn last_time_step(reader: Reader) -> Int {
  // pack never writes an archive with no frames.
  stretch = reader.stretches.last() else fail Unreadable.damaged
  time_steps.in_archive(reader.headings(stretch)[stretch.frame_count - 1], reader.frame_count())
}

// Returns a packer that has been given the archive's first frames. `chosen` has all the atoms.
fn reopen(
  reader: Reader,
  chosen: Selection,
  frame_count: Size,
  take input: Source,
  take parser: dump.Parser,
  stretch_size: StretchSize,
  edit output: Output,
) -> Packer {
  // Crossings are never counted on over a gap.
  proved require frame_count > reader.gap_count

  last = reader.stretches.partition_point(stretch => stretch.first_frame < frame_count) - 1
  stretch = reader.stretches[last]
  end = frame_count - stretch.first_frame
  is_finished = end == stretch.frame_count and end >= stretch_size
  writer = archive.Writer.resume(reader, last + Int(is_finished), edit output)
  var packer = Packer.new(input, parser, writer, reader.manifest.bundles, stretch_size)
  frames =
    read_frames(reader, chosen, stretch, Span { start: if is_finished { end - 1 } else { 0 }, end })
  packer.count_on_from(frames[frames.size - 1])
  if not is_finished { packer.add_frames(frames, edit output) }
  packer
}

// Returns frames as they were when they were stored.
fn read_frames(reader: Reader, chosen: Selection, stretch: Stretch, span: Span) -> List<Frame> {
  Contents { headings, bands } = reader.read(stretch, span, chosen.ranges)
  snapped = parallel.filled_by(headings.size, time => coordinates_in(bands, time))

  // Until an atom moves, its row is its number.
  atoms = reader.manifest.bundles.flat_map(bundle => bundle.atoms)
  var frames = List<Frame>(), rows = Frozen.of(atoms), rows_by_atom = List<u32>()
  for time, coordinates in take snapped {
    if chosen.reorder(bands, time, edit rows_by_atom) is not none {
      rows = Frozen.of(atoms.map(atom => rows_by_atom[atom]))
    }

    frames.push(Frame { heading: headings[time], coordinates, rows })
  }

  frames
}

fn coordinates_in(bands: [Band], time: Size) -> Coordinates {
  var joined = Coordinates.new(3 * bands.sum(band => band.atom_count)), start = 0
  for band in bands {
    size = 3 * band.atom_count
    for i in 0..size { joined.set(start + i, band.coordinates.get(time * size + i)) }
    start += size
  }

  joined
}
