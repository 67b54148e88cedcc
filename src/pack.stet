// Turns a dump into an archive, holding about one stretch of it in memory at a time.

import io
import ./archive { StretchSize }
import ./bonds
import ./crossings
import ./dump
import ./frames { Frame, Heading }
import ./grid { Step }
import ./layout { Bundle }
import ./output { Output }
import ./scan { Scanner }
import ./sections { Manifest }
import ./source { BadFrame, Source }
import ./thinning { Stride }

pub data Settings {
  step: Step,
  stride: Stride,
  stretch_size: StretchSize,
  dropped: List<Text>,
  bonded_ids: List<(Int, Int)>,
}

pub fn run(
  edit input: Source,
  take settings: Settings,
  edit output: Output,
  add: fn([u8]) fails io.Error,
) {
  var parser = input.peek(text => dump.Parser.new(text, settings.step, settings.dropped))
  (writer, bundles) = begin_archive(parser, settings.step, settings.bonded_ids.take(), edit output)
  var packer = Packer {
    writer,
    bundles,
    stretch_size: settings.stretch_size,
    stride: settings.stride,
  }

  lacks_crossings = parser.roster.columns.lacks_crossings()
  _ = packer.add_dump(edit input, parser, edit output, add)
  if lacks_crossings {
    packer.writer.gap_count = thinning.gap_count(input.frame_count, settings.stride)
  }

  packer.finish(edit output)
}

// Of all that goes into the manifest, only the bundles are needed afterward.
fn begin_archive(
  parser: dump.Parser,
  step: Step,
  take bonded_ids: List<(Int, Int)>,
  edit output: Output,
) -> (archive.Writer, List<Bundle>) {
  known_bonds = bonds.among(bonded_ids, parser.atoms_by_id)
  molecules =
    parser.molecules else layout.molecules_from_bonds(parser.roster.atom_count(), known_bonds)
  manifest = Manifest.new(step, parser.roster, layout.plan(molecules, known_bonds))
  (archive.Writer.start(manifest, edit output), manifest.bundles)
}

// An archive that's being written. `stretch` has the frames that are waiting for more.
pub data Packer {
  writer: archive.Writer,
  bundles: List<Bundle>,
  stretch_size: StretchSize,
  stride: Stride = 1,
  counter: crossings.Counter = crossings.Counter.new(),
  stretch: List<Frame> = [],
}

// Returns the heading of the last frame that it read.
pub fn Packer.add_dump(
  edit self,
  edit input: Source,
  take parser: dump.Parser,
  edit output: Output,
  add: fn([u8]) fails io.Error,
) -> Heading? {
  parser.arrange(@bundles.flat_map(bundle => bundle.atoms))
  lacks_crossings = parser.roster.columns.lacks_crossings()
  scanner = Scanner.new(parser)
  var last: Heading? = none
  loop {
    output.check()
    (done, wanted) = (input.frame_count, @stretch_size - @stretch.size)
    var batch = output.sync_during(() => input.next(scanner, wanted)) else return last
    last = batch.last()?.heading

    // Skipped frames count too, since an atom may go any distance between two that are kept.
    if lacks_crossings { count_crossings(edit @counter, edit batch, done) }
    @add_frames(thinning.thin(batch, done, @stride), edit output)
    output.drain(add)
  }
}

// The frames' crossings have been counted.
pub fn Packer.add_frames(edit self, take frames: List<Frame>, edit output: Output) {
  for frame in take frames {
    @stretch.push(frame)
    if @stretch.size == @stretch_size {
      @writer.add_stretch(@stretch, @bundles, edit output)
      @stretch.clear()
    }
  }
}

pub fn Packer.finish(edit self, edit output: Output) {
  if not @stretch.is_empty() { @writer.add_stretch(@stretch, @bundles, edit output) }
  @writer.finish(edit output)
}

fn count_crossings(edit counter: crossings.Counter, edit batch: [Frame], done: Size) {
  for i, edit frame in batch {
    is_periodic = dump.periodic_axes(frame.heading.box_text) catch _ { panic("it was parsed") }
    counter.count(frame.positions.take(), frame.heading.axes, is_periodic) catch _ {
      problem = dump.Invalid { reason: "an atom has crossed more often than 32 bits can count" }
      fail BadFrame { number: done + i + 1, problem }
    }

    frame.coordinates.set_images(counter.images)
  }
}
