// Turns a dump into an archive, holding about one stretch of it in memory at a time.

import io
import ./archive { StretchSize }
import ./bonds
import ./crossings
import ./dump
import ./frames { Frame }
import ./grid { Step }
import ./layout { Bundle }
import ./output { Output }
import ./scan { Scanner }
import ./sections { Manifest }
import ./source { BadFrame, Source }

pub data Settings {
  step: Step,
  stretch_size: StretchSize,
  dropped: List<Text>,
  bonded_ids: List<(Int, Int)>,
}

pub fn run(
  edit input: Source,
  take settings: Settings,
  edit output: Output,
  add: fn([u8]) fails io.Error,
) {
  var parser = input.peek(text => dump.Parser.new(text, settings.step, settings.dropped))
  var (writer, bundles) =
    begin_archive(parser, settings.step, settings.bonded_ids.take(), edit output)
  parser.arrange(bundles.flat_map(bundle => bundle.atoms))
  lacks_crossings = parser.roster.columns.lacks_crossings()
  scanner = Scanner.new(parser)
  var counter = crossings.Counter.new(), stretch = List<Frame>()
  loop {
    output.check()
    done = input.frame_count
    var batch =
      output.sync_during(() => input.next(scanner, settings.stretch_size - stretch.size)) else break
    if lacks_crossings { count_crossings(edit counter, edit batch, done) }
    for frame in take batch {
      stretch.push(frame)
      if stretch.size == settings.stretch_size {
        writer.add_stretch(stretch, bundles, edit output)
        output.drain(add)
        stretch.clear()
      }
    }
  }

  if not stretch.is_empty() { writer.add_stretch(stretch, bundles, edit output) }
  writer.finish(edit output)
}

// Of all that goes into the manifest, only the bundles are needed afterward.
fn begin_archive(
  parser: dump.Parser,
  step: Step,
  take bonded_ids: List<(Int, Int)>,
  edit output: Output,
) -> (archive.Writer, List<Bundle>) {
  known_bonds = bonds.among(bonded_ids, parser.atoms_by_id)
  molecules =
    parser.molecules else layout.molecules_from_bonds(parser.roster.atom_count(), known_bonds)
  manifest = Manifest.new(step, parser.roster, layout.plan(molecules, known_bonds))
  (archive.Writer.start(manifest, edit output), manifest.bundles)
}

fn count_crossings(edit counter: crossings.Counter, edit batch: [Frame], done: Size) {
  for i, edit frame in batch {
    is_periodic = dump.periodic_axes(frame.heading.box_text) catch _ { panic("it was parsed") }
    counter.count(frame.positions.take(), frame.heading.axes, is_periodic) catch _ {
      problem = dump.Invalid { reason: "an atom has crossed more often than 32 bits can count" }
      fail BadFrame { number: done + i + 1, problem }
    }

    frame.coordinates.set_images(counter.images)
  }
}
