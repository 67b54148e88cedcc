// Turns a dump into a new archive.

import io
import ./archive { StretchSize }
import ./bonds
import ./grid { Step }
import ./layout { Bundle }
import ./output { Output }
import ./packer { Packer }
import ./parser { Parser }
import ./sections { Manifest }
import ./source { Source }
import ./thinning { Stride }

pub data Settings {
  step: Step,
  stride: Stride,
  stretch_size: StretchSize,
  dropped: List<Text>,
  bonded_ids: List<(Int, Int)>,
}

// Returns the number of the frame that salvage left out, if there is one.
pub fn run(take input: Source, take settings: Settings, edit output: Output) -> Int? {
  var packer = start(input, settings, edit output)
  while packer.add_batch(edit output) {}
  packer.finish(edit output)
}

// The same for a stream, which is given each batch once that has been stored in memory.
pub fn stream(take input: Source, take settings: Settings, add: fn([u8]) fails io.Error) -> Int? {
  var memory = Output.memory([]), packer = start(input, settings, edit memory)
  while packer.add_batch(edit memory) { memory.drain(add) }
  left_out = packer.finish(edit memory)
  memory.drain(add)
  left_out
}

fn start(take input: Source, take settings: Settings, edit output: Output) -> Packer {
  parser = input.peek(text => Parser.new(text, settings.step, settings.dropped))
  (writer, bundles) = begin_archive(parser, settings.step, settings.bonded_ids.take(), edit output)
  Packer.new(input, parser, writer, bundles, settings.stretch_size, settings.stride)
}

// Of all that goes into the manifest, only the bundles are needed afterward.
fn begin_archive(
  parser: Parser,
  step: Step,
  take bonded_ids: List<(Int, Int)>,
  edit output: Output,
) -> (archive.Writer, List<Bundle>) {
  known_bonds = bonds.among(bonded_ids, parser.atoms_by_id)
  molecules =
    parser.molecules else layout.molecules_from_bonds(parser.roster.atom_count(), known_bonds)
  manifest = Manifest.new(step, parser.roster, layout.plan(molecules, known_bonds))
  (archive.Writer.start(manifest, edit output), manifest.bundles)
}
