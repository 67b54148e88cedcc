// Turns a dump into an archive, holding about one stretch of it in memory at a time.

import io
import parallel
import ./archive { StretchSize }
import ./bonds
import ./crossings
import ./dump
import ./frames { Frame }
import ./grid { Step }
import ./layout
import ./scan { Scanner }
import ./sections { Manifest }

// Enough text is read at once to keep the cores busy: this many bytes, or frames if that's more.
const batch_bytes = 1 << 22
const batch_frames = 8

pub data Settings {
  step: Step,
  stretch_size: StretchSize,
  dropped: List<Text>,
  bonded_ids: List<(Int, Int)>,
}

// Frames are counted from 1 here, as rows are.
pub data BadFrame { number: Int, problem: dump.Invalid }

BadFrame is Shown {
  fn text(self) -> Text {
    row = if @problem.row is some(number) { ", row {number}" } else { "" }
    "frame {@number}{row}: {@problem.reason}"
  }
}

pub fn run(take input: io.Reader, settings: Settings, add: fn([u8]) fails io.Error) {
  first_size = next_frames(edit input, batch_bytes)[1]
  var parser = dump.Parser.new(
    input.buffered()[..first_size],
    settings.step,
    settings.dropped,
  ) catch problem {
    fail BadFrame { number: 1, problem }
  }

  manifest = manifest_for(parser, settings)
  parser.arrange(manifest.layout.bundles.flat_map(bundle => bundle.atoms))
  scanner = Scanner.new(parser)
  var writer = archive.Writer.start(manifest, add), stretch = List<Frame>(), frame_count = 0
  var counter = crossings.Counter.new()
  while input.fill(1) > 0 {
    bounds = next_frames(edit input, max(batch_bytes, batch_frames * first_size))
    var batch = parse_frames(scanner, input.buffered(), bounds, frame_count)
    input.skip(bounds[batch.size])
    if manifest.roster.columns.lacks_crossings() {
      count_crossings(edit counter, edit batch, frame_count)
    }

    frame_count += batch.size
    for frame in take batch {
      stretch.push(frame)
      if stretch.size == settings.stretch_size {
        writer.add_stretch(stretch, add)
        stretch.clear()
      }
    }
  }

  if not stretch.is_empty() { writer.add_stretch(stretch, add) }
  writer.finish(add)
}

fn manifest_for(parser: dump.Parser, settings: Settings) -> Manifest {
  known_bonds = bonds.among(settings.bonded_ids, parser.atoms_by_id)
  molecules =
    parser.molecules else layout.molecules_from_bonds(parser.roster.atom_count(), known_bonds)
  Manifest {
    step: settings.step,
    roster: parser.roster,
    layout: layout.plan(molecules, known_bonds),
  }
}

// Buffers at least one frame, and returns 0 and then where each frame in the buffer ends. Whatever
// is last in the input counts as a frame, so that the parser can say what's wrong with it.
fn next_frames(edit input: io.Reader, least_bytes: Size) -> List<Size> {
  var wanted = least_bytes
  loop {
    is_last = input.fill(wanted) < wanted
    text = input.buffered()
    var bounds: List<Size> = [0], end: Size = 0
    while dump.frame_size(text[end..]) is some(size) {
      end += size
      bounds.push(end)
    }

    if is_last or not dump.may_begin_frame(text) { bounds.push(text.size) }
    if bounds.size > 1 { return bounds }
    wanted = 2 * text.size
  }
}

fn parse_frames(scanner: Scanner, text: [u8], bounds: [Size], done: Size) -> List<Frame> {
  parallel.filled_by(bounds.size - 1, i => {
    scanner.parse(text[bounds[i]..bounds[i + 1]]) catch problem {
      fail BadFrame { number: done + i + 1, problem }
    }
  })
}

fn count_crossings(edit counter: crossings.Counter, edit batch: [Frame], done: Size) {
  for i, edit frame in batch {
    is_periodic = dump.periodic_axes(frame.heading.box_text) catch _ { panic("it was parsed") }
    counter.count(edit frame, is_periodic) catch _ {
      problem = dump.Invalid { reason: "an atom has crossed more often than 32 bits can count" }
      fail BadFrame { number: done + i + 1, problem }
    }
  }
}
