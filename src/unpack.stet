// Turns an archive, or one frame or molecule of it, back into a dump.

import io
import ./archive
import ./chunk { Span }
import ./output { Output }
import ./print { Batch, Printer, Style }
import ./selection

// Frames are counted from 1, and none asks for them all.
pub data Request { frame: Int?, molecule: Int?, adds_images: Bool }

pub type Absent = frame(number: Int, count: Size) | molecule(Int)

Absent is Shown {
  fn text(self) -> Text {
    match self {
      :frame(number, count) => "there's no frame {number}, since they go from 1 to {count}"
      :molecule(number) => "there's no molecule {number}"
    }
  }
}

pub fn run(
  edit reader: archive.Reader,
  request: Request,
  edit output: Output,
  add: fn([u8]) fails io.Error,
) {
  if request.frame is some(number) and not (1 <= number <= reader.frame_count()) {
    fail Absent.frame(number, reader.frame_count())
  }

  chosen = if request.molecule is some(number) {
    atoms = reader.manifest.atoms_of(number)
    if atoms.is_empty() { fail Absent.molecule(number) }
    selection.some_of(reader.manifest, atoms)
  } else {
    selection.all(edit reader.manifest)
  }

  stored = reader.manifest.columns
  columns = if request.adds_images { stored.with_crossings() } else { stored }
  style = Style.new(columns, reader.manifest.step)
  var batches = List.filled(2, Batch.new())
  for stretch in reader.stretches {
    span = wanted_span(stretch, request.frame) else continue
    contents = reader.read(stretch, span, chosen.ranges)
    var printer = Printer.new(contents, chosen, style)
    if output is :held(_) {
      while printer.fill(edit batches[0]) { batches[0].each_text(add) }
    } else if printer.has_one_batch() {
      while printer.fill(edit batches[0]) { batches[0].each_text(text => output.add(text)) }
    } else {
      // Writing takes as long as printing on all the other cores, so the two go on at once.
      _ = batches.pipeline(
        Int.max_value(),
        (_, edit batch) => printer.fill(edit batch),
        (_, edit batch) => { batch.each_text(text => output.add(text)) },
      )

      output.check()
    }
  }
}

fn wanted_span(stretch: archive.Stretch, frame: Int?) -> Span? {
  number = frame else return Span { start: 0, end: stretch.frame_count }
  end = number - stretch.first_frame
  if 1 <= end <= stretch.frame_count { Span { start: end - 1, end } } else { none }
}
