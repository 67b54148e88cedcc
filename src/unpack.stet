// Turns an archive, or one frame or molecule of it, back into a dump.

import io
import ./archive
import ./chunk { Span }
import ./print { Batch, Printer, Style }
import ./selection

// Frames are counted from 1, and none asks for them all.
pub data Request { frame: Int?, molecule: Int?, adds_images: Bool }

pub type Absent = frame(number: Int, count: Size) | molecule(Int)

Absent is Shown {
  fn text(self) -> Text {
    match self {
      :frame(number, count) => "there's no frame {number}, since they go from 1 to {count}"
      :molecule(number) => "there's no molecule {number}"
    }
  }
}

pub fn run(reader: archive.Reader, request: Request, add: fn([u8]) fails io.Error) {
  if request.frame is some(number) and not (1 <= number <= reader.frame_count()) {
    fail Absent.frame(number, reader.frame_count())
  }

  if request.molecule is some(number) and not reader.manifest.layout.molecules.has(number) {
    fail Absent.molecule(number)
  }

  roster = reader.manifest.roster
  columns = if request.adds_images { roster.columns.with_crossings() } else { roster.columns }
  chosen = selection.of(reader.manifest, request.molecule)
  style = Style.new(columns, reader.manifest.step)
  var batch = Batch.new()
  for stretch in reader.stretches {
    span = wanted_span(stretch, request.frame) else continue
    contents = reader.read(stretch, span, chosen.ranges)
    var printer = Printer.new(contents, chosen, style)
    while printer.fill(edit batch) { batch.each_text(add) }
  }
}

fn wanted_span(stretch: archive.Stretch, frame: Int?) -> Span? {
  number = frame else return Span { start: 0, end: stretch.frame_count }
  end = number - stretch.first_frame
  if 1 <= end <= stretch.frame_count { Span { start: end - 1, end } } else { none }
}
