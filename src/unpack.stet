// Turns an archive, or one frame or molecule of it, back into a dump.

import cores
import io
import ./archive
import ./chunk { Span }
import ./dump
import ./output { Output }
import ./print { Batch, Printer, Style }
import ./selection { Selection }

// Frames are counted from 1, and none asks for them all.
pub data Request { frame: Int?, molecule: Int?, adds_images: Bool }

pub type Absent = frame(number: Int, count: Size) | molecule(Int)

Absent is Shown {
  fn text(self) -> Text {
    match self {
      :frame(number, count) => "there's no frame {number}, since they go from 1 to {count}"
      :molecule(number) => "there's no molecule {number}"
    }
  }
}

pub fn run(
  edit reader: archive.Reader,
  request: Request,
  edit output: Output,
  add: fn([u8]) fails io.Error,
) {
  if request.frame is some(number) and not (1 <= number <= reader.frame_count()) {
    fail Absent.frame(number, reader.frame_count())
  }

  chosen = if request.molecule is some(number) {
    atoms = reader.manifest.atoms_of(number)
    if atoms.is_empty() { fail Absent.molecule(number) }
    selection.some_of(reader.manifest, atoms)
  } else {
    selection.all(edit reader.manifest)
  }

  stored = reader.manifest.columns
  columns = if request.adds_images { stored.with_crossings() } else { stored }
  style = Style.new(columns, chosen.size(), reader.manifest.step)
  parts = reader.stretches.filter_map(stretch => Part {
    stretch,
    span: try wanted_span(stretch, request.frame),
  })

  is_saved = output is :file(_, _)
  var has_printed = false
  {
    if output is :held(_) {
      print_in_turn(reader, parts, chosen, style, add, edit has_printed)
    } else if chosen.ranges.size <= 1
        and parts.all(part => part.row_count(chosen) <= print.batch_rows) {
      print_by_stretches(reader, parts, chosen, style, edit output, edit has_printed)
    } else {
      print_while_writing(reader, parts, chosen, style, edit output, edit has_printed)
    }
  } catch failure {
    // A file is only saved if it's whole, but whoever reads a pipe doesn't see the exit code.
    if has_printed and not is_saved {
      add("{dump.incomplete_line}\n") catch _ {}
    }

    fail failure
  }
}

data Part { stretch: archive.Stretch, span: Span }

fn Part.row_count(self, chosen: Selection) -> Int { (@span.end - @span.start) * chosen.size() }

fn print_in_turn(
  reader: archive.Reader,
  parts: [Part],
  chosen: Selection,
  style: Style,
  add: fn([u8]) fails io.Error,
  edit has_printed: Bool,
) {
  var batch = Batch.new()
  for part in parts {
    contents = reader.read(part.stretch, part.span, chosen.ranges)
    var printer = Printer.new(contents, chosen, style)
    while printer.fill(edit batch) {
      batch.each_text(add)
      has_printed = true
    }
  }
}

// This many batches, or small stretches, are printed between checks of the output.
const batches_per_check = 64

// With few atoms, a stretch is too little work to share, so each core takes whole ones.
fn print_by_stretches(
  reader: archive.Reader,
  parts: [Part],
  chosen: Selection,
  style: Style,
  edit output: Output,
  edit has_printed: Bool,
) {
  var done: Size = 0
  while done < parts.size {
    // A fold that fails doesn't say how far it got, so the first stretch has a round to itself.
    round = parts[done..].first_items(if has_printed { batches_per_check } else { 1 })
    output = cores.fold(
      round,
      :in_order,
      output.take(),
      part => {
        contents = reader.read(part.stretch, part.span, chosen.ranges)
        var printer = Printer.new(contents, chosen, style)
        printer.all_text()
      },
      (edit out, take text) => out.add(text),
    )

    (done, has_printed) = (done + round.size, true)
    output.check()
  }
}

// Writing takes as long as printing on all the other cores, so the two go on at once.
fn print_while_writing(
  reader: archive.Reader,
  parts: [Part],
  chosen: Selection,
  style: Style,
  edit output: Output,
  edit has_printed: Bool,
) {
  var batches = List.filled(2, Batch.new())
  for part in parts {
    contents = reader.read(part.stretch, part.span, chosen.ranges)
    var printer = Printer.new(contents, chosen, style)
    loop {
      count = batches.pipeline(
        batches_per_check,
        (_, edit batch) => printer.fill(edit batch),
        (_, edit batch) => {
          batch.each_text(text => output.add(text))
          has_printed = true
        },
      )

      output.check()
      if count < batches_per_check { break }
    }
  }
}

fn wanted_span(stretch: archive.Stretch, frame: Int?) -> Span? {
  number = frame else return Span { start: 0, end: stretch.frame_count }
  end = number - stretch.first_frame
  if 1 <= end <= stretch.frame_count { Span { start: end - 1, end } } else { none }
}
