// Turns an archive, or one frame or molecule of it, back into a dump.

import cores
import io
import ./archive
import ./chunk { Span }
import ./dump
import ./output { Output }
import ./print { Batch, Printer, Style }
import ./selection { Selection }

// Frames are counted from 1, and none asks for them all.
pub data Request { frame: Int?, molecule: Int?, adds_images: Bool }

pub type Absent = frame(number: Int, count: Size) | molecule(Int)

Absent is Shown {
  fn text(self) -> Text {
    match self {
      :frame(number, count) => "there's no frame {number}, since they go from 1 to {count}"
      :molecule(number) => "there's no molecule {number}"
    }
  }
}

// Whoever reads a pipe doesn't see the exit code, so a dump that fails partway ends with this.
const incomplete_ending = "{dump.incomplete_line}\n"

pub fn run(edit reader: archive.Reader, request: Request, edit output: Output) {
  plan = Plan.new(edit reader, request)
  {
    if plan.has_small_stretches() {
      print_by_stretches(reader, plan, edit output)
    } else {
      print_while_writing(reader, plan, edit output)
    }
  } catch failure {
    if output.has_printed() {
      output.add(incomplete_ending) catch _ {}
    }

    fail failure
  }
}

// The same for a stream, which can't be written while other cores are printing.
pub fn stream(edit reader: archive.Reader, request: Request, add: fn([u8]) fails io.Error) {
  plan = Plan.new(edit reader, request)
  var batch = Batch.new(), has_printed = false
  {
    for part in plan.parts {
      contents = reader.read(part.stretch, part.span, plan.chosen.ranges)
      var printer = Printer.new(contents, plan.chosen, plan.style)
      while printer.fill(edit batch) {
        batch.each_text(add)
        has_printed = true
      }
    }
  } catch failure {
    if has_printed {
      add(incomplete_ending) catch _ {}
    }

    fail failure
  }
}

// Which frames and atoms are printed, and how.
data Plan { parts: List<Part>, chosen: Selection, style: Style }
data Part { stretch: archive.Stretch, span: Span }

fn Plan.new(edit reader: archive.Reader, request: Request) -> Plan {
  if request.frame is some(number) and not (1 <= number <= reader.frame_count()) {
    fail Absent.frame(number, reader.frame_count())
  }

  chosen = if request.molecule is some(number) {
    atoms = reader.manifest.atoms_of(number)
    if atoms.is_empty() { fail Absent.molecule(number) }
    selection.some_of(reader.manifest, atoms)
  } else {
    selection.all(edit reader.manifest)
  }

  stored = reader.manifest.columns
  columns = if request.adds_images { stored.with_crossings() } else { stored }
  style = Style.new(columns, chosen.size(), reader.manifest.step)
  parts = reader.stretches.filter_map(stretch => Part {
    stretch,
    span: try wanted_span(stretch, request.frame),
  })

  Plan { parts, chosen, style }
}

// Whether each part is in one band, and fits in one batch.
fn Plan.has_small_stretches(self) -> Bool {
  @chosen.ranges.size <= 1
    and @parts.all(part => (part.span.end - part.span.start) * @chosen.size() <= print.batch_rows)
}

// This many batches, or small stretches, are printed between checks of the output.
const batches_per_check = 64

// With few atoms, a stretch is too little work to share, so each core takes whole ones.
fn print_by_stretches(reader: archive.Reader, plan: Plan, edit output: Output) {
  Plan { parts, chosen, style } = plan
  var done: Size = 0
  while done < parts.size {
    // A fold that fails doesn't say how far it got, so the first stretch has a round to itself.
    // The output then knows whether anything was printed.
    round = parts[done..].first_items(if done == 0 { 1 } else { batches_per_check })
    output = cores.fold(
      round,
      :in_order,
      output.take(),
      part => {
        contents = reader.read(part.stretch, part.span, chosen.ranges)
        var printer = Printer.new(contents, chosen, style)
        printer.all_text()
      },
      (edit out, take text) => out.add(text),
    )

    done += round.size
    output.check()
  }
}

// Writing takes as long as printing on all the other cores, so the two go on at once.
fn print_while_writing(reader: archive.Reader, plan: Plan, edit output: Output) {
  Plan { parts, chosen, style } = plan
  var batches = List.filled(2, Batch.new())
  for part in parts {
    contents = reader.read(part.stretch, part.span, chosen.ranges)
    var printer = Printer.new(contents, chosen, style)
    loop {
      count = batches.pipeline(
        batches_per_check,
        (_, edit batch) => printer.fill(edit batch),
        (_, edit batch) => batch.each_text(text => output.add(text)),
      )

      output.check()
      if count < batches_per_check { break }
    }
  }
}

fn wanted_span(stretch: archive.Stretch, frame: Int?) -> Span? {
  number = frame else return Span { start: 0, end: stretch.frame_count }
  end = number - stretch.first_frame
  if 1 <= end <= stretch.frame_count { Span { start: end - 1, end } } else { none }
}
