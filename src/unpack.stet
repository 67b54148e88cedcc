// Turns an archive, or one frame or molecule of it, back into a dump.

import io
import parallel
import ./archive { Contents }
import ./chunk { Span }
import ./dump
import ./frames { Frame }
import ./layout { Layout }

// Frames are counted from 1, and none asks for them all.
pub data Request { frame: Int?, molecule: Int?, adds_images: Bool }

pub type Absent = frame(number: Int, count: Size) | molecule(Int)

Absent is Shown {
  fn text(self) -> Text {
    match self {
      :frame(number, count) => "there's no frame {number}, since they go from 1 to {count}"
      :molecule(number) => "there's no molecule {number}"
    }
  }
}

// Some atoms, and the bundles that have them.
type Selection { bundle_numbers: List<Size>, atoms: List<u32>, slots: List<Slot> }

// Where an atom is: which of the selected bundles, its position there and that bundle's size.
data Slot { atom: u32, bundle: u32, position: u8, bundle_size: u8 }

pub fn run(reader: archive.Reader, request: Request, add: fn([u8]) fails io.Error) {
  if request.frame is some(number) and not (1 <= number <= reader.frame_count()) {
    fail Absent.frame(number, reader.frame_count())
  }

  if request.molecule is some(number) and not reader.manifest.layout.molecules.has(number) {
    fail Absent.molecule(number)
  }

  roster = reader.manifest.roster
  columns = if request.adds_images { roster.columns.with_crossings() } else { roster.columns }
  selection = select(reader.manifest.layout, request.molecule)
  for stretch in reader.stretches {
    span = wanted_span(stretch, request.frame) else continue
    contents = reader.read(stretch, span, selection.bundle_numbers)
    texts = parallel.filled_by(contents.headings.size, time => {
      dump.format(selection.frame(contents, time), selection.atoms, roster, columns)
    })

    for text in texts { add(text) }
  }
}

fn wanted_span(stretch: archive.Stretch, frame: Int?) -> Span? {
  number = frame else return Span { start: 0, end: stretch.frame_count }
  end = number - stretch.first_frame
  if 1 <= end <= stretch.frame_count { Span { start: end - 1, end } } else { none }
}

fn select(plan: Layout, molecule: Int?) -> Selection {
  var bundle_numbers = List<Size>(), slots = List<Slot>()
  for number, bundle in plan.bundles {
    count_before = slots.size
    for position, atom in bundle.atoms {
      if molecule is some(wanted) and plan.molecules[atom] != wanted { continue }
      slots.push(Slot {
        atom,
        bundle: u32(bundle_numbers.size),
        position: u8(position),
        bundle_size: u8(bundle.atoms.size),
      })
    }

    if slots.size > count_before { bundle_numbers.push(number) }
  }

  // This is the order of the rows in most dumps, which then don't have to be sorted for each frame.
  slots.sort_by_int(slot => slot.atom)
  Selection { bundle_numbers, atoms: slots.map(slot => slot.atom), slots }
}

fn Selection.frame(self, contents: Contents, time: Size) -> Frame {
  places = @slots.map(slot => {
    contents.chunks[slot.bundle].places[time * slot.bundle_size + slot.position]
  })

  Frame { heading: contents.headings[time], places }
}
