// Turns an archive back into a dump.

import io
import parallel
import ./archive { Contents }
import ./dump
import ./frames { Frame }
import ./layout { Layout }

// Some atoms, and the bundles that have them.
type Selection { bundle_numbers: List<Size>, atoms: List<u32>, slots: List<Slot> }

// Where an atom is: which of the selected bundles, its position there and that bundle's size.
data Slot { atom: u32, bundle: u32, position: u8, bundle_size: u8 }

pub fn run(reader: archive.Reader, add: fn([u8]) fails io.Error) {
  roster = reader.manifest.roster
  selection = select(reader.manifest.layout)
  for stretch in reader.stretches {
    contents = reader.read(stretch, selection.bundle_numbers)
    texts = parallel.filled_by(contents.headings.size, time => {
      dump.format(selection.frame(contents, time), selection.atoms, roster, roster.columns)
    })

    for text in texts { add(text) }
  }
}

fn select(plan: Layout) -> Selection {
  var bundle_numbers = List<Size>(), slots = List<Slot>()
  for number, bundle in plan.bundles {
    for position, atom in bundle.atoms {
      slots.push(Slot {
        atom,
        bundle: u32(bundle_numbers.size),
        position: u8(position),
        bundle_size: u8(bundle.atoms.size),
      })
    }

    bundle_numbers.push(number)
  }

  // This is the order of the rows in most dumps, which then don't have to be sorted for each frame.
  slots.sort_by_int(slot => slot.atom)
  Selection { bundle_numbers, atoms: slots.map(slot => slot.atom), slots }
}

fn Selection.frame(self, contents: Contents, time: Size) -> Frame {
  places = @slots.map(slot => {
    contents.chunks[slot.bundle].places[time * slot.bundle_size + slot.position]
  })

  Frame { heading: contents.headings[time], places }
}
