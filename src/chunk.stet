// A chunk holds one bundle's atoms for one stretch of time, and is read without any other chunk:
//
//   groups   each of the bundle's groups, as in predict.stet
//   changes  the copy of the box that each coordinate is in
//   changes  the image flags
//   changes  each atom's row, less its number, which is 0 unless the dump's order changes
//
// The first two tables have a row for each frame, which has every atom's x, then y, then z.

import cursor
import ./bitpack { Malformed }
import ./changes
import ./frames { Frame, Heading, Place }
import ./grid { CellCount, Snapped }
import ./layout { Bundle }
import ./predict { Predictor, Tracks }

// `places` has the bundle's atoms for the first frame that was asked for, then the next, and so on.
pub data Decoded { places: List<Place>, predictors: List<Predictor> }

// The frames start..end of a stretch.
pub data Span { start: Size, end: Size } where start <= end

pub fn encode(bundle: Bundle, stretch: [Frame]) -> List<u8> {
  size = bundle.atoms.size
  var tracks = Tracks.new(u8(size), stretch.flat_map(frame => cell_counts(frame.heading)))
  var boxes = List.filled(stretch.size * 3 * size, 0), images = List.filled(boxes.size, 0)
  var row_shifts = List.filled(stretch.size * size, 0)
  for time, frame in stretch {
    for i, atom in bundle.atoms {
      place = frame.places[atom]
      row_shifts[time * size + i] = Int(place.row) - atom
      for axis in 0..3 {
        row = 3 * time + axis
        snapped = frame.heading.axes[axis].snap(place.position[axis])
        tracks.cells[tracks.row_start(row) + i] = snapped.cell
        boxes[row * size + i] = snapped.box
        images[row * size + i] = place.image[axis]
      }
    }
  }

  var output = List<u8>()
  for group in bundle.groups() { predict.write_group(tracks, group, edit output) }
  changes.write(boxes, 3 * size, edit output)
  changes.write(images, 3 * size, edit output)
  changes.write(row_shifts, size, edit output)
  output
}

pub fn decode(bytes: [u8], bundle: Bundle, headings: [Heading], span: Span) -> Decoded {
  require span.end <= headings.size

  size = bundle.atoms.size
  var input = cursor.new(bytes)
  var tracks = Tracks.new(u8(size), headings.flat_map(heading => cell_counts(heading)))
  predictors = bundle.groups().map(group => predict.read_group(edit input, edit tracks, group))
  boxes = changes.read(edit input, headings.size * 3 * size, 3 * size)
  images = changes.read(edit input, headings.size * 3 * size, 3 * size)
  row_shifts = changes.read(edit input, headings.size * size, size)
  if not input.is_at_end() { fail Malformed {} }

  var places = List.filled((span.end - span.start) * size, Place {})
  for time in span.start..span.end {
    heading = headings[time]
    for i, atom in bundle.atoms {
      edit place = places[(time - span.start) * size + i]
      shifted = row_shifts[time * size + i].checked_add(atom) else fail Malformed {}
      place.row = u32.of(shifted) else fail Malformed {}
      for axis in 0..3 {
        row = 3 * time + axis
        cell = tracks.cells[tracks.row_start(row) + i]
        snapped = Snapped { box: boxes[row * size + i], cell }
        place.position[axis] = heading.axes[axis].restore(snapped) else fail Malformed {}
        place.image[axis] = i32.of(images[row * size + i]) else fail Malformed {}
      }
    }
  }

  Decoded { places, predictors }
}

fn cell_counts(heading: Heading) -> List<CellCount> { heading.axes.map(axis => axis.cell_count) }
