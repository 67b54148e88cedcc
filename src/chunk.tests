import ./grid { Axis, Snapped }

type Position = Int where -grid.input_limit <= it < grid.input_limit
type Wall = Int where -1_000_000 <= it <= 1_000_000
type Width = Int where 100 <= it <= 100_000_000_000

data Sample { position: [Position; 3], image: [i32; 3], row: u32 }
data Place { position: [Int; 3] = [0; 3], image: [i32; 3] = [0; 3], row: u32 }
data Scene { low: Wall, widths: [Width; 3], samples: [Sample; 3] }

const step = 100
const water = Bundle { atoms: [2, 0, 1], partners: [0, 1] }

fn frame_of(scene: Scene) -> Frame {
  axes = scene.widths.map(width => {
    Axis.of(scene.low, scene.low + width, step) else panic("the widths fit the grid")
  })

  var snapped = Coordinates.new(9)
  for slot, atom in water.atoms {
    sample = scene.samples[atom]
    for i, axis in axes {
      Snapped { box, cell } = axis.snap(sample.position[i])
      snapped.set(3 * slot + i, Coordinate { cell, image: sample.image[i], box })
    }
  }

  Frame {
    heading: Heading { preamble: [], box_text: [], axes: [axes[0], axes[1], axes[2]] },
    coordinates: snapped,
    rows: Frozen.of(water.atoms.map(atom => scene.samples[atom].row)),
  }
}

fn encode_water(stretch: [Frame]) -> List<u8> {
  encode(water, 0, stretch, cell_counts(stretch.map(frame => frame.heading)))
}

// Returns the bundle's atoms for the span's first frame, then the next, and so on.
fn decode_span(bytes: [u8], headings: [Heading], span: Span) -> List<Place> {
  var band = Band.new(3, span), places = List<Place>(), rows = [u32(0), 1, 2]
  band.decode(bytes, water, 0, headings, cell_counts(headings), span)
  for time, heading in headings[span.start..span.end] {
    for move in band.moves[time] { rows[move.atom] = move.row }
    for i, atom in water.atoms {
      var place = Place { row: rows[atom] }
      for axis in 0..3 {
        Coordinate { cell, image, box } = band.coordinates.get(9 * time + 3 * i + axis)
        place.position[axis] = heading.axes[axis].restore(Snapped { box, cell })
          else panic("the decoder refuses an atom that has no position")
        place.image[axis] = image
      }

      places.push(place)
    }
  }

  places
}

fn decode_all(bytes: [u8], headings: [Heading]) -> List<Place> {
  decode_span(bytes, headings, Span { start: 0, end: headings.size })
}

test "coordinates come back within half a step, and all else exactly" (scenes: List<Scene>) {
  stretch = scenes.map(scene => frame_of(scene))
  decoded = decode_all(encode_water(stretch), stretch.map(frame => frame.heading))
  expect decoded.size == 3 * scenes.size
  for time, scene in scenes {
    for i, atom in water.atoms {
      (sample, place) = (scene.samples[atom], decoded[3 * time + i])
      expect place.image == sample.image and place.row == sample.row
      for axis, width in scene.widths {
        expect (place.position[axis] - sample.position[axis]).abs() <= step / 2
        expect (place.position[axis] - scene.low).floor_div(width)
          == (sample.position[axis] - scene.low).floor_div(width)
      }
    }
  }
}

test "any span of frames is that part of the whole" (scenes: [Scene; 4]) {
  stretch = scenes.map(scene => frame_of(scene))
  (bytes, headings) = (encode_water(stretch), stretch.map(frame => frame.heading))
  for end in 0..=4 {
    for start in 0..end {
      expect decode_span(bytes, headings, Span { start, end })
        == decode_all(bytes, headings)[3 * start..3 * end]
    }
  }
}

// Checksums keep accidents from getting this far, but someone could make a file on purpose.
test "a changed chunk never crashes the decoder" (scenes: [Scene; 3], at: u16, byte: u8) {
  stretch = scenes.map(scene => frame_of(scene))
  headings = stretch.map(frame => frame.heading)
  var bytes = encode_water(stretch)
  expect decode_all(bytes + [0], headings) fails Malformed {}
  expect decode_all(bytes[..Int(at) % bytes.size], headings) fails _

  bytes[Int(at) % bytes.size] = byte
  _ = decode_all(bytes, headings) catch _ { return }
}
