import ./grid { Axis }

type Position = Int where -grid.input_limit <= it < grid.input_limit
type Wall = Int where -1_000_000 <= it <= 1_000_000
type Width = Int where 100 <= it <= 100_000_000_000

data Sample { position: [Position; 3], image: [i32; 3], row: u32 }
data Scene { low: Wall, widths: [Width; 3], samples: [Sample; 3] }

const step = 100
const water = Bundle { atoms: [2, 0, 1], partners: [0, 1] }

fn frame_of(scene: Scene) -> Frame {
  axes = scene.widths.map(width => {
    Axis.of(scene.low, scene.low + width, step) else panic("the widths fit the grid")
  })

  places = scene.samples.map(sample => {
    [x, y, z] = sample.position
    Place { position: [x, y, z], image: sample.image, row: sample.row }
  })

  Frame {
    heading: Heading { preamble: [], box_text: [], axes: [axes[0], axes[1], axes[2]] },
    places,
  }
}

fn decode_all(bytes: [u8], headings: [Heading]) -> Decoded {
  decode(bytes, water, headings, Span { start: 0, end: headings.size })
}

test "coordinates come back within half a step, and all else exactly" (scenes: List<Scene>) {
  stretch = scenes.map(scene => frame_of(scene))
  decoded = decode_all(encode(water, stretch), stretch.map(frame => frame.heading))
  expect decoded.places.size == 3 * scenes.size
  for time, scene in scenes {
    for i, atom in water.atoms {
      (sample, place) = (scene.samples[atom], decoded.places[3 * time + i])
      expect place.image == sample.image and place.row == sample.row
      for axis, width in scene.widths {
        expect (place.position[axis] - sample.position[axis]).abs() <= step / 2
        expect (place.position[axis] - scene.low).floor_div(width)
          == (sample.position[axis] - scene.low).floor_div(width)
      }
    }
  }
}

// Checksums keep accidents from getting this far, but someone could make a file on purpose.
test "a changed chunk never crashes the decoder" (scenes: [Scene; 3], at: u16, byte: u8) {
  stretch = scenes.map(scene => frame_of(scene))
  headings = stretch.map(frame => frame.heading)
  var bytes = encode(water, stretch)
  expect decode_all(bytes + [0], headings) fails Malformed {}
  expect decode_all(bytes[..Int(at) % bytes.size], headings) fails _

  bytes[Int(at) % bytes.size] = byte
  _ = decode_all(bytes, headings) catch _ { return }
}
