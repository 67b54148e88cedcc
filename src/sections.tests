fn sample_manifest() -> Manifest {
  var roster = Roster.new(Columns.of(["id", "element", "x", "y", "z"]) catch _ { panic("valid") })
  for line in ["7 H 0 0 0", "8 O 0 0 0", "10 Na 0 0 0"] { roster.add(line.bytes.words().list()) }
  bundles = [Bundle { atoms: [1, 0], partners: [0] }, Bundle { atoms: [2], partners: [] }]
  Manifest.new(1000, roster, Layout { molecules: [5, 5, -1], bundles })
}

fn directory_of(texts: [(List<u8>, List<u8>)]) -> Directory {
  var headings = List<Heading>()
  for i, (preamble, box_text) in texts {
    axes = [1, -2, 3].map(n => Axis.of(n * i, 900 + n, 10) else panic("it's wide enough"))
    headings.push(Heading { preamble, box_text, axes: [axes[0], axes[1], axes[2]] })
  }

  Directory { headings, chunk_sizes: [300, 5] }
}

test "a manifest comes back exactly" {
  expect Manifest.decode(sample_manifest().encode()) == sample_manifest()
}

test "a manifest gives its molecules and labels" {
  var manifest = sample_manifest()
  expect [5, -1, 0].map(molecule => manifest.atoms_of(molecule)) == [[0, 1], [2], []]
  expect manifest.molecule_count() == 2
  expect manifest.roster_of([0, 2]).labels == "7 H 10 Na ".bytes
  expect manifest.take_roster().bounds == [0, 4, 8, 14]
}

test "a manifest that loses or repeats an atom is refused" {
  var manifest = sample_manifest()
  manifest.bundles[1] = Bundle { atoms: [each(u32(0), u32(1), u32(3))], partners: [] }
  expect Manifest.decode(manifest.encode()) fails Malformed {}
}

test "a directory comes back exactly" (texts: List<(List<u8>, List<u8>)>) {
  directory = directory_of(texts.first_items(100))
  expect Directory.decode(directory.encode(), directory.headings.size, 2, 10) == directory
}

test "text that's much like the last frame's takes a few bytes" {
  var previous = copy "TIMESTEP\n1000\n".bytes, output = List<u8>()
  put_text("TIMESTEP\n10000\n", edit previous, edit output)
  expect output == [13, 1, 1, '0']
}

// Checksums keep accidents from getting this far, but someone could make a file on purpose.
test "a section that's cut short is refused, and changed bytes never crash a decoder" {
  manifest = sample_manifest().encode()
  directory = directory_of([("step 1".bytes, "box".bytes), ("step 2".bytes, "box".bytes)]).encode()
  for size in 0..manifest.size { expect Manifest.decode(manifest[..size]) fails _ }
  for size in 0..directory.size { expect Directory.decode(directory[..size], 2, 2, 10) fails _ }
  for byte in [u8(0), 1, 2, 32, 127, 128, 255] {
    for at in 0..manifest.size {
      _ = Manifest.decode(concat([manifest[..at], [byte], manifest[at + 1..]])) catch _ {}
    }

    for at in 0..directory.size {
      changed = concat([directory[..at], [byte], directory[at + 1..]])
      _ = Directory.decode(changed, 2, 2, 10) catch _ {}
    }
  }
}
