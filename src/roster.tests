const columns = Columns.of(["id", "type", "x", "y", "z"]) catch _ { panic("they're valid") }

// Returns where each atom's labels begin and the last one's end, reading a word at a time.
fn plain_bounds(labels: [u8]) -> List<Size>? {
  var bounds: List<Size> = [0], at: Size = 0
  while at < labels.size {
    for _ in 0..2 {
      if decimal.read_word(labels, edit at).is_empty() or labels.get(at) != ' ' { return none }
      at += 1
    }

    bounds.push(at)
  }

  bounds
}

test "labels are checked and divided as a plain version does it" (
  sizes: List<u8>,
  stray: (u16, u8)?,
  left_out: u8,
) {
  words = sizes.map(size => "é".repeat(1 + Int(size) % 40) + " ")
  var labels = concat(["a b ".repeat(sizes.size), words.join("")])
  if stray is some((at, byte)) { labels.insert(Int(at) % (labels.size + 1), byte % 40) }
  expected = plain_bounds(labels)
  expect count_atoms(columns, labels) == expected.map(bounds => bounds.size - 1)

  bounds = expected else return
  all = Roster.of_all(columns, labels, bounds.size - 1)
  expect all.bounds == bounds
  atoms = List
    .filled_by(bounds.size - 1, atom => u32(atom))
    .filter(atom => atom % (u32(left_out) + 1) == left_out)
  chosen = Roster.of_some(columns, labels, atoms)
  expect chosen == all.only(atoms)
  for i, atom in atoms { expect chosen.labels_of(i) == all.labels_of(atom) }
}

test "an atom far into the labels" {
  labels = List.filled_by(500, atom => "{atom} H ").join("")
  expect Roster.of_some(columns, labels, [0, 33, 34, 499]).labels == "0 H 33 H 34 H 499 H ".bytes
}

test "any coordinates can be dropped that leave a whole set, and a reader finds the same set" {
  names: List<Text> = ["id", "x", "y", "z", "xu", "yu", "zu"]
  dropped = names[1..].filter(_ => each(false, true))
  has_a_set =
    [["x", "y", "z"], ["xu", "yu", "zu"]].any(set => set.all(name => not dropped.has(name)))
  if has_a_set {
    kept = Columns.of(names, dropped).without_dropped()
    expect kept.names == names.filter(name => not dropped.has(name))
    expect Columns.of(kept.names) == kept
  } else {
    expect Columns.of(names, dropped) fails :not_droppable(_)
  }
}
