// Bonds files, and what makes a molecule.

import leb128
import server/scenarios { CommandResult, run_command, write_file }
import ./harness { as_damaged, bytes_of, file_names, refusal, with_tool }
import ./samples { frame_text, pair_bonds, pairs, snapped_frames }

test "bonds make an archive smaller, and change nothing that comes back" with scenarios {
  with_tool(() => {
    write_file("bonds", pair_bonds)
    expect run_command("pack - -o a --grid 0.0001", input: pairs) == CommandResult {}
    expect run_command("pack - -o b --grid 0.0001 --bonds bonds", input: pairs) == CommandResult {}
    expect run_command("unpack a").stdout == pairs and run_command("unpack b").stdout == pairs
    expect 4 * bytes_of("b").size < 3 * bytes_of("a").size

    expect run_command("pack in -o b --grid 1 --bonds in")
      == refusal(1, "the bonds file has no Bonds section")
    expect run_command("pack in -o bonds --grid 1 --bonds bonds")
      == refusal(2, "--out is one of the inputs")
  })
}

const two_waters =
  "Two waters\n\n6 atoms\n4 bonds\n1 bond types\n\nBonds\n\n1 1 1 2\n2 1 1 3\n3 1 4 5\n"

test "a bonds file that's cut short is refused, and no archive is written" with scenarios {
  (bonds_text, message) = each(
    (two_waters, "the bonds file says that it has 4 bonds, but it has 3"),
    (two_waters + "4 1 4 6", "the bonds file's last bond has no newline, so it may be cut short"),
  )
  columns = each("id type x y z", "id mol x y z")
  with_tool(() => {
    rows = ["1 1 1 1 1", "2 1 2 1 1", "3 1 3 1 1", "4 2 4 1 1", "5 2 5 1 1", "6 2 6 1 1"]
    write_file("in", frame_text(0, rows, columns))
    write_file("bonds", bonds_text)
    (names, before) = (file_names(), bytes_of("a"))
    for out in ["a", "b"] {
      expect run_command("pack in -o {out} --grid 0.01 --bonds bonds") == refusal(1, message)
    }

    expect file_names() == names and bytes_of("a") == before
  })
}

test "bonds to atoms that aren't in the dump count toward a file's total" with scenarios {
  with_tool(() => {
    input = frame_text(0, ["1 1 1 1", "2 2 1 1", "3 3 1 1"], "id x y z")
    write_file(
      "bonds",
      two_waters.replace("4 bonds", "4 bonds # two each") + "4 1 4 6\n\nAngles\n\n1 1 2 1 3\n",
    )
    expect run_command("pack - -o a --grid 0.01 --bonds bonds", input: input) == CommandResult {}
    expect run_command("unpack a --molecule 1").stdout == input
  })
}

test "without a mol column, bonds say what a molecule is" with scenarios {
  with_tool(() => {
    expect run_command("unpack a --frame 2 --molecule 2").stdout
      == frame_text(10, ["2 H 9.1 1.1 -0.2 0 0 3"])
    write_file("bonds", "Bonds\n1 1 2 5\n")
    expect run_command("pack in -o a --grid 0.1 --bonds bonds") == CommandResult {}
    expect run_command("unpack a --molecule 1").stdout == snapped_frames.join("")
    expect run_command("unpack a --molecule 2") == refusal(2, "there's no molecule 2")
  })
}

// Molecule 7 needs two bundles, and 8 has a third. The rows are in a new order each time.
fn mixed_frame(time: Int, molecule: Int? = none) -> Text {
  atoms = List.filled_by(257, row => (row * (time + 1) + time) % 257)
  rows = atoms.filter_map(atom => {
    own = if atom % 5 == 1 { 8 } else { 7 }
    if (molecule else own) == own { "{atom} {own} {atom % 10} {time} -1" } else { none }
  })

  frame_text(time, rows, "id mol x y z")
}

test "a molecule keeps its atoms' order, and is read without the others" with scenarios {
  with_tool(() => {
    input = List.filled_by(3, time => mixed_frame(time)).join("")
    expect run_command("pack - -o a --grid 1 --stretch 2", input: input) == CommandResult {}
    expect run_command("unpack a").stdout == input
    for molecule in [7, 8] {
      expect run_command("unpack a --molecule {molecule}").stdout
        == List.filled_by(3, time => mixed_frame(time, molecule)).join("")
    }

    // Damage to the first chunk only stops what needs that chunk.
    var bytes = bytes_of("a")
    bytes[first_chunk_offset(bytes)] ^= 1
    write_file("a", bytes)
    expect run_command("unpack a --molecule 7") == as_damaged()
    expect run_command("unpack a --molecule 8 --frame 1").stdout == mixed_frame(0, 8)
    expect run_command("unpack a --frame 3").stdout == mixed_frame(2)
  })
}

// The manifest comes after the signature, and the index begins with its size.
fn first_chunk_offset(bytes: [u8]) -> Int {
  var at = bytes.size - 8 - Int(bytes.load_le64(bytes.size - 8))
  4 + Int(leb128.read(bytes, edit at) else panic("the archive is whole"))
}
