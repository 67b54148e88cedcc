// Packing a dump and getting it back, by the real main on a simulated machine. Each of the other
// topics has a file in src/end_to_end.

import server/scenarios { CommandResult, read_file, run_command, write_file }
import ./end_to_end/harness { after_incomplete, bytes_of, incomplete, refusal, with_machine }
import ./end_to_end/harness { with_tool }
import ./end_to_end/samples { Bounds, frame_text, pair_bonds, pairs, sample, slab, snapped_frames }

test "a dump comes back snapped to the grid" with scenarios {
  with_tool(() => {
    expect run_command("unpack a") == CommandResult { stdout: snapped_frames.join("") }
    expect run_command("pack - -o b --grid 1e-2", input: sample) == CommandResult {}
    expect run_command("unpack b -o out") == CommandResult {}
    expect read_file("out") == sample
  })
}

test "a column that changes has to be dropped" with scenarios {
  with_tool(() => {
    input =
      frame_text(0, ["1 1 2 3 0.5"], "id x y z vx") + frame_text(1, ["1 1 2 3 0.6"], "id x y z vx")
    expect run_command("pack - -o b --grid 1", input: input)
      == refusal(1, "frame 2, row 1: vx has changed since the first frame (--drop leaves it out)")
    expect run_command("pack - -o b --grid 1 --drop vx", input: input) == CommandResult {}
    expect run_command("unpack b").stdout
      == frame_text(0, ["1 1 2 3"], "id x y z") + frame_text(1, ["1 1 2 3"], "id x y z")
  })
}

test "a frame is written in its own order, without the dropped columns" with scenarios {
  with_tool(() => {
    input = frame_text(0, ["7 O 0.5 2.25 4.9 0 0 -1", "3 H 1.5e0 2 0.1 0 4 0"])
      + frame_text(1, ["3 H 1.50 -1e-1 1 0 12 0", "7 O 2 2 2 0 0 -3"])
    expect run_command("pack - -o b --grid 0.001 --drop type", input: input) == CommandResult {}
    expect run_command("unpack b --frame 2").stdout
      == frame_text(1, ["3 1.5 -0.1 1 0 12 0", "7 2 2 2 0 0 -3"], "id x y z ix iy iz")
    expect run_command("unpack b --frame 2 --molecule 2").stdout
      == frame_text(1, ["3 1.5 -0.1 1 0 12 0"], "id x y z ix iy iz")
  })
}

test "a refused command leaves every file as it was" with scenarios {
  with_tool(() => {
    before = bytes_of("a")
    expect run_command("pack - -o a --grid 1", input: sample[..sample.size - 1])
      == refusal(1, "frame 3: its last line is cut short")
    expect run_command("pack - -o a --grid 1")
      == refusal(1, "frame 1: this isn't a LAMMPS text dump")
    expect run_command("unpack in -o a")
      == refusal(1, "this isn't an archive that this version of ptq can read")
    expect run_command("pack in -o ./in --grid 1") == refusal(2, "--out is one of the inputs")
    expect run_command("unpack a -o a") == refusal(2, "--out is one of the inputs")
    expect run_command("pack x -o a --grid 1") == refusal(3, "\"x\": no such file or folder")
    for step in ["0", "-1", "1e-9", "0.0000000101", "1001", "fine"] {
      expect run_command("pack in -o a --grid={step}").exit_code == 2
    }

    expect bytes_of("a") == before and read_file("in") == sample
  })
}

test "each frame can be had by itself" with scenarios {
  with_tool(() => {
    for i, expected in snapped_frames {
      expect run_command("unpack a --frame {i + 1}") == CommandResult { stdout: expected }
    }

    for number in [0, 4] {
      expect run_command("unpack a --frame {number}")
        == refusal(2, "there's no frame {number}, since they go from 1 to 3")
    }
  })
}

// A frame of a hydroxide ion and a sodium ion, in a box that doesn't wrap along z.
fn ion_frame(time_step: Int, rows: [Str], columns: Str = "id element x y z") -> Text {
  frame_text(time_step, rows, columns, Bounds { ..slab, walls: ["0 10", "0 10", "-5 5"] })
}

const units = "ITEM: UNITS\nreal\n"

test "a run with CR LF, units and bonds outlasts refused commands, and gives a molecule's crossings"
    with scenarios {
  start = units
    + ion_frame(0, ["7 Na 5 5 0", "3 O 9.6 1.1 4.4", "4 H 9.9 1.375 4.9"])
    + ion_frame(10, ["4 H 0.2 1.4 -4.6", "7 Na 5.1 5 0", "3 O 9.95 1.2 4.6"])
  last = ion_frame(20, ["3 O 0.3 9.8 4.7", "4 H 0.6 0.1 -4.375", "7 Na 5.2 5 0"])
  with_machine(() => {
    write_file("in", (start + last).replace("\n", "\r\n"))
    write_file("bonds", "Bonds\n\n1 1 3 4\n")
    expect run_command("pack in -o a --grid 0.25 --bonds bonds --stretch 2") == CommandResult {}

    expect run_command("pack - -o a --grid 1 --salvage", input: start + incomplete)
      == after_incomplete(2)
    expect run_command("pack in -o ./in --grid 0.25") == refusal(2, "--out is one of the inputs")
    expect run_command("unpack a --frame 4")
      == refusal(2, "there's no frame 4, since they go from 1 to 3")
    expect run_command("info in")
      == refusal(1, "this isn't an archive that this version of ptq can read")

    columns = "id element x y z ix iy iz"
    molecule = units
      + ion_frame(0, ["3 O 9.5 1 4.5 0 0 0", "4 H 9.875 1.5 4.875 0 0 0"], columns)
      + ion_frame(10, ["4 H 0.25 1.5 -4.5 1 0 0", "3 O 9.875 1.25 4.5 0 0 0"], columns)
      + ion_frame(20, ["3 O 0.25 9.75 4.75 1 -1 0", "4 H 0.5 0 -4.25 1 0 0"], columns)
    expect run_command("unpack a --molecule 2 --images") == CommandResult { stdout: molecule }
  })
}

test "ITEM: ATOMS may be on the box's last line, and comes back on its own" with scenarios {
  with_tool(() => {
    input = sample.replace("\nITEM: ATOMS", "ITEM: ATOMS")
    expect run_command("pack - -o b --grid 0.01", input: input) == CommandResult {}
    expect run_command("unpack b").stdout == sample
  })
}

test "info says what's in an archive" with scenarios {
  with_tool(() => {
    write_file("bonds", pair_bonds)
    expect run_command("pack - -o a --grid 0.0001 --bonds bonds", input: pairs) == CommandResult {}
    expect run_command("info a").stdout == """
      columns: id x y z
      grid: 0.0001
      frames: 8
      atoms: 40
      molecules: 20
      bits per coordinate: {(F64(8 * bytes_of("a").size) / 960.0).to_fixed(2)}
      groups predicted by last position: 1
      groups predicted by steady motion: 0
      groups predicted by partner's motion: 1
      groups predicted by partner's position: 0

      """
  })
}

test "frames may have no atoms" with scenarios {
  with_tool(() => {
    input = frame_text(0, []).repeat(2)
    expect run_command("pack - -o a --grid 1", input: input) == CommandResult {}
    expect run_command("unpack a").stdout == input
    expect run_command("info a").stdout.contains("frames: 2\natoms: 0\nmolecules: 0\ngroups")
    next = frame_text(1, [])
    expect run_command("append a -", input: next) == CommandResult {}
    expect run_command("unpack a").stdout == input + next
  })
}
