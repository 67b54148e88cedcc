// Atoms that are on or near walls with many digits.

import codec
import server/scenarios { CommandResult, run_command, write_file }
import ./harness { with_tool }
import ./samples { Bounds, frame_text, older_archive }

test "an atom that's on a wall stays on its side, however many digits they have" with scenarios {
  with_tool(() => {
    wall = "8.3979809569125372"
    box = Bounds { walls: ["0.0e+00 1.0e+01", "0 10", "-{wall}e+00 {wall}e+00"] }
    input = frame_text(0, ["1 1 1 -{wall}", "2 1 1 {wall}"], "id xu yu zu", box)
    expect run_command("pack - -o a --grid 0.001", input: input) == CommandResult {}
    expect run_command("unpack a").stdout.lines().last_items(2) == ["1 1 1 -8.3975", "2 1 1 8.398"]
  })
}

fn expect_restored(step: Str, box: Bounds, columns: Str, rows: [Str], restored: [Str]) {
  input = frame_text(0, rows, columns, box)
  expect run_command("pack - -o a --grid {step}", input: input) == CommandResult {}
  expect run_command("unpack a") == CommandResult { stdout: frame_text(0, restored, columns, box) }
}

test "atoms keep their sides of walls as LAMMPS writes them" with scenarios {
  box = Bounds {
    walls: [
      "0.0000000000000000e+00 3.1100000000000001e+01",
      "-1.2343999999999999e+01 1.2343999999999999e+01",
      "0.0000000000000000e+00 2.9899999999999999e+01",
    ],
  }

  rows = ["1 1 31.098 -12.344 29.898", "2 1 31.1 0.004 29.9", "3 1 31.102 -12.3441 15.005"]
  restored = ["1 1 31.095 -12.34 29.895", "2 1 31.1 0 29.9", "3 1 31.1 -12.345 15.01"]
  with_tool(() => expect_restored("0.01", box, "id type x y z", rows, restored))
}

test "atoms stay in their copies of a box as LAMMPS writes it" with scenarios {
  box = Bounds {
    walls: [
      "0.0000000000000000e+00 3.1100000000000001e+01",
      "-8.0999999999999996e+00 8.3000000000000007e+00",
      "0.0000000000000000e+00 1.0000000000000000e+01",
    ],
  }

  rows = ["1 62.1959 24.6978 1", "2 62.2 -8.10031 1", "3 -31.098 -8.1 1"]
  restored = ["1 62.195 24.695 1", "2 62.2 -8.105 1", "3 -31.1 -8.1 1"]
  with_tool(() => expect_restored("0.01", box, "id xu yu zu", rows, restored))
}

test "an atom that's the same float as a wall is on that wall" with scenarios {
  box = Bounds {
    walls: [
      "-1.5550000000000001e+01 1.5550000000000001e+01",
      "-8.3000000000000007e+00 8.3000000000000007e+00",
      "-8.3979809569125372e+00 8.3979809569125372e+00",
    ],
  }

  rows = ["1 -15.550000000000001 -8.3000000000000007 -8.3979809569125372", "2 -15.55 8.27 0"]
  restored = ["1 -15.5 -8.3 -8.35", "2 -15.5 8.25 0"]
  with_tool(() => expect_restored("0.1", box, "id x y z", rows, restored))
}

test "an archive gives what it always gave, however its box's lines would be read now"
    with scenarios {
  with_tool(() => {
    write_file("b", codec.from_base64(older_archive) else panic("it's base64"))
    box = Bounds { walls: ["0 3.1100000000000001e+01", "-1.2343999999999999e+01 5", "-5 5"] }
    expect run_command("unpack b") == CommandResult {
      stdout: frame_text(0, ["1 31.1 -12.345 0", "2 62.2 1 0"], "id xu yu zu", box),
    }
  })
}
