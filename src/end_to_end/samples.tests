// The dumps and archives that several groups of tests use.

// A box's boundaries, and the line that has its walls for each axis.
pub data Bounds {
  boundaries: Text = "pp pp pp",
  walls: [Text; 3] = ["0.0e+00 1.0e+01", "0 10", "-5 5"],
}

pub const slab = Bounds { boundaries: "pp pp fm" }
pub const narrow = Bounds { walls: ["0.0e+00 0.1", "0 10", "-5 5"] }
pub const cube = Bounds { walls: ["0 10", "0 10", "0 10"] }
pub const wider_cube = Bounds { walls: ["0 10.5", "0 10", "0 10"] }

// The time step can be any text, since some tests need one that isn't a number.
pub fn frame_text<T: Shown>(
  time_step: T,
  rows: [Str],
  columns: Str = "id type x y z ix iy iz",
  box: Bounds = Bounds {},
) -> Text {
  """
    ITEM: TIMESTEP
    {time_step}
    ITEM: NUMBER OF ATOMS
    {rows.size}
    ITEM: BOX BOUNDS {box.boundaries}
    {box.walls.join("\n")}
    ITEM: ATOMS {columns}
    {rows.map(row => "{row}\n").join("")}
    """
}

// Atom 5 nears a wall and goes through it, and the order of the atoms changes on the way.
pub const sample = frame_text(0, ["5 O 9.87 1 0 0 0 0", "2 H 9.01 1.04 -0.26 0 0 3"])
  + frame_text(10, ["2 H 9.14 1.05 -0.24 0 0 3", "5 O 9.99 1 0 0 0 0"])
  + frame_text(20, ["5 O 0.11 1 0 1 0 0", "2 H 9.3 1.06 -0.22 0 0 3"])

pub const snapped_frames = [
  frame_text(0, ["5 O 9.9 1 0 0 0 0", "2 H 9 1 -0.3 0 0 3"]),
  frame_text(10, ["2 H 9.1 1.1 -0.2 0 0 3", "5 O 9.95 1 0 0 0 0"]),
  frame_text(20, ["5 O 0.1 1 0 1 0 0", "2 H 9.3 1.1 -0.2 0 0 3"]),
]

pub const next_job = frame_text(30, ["2 H 9.4 1 0 0 0 3", "5 O 0.2 1 0 1 0 0"])
  + frame_text(40, ["5 O 0.3 1 0 1 0 0", "2 H 9.5 1 0 0 0 3"])

pub fn path_text(rows: [Str], columns: Str, box: Bounds = Bounds {}) -> Text {
  List.filled_by(rows.size, time => frame_text(time, [rows[time]], columns, box)).join("")
}

pub fn job_frame(
  time_step: Int,
  rows: [Str],
  columns: Str = "id mol type x y z",
  box: Bounds = cube,
) -> Text {
  frame_text(time_step, rows, columns, box)
}

// The time steps are uneven, and the box and the order of the atoms change on the way.
pub const frequent = job_frame(50, ["1 1 1 1.04 5 5", "2 2 2 2 4.52 5"])
  + job_frame(100, ["2 2 2 2 4.41 5", "1 1 1 1.33 5 5"])
  + job_frame(150, ["2 2 2 2 4.27 5", "1 1 1 1.56 5 5"])
  + job_frame(225, ["1 1 1 1.85 5 5", "2 2 2 2 4.18 5"], box: wider_cube)
  + job_frame(300, ["1 1 1 2.11 5 5", "2 2 2 2 3.96 5"], box: wider_cube)
  + job_frame(400, ["1 1 1 2.48 5 5", "2 2 2 2 3.74 5"], box: wider_cube)

// Twenty pairs of atoms, each of which jumps about as one.
pub const pairs = List
  .filled_by(8, time => {
    rows = List.filled_by(40, atom => {
      jump = (time * 40 + atom / 2 + 7).pow(3) % 899
      "{atom + 1} {jump / 100 + atom % 2}.{jump % 100}1 {jump % 7}.{jump}1 0.{jump}1"
    })

    frame_text(time, rows, "id x y z")
  })
  .join("")

pub const pair_bonds =
  "Bonds\n\n" + List.filled_by(20, i => "{i + 1} 1 {2 * i + 1} {2 * i + 2}\n").join("")

// An atom that's still, at each of these time steps.
pub fn job_at(steps: Str, x: Int) -> Text {
  steps.words().map(step => frame_text(step, ["1 {x} 1 1"], "id x y z")).join("")
}

// An atom that begins at x = 1, and moves 2 in each time step. Its flags are the true crossings.
pub fn drift_dump(steps: [Int], has_flags: Bool) -> Text {
  steps
    .map(step => {
      x = 1 + 2 * step
      (flags, names) = if has_flags { (" {x / 10} 0 0", " ix iy iz") } else { ("", "") }
      job_frame(step, ["1 1 {x % 10} 5 5{flags}"], "id type x y z{names}")
    })
    .join("")
}

pub fn drift(start: Int, end: Int) -> Text {
  drift_dump(List.filled_by(end - start, i => start + i), false)
}

// This was packed when walls were taken literally, from 31.098, -12.344 and 62.1959.
pub const older_archive = """
  UFRRAYCt4gQLaWQgeHUgeXUgenUEMSAyIAIAAgoAAQEBAgIAAgCghC5RAAoDDBDAyOijDwIBAQIGAAAAzEEysQAA
  EUlURU06IFRJTUVTVEVQCjAKAABSSVRFTTogQk9YIEJPVU5EUyBwcCBwcCBwcAowIDMuMTEwMDAwMDAwMDAwMDAw
  MWUrMDEKLTEuMjM0Mzk5OTk5OTk5OTk5OWUrMDEgNQotNSA1CgCC3KLb5wH995P8W/6/w5yBAf/Hr6AlgJDfwEoW
  ca37OSYBFooBOGKk7QkAAAAAAAAA
  """

pub type FrameCount = Int where 1 <= it <= 7
pub type Few = Int where 1 <= it <= 3
