// Reads and writes the heading of a dump's frame, which is every line before its atoms' rows.

import ./dump { Invalid, atoms_title, item_mark }
import ./frames { Heading }
import ./grid { Axis, Step }
import ./roster { Columns }
import ./walls { Wall, Walls }

const time_step_title = "ITEM: TIMESTEP"
const count_title = "ITEM: NUMBER OF ATOMS"
const box_title = "ITEM: BOX BOUNDS"

// Rows are numbered in 32 bits.
const max_atom_count = 0xffff_ffff

// A heading begins with any items, such as the time step, which are its preamble. It ends with
// these lines, in this order. One that has no title holds numbers.
pub table Line    | title: Str? {
  number_of_atoms | count_title
  count           | none
  box_bounds      | box_title
  x_walls         | none
  y_walls         | none
  z_walls         | none
  column_names    | atoms_title
}

pub fn is_count_title(line: [u8]) -> Bool { line.trim() == count_title.bytes }

// The lines before a heading's last, which has the columns' names.
pub type Outline { preamble: [[u8]], ending: [[u8]] }

// Returns none unless the titles are where `Line` has them.
pub fn Outline.of(lines: [[u8]]) -> Outline? {
  start = try Size.of(lines.size - Int(Line.column_names))
  outline = Outline { preamble: lines[..start], ending: lines[start..] }
  has_titles = is_count_title(outline.line(:number_of_atoms))
    and outline.line(:box_bounds).starts_with(box_title)
  if has_titles { outline } else { none }
}

fn Outline.line(self, line: Line) -> [u8] { @ending[Int(line)] }

pub fn Outline.atom_count(self) -> Int? {
  @line(:count).trim().parse_digits_max(10, max_atom_count)
}

// `body` has the atoms' lines.
pub data Parts {
  heading: Heading,
  walls: [Walls; 3],
  atom_count: u32,
  names: List<Text>,
  body: [u8],
}

// Reads the heading that a frame's text begins with.
pub fn split(text: [u8], step: Step) -> Parts {
  if not dump.may_begin_frame(text) { fail Invalid { reason: "this isn't a LAMMPS text dump" } }

  // A number that lost its last digits would still look like a number.
  if not text.ends_with("\n") { fail Invalid { reason: "its last line is cut short" } }
  atoms_at = dump.find_atoms(text) else fail Invalid { reason: "it has no {atoms_title}" }
  (names, some(body)) =
    text[atoms_at + atoms_title.size..].cut('\n') else panic("the text ends with a newline")

  lines = text[..atoms_at].lines()
  if not is_one_heading(lines) { fail Invalid { reason: "its heading runs into another" } }
  outline = Outline.of(lines) else fail Invalid {
    reason: "expected {count_title}, {box_title} and {atoms_title}, in that order",
  }

  count = outline.atom_count()
    else fail Invalid { reason: "the number of atoms isn't a count that fits in 32 bits" }
  is_periodic = periodic_axes(outline.line(:box_bounds))
  (x_walls, x_axis) = read_axis(outline.line(:x_walls), is_periodic[0], step)
  (y_walls, y_axis) = read_axis(outline.line(:y_walls), is_periodic[1], step)
  (z_walls, z_axis) = read_axis(outline.line(:z_walls), is_periodic[2], step)
  heading = Heading {
    preamble: join_lines(outline.preamble),
    box_text: join_lines(outline.ending[Int(Line.box_bounds)..]),
    axes: [x_axis, y_axis, z_axis],
  }

  Parts {
    heading,
    walls: [x_walls, y_walls, z_walls],
    atom_count: u32(count),
    names: names.words().map(w => w.utf8_lossy()),
    body,
  }
}

// A heading may have items of any kind, but each begins a line and comes only once.
pub fn is_one_heading(lines: [[u8]]) -> Bool {
  titles = lines.filter(line => line.contains(item_mark)).sorted()
  titles.all(title => not title[1..].contains(item_mark))
    and every i in 1..titles.size { titles[i - 1] != titles[i] }
}

fn join_lines(lines: [[u8]]) -> List<u8> { lines.flat_map(line => concat([line, "\n"])) }

// Returns none unless a heading's first items have a time step that's just a whole number.
pub fn time_step_in(preamble: [u8]) -> Int? {
  lines = preamble.lines()
  after = lines[(try lines.find_where(line => line.trim() == time_step_title.bytes)) + 1..]
  own = after[..after.find_where(line => dump.may_begin_frame(line)) else after.size]
  join_lines(own).trim().to_int()
}

// Reads the first line of a box. Old dumps don't say which axes wrap around, and then all do.
pub fn periodic_axes(box_text: [u8]) -> [Bool; 3] {
  require box_text.starts_with(box_title)

  match box_text.cut('\n').0[box_title.size..].words().list() {
    [] => [true; 3]
    [x, y, z] if x != "xy".bytes => [wraps_around(x), wraps_around(y), wraps_around(z)]
    else => fail Invalid { reason: "the box isn't rectangular" }
  }
}

// A boundary has a letter for each wall, or one for both.
fn wraps_around(boundary: [u8]) -> Bool {
  match boundary {
    ['p'] | ['p', 'p'] => true
    ['f' | 's' | 'm'] | ['f' | 's' | 'm', 'f' | 's' | 'm'] => false
    else => fail Invalid { reason: "a boundary of the box isn't pp, or made of f, s and m" }
  }
}

fn read_axis(line: [u8], is_periodic: Bool, step: Step) -> (Walls, Axis) {
  [some(low), some(high)] = line.words().map(word => Wall.read(word))
    else fail Invalid { reason: "a line of the box isn't two numbers between -1e9 and 1e9" }

  // With the walls rounded up, a Length is inside them exactly when it's inside the real ones.
  // Nothing crosses a wall that doesn't wrap, so a box that's flat that way can be given some room.
  (start, end) = (low.number.ceiling, high.number.ceiling)
  axis = Axis.of(start, if is_periodic { end } else { max(end, start + step) }, step)
    else fail Invalid { reason: "the box has to be from 1 to {grid.max_cells - 1} grid steps wide" }
  (Walls { low, high }, axis)
}

// A heading is its preamble, these lines, its box's text and then the line with the columns' names.
pub fn count_lines(atom_count: Size) -> Text { "{count_title}\n{atom_count}\n" }
pub fn names_line(columns: Columns) -> Text { "{atoms_title} {columns.names.join(" ")}\n" }
