// Reads the rows of a dump's frames, in any form that they may have. scan.stet is faster for the
// usual one.

import ./coordinates { Coordinate, Coordinates }
import ./decimal
import ./dump { Invalid }
import ./frames { Frame, Heading }
import ./grid { Length, Step }
import ./headings
import ./roster { AxisNumber, Columns, Roster, are_usual, next_label }
import ./usual
import ./walls { Walls }

// No atom has this row, so it marks one that hasn't been seen yet.
pub const unseen: u32 = 0xffff_ffff

// Knows a dump's atoms and columns from its first frame, and holds the other frames to them.
// `molecules` has each atom's, if there's a mol column, and `slots` has where each goes in a Frame.
// `origin` is what messages call the frame that the atoms are known from.
pub type Parser {
  pub readonly roster: Roster,
  pub readonly atoms_by_id: Map<Int, u32>,
  pub readonly molecules: List<Int>?,
  pub readonly ids: List<Int>,
  pub readonly slots: List<u32>,
  id_column: Size,
  leading_label_count: Size?,
  step: Step,
  origin: Text,
}
  claim @leading_label_count == @roster.columns.leading_label_count()
  claim every slot in @slots { slot < @slots.size }

// Whether the dump has the usual columns.
pub spec fn Parser.is_usual(self, has_images: Bool) -> Bool {
  @leading_label_count is some(count)
    and count <= @roster.columns.roles.size
    and are_usual(@roster.columns.roles[count..], has_images)
}

pub fn Parser.new(first_frame: [u8], step: Step, dropped: [Text]) -> Parser {
  parts = headings.split(first_frame, step)
  columns = columns_of(parts.names, dropped)
  id_column = find_id(columns)
  molecule_column = columns.find("mol")
  var molecules = List<Int>()
  var roster = Roster.new(columns), ids = List<Int>(), atoms_by_id = Map<Int, u32>()
  var at: Size = 0, words = List<[u8]>()
  for row in 0..parts.atom_count {
    if at == parts.body.size { fail too_few_atoms(row) }
    words.clear()
    for _ in parts.names {
      skip_blanks(parts.body, edit at)
      words.push(decimal.read_word(parts.body, edit at))
    }

    if words.any(word => word.is_empty()) { fail in_row(row, "there are too few columns") }
    if not end_line(parts.body, edit at) { fail in_row(row, "there are too many columns") }
    id = words[id_column].to_int() else fail in_row(row, "the id isn't a whole number")
    if atoms_by_id.get_or_insert(id, u32(row)) != row {
      fail in_row(row, "atom {id} is listed twice")
    }

    ids.push(id)
    roster.add(words)
    if molecule_column is some(column) {
      molecules.push(words[column].to_int() else fail in_row(row, "mol isn't a whole number"))
    }
  }

  named_molecules = if molecule_column is none { none } else { some(molecules) }
  Parser.of(roster, ids, atoms_by_id, named_molecules, step, "the first frame")
}

// Returns a parser that holds a dump to an archive's atoms, and the dump's first heading. Returns
// none if the archive's ids aren't whole numbers that differ.
pub fn Parser.after(
  stored: Roster,
  first_frame: [u8],
  step: Step,
  dropped: [Text],
) -> (Parser, Heading)? {
  parts = headings.split(first_frame, step)
  columns = columns_of(parts.names, dropped)
  if columns.without_dropped() != stored.columns {
    fail Invalid {
      reason: "the columns differ from the archive's, which are {stored.columns.names.join(" ")}",
    }
  }

  ids = try stored.ids()
  var atoms_by_id = Map<Int, u32>()
  for atom, id in ids { atoms_by_id[id] = u32(atom) }
  if atoms_by_id.size < ids.size { return none }
  roster = stored.with_columns(columns)
  (Parser.of(roster, ids, atoms_by_id, none, step, "the archive's first frame"), parts.heading)
}

// Until the parser is arranged, each atom's slot is its number.
fn Parser.of(
  take roster: Roster,
  take ids: List<Int>,
  take atoms_by_id: Map<Int, u32>,
  take molecules: List<Int>?,
  step: Step,
  take origin: Text,
) -> Parser {
  Parser {
    id_column: find_id(roster.columns),
    leading_label_count: roster.columns.leading_label_count(),
    slots: List.filled_by(ids.size, atom => u32(atom)),
    roster,
    ids,
    atoms_by_id,
    molecules,
    step,
    origin,
  }
}

fn find_id(columns: Columns) -> Size { columns.find("id") else panic("Columns has an id") }

fn columns_of(names: [Text], dropped: [Text]) -> Columns {
  Columns.of(names, dropped) catch e { fail Invalid { reason: "{e}" } }
}

// Has frames keep their atoms in this order.
pub fn Parser.arrange(edit self, atoms: [u32]) {
  require atoms.size == @slots.size

  for slot, atom in atoms { @slots[atom] = u32(slot) }
}

// A frame that's being read. An atom's row is `unseen` until its line comes.
pub data Partial {
  heading: Heading,
  walls: [Walls; 3],
  coordinates: Coordinates,
  rows: List<u32>,
  positions: List<Length>,
}

pub inline fn Partial.has_room_for(self, atom_count: Size) -> Bool {
  @rows.size == atom_count
    and @coordinates.words.size == 3 * atom_count
    and (@positions.is_empty() or @positions.size == 3 * atom_count)
}

// Whether a slot has this row, and the numbers of the usual line whose labels end at `at`.
pub spec fn Partial.has_line(
  self,
  slot: Int,
  row: Int,
  text: [u8],
  at: Int,
  has_images: Bool,
) -> Bool {
  @rows.get(slot) is some(stored) and stored == row and every axis in 0..3 {
    @coordinates.at(3 * slot + axis)
        == usual.coordinate_in(text, at, axis, has_images, @heading.axes[axis])
      and (@positions.is_empty()
        or @positions.get(3 * slot + axis) == usual.position_in(text, at, axis))
  }
}

pub fn Partial.into_frame(take self) -> Frame {
  Partial { heading, coordinates: snapped, rows, positions, .. } = take self
  Frame { heading, coordinates: snapped, rows: Frozen.of(rows), positions }
}

pub fn Parser.parse(self, text: [u8]) -> Frame {
  var (frame, at) = @begin(text)
  for row in 0..@ids.size {
    if at == text.size { fail too_few_atoms(row) }
    @read_row(text, edit at, row, edit frame)
  }

  if not text[at..].trim().is_empty() {
    fail Invalid { reason: "there's more after its {@ids.size} atoms" }
  }

  frame.into_frame()
}

// Reads a heading. Returns a frame whose atoms are all unseen, and where their lines begin.
pub fn Parser.begin(self, text: [u8]) -> (Partial, Size) {
  parts = headings.split(text, @step)
  if parts.names != @roster.columns.names {
    fail Invalid { reason: "the columns differ from the first frame's" }
  }

  if parts.atom_count != @ids.size {
    fail Invalid { reason: "it has {parts.atom_count} atoms, but {@origin} has {@ids.size}" }
  }

  frame = Partial {
    heading: parts.heading,
    walls: parts.walls,
    coordinates: Coordinates.new(3 * @ids.size),
    rows: List.filled(@ids.size, unseen),
    positions: List.filled(if @roster.columns.lacks_crossings() { 3 * @ids.size } else { 0 }, 0),
  }

  (frame, text.size - parts.body.size)
}

// Reads the line at `line_start` into the frame, and moves on to the next. `text` ends with a
// newline.
pub simd fn Parser.read_row(
  self,
  text: [u8],
  edit line_start: Size,
  row: Size,
  edit frame: Partial,
) {
  // Usually the line begins just as it did in the first frame, and only its numbers are left.
  var atom: Size = row, has_labels = @has_labels(text, line_start, row)
  if not has_labels {
    atom = @identify(text, line_start, row)
    has_labels = @has_labels(text, line_start, atom)
  }

  @read_atom(text, edit line_start, atom, has_labels, row, edit frame)
}

// Whether the labels lead, and the line begins with this atom's.
inline fn Parser.has_labels(self, text: [u8], start: Size, atom: Size) -> Bool {
  claim result
    == (@leading_label_count is not none and @roster.labels_end(atom, text, start) is not none)

  @leading_label_count is not none and text[start..].starts_with(@roster.labels_of(atom))
}

inline fn Parser.read_atom(
  self,
  text: [u8],
  edit line_start: Size,
  atom: Size,
  has_labels: Bool,
  row: Size,
  edit frame: Partial,
) {
  proved require has_labels
    == (@leading_label_count is not none and @roster.labels_end(atom, text, line_start) is not none)

  // A usual line is accepted, unless its atom has come already, and is stored as it's written.
  claim every has_images: Bool {
    every end: Int {
      if @is_usual(has_images)
          and @roster.labels_end(atom, text, old line_start) is some(at)
          and usual.has_numbers(text, at, end, has_images)
          and (old frame.rows).get(@slots[atom]) == unseen {
        succeeds and line_start == end and frame.has_line(@slots[atom], row, text, at, has_images)
      }
    }
  }

  (slot, labels) = (Int(@slots[atom]), @roster.labels_of(atom))
  if frame.rows[slot] != unseen { fail in_row(row, "atom {@ids[atom]} is listed twice") }
  frame.rows[slot] = u32(row)
  var at: Size = line_start, first_column: Size = 0
  if has_labels and @leading_label_count is some(count) {
    (at, first_column) = (at + labels.size, count)
  }

  place = @read_columns(text, edit at, row, first_column, labels, frame)
  frame.store(slot, place)
  line_start = at
}

inline fn Partial.store(edit self, slot: Size, place: Place) {
  claim @rows == old @rows and @heading == old @heading
  claim every axis in 0..3 { @has_place(slot, place, axis) }

  for axis, position in place.position {
    snapped = @heading.axes[axis].snap(position)
    coordinate = Coordinate { cell: snapped.cell, image: place.image[axis], box: snapped.box }
    @coordinates.set(3 * slot + axis, coordinate)
    if not @positions.is_empty() { @positions[3 * slot + axis] = position }
  }
}

spec fn Partial.has_place(self, slot: Int, place: Place, axis: Int) -> Bool {
  if not (0 <= axis < 3) { return false }
  snapped = @heading.axes[axis].snap(place.position[axis])
  @coordinates.at(3 * slot + axis)
      == Coordinate { cell: snapped.cell, image: place.image[axis], box: snapped.box }
    and (@positions.is_empty() or @positions.get(3 * slot + axis) == place.position[axis])
}

// Returns the number of the atom whose line begins at `start`.
inline fn Parser.identify(self, body: [u8], start: Size, row: Size) -> Size {
  var at: Size = start
  for _ in 0..@id_column {
    skip_blanks(body, edit at)
    _ = decimal.read_word(body, edit at)
  }

  skip_blanks(body, edit at)
  id = decimal.read_whole(body, edit at) else fail in_row(row, "the id isn't a whole number")
  if id == @ids[row] { return row }
  @atoms_by_id.get(id) else fail in_row(row, "atom {id} isn't in {@origin}")
}

data Place { position: [Length; 3] = [0; 3], image: [i32; 3] = [0; 3] }

// Whether the first fields of a usual line are here, with zeros for the rest.
spec fn Place.has_fields(self, text: [u8], at: Int, count: Int) -> Bool {
  every axis in 0..3 {
    (axis >= count or @position[axis] == usual.position_in(text, at, axis))
      and @image[axis] == usual.image_in(text, at, axis, 3 + axis < count)
  }
}

// Whether the columns from `first_column` on are the numbers of a usual line.
spec fn Parser.is_at_numbers(
  self,
  text: [u8],
  at: Int,
  end: Int,
  first_column: Int,
  has_images: Bool,
) -> Bool {
  @is_usual(has_images)
    and @leading_label_count is some(count)
    and count == first_column
    and usual.has_numbers(text, at, end, has_images)
}

inline fn Parser.read_columns(
  self,
  body: [u8],
  edit at: Size,
  row: Size,
  first_column: Size,
  labels: [u8],
  frame: Partial,
) -> Place {
  spec has_images = @roster.columns.roles.size - first_column == 6
  claim every end: Int {
    if @is_at_numbers(body, old at, end, first_column, has_images) {
      succeeds and at == end and result.has_fields(body, old at, usual.field_count(has_images))
    }
  }

  roles = @roster.columns.roles
  var place = Place {}, label_at: Size = 0
  spec is_usual = any end: Int { @is_at_numbers(body, old at, end, first_column, has_images) }
  for column in first_column..roles.size {
    invariant if is_usual {
      place.has_fields(body, old at, column - first_column)
        and at
          == usual.field_start(body, old at, column - first_column) - Int(column > first_column)
    }

    spec (k, start) =
      (column - first_column, usual.field_start(body, old at, column - first_column))
    prove if is_usual {
      usual.is_number(body, old at, k) and 0 <= start < body.size and body[start] > ' '
    }

    prove if is_usual { k == 0 or body[start - 1] == ' ' }
    prove if is_usual { roles[column] == roles[first_column..][k] }
    skip_blanks(body, edit at)
    prove if is_usual { at == start }
    if decimal.is_separator(body[at]) { fail in_row(row, "there are too few columns") }
    match roles[column] {
      :position(axis) =>
        place.position[axis] = @read_position(body, edit at, row, column, frame, axis)
      :image(axis) => place.image[axis] = read_image(body, edit at)
        else fail @in_column(row, column, "isn't a whole number that fits in 32 bits")
      :label => if decimal.read_word(body, edit at) != next_label(labels, edit label_at) {
        fail @changed_label(row, column)
      }
      :dropped => _ = decimal.read_word(body, edit at)
    }
  }

  if not end_line(body, edit at) { fail in_row(row, "there are too many columns") }
  place
}

// A coordinate is rounded down to nine places, unless it's all but on a wall.
inline fn Parser.read_position(
  self,
  body: [u8],
  edit at: Size,
  row: Size,
  column: Size,
  frame: Partial,
  axis: AxisNumber,
) -> Length {
  claim decimal.is_word(body, old at, at)
  claim if decimal.is_exact(body[old at..at]) {
    succeeds and decimal.length_in(body[old at..at]) == result
  }

  claim if succeeds {
    frame.walls[axis].allow(body[old at..at], frame.heading.axes[axis], result)
  }

  start = at
  floor = decimal.read(body, edit at)
    else fail @in_column(row, column, "isn't a number between -1e9 and 1e9")
  if not frame.walls[axis].are_near(floor) { return floor }
  frame.walls[axis].position_of(body[start..at], frame.heading.axes[axis])
    else fail @in_column(row, column, "is too near a wall to keep (another --grid would do)")
}

inline fn read_image(body: [u8], edit at: Size) -> i32? {
  claim decimal.is_word(body, old at, at)
  claim if parsed_int(body[old at..at]) is some(image) and -(1 << 31) <= image < 1 << 31 {
    result == i32(image)
  }

  i32.of(try decimal.read_whole(body, edit at))
}

// A frame's body ends with a newline, so these two never pass its end.
inline fn skip_blanks(body: [u8], edit at: Size) {
  claim old at <= at < body.size and body[at] is not ' ' | '\t' | '\r'
  claim every k in old at..at { body[k] is ' ' | '\t' | '\r' }

  while body[at] is ' ' | '\t' | '\r' { at += 1 }
}

inline fn end_line(body: [u8], edit at: Size) -> Bool {
  skip_blanks(body, edit at)
  at += 1
  body[at - 1] == '\n'
}

fn in_row(row: Size, reason: Str) -> Invalid { Invalid { row: row + 1, reason } }

fn Parser.in_column(self, row: Size, column: Size, reason: Str) -> Invalid {
  in_row(row, "{@roster.columns.names[column]} {reason}")
}

fn Parser.changed_label(self, row: Size, column: Size) -> Invalid {
  advice = if @roster.columns.hides_crossings(column) {
    "to keep the crossings, --drop each of x, y and z"
  } else {
    "--drop leaves it out"
  }

  @in_column(row, column, "has changed since {@origin} ({advice})")
}

fn too_few_atoms(count: Size) -> Invalid {
  Invalid { reason: "it ends after {count.with_noun("atom", "atoms")}" }
}
