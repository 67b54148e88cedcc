// What stays the same throughout a dump: its columns, and each atom's labels. A label is any column
// that isn't a coordinate or an image flag, such as the id or the type.

part proofs/roster

import masks
import ./decimal

pub type AxisNumber = u8 where it < 3
pub type Role = label | position(AxisNumber) | image(AxisNumber) | dropped

const wrapped_names = ["x", "y", "z"]
const unwrapped_names = ["xu", "yu", "zu"]
const image_names = ["ix", "iy", "iz"]

pub type Columns { pub readonly names: List<Text>, pub readonly roles: List<Role> }
  where names.size == roles.size

pub type ColumnError = repeated(Text) | no_id | no_positions | some_images | not_droppable(Text)

ColumnError is Shown {
  fn text(self) -> Text {
    match self {
      :repeated(name) => "there are two columns named {name}"
      :no_id => "there's no id column"
      :no_positions => "there have to be columns x, y and z, or xu, yu and zu"
      :some_images => "there have to be all of the columns ix, iy and iz, or none of them"
      :not_droppable(name) => "can't drop {name}, since it isn't a column or has to be kept"
    }
  }
}

pub fn Columns.of(take names: List<Text>, dropped: [Text] = []) -> Columns {
  var seen = Set<Text>()
  for name in names {
    if seen.has(name) { fail ColumnError.repeated(name) }
    seen.add(name)
  }

  // A dump that has both kinds of coordinate uses the wrapped ones, unless any of them is dropped.
  has_unwrapped = unwrapped_names.all(name => seen.has(name))
  is_wrapped =
    wrapped_names.all(name => seen.has(name) and not (has_unwrapped and dropped.has(name)))
  position_names = if is_wrapped { wrapped_names } else { unwrapped_names }
  if not seen.has("id") { fail ColumnError.no_id }
  if not position_names.all(name => seen.has(name)) { fail ColumnError.no_positions }
  if image_names.count(name => seen.has(name)) is 1 | 2 { fail ColumnError.some_images }

  var roles = names.map(name => role_of(name, position_names))
  for name in dropped {
    column = names.find(name) else fail ColumnError.not_droppable(name)
    if name == "id" or roles[column] is :position(_) | :image(_) {
      fail ColumnError.not_droppable(name)
    }

    roles[column] = :dropped
  }

  Columns { names, roles }
}

fn role_of(name: Str, position_names: [Str; 3]) -> Role {
  if position_names.find(name) is some(axis) { return :position(u8(axis)) }
  if image_names.find(name) is some(axis) { return :image(u8(axis)) }
  :label
}

pub fn Columns.find(self, name: Str) -> Size? { @names.find_where(each_name => each_name == name) }

// Whether the dump doesn't say when atoms cross, either by image flags or by unwrapped coordinates.
pub fn Columns.lacks_crossings(self) -> Bool {
  @find("ix") is none and @find("x") is some(column) and @roles[column] is :position(_)
}

// Whether a column is an unwrapped coordinate that isn't used, though nothing else has the
// crossings.
pub fn Columns.hides_crossings(self, column: Size) -> Bool {
  @lacks_crossings()
    and unwrapped_names.has(@names[column])
    and unwrapped_names.all(name => @find(name) is not none)
}

pub fn Columns.with_crossings(self) -> Columns {
  if not @lacks_crossings() { return self }
  Columns { names: @names + image_names.map(name => "{name}"), roles: @roles + image_roles() }
}

pub fn Columns.without_dropped(self) -> Columns {
  kept = List.filled_by(@names.size, i => i).filter(i => @roles[i] is not :dropped)
  Columns { names: kept.map(i => @names[i]), roles: kept.map(i => @roles[i]) }
}

// If the labels all come before the other columns, as they do in most dumps, returns how many there
// are. A line then begins with its atom's labels, which can be compared or copied in one piece.
pub fn Columns.leading_label_count(self) -> Size? {
  count = @label_count()
  if @roles[..count].all(role => role is :label) { count } else { none }
}

// Most dumps have their labels, then x, y and z, and then perhaps ix, iy and iz.
pub data UsualColumns { label_count: Size, has_images: Bool }

// Whether these are the roles that follow the labels in such a dump.
pub spec fn are_usual(roles: [Role], has_images: Bool) -> Bool {
  roles.size == (if has_images { 6 } else { 3 }) and every i in 0..roles.size {
    if i < 3 {
      roles[i] is :position(axis) and axis == i
    } else {
      roles[i] is :image(axis) and axis == i - 3
    }
  }
}

pub fn Columns.usual(self) -> UsualColumns? {
  claim if result is some(found) {
    @leading_label_count() == found.label_count
      and are_usual(@roles[found.label_count..], found.has_images)
  }

  label_count = try @leading_label_count()
  positions = List<Role>.filled_by(3, axis => :position(u8(axis)))
  has_images = @roles[label_count..] == positions + image_roles()
  if has_images or @roles[label_count..] == positions {
    UsualColumns { label_count, has_images }
  } else {
    none
  }
}

fn image_roles() -> List<Role> { List<Role>.filled_by(3, axis => :image(u8(axis))) }

// Each atom's labels, with a space after each one. `bounds` has where each atom's labels begin, and
// where the last one's end.
pub type Roster {
  pub readonly columns: Columns,
  pub readonly labels: List<u8> = [],
  pub readonly bounds: List<Size> = [0],
}
  claim are_bounds(@bounds, @bounds.size, @labels.size)

pub fn Roster.new(take columns: Columns) -> Roster { Roster { columns } }

fn Columns.label_count(self) -> Size { @roles.count(role => role is :label) }

// Returns none unless `labels` is a whole number of atoms' labels.
pub simd fn count_atoms(columns: Columns, labels: [u8]) -> Size? {
  claim never panics
  claim if result is some(count) {
    spaces_in(labels) == count * columns.label_count()
      and count <= labels.size
      and columns.label_count() > 0
  }

  label_count = columns.label_count()
  if label_count == 0 { return none }
  if labels.is_empty() { return 0 }
  if labels[0] <= ' ' or labels[labels.size - 1] != ' ' { return none }
  var word_count: Size = 0, faults = u8(0)
  for start in 1..labels.size by 128 {
    invariant word_count == spaces_in(labels[..min(start, labels.size)])

    size = min(labels.size - start, 128)
    (bytes, before) = (labels[start..][..size], labels[start - 1..][..size])
    var spaces = u8(0)
    for i in 0..size {
      invariant spaces == spaces_in(bytes[..i])

      spaces +%= u8(bytes[i] == ' ')
      faults |= u8((bytes[i] < ' ') | ((bytes[i] == ' ') & (before[i] == ' ')))
    }

    word_count += spaces
  }

  if faults != 0 or word_count % label_count != 0 { return none }
  word_count / label_count
}

pub simd fn Roster.of_all(
  take columns: Columns,
  take labels: List<u8>,
  atom_count: Size,
) -> Roster {
  require count_atoms(columns, labels) == atom_count
  claim never panics

  label_count = columns.label_count()
  var bounds = List<Size>.filled(atom_count + 1, 0), next = 1, words_left = label_count
  for start in 0..labels.size by 64 {
    invariant are_bounds(bounds, next, min(start, labels.size))
    invariant bounds.size == atom_count + 1 and next > 0 and 0 < words_left <= label_count
    invariant spaces_in(labels[min(start, labels.size)..])
      == (atom_count - next) * label_count + words_left

    var spaces = spaces_at(labels, start), found = spaces.count_ones()
    spec later = spaces_in(labels[min(start + 64, labels.size)..])
    while found >= words_left {
      invariant are_bounds(bounds, next, min(start + 64, labels.size))
        and found == spaces.count_ones()
      invariant is_within(spaces, bounds[next - 1] - start, labels.size - start)
      invariant bounds.size == atom_count + 1
        and next > 0
        and 0 < words_left <= label_count
        and 0 <= found <= 64
      invariant found + later == (atom_count - next) * label_count + words_left

      for word in 1..words_left {
        invariant spaces.count_ones() == found + 1 - word
          and is_within(spaces, bounds[next - 1] - start, labels.size - start)

        proof one_bit_fewer(spaces)
        spaces = masks.clear_first_set_bit(spaces)
      }

      proof one_bit_fewer(spaces)
      bounds[next] = start + masks.first_set_bit(spaces) + 1
      spaces = masks.clear_first_set_bit(spaces)
      (next, found, words_left) = (next + 1, found - words_left, label_count)
    }

    words_left -= found
  }

  Roster { columns, labels, bounds }
}

pub simd fn Roster.of_some(take columns: Columns, labels: [u8], atoms: [u32]) -> Roster {
  require count_atoms(columns, labels) is some(count) and atoms.all(atom => atom < count)
  require every i in 1..atoms.size { atoms[i - 1] < atoms[i] }
  claim never panics

  label_count = columns.label_count()
  var roster = Roster.new(columns), at: Size = 0, next_atom = 0
  for i, atom in atoms {
    invariant at <= labels.size
      and roster.labels.size <= at
      and next_atom == if i == 0 { 0 } else { atoms[i - 1] + 1 }
    invariant spaces_in(labels[at..]) == spaces_in(labels) - next_atom * label_count

    start = skip_words(labels, at, (atom - next_atom) * label_count)
    (at, next_atom) = (skip_words(labels, start, label_count), Int(atom) + 1)
    roster.labels.extend(labels[start..at])
    roster.bounds.push(roster.labels.size)
  }

  roster
}

inline fn skip_words(labels: [u8], start: Size, count: Int) -> Size {
  require start <= labels.size
  proved require 0 <= count <= spaces_in(labels[start..])
  claim never panics
  claim start <= result <= labels.size
    and spaces_in(labels[result..]) == spaces_in(labels[start..]) - count

  spec later = spaces_in(labels[start..]) - count
  var at: Size = start, left = count
  while left > 64 {
    invariant start <= at <= labels.size and left >= 0 and spaces_in(labels[at..]) == later + left

    left -= spaces_at(labels, at).count_ones()
    at += 64
  }

  for done in 0..left {
    invariant start <= at <= labels.size and spaces_in(labels[at..]) == later + left - done

    size = labels[at..].find_or_end(' ')
    proof word_has_one_space(labels[at..], size)
    at += size + 1
  }

  at
}

// Returns a bit for each of the next 64 bytes, which is set if it's a space.
inline fn spaces_at(labels: [u8], start: Size) -> u64 {
  require start <= labels.size
  claim never panics
  claim is_within(result, 0, labels.size - start)
  claim result.count_ones()
    == spaces_in(labels[start..]) - spaces_in(labels[min(start + 64, labels.size)..])

  var spaces = u64(0)
  if start + 64 <= labels.size {
    bytes = labels[start..][..64]
    spaces = masks.bitmask_x64(k => bytes[k] == ' ')
  } else {
    bytes = labels[start..]
    for k, byte in bytes { spaces |= u64(byte == ' ') << k }
  }

  spec end = min(start + 64, labels.size)
  proof a_bit_for_each_space(spaces, labels[start..end], end - start)
  spaces
}

pub fn Roster.atom_count(self) -> Size { @bounds.size - 1 }

// The same atoms, in a dump that may have more columns to drop.
pub fn Roster.with_columns(self, take columns: Columns) -> Roster {
  require columns.without_dropped() == @columns

  Roster { ..self, columns }
}

// Returns each atom's id, or none if one isn't a whole number.
pub fn Roster.ids(self) -> List<Int>? {
  column = @columns.find("id") else panic("Columns has an id")
  place = @columns.roles[..column].count(role => role is :label)
  var ids = List<Int>()
  for atom in 0..@atom_count() {
    ids.push(try (try @labels_of(atom).words().get(place)).to_int())
  }

  ids
}

// Adds an atom, given a word for each column.
pub fn Roster.add(edit self, words: [[u8]]) {
  require words.size == @columns.roles.size

  for column, word in words {
    if @columns.roles[column] is not :label { continue }
    @labels.extend(word)
    @labels.push(' ')
  }

  @bounds.push(@labels.size)
}

// Returns a roster of just these atoms. They may be anywhere, so they're all found before any is
// copied, which lets the waits for memory overlap.
pub simd fn Roster.only(self, atoms: [u32]) -> Roster {
  require atoms.all(atom => atom < @atom_count())
  claim every i, atom in atoms { result.has_labels_of(i, self, atom) }

  var starts = List<Size>.filled(atoms.size, 0), bounds = List<Size>.filled(atoms.size + 1, 0)
  var size: Size = 0
  for i, atom in atoms {
    invariant starts.size == atoms.size and bounds.size == atoms.size + 1 and size == bounds[i]
    invariant every k in 0..i {
      @bounds.get(atoms[k]) == starts[k]
        and @bounds.get(atoms[k] + 1) == starts[k] + bounds[k + 1] - bounds[k]
        and bounds[k] <= bounds[k + 1] <= size
    }

    starts[i] = @bounds[atom]
    size += Size(@bounds[atom + 1] - @bounds[atom])
    bounds[i + 1] = size
  }

  var labels = List.filled(size + 16, u8(0))
  for i, start in starts {
    invariant every k in 0..i {
      bounds[k + 1] <= bounds[i]
        and starts[k] + bounds[k + 1] - bounds[k] <= @labels.size
        and labels[bounds[k]..bounds[k + 1]]
          == @labels[starts[k]..starts[k] + bounds[k + 1] - bounds[k]]
    }

    (at, end) = (bounds[i], bounds[i + 1])
    if end - at <= 16 and start + 16 <= @labels.size {
      labels[at..at + 16].copy_from(@labels[start..start + 16])
    } else {
      labels[at..end].copy_from(@labels[start..start + end - at])
    }
  }

  labels.truncate(size)
  Roster { columns: @columns, labels, bounds }
}

// Whether an atom here has the same labels as one in another roster.
pub spec fn Roster.has_labels_of(self, atom: Int, other: Roster, other_atom: Int) -> Bool {
  @labels_at(atom) is some(labels) and other.labels_at(other_atom) == labels
}

// If the text has an atom's labels at `start`, returns where they end.
pub spec fn Roster.labels_end(self, atom: Int, text: [u8], start: Int) -> Int? {
  labels = try @labels_at(atom)
  if appears_at(text, labels, start) { start + labels.size } else { none }
}

pub spec fn Roster.labels_at(self, atom: Int) -> [u8]? {
  (start, end) = (try @bounds.get(atom), try @bounds.get(atom + 1))
  if start <= end <= @labels.size { @labels[start..end] } else { none }
}

pub inline fn Roster.labels_of(self, atom: Size) -> [u8] {
  require atom < @atom_count()
  claim never panics

  @labels[@bounds[atom]..@bounds[atom + 1]]
}

pub inline fn next_label(labels: [u8], edit at: Size) -> [u8] {
  require at <= labels.size

  label = decimal.read_word(labels, edit at)
  at += 1
  label
}
