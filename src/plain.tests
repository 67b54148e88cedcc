// A slow, plain version of the program, and a generator of runs to compare the two on. It follows
// the words of the format, so it also keeps the format from changing under archives that exist.

import crc
import cursor
import leb128
import random { Rng }
import ./decimal
import ./grid { Axis, Step }
import ./layout { Bond, Bundle }

// An atom's id, molecule and element follow from its number. `words` are its coordinates.
pub data Row { atom: Int, words: [Text; 3], images: [Int; 3] }
pub data Snapshot { low: Int, high: Int, rows: List<Row> }

// Atom n has the id `first_id + n * id_spacing`. The first frame has the atoms in that order.
// `seams` has the frames that began a job whose dump was appended.
pub data Run {
  step: Step,
  columns: List<Str>,
  first_id: Int,
  id_spacing: Int,
  molecule_size: Int,
  is_chain: Bool,
  line_end: Str,
  frames: List<Snapshot>,
  has_long_walls: Bool = false,
  seams: List<Int> = [],
}

const column_sets = [
  "id mol type x y z ix iy iz",
  "id mol type x y z ix iy iz",
  "id mol x y z",
  "id mol type xu yu zu",
  "id mol type note xu yu zu ix iy iz",
  "mol id x y z ix iy iz",
  "z id iz x mol ix y iy type",
]

fn pick<T: Copy>(edit rng: Rng, choices: [T]) -> T { choices[rng.below(choices.size)] }

// Most numbers are like LAMMPS's own, and the rest are near walls, far away or oddly written.
pub fn any_run(seed: Int, atom_count: Int, frame_count: Int) -> Run {
  var rng = random.new(seed)
  step = pick(edit rng, [1_000_000, 1_000_000, 30_000_000, 250_000, 10_000, 2 * grid.one, 1000])
  width = pick(edit rng, [7, 100, 100, 900]) * grid.one
  low = pick(edit rng, [0, -width / 2, 1_234_567, 9950 * grid.one])
  molecule_size = pick(edit rng, [1, 3, 3, 50, 200])
  (own_jump, shared_jump) = pick(edit rng, [(1, 0), (1, 40), (20, 0), (20, 300), (0, 0)])
  var paths = List.filled(3 * atom_count, 0), order = List.filled_by(atom_count, atom => atom)
  var frames = List<Snapshot>()
  for time in 0..frame_count {
    for i in 0..3 * atom_count {
      if time == 0 {
        paths[i] = rng.below(width / 50) + (i / 3 / molecule_size + i % 3) * width / 7
      }

      shared = (time * 7919 + i % 3).pow(3) % 1009 * shared_jump * (width / 1_000_000)
      paths[i] += shared + (rng.below(2001) - 1000) * own_jump * (width / 1_000_000)
    }

    if time > 0 and rng.chance(0.3) { rng.shuffle(edit order) }
    high = low + width + rng.below(width / 500)
    rows = order.map(atom => any_row(atom, paths[3 * atom..][..3], low, high, edit rng))
    frames.push(Snapshot { low, high, rows })
  }

  (first_id, id_spacing) = pick(edit rng, [(1, 1), (1, 1), (99_999_990, 64), (-5, 3)])
  Run {
    step,
    columns: pick(edit rng, column_sets).words().list(),
    first_id,
    id_spacing,
    molecule_size,
    is_chain: rng.chance(0.5),
    line_end: pick(edit rng, ["\n", "\n", " \n", "\r\n"]),
    frames,
  }
}

fn any_row(atom: Int, path: [Int], low: Int, high: Int, edit rng: Rng) -> Row {
  var row = Row { atom, words: ["", "", ""], images: [0; 3] }
  for axis, length in path {
    position = low + length.floor_mod(high - low)
    row.images[axis] = length.floor_div(high - low)
    if rng.chance(0.02) {
      row.images[axis] = pick(edit rng, [-64, 63, 64, -999, 9999, -(1 << 31)])
    }

    row.words[axis] = match rng.below(80) {
      0 => decimal.text_of(position)
      1 => "{position}e-9"
      2 => decimal.text_of(pick(edit rng, [low, low - 1, high, high - 1]))
      3 => decimal.text_of(position / 100_000 * 100_000 + (rng.below(13) - 6) * (high - low))
      4 => "{position / grid.one}"
      5 => decimal.text_of(position / 500_000 * 500_000)
      else => decimal.text_of(position / 100_000 * 100_000)
    }
  }

  row
}

// The same run, with its walls and the atoms that are on them written as LAMMPS writes walls.
pub fn Run.with_long_walls(self) -> Run {
  var run = Run { ..self, has_long_walls: true }
  for edit frame in run.frames {
    for wall in [frame.low, frame.high] {
      for edit row in frame.rows {
        for edit word in row.words {
          if word == decimal.text_of(wall) { word = long_text(float_of(wall)) }
        }
      }
    }
  }

  run
}

pub fn float_of(length: Int) -> F64 { F64.from_decimal(length, -grid.places) }

// A number as LAMMPS writes a wall, with 17 digits.
pub fn long_text(number: F64) -> Text {
  if number == 0.0 { return "0.0000000000000000e+00" }
  fixed = number.abs().to_fixed(50).replace(".", "")
  exponent = fixed.size - fixed.bytes.skip(0, "0") - 51
  digits = number.abs().to_fixed(16 - exponent).replace(".", "").last_bytes(17)
  "{if number < 0.0 { "-" } else { "" }}{digits[..1]}.{digits[1..]}"
    + "e{if exponent < 0 { "-" } else { "+" }}{exponent.abs().zero_pad(2)}"
}

expect [31.1, -12.344, 0.07].map(number => long_text(number))
  == ["3.1100000000000001e+01", "-1.2343999999999999e+01", "7.0000000000000007e-02"]

pub fn Run.atom_count(self) -> Int { @frames[0].rows.size }
pub fn Run.molecule_of(self, atom: Int) -> Int { atom / @molecule_size + 1 }
fn Run.id_of(self, atom: Int) -> Int { @first_id + atom * @id_spacing }

fn Run.bonds(self) -> List<Bond> {
  List.filled_by(@atom_count(), atom => atom).filter_map(atom => {
    position = atom % @molecule_size
    if position == 0 { return none }
    Bond { first: u32(if @is_chain { atom - 1 } else { atom - position }), second: u32(atom) }
  })
}

pub fn Run.bonds_text(self) -> Text {
  "{@bonds().size} bonds\n\nBonds\n\n"
    + @bonds().map(bond => "1 1 {@id_of(bond.first)} {@id_of(bond.second)}\n").join("")
}

pub fn Run.frame(self, time: Int) -> Text { @frame_text(time, @frames[time].rows, @line_end) }
pub fn Run.text(self) -> Text { List.filled_by(@frames.size, time => @frame(time)).join("") }

pub fn Run.job(self, start: Int, end: Int) -> Text {
  List.filled_by(end - start, i => @frame(start + i)).join("")
}

// What should come back for one frame, with just the atoms of a molecule if there is one.
pub fn Run.restored(self, time: Int, molecule: Int? = none) -> Text {
  axis = @axis(time)
  var rows =
    @frames[time].rows.filter(row => molecule is none or @molecule_of(row.atom) == molecule)
  for edit row in rows {
    for edit word in row.words {
      snapped = axis.snap(@length_of(word, time))
      word = decimal.text_of(axis.restore(snapped) else panic("it's in range"))
    }
  }

  @frame_text(time, rows, "\n")
}

// A coordinate with more than nine places stands for a wall, if they're the same float.
fn Run.length_of(self, word: Str, time: Int) -> Int {
  written = decimal.parse(word) else panic("it's a number")
  for wall in [@frames[time].low, @frames[time].high] {
    if written.floor != written.ceiling and word.to_float() == float_of(wall) { return wall }
  }

  written.floor
}

fn Run.axis(self, time: Int) -> Axis {
  Axis.of(@frames[time].low, @frames[time].high, @step) else panic("the box fits the grid")
}

fn preamble(time: Int) -> Text { "ITEM: TIMESTEP\n{50 * time}\n" }

fn Run.box_text(self, time: Int) -> Text {
  walls = [@frames[time].low, @frames[time].high].map(wall => {
    if @has_long_walls { long_text(float_of(wall)) } else { decimal.text_of(wall) }
  })

  "ITEM: BOX BOUNDS pp pp pp\n" + "{walls.join(" ")}\n".repeat(3)
}

fn Run.frame_text(self, time: Int, rows: [Row], line_end: Str) -> Text {
  "{preamble(time)}ITEM: NUMBER OF ATOMS\n{rows.size}\n{@box_text(time)}"
    + "ITEM: ATOMS {@columns.join(" ")}\n"
    + rows.map(row => @columns.map(name => @word(row, name)).join(" ") + line_end).join("")
}

fn Run.word(self, row: Row, column: Str) -> Text {
  for axis, letter in ["x", "y", "z"] {
    if column.trim_suffix("u") == letter { return row.words[axis] }
    if column == "i{letter}" { return "{row.images[axis]}" }
  }

  @label(row.atom, column) else panic("it's neither of the others")
}

fn Run.label(self, atom: Int, column: Str) -> Text? {
  match column {
    "id" => "{@id_of(atom)}"
    "mol" => "{@molecule_of(atom)}"
    "type" => ["O", "H", "-0.5", "é"][atom % 4]
    "note" => "n".repeat(1 + atom % 70)
    else => none
  }
}

// The frames that `--every` keeps.
pub fn Run.kept_times(self, stride: Int) -> List<Int> {
  var times = List<Int>()
  for time in 0..@frames.size by stride { times.push(time) }
  times
}

// The archive, byte for byte.
pub fn Run.archive(self, stretch_size: Int, stride: Int = 1) -> List<u8> {
  molecules = List.filled_by(@atom_count(), atom => @molecule_of(atom))
  bundles = layout.plan(molecules, @bonds()).bundles
  var file: List<u8> = ['P', 'T', 'Q', 1], index = List<u8>()
  put(add_section(@manifest(molecules, bundles), edit file), edit index)
  for times in @kept_times(stride).chunks(stretch_size) {
    sizes = bundles.map(bundle => add_section(@chunk(bundle, times), edit file))
    directory_size = add_section(@directory(times, sizes), edit file)
    for number in [times.size, sizes.sum(), directory_size] { put(number, edit index) }
  }

  kept = @kept_times(stride)
  gap_count = kept.count(time => time + 1 < @frames.size and not kept.has(time + 1))
  if gap_count > 0 and not @columns.has("ix") and not @columns.has("xu") {
    for number in [0, gap_count] { put(number, edit index) }
  }

  index_size = add_section(index, edit file)
  file.put_le64(u64(index_size))
  file
}

fn put(number: Int, edit output: List<u8>) { leb128.put(edit output, u64(number)) }

fn add_section(contents: [u8], edit file: List<u8>) -> Int {
  checksum = crc.crc32c(u32(file.size), contents)
  file.extend(contents)
  file.put_le32(checksum)
  contents.size + 4
}

fn Run.manifest(self, molecules: [Int], bundles: [Bundle]) -> List<u8> {
  labels = List.filled_by(@atom_count(), atom => {
    @columns.filter_map(name => @label(atom, name)).join(" ") + " "
  })

  var output = List<u8>()
  put(@step, edit output)
  cursor.put_length_prefixed(edit output, @columns.join(" "))
  cursor.put_length_prefixed(edit output, labels.join(""))
  output.append(changes(molecules, 1))
  output.append(changes(bundles.flat_map(bundle => bundle.atoms.map(atom => Int(atom))), 1))
  for bundle in bundles {
    output.push(u8(bundle.atoms.size))
    cursor.put_length_prefixed(edit output, bundle.partners)
  }

  output
}

fn Run.directory(self, times: [Int], chunk_sizes: [Int]) -> List<u8> {
  var output = List<u8>(), texts: [Text; 2] = ["", ""], walls = [0, 0]
  for time in times {
    for i, text in [preamble(time), @box_text(time)] {
      front = text.bytes.common_prefix(texts[i]).size
      back = text.bytes[front..].common_suffix(texts[i].bytes[front..]).size
      for size in [front, back] { put(size, edit output) }
      cursor.put_length_prefixed(edit output, text.bytes[front..text.size - back])
      texts[i] = text
    }

    now: [Int; 2] = [@axis(time).low, @axis(time).width]
    for i in 0..6 { leb128.put_zigzag(edit output, now[i % 2] - walls[i % 2]) }
    walls = now
  }

  for size in chunk_sizes { put(size, edit output) }
  output
}

fn Run.chunk(self, bundle: Bundle, times: [Int]) -> List<u8> {
  var cells = List<List<Int>>(), counts = List<Int>()
  var boxes = List<Int>(), images = List<Int>(), row_shifts = List<Int>()
  for time in times {
    rows = @frames[time].rows
    row_numbers = Map.of_pairs(List.filled_by(rows.size, number => (rows[number].atom, number)))
    own = bundle.atoms.map(atom => row_numbers.get(Int(atom)) else panic("every atom has a row"))
    for axis in 0..3 {
      snapped = own.map(number => @axis(time).snap(@length_of(rows[number].words[axis], time)))
      cells.push(snapped.map(coordinate => Int(coordinate.cell)))
      counts.push(@axis(time).cell_count)
      boxes.append(snapped.map(coordinate => coordinate.box))
      images.append(own.map(number => @image(rows[number].atom, number, time, axis)))
    }

    row_shifts.append(own.map(number => number - rows[number].atom))
  }

  (size, free_count) = (bundle.atoms.size, bundle.atoms.size - bundle.partners.size)
  var output = group(cells, counts, 0, free_count, [])
  if free_count < size {
    output.append(group(cells, counts, free_count, size, bundle.partners))
  }

  concat([output, changes(boxes, 3 * size), changes(images, 3 * size), changes(row_shifts, size)])
}

// An atom's image flag, which is counted if the dump has just x, y and z.
fn Run.image(self, atom: Int, row: Int, time: Int, axis: Int) -> Int {
  now = @frames[time].rows[row]
  if @columns.has("ix") { return now.images[axis] }
  if time == 0 or @columns.has("xu") { return 0 }
  last_row = @frames[time - 1].rows.find_where(other => other.atom == atom) else panic("it's there")
  var before = @length_of(@frames[time - 1].rows[last_row].words[axis], time - 1)
  if @seams.has(time) {
    before = @axis(time - 1).restore(@axis(time - 1).snap(before)) else panic("it's in range")
  }

  jump = before - @length_of(now.words[axis], time)
  width = @axis(time).width
  @image(atom, last_row, time - 1, axis)
    + if 2 * jump.abs() <= width { 0 } else { (2 * jump + width).floor_div(2 * width) }
}

// The group start..end of some atoms. `cells` has a row of them for each axis of each frame.
pub fn group(cells: [List<Int>], counts: [Int], start: Int, end: Int, partners: [u8]) -> List<u8> {
  choices = List.filled_by(if partners.is_empty() { 2 } else { 4 }, predictor => {
    var codes = List<u32>()
    for row, count in counts {
      for atom in start..end {
        partner = Int(partners.get(atom - start) else 0)
        last = cell_at(cells, row - 3, atom)
        var guess = match predictor {
          0 => last
          1 => if row < 6 { last } else { 2 * last - cells[row - 6][atom] }
          2 => last + cells[row][partner] - cell_at(cells, row - 3, partner)
          else => cells[row][partner]
        }

        if guess < -count { guess = 0 }
        if guess >= 2 * count { guess = count - 1 }
        ahead = (cells[row][atom] - guess).floor_mod(count)
        codes.push(u32(if 2 * ahead < count { 2 * ahead } else { 2 * (count - ahead) - 1 }))
      }
    }

    concat([[u8(predictor)], packed(codes)])
  })

  choices.min_by(bytes => bytes.size) else panic("there are two or four")
}

fn cell_at(cells: [List<Int>], row: Int, atom: Int) -> Int {
  if row < 0 { 0 } else { cells[row][atom] }
}

pub fn changes(table: [Int], row_size: Int) -> List<u8> {
  var skips = List<u32>(), codes = List<u64>(), next = 0
  for at, value in table {
    above = if at < row_size { 0 } else { table[at - row_size] }
    if value == above { continue }
    skips.push(u32(at - next))
    codes.push(leb128.zigzag(value -% above))
    next = at + 1
  }

  var output = List<u8>()
  put(skips.size, edit output)
  lows = codes.map(code => u32.wrap(code))
  concat([output, packed(skips), packed(lows), packed(codes.map(code => u32(code >> 32)))])
}

// Follows the format one bit at a time.
pub fn packed(codes: [u32]) -> List<u8> {
  var output = List<u8>()
  for block in codes.chunks(32) {
    var width = 0
    while block.any(code => Int(code) >= 1 << width) { width += 1 }
    output.push(u8(width))
    for bit in 0..block.size * width {
      if bit % 8 == 0 { output.push(0) }
      output[output.size - 1] |= u8((block[bit / width] >> (bit % width)) & 1) << (bit % 8)
    }
  }

  output
}
