import random

// A bundle's cells, with a row for each of `cell_counts`.
type Tracks { atom_count: u8, cell_counts: List<CellCount>, cells: List<Cell> }

fn Tracks.new(atom_count: u8, take cell_counts: List<CellCount>) -> Tracks {
  cells = List<Cell>.filled(cell_counts.size * atom_count + row_room, 0)
  Tracks { atom_count, cell_counts, cells }
}

fn Tracks.row_start(self, row: Int) -> Int { row * @atom_count }

// Makes tracks in a box of 10,000 cells, with the atoms at `cell(frame, atom)` on every axis.
fn tracks_of(atom_count: u8, frame_count: Size, cell: fn(Int, Int) -> Int) -> Tracks {
  var tracks = Tracks.new(atom_count, List<CellCount>.filled(3 * frame_count, 10_000))
  for row in 0..3 * frame_count {
    for atom in 0..Int(atom_count) {
      tracks.cells[tracks.row_start(row) + atom] = i32(cell(row / 3, atom).floor_mod(10_000))
    }
  }

  tracks
}

// Writes the groups and reads them back. Returns the last one's predictor and size.
fn round_trip(tracks: Tracks, list: [Group]) -> (Predictor, Int) {
  frame_count = tracks.cell_counts.size / 3
  groups = Groups { free: list[0], bonded: list.get(1) else Group { start: list[0].size, size: 0 } }
  output = groups.write(tracks.cells, tracks.cell_counts)
  var input = cursor.new(output), last_input = cursor.new(output)
  codes = groups.read(edit input, tracks.cell_counts, frame_count)
  expect input.is_at_end()
  if list.size > 1 {
    _ = read_group(edit last_input, groups.free, tracks.cell_counts, 0)
  }

  last = ((codes.bonded else codes.free).predictor, last_input.remaining())

  var recent = Recent.new()
  for time in 0..frame_count {
    recent.advance_all(time, codes, tracks.cell_counts[3 * time..][..3])
    for axis in 0..3 {
      expect recent.row(time, axis)[..tracks.atom_count]
        == tracks.cells[tracks.row_start(3 * time + axis)..][..tracks.atom_count]
    }
  }

  last
}

const alone = [Group { start: 0, size: 32 }]

const chain = [
  Group { start: 0, size: 1 },
  Group { start: 1, size: 31, partners: List.filled_by(31, i => u8(i)) },
]

fn noise(seed: Int, range: Int) -> Int {
  var generator = random.new(u64(seed))
  generator.below(range)
}

test "each kind of motion gets the predictor that suits it" {
  shaking = tracks_of(32, 20, (frame, atom) => noise(atom, 10_000) + noise(frame * 99 + atom, 60))
  flying = tracks_of(32, 20, (frame, atom) => noise(atom, 10_000) + frame * noise(atom + 99, 900))
  carried = tracks_of(32, 20, (frame, atom) => noise(frame, 10_000) + noise(atom + 99, 300))
  tumbling = tracks_of(32, 20, (frame, atom) => noise(frame, 10_000) + noise(frame * 99 + atom, 60))

  expect round_trip(shaking, chain).0 == :last_position
  expect round_trip(flying, chain).0 == :steady_motion
  expect round_trip(carried, chain).0 == :partner_motion
  expect round_trip(tumbling, chain).0 == :partner_position
  expect round_trip(carried, alone).0 is :last_position | :steady_motion
}

test "steady motion through the walls leaves no remainder" {
  speed = each(3777, -3777)
  short = round_trip(tracks_of(32, 2, (frame, atom) => atom + frame * speed), alone)
  long = round_trip(tracks_of(32, 50, (frame, atom) => atom + frame * speed), alone)

  // All that's added is the width of each block, which is 0.
  expect long == (:steady_motion, short.1 + 48 * 3)
}

test "a remainder goes the short way around the box" {
  expect [5, 4, 6, 0, 9].map(cell => to_code(i32(cell), 5, 10)) == [0, 1, 2, 9, 8]
  expect to_code(0, 9, 10) == 2 and to_code(9, 0, 10) == 1
}

// Works out a group's size from the words of the format, with none of the code's arithmetic.
fn plain_size(predictor: Predictor, tracks: Tracks, group: Group) -> Int {
  var codes = List<Int>()
  for row, count in tracks.cell_counts {
    for i in 0..Int(group.size) {
      (atom, partner) = (Int(group.start) + i, Int(group.partners.get(i) else 0))
      last = tracks.plain_cell(row - 3, atom)
      var guess = match predictor {
        :last_position => last
        :steady_motion => if row < 6 { last } else { 2 * last - tracks.plain_cell(row - 6, atom) }
        :partner_motion =>
          last + tracks.plain_cell(row, partner) - tracks.plain_cell(row - 3, partner)
        :partner_position => tracks.plain_cell(row, partner)
      }

      if guess < -count { guess = 0 }
      if guess >= 2 * Int(count) { guess = Int(count) - 1 }
      ahead = (tracks.plain_cell(row, atom) - guess).floor_mod(count)
      codes.push(if 2 * ahead < count { 2 * ahead } else { 2 * (count - ahead) - 1 })
    }
  }

  1 + codes.chunks(32).list().sum(block => {
    1 + (block.size * u64(block.max() else 0).bit_width()).ceil_div(8)
  })
}

fn Tracks.plain_cell(self, row: Int, atom: Int) -> Int {
  if row < 0 { 0 } else { @cells[@row_start(row) + atom] }
}

type AtomCount = u8 where 2 <= it <= 40
type Bits = Int where 0 <= it <= 30

// The box changes size from row to row, up to the largest that's allowed.
test "a group takes as few bytes as the best offered predictor, and comes back exactly" (
  atom_count: AtomCount,
  frames: List<(CellCount, CellCount, CellCount)>,
  spread: Bits,
  seed: u64,
) {
  var generator = random.new(seed)
  var tracks = Tracks.new(atom_count, frames.first_items(6).flat_map(((x, y, z)) => [x, y, z]))
  for row in 0..tracks.cell_counts.size {
    for atom in 0..Int(atom_count) {
      cell = generator.below(1 << spread) - (1 << spread) / 2 + row * atom
      tracks.cells[tracks.row_start(row) + atom] = i32(cell.floor_mod(tracks.cell_counts[row]))
    }
  }

  partners = List.filled_by(Int(atom_count) - 1, i => u8(generator.below(i + 1)))
  bonded = Group { start: 1, size: atom_count - 1, partners }
  expect round_trip(tracks, [Group { start: 0, size: 1 }, bonded]).1
    == Predictor.all.map(predictor => plain_size(predictor, tracks, bonded)).min()

  free = Group { start: 0, size: atom_count }
  expect round_trip(tracks, [free]).1
    == min(plain_size(:last_position, tracks, free), plain_size(:steady_motion, tracks, free))
}

// Small boxes that change size make sums that go round more than once, and last cells that are
// gone.
test "adding up remainders gives the cells that following each partner in turn does" (seed: u64) {
  var generator = random.new(seed), summed = Recent.new(), in_turn = Recent.new()
  (free, size) = (Group { start: 0, size: 2 }, 1 + generator.below(40))
  partners = List.filled_by(size, i => u8(max(i + 1 - generator.below(3), 0)))
  bonded = Group { start: 2, size: u8(size), partners }
  predictor: Predictor = if seed % 2 == 0 { :partner_motion } else { :partner_position }
  for time in 0..8 {
    counts = List<CellCount>.filled_by(3, _ => i32(60 - generator.below(1 + Int(seed % 50))))
    codes = List.filled_by(3 * 8 * size + lanes, _ => u32(generator.below(10)))
    summed.advance(:last_position, time, free, codes.repeat(2)[6 * time..], counts)
    in_turn.advance(:last_position, time, free, codes.repeat(2)[6 * time..], counts)
    summed.advance(predictor, time, bonded, codes[3 * time * size..], counts)
    in_turn.advance_in_turn(predictor, time, bonded, codes[3 * time * size..], counts)
    for axis in 0..3 {
      expect summed.row(time, axis)[..size + 2] == in_turn.row(time, axis)[..size + 2]
    }
  }
}

test "a predictor that isn't offered, or a code that's larger than the box, is refused" {
  bytes: List<u8> = each([2, 0], [4, 0], [0, 2, 3])
  var input = cursor.new(bytes)
  expect read_group(
    edit input,
    Group { start: 0, size: 1 },
    [3, 3, 3],
    each(0, 1),
  ) fails Malformed {}
}
