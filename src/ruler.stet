// Snaps a lot of coordinates at once, as `Axis.snap` does. Vectors can't divide, so this
// multiplies.

import masks
import ./coordinates { Coordinate, box_bits, cell_limit, spilled }
import ./grid { Axis, Length, Step }
import ./numbers { lot_size }

type Shift = Int where 0 <= it <= 30

// Divides by `step`, if the answer is a cell that a word can hold. A number's highest 32 bits at
// most are multiplied by `reciprocal`, which gives the answer or one less.
type Divider { step: Step, shift: Shift, reciprocal: u32 }
  claim 10 * (1 << @shift) <= @step <= 1024 * (1 << @shift)
  claim @reciprocal * @step <= (1 << 35) * (1 << @shift) < (@reciprocal + 1) * @step

fn Divider.new(step: Step) -> Divider {
  claim result.step == step

  var shift: Shift = 0
  while step > 1024 << shift { shift += 1 }

  Divider { step, shift, reciprocal: u32((i128(1 << shift) * (1 << 35)) / step) }
}

inline fn Divider.divide(self, number: Int) -> u32 {
  claim if 0 <= number < cell_limit * @step { result * @step <= number < (result + 1) * @step }

  guess = u32.wrap((u64(u32.wrap(u64.wrap(number) >> @shift)) * u64(@reciprocal)) >> 35)
  guess +% u32(number -% Int(guess) *% @step >= @step)
}

// The copies -3 to 3 of an axis's box, which are those that a word can name.
// - `walls`: where each begins, and where the last one ends.
// - `edges`: where each one's first cell begins.
pub type Ruler { pub readonly axis: Axis, walls: [Int; 8], edges: [Int; 7], divider: Divider }
  claim @axis.cell_count <= cell_limit and @divider.step == @axis.step
  claim every i in 0..8 { @walls[i] == @axis.low + (i - 3) * @axis.width }
  claim every i in 0..7 { @edges[i] == @axis.first_edge(i - 3) }

// Returns none if the box has more cells than a word can count.
pub fn Ruler.of(axis: Axis) -> Ruler? {
  claim (result is none) == (axis.cell_count > cell_limit)
  claim if result is some(ruler) { ruler.axis == axis }

  if axis.cell_count > cell_limit { return none }
  var walls = [0; 8], edges = [0; 7]
  for i in 0..8 { walls[i] = axis.low + (i - 3) * axis.width }
  for i in 0..7 { edges[i] = axis.first_edge(i - 3) }
  Ruler { axis, walls, edges, divider: Divider.new(axis.step) }
}

// The word that the general parser would make for a position, with no image flag.
pub spec fn word_for(axis: Axis, position: Length) -> u32 {
  snapped = axis.snap(position)
  Coordinate { cell: snapped.cell, box: snapped.box }.word()
}

// So a coordinate that a ruler snaps keeps the grid's promises.
pub proof fn a_word_comes_back_within_half_a_step(axis: Axis, position: Length) {
  require -grid.input_limit <= position <= grid.input_limit, word_for(axis, position) != spilled

  spec stored = coordinates.from_word(word_for(axis, position))
  claim axis.restore(stored.snapped()) is some(restored)
    and 2 * (restored - position).abs() <= axis.step
    and grid.is_in_box(axis, stored.box, position)
    and grid.is_in_box(axis, stored.box, restored)

  // A word holds what the grid snaps to, so the grid's two theorems carry over.
  grid.comes_back_within_half_a_step(axis, position)
  grid.never_passes_through_a_wall(axis, position, axis.snap(position).box)
}

inline fn Ruler.snap(self, position: Length) -> u32 {
  claim result == word_for(@axis, position)

  var edge = @edges[0], box = -3
  for i in 1..7 {
    invariant -3 <= box <= i - 4 and edge == @edges[box + 3]
    invariant (box == -3 or @walls[box + 3] <= position)
      and (box == i - 4 or position < @walls[box + 4])

    is_past = position >= @walls[i]
    edge = if is_past { @edges[i] } else { edge }
    box += Int(is_past)
  }

  cell = @divider.divide(position -% edge)
  is_near = (position >= @walls[0]) & (position < @walls[7])
  spec snapped = @axis.snap(position)
  prove if is_near { snapped.box == box } else { not (-3 <= snapped.box <= 3) }
  proof if is_near { is_the_cell(self, position, box, cell) }
  if is_near { cell | box_bits(box) } else { spilled }
}

// The same, for the box itself.
inline fn Ruler.snap_inside(self, position: Length) -> u32 {
  claim if @walls[3] <= position < @walls[4] { result == word_for(@axis, position) }

  cell = @divider.divide(position -% @edges[3])
  proof if @walls[3] <= position < @walls[4] { is_the_cell(self, position, 0, cell) }
  cell
}

proof fn is_the_cell(ruler: Ruler, position: Length, box: Int, cell: u32) {
  require -3 <= box <= 3, ruler.axis.snap(position).box == box
  require cell == ruler.divider.divide(position -% ruler.edges[box + 3])
  claim ruler.axis.snap(position).cell == cell and cell < cell_limit

  (snapped, step) = (ruler.axis.snap(position), ruler.axis.step)
  offset = position - ruler.edges[box + 3]
  prove snapped.cell * step <= offset < (snapped.cell + 1) * step
  prove 0 <= offset < cell_limit * step
}

// Sets the words for some lengths, and returns the lines for which there's none.
pub simd fn Ruler.snap_all(self, lengths: [Length; lot_size], edit words: [u32; lot_size]) -> u64 {
  claim every i in 0..lot_size { words[i] == word_for(@axis, lengths[i]) }
  claim every i in 0..lot_size { has_bit(result, i) == (words[i] == spilled) }

  if masks.bitmask_x64(i => (lengths[i] < @walls[3]) | (lengths[i] >= @walls[4])) == 0 {
    for i in 0..lot_size { words[i] = @snap_inside(lengths[i]) }
  } else {
    for i in 0..lot_size { words[i] = @snap(lengths[i]) }
  }

  masks.bitmask_x64(i => words[i] == spilled)
}
