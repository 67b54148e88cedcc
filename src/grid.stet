// Snaps coordinates to a grid in a wraparound box, and restores them.
//
// Lengths are whole numbers of billionths, so all of this is exact. The grid's points are the
// multiples of its step. Each coordinate is snapped by itself, so errors can't add up over a run.

must not panic

// How many decimal places a Length has, and the Length of 1.0.
pub const places = 9
pub const one = 1_000_000_000

// Numbers in a dump have to be below this. A Length has room for snapping to round them up.
pub const input_limit = one * one

pub type Length = Int where -(1 << 60) <= it <= 1 << 60

// Half of a step is a whole Length, so the edges between cells are too.
pub type Step = Int where 10 <= it <= 1000 * one and it % 10 == 0

// Predictors add two cells in 32 bits.
pub const max_cells = 1 << 30

pub type Cell = i32 where 0 <= it < max_cells
pub type CellCount = i32 where 1 <= it <= max_cells

// One direction of one frame's box, which has the coordinates in low..low + width. Copies of the
// box repeat on both sides of it, and are numbered from 0 for the box itself.
pub type Axis {
  pub readonly low: Length,
  pub readonly width: Length,
  pub readonly step: Step,
  pub readonly cell_count: CellCount,
  first_point: Length,  // The grid point nearest to `low`, which saves a division for each atom.
} where step <= width
  claim (@cell_count - 2) * @step < @width <= (@cell_count - 1) * @step
  claim @first_point == nearest_point(@low, @step)

// A snapped coordinate: the copy of the box that it's in, and its grid point, counted from the one
// that's nearest to that copy's low wall.
pub data Snapped { box: Int, cell: Cell }

// Returns none if the box is narrower than a step, or has too many steps across it.
pub fn Axis.of(low: Length, high: Length, step: Step) -> Axis? {
  claim (result is not none) == (step <= high - low <= min((max_cells - 1) * step, 1 << 60))
  claim if result is some(axis) {
    axis.low == low and axis.low + axis.width == high and axis.step == step
  }

  width = try Length.of(high - low)
  if width < step or width.ceil_div(step) >= max_cells { return none }
  cell_count = i32(width.ceil_div(step) + 1)
  Axis { low, width, step, cell_count, first_point: nearest_point(low, step) }
}

// A tie goes to the higher point.
inline fn nearest_point(position: Int, step: Step) -> Int {
  require -(1 << 62) <= position <= 1 << 62
  claim result * step - step / 2 <= position < result * step + step / 2

  (position + step / 2).floor_div(step)
}

pub inline fn Axis.snap(self, position: Length) -> Snapped {
  claim is_in_box(self, result.box, position)
  claim result.cell < @cell_count
  claim result.cell
    == nearest_point(position, @step) - nearest_point(@low + result.box * @width, @step)

  point = nearest_point(position, @step)
  if @low <= position < @low + @width { return Snapped { box: 0, cell: i32(point - @first_point) } }

  box = (position - @low).floor_div(@width)
  Snapped { box, cell: i32(point - nearest_point(@low + box * @width, @step)) }
}

pub inline fn Axis.has_wall_at(self, position: Int) -> Bool {
  position == @low or position == @low + @width
}

// Returns the next Length, to stand for a number that's between the two. There's none if that would
// take the number into the next cell.
pub fn Axis.round_up(self, position: Length) -> Length? {
  claim if result is some(next) and @restore(@snap(next)) is some(restored) {
    next == position + 1 and 2 * (restored - position) <= @step and 2 * (next - restored) <= @step
  }

  next = try Length.of(position + 1)
  if nearest_point(next, @step) == nearest_point(position, @step) { next } else { none }
}

// Where cell 0 begins in a copy of the box. It's at or before the wall.
pub fn Axis.first_edge(self, box: Int) -> Int {
  require -3 <= box <= 3
  claim -(1 << 62) - @step <= result <= 1 << 62
  claim every position: Length {
    snapped = @snap(position)
    if snapped.box == box {
      snapped.cell * @step <= position - result < (snapped.cell + 1) * @step
    }
  }

  nearest_point(@low + box * @width, @step) * @step - @step / 2
}

// Returns none if that's too far away to be a Length, which only a damaged archive asks for.
pub inline fn Axis.restore(self, snapped: Snapped) -> Length? {
  var wall: Int = @low, first_point: Int = @first_point
  if snapped.box != 0 {
    offset = try snapped.box.checked_mul(@width)
    if not (-(1 << 61) - (1 << 60) <= offset <= 1 << 61) { return none }
    wall += offset
    first_point = nearest_point(wall, @step)
  }

  point = try (first_point + snapped.cell).checked_mul(@step)

  // Where a wall runs through a cell, its grid point may be on the other side from the atom. The
  // cell's edge is as near, and doesn't make it look as if the atom had crossed.
  if point < wall { return Length.of(point + @step / 2) }
  if point >= wall + @width { return Length.of(point - @step / 2) }
  Length.of(point)
}

// Every cell can be restored in the copies of the box that are at most this far from the box
// itself.
pub fn Axis.safe_distance(self) -> Int {
  claim every snapped: Snapped {
    if -result <= snapped.box <= result and snapped.cell < @cell_count {
      @restore(snapped) is not none
    }
  }

  ((1 << 60) - @low.abs()) / @width - 4
}

pub spec fn is_in_box(axis: Axis, box: Int, position: Int) -> Bool {
  axis.low + box * axis.width <= position < axis.low + (box + 1) * axis.width
}

// A number with more than nine places is cut to the Length below it, so the number itself is
// somewhere in position..position + 1. The bound holds for all of that range.
pub proof fn comes_back_within_half_a_step(axis: Axis, position: Length) {
  require -input_limit <= position <= input_limit
  claim axis.restore(axis.snap(position)) is some(restored)
    and 2 * (restored - position) <= axis.step
    and 2 * (position + 1 - restored) <= axis.step
}

pub proof fn never_passes_through_a_wall(axis: Axis, position: Length, box: Int) {
  require is_in_box(axis, box, position)
  claim if axis.restore(axis.snap(position)) is some(restored) { is_in_box(axis, box, restored) }
}

pub proof fn a_grid_point_stays_put(axis: Axis, position: Length) {
  require position % axis.step == 0
  claim axis.restore(axis.snap(position)) == position
}

// The grid points in the box itself have one cell after another.
pub proof fn points_are_in_order(axis: Axis, first: Int, point: Int) {
  require point * axis.step <= input_limit
  require first <= point, axis.low <= first * axis.step, point * axis.step < axis.low + axis.width

  spec cell = axis.snap(first * axis.step).cell + (point - first)
  claim cell < axis.cell_count
    and axis.restore(Snapped { box: 0, cell: i32(cell) }) == point * axis.step

  prove axis.snap(point * axis.step).cell == cell
}
