fn axis_of(low: Length, high: Length, step: Step) -> Axis {
  Axis.of(low, high, step) else panic("the test's box fits its grid")
}

fn Axis.round_trip(self, position: Length) -> Length? { @restore(@snap(position)) }

test "a coordinate goes to the nearest multiple of the step, and a tie goes up" {
  axis = axis_of(-1000, 1000, 100)
  expect [149, 150, -149, -150, -151].map(x => axis.round_trip(x)) == [100, 200, -100, -100, -200]
  expect axis.snap(-1000) == Snapped { box: 0, cell: 0 }
  expect axis.snap(4100) == Snapped { box: 2, cell: 11 }
}

test "an atom beside a wall stays on its side" {
  expect axis_of(0, 1000, 100).round_trip(999) == 950
  expect axis_of(0, 1000, 100).round_trip(1000) == 1000
  expect axis_of(0, 1000, 100).round_trip(-1) == -50
  expect axis_of(20, 1000, 100).round_trip(30) == 50
}

test "every position in and around small boxes" {
  for low in [-37, 0, 5] {
    for width in [10, 11, 19, 20, 25] {
      axis = axis_of(low, low + width, 10)
      for position in -100..100 {
        restored = axis.round_trip(position) else panic("it's in range")
        expect (restored - position).abs() <= 5
        expect (restored - low).floor_div(width) == (position - low).floor_div(width)
      }
    }
  }
}

test "a box has to be at least a step wide, and at most about a billion" {
  expect Axis.of(0, 9, 10) is none and Axis.of(10, 0, 10) is none
  expect axis_of(0, 10 * (max_cells - 1), 10).cell_count == max_cells
  expect Axis.of(0, 10 * (max_cells - 1) + 1, 10) is none
}

test "a copy of the box that's impossibly far away is refused" {
  expect axis_of(0, 1000, 10).restore(Snapped { box: each(1 << 52, -(1 << 62)), cell: 0 }) is none
}
