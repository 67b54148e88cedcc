type Near = Int where -(1 << 47) < it < 1 << 47
type Tenth = Int where 1 <= it <= 100_000_000_000
type Cells = Int where 1 <= it < 4_000_000

test "a ruler snaps exactly as its axis does, even beside walls and ties" (
  low: Near,
  tenth: Tenth,
  cells: Cells,
  anywhere: Near,
) {
  step = 10 * tenth
  width = max(min(cells * step + anywhere.floor_mod(step), 1 << 45), step)
  axis = Axis.of(low, low + width, step) else panic("it fits the grid")
  ruler = Ruler.of(axis) else panic("it has few enough cells")
  for box in -4..=4 {
    wall = low + box * width
    inside = wall + anywhere.floor_mod(width)
    for middle in [wall, inside, inside.floor_div(step) * step + step / 2, anywhere] {
      for position in middle - 1..=middle + 1 {
        snapped = axis.snap(position)
        word = Coordinate { cell: snapped.cell, box: snapped.box }.word()
        var words = [u32(0); lot_size]
        _ = ruler.snap_all([position; lot_size], edit words)
        expect ruler.snap(position) == word and words[0] == word
      }
    }
  }
}
