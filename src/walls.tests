fn wall(word: Str) -> Wall { Wall.read(word) else panic("it's a number") }

test "the number that a wall stands for" {
  for (word, floor, ceiling) in [
    ("3.1100000000000001e+01", 31_100_000_000, 31_100_000_000),
    ("-1.2343999999999999e+01", -12_344_000_000, -12_344_000_000),
    ("9.9999999999999995e-08", 100, 100),
    ("-1e-2000000000", 0, 0),
    ("8.3979809569125372e+00", 8_397_980_956, 8_397_980_957),
    ("31.100000000000005", 31_100_000_000, 31_100_000_001),
    ("123456789.1234567891", 123_456_789_123_456_790, 123_456_789_123_456_790),
    ("123456789.1234567890", 123_456_789_123_456_789, 123_456_789_123_456_789),
  ] {
    expect wall(word).number == Bracket { floor, ceiling }
  }

  expect Wall.read("999999999.9999999999") is none and Wall.read("nan") is none
}

test "a wall may be written in any way that a number may" {
  word = each("", "+", "-")
    + each("0", "007", "5.", ".5", "0.{"0".repeat(900)}1", "1.{"9".repeat(900)}")
    + each("", "e0", "E+01", "e-0000000000000000000012", "e-2147483648")
  expect Wall.read(word) is not none
}

test "a wall that still has more than nine places is compared with an atom in its billionth" {
  axis = Axis.of(-grid.one, grid.one, 1000) else panic("it fits")
  walls = Walls { low: wall("-1.0000000005"), high: wall("0.9999999995") }
  for (word, position) in [
    ("-1.0000000006", -grid.one - 1),
    ("-1.000000000500000000000000001", -grid.one),
    ("-0.0100000000050e+02", -grid.one),
    ("-1.0000000004", -grid.one),
    ("9999999994E-10", grid.one - 1),
    (".999999999499999999999999999", grid.one),
    ("+0.9999999996", grid.one),
    ("0.999999999", grid.one - 1),
    ("0.9999999986", grid.one - 2),
  ] {
    expect walls.position_of(word, axis) == position
  }
}

test "the furthest that an atom can be from a wall and still be the same float" {
  (word, high) = ("599999999.9999999405", 600_000_000_000_000_059)
  axis = Axis.of(0, high, 1000 * grid.one) else panic("it fits")
  walls = Walls { low: wall("0"), high: wall(decimal.text_of(high)) }
  expect walls.are_near(high - 119) and walls.position_of(word, axis) == high
}
