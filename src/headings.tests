test "an axis only has solid walls if its word says so, and an unknown word is refused" {
  word = "{each("p", "f", "s", "m", "P", "x", "0")}{each("", "p", "f", "s", "m", "P", "y", "ff")}"
  axis = each(0..3)
  words = List.filled_by(3, i => if i == axis { word } else { "pp" })
  found = some(periodic_axes("{box_title} {words.join(" ")}")[axis]) catch _ { none }
  expect found == match word {
    "p" | "pp" => some(true)
    "f" | "s" | "m" | "ff" | "fs" | "fm" | "sf" | "ss" | "sm" | "mf" | "ms" | "mm" => some(false)
    else => none
  }
}

test "a time step is a whole number that's alone in its item" {
  for (preamble, expected) in [
    ("ITEM: UNITS\nreal\nITEM: TIME\n5\nITEM: TIMESTEP \n 007\t\nITEM: NOTE\n8\n", some(7)),
    ("ITEM: TIMESTEP\n-3\n", some(-3)),
    ("ITEM: TIMESTEP\n9223372036854775807\n", some(Int.max_value())),
    ("ITEM: TIMESTEP\n9223372036854775808\n", none),
    ("ITEM: TIMESTEP\n1.0\n", none),
    ("ITEM: TIMESTEP\n1\n2\n", none),
    ("ITEM: TIMESTEP\nITEM: TIME\n5\n", none),
    ("ITEM: TIME\n5\n", none),
    ("", none),
  ] {
    expect time_step_in(preamble) == expected
  }
}
