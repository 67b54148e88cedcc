import ./end_to_end/samples { frame_text }

test "a frame ends where the next one begins" {
  first = frame_text(100, ["7 O 0.5 2.25 9.9 0 0 -1", "3 H 1.5e0 -2 0.1 0 4 0"])
  expect frame_size(first) is none
  expect frame_size(first + "ITEM: TIME\n") == first.size
}
