// Crossings that a dump shows, and those that ptq has to count.

import server/scenarios { CommandResult, run_command, write_file }
import ./harness { refusal, with_tool }
import ./samples { Bounds, frame_text, narrow, path_text, slab, snapped_frames }

// The last jump along x is just over half of the box, and is exactly half once it's snapped.
test "crossings are counted before snapping, if the dump has no image flags" with scenarios {
  with_tool(() => {
    input =
      path_text(["1 9 1 4", "1 1 9 -4", "1 5 5 0", "1 9.02 1 4", "1 3.99 9 4"], "id x y z", slab)
    expect run_command("pack - -o a --grid 0.1 --stretch 2", input: input) == CommandResult {}
    expect run_command("unpack a").stdout == input.replace("9.02", "9").replace("3.99", "4")

    rows = [
      "1 9 1 4 0 0 0", "1 1 9 -4 1 -1 0", "1 5 5 0 1 -1 0", "1 9 1 4 1 -1 0", "1 4 9 4 2 -2 0",
    ]
    expect run_command("unpack a --images").stdout == path_text(rows, "id x y z ix iy iz", slab)
  })
}

test "a box that's marked p p p wraps around" with scenarios {
  with_tool(() => {
    input = path_text(["1 9 1 4", "1 1 9 -4"], "id x y z", Bounds { boundaries: "p p p" })
    expect run_command("pack - -o a --grid 0.1", input: input) == CommandResult {}
    expect run_command("unpack a --images").stdout.lines().last() == "1 1 9 -4 1 -1 1"
  })
}

test "a dump that has its own crossings keeps them" with scenarios {
  with_tool(() => {
    expect run_command("unpack a --images").stdout == snapped_frames.join("")
    input = path_text(["1 29.99 -0.01 5", "1 -999999999.99 30.01 999999999.99"], "id xu yu zu")
    expect run_command("pack - -o a --grid 0.1", input: input) == CommandResult {}
    expect run_command("unpack a --images").stdout
      == path_text(["1 29.95 -0.05 5", "1 -1000000000 30 1000000000"], "id xu yu zu")
  })
}

test "a dump with both kinds of coordinate can keep the ones that have its crossings"
    with scenarios {
  with_tool(() => {
    write_file("in", path_text(["1 1 1 1 21 1 1", "1 2 1 1 32 1 1"], "id x y z xu yu zu"))
    expect run_command("pack in -o a --grid 1 --drop x --drop y --drop z") == CommandResult {}
    expect run_command("unpack a --images").stdout
      == path_text(["1 21 1 1", "1 32 1 1"], "id xu yu zu")

    advice = "to keep the crossings, --drop each of x, y and z"
    expect run_command("pack in -o a --grid 1")
      == refusal(1, "frame 2, row 1: xu has changed since the first frame ({advice})")
  })
}

test "unwrapped coordinates that were kept stay in their copies of the box" with scenarios {
  box = Bounds { walls: ["0 10", "0 10", "-5 5"] }
  with_tool(() => {
    columns = "id x y z xu yu zu"
    input = frame_text(0, ["1 9.04 1 0 19.04 1 0"], columns, box)
      + frame_text(10, ["1 9.98 9.74 0 39.98 -0.26 0"], columns, box)
    write_file("in", input)
    expect run_command("pack in -o a --grid 0.1 --drop x --drop y --drop z") == CommandResult {}
    expect run_command("unpack a --images").stdout
      == frame_text(0, ["1 19 1 0"], "id xu yu zu", box)
        + frame_text(10, ["1 39.95 -0.3 0"], "id xu yu zu", box)
  })
}

test "more crossings than can be counted are refused" with scenarios {
  with_tool(() => {
    input = path_text(["1 0 0 0", "1 9e8 0 0"], "id x y z", narrow)
    expect run_command("pack - -o a --grid 0.1", input: input)
      == refusal(1, "frame 2: an atom has crossed more often than 32 bits can count")
  })
}
