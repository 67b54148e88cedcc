// Adding a job to an archive.

import codec
import server/scenarios { CommandResult, run_command, write_file }
import ./harness { expect_append_refused, refusal, unknown_time_step, with_tool }
import ./samples { frame_text, next_job, older_archive, path_text, sample, slab, snapped_frames }

test "jobs may be stored with different stretches" with scenarios {
  (packed, appended) = (each(1, 2, 3, 9), each(1, 2, 4))
  with_tool(() => {
    expect run_command("pack in -o a --grid 0.1 --stretch {packed}") == CommandResult {}
    expect run_command("append a - --stretch {appended}", input: next_job) == CommandResult {}
    expect run_command("unpack a").stdout == snapped_frames.join("") + next_job
  })
}

// Along y, the last jump is just over half of the box, and is exactly half from the stored 9.
test "crossings go on from where the archive has the atom" with scenarios {
  stretch_size = each(1, 2, 3)
  with_tool(() => {
    input = path_text(["1 9 1 4", "1 1 9.02 -4"], "id x y z", slab)
    next = frame_text(2, ["1 4 4 4"], "id x y z", slab)
    expect run_command("pack - -o a --grid 0.1 --stretch {stretch_size}", input: input)
      == CommandResult {}
    expect run_command("append a - --stretch {stretch_size}", input: next) == CommandResult {}
    expect run_command("unpack a --images").stdout.lines().last() == "1 4 4 4 1 -1 0"
  })
}

test "a dump that can't follow the archive is refused" with scenarios {
  columns = "the columns differ from the archive's, which are id type x y z ix iy iz"
  overlap = "but the archive ends at 20 (--restart replaces the frames that were redone)"
  (from, to, message) = each(
    ("\n30\n", "\n20\n", "the dump begins at time step 20, {overlap}"),
    ("\n30\n", "\n-5\n", "the dump begins at time step -5, {overlap}"),
    ("\n30\n", "\n30.5\n", "frame 1: {unknown_time_step}"),
    ("TIMESTEP", "TIME", "frame 1: {unknown_time_step}"),
    ("x y z", "y x z", "frame 1: {columns}"),
    ("x y z", "xu yu zu", "frame 1: {columns}"),
    ("\n2\n", "\n3\n", "frame 1: it has 3 atoms, but the archive's first frame has 2"),
    ("5 O", "6 O", "frame 1, row 2: atom 6 isn't in the archive's first frame"),
    ("5 O", "2 H", "frame 1, row 2: atom 2 is listed twice"),
    (
      "5 O",
      "5 N",
      "frame 1, row 2: type has changed since the archive's first frame (--drop leaves it out)",
    ),
    ("9.5", "nan", "frame 2, row 2: x isn't a number between -1e9 and 1e9"),
    ("2 H 9.5 1 0 0 0 3\n", "", "frame 2: it ends after 1 atom"),
  )
  with_tool(() => expect_append_refused("a -", next_job.replace(from, to), refusal(1, message)))
}

test "append needs two different files, and the archive's last time step" with scenarios {
  with_tool(() => {
    expect_append_refused("a ./a", "", refusal(2, "the dump is the archive itself"))
    expect_append_refused("a x", "", refusal(3, "\"x\": no such file or folder"))
    expect_append_refused("x in", "", refusal(3, "\"x\": no such file or folder"))
    expect_append_refused(
      "in a",
      "",
      refusal(1, "this isn't an archive that this version of ptq can read"),
    )
    expect run_command("pack - -o a --grid 1", input: sample.replace("\n20\n", "\nlast\n"))
      == CommandResult {}
    expect_append_refused("a -", next_job, refusal(1, "the archive's frame 3: {unknown_time_step}"))
  })
}

test "each job drops its own columns, and the molecules stay the archive's" with scenarios {
  with_tool(() => {
    input = frame_text(0, ["8 O 1 1 1 1", "9 H 2 2 2 2"], "mol type id x y z")
    next = frame_text(1, ["0.5 H 2 ? 3 3 3", "0.6 O 1 ? 4 4 4"], "vx type id mol x y z")
    expect run_command("pack - -o a --grid 1 --drop mol", input: input) == CommandResult {}
    expect run_command("append a - --drop mol --drop vx", input: next) == CommandResult {}
    expect run_command("unpack a --frame 2 --molecule 9").stdout
      == frame_text(1, ["H 2 3 3 3"], "type id x y z")
  })
}

test "an older archive can be added to, and its frames give what they gave" with scenarios {
  with_tool(() => {
    write_file("b", codec.from_base64(older_archive) else panic("it's base64"))
    before = run_command("unpack b").stdout
    next = frame_text(1, ["2 1 2 3", "1 40 5 6"], "id xu yu zu")
    expect run_command("append b -", input: next) == CommandResult {}
    expect run_command("unpack b").stdout == before + next
  })
}
