// These tests run the real main on a simulated machine.
import codec
import file_changes
import server/scenarios { CommandResult, check_all_or_nothing, read_file, read_file_bytes }
import server/scenarios { run_command, write_file }
import ./end_to_end/harness { bytes_of, expect_append_refused, file_names, finish, left_out }
import ./end_to_end/harness { refusal, start_waiting, unknown_time_step, with_machine, with_tool }
import ./end_to_end/samples { Few, FrameCount, drift, frame_text, job_at, job_frame, next_job }
import ./end_to_end/samples { older_archive, path_text, sample, slab, snapped_frames, wider_cube }

test "a dump comes back snapped to the grid" with scenarios {
  with_tool(() => {
    expect run_command("unpack a") == CommandResult { stdout: snapped_frames.join("") }
    expect run_command("pack - -o b --grid 1e-2", input: sample) == CommandResult {}
    expect run_command("unpack b -o out") == CommandResult {}
    expect read_file("out") == sample
  })
}

test "a column that changes has to be dropped" with scenarios {
  with_tool(() => {
    input =
      frame_text(0, ["1 1 2 3 0.5"], "id x y z vx") + frame_text(1, ["1 1 2 3 0.6"], "id x y z vx")
    expect run_command("pack - -o b --grid 1", input: input)
      == refusal(1, "frame 2, row 1: vx has changed since the first frame (--drop leaves it out)")
    expect run_command("pack - -o b --grid 1 --drop vx", input: input) == CommandResult {}
    expect run_command("unpack b").stdout
      == frame_text(0, ["1 1 2 3"], "id x y z") + frame_text(1, ["1 1 2 3"], "id x y z")
  })
}

test "a frame is written in its own order, without the dropped columns" with scenarios {
  with_tool(() => {
    input = frame_text(0, ["7 O 0.5 2.25 4.9 0 0 -1", "3 H 1.5e0 2 0.1 0 4 0"])
      + frame_text(1, ["3 H 1.50 -1e-1 1 0 12 0", "7 O 2 2 2 0 0 -3"])
    expect run_command("pack - -o b --grid 0.001 --drop type", input: input) == CommandResult {}
    expect run_command("unpack b --frame 2").stdout
      == frame_text(1, ["3 1.5 -0.1 1 0 12 0", "7 2 2 2 0 0 -3"], "id x y z ix iy iz")
    expect run_command("unpack b --frame 2 --molecule 2").stdout
      == frame_text(1, ["3 1.5 -0.1 1 0 12 0"], "id x y z ix iy iz")
  })
}

test "a refused command leaves every file as it was" with scenarios {
  with_tool(() => {
    before = bytes_of("a")
    expect run_command("pack - -o a --grid 1", input: sample[..sample.size - 1])
      == refusal(1, "frame 3: its last line is cut short")
    expect run_command("pack - -o a --grid 1")
      == refusal(1, "frame 1: this isn't a LAMMPS text dump")
    expect run_command("unpack in -o a")
      == refusal(1, "this isn't an archive that this version of ptq can read")
    expect run_command("pack in -o ./in --grid 1") == refusal(2, "--out is one of the inputs")
    expect run_command("unpack a -o a") == refusal(2, "--out is one of the inputs")
    expect run_command("pack x -o a --grid 1") == refusal(3, "\"x\": no such file or folder")
    for step in ["0", "-1", "1e-9", "0.0000000101", "1001", "fine"] {
      expect run_command("pack in -o a --grid={step}").exit_code == 2
    }

    expect bytes_of("a") == before and read_file("in") == sample
  })
}

test "whatever fails, the output is the old file or the new one" with scenarios {
  set_time_limit(120s)
  command =
    each("pack in -o a --grid 0.01", "unpack a -o in", "append a next", "append a redone --restart")
  with_tool(() => {
    write_file("redone", snapped_frames[2] + next_job)
    write_file("next", next_job)
    check_all_or_nothing(command)
  })
}

test "Ctrl-C leaves no unfinished archive behind" with scenarios {
  command = each("pack - -o a --grid 0.1", "append a -")
  with_tool(() => {
    (names, before) = (file_names(), bytes_of("a"))
    process = scenarios.start_command(command)
    process.type_text(next_job)
    expect scenarios.becomes_true(1s, () => file_names() != names)
    process.signal(:int)
    expect process.wait_for_exit(1s) == 130 and process.stderr() == ""
    expect file_names() == names and bytes_of("a") == before
  })
}

test "each frame can be had by itself" with scenarios {
  with_tool(() => {
    for i, expected in snapped_frames {
      expect run_command("unpack a --frame {i + 1}") == CommandResult { stdout: expected }
    }

    for number in [0, 4] {
      expect run_command("unpack a --frame {number}")
        == refusal(2, "there's no frame {number}, since they go from 1 to 3")
    }
  })
}

test "frames may have no atoms" with scenarios {
  with_tool(() => {
    input = frame_text(0, []).repeat(2)
    expect run_command("pack - -o a --grid 1", input: input) == CommandResult {}
    expect run_command("unpack a").stdout == input
    expect run_command("info a").stdout.contains("frames: 2\natoms: 0\nmolecules: 0\ngroups")
    next = frame_text(1, [])
    expect run_command("append a -", input: next) == CommandResult {}
    expect run_command("unpack a").stdout == input + next
  })
}

test "jobs may be stored with different stretches" with scenarios {
  (packed, appended) = (each(1, 2, 3, 9), each(1, 2, 4))
  with_tool(() => {
    expect run_command("pack in -o a --grid 0.1 --stretch {packed}") == CommandResult {}
    expect run_command("append a - --stretch {appended}", input: next_job) == CommandResult {}
    expect run_command("unpack a").stdout == snapped_frames.join("") + next_job
  })
}

// Along y, the last jump is just over half of the box, and is exactly half from the stored 9.
test "crossings go on from where the archive has the atom" with scenarios {
  stretch_size = each(1, 2, 3)
  with_tool(() => {
    input = path_text(["1 9 1 4", "1 1 9.02 -4"], "id x y z", slab)
    next = frame_text(2, ["1 4 4 4"], "id x y z", slab)
    expect run_command("pack - -o a --grid 0.1 --stretch {stretch_size}", input: input)
      == CommandResult {}
    expect run_command("append a - --stretch {stretch_size}", input: next) == CommandResult {}
    expect run_command("unpack a --images").stdout.lines().last() == "1 4 4 4 1 -1 0"
  })
}

test "a dump that can't follow the archive is refused" with scenarios {
  columns = "the columns differ from the archive's, which are id type x y z ix iy iz"
  overlap = "but the archive ends at 20 (--restart replaces the frames that were redone)"
  (from, to, message) = each(
    ("\n30\n", "\n20\n", "the dump begins at time step 20, {overlap}"),
    ("\n30\n", "\n-5\n", "the dump begins at time step -5, {overlap}"),
    ("\n30\n", "\n30.5\n", "frame 1: {unknown_time_step}"),
    ("TIMESTEP", "TIME", "frame 1: {unknown_time_step}"),
    ("x y z", "y x z", "frame 1: {columns}"),
    ("x y z", "xu yu zu", "frame 1: {columns}"),
    ("\n2\n", "\n3\n", "frame 1: it has 3 atoms, but the archive's first frame has 2"),
    ("5 O", "6 O", "frame 1, row 2: atom 6 isn't in the archive's first frame"),
    ("5 O", "2 H", "frame 1, row 2: atom 2 is listed twice"),
    (
      "5 O",
      "5 N",
      "frame 1, row 2: type has changed since the archive's first frame (--drop leaves it out)",
    ),
    ("9.5", "nan", "frame 2, row 2: x isn't a number between -1e9 and 1e9"),
    ("2 H 9.5 1 0 0 0 3\n", "", "frame 2: it ends after 1 atom"),
  )
  with_tool(() => expect_append_refused("a -", next_job.replace(from, to), refusal(1, message)))
}

test "append needs two different files, and the archive's last time step" with scenarios {
  with_tool(() => {
    expect_append_refused("a ./a", "", refusal(2, "the dump is the archive itself"))
    expect_append_refused("a x", "", refusal(3, "\"x\": no such file or folder"))
    expect_append_refused("x in", "", refusal(3, "\"x\": no such file or folder"))
    expect_append_refused(
      "in a",
      "",
      refusal(1, "this isn't an archive that this version of ptq can read"),
    )
    expect run_command("pack - -o a --grid 1", input: sample.replace("\n20\n", "\nlast\n"))
      == CommandResult {}
    expect_append_refused("a -", next_job, refusal(1, "the archive's frame 3: {unknown_time_step}"))
  })
}

test "each job drops its own columns, and the molecules stay the archive's" with scenarios {
  with_tool(() => {
    input = frame_text(0, ["8 O 1 1 1 1", "9 H 2 2 2 2"], "mol type id x y z")
    next = frame_text(1, ["0.5 H 2 ? 3 3 3", "0.6 O 1 ? 4 4 4"], "vx type id mol x y z")
    expect run_command("pack - -o a --grid 1 --drop mol", input: input) == CommandResult {}
    expect run_command("append a - --drop mol --drop vx", input: next) == CommandResult {}
    expect run_command("unpack a --frame 2 --molecule 9").stdout
      == frame_text(1, ["H 2 3 3 3"], "type id x y z")
  })
}

test "an older archive can be added to, and its frames give what they gave" with scenarios {
  with_tool(() => {
    write_file("b", codec.from_base64(older_archive) else panic("it's base64"))
    before = run_command("unpack b").stdout
    next = frame_text(1, ["2 1 2 3", "1 40 5 6"], "id xu yu zu")
    expect run_command("append b -", input: next) == CommandResult {}
    expect run_command("unpack b").stdout == before + next
  })
}

// `expected` is how many of the archive's frames stay, or else why the dump is refused.
type Restart = keeps(Size) | refused(Text)

test "a restart takes off the frames that were redone" with scenarios {
  stretch_size = each(1, 2, 32)
  (stored, added, expected) = each(
    ("0 10 20", "30", Restart.keeps(3)),
    ("0 10 20", "20", Restart.keeps(2)),
    ("0 10 20", "10 20", Restart.keeps(1)),
    ("0 10 20", "1 ? 25", Restart.keeps(1)),
    ("0 10 10 10", "10", Restart.keeps(1)),
    ("? 50 0 10 20", "5 20", Restart.keeps(3)),
    ("0 30 5", "20", Restart.keeps(3)),
    (
      "5 10",
      "5 10",
      Restart.refused("the dump begins at time step 5, so --restart would take off every frame"),
    ),
    (
      "5 10",
      "0 99",
      Restart.refused("the dump begins at time step 0, so --restart would take off every frame"),
    ),
    (
      "0 10 20",
      "10 19",
      Restart.refused("the dump ends at time step 19, which is before the archive's last, 20"),
    ),
    (
      "0 10 20",
      "30 15",
      Restart.refused("the dump ends at time step 15, which is before the archive's last, 20"),
    ),
    ("0 10 20", "30 ?", Restart.refused("frame 2: {unknown_time_step}")),
    ("0 ? 20", "20", Restart.refused("the archive's frame 2: {unknown_time_step}")),
  )
  with_tool(() => {
    expect run_command("pack - -o a --grid 1 --stretch {stretch_size}", input: job_at(stored, 1))
      == CommandResult {}
    match expected {
      :keeps(count) => {
        expect run_command("append a - --restart --stretch 2", input: job_at(added, 2))
          == CommandResult {}
        expect run_command("unpack a").stdout
          == job_at(stored.words().list()[..count].join(" "), 1) + job_at(added, 2)
      }
      :refused(message) =>
        expect_append_refused("a - --restart", job_at(added, 2), refusal(1, message))
    }
  })
}

test "a chain of killed jobs keeps its crossings" with scenarios {
  with_tool(() => {
    stale = job_frame(100, ["1 1 1 0.33 5 5", "2 2 2 2 0.21 5"])
      + job_frame(200, ["1 1 1 1.26 5 5", "2 2 2 2 9.84 5"])
    write_file(
      "job1",
      job_frame(0, ["1 1 1 9.04 5 5", "2 2 2 2 0.52 5"])
        + stale
        + job_frame(300, ["1 1 1 2.11 5 5", "2 2 2 2 9.37 5.2"]).trim_end(),
    )
    expect run_command("pack job1 -o a --grid 0.1 --salvage") == left_out(4)

    job2 = job_frame(200, ["2 2 2 2 0.08 5 0.1", "1 1 1 1.31 5 5 0.2"], "id mol type x y z vx")
      + job_frame(300, ["1 1 1 2.46 5 5 0.3", "2 2 2 2 9.97 5 0.4"], "id mol type x y z vx")
    expect run_command("append a - --drop vx", input: job2).stderr.contains("--restart")
    expect run_command("append a - --drop vx --restart", input: job2) == CommandResult {}
    expect run_command("append a - --restart", input: stale).exit_code == 1
    expect run_command("append a -", input: job_frame(400, [
      "1 1 1 3.5 5 5", "2 2 1 2 9.4 5",
    ])).exit_code == 1

    job3 = job_frame(400, ["2 2 2 2.15 9.42 5", "1 1 1 3.5 5 5"], box: wider_cube)
    expect run_command(
      "append a - --salvage",
      input: job3 + "ITEM: TIMESTEP\n500\nITEM: NUMBER OF AT",
    ) == left_out(2)

    columns = "id mol type x y z ix iy iz"
    expect run_command("unpack a --images").stdout
      == job_frame(0, ["1 1 1 9 5 5 0 0 0", "2 2 2 2 0.5 5 0 0 0"], columns)
        + job_frame(100, ["1 1 1 0.3 5 5 1 0 0", "2 2 2 2 0.2 5 0 0 0"], columns)
        + job_frame(200, ["2 2 2 2 0.1 5 0 0 0", "1 1 1 1.3 5 5 1 0 0"], columns)
        + job_frame(300, ["1 1 1 2.5 5 5 1 0 0", "2 2 2 2 9.95 5 0 -1 0"], columns)
        + job_frame(400, ["2 2 2 2.2 9.4 5 0 -1 0", "1 1 1 3.5 5 5 1 0 0"], columns, wider_cube)
    expect run_command("unpack a --frame 3 --molecule 2").stdout
      == job_frame(200, ["2 2 2 2 0.1 5"])
  })
}

test "appends to one archive take turns" with scenarios {
  with_tool(() => {
    write_file("next", next_job)
    write_file("later", frame_text(50, ["5 O 0.4 1 0 1 0 0", "2 H 9.6 1 0 0 0 3"]))
    scenarios.check_concurrent("append a next", "append a later")
  })
}

test "an archive on a disk with no flock can be added to" with scenarios {
  with_tool(() => {
    scenarios.main_host().edit_disk(disk => { disk.has_flock = false })
    expect run_command("append a -", input: next_job) == CommandResult {}
    expect run_command("unpack a").stdout == snapped_frames.join("") + next_job
  })
}

const replaced = "the archive was replaced, changed or removed meanwhile, so nothing was appended"

test "an append leaves alone an archive that was packed while it ran" with scenarios {
  with_tool(() => {
    appending = start_waiting("append a -")
    expect run_command("pack - -o a --grid 0.1", input: drift(0, 3)) == CommandResult {}
    expect finish(appending, next_job) == refusal(1, replaced)
    expect run_command("unpack a").stdout == drift(0, 3)
  })
}

test "an append beside any command that replaces its archive is as if they took turns"
    with scenarios {
  set_time_limit(120s)
  other = each("pack in -o a --grid 0.01", "unpack b -o a")
  with_tool(() => {
    write_file("next", next_job)
    write_file("b", bytes_of("a"))
    (first, second) = each(("append a next", other), (other, "append a next"))
    scenarios.check_concurrent(first, second, busy: ["meanwhile"])
  })
}

// What a program that takes no locks does to the archive `a`, with another archive, `b`.
type Meddling = mv | cp | rm

fn meddle(how: Meddling) {
  scenarios.main_host()
    .run_function(
      () => {
        match how {
          :mv => io.rename("b", "a")
          :cp => file_changes.create("a").add(io.read("b"))
          :rm => io.remove("a")
        }
      } catch _ {
        panic("the disk works")
      }
    )
}

test "no append touches a name that has changed, whether it's at work or waiting for its turn"
    with scenarios {
  (how, count) = (each(Meddling.all), each(1..=3))
  with_tool(() => {
    // The dump could follow this archive too.
    expect run_command("pack in -o b --grid 0.01") == CommandResult {}
    var names = file_names()
    appends = List.filled_by(count, _ => start_waiting("append a - --restart"))
    meddle(how)
    after = read_file_bytes("a")
    for process in appends { expect finish(process, next_job) == refusal(1, replaced) }
    names.retain(name => not (how == :mv and name == "b") and not (how == :rm and name == "a"))
    expect read_file_bytes("a") == after and file_names() == names
  })
}

test "appends that have waited each go on from the one before" with scenarios {
  with_tool(() => {
    write_file("next", next_job)
    first = start_waiting("append a -")
    others = List.filled_by(3, _ => start_waiting("append a next --restart"))
    between = frame_text(25, ["5 O 0.1 1 0 1 0 0", "2 H 9.3 1.1 -0.2 0 0 3"])
    expect finish(first, between) == CommandResult {}
    for process in others { expect process.wait_for_exit(5s) == 0 }
    expect run_command("unpack a").stdout == snapped_frames.join("") + between + next_job
  })
}

fn kill(process: scenarios.HostProcess) {
  process.signal(:kill)
  expect process.wait_for_exit(1s) == 137
}

test "the next pack removes the hidden file of a killed one that had overlapped another"
    with scenarios {
  with_tool(() => {
    (names, command) = (file_names(), "pack - -o a --grid 0.1")
    (first, later) = (start_waiting(command), start_waiting(command))
    expect finish(first, sample) == CommandResult {}
    kill(later)
    expect file_names().size == names.size + 1
    expect run_command(command, input: sample) == CommandResult {} and file_names() == names
  })
}

type Fate = finishes | is_killed | goes_on

test "whatever became of the runs before it, a save leaves just the files of those that go on" (
  fates: [Fate; 5],
  choice: Few,
) with scenarios {
  set_time_limit(120s)
  command = ["pack in -o a --grid 0.1", "append a next", "unpack b -o a"][choice - 1]
  with_tool(() => {
    write_file("next", next_job)
    write_file("b", bytes_of("a"))
    names = file_names()
    runs = fates.map(fate => (fate, start_waiting("pack - -o a --grid 0.1")))
    for (fate, process) in runs {
      if fate == :finishes { expect finish(process, sample) == CommandResult {} }
      if fate == :is_killed { kill(process) }
    }

    expect run_command(command) == CommandResult {}
    expect file_names().size == names.size + fates.count(fate => fate == :goes_on)
    for (fate, process) in runs {
      if fate == :goes_on { expect finish(process, sample) == CommandResult {} }
    }

    expect file_names() == names
  })
}

test "a pack never loses its hidden file to another, whenever that one starts" with scenarios {
  with_tool(() => scenarios.check_concurrent("pack in -o a --grid 1", "pack in -o a --grid 0.01"))
}

fn over_reset(from: Int, to: Int) -> CommandResult {
  refusal(
    1,
    "the archive's time step goes back from {from} to {to},"
      + " so --restart could take off frames that weren't redone",
  )
}

test "a restart can't reach back over a reset of the time step" with scenarios {
  with_tool(() => {
    stored = job_at("0 100 200 300 400 500 600 700 800 900 1000", 1) + job_at("100 200 300", 2)
    expect run_command("pack - -o a --grid 0.1 --stretch 4", input: stored) == CommandResult {}
    for added in ["100 200 300 400", "100", "100 2000", "0 2000"] {
      expect_append_refused("a - --restart", job_at(added, 3), over_reset(1000, 100))
    }
  })
}

test "whatever the time steps, a restart only takes off frames that never went back" (
  stored: [FrameCount; 7],
  stretch_size: Few,
) with scenarios {
  set_time_limit(120s)
  frames = stored.map(step => job_at("{step}", 1))
  with_machine(
    () => for first in 1..=8 {
      expect run_command(
        "pack - -o a --grid 1 --stretch {stretch_size}",
        input: job_at("0", 1) + frames.join(""),
      ) == CommandResult {}
      kept = (stored.find_last_where(step => step < first) else -1) + 1
      resets = List.filled_by(6, i => i).filter(i => i >= kept and stored[i] > stored[i + 1])
      added = job_at("{first} 9", 2)
      if resets.last() is some(i) {
        expect_append_refused("a - --restart", added, over_reset(stored[i], stored[i + 1]))
      } else {
        expect run_command("append a - --restart", input: added) == CommandResult {}
        expect run_command("unpack a").stdout == job_at("0", 1) + frames[..kept].join("") + added
      }
    }
  )
}
