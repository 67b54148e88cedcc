// These tests run the real main on a simulated machine.
import file_changes
import server/scenarios { CommandResult, check_all_or_nothing, read_file, read_file_bytes }
import server/scenarios { run_command, write_file }
import ./end_to_end/harness { bytes_of, file_names, finish, refusal, start_waiting, with_tool }
import ./end_to_end/samples { Few, drift, frame_text, next_job, sample, snapped_frames }

test "a dump comes back snapped to the grid" with scenarios {
  with_tool(() => {
    expect run_command("unpack a") == CommandResult { stdout: snapped_frames.join("") }
    expect run_command("pack - -o b --grid 1e-2", input: sample) == CommandResult {}
    expect run_command("unpack b -o out") == CommandResult {}
    expect read_file("out") == sample
  })
}

test "a column that changes has to be dropped" with scenarios {
  with_tool(() => {
    input =
      frame_text(0, ["1 1 2 3 0.5"], "id x y z vx") + frame_text(1, ["1 1 2 3 0.6"], "id x y z vx")
    expect run_command("pack - -o b --grid 1", input: input)
      == refusal(1, "frame 2, row 1: vx has changed since the first frame (--drop leaves it out)")
    expect run_command("pack - -o b --grid 1 --drop vx", input: input) == CommandResult {}
    expect run_command("unpack b").stdout
      == frame_text(0, ["1 1 2 3"], "id x y z") + frame_text(1, ["1 1 2 3"], "id x y z")
  })
}

test "a frame is written in its own order, without the dropped columns" with scenarios {
  with_tool(() => {
    input = frame_text(0, ["7 O 0.5 2.25 4.9 0 0 -1", "3 H 1.5e0 2 0.1 0 4 0"])
      + frame_text(1, ["3 H 1.50 -1e-1 1 0 12 0", "7 O 2 2 2 0 0 -3"])
    expect run_command("pack - -o b --grid 0.001 --drop type", input: input) == CommandResult {}
    expect run_command("unpack b --frame 2").stdout
      == frame_text(1, ["3 1.5 -0.1 1 0 12 0", "7 2 2 2 0 0 -3"], "id x y z ix iy iz")
    expect run_command("unpack b --frame 2 --molecule 2").stdout
      == frame_text(1, ["3 1.5 -0.1 1 0 12 0"], "id x y z ix iy iz")
  })
}

test "a refused command leaves every file as it was" with scenarios {
  with_tool(() => {
    before = bytes_of("a")
    expect run_command("pack - -o a --grid 1", input: sample[..sample.size - 1])
      == refusal(1, "frame 3: its last line is cut short")
    expect run_command("pack - -o a --grid 1")
      == refusal(1, "frame 1: this isn't a LAMMPS text dump")
    expect run_command("unpack in -o a")
      == refusal(1, "this isn't an archive that this version of ptq can read")
    expect run_command("pack in -o ./in --grid 1") == refusal(2, "--out is one of the inputs")
    expect run_command("unpack a -o a") == refusal(2, "--out is one of the inputs")
    expect run_command("pack x -o a --grid 1") == refusal(3, "\"x\": no such file or folder")
    for step in ["0", "-1", "1e-9", "0.0000000101", "1001", "fine"] {
      expect run_command("pack in -o a --grid={step}").exit_code == 2
    }

    expect bytes_of("a") == before and read_file("in") == sample
  })
}

test "whatever fails, the output is the old file or the new one" with scenarios {
  set_time_limit(120s)
  command =
    each("pack in -o a --grid 0.01", "unpack a -o in", "append a next", "append a redone --restart")
  with_tool(() => {
    write_file("redone", snapped_frames[2] + next_job)
    write_file("next", next_job)
    check_all_or_nothing(command)
  })
}

test "Ctrl-C leaves no unfinished archive behind" with scenarios {
  command = each("pack - -o a --grid 0.1", "append a -")
  with_tool(() => {
    (names, before) = (file_names(), bytes_of("a"))
    process = scenarios.start_command(command)
    process.type_text(next_job)
    expect scenarios.becomes_true(1s, () => file_names() != names)
    process.signal(:int)
    expect process.wait_for_exit(1s) == 130 and process.stderr() == ""
    expect file_names() == names and bytes_of("a") == before
  })
}

test "each frame can be had by itself" with scenarios {
  with_tool(() => {
    for i, expected in snapped_frames {
      expect run_command("unpack a --frame {i + 1}") == CommandResult { stdout: expected }
    }

    for number in [0, 4] {
      expect run_command("unpack a --frame {number}")
        == refusal(2, "there's no frame {number}, since they go from 1 to 3")
    }
  })
}

test "frames may have no atoms" with scenarios {
  with_tool(() => {
    input = frame_text(0, []).repeat(2)
    expect run_command("pack - -o a --grid 1", input: input) == CommandResult {}
    expect run_command("unpack a").stdout == input
    expect run_command("info a").stdout.contains("frames: 2\natoms: 0\nmolecules: 0\ngroups")
    next = frame_text(1, [])
    expect run_command("append a -", input: next) == CommandResult {}
    expect run_command("unpack a").stdout == input + next
  })
}

test "appends to one archive take turns" with scenarios {
  with_tool(() => {
    write_file("next", next_job)
    write_file("later", frame_text(50, ["5 O 0.4 1 0 1 0 0", "2 H 9.6 1 0 0 0 3"]))
    scenarios.check_concurrent("append a next", "append a later")
  })
}

test "an archive on a disk with no flock can be added to" with scenarios {
  with_tool(() => {
    scenarios.main_host().edit_disk(disk => { disk.has_flock = false })
    expect run_command("append a -", input: next_job) == CommandResult {}
    expect run_command("unpack a").stdout == snapped_frames.join("") + next_job
  })
}

const replaced = "the archive was replaced, changed or removed meanwhile, so nothing was appended"

test "an append leaves alone an archive that was packed while it ran" with scenarios {
  with_tool(() => {
    appending = start_waiting("append a -")
    expect run_command("pack - -o a --grid 0.1", input: drift(0, 3)) == CommandResult {}
    expect finish(appending, next_job) == refusal(1, replaced)
    expect run_command("unpack a").stdout == drift(0, 3)
  })
}

test "an append beside any command that replaces its archive is as if they took turns"
    with scenarios {
  set_time_limit(120s)
  other = each("pack in -o a --grid 0.01", "unpack b -o a")
  with_tool(() => {
    write_file("next", next_job)
    write_file("b", bytes_of("a"))
    (first, second) = each(("append a next", other), (other, "append a next"))
    scenarios.check_concurrent(first, second, busy: ["meanwhile"])
  })
}

// What a program that takes no locks does to the archive `a`, with another archive, `b`.
type Meddling = mv | cp | rm

fn meddle(how: Meddling) {
  scenarios.main_host()
    .run_function(
      () => {
        match how {
          :mv => io.rename("b", "a")
          :cp => file_changes.create("a").add(io.read("b"))
          :rm => io.remove("a")
        }
      } catch _ {
        panic("the disk works")
      }
    )
}

test "no append touches a name that has changed, whether it's at work or waiting for its turn"
    with scenarios {
  (how, count) = (each(Meddling.all), each(1..=3))
  with_tool(() => {
    // The dump could follow this archive too.
    expect run_command("pack in -o b --grid 0.01") == CommandResult {}
    var names = file_names()
    appends = List.filled_by(count, _ => start_waiting("append a - --restart"))
    meddle(how)
    after = read_file_bytes("a")
    for process in appends { expect finish(process, next_job) == refusal(1, replaced) }
    names.retain(name => not (how == :mv and name == "b") and not (how == :rm and name == "a"))
    expect read_file_bytes("a") == after and file_names() == names
  })
}

test "appends that have waited each go on from the one before" with scenarios {
  with_tool(() => {
    write_file("next", next_job)
    first = start_waiting("append a -")
    others = List.filled_by(3, _ => start_waiting("append a next --restart"))
    between = frame_text(25, ["5 O 0.1 1 0 1 0 0", "2 H 9.3 1.1 -0.2 0 0 3"])
    expect finish(first, between) == CommandResult {}
    for process in others { expect process.wait_for_exit(5s) == 0 }
    expect run_command("unpack a").stdout == snapped_frames.join("") + between + next_job
  })
}

fn kill(process: scenarios.HostProcess) {
  process.signal(:kill)
  expect process.wait_for_exit(1s) == 137
}

test "the next pack removes the hidden file of a killed one that had overlapped another"
    with scenarios {
  with_tool(() => {
    (names, command) = (file_names(), "pack - -o a --grid 0.1")
    (first, later) = (start_waiting(command), start_waiting(command))
    expect finish(first, sample) == CommandResult {}
    kill(later)
    expect file_names().size == names.size + 1
    expect run_command(command, input: sample) == CommandResult {} and file_names() == names
  })
}

type Fate = finishes | is_killed | goes_on

test "whatever became of the runs before it, a save leaves just the files of those that go on" (
  fates: [Fate; 5],
  choice: Few,
) with scenarios {
  set_time_limit(120s)
  command = ["pack in -o a --grid 0.1", "append a next", "unpack b -o a"][choice - 1]
  with_tool(() => {
    write_file("next", next_job)
    write_file("b", bytes_of("a"))
    names = file_names()
    runs = fates.map(fate => (fate, start_waiting("pack - -o a --grid 0.1")))
    for (fate, process) in runs {
      if fate == :finishes { expect finish(process, sample) == CommandResult {} }
      if fate == :is_killed { kill(process) }
    }

    expect run_command(command) == CommandResult {}
    expect file_names().size == names.size + fates.count(fate => fate == :goes_on)
    for (fate, process) in runs {
      if fate == :goes_on { expect finish(process, sample) == CommandResult {} }
    }

    expect file_names() == names
  })
}

test "a pack never loses its hidden file to another, whenever that one starts" with scenarios {
  with_tool(() => scenarios.check_concurrent("pack in -o a --grid 1", "pack in -o a --grid 0.01"))
}
