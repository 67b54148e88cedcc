// What a run that fails, is stopped or is killed leaves on the disk.

import server/scenarios { CommandResult, check_all_or_nothing, run_command, write_file }
import ./harness { bytes_of, file_names, finish, start_waiting, with_tool }
import ./samples { Few, next_job, sample, snapped_frames }

test "whatever fails, the output is the old file or the new one" with scenarios {
  set_time_limit(120s)
  command =
    each("pack in -o a --grid 0.01", "unpack a -o in", "append a next", "append a redone --restart")
  with_tool(() => {
    write_file("redone", snapped_frames[2] + next_job)
    write_file("next", next_job)
    check_all_or_nothing(command)
  })
}

test "Ctrl-C leaves no unfinished archive behind" with scenarios {
  command = each("pack - -o a --grid 0.1", "append a -")
  with_tool(() => {
    (names, before) = (file_names(), bytes_of("a"))
    process = scenarios.start_command(command)
    process.type_text(next_job)
    expect scenarios.becomes_true(1s, () => file_names() != names)
    process.signal(:int)
    expect process.wait_for_exit(1s) == 130 and process.stderr() == ""
    expect file_names() == names and bytes_of("a") == before
  })
}

fn kill(process: scenarios.HostProcess) {
  process.signal(:kill)
  expect process.wait_for_exit(1s) == 137
}

test "the next pack removes the hidden file of a killed one that had overlapped another"
    with scenarios {
  with_tool(() => {
    (names, command) = (file_names(), "pack - -o a --grid 0.1")
    (first, later) = (start_waiting(command), start_waiting(command))
    expect finish(first, sample) == CommandResult {}
    kill(later)
    expect file_names().size == names.size + 1
    expect run_command(command, input: sample) == CommandResult {} and file_names() == names
  })
}

type Fate = finishes | is_killed | goes_on

test "whatever became of the runs before it, a save leaves just the files of those that go on" (
  fates: [Fate; 5],
  choice: Few,
) with scenarios {
  set_time_limit(120s)
  command = ["pack in -o a --grid 0.1", "append a next", "unpack b -o a"][choice - 1]
  with_tool(() => {
    write_file("next", next_job)
    write_file("b", bytes_of("a"))
    names = file_names()
    runs = fates.map(fate => (fate, start_waiting("pack - -o a --grid 0.1")))
    for (fate, process) in runs {
      if fate == :finishes { expect finish(process, sample) == CommandResult {} }
      if fate == :is_killed { kill(process) }
    }

    expect run_command(command) == CommandResult {}
    expect file_names().size == names.size + fates.count(fate => fate == :goes_on)
    for (fate, process) in runs {
      if fate == :goes_on { expect finish(process, sample) == CommandResult {} }
    }

    expect file_names() == names
  })
}

test "a pack never loses its hidden file to another, whenever that one starts" with scenarios {
  with_tool(() => scenarios.check_concurrent("pack in -o a --grid 1", "pack in -o a --grid 0.01"))
}
