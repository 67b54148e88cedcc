// Appends that run beside each other, or beside something else that changes their archive.

import file_changes
import io
import server/scenarios { CommandResult, read_file_bytes, run_command, write_file }
import ./harness { bytes_of, file_names, finish, refusal, start_waiting, with_tool }
import ./samples { drift, frame_text, next_job, snapped_frames }

test "appends to one archive take turns" with scenarios {
  with_tool(() => {
    write_file("next", next_job)
    write_file("later", frame_text(50, ["5 O 0.4 1 0 1 0 0", "2 H 9.6 1 0 0 0 3"]))
    scenarios.check_concurrent("append a next", "append a later")
  })
}

test "appends that have waited each go on from the one before" with scenarios {
  with_tool(() => {
    write_file("next", next_job)
    first = start_waiting("append a -")
    others = List.filled_by(3, _ => start_waiting("append a next --restart"))
    between = frame_text(25, ["5 O 0.1 1 0 1 0 0", "2 H 9.3 1.1 -0.2 0 0 3"])
    expect finish(first, between) == CommandResult {}
    for process in others { expect process.wait_for_exit(5s) == 0 }
    expect run_command("unpack a").stdout == snapped_frames.join("") + between + next_job
  })
}

test "an archive on a disk with no flock can be added to" with scenarios {
  with_tool(() => {
    scenarios.main_host().edit_disk(disk => { disk.has_flock = false })
    expect run_command("append a -", input: next_job) == CommandResult {}
    expect run_command("unpack a").stdout == snapped_frames.join("") + next_job
  })
}

const replaced = "the archive was replaced, changed or removed meanwhile, so nothing was appended"

test "an append leaves alone an archive that was packed while it ran" with scenarios {
  with_tool(() => {
    appending = start_waiting("append a -")
    expect run_command("pack - -o a --grid 0.1", input: drift(0, 3)) == CommandResult {}
    expect finish(appending, next_job) == refusal(1, replaced)
    expect run_command("unpack a").stdout == drift(0, 3)
  })
}

test "an append beside any command that replaces its archive is as if they took turns"
    with scenarios {
  set_time_limit(120s)
  other = each("pack in -o a --grid 0.01", "unpack b -o a")
  with_tool(() => {
    write_file("next", next_job)
    write_file("b", bytes_of("a"))
    (first, second) = each(("append a next", other), (other, "append a next"))
    scenarios.check_concurrent(first, second, busy: ["meanwhile"])
  })
}

// What a program that takes no locks does to the archive `a`, with another archive, `b`.
type Meddling = mv | cp | rm

fn meddle(how: Meddling) {
  scenarios.main_host()
    .run_function(
      () => {
        match how {
          :mv => io.rename("b", "a")
          :cp => file_changes.create("a").add(io.read("b"))
          :rm => io.remove("a")
        }
      } catch _ {
        panic("the disk works")
      }
    )
}

test "no append touches a name that has changed, whether it's at work or waiting for its turn"
    with scenarios {
  (how, count) = (each(Meddling.all), each(1..=3))
  with_tool(() => {
    // The dump could follow this archive too.
    expect run_command("pack in -o b --grid 0.01") == CommandResult {}
    var names = file_names()
    appends = List.filled_by(count, _ => start_waiting("append a - --restart"))
    meddle(how)
    after = read_file_bytes("a")
    for process in appends { expect finish(process, next_job) == refusal(1, replaced) }
    names.retain(name => not (how == :mv and name == "b") and not (how == :rm and name == "a"))
    expect read_file_bytes("a") == after and file_names() == names
  })
}
