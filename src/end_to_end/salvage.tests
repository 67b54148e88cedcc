// Dumps that end partway through a frame. src/source.tests tries every place to cut one.

import server/scenarios { CommandResult, run_command }
import ./harness { bytes_of, expect_append_refused, left_out, refusal, with_tool }
import ./samples { frequent, job_frame, next_job, sample, snapped_frames, wider_cube }

test "a run that was restarted after dying within a heading is refused" with scenarios {
  with_tool(() => {
    input = sample + "ITEM: TIMESTEP\n30\nITEM: NUMBER OF ATOMS\n2\n" + sample
    expect run_command("pack - -o b --grid 0.1", input: input)
      == refusal(1, "frame 4: its heading runs into another")
  })
}

test "salvage says which frame it left out, and changes nothing for a whole dump" with scenarios {
  with_tool(() => {
    command = "pack - -o b --grid 0.1 --stretch 2 --salvage"
    expect run_command(command, input: sample) == CommandResult {}
      and bytes_of("b") == bytes_of("a")
    expect run_command(command, input: sample + "IT") == left_out(4)
      and bytes_of("b") == bytes_of("a")
    expect run_command(command, input: sample[..sample.size - 1]) == left_out(3)
    expect run_command(command, input: sample[..50])
      == refusal(1, "frame 1: its last line is cut short")
    expect run_command("unpack b").stdout == snapped_frames[..2].join("")
  })
}

test "salvage reports an unfinished frame, whether or not it would have been kept" with scenarios {
  with_tool(() => {
    (command, input) = ("pack - -o a --grid 0.1 --salvage", frequent.trim_suffix("74 5\n"))
    expect run_command("{command} --every 3", input: input) == left_out(6)
    expect run_command("unpack a --frame 2 --molecule 1").stdout
      == job_frame(225, ["1 1 1 1.9 5 5"], box: wider_cube)
    expect run_command("{command} --every 5", input: input) == left_out(6)
    expect run_command("unpack a").stdout == job_frame(50, ["1 1 1 1 5 5", "2 2 2 2 4.5 5"])
  })
}

test "append salvages as pack does" with scenarios {
  with_tool(() => {
    expect_append_refused(
      "a - --salvage",
      next_job[..next_job.size / 2 - 1],
      refusal(1, "frame 1: its last line is cut short"),
    )
    expect_append_refused(
      "a - --salvage",
      next_job[..next_job.size / 2 - 18],
      refusal(1, "frame 1: it ends after 1 atom"),
    )
    expect run_command("append a - --salvage", input: next_job + "ITEM: TIMES") == left_out(3)
    expect run_command("unpack a").stdout == snapped_frames.join("") + next_job
  })
}

test "a frame that's left out doesn't help a restart to catch up" with scenarios {
  with_tool(() => {
    expect_append_refused(
      "a - --restart --salvage",
      snapped_frames[1] + snapped_frames[2].trim_end(),
      refusal(1, "the dump ends at time step 10, which is before the archive's last, 20"),
    )
  })
}
