// `append --restart`, which first takes off the frames that a job redid.

import server/scenarios { CommandResult, run_command, write_file }
import ./harness { expect_append_refused, left_out, refusal, unknown_time_step, with_machine }
import ./harness { with_tool }
import ./samples { Few, FrameCount, job_at, job_frame, wider_cube }

// `expected` is how many of the archive's frames stay, or else why the dump is refused.
type Restart = keeps(Size) | refused(Text)

test "a restart takes off the frames that were redone" with scenarios {
  stretch_size = each(1, 2, 32)
  (stored, added, expected) = each(
    ("0 10 20", "30", Restart.keeps(3)),
    ("0 10 20", "20", Restart.keeps(2)),
    ("0 10 20", "10 20", Restart.keeps(1)),
    ("0 10 20", "1 ? 25", Restart.keeps(1)),
    ("0 10 10 10", "10", Restart.keeps(1)),
    ("? 50 0 10 20", "5 20", Restart.keeps(3)),
    ("0 30 5", "20", Restart.keeps(3)),
    (
      "5 10",
      "5 10",
      Restart.refused("the dump begins at time step 5, so --restart would take off every frame"),
    ),
    (
      "5 10",
      "0 99",
      Restart.refused("the dump begins at time step 0, so --restart would take off every frame"),
    ),
    (
      "0 10 20",
      "10 19",
      Restart.refused("the dump ends at time step 19, which is before the archive's last, 20"),
    ),
    (
      "0 10 20",
      "30 15",
      Restart.refused("the dump ends at time step 15, which is before the archive's last, 20"),
    ),
    ("0 10 20", "30 ?", Restart.refused("frame 2: {unknown_time_step}")),
    ("0 ? 20", "20", Restart.refused("the archive's frame 2: {unknown_time_step}")),
  )
  with_tool(() => {
    expect run_command("pack - -o a --grid 1 --stretch {stretch_size}", input: job_at(stored, 1))
      == CommandResult {}
    match expected {
      :keeps(count) => {
        expect run_command("append a - --restart --stretch 2", input: job_at(added, 2))
          == CommandResult {}
        expect run_command("unpack a").stdout
          == job_at(stored.words().list()[..count].join(" "), 1) + job_at(added, 2)
      }
      :refused(message) =>
        expect_append_refused("a - --restart", job_at(added, 2), refusal(1, message))
    }
  })
}

test "a chain of killed jobs keeps its crossings" with scenarios {
  with_tool(() => {
    stale = job_frame(100, ["1 1 1 0.33 5 5", "2 2 2 2 0.21 5"])
      + job_frame(200, ["1 1 1 1.26 5 5", "2 2 2 2 9.84 5"])
    write_file(
      "job1",
      job_frame(0, ["1 1 1 9.04 5 5", "2 2 2 2 0.52 5"])
        + stale
        + job_frame(300, ["1 1 1 2.11 5 5", "2 2 2 2 9.37 5.2"]).trim_end(),
    )
    expect run_command("pack job1 -o a --grid 0.1 --salvage") == left_out(4)

    job2 = job_frame(200, ["2 2 2 2 0.08 5 0.1", "1 1 1 1.31 5 5 0.2"], "id mol type x y z vx")
      + job_frame(300, ["1 1 1 2.46 5 5 0.3", "2 2 2 2 9.97 5 0.4"], "id mol type x y z vx")
    expect run_command("append a - --drop vx", input: job2).stderr.contains("--restart")
    expect run_command("append a - --drop vx --restart", input: job2) == CommandResult {}
    expect run_command("append a - --restart", input: stale).exit_code == 1
    expect run_command("append a -", input: job_frame(400, [
      "1 1 1 3.5 5 5", "2 2 1 2 9.4 5",
    ])).exit_code == 1

    job3 = job_frame(400, ["2 2 2 2.15 9.42 5", "1 1 1 3.5 5 5"], box: wider_cube)
    expect run_command(
      "append a - --salvage",
      input: job3 + "ITEM: TIMESTEP\n500\nITEM: NUMBER OF AT",
    ) == left_out(2)

    columns = "id mol type x y z ix iy iz"
    expect run_command("unpack a --images").stdout
      == job_frame(0, ["1 1 1 9 5 5 0 0 0", "2 2 2 2 0.5 5 0 0 0"], columns)
        + job_frame(100, ["1 1 1 0.3 5 5 1 0 0", "2 2 2 2 0.2 5 0 0 0"], columns)
        + job_frame(200, ["2 2 2 2 0.1 5 0 0 0", "1 1 1 1.3 5 5 1 0 0"], columns)
        + job_frame(300, ["1 1 1 2.5 5 5 1 0 0", "2 2 2 2 9.95 5 0 -1 0"], columns)
        + job_frame(400, ["2 2 2 2.2 9.4 5 0 -1 0", "1 1 1 3.5 5 5 1 0 0"], columns, wider_cube)
    expect run_command("unpack a --frame 3 --molecule 2").stdout
      == job_frame(200, ["2 2 2 2 0.1 5"])
  })
}

fn over_reset(from: Int, to: Int) -> CommandResult {
  refusal(
    1,
    "the archive's time step goes back from {from} to {to},"
      + " so --restart could take off frames that weren't redone",
  )
}

test "a restart can't reach back over a reset of the time step" with scenarios {
  with_tool(() => {
    stored = job_at("0 100 200 300 400 500 600 700 800 900 1000", 1) + job_at("100 200 300", 2)
    expect run_command("pack - -o a --grid 0.1 --stretch 4", input: stored) == CommandResult {}
    for added in ["100 200 300 400", "100", "100 2000", "0 2000"] {
      expect_append_refused("a - --restart", job_at(added, 3), over_reset(1000, 100))
    }
  })
}

test "whatever the time steps, a restart only takes off frames that never went back" (
  stored: [FrameCount; 7],
  stretch_size: Few,
) with scenarios {
  set_time_limit(120s)
  frames = stored.map(step => job_at("{step}", 1))
  with_machine(
    () => for first in 1..=8 {
      expect run_command(
        "pack - -o a --grid 1 --stretch {stretch_size}",
        input: job_at("0", 1) + frames.join(""),
      ) == CommandResult {}
      kept = (stored.find_last_where(step => step < first) else -1) + 1
      resets = List.filled_by(6, i => i).filter(i => i >= kept and stored[i] > stored[i + 1])
      added = job_at("{first} 9", 2)
      if resets.last() is some(i) {
        expect_append_refused("a - --restart", added, over_reset(stored[i], stored[i + 1]))
      } else {
        expect run_command("append a - --restart", input: added) == CommandResult {}
        expect run_command("unpack a").stdout == job_at("0", 1) + frames[..kept].join("") + added
      }
    }
  )
}
