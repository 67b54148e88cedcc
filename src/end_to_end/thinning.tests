// `pack --every`, and appending to what it made.

import codec
import server/scenarios { CommandResult, run_command, write_file }
import ./harness { bytes_of, expect_append_refused, refusal, with_machine, with_tool }
import ./samples { Few, FrameCount, drift, drift_dump, frame_text, frequent, job_frame, narrow }
import ./samples { next_job, path_text, wider_cube }

test "--every keeps frames by their place in the dump, and numbers them from 1" with scenarios {
  first = job_frame(50, ["1 1 1 1 5 5", "2 2 2 2 4.5 5"])
  third = job_frame(150, ["2 2 2 2 4.3 5", "1 1 1 1.6 5 5"])
  fourth = job_frame(225, ["1 1 1 1.9 5 5", "2 2 2 2 4.2 5"], box: wider_cube)
  fifth = job_frame(300, ["1 1 1 2.1 5 5", "2 2 2 2 4 5"], box: wider_cube)
  sixth = job_frame(400, ["1 1 1 2.5 5 5", "2 2 2 2 3.7 5"], box: wider_cube)
  choices: List<(Int, List<Text>)> = [
    (2, [first, third, fifth]),
    (3, [first, fourth]),
    (5, [first, sixth]),
    (6, [first]),
    (1_000_000_000, [first]),
  ]
  with_tool(() => {
    write_file("in", frequent)
    for (stride, kept) in choices {
      expect run_command("pack in -o a --grid 0.1 --every {stride} --stretch 2") == CommandResult {}
      expect run_command("unpack a") == CommandResult { stdout: kept.join("") }
      expect run_command("info a").stdout.contains("\nframes: {kept.size}\n")
      for i, frame in kept {
        expect run_command("unpack a --frame {i + 1}").stdout == frame
      }
    }
  })
}

test "--every takes a whole number from 1 to a billion, and only for pack" with scenarios {
  with_tool(() => {
    before = bytes_of("a")
    write_file("next", next_job)
    for stride in ["0", "-1", "1000000001", "18446744073709551618", "1.5", "1e3", "ten", ""] {
      refused = run_command("pack in -o a --grid 0.1 --every {stride}")
      expect refused.exit_code == 2 and refused.stderr.lines()[0].contains("--every")
    }

    for command in ["append a next", "unpack a", "info a"] {
      unknown = run_command("{command} --zzzzz 2").stderr
      expect run_command("{command} --every 2")
        == CommandResult { exit_code: 2, stderr: unknown.replace("zzzzz", "every") }
    }

    expect bytes_of("a") == before
    expect run_command("pack --help").stdout.contains("--every N")
  })
}

test "--every 1 changes nothing" with scenarios {
  with_tool(() => {
    expect run_command("pack in -o b --grid 0.1 --stretch 2 --every 1") == CommandResult {}
    expect bytes_of("b") == bytes_of("a")
  })
}

test "a fault in a frame that would be skipped is refused, by its number in the dump"
    with scenarios {
  (from, to, message) = each(
    ("4.18", "oops", "frame 4, row 2: y isn't a number between -1e9 and 1e9"),
    ("2 2 2 2 4.18", "1 1 1 2 4.18", "frame 4, row 2: atom 1 is listed twice"),
    ("2 2 2 2 4.18 5\n", "", "frame 4: it ends after 1 atom"),
    (
      "1 2.48",
      "2 2.48",
      "frame 6, row 1: type has changed since the first frame (--drop leaves it out)",
    ),
    ("3.74 5\n", "3.", "frame 6: its last line is cut short"),
  )
  with_tool(() => {
    before = bytes_of("a")
    write_file("in", frequent.replace(from, to))
    for stride in [1, 2, 1_000_000_000] {
      expect run_command("pack in -o a --grid 0.1 --every {stride}") == refusal(1, message)
    }

    expect bytes_of("a") == before
  })
}

test "too many crossings are refused in a frame that would be skipped" with scenarios {
  with_tool(() => {
    input = path_text(["1 0 0 0", "1 9e8 0 0", "1 0 0 0"], "id x y z", narrow)
    expect run_command("pack - -o a --grid 0.1 --every 2", input: input)
      == refusal(1, "frame 2: an atom has crossed more often than 32 bits can count")
  })
}

// From the two frames that are kept, it would seem that x hadn't crossed, and that y had.
test "crossings are counted through the frames that are skipped" with scenarios {
  with_tool(() => {
    input = path_text(["1 1 1 0 0.1", "1 5 4 0 0.2", "1 9 7 0 0.3", "1 3 9 0 0.4"], "id x y z vx")
    expect run_command("pack - -o a --grid 1 --every 3 --drop vx", input: input) == CommandResult {}
    columns = "id x y z ix iy iz"
    expect run_command("unpack a --images").stdout
      == frame_text(0, ["1 1 1 0 0 0 0"], columns) + frame_text(3, ["1 3 9 0 1 0 0"], columns)
  })
}

fn after_gap(frame: Int) -> CommandResult {
  refusal(
    1,
    "--every skipped what came after the archive's frame {frame},"
      + " so crossings can't be counted on from there",
  )
}

test "an append can't go on from a frame if --every skipped the next" with scenarios {
  with_tool(() => {
    expect run_command("pack - -o a --grid 0.1 --every 5", input: drift(0, 10)) == CommandResult {}
    expect_append_refused("a -", drift(10, 11), after_gap(2))
    expect_append_refused("a - --restart", drift(5, 11), after_gap(1))

    // It would be no help to advise --restart.
    expect_append_refused("a -", drift(5, 11), after_gap(2))

    expect run_command("pack - -o a --grid 0.1 --every 5", input: drift(0, 11)) == CommandResult {}
    expect run_command("append a -", input: drift(11, 16)) == CommandResult {}
    expect_append_refused("a - --restart", drift(5, 17), after_gap(1))
    expect run_command("unpack a --images").stdout
      == drift_dump([0, 5, 10, 11, 12, 13, 14, 15], true)
  })
}

// A job that redoes some of the time steps before it, and then goes further.
data Job { redone: Few?, added: Few, stretch_size: Few }

test "however a thinned run goes on, its crossings are the true ones" (
  frame_count: FrameCount,
  stride: Few,
  stretch_size: Few,
  is_cut: Bool,
  jobs: [Job; 4],
) with scenarios {
  set_time_limit(120s)
  with_machine(
    () => for has_flags in [false, true] {
      var steps = List.filled_by(frame_count, step => step)
      write_file("in", drift_dump(steps, has_flags) + if is_cut { "ITEM: TIMESTEP\n" } else { "" })
      options = "--grid 0.1 --salvage --every {stride} --stretch {stretch_size}"
      expect run_command("pack in -o a {options}").exit_code == 0
      skipped = steps.filter(step => step % stride != 0)
      steps.retain(step => not skipped.has(step))

      var end: Int = frame_count
      for job in jobs {
        start = max(1, end - (job.redone else 0))
        staying = steps.filter(step => step < start)
        added = List.filled_by(end + job.added - start, i => start + i)
        restart = if job.redone is none { "" } else { " --restart" }
        (arguments, input) =
          ("a - --stretch {job.stretch_size}{restart}", drift_dump(added, has_flags))
        if not has_flags and skipped.has(staying[staying.size - 1] + 1) {
          expect_append_refused(arguments, input, after_gap(staying.size))
        } else {
          expect run_command("append {arguments}", input: input) == CommandResult {}
          (steps, end) = (staying + added, end + job.added)
        }

        expect run_command("unpack a --images").stdout == drift_dump(steps, true)
      }
    }
  )
}

// This was packed from drift(0, 10) with --every 5, when archives didn't record their gaps.
const older_thinned_archive = """
  UFRRAYDC1y8NaWQgdHlwZSB4IHkgegQxIDEgAQACAgAAAQAgkAv0AAcUMhkAAAAAAQIDAgIAAOiZTkYAABFJVEVN
  OiBUSU1FU1RFUAowCgAAKUlURU06IEJPWCBCT1VORFMgcHAgcHAgcHAKMCAxMAowIDEwCjAgMTAKAICQ38BKAICQ
  38BKAICQ38BKDwEBNSkAAAAAAAAAABRQqPFVIwIUZHaznDEIAAAAAAAAAA==
  """

// The atom crosses again after the last frame that's kept, and that isn't seen. README.md gives
// this limit.
test "an append to an older archive goes on from the last frame that --every kept" with scenarios {
  with_tool(() => {
    write_file("a", codec.from_base64(older_thinned_archive) else panic("it's base64"))
    expect run_command("append a -", input: drift(10, 11)) == CommandResult {}
    expect run_command("unpack a --images").stdout
      == drift_dump([0, 5, 10], true).replace(" 2 0 0", " 1 0 0")
  })
}
