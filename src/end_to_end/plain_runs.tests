// Generated runs, whose archives and dumps have to be those of the slow version in src/plain.tests.

import random
import server/scenarios { CommandResult, read_file, run_command, write_file }
import ../decimal
import ../plain
import ../selection
import ./harness { bytes_of, left_out, with_machine }
import ./samples { FrameCount }

// Runs a test on a machine that has a run's bonds. The test gets the command that packs `in` as
// `a`, with those bonds and the run's grid.
fn with_run(run: plain.Run, stretch_size: Int, scene: fn(Str)) {
  with_machine(() => {
    write_file("bonds", run.bonds_text())
    scene("pack in -o a --grid {decimal.text_of(run.step)} --bonds bonds --stretch {stretch_size}")
  })
}

fn expect_plain_answers(run: plain.Run, stretch_size: Int) {
  with_run(run, stretch_size, packing => {
    write_file("in", run.text())
    expect run_command(packing) == CommandResult {}
    expect bytes_of("a") == run.archive(stretch_size)

    frames = List.filled_by(run.frames.size, time => run.restored(time))
    expect run_command("unpack a") == CommandResult { stdout: frames.join("") }
    expect run_command("unpack a -o out") == CommandResult {}
      and read_file("out") == frames.join("")
    for time, frame in frames {
      expect run_command("unpack a --frame {time + 1}").stdout == frame
    }

    molecule = run.molecule_of(run.atom_count() / 2)
    expect run_command("unpack a --molecule {molecule}").stdout
      == List.filled_by(frames.size, time => run.restored(time, molecule)).join("")
    expect run_command("info a").exit_code == 0
  })
}

test "any run gives the plain version's archive and dumps" (
  seed: u32,
  atoms: u8,
  frame_count: FrameCount,
  stretch_size: FrameCount,
) with scenarios {
  set_time_limit(120s)
  expect_plain_answers(plain.any_run(seed, Int(atoms) + 1, frame_count), stretch_size)
}

test "runs of several bundles give the plain version's archives and dumps" with scenarios {
  set_time_limit(120s)
  expect_plain_answers(plain.any_run(each(0..24), 300, 5), 4)
}

test "runs with long walls give the plain version's archives and dumps" (seed: u32) with scenarios {
  set_time_limit(120s)
  expect_plain_answers(plain.any_run(seed, 90, 3).with_long_walls(), 2)
}

test "a run that's thinned gives the plain version's archive and dump" (
  seed: u32,
  atoms: u8,
  stride: FrameCount,
  stretch_size: FrameCount,
) with scenarios {
  set_time_limit(120s)
  run = plain.any_run(seed, Int(atoms) + 1, 7)
  with_run(run, stretch_size, packing => {
    write_file("in", run.text())
    expect run_command("{packing} --every {stride}") == CommandResult {}
    expect bytes_of("a") == run.archive(stretch_size, stride)
    expect run_command("unpack a").stdout
      == run.kept_times(stride).map(time => run.restored(time)).join("")
  })
}

// A run of seven frames. `begins_job` says which of those after the first begin a new job.
fn run_of_jobs(seed: u32, atoms: u8, begins_job: [Bool; 6]) -> plain.Run {
  seams = List.filled_by(6, i => i + 1).filter(time => begins_job[time - 1])
  plain.Run { ..plain.any_run(seed, Int(atoms) + 1, 7), seams }
}

// Packs the first job, and appends each of the others.
fn expect_plain_archive(run: plain.Run, stretch_size: Int) {
  with_run(run, stretch_size, packing => {
    ends = run.seams + [run.frames.size]
    write_file("in", run.job(0, ends[0]))
    expect run_command(packing) == CommandResult {}
    for i, start in run.seams {
      write_file("in", run.job(start, ends[i + 1]))
      expect run_command("append a in --stretch {stretch_size}") == CommandResult {}
    }

    expect bytes_of("a") == run.archive(stretch_size)
  })
}

test "a run that's stored job by job gives the plain version's archive" (
  seed: u32,
  atoms: u8,
  begins_job: [Bool; 6],
  stretch_size: FrameCount,
) with scenarios {
  set_time_limit(120s)
  expect_plain_archive(run_of_jobs(seed, atoms, begins_job), stretch_size)
}

test "a run of several bands can be stored a frame at a time" with scenarios {
  set_time_limit(120s)
  run = plain.any_run(each(0..4), selection.band_room + 200, 4)
  expect_plain_archive(plain.Run { ..run, seams: [1, 2, 3] }, 3)
}

// Each job but the last is killed while it writes, and the next one begins at the seam. What the
// killed job wrote past that is another path, from a run with its frames in reverse.
test "a run whose jobs were killed and restarted gives the plain version's archive" (
  seed: u32,
  atoms: u8,
  begins_job: [Bool; 6],
  stretch_size: FrameCount,
) with scenarios {
  set_time_limit(120s)
  run = run_of_jobs(seed, atoms, begins_job)
  other = plain.Run { ..run, frames: run.frames.reversed() }
  var rng = random.new(seed)
  with_run(run, stretch_size, packing => {
    ends = run.seams + [7]
    var command: Text = packing
    for i, start in [0] + run.seams {
      redone_end = ends[i] + rng.below((ends.get(i + 1) else 7) - ends[i] + 1)
      unfinished = other.frame(0).bytes[..1 + rng.below(other.frame(0).size - 1)]
      write_file("in", concat([
        run.job(start, ends[i]),
        other.job(ends[i], redone_end),
        unfinished,
      ]))
      expect run_command("{command} --salvage") == left_out(redone_end - start + 1)
      command = "append a in --restart --stretch {stretch_size}"
    }

    expect bytes_of("a") == run.archive(stretch_size)
  })
}
