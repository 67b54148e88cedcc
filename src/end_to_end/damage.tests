// Archives that are damaged or forged, and what unpack prints before it finds that out.

import crc
import server/scenarios { CommandResult, read_file, run_command, write_file }
import ../archive
import ../coordinates { Coordinate }
import ../grid
import ../layout
import ../output
import ../parser { Parser }
import ../sections { Manifest }
import ./harness { after_incomplete, as_damaged, bytes_of, incomplete, with_tool }
import ./samples { Bounds, frame_text, next_job, snapped_frames }

test "an archive with any byte changed, or cut short anywhere, is refused" with scenarios {
  set_time_limit(120s)
  with_tool(() => {
    whole = bytes_of("a")
    write_file("next", next_job)
    write_file("redone", snapped_frames[1..].join(""))
    for at, byte in whole {
      for damaged in [copy whole[..at], concat([whole[..at], [byte ^ 1], whole[at + 1..]])] {
        write_file("b", damaged)
        expect run_command("unpack b -o out").exit_code == 1 and read_file("out") is none
        expect run_command("info b").exit_code == 1
        for command in ["append b next", "append b redone --restart"] {
          expect run_command(command).exit_code == 1 and bytes_of("b") == damaged
        }
      }
    }
  })
}

test "an index whose gaps can't be the archive's is refused" with scenarios {
  with_tool(() => {
    whole = bytes_of("a")
    start = whole.size - 8 - Int(whole.load_le64(whole.size - 8))
    marks: List<(List<u8>, Int)> = [
      ([0, 3], 0),
      ([0], 1),
      ([0, 0], 1),
      ([0, 4], 1),
      ([0, 1, 0, 1], 1),
    ]
    for (mark, exit_code) in marks {
      var index = concat([whole[start..whole.size - 12], mark])
      index.put_le32(crc.crc32c(u32(start), index))
      write_file("b", concat([whole[..start], index, u64(index.size).le_bytes()]))
      expect run_command("info b").exit_code == exit_code
    }
  })
}

// Returns an archive of two molecules in one chunk, with the second one's y in that copy of the
// box. The frame that's forged comes after `time` sound ones.
fn forged_archive(box: Int, high_wall: Int, rows: [u32] = [0, 1], time: Size = 0) -> List<u8> {
  closed = Bounds { boundaries: "ff ff ff" }
  text = frame_text(0, ["1 1 1 1 1", "2 2 2 2 2"], "id mol x y z", closed)
  parser = Parser.new(text, 1000 * grid.one, []) catch _ { panic("it's a dump") }
  var frame = parser.parse(text) catch _ { panic("it's a dump") }
  frame.heading.axes[1] = grid.Axis.of(0, high_wall, 1000 * grid.one) else panic("it fits")
  sound_frames = List.filled(time, frame)
  frame.coordinates.set(4, Coordinate { box })
  frame.rows = Frozen.of(copy rows)

  manifest = Manifest.new(1000 * grid.one, parser.roster, layout.plan([1, 2], []))
  var out = output.Output.memory([]), writer = archive.Writer.start(manifest, edit out)
  frames = sound_frames + [frame]
  for stretch in frames.chunks(2) { writer.add_stretch(stretch, manifest.bundles, edit out) }
  writer.finish(edit out)
  :memory(bytes) = take out else panic("it's still in memory")
  bytes
}

// In a wide enough box, even a copy that fits in a word is too far away.
test "a molecule is refused if another atom in its chunk has an impossible position"
    with scenarios {
  (high_wall, last_box) = each((1000 * grid.one, 1_152_921), (grid.input_limit / 2, 2))
  with_tool(() => {
    for box in [last_box, -last_box] {
      write_file("b", forged_archive(box, high_wall))
      expect run_command("unpack b --molecule 1").stdout.ends_with("z\n1 1 0 0 0\n")
    }

    for box in [last_box + 1, -last_box - 1, Int.max_value(), Int.min_value()] {
      write_file("b", forged_archive(box, high_wall))
      for options in ["", "--molecule 1", "--molecule 2", "--molecule 1 --frame 1"] {
        expect run_command("unpack b {options}") == as_damaged()
      }
    }
  })
}

test "info and unpack accept just the archives in which each atom has a row and a position"
    with scenarios {
  set_time_limit(120s)
  rows = [each(u32(0), 1, 2), each(u32(0), 1, 0xffff_ffff)]
  (box, time) = (each(0, 5, Int.max_value()), each(0..3))
  is_sound = rows.sorted() == [0, 1] and box != Int.max_value()
  with_tool(() => {
    write_file("b", forged_archive(box, 1000 * grid.one, rows, time))
    for command in ["info b", "unpack b", "unpack b --frame {time + 1}"] {
      done = run_command(command)
      if is_sound {
        expect done.exit_code == 0
      } else if command == "unpack b" and time == 2 {
        // The first stretch is sound, so it's printed.
        expect done == CommandResult { ..as_damaged(), stdout: done.stdout }
          and done.stdout.ends_with(incomplete)
      } else {
        expect done == as_damaged()
      }
    }
  })
}

test "repacking a damaged archive changes nothing" with scenarios {
  with_tool(() => {
    expect run_command("pack in -o a --grid 0.1 --stretch 1") == CommandResult {}
    var bytes = bytes_of("a")
    bytes[bytes.size / 2] ^= 1
    write_file("a", bytes)
    unpacked = run_command("unpack a")
    expect run_command("pack - -o a --grid 0.1 --every 2", input: unpacked.stdout)
      == after_incomplete(1)
    expect bytes_of("a") == bytes and run_command("unpack a --frame 3").stdout == snapped_frames[2]
    expect unpacked == CommandResult { ..as_damaged(), stdout: snapped_frames[0] + incomplete }
  })
}

// Takes what unpack did with an archive of the sample, and returns how many frames it printed.
fn expect_whole_or_refused(unpacked: CommandResult) -> Size {
  count = unpacked.stdout.count("ITEM: TIMESTEP")
  if unpacked.exit_code == 0 {
    expect unpacked.stdout == snapped_frames.join("")
  } else if count == 0 {
    expect unpacked.stdout == ""
  } else {
    expect unpacked.stdout == snapped_frames[..count].join("") + incomplete
    before = bytes_of("a")
    for command in ["pack - -o a --grid 1 --every 2", "append a -", "append a - --restart"] {
      for option in ["", " --salvage"] {
        expect run_command(command + option, input: unpacked.stdout) == after_incomplete(count)
      }
    }

    expect bytes_of("a") == before
  }

  count
}

test "wherever unpack has to stop, what it printed can't be taken for a whole dump" with scenarios {
  set_time_limit(120s)
  is_damaged = each(true, false)
  with_tool(() => {
    earlier = frame_text(-1, ["5 O 9.9 1 0 0 0 0", "2 H 9 1 -0.3 0 0 3"])
    expect run_command("pack - -o a --grid 0.1", input: earlier) == CommandResult {}
    expect run_command("pack in -o b --grid 0.1 --stretch 1") == CommandResult {}
    whole = bytes_of("b")
    var counts = Set<Size>()
    for at, byte in whole {
      if is_damaged {
        write_file("b", concat([whole[..at], [byte ^ 1], whole[at + 1..]]))
      } else {
        scenarios.main_host().edit_disk(disk => { disk.failing_calls = [at] })
      }

      unpacked = run_command("unpack b")
      scenarios.main_host().edit_disk(disk => { disk.failing_calls = [] })
      counts.add(expect_whole_or_refused(unpacked))
      if unpacked.exit_code == 0 and not is_damaged { break }
      expect unpacked.exit_code == if is_damaged { 1 } else { 3 }
    }

    expect counts.has_all(Set.of([0, 1, 2]))
  })
}
