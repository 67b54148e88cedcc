import system { FakeDisk, FakeStdin }
import ./grid
import ./parser { Parser }
import ./plain

with Fs, Disk, FileInfo, FileControl = FakeDisk.new(), Stdin = FakeStdin.new([])

// Returns the frames and says if one was left out, or else says why they're refused.
fn read_all(text: [u8], step: Int, piece: Size, salvages: Bool = false) -> (List<Frame>, Text) {
  Fs.files["dump"] = copy text
  var source = Source.of_file(io.open("dump"), salvages), frames = List<Frame>()
  source.piece_size = piece
  {
    scanner = Scanner.new(source.peek(first => Parser.new(first, step, [])))
    while source.next(scanner, 3) is some(batch) { frames.extend(batch) }
  } catch BadFrame(problem) {
    return ([], "{problem}")
  }

  (frames, if source.left_out is some(number) { "left out {number}" } else { "" })
}

fn expect_same_in_pieces(text: Str, step: Int) {
  expect read_all(text, step, 1024) == read_all(text, step, 1 << 30)
}

test "frames that are read in pieces are those that are buffered" (seed: u32) {
  run = plain.any_run(seed, 70, 11)
  expect_same_in_pieces(run.text(), run.step)
}

// After the padded frame, the guess at the second one's end finds the third one's.
test "frames may change size, and a frame that's wrong is refused in the same words" {
  run = plain.any_run(1, 70, 3)
  [first, second, third] = List.filled_by(3, time => run.frame(time)) else panic("there are three")
  padded = first + "\n".repeat(second.size + third.size - first.size)
  dumps: [[Text]] = [
    [padded, second, third, first],
    [first, padded, second + " ".repeat(2000) + "\n", third],
    [first, second, third[..third.size - 1]],
    [first, second, third + " "],
    [first, second[..second.size / 2] + "\n", third],
    [first, second.replace("TIMESTEP", "T".repeat(2000)), third],
    [first, second.replace("ATOMS id", "ATOMS ID"), third],
    [first, second, "ITEM: TIMESTEP\n"],
  ]

  for frames in dumps { expect_same_in_pieces(frames.join(""), run.step) }
}

// With 70 atoms, the frames are read in pieces.
test "a dump that's cut and then goes on is only accepted if the cut is between frames" {
  run = plain.any_run(1, each(1, 70), 1)
  items = each("", "ITEM: UNITS\nreal\nITEM: TIME\n0.5\n", "ITEM: NOTE\nsame\nsame\n")
  frame = items + run.frame(0).replace("é", "e")
  for size in 0..=frame.size {
    (frames, problem) = read_all(frame + frame[..size] + frame, run.step, 1024)
    if size % frame.size == 0 {
      expect frames.size == 2 + size / frame.size
    } else {
      expect problem != ""
    }
  }
}

test "a frame that has lost any one line after its time step is refused" {
  run = plain.any_run(1, 2, 1)
  frame = run.frame(0)
  for lost in 2..frame.lines().size {
    var lines = frame.lines()
    _ = lines.remove(lost)
    expect read_all(frame + lines.join("\n") + "\n" + frame, run.step, 1024).1 != ""
  }
}

test "small frames may follow a large one" {
  run = plain.any_run(1, 1, 2)
  text = run.frame(0) + "\n".repeat(100_000) + run.frame(1).repeat(each(1, 3, 20))
  expect read_all(text, run.step, 1 << 15) == read_all(text, run.step, 1 << 30)
}

test "ordinary frames are all read in pieces" {
  run = plain.any_run(1, 70, 9)
  Fs.files["dump"] = copy run.text().bytes
  var source = Source.of_file(io.open("dump"), false)
  source.piece_size = 1024
  scanner = Scanner.new(source.peek(first => Parser.new(first, run.step, [])))
  expect source.read_large(scanner, 20).size == 9
}

// Gives frames a heading in which one title begins another, and CR LF.
fn with_time(frame: Str) -> Text { ("ITEM: TIME\n0.5\n" + frame).replace("\n", "\r\n") }

// Each of its rows begins as a heading does.
const iodine = "ITEM: TIMESTEP\n0\nITEM: NUMBER OF ATOMS\n2\nITEM: BOX BOUNDS\n0 9\n0 9\n0 9\n"
  + "ITEM: ATOMS element id x y z\nI 1 1 1 1\nITE 2 2 2 2\n"

test "wherever a dump is cut, salvage keeps just its whole frames" {
  run = plain.any_run(1, 2, 1)
  empty = iodine.replace("\n2\n", "\n0\n").cut_text("I 1").0
  frame = each(run.frame(0), with_time(run.frame(0)), iodine, "{empty}")
  text = frame.repeat(3).into_bytes()
  whole = read_all(text, run.step, 1024).0
  for size in 0..=text.size {
    (frames, note) = read_all(text[..size], run.step, 1024, salvages: true)
    count = size / frame.size
    expect frames == whole[..count]
    if count == 0 {
      expect note == read_all(text[..size], run.step, 1024).1 and note.starts_with("frame 1")
    } else {
      expect note == if size % frame.size == 0 { "" } else { "left out {count + 1}" }
    }
  }
}

test "salvage keeps just the whole frames when they're read in pieces" {
  set_time_limit(120s)
  run = plain.any_run(1, 70, 3)
  (start, last) = (run.frame(0) + run.frame(1), run.frame(2))
  whole = read_all(start, run.step, 1024).0
  for size in 1..last.size {
    expect read_all(concat([start, last.bytes[..size]]), run.step, 1024, salvages: true)
      == (whole, "left out 3")
  }
}

test "salvage refuses a frame that's cut short and followed by another heading" {
  set_time_limit(120s)
  run = plain.any_run(1, 2, 1)
  frame = run.frame(0).replace("é", "e")
  (count_end, rows_start) = (
    frame.cut_text("ITEM: BOX").0.size,
    frame.size - frame.lines().last_items(2).join("\n").size - 1,
  )
  for size in 1..frame.size {
    // In the items that come first, only a whole line shows that a new heading has begun.
    shortest = if size < count_end { 15 } else if size == rows_start { 1 } else { 7 }
    for next_size in [shortest, 20, count_end, rows_start, frame.size - 1, frame.size] {
      text = frame + frame[..size] + frame[..next_size]
      expect read_all(text, run.step, 1024, salvages: true).1.starts_with("frame")
    }
  }
}

test "salvage refuses what's wrong with a frame that isn't unfinished" {
  for faulty in [
    iodine.replace("1 1 1 1", "1 nan 1 1"),
    iodine.replace("2 2 2 2", "2 2 2"),
    iodine.replace("\n2\n", "\n1\n").replace("ITE 2 2 2 2\n", ""),
    iodine.replace("0\nITEM: NUMBER OF ATOMS\n2\n", "100\n"),
    iodine + "I 3 3 3 3\n",
    iodine + "I 3 3",
    iodine + " ",
  ] {
    for after in ["", "I", "ITEM: TIMESTEP\n1"] {
      (frames, problem) = read_all(iodine + faulty + after, grid.one, 1024, salvages: true)
      expect frames == [] and problem.starts_with("frame 2")
    }
  }
}

test "an unfinished frame is left out whatever is in it" {
  for (from, to) in [("1 1 1 1", "1 nan 1 1"), ("\n2\n", "\n3\n"), ("0 9", "0 0")] {
    text = iodine + iodine.replace(from, to).trim_end()
    expect read_all(text, grid.one, 1024, salvages: true).1 == "left out 2"
  }
}

test "a dump that says that it's incomplete is refused, wherever that line is" {
  line = "ERROR: this dump is incomplete, since ptq couldn't read all of its archive\n"
  run = plain.any_run(1, each(2, 70), 1)
  (frame, whole_count, salvages) = (run.frame(0), each(0, 2), each(false, true))
  for line_count in 1..=frame.lines().size {
    for after in ["", "I", "ITEM: TIMESTEP\n", frame] {
      text = frame.repeat(whole_count) + frame.lines()[..line_count].join("\n") + "\n{line}{after}"
      expect read_all(text, run.step, 1024, salvages).1
        .starts_with("frame {whole_count + 1}: the dump is incomplete")
    }
  }
}
