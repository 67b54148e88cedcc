import system { FakeDisk, FakeStdin }
import ./plain

with Fs, Disk, FileInfo, FileControl = FakeDisk.new(), Stdin = FakeStdin.new([])

// Returns the frames, or else why they're refused.
fn read_all(text: Str, step: Int, piece: Size) -> (List<Frame>, Text) {
  Fs.files["dump"] = copy text.bytes
  var source = Source.of_file(io.open("dump")), frames = List<Frame>()
  source.piece_size = piece
  {
    scanner = Scanner.new(source.peek(first => dump.Parser.new(first, step, [])))
    while source.next(scanner, 3) is some(batch) { frames.extend(batch) }
  } catch BadFrame(problem) {
    return ([], "{problem}")
  }

  (frames, "")
}

fn expect_same_in_pieces(text: Str, step: Int) {
  expect read_all(text, step, 1024) == read_all(text, step, 1 << 30)
}

test "frames that are read in pieces are those that are buffered" (seed: u32) {
  run = plain.any_run(seed, 70, 11)
  expect_same_in_pieces(run.text(), run.step)
}

// After the padded frame, the guess at the second one's end finds the third one's.
test "frames may change size, and a frame that's wrong is refused in the same words" {
  run = plain.any_run(1, 70, 3)
  [first, second, third] = List.filled_by(3, time => run.frame(time)) else panic("there are three")
  padded = first + "\n".repeat(second.size + third.size - first.size)
  dumps: [[Text]] = [
    [padded, second, third, first],
    [first, padded, second + " ".repeat(2000) + "\n", third],
    [first, second, third[..third.size - 1]],
    [first, second, third + " "],
    [first, second[..second.size / 2] + "\n", third],
    [first, second.replace("TIMESTEP", "T".repeat(2000)), third],
    [first, second.replace("ATOMS id", "ATOMS ID"), third],
    [first, second, "ITEM: TIMESTEP\n"],
  ]

  for frames in dumps { expect_same_in_pieces(frames.join(""), run.step) }
}

// With 70 atoms, the frames are read in pieces.
test "a dump that's cut and then goes on is only accepted if the cut is between frames" {
  run = plain.any_run(1, each(1, 70), 1)
  items = each("", "ITEM: UNITS\nreal\nITEM: TIME\n0.5\n", "ITEM: NOTE\nsame\nsame\n")
  frame = items + run.frame(0).replace("é", "e")
  for size in 0..=frame.size {
    (frames, problem) = read_all(frame + frame[..size] + frame, run.step, 1024)
    if size % frame.size == 0 {
      expect frames.size == 2 + size / frame.size
    } else {
      expect problem != ""
    }
  }
}

test "a frame that has lost any one line after its time step is refused" {
  run = plain.any_run(1, 2, 1)
  frame = run.frame(0)
  for lost in 2..frame.lines().size {
    var lines = frame.lines()
    _ = lines.remove(lost)
    expect read_all(frame + lines.join("\n") + "\n" + frame, run.step, 1024).1 != ""
  }
}

test "small frames may follow a large one" {
  run = plain.any_run(1, 1, 2)
  text = run.frame(0) + "\n".repeat(100_000) + run.frame(1).repeat(each(1, 3, 20))
  expect read_all(text, run.step, 1 << 15) == read_all(text, run.step, 1 << 30)
}

test "ordinary frames are all read in pieces" {
  run = plain.any_run(1, 70, 9)
  Fs.files["dump"] = copy run.text().bytes
  var source = Source.of_file(io.open("dump"))
  source.piece_size = 1024
  scanner = Scanner.new(source.peek(first => dump.Parser.new(first, run.step, [])))
  expect source.read_large(scanner, 20).size == 9
}
