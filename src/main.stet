// The command line of ptq, which packs LAMMPS dumps into small archives and gets them back.

import cli
import cores
import io
import system
import ./append
import ./archive { StretchSize }
import ./bonds
import ./decimal
import ./grid { Step }
import ./info
import ./output
import ./pack
import ./source { Source }
import ./thinning { Stride }
import ./time_steps
import ./turns
import ./unpack

// Compresses the paths of atoms in a wraparound box.
data Options { command: Command }

type Command =
  | pack(dump: cli.FileOrDash, PackOptions)  // compress a LAMMPS text dump, or - for standard input
  | append(archive: cli.File, dump: cli.FileOrDash, AppendOptions)  // add a dump to an archive
  | unpack(archive: cli.File, UnpackOptions)  // turn an archive back into a dump
  | info(archive: cli.File)  // check an archive for damage, and say what's in it

data PackOptions {
  out: cli.File,  // the archive to write
  grid: Grid,  // snap coordinates to multiples of this, in the dump's units
  bonds: cli.File?,  // a LAMMPS data file, whose bonds let atoms be predicted from their partners
  stride: Stride = 1,  // keep only the dump's frames 1, N+1, 2N+1 and so on
  stretch: StretchSize = 32,  // how many frames are stored together
  drop: List<Text>,  // leave out this column
  salvage: Bool,  // leave out the last frame if it's unfinished, and store the others
}

data AppendOptions {
  restart: Bool,              // first take off the frames from the dump's first time step on
  stretch: StretchSize = 32,  // how many frames are stored together
  drop: List<Text>,           // leave out this column
  salvage: Bool,              // leave out the last frame if it's unfinished, and store the others
}

data UnpackOptions {
  out: cli.File?,  // the dump to write, in place of standard output
  frame: Int?,     // just this frame, counting from 1
  molecule: Int?,  // just this molecule
  images: Bool,    // add the crossings that were counted, as ix iy iz, if the dump had just x y z
}

Options is cli.Cli { command as "COMMAND" }

PackOptions is cli.Cli {
  out as "-o --out", grid as "--grid STEP", stride as "--every N", drop as "--drop COLUMN"
}

AppendOptions is cli.Cli { drop as "--drop COLUMN" }
UnpackOptions is cli.Cli { out as "-o --out" }

type Grid { step: Step }

Grid is Shown {
  fn text(self) -> Text { decimal.text_of(@step) }
}

Grid is FromText {
  misfit = "must be from 0.00000001 to 1000, with at most 8 decimal places"

  fn read(text: Str) -> Grid? {
    bracket = try decimal.parse(text)
    if not bracket.is_exact() { return none }
    Grid { step: try Step.of(bracket.floor) }
  }
}

// The output would replace a file that's being read.
type OutputIsInput {}
type DumpIsArchive {}

fn check_apart(input: Path?, output: Path?) {
  if input is some(from) and output is some(to) and io.is_same_file(from, to) {
    fail OutputIsInput {}
  }
}

// Standard input may be a file too, as in `< dump`, and then it mustn't be the output either.
fn open_dump(dump: Path?, out: Path, salvages: Bool) -> Source {
  if dump is some(path) {
    check_apart(path, out)
    is_regular = io.stat(path)?.kind == :file
    return if is_regular {
      Source.of_file(io.open(path), salvages)
    } else {
      Source.of_stream(io.reader(path), salvages)
    }
  }

  if io.stat(out)?.kind == :file { check_apart("/dev/stdin", out) }
  file = io.open_stdin() else return Source.of_stream(io.stdin(), salvages)
  Source.of_file(file, salvages)
}

fn run_pack(dump: cli.FileOrDash, options: PackOptions) {
  check_apart(options.bonds?.path(), options.out.path())
  settings = pack.Settings {
    step: options.grid.step,
    stride: options.stride,
    stretch_size: options.stretch,
    dropped: options.drop,
    bonded_ids: if options.bonds is some(file) { bonds.parse(io.read(file.path())) } else { [] },
  }

  path = options.out.path()
  left_out = output.save_unless_stream(path, (edit out) => {
    pack.run(open_dump(dump.path(), path, options.salvage), settings, edit out)
  })
    else output.write_stream(path, add => {
      pack.stream(open_dump(dump.path(), path, options.salvage), settings, add)
    })

  report_left_out(left_out)
}

fn run_append(file: cli.File, dump: cli.FileOrDash, options: AppendOptions) {
  settings = append.Settings {
    stretch_size: options.stretch,
    dropped: options.drop,
    restarts: options.restart,
  }

  turn = turns.wait_for_turn(file.path())
  var reader = archive.Reader.open(io.open(file.path()))
  left_out = output.save_in_turn(file.path(), turn, (edit out) => {
    input = open_dump(dump.path(), file.path(), options.salvage) catch OutputIsInput(_) {
      fail DumpIsArchive {}
    }

    append.run(edit reader, input, settings, edit out)
  })

  report_left_out(left_out)
}

fn report_left_out(frame: Int?) {
  if frame is some(number) {
    _ = report(0, "frame {number} is unfinished, so it was left out")
  }
}

fn run_unpack(file: cli.File, options: UnpackOptions) {
  check_apart(file.path(), options.out?.path())
  var reader = archive.Reader.open(io.open(file.path()))
  request = unpack.Request {
    frame: options.frame,
    molecule: options.molecule,
    adds_images: options.images,
  }

  path = options.out?.path()
    else return output.print((edit out) => unpack.run(edit reader, request, edit out))
  output.save_unless_stream(path, (edit out) => unpack.run(edit reader, request, edit out))
    else output.write_stream(path, add => unpack.stream(edit reader, request, add))
}

fn run(command: Command) {
  match command {
    :pack(dump, options) => run_pack(dump, options)
    :append(file, dump, options) => run_append(file, dump, options)
    :unpack(file, options) => run_unpack(file, options)
    :info(file) => io.write_stdout(info.report(archive.Reader.open(io.open(file.path()))))
  }
}

// Prints the message on standard error, with any control characters escaped, and returns the code.
fn report(exit_code: u8, message: Str) -> u8 {
  io.report(exit_code, "ptq: {system.unquoted_line(message)}")
}

fn main() -> u8 {
  cores.use_huge_pages()
  options = cli.read<Options>("ptq") catch e { return cli.report(e) }
  run(options.command) catch failure {
    return match failure {
      source.BadFrame(e) => report(1, "{e}")
      bonds.Invalid(e) => report(1, "{e}")
      archive.Unreadable(e) => report(1, "{e}")
      time_steps.Refusal(e) => report(1, "{e}")
      append.AfterGap(e) => report(1, "{e}")
      turns.Replaced(e) => report(1, "{e}")
      unpack.Absent(e) => report(2, "{e}")
      OutputIsInput(_) => report(2, "--out is one of the inputs")
      DumpIsArchive(_) => report(2, "the dump is the archive itself")
      io.Error(e) => report(3, "{e}")
    }
  }

  0
}
