// Writes where `io.save_or_print` would, in a way that lets other cores work meanwhile.
//
// The `add` that `save_or_print` gives can't be called beside other threads. So files and standard
// output are written directly, and `add` is only used for the rest, such as named pipes.

import file_changes { Writer }
import io

pub type Output = file(Writer) | standard | held(List<u8>)

// Bytes that are held have to be passed to `fill`'s second argument, as by `drain`.
pub fn save_or_print<E>(
  path: Path?,
  fill: fn(edit Output, fn([u8]) fails io.Error) fails E | io.Error,
) {
  target = path else {
    var output = Output.standard
    return io.with_stdout(add => fill(edit output, add))
  }

  var has_begun = false
  file_changes.save_by_writer(target, (edit writer) => {
    has_begun = true
    var output = Output.file(writer.take())
    fill(edit output, _ => panic("nothing is held"))
    :file(used) = take output else panic("it's still the same file")
    writer = used
  }) catch io.Error(e) {
    if has_begun or e.reason is not :invalid | :not_file | :denied { fail e }
    var output = Output.held([])
    io.save_or_print(target, add => {
      fill(edit output, add)
      output.drain(add)
    })
  }
}

pub fn Output.add(edit self, bytes: [u8]) {
  match edit self {
    :file(writer) => writer.add(bytes)
    :standard => Stdout.write(bytes)
    :held(held) => held.extend(bytes)
  }
}

// Fails if anything that was printed has been lost, so that the work can stop early.
pub fn Output.check(self) {
  if self is :standard and Stdout.flush() is :failed(reason) {
    fail io.Error { path: "standard output", reason }
  }
}

pub fn Output.drain(edit self, add: fn([u8]) fails io.Error) {
  if edit self is :held(bytes) {
    add(bytes)
    bytes.clear()
  }
}
