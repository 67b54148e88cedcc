// Writes where `io.save_or_print` would, in a way that lets other cores work meanwhile.
//
// Jobs write to an Output, which any core can add to. But std only lets us reach a *stream*, such
// as a named pipe or a device, through a closure, which can't be stored or called beside other
// threads. So a job gets either an Output or, for a stream, that closure.

import file_changes { Writer }
import io
import sockets
import tasks
import ./leftovers
import ./turns { Turn }

pub type Output =
  | file(writer: Writer, synced: Size)
  | standard(has_printed: Bool)
  | memory(List<u8>)

// Has `fill` write to standard output.
pub fn print<E>(fill: fn(edit Output) fails E | io.Error) {
  var output = Output.standard(false)
  io.with_stdout(_ => fill(edit output))
}

// Has `fill` write a regular file. Returns none if the path may be a stream's, for `write_stream`.
//
// A stat wouldn't tell, because /dev/stdout may lead to a regular file that mustn't be replaced.
// But a save refuses all such paths before it calls `fill`, so that's how they're known. A file
// that's really denied is refused in the same way, and then again by `write_stream`.
pub fn save_unless_stream<R: Owned, E>(
  path: Path,
  fill: fn(edit Output) -> R fails E | io.Error,
) -> R? {
  var has_begun = false
  some(save(path, (edit output) => {
    has_begun = true
    fill(edit output)
  })) catch io.Error(e) {
    if has_begun or e.reason is not :invalid | :not_file | :denied { fail e }
    none
  }
}

// Gives `fill` the closure that adds to a stream. What it has added is written even if it fails.
//
// If `io.save_or_print` saw a failure, it would drop the last of what was added to a pipe, a device
// or a descriptor's empty file. It does have to see one for anything that it might replace.
pub fn write_stream<R: Owned, E>(path: Path, fill: fn(fn([u8]) fails io.Error) -> R fails E) -> R {
  is_written_directly = io.stat(path) is some(found) and (found.kind != :file or found.size == 0)
  var result: R? = none, failure: E? = none
  io.save_or_print(path, add => {
    result = fill(add)
  } catch e {
    if not is_written_directly { fail e }
    failure = e
  })

  if take failure is some(e) { fail e }
  take result else panic("it would have failed otherwise")
}

// Replaces a regular file all at once, or else leaves it as it was.
fn save<R: Owned, E>(path: Path, fill: fn(edit Output) -> R fails E | io.Error) -> R {
  var name_lock: io.File? = none
  result = replace_file(path, (edit writer) => {
    filled = fill_file(edit writer, fill)
    name_lock = turns.lock_name(path)
    filled
  })

  _ = take name_lock  // It has to last until the rename is done.
  result
}

// The same, but it fails unless the file is still the one that the turn began with.
pub fn save_in_turn<R: Owned, E>(
  path: Path,
  turn: Turn,
  fill: fn(edit Output) -> R fails E | io.Error,
) -> R {
  replace_file(path, (edit writer) => {
    filled = fill_file(edit writer, fill) catch failure {
      // An archive that was overwritten would otherwise be called damaged.
      turn.check_unchanged(path)
      fail failure
    }

    turn.prepare_to_replace(path)
    filled
  })
}

fn fill_file<R: Owned, E>(edit writer: Writer, fill: fn(edit Output) -> R fails E | io.Error) -> R {
  var output = Output.file(writer.take(), 0)
  result = fill(edit output)
  :file(used, _) = take output else panic("it's still the same file")
  writer = used
  writer.sync()  // So that little time passes between an append's last look and the rename.
  result
}

// Has `fill` write a hidden file, and then renames that. A signal would leave the hidden file
// behind, using up quota. So it first cancels the save, which removes that file, and only then ends
// the program.
fn replace_file<R: Owned, E>(path: Path, fill: fn(edit Writer) -> R fails E | io.Error) -> R {
  leftovers.remove(path)
  var result: R? = none
  (failure, received) = sockets.until_signal([:int, :term, :hup], 30s, () => {
    file_changes.save_by_writer(path, (edit writer) => {
      result = fill(edit writer)
    }) catch io.Error(e) {
      return some(e)
    }

    none
  })

  if received is some(signal) {
    Signals.exit_with_signal(signal)
    tasks.quit(signal.exit_code())
  }

  if failure is some(e) { fail e }
  take result else panic("it would have failed otherwise")
}

// Moves the output out, as for a fold to add to, and it has to be put back. If the fold fails,
// what's left still leads to the same place: standard output can be added to, and a file counts as
// closed.
pub fn Output.take(edit self) -> Output {
  match edit self {
    :file(writer, synced) => :file(writer.take(), synced)
    :standard(has_printed) => :standard(has_printed)
    :memory(bytes) => :memory(bytes.take())
  }
}

pub fn Output.add(edit self, bytes: [u8]) {
  match edit self {
    :file(writer, _) => writer.add(bytes)
    :standard(has_printed) => {
      Stdout.write(bytes)
      has_printed = true
    }
    :memory(held) => held.extend(bytes)
  }
}

// Whether someone may have seen a part of the output. A file is only seen once it's whole.
pub fn Output.has_printed(self) -> Bool { self is :standard(true) }

// Fails if a signal has canceled the save, or anything that was printed has been lost. Long work
// has to call this often, since nothing else makes it stop early.
pub fn Output.check(self) {
  if self is :file(writer, _) and not tasks.yield_now() {
    fail io.Error { path: writer.name, reason: :canceled }
  }

  if self is :standard(_) and Stdout.flush() is :failed(reason) {
    fail io.Error { path: "standard output", reason }
  }
}

// Passes on what's in memory.
pub fn Output.drain(edit self, add: fn([u8]) fails io.Error) {
  if edit self is :memory(bytes) {
    add(bytes)
    bytes.clear()
  }
}

// It isn't worth syncing less than this early.
const sync_size = 1 << 22

// Passes the writer to another task.
type LentWriter { writer: Writer? }
shared port Handover = LentWriter { take_writer }

fn LentWriter.take_writer(edit self) -> Writer { @writer.take() else panic("it's only taken once") }

// Has the disk catch up while `work` runs, so that the save has little to wait for at its end.
pub fn Output.sync_during<R, E>(edit self, work: fn() -> R fails E) -> R {
  if edit self is :file(writer, synced) and writer.position() - synced >= sync_size {
    synced = writer.position()
    (result, returned) = with Handover = LentWriter { writer: writer.take() } {
      tasks.all(
        () => work(),
        () => {
          var own = Handover.take_writer()
          own.sync()
          own
        },
      )
    }

    writer = returned
    return result
  }

  work()
}
