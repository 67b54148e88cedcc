// Writes where `io.save_or_print` would, in a way that lets other cores work meanwhile.
//
// The `add` that `save_or_print` gives can't be called beside other threads. So files and standard
// output are written directly, and `add` is only used for the rest, such as named pipes.

import file_changes { Writer }
import io
import sockets
import tasks
import ./leftovers
import ./turns { Turn }

// A file comes with how much of it has been synced.
pub type Output = file(Writer, Size) | standard | held(List<u8>)

// Bytes that are held have to be passed to `fill`'s second argument, as by `drain`.
pub fn save_or_print<E>(
  path: Path?,
  fill: fn(edit Output, fn([u8]) fails io.Error) fails E | io.Error,
) {
  target = path else {
    var output = Output.standard
    return io.with_stdout(add => fill(edit output, add))
  }

  var has_begun = false
  save(target, none, (edit output, held) => {
    has_begun = true
    fill(edit output, held)
  }) catch io.Error(e) {
    if has_begun or e.reason is not :invalid | :not_file | :denied { fail e }
    var output = Output.held([])
    write_in_order(target, add => {
      fill(edit output, add)
      output.drain(add)
    })
  }
}

// If `io.save_or_print` saw a failure, it would drop the last of what was added to a pipe, a device
// or a descriptor's empty file. It does have to see one for anything that it might replace.
fn write_in_order<E>(path: Path, fill: fn(fn([u8]) fails io.Error) fails E) {
  is_stream = io.stat(path) is some(found) and (found.kind != :file or found.size == 0)
  var failure: E? = none
  io.save_or_print(path, add => fill(add) catch e {
    if not is_stream { fail e }
    failure = e
  })

  if take failure is some(e) { fail e }
}

// Replaces a regular file all at once, or else leaves it as it was. With a turn, it has to be the
// file that the turn began with.
pub fn save<E>(
  path: Path,
  turn: read Turn?,
  fill: fn(edit Output, fn([u8]) fails io.Error) fails E | io.Error,
) {
  leftovers.remove(path)
  var name_lock: io.File? = none
  save_until_signal(path, (edit writer) => {
    {
      var output = Output.file(writer.take(), 0)
      fill(edit output, _ => panic("nothing is held"))
      :file(used, _) = take output else panic("it's still the same file")
      writer = used
      writer.sync()  // So that little time passes between the last look and the rename.
    } catch failure {
      // An archive that was overwritten would otherwise be called damaged.
      if turn is some(own) { own.check_unchanged(path) }
      fail failure
    }

    if turn is some(own) { own.hold_name(path) } else { name_lock = turns.hold_name(path) }
  })

  _ = take name_lock
}

// A signal would leave the unfinished file behind, using up quota. So it first cancels the save,
// which removes that file, and only then ends the program.
fn save_until_signal<E>(path: Path, fill: fn(edit Writer) fails E | io.Error) {
  (failure, received) = sockets.until_signal([:int, :term, :hup], 30s, () => {
    file_changes.save_by_writer(path, fill) catch io.Error(e) { return some(e) }
    none
  })

  if received is some(signal) {
    Signals.exit_with_signal(signal)
    tasks.quit(signal.exit_code())
  }

  if failure is some(e) { fail e }
}

// Moves the output out, as for a fold to add to. It has to be put back.
pub fn Output.take(edit self) -> Output { replace(edit self, :held([])) }

pub fn Output.add(edit self, bytes: [u8]) {
  match edit self {
    :file(writer, _) => writer.add(bytes)
    :standard => Stdout.write(bytes)
    :held(held) => held.extend(bytes)
  }
}

// Fails if a signal has canceled the save, or anything that was printed has been lost. Long work
// has to call this often, since nothing else makes it stop early.
pub fn Output.check(self) {
  if self is :file(writer, _) and not tasks.yield_now() {
    fail io.Error { path: writer.name, reason: :canceled }
  }

  if self is :standard and Stdout.flush() is :failed(reason) {
    fail io.Error { path: "standard output", reason }
  }
}

pub fn Output.drain(edit self, add: fn([u8]) fails io.Error) {
  if edit self is :held(bytes) {
    add(bytes)
    bytes.clear()
  }
}

// It isn't worth syncing less than this early.
const sync_size = 1 << 22

// Passes the writer to another task.
type Slot { writer: Writer? }
shared port Handover = Slot { take_writer }

fn Slot.take_writer(edit self) -> Writer { @writer.take() else panic("it's only taken once") }

// Has the disk catch up while `work` runs, so that the save has little to wait for at its end.
pub fn Output.sync_during<R, E>(edit self, work: fn() -> R fails E) -> R {
  if edit self is :file(writer, synced) and writer.position() - synced >= sync_size {
    synced = writer.position()
    (result, returned) = with Handover = Slot { writer: writer.take() } {
      tasks.all(
        () => work(),
        () => {
          var own = Handover.take_writer()
          own.sync()
          own
        },
      )
    }

    writer = returned
    return result
  }

  work()
}
