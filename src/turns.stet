// Keeps an append from undoing what another run does to its archive.
//
// There are two locks, each on a byte far past the file's end:
// - An append holds the turn for as long as it runs, and only other appends wait for that.
// - Any run holds the name for the moment in which it replaces the file, so that none can come
//   between an append's last look and its rename.
// Neither is a flock, since some disks take that to lock every byte.

import io
import system
import tasks

const turn_byte = 1 << 61
const name_byte = turn_byte + 1

// How long a run waits between two tries at a lock, and after how many it says that it's waiting.
const pause = 20ms
const quiet_tries = 500

pub data Replaced {}

Replaced is Shown {
  fn text(self) -> Text {
    "the archive was replaced, changed or removed meanwhile, so nothing was appended"
  }
}

// An append's turn, which lasts until it's dropped. `was` is how the archive was when it began.
pub type Turn { file: io.File, was: io.Stat }

pub fn wait_for_turn(path: Path) -> Turn {
  var file = io.open_to_write(path, create: false)
  loop {
    was = file.stat()
    wait_until(
      file,
      () => Disk.is_locked(file.handle, turn_byte, 1) is not :locked or io.stat(path) != was,
    )
    wait_until(file, () => try_lock(file, name_byte))
    has_turn = try_lock(file, turn_byte)
    is_unchanged = io.stat(path) == was
    if has_turn and is_unchanged {
      _ = try_lock(file, name_byte, :unlock)
      return Turn { file, was }
    }

    // An append that replaces the archive lets go of both locks at once. So if the turn is still
    // taken, the change was someone else's.
    if not has_turn and not is_unchanged { fail Replaced {} }
    file = io.open_to_write(path, create: false) catch io.Error { reason: :missing, .. } {
      fail Replaced {}
    }
  }
}

pub fn Turn.check_unchanged(self, path: Path) {
  if io.stat(path) == @was { return }

  // Appends that are waiting have to see the change before this turn ends.
  _ = Disk.lock(@file.handle, name_byte, 1, :unlock)
  _ = tasks.sleep(pause * 10)
  fail Replaced {}
}

// After this, the archive may be replaced.
pub fn Turn.prepare_to_replace(self, path: Path) {
  wait_until(@file, () => try_lock(@file, name_byte))
  @check_unchanged(path)
}

// For a run that replaces whatever is there. It holds the name until the result is dropped.
pub fn lock_name(path: Path) -> io.File? {
  loop {
    file = io.open_to_write(path, create: false) catch io.Error { reason: :missing, .. } {
      return none
    }

    wait_until(file, () => try_lock(file, name_byte))
    if io.stat(path) is some(now) and now.is_same_file(file.stat()) { return file }
  }
}

// On a disk with no locks, every run goes ahead.
fn try_lock(file: io.File, byte: Int, mode: system.Lock = :exclusive) -> Bool {
  match Disk.lock(file.handle, byte, 1, mode) {
    :done | :failed(:unsupported | :invalid) => true
    :failed(:busy) => false
    :failed(reason) => fail file.error(reason)
  }
}

fn wait_until(file: io.File, is_ready: fn() -> Bool fails io.Error) {
  var tries = 0
  while not is_ready() {
    tries += 1
    if tries == quiet_tries { Log.line("waiting for the lock on {file.name}") }
    if tasks.sleep(pause) is not :woke { fail file.error(:canceled) }
  }
}
