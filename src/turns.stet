// Keeps an append from undoing what another run does to its archive.
//
// There are two locks, each on a byte far past the file's end:
// - An append holds the turn for as long as it runs, and only other appends wait for that.
// - Any run holds the name for the moment in which it replaces the file, so that none can come
//   between an append's last look and its rename.
// Neither is a flock, since some disks take that to lock every byte.

import io
import system
import tasks

const turn_byte = 1 << 61
const name_byte = turn_byte + 1

// How long a run waits between two tries at a lock, and after how many it says that it's waiting.
const pause = 20ms
const quiet_tries = 500

// An append that finds its archive changed keeps its turn for this long, so that the appends that
// are waiting see the change too. They look once in each pause, and this allows for a busy machine.
const time_to_notice = pause * 10

pub data Replaced {}

Replaced is Shown {
  fn text(self) -> Text {
    "the archive was replaced, changed or removed meanwhile, so nothing was appended"
  }
}

// An append's turn, which lasts until it's dropped. `was` is how the archive was when it began.
pub type Turn { file: io.File, was: io.Stat }

pub fn wait_for_turn(path: Path) -> Turn {
  var file = io.open_to_write(path, create: false)
  loop {
    was = file.stat()
    match try_for_turn(file, path, was) {
      :won => return Turn { file, was }
      :replaced_by_other => fail Replaced {}

      // Either way, there's a new turn to wait for, on whichever file has the name now. Closing the
      // old one lets go of its locks.
      :lost | :replaced_by_append => file = open_again(path)
    }
  }
}

// How a try for the turn ends. It's `lost` if another append that was waiting got there first.
type Outcome = won | lost | replaced_by_append | replaced_by_other

// Waits until the turn is free or the archive has changed, and then tries once to take the turn.
fn try_for_turn(file: io.File, path: Path, was: io.Stat) -> Outcome {
  wait_until(
    file,
    () => Disk.is_locked(file.handle, turn_byte, 1) is not :locked or io.stat(path) != was,
  )

  // While the name is held, no run is partway through replacing the archive.
  wait_until(file, () => try_lock(file, name_byte))
  outcome = outcome_of(try_lock(file, turn_byte), io.stat(path) == was)
  if outcome == :won { _ = try_lock(file, name_byte, :unlock) }
  outcome
}

// An append that replaces the archive lets go of both locks at once. So if the archive has changed
// and the turn is still taken, the change was someone else's.
table outcome_of(has_turn: Bool, is_unchanged: Bool) -> Outcome {
  true  | true  => :won
  false | true  => :lost
  true  | false => :replaced_by_append
  false | false => :replaced_by_other
}

fn open_again(path: Path) -> io.File {
  io.open_to_write(path, create: false) catch io.Error { reason: :missing, .. } { fail Replaced {} }
}

pub fn Turn.check_unchanged(self, path: Path) {
  if io.stat(path) == @was { return }

  // Appends that are waiting need the name's lock to see the change.
  _ = Disk.lock(@file.handle, name_byte, 1, :unlock)
  _ = tasks.sleep(time_to_notice)
  fail Replaced {}
}

// Holds the name until the turn ends, and takes a last look. After this, the archive may be
// replaced.
pub fn Turn.prepare_to_replace(self, path: Path) {
  wait_until(@file, () => try_lock(@file, name_byte))
  @check_unchanged(path)
}

// For a run that replaces whatever is there. It holds the name until the result is dropped.
pub fn lock_name(path: Path) -> io.File? {
  loop {
    file = io.open_to_write(path, create: false) catch io.Error { reason: :missing, .. } {
      return none
    }

    // If another run replaced the file meanwhile, it's the new one's lock that counts.
    wait_until(file, () => try_lock(file, name_byte))
    if io.stat(path) is some(now) and now.is_same_file(file.stat()) { return file }
  }
}

// On a disk with no locks, every run goes ahead.
fn try_lock(file: io.File, byte: Int, mode: system.Lock = :exclusive) -> Bool {
  match Disk.lock(file.handle, byte, 1, mode) {
    :done | :failed(:unsupported | :invalid) => true
    :failed(:busy) => false
    :failed(reason) => fail file.error(reason)
  }
}

fn wait_until(file: io.File, is_ready: fn() -> Bool fails io.Error) {
  var tries = 0
  while not is_ready() {
    tries += 1
    if tries == quiet_tries { Log.line("waiting for the lock on {file.name}") }
    if tasks.sleep(pause) is not :woke { fail file.error(:canceled) }
  }
}
