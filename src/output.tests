import sim
import system { FakeDisk, FakeStdout }

with Fs, Disk, FileInfo, FileControl = FakeDisk.new()
with Signals = sockets.FakeSignals.new(), Stdout = FakeStdout.new()

type Refused {}

// Writes enough to be worth syncing, and then waits in its other work while the sync goes on.
fn save_with_early_sync(work_fails: Bool) {
  save("out", (edit output) => {
    output.add(List.filled(sync_size, u8('a')))
    last = output.sync_during(() => {
      _ = tasks.sleep(1ms)
      if work_fails { fail Refused {} }
      u8('z')
    })

    output.add([last])
  })
}

fn is_whole(bytes: [u8]) -> Bool { bytes.size == sync_size + 1 and bytes.ends_with("az") }

test "a file that's synced early is only saved if the work beside the sync succeeds" {
  io.save("out", "old")
  expect save_with_early_sync(true) fails Refused {}
  expect Fs.files.keys() == ["out"] and io.read("out") == "old".bytes

  save_with_early_sync(false)
  expect io.list_names(".") == ["out"] and Fs.open_count() == 0 and is_whole(io.read("out"))
}

test "whatever fails around an early sync, the file is the old one or the whole new one" {
  set_time_limit(120s)
  io.save("out", "old")
  var is_saved = false
  simulate(() => {
    save_with_early_sync(false) catch _ { return }
    is_saved = true
  })

  Disk.restart(Sim.below(9))
  bytes = io.read("out")
  expect is_whole(bytes) or (not is_saved and bytes == "old".bytes)
}

test "on a disk with no locks, a save goes ahead, and an append still sees a change" {
  io.save("out", "old")
  for _ in 0..8 { Disk.lock.answer_next(:failed(:unsupported)) }
  (first, second) = (turns.wait_for_turn("out"), turns.wait_for_turn("out"))
  save_in_turn("out", first, (edit output) => output.add("first"))
  expect save_in_turn("out", second, (edit output) => output.add("second")) fails turns.Replaced {}
  expect io.read("out") == "first".bytes

  Disk.lock.answer_next(:failed(:unsupported))
  save("out", (edit output) => output.add("packed"))
  expect io.read("out") == "packed".bytes
}
