// Decides by their time steps whether a dump's frames can follow an archive's, and which they
// replace.

import ./dump
import ./frames { Heading }

// Frames are counted from 1.
pub type Refusal =
  | unknown_in_dump(frame: Int)
  | unknown_in_archive(frame: Int)
  | not_later(archive_last: Int, first: Int)
  | replaces_all(first: Int)
  | goes_back(from: Int, to: Int)
  | ends_earlier(archive_last: Int, last: Int)

const unknown = "its time step is missing, or isn't a whole number that fits in 64 bits"

Refusal is Shown {
  fn text(self) -> Text {
    match self {
      :unknown_in_dump(frame) => "frame {frame}: {unknown}"
      :unknown_in_archive(frame) => "the archive's frame {frame}: {unknown}"
      :not_later(archive_last, first) =>
        "the dump begins at time step {first}, but the archive ends at {archive_last}"
          + " (--restart replaces the frames that were redone)"
      :replaces_all(first) =>
        "the dump begins at time step {first}, so --restart would take off every frame"
      :goes_back(from, to) => "the archive's time step goes back from {from} to {to},"
        + " so --restart could take off frames that weren't redone"
      :ends_earlier(archive_last, last) =>
        "the dump ends at time step {last}, which is before the archive's last, {archive_last}"
    }
  }
}

pub fn in_dump(heading: Heading, frame: Int) -> Int {
  dump.time_step_in(heading.preamble) else fail Refusal.unknown_in_dump(frame)
}

pub fn in_archive(heading: Heading, frame: Int) -> Int {
  dump.time_step_in(heading.preamble) else fail Refusal.unknown_in_archive(frame)
}

pub fn check_follows(archive_last: Int, first: Int) {
  if first <= archive_last { fail Refusal.not_later(archive_last, first) }
}

// A restarted job has to get as far as the one before it did.
pub fn check_catches_up(archive_last: Int, last: Int) {
  if last < archive_last { fail Refusal.ends_earlier(archive_last, last) }
}

spec fn are_redone(steps: [Int?], start: Int, first: Int) -> Bool {
  every i in 0..steps.size { i < start or (steps[i] is some(step) and step >= first) }
}

spec fn goes_back_after(steps: [Int?], i: Int) -> Bool {
  0 <= i < steps.size - 1 and steps[i] is some(from) and steps[i + 1] is some(to) and from > to
}

// Returns how many of a stretch's frames stay, when a job restarts at the time step `first`. The
// archive has `done` frames before these.
pub fn count_kept(steps: [Int?], done: Size, first: Int) -> Size {
  // Frames go for as long as they were redone, and only a time step that's needed has to be known.
  claim if succeeds {
    result <= steps.size
      and are_redone(steps, result, first)
      and (result == 0 or (steps[result - 1] is some(step) and step < first))
  }

  claim fails == any i in 0..steps.size {
    (steps[i] is none or goes_back_after(steps, i)) and are_redone(steps, i + 1, first)
  }

  // Even if the time steps are out of order, no frame from before the restart is lost.
  claim every i in 0..steps.size {
    if succeeds and steps[i] is some(step) and step < first { i < result }
  }

  // Nor is any frame from before a reset.
  claim every i in 1..steps.size {
    if succeeds and steps[i - 1] is some(from) and steps[i] is some(to) and from > to {
      i <= result
    }
  }

  for i in reverse 0..steps.size {
    step = steps[i] else fail Refusal.unknown_in_archive(done + i + 1)
    if step < first { return i + 1 }
    if i + 1 < steps.size and steps[i + 1] is some(next) and step > next {
      fail Refusal.goes_back(step, next)
    }
  }

  0
}
