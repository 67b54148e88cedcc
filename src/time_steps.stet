// Decides by their time steps whether a dump's frames can follow an archive's.

import ./dump
import ./frames { Heading }

// Frames are counted from 1.
pub type Refusal =
  | unknown_in_dump(frame: Int)
  | unknown_in_archive(frame: Int)
  | not_later(archive_last: Int, first: Int)

const unknown = "its time step is missing, or isn't a whole number that fits in 64 bits"

Refusal is Shown {
  fn text(self) -> Text {
    match self {
      :unknown_in_dump(frame) => "frame {frame}: {unknown}"
      :unknown_in_archive(frame) => "the archive's frame {frame}: {unknown}"
      :not_later(archive_last, first) =>
        "the dump begins at time step {first}, but the archive ends at {archive_last}"
          + " (--restart replaces the frames that were redone)"
    }
  }
}

pub fn in_dump(heading: Heading, frame: Int) -> Int {
  dump.time_step_in(heading.preamble) else fail Refusal.unknown_in_dump(frame)
}

pub fn in_archive(heading: Heading, frame: Int) -> Int {
  dump.time_step_in(heading.preamble) else fail Refusal.unknown_in_archive(frame)
}

pub fn check_follows(archive_last: Int, first: Int) {
  if first <= archive_last { fail Refusal.not_later(archive_last, first) }
}
