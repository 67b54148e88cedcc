// Decides by their time steps whether a dump's frames can follow an archive's, and which they
// replace.

import ./archive { Reader, Unreadable }
import ./frames { Heading }
import ./headings

// Frames are counted from 1.
pub type Refusal =
  | unknown_in_dump(frame: Int)
  | unknown_in_archive(frame: Int)
  | not_later(archive_last: Int, first: Int)
  | replaces_all(first: Int)
  | goes_back(from: Int, to: Int)
  | ends_earlier(archive_last: Int, last: Int)

const unknown = "its time step is missing, or isn't a whole number that fits in 64 bits"

Refusal is Shown {
  fn text(self) -> Text {
    match self {
      :unknown_in_dump(frame) => "frame {frame}: {unknown}"
      :unknown_in_archive(frame) => "the archive's frame {frame}: {unknown}"
      :not_later(archive_last, first) =>
        "the dump begins at time step {first}, but the archive ends at {archive_last}"
          + " (--restart replaces the frames that were redone)"
      :replaces_all(first) =>
        "the dump begins at time step {first}, so --restart would take off every frame"
      :goes_back(from, to) => "the archive's time step goes back from {from} to {to},"
        + " so --restart could take off frames that weren't redone"
      :ends_earlier(archive_last, last) =>
        "the dump ends at time step {last}, which is before the archive's last, {archive_last}"
    }
  }
}

// Where a dump meets an archive. `kept` of the archive's frames stay, and the dump's come after
// them.
pub type Seam { pub readonly kept: Size, archive_last: Int, first: Int, restarts: Bool }

// A restart takes off the frames that the dump has redone. Otherwise they all stay.
pub fn Seam.find(reader: Reader, first_heading: Heading, restarts: Bool) -> Seam {
  (first, archive_last) = (in_dump(first_heading, 1), last_in_archive(reader))
  kept = if restarts { frames_before(reader, first) } else { reader.frame_count() }
  Seam { kept, archive_last, first, restarts }
}

// Without a restart, the dump has to begin after the archive ends.
pub fn Seam.check_start(self) {
  if not @restarts and @first <= @archive_last { fail Refusal.not_later(@archive_last, @first) }
}

// A restarted job has to get as far as the one before it did. This takes its last frame's heading
// and number.
pub fn Seam.check_end(self, heading: Heading, frame: Int) {
  if not @restarts { return }
  last = in_dump(heading, frame)
  if last < @archive_last { fail Refusal.ends_earlier(@archive_last, last) }
}

fn in_dump(heading: Heading, frame: Int) -> Int {
  headings.time_step_in(heading.preamble) else fail Refusal.unknown_in_dump(frame)
}

fn last_in_archive(reader: Reader) -> Int {
  // pack never writes an archive with no frames.
  stretch = reader.stretches.last() else fail Unreadable.damaged
  headings.time_step_in(reader.headings(stretch)[stretch.frame_count - 1].preamble)
    else fail Refusal.unknown_in_archive(reader.frame_count())
}

// Returns how many frames are left once those that a dump has redone are taken off the end.
fn frames_before(reader: Reader, first: Int) -> Size {
  var steps = List<Int?>()
  for stretch in reverse reader.stretches {
    // The next stretch's first frame comes again, since there may be a reset between the two. It
    // was redone, so it's never among those that stay.
    own = reader.headings(stretch).map(heading => headings.time_step_in(heading.preamble))
    steps = own + steps.first_items(1)
    count = count_kept(steps, stretch.first_frame, first)
    if count > 0 { return stretch.first_frame + count }
  }

  fail Refusal.replaces_all(first)
}

spec fn are_redone(steps: [Int?], start: Int, first: Int) -> Bool {
  every i in 0..steps.size { i < start or (steps[i] is some(step) and step >= first) }
}

spec fn goes_back_after(steps: [Int?], i: Int) -> Bool {
  0 <= i < steps.size - 1 and steps[i] is some(from) and steps[i + 1] is some(to) and from > to
}

// Takes the time steps of any consecutive frames, and returns how many of those stay when a job
// restarts at the time step `first`. The archive has `done` frames before these, and any after them
// were redone.
fn count_kept(steps: [Int?], done: Size, first: Int) -> Size {
  // Frames go for as long as they were redone, and only a time step that's needed has to be known.
  claim if succeeds {
    result <= steps.size
      and are_redone(steps, result, first)
      and (result == 0 or (steps[result - 1] is some(step) and step < first))
  }

  claim fails == any i in 0..steps.size {
    (steps[i] is none or goes_back_after(steps, i)) and are_redone(steps, i + 1, first)
  }

  // Even if the time steps are out of order, no frame from before the restart is lost.
  claim every i in 0..steps.size {
    if succeeds and steps[i] is some(step) and step < first { i < result }
  }

  // Nor is any frame from before a reset.
  claim every i in 1..steps.size {
    if succeeds and steps[i - 1] is some(from) and steps[i] is some(to) and from > to {
      i <= result
    }
  }

  for i in reverse 0..steps.size {
    step = steps[i] else fail Refusal.unknown_in_archive(done + i + 1)
    if step < first { return i + 1 }
    if i + 1 < steps.size and steps[i + 1] is some(next) and step > next {
      fail Refusal.goes_back(step, next)
    }
  }

  0
}
