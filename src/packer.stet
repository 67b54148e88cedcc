// Stores a dump's frames in an archive, a batch at a time, for both pack and append. It holds about
// one stretch of them in memory.

import ./archive { StretchSize }
import ./crossings { Counter }
import ./dump
import ./frames { Frame, Heading }
import ./headings
import ./layout { Bundle }
import ./output { Output }
import ./parser { Parser }
import ./scan { Scanner }
import ./source { BadFrame, Source }
import ./thinning { Stride }

// There's a `counter` if the dump doesn't show its crossings. `stretch` has the frames that are
// waiting for more, and `last_heading` is that of the last frame that was read.
pub type Packer {
  pub readonly input: Source,
  pub readonly last_heading: Heading? = none,
  scanner: Scanner,
  counter: Counter?,
  stride: Stride,
  writer: archive.Writer,
  bundles: List<Bundle>,
  stretch_size: StretchSize,
  stretch: List<Frame> = [],
}

// The writer has been given the manifest that has these bundles.
pub fn Packer.new(
  take input: Source,
  take parser: Parser,
  take writer: archive.Writer,
  take bundles: List<Bundle>,
  stretch_size: StretchSize,
  stride: Stride = 1,
) -> Packer {
  parser.arrange(bundles.flat_map(bundle => bundle.atoms))
  counter = if parser.roster.columns.lacks_crossings() { some(Counter.new()) } else { none }
  Packer { input, scanner: Scanner.new(parser), counter, stride, writer, bundles, stretch_size }
}

// Has any crossings that are counted go on from a frame that was read back from the archive.
pub fn Packer.count_on_from(edit self, stored: Frame) {
  if @counter is not none { @counter = counter_after(stored) }
}

// Stores the dump's next frames. Returns false if there were none left.
pub fn Packer.add_batch(edit self, edit output: Output) -> Bool {
  output.check()
  (done, wanted) = (@input.frame_count, @stretch_size - @stretch.size)
  var batch = output.sync_during(() => @input.next(@scanner, wanted)) else return false
  @last_heading = batch.last()?.heading

  // Skipped frames count too, since an atom may go any distance between two that are kept.
  if edit @counter is some(counter) { count_crossings(edit counter, edit batch, done) }
  @add_frames(thinning.thin(batch, done, @stride), edit output)
  true
}

// The frames' crossings have been counted.
pub fn Packer.add_frames(edit self, take frames: List<Frame>, edit output: Output) {
  for frame in take frames {
    @stretch.push(frame)
    if @stretch.size == @stretch_size {
      @writer.add_stretch(@stretch, @bundles, edit output)
      @stretch.clear()
    }
  }
}

// Ends the archive. Returns the number of the dump's frame that salvage left out, if there is one.
pub fn Packer.finish(edit self, edit output: Output) -> Int? {
  if not @stretch.is_empty() { @writer.add_stretch(@stretch, @bundles, edit output) }
  if @counter is not none {
    @writer.add_gaps(thinning.gap_count(@input.frame_count, @stride))
  }

  @writer.finish(edit output)
  @input.left_out
}

fn count_crossings(edit counter: Counter, edit batch: [Frame], done: Size) {
  for i, edit frame in batch {
    is_periodic = headings.periodic_axes(frame.heading.box_text) catch _ { panic("it was parsed") }
    counter.count(frame.positions.take(), frame.heading.axes, is_periodic) catch _ {
      problem = dump.Invalid { reason: "an atom has crossed more often than 32 bits can count" }
      fail BadFrame { number: done + i + 1, problem }
    }

    frame.coordinates.set_images(counter.images)
  }
}

fn counter_after(frame: Frame) -> Counter {
  (stored, axes) = (frame.coordinates, frame.heading.axes)
  positions = List.filled_by(stored.words.size, at => {
    axes[at % 3].restore(stored.get(at).snapped()) else panic("it was checked when it was decoded")
  })

  Counter.resume(positions, List.filled_by(stored.words.size, at => stored.get(at).image), axes)
}
