// Counts boundary crossings for a dump that has wrapped coordinates and no image flags.
//
// They're counted before snapping, and stored as image flags. Counting them afterward could give
// another answer, for an atom that moves almost exactly half of the box between two frames.

must not panic

import ./grid { Axis, Length }

pub data TooMany {}

// A frame, as a counter was given it.
pub spec data Sample { positions: List<Length>, axes: [Axis; 3], is_periodic: [Bool; 3] }

// Has each coordinate's position and image flag in the latest frame, and is empty at first.
// `earlier` has the flags of the run's first frame, if the counter was resumed from there.
pub type Counter {
  positions: List<Length> = [],
  pub readonly images: List<i32> = [],
  pub readonly run: ProofOnly<List<Sample>> = proof_only([]),
  pub readonly earlier: ProofOnly<List<i32>> = proof_only([]),
}
  // Each flag is the total of the crossings in the whole run so far.
  claim @images.size == @positions.size
  claim @images.is_empty() or (@run.last() is some(last) and last.positions == @positions)
  claim every at in 0..@images.size { @images[at] == total_of(@earlier, @run, at) }

spec fn total_of(earlier: [i32], run: [Sample], at: Int) -> Int {
  (earlier.get(at) else 0) + crossings_in(run, at)
}

spec fn crossings_in(run: [Sample], at: Int) -> Int {
  if run.size < 2 { return 0 }
  crossings_in(run[..run.size - 1], at)
    + crossings_from(run[run.size - 2].positions, run[run.size - 1], at)
}

spec fn crossings_from(positions: [Length], next: Sample, at: Int) -> Int {
  before = positions.get(at) else return 0
  after = next.positions.get(at) else return 0
  if next.is_periodic[at % 3] { between(before, after, next.axes[at % 3].width) } else { 0 }
}

pub fn Counter.new() -> Counter { Counter {} }

// Goes on from a frame whose crossings have been counted already.
pub fn Counter.resume(
  take positions: List<Length>,
  take images: List<i32>,
  axes: [Axis; 3],
) -> Counter {
  require images.size == positions.size
  claim result.images == old images and result.earlier == old images
  claim result.run.size == 1 and result.run[0].positions == old positions

  // Nothing asks which axes wrap in a run's first frame.
  spec run = [Sample { positions, axes, is_periodic: [false; 3] }]
  Counter { run: proof_only(run), earlier: proof_only(images), positions, images }
}

// Moves on to a frame, which has x, y and z for each atom. A new counter's flags start at 0. Flags
// stay as they are along an axis with no wrapping. A failure leaves the counter empty.
pub fn Counter.count(
  edit self,
  take positions: List<Length>,
  axes: [Axis; 3],
  is_periodic: [Bool; 3],
) {
  spec sample = Sample { positions: old positions, axes, is_periodic }
  spec goes_on = (old @images).size == sample.positions.size
  spec run = if goes_on { old @run + [sample] } else { [sample] }
  spec earlier = if goes_on { old @earlier } else { [] }

  require positions.size % 3 == 0
  claim if succeeds {
    identical(@run, run) and @earlier == earlier and @images.size == sample.positions.size
  }

  claim succeeds
    == every at in 0..sample.positions.size { -(1 << 31) <= total_of(earlier, run, at) < 1 << 31 }

  var (lasts, images) = (@positions.take(), @images.take())
  if lasts.size != positions.size {
    (lasts, images) = (positions, List.filled(positions.size, 0))
  }

  add_crossings(lasts, positions, axes, is_periodic, edit images)
  (@positions, @images, @run, @earlier) = (positions, images, proof_only(run), proof_only(earlier))
}

inline fn add_crossings(
  lasts: [Length],
  positions: [Length],
  axes: [Axis; 3],
  is_periodic: [Bool; 3],
  edit images: [i32],
) {
  require lasts.size == positions.size, images.size == positions.size
  proved require positions.size % 3 == 0

  spec sample = Sample { positions, axes, is_periodic }
  claim succeeds == every at in 0..images.size {
    -(1 << 31) <= (old images)[at] + crossings_from(lasts, sample, at) < 1 << 31
  }

  claim if succeeds {
    every at in 0..images.size {
      images[at] == (old images)[at] + crossings_from(lasts, sample, at)
    }
  }

  for atom in 0..positions.size / 3 {
    for axis in 0..3 {
      invariant every at in 0..images.size {
        images[at]
          == (old images)[at]
            + if at < 3 * atom + axis { crossings_from(lasts, sample, at) } else { 0 }
      }

      at = 3 * atom + axis
      if not is_periodic[axis] { continue }
      crossed = between(lasts[at], positions[at], axes[axis].width)
      images[at] = i32.of(images[at] + crossed) else fail TooMany {}
    }
  }
}

// Say that a coordinate had really crossed `truth[time]` times by each frame, and never moved as
// far as half the box between two. Then that's the count, however long the run.
pub proof fn no_crossing_is_gained_or_lost(run: [Sample], at: Int, truth: [Int]) {
  require run.size > 0, truth.size == run.size, truth[0] == 0, at >= 0
  require every sample in run { at < sample.positions.size and sample.is_periodic[at % 3] }
  require every time in 1..run.size {
    width = run[time].axes[at % 3].width
    moved = run[time].positions[at]
      + (truth[time] - truth[time - 1]) * width
      - run[time - 1].positions[at]
    2 * moved.abs() < width
  }

  decreases run.size
  claim crossings_in(run, at) == truth[run.size - 1]

  if run.size > 1 {
    last = run.size - 1
    no_crossing_is_gained_or_lost(run[..last], at, truth[..last])

    // The last jump's true crossings make a path of under half a box, so they're the ones counted.
    only_one_way_is_short(
      run[last - 1].positions[at],
      run[last].positions[at],
      run[last].axes[at % 3].width,
      truth[last] - truth[last - 1],
    )
  }
}

// After a resume, one jump is measured from where the archive has the atom. That gives the same
// count, unless the jump is within half a step of half the box.
pub proof fn a_stored_position_counts_alike(
  axis: Axis,
  before: Length,
  after: Length,
  width: Length,
) {
  require -grid.input_limit <= before <= grid.input_limit, width > 0

  spec crossed = between(before, after, width)

  require 2 * (after + crossed * width - before).abs() + axis.step < width

  claim axis.restore(axis.snap(before)) is some(stored) and between(stored, after, width) == crossed

  // Snapping adds at most half a step to the path, so it is still the only one under half a box.
  grid.comes_back_within_half_a_step(axis, before)
  if axis.restore(axis.snap(before)) is some(stored) {
    only_one_way_is_short(stored, after, width, crossed)
  }
}

proof fn only_one_way_is_short(before: Length, after: Length, width: Length, crossed: Int) {
  require 2 * (after + crossed * width - before).abs() < width
  claim between(before, after, width) == crossed
}

// Returns how many times an atom left by the high wall, less how many by the low one, if it went
// the shortest way.
inline fn between(before: Length, after: Length, width: Length) -> Int {
  require width > 0
  claim 2 * (after + result * width - before).abs() <= width
  claim if 2 * (after - before).abs() <= width { result == 0 }

  jump = before - after
  if 2 * jump.abs() <= width { 0 } else { (2 * jump + width).floor_div(2 * width) }
}

expect [(9, 1), (1, 9), (0, 5), (5, 0), (0, 31)].map(((from, to)) => between(from, to, 10))
  == [1, -1, 0, 0, -3]

test "a resumed counter goes on from its flags, as far as 32 bits can count" {
  axes = [Axis.of(0, 100, 10) else panic("it fits"); 3]
  var counter = Counter.resume([90, 10, 90], [5, 5, 0x7fff_ffff], axes)
  counter.count([10, 90, 90], axes, [true; 3])
  expect counter.images == [6, 4, 0x7fff_ffff]
  expect counter.count([10, 90, 10], axes, [true; 3]) fails TooMany {}
}
