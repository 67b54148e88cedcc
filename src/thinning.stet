// Chooses the frames that `pack --every` keeps. Frames are counted from 0 here.

// One frame in this many is kept.
pub type Stride = Int where 1 <= it <= 1_000_000_000

// How many of a dump's first frames are kept.
spec fn kept_of(count: Int, stride: Stride) -> Int { (count + stride - 1) / stride }

// Returns the frames to keep from a batch. The dump has `done` frames before these.
pub fn thin<T>(take batch: List<T>, done: Size, stride: Stride) -> List<T> {
  // However the dump is divided into batches, the archive's frame k is the dump's k * stride.
  spec first = kept_of(done, stride)
  claim first + result.size == kept_of(done + (old batch).size, stride)
  claim every k in 0..result.size {
    identical(result[k], (old batch)[(first + k) * stride - done])
  }

  // Someone who didn't ask for thinning loses nothing, and nobody gets an empty archive.
  claim if stride == 1 { identical(result, old batch) }
  claim if done == 0 and (old batch).size > 0 { result.size > 0 }

  if stride == 1 { return batch }
  var kept = List<T>()
  for i, frame in take batch {
    if (done + i) % stride == 0 { kept.push(frame) }
  }

  kept
}

expect thin([0, 1, 2, 3], 0, 3) == [0, 3]
expect thin([4, 5], 4, 3) == []
expect thin([5, 6, 7, 8, 9, 10], 5, 3) == [6, 9]

// Returns how many of the frames that are kept from a dump have a skipped one just after them.
pub fn gap_count(frame_count: Size, stride: Stride) -> Size {
  // They're the first ones that are kept.
  claim every k: Size {
    (k < result) == (k * stride + 1 < frame_count and (k * stride + 1) % stride != 0)
  }

  if stride == 1 { 0 } else { (frame_count + stride - 2) / stride }
}
