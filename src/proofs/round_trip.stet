// Joins the claims of `encode` and `Band.decode`. The program doesn't call this.

part of chunk

// Encodes a bundle whose first slot is `first`, and decodes any span of its frames.
pub fn round_trip(bundle: Bundle, first: Size, stretch: [Frame], span: Span) -> Band {
  require span.end <= stretch.size

  // Nothing that has a position is refused.
  claim if every time in span.start..span.end {
    has_positions(stretch[time], first, bundle.atoms.size)
  } {
    succeeds
  }

  // Each cell, copy of the box and image flag comes back exactly.
  claim if succeeds {
    every time in span.start..span.end {
      every i in 0..bundle.atoms.size {
        every axis in 0..3 {
          coordinate_in(result.coordinates, result.atom_count, time - span.start, i, axis)
            == stretch[time].coordinates.at(3 * (first + i) + axis)
        }
      }
    }
  }

  // Every atom that changes rows is moved, and no atom is moved to any row but its own.
  claim if succeeds {
    every time in span.start..span.end {
      result.moves.get(time - span.start) is some(moves)
        and are_moves_between(
          moves,
          bundle.atoms,
          stretch,
          first,
          if time == span.start { -1 } else { time - 1 },
          time,
        )
    }
  }

  headings = stretch.map(frame => frame.heading)
  counts = cell_counts(headings)
  bytes = encode(bundle, first, stretch, counts)
  spec stored = stored_in(bytes, bundle, counts)
  proof frames_fit(stored, stretch, first, span.end)
  prove every time in span.start..span.end {
    if has_positions(stretch[time], first, bundle.atoms.size) {
      stored.has_positions(time, headings[time].axes)
    }
  } by {
    prove stored.has_frame(time, stretch[time], first)
  }

  var band = Band.new(bundle.atoms.size, span)
  band.decode(bytes, bundle, 0, headings, counts, span)
  prove every time in span.start..span.end {
    band.moves.get(time - span.start) is some(moves)
      and are_moves_between(
        moves,
        bundle.atoms,
        stretch,
        first,
        if time == span.start { -1 } else { time - 1 },
        time,
      )
  } by {
    prove band.moves[time - span.start] == stored.moves(span, time, bundle.atoms.size)
    moves_are_the_frames(stored, stretch, first, span, time)
  }

  band
}

spec fn has_positions(frame: Frame, first: Int, size: Int) -> Bool {
  every axis in 0..3 {
    every i in 0..size {
      coordinate = frame.coordinates.at(3 * (first + i) + axis)
      frame.heading.axes[axis].restore(coordinate.snapped()) is not none
    }
  }
}

spec fn are_moves_between(
  moves: [Move],
  atoms: [u32],
  stretch: [Frame],
  first: Int,
  last_time: Int,
  time: Int,
) -> Bool {
  (every move in moves {
    any i in 0..atoms.size {
      move.atom == atoms[i] and move.row == row_at(stretch, atoms, first, time, i)
    }
  })
    and every i in 0..atoms.size {
      row_at(stretch, atoms, first, time, i) == row_at(stretch, atoms, first, last_time, i)
        or any move in moves {
          move.atom == atoms[i] and move.row == row_at(stretch, atoms, first, time, i)
        }
    }
}

proof fn frames_fit(stored: Stored, stretch: [Frame], first: Int, end: Size) {
  require end <= stretch.size,
    every time in 0..stretch.size { stored.has_frame(time, stretch[time], first) }
  claim stored.fits(end)

  size = stored.atoms.size
  prove every place in 0..3 * end * size {
    -(1 << 31) <= entry_at(stored.images, 3 * size, place) < 1 << 31
  } by {
    (time, axis, i) = (place / size / 3, place / size % 3, place % size)
    prove stored.has(time, axis, i, stretch[time].coordinates.at(3 * (first + i) + axis))
  }
}

proof fn moves_are_listed(stored: Stored, span: Span, time: Int, count: Int) {
  require 0 <= count <= stored.atoms.size
  decreases count

  spec (moves, last_time) =
    (stored.moves(span, time, count), if time == span.start { -1 } else { time - 1 })
  claim every move in moves {
    any i in 0..count {
      move.atom == stored.atoms[i] and move.row == stored.row(time, i)
    }
  }

  claim every i in 0..count {
    if stored.row(time, i) != stored.row(last_time, i) and 0 <= stored.row(time, i) < 1 << 32 {
      moves.has(Move { atom: stored.atoms[i], row: u32(stored.row(time, i)) })
    }
  }

  if count > 0 { moves_are_listed(stored, span, time, count - 1) }
}

proof fn moves_are_the_frames(stored: Stored, stretch: [Frame], first: Int, span: Span, time: Int) {
  require span.start <= time < stretch.size,
    every each_time in 0..stretch.size { stored.has_frame(each_time, stretch[each_time], first) }

  spec (size, last_time) = (stored.atoms.size, if time == span.start { -1 } else { time - 1 })
  claim are_moves_between(
    stored.moves(span, time, size),
    stored.atoms,
    stretch,
    first,
    last_time,
    time,
  )

  moves_are_listed(stored, span, time, size)
}
