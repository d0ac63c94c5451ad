// Why a buffer is found wherever it appears.
part of sighting

// Whether `found` is the view's lowest position for the byte that the buffer has at `position`.
spec fn is_seen_at(buffer: Buffer, view: View, position: Int, found: Int?) -> Bool {
  buffer.board.wiring.destination(position) is some(byte)
    and buffer.board.is_byte(byte)
    and is_lowest(buffer.board.wiring, view.space, byte, found)
}

spec fn SeenRun.has(self, position: Int) -> Bool { @at <= position < @at + @positions.size }

spec fn SeenRun.is_inside(self, start: Int, end: Int) -> Bool {
  start <= @at < @at + @positions.size <= end
}

spec fn SeenRun.is_seen(self, buffer: Buffer, view: View) -> Bool {
  every i in 0..@positions.size { is_seen_at(buffer, view, @at + i, @positions.start + i) }
}

// Whether the runs have each of the buffer's positions below `end` once, in order, and are true.
spec fn are_seen(buffer: Buffer, view: View, runs: [SeenRun], end: Int) -> Bool {
  (every run in runs {
    run.is_inside(buffer.range.start, end) and run.is_seen(buffer, view)
  })
    and (every j in 0..runs.size {
      every i in 0..j { runs[i].at + runs[i].positions.size <= runs[j].at }
    })
    and every position in buffer.range.start..end {
      any run in runs { run.has(position) }
    }
}

proof fn byte_is_seen(buffer: Buffer, view: View, run: Run, position: Int, found: Int?) {
  require view.is_of(buffer.board), run.is_true(buffer.board), run.has(position)
  require view.finds(run.bytes.start + (position - run.at), found)
  claim is_seen_at(buffer, view, position, found)

  destination_is_a_stop(buffer.board.wiring, position)
}

proof fn all_are_seen(buffer: Buffer, view: View, part: Int, seen: [SeenRun]) {
  require buffer.board.is_space(part, view.space),
    are_seen(buffer, view, seen, buffer.range.start + buffer.range.size)
  claim every position in buffer.range.start..buffer.range.start + buffer.range.size {
    sees_byte(buffer.board, part, position)
  }

  claim seen.size > 0 and is_seen_at(buffer, view, buffer.range.start, seen[0].positions.start)
  claim not_whole_below(buffer.board, part, seen[0].positions.start, buffer.range)
}

proof fn seen_runs_are_apart(buffer: Buffer, view: View, seen: [SeenRun]) {
  require are_seen(buffer, view, seen, buffer.range.start + buffer.range.size)
  claim every j in 0..seen.size {
    every i in 0..j { are_apart(seen[i].positions, seen[j].positions) }
  }

  claim every position in buffer.range.start..buffer.range.start + buffer.range.size {
    any run in seen { run.has(position) }
  }

  claim every run in seen {
    run.is_inside(buffer.range.start, buffer.range.start + buffer.range.size)
  }

  prove every j in 0..seen.size {
    every i in 0..j { are_apart(seen[i].positions, seen[j].positions) }
  } by {
    two_runs_are_apart(buffer, view, seen[i], seen[j])
  }
}

proof fn two_runs_are_apart(buffer: Buffer, view: View, lower: SeenRun, upper: SeenRun) {
  require lower.is_seen(buffer, view),
    upper.is_seen(buffer, view),
    lower.positions.size > 0,
    upper.positions.size > 0
  require buffer.range.start <= lower.at, lower.at + lower.positions.size <= upper.at
  require upper.at + upper.positions.size <= buffer.range.start + buffer.range.size
  claim are_apart(lower.positions, upper.positions)
}

// Whether these runs have all of the buffer's bytes, in the order of their lowest positions.
spec fn is_lookup(buffer: Buffer, view: View, runs: [SeenRun]) -> Bool {
  (every run in runs {
    run.is_inside(buffer.range.start, buffer.range.start + buffer.range.size)
      and run.is_seen(buffer, view)
  })
    and (every j in 0..runs.size {
      every i in 0..j {
        runs[i].positions.start + runs[i].positions.size <= runs[j].positions.start
      }
    })
    and every position in buffer.range.start..buffer.range.start + buffer.range.size {
      any run in runs { run.has(position) }
    }
}

spec fn subject_of(buffer: Buffer) -> Subject {
  Subject { board: buffer.board, buffer: buffer.range }
}

proof fn label_is_same_byte(buffer: Buffer, position: Int, at: Int) {
  claim (subject_of(buffer).label(position) == at)
    == (buffer.range.holds(at) and buffer.board.is_same_byte(at, position))
}

proof fn lookup_gives_label(buffer: Buffer, view: View, runs: [SeenRun], position: Int) {
  require view.is_of(buffer.board), is_lookup(buffer, view, runs)
  require view.is_unmirrored(position, position + 1)
  claim every run in runs {
    if run.positions.holds(position) {
      subject_of(buffer).label(position) == run.at + (position - run.positions.start)
    }
  }

  claim subject_of(buffer).label(position) is none
    or any run in runs { run.positions.holds(position) }

  if subject_of(buffer).label(position) is some(at) {
    label_is_same_byte(buffer, position, at)
    if buffer.board.wiring.destination(position) is some(byte) {
      unfolded_is_lowest(view, buffer.board, position, byte)
    }
  }
}

proof fn whole_is_a_run(buffer: Buffer, part: Int, start: Int) {
  claim sees_whole(buffer.board, part, start, buffer.range)
    == (buffer.board.has_positions(part, start, buffer.range.size)
      and is_run(subject_of(buffer), start, start + buffer.range.size, start - buffer.range.start))

  prove every i in 0..buffer.range.size {
    (subject_of(buffer).label(start + i) == buffer.range.start + i)
      == buffer.board.is_same_byte(buffer.range.start + i, start + i)
  }
}

spec fn is_full_run(buffer: Buffer, piece: Piece) -> Bool {
  piece.content is :bytes(_) and piece.end - piece.start == buffer.range.size
}

proof fn run_is_in_buffer(buffer: Buffer, piece: Piece, base: Int) {
  require piece.is_true(subject_of(buffer), base), piece.start < piece.end
  claim if piece.content is :bytes(shift) {
    buffer.range.holds(piece.start - shift) and buffer.range.holds(piece.end - 1 - shift)
  }
}

// `first` is the index of the first piece that has the whole buffer, or else the number of pieces.
proof fn first_full_run_is_lowest(
  buffer: Buffer,
  space: Range,
  part: Int,
  pieces: [Piece],
  first: Int,
) {
  spec (board, range) = (buffer.board, buffer.range)
  spec limit = pieces.get(first)?.start else (spacing * (part + 1))

  require board.is_space(part, space)
  require cover(subject_of(buffer), pieces, space.start, space.start + space.size)
  require 0 <= first <= pieces.size, every i in 0..first { not is_full_run(buffer, pieces[i]) }
  require first == pieces.size or is_full_run(buffer, pieces[first])

  claim first == pieces.size or sees_whole(board, part, limit, range)
  claim not_whole_below(board, part, limit, range)

  prove every piece in pieces {
    if piece.content is :bytes(shift) {
      range.holds(piece.start - shift) and range.holds(piece.end - 1 - shift)
    }
  } by {
    run_is_in_buffer(buffer, piece, space.start)
  }

  whole_is_a_run(buffer, part, limit)
  prove every start in spacing * part..limit { not sees_whole(board, part, start, range) } by {
    if sees_whole(board, part, start, range) {
      run_is_listed(
        subject_of(buffer),
        pieces,
        space,
        range.start,
        range.start + range.size,
        start - range.start,
      )
    }
  }
}
