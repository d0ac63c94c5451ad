// Why a sight leaves out nothing that a part sees in one piece.
part of sight

// Whether a position reaches the byte after the one that the position below it does.
spec fn carries_on(board: Board, position: Int) -> Bool {
  board.wiring.destination(position) is some(byte)
    and board.is_byte(byte)
    and board.is_byte(byte - 1)
    and board.wiring.destination(position - 1) == byte - 1
}

spec fn end_alike(board: Board, start: Int, end: Int, drop: Int) -> Bool {
  opaque
  every position in start..end {
    board.wiring.destination(position) == board.wiring.destination(position - drop)
  }
}

spec fn Piece.is_true(self, board: Board, base: Int) -> Bool {
  opaque
  match @content {
    :bytes(shift) => reach_bytes(board, @start, @end, shift)
    :no_bytes => every position in @start..@end { not board.is_same_byte(position, position) }
    :mirror(drop) => 0 < drop <= @start - base and end_alike(board, @start, @end, drop)
  }
}

spec fn tile(pieces: [Piece], base: Int, end: Int) -> Bool {
  (if pieces.size == 0 {
    end == base
  } else {
    pieces[0].start == base and pieces[pieces.size - 1].end == end
  })
    and (every piece in pieces { base <= piece.start < piece.end <= end })
    and (every i in 1..pieces.size { pieces[i - 1].end == pieces[i].start })
    and every j in 0..pieces.size {
      every i in 0..j { pieces[i].end <= pieces[j].start }
    }
}

// Whether the pieces have the positions in `base..end`, tell the truth, and cut no run in two.
spec fn cover(board: Board, pieces: [Piece], base: Int, end: Int) -> Bool {
  opaque
  tile(pieces, base, end) and every piece in pieces {
    piece.is_true(board, base)
      and (piece.start == base or not carries_on(board, piece.start))
      and if piece.content is :mirror(_) { not carries_on(board, piece.end) }
  }
}

proof fn pieces_join(board: Board, base: Int, lower: Piece, upper: Piece) {
  require lower.is_true(board, base), upper.is_true(board, base)
  require lower.start < lower.end, lower.end == upper.start, upper.start < upper.end
  claim if lower.content == upper.content {
    Piece { ..lower, end: upper.end }.is_true(board, base)
  } else {
    lower.content is :mirror(_) or upper.content is :mirror(_) or not carries_on(board, upper.start)
  }
}

proof fn drops_add(board: Board, upper: Fold, lower: Fold, start: Int, end: Int) {
  require end_alike(board, upper.start, upper.end, upper.drop),
    upper.start <= start,
    end <= upper.end
  require end_alike(board, lower.start, lower.end, lower.drop)
  require lower.start <= start - upper.drop, end - upper.drop <= lower.end
  claim end_alike(board, start, end, upper.drop + lower.drop)
}

proof fn part_ends_alike(board: Board, fold: Fold, start: Int, end: Int) {
  require end_alike(board, fold.start, fold.end, fold.drop), fold.start <= start, end <= fold.end
  claim end_alike(board, start, end, fold.drop)
}

proof fn cut_is_copied(board: Board, fold: Fold, cut: Int) {
  require end_alike(board, fold.start, fold.end, fold.drop)
  claim if fold.start < cut + fold.drop < fold.end and not carries_on(board, cut) {
    not carries_on(board, cut + fold.drop)
  }
}

proof fn piece_is_copied(board: Board, base: Int, fold: Fold, source: Piece, piece: Piece) {
  require end_alike(board, fold.start, fold.end, fold.drop), source.is_true(board, base)
  require fold.drop > 0, max(fold.start, source.start + fold.drop) <= piece.start
  require piece.end <= min(fold.end, source.end + fold.drop)
  require match source.content {
    :bytes(shift) => piece.content is :bytes(copied) and copied == shift + fold.drop
    :no_bytes => piece.content is :no_bytes
    :mirror(drop) => piece.content is :mirror(copied) and copied == drop + fold.drop
  }

  claim piece.is_true(board, base)
}

proof fn run_is_in_one_piece(
  board: Board,
  pieces: [Piece],
  space: Range,
  start: Int,
  end: Int,
  shift: Int,
) {
  require cover(board, pieces, space.start, space.start + space.size)
  require space.start <= start < end <= space.start + space.size,
    reach_bytes(board, start, end, shift)
  claim any piece in pieces { piece.start <= start and end <= piece.end }

  if pieces.find_where(piece => start < piece.end) is some(i) {
    prove pieces[i].start <= start
    if pieces[i].end < end {
      prove pieces[i + 1].start == pieces[i].end
      prove carries_on(board, pieces[i].end)
    }
  }
}

// Whether a piece has the bytes in `first..end`, with this shift or a lower one.
spec fn is_listed(pieces: [Piece], first: Int, end: Int, shift: Int) -> Bool {
  any piece in pieces {
    piece.content is :bytes(lower)
      and lower <= shift
      and piece.start - lower <= first
      and end <= piece.end - lower
  }
}

proof fn run_is_listed(
  board: Board,
  pieces: [Piece],
  space: Range,
  first: Int,
  end: Int,
  shift: Int,
) {
  require cover(board, pieces, space.start, space.start + space.size)
  require space.start <= first + shift < end + shift <= space.start + space.size
  require reach_bytes(board, first + shift, end + shift, shift)
  decreases first + shift - space.start
  claim is_listed(pieces, first, end, shift)

  run_is_in_one_piece(board, pieces, space, first + shift, end + shift, shift)
  if pieces.first_where(one => one.start <= first + shift and end + shift <= one.end)
      is some(piece) {
    prove piece.is_true(board, space.start)
    prove board.wiring.destination(first + shift) == first
    if piece.content is :mirror(drop) {
      run_is_listed(board, pieces, space, first, end, shift - drop)
    }
  }
}

proof fn run_is_in_device(board: Board, start: Int, end: Int, shift: Int) {
  require start < end, reach_bytes(board, start + shift, end + shift, shift)
  claim board.is_in_device(start, end - start)

  prove board.wiring.destination(start + shift) == start

  destination_is_reached(board.wiring, start + shift)
  prove every byte in start..end { board.is_byte(byte) } by {
    prove board.wiring.destination(byte + shift) == byte
  }

  bytes_are_in_one_device(board, start, end - start)
}

pub proof fn stretches_are_in_order(sight: Sight, board: Board, part: Int) {
  require sight.is_of(board, part)
  claim are_in_order(sight.stretches)
  claim every stretch in sight.stretches {
    board.is_in_device(stretch.start, stretch.end - stretch.start)
  } by {
    run_is_in_device(board, stretch.start, stretch.end, stretch.shift)
  }
}

proof fn whole_is_a_run(board: Board, part: Int, start: Int, range: Range) {
  require board.is_in_device(range.start, range.size)
  claim sees_whole(board, part, start, range)
    == (board.has_positions(part, start, range.size)
      and reach_bytes(board, start, start + range.size, start - range.start))

  prove every byte in range.start..range.start + range.size {
    board.is_byte(byte) and board.wiring.destination(byte) == byte
  } by {
    byte_is_its_own_destination(board, byte)
  }

  if sees_whole(board, part, start, range) {
    prove every position in start..start + range.size {
      board.wiring.destination(position) == position - (start - range.start)
    } by {
      prove board.is_same_byte(range.start + (position - start), start + (position - start))
    }
  }
}

pub proof fn whole_is_in_a_stretch(
  sight: Sight,
  board: Board,
  part: Int,
  start: Int,
  range: Range,
) {
  require sight.is_of(board, part), board.is_in_device(range.start, range.size)
  claim if sees_whole(board, part, start, range) {
    any stretch in sight.stretches {
      stretch.holds(range) and range.start + stretch.shift <= start
    }
  }

  if sees_whole(board, part, start, range) {
    whole_is_a_run(board, part, start, range)
    seen = Stretch { start: range.start, end: range.start + range.size, shift: start - range.start }
    prove seen.is_true(board, part)
    prove has_all_of(sight.stretches, seen)
  }
}

pub proof fn lowest_stretch_is_first(
  sight: Sight,
  board: Board,
  part: Int,
  lowest: Stretch,
  range: Range,
) {
  require sight.is_of(board, part), range.size > 0, sight.stretches.has(lowest), lowest.holds(range)
  require every stretch in sight.stretches {
    if stretch.holds(range) { lowest.shift <= stretch.shift }
  }

  claim board.is_in_device(range.start, range.size)
  claim sees_first(board, part, range.start + lowest.shift, range)

  run_is_in_device(board, lowest.start, lowest.end, lowest.shift)
  whole_is_a_run(board, part, range.start + lowest.shift, range)
  prove every start in spacing * part..range.start + lowest.shift {
    not sees_whole(board, part, start, range)
  } by {
    whole_is_in_a_stretch(sight, board, part, start, range)
  }
}
