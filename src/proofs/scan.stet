// What a scan knows at each place, and why its outlooks are true.
part of scan

// Whether `open` has begun, and has each of the first `next` stretches that gets as far as `end`.
spec fn is_open(open: [Stretch], stretches: [Stretch], next: Int, start: Int, end: Int) -> Bool {
  next <= stretches.size
    and (every stretch in open { stretches.has(stretch) and stretch.start <= start })
    and every i in 0..next { stretches[i].end < end or open.has(stretches[i]) }
}

spec fn is_unseen(board: Board, part: Int, range: Range, until: Int) -> Bool {
  opaque
  every later: Range {
    if is_between(range, later, until) and board.is_in_device(later.start, later.size) {
      every start: i128 { not sees_whole(board, part, start, later) }
    }
  }
}

spec fn is_seen(board: Board, part: Int, range: Range, until: Int, reach: Int, shift: Int) -> Bool {
  opaque
  every later: Range {
    if is_between(range, later, until) and later.start + later.size <= reach {
      board.is_in_device(later.start, later.size)
        and sees_first(board, part, later.start + shift, later)
    }
  }
}

proof fn no_stretch_is_unseen(sight: Sight, board: Board, part: Int, range: Range, until: Int) {
  require sight.is_of(board, part)
  require every stretch in sight.stretches {
    stretch.end < range.start + range.size or stretch.start >= until
  }

  claim is_unseen(board, part, range, until)

  prove every later: Range {
    if is_between(range, later, until) and board.is_in_device(later.start, later.size) {
      every start: i128 { not sees_whole(board, part, start, later) }
    }
  } by {
    prove every start: i128 { not sees_whole(board, part, start, later) } by {
      whole_is_in_a_stretch(sight, board, part, start, later)
    }
  }
}

proof fn lowest_is_seen(
  sight: Sight,
  board: Board,
  part: Int,
  range: Range,
  until: Int,
  lowest: Stretch,
) {
  require sight.is_of(board, part), sight.stretches.has(lowest), lowest.start <= range.start
  require every stretch in sight.stretches {
    stretch.end < range.start + range.size
      or stretch.start >= until
      or lowest.shift <= stretch.shift
  }

  claim is_seen(board, part, range, until, lowest.end, lowest.shift)

  prove every later: Range {
    if is_between(range, later, until) and later.start + later.size <= lowest.end {
      board.is_in_device(later.start, later.size)
        and sees_first(board, part, later.start + lowest.shift, later)
    }
  } by {
    lowest_stretch_is_first(sight, board, part, lowest, later)
  }
}

pub proof fn shifts_make_common(board: Board, parts: [Int], shifts: [i128], range: Range) {
  require are_shifts(board, parts, shifts, range)
  claim is_common(board, parts, range)
}
