// Why no aligned place is skipped, and why right outcomes are safe.
part of placement

// Whether `range` would be a place if it were free, and in the right device.
spec fn suits(board: Board, kind: BufferKind, range: Range) -> Bool {
  opaque
  range.size == kind.size
    and is_common(board, kind.parties, range)
    and every part in kind.parties { is_aligned(board, part, range, kind.align) }
}

// Using more memory makes no new place, and no new free range.
proof fn progress_stays_true(progress: Progress, board: Board, used: [Range], bytes: Range) {
  require progress.is_true(board, used)
  claim progress.is_true(board, used + [bytes])
}

spec fn align_all(shifts: [i128], start: Int, align: Int) -> Bool {
  every shift in shifts { is_multiple(start + shift, align) }
}

proof fn first_is_aligned_too(shifts: [i128], start: Int, first: Int, other: Int, align: Int) {
  require shifts.size > 0, every shift in shifts { start + shift >= 0 }
  require start <= first < start + align, is_multiple(first + shifts[0], align)
  require start <= other, align_all(shifts, other, align)
  claim first <= other and align_all(shifts, first, align)
}

// Each part starts at a multiple of every alignment, so a position is aligned just if its address
// is.
proof fn first_is_unique(board: Board, part: Int, first: Int, range: Range, align: Int) {
  require sees_first(board, part, first, range),
    range.size > 0,
    align > 0,
    address_count % align == 0
  claim first >= 0 and is_aligned(board, part, range, align) == is_multiple(first, align)
}

proof fn shifts_decide(board: Board, kind: BufferKind, shifts: [i128], range: Range) {
  require are_shifts(board, kind.parties, shifts, range)
  claim is_common(board, kind.parties, range) and every shift in shifts { range.start + shift >= 0 }
  claim align_all(shifts, range.start, kind.align)
    == every part in kind.parties { is_aligned(board, part, range, kind.align) }

  prove every i in 0..shifts.size {
    range.start + shifts[i] >= 0
      and is_aligned(board, kind.parties[i], range, kind.align)
        == is_multiple(range.start + shifts[i], kind.align)
  } by {
    first_is_unique(board, kind.parties[i], range.start + shifts[i], range, kind.align)
  }
}

proof fn free_is_untouched(
  board: Board,
  buffers: [Range],
  taken: [Range],
  earlier: [Outcome],
  bytes: Range,
) {
  require are_bytes_of(board, buffers, taken), is_free(used_after(taken, earlier), bytes)
  decreases earlier.size
  claim is_untouched(board, buffers, earlier, bytes)

  if earlier.size > 0 {
    free_is_untouched(board, buffers, taken, earlier[..earlier.size - 1], bytes)
  }
}

proof fn right_is_safe(board: Board, plan: Plan, taken: [Range], outcomes: [Outcome]) {
  require are_bytes_of(board, plan.taken, taken), outcomes.size == plan.requests.size
  require are_right(board, plan.requests, taken, outcomes)
  claim are_safe(board, plan, outcomes)

  prove every turn in 0..outcomes.size {
    if outcomes[turn] is :placed(found) {
      found.is_true(board, plan.requests[turn].kind.parties)
        and is_untouched(board, plan.taken, outcomes[..turn], found.bytes)
    }
  } by {
    if outcomes[turn] is :placed(one) {
      free_is_untouched(board, plan.taken, taken, outcomes[..turn], one.bytes)
    }
  }
}
