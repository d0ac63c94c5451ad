// Why no aligned place is skipped.
part of place_search

// Whether `range` would be a place if it were free, and in the right device.
spec fn suits(board: Board, kind: BufferKind, range: Range) -> Bool {
  opaque
  range.size == kind.size
    and is_common(board, kind.parties, range)
    and every part in kind.parties { is_aligned(board, part, range, kind.align) }
}

spec fn align_all(shifts: [i128], start: Int, align: Int) -> Bool {
  every shift in shifts { is_multiple(start + shift, align) }
}

proof fn first_is_aligned_too(shifts: [i128], start: Int, first: Int, other: Int, align: Int) {
  require shifts.size > 0, every shift in shifts { start + shift >= 0 }
  require start <= first < start + align, is_multiple(first + shifts[0], align)
  require start <= other, align_all(shifts, other, align)
  claim first <= other and align_all(shifts, first, align)
}

// Each part starts at a multiple of every alignment, so a position is aligned just if its address
// is.
proof fn first_is_unique(board: Board, part: Int, first: Int, range: Range, align: Int) {
  require sees_first(board, part, first, range),
    range.size > 0,
    align > 0,
    address_count % align == 0
  claim first >= 0 and is_aligned(board, part, range, align) == is_multiple(first, align)
}

proof fn shifts_decide(board: Board, kind: BufferKind, shifts: [i128], range: Range) {
  require are_shifts(board, kind.parties, shifts, range)
  claim is_common(board, kind.parties, range) and every shift in shifts { range.start + shift >= 0 }
  claim align_all(shifts, range.start, kind.align)
    == every part in kind.parties { is_aligned(board, part, range, kind.align) }

  prove every i in 0..shifts.size {
    range.start + shifts[i] >= 0
      and is_aligned(board, kind.parties[i], range, kind.align)
        == is_multiple(range.start + shifts[i], kind.align)
  } by {
    first_is_unique(board, kind.parties[i], range.start + shifts[i], range, kind.align)
  }
}
