// Why a chart leaves out no run.
part of chart

// Whether a position reaches the byte after the one that the position below it does.
pub spec fn carries_on(subject: Subject, position: Int) -> Bool {
  subject.label(position) is some(label) and subject.label(position - 1) == label - 1
}

pub spec fn is_run(subject: Subject, start: Int, end: Int, shift: Int) -> Bool {
  every position in start..end { subject.label(position) == position - shift }
}

spec fn end_alike(subject: Subject, start: Int, end: Int, drop: Int) -> Bool {
  opaque
  every position in start..end { subject.label(position) == subject.label(position - drop) }
}

pub spec fn Piece.is_true(self, subject: Subject, base: Int) -> Bool {
  opaque
  match @content {
    :bytes(shift) => is_run(subject, @start, @end, shift)
    :no_bytes => every position in @start..@end { subject.label(position) is none }
    :mirror(drop) => 0 < drop <= @start - base and end_alike(subject, @start, @end, drop)
  }
}

spec fn tile(pieces: [Piece], base: Int, end: Int) -> Bool {
  (if pieces.size == 0 {
    end == base
  } else {
    pieces[0].start == base and pieces[pieces.size - 1].end == end
  })
    and (every piece in pieces { base <= piece.start < piece.end <= end })
    and (every i in 1..pieces.size { pieces[i - 1].end == pieces[i].start })
    and every j in 0..pieces.size {
      every i in 0..j { pieces[i].end <= pieces[j].start }
    }
}

// Whether the pieces have the positions in `base..end`, tell the truth, and cut no run in two.
pub spec fn cover(subject: Subject, pieces: [Piece], base: Int, end: Int) -> Bool {
  opaque
  tile(pieces, base, end) and every piece in pieces {
    piece.is_true(subject, base)
      and (piece.start == base or not carries_on(subject, piece.start))
      and if piece.content is :mirror(_) { not carries_on(subject, piece.end) }
  }
}

proof fn pieces_join(subject: Subject, base: Int, lower: Piece, upper: Piece) {
  require lower.is_true(subject, base), upper.is_true(subject, base)
  require lower.start < lower.end, lower.end == upper.start, upper.start < upper.end
  claim if lower.content == upper.content {
    Piece { ..lower, end: upper.end }.is_true(subject, base)
  } else {
    lower.content is :mirror(_)
      or upper.content is :mirror(_)
      or not carries_on(subject, upper.start)
  }
}

// Each lap of a fold ends as the positions below the fold do, and joins the lap before it just as
// the first joins those.
proof fn laps_are_alike(subject: Subject, fold: Fold, position: Int) {
  spec drop = position - carried(fold, position)
  spec (start, end) = (fold.start - fold.drop + drop, min(fold.end, fold.start + drop))

  require fold.drop > 0, fold.holds(position), end_alike(subject, fold.start, fold.end, fold.drop)
  decreases position - fold.start

  claim fold.start <= start <= position < end and end_alike(subject, start, end, drop)
  claim carries_on(subject, start) == carries_on(subject, fold.start)
  claim end == fold.end or carries_on(subject, end) == carries_on(subject, fold.start)

  if position - fold.drop >= fold.start { laps_are_alike(subject, fold, position - fold.drop) }
}

// Whether a piece has the labels in `first..end`, with this shift or a lower one.
spec fn is_listed(pieces: [Piece], first: Int, end: Int, shift: Int) -> Bool {
  any piece in pieces {
    piece.content is :bytes(lower)
      and lower <= shift
      and piece.start - lower <= first
      and end <= piece.end - lower
  }
}

pub proof fn run_is_listed(
  subject: Subject,
  pieces: [Piece],
  space: Range,
  first: Int,
  end: Int,
  shift: Int,
) {
  require cover(subject, pieces, space.start, space.start + space.size)
  require space.start <= first + shift < end + shift <= space.start + space.size
  require is_run(subject, first + shift, end + shift, shift)
  decreases first + shift - space.start
  claim is_listed(pieces, first, end, shift)

  if pieces.first_where(one => one.start <= first + shift and end + shift <= one.end)
      is some(piece) {
    prove piece.is_true(subject, space.start)
    prove subject.label(first + shift) == first
    if piece.content is :mirror(drop) {
      run_is_listed(subject, pieces, space, first, end, shift - drop)
    }
  }
}
