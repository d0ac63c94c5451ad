// Cuts a part's addresses into pieces, to find the runs of bytes that it sees in order.
//
// A few windows can repeat a range 2^60 times, so those can't all be listed. But what lies inside a
// mirror is also seen lower down, and only the runs at a mirror's two ends can be part of anything
// new. So the rest of each mirror is skipped.
part proofs/chart

import ./aliases { Fold, carried }
import ./board { Board }
import ./notation { Range }

// The bytes that a chart is about: a buffer's, or with none, all of the devices'. Each is labeled
// with its position there, and a run is some addresses whose bytes have consecutive labels.
pub data Subject { board: Board, buffer: Range? }

// The label of the byte that `position` reaches, if that's one of the subject's.
pub spec fn Subject.label(self, position: Int) -> Int? {
  opaque
  byte = try @board.wiring.destination(position)
  if not @board.is_byte(byte) { return none }
  range = @buffer else return byte
  position_reaching(@board, range.start, range.size, byte)
}

spec fn position_reaching(board: Board, start: Int, size: Int, byte: Int) -> Int? {
  decreases size
  claim if result is some(found) {
    start <= found < start + size and board.wiring.destination(found) == byte
  } else {
    every position in start..start + size { board.wiring.destination(position) != byte }
  }

  if size <= 0 { return none }
  last = start + size - 1
  if board.wiring.destination(last) == byte { return last }
  position_reaching(board, start, size - 1, byte)
}

// Each position reaches the byte whose label is `shift` below it, or reaches none of the subject's
// bytes, or ends as the position that's `drop` below it does.
pub type Content = bytes(shift: i128) | no_bytes | mirror(drop: i128)

// Some of a part's positions. No run leads from one piece into the next.
pub data Piece { start: i128, end: i128, content: Content }

// Returns those of the fold's positions that lead to this piece.
fn Piece.copied_by(self, fold: Fold) -> Piece {
  Piece {
    start: max(fold.start, @start + fold.drop),
    end: min(fold.end, @end + fold.drop),
    content: match @content {
      :bytes(shift) => :bytes(shift + fold.drop)
      :no_bytes => :no_bytes
      :mirror(drop) => :mirror(drop + fold.drop)
    },
  }
}

// The pieces so far, which have the positions in `base..end`.
pub type Chart {
  pub readonly pieces: List<Piece>,
  pub readonly end: i128,
  pub readonly base: ProofOnly<i128>,
  pub readonly subject: ProofOnly<Subject>,
}
  claim cover(@subject, @pieces, @base, @end)

pub spec fn Chart.is_of(self, subject: Subject, base: Int) -> Bool {
  identical(@subject, subject) and @base == base
}

pub fn Chart.new(subject: ProofOnly<Subject>, base: i128) -> Chart {
  claim result.is_of(subject, base) and result.end == base

  Chart { pieces: [], end: base, base: proof_only(base), subject }
}

// Whether the fold is true, and leads to positions that the chart has or will have.
spec fn Chart.can_fold(self, fold: Fold) -> Bool {
  fold.start < fold.end
    and 0 < fold.drop <= fold.start - @base
    and end_alike(@subject, fold.start, fold.end, fold.drop)
}

// Adds the runs at a mirror's two ends, and a single piece for all that's between them.
pub fn Chart.add_mirror(edit self, mirror: Fold) {
  proved require @can_fold(mirror), mirror.start == @end
  claim @is_of(old @subject, old @base) and @end == mirror.end

  proof laps_are_alike(@subject, mirror, mirror.start)
  head = @piece_around(mirror.lap_at(mirror.start), mirror.start)

  // A run that fills a whole lap ends there, since the next lap has the same bytes.
  prove head.end == mirror.end or not carries_on(@subject, head.end)
  @add(head)
  if @end < mirror.end { @add_unjoined_mirror(Fold { ..mirror, start: @end }) }
}

// Like `add_mirror`, if no run leads into the mirror. Then none leads into any of its laps, and
// only the run at its end has to be looked up.
pub fn Chart.add_unjoined_mirror(edit self, mirror: Fold) {
  proved require @can_fold(mirror), mirror.start == @end, not carries_on(@subject, @end)
  claim @is_of(old @subject, old @base) and @end == mirror.end

  proof laps_are_alike(@subject, mirror, mirror.end - 1)
  tail = @piece_around(mirror.lap_at(mirror.end - 1), mirror.end - 1)
  if @end < tail.start {
    @add(Piece { start: @end, end: tail.start, content: :mirror(mirror.drop) })
  }

  @add(tail)
}

// Returns all that the fold has of the run of bytes at `position`, or else a piece with no bytes.
fn Chart.piece_around(self, fold: Fold, position: i128) -> Piece {
  proved require @can_fold(fold), fold.holds(position), fold.end - fold.drop <= @end
  claim result.is_true(@subject, @base)
    and fold.start <= result.start <= position < result.end <= fold.end
  claim result.content is not :mirror(_)
  claim result.start == fold.start or not carries_on(@subject, result.start)
  claim result.end == fold.end or not carries_on(@subject, result.end)

  var around = fold
  loop {
    invariant @can_fold(around) and around.end - around.drop <= @end
    invariant fold.start <= around.start <= position < around.end <= fold.end

    // Each source narrows the fold, but only where no run carries on.
    invariant (around.start == fold.start or not carries_on(@subject, around.start))
      and (around.end == fold.end or not carries_on(@subject, around.end))

    source = @piece_at(position - around.drop)
    piece = source.copied_by(around)
    :mirror(drop) = piece.content else return piece
    around = Fold { start: piece.start, end: piece.end, drop }
  }
}

// Returns the piece that has `position`, or just that lap of it if it's a mirror.
fn Chart.piece_at(self, position: i128) -> Piece {
  proved require @base <= position < @end
  claim result.is_true(@subject, @base) and @base <= result.start <= position < result.end <= @end
  claim result.start == @base or not carries_on(@subject, result.start)
  claim result.end == @end or not carries_on(@subject, result.end)

  index = @pieces.partition_point(one => one.end <= position)
  piece = @pieces[index]
  :mirror(drop) = piece.content else return piece
  mirror = Fold { start: piece.start, end: piece.end, drop }
  proof laps_are_alike(@subject, mirror, position)
  lap = mirror.lap_at(position)
  Piece { start: lap.start, end: lap.end, content: :mirror(lap.drop) }
}

// Makes the last piece longer if the new one just carries it on.
pub fn Chart.add(edit self, piece: Piece) {
  proved require piece.is_true(@subject, @base), piece.start == @end, piece.start < piece.end
  proved require if piece.content is :mirror(_) {
    not carries_on(@subject, piece.start) and not carries_on(@subject, piece.end)
  }

  claim @is_of(old @subject, old @base) and @end == piece.end

  proof if @pieces.size > 0 {
    pieces_join(@subject, @base, @pieces[@pieces.size - 1], piece)
  }

  if edit @pieces.last() is some(last) and last.content == piece.content {
    last.end = piece.end
  } else {
    @pieces.push(piece)
  }

  @end = piece.end
}
