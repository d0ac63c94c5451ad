// Works out which ranges of the devices a part sees in one piece, and at which of its addresses.
//
// A few windows can repeat a range 2^60 times, so those can't all be listed. But what lies inside a
// mirror is also seen lower down, and only the runs at a mirror's two ends can be part of anything
// new. So the rest of each mirror is skipped.
part proofs/sight

import ./aliases { Fold, carried }
import ./board { Board, byte_is_its_own_destination, spacing }
import ./buffer { sees_first, sees_whole }
import ./notation { Range, address_count }
import ./route { follow }
import ./view { View }

// A part sees each of the bytes in `start..end` at that byte's position plus `shift`.
pub data Stretch { start: i128, end: i128, shift: i128 }

spec fn Stretch.is_true(self, board: Board, part: Int) -> Bool {
  opaque
  @start < @end
    and board.has_positions(part, @start + @shift, @end - @start)
    and reach_bytes(board, @start + @shift, @end + @shift, @shift)
}

// Whether each position in `start..end` reaches the byte that's `shift` below it.
spec fn reach_bytes(board: Board, start: Int, end: Int, shift: Int) -> Bool {
  every position in start..end {
    board.wiring.destination(position) == position - shift and board.is_byte(position - shift)
  }
}

pub spec fn Stretch.holds(self, range: Range) -> Bool {
  @start <= range.start and range.start + range.size <= @end
}

// Whether one of the stretches has all the bytes of `other`, at the same addresses or lower ones.
spec fn has_all_of(stretches: [Stretch], other: Stretch) -> Bool {
  any one in stretches {
    one.start <= other.start and other.end <= one.end and one.shift <= other.shift
  }
}

pub spec fn are_in_order(stretches: [Stretch]) -> Bool {
  every j in 0..stretches.size {
    every i in 0..j { stretches[i].start <= stretches[j].start }
  }
}

// The stretches are in the order of their starts, and may overlap. Wherever the part sees a
// device's range whole, some stretch has that range, at the same address or a lower one.
pub type Sight { pub readonly stretches: List<Stretch> }

pub spec fn Sight.is_of(self, board: Board, part: Int) -> Bool {
  opaque
  are_in_order(@stretches)
    and (every stretch in @stretches { stretch.is_true(board, part) })
    and every seen: Stretch {
      if seen.is_true(board, part) { has_all_of(@stretches, seen) }
    }
}

pub fn Sight.new(board: Board, part: Int) -> Sight {
  claim result.is_of(board, part)

  view = View.new(board, part)
  pieces = pieces_of(board, view)
  var stretches = pieces.filter_map(piece => piece.stretch())
  prove every stretch in stretches { stretch.is_true(board, part) }
  prove every seen: Stretch {
    if seen.is_true(board, part) { has_all_of(stretches, seen) }
  } by {
    run_is_listed(board, pieces, view.space, seen.start, seen.end, seen.shift)
  }

  stretches.sort_by(stretch => stretch.start)
  Sight { stretches: without_repeats(stretches) }
}

// Leaves out each stretch that's only a higher alias of some of the one before it.
fn without_repeats(stretches: [Stretch]) -> List<Stretch> {
  proved require are_in_order(stretches)
  claim are_in_order(result) and every stretch in result { stretches.has(stretch) }
  claim every stretch in stretches { has_all_of(result, stretch) }

  var kept = List<Stretch>()
  for stretch in stretches {
    if kept.last() is some(last) and stretch.end <= last.end and last.shift <= stretch.shift {
      continue
    }

    kept.push(stretch)
  }

  kept
}

// Each position reaches the byte that's `shift` below it, or reaches no byte, or ends as the
// position that's `drop` below it does.
type Content = bytes(shift: i128) | no_bytes | mirror(drop: i128)

// Some of a part's positions. No run of consecutive bytes leads from one piece into the next.
data Piece { start: i128, end: i128, content: Content }

fn Piece.stretch(self) -> Stretch? {
  :bytes(shift) = @content else return none
  Stretch { start: @start - shift, end: @end - shift, shift }
}

// Returns those of the fold's positions that lead to this piece.
fn Piece.copied_by(self, fold: Fold) -> Piece {
  Piece {
    start: max(fold.start, @start + fold.drop),
    end: min(fold.end, @end + fold.drop),
    content: match @content {
      :bytes(shift) => :bytes(shift + fold.drop)
      :no_bytes => :no_bytes
      :mirror(drop) => :mirror(drop + fold.drop)
    },
  }
}

// Returns pieces that cover the view's positions in order.
fn pieces_of(board: Board, view: View) -> List<Piece> {
  proved require view.is_of(board)
  claim cover(board, result, view.space.start, view.space.start + view.space.size)

  var chart = Chart {
    pieces: [],
    end: view.space.start,
    base: proof_only(view.space.start),
    board: proof_only(board),
  }

  for mirror in view.mirrors {
    chart.add_routes(board, mirror.start)
    chart.add_mirror(mirror)
  }

  chart.add_routes(board, view.space.end())
  chart.pieces
}

// The pieces so far, which have the positions in `base..end`.
type Chart { pieces: List<Piece>, end: i128, base: ProofOnly<i128>, board: ProofOnly<Board> }
  claim cover(@board, @pieces, @base, @end)

spec fn Chart.is_of(self, board: Board, base: Int) -> Bool {
  identical(@board, board) and @base == base
}

// Whether the fold is true, and leads to positions that the chart has or will have.
spec fn Chart.can_fold(self, fold: Fold) -> Bool {
  fold.start < fold.end
    and 0 < fold.drop <= fold.start - @base
    and end_alike(@board, fold.start, fold.end, fold.drop)
}

// As in a map, the number of routes between two mirrors doesn't depend on their sizes.
fn Chart.add_routes(edit self, board: Board, end: i128) {
  proved require identical(@board, board),
    @end <= end,
    @end % spacing + (end - @end) <= address_count
  claim @is_of(board, old @base) and @end == end

  while @end < end {
    route = follow(board, Range { start: @end, size: end - @end })
    content: Content = if route.fate is :byte(first) { :bytes(@end - first) } else { :no_bytes }
    @add(Piece { start: @end, end: @end + route.size, content })
  }
}

// Adds the runs at a mirror's two ends, and a single piece for all that's between them.
fn Chart.add_mirror(edit self, mirror: Fold) {
  proved require @can_fold(mirror), mirror.start == @end
  claim @is_of(old @board, old @base) and @end == mirror.end

  proof laps_are_alike(@board, mirror, mirror.start)
  head = @piece_around(mirror.lap_at(mirror.start), mirror.start)
  prove head.end == mirror.end or not carries_on(@board, head.end)
  @add(head)
  if @end == mirror.end { return }

  // No run crosses from one lap of the rest into the next, since none crosses into its first.
  rest = Fold { ..mirror, start: @end }
  proof laps_are_alike(@board, rest, rest.end - 1)
  tail = @piece_around(rest.lap_at(rest.end - 1), rest.end - 1)
  if @end < tail.start {
    @add(Piece { start: @end, end: tail.start, content: :mirror(mirror.drop) })
  }

  @add(tail)
}

// Returns all that the fold has of the run of bytes at `position`, or else a piece with no bytes.
fn Chart.piece_around(self, fold: Fold, position: i128) -> Piece {
  proved require @can_fold(fold), fold.holds(position), fold.end - fold.drop <= @end
  claim result.is_true(@board, @base)
    and fold.start <= result.start <= position < result.end <= fold.end
  claim result.content is not :mirror(_)
  claim result.start == fold.start or not carries_on(@board, result.start)
  claim result.end == fold.end or not carries_on(@board, result.end)

  var around = fold
  loop {
    invariant @can_fold(around) and around.end - around.drop <= @end
    invariant fold.start <= around.start <= position < around.end <= fold.end

    // Each source narrows the fold, but only where no run carries on.
    invariant (around.start == fold.start or not carries_on(@board, around.start))
      and (around.end == fold.end or not carries_on(@board, around.end))

    source = @piece_at(position - around.drop)
    piece = source.copied_by(around)
    :mirror(drop) = piece.content else return piece
    around = Fold { start: piece.start, end: piece.end, drop }
  }
}

// Returns the piece that has `position`, or just that lap of it if it's a mirror.
fn Chart.piece_at(self, position: i128) -> Piece {
  proved require @base <= position < @end
  claim result.is_true(@board, @base) and @base <= result.start <= position < result.end <= @end
  claim result.start == @base or not carries_on(@board, result.start)
  claim result.end == @end or not carries_on(@board, result.end)

  index = @pieces.partition_point(one => one.end <= position)
  piece = @pieces[index]
  :mirror(drop) = piece.content else return piece
  mirror = Fold { start: piece.start, end: piece.end, drop }
  proof laps_are_alike(@board, mirror, position)
  lap = mirror.lap_at(position)
  Piece { start: lap.start, end: lap.end, content: :mirror(lap.drop) }
}

// Makes the last piece longer if the new one just carries it on.
fn Chart.add(edit self, piece: Piece) {
  proved require piece.is_true(@board, @base), piece.start == @end, piece.start < piece.end
  proved require if piece.content is :mirror(_) {
    not carries_on(@board, piece.start) and not carries_on(@board, piece.end)
  }

  claim @is_of(old @board, old @base) and @end == piece.end

  proof if @pieces.size > 0 { pieces_join(@board, @base, @pieces[@pieces.size - 1], piece) }
  if edit @pieces.last() is some(last) and last.content == piece.content {
    last.end = piece.end
  } else {
    @pieces.push(piece)
  }

  @end = piece.end
}
