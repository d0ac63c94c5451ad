// Finds where a buffer appears, whole and in order, in a part's view.
part proofs/sighting

import ./board { Board, spacing }
import ./buffer { Buffer, Run, end_of, run_is_inside }
import ./chart { Chart, Piece, Subject, carries_on, cover, is_run, run_is_listed }
import ./notation { Range, are_apart }
import ./route { follow }
import ./view { View, is_lowest, unfolded_is_lowest }
import ./wiring { destination_is_a_stop }

// A part sees a buffer whole from some position, or sees it in pieces, or misses the byte at one of
// the buffer's positions.
pub type Sighting = whole(start: i128) | scattered | misses(at: i128)

// Whether `part` has a run of positions from `start` that reach the same bytes as `range`, in
// order.
pub spec fn sees_whole(board: Board, part: Int, start: Int, range: Range) -> Bool {
  board.has_positions(part, start, range.size)
    and every i in 0..range.size { board.is_same_byte(range.start + i, start + i) }
}

// Whether `part` has an address that reaches the same byte as `position`.
pub spec fn sees_byte(board: Board, part: Int, position: Int) -> Bool {
  any alias in spacing * part..spacing * (part + 1) {
    board.has_positions(part, alias, 1) and board.is_same_byte(position, alias)
  }
}

// Whether no position below `limit` starts a run from which `part` sees `range` whole.
pub spec fn not_whole_below(board: Board, part: Int, limit: Int, range: Range) -> Bool {
  every start in spacing * part..limit { not sees_whole(board, part, start, range) }
}

// Whether `start` is the lowest position from which `part` sees `range` whole.
pub spec fn sees_first(board: Board, part: Int, start: Int, range: Range) -> Bool {
  opaque
  sees_whole(board, part, start, range) and not_whole_below(board, part, start, range)
}

pub spec fn Sighting.is_true(self, board: Board, part: Int, range: Range) -> Bool {
  opaque
  match self {
    :whole(start) => sees_first(board, part, start, range)
    :scattered => not_whole_below(board, part, spacing * (part + 1), range)
      and every position in range.start..range.start + range.size {
        sees_byte(board, part, position)
      }
    :misses(at) => range.holds(at) and not sees_byte(board, part, at)
  }
}

// Returns how each of `parts` sees the buffer.
pub fn sightings_of(buffer: Buffer, board: Board, parts: [Int]) -> List<Sighting> {
  proved require identical(buffer.board, board)
  claim result.size == parts.size
  claim every i, sighting in result { sighting.is_true(board, parts[i], buffer.range) }

  parts.map(part => sighting_of(buffer, board, part))
}

pub fn is_shareable(sightings: [Sighting]) -> Bool {
  sightings.all(sighting => sighting is :whole(_))
}

fn sighting_of(buffer: Buffer, board: Board, part: Int) -> Sighting {
  proved require identical(buffer.board, board)
  claim result.is_true(board, part, buffer.range)

  view = View.new(board, part)
  seen = seen_runs(buffer, view) catch Unseen { at } { return :misses(at) }

  // A buffer is usually whole at its first byte's lowest position, and then needs no chart.
  first = seen[0].positions.start
  proof all_are_seen(buffer, view, part, seen)
  if appears_at(buffer, board, part, first) { return :whole(first) }

  pieces = pieces_in(buffer, board, view, seen)
  found = pieces.find_where(piece => is_run_of_size(piece, buffer.range.size))
  proof first_full_run_is_lowest(buffer, view.space, part, pieces, found else pieces.size)
  if found is some(index) { :whole(pieces[index].start) } else { :scattered }
}

fn is_run_of_size(piece: Piece, size: i128) -> Bool {
  piece.content is :bytes(_) and piece.end - piece.start == size
}

// A view's lowest positions for the bytes that the buffer has from `at` on.
data SeenRun { at: i128, positions: Range }

// The buffer's position `at` stands for a byte that a view doesn't see.
data Unseen { at: i128 }

// Returns where the view first sees each of the buffer's bytes, in the buffer's order.
fn seen_runs(buffer: Buffer, view: View) -> List<SeenRun> fails Unseen {
  proved require view.is_of(buffer.board)
  claim if succeeds {
    are_seen(buffer, view, result, buffer.range.start + buffer.range.size)
  }

  claim if fails unseen {
    buffer.range.holds(unseen.at) and is_seen_at(buffer, view, unseen.at, none)
  }

  var seen = List<SeenRun>()
  for i, run in buffer.runs {
    invariant are_seen(buffer, view, seen, end_of(buffer.runs[..i], buffer.range.start))

    proof run_is_inside(buffer, i)
    var byte = run.bytes.start
    while byte < run.bytes.end() {
      invariant are_seen(buffer, view, seen, run.at + (byte - run.bytes.start))

      at = run.position_of(byte)
      positions = view.lowest(Range { start: byte, size: run.bytes.end() - byte }) else {
        proof byte_is_seen(buffer, view, run, at, none)
        fail Unseen { at }
      }

      seen.push(SeenRun { at, positions })
      byte += positions.size
    }
  }

  seen
}

// Returns pieces that cover the view's positions in order, and say where it sees runs of the
// buffer.
fn pieces_in(buffer: Buffer, board: Board, view: View, take seen: List<SeenRun>) -> List<Piece> {
  proved require identical(buffer.board, board)
  proved require view.is_of(buffer.board),
    are_seen(buffer, view, seen, buffer.range.start + buffer.range.size)
  claim cover(subject_of(buffer), result, view.space.start, view.space.start + view.space.size)

  proof seen_runs_are_apart(buffer, view, seen)
  seen.sort_by(run => run.positions.start)
  var chart = Chart.new(proof_only(subject_of(buffer)), view.space.start)
  for i, mirror in view.mirrors {
    invariant chart.end == if i == 0 { view.space.start } else { view.mirrors[i - 1].end }

    add_runs(buffer, edit chart, seen, mirror.start, proof_only(view))
    if may_carry_on(buffer, board, chart.pieces[chart.pieces.size - 1], chart.base) {
      chart.add_mirror(mirror)
    } else {
      chart.add_unjoined_mirror(mirror)
    }
  }

  add_runs(buffer, edit chart, seen, view.space.end(), proof_only(view))
  chart.pieces
}

// False if no run leads on from `piece`. That saves looking up the start of the next mirror, which
// may lead through thousands of others.
fn may_carry_on(buffer: Buffer, board: Board, piece: Piece, base: ProofOnly<i128>) -> Bool {
  proved require identical(buffer.board, board),
    piece.is_true(subject_of(buffer), base),
    piece.start < piece.end
  claim result or not carries_on(subject_of(buffer), piece.end)

  :bytes(shift) = piece.content else return piece.content != :no_bytes
  theirs = follow(board, Range { start: piece.end, size: 1 })
  theirs.fate == follow(board, Range { start: piece.end - shift, size: 1 }).fate
}

// Charts the positions up to `end`, which are in no mirror. So each is the lowest with its fate,
// and is in `seen` if it reaches one of the buffer's bytes.
fn add_runs(buffer: Buffer, edit chart: Chart, seen: [SeenRun], end: i128, view: ProofOnly<View>) {
  proved require view.is_of(buffer.board), is_lookup(buffer, view, seen)
  proved require chart.is_of(subject_of(buffer), view.space.start),
    view.is_unmirrored(chart.end, end)
  claim chart.is_of(subject_of(buffer), view.space.start) and chart.end == end

  while chart.end < end {
    invariant view.is_unmirrored(chart.end, end)

    start = chart.end
    index = seen.partition_point(run => run.positions.end() <= start)
    next = seen.get(index)
    piece = if next is some(run) and run.positions.start <= start {
      Piece {
        start,
        end: min(run.positions.end(), end),
        content: :bytes(run.positions.start - run.at),
      }
    } else {
      Piece { start, end: min(next?.positions.start else end, end), content: :no_bytes }
    }

    prove every position in start..piece.end {
      subject_of(buffer).label(position)
        == if piece.content is :bytes(shift) { position - shift } else { none }
    } by {
      lookup_gives_label(buffer, view, seen, position)
    }

    chart.add(piece)
  }
}

// Whether the part's positions from `start` reach the buffer's bytes, in order.
fn appears_at(buffer: Buffer, board: Board, part: Int, start: i128) -> Bool {
  claim result == sees_whole(board, part, start, buffer.range)

  space = board.space(part)
  if start < space.start or start + buffer.range.size > space.end() { return false }

  var done: i128 = 0
  while done < buffer.range.size {
    ours = follow(board, Range { start: buffer.range.start + done, size: buffer.range.size - done })
    theirs = follow(board, Range { start: start + done, size: ours.size })
    prove ours.fate.stop() == board.wiring.destination(buffer.range.start + done + 0)
    if ours.fate is not :byte(_) or theirs.fate != ours.fate { return false }

    done += theirs.size
  }

  true
}
