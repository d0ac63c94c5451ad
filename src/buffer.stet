// Finds where a buffer appears, whole and in order, in a part's view.
part proofs/buffer

import sorted { SortedMap }
import ./board { Board, bytes_are_in_one_device, spacing }
import ./chart { Chart, Piece, Subject, carries_on, cover, is_run, run_is_listed }
import ./notation { Range, are_apart }
import ./route { follow }
import ./view { View, is_lowest, unfolded_is_lowest }
import ./wiring { Wiring, destination_is_a_stop }

// The buffer's positions from `at` stand for these consecutive bytes.
pub data Run { at: i128, bytes: Range }

// A range whose positions each reach a byte, and no two the same one. `runs` has its bytes in
// order.
pub type Buffer {
  pub readonly range: Range,
  pub readonly runs: List<Run>,
  pub readonly board: ProofOnly<Board>,
}
  claim @range.size > 0 and are_runs_of(@board, @runs, @range.start, @range.start + @range.size)
  claim is_one_to_one(@board.wiring, @range.start, @range.start + @range.size)

// Whether the runs have the positions in `start..end`, in order, and the bytes that those reach.
pub spec fn are_runs_of(board: Board, runs: [Run], start: Int, end: Int) -> Bool {
  tile(runs, start, end) and every run in runs { run.is_true(board) }
}

spec fn tile(runs: [Run], start: Int, end: Int) -> Bool {
  end == end_of(runs, start)
    and every i, run in runs { run.bytes.size > 0 and run.at == end_of(runs[..i], start) }
}

spec fn end_of(runs: [Run], start: Int) -> Int {
  if runs.size == 0 { start } else { runs[runs.size - 1].at + runs[runs.size - 1].bytes.size }
}

spec fn Run.is_true(self, board: Board) -> Bool {
  opaque
  every position in @at..@at + @bytes.size {
    board.wiring.destination(position) == @bytes.start + (position - @at)
      and board.is_byte(@bytes.start + (position - @at))
  }
}

// Whether some position in `range` stops at `byte`.
pub spec fn reaches(board: Board, range: Range, byte: Int) -> Bool {
  opaque
  any position in range.start..range.start + range.size {
    board.wiring.destination(position) == byte
  }
}

// Whether no two positions in `start..end` stop at the same place.
pub spec fn is_one_to_one(wiring: Wiring, start: Int, end: Int) -> Bool {
  opaque
  every b in start..end {
    every a in start..b { wiring.destination(a) != wiring.destination(b) }
  }
}

// Why a range isn't a buffer: a position that reaches no byte, or two that reach the same one.
pub type Flaw = no_byte(at: i128) | same_byte(lower: i128, upper: i128)

pub spec fn Flaw.is_true(self, board: Board, range: Range) -> Bool {
  match self {
    :no_byte(at) => range.holds(at) and not board.is_same_byte(at, at)
    :same_byte(a, b) => range.holds(a) and range.holds(b) and a < b and board.is_same_byte(a, b)
  }
}

// It stops at the first byte that comes twice, so a huge mirrored range is refused at once.
pub fn Buffer.new(board: Board, range: Range) -> Buffer fails Flaw {
  require range.size > 0
  claim if succeeds { result.range == range and identical(result.board, board) }
  claim if fails flaw { flaw.is_true(board, range) }

  var runs = List<Run>(), run_from = SortedMap<i128, Run>(), at = range.start
  while at < range.end() {
    // Each byte so far can be looked up in `run_from`.
    invariant run_from.is_valid() and is_index(board, run_from.entries(), range.start, at)

    route = follow(board, Range { start: at, size: range.end() - at })
    :byte(first) = route.fate else fail Flaw.no_byte(at)
    run = Run { at, bytes: Range { start: first, size: route.size } }
    proof route_is_a_run(board, run)
    if run_below(run_from, run.bytes.end()) is some(other) and other.bytes.end() > first {
      byte = max(first, other.bytes.start)
      fail Flaw.same_byte(other.position_of(byte), run.position_of(byte))
    }

    spec earlier = run_from.entries()
    proof new_bytes_are_new(board, earlier, range.start, run)
    _ = run_from.put(first, run)
    proof if runs.size > 0
        and runs[runs.size - 1].bytes.start + runs[runs.size - 1].bytes.size == first {
      runs_join(board, runs[runs.size - 1], run)
    }

    if edit runs.last() is some(last) and last.bytes.end() == first {
      last.bytes.size += route.size
    } else {
      runs.push(run)
    }

    at += route.size
  }

  Buffer { range, runs, board: proof_only(board) }
}

fn Run.position_of(self, byte: i128) -> i128 { @at + (byte - @bytes.start) }

// Returns the last run that starts below `limit`.
fn run_below(run_from: SortedMap<i128, Run>, limit: i128) -> Run? {
  proved require run_from.is_valid()
  claim if result is some(run) {
    any found in run_from.entries() {
      found.value == run
        and found.key < limit
        and every entry in run_from.entries() { entry.key <= found.key or entry.key >= limit }
    }
  } else {
    every entry in run_from.entries() { entry.key >= limit }
  }

  for entry in run_from.iter().less_than(limit).descending() { return entry.value }
  none
}

// A part sees a buffer whole from some position, or sees it in pieces, or misses the byte at one of
// the buffer's positions.
pub type Sighting = whole(start: i128) | scattered | misses(at: i128)

// Whether `part` has a run of positions from `start` that reach the same bytes as `range`, in
// order.
pub spec fn sees_whole(board: Board, part: Int, start: Int, range: Range) -> Bool {
  board.has_positions(part, start, range.size)
    and every i in 0..range.size { board.is_same_byte(range.start + i, start + i) }
}

// Whether `part` has an address that reaches the same byte as `position`.
pub spec fn sees_byte(board: Board, part: Int, position: Int) -> Bool {
  any alias in spacing * part..spacing * (part + 1) {
    board.has_positions(part, alias, 1) and board.is_same_byte(position, alias)
  }
}

// Whether no position below `limit` starts a run from which `part` sees `range` whole.
pub spec fn not_whole_below(board: Board, part: Int, limit: Int, range: Range) -> Bool {
  every start in spacing * part..limit { not sees_whole(board, part, start, range) }
}

// Whether `start` is the lowest position from which `part` sees `range` whole.
pub spec fn sees_first(board: Board, part: Int, start: Int, range: Range) -> Bool {
  opaque
  sees_whole(board, part, start, range) and not_whole_below(board, part, start, range)
}

pub spec fn Sighting.is_true(self, board: Board, part: Int, range: Range) -> Bool {
  opaque
  match self {
    :whole(start) =>
      sees_whole(board, part, start, range) and not_whole_below(board, part, start, range)
    :scattered => not_whole_below(board, part, spacing * (part + 1), range)
      and every position in range.start..range.start + range.size {
        sees_byte(board, part, position)
      }
    :misses(at) => range.holds(at) and not sees_byte(board, part, at)
  }
}

// Returns how each of `parts` sees the buffer.
pub fn Buffer.sightings(self, board: Board, parts: [Int]) -> List<Sighting> {
  proved require identical(@board, board)
  claim result.size == parts.size
  claim every i, sighting in result { sighting.is_true(board, parts[i], @range) }

  parts.map(part => @sighting(board, part))
}

pub fn is_shareable(sightings: [Sighting]) -> Bool {
  sightings.all(sighting => sighting is :whole(_))
}

fn Buffer.sighting(self, board: Board, part: Int) -> Sighting {
  proved require identical(@board, board)
  claim result.is_true(board, part, @range)

  view = View.new(board, part)
  seen = @runs_in(view) catch Unseen { at } { return :misses(at) }

  // A buffer is usually whole at its first byte's lowest position, and then needs no chart.
  first = seen[0].bytes.start
  proof all_are_seen(self, view, part, seen)
  if @appears_at(board, part, first) { return :whole(first) }

  pieces = @pieces_in(board, view, seen)
  found = pieces.find_where(piece => is_run_of_size(piece, @range.size))
  proof first_full_run_is_lowest(self, view.space, part, pieces, found else pieces.size)
  if found is some(index) { :whole(pieces[index].start) } else { :scattered }
}

fn is_run_of_size(piece: Piece, size: i128) -> Bool {
  piece.content is :bytes(_) and piece.end - piece.start == size
}

// The buffer's position `at` stands for a byte that a view doesn't see.
data Unseen { at: i128 }

// Returns runs that name each of the buffer's bytes by its lowest position in the view.
fn Buffer.runs_in(self, view: View) -> List<Run> fails Unseen {
  proved require view.is_of(@board)
  claim if succeeds { are_seen(self, view, result, @range.start + @range.size) }
  claim if fails unseen {
    @range.holds(unseen.at) and is_seen_at(self, view, unseen.at, none)
  }

  var seen = List<Run>()
  for i, run in @runs {
    invariant are_seen(self, view, seen, end_of(@runs[..i], @range.start))

    proof run_is_inside(@runs, @range.start, @range.start + @range.size, i)
    var byte = run.bytes.start
    while byte < run.bytes.end() {
      invariant are_seen(self, view, seen, run.at + (byte - run.bytes.start))

      at = run.position_of(byte)
      bytes = view.lowest(Range { start: byte, size: run.bytes.end() - byte }) else {
        proof byte_is_seen(self, view, run, at, none)
        fail Unseen { at }
      }

      seen.push(Run { at, bytes })
      byte += bytes.size
    }
  }

  seen
}

// Returns pieces that cover the view's positions in order, and say where it sees runs of the
// buffer.
fn Buffer.pieces_in(self, board: Board, view: View, take seen: List<Run>) -> List<Piece> {
  proved require identical(@board, board)
  proved require view.is_of(@board), are_seen(self, view, seen, @range.start + @range.size)
  claim cover(@subject(), result, view.space.start, view.space.start + view.space.size)

  proof seen_runs_are_apart(self, view, seen)
  seen.sort_by(run => run.bytes.start)
  var chart = Chart.new(proof_only(@subject()), view.space.start)
  for i, mirror in view.mirrors {
    invariant chart.end == if i == 0 { view.space.start } else { view.mirrors[i - 1].end }

    @add_runs(edit chart, seen, mirror.start, proof_only(view))
    if @may_carry_on(board, chart.pieces[chart.pieces.size - 1], chart.base) {
      chart.add_mirror(mirror)
    } else {
      chart.add_unjoined_mirror(mirror)
    }
  }

  @add_runs(edit chart, seen, view.space.end(), proof_only(view))
  chart.pieces
}

// False if no run leads on from `piece`. That saves looking up the start of the next mirror, which
// may lead through thousands of others.
fn Buffer.may_carry_on(self, board: Board, piece: Piece, base: ProofOnly<i128>) -> Bool {
  proved require identical(@board, board), piece.is_true(@subject(), base), piece.start < piece.end
  claim result or not carries_on(@subject(), piece.end)

  :bytes(shift) = piece.content else return piece.content != :no_bytes
  theirs = follow(board, Range { start: piece.end, size: 1 })
  theirs.fate == follow(board, Range { start: piece.end - shift, size: 1 }).fate
}

// Charts the positions up to `end`, which are in no mirror. So each is the lowest with its fate,
// and is in `seen` if it reaches one of the buffer's bytes.
fn Buffer.add_runs(self, edit chart: Chart, seen: [Run], end: i128, view: ProofOnly<View>) {
  proved require view.is_of(@board), is_lookup(self, view, seen)
  proved require chart.is_of(@subject(), view.space.start), is_unmirrored(view, chart.end, end)
  claim chart.is_of(@subject(), view.space.start) and chart.end == end

  while chart.end < end {
    invariant is_unmirrored(view, chart.end, end)

    start = chart.end
    index = seen.partition_point(run => run.bytes.end() <= start)
    next = seen.get(index)
    piece = if next is some(run) and run.bytes.start <= start {
      Piece { start, end: min(run.bytes.end(), end), content: :bytes(run.bytes.start - run.at) }
    } else {
      Piece { start, end: min(next?.bytes.start else end, end), content: :no_bytes }
    }

    prove every position in start..piece.end {
      @subject().label(position)
        == if piece.content is :bytes(shift) { position - shift } else { none }
    } by {
      lookup_gives_label(self, view, seen, position)
    }

    chart.add(piece)
  }
}

// Whether the part's positions from `start` reach the buffer's bytes, in order.
fn Buffer.appears_at(self, board: Board, part: Int, start: i128) -> Bool {
  claim result == sees_whole(board, part, start, @range)

  space = board.space(part)
  if start < space.start or start + @range.size > space.end() { return false }

  var done: i128 = 0
  while done < @range.size {
    ours = follow(board, Range { start: @range.start + done, size: @range.size - done })
    theirs = follow(board, Range { start: start + done, size: ours.size })
    prove ours.fate.stop() == board.wiring.destination(@range.start + done + 0)
    if ours.fate is not :byte(_) or theirs.fate != ours.fate { return false }

    done += theirs.size
  }

  true
}
