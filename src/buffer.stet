// Checks that a range is a buffer, with no hole, loop or repeated byte, and finds its bytes.
part proofs/buffer

import sorted { SortedMap }
import ./board { Board, bytes_are_in_one_device }
import ./notation { Range, are_apart }
import ./route { follow }
import ./wiring { Wiring }

// The buffer's positions from `at` stand for these consecutive bytes.
pub data Run { at: i128, bytes: Range }

// A range whose positions each reach a byte, and no two the same one. `runs` has its bytes in
// order.
pub type Buffer {
  pub readonly range: Range,
  pub readonly runs: List<Run>,
  pub readonly board: ProofOnly<Board>,
}
  claim @range.size > 0 and are_runs_of(@board, @runs, @range.start, @range.start + @range.size)
  claim is_one_to_one(@board.wiring, @range.start, @range.start + @range.size)

// Whether the runs have the positions in `start..end`, in order, and the bytes that those reach.
pub spec fn are_runs_of(board: Board, runs: [Run], start: Int, end: Int) -> Bool {
  tile(runs, start, end) and every run in runs { run.is_true(board) }
}

spec fn tile(runs: [Run], start: Int, end: Int) -> Bool {
  end == end_of(runs, start)
    and every i, run in runs { run.bytes.size > 0 and run.at == end_of(runs[..i], start) }
}

pub spec fn end_of(runs: [Run], start: Int) -> Int {
  if runs.size == 0 { start } else { runs[runs.size - 1].at + runs[runs.size - 1].bytes.size }
}

pub spec fn Run.has(self, position: Int) -> Bool { @at <= position < @at + @bytes.size }

pub spec fn Run.is_true(self, board: Board) -> Bool {
  opaque
  every position in @at..@at + @bytes.size {
    board.wiring.destination(position) == @bytes.start + (position - @at)
      and board.is_byte(@bytes.start + (position - @at))
  }
}

// Whether some position in `range` stops at `byte`.
pub spec fn reaches(board: Board, range: Range, byte: Int) -> Bool {
  opaque
  any position in range.start..range.start + range.size {
    board.wiring.destination(position) == byte
  }
}

// Whether no two positions in `start..end` stop at the same place.
pub spec fn is_one_to_one(wiring: Wiring, start: Int, end: Int) -> Bool {
  opaque
  every b in start..end {
    every a in start..b { wiring.destination(a) != wiring.destination(b) }
  }
}

// Why a range isn't a buffer: a position that reaches no byte, or two that reach the same one.
pub type Flaw = no_byte(at: i128) | same_byte(lower: i128, upper: i128)

pub spec fn Flaw.is_true(self, board: Board, range: Range) -> Bool {
  match self {
    :no_byte(at) => range.holds(at) and not board.is_same_byte(at, at)
    :same_byte(a, b) => range.holds(a) and range.holds(b) and a < b and board.is_same_byte(a, b)
  }
}

// It stops at the first byte that comes twice, so a huge mirrored range is refused at once.
pub fn Buffer.new(board: Board, range: Range) -> Buffer fails Flaw {
  require range.size > 0
  claim if succeeds { result.range == range and identical(result.board, board) }
  claim if fails flaw { flaw.is_true(board, range) }

  var runs = List<Run>(), run_from = SortedMap<i128, Run>(), at = range.start
  while at < range.end() {
    // Each byte so far can be looked up in `run_from`.
    invariant run_from.is_valid() and is_index(board, run_from.entries(), range.start, at)

    route = follow(board, Range { start: at, size: range.end() - at })
    :byte(first) = route.fate else fail Flaw.no_byte(at)
    run = Run { at, bytes: Range { start: first, size: route.size } }
    proof route_is_a_run(board, run)
    if run_below(run_from, run.bytes.end()) is some(other) and other.bytes.end() > first {
      byte = max(first, other.bytes.start)
      fail Flaw.same_byte(other.position_of(byte), run.position_of(byte))
    }

    spec earlier = run_from.entries()
    proof new_bytes_are_new(board, earlier, range.start, run)
    _ = run_from.put(first, run)
    proof if runs.size > 0
        and runs[runs.size - 1].bytes.start + runs[runs.size - 1].bytes.size == first {
      runs_join(board, runs[runs.size - 1], run)
    }

    if edit runs.last() is some(last) and last.bytes.end() == first {
      last.bytes.size += route.size
    } else {
      runs.push(run)
    }

    at += route.size
  }

  Buffer { range, runs, board: proof_only(board) }
}

pub fn Run.position_of(self, byte: i128) -> i128 { @at + (byte - @bytes.start) }

// Returns the last run that starts below `limit`.
fn run_below(run_from: SortedMap<i128, Run>, limit: i128) -> Run? {
  proved require run_from.is_valid()
  claim if result is some(run) {
    any found in run_from.entries() {
      found.value == run
        and found.key < limit
        and every entry in run_from.entries() { entry.key <= found.key or entry.key >= limit }
    }
  } else {
    every entry in run_from.entries() { entry.key >= limit }
  }

  for entry in run_from.iter().less_than(limit).descending() { return entry.value }
  none
}
