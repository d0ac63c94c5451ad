// Moves a range up the devices, and keeps track of where some parties see it.
part proofs/scan

import ./board { Board, spacing }
import ./notation { Range }
import ./sight {
  Sight, Stretch, lowest_stretch_is_first, stretches_are_in_order, whole_is_in_a_stretch,
}
import ./sighting { sees_first, sees_whole }
import ./wiring { line_size }

// Whether `range` lies in one device, and is shareable among the parts.
pub spec fn is_common(board: Board, parts: [Int], range: Range) -> Bool {
  opaque
  board.is_in_device(range.start, range.size) and every part in parts {
    any start: i128 { sees_whole(board, part, start, range) }
  }
}

pub spec fn are_sights(board: Board, parts: [Int], sights: [Frozen<Sight>]) -> Bool {
  sights.size == parts.size and every i, sight in sights { sight.is_of(board, parts[i]) }
}

// Whether `range` lies in one device, and the shifts lead to each part's lowest position for it.
pub spec fn are_shifts(board: Board, parts: [Int], shifts: [i128], range: Range) -> Bool {
  board.is_in_device(range.start, range.size)
    and shifts.size == parts.size
    and every i, part in parts { sees_first(board, part, range.start + shifts[i], range) }
}

// Whether `later` starts below `until`, and has neither end lower than that of `range`.
pub spec fn is_between(range: Range, later: Range, until: Int) -> Bool {
  later.size > 0
    and range.start <= later.start < until
    and range.start + range.size <= later.start + later.size
}

// A place in one party's stretches. Those before `next` have been passed, and `open` has the ones
// among them that may still hold a range, with the lowest address first.
type Cursor { sight: Frozen<Sight>, next: Size, open: Heap<Stretch> }

spec fn Cursor.is_at(self, board: Board, part: Int, start: Int, end: Int) -> Bool {
  opaque
  @sight.is_of(board, part)
    and is_heap(@open.items(), is_lower)
    and is_open(@open.items(), @sight.stretches, @next, start, end)
}

fn Cursor.new(
  sight: Frozen<Sight>,
  start: i128,
  board: ProofOnly<Board>,
  part: ProofOnly<Int>,
) -> Cursor {
  proved require sight.is_of(board, part), start % spacing == 0
  claim result.is_at(board, part, start, start + 1)

  proof stretches_are_in_order(sight.value, board, part)
  next = sight.stretches.partition_point(stretch => stretch.start < start)
  Cursor { sight, next, open: Heap() }
}

// Of two stretches with one shift, the earlier has ended, so it mustn't come first.
fn is_lower(a: Stretch, b: Stretch) -> Bool {
  a.shift < b.shift or (a.shift == b.shift and a.end > b.end)
}

// Returns the stretch that has `range` at the lowest address, and where the next stretch begins.
fn Cursor.move_to(
  edit self,
  range: Range,
  board: ProofOnly<Board>,
  part: ProofOnly<Int>,
) -> (Stretch?, i128) {
  proved require @is_at(board, part, range.start, range.start + range.size), range.start < line_size
  claim @is_at(board, part, range.start, range.start + range.size) and range.start < result.1
  claim if result.0 is some(lowest) {
    range.start + range.size <= lowest.end
      and is_seen(board, part, range, result.1, lowest.end, lowest.shift)
  } else {
    is_unseen(board, part, range, result.1)
  }

  end = range.end()

  // Ended stretches go first, so that without aliases the heap never has two items to order.
  while @open.peek() is some(lowest) and lowest.end < end {
    invariant is_heap(@open.items(), is_lower)

    @open.pop(is_lower)
  }

  while @sight.stretches.get(@next) is some(stretch) {
    invariant is_heap(@open.items(), is_lower)
    invariant is_open(@open.items(), @sight.stretches, @next, range.start, end)

    // No stretch that has ended is the lowest.
    invariant every one in @open.items() {
      one.end >= end or any other in @open.items() { other.end >= end and is_lower(other, one) }
    }

    if stretch.end >= end {
      if stretch.start > range.start { break }
      @open.push(stretch, is_lower)
    }

    @next += 1
  }

  until = @sight.stretches.get(@next)?.start else line_size
  lowest = @open.peek() else {
    proof no_stretch_is_unseen(@sight.value, board, part, range, until)
    return (none, until)
  }

  proof lowest_is_seen(@sight.value, board, part, range, until, lowest)
  (lowest, until)
}

// What a scan knows of a range, and of each later one that starts below `until`. Either none of
// them is shareable, or those that end by `reach` all are, with the same shifts.
pub type Outlook = blocked(until: i128) | clear(until: i128, reach: i128)

// After a clear outlook, `shifts` leads from the range to each party's lowest position for it.
pub type Scan {
  cursors: List<Cursor>,
  pub readonly shifts: List<i128>,
  pub readonly board: ProofOnly<Board>,
  pub readonly parts: ProofOnly<List<Int>>,
}
  claim @parts.size > 0 and @cursors.size == @parts.size == @shifts.size

pub spec fn Scan.is_of(self, board: Board, parts: [Int]) -> Bool {
  identical(@board, board) and @parts == parts
}

// Whether it has moved no further than `start..end`.
pub spec fn Scan.is_at(self, start: Int, end: Int) -> Bool {
  every i, cursor in @cursors { cursor.is_at(@board, @parts[i], start, end) }
}

// `start` is the position of some part's first address.
pub fn Scan.new(
  sights: [Frozen<Sight>],
  start: i128,
  board: ProofOnly<Board>,
  parts: ProofOnly<List<Int>>,
) -> Scan {
  proved require parts.size > 0, are_sights(board, parts, sights)
  proved require start % spacing == 0
  claim result.is_of(board, parts) and result.is_at(start, start + 1)

  var cursors = List<Cursor>()
  for i, sight in sights {
    cursors.push(Cursor.new(sight, start, board, proof_only(parts[i])))
  }

  Scan { cursors, shifts: List.filled(sights.size, i128(0)), board, parts }
}

pub fn Scan.move_to(edit self, range: Range) -> Outlook {
  spec end = range.start + range.size
  proved require @is_at(range.start, end), range.start < end <= line_size
  claim @is_of(old @board, old @parts) and @is_at(range.start, end)
  claim if result is :blocked(until) {
    range.start < until and every later: Range {
      if is_between(range, later, until) { not is_common(@board, @parts, later) }
    }
  }

  claim if result is :clear(until, reach) {
    range.start < until and end <= reach and every later: Range {
      if is_between(range, later, until) and later.start + later.size <= reach {
        are_shifts(@board, @parts, @shifts, later)
      }
    }
  }

  var until = line_size, reach = line_size
  for i in 0..@cursors.size {
    invariant every j in 0..i { is_seen(@board, @parts[j], range, until, reach, @shifts[j]) }

    (lowest, next_start) = @cursors[i].move_to(range, @board, proof_only(@parts[i]))
    stretch = lowest else return :blocked(next_start)
    @shifts[i] = stretch.shift
    until = min(until, next_start)
    reach = min(reach, stretch.end)
  }

  :clear(until, reach)
}

// A range of one device, and the lowest position from which each party sees it whole.
pub data Shared { bytes: Range, starts: List<i128> }

pub spec fn Shared.is_true(self, board: Board, parts: [Int]) -> Bool {
  is_common(board, parts, @bytes)
    and @starts.size == parts.size
    and every i, part in parts { sees_first(board, part, @starts[i], @bytes) }
}

pub fn Scan.shared(self, bytes: Range) -> Shared {
  proved require are_shifts(@board, @parts, @shifts, bytes)
  claim result.bytes == bytes and result.is_true(@board, @parts)

  Shared { bytes, starts: @shifts.map(shift => bytes.start + shift) }
}
