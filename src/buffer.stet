// Finds where a buffer appears, whole and in order, in a part's view.
import sorted { SortedMap }
import ./board { Board }
import ./notation { Range }
import ./route { follow }
import ./view { View }

// The buffer's positions from `at` stand for these consecutive bytes.
pub data Run { at: i128, bytes: Range }

// A range whose positions each reach a byte, and no two the same one. `runs` has its bytes in
// order.
pub type Buffer { pub readonly range: Range, pub readonly runs: List<Run> }

// Why a range isn't a buffer: a position that reaches no byte, or two that reach the same one.
pub type Flaw = no_byte(at: i128) | same_byte(lower: i128, upper: i128)

// It stops at the first byte that comes twice, so a huge mirrored range is refused at once.
pub fn Buffer.new(board: Board, range: Range) -> Buffer fails Flaw {
  claim if succeeds { result.range == range }

  var runs = List<Run>(), run_from = SortedMap<i128, Run>(), at = range.start
  while at < range.end() {
    route = follow(board, Range { start: at, size: range.end() - at })
    :byte(first) = route.fate else fail Flaw.no_byte(at)
    run = Run { at, bytes: Range { start: first, size: route.size } }
    if run_below(run_from, run.bytes.end()) is some(other) and other.bytes.end() > first {
      byte = max(first, other.bytes.start)
      fail Flaw.same_byte(other.position_of(byte), run.position_of(byte))
    }

    _ = run_from.put(first, run)
    if edit runs.last() is some(last) and last.bytes.end() == first {
      last.bytes.size += route.size
    } else {
      runs.push(run)
    }

    at += route.size
  }

  Buffer { range, runs }
}

fn Run.position_of(self, byte: i128) -> i128 { @at + (byte - @bytes.start) }

// Returns the last run that starts below `limit`.
fn run_below(run_from: SortedMap<i128, Run>, limit: i128) -> Run? {
  for entry in run_from.iter().less_than(limit).descending() { return entry.value }
  none
}

// A part sees a buffer whole from some position, or sees it in pieces, or misses the byte at one of
// the buffer's positions.
pub type Sighting = whole(start: i128) | scattered | misses(at: i128)

// Whether `part` has a run of positions from `start` that reach the same bytes as `range`, in
// order.
pub spec fn sees_whole(board: Board, part: Int, start: Int, range: Range) -> Bool {
  board.has_positions(part, start, range.size)
    and every i in 0..range.size { board.is_same_byte(range.start + i, start + i) }
}

// Returns how each of `parts` sees the buffer.
pub fn Buffer.sightings(self, board: Board, parts: [Int]) -> List<Sighting> {
  claim result.size == parts.size
  claim every i, sighting in result {
    if sighting is :whole(start) { sees_whole(board, parts[i], start, @range) }
  }

  parts.map(part => @sighting(board, part))
}

pub fn is_shareable(sightings: [Sighting]) -> Bool {
  sightings.all(sighting => sighting is :whole(_))
}

fn Buffer.sighting(self, board: Board, part: Int) -> Sighting {
  claim if result is :whole(start) { sees_whole(board, part, start, @range) }

  view = View.new(board, part)

  // These runs name each byte by its lowest position in the view.
  var seen = List<Run>()
  for run in @runs {
    var byte = run.bytes.start
    while byte < run.bytes.end() {
      at = run.position_of(byte)
      bytes =
        view.lowest(Range { start: byte, size: run.bytes.end() - byte }) else return :misses(at)
      seen.push(Run { at, bytes })
      byte += bytes.size
    }
  }

  // The lowest appearance can't lie inside one mirror, or there would be a lower one. So it starts
  // at the first byte's lowest position, or else it has some mirror's last position in it.
  first = seen[0].bytes.start
  if @appears_at(board, part, first) { return :whole(first) }
  for start in @starts_across_mirrors(view, seen) {
    if @appears_at(board, part, start) { return :whole(start) }
  }

  :scattered
}

// Returns, in order, where the buffer would start if it had a mirror's last position in it. The
// byte there comes at most once in the buffer, so each mirror leaves at most one choice.
fn Buffer.starts_across_mirrors(self, view: View, take seen: List<Run>) -> List<i128> {
  seen.sort_by(run => run.bytes.start)
  var starts = List<i128>()
  for mirror in view.mirrors {
    last = mirror.end - 1
    byte = view.lowest(Range { start: last, size: 1 }) else panic("a view sees its own addresses")
    index = seen.partition_point(run => run.bytes.end() <= byte.start)
    if seen.get(index) is some(run) and run.bytes.start <= byte.start {
      starts.push(last - (run.position_of(byte.start) - @range.start))
    }
  }

  starts.sort()
  starts.dedup()
  starts
}

// Whether the part's positions from `start` reach the buffer's bytes, in order.
fn Buffer.appears_at(self, board: Board, part: Int, start: i128) -> Bool {
  claim if result { sees_whole(board, part, start, @range) }

  space = board.space(part)
  if start < space.start or start + @range.size > space.end() { return false }

  var done: i128 = 0
  while done < @range.size {
    ours = follow(board, Range { start: @range.start + done, size: @range.size - done })
    theirs = follow(board, Range { start: start + done, size: ours.size })
    if ours.fate is not :byte(_) or theirs.fate != ours.fate { return false }

    done += theirs.size
  }

  true
}
