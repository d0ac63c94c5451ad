// Finds where a buffer appears, whole and in order, in a part's view.
import sorted { SortedMap }
import ./board { Board }
import ./notation { Range }
import ./route { follow }
import ./view { View }

// The buffer's positions from `at` reach these consecutive bytes of one device.
pub data Run { at: i128, bytes: Range }

// A range whose positions each reach a byte, and no two the same one. `runs` are in the buffer's
// order, and `run_from` has them by their first byte.
pub type Buffer {
  pub readonly range: Range,
  pub readonly runs: List<Run>,
  run_from: SortedMap<i128, Run>,
}

// Why a range isn't a buffer: a position that reaches no byte, or two that reach the same one.
pub type Flaw = no_byte(at: i128) | same_byte(lower: i128, upper: i128)

// It stops at the first byte that comes twice, so a huge mirrored range is refused at once.
pub fn Buffer.new(board: Board, range: Range) -> Buffer fails Flaw {
  var runs = List<Run>(), run_from = SortedMap<i128, Run>(), at = range.start
  while at < range.end() {
    route = follow(board, Range { start: at, size: range.end() - at })
    :byte(first) = route.fate else fail Flaw.no_byte(at)
    run = Run { at, bytes: Range { start: first, size: route.size } }
    if run_below(run_from, run.bytes.end()) is some(other) and other.bytes.end() > first {
      byte = max(first, other.bytes.start)
      fail Flaw.same_byte(other.position_of(byte), run.position_of(byte))
    }

    _ = run_from.put(first, run)
    if edit runs.last() is some(last) and last.bytes.end() == first {
      last.bytes.size += route.size
    } else {
      runs.push(run)
    }

    at += route.size
  }

  Buffer { range, runs, run_from }
}

fn Run.position_of(self, byte: i128) -> i128 { @at + (byte - @bytes.start) }

// Returns the last run that starts below `limit`.
fn run_below(run_from: SortedMap<i128, Run>, limit: i128) -> Run? {
  for entry in run_from.iter().less_than(limit).descending() { return entry.value }
  none
}

// A part sees a buffer whole from some position, or sees it in pieces, or misses the byte at one of
// the buffer's positions.
pub type Sighting = whole(start: i128) | scattered | misses(at: i128)

// Returns how each of `parts` sees the buffer.
pub fn Buffer.sightings(self, board: Board, parts: [Int]) -> List<Sighting> {
  parts.map(part => @sighting(board, part))
}

fn Buffer.sighting(self, board: Board, part: Int) -> Sighting {
  view = View.new(board, part)
  if @first_unseen(view) is some(at) { return :misses(at) }
  if @find_in(board, view) is some(start) { :whole(start) } else { :scattered }
}

pub fn is_shareable(sightings: [Sighting]) -> Bool {
  sightings.all(sighting => sighting is :whole(_))
}

// Returns the lowest position from which `view` sees the whole buffer in order.
fn Buffer.find_in(self, board: Board, view: View) -> i128? {
  for start in @likely_starts(board, view) {
    fits = view.space.start <= start and start + @range.size <= view.space.end()
    if fits and reach_same_bytes(board, @range, start) { return start }
  }

  none
}

// The lowest appearance can't lie inside one mirror, or there would be a lower one. So it starts at
// the first byte's lowest address, or else it has some mirror's last address in it. The byte there
// comes just once in the buffer, which fixes where the buffer would start.
fn Buffer.likely_starts(self, board: Board, view: View) -> List<i128> {
  lowest = view.lowest(@runs[0].bytes) else return []
  var starts: List<i128> = [lowest.start]
  for mirror in view.mirrors {
    last = mirror.end - 1
    :byte(byte) = follow(board, Range { start: last, size: 1 }).fate else continue
    if run_below(@run_from, byte + 1) is some(run) and byte < run.bytes.end() {
      starts.push(last - (run.position_of(byte) - @range.start))
    }
  }

  starts.sort()
  starts.dedup()
  starts
}

// Whether each position of `range` reaches a byte, and the same one as its match from `start`.
fn reach_same_bytes(board: Board, range: Range, start: i128) -> Bool {
  var done: i128 = 0
  while done < range.size {
    ours = follow(board, Range { start: range.start + done, size: range.size - done })
    theirs = follow(board, Range { start: start + done, size: ours.size })
    if ours.fate is not :byte(_) or theirs.fate != ours.fate { return false }
    done += theirs.size
  }

  true
}

// Returns the buffer's first position whose byte `view` doesn't see at any address.
fn Buffer.first_unseen(self, view: View) -> i128? {
  for run in @runs {
    var byte = run.bytes.start
    while byte < run.bytes.end() {
      seen = view.lowest(Range { start: byte, size: run.bytes.end() - byte })
        else return run.position_of(byte)
      byte += seen.size
    }
  }

  none
}
