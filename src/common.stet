// Finds all the memory that some parties can share.
import ./board { Board }
import ./notation { Range }
import ./scan { Scan, Shared }
import ./sight { Sight }
import ./wiring { line_size }

// Returns, in order, each range of one device that's shareable and can't grow at either end.
pub fn common_ranges(board: Board, parts: [Int]) -> List<Shared> {
  require parts.size > 0

  var scan = Scan.new(parts.map(part => Frozen.of(Sight.new(board, part))), [], 0)
  var found = List<Shared>(), start: i128 = 0, end: i128 = 1
  while start < line_size {
    match scan.move_to(Range { start, size: end - start }) {
      :blocked(until) => (start, end) = (until, max(end, until + 1))
      :clear(_, reach) => {
        // A party's higher alias may go further than its lowest, so a range can grow again.
        if found.last()?.bytes.start == start { found.pop() }
        found.push(scan.shared(Range { start, size: reach - start }))
        end = reach + 1
      }
    }
  }

  found
}
