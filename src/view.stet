// The board as one part sees it: which of that part's addresses reach a given byte.
import ./aliases { Aliases, Fold }
import ./board { Board, part_of }
import ./notation { Range }
import ./route { follow }
import ./wiring { Window }

// `space` has the positions of the part's addresses. Each of the `mirrors` says that some of them
// end as lower ones do. They're in order, and an address in none is the lowest with its fate.
pub type View { pub readonly space: Range, pub readonly mirrors: List<Fold>, aliases: Aliases }
  claim every mirror in @mirrors { mirror.is_true(@aliases.wiring) }

pub spec fn View.is_of(self, board: Board) -> Bool { @aliases.wiring == board.wiring }

pub fn View.new(board: Board, part: Int) -> View {
  claim result.is_of(board)

  space = board.space(part)
  fates = Aliases.new(proof_only(board.wiring), windows_in_reach(board, part), [space])
  View { space, mirrors: fates.folds_among_goals(), aliases: fates }
}

fn windows_in_reach(board: Board, part: Int) -> List<Window> {
  claim every window in result { board.wiring.windows.has(window) }

  var windows = List<Window>(), seen = Set.of([part]), waiting: List<Int> = [part]
  while waiting.pop() is some(owner) {
    space = board.space(owner)
    for index in board.wiring.index_from(space.start)..board.wiring.index_from(space.end()) {
      window = board.wiring.windows[index]
      windows.push(window)
      target = part_of(window.start + window.shift)
      if seen.add(target) { waiting.push(target) }
    }
  }

  windows
}

// Returns the lowest of this view's positions that share the fates of `range`, or of its front.
pub fn View.lowest(self, range: Range) -> Range? {
  (start, size) = @aliases.lowest_goals(range)
  Range { start: try start, size }
}

// Returns this view's lowest positions that reach the same byte as `pointer`, up to `most` of them.
// It's empty if `pointer` reaches no byte, or this view doesn't see that byte.
pub fn View.translate(self, board: Board, pointer: i128, most: Size) -> List<i128> {
  proved require @is_of(board)

  // A translated pointer always reaches the same physical byte as the original.
  claim every alias in result { board.is_same_byte(pointer, alias) }

  :byte(byte) = follow(board, Range { start: pointer, size: 1 }).fate else return []
  lowest = @lowest(Range { start: byte, size: 1 }) else return []
  proof wiring.destination_is_a_stop(board.wiring, pointer)

  // Every other alias is in exactly one mirror, which leads to a lower alias. So none comes twice.
  var found = List<i128>(), waiting = Heap.of([lowest.start], (a, b) => a < b)
  while found.size < most and waiting.pop((a, b) => a < b) is some(alias) {
    invariant all_reach(board, waiting.items(), byte)

    found.push(alias)
    for mirror in @mirrors {
      higher = alias + mirror.drop
      if not mirror.start <= higher < mirror.end { continue }
      waiting.push(higher, (a, b) => a < b)
    }
  }

  found
}

spec fn all_reach(board: Board, positions: [i128], byte: Int) -> Bool {
  every position in positions { board.wiring.destination(position) == byte }
}
