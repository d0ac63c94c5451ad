// The board as one part sees it: which of that part's addresses reach a given byte.
part proofs/view

import ./aliases { Aliases, Fold, is_folded, is_in_order }
import ./board { Board, access_stays_inside, part_of, spacing }
import ./notation { Range }
import ./route { follow }
import ./wiring { Window, Wiring, destination_is_a_stop, includes, line_size, stop_passes_nothing }

// Whether `found` is the lowest position in `space` that stops at `stop`, or none if none does.
pub spec fn is_lowest(wiring: Wiring, space: Range, stop: Int, found: Int?) -> Bool {
  opaque
  (if found is some(position) {
    space.holds(position) and wiring.destination(position) == stop
  })
    and every other in space.start..(found else space.start + space.size) {
      wiring.destination(other) != stop
    }
}

// `space` has the positions of the part's addresses. Each of the `mirrors` says that some of them
// end as lower ones do. They're in order, and an address in none is the lowest with its fate.
pub type View { pub readonly space: Range, pub readonly mirrors: List<Fold>, aliases: Aliases }
  claim is_in_order(@mirrors)
    and every mirror in @mirrors { mirror.is_mirror(@aliases.wiring, @space) }
  claim @aliases.goals == [@space] and 0 <= @space.start < @space.start + @space.size < line_size
  claim every position in @space.start..@space.start + @space.size {
    @aliases.wiring.uses_only(position, @aliases.windows)
      and (is_folded(@mirrors, position) or @aliases.is_lowest_goal(position, position))
  }

pub spec fn View.is_of(self, board: Board) -> Bool {
  @aliases.wiring == board.wiring and board.is_space(@space.start / spacing, @space)
}

// Whether the positions in `start..end` are the view's, and are in none of its mirrors.
pub spec fn View.is_unmirrored(self, start: Int, end: Int) -> Bool {
  @space.start <= start <= end <= @space.start + @space.size
    and every mirror in @mirrors { mirror.end <= start or end <= mirror.start }
}

pub fn View.new(board: Board, part: Int) -> View {
  claim result.is_of(board) and board.is_space(part, result.space)

  space = board.space(part)
  fates = Aliases.new(proof_only(board.wiring), windows_in_reach(board, part), [space])
  View { space, mirrors: fates.folds_among_goals(), aliases: fates }
}

fn windows_in_reach(board: Board, part: Size) -> List<Window> {
  claim includes(board.wiring.windows, result)
  claim every position in spacing * part..spacing * (part + 1) {
    board.wiring.uses_only(position, result)
  }

  var windows = List<Window>(), seen = Set.of([Int(part)]), waiting: List<Int> = [part]
  while waiting.pop() is some(owner) {
    invariant includes(board.wiring.windows, windows) and seen.has(part)
    invariant every window in board.wiring.windows { is_noted(window, windows, seen, waiting) }

    space = board.space(owner)
    (first, end) = (board.wiring.index_from(space.start), board.wiring.index_from(space.end()))
    for index in first..end {
      invariant includes(board.wiring.windows, windows) and seen.has(part)
      invariant every i, window in board.wiring.windows {
        index <= i < end or is_noted(window, windows, seen, waiting)
      }

      window = board.wiring.windows[index]
      windows.push(window)
      target = part_of(window.start + window.shift)
      if seen.add(target) { waiting.push(target) }
    }
  }

  prove every position in spacing * part..spacing * (part + 1) {
    board.wiring.uses_only(position, windows)
  } by {
    access_stays_inside(board, seen.keys(), windows, position)
  }

  windows
}

// Returns the lowest of this view's positions that share the fates of `range`, or of its front.
pub fn View.lowest(self, range: Range) -> Range? {
  claim if result is some(found) {
    0 < found.size <= range.size
      and every i in 0..found.size { @finds(range.start + i, found.start + i) }
  } else {
    @finds(range.start, none)
  }

  (start, size) = @aliases.lowest_goals(range)
  if start is some(first) {
    prove every i in 0..size { @finds(range.start + i, first + i) } by {
      lowest_goal_is_found(self, range.start + i, first + i)
    }
  }

  Range { start: try start, size }
}

// What `lowest` answers for a position that's a stop, or is in this view.
pub spec fn View.finds(self, position: Int, found: Int?) -> Bool {
  opaque
  if @aliases.wiring.destination(position) is some(stop)
      and (stop == position or @space.holds(position)) {
    is_lowest(@aliases.wiring, @space, stop, found)
  }
}

// Whether `found` has the lowest `most` positions in `space` that reach the same byte as `pointer`,
// or all of them if there are fewer, in order.
pub spec fn is_translation(
  board: Board,
  pointer: Int,
  space: Range,
  most: Int,
  found: [i128],
) -> Bool {
  found.size <= most
    and (every alias in found { space.holds(alias) and board.is_same_byte(pointer, alias) })
    and (every i in 1..found.size { found[i - 1] < found[i] })
    and every alias in space.start..space.start + space.size {
      if board.is_same_byte(pointer, alias) {
        found.any(listed => listed == alias)
          or (found.size == most and every listed in found { listed < alias })
      }
    }
}

// Returns this view's lowest positions that reach the same byte as `pointer`, up to `most` of them.
// It's empty if `pointer` reaches no byte, or this view doesn't see that byte.
pub fn View.translate(self, board: Board, pointer: i128, most: Size) -> List<i128> {
  proved require @is_of(board)

  // A translated pointer always reaches the same physical byte as the original.
  claim every alias in result { board.is_same_byte(pointer, alias) }

  // Nobody is told that they can't see a pointer that they can see.
  claim is_translation(board, pointer, @space, most, result)

  :byte(byte) = follow(board, Range { start: pointer, size: 1 }).fate else return []
  proof destination_is_a_stop(board.wiring, pointer)
  lowest = @lowest(Range { start: byte, size: 1 }) else return []
  @aliases_from(lowest.start, most, proof_only(byte))
}

// Returns the first `most` positions that stop at `stop`, given the lowest.
fn View.aliases_from(self, lowest: i128, most: Size, stop: ProofOnly<i128>) -> List<i128> {
  proved require is_lowest(@aliases.wiring, @space, stop, lowest)
  claim result.size <= most and all_stop_at(self, result, stop)
  claim every i in 1..result.size { result[i - 1] < result[i] }
  claim every alias in @space.start..@space.start + @space.size {
    if @aliases.wiring.destination(alias) == stop {
      result.any(listed => listed == alias)
        or (result.size == most and every listed in result { listed < alias })
    }
  }

  // Every other alias is in exactly one mirror, which leads to a lower alias. So none comes twice.
  var found = List<i128>(), waiting = Heap.of([lowest], is_lower)
  while found.size < most and waiting.pop(is_lower) is some(alias) {
    invariant found.size <= most and is_heap(waiting.items(), is_lower)
    invariant all_stop_at(self, found, stop) and all_stop_at(self, waiting.items(), stop)
    invariant every listed in found {
      every next in waiting.items() { listed < next }
    }

    invariant every next: i128 {
      waiting.items().count_of(next) == if is_due(@mirrors, lowest, found, next) { 1 } else { 0 }
    }

    spec (listed, others) = (found, waiting.items())
    found.push(alias)
    for mirror in @mirrors {
      invariant is_heap(waiting.items(), is_lower)

      higher = alias + mirror.drop
      if mirror.start <= higher < mirror.end { waiting.push(higher, is_lower) }
    }

    proof reflections_are_due(self, stop, lowest, listed, alias, others, waiting.items())
  }

  prove every alias in @space.start..@space.start + @space.size {
    if @aliases.wiring.destination(alias) == stop {
      found.any(listed => listed == alias) or any next in waiting.items() { next <= alias }
    }
  } by {
    alias_is_not_skipped(self, stop, lowest, found, waiting.items(), alias)
  }

  found
}

fn is_lower(a: i128, b: i128) -> Bool { a < b }
