// Finds the addresses of a view that loop, and their bridges, however often a mirror repeats them.
import ./aliases { Aliases, Fold }
import ./board { Board }
import ./notation { Range }
import ./route { bridges_of, follow }
import ./view { View }
import ./wiring { Window, Wiring, is_on_line, line_size }

// Covers a view as far as the end of its last mirror. `fate_count` is how many different ways there
// are to loop in that range, and `all_bridges` has the bridges that any of its loops pass through.
pub type Loops { index: LoopIndex, fate_count: i128, all_bridges: Set<Int> }

pub fn Loops.new(board: Board, view: View) -> Loops {
  var index = LoopIndex { stretches: [] }, at = view.space.start, fate_count: i128 = 0
  for mirror in view.mirrors {
    while at < mirror.start {
      route = follow(board, Range { start: at, size: mirror.start - at })
      if route.fate == :loops {
        index.stretches.push(Fold { start: at + 1, end: at + route.size, drop: 1 })
        fate_count += route.size
      }

      at += route.size
    }

    index.add_mirror(mirror)
    at = mirror.end
  }

  covered = Range { start: view.space.start, size: at - view.space.start }
  bridges = if covered.size > 0 { index.bridges(board, covered, none) } else { [] }
  Loops { index, fate_count, all_bridges: Set.of(bridges) }
}

// Returns the first position in `start..end` that loops, or else `end`.
pub fn Loops.next(self, start: i128, end: i128) -> i128 { @index.next(start, end) }

// Returns every bridge that a looping position of `range` passes through.
pub fn Loops.bridges(self, board: Board, range: Range) -> List<Int> {
  @index.bridges(board, range, @all_bridges)
}

// False if the loops in `range` are sure to take more than `most` routes. No two addresses on a
// route share a fate, so this can tell without following any.
pub fn Loops.may_be_few(self, range: Range, most: Size) -> Bool {
  var at = @next(range.start, range.end()), routes = 0
  while at < range.end() and routes < most {
    at = @next(min(at + @fate_count, range.end()), range.end())
    routes += 1
  }

  at == range.end()
}

// The position just below each stretch loops, and any other that does is in a stretch.
type LoopIndex { stretches: List<Fold> }

fn LoopIndex.add_mirror(edit self, mirror: Fold) {
  source_end = min(mirror.start, mirror.end - mirror.drop)
  source = @next(mirror.start - mirror.drop, source_end)
  if source < source_end {
    @stretches.push(Fold { ..mirror, start: source + mirror.drop + 1 })
  }
}

fn LoopIndex.next(self, start: i128, end: i128) -> i128 {
  // The answer is `found`, unless one of the `size` positions from `start` loops. Those end as the
  // ones from `at` do.
  var at = start, size = end - start, found = end
  loop {
    index = @stretches.partition_point(stretch => stretch.end <= at)
    stretch = @stretches.get(index) else return found
    if at < stretch.start {
      offset = stretch.start - 1 - at
      return if offset < size { start + offset } else { found }
    }

    if @stretches.get(index + 1) is some(above) and above.start - 1 - at < size {
      found = start + (above.start - 1 - at)
    }

    size = min(size, stretch.end - at)
    at = stretch.carry(at)
  }
}

// It stops early if it finds all of `possible`.
fn LoopIndex.bridges(self, board: Board, range: Range, possible: read Set<Int>?) -> List<Int> {
  var windows = Set<Window>()
  loop {
    has_grown = @add_windows(edit windows, board, range)
    found = bridges_of(board, windows.keys())
    if not has_grown or (possible is some(all) and Set.of(found).has_all(all)) { return found }
  }
}

// Adds windows that looping positions of `range` pass through, and returns false if none was left.
//
// There may be 2^60 routes. But if the board had only the known windows, a position that shared a
// lower one's fate would also stray from them only if that one did, so it needn't be followed.
fn LoopIndex.add_windows(self, edit known: Set<Window>, board: Board, range: Range) -> Bool {
  require is_on_line(range), range.end() < line_size

  circuit = Wiring.of(known.keys())
  mirrors = Aliases.new(proof_only(circuit), circuit.windows, [range]).folds_among_goals()
  var at = @next(range.start, range.end()), wasted = 0, has_grown = false
  while at < range.end() {
    index = mirrors.partition_point(mirror => mirror.end <= at)
    if mirrors.get(index) is some(mirror) and mirror.start <= at {
      at = @next(mirror.end, range.end())
      continue
    }

    route = follow(board, Range { start: at, size: range.end() - at })
    count = known.size
    for hop in route.hops { _ = known.add(hop.window) }
    if known.size > count { has_grown = true } else if has_grown { wasted += route.hops.size }

    // New windows can bring new mirrors, so it starts again once it has wasted as much as that
    // costs.
    if has_grown and wasted >= circuit.windows.size { break }
    at = @next(at + route.size, range.end())
  }

  has_grown
}
