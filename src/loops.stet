// Finds the addresses of a view that loop, and their bridges, however often a mirror repeats them.
import ./aliases { Aliases, Fold }
import ./board { Board }
import ./notation { Range }
import ./route { bridges_of, follow }
import ./wiring { Window, Wiring }

// Knows which positions loop, as far up the view as it has been told. The position just below each
// stretch loops, and any other that does is in a stretch.
pub type Loops { stretches: List<Fold> }

pub fn Loops.new() -> Loops { Loops { stretches: [] } }

// Adds some positions that all loop.
pub fn Loops.add_range(edit self, range: Range) {
  @stretches.push(Fold { start: range.start + 1, end: range.end(), drop: 1 })
}

pub fn Loops.add_mirror(edit self, mirror: Fold) {
  source_end = min(mirror.start, mirror.end - mirror.drop)
  source = @next(mirror.start - mirror.drop, source_end)
  if source < source_end {
    @stretches.push(Fold { ..mirror, start: source + mirror.drop + 1 })
  }
}

// Returns the first position in `start..end` that loops, or else `end`.
pub fn Loops.next(self, start: i128, end: i128) -> i128 {
  // The answer is `found`, unless one of the `size` positions from `start` loops. Those end as the
  // ones from `at` do.
  var at = start, size = end - start, found = end
  loop {
    index = @stretches.partition_point(stretch => stretch.end <= at)
    stretch = @stretches.get(index) else return found
    if at < stretch.start {
      offset = stretch.start - 1 - at
      return if offset < size { start + offset } else { found }
    }

    if @stretches.get(index + 1) is some(above) and above.start - 1 - at < size {
      found = start + (above.start - 1 - at)
    }

    size = min(size, stretch.end - at)
    at = stretch.carry(at)
  }
}

// Returns every bridge that a looping position of `range` passes through.
pub fn Loops.bridges(self, board: Board, range: Range) -> List<Int> {
  var windows = Set<Window>()
  while @add_windows(edit windows, board, range) {}
  bridges_of(board, windows.keys())
}

// Adds windows that looping positions of `range` pass through, and returns false if none was left.
//
// There may be 2^60 routes. But if the board had only the known windows, a position that shared a
// lower one's fate would also stray from them only if that one did, so it needn't be followed.
fn Loops.add_windows(self, edit known: Set<Window>, board: Board, range: Range) -> Bool {
  circuit = Wiring.of(known.keys())
  mirrors = Aliases.new(proof_only(circuit), circuit.windows, [range]).folds_among_goals()
  var at = @next(range.start, range.end()), routes = 0, has_grown = false
  while at < range.end() {
    index = mirrors.partition_point(mirror => mirror.end <= at)
    if mirrors.get(index) is some(mirror) and mirror.start <= at {
      at = @next(mirror.end, range.end())
      continue
    }

    route = follow(board, Range { start: at, size: range.end() - at })
    for hop in route.hops {
      if known.add(hop.window) { has_grown = true }
    }

    // New windows can bring new mirrors. This starts again once it has cost as much as that would.
    routes += 1
    if has_grown and routes > 2 * known.size { break }
    at = @next(at + route.size, range.end())
  }

  has_grown
}
