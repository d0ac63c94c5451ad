// Finds the addresses of a view that loop, and their bridges, however often a mirror repeats them.
part proofs/loops

import ./aliases { Aliases, Fold, carry_keeps_destinations, is_folded, is_in_order }
import ./board { Board }
import ./notation { Range }
import ./route { Hop, Route, are_bridges_of, bridges_of, follow, passes_along, windows_of }
import ./view { View }
import ./wiring {
  Window, Wiring, circuit_circles, circuit_leads_out, destination_is_reached, includes, is_on_line,
  line_size, path_keeps_fate, step_passes, stop_is_its_own_destination,
}

pub spec fn all_stop(wiring: Wiring, start: Int, end: Int) -> Bool {
  every position in start..end { wiring.destination(position) is not none }
}

// Whether `found` is the first position in `start..end` that loops, or else `end`.
pub spec fn is_next_loop(wiring: Wiring, start: Int, end: Int, found: Int) -> Bool {
  start <= found <= end
    and all_stop(wiring, start, found)
    and (found == end or wiring.destination(found) is none)
}

// Whether some position in `range` loops, and passes through the bridge `part`.
pub spec fn loops_through(board: Board, range: Range, part: Int) -> Bool {
  opaque
  any position in range.start..range.start + range.size {
    board.wiring.destination(position) is none and board.passes_bridge(position, part)
  }
}

pub spec fn are_loop_bridges(board: Board, range: Range, bridges: [Int]) -> Bool {
  every part: Int { bridges.has(part) == loops_through(board, range, part) }
}

// Covers a view as far as the end of its last mirror. `fate_count` is how many different ways there
// are to loop in that range, and `all_bridges` has the bridges that any of its loops pass through.
pub type Loops { index: LoopIndex, fate_count: i128, all_bridges: Set<Int> }
  claim @fate_count >= 0
  claim every part: Int {
    if loops_through(@index.board, @index.covered, part) { @all_bridges.has(part) }
  }

pub spec fn Loops.board(self) -> Board { @index.board }
pub spec fn Loops.covers(self, start: Int, end: Int) -> Bool { @index.covers(start, end) }

pub fn Loops.new(board: Board, view: View) -> Loops {
  proved require view.is_of(board)
  claim identical(result.board(), board)
  claim every mirror in view.mirrors { result.covers(mirror.start, mirror.end) }

  covered = Range { ..view.space, size: 0 }
  var index = LoopIndex { stretches: [], covered, board: proof_only(board) }, fate_count: i128 = 0
  for i, mirror in view.mirrors {
    invariant index.end() == if i == 0 { view.space.start } else { view.mirrors[i - 1].end }

    while index.covered.end() < mirror.start {
      at = index.covered.end()
      route = follow(board, Range { start: at, size: mirror.start - at })
      index.add_route(route.size, route.fate == :loops)
      if route.fate == :loops { fate_count += route.size }
    }

    index.add_mirror(mirror)
  }

  bridges = if index.covered.size > 0 { index.bridges(board, index.covered, none) } else { [] }
  Loops { index, fate_count, all_bridges: Set.of(bridges) }
}

// Returns the first position in `start..end` that loops, or else `end`.
pub fn Loops.next(self, start: i128, end: i128) -> i128 {
  proved require @covers(start, end)
  claim is_next_loop(@board().wiring, start, end, result)

  @index.next(start, end)
}

// Returns every bridge that a looping position of `range` passes through.
pub fn Loops.bridges(self, board: Board, range: Range) -> List<Int> {
  proved require identical(@board(), board), @covers(range.start, range.start + range.size)
  claim are_loop_bridges(board, range, result)

  @index.bridges(board, range, @all_bridges)
}

// False if the loops in `range` are sure to take more than `most` routes. Addresses that go side by
// side never share a fate, so this can tell without following any.
pub fn Loops.may_be_few(self, range: Range, most: Size) -> Bool {
  proved require @covers(range.start, range.start + range.size)
  claim result or not all_stop(@board().wiring, range.start, range.start + range.size)

  var at = @index.next(range.start, range.end()), routes = 0
  while at < range.end() and routes < most {
    at = @index.next(min(at + @fate_count, range.end()), range.end())
    routes += 1
  }

  at == range.end()
}

// The position just below each stretch loops, and any other in `covered` that does is in a stretch.
type LoopIndex { stretches: List<Fold>, covered: Range, board: ProofOnly<Board> }
  claim @covered.size >= 0
    and are_stretches(@board.wiring, @stretches, @covered.start, @covered.start + @covered.size)

spec fn LoopIndex.end(self) -> Int { @covered.start + @covered.size }

spec fn LoopIndex.covers(self, start: Int, end: Int) -> Bool {
  @covered.start <= start <= end <= @end()
}

// Covers `size` more positions, which all loop or all don't.
fn LoopIndex.add_route(edit self, size: i128, loops: Bool) {
  proved require size > 0,
    every i in 0..size { (@board.wiring.destination(@end() + i) is none) == loops }
  claim identical(@board, old @board)
    and @covered.start == old @covered.start
    and @end() == (old self).end() + size

  start = @covered.end()
  if loops {
    @stretches.push(Fold { start: start + 1, end: start + size, drop: 1 })
  }

  @covered.size += size
}

fn LoopIndex.add_mirror(edit self, mirror: Fold) {
  proved require mirror.is_true(@board.wiring),
    @end() == mirror.start < mirror.end,
    mirror.start - mirror.drop >= @covered.start
  claim identical(@board, old @board)
    and @covered.start == old @covered.start
    and @end() == mirror.end

  source_end = min(mirror.start, mirror.end - mirror.drop)
  source = @next(mirror.start - mirror.drop, source_end)
  proof mirror_loops_as_its_source(@board.wiring, mirror, source_end, source)
  if source < source_end {
    @stretches.push(Fold { ..mirror, start: source + mirror.drop + 1 })
  }

  @covered.size += mirror.end - mirror.start
}

fn LoopIndex.next(self, start: i128, end: i128) -> i128 {
  proved require @covers(start, end)
  claim is_next_loop(@board.wiring, start, end, result)

  spec wiring = @board.wiring
  var at = start, size = end - start, found = end
  loop {
    // The answer is `found`, unless one of the `size` positions from `start` loops. Those end as
    // the ones from `at` do.
    invariant is_next_loop(wiring, start + size, end, found) and agree(wiring, start, at, size)

    index = @stretches.partition_point(stretch => stretch.end <= at)
    proof what_the_stretches_say(self, start, at, size, index)
    stretch = @stretches.get(index) else return found
    if at < stretch.start {
      offset = stretch.start - 1 - at
      return if offset < size { start + offset } else { found }
    }

    if @stretches.get(index + 1) is some(above) and above.start - 1 - at < size {
      found = start + (above.start - 1 - at)
    }

    size = min(size, stretch.end - at)
    proof carry_keeps_destinations(wiring, stretch, at, size)
    at = stretch.carry(at)
  }
}

// Like `next`, but skips the positions that are in these mirrors.
fn LoopIndex.next_outside(self, mirrors: [Fold], start: i128, end: i128) -> i128 {
  proved require @covers(start, end), is_in_order(mirrors)
  proved require every mirror in mirrors { mirror.start < mirror.end <= end }
  claim start <= result <= end and (result == end or @board.wiring.destination(result) is none)
  claim every position in start..result {
    @board.wiring.destination(position) is not none or is_folded(mirrors, position)
  }

  var at = @next(start, end)
  loop {
    mirror = mirrors.get(mirrors.partition_point(one => one.end <= at)) else return at
    if at < mirror.start { return at }
    at = @next(mirror.end, end)
  }
}

// It stops early if it finds all of `possible`.
fn LoopIndex.bridges(self, board: Board, range: Range, possible: read Set<Int>?) -> List<Int> {
  proved require identical(@board, board), @covers(range.start, range.start + range.size)
  proved require if possible is some(all) {
    every part: Int {
      if loops_through(board, range, part) { all.has(part) }
    }
  }

  claim are_loop_bridges(board, range, result)

  var windows = Set<Window>()
  loop {
    has_grown = @add_windows(edit windows, board, range)
    found = bridges_of(board, windows.keys())
    proof bridges_are_on_loops(board, range, windows.keys(), found)
    if not has_grown or (possible is some(all) and Set.of(found).has_all(all)) { return found }
  }
}

// Adds windows that looping positions of `range` pass through, and returns false if none was left.
//
// There may be 2^60 routes. But if the board had only the known windows, a position that shared a
// lower one's fate would also stray from them only if that one did, so it needn't be followed.
fn LoopIndex.add_windows(self, edit known: Set<Window>, board: Board, range: Range) -> Bool {
  require is_on_line(range), range.end() < line_size
  proved require identical(@board, board), @covers(range.start, range.start + range.size)
  proved require are_on_loops(board.wiring, range, known.keys())
  claim are_on_loops(board.wiring, range, known.keys())
  claim result or hold_all_loops(board.wiring, range, known.keys())

  circuit = Wiring.of(known.keys())
  mirrors = mirrors_of(circuit, range)
  var at = @next_outside(mirrors, range.start, range.end()), wasted = 0, has_grown = false
  var last_through = Map<Window, i128>()
  while at < range.end() {
    invariant has_grown
      or (includes(circuit.windows, known.keys()) and every position in range.start..at {
        is_accounted_for(board.wiring, circuit, mirrors, position)
      })

    route = follow(board, Range { start: at, size: range.end() - at })
    proof route_is_on_a_loop(board.wiring, range, at, route.hops, route.size)
    is_new = add_all(edit known, route.hops)
    if is_new {
      has_grown = true
    } else if has_grown {
      wasted += route.hops.size
    } else {
      proof route_is_accounted_for(board.wiring, circuit, mirrors, at, route.hops, route.size)
    }

    // New windows can bring new mirrors, so it starts again once it has wasted as much as that
    // costs.
    if has_grown and wasted >= circuit.windows.size { break }

    // Until then it skips what it can, or each repeated loop would use up all of that allowance.
    var end = at + route.size
    if has_grown and not is_new {
      earlier = route.hops.filter_map(hop => last_through.get(hop.window)).min() else at
      end = @next_outside(mirrors_between(board, range, route, earlier), end, range.end())
    }

    for hop in route.hops { last_through[hop.window] = at }
    at = @next_outside(mirrors, end, range.end())
  }

  proof if not has_grown {
    circuit_holds_all_loops(board.wiring, circuit, mirrors, range, known.keys())
  }

  has_grown
}

// Returns the mirrors that `range` would have if the board had only these windows.
fn mirrors_of(circuit: Wiring, range: Range) -> List<Fold> {
  require is_on_line(range), range.end() < line_size
  claim is_in_order(result) and every mirror in result { mirror.is_mirror(circuit, range) }

  Aliases.new(proof_only(circuit), circuit.windows, [range]).folds_among_goals()
}

// A route with no new window repeats an earlier one. The windows of just those two are usually
// enough to show how far that goes on, however large the rest of the board is.
fn mirrors_between(board: Board, range: Range, route: Route, earlier: i128) -> List<Fold> {
  hops = route.hops + follow(board, Range { start: earlier, size: 1 }).hops
  mirrors_of(Wiring.of(Set.of(hops.map(hop => hop.window)).keys()), range)
}

// Returns whether any of their windows was new.
fn add_all(edit known: Set<Window>, hops: [Hop]) -> Bool {
  claim includes(known.keys(), (old known).keys()) and includes(known.keys(), windows_of(hops))
  claim every window in known.keys() {
    (old known).keys().has(window) or (result and windows_of(hops).has(window))
  }

  var is_new = false
  for hop in hops {
    if known.add(hop.window) { is_new = true }
  }

  is_new
}
