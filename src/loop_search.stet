// Searches a range for the bridges that its loops pass through, without following every route.
part proofs/loop_search

import ./aliases { Aliases, Fold, is_folded, is_in_order }
import ./board { Board }
import ./loop_index { LoopIndex, agree, is_next_loop }
import ./notation { Range }
import ./route { Hop, Route, are_bridges_of, bridges_of, follow, passes_along, windows_of }
import ./wiring {
  Window, Wiring, circuit_circles, circuit_leads_out, destination_is_reached, includes, is_on_line,
  line_size, path_keeps_fate, step_passes, stop_is_its_own_destination,
}

// Whether some position in `range` loops, and passes through the bridge `part`.
pub spec fn loops_through(board: Board, range: Range, part: Int) -> Bool {
  opaque
  any position in range.start..range.start + range.size {
    board.wiring.destination(position) is none and board.passes_bridge(position, part)
  }
}

pub spec fn are_loop_bridges(board: Board, range: Range, bridges: [Int]) -> Bool {
  every part: Int { bridges.has(part) == loops_through(board, range, part) }
}

// Some of the bridges that a range's loops pass through, or all of them.
pub data Findings { bridges: List<Int>, is_complete: Bool }

pub spec fn Findings.are_true(self, board: Board, range: Range) -> Bool {
  (every part in @bridges { loops_through(board, range, part) })
    and if @is_complete { are_loop_bridges(board, range, @bridges) }
}

// A search for the windows on a range's loops. `findings` has the bridges of those that are known.
pub type BridgeSearch { loops: IndexedRange, known: Set<Window>, pub readonly findings: Findings }
  claim are_on_loops(@loops.index.board.wiring, @loops.range, @known.keys())
  claim are_bridges_of(@loops.index.board, @findings.bridges, @known.keys())
  claim @findings.are_true(@loops.index.board, @loops.range)

pub spec fn BridgeSearch.is_of(self, board: Board, range: Range) -> Bool {
  identical(@loops.index.board, board) and @loops.range == range
}

// The range's positions end as the index's do that are `shift` lower. This follows only its lowest
// loop, since that often has every bridge that the caller is looking for.
pub fn BridgeSearch.new(board: Board, index: LoopIndex, range: Range, shift: i128) -> BridgeSearch {
  from index
  proved require identical(index.board, board)
  proved require index.covers(range.start - shift, range.start - shift + range.size)
  proved require agree(board.wiring, range.start - shift, range.start, range.size)
  claim result.is_of(board, range)

  loops = IndexedRange { index, range, shift }
  lowest = loops.route_at(board, loops.next(range.start))
  var known = Set<Window>()
  if lowest is some(route) { _ = add_all(edit known, route.hops) }
  bridges = bridges_of(board, known.keys())
  proof bridges_are_on_loops(board, range, known.keys(), bridges)
  BridgeSearch { loops, known, findings: Findings { bridges, is_complete: lowest is none } }
}

// Finds at least one more window, or else that the findings are complete.
pub fn BridgeSearch.find_more(edit self, board: Board) {
  proved require identical(@loops.index.board, board)
  claim @is_of(board, old @loops.range)

  var walk = Walk.new(@loops, @known)
  if walk.next_stray(board, @known) is some(stray) {
    walk.add_windows(edit @known, board, stray)
    @findings = Findings { bridges: bridges_of(board, @known.keys()), is_complete: false }
  } else {
    @findings.is_complete = true
  }

  proof bridges_are_on_loops(board, @loops.range, @known.keys(), @findings.bridges)
}

// A range whose loops can be looked up, since it ends as the index's positions `shift` lower do.
type IndexedRange { index: read LoopIndex, range: Range, shift: i128 }
  claim @index.covers(@range.start - @shift, @range.start - @shift + @range.size)
  claim agree(@index.board.wiring, @range.start - @shift, @range.start, @range.size)

// Returns the range's first position from `start` that loops, or else its end.
fn IndexedRange.next(self, start: i128) -> i128 {
  proved require @range.start <= start <= @range.start + @range.size
  claim is_next_loop(@index.board.wiring, start, @range.start + @range.size, result)

  @index.next(start - @shift, @range.end() - @shift) + @shift
}

// Like `next`, but skips the positions that are in these mirrors.
fn IndexedRange.next_outside(self, mirrors: [Fold], start: i128) -> i128 {
  spec wiring = @index.board.wiring
  spec end = @range.start + @range.size
  proved require @range.start <= start <= end, is_in_order(mirrors)
  proved require every mirror in mirrors { mirror.start < mirror.end <= end }
  claim start <= result <= end and (result == end or wiring.destination(result) is none)
  claim every position in start..result {
    wiring.destination(position) is not none or is_folded(mirrors, position)
  }

  var at = @next(start)
  loop {
    mirror = mirrors.get(mirrors.partition_point(one => one.end <= at)) else return at
    if at < mirror.start { return at }
    at = @next(mirror.end)
  }
}

// Whether `position` is one of the range's that loops, or else its end.
spec fn IndexedRange.is_loop_or_end(self, position: Int) -> Bool {
  position == @range.start + @range.size
    or (@range.holds(position) and @index.board.wiring.destination(position) is none)
}

// Whether `route` is that of the range's loop at `start`.
spec fn IndexedRange.is_route_at(self, start: Int, route: Route) -> Bool {
  0 < route.size <= @range.start + @range.size - start
    and passes_along(@index.board.wiring, start, route.hops, route.size)
    and are_on_loops(@index.board.wiring, @range, windows_of(route.hops))
}

// Returns the route of the loop at `start`, or none at the range's end.
fn IndexedRange.route_at(self, board: Board, start: i128) -> Route? {
  proved require identical(@index.board, board), @is_loop_or_end(start)
  claim if result is some(route) {
    @is_route_at(start, route)
  } else {
    start == @range.start + @range.size
  }

  if start == @range.end() { return none }
  follow(board, Range { start, size: @range.end() - start })
}

// Goes up through a range's loops, a route at a time, and leaves out those in `mirrors`.
//
// There may be 2^60 routes. But these are the mirrors that the range would have if the board had
// only the known windows, its `circuit`. A position in one of them strays from those windows only
// if a lower one does, so it needn't be followed.
type Walk {
  loops: IndexedRange,
  mirrors: List<Fold>,
  at: i128,
  last_through: Map<Window, i128>,  // where the latest route through each window started
  circuit: ProofOnly<Wiring>,
}
  claim is_in_order(@mirrors)
    and every mirror in @mirrors { mirror.is_mirror(@circuit, @loops.range) }
  claim is_on_line(@loops.range) and @loops.is_loop_or_end(@at)

// Whether no loop that the walk has left behind strays from the circuit, unless it's in a mirror.
spec fn Walk.has_met_no_stray(self) -> Bool {
  every position in @loops.range.start..@at {
    is_accounted_for(@loops.index.board.wiring, @circuit, @mirrors, position)
  }
}

spec fn Walk.knows_just(self, windows: [Window]) -> Bool {
  includes(@circuit.windows, windows) and includes(windows, @circuit.windows)
}

fn Walk.new(loops: IndexedRange, known: Set<Window>) -> Walk {
  from loops
  claim identical(result.loops, loops)
    and result.knows_just(known.keys())
    and result.has_met_no_stray()

  circuit = Wiring.of(known.keys())
  mirrors = mirrors_of(circuit, loops.range)
  at = loops.next_outside(mirrors, loops.range.start)
  Walk { loops, mirrors, at, last_through: Map(), circuit: proof_only(circuit) }
}

// Goes on to the first route that strays from the known windows. If none does, they're all there
// are.
fn Walk.next_stray(edit self, board: Board, known: Set<Window>) -> Route? {
  proved require identical(@loops.index.board, board), includes(board.wiring.windows, known.keys())
  proved require @knows_just(known.keys()), @has_met_no_stray()
  claim identical(@loops, old @loops)
  claim if result is some(route) {
    @loops.is_route_at(@at, route)
  } else {
    hold_all_loops(board.wiring, @loops.range, known.keys())
  }

  while @loops.route_at(board, @at) is some(route) {
    // Every loop so far has stayed in the known windows, or is in a mirror.
    invariant @has_met_no_stray()

    if route.hops.any(hop => not known.has(hop.window)) { return route }
    proof route_is_accounted_for(board.wiring, @circuit, @mirrors, @at, route.hops, route.size)
    @move_past(route, @at + route.size)
  }

  proof circuit_holds_all_loops(board.wiring, @circuit, @mirrors, @loops.range, known.keys())
  none
}

// Adds the windows of the route that the walk is at, and of some that follow.
//
// New windows can bring new mirrors, which only a new walk would leave out. That costs about a step
// for each known window, so this stops once it has spent as much on routes that added nothing.
fn Walk.add_windows(edit self, edit known: Set<Window>, board: Board, take first: Route) {
  proved require identical(@loops.index.board, board), @loops.is_route_at(@at, first)
  proved require are_on_loops(board.wiring, @loops.range, known.keys())
  claim are_on_loops(board.wiring, old @loops.range, known.keys())

  var route = first, budget = Int(known.size)
  loop {
    invariant @loops.is_route_at(@at, route)
      and are_on_loops(board.wiring, @loops.range, known.keys())

    if add_all(edit known, route.hops) {
      @move_past(route, @at + route.size)
    } else {
      budget -= route.hops.size
      if budget <= 0 { return }
      @move_past(route, @end_of_repeats(board, route))
    }

    route = @loops.route_at(board, @at) else return
  }
}

// Leaves the route that the walk is at, for the next one from `end` on.
fn Walk.move_past(edit self, route: Route, end: i128) {
  proved require @loops.range.start <= end <= @loops.range.start + @loops.range.size
  claim every position in end..@at {
    is_accounted_for(@loops.index.board.wiring, @circuit, @mirrors, position)
  }

  for hop in route.hops { @last_through[hop.window] = @at }
  @at = @loops.next_outside(@mirrors, end)
}

// A route with no new window repeats an earlier one. Returns how far that goes on, so that one
// repeated loop doesn't use up a whole budget.
//
// The earlier route is most likely the oldest that was the last through one of its windows. The
// windows of just those two are usually enough to show the repeats, however large the board is.
fn Walk.end_of_repeats(self, board: Board, route: Route) -> i128 {
  proved require @loops.is_route_at(@at, route)
  claim @at < result <= @loops.range.start + @loops.range.size

  earlier = route.hops.filter_map(hop => @last_through.get(hop.window)).min() else @at
  hops = route.hops + follow(board, Range { start: earlier, size: 1 }).hops
  pair = Wiring.of(Set.of(hops.map(hop => hop.window)).keys())
  @loops.next_outside(mirrors_of(pair, @loops.range), @at + route.size)
}

// Returns the mirrors that `range` would have if the board had only these windows.
fn mirrors_of(circuit: Wiring, range: Range) -> List<Fold> {
  require is_on_line(range), range.end() < line_size
  claim is_in_order(result) and every mirror in result { mirror.is_mirror(circuit, range) }

  Aliases.new(proof_only(circuit), circuit.windows, [range]).folds_among_goals()
}

// Returns whether any of their windows was new.
fn add_all(edit known: Set<Window>, hops: [Hop]) -> Bool {
  claim includes(known.keys(), (old known).keys()) and includes(known.keys(), windows_of(hops))
  claim every window in known.keys() {
    (old known).keys().has(window) or (result and windows_of(hops).has(window))
  }

  var is_new = false
  for hop in hops {
    if known.add(hop.window) { is_new = true }
  }

  is_new
}
