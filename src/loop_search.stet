// Searches a range for the bridges that its loops pass through, without following every route.
part proofs/loop_search

import ./aliases { Aliases, Fold, is_folded, is_in_order }
import ./board { Board }
import ./loop_index { LoopIndex, agree, is_next_loop }
import ./notation { Range }
import ./route { Hop, Route, are_bridges_of, bridges_of, follow, passes_along, windows_of }
import ./wiring {
  Window, Wiring, circuit_circles, circuit_leads_out, destination_is_reached, includes, is_on_line,
  line_size, path_keeps_fate, step_passes, stop_is_its_own_destination,
}

// Whether some position in `range` loops, and passes through the bridge `part`.
pub spec fn loops_through(board: Board, range: Range, part: Int) -> Bool {
  opaque
  any position in range.start..range.start + range.size {
    board.wiring.destination(position) is none and board.passes_bridge(position, part)
  }
}

pub spec fn are_loop_bridges(board: Board, range: Range, bridges: [Int]) -> Bool {
  every part: Int { bridges.has(part) == loops_through(board, range, part) }
}

// Some of the bridges that a range's loops pass through, or all of them.
pub data Findings { bridges: List<Int>, is_complete: Bool }

pub spec fn Findings.are_true(self, board: Board, range: Range) -> Bool {
  (every part in @bridges { loops_through(board, range, part) })
    and if @is_complete { are_loop_bridges(board, range, @bridges) }
}

// Whether there's no need to look further, given the bridges that were passed on the way.
pub fn Findings.are_enough(self, passed: [Int], possible: read Set<Int>?) -> Bool {
  @is_complete or (possible is some(all) and Set.of(passed + @bridges).has_all(all))
}

// A range whose positions end as the index's do that are `shift` lower, so its loops can be looked
// up.
pub type IndexedRange { index: read LoopIndex, range: Range, shift: i128 }
  claim @index.covers(@range.start - @shift, @range.start - @shift + @range.size)
  claim agree(@index.board.wiring, @range.start - @shift, @range.start, @range.size)

pub fn IndexedRange.new(index: LoopIndex, range: Range, shift: i128) -> IndexedRange {
  proved require index.covers(range.start - shift, range.start - shift + range.size)
  proved require agree(index.board.wiring, range.start - shift, range.start, range.size)

  IndexedRange { index, range, shift }
}

// Returns the range's first position from `start` that loops, or else its end.
fn IndexedRange.next(self, start: i128) -> i128 {
  proved require @range.start <= start <= @range.start + @range.size
  claim is_next_loop(@index.board.wiring, start, @range.start + @range.size, result)

  @index.next(start - @shift, @range.end() - @shift) + @shift
}

// Like `next`, but skips the positions that are in these mirrors.
fn IndexedRange.next_outside(self, mirrors: [Fold], start: i128) -> i128 {
  spec wiring = @index.board.wiring
  spec end = @range.start + @range.size
  proved require @range.start <= start <= end, is_in_order(mirrors)
  proved require every mirror in mirrors { mirror.start < mirror.end <= end }
  claim start <= result <= end and (result == end or wiring.destination(result) is none)
  claim every position in start..result {
    wiring.destination(position) is not none or is_folded(mirrors, position)
  }

  var at = @next(start)
  loop {
    mirror = mirrors.get(mirrors.partition_point(one => one.end <= at)) else return at
    if at < mirror.start { return at }
    at = @next(mirror.end)
  }
}

// It stops early if what it finds and `passed` make up all of `possible`.
pub fn IndexedRange.bridges(
  self,
  board: Board,
  passed: [Int],
  possible: read Set<Int>?,
) -> Findings {
  proved require identical(@index.board, board)
  claim result.are_true(board, @range)
  claim result.is_complete
    or (possible is some(all)
      and every part in all.keys() { passed.has(part) or result.bridges.has(part) })

  var windows = Set<Window>()
  loop {
    has_grown = @add_windows(edit windows, board)
    findings = Findings { bridges: bridges_of(board, windows.keys()), is_complete: not has_grown }
    proof bridges_are_on_loops(board, @range, windows.keys(), findings.bridges)
    if findings.are_enough(passed, possible) { return findings }
  }
}

// Adds windows that the range's looping positions pass through, and returns false if none was left.
//
// There may be 2^60 routes. But if the board had only the known windows, a position that shared a
// lower one's fate would also stray from them only if that one did, so it needn't be followed.
fn IndexedRange.add_windows(self, edit known: Set<Window>, board: Board) -> Bool {
  require is_on_line(@range), @range.end() < line_size
  proved require identical(@index.board, board)
  proved require are_on_loops(board.wiring, @range, known.keys())
  claim are_on_loops(board.wiring, @range, known.keys())
  claim result or hold_all_loops(board.wiring, @range, known.keys())

  circuit = Wiring.of(known.keys())
  mirrors = mirrors_of(circuit, @range)
  var at = @next_outside(mirrors, @range.start), wasted = 0, has_grown = false
  var last_through = Map<Window, i128>()
  while at < @range.end() {
    invariant has_grown
      or (includes(circuit.windows, known.keys()) and every position in @range.start..at {
        is_accounted_for(board.wiring, circuit, mirrors, position)
      })

    route = follow(board, Range { start: at, size: @range.end() - at })
    proof route_is_on_a_loop(board.wiring, @range, at, route.hops, route.size)
    is_new = add_all(edit known, route.hops)
    if is_new {
      has_grown = true
    } else if has_grown {
      wasted += route.hops.size
    } else {
      proof route_is_accounted_for(board.wiring, circuit, mirrors, at, route.hops, route.size)
    }

    // New windows can bring new mirrors, so it starts again once it has wasted as much as that
    // costs.
    if has_grown and wasted >= circuit.windows.size { break }

    // Until then it skips what it can, or each repeated loop would use up all of that allowance.
    // The route that this one repeats is most likely the oldest that was the last through one of
    // its windows.
    var end = at + route.size
    if has_grown and not is_new {
      earlier = route.hops.filter_map(hop => last_through.get(hop.window)).min() else at
      end = @next_outside(mirrors_of_pair(board, @range, route, earlier), end)
    }

    for hop in route.hops { last_through[hop.window] = at }
    at = @next_outside(mirrors, end)
  }

  proof if not has_grown {
    circuit_holds_all_loops(board.wiring, circuit, mirrors, @range, known.keys())
  }

  has_grown
}

// Returns the mirrors that `range` would have if the board had only these windows.
fn mirrors_of(circuit: Wiring, range: Range) -> List<Fold> {
  require is_on_line(range), range.end() < line_size
  claim is_in_order(result) and every mirror in result { mirror.is_mirror(circuit, range) }

  Aliases.new(proof_only(circuit), circuit.windows, [range]).folds_among_goals()
}

// A route with no new window repeats an earlier one. The windows of just those two are usually
// enough to show how far that goes on, however large the rest of the board is.
fn mirrors_of_pair(board: Board, range: Range, route: Route, earlier: i128) -> List<Fold> {
  hops = route.hops + follow(board, Range { start: earlier, size: 1 }).hops
  mirrors_of(Wiring.of(Set.of(hops.map(hop => hop.window)).keys()), range)
}

// Returns whether any of their windows was new.
fn add_all(edit known: Set<Window>, hops: [Hop]) -> Bool {
  claim includes(known.keys(), (old known).keys()) and includes(known.keys(), windows_of(hops))
  claim every window in known.keys() {
    (old known).keys().has(window) or (result and windows_of(hops).has(window))
  }

  var is_new = false
  for hop in hops {
    if known.add(hop.window) { is_new = true }
  }

  is_new
}
