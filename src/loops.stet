// Finds the addresses of a view that loop, and their bridges, however often a mirror repeats them.
part proofs/loops

import ./aliases { Aliases, Fold, carry_keeps_destinations, is_folded, is_in_order }
import ./board { Board, spacing }
import ./notation { Range }
import ./route { Hop, Route, are_bridges_of, bridges_of, follow, passes_along, windows_of }
import ./view { View }
import ./wiring {
  Window, Wiring, circuit_circles, circuit_leads_out, destination_is_reached, includes, is_on_line,
  line_size, path_keeps_fate, step_passes, stop_is_its_own_destination, window_keeps_destination,
}

pub spec fn all_stop(wiring: Wiring, start: Int, end: Int) -> Bool {
  every position in start..end { wiring.destination(position) is not none }
}

// Whether `found` is the first position in `start..end` that loops, or else `end`.
pub spec fn is_next_loop(wiring: Wiring, start: Int, end: Int, found: Int) -> Bool {
  start <= found <= end
    and all_stop(wiring, start, found)
    and (found == end or wiring.destination(found) is none)
}

// Whether some position in `range` loops, and passes through the bridge `part`.
pub spec fn loops_through(board: Board, range: Range, part: Int) -> Bool {
  opaque
  any position in range.start..range.start + range.size {
    board.wiring.destination(position) is none and board.passes_bridge(position, part)
  }
}

pub spec fn are_loop_bridges(board: Board, range: Range, bridges: [Int]) -> Bool {
  every part: Int { bridges.has(part) == loops_through(board, range, part) }
}

// Covers a view as far as the end of its last mirror. `fate_count` is how many different ways there
// are to loop in that range, and `all_bridges` has the bridges that any of its loops pass through.
// `searched` has what's been found of the ranges that mirrors lead to.
pub type Loops {
  index: LoopIndex,
  fate_count: i128,
  all_bridges: Set<Int>,
  searched: Map<Range, Findings>,
}
  claim every range, findings in @searched { findings.are_true(@index.board, range) }
  claim @fate_count >= 0
  claim every part: Int {
    if loops_through(@index.board, @index.covered, part) { @all_bridges.has(part) }
  }

pub spec fn Loops.board(self) -> Board { @index.board }
pub spec fn Loops.covers(self, start: Int, end: Int) -> Bool { @index.covers(start, end) }

pub fn Loops.new(board: Board, view: View) -> Loops {
  proved require view.is_of(board)
  claim identical(result.board(), board)
  claim every mirror in view.mirrors { result.covers(mirror.start, mirror.end) }

  covered = Range { ..view.space, size: 0 }
  var index = LoopIndex { stretches: [], covered, board: proof_only(board) }, fate_count: i128 = 0
  for i, mirror in view.mirrors {
    invariant index.end() == if i == 0 { view.space.start } else { view.mirrors[i - 1].end }

    while index.covered.end() < mirror.start {
      at = index.covered.end()
      route = follow(board, Range { start: at, size: mirror.start - at })
      index.add_route(route.size, route.fate == :loops)
      if route.fate == :loops { fate_count += route.size }
    }

    index.add_mirror(mirror)
  }

  bridges = if index.covered.size > 0 {
    Search { index, range: index.covered, shift: 0 }.bridges(board, [], none).bridges
  } else {
    []
  }

  Loops { index, fate_count, all_bridges: Set.of(bridges), searched: Map() }
}

// Returns the first position in `start..end` that loops, or else `end`.
pub fn Loops.next(self, start: i128, end: i128) -> i128 {
  proved require @covers(start, end)
  claim is_next_loop(@board().wiring, start, end, result)

  @index.next(start, end)
}

// Returns every bridge that a looping position of `range` passes through. Many aliases may lead to
// one range with many loops, so that's only searched once.
pub fn Loops.bridges(edit self, board: Board, range: Range) -> List<Int> {
  proved require identical(@board(), board), @covers(range.start, range.start + range.size)
  proved require not all_stop(board.wiring, range.start, range.start + range.size)
  claim identical(@index, old @index) and are_loop_bridges(board, range, result)

  (windows, image) = shared_way(board, range)
  passed = bridges_of(board, windows)
  if @searched.get(image) is some(earlier) and earlier.are_enough(passed, @all_bridges) {
    return Set.of(passed + earlier.bridges).keys()
  }

  search = Search { index: @index, range: image, shift: image.start - range.start }
  findings = search.bridges(board, passed, @all_bridges)
  @searched[image] = findings
  Set.of(passed + findings.bridges).keys()
}

// Returns the windows that all of `range` goes through before it splits, and where they send it.
fn shared_way(board: Board, range: Range) -> (List<Window>, Range) {
  proved require not all_stop(board.wiring, range.start, range.start + range.size)
  claim is_sent_to(board, range, result.0, result.1)

  var windows = Set<Window>(), image = range
  while board.wiring.windows.get(board.wiring.index_from(image.start)) is some(window) {
    invariant is_sent_to(board, range, windows.keys(), image)

    if image.start < window.start or image.end() > window.end or windows.has(window) { break }
    passage = all_passes(window)
    sent = passage.send(image)
    if sent.size < min(image.size, passage.repeat_size()) { break }
    proof window_sends_loops(board, window, image, sent)
    windows.add(window)
    image = sent
  }

  (windows.keys(), image)
}

// A window that steps its own addresses down until they're below it does just what a wrap would.
fn all_passes(window: Window) -> Window {
  steps_down = window.wrap is none and 0 < -window.shift < window.end - window.start
  if steps_down { Window { ..window, wrap: -window.shift } } else { window }
}

// False if the loops in `range` are sure to take more than `most` routes. Addresses that go side by
// side never share a fate, so this can tell without following any.
pub fn Loops.may_be_few(self, range: Range, most: Size) -> Bool {
  proved require @covers(range.start, range.start + range.size)
  claim result or not all_stop(@board().wiring, range.start, range.start + range.size)

  var at = @index.next(range.start, range.end()), routes = 0
  while at < range.end() and routes < most {
    at = @index.next(min(at + @fate_count, range.end()), range.end())
    routes += 1
  }

  at == range.end()
}

// The position just below each stretch loops, and any other in `covered` that does is in a stretch.
type LoopIndex { stretches: List<Fold>, covered: Range, board: ProofOnly<Board> }
  claim @covered.size >= 0
    and are_stretches(@board.wiring, @stretches, @covered.start, @covered.start + @covered.size)

spec fn LoopIndex.end(self) -> Int { @covered.start + @covered.size }

spec fn LoopIndex.covers(self, start: Int, end: Int) -> Bool {
  @covered.start <= start <= end <= @end()
}

// Covers `size` more positions, which all loop or all don't.
fn LoopIndex.add_route(edit self, size: i128, loops: Bool) {
  proved require size > 0,
    every i in 0..size { (@board.wiring.destination(@end() + i) is none) == loops }
  claim identical(@board, old @board)
    and @covered.start == old @covered.start
    and @end() == (old self).end() + size

  start = @covered.end()
  if loops {
    @stretches.push(Fold { start: start + 1, end: start + size, drop: 1 })
  }

  @covered.size += size
}

fn LoopIndex.add_mirror(edit self, mirror: Fold) {
  proved require mirror.is_true(@board.wiring),
    @end() == mirror.start < mirror.end,
    mirror.start - mirror.drop >= @covered.start
  claim identical(@board, old @board)
    and @covered.start == old @covered.start
    and @end() == mirror.end

  while @covered.end() < mirror.end { @add_front(Fold { ..mirror, start: @covered.end() }) }
}

// Covers as much of the mirror as one stretch does. Aliases may each mirror the one before, so that
// stretch is chosen to keep them from making a long chain for `next` to walk.
fn LoopIndex.add_front(edit self, mirror: Fold) {
  proved require mirror.is_true(@board.wiring),
    @end() == mirror.start < mirror.end,
    mirror.start - mirror.drop >= @covered.start
  claim identical(@board, old @board)
    and @covered.start == old @covered.start
    and mirror.start < @end() <= mirror.end

  source_end = min(mirror.start, mirror.end - mirror.drop)
  source = @next(mirror.start - mirror.drop, source_end)
  proof mirror_loops_as_its_source(@board.wiring, mirror, source_end, source)
  var end = mirror.end
  if source < source_end {
    stretch = @shortcut(@front_of(Fold { ..mirror, start: source + mirror.drop + 1 }))
    @stretches.push(stretch)
    end = stretch.end
  }

  @covered.size += end - mirror.start
}

// Cuts a fold short where it stops leading to its first stretch, if that has most of its loops.
fn LoopIndex.front_of(self, fold: Fold) -> Fold {
  claim result == fold
    or (result == Fold { ..fold, end: result.end } and fold.start <= result.end <= fold.end)

  (start, end) = (fold.start - fold.drop, fold.end - fold.drop)
  first = @stretch_at(start) else return fold
  if not first.end < end <= @covered.end() { return fold }
  last = @stretches[@stretches.partition_point(stretch => stretch.start <= end) - 1]
  has_most = first.end - start >= min(last.end, end) - first.end
  if has_most { Fold { ..fold, end: first.end + fold.drop } } else { fold }
}

// While all of a fold leads to one stretch, makes it lead straight to where that does.
fn LoopIndex.shortcut(self, fold: Fold) -> Fold {
  proved require fold.is_true(@board.wiring), fold.start - fold.drop >= @covered.start
  claim result.is_true(@board.wiring) and result.start - result.drop >= @covered.start
  claim result.start == fold.start and result.end == fold.end

  size = fold.end - fold.start
  var source = fold.start - fold.drop
  while @stretch_at(source) is some(stretch) and source + size <= stretch.end {
    proof carry_keeps_destinations(@board.wiring, stretch, source, size)
    source = stretch.carry(source)
  }

  Fold { ..fold, drop: fold.start - source }
}

fn LoopIndex.stretch_at(self, position: i128) -> Fold? {
  claim if result is some(stretch) { @stretches.has(stretch) and stretch.holds(position) }

  stretch = try @stretches.get(@stretches.partition_point(one => one.end <= position))
  if stretch.start <= position { stretch } else { none }
}

fn LoopIndex.next(self, start: i128, end: i128) -> i128 {
  proved require @covers(start, end)
  claim is_next_loop(@board.wiring, start, end, result)

  spec wiring = @board.wiring
  var at = start, size = end - start, found = end
  loop {
    // The answer is `found`, unless one of the `size` positions from `start` loops. Those end as
    // the ones from `at` do.
    invariant is_next_loop(wiring, start + size, end, found) and agree(wiring, start, at, size)

    index = @stretches.partition_point(stretch => stretch.end <= at)
    proof what_the_stretches_say(self, start, at, size, index)
    stretch = @stretches.get(index) else return found
    if at < stretch.start {
      offset = stretch.start - 1 - at
      return if offset < size { start + offset } else { found }
    }

    if @stretches.get(index + 1) is some(above) and above.start - 1 - at < size {
      found = start + (above.start - 1 - at)
    }

    size = min(size, stretch.end - at)
    proof carry_keeps_destinations(wiring, stretch, at, size)
    at = stretch.carry(at)
  }
}

// Some of the bridges that a range's loops pass through, or all of them.
data Findings { bridges: List<Int>, is_complete: Bool }

spec fn Findings.are_true(self, board: Board, range: Range) -> Bool {
  (every part in @bridges { loops_through(board, range, part) })
    and if @is_complete { are_loop_bridges(board, range, @bridges) }
}

// Whether there's no need to look further, given the bridges that were passed on the way.
fn Findings.are_enough(self, passed: [Int], possible: read Set<Int>?) -> Bool {
  @is_complete or (possible is some(all) and Set.of(passed + @bridges).has_all(all))
}

// A search for the bridges of a range, whose positions end as the index's do that are `shift`
// lower.
type Search { index: read LoopIndex, range: Range, shift: i128 }
  claim @index.covers(@range.start - @shift, @range.start - @shift + @range.size)
  claim agree(@index.board.wiring, @range.start - @shift, @range.start, @range.size)

// Returns the range's first position from `start` that loops, or else its end.
fn Search.next(self, start: i128) -> i128 {
  proved require @range.start <= start <= @range.start + @range.size
  claim is_next_loop(@index.board.wiring, start, @range.start + @range.size, result)

  @index.next(start - @shift, @range.end() - @shift) + @shift
}

// Like `next`, but skips the positions that are in these mirrors.
fn Search.next_outside(self, mirrors: [Fold], start: i128) -> i128 {
  spec wiring = @index.board.wiring
  spec end = @range.start + @range.size
  proved require @range.start <= start <= end, is_in_order(mirrors)
  proved require every mirror in mirrors { mirror.start < mirror.end <= end }
  claim start <= result <= end and (result == end or wiring.destination(result) is none)
  claim every position in start..result {
    wiring.destination(position) is not none or is_folded(mirrors, position)
  }

  var at = @next(start)
  loop {
    mirror = mirrors.get(mirrors.partition_point(one => one.end <= at)) else return at
    if at < mirror.start { return at }
    at = @next(mirror.end)
  }
}

// It stops early if what it finds and `passed` make up all of `possible`.
fn Search.bridges(self, board: Board, passed: [Int], possible: read Set<Int>?) -> Findings {
  proved require identical(@index.board, board)
  claim result.are_true(board, @range)
  claim result.is_complete
    or (possible is some(all)
      and every part in all.keys() { passed.has(part) or result.bridges.has(part) })

  var windows = Set<Window>()
  loop {
    has_grown = @add_windows(edit windows, board)
    findings = Findings { bridges: bridges_of(board, windows.keys()), is_complete: not has_grown }
    proof bridges_are_on_loops(board, @range, windows.keys(), findings.bridges)
    if findings.are_enough(passed, possible) { return findings }
  }
}

// Adds windows that the range's looping positions pass through, and returns false if none was left.
//
// There may be 2^60 routes. But if the board had only the known windows, a position that shared a
// lower one's fate would also stray from them only if that one did, so it needn't be followed.
fn Search.add_windows(self, edit known: Set<Window>, board: Board) -> Bool {
  require is_on_line(@range), @range.end() < line_size
  proved require identical(@index.board, board)
  proved require are_on_loops(board.wiring, @range, known.keys())
  claim are_on_loops(board.wiring, @range, known.keys())
  claim result or hold_all_loops(board.wiring, @range, known.keys())

  circuit = Wiring.of(known.keys())
  mirrors = mirrors_of(circuit, @range)
  var at = @next_outside(mirrors, @range.start), wasted = 0, has_grown = false
  var last_through = Map<Window, i128>()
  while at < @range.end() {
    invariant has_grown
      or (includes(circuit.windows, known.keys()) and every position in @range.start..at {
        is_accounted_for(board.wiring, circuit, mirrors, position)
      })

    route = follow(board, Range { start: at, size: @range.end() - at })
    proof route_is_on_a_loop(board.wiring, @range, at, route.hops, route.size)
    is_new = add_all(edit known, route.hops)
    if is_new {
      has_grown = true
    } else if has_grown {
      wasted += route.hops.size
    } else {
      proof route_is_accounted_for(board.wiring, circuit, mirrors, at, route.hops, route.size)
    }

    // New windows can bring new mirrors, so it starts again once it has wasted as much as that
    // costs.
    if has_grown and wasted >= circuit.windows.size { break }

    // Until then it skips what it can, or each repeated loop would use up all of that allowance.
    // The route that this one repeats is most likely the oldest that was the last through one of
    // its windows.
    var end = at + route.size
    if has_grown and not is_new {
      earlier = route.hops.filter_map(hop => last_through.get(hop.window)).min() else at
      end = @next_outside(mirrors_of_pair(board, @range, route, earlier), end)
    }

    for hop in route.hops { last_through[hop.window] = at }
    at = @next_outside(mirrors, end)
  }

  proof if not has_grown {
    circuit_holds_all_loops(board.wiring, circuit, mirrors, @range, known.keys())
  }

  has_grown
}

// Returns the mirrors that `range` would have if the board had only these windows.
fn mirrors_of(circuit: Wiring, range: Range) -> List<Fold> {
  require is_on_line(range), range.end() < line_size
  claim is_in_order(result) and every mirror in result { mirror.is_mirror(circuit, range) }

  Aliases.new(proof_only(circuit), circuit.windows, [range]).folds_among_goals()
}

// A route with no new window repeats an earlier one. The windows of just those two are usually
// enough to show how far that goes on, however large the rest of the board is.
fn mirrors_of_pair(board: Board, range: Range, route: Route, earlier: i128) -> List<Fold> {
  hops = route.hops + follow(board, Range { start: earlier, size: 1 }).hops
  mirrors_of(Wiring.of(Set.of(hops.map(hop => hop.window)).keys()), range)
}

// Returns whether any of their windows was new.
fn add_all(edit known: Set<Window>, hops: [Hop]) -> Bool {
  claim includes(known.keys(), (old known).keys()) and includes(known.keys(), windows_of(hops))
  claim every window in known.keys() {
    (old known).keys().has(window) or (result and windows_of(hops).has(window))
  }

  var is_new = false
  for hop in hops {
    if known.add(hop.window) { is_new = true }
  }

  is_new
}
