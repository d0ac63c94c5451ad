// Finds the addresses of a view that loop, however often a mirror repeats them.
part proofs/loop_index

import ./aliases { Fold, carry_keeps_destinations }
import ./board { Board }
import ./notation { Range }
import ./route { follow }
import ./view { View }
import ./wiring { Wiring }

pub spec fn all_stop(wiring: Wiring, start: Int, end: Int) -> Bool {
  every position in start..end { wiring.destination(position) is not none }
}

// Whether `found` is the first position in `start..end` that loops, or else `end`.
pub spec fn is_next_loop(wiring: Wiring, start: Int, end: Int, found: Int) -> Bool {
  start <= found <= end
    and all_stop(wiring, start, found)
    and (found == end or wiring.destination(found) is none)
}

// Whether `size` positions from `a` end as those from `b` do.
pub spec fn agree(wiring: Wiring, a: Int, b: Int, size: Int) -> Bool {
  every i in 0..size { wiring.destination(a + i) == wiring.destination(b + i) }
}

// Covers a view as far as the end of its last mirror. The position just below each entry loops, and
// any other in `covered` that does is in an entry. `fate_count` is how many different ways there
// are to loop in that range.
pub type LoopIndex {
  entries: List<Fold>,
  fate_count: i128,
  pub readonly covered: Range,
  pub readonly board: ProofOnly<Board>,
}
  claim @covered.size >= 0
    and are_entries(@board.wiring, @entries, @covered.start, @covered.start + @covered.size)
  claim @fate_count >= 0

spec fn LoopIndex.end(self) -> Int { @covered.start + @covered.size }

pub spec fn LoopIndex.covers(self, start: Int, end: Int) -> Bool {
  @covered.start <= start <= end <= @end()
}

pub fn LoopIndex.new(board: Board, view: View) -> LoopIndex {
  proved require view.is_of(board)
  claim identical(result.board, board)
  claim every mirror in view.mirrors { result.covers(mirror.start, mirror.end) }

  covered = Range { ..view.space, size: 0 }
  var index = LoopIndex { entries: [], fate_count: 0, covered, board: proof_only(board) }
  for i, mirror in view.mirrors {
    invariant index.end() == if i == 0 { view.space.start } else { view.mirrors[i - 1].end }

    while index.covered.end() < mirror.start {
      at = index.covered.end()
      route = follow(board, Range { start: at, size: mirror.start - at })
      index.add_route(route.size, route.fate == :loops)
    }

    index.add_mirror(mirror)
  }

  index
}

// Covers `size` more positions, which all loop or all don't.
fn LoopIndex.add_route(edit self, size: i128, loops: Bool) {
  proved require size > 0,
    every i in 0..size { (@board.wiring.destination(@end() + i) is none) == loops }
  claim identical(@board, old @board)
    and @covered.start == old @covered.start
    and @end() == (old self).end() + size

  start = @covered.end()
  if loops {
    @entries.push(Fold { start: start + 1, end: start + size, drop: 1 })
    @fate_count += size
  }

  @covered.size += size
}

fn LoopIndex.add_mirror(edit self, mirror: Fold) {
  proved require mirror.is_true(@board.wiring),
    @end() == mirror.start < mirror.end,
    mirror.start - mirror.drop >= @covered.start
  claim identical(@board, old @board)
    and @covered.start == old @covered.start
    and @end() == mirror.end

  while @covered.end() < mirror.end { @add_front(Fold { ..mirror, start: @covered.end() }) }
}

// Covers as much of the mirror as one entry does. Aliases may each mirror the one before, so that
// entry is chosen to keep them from making a long chain for `next` to walk.
fn LoopIndex.add_front(edit self, mirror: Fold) {
  proved require mirror.is_true(@board.wiring),
    @end() == mirror.start < mirror.end,
    mirror.start - mirror.drop >= @covered.start
  claim identical(@board, old @board)
    and @covered.start == old @covered.start
    and mirror.start < @end() <= mirror.end

  source_end = min(mirror.start, mirror.end - mirror.drop)
  source = @next(mirror.start - mirror.drop, source_end)
  proof mirror_loops_as_its_source(@board.wiring, mirror, source_end, source)
  var end = mirror.end
  if source < source_end {
    entry = @shortcut(@front_of(Fold { ..mirror, start: source + mirror.drop + 1 }))
    @entries.push(entry)
    end = entry.end
  }

  @covered.size += end - mirror.start
}

// Cuts a fold short where it stops leading to its first entry, if that's worth an extra entry.
//
// `shortcut` only helps a fold that leads to one entry. So if none were cut, mirrors that each show
// a little more than the last would make a long chain. But if all were, each mirror would copy
// every entry of its source. It's only cut if the front has at least half of the positions that may
// loop. Then each cut halves what's left, and a mirror takes at most one for each bit of its size.
fn LoopIndex.front_of(self, fold: Fold) -> Fold {
  claim result == fold
    or (result == Fold { ..fold, end: result.end } and fold.start <= result.end <= fold.end)

  (start, end) = (fold.start - fold.drop, fold.end - fold.drop)
  first = @entry_at(start) else return fold
  if not first.end < end <= @covered.end() { return fold }
  last = @entries[@entries.partition_point(entry => entry.start <= end) - 1]
  has_half = first.end - start >= min(last.end, end) - first.end
  if has_half { Fold { ..fold, end: first.end + fold.drop } } else { fold }
}

// While all of a fold leads to one entry, makes it lead straight to where that does.
fn LoopIndex.shortcut(self, fold: Fold) -> Fold {
  proved require fold.is_true(@board.wiring), fold.start - fold.drop >= @covered.start
  claim result.is_true(@board.wiring) and result.start - result.drop >= @covered.start
  claim result.start == fold.start and result.end == fold.end

  size = fold.end - fold.start
  var source = fold.start - fold.drop
  while @entry_at(source) is some(entry) and source + size <= entry.end {
    proof carry_keeps_destinations(@board.wiring, entry, source, size)
    source = entry.carry(source)
  }

  Fold { ..fold, drop: fold.start - source }
}

fn LoopIndex.entry_at(self, position: i128) -> Fold? {
  claim if result is some(entry) { @entries.has(entry) and entry.holds(position) }

  entry = try @entries.get(@entries.partition_point(one => one.end <= position))
  if entry.start <= position { entry } else { none }
}

// Returns the first position in `start..end` that loops, or else `end`.
pub fn LoopIndex.next(self, start: i128, end: i128) -> i128 {
  proved require @covers(start, end)
  claim is_next_loop(@board.wiring, start, end, result)

  spec wiring = @board.wiring
  var at = start, size = end - start, found = end
  loop {
    // The answer is `found`, unless one of the `size` positions from `start` loops. Those end as
    // the ones from `at` do.
    invariant is_next_loop(wiring, start + size, end, found) and agree(wiring, start, at, size)

    index = @entries.partition_point(entry => entry.end <= at)
    proof what_the_entries_say(self, start, at, size, index)
    entry = @entries.get(index) else return found
    if at < entry.start {
      offset = entry.start - 1 - at
      return if offset < size { start + offset } else { found }
    }

    if @entries.get(index + 1) is some(above) and above.start - 1 - at < size {
      found = start + (above.start - 1 - at)
    }

    size = min(size, entry.end - at)
    proof carry_keeps_destinations(wiring, entry, at, size)
    at = entry.carry(at)
  }
}

// False if the loops in `range` are sure to take more than `most` routes. Addresses that go side by
// side never share a fate, so this can tell without following any.
pub fn LoopIndex.may_be_few(self, range: Range, most: Size) -> Bool {
  proved require @covers(range.start, range.start + range.size)
  claim result or not all_stop(@board.wiring, range.start, range.start + range.size)

  var at = @next(range.start, range.end()), routes = 0
  while at < range.end() and routes < most {
    at = @next(min(at + @fate_count, range.end()), range.end())
    routes += 1
  }

  at == range.end()
}
