// Works out which positions share a fate: they stop at the same place, or join the same loop.
//
// A window says that its range shares the fate of a shifted range, and so does the reverse. This
// module composes those facts until each position has at most one, which points down the line.
// Following them then leads to the lowest position with the same fate.
//
// It sweeps down the line. Where several facts end at the same place, it keeps the longest and uses
// it to move the others down, so their number never grows. A fact that overlaps its own image is
// applied many times in one division, which makes this Euclid's algorithm on ranges: the work grows
// with the bits in an address, and not with a window's size. The method is from Agol, Hass and
// Thurston, "The computational complexity of knot genus and spanning area".
part proofs/aliases

import ./notation { Range }
import ./wiring { Window, Wiring, is_on_line, line_size, window_keeps_destination }

// Each position in `start..end` shares the fate of the one that's `drop` below it.
pub data Fold { start: i128, end: i128, drop: i128 }

pub fn Fold.range(self) -> Range { Range { start: @start, size: @end - @start } }

// Whether `size` positions from `a` have the same destinations as those from `b`. A negative
// position is a copy of the one that's `line_size` above it.
pub spec fn agree(wiring: Wiring, a: Int, b: Int, size: Int) -> Bool {
  opaque
  -line_size <= min(a, b) and max(a, b) + size <= line_size and every i in 0..size {
    wiring.destination(original(a + i)) == wiring.destination(original(b + i))
  }
}

spec fn original(position: Int) -> Int {
  if position < 0 { position + line_size } else { position }
}

pub spec fn Fold.is_true(self, wiring: Wiring) -> Bool {
  @drop > 0 and agree(wiring, @start, @start - @drop, @end - @start)
}

spec fn all_true(wiring: Wiring, folds: [Fold]) -> Bool {
  every fold in folds { fold.is_true(wiring) }
}

// Applies the fold until the position is below it.
pub fn Fold.carry(self, position: i128) -> i128 {
  claim if @drop > 0 { result == carried(self, position) and result < @start }

  if position < @start { return position }
  proof if @drop > 0 { laps_are_a_remainder(self, position) }
  offset = position - @start
  @start - @drop + if offset < @drop { offset } else { offset % @drop }
}

// The order of the sweep: the highest end first, and of those the longest, and then the steepest.
fn is_before(a: Fold, b: Fold) -> Bool {
  if a.end != b.end { return a.end > b.end }
  if a.start != b.start { return a.start < b.start }
  a.drop > b.drop
}

// Adds the fact that `size` positions from `a` share the fates of those from `b`.
fn link(edit pending: Heap<Fold>, a: i128, b: i128, size: i128, wiring: ProofOnly<Wiring>) {
  proved require all_true(wiring, pending.items()), agree(wiring, a, b, size)
  claim all_true(wiring, pending.items())

  if a == b { return }
  start = max(a, b)
  pending.push(Fold { start, end: start + size, drop: start - min(a, b) }, is_before)
}

// Returns folds that say the same as the pending ones, but don't overlap, from highest to lowest.
fn sweep(take pending: Heap<Fold>, wiring: ProofOnly<Wiring>) -> List<Fold> {
  proved require all_true(wiring, pending.items())
  claim all_true(wiring, result)

  var folds = List<Fold>()
  while pending.pop(is_before) is some(longest) {
    invariant all_true(wiring, pending.items()) and all_true(wiring, folds)

    while pending.peek()?.end == longest.end {
      other = pending.pop(is_before) else panic("the heap has an item")
      upper = longest.carry(other.start)
      lower = longest.carry(other.start - other.drop)
      proof both_sides_carry(wiring, longest, other)
      link(edit pending, upper, lower, other.end - other.start, wiring)
    }

    // Nothing else mentions the positions above `cut`, so they're settled.
    cut = max(longest.start, pending.peek()?.end else longest.start)
    if cut > longest.end { panic("the heap gives the highest end first") }
    proof fold_splits(wiring, longest, cut)
    settle(edit folds, Fold { ..longest, start: cut }, wiring)
    if cut > longest.start { pending.push(Fold { ..longest, end: cut }, is_before) }
  }

  folds
}

fn settle(edit folds: List<Fold>, fold: Fold, wiring: ProofOnly<Wiring>) {
  proved require all_true(wiring, folds), fold.is_true(wiring)
  claim all_true(wiring, folds)

  if edit folds.last() is some(above) and above.start == fold.end and above.drop == fold.drop {
    above.start = fold.start
  } else {
    folds.push(fold)
  }
}

// Each goal gets a copy of itself `line_size` lower, which is below every real position. So the
// lowest position with some fate is a goal's copy whenever any goal has that fate.
pub type Aliases { folds: List<Fold>, pub readonly wiring: ProofOnly<Wiring> }
  claim all_true(@wiring, @folds)

// Uses only `windows`, which may be any of the wiring's.
pub fn Aliases.new(wiring: ProofOnly<Wiring>, windows: [Window], goals: [Range]) -> Aliases {
  proved require every window in windows { wiring.windows.has(window) }
  require every goal in goals { is_on_line(goal) }
  claim result.wiring == wiring

  var pending = Heap<Fold>()
  for window in windows {
    size = window.end - window.start
    proof window_agrees(wiring, window, window.start, size)
    link(edit pending, window.start, window.start + window.shift, size, wiring)
  }

  for goal in goals {
    link(edit pending, goal.start, goal.start - line_size, goal.size, wiring)
  }

  Aliases { folds: sweep(pending, wiring), wiring }
}

// Returns the lowest positions that share the fates of `range`, or of as much of its front as stays
// in one piece. They're negative if they're copies of goals.
pub fn Aliases.lowest(self, range: Range) -> Range {
  require is_on_line(range)
  claim 0 < result.size <= range.size
  claim agree(@wiring, range.start, result.start, result.size)

  var start = range.start, size = range.size
  loop {
    // Each fold moves the range down, and may shorten it, but keeps its fates.
    invariant 0 < size <= range.size and agree(@wiring, range.start, start, size)

    above = @folds.partition_point(fold => fold.end > start)
    if above == 0 { break }
    fold = @folds[above - 1]
    if start < fold.start {
      size = min(size, fold.start - start)
      break
    }

    lower = fold.carry(start)
    together = min(size, min(fold.end - start, fold.start - lower))
    proof carry_agrees(@wiring, fold, start, together)
    (start, size) = (lower, together)
  }

  Range { start, size }
}

// Like `lowest`, but returns the lowest goals, or none if no goal shares the first position's fate.
pub fn Aliases.lowest_goals(self, range: Range) -> Range? {
  claim if result is some(goals) {
    is_on_line(goals)
      and goals.size == @lowest(range).size
      and agree(@wiring, range.start, goals.start, goals.size)
  }

  found = @lowest(range)
  if found.start >= 0 { return none }
  if found.end() > 0 { panic("no fold leads to both copies and real positions") }
  Range { ..found, start: found.start + line_size }
}

// Returns the folds that lead from one goal to a lower one, from lowest to highest.
pub fn Aliases.folds_among_goals(self) -> List<Fold> {
  claim every fold in result { fold.is_true(@wiring) and fold.start >= fold.drop }

  var found = List<Fold>()
  for fold in reverse @folds {
    if fold.end > 0 { break }
    found.push(Fold { ..fold, start: fold.start + line_size, end: fold.end + line_size })
  }

  found
}
