// Works out which positions share a fate: they stop at the same place, or join the same loop.
//
// A window says that its range shares the fate of a shifted range, and so does the reverse. This
// module composes those facts until each position has at most one, which points down the line.
// Following them then leads to the lowest position with the same fate.
//
// It sweeps down the line. Where several facts end at the same place, it keeps the longest and uses
// it to move the others down, so their number never grows. A fact that overlaps its own image is
// applied many times in one division, which makes this Euclid's algorithm on ranges: the work grows
// with the bits in an address, and not with a window's size. The method is from Agol, Hass and
// Thurston, "The computational complexity of knot genus and spanning area", section 4.
import ./notation { Range }
import ./wiring { Window, line_size }

// Each position in `start..end` shares the fate of the one that's `drop` below it.
pub data Fold { start: i128, end: i128, drop: i128 }

// Applies the fold until the position is below it.
fn Fold.carry(self, position: i128) -> i128 {
  if position < @start { return position }
  offset = position - @start
  @start - @drop + if offset < @drop { offset } else { offset % @drop }
}

// The order of the sweep: the highest end first, and of those the longest, and then the steepest.
fn is_before(a: Fold, b: Fold) -> Bool {
  if a.end != b.end { return a.end > b.end }
  if a.start != b.start { return a.start < b.start }
  a.drop > b.drop
}

// Adds the fact that `size` positions from `a` share the fates of those from `b`.
fn link(edit pending: Heap<Fold>, a: i128, b: i128, size: i128) {
  if a == b { return }
  start = max(a, b)
  pending.push(Fold { start, end: start + size, drop: start - min(a, b) }, is_before)
}

// Returns folds that say the same as the pending ones, but don't overlap, from highest to lowest.
fn sweep(take pending: Heap<Fold>) -> List<Fold> {
  var folds = List<Fold>()
  while pending.pop(is_before) is some(longest) {
    while pending.peek()?.end == longest.end {
      other = pending.pop(is_before) else panic("the heap has an item")
      upper = longest.carry(other.start)
      lower = longest.carry(other.start - other.drop)
      link(edit pending, upper, lower, other.end - other.start)
    }

    // Nothing else mentions the positions above `cut`, so they're settled.
    cut = max(longest.start, pending.peek()?.end else longest.start)
    settle(edit folds, Fold { ..longest, start: cut })
    if cut > longest.start { pending.push(Fold { ..longest, end: cut }, is_before) }
  }

  folds
}

fn settle(edit folds: List<Fold>, fold: Fold) {
  if edit folds.last() is some(above) and above.start == fold.end and above.drop == fold.drop {
    above.start = fold.start
  } else {
    folds.push(fold)
  }
}

// Each goal gets a copy of itself `line_size` lower, which is below every real position. So the
// lowest position with some fate is a goal's copy whenever any goal has that fate.
pub type Aliases { folds: List<Fold> }

pub fn Aliases.new(windows: [Window], goals: [Range]) -> Aliases {
  var pending = Heap<Fold>()
  for window in windows {
    link(edit pending, window.start, window.start + window.shift, window.end - window.start)
  }

  for goal in goals {
    link(edit pending, goal.start, goal.start - line_size, goal.size)
  }

  Aliases { folds: sweep(pending) }
}

// Returns the lowest positions that share the fates of `range`, or of as much of its front as stays
// in one piece. They're negative if they're copies of goals.
pub fn Aliases.lowest(self, range: Range) -> Range {
  var start = range.start, size = range.size
  loop {
    above = @folds.partition_point(fold => fold.end > start)
    if above == 0 { break }
    fold = @folds[above - 1]
    if start < fold.start {
      size = min(size, fold.start - start)
      break
    }

    lower = fold.carry(start)
    size = min(size, min(fold.end - start, fold.start - lower))
    start = lower
  }

  Range { start, size }
}

// Like `lowest`, but returns the lowest goals, or none if no goal shares the first position's fate.
pub fn Aliases.lowest_goals(self, range: Range) -> Range? {
  found = @lowest(range)
  if found.start < 0 { Range { ..found, start: found.start + line_size } } else { none }
}

// Returns the folds that lead from one goal to a lower one, from lowest to highest.
pub fn Aliases.folds_among_goals(self) -> List<Fold> {
  copies = @folds[@folds.partition_point(fold => fold.start >= 0)..]
  copies.reversed()
    .map(fold => Fold { ..fold, start: fold.start + line_size, end: fold.end + line_size })
}
