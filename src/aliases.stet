// Works out which positions share a fate: they stop at the same place, or join the same loop.
//
// A window says that its range shares the fate of a shifted range, and so does the reverse. This
// module composes those facts until each position has at most one, which points down the line.
// Following them then leads to the lowest position with the same fate.
//
// It sweeps down the line. Where several facts end at the same place, it keeps the longest and uses
// it to move the others down, so their number never grows. A fact that overlaps its own image is
// applied many times in one division, which makes this Euclid's algorithm on ranges: the work grows
// with the bits in an address, and not with a window's size. The method is from Agol, Hass and
// Thurston, "The computational complexity of knot genus and spanning area".
part proofs/aliases

import ./notation { Range }
import ./wiring {
  Steps, Window, Wiring, destination_is_reached, includes, is_on_line, line_size, step_passes,
  window_keeps_destination,
}

// Each position in `start..end` shares the fate of the one that's `drop` below it.
pub data Fold { start: i128, end: i128, drop: i128 }

pub fn Fold.range(self) -> Range { Range { start: @start, size: @end - @start } }

pub spec fn Fold.holds(self, position: Int) -> Bool { @start <= position < @end }

pub spec fn Fold.is_true(self, wiring: Wiring) -> Bool {
  @drop > 0 and every position in @start..@end {
    wiring.destination(position) == wiring.destination(position - @drop)
  }
}

// Applies the fold until the position is below it.
pub fn Fold.carry(self, position: i128) -> i128 {
  claim if @drop > 0 { result == carried(self, position) and result < @start }
  claim if @drop > 0 and position >= @start { result >= @start - @drop }

  if position < @start { return position }
  proof if @drop > 0 { laps_are_a_remainder(self, position) }
  offset = position - @start
  @start - @drop + if offset < @drop { offset } else { offset % @drop }
}

// A fold that's longer than its drop repeats itself. Returns the repeat that has `position`, as a
// fold that leads straight to the positions below this one.
pub fn Fold.lap_at(self, position: i128) -> Fold {
  drop = position - @carry(position)
  Fold { start: @start - @drop + drop, end: min(@end, @start + drop), drop }
}

// The order of the sweep: the highest end first, and of those the longest, and then the steepest.
fn is_before(a: Fold, b: Fold) -> Bool {
  if a.end != b.end { return a.end > b.end }
  if a.start != b.start { return a.start < b.start }
  a.drop > b.drop
}

// Adds the fact that `size` positions from `a` share the fates of those from `b`.
fn link(edit pending: Heap<Fold>, a: i128, b: i128, size: i128) {
  proved require is_heap(pending.items(), is_before), size > 0, min(a, b) >= -line_size
  claim is_heap(pending.items(), is_before)
  claim every limit: i128 {
    if all_below(old pending.items(), limit) and (a == b or max(a, b) + size <= limit) {
      all_below(pending.items(), limit)
    }
  }

  claim every labels: Labels {
    labels.fit(pending.items()) == (labels.fit(old pending.items()) and labels.agree(a, b, size))
  }

  if a == b { return }
  start = max(a, b)
  spec before = pending.items()
  fold = Fold { start, end: start + size, drop: start - min(a, b) }
  pending.push(fold, is_before)
  prove every labels: Labels {
    labels.fit(pending.items()) == (labels.fit(before) and labels.agree(a, b, size))
  }
}

// A window with up to this many repeats gives the same facts as a window for each would, so a map
// shows each as an alias of its own.
const few_repeats = 16

pub fn has_many_repeats(window: Window) -> Bool {
  window.end - window.start > few_repeats * window.repeat_size()
}

// Adds the facts that each of a window's repeats shares the fates of its target. If there are many,
// a single fact links each later one to the one before.
fn link_window(edit pending: Heap<Fold>, window: Window) {
  proved require is_heap(pending.items(), is_before), all_below(pending.items(), line_size)
  proved require window.is_on_line()
  claim is_heap(pending.items(), is_before) and all_below(pending.items(), line_size)
  claim every labels: Labels {
    labels.fit(pending.items())
      == (labels.fit(old pending.items()) and labels.fit_window(window, window.end))
  }

  spec given = pending.items()
  (target, size) = (window.start + window.shift, window.repeat_size())
  link(edit pending, window.start, target, size)
  proof next_repeat_starts(window, window.start)
  var start = window.start + size
  if has_many_repeats(window) {
    link(edit pending, start, window.start, window.end - start)
    prove every labels: Labels {
      labels.fit(pending.items()) == (labels.fit(given) and labels.fit_window(window, window.end))
    } by {
      all_repeats_fit(labels, window)
    }

    return
  }

  while start < window.end {
    invariant window.start < start and starts_a_repeat(window, start)
    invariant every labels: Labels {
      labels.fit(pending.items())
        == (labels.fit(given) and labels.fit_window(window, min(start, window.end)))
    }

    link(edit pending, start, target, min(size, window.end - start))
    start += size
  }
}

// Returns folds that say the same as the pending ones, but don't overlap, from highest to lowest.
fn sweep(take pending: Heap<Fold>) -> List<Fold> {
  proved require is_heap(pending.items(), is_before), all_below(pending.items(), line_size)
  claim is_settled(result)
  claim every labels: Labels { labels.fit(result) == labels.fit(old pending.items()) }

  spec given = pending.items()
  var folds = List<Fold>()
  loop {
    invariant all_below(pending.items(), folds.last()?.start else line_size)
    invariant every labels: Labels {
      (labels.fit(pending.items()) and labels.fit(folds)) == labels.fit(given)
    }

    longest = take_longest(edit pending) else return folds

    // Nothing else mentions the positions above `cut`, so they're settled.
    cut = max(longest.start, pending.peek()?.end else longest.start)
    settle(edit folds, Fold { ..longest, start: cut })
    if cut > longest.start {
      link(edit pending, longest.start, longest.start - longest.drop, cut - longest.start)
    }
  }
}

// Removes the longest of the folds that end highest, and moves the others that end there down.
fn take_longest(edit pending: Heap<Fold>) -> Fold? {
  proved require is_heap(pending.items(), is_before), all_below(pending.items(), line_size)
  claim is_heap(pending.items(), is_before)
  claim if result is none { (old pending.items()).is_empty() }
  claim if result is some(longest) {
    (old pending.items()).has(longest) and all_below(pending.items(), longest.end - 1)
  }

  claim if result is some(longest) {
    every labels: Labels {
      (labels.fit(pending.items()) and labels.fit_one(longest)) == labels.fit(old pending.items())
    }
  }

  spec given = pending.items()
  longest = try pending.pop(is_before)
  while pending.peek()?.end == longest.end {
    invariant is_heap(pending.items(), is_before) and all_below(pending.items(), longest.end)
    invariant every labels: Labels {
      (labels.fit(pending.items()) and labels.fit_one(longest)) == labels.fit(given)
    }

    other = pending.pop(is_before) else panic("the heap has an item")
    upper = longest.carry(other.start)
    lower = longest.carry(other.start - other.drop)
    link(edit pending, upper, lower, other.end - other.start)
    prove every labels: Labels {
      (labels.fit(pending.items()) and labels.fit_one(longest)) == labels.fit(given)
    } by {
      if labels.fit_one(longest) { both_sides_carry(labels, longest, other) }
    }
  }

  longest
}

fn settle(edit folds: List<Fold>, fold: Fold) {
  proved require is_settled(folds), fold.is_below(folds.last()?.start else line_size)
  claim is_settled(folds) and folds.last()?.start == fold.start
  claim every labels: Labels {
    labels.fit(folds) == (labels.fit(old folds) and labels.fit_one(fold))
  }

  if edit folds.last() is some(above) and above.start == fold.end and above.drop == fold.drop {
    above.start = fold.start
  } else {
    folds.push(fold)
  }
}

// Each goal gets a copy of itself `line_size` lower, which is below every real position. So the
// lowest position with some fate is a goal's copy whenever any goal has that fate.
pub type Aliases {
  folds: List<Fold>,
  pub readonly wiring: ProofOnly<Wiring>,
  pub readonly windows: ProofOnly<List<Window>>,
  pub readonly goals: ProofOnly<List<Range>>,
}
  claim is_settled(@folds)
  claim Labels.by_destination(@wiring, @goals).fit(@folds)
  claim Labels.by_root(@folds).fit_board(@windows, @goals)

pub spec fn is_among(goals: [Range], position: Int) -> Bool {
  any goal in goals { goal.start <= position < goal.start + goal.size }
}

// Whether `goal` is the lowest goal that stops where `position` does. This leaves out any that
// passes through a window which wasn't given.
pub spec fn Aliases.is_lowest_goal(self, position: Int, goal: Int?) -> Bool {
  opaque
  (if goal is some(found) {
    is_among(@goals, found) and @wiring.destination(found) == @wiring.destination(position)
  })
    and (if @wiring.destination(position) is not none and @wiring.uses_only(position, @windows) {
      every other in 0..(goal else line_size) {
        if is_among(@goals, other) and @wiring.uses_only(other, @windows) {
          @wiring.destination(other) != @wiring.destination(position)
        }
      }
    })
}

// Uses only `windows`, which may be any of the wiring's.
pub fn Aliases.new(wiring: ProofOnly<Wiring>, windows: [Window], goals: [Range]) -> Aliases {
  proved require includes(wiring.windows, windows)
  require every goal in goals { is_on_line(goal) }
  claim result.wiring == wiring and result.windows == windows and result.goals == goals

  var pending = Heap<Fold>()
  for i, window in windows {
    invariant every labels: Labels {
      labels.fit(pending.items()) == labels.fit_board(windows[..i], [])
    }

    link_window(edit pending, window)
  }

  for i, goal in goals {
    invariant every labels: Labels {
      labels.fit(pending.items()) == labels.fit_board(windows, goals[..i])
    }

    link(edit pending, goal.start, goal.start - line_size, goal.size)
  }

  folds = sweep(pending)
  proof destinations_fit(wiring, windows, copy goals)
  proof roots_fit(folds)
  Aliases { folds, wiring, windows: proof_only(copy windows), goals: proof_only(copy goals) }
}

// Returns the lowest positions that share the fates of `range`, or of as much of its front as stays
// in one piece. They're negative if they're copies of goals.
pub fn Aliases.lowest(self, range: Range) -> Range {
  require is_on_line(range)
  claim 0 < result.size <= range.size
  claim every i in 0..result.size { root(@folds, range.start + i) == result.start + i }

  spec roots = Labels.by_root(@folds)
  var start = range.start, size = range.size
  loop {
    // Each fold moves the range down, and may shorten it, but keeps its fates.
    invariant 0 < size <= range.size and roots.agree(range.start, start, size)

    above = @folds.partition_point(fold => fold.end > start)
    if above == 0 { break }
    fold = @folds[above - 1]
    if start < fold.start {
      size = min(size, fold.start - start)
      break
    }

    lower = fold.carry(start)
    together = min(size, min(fold.end - start, fold.start - lower))
    proof carry_agrees(roots, fold, start, together)
    (start, size) = (lower, together)
  }

  Range { start, size }
}

// Like `lowest`, but returns the lowest goals, or none if no goal shares the first position's fate.
// It also says how much of the range's front that's true of.
pub fn Aliases.lowest_goals(self, range: Range) -> (i128?, i128) {
  claim 0 < result.1 <= range.size
  claim if result.0 is some(goal) { 0 <= goal <= line_size - result.1 }
  claim if result.0 is some(goal) {
    every i in 0..result.1 { @is_lowest_goal(range.start + i, goal + i) }
  } else {
    every i in 0..result.1 { @is_lowest_goal(range.start + i, none) }
  }

  found = @lowest(range)
  if found.start >= 0 {
    prove every i in 0..found.size { @is_lowest_goal(range.start + i, none) } by {
      root_is_lowest_goal(self, range.start + i)
    }

    return (none, found.size)
  }

  if found.end() > 0 { panic("no fold leads to both copies and real positions") }
  (found.start + line_size, found.size)
}

// Whether the fold is true, and leads from some of the positions in `space` to others.
pub spec fn Fold.is_mirror(self, wiring: Wiring, space: Range) -> Bool {
  @is_true(wiring) and space.start <= @start - @drop and @start < @end <= space.start + space.size
}

pub spec fn is_in_order(folds: [Fold]) -> Bool {
  every j in 0..folds.size {
    every i in 0..j { folds[i].end <= folds[j].start }
  }
}

pub spec fn is_folded(folds: [Fold], position: Int) -> Bool {
  any fold in folds { fold.holds(position) }
}

// Returns the folds that lead from one goal to a lower one, from lowest to highest.
pub fn Aliases.folds_among_goals(self) -> List<Fold> {
  proved require @goals.size == 1 and 0 <= @goals[0].start < line_size - @goals[0].size
  spec space = @goals[0]
  claim is_in_order(result) and every fold in result { fold.is_mirror(@wiring, space) }
  claim every position in space.start..space.start + space.size {
    is_folded(result, position) or @is_lowest_goal(position, position)
  }

  var found = List<Fold>()
  for fold in reverse @folds {
    if fold.end > 0 { break }
    found.push(Fold { ..fold, start: fold.start + line_size, end: fold.end + line_size })
  }

  prove every i in 0..found.size { found[i].is_mirror(@wiring, space) } by {
    copied_fold_is_mirror(self, @folds[@folds.size - 1 - i], found[i])
  }

  prove every position in space.start..space.start + space.size {
    is_folded(found, position) or @is_lowest_goal(position, position)
  } by {
    unfolded_goal_is_lowest(self, found, position)
  }

  found
}
