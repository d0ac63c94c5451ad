// Why the folds say all that the windows do, and no more.
//
// The sweep is proved to keep the set of labelings that fit its folds. Destinations fit the
// windows, so they fit the folds, which makes each fold true. Roots fit the folds, so they fit the
// windows, which means that no alias is missed.
part of aliases

spec type Labels = by_destination(Wiring, List<Range>) | by_root(List<Fold>)

// A goal's copy has the goal's destination, and any other negative position has a label to itself.
spec fn Labels.of(self, position: Int) -> Int? {
  opaque
  match self {
    :by_root(folds) => root(folds, position)
    :by_destination(wiring, goals) => if position >= 0 {
      wiring.destination(position)
    } else if is_among(goals, position + line_size) {
      wiring.destination(position + line_size)
    } else {
      position
    }
  }
}

// Where following the folds leads.
spec fn root(folds: [Fold], position: Int) -> Int {
  decreases max(position + line_size + 1, 0)
  claim result <= position

  fold = folds.first_where(each_one => each_one.holds(position)) else return position
  if fold.drop <= 0 or position < -line_size { position } else { root(folds, position - fold.drop) }
}

spec fn Labels.agree(self, a: Int, b: Int, size: Int) -> Bool {
  opaque
  every i in 0..size { @of(a + i) == @of(b + i) }
}

spec fn Labels.fit_one(self, fold: Fold) -> Bool {
  @agree(fold.start, fold.start - fold.drop, fold.end - fold.start)
}

spec fn Labels.fit(self, folds: [Fold]) -> Bool {
  every fold in folds { @fit_one(fold) }
}

// Whether each of the window's positions below `end` has the label of the one that it's sent to.
spec fn Labels.fit_window(self, window: Window, end: Int) -> Bool {
  opaque
  every position in window.start..end { @of(position) == @of(window.onward(position)) }
}

spec fn Labels.fit_board(self, windows: [Window], goals: [Range]) -> Bool {
  (every window in windows { @fit_window(window, window.end) })
    and every goal in goals { @agree(goal.start, goal.start - line_size, goal.size) }
}

spec fn Fold.is_below(self, limit: Int) -> Bool {
  0 < @drop and -line_size <= @start - @drop and @start < @end <= limit
}

spec fn all_below(folds: [Fold], limit: Int) -> Bool {
  every fold in folds { fold.is_below(limit) }
}

spec fn is_settled(folds: [Fold]) -> Bool {
  all_below(folds, line_size) and every j in 0..folds.size {
    every i in 0..j { folds[j].end <= folds[i].start }
  }
}

// What `carry` does in one division, done one lap at a time.
pub spec fn carried(fold: Fold, position: Int) -> Int {
  decreases max(position - fold.start + 1, 0)

  if position < fold.start or fold.drop <= 0 {
    position
  } else {
    carried(fold, position - fold.drop)
  }
}

proof fn laps_are_a_remainder(fold: Fold, position: Int) {
  require fold.drop > 0, position >= fold.start
  decreases position - fold.start
  claim carried(fold, position) == fold.start - fold.drop + (position - fold.start) % fold.drop

  if position - fold.drop >= fold.start { laps_are_a_remainder(fold, position - fold.drop) }
}

proof fn carry_agrees(labels: Labels, fold: Fold, position: Int, size: Int) {
  require labels.fit_one(fold), fold.drop > 0, position + size <= fold.end
  decreases max(position - fold.start + 1, 0)
  claim labels.agree(position, carried(fold, position), size)

  if position >= fold.start { carry_agrees(labels, fold, position - fold.drop, size) }
}

pub proof fn carry_keeps_destinations(wiring: Wiring, fold: Fold, position: Int, size: Int) {
  require fold.is_true(wiring), position + size <= fold.end
  decreases max(position - fold.start + 1, 0)
  claim every i in 0..size {
    wiring.destination(position + i) == wiring.destination(carried(fold, position) + i)
  }

  if position >= fold.start {
    carry_keeps_destinations(wiring, fold, position - fold.drop, size)
  }
}

proof fn both_sides_carry(labels: Labels, carrier: Fold, fold: Fold) {
  require labels.fit_one(carrier), carrier.drop > 0, fold.drop > 0, fold.end <= carrier.end
  claim labels.fit_one(fold) == labels.agree(
    carried(carrier, fold.start),
    carried(carrier, fold.start - fold.drop),
    fold.end - fold.start,
  )

  (upper, lower, size) = (fold.start, fold.start - fold.drop, fold.end - fold.start)
  carry_agrees(labels, carrier, upper, size)
  carry_agrees(labels, carrier, lower, size)
}

// Whether one of the window's repeats begins at `start`.
spec fn starts_a_repeat(window: Window, start: Int) -> Bool {
  opaque
  every i in 0..window.repeat_size() {
    if start + i < window.end { window.onward(start + i) == window.start + window.shift + i }
  }
}

proof fn next_repeat_starts(window: Window, start: Int) {
  require window.is_on_line(), window.start <= start
  require start == window.start or starts_a_repeat(window, start)
  claim starts_a_repeat(window, start) and starts_a_repeat(window, start + window.repeat_size())
}

proof fn repeats_go_alike(window: Window, position: Int) {
  require window.is_on_line(), window.start + window.repeat_size() <= position < window.end
  claim window.onward(position) == window.onward(position - window.repeat_size())
}

spec fn Labels.fit_repeats(self, window: Window) -> Bool {
  second = window.start + window.repeat_size()
  @agree(second, window.start, window.end - second)
}

proof fn later_position_fits(labels: Labels, window: Window, position: Int) {
  require window.is_on_line(), window.holds(position), labels.fit_repeats(window)
  require labels.fit_window(window, window.start + window.repeat_size())
  decreases position - window.start
  claim labels.of(position) == labels.of(window.onward(position))

  if position >= window.start + window.repeat_size() {
    repeats_go_alike(window, position)
    later_position_fits(labels, window, position - window.repeat_size())
  }
}

// Linking each repeat to the one before says just what linking each to the target does.
proof fn all_repeats_fit(labels: Labels, window: Window) {
  spec second = window.start + window.repeat_size()

  require window.is_on_line()

  claim labels.fit_window(window, window.end)
    == (labels.fit_window(window, second) and labels.fit_repeats(window))

  if labels.fit_window(window, window.end) {
    prove every i in 0..window.end - second {
      labels.of(second + i) == labels.of(window.start + i)
    } by {
      repeats_go_alike(window, second + i)
    }
  } else if labels.fit_window(window, second) and labels.fit_repeats(window) {
    // Each position is carried down to the first repeat, one repeat at a time.
    prove every position in window.start..window.end {
      labels.of(position) == labels.of(window.onward(position))
    } by {
      later_position_fits(labels, window, position)
    }
  }
}

proof fn destinations_fit(wiring: Wiring, windows: [Window], goals: List<Range>) {
  require includes(wiring.windows, windows), every goal in goals { is_on_line(goal) }
  claim Labels.by_destination(wiring, goals).fit_board(windows, goals)

  labels = Labels.by_destination(wiring, goals)
  prove every window in windows { labels.fit_window(window, window.end) } by {
    prove every position in window.start..window.end {
      labels.of(position) == labels.of(window.onward(position))
    } by {
      window_keeps_destination(wiring, window, position)
    }
  }
}

proof fn roots_fit(folds: List<Fold>) {
  require is_settled(folds)
  claim Labels.by_root(folds).fit(folds)
}

proof fn root_keeps_label(labels: Labels, folds: [Fold], position: Int) {
  require labels.fit(folds)
  decreases max(position + line_size + 1, 0)
  claim labels.of(root(folds, position)) == labels.of(position)

  if folds.first_where(each_one => each_one.holds(position)) is some(fold)
      and fold.drop > 0
      and position >= -line_size {
    root_keeps_label(labels, folds, position - fold.drop)
  }
}

proof fn steps_keep_root(aliases: Aliases, position: Int, steps: Int) {
  require aliases.wiring.uses_only(position, aliases.windows)
  decreases steps
  claim root(aliases.folds, aliases.wiring.after(position, steps)) == root(aliases.folds, position)

  if steps > 0 {
    if aliases.wiring.holder(position) is some(window) {
      step_passes(aliases.wiring, window, position)
    }

    steps_keep_root(aliases, aliases.wiring.step(position), steps - 1)
  }
}

proof fn stop_has_same_root(aliases: Aliases, position: Int, stop: Int) {
  require aliases.wiring.uses_only(position, aliases.windows)
  require aliases.wiring.destination(position) == stop
  claim root(aliases.folds, position) == root(aliases.folds, stop)

  prove every steps: Steps {
    root(aliases.folds, aliases.wiring.after(position, steps.count))
      == root(aliases.folds, position)
  } by {
    steps_keep_root(aliases, position, steps.count)
  }
}

proof fn copy_has_same_root(aliases: Aliases, position: Int) {
  require is_among(aliases.goals, position)
  claim root(aliases.folds, position) == root(aliases.folds, position - line_size)
}

proof fn root_is_lowest_goal(aliases: Aliases, position: Int) {
  require position >= 0

  spec lowest = root(aliases.folds, position)
  claim if lowest < 0 {
    aliases.is_lowest_goal(position, lowest + line_size)
  } else {
    aliases.is_lowest_goal(position, none)
  }

  root_keeps_label(Labels.by_destination(aliases.wiring, aliases.goals), aliases.folds, position)
  destination_is_reached(aliases.wiring, position)
  if aliases.wiring.destination(position) is some(stop)
      and aliases.wiring.uses_only(position, aliases.windows) {
    stop_has_same_root(aliases, position, stop)
    prove every other in 0..line_size {
      if is_among(aliases.goals, other)
          and aliases.wiring.uses_only(other, aliases.windows)
          and aliases.wiring.destination(other) == stop {
        lowest + line_size <= other
      }
    }
  }
}

spec fn is_original(fold: Fold, copied: Fold) -> Bool {
  copied.end <= 0
    and fold.drop == copied.drop
    and fold.start == copied.start + line_size
    and fold.end == copied.end + line_size
}

proof fn folded_copy_is_goal(aliases: Aliases, fold: Fold, position: Int) {
  require aliases.folds.has(fold), fold.holds(position - line_size), position < line_size
  claim is_among(aliases.goals, position) and is_among(aliases.goals, position - fold.drop)
  claim aliases.wiring.destination(position) == aliases.wiring.destination(position - fold.drop)

  destination_is_reached(aliases.wiring, position)
}

proof fn copied_fold_is_mirror(aliases: Aliases, copied: Fold, fold: Fold) {
  require aliases.folds.has(copied), is_original(fold, copied), aliases.goals.size == 1
  claim fold.is_mirror(aliases.wiring, aliases.goals[0])

  folded_copy_is_goal(aliases, copied, fold.start)
}

proof fn unfolded_goal_is_lowest(aliases: Aliases, found: [Fold], position: Int) {
  require is_among(aliases.goals, position), 0 <= position < line_size
  require not is_among(aliases.goals, line_size - 1), found.size <= aliases.folds.size
  require every i in 0..found.size {
    is_original(found[i], aliases.folds[aliases.folds.size - 1 - i])
  }

  require found.size == aliases.folds.size
    or aliases.folds[aliases.folds.size - 1 - found.size].end > 0
  claim is_folded(found, position) or aliases.is_lowest_goal(position, position)

  if aliases.folds.find_where(fold => fold.holds(position - line_size)) is none {
    copy_has_same_root(aliases, position)
    root_is_lowest_goal(aliases, position)
  }
}
