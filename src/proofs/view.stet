// Why a view finds each address that reaches a byte.
part of view

// Whether the search for the windows in reach has dealt with this one, or needn't yet.
spec fn is_noted(window: Window, windows: [Window], seen: Set<Int>, waiting: [Int]) -> Bool {
  if seen.keys().has(window.start / spacing) and not waiting.has(window.start / spacing) {
    windows.has(window) and seen.keys().has((window.start + window.shift) / spacing)
  }
}

proof fn lowest_goal_is_found(view: View, position: Int, found: Int?) {
  require view.aliases.is_lowest_goal(position, found)
  claim view.finds(position, found)

  wiring = view.aliases.wiring
  if wiring.destination(position) is some(stop)
      and (stop == position or view.space.holds(position)) {
    if stop == position { stop_passes_nothing(wiring, position) }
  }
}

// A position that's in no mirror is the lowest with its destination.
pub proof fn unfolded_is_lowest(view: View, board: Board, position: Int, stop: Int) {
  require view.aliases.wiring == board.wiring, view.space.holds(position)
  require not is_folded(view.mirrors, position), board.wiring.destination(position) == stop
  claim is_lowest(board.wiring, view.space, stop, position)
}

spec fn all_stop_at(view: View, positions: [i128], stop: Int) -> Bool {
  every position in positions {
    view.space.holds(position) and view.aliases.wiring.destination(position) == stop
  }
}

spec fn reflects(mirrors: [Fold], lower: Int, higher: Int) -> Bool {
  any mirror in mirrors { mirror.holds(higher) and higher - mirror.drop == lower }
}

// Whether a position is next in line: it isn't listed yet, but what it mirrors is.
spec fn is_due(mirrors: [Fold], lowest: Int, listed: [i128], position: i128) -> Bool {
  not listed.has(position)
    and (position == lowest or any lower in listed { reflects(mirrors, lower, position) })
}

proof fn reflections_are_due(
  view: View,
  stop: Int,
  lowest: Int,
  listed: [i128],
  alias: i128,
  others: [i128],
  waiting: [i128],
) {
  require is_lowest(view.aliases.wiring, view.space, stop, lowest),
    all_stop_at(view, others + [alias], stop)
  require every lower in listed { lower < alias }, every other in others { alias <= other }
  require every next: i128 {
    (others + [alias]).count_of(next)
      == if is_due(view.mirrors, lowest, listed, next) { 1 } else { 0 }
  }

  require every next: i128 {
    waiting.count_of(next)
      == others.count_of(next) + if reflects(view.mirrors, alias, next) { 1 } else { 0 }
  }

  claim every next: i128 {
    waiting.count_of(next)
      == if is_due(view.mirrors, lowest, listed + [alias], next) { 1 } else { 0 }
  }

  claim every next in waiting { next > alias and all_stop_at(view, [next], stop) } by {
    prove waiting.count_of(next) > 0
  }
}

proof fn alias_is_not_skipped(
  view: View,
  stop: Int,
  lowest: Int,
  listed: [i128],
  waiting: [i128],
  alias: Int,
) {
  require is_lowest(view.aliases.wiring, view.space, stop, lowest)
  require view.space.holds(alias), view.aliases.wiring.destination(alias) == stop
  require every next: i128 {
    if is_due(view.mirrors, lowest, listed, next) { waiting.count_of(next) > 0 }
  }

  decreases alias - view.space.start
  claim listed.any(position => position == alias) or any next in waiting { next <= alias }

  if view.mirrors.first_where(mirror => mirror.holds(alias)) is some(mirror) {
    alias_is_not_skipped(view, stop, lowest, listed, waiting, alias - mirror.drop)
  }
}
