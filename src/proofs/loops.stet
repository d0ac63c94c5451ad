// Why the index finds each loop, and the search finds each of their bridges.
part of loops

spec fn agree(wiring: Wiring, a: Int, b: Int, size: Int) -> Bool {
  every i in 0..size { wiring.destination(a + i) == wiring.destination(b + i) }
}

spec fn are_stretches(wiring: Wiring, stretches: [Fold], start: Int, end: Int) -> Bool {
  (every stretch in stretches {
    stretch.is_true(wiring)
      and wiring.destination(stretch.start - 1) is none
      and start <= stretch.start - stretch.drop
      and stretch.start <= stretch.end <= end
  })
    and (every j in 0..stretches.size {
      every i in 0..j { stretches[i].end < stretches[j].start }
    })
    and every position in start..end {
      wiring.destination(position) is not none
        or any stretch in stretches { stretch.start - 1 <= position < stretch.end }
    }
}

proof fn mirror_loops_as_its_source(wiring: Wiring, mirror: Fold, source_end: Int, source: Int) {
  require mirror.is_true(wiring), source_end == min(mirror.start, mirror.end - mirror.drop)
  require is_next_loop(wiring, mirror.start - mirror.drop, source_end, source)
  claim is_next_loop(
    wiring,
    mirror.start,
    mirror.end,
    if source < source_end { source + mirror.drop } else { mirror.end },
  ) or mirror.end < mirror.start

  limit = if source < source_end { source + mirror.drop } else { mirror.end }
  prove every position in mirror.start..limit { wiring.destination(position) is not none }
}

// `first` is the first stretch that ends above `at`. Nothing loops just before it, or just after
// it.
proof fn what_the_stretches_say(index: LoopIndex, start: Int, at: Int, size: Int, first: Int) {
  spec (wiring, stretches) = (index.board.wiring, index.stretches)

  require index.covers(at, at + size), agree(wiring, start, at, size), 0 <= first <= stretches.size
  require first == 0 or stretches[first - 1].end <= at,
    first == stretches.size or stretches[first].end > at

  claim is_gap(index, start, at, size, at, first)
  claim first == stretches.size or is_gap(index, start, at, size, stretches[first].end, first + 1)
}

// What's known of the positions from `start`, which end as those from `at` do, given that the first
// stretch above `from` is `next`.
spec fn is_gap(index: LoopIndex, start: Int, at: Int, size: Int, from: Int, next: Int) -> Bool {
  wiring = index.board.wiring
  if index.stretches.get(next) is some(stretch) and stretch.start - 1 < at + size {
    all_stop(wiring, start + from - at, start + stretch.start - 1 - at)
      and (stretch.start - 1 < at or wiring.destination(start + (stretch.start - 1 - at)) is none)
  } else {
    all_stop(wiring, start + from - at, start + size)
  }
}

spec fn is_on_a_loop(wiring: Wiring, range: Range, window: Window) -> Bool {
  opaque
  wiring.windows.has(window) and any position in range.start..range.start + range.size {
    wiring.destination(position) is none and wiring.passes(position, window)
  }
}

spec fn are_on_loops(wiring: Wiring, range: Range, windows: [Window]) -> Bool {
  every window in windows {
    wiring.windows.has(window) and is_on_a_loop(wiring, range, window)
  }
}

spec fn hold_all_loops(wiring: Wiring, range: Range, windows: [Window]) -> Bool {
  every position in range.start..range.start + range.size {
    if wiring.destination(position) is none { wiring.uses_only(position, windows) }
  }
}

proof fn bridges_are_on_loops(board: Board, range: Range, windows: [Window], bridges: [Int]) {
  require are_on_loops(board.wiring, range, windows), are_bridges_of(board, bridges, windows)
  claim every part: Int {
    if bridges.has(part) { loops_through(board, range, part) }
  }

  claim if hold_all_loops(board.wiring, range, windows) { are_loop_bridges(board, range, bridges) }
}

proof fn route_is_on_a_loop(wiring: Wiring, range: Range, at: Int, hops: [Hop], size: Int) {
  require range.holds(at),
    wiring.destination(at) is none,
    passes_along(wiring, at, hops, size),
    size > 0
  claim are_on_loops(wiring, range, windows_of(hops))
}

spec fn is_accounted_for(wiring: Wiring, circuit: Wiring, mirrors: [Fold], position: Int) -> Bool {
  wiring.destination(position) is not none
    or is_folded(mirrors, position)
    or wiring.uses_only(position, circuit.windows)
}

proof fn route_is_accounted_for(
  wiring: Wiring,
  circuit: Wiring,
  mirrors: [Fold],
  at: Int,
  hops: [Hop],
  size: Int,
) {
  require passes_along(wiring, at, hops, size), includes(circuit.windows, windows_of(hops))
  claim every position in at..at + size { is_accounted_for(wiring, circuit, mirrors, position) }
}

// A looping position that got out of the circuit would mirror a lower one that did too.
proof fn loop_stays_in_circuit(
  wiring: Wiring,
  circuit: Wiring,
  mirrors: [Fold],
  range: Range,
  position: Int,
) {
  require includes(wiring.windows, circuit.windows),
    every mirror in mirrors { mirror.is_mirror(circuit, range) }
  require every other in range.start..range.start + range.size {
    is_accounted_for(wiring, circuit, mirrors, other)
  }

  require range.holds(position), wiring.destination(position) is none
  decreases position - range.start
  claim circuit.destination(position) is none

  if circuit.destination(position) is some(exit) {
    destination_is_reached(circuit, position)
    circuit_leads_out(wiring, circuit, position, exit)
    path_keeps_fate(wiring, circuit.windows, position, exit)
    if mirrors.first_where(each_one => each_one.holds(position)) is some(mirror) {
      path_keeps_fate(wiring, circuit.windows, position - mirror.drop, exit)
      loop_stays_in_circuit(wiring, circuit, mirrors, range, position - mirror.drop)
    } else if wiring.holder(exit) is some(window) {
      step_passes(wiring, window, exit)
    } else {
      stop_is_its_own_destination(wiring, exit)
    }
  }
}

proof fn circuit_holds_all_loops(
  wiring: Wiring,
  circuit: Wiring,
  mirrors: [Fold],
  range: Range,
  windows: [Window],
) {
  require includes(wiring.windows, circuit.windows),
    includes(windows, circuit.windows),
    is_on_line(range)
  require every mirror in mirrors { mirror.is_mirror(circuit, range) }
  require every other in range.start..range.start + range.size {
    is_accounted_for(wiring, circuit, mirrors, other)
  }

  claim hold_all_loops(wiring, range, windows)

  prove every position in range.start..range.start + range.size {
    if wiring.destination(position) is none { wiring.uses_only(position, windows) }
  } by {
    loop_stays_in_circuit(wiring, circuit, mirrors, range, position)
    circuit_circles(wiring, circuit, position)
  }
}

// Whether `image` ends as the front of `range` does, and has loops that pass the same bridges but
// for those of these windows.
spec fn is_sent_to(board: Board, range: Range, windows: [Window], image: Range) -> Bool {
  0 < image.size <= range.size
    and agree(board.wiring, range.start, image.start, image.size)
    and not all_stop(board.wiring, image.start, image.start + image.size)
    and every part: Int {
      loops_through(board, range, part)
        == (loops_through(board, image, part)
          or any window in windows { is_bridge_of(board, part, window) })
    }
}

spec fn is_bridge_of(board: Board, part: Int, window: Window) -> Bool {
  board.parts.get(part)?.kind == :bridge and window.start / spacing == part
}

proof fn passes_keep_fate(board: Board, window: Window, position: Int, part: Int) {
  spec exit = all_passes(window).onward(position)

  require board.wiring.windows.has(window), window.holds(position)
  decreases position - window.start

  claim board.wiring.destination(position) == board.wiring.destination(exit)
  claim board.passes_bridge(position, part)
    == (is_bridge_of(board, part, window) or board.passes_bridge(exit, part))

  window_keeps_destination(board.wiring, window, position)
  step_passes(board.wiring, window, position)
  next = window.onward(position)
  if all_passes(window) != window and window.holds(next) {
    prove all_passes(window).onward(next) == exit
    passes_keep_fate(board, window, next, part)
  }
}

proof fn window_sends_loops(board: Board, window: Window, range: Range, sent: Range) {
  spec passage = all_passes(window)
  spec end = range.start + range.size

  require board.wiring.windows.has(window), window.start <= range.start, end <= window.end
  require not all_stop(board.wiring, range.start, end)
  require sent.start == passage.onward(range.start), passage.keeps_together(range.start, sent.size)
  require min(range.size, passage.repeat_size()) <= sent.size <= range.size

  claim is_sent_to(board, range, [window], sent)

  prove every i in 0..sent.size { passage.onward(range.start + i) == sent.start + i }
  prove passage.onward(range.start + (sent.size - 1)) == sent.start + (sent.size - 1)
  prove every position in range.start..end {
    sent.holds(passage.onward(position))
      and board.wiring.destination(position) == board.wiring.destination(passage.onward(position))
  } by {
    passes_keep_fate(board, window, position, 0)
  }

  prove every part: Int {
    every position in range.start..end {
      board.passes_bridge(position, part)
        == (is_bridge_of(board, part, window)
          or board.passes_bridge(passage.onward(position), part))
    }
  } by {
    passes_keep_fate(board, window, position, part)
  }
}
