// Why the search finds each bridge that a loop passes through.
part of loop_search

spec fn is_on_a_loop(wiring: Wiring, range: Range, window: Window) -> Bool {
  opaque
  wiring.windows.has(window) and any position in range.start..range.start + range.size {
    wiring.destination(position) is none and wiring.passes(position, window)
  }
}

spec fn are_on_loops(wiring: Wiring, range: Range, windows: [Window]) -> Bool {
  every window in windows {
    wiring.windows.has(window) and is_on_a_loop(wiring, range, window)
  }
}

spec fn hold_all_loops(wiring: Wiring, range: Range, windows: [Window]) -> Bool {
  every position in range.start..range.start + range.size {
    if wiring.destination(position) is none { wiring.uses_only(position, windows) }
  }
}

proof fn bridges_are_on_loops(board: Board, range: Range, windows: [Window], bridges: [Int]) {
  require are_on_loops(board.wiring, range, windows), are_bridges_of(board, bridges, windows)
  claim every part: Int {
    if bridges.has(part) { loops_through(board, range, part) }
  }

  claim if hold_all_loops(board.wiring, range, windows) { are_loop_bridges(board, range, bridges) }
}

spec fn is_accounted_for(wiring: Wiring, circuit: Wiring, mirrors: [Fold], position: Int) -> Bool {
  wiring.destination(position) is not none
    or is_folded(mirrors, position)
    or wiring.uses_only(position, circuit.windows)
}

proof fn route_is_accounted_for(
  wiring: Wiring,
  circuit: Wiring,
  mirrors: [Fold],
  at: Int,
  hops: [Hop],
  size: Int,
) {
  require passes_along(wiring, at, hops, size), includes(circuit.windows, windows_of(hops))
  claim every position in at..at + size { is_accounted_for(wiring, circuit, mirrors, position) }
}

// A looping position that got out of the circuit would mirror a lower one that did too.
proof fn loop_stays_in_circuit(
  wiring: Wiring,
  circuit: Wiring,
  mirrors: [Fold],
  range: Range,
  position: Int,
) {
  require includes(wiring.windows, circuit.windows),
    every mirror in mirrors { mirror.is_mirror(circuit, range) }
  require every other in range.start..range.start + range.size {
    is_accounted_for(wiring, circuit, mirrors, other)
  }

  require range.holds(position), wiring.destination(position) is none
  decreases position - range.start
  claim circuit.destination(position) is none

  if circuit.destination(position) is some(exit) {
    destination_is_reached(circuit, position)
    circuit_leads_out(wiring, circuit, position, exit)
    path_keeps_fate(wiring, circuit.windows, position, exit)
    if mirrors.first_where(each_one => each_one.holds(position)) is some(mirror) {
      path_keeps_fate(wiring, circuit.windows, position - mirror.drop, exit)
      loop_stays_in_circuit(wiring, circuit, mirrors, range, position - mirror.drop)
    } else if wiring.holder(exit) is some(window) {
      step_passes(wiring, window, exit)
    } else {
      stop_is_its_own_destination(wiring, exit)
    }
  }
}

proof fn circuit_holds_all_loops(
  wiring: Wiring,
  circuit: Wiring,
  mirrors: [Fold],
  range: Range,
  windows: [Window],
) {
  require includes(wiring.windows, circuit.windows),
    includes(windows, circuit.windows),
    is_on_line(range)
  require every mirror in mirrors { mirror.is_mirror(circuit, range) }
  require every other in range.start..range.start + range.size {
    is_accounted_for(wiring, circuit, mirrors, other)
  }

  claim hold_all_loops(wiring, range, windows)

  prove every position in range.start..range.start + range.size {
    if wiring.destination(position) is none { wiring.uses_only(position, windows) }
  } by {
    loop_stays_in_circuit(wiring, circuit, mirrors, range, position)
    circuit_circles(wiring, circuit, position)
  }
}
