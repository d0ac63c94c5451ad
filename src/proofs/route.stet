// Why a walk's route is the one that each of its positions takes.
part of route

spec fn leads_along(wiring: Wiring, windows: [Window], start: Int, end: Int, size: Int) -> Bool {
  every i in 0..size { wiring.leads(windows, start + i, end + i) }
}

// Whether an access to `start + i` has got as far as `at + i` by these hops, and taken them all.
spec fn has_come(wiring: Wiring, hops: [Hop], start: Int, at: Int, i: Int) -> Bool {
  opaque
  wiring.leads(windows_of(hops), start + i, at + i) and every hop in hops {
    wiring.windows.has(hop.window)
      and hop.window.holds(hop.at + i)
      and wiring.passes(start + i, hop.window)
      and wiring.leads(windows_of(hops), hop.window.onward(hop.at + i), at + i)
  }
}

spec fn is_trail(wiring: Wiring, hops: [Hop], start: Int, at: Int, size: Int) -> Bool {
  opaque
  every i in 0..size { has_come(wiring, hops, start, at, i) }
}

proof fn goes_on(
  wiring: Wiring,
  before: [Hop],
  hops: [Hop],
  start: Int,
  at: Int,
  next: Int,
  i: Int,
) {
  require has_come(wiring, before, start, at, i), includes(windows_of(hops), windows_of(before))
  require wiring.leads(windows_of(hops), at + i, next + i)
  claim wiring.leads(windows_of(hops), start + i, next + i)
  claim every hop in before {
    wiring.leads(windows_of(hops), hop.window.onward(hop.at + i), next + i)
  } by {
    paths_join(
      wiring,
      windows_of(before),
      windows_of(hops),
      hop.window.onward(hop.at + i),
      at + i,
      next + i,
    )
  }

  paths_join(wiring, windows_of(before), windows_of(hops), start + i, at + i, next + i)
}

proof fn takes_window(wiring: Wiring, before: [Hop], hops: [Hop], start: Int, hop: Hop, i: Int) {
  require has_come(wiring, before, start, hop.at, i)
  require wiring.windows.has(hop.window), hop.window.holds(hop.at + i)
  require hop.window.onward(hop.at + i) == hop.window.onward(hop.at) + i
  require hops == before + [hop] or (hops == before and windows_of(hops).has(hop.window))
  claim has_come(wiring, hops, start, hop.window.onward(hop.at), i)

  next = hop.window.onward(hop.at)
  leads_to_itself(wiring, windows_of(hops), next + i)
  window_leads(wiring, windows_of(hops), hop.window, hop.at + i, next + i)
  goes_on(wiring, before, hops, start, hop.at, next, i)
  step_passes(wiring, hop.window, hop.at + i)
  path_keeps_fate(wiring, windows_of(before), start + i, hop.at + i)
}

proof fn trail_steps(
  wiring: Wiring,
  before: [Hop],
  hops: [Hop],
  start: Int,
  hop: Hop,
  size: Int,
  kept: Int,
) {
  require is_trail(wiring, before, start, hop.at, size), kept <= size
  require wiring.windows.has(hop.window), hop.window.start <= hop.at <= hop.window.end - kept
  require hop.window.keeps_together(hop.at, kept)
  require hops == before + [hop]
    or (hops == before and hops.any(other => other.window == hop.window))
  claim is_trail(wiring, hops, start, hop.window.onward(hop.at), kept)

  prove every i in 0..kept { has_come(wiring, hops, start, hop.window.onward(hop.at), i) } by {
    takes_window(wiring, before, hops, start, hop, i)
  }
}

proof fn trail_jumps(
  wiring: Wiring,
  hops: [Hop],
  circling: [Hop],
  start: Int,
  at: Int,
  size: Int,
  next: Int,
  kept: Int,
) {
  require is_trail(wiring, hops, start, at, size),
    kept <= size,
    every hop in circling { hops.has(hop) }
  require leads_along(wiring, windows_of(circling), at, next, kept)
  claim is_trail(wiring, hops, start, next, kept)

  prove every i in 0..kept { has_come(wiring, hops, start, next, i) } by {
    leads_to_itself(wiring, windows_of(hops), next + i)
    paths_join(wiring, windows_of(circling), windows_of(hops), at + i, next + i, next + i)
    goes_on(wiring, hops, hops, start, at, next, i)
  }
}

proof fn ends_here(wiring: Wiring, hops: [Hop], start: Int, at: Int, i: Int) {
  require has_come(wiring, hops, start, at, i), wiring.uses_only(at + i, windows_of(hops))
  claim wiring.destination(start + i) == wiring.destination(at + i)
  claim passes_exactly(wiring, start + i, windows_of(hops))

  path_keeps_fate(wiring, windows_of(hops), start + i, at + i)
}

proof fn trail_stops(wiring: Wiring, hops: [Hop], start: Int, stop: Int, size: Int, kept: Int) {
  require is_trail(wiring, hops, start, stop, size), 0 <= stop <= line_size - size, kept <= size
  require every window in wiring.windows { window.end <= stop or stop + kept <= window.start }
  claim stops_along(wiring, start, stop, kept) and passes_along(wiring, start, hops, kept)

  prove every i in 0..kept {
    wiring.destination(start + i) == stop + i
      and passes_exactly(wiring, start + i, windows_of(hops))
  } by {
    stop_is_its_own_destination(wiring, stop + i)
    ends_here(wiring, hops, start, stop, i)
  }
}

proof fn trail_circles(
  wiring: Wiring,
  hops: [Hop],
  circling: [Hop],
  start: Int,
  at: Int,
  size: Int,
  kept: Int,
) {
  require is_trail(wiring, hops, start, at, size),
    kept <= size,
    every hop in circling { hops.has(hop) }
  require every i in 0..kept { wiring.circles(at + i, windows_of(circling)) }
  claim loops_along(wiring, start, kept) and passes_along(wiring, start, hops, kept)

  prove every i in 0..kept {
    wiring.destination(start + i) is none and passes_exactly(wiring, start + i, windows_of(hops))
  } by {
    ends_here(wiring, hops, start, at, i)
  }
}

proof fn trail_closes(wiring: Wiring, hops: [Hop], start: Int, hop: Hop, size: Int) {
  require is_trail(wiring, hops, start, hop.at, size), hops.has(hop)
  claim loops_along(wiring, start, size) and passes_along(wiring, start, hops, size)

  prove every i in 0..size { wiring.circles(hop.at + i, windows_of(hops)) } by {
    coming_back_circles(wiring, windows_of(hops), hop.window, hop.at + i)
  }

  trail_circles(wiring, hops, hops, start, hop.at, size, size)
}

// Whether `gaps` holds just the positions below `limit` that no window does.
spec fn are_gaps(circuit: Wiring, gaps: [Range], limit: Int) -> Bool {
  (every gap in gaps {
    every window in circuit.windows {
      window.end <= gap.start or gap.start + gap.size <= window.start
    }
  }) and every position in 0..limit { is_among(gaps, position) or not circuit.is_stop(position) }
}

// Whether `fates` is of a circuit of these windows, with the circuit's gaps as its goals.
spec fn is_of_circuit(wiring: Wiring, fates: Aliases, windows: [Window]) -> Bool {
  includes(wiring.windows, fates.windows)
    and includes(windows, fates.windows)
    and fates.windows == fates.wiring.windows
    and are_gaps(fates.wiring, fates.goals, line_size)
}

// Whether the lowest goals of `size` positions from `start` are those from `exit`, or they have
// none.
spec fn are_exits(fates: Aliases, start: Int, exit: Int?, size: Int) -> Bool {
  if exit is some(first) {
    0 <= first <= line_size - size
      and every i in 0..size { fates.is_lowest_goal(start + i, first + i) }
  } else {
    every i in 0..size { fates.is_lowest_goal(start + i, none) }
  }
}

proof fn gap_is_the_exit(
  wiring: Wiring,
  fates: Aliases,
  windows: [Window],
  position: Int,
  exit: Int,
) {
  require is_of_circuit(wiring, fates, windows),
    fates.is_lowest_goal(position, exit),
    0 <= exit < line_size
  claim wiring.leads(windows, position, exit)

  stop_is_its_own_destination(fates.wiring, exit)
  circuit_leads_out(wiring, fates.wiring, position, exit)
  leads_to_itself(wiring, windows, exit)
  paths_join(wiring, fates.wiring.windows, windows, position, exit, exit)
}

proof fn no_gap_is_reached(wiring: Wiring, fates: Aliases, windows: [Window], position: Int) {
  require is_of_circuit(wiring, fates, windows),
    fates.is_lowest_goal(position, none),
    0 <= position < line_size
  claim wiring.circles(position, windows)

  destination_is_reached(fates.wiring, position)
  destination_is_a_stop(fates.wiring, position)

  circuit_circles(wiring, fates.wiring, position)
}

pub proof fn windows_give_bridges(board: Board, position: Int, windows: [Window], bridges: [Int]) {
  require passes_exactly(board.wiring, position, windows), are_bridges_of(board, bridges, windows)
  claim passes_bridges(board, position, bridges)
}
