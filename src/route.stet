// Pushes a range of addresses through the windows, to find where it ends.
part proofs/route

import ./aliases { Aliases, is_among }
import ./board { Board, address_of, destination_has_64_bits, part_of, spacing }
import ./notation { Range, address_count }
import ./wiring {
  Window, Wiring, circuit_circles, circuit_leads_out, coming_back_circles, destination_is_a_stop,
  destination_is_reached, includes, is_on_line, leads_to_itself, line_size, path_keeps_fate,
  paths_join, step_passes, stop_is_its_own_destination, window_leads,
}

// An access reaches a device's byte, stops where nothing answers, or never stops.
pub type Fate = byte(i128) | hole(i128) | loops

// The fate of the address that's `offset` further along the same route.
pub fn Fate.shifted(self, offset: i128) -> Fate {
  match self {
    :byte(at) => :byte(at + offset)
    :hole(at) => :hole(at + offset)
    :loops => :loops
  }
}

// Whether an access to `start + i` ends as this fate does, shifted by `i`.
pub spec fn Fate.is_true(self, board: Board, start: Int, i: Int) -> Bool {
  stop = board.wiring.destination(start + i)
  match self {
    :byte(at) => stop == at + i and board.is_byte(at + i)
    :hole(at) => stop == at + i and not board.is_byte(at + i)
    :loops => stop is none
  }
}

pub fn Fate.stop(self) -> i128? {
  match self {
    :byte(at) | :hole(at) => at
    :loops => none
  }
}

// A window on a route, and the position at which the route's first address first entered it.
pub data Hop { window: Window, at: i128 }

// The way that `size` addresses go side by side. `fate` is the first one's. `hops` has each window
// that they pass through just once, however often they come back to it.
pub data Route { size: i128, fate: Fate, hops: List<Hop> }

// Returns the bridges that a route passes through, in the order in which it first does.
pub fn Route.bridges(self, board: Board) -> List<Int> {
  claim are_bridges_of(board, result, windows_of(@hops))

  bridges_of(board, @hops.map(hop => hop.window))
}

// Returns the bridges that these windows belong to, once each.
pub fn bridges_of(board: Board, windows: [Window]) -> List<Int> {
  claim are_bridges_of(board, result, windows)

  owners = Set.of(windows.map(window => part_of(window.start)))
  owners.filter_map(owner => if board.parts[owner].kind == :bridge { owner } else { none })
}

pub spec fn are_bridges_of(board: Board, bridges: [Int], windows: [Window]) -> Bool {
  every part: Int {
    bridges.has(part)
      == (board.parts.get(part)?.kind == :bridge
        and any window in windows { window.start / spacing == part })
  }
}

// Whether an access to `position` passes through all of these bridges, and no others.
pub spec fn passes_bridges(board: Board, position: Int, bridges: [Int]) -> Bool {
  opaque
  every part: Int { bridges.has(part) == board.passes_bridge(position, part) }
}

// Whether accesses to `size` positions from `start` stop at as many positions from `stop`.
pub spec fn stops_along(wiring: Wiring, start: Int, stop: Int, size: Int) -> Bool {
  stop >= 0 and every i in 0..size { wiring.destination(start + i) == stop + i }
}

// Whether accesses to `size` positions from `start` never stop.
pub spec fn loops_along(wiring: Wiring, start: Int, size: Int) -> Bool {
  every i in 0..size { wiring.destination(start + i) is none }
}

pub spec fn windows_of(hops: [Hop]) -> [Window] { hops.map(hop => hop.window) }

// Whether an access to `position` passes through all of these windows, and no others.
pub spec fn passes_exactly(wiring: Wiring, position: Int, windows: [Window]) -> Bool {
  opaque
  wiring.uses_only(position, windows)
    and every window in windows { wiring.passes(position, window) }
}

pub spec fn passes_along(wiring: Wiring, start: Int, hops: [Hop], size: Int) -> Bool {
  every i in 0..size { passes_exactly(wiring, start + i, windows_of(hops)) }
}

// A route may retake each of its windows this many times before it's worked out in one go, which
// costs about as much. Either way, it has every address that goes side by side with its first.
const usual_patience = 16

// Returns the route of `range`, or of as much of its front as stays in one piece.
pub fn follow(board: Board, range: Range, patience: Size = usual_patience) -> Route {
  require is_on_line(range)
  claim 0 < result.size <= range.size
  claim if result.fate.stop() is some(stop) {
    stops_along(board.wiring, range.start, stop, result.size)
  }

  // An address is said to loop only if it never stops, and it passes just the route's windows.
  claim if result.fate == :loops { loops_along(board.wiring, range.start, result.size) }
  claim passes_along(board.wiring, range.start, result.hops, result.size)

  claim if result.fate is :byte(first) {
    every i in 0..result.size { board.is_byte(first + i) }
  }

  claim if result.fate is :hole(first) {
    not board.is_byte(first)
      and if range.start % spacing + range.size <= address_count {
        every i in 0..result.size { not board.is_byte(first + i) }
      }
  }

  var route = walk(board.wiring, range, patience)
  proof if range.start % spacing < address_count { destination_has_64_bits(board, range.start) }
  if route.fate is :hole(stop) {
    owner = board.part_at(stop)
    bytes_left = owner.size - address_of(stop)
    if owner.kind == :device and bytes_left > 0 {
      route.fate = :byte(stop)
      route.size = min(route.size, bytes_left)
    }
  }

  route
}

// The wiring knows nothing of devices, so this calls every stop a hole.
fn walk(wiring: Wiring, range: Range, patience: Size) -> Route {
  require is_on_line(range)
  claim 0 < result.size <= range.size and result.fate is not :byte(_)
  claim if result.fate is :hole(stop) { stops_along(wiring, range.start, stop, result.size) }
  claim if result.fate == :loops { loops_along(wiring, range.start, result.size) }
  claim passes_along(wiring, range.start, result.hops, result.size)

  var at = range.start, size = range.size
  var hops = List<Hop>(), hop_of_window = Map<Int, Int>()

  // Since the last new window, it has taken `repeats` steps, all through `hops[circling_from..]`.
  var repeats = 0, circling_from = 0
  loop {
    invariant 0 <= at <= line_size - size and 0 < size <= range.size

    // Each position has got this far by just these hops, and has taken them all.
    invariant is_trail(wiring, hops, range.start, at, size)
    invariant every index, hop in hop_of_window {
      0 <= index < wiring.windows.size
        and 0 <= hop < hops.size
        and hops[hop].window == wiring.windows[index]
    }

    index = wiring.index_from(at)
    next_start = wiring.windows.get(index)?.start else line_size
    if at < next_start {
      proof trail_stops(wiring, hops, range.start, at, size, min(size, next_start - at))
      return Route { size: min(size, next_start - at), fate: :hole(at), hops }
    }

    window = wiring.windows[index]
    spec earlier_hops = hops
    if hop_of_window.get(index) is some(earlier) {
      if hops[earlier].at == at {
        proof trail_closes(wiring, hops, range.start, hops[earlier], size)
        return Route { size, fate: :loops, hops }
      }

      repeats += 1
      circling_from = min(circling_from, earlier)
    } else {
      hop_of_window[index] = hops.size
      hops.push(Hop { window, at })
      repeats = 0
      circling_from = hops.size
    }

    if repeats > patience * (hops.size - circling_from) {
      (exit, together) = leave(wiring, hops[circling_from..], Range { start: at, size })
      next = exit else {
        proof trail_circles(wiring, hops, hops[circling_from..], range.start, at, size, together)
        return Route { size: together, fate: :loops, hops }
      }

      proof trail_jumps(wiring, hops, hops[circling_from..], range.start, at, size, next, together)
      (at, size) = (next, together)
    } else {
      sent = window.send(Range { start: at, size })
      proof trail_steps(
        wiring,
        earlier_hops,
        hops,
        range.start,
        Hop { window, at },
        size,
        sent.size,
      )
      (at, size) = (sent.start, sent.size)
    }
  }
}

// Returns where the first position of `range` gets out of these hops' windows, or none if it never
// does, and how many positions do the same beside it.
fn leave(wiring: Wiring, hops: [Hop], range: Range) -> (i128?, i128) {
  proved require every hop in hops { wiring.windows.has(hop.window) }
  claim 0 < result.1 <= range.size
  claim if result.0 is some(exit) {
    0 <= exit <= line_size - result.1
      and leads_along(wiring, windows_of(hops), range.start, exit, result.1)
  } else {
    every i in 0..result.1 { wiring.circles(range.start + i, windows_of(hops)) }
  }

  circuit = Wiring.of(hops.map(hop => hop.window))
  fates = Aliases.new(proof_only(circuit), circuit.windows, gaps_of(circuit))
  (exit, size) = exits_along(fates, range)
  if exit is some(first) {
    prove every i in 0..size { wiring.leads(windows_of(hops), range.start + i, first + i) } by {
      gap_is_the_exit(wiring, fates, windows_of(hops), range.start + i, first + i)
    }
  } else {
    prove every i in 0..size { wiring.circles(range.start + i, windows_of(hops)) } by {
      no_gap_is_reached(wiring, fates, windows_of(hops), range.start + i)
    }
  }

  (exit, size)
}

// Like `fates.lowest_goals`, but carries on past each fold's edge at which neighbors don't part.
fn exits_along(fates: Aliases, range: Range) -> (i128?, i128) {
  claim 0 < result.1 <= range.size and are_exits(fates, range.start, result.0, result.1)

  (exit, first_size) = fates.lowest_goals(range)
  var size = first_size, seen = Set.of([fates.lowest(range).start])
  while size < range.size {
    rest = Range { start: range.start + size, size: range.size - size }
    (next, more) = fates.lowest_goals(rest)
    if next != exit.map(first => first + size) { break }

    // Positions that go side by side never share a fate. Each piece starts at the fate of some
    // fold's edge, so this also limits their number, however many positions loop.
    if not seen.add(fates.lowest(rest).start) { break }
    size += more
  }

  (exit, size)
}

fn gaps_of(circuit: Wiring) -> List<Range> {
  claim are_gaps(circuit, result, line_size)

  var gaps = List<Range>(), start: i128 = 0
  for window in circuit.windows {
    if start < window.start { gaps.push(Range { start, size: window.start - start }) }
    start = window.end
  }

  if start < line_size { gaps.push(Range { start, size: line_size - start }) }
  gaps
}
