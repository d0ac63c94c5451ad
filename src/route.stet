// Pushes a range of addresses through the windows, to find where it ends.
import ./aliases { Aliases }
import ./board { Board, address_of, part_of }
import ./notation { Range }
import ./wiring { Window, Wiring, line_size }

// An access reaches a device's byte, stops where nothing answers, or never stops.
pub type Fate = byte(i128) | hole(i128) | loops

// The fate of the address that's `offset` further along the same route.
pub fn Fate.shifted(self, offset: i128) -> Fate {
  match self {
    :byte(at) => :byte(at + offset)
    :hole(at) => :hole(at + offset)
    :loops => :loops
  }
}

pub fn Fate.stop(self) -> i128? {
  match self {
    :byte(at) | :hole(at) => at
    :loops => none
  }
}

// A window on a route, and the position at which the route's first address first entered it.
pub data Hop { window: Window, at: i128 }

// The way that `size` addresses go side by side. `fate` is the first one's. `hops` has each window
// that they pass through just once, however often they come back to it.
pub data Route { size: i128, fate: Fate, hops: List<Hop> }

// Returns the bridges that a route passes through, in the order in which it first does.
pub fn Route.bridges(self, board: Board) -> List<Int> {
  owners = Set.of(@hops.map(hop => part_of(hop.at)))
  owners.filter_map(owner => if board.parts[owner].kind == :bridge { owner } else { none })
}

// A route may retake each of its windows this many times before it's worked out in one go, which
// costs about as much. This affects only the speed.
const usual_patience = 16

// Returns the route of `range`, or of as much of its front as stays in one piece.
pub fn follow(board: Board, range: Range, patience: Size = usual_patience) -> Route {
  var route = walk(board.wiring, range, patience)
  if route.fate is :hole(stop) {
    owner = board.part_at(stop)
    bytes_left = owner.size - address_of(stop)
    if owner.kind == :device and bytes_left > 0 {
      route.fate = :byte(stop)
      route.size = min(route.size, bytes_left)
    }
  }

  route
}

// The wiring knows nothing of devices, so this calls every stop a hole.
fn walk(wiring: Wiring, range: Range, patience: Size) -> Route {
  var at = range.start, size = range.size
  var hops = List<Hop>(), hop_of_window = Map<Int, Int>()

  // Since the last new window, it has taken `repeats` steps, all through `hops[circling_from..]`.
  var repeats = 0, circling_from = 0
  loop {
    index = wiring.index_from(at)
    window = wiring.windows.get(index) else return Route { size, fate: :hole(at), hops }
    if at < window.start {
      return Route { size: min(size, window.start - at), fate: :hole(at), hops }
    }

    if hop_of_window.get(index) is some(earlier) {
      if hops[earlier].at == at { return Route { size, fate: :loops, hops } }
      repeats += 1
      circling_from = min(circling_from, earlier)
    } else {
      hop_of_window[index] = hops.size
      hops.push(Hop { window, at })
      repeats = 0
      circling_from = hops.size
    }

    if repeats > patience * (hops.size - circling_from) {
      (exit, together) = leave(hops[circling_from..], Range { start: at, size })
      size = together
      at = exit else return Route { size, fate: :loops, hops }
    } else {
      size = min(size, window.end - at)
      at += window.shift
    }
  }
}

// Returns where the first position of `range` gets out of these hops' windows, or none if it never
// does, and how many positions take the same windows beside it.
fn leave(hops: [Hop], range: Range) -> (i128?, i128) {
  windows = hops.map(hop => hop.window).sorted_by(window => window.start)
  aliases = Aliases.new(windows, gaps_between(windows))
  lowest = aliases.lowest(range)

  // Two neighbors part only where the lower one passes a window's last position, and then it shares
  // that position's fate.
  var size = lowest.size
  for window in windows {
    parting = aliases.lowest(Range { start: window.end - 1, size: 1 }).start
    if parting >= lowest.start { size = min(size, parting - lowest.start + 1) }
  }

  (aliases.lowest_goals(range)?.start, size)
}

fn gaps_between(windows: [Window]) -> List<Range> {
  var gaps = List<Range>(), start: i128 = 0
  for window in windows {
    if start < window.start { gaps.push(Range { start, size: window.start - start }) }
    start = window.end
  }

  if start < line_size { gaps.push(Range { start, size: line_size - start }) }
  gaps
}
