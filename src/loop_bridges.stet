// Names the bridges of a mirror's loops, and remembers each search for the mirrors that follow.
part proofs/loop_bridges

import ./board { Board, spacing }
import ./loop_index { LoopIndex, agree, all_stop }
import ./loop_search { BridgeSearch, Findings, are_loop_bridges, loops_through }
import ./notation { Range }
import ./route { bridges_of }
import ./wiring { Window, step_passes, window_keeps_destination }

// `all_bridges` has the bridges that any of the index's loops pass through, and `searched` has
// what's been found of the ranges that mirrors lead to.
pub type LoopBridges {
  index: read LoopIndex,
  all_bridges: Set<Int>,
  searched: Map<Range, Findings>,
}
  claim every range, findings in @searched { findings.are_true(@index.board, range) }
  claim every part: Int {
    if loops_through(@index.board, @index.covered, part) { @all_bridges.has(part) }
  }

pub spec fn LoopBridges.are_of(self, index: LoopIndex) -> Bool { identical(@index, index) }

pub fn LoopBridges.new(board: Board, index: LoopIndex) -> LoopBridges {
  from index
  proved require identical(index.board, board)
  claim result.are_of(index)

  var search = BridgeSearch.new(board, index, index.covered, 0)
  while not search.findings.is_complete { search.find_more(board) }

  LoopBridges { index, all_bridges: Set.of(search.findings.bridges), searched: Map() }
}

// Returns every bridge that a looping position of `range` passes through. Many aliases may lead to
// one range with many loops, so that's only searched once.
pub fn LoopBridges.of_range(edit self, board: Board, range: Range) -> List<Int> {
  proved require identical(@index.board, board),
    @index.covers(range.start, range.start + range.size)
  proved require not all_stop(board.wiring, range.start, range.start + range.size)
  claim identical(@index, old @index) and are_loop_bridges(board, range, result)

  (windows, image) = shared_way(board, range)
  passed = bridges_of(board, windows)
  if @searched.get(image) is some(earlier) and @are_enough(passed, earlier) {
    return Set.of(passed + earlier.bridges).keys()
  }

  var search = BridgeSearch.new(board, @index, image, image.start - range.start)
  while not @are_enough(passed, search.findings) {
    invariant search.is_of(board, image)

    search.find_more(board)
  }

  @searched[image] = search.findings
  Set.of(passed + search.findings.bridges).keys()
}

// Whether there's no need to look further, given the bridges that were passed on the way.
fn LoopBridges.are_enough(self, passed: [Int], findings: Findings) -> Bool {
  claim if result {
    findings.is_complete
      or every part in @all_bridges.keys() { passed.has(part) or findings.bridges.has(part) }
  }

  findings.is_complete or Set.of(passed + findings.bridges).has_all(@all_bridges)
}

// Returns the windows that all of `range` goes through before it splits, and where they send it.
fn shared_way(board: Board, range: Range) -> (List<Window>, Range) {
  proved require not all_stop(board.wiring, range.start, range.start + range.size)
  claim is_sent_to(board, range, result.0, result.1)

  var windows = Set<Window>(), image = range
  while board.wiring.windows.get(board.wiring.index_from(image.start)) is some(window) {
    invariant is_sent_to(board, range, windows.keys(), image)

    if image.start < window.start or image.end() > window.end or windows.has(window) { break }
    passage = one_pass_window(window)
    sent = passage.send(image)
    if sent.size < min(image.size, passage.repeat_size()) { break }
    proof window_sends_loops(board, window, image, sent)
    windows.add(window)
    image = sent
  }

  (windows.keys(), image)
}

// Returns a window that does in one pass what this one may take many to do. One that steps its own
// addresses down until they're below it does just what a wrap would, and any other is unchanged.
fn one_pass_window(window: Window) -> Window {
  steps_down = window.wrap is none and 0 < -window.shift < window.end - window.start
  if steps_down { Window { ..window, wrap: -window.shift } } else { window }
}
