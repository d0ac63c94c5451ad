// Why a range's loops pass the bridges of its shared way, and then those of its image.
part of loop_bridges

// Whether `image` ends as the front of `range` does, and has loops that pass the same bridges but
// for those of these windows.
spec fn is_sent_to(board: Board, range: Range, windows: [Window], image: Range) -> Bool {
  0 < image.size <= range.size
    and agree(board.wiring, range.start, image.start, image.size)
    and not all_stop(board.wiring, image.start, image.start + image.size)
    and every part: Int {
      loops_through(board, range, part)
        == (loops_through(board, image, part)
          or any window in windows { is_bridge_of(board, part, window) })
    }
}

spec fn is_bridge_of(board: Board, part: Int, window: Window) -> Bool {
  board.parts.get(part)?.kind == :bridge and window.start / spacing == part
}

proof fn passes_keep_fate(board: Board, window: Window, position: Int, part: Int) {
  spec exit = one_pass_window(window).onward(position)

  require board.wiring.windows.has(window), window.holds(position)
  decreases position - window.start

  claim board.wiring.destination(position) == board.wiring.destination(exit)
  claim board.passes_bridge(position, part)
    == (is_bridge_of(board, part, window) or board.passes_bridge(exit, part))

  window_keeps_destination(board.wiring, window, position)
  step_passes(board.wiring, window, position)
  next = window.onward(position)
  if one_pass_window(window) != window and window.holds(next) {
    prove one_pass_window(window).onward(next) == exit
    passes_keep_fate(board, window, next, part)
  }
}

proof fn window_sends_loops(board: Board, window: Window, range: Range, sent: Range) {
  spec passage = one_pass_window(window)
  spec end = range.start + range.size

  require board.wiring.windows.has(window), window.start <= range.start, end <= window.end
  require not all_stop(board.wiring, range.start, end)
  require sent.start == passage.onward(range.start), passage.keeps_together(range.start, sent.size)
  require min(range.size, passage.repeat_size()) <= sent.size <= range.size

  claim is_sent_to(board, range, [window], sent)

  prove every i in 0..sent.size { passage.onward(range.start + i) == sent.start + i }
  prove passage.onward(range.start + (sent.size - 1)) == sent.start + (sent.size - 1)
  prove every position in range.start..end {
    sent.holds(passage.onward(position))
      and board.wiring.destination(position) == board.wiring.destination(passage.onward(position))
  } by {
    passes_keep_fate(board, window, position, 0)
  }

  prove every part: Int {
    every position in range.start..end {
      board.passes_bridge(position, part)
        == (is_bridge_of(board, part, window)
          or board.passes_bridge(passage.onward(position), part))
    }
  } by {
    passes_keep_fate(board, window, position, part)
  }
}
