// Where an access can get to, given that each window fits its parts.
part of board

proof fn steps_keep_64_bits(board: Board, position: Int, steps: Int) {
  require position % spacing < address_count
  decreases steps
  claim board.wiring.after(position, steps) % spacing < address_count

  if steps > 0 {
    steps_keep_64_bits(board, board.wiring.step(position), steps - 1)
  }
}

pub proof fn destination_has_64_bits(board: Board, position: Int) {
  require position % spacing < address_count
  claim if board.wiring.destination(position) is some(stop) { stop % spacing < address_count }

  prove every steps: Steps {
    board.wiring.after(position, steps.count) % spacing < address_count
  } by {
    steps_keep_64_bits(board, position, steps.count)
  }
}

// Whether all the windows of these parts are in `windows`, and lead to those parts again.
pub spec fn Board.is_closed(self, parts: [Int], windows: [Window]) -> Bool {
  every window in @wiring.windows {
    if parts.has(window.start / spacing) {
      windows.has(window) and parts.has((window.start + window.shift) / spacing)
    }
  }
}

proof fn steps_stay_inside(
  board: Board,
  parts: [Int],
  windows: [Window],
  position: Int,
  steps: Int,
) {
  require board.is_closed(parts, windows), parts.has(position / spacing)
  decreases steps
  claim parts.has(board.wiring.after(position, steps) / spacing)

  if steps > 0 {
    steps_stay_inside(board, parts, windows, board.wiring.step(position), steps - 1)
  }
}

pub proof fn access_stays_inside(board: Board, parts: [Int], windows: [Window], position: Int) {
  require board.is_closed(parts, windows), parts.has(position / spacing)
  claim board.wiring.uses_only(position, windows)

  prove every window in board.wiring.windows {
    if board.wiring.passes(position, window) { windows.has(window) }
  } by {
    prove every steps: Steps {
      if window.holds(board.wiring.after(position, steps.count)) { windows.has(window) }
    } by {
      steps_stay_inside(board, parts, windows, position, steps.count)
    }
  }
}

pub proof fn byte_is_its_own_destination(board: Board, position: Int) {
  require position >= 0, board.is_byte(position)
  claim board.wiring.destination(position) == position

  stop_is_its_own_destination(board.wiring, position)
}

// There's a gap after each part, so consecutive bytes are all in one device.
pub proof fn bytes_are_in_one_device(board: Board, start: Int, size: Int) {
  require start >= 0, size > 0, every byte in start..start + size { board.is_byte(byte) }
  claim board.is_in_device(start, size)

  prove not board.is_byte(spacing * (start / spacing) + board.parts[start / spacing].size)
}

proof fn same_steps_pass_same_bridge(a: Board, b: Board, position: Int, part: Int) {
  require a.parts == b.parts,
    every at in 0..line_size { a.wiring.is_stop(at) == b.wiring.is_stop(at) }
  require every steps: Steps {
    a.wiring.after(position, steps.count) == b.wiring.after(position, steps.count)
  }

  claim if a.passes_bridge(position, part) { b.passes_bridge(position, part) }

  prove every window in a.wiring.windows {
    every steps: Steps {
      if window.holds(a.wiring.after(position, steps.count)) {
        b.wiring.holder(b.wiring.after(position, steps.count)) is some(other)
          and other.start / spacing == window.start / spacing
          and b.wiring.passes(position, other)
      }
    }
  }
}
