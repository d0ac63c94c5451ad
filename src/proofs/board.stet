// Where an access can get to, given that each window fits its parts.
part of board

proof fn step_stays_in_target(board: Board, window: Window, position: Int) {
  require board.wiring.windows.has(window), window.holds(position)
  claim position / spacing == window.start / spacing
  claim board.wiring.step(position) / spacing == (window.start + window.shift) / spacing
  claim board.wiring.step(position) % spacing < address_count

  step_is_a_shift(board.wiring, window, position)
}

proof fn steps_keep_64_bits(board: Board, position: Int, steps: Int) {
  require position % spacing < address_count
  decreases steps
  claim board.wiring.after(position, steps) % spacing < address_count

  if steps > 0 {
    if board.wiring.holder(position) is some(window) {
      step_stays_in_target(board, window, position)
    }

    steps_keep_64_bits(board, board.wiring.step(position), steps - 1)
  }
}

pub proof fn destination_has_64_bits(board: Board, position: Int) {
  require position % spacing < address_count
  claim if board.wiring.destination(position) is some(stop) { stop % spacing < address_count }

  destination_is_reached(board.wiring, position)
  prove every steps: Steps {
    board.wiring.after(position, steps.count) % spacing < address_count
  } by {
    steps_keep_64_bits(board, position, steps.count)
  }
}
