// Why right outcomes are safe.
part of place_rules

proof fn free_is_untouched(
  board: Board,
  buffers: [Range],
  taken: [Range],
  earlier: [Outcome],
  bytes: Range,
) {
  require are_bytes_of(board, buffers, taken), is_free(used_after(taken, earlier), bytes)
  decreases earlier.size
  claim is_untouched(board, buffers, earlier, bytes)

  if earlier.size > 0 {
    free_is_untouched(board, buffers, taken, earlier[..earlier.size - 1], bytes)
  }
}

pub proof fn right_is_safe(board: Board, plan: Plan, taken: [Range], outcomes: [Outcome]) {
  require are_bytes_of(board, plan.taken, taken), outcomes.size == plan.requests.size
  require are_right(board, plan.requests, taken, outcomes)
  claim are_safe(board, plan, outcomes)

  prove every turn in 0..outcomes.size {
    if outcomes[turn] is :placed(found) {
      found.is_true(board, plan.requests[turn].kind.parties)
        and is_untouched(board, plan.taken, outcomes[..turn], found.bytes)
    }
  } by {
    if outcomes[turn] is :placed(one) {
      free_is_untouched(board, plan.taken, taken, outcomes[..turn], one.bytes)
    }
  }
}
