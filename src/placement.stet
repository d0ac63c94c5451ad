// Gives each of a plan's buffers the first place that suits it.
import ./board { Board, address_of }
import ./notation { Range }
import ./plan { Plan, Request }
import ./scan { Scan, Shared, are_sights, are_sorted_bytes }
import ./sight { Sight }

// `longest` is the largest size that would have fitted with no alignment, which may be 0.
pub type Outcome = placed(Shared) | no_place(longest: i128)

// Returns an outcome for each of the plan's requests.
pub fn place_buffers(board: Board, plan: Plan) -> List<Outcome> {
  proved require identical(plan.board, board)
  claim result.size == plan.requests.size and every i, outcome in result {
    if outcome is :placed(found) { found.is_true(board, plan.requests[i].parties) }
  }

  var outcomes = List<Outcome>(), used = plan.taken_ranges(), known = Map<Int, Frozen<Sight>>()
  last_turn = last_turns(plan.requests)
  for turn, request in plan.requests {
    invariant are_known(board, known) and are_sorted_bytes(board, used)

    sights = sights_of(edit known, board, request.parties)

    // Each sight may be as large as the board, so it's only kept while a later buffer needs it.
    for part in request.parties {
      if last_turn.get(part) == turn { _ = known.swap_remove(part) }
    }

    outcome = outcome_of(board, request, sights, used)
    if outcome is :placed(Shared { bytes, .. }) {
      used.insert(used.partition_point(range => range.start < bytes.start), bytes)
    }

    outcomes.push(outcome)
  }

  outcomes
}

// Returns the index of the last request that names each party.
fn last_turns(requests: [Request]) -> Map<Int, Int> {
  var last_turn = Map<Int, Int>()
  for turn, request in requests {
    for part in request.parties { last_turn[part] = turn }
  }

  last_turn
}

spec fn are_known(board: Board, known: Map<Int, Frozen<Sight>>) -> Bool {
  every part, sight in known { sight.is_of(board, part) }
}

fn sights_of(
  edit known: Map<Int, Frozen<Sight>>,
  board: Board,
  parts: [Int],
) -> List<Frozen<Sight>> {
  proved require are_known(board, known)
  claim are_known(board, known) and are_sights(board, parts, result)

  var sights = List<Frozen<Sight>>()
  for i, part in parts {
    invariant are_known(board, known) and are_sights(board, parts[..i], sights)

    sights.push(known.get_or_insert_by(part, () => Frozen.of(Sight.new(board, part))))
  }

  sights
}

fn outcome_of(board: Board, request: Request, sights: [Frozen<Sight>], used: [Range]) -> Outcome {
  proved require are_sights(board, request.parties, sights), are_sorted_bytes(board, used)
  claim if result is :placed(found) { found.is_true(board, request.parties) }

  for device in request.devices {
    if lowest_place(board, device, request, sights, used) is some(found) { return :placed(found) }
  }

  var longest: i128 = 0
  for device in request.devices {
    longest = max(longest, longest_free(board, device, request.parties, sights, used))
  }

  :no_place(longest)
}

fn lowest_place(
  board: Board,
  device: Int,
  request: Request,
  sights: [Frozen<Sight>],
  used: [Range],
) -> Shared? {
  proved require are_sights(board, request.parties, sights), are_sorted_bytes(board, used)
  claim if result is some(found) { found.is_true(board, request.parties) }

  space = board.space(device)
  var scan = Scan.new(sights, used, device, proof_only(board), proof_only(request.parties))
  (size, align) = (request.size, request.align)
  var start = space.start
  while start + size <= space.end() {
    invariant scan.is_of(board, request.parties, used) and scan.is_at(start, start + size)

    match scan.move_to(Range { start, size }) {
      :blocked(until) => start = until
      :clear(until, reach) => {
        limit = min(until, reach - size + 1)
        if first_aligned(start, scan.shifts, align) is some(aligned) and aligned < limit {
          return scan.shared(Range { start: aligned, size })
        }

        start = limit
      }
    }
  }

  none
}

// Returns the first position from `start` that each of the shifts takes to a multiple of `align`.
// If the first one that suits one shift doesn't suit another, no later one does.
fn first_aligned(start: i128, shifts: [i128], align: i128) -> i128? {
  excess = (start + shifts[0]) % align
  aligned = if excess == 0 { start } else { start + align - excess }
  if shifts.all(shift => (aligned + shift) % align == 0) { aligned } else { none }
}

// Keeps looking for a range that's one byte longer than the longest so far.
fn longest_free(
  board: Board,
  device: Int,
  parts: [Int],
  sights: [Frozen<Sight>],
  used: [Range],
) -> i128 {
  proved require parts.size > 0, are_sights(board, parts, sights), are_sorted_bytes(board, used)

  space = board.space(device)
  var scan = Scan.new(sights, used, device, proof_only(board), proof_only(copy parts))
  var start = space.start, longest: i128 = 0
  while start + longest < space.end() {
    invariant scan.is_of(board, parts, used)
      and scan.is_at(start, start + longest + 1)
      and longest >= 0

    match scan.move_to(Range { start, size: longest + 1 }) {
      :blocked(until) => start = until
      :clear(_, reach) => longest = reach - start
    }
  }

  longest
}
