// Gives each of a plan's buffers the first place that suits it.
part proofs/placement

import ./board { Board, spacing }
import ./buffer { reaches, sees_first }
import ./free { Free, is_free, is_in_a_gap }
import ./notation { Range, address_count, are_apart }
import ./plan { Plan, Request, are_bytes_of }
import ./scan { Scan, Shared, are_shifts, are_sights, is_common, shifts_make_common }
import ./sight { Sight }
import ./wiring { line_size }

// `longest` is the largest size that would have fitted with no alignment, which may be 0.
pub type Outcome = placed(Shared) | no_place(longest: i128)

// Whether `range` lies in the device, is shareable among the parts, and has no byte that's used.
spec fn is_room(board: Board, parts: [Int], used: [Range], device: Int, range: Range) -> Bool {
  board.has_positions(device, range.start, range.size)
    and is_common(board, parts, range)
    and is_free(used, range)
}

// Whether the lowest address from which `part` sees `range` whole is a multiple of `align`.
spec fn is_aligned(board: Board, part: Int, range: Range, align: Int) -> Bool {
  opaque
  any start: i128 {
    sees_first(board, part, start, range) and is_multiple(start % spacing, align)
  }
}

spec fn is_multiple(number: Int, align: Int) -> Bool {
  opaque
  align > 0 and number % align == 0
}

spec fn is_place(board: Board, request: Request, used: [Range], device: Int, range: Range) -> Bool {
  opaque
  range.size == request.size
    and is_room(board, request.parties, used, device, range)
    and every part in request.parties { is_aligned(board, part, range, request.align) }
}

spec fn has_no_place(board: Board, request: Request, used: [Range], device: Int) -> Bool {
  every range: Range { not is_place(board, request, used, device, range) }
}

spec fn is_lowest_place(
  board: Board,
  request: Request,
  used: [Range],
  device: Int,
  range: Range,
) -> Bool {
  is_place(board, request, used, device, range) and every other: Range {
    if is_place(board, request, used, device, other) { range.start <= other.start }
  }
}

spec fn is_longest(
  board: Board,
  parts: [Int],
  used: [Range],
  devices: [Int],
  longest: Int,
) -> Bool {
  (longest == 0 or any device in devices {
    any range: Range {
      is_room(board, parts, used, device, range) and range.size == longest
    }
  })
    and every device in devices {
      every range: Range {
        if is_room(board, parts, used, device, range) { range.size <= longest }
      }
    }
}

spec fn Outcome.is_right(self, board: Board, request: Request, used: [Range]) -> Bool {
  opaque
  match self {
    :placed(found) => found.is_true(board, request.parties) and any i in 0..request.devices.size {
      is_lowest_place(board, request, used, request.devices[i], found.bytes)
        and every j in 0..i { has_no_place(board, request, used, request.devices[j]) }
    }
    :no_place(longest) => is_longest(board, request.parties, used, request.devices, longest)
      and every device in request.devices { has_no_place(board, request, used, device) }
  }
}

// The taken ranges, and then those of the buffers that were placed.
spec fn used_after(taken: [Range], outcomes: [Outcome]) -> [Range] {
  last = outcomes.last() else return taken
  earlier = used_after(taken, outcomes[..outcomes.size - 1])
  if last is :placed(found) { earlier + [found.bytes] } else { earlier }
}

// Whether each request has the outcome that the rules give it at its turn.
pub spec fn are_outcomes(board: Board, plan: Plan, outcomes: [Outcome]) -> Bool {
  opaque
  outcomes.size == plan.requests.size and any taken: List<Range> {
    are_bytes_of(board, plan.taken, taken) and are_right(board, plan.requests, taken, outcomes)
  }
}

spec fn are_right(board: Board, requests: [Request], taken: [Range], outcomes: [Outcome]) -> Bool {
  opaque
  outcomes.size <= requests.size and every turn, outcome in outcomes {
    outcome.is_right(board, requests[turn], used_after(taken, outcomes[..turn]))
  }
}

// Whether every placed buffer is shareable at its addresses, and has no byte that an earlier buffer
// has or a taken one reaches.
pub spec fn are_safe(board: Board, plan: Plan, outcomes: [Outcome]) -> Bool {
  outcomes.size == plan.requests.size and every turn, outcome in outcomes {
    if outcome is :placed(found) {
      found.is_true(board, plan.requests[turn].parties)
        and is_untouched(board, plan.taken, outcomes[..turn], found.bytes)
    }
  }
}

spec fn is_untouched(board: Board, taken: [Range], earlier: [Outcome], bytes: Range) -> Bool {
  opaque
  (every outcome in earlier {
    if outcome is :placed(other) { are_apart(other.bytes, bytes) }
  })
    and every buffer in taken {
      every byte: i128 { not (bytes.holds(byte) and reaches(board, buffer, byte)) }
    }
}

// Returns an outcome for each of the plan's requests.
pub fn place_buffers(board: Board, plan: Plan) -> List<Outcome> {
  proved require identical(plan.board, board)
  claim are_outcomes(board, plan, result)
  claim are_safe(board, plan, result)

  taken = plan.taken_ranges()
  var outcomes = List<Outcome>(), free = Free.new(taken), known = Map<Int, Frozen<Sight>>()
  last_turn = last_turns(plan.requests)
  for turn, request in plan.requests {
    invariant are_known(board, known)

    // Every turn so far was right, and what's used is just what's taken or was placed in them.
    invariant outcomes.size == turn
      and are_right(board, plan.requests, taken, outcomes)
      and free.used == used_after(taken, outcomes)

    sights = sights_of(edit known, board, request.parties)

    // Each sight may be as large as the board, so it's only kept while a later buffer needs it.
    for part in request.parties {
      if last_turn.get(part) == turn { _ = known.swap_remove(part) }
    }

    outcome = outcome_of(board, request, sights, free)
    proof turn_is_right(board, plan.requests, taken, outcomes, outcome)
    if outcome is :placed(found) { free.mark_used(found.bytes) }
    outcomes.push(outcome)
  }

  proof right_is_safe(board, plan, taken, outcomes)
  outcomes
}

// Returns the index of the last request that names each party.
fn last_turns(requests: [Request]) -> Map<Int, Int> {
  var last_turn = Map<Int, Int>()
  for turn, request in requests {
    for part in request.parties { last_turn[part] = turn }
  }

  last_turn
}

spec fn are_known(board: Board, known: Map<Int, Frozen<Sight>>) -> Bool {
  every part, sight in known { sight.is_of(board, part) }
}

fn sights_of(
  edit known: Map<Int, Frozen<Sight>>,
  board: Board,
  parts: [Int],
) -> List<Frozen<Sight>> {
  proved require are_known(board, known)
  claim are_known(board, known) and are_sights(board, parts, result)

  var sights = List<Frozen<Sight>>()
  for part in parts {
    sights.push(known.get_or_insert_by(part, () => Frozen.of(Sight.new(board, part))))
  }

  sights
}

fn outcome_of(board: Board, request: Request, sights: [Frozen<Sight>], free: Free) -> Outcome {
  spec used = free.used
  proved require are_sights(board, request.parties, sights)
  claim result.is_right(board, request, used)

  for i, device in request.devices {
    invariant every j in 0..i { has_no_place(board, request, used, request.devices[j]) }

    space = board.space(device)
    scan = Scan.new(sights, space.start, proof_only(board), proof_only(request.parties))
    if lowest_place(scan, free, space, request) is some(found) { return :placed(found) }
  }

  var longest: i128 = 0
  for i, device in request.devices {
    invariant longest >= 0
      and is_longest(board, request.parties, used, request.devices[..i], longest)

    space = board.space(device)
    scan = Scan.new(sights, space.start, proof_only(board), proof_only(request.parties))
    longest = max(longest, longest_free(scan, free, space))
  }

  :no_place(longest)
}

fn lowest_place(take scan: Scan, free: Free, space: Range, request: Request) -> Shared? {
  spec board = (old scan).board
  spec used = free.used
  spec device = space.start / spacing
  proved require board.is_space(device, space),
    scan.parts == request.parties,
    scan.is_at(space.start, space.start + 1)
  claim if result is some(found) {
    found.is_true(board, request.parties)
      and is_lowest_place(board, request, used, device, found.bytes)
  } else {
    has_no_place(board, request, used, device)
  }

  size = request.size
  var start = space.start
  for entry in free.gaps.iter().greater_than(start) {
    // No place has been skipped.
    invariant space.start <= start and every range: Range {
      if is_place(board, request, used, device, range) {
        start <= range.start and is_in_a_gap(_rest.entries(), range)
      }
    }

    start = max(start, entry.value.start)
    if start + size > space.end() { break }
    end = min(entry.value.end, space.end())
    if first_place(edit scan, edit start, end, request) is some(found) { return found }
  }

  none
}

// Moves `start` up to the first range that suits the parties and ends by `end`, or else past them
// all.
fn first_place(edit scan: Scan, edit start: i128, end: i128, request: Request) -> Shared? {
  spec board = (old scan).board
  proved require scan.parts == request.parties,
    scan.is_at(start, start + request.size),
    end <= line_size
  claim scan.is_of(board, request.parties) and scan.is_at(start, start + request.size)
  claim old start <= start and every range: Range {
    if old start <= range.start < start { not suits(board, request, range) }
  }

  claim if result is some(found) {
    found.bytes.start == start <= end - request.size
      and suits(board, request, found.bytes)
      and found.is_true(board, request.parties)
  } else {
    start > end - request.size
  }

  size = request.size
  while start <= end - size {
    invariant old start <= start and every range: Range {
      if old start <= range.start < start { not suits(board, request, range) }
    }

    match scan.move_to(Range { start, size }) {
      :blocked(until) => start = until
      :clear(until, reach) => {
        limit = min(until, min(reach, end) - size + 1)
        proof shifts_decide(board, request, scan.shifts, Range { start, size })
        prove every range: Range {
          if range.size == size and start <= range.start < limit {
            suits(board, request, range) == align_all(scan.shifts, range.start, request.align)
          }
        } by {
          shifts_decide(board, request, scan.shifts, range)
        }

        if first_aligned(start, scan.shifts, request.align) is some(aligned) and aligned < limit {
          start = aligned
          return scan.shared(Range { start, size })
        }

        start = limit
      }
    }
  }

  none
}

// Returns the first position from `start` that each of the shifts takes to a multiple of `align`.
// If the first one that suits one shift doesn't suit another, no later one does.
fn first_aligned(start: i128, shifts: [i128], align: i128) -> i128? {
  proved require align > 0, shifts.size > 0, every shift in shifts { start + shift >= 0 }
  claim if result is some(first) { start <= first and align_all(shifts, first, align) }
  claim every other: i128 {
    if start <= other and align_all(shifts, other, align) {
      result is some(first) and first <= other
    }
  }

  excess = (start + shifts[0]) % align
  aligned = if excess == 0 { start } else { start + align - excess }
  prove every other: i128 {
    if start <= other and align_all(shifts, other, align) {
      aligned <= other and align_all(shifts, aligned, align)
    }
  } by {
    first_is_aligned_too(shifts, start, aligned, other, align)
  }

  if shifts.all(shift => (aligned + shift) % align == 0) { aligned } else { none }
}

// Keeps looking for a range that's one byte longer than the longest so far.
fn longest_free(take scan: Scan, free: Free, space: Range) -> i128 {
  spec board = (old scan).board
  spec parts = (old scan).parts
  spec used = free.used
  spec device = space.start / spacing
  proved require board.is_space(device, space), scan.is_at(space.start, space.start + 1)
  claim result == 0 or any range: Range {
    is_room(board, parts, used, device, range) and range.size == result
  }

  claim every range: Range {
    if is_room(board, parts, used, device, range) { range.size <= result }
  }

  var start = space.start, longest: i128 = 0
  for entry in free.gaps.iter().greater_than(start) {
    start = max(start, entry.value.start)
    if start >= space.end() { break }
    end = min(entry.value.end, space.end())
    while longest < end - start {
      match scan.move_to(Range { start, size: longest + 1 }) {
        :blocked(until) => start = until
        :clear(_, reach) => longest = min(reach, end) - start
      }
    }
  }

  longest
}
