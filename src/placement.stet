// Gives each of a plan's buffers the first place that suits it.
import ./board { Board, address_of }
import ./notation { Range }
import ./plan { Plan, Request }
import ./scan { Scan, Shared }
import ./sight { Sight }

// `longest` is the largest size that would have fitted with no alignment, which may be 0.
pub type Outcome = placed(Shared) | no_place(longest: i128)

// Returns an outcome for each of the plan's requests.
pub fn place_buffers(board: Board, plan: Plan) -> List<Outcome> {
  var outcomes = List<Outcome>(), used = plan.taken_ranges(), known = Map<Int, Frozen<Sight>>()
  last_turn = last_turns(plan.requests)
  for turn, request in plan.requests {
    sights = sights_of(edit known, board, request.parties)

    // Each sight may be as large as the board, so it's only kept while a later buffer needs it.
    for part in request.parties {
      if last_turn.get(part) == turn { _ = known.swap_remove(part) }
    }

    outcome = outcome_of(board, request, sights, used)
    if outcome is :placed(Shared { bytes, .. }) {
      used.insert(used.partition_point(range => range.start < bytes.start), bytes)
    }

    outcomes.push(outcome)
  }

  outcomes
}

// Returns the index of the last request that names each party.
fn last_turns(requests: [Request]) -> Map<Int, Int> {
  var last_turn = Map<Int, Int>()
  for turn, request in requests {
    for part in request.parties { last_turn[part] = turn }
  }

  last_turn
}

fn sights_of(
  edit known: Map<Int, Frozen<Sight>>,
  board: Board,
  parts: [Int],
) -> List<Frozen<Sight>> {
  var sights = List<Frozen<Sight>>()
  for part in parts {
    sights.push(known.get_or_insert_by(part, () => Frozen.of(Sight.new(board, part))))
  }

  sights
}

fn outcome_of(board: Board, request: Request, sights: [Frozen<Sight>], used: [Range]) -> Outcome {
  for device in request.devices {
    if lowest_place(Scan.new(sights, used, device), board.space(device), request) is some(found) {
      return :placed(found)
    }
  }

  var longest: i128 = 0
  for device in request.devices {
    longest = max(longest, longest_free(Scan.new(sights, used, device), board.space(device)))
  }

  :no_place(longest)
}

fn lowest_place(take scan: Scan, space: Range, request: Request) -> Shared? {
  (size, align) = (request.size, request.align)
  var start = space.start
  while start + size <= space.end() {
    match scan.move_to(Range { start, size }) {
      :blocked(until) => start = until
      :clear(until, reach) => {
        limit = min(until, reach - size + 1)
        if first_aligned(start, scan.shifts, align) is some(aligned) and aligned < limit {
          return scan.shared(Range { start: aligned, size })
        }

        start = limit
      }
    }
  }

  none
}

// Returns the first position from `start` that each of the shifts takes to a multiple of `align`.
// If the first one that suits one shift doesn't suit another, no later one does.
fn first_aligned(start: i128, shifts: [i128], align: i128) -> i128? {
  excess = (start + shifts[0]) % align
  aligned = if excess == 0 { start } else { start + align - excess }
  if shifts.all(shift => (aligned + shift) % align == 0) { aligned } else { none }
}

// Keeps looking for a range that's one byte longer than the longest so far.
fn longest_free(take scan: Scan, space: Range) -> i128 {
  var start = space.start, longest: i128 = 0
  while start + longest < space.end() {
    match scan.move_to(Range { start, size: longest + 1 }) {
      :blocked(until) => start = until
      :clear(_, reach) => longest = reach - start
    }
  }

  longest
}
