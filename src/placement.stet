// Gives each of a plan's buffers the first place that suits it.
part proofs/placement

import ./board { Board, spacing }
import ./buffer { reaches }
import ./free { Free, is_free }
import ./notation { Range, address_count, are_apart }
import ./plan { BufferKind, Plan, Request, are_bytes_of }
import ./rooms { Pool, Rooms, is_longest, is_room, longest_free }
import ./scan { Scan, Shared, are_shifts, are_sights, is_common }
import ./sight { Sight }
import ./sighting { sees_first }
import ./wiring { line_size }

// `longest` is the largest size that would have fitted with no alignment, which may be 0.
pub type Outcome = placed(Shared) | no_place(longest: i128)

// Whether the lowest address from which `part` sees `range` whole is a multiple of `align`.
spec fn is_aligned(board: Board, part: Int, range: Range, align: Int) -> Bool {
  opaque
  any start: i128 {
    sees_first(board, part, start, range) and is_multiple(start % spacing, align)
  }
}

spec fn is_multiple(number: Int, align: Int) -> Bool {
  opaque
  align > 0 and number % align == 0
}

spec fn is_place(board: Board, kind: BufferKind, used: [Range], device: Int, range: Range) -> Bool {
  opaque
  range.size == kind.size
    and is_room(board, kind.parties, used, device, range)
    and every part in kind.parties { is_aligned(board, part, range, kind.align) }
}

spec fn has_no_place(board: Board, kind: BufferKind, used: [Range], device: Int) -> Bool {
  every range: Range { not is_place(board, kind, used, device, range) }
}

spec fn is_lowest_place(
  board: Board,
  kind: BufferKind,
  used: [Range],
  device: Int,
  range: Range,
) -> Bool {
  is_place(board, kind, used, device, range) and every other: Range {
    if is_place(board, kind, used, device, other) { range.start <= other.start }
  }
}

spec fn Outcome.is_right(self, board: Board, kind: BufferKind, used: [Range]) -> Bool {
  opaque
  match self {
    :placed(found) => found.is_true(board, kind.parties) and any i in 0..kind.devices.size {
      is_lowest_place(board, kind, used, kind.devices[i], found.bytes)
        and every j in 0..i { has_no_place(board, kind, used, kind.devices[j]) }
    }
    :no_place(longest) => is_longest(board, kind.parties, used, kind.devices, longest)
      and every device in kind.devices { has_no_place(board, kind, used, device) }
  }
}

// The taken ranges, and then those of the buffers that were placed.
spec fn used_after(taken: [Range], outcomes: [Outcome]) -> [Range] {
  last = outcomes.last() else return taken
  earlier = used_after(taken, outcomes[..outcomes.size - 1])
  if last is :placed(found) { earlier + [found.bytes] } else { earlier }
}

// Whether each request has the outcome that the rules give it at its turn.
pub spec fn are_outcomes(board: Board, plan: Plan, outcomes: [Outcome]) -> Bool {
  opaque
  outcomes.size == plan.requests.size and any taken: List<Range> {
    are_bytes_of(board, plan.taken, taken) and are_right(board, plan.requests, taken, outcomes)
  }
}

spec fn are_right(board: Board, requests: [Request], taken: [Range], outcomes: [Outcome]) -> Bool {
  opaque
  outcomes.size <= requests.size and every turn, outcome in outcomes {
    outcome.is_right(board, requests[turn].kind, used_after(taken, outcomes[..turn]))
  }
}

// Whether every placed buffer is shareable at its addresses, and has no byte that an earlier buffer
// has or a taken one reaches.
pub spec fn are_safe(board: Board, plan: Plan, outcomes: [Outcome]) -> Bool {
  outcomes.size == plan.requests.size and every turn, outcome in outcomes {
    if outcome is :placed(found) {
      found.is_true(board, plan.requests[turn].kind.parties)
        and is_untouched(board, plan.taken, outcomes[..turn], found.bytes)
    }
  }
}

spec fn is_untouched(board: Board, taken: [Range], earlier: [Outcome], bytes: Range) -> Bool {
  opaque
  (every outcome in earlier {
    if outcome is :placed(other) { are_apart(other.bytes, bytes) }
  })
    and every buffer in taken {
      every byte: i128 { not (bytes.holds(byte) and reaches(board, buffer, byte)) }
    }
}

// Returns an outcome for each of the plan's requests.
pub fn place_buffers(board: Board, plan: Plan) -> List<Outcome> {
  proved require identical(plan.board, board)
  claim are_outcomes(board, plan, result)
  claim are_safe(board, plan, result)

  taken = plan.taken_ranges()
  var outcomes = List<Outcome>(), free = Free.new(taken), known = Map<Int, Frozen<Sight>>()
  var progress = Progress.new(plan.requests)
  last_turn = last_turns(plan.requests)
  for turn, request in plan.requests {
    invariant are_known(board, known) and progress.is_true(board, free.used)

    // Every turn so far was right, and what's used is just what's taken or was placed in them.
    invariant outcomes.size == turn
      and are_right(board, plan.requests, taken, outcomes)
      and free.used == used_after(taken, outcomes)

    sights = sights_of(edit known, board, request.kind.parties)

    // Each sight may be as large as the board, so it's only kept while a later buffer needs it.
    for part in request.kind.parties {
      if last_turn.get(part) == turn { _ = known.swap_remove(part) }
    }

    outcome = progress.outcome_of(board, request.kind, sights, free)
    if outcome is :placed(found) {
      proof progress_stays_true(progress, board, free.used, found.bytes)
      free.mark_used(found.bytes)
    }

    outcomes.push(outcome)
  }

  proof right_is_safe(board, plan, taken, outcomes)
  outcomes
}

// Returns the index of the last request that names each party.
fn last_turns(requests: [Request]) -> Map<Int, Int> {
  var last_turn = Map<Int, Int>()
  for turn, request in requests {
    for part in request.kind.parties { last_turn[part] = turn }
  }

  last_turn
}

spec fn are_known(board: Board, known: Map<Int, Frozen<Sight>>) -> Bool {
  every part, sight in known { sight.is_of(board, part) }
}

fn sights_of(
  edit known: Map<Int, Frozen<Sight>>,
  board: Board,
  parts: [Int],
) -> List<Frozen<Sight>> {
  proved require are_known(board, known)
  claim are_known(board, known) and are_sights(board, parts, result)

  var sights = List<Frozen<Sight>>()
  for part in parts {
    sights.push(known.get_or_insert_by(part, () => Frozen.of(Sight.new(board, part))))
  }

  sights
}

fn pool_of(kind: BufferKind) -> Pool { Pool { devices: kind.devices, parties: kind.parties } }

// Memory is never given back, so what one turn has ruled out stays so. This keeps that for each
// kind of buffer and each pool, while they have turns left. A kind has a search for each device it
// has tried.
type Progress {
  searches: Map<BufferKind, List<Search>> = Map(),
  rooms: Map<Pool, Rooms> = Map(),
  kind_turns: Map<BufferKind, Int> = Map(),
  pool_turns: Map<Pool, Int> = Map(),
}

spec fn Progress.is_true(self, board: Board, used: [Range]) -> Bool {
  (every kind, searches in @searches { are_searches(board, kind, used, searches) })
    and every pool, rooms in @rooms { rooms.are_of(board, pool, used) }
}

// A pool's rooms may be as large as the board, so they aren't made for just this many more turns.
const few_turns = 16

fn Progress.new(requests: [Request]) -> Progress {
  claim result.searches.size == 0 and result.rooms.size == 0

  var progress = Progress {}
  for request in requests {
    progress.kind_turns.increment(request.kind)
    progress.pool_turns.increment(pool_of(request.kind))
  }

  progress
}

fn Progress.outcome_of(
  edit self,
  board: Board,
  kind: BufferKind,
  sights: [Frozen<Sight>],
  free: Free,
) -> Outcome {
  proved require are_sights(board, kind.parties, sights), @is_true(board, free.used)
  claim result.is_right(board, kind, free.used) and @is_true(board, free.used)

  pool = pool_of(kind)
  var searches = @searches.swap_remove(kind) else []
  place = preferred_place(edit searches, board, kind, sights, free)
  if count_down(edit @kind_turns, kind) > 0 { @searches[kind] = searches }

  turns_left = count_down(edit @pool_turns, pool)
  outcome: Outcome = if place is some(found) {
    :placed(found)
  } else if turns_left > few_turns or @rooms.has(pool) {
    :no_place(@longest_room(board, pool, sights, free))
  } else {
    :no_place(longest_free(board, pool, sights, free))
  }

  if turns_left == 0 { _ = @rooms.swap_remove(pool) }
  outcome
}

fn Progress.longest_room(
  edit self,
  board: Board,
  pool: Pool,
  sights: [Frozen<Sight>],
  free: Free,
) -> i128 {
  proved require pool.parties.size > 0,
    are_sights(board, pool.parties, sights),
    @is_true(board, free.used)
  claim is_longest(board, pool.parties, free.used, pool.devices, result)
    and @is_true(board, free.used)

  var rooms = @rooms.swap_remove(pool) else Rooms.new(board, pool, sights, free)
  longest = rooms.longest(free, proof_only(board), proof_only(pool))
  @rooms[pool] = rooms
  longest
}

// Takes one of the key's turns, and returns how many are left.
fn count_down<K: Key>(edit turns: Map<K, Int>, key: K) -> Int {
  edit left = turns.get(key) else panic("every turn was counted")
  left -= 1
  left
}

// Returns the lowest place in the first of the devices that has one.
fn preferred_place(
  edit searches: List<Search>,
  board: Board,
  kind: BufferKind,
  sights: [Frozen<Sight>],
  free: Free,
) -> Shared? {
  spec used = free.used
  proved require are_sights(board, kind.parties, sights), are_searches(board, kind, used, searches)
  claim are_searches(board, kind, used, searches)
  claim if result is some(found) {
    Outcome.placed(found).is_right(board, kind, used)
  } else {
    every device in kind.devices { has_no_place(board, kind, used, device) }
  }

  for i, device in kind.devices {
    invariant i <= searches.size and are_searches(board, kind, used, searches)
    invariant every j in 0..i { has_no_place(board, kind, used, kind.devices[j]) }

    space = board.space(device)
    if i == searches.size {
      scan = Scan.new(sights, space.start, proof_only(board), proof_only(kind.parties))
      searches.push(Search { scan, start: space.start })
    }

    if searches[i].lowest_place(free, space, kind) is some(found) { return found }
  }

  none
}

// A device has no place below `start` for some kind of buffer.
type Search { scan: Scan, start: i128 }

spec fn Search.is_true(self, board: Board, kind: BufferKind, used: [Range], device: Int) -> Bool {
  opaque
  @scan.is_of(board, kind.parties)
    and @scan.is_at(@start, @start + kind.size)
    and spacing * device <= @start
    and every range: Range {
      if is_place(board, kind, used, device, range) { @start <= range.start }
    }
}

spec fn are_searches(board: Board, kind: BufferKind, used: [Range], searches: [Search]) -> Bool {
  searches.size <= kind.devices.size
    and every i, search in searches { search.is_true(board, kind, used, kind.devices[i]) }
}

fn Search.lowest_place(edit self, free: Free, space: Range, kind: BufferKind) -> Shared? {
  spec board = old @scan.board
  spec used = free.used
  spec device = space.start / spacing
  proved require board.is_space(device, space), @is_true(board, kind, used, device)
  claim @is_true(board, kind, used, device)
  claim if result is some(found) {
    found.is_true(board, kind.parties) and is_lowest_place(board, kind, used, device, found.bytes)
  } else {
    has_no_place(board, kind, used, device)
  }

  var gaps = free.gaps_in(@start, space.end())
  while gaps.next() is some(gap) {
    // No place has been skipped.
    invariant @is_true(board, kind, used, device) and every range: Range {
      if is_place(board, kind, used, device, range) { gaps.start <= range.start }
    }

    @start = max(@start, gap.start)
    if @first_place(gap.end, kind) is some(found) { return found }
  }

  none
}

// Moves `start` up to the first range that suits the parties and ends by `end`, or else past them
// all.
fn Search.first_place(edit self, end: i128, kind: BufferKind) -> Shared? {
  spec board = old @scan.board
  proved require @scan.parts == kind.parties,
    @scan.is_at(@start, @start + kind.size),
    end <= line_size
  claim @scan.is_of(board, kind.parties) and @scan.is_at(@start, @start + kind.size)
  claim old @start <= @start and every range: Range {
    if old @start <= range.start < @start { not suits(board, kind, range) }
  }

  claim if result is some(found) {
    found.bytes.start == @start <= end - kind.size
      and suits(board, kind, found.bytes)
      and found.is_true(board, kind.parties)
  } else {
    @start > end - kind.size
  }

  size = kind.size
  while @start <= end - size {
    invariant old @start <= @start and every range: Range {
      if old @start <= range.start < @start { not suits(board, kind, range) }
    }

    match @scan.move_to(Range { start: @start, size }) {
      :blocked(until) => @start = until
      :clear(until, reach) => {
        limit = min(until, min(reach, end) - size + 1)
        prove every range: Range {
          if range.size == size and @start <= range.start < limit {
            suits(board, kind, range) == align_all(@scan.shifts, range.start, kind.align)
          }
        } by {
          shifts_decide(board, kind, @scan.shifts, range)
        }

        if first_aligned(@start, @scan.shifts, kind.align) is some(aligned) and aligned < limit {
          @start = aligned
          return @scan.shared(Range { start: @start, size })
        }

        @start = limit
      }
    }
  }

  none
}

// Returns the first position from `start` that each of the shifts takes to a multiple of `align`.
// If the first one that suits one shift doesn't suit another, no later one does.
fn first_aligned(start: i128, shifts: [i128], align: i128) -> i128? {
  proved require align > 0, shifts.size > 0, every shift in shifts { start + shift >= 0 }
  claim if result is some(first) { start <= first and align_all(shifts, first, align) }
  claim every other: i128 {
    if start <= other and align_all(shifts, other, align) {
      result is some(first) and first <= other
    }
  }

  excess = (start + shifts[0]) % align
  aligned = if excess == 0 { start } else { start + align - excess }
  prove every other: i128 {
    if start <= other and align_all(shifts, other, align) {
      aligned <= other and align_all(shifts, aligned, align)
    }
  } by {
    first_is_aligned_too(shifts, start, aligned, other, align)
  }

  if shifts.all(shift => (aligned + shift) % align == 0) { aligned } else { none }
}
