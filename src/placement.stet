// Gives each of a plan's buffers the first place that suits it.
import ./board { Board }
import ./free { Free }
import ./notation { Range }
import ./place_rules {
  Outcome, are_outcomes, are_right, are_safe, is_longest, right_is_safe, used_after,
}
import ./place_search { Search }
import ./plan { BufferKind, Plan, Request }
import ./rooms { Pool, Rooms, longest_free }
import ./scan { are_sights }
import ./sight { Sight }

// Returns an outcome for each of the plan's requests.
pub fn place_buffers(board: Board, plan: Plan) -> List<Outcome> {
  proved require identical(plan.board, board)
  claim are_outcomes(board, plan, result)
  claim are_safe(board, plan, result)

  taken = plan.taken_ranges()
  var outcomes = List<Outcome>(), free = Free.new(taken), known = Map<Int, Frozen<Sight>>()
  var progress = Progress.new(plan.requests)
  last_turn = last_turns(plan.requests)
  for turn, request in plan.requests {
    invariant are_known(board, known) and progress.is_true(board, free.used)

    // Every turn so far was right, and what's used is just what's taken or was placed in them.
    invariant outcomes.size == turn
      and are_right(board, plan.requests, taken, outcomes)
      and free.used == used_after(taken, outcomes)

    sights = sights_of(edit known, board, request.kind.parties)

    // Each sight may be as large as the board, so it's only kept while a later buffer needs it.
    for part in request.kind.parties {
      if last_turn.get(part) == turn { _ = known.swap_remove(part) }
    }

    outcome = progress.outcome_of(board, request.kind, sights, free)
    if outcome is :placed(found) {
      proof progress_stays_true(progress, board, free.used, found.bytes)
      free.mark_used(found.bytes)
    }

    outcomes.push(outcome)
  }

  proof right_is_safe(board, plan, taken, outcomes)
  outcomes
}

// Returns the index of the last request that names each party.
fn last_turns(requests: [Request]) -> Map<Int, Int> {
  var last_turn = Map<Int, Int>()
  for turn, request in requests {
    for part in request.kind.parties { last_turn[part] = turn }
  }

  last_turn
}

spec fn are_known(board: Board, known: Map<Int, Frozen<Sight>>) -> Bool {
  every part, sight in known { sight.is_of(board, part) }
}

fn sights_of(
  edit known: Map<Int, Frozen<Sight>>,
  board: Board,
  parts: [Int],
) -> List<Frozen<Sight>> {
  proved require are_known(board, known)
  claim are_known(board, known) and are_sights(board, parts, result)

  var sights = List<Frozen<Sight>>()
  for part in parts {
    sights.push(known.get_or_insert_by(part, () => Frozen.of(Sight.new(board, part))))
  }

  sights
}

fn pool_of(kind: BufferKind) -> Pool { Pool { devices: kind.devices, parties: kind.parties } }

// Memory is never given back, so what one turn has ruled out stays so. This keeps that for each
// kind of buffer and each pool, while they have turns left. A kind has a search for each device it
// has tried.
type Progress {
  searches: Map<BufferKind, Search> = Map(),
  rooms: Map<Pool, Rooms> = Map(),
  kind_turns: Map<BufferKind, Int> = Map(),
  pool_turns: Map<Pool, Int> = Map(),
}

spec fn Progress.is_true(self, board: Board, used: [Range]) -> Bool {
  (every kind, search in @searches { search.is_true(board, kind, used) })
    and every pool, rooms in @rooms { rooms.are_of(board, pool, used) }
}

// A pool's rooms may be as large as the board, so they aren't made for just this many more turns.
const few_turns = 16

fn Progress.new(requests: [Request]) -> Progress {
  claim result.searches.size == 0 and result.rooms.size == 0

  var progress = Progress {}
  for request in requests {
    progress.kind_turns.increment(request.kind)
    progress.pool_turns.increment(pool_of(request.kind))
  }

  progress
}

fn Progress.outcome_of(
  edit self,
  board: Board,
  kind: BufferKind,
  sights: [Frozen<Sight>],
  free: Free,
) -> Outcome {
  proved require are_sights(board, kind.parties, sights), @is_true(board, free.used)
  claim result.is_right(board, kind, free.used) and @is_true(board, free.used)

  pool = pool_of(kind)
  var search = @searches.swap_remove(kind) else Search.new()
  place = search.preferred_place(board, kind, sights, free)
  if count_down(edit @kind_turns, kind) > 0 { @searches[kind] = search }

  turns_left = count_down(edit @pool_turns, pool)
  outcome: Outcome = if place is some(found) {
    :placed(found)
  } else if turns_left > few_turns or @rooms.has(pool) {
    :no_place(@longest_room(board, pool, sights, free))
  } else {
    :no_place(longest_free(board, pool, sights, free))
  }

  if turns_left == 0 { _ = @rooms.swap_remove(pool) }
  outcome
}

fn Progress.longest_room(
  edit self,
  board: Board,
  pool: Pool,
  sights: [Frozen<Sight>],
  free: Free,
) -> i128 {
  proved require pool.parties.size > 0,
    are_sights(board, pool.parties, sights),
    @is_true(board, free.used)
  claim is_longest(board, pool.parties, free.used, pool.devices, result)
    and @is_true(board, free.used)

  var rooms = @rooms.swap_remove(pool) else Rooms.new(board, pool, sights, free)
  longest = rooms.longest(free, proof_only(board), proof_only(pool))
  @rooms[pool] = rooms
  longest
}

// Takes one of the key's turns, and returns how many are left.
fn count_down<K: Key>(edit turns: Map<K, Int>, key: K) -> Int {
  edit left = turns.get(key) else panic("every turn was counted")
  left -= 1
  left
}

// Using more memory makes no new place, and no new free range.
proof fn progress_stays_true(progress: Progress, board: Board, used: [Range], bytes: Range) {
  require progress.is_true(board, used)
  claim progress.is_true(board, used + [bytes])
}
