// Gives each of a plan's buffers the first place that suits it.
import ./board { Board }
import ./free { Free }
import ./notation { Range }
import ./place_rules { Outcome, are_outcomes, are_right, are_safe, right_is_safe, used_after }
import ./place_search { Search }
import ./plan { BufferKind, Plan, Request }
import ./rooms { Pool, Rooms, are_rooms, longest_free }
import ./scan { are_sights }
import ./sight { Sight }
import ./turn_cache { TurnCache }

// Returns an outcome for each of the plan's requests.
pub fn place_buffers(board: Board, plan: Plan) -> List<Outcome> {
  proved require identical(plan.board, board)
  claim are_outcomes(board, plan, result)
  claim are_safe(board, plan, result)

  taken = plan.taken_ranges()
  var outcomes = List<Outcome>(), free = Free.new(taken)
  var progress = Progress.new(plan.requests)
  for turn, request in plan.requests {
    // Every turn so far was right, and what's used is just what's taken or was placed in them.
    invariant outcomes.size == turn
      and are_right(board, plan.requests, taken, outcomes)
      and free.used == used_after(taken, outcomes)

    outcome = progress.take_turn(board, request.kind, free)
    if outcome is :placed(found) {
      proof progress_stays_true(progress, board, free.used, found.bytes)
      free.mark_used(found.bytes)
    }

    outcomes.push(outcome)
  }

  proof right_is_safe(board, plan, taken, outcomes)
  outcomes
}

// What earlier buffers have worked out about each party, kind and pool. Any of it may be as large
// as the board, so it's only kept while a later buffer needs it.
type Progress {
  sights: TurnCache<Int, Frozen<Sight>> = TurnCache.new(),
  searches: TurnCache<BufferKind, Search> = TurnCache.new(),
  rooms: TurnCache<Pool, Rooms> = TurnCache.new(),
}

spec fn Progress.is_true(self, board: Board, used: [Range]) -> Bool {
  are_known(board, @sights.values)
    and (every kind, search in @searches.values { search.is_true(board, kind, used) })
    and are_rooms(board, used, @rooms.values)
}

fn pool_of(kind: BufferKind) -> Pool { Pool { devices: kind.devices, parties: kind.parties } }

fn Progress.new(requests: [Request]) -> Progress {
  claim result.sights.values.size == 0
    and result.searches.values.size == 0
    and result.rooms.values.size == 0

  var progress = Progress {}
  for request in requests {
    for part in request.kind.parties { progress.sights.add_turn(part) }
    progress.searches.add_turn(request.kind)
    progress.rooms.add_turn(pool_of(request.kind))
  }

  progress
}

// Returns the outcome for the next buffer, which is of this kind.
fn Progress.take_turn(edit self, board: Board, kind: BufferKind, free: Free) -> Outcome {
  proved require @is_true(board, free.used)
  claim result.is_right(board, kind, free.used) and @is_true(board, free.used)

  pool = pool_of(kind)
  sights = sights_of(edit @sights.values, board, kind.parties)
  edit search = @searches.values.get_or_insert(kind, Search.new())
  outcome: Outcome = if search.preferred_place(board, kind, sights, free) is some(found) {
    :placed(found)
  } else {
    :no_place(longest_free(edit @rooms, board, pool, sights, free))
  }

  for part in kind.parties { @sights.end_turn(part) }
  @searches.end_turn(kind)
  @rooms.end_turn(pool)
  outcome
}

spec fn are_known(board: Board, known: Map<Int, Frozen<Sight>>) -> Bool {
  every part, sight in known { sight.is_of(board, part) }
}

fn sights_of(
  edit known: Map<Int, Frozen<Sight>>,
  board: Board,
  parts: [Int],
) -> List<Frozen<Sight>> {
  proved require are_known(board, known)
  claim are_known(board, known) and are_sights(board, parts, result)

  var sights = List<Frozen<Sight>>()
  for part in parts {
    sights.push(known.get_or_insert_by(part, () => Frozen.of(Sight.new(board, part))))
  }

  sights
}

// Using more memory makes no new place, and no new free range.
proof fn progress_stays_true(progress: Progress, board: Board, used: [Range], bytes: Range) {
  require progress.is_true(board, used)
  claim progress.is_true(board, used + [bytes])
}
