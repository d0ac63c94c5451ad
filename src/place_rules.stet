// The rules for placing a plan's buffers. The code that places them is proved to follow these.
part proofs/place_rules

import ./board { Board, spacing }
import ./buffer { reaches }
import ./free { is_free }
import ./notation { Range, are_apart }
import ./plan { BufferKind, Plan, Request, are_bytes_of }
import ./scan { Shared, is_common }
import ./sighting { sees_first }

// `longest` is the largest size that would have fitted with no alignment, which may be 0.
pub type Outcome = placed(Shared) | no_place(longest: i128)

// Whether `range` lies in the device, is shareable among the parts, and has no byte that's used.
pub spec fn is_room(board: Board, parts: [Int], used: [Range], device: Int, range: Range) -> Bool {
  board.has_positions(device, range.start, range.size)
    and is_common(board, parts, range)
    and is_free(used, range)
}

pub spec fn is_longest(
  board: Board,
  parts: [Int],
  used: [Range],
  devices: [Int],
  longest: Int,
) -> Bool {
  (longest == 0 or any device in devices {
    any range: Range {
      is_room(board, parts, used, device, range) and range.size == longest
    }
  })
    and every device in devices {
      every range: Range {
        if is_room(board, parts, used, device, range) { range.size <= longest }
      }
    }
}

// Whether the lowest address from which `part` sees `range` whole is a multiple of `align`.
pub spec fn is_aligned(board: Board, part: Int, range: Range, align: Int) -> Bool {
  opaque
  any start: i128 {
    sees_first(board, part, start, range) and is_multiple(start % spacing, align)
  }
}

pub spec fn is_multiple(number: Int, align: Int) -> Bool {
  opaque
  align > 0 and number % align == 0
}

pub spec fn is_place(
  board: Board,
  kind: BufferKind,
  used: [Range],
  device: Int,
  range: Range,
) -> Bool {
  opaque
  range.size == kind.size
    and is_room(board, kind.parties, used, device, range)
    and every part in kind.parties { is_aligned(board, part, range, kind.align) }
}

pub spec fn has_no_place(board: Board, kind: BufferKind, used: [Range], device: Int) -> Bool {
  every range: Range { not is_place(board, kind, used, device, range) }
}

pub spec fn is_lowest_place(
  board: Board,
  kind: BufferKind,
  used: [Range],
  device: Int,
  range: Range,
) -> Bool {
  is_place(board, kind, used, device, range) and every other: Range {
    if is_place(board, kind, used, device, other) { range.start <= other.start }
  }
}

pub spec fn Outcome.is_right(self, board: Board, kind: BufferKind, used: [Range]) -> Bool {
  opaque
  match self {
    :placed(found) => found.is_true(board, kind.parties) and any i in 0..kind.devices.size {
      is_lowest_place(board, kind, used, kind.devices[i], found.bytes)
        and every j in 0..i { has_no_place(board, kind, used, kind.devices[j]) }
    }
    :no_place(longest) => is_longest(board, kind.parties, used, kind.devices, longest)
      and every device in kind.devices { has_no_place(board, kind, used, device) }
  }
}

// The taken ranges, and then those of the buffers that were placed.
pub spec fn used_after(taken: [Range], outcomes: [Outcome]) -> [Range] {
  last = outcomes.last() else return taken
  earlier = used_after(taken, outcomes[..outcomes.size - 1])
  if last is :placed(found) { earlier + [found.bytes] } else { earlier }
}

// Whether each request has the outcome that the rules give it at its turn.
pub spec fn are_outcomes(board: Board, plan: Plan, outcomes: [Outcome]) -> Bool {
  opaque
  outcomes.size == plan.requests.size and any taken: List<Range> {
    are_bytes_of(board, plan.taken, taken) and are_right(board, plan.requests, taken, outcomes)
  }
}

pub spec fn are_right(
  board: Board,
  requests: [Request],
  taken: [Range],
  outcomes: [Outcome],
) -> Bool {
  opaque
  outcomes.size <= requests.size and every turn, outcome in outcomes {
    outcome.is_right(board, requests[turn].kind, used_after(taken, outcomes[..turn]))
  }
}

// Whether every placed buffer is shareable at its addresses, and has no byte that an earlier buffer
// has or a taken one reaches.
pub spec fn are_safe(board: Board, plan: Plan, outcomes: [Outcome]) -> Bool {
  outcomes.size == plan.requests.size and every turn, outcome in outcomes {
    if outcome is :placed(found) {
      found.is_true(board, plan.requests[turn].kind.parties)
        and is_untouched(board, plan.taken, outcomes[..turn], found.bytes)
    }
  }
}

spec fn is_untouched(board: Board, taken: [Range], earlier: [Outcome], bytes: Range) -> Bool {
  opaque
  (every outcome in earlier {
    if outcome is :placed(other) { are_apart(other.bytes, bytes) }
  })
    and every buffer in taken {
      every byte: i128 { not (bytes.holds(byte) and reaches(board, buffer, byte)) }
    }
}
