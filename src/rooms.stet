// Keeps track of the longest free range that some parties can share, while memory is used up.
import ./board { Board }
import ./free { Free, is_free, is_part_of, is_within }
import ./notation { Range }
import ./place_rules { is_longest, is_room }
import ./scan { are_shifts, are_sights, is_common }
import ./sight { Sight }
import ./sighting { sees_whole }
import ./sweep { Sweep }
import ./turn_cache { TurnCache }
import ./wiring { line_size }

// The memory of these devices that these parties can share.
pub data Pool { devices: List<Int>, parties: List<Int> }

// Whether `range` lies in one of the pool's devices, and is shareable among its parties.
pub spec fn Pool.has(self, board: Board, range: Range) -> Bool {
  is_common(board, @parties, range)
    and any device in @devices { board.has_positions(device, range.start, range.size) }
}

pub spec fn are_rooms(board: Board, used: [Range], kept: Map<Pool, Rooms>) -> Bool {
  every pool, rooms in kept { rooms.are_of(board, pool, used) }
}

const few_turns = 16

// Returns the size of the pool's longest free range, or 0 if it has none.
//
// Speed needs two ways to find that. A sweep uses no memory, but passes over the whole pool each
// time, which is too slow for thousands of buffers. Rooms are found once and then answer quickly,
// but they take longer than a sweep, and may be as large as the board. So they're only made for a
// pool that has more than a few turns to come.
pub fn longest_free(
  edit kept: TurnCache<Pool, Rooms>,
  board: Board,
  pool: Pool,
  sights: [Frozen<Sight>],
  free: Free,
) -> i128 {
  proved require pool.parties.size > 0, are_sights(board, pool.parties, sights)
  proved require are_rooms(board, free.used, kept.values)
  claim is_longest(board, pool.parties, free.used, pool.devices, result)
  claim are_rooms(board, free.used, kept.values)

  if kept.later_turns(pool) <= few_turns and not kept.values.has(pool) {
    return longest_by_sweep(board, pool, sights, free)
  }

  edit rooms = kept.values.get_or_insert_by(pool, () => Rooms.new(board, pool, sights, free))
  rooms.longest(free, proof_only(board), proof_only(pool))
}

// Stands for the ranges within `bytes` that start below `until`. Where two overlap, the later
// takes over from the earlier, so that a used range only ever splits one of them.
data Room { bytes: Range, until: i128 }

spec fn Room.holds(self, range: Range) -> Bool {
  is_part_of(range, @bytes) and range.start < @until
}

spec fn Room.is_in(self, board: Board, pool: Pool) -> Bool {
  opaque
  is_within(@bytes, 0, line_size) and every range: Range {
    if is_part_of(range, @bytes) { pool.has(board, range) }
  }
}

spec fn is_in_a_room(rooms: [Room], range: Range) -> Bool {
  any room in rooms { room.holds(range) }
}

fn is_longer(a: Room, b: Room) -> Bool { a.bytes.size > b.bytes.size }

// Some of a room may have been used since it was found, and it's only cut down if it's the longest.
pub type Rooms { by_size: Heap<Room> }

// Whether the rooms are in the pool, and have all of its free ranges.
pub spec fn Rooms.are_of(self, board: Board, pool: Pool, used: [Range]) -> Bool {
  is_heap(@by_size.items(), is_longer)
    and (every room in @by_size.items() { room.is_in(board, pool) })
    and every range: Range {
      if pool.has(board, range) and is_free(used, range) { is_in_a_room(@by_size.items(), range) }
    }
}

fn Rooms.new(board: Board, pool: Pool, sights: [Frozen<Sight>], free: Free) -> Rooms {
  proved require pool.parties.size > 0, are_sights(board, pool.parties, sights)
  claim result.are_of(board, pool, free.used)

  var rooms = List<Room>()
  for i, device in pool.devices {
    invariant every room in rooms { room.is_in(board, pool) }
    invariant every j in 0..i { have_all(board, pool, free.used, pool.devices[j], rooms) }

    rooms.append(rooms_in(board, pool, sights, free, device))
  }

  Rooms { by_size: Heap.of(rooms, is_longer) }
}

spec fn have_all(board: Board, pool: Pool, used: [Range], device: Int, rooms: [Room]) -> Bool {
  every range: Range {
    if is_room(board, pool.parties, used, device, range) { is_in_a_room(rooms, range) }
  }
}

fn rooms_in(
  board: Board,
  pool: Pool,
  sights: [Frozen<Sight>],
  free: Free,
  device: Int,
) -> List<Room> {
  proved require pool.parties.size > 0,
    are_sights(board, pool.parties, sights),
    pool.devices.has(device)
  claim every room in result { room.is_in(board, pool) }
  claim have_all(board, pool, free.used, device, result)

  space = board.space(device)
  var sweep = Sweep.new(sights, free, space, proof_only(board), proof_only(pool.parties))
  var rooms = List<Room>()
  while sweep.next_range() is some(bytes) {
    invariant every room in rooms { room.is_in(board, pool) }

    // Every free range that the sweep has left behind is in a room.
    invariant every range: Range {
      if is_room(board, pool.parties, free.used, device, range) {
        is_in_a_room(rooms, range) or sweep.has_ahead(range)
      }
    }

    proof common_is_a_room(board, pool, device, sweep.scan.shifts, bytes)
    add_room(edit rooms, bytes)
  }

  rooms
}

fn add_room(edit rooms: List<Room>, bytes: Range) {
  claim every room in rooms {
    room.bytes == bytes or any earlier in old rooms { earlier.bytes == room.bytes }
  }

  claim every range: Range {
    if is_part_of(range, bytes) or is_in_a_room(old rooms, range) { is_in_a_room(rooms, range) }
  }

  if edit rooms.last() is some(last) and last.bytes.end() <= bytes.end() {
    last.until = min(last.until, bytes.start)
  }

  rooms.push(Room { bytes, until: bytes.end() })
}

// Any part of a shareable range is shareable too.
proof fn common_is_a_room(board: Board, pool: Pool, device: Int, shifts: [i128], whole: Range) {
  require are_shifts(board, pool.parties, shifts, whole), pool.devices.has(device)
  require board.has_positions(device, whole.start, whole.size)
  claim every range: Range {
    if is_part_of(range, whole) { pool.has(board, range) }
  } by {
    prove every i, part in pool.parties { sees_whole(board, part, range.start + shifts[i], range) }
  }
}

fn Rooms.longest(edit self, free: Free, board: ProofOnly<Board>, pool: ProofOnly<Pool>) -> i128 {
  proved require @are_of(board, pool, free.used)
  claim @are_of(board, pool, free.used)
  claim is_longest(board, pool.parties, free.used, pool.devices, result)

  while @by_size.peek() is some(room) {
    invariant @are_of(board, pool, free.used)

    prove pool.has(board, room.bytes)
    if free.has(room.bytes) { return room.bytes.size }
    @by_size.pop(is_longer)
    var gaps = free.gaps_in(room.bytes.start, room.bytes.end())
    while gaps.next() is some(gap) and gap.start < room.until {
      invariant is_heap(@by_size.items(), is_longer) and room.bytes.start <= gaps.start
      invariant every one in @by_size.items() { one.is_in(board, pool) }
      invariant every range: Range {
        if pool.has(board, range) and is_free(free.used, range) {
          is_in_a_room(@by_size.items(), range) or (room.holds(range) and gaps.start <= range.start)
        }
      }

      bytes = Range { start: gap.start, size: gap.end - gap.start }
      @by_size.push(Room { ..room, bytes }, is_longer)
    }
  }

  0
}

fn longest_by_sweep(board: Board, pool: Pool, sights: [Frozen<Sight>], free: Free) -> i128 {
  proved require pool.parties.size > 0, are_sights(board, pool.parties, sights)
  claim is_longest(board, pool.parties, free.used, pool.devices, result)

  var longest: i128 = 0
  for device in pool.devices {
    longest = max(longest, longest_in(board, pool, sights, free, device))
  }

  longest
}

// Keeps asking for a range that's one byte longer than the longest so far.
fn longest_in(board: Board, pool: Pool, sights: [Frozen<Sight>], free: Free, device: Int) -> i128 {
  proved require pool.parties.size > 0, are_sights(board, pool.parties, sights)
  claim result == 0 or any range: Range {
    is_room(board, pool.parties, free.used, device, range) and range.size == result
  }

  claim every range: Range {
    if is_room(board, pool.parties, free.used, device, range) { range.size <= result }
  }

  space = board.space(device)
  var sweep = Sweep.new(sights, free, space, proof_only(board), proof_only(pool.parties))
  var longest: i128 = 0
  while sweep.next_range(longest + 1) is some(bytes) {
    invariant every range: Range {
      if is_room(board, pool.parties, free.used, device, range) {
        range.size <= longest or sweep.has_ahead(range)
      }
    }

    longest = bytes.size
  }

  longest
}
