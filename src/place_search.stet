// Finds the first free place for a kind of buffer, and carries on from there for the next one.
part proofs/place_search

import ./board { Board, spacing }
import ./free { Free }
import ./notation { Range, address_count }
import ./place_rules { Outcome, has_no_place, is_aligned, is_lowest_place, is_multiple, is_place }
import ./plan { BufferKind }
import ./scan { Scan, Shared, are_shifts, are_sights, is_common }
import ./sight { Sight }
import ./sighting { sees_first }
import ./wiring { line_size }

// How far one kind of buffer has got, in each of the devices that it has tried. Memory is never
// given back, so a place that has been ruled out stays so.
pub type Search { by_device: List<DeviceSearch> }

pub spec fn Search.is_true(self, board: Board, kind: BufferKind, used: [Range]) -> Bool {
  @by_device.size <= kind.devices.size
    and every i, search in @by_device { search.is_true(board, kind, used, kind.devices[i]) }
}

pub fn Search.new() -> Search { Search { by_device: [] } }

// Returns the lowest place in the first of the devices that has one.
pub fn Search.preferred_place(
  edit self,
  board: Board,
  kind: BufferKind,
  sights: [Frozen<Sight>],
  free: Free,
) -> Shared? {
  spec used = free.used
  proved require are_sights(board, kind.parties, sights), @is_true(board, kind, used)
  claim @is_true(board, kind, used)
  claim if result is some(found) {
    Outcome.placed(found).is_right(board, kind, used)
  } else {
    every device in kind.devices { has_no_place(board, kind, used, device) }
  }

  for i, device in kind.devices {
    invariant i <= @by_device.size and @is_true(board, kind, used)
    invariant every j in 0..i { has_no_place(board, kind, used, kind.devices[j]) }

    space = board.space(device)
    if i == @by_device.size {
      scan = Scan.new(sights, space.start, proof_only(board), proof_only(kind.parties))
      @by_device.push(DeviceSearch { scan, start: space.start })
    }

    if @by_device[i].lowest_place(free, space, kind) is some(found) { return found }
  }

  none
}

// A device has no place below `start` for some kind of buffer.
type DeviceSearch { scan: Scan, start: i128 }

spec fn DeviceSearch.is_true(
  self,
  board: Board,
  kind: BufferKind,
  used: [Range],
  device: Int,
) -> Bool {
  opaque
  @scan.is_of(board, kind.parties)
    and @scan.is_at(@start, @start + kind.size)
    and spacing * device <= @start
    and every range: Range {
      if is_place(board, kind, used, device, range) { @start <= range.start }
    }
}

fn DeviceSearch.lowest_place(edit self, free: Free, space: Range, kind: BufferKind) -> Shared? {
  spec board = old @scan.board
  spec used = free.used
  spec device = space.start / spacing
  proved require board.is_space(device, space), @is_true(board, kind, used, device)
  claim @is_true(board, kind, used, device)
  claim if result is some(found) {
    found.is_true(board, kind.parties) and is_lowest_place(board, kind, used, device, found.bytes)
  } else {
    has_no_place(board, kind, used, device)
  }

  var gaps = free.gaps_in(@start, space.end())
  while gaps.next() is some(gap) {
    // No place has been skipped.
    invariant @is_true(board, kind, used, device) and every range: Range {
      if is_place(board, kind, used, device, range) { gaps.start <= range.start }
    }

    @start = max(@start, gap.start)
    if @first_place(gap.end, kind) is some(found) { return found }
  }

  none
}

// Moves `start` up to the first range that suits the parties and ends by `end`, or else past them
// all.
fn DeviceSearch.first_place(edit self, end: i128, kind: BufferKind) -> Shared? {
  spec board = old @scan.board
  proved require @scan.parts == kind.parties,
    @scan.is_at(@start, @start + kind.size),
    end <= line_size
  claim @scan.is_of(board, kind.parties) and @scan.is_at(@start, @start + kind.size)
  claim old @start <= @start and every range: Range {
    if old @start <= range.start < @start { not suits(board, kind, range) }
  }

  claim if result is some(found) {
    found.bytes.start == @start <= end - kind.size
      and suits(board, kind, found.bytes)
      and found.is_true(board, kind.parties)
  } else {
    @start > end - kind.size
  }

  size = kind.size
  while @start <= end - size {
    invariant old @start <= @start and every range: Range {
      if old @start <= range.start < @start { not suits(board, kind, range) }
    }

    match @scan.move_to(Range { start: @start, size }) {
      :blocked(until) => @start = until
      :clear(until, reach) => {
        limit = min(until, min(reach, end) - size + 1)
        prove every range: Range {
          if range.size == size and @start <= range.start < limit {
            suits(board, kind, range) == align_all(@scan.shifts, range.start, kind.align)
          }
        } by {
          shifts_decide(board, kind, @scan.shifts, range)
        }

        if first_aligned(@start, @scan.shifts, kind.align) is some(aligned) and aligned < limit {
          @start = aligned
          return @scan.shared(Range { start: @start, size })
        }

        @start = limit
      }
    }
  }

  none
}

// Returns the first position from `start` that each of the shifts takes to a multiple of `align`.
// If the first one that suits one shift doesn't suit another, no later one does.
fn first_aligned(start: i128, shifts: [i128], align: i128) -> i128? {
  proved require align > 0, shifts.size > 0, every shift in shifts { start + shift >= 0 }
  claim if result is some(first) { start <= first and align_all(shifts, first, align) }
  claim every other: i128 {
    if start <= other and align_all(shifts, other, align) {
      result is some(first) and first <= other
    }
  }

  excess = (start + shifts[0]) % align
  aligned = if excess == 0 { start } else { start + align - excess }
  prove every other: i128 {
    if start <= other and align_all(shifts, other, align) {
      aligned <= other and align_all(shifts, aligned, align)
    }
  } by {
    first_is_aligned_too(shifts, start, aligned, other, align)
  }

  if shifts.all(shift => (aligned + shift) % align == 0) { aligned } else { none }
}
