// Lists the free ranges that some parties can share, by moving a scan up through the gaps.
import ./board { Board, spacing }
import ./free { Free, Gaps, is_free, is_part_of, is_within }
import ./notation { Range }
import ./scan { Scan, are_shifts, are_sights, is_common, shifts_make_common }
import ./sight { Sight }
import ./wiring { line_size }

// Each later range starts at `start` or above, and ends at `end` or above. `gap_end` is the end of
// the latest of the gaps.
pub type Sweep {
  pub readonly scan: Scan,
  pub readonly start: i128,
  pub readonly end: i128,
  gaps: Gaps,
  gap_end: i128,
  space: ProofOnly<Range>,
}
  claim @scan.is_at(@start, @end) and @space.start <= @start < @end
  claim @gaps.end == @space.start + @space.size and @gap_end <= @gaps.end <= line_size
  claim every range: Range {
    if is_within(range, @start, @gap_end) { is_free(@gaps.used, range) }
  }

// Whether `range` is in the sweep's space, is shareable among its parties, and is free.
pub spec fn Sweep.wants(self, range: Range) -> Bool {
  is_part_of(range, @space)
    and is_common(@scan.board, @scan.parts, range)
    and is_free(@gaps.used, range)
}

// Whether the sweep wants `range`, and hasn't yet gone past it.
pub spec fn Sweep.has_ahead(self, range: Range) -> Bool {
  @wants(range)
    and @start <= range.start
    and @end <= range.start + range.size
    and (range.start + range.size <= @gap_end or @gaps.start <= range.start)
}

pub spec fn Sweep.is_of(self, board: Board, parts: [Int], used: [Range], space: Range) -> Bool {
  @scan.is_of(board, parts) and @gaps.used == used and @space == space
}

// `space` starts at some part's first address.
pub fn Sweep.new(
  sights: [Frozen<Sight>],
  free: Free,
  space: Range,
  board: ProofOnly<Board>,
  parts: ProofOnly<List<Int>>,
) -> Sweep {
  proved require parts.size > 0, are_sights(board, parts, sights)
  proved require space.start % spacing == 0, is_within(space, 0, line_size)
  claim result.is_of(board, parts, free.used, space)
  claim every range: Range { result.has_ahead(range) == result.wants(range) }

  Sweep {
    scan: Scan.new(sights, space.start, board, parts),
    start: space.start,
    end: space.start + 1,
    gaps: free.gaps_in(space.start, space.end()),
    gap_end: space.start,
    space: proof_only(space),
  }
}

// Returns the next range that has at least `least` bytes, and ends above the last one. It may have
// the same start, since a party's higher alias may go further than its lowest.
pub fn Sweep.next_range(edit self, least: i128 = 1) -> Range? {
  proved require least > 0
  claim @is_of(old @scan.board, old @scan.parts, old @gaps.used, old @space)
  claim if result is some(found) {
    @wants(found)
      and are_shifts(@scan.board, @scan.parts, @scan.shifts, found)
      and found.size >= least
      and old @start <= found.start == @start
      and old @end <= found.start + found.size < @end
  }

  // It goes past no range that's long enough, unless that's inside the one that it returns.
  claim every range: Range {
    if (old self).has_ahead(range) and range.size >= least {
      result is some(found) and (is_part_of(range, found) or @has_ahead(range))
    }
  }

  loop {
    invariant @scan.is_at(@start, max(@end, @start + least)) and old @start <= @start

    // So far, it has gone past no range that's long enough.
    invariant every range: Range {
      if (old self).has_ahead(range) and range.size >= least { @has_ahead(range) }
    }

    while @gap_end - @start < least {
      gap = @gaps.next() else {
        @end = max(@end, @start + least)  // The scan may have moved this far.
        return none
      }

      (@start, @gap_end) = (max(@start, gap.start), gap.end)
    }

    // Nothing is left of a gap once a range has reached its end.
    if @gap_end < @end {
      @gap_end = @start
      continue
    }

    match @scan.move_to(Range { start: @start, size: max(least, @end - @start) }) {
      :blocked(until) => @start = until
      :clear(_, reach) => {
        found = Range { start: @start, size: min(reach, @gap_end) - @start }
        proof shifts_make_common(@scan.board, @scan.parts, @scan.shifts, found)
        @end = found.end() + 1
        return found
      }
    }
  }
}
