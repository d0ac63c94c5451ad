// The memory that's neither taken nor placed, as the gaps that those leave along the line.
import sorted { SortedMap }
import ./notation { Range, are_apart }
import ./wiring { line_size }

pub spec fn is_free(used: [Range], range: Range) -> Bool {
  every other in used { are_apart(other, range) }
}

pub spec fn is_within(range: Range, start: Int, end: Int) -> Bool {
  start <= range.start < range.start + range.size <= end
}

pub spec fn is_part_of(range: Range, whole: Range) -> Bool {
  is_within(range, whole.start, whole.start + whole.size)
}

pub data Gap { start: i128, end: i128 }

pub spec fn Gap.holds(self, range: Range) -> Bool {
  @start <= range.start and range.start + range.size <= @end
}

// Each gap is kept under its end. A range is free just if one of them has it all.
pub type Free { gaps: SortedMap<i128, Gap>, pub readonly used: ProofOnly<List<Range>> }
  claim @gaps.is_valid() and are_gaps(@gaps.entries())
  claim are_free(@gaps.entries(), @used) and hold_all_free(@gaps.entries(), @used)

spec fn are_gaps(entries: [sorted.Entry<i128, Gap>]) -> Bool {
  every a in entries {
    0 <= a.value.start < a.value.end <= line_size and a.key == a.value.end and every b in entries {
      if a.key < b.key { a.key <= b.value.start }
    }
  }
}

spec fn are_free(entries: [sorted.Entry<i128, Gap>], used: [Range]) -> Bool {
  every entry in entries {
    every range in used {
      range.start + range.size <= entry.value.start or entry.value.end <= range.start
    }
  }
}

spec fn hold_all_free(entries: [sorted.Entry<i128, Gap>], used: [Range]) -> Bool {
  every range: Range {
    if is_within(range, 0, line_size) and is_free(used, range) { is_in_a_gap(entries, range) }
  }
}

spec fn is_in_a_gap(entries: [sorted.Entry<i128, Gap>], range: Range) -> Bool {
  any entry in entries { entry.value.holds(range) }
}

// The ranges may overlap.
pub fn Free.new(used: [Range]) -> Free {
  proved require every range in used { range.size > 0 }
  claim result.used == used

  var gaps = SortedMap<i128, Gap>()
  _ = gaps.put(line_size, Gap { start: 0, end: line_size })
  var free = Free { gaps, used: proof_only([]) }
  for range in used { free.mark_used(range) }
  free
}

pub fn Free.has(self, range: Range) -> Bool {
  claim if result { is_free(@used, range) }

  gap_above(@gaps, range.start) is some(gap) and gap.start <= range.start and range.end() <= gap.end
}

pub fn Free.mark_used(edit self, bytes: Range) {
  proved require bytes.size > 0
  claim @used == old @used + [bytes]

  while gap_above(@gaps, bytes.start) is some(gap) and gap.start < bytes.end() {
    invariant @gaps.is_valid() and are_gaps(@gaps.entries()) and are_free(@gaps.entries(), @used)
    invariant hold_all_free(@gaps.entries(), @used + [bytes])

    if bytes.end() < gap.end {
      _ = @gaps.put(gap.end, Gap { ..gap, start: bytes.end() })
    } else {
      _ = @gaps.remove(gap.end)
    }

    if gap.start < bytes.start { _ = @gaps.put(bytes.start, Gap { ..gap, end: bytes.start }) }
  }

  @used = proof_only(@used + [bytes])
}

// Returns the first gap that ends above `position`.
fn gap_above(gaps: SortedMap<i128, Gap>, position: i128) -> Gap? {
  proved require gaps.is_valid()
  claim if result is some(gap) {
    any found in gaps.entries() {
      found.value == gap
        and found.key > position
        and every entry in gaps.entries() { entry.key >= found.key or entry.key <= position }
    }
  } else {
    every entry in gaps.entries() { entry.key <= position }
  }

  for entry in gaps.iter().greater_than(position) { return entry.value }
  none
}

// Goes through the gaps in `start..end` in order, and cuts each down to that.
pub type Gaps {
  rest: sorted.Iter<i128, Gap>,
  pub readonly start: i128,
  pub readonly end: i128,
  pub readonly used: ProofOnly<List<Range>>,
}
  claim @rest.is_valid() and not @rest.is_reversed()
  claim are_gaps(@rest.entries()) and are_free(@rest.entries(), @used)
  claim every entry in @rest.entries() { @start < entry.key }
  claim every range: Range {
    if is_within(range, @start, @end) and is_free(@used, range) {
      is_in_a_gap(@rest.entries(), range)
    }
  }

pub fn Free.gaps_in(self, start: i128, end: i128) -> Gaps {
  proved require 0 <= start, end <= line_size
  claim result.start == start and result.end == end and result.used == @used

  Gaps { rest: @gaps.iter().greater_than(start), start, end, used: @used }
}

pub fn Gaps.next(edit self) -> Gap? {
  claim @end == old @end and @used == old @used
  claim if result is some(gap) {
    old @start <= gap.start < gap.end <= min(@start, @end) and every range: Range {
      if gap.holds(range) { is_free(@used, range) }
    }
  }

  claim every range: Range {
    if is_within(range, old @start, @end) and is_free(@used, range) {
      result is some(gap) and (gap.holds(range) or @start <= range.start)
    }
  }

  whole = (try @rest.next()).value
  gap = Gap { start: max(@start, whole.start), end: min(@end, whole.end) }
  @start = whole.end
  if gap.start < gap.end { gap } else { none }
}
