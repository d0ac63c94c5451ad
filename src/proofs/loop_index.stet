// Why the index finds each loop.
part of loop_index

spec fn are_entries(wiring: Wiring, entries: [Fold], start: Int, end: Int) -> Bool {
  (every entry in entries {
    entry.is_true(wiring)
      and wiring.destination(entry.start - 1) is none
      and start <= entry.start - entry.drop
      and entry.start <= entry.end <= end
  })
    and (every j in 0..entries.size {
      every i in 0..j { entries[i].end < entries[j].start }
    })
    and every position in start..end {
      wiring.destination(position) is not none
        or any entry in entries { entry.start - 1 <= position < entry.end }
    }
}

proof fn mirror_loops_as_its_source(wiring: Wiring, mirror: Fold, source_end: Int, source: Int) {
  require mirror.is_true(wiring), source_end == min(mirror.start, mirror.end - mirror.drop)
  require is_next_loop(wiring, mirror.start - mirror.drop, source_end, source)
  claim is_next_loop(
    wiring,
    mirror.start,
    mirror.end,
    if source < source_end { source + mirror.drop } else { mirror.end },
  ) or mirror.end < mirror.start

  limit = if source < source_end { source + mirror.drop } else { mirror.end }
  prove every position in mirror.start..limit { wiring.destination(position) is not none }
}

// `first` is the first entry that ends above `at`. Nothing loops just before it, or just after
// it.
proof fn what_the_entries_say(index: LoopIndex, start: Int, at: Int, size: Int, first: Int) {
  spec (wiring, entries) = (index.board.wiring, index.entries)

  require index.covers(at, at + size), agree(wiring, start, at, size), 0 <= first <= entries.size
  require first == 0 or entries[first - 1].end <= at,
    first == entries.size or entries[first].end > at

  claim is_gap(index, start, at, size, at, first)
  claim first == entries.size or is_gap(index, start, at, size, entries[first].end, first + 1)
}

// What's known of the positions from `start`, which end as those from `at` do, given that the first
// entry above `from` is `next`.
spec fn is_gap(index: LoopIndex, start: Int, at: Int, size: Int, from: Int, next: Int) -> Bool {
  wiring = index.board.wiring
  if index.entries.get(next) is some(entry) and entry.start - 1 < at + size {
    all_stop(wiring, start + from - at, start + entry.start - 1 - at)
      and (entry.start - 1 < at or wiring.destination(start + (entry.start - 1 - at)) is none)
  } else {
    all_stop(wiring, start + from - at, start + size)
  }
}
