// Finds all the memory that some parties can share.
import ./board { Board }
import ./free { Free }
import ./notation { Range }
import ./scan { Shared, is_common }
import ./sight { Sight }
import ./sweep { Sweep }
import ./wiring { line_size }

// Whether `range` is shareable, and no larger range of its device that has all of it is.
spec fn is_widest(board: Board, parts: [Int], range: Range) -> Bool {
  is_common(board, parts, range) and every other: Range {
    if other.start <= range.start
        and range.start + range.size <= other.start + other.size
        and is_common(board, parts, other) {
      other == range
    }
  }
}

// Whether `found` has just the widest ranges, in order, and every shareable range is inside one.
pub spec fn are_common_ranges(board: Board, parts: [Int], found: [Shared]) -> Bool {
  opaque
  (every one in found { one.is_true(board, parts) })
    and (every i in 1..found.size { found[i - 1].bytes.start < found[i].bytes.start })
    and (every range: Range {
      is_widest(board, parts, range) == any one in found { one.bytes == range }
    })
    and every range: Range {
      if is_common(board, parts, range) { is_inside(found, range) }
    }
}

spec fn is_inside(found: [Shared], range: Range) -> Bool {
  any one in found {
    one.bytes.start <= range.start and range.start + range.size <= one.bytes.start + one.bytes.size
  }
}

// Whether both ends of each range are above those of the one before.
spec fn both_ends_rise(found: [Shared]) -> Bool {
  every j in 0..found.size {
    every i in 0..j {
      found[i].bytes.start < found[j].bytes.start
        and found[i].bytes.start + found[i].bytes.size < found[j].bytes.start + found[j].bytes.size
    }
  }
}

// Returns, in order, each range of one device that's shareable and can't grow at either end.
pub fn common_ranges(board: Board, parts: [Int]) -> List<Shared> {
  require parts.size > 0
  claim are_common_ranges(board, parts, result)

  sights = parts.map(part => Frozen.of(Sight.new(board, part)))
  (free, line) = (Free.new([]), Range { start: 0, size: line_size })
  var sweep = Sweep.new(sights, free, line, proof_only(board), proof_only(copy parts))
  var found = List<Shared>()
  while sweep.next_range() is some(bytes) {
    invariant both_ends_rise(found) and every one in found {
      one.is_true(board, parts)
        and one.bytes.start <= sweep.start
        and one.bytes.start + one.bytes.size < sweep.end
    }

    // Every shareable range that the sweep has left behind is inside one that was found.
    invariant every range: Range {
      if is_common(board, parts, range) { is_inside(found, range) or sweep.has_ahead(range) }
    }

    // A party's higher alias may go further than its lowest, so a range can grow again.
    if found.last()?.bytes.start == bytes.start { found.pop() }
    found.push(sweep.scan.shared(bytes))
  }

  found
}
