// Why the ranges that are found are just those that can't grow.
part of common

// Whether both ends of each range are above those of the one before.
spec fn both_ends_rise(found: [Shared]) -> Bool {
  every j in 0..found.size {
    every i in 0..j {
      found[i].bytes.start < found[j].bytes.start
        and found[i].bytes.start + found[i].bytes.size < found[j].bytes.start + found[j].bytes.size
    }
  }
}

proof fn widest_is_listed(board: Board, parts: [Int], found: [Shared], range: Range) {
  require both_ends_rise(found), every one in found { is_common(board, parts, one.bytes) }
  require every other: Range {
    if is_common(board, parts, other) { is_inside(found, other) }
  }

  claim is_widest(board, parts, range) == any one in found { one.bytes == range }
}
