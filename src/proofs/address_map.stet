// Why each of a map's rows is true.
part of address_map

spec fn is_inside(view: View, start: Int, end: Int, mirror: Fold?) -> Bool {
  view.space.start <= start < end <= view.space.start + view.space.size
    and if mirror is some(fold) {
      view.mirrors.has(fold) and fold.start <= start and end <= fold.end
    } else {
      view.is_unmirrored(start, end)
    }
}

// Whether `lower` is below `start` in `space`, and `size` positions from each end alike.
spec fn is_alias(board: Board, space: Range, start: Int, lower: Int, size: Int) -> Bool {
  space.start <= lower < start and every i in 0..size {
    board.wiring.destination(start + i) == board.wiring.destination(lower + i)
  }
}

proof fn route_gives_path(
  board: Board,
  view: View,
  start: Int,
  end: Int,
  mirror: Fold?,
  path: Path,
  i: Int,
) {
  require view.is_of(board), is_inside(view, start, end, mirror), 0 <= i < end - start
  require path.fate.is_true(board, start, i), passes_bridges(board, start + i, path.bridges)
  require if path.fate is :byte(_) and mirror is not none {
    path.alias_of is some(lower) and is_alias(board, view.space, start, lower, i + 1)
  } else {
    path.alias_of is none
  }

  claim path.is_true(board, view.space, start, i)

  // Outside the mirrors, no lower position reaches the same byte.
  if mirror is none and path.fate is :byte(first) {
    unfolded_is_lowest(view, board, start + i, first + i)
  }
}

spec fn is_carried_on(lower: Row, upper: Row) -> Bool {
  (:path(below), :path(above)) = (lower.content, upper.content) else return false
  size = lower.range.size
  above.bridges == below.bridges
    and (match below.fate {
      :byte(a) => above.fate is :byte(b) and b == a + size
      :hole(a) => above.fate is :hole(b) and b == a + size
      :loops => above.fate == :loops
    })
    and if below.alias_of is some(a) { above.alias_of == a + size } else { above.alias_of is none }
}

pub proof fn loops_are_shown(board: Board, space: Range, rows: [Row], start: Int, end: Int) {
  require cover(board, space, rows, start, end)
  decreases rows.size
  claim start <= end and rows.any(row => row.has_loops()) != all_stop(board.wiring, start, end)

  if rows.last() is some(row) {
    loops_are_shown(board, space, rows[..rows.size - 1], start, row.range.start)
  }
}
