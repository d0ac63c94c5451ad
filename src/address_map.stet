// A part's whole address space, as rows.
import ./board { Board }
import ./notation { Range }
import ./route { Fate, follow }
import ./view { View }

// `alias_of` is the lowest position in the same view that reaches the same byte, if that's another.
pub data Path { fate: Fate, bridges: List<Int>, alias_of: i128? }

// A row's addresses take one path side by side, or each ends as the one `drop` below it does.
pub type Content = path(Path) | mirror(drop: i128)

pub data Row { range: Range, content: Content }

// Returns rows that cover the view's addresses in order. A few windows can repeat a range 2^60
// times, so a mirror that takes more than `unfold` routes is left as one row.
pub fn rows_of(board: Board, view: View, unfold: Size) -> List<Row> {
  var rows = List<Row>(), at = view.space.start
  for mirror in view.mirrors {
    add_paths(edit rows, board, view, at, mirror.start)
    at = mirror.end
    range = Range { start: mirror.start, size: mirror.end - mirror.start }
    if unfolded(board, view, range, unfold) is some(paths) {
      for row in paths { add(edit rows, row) }
    } else {
      rows.push(Row { range, content: :mirror(mirror.drop) })
    }
  }

  add_paths(edit rows, board, view, at, view.space.end())
  rows
}

// Outside the mirrors, no two addresses share a fate. So each window's edge splits them at most
// once, and the number of routes here doesn't depend on the range's size.
fn add_paths(edit rows: List<Row>, board: Board, view: View, start: i128, end: i128) {
  var at = start
  while at < end {
    row = first_row(board, view, Range { start: at, size: end - at })
    at = row.range.end()
    add(edit rows, row)
  }
}

fn unfolded(board: Board, view: View, range: Range, most: Size) -> List<Row>? {
  var rows = List<Row>(), at = range.start
  while at < range.end() {
    if rows.size == most { return none }
    row = first_row(board, view, Range { start: at, size: range.end() - at })
    at = row.range.end()
    rows.push(row)
  }

  rows
}

fn first_row(board: Board, view: View, range: Range) -> Row {
  route = follow(board, range)
  var front = Range { ..range, size: route.size }, alias_of: i128? = none
  if route.fate is :byte(_) {
    lowest = view.lowest(front) else panic("a view sees its own addresses")
    front.size = lowest.size
    if lowest.start != front.start { alias_of = lowest.start }
  }

  Row {
    range: front,
    content: :path(Path { fate: route.fate, bridges: route.bridges(board), alias_of }),
  }
}

// Makes the last row longer if the new one just carries it on.
fn add(edit rows: List<Row>, take row: Row) {
  if edit rows.last() is some(last) and carries_on(last, row) {
    last.range.size += row.range.size
  } else {
    rows.push(row)
  }
}

fn carries_on(lower: Row, upper: Row) -> Bool {
  (:path(below), :path(above)) = (lower.content, upper.content) else return false
  above.fate == below.fate.shifted(lower.range.size)
    and above.bridges == below.bridges
    and above.alias_of == below.alias_of.map(start => start + lower.range.size)
}
